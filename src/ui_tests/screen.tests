// Reads a frame as a student would, and checks all that it says against the state, which is proved.
//
// Dates and readings are spelled here by calendar, gregorian and notation, which have their own
// tests.
import extra/term_ui as ui
import extra/tui { Frame }
import /src/app { App }
import /src/calendar { Day, Sign, Value }
import /src/diagnosis { Conflict, Diagnosis }
import /src/distance { Place, forward }
import /src/gregorian
import /src/notation
import /src/passage { Passage, TextSign }
import /src/samples
import /src/search { Matches }
import /src/spans { Preset }
import /src/worn_date { WornDate }

data Panel { title: Text, rows: List<Text> }

// A word, and twice the column of its middle.
data Word { text: Text, middle: Int }

// The strips have to be at rest, and the dialogs closed.
pub fn expect_true_to(frame: Frame, app: App) {
  lines = frame.text().lines().map(line => line.text())
  [signs, results] = panels(lines) else panic("there should be two panels")
  headings = words_in(lines[2])
  expect headings.map(word => word.text).join(" ")
    == "bak'tun k'atun tun winal k'in number name day month"

  expect squeezed(lines[0])
    == "{calendar.full_date(app.day)} day {app.day.with_commas()} · {gregorian.date(app.day)}"
  strips_end = lines.find_where(line => line.starts_with("╭")) else panic("there's no panel")
  expect_strips(lines[3..strips_end], headings, app.day)
  expect_signs(signs, headings, app)
  expect_results(results, app)

  // The strips' middle row is the first that's highlighted, and the selected match is the last.
  highlighted = ui.highlighted_text(frame).lines().map(line => squeezed(line))
  expect highlighted[0] == sign_values(app.day).join(" ")
  if app.matches().size > 0 { expect highlighted.last() == match_row(app, app.selected) }
  if app.entry is some(open) {
    expect highlighted[1] == notation.parts(open.sign, app.date().readings(open.sign))[0]
  }
}

fn expect_strips(rows: [Text], headings: [Word], day: Day) {
  reach = (rows.size - 1) / 2
  for sign in Sign.all {
    days_apart = [144_000, 7200, 360, 20].get(Int(sign)) else 1
    var wanted = List<Text>()
    for offset in -reach..=reach { wanted.push(sign.spell(sign.on(day + offset * days_apart))) }
    expect column(rows[..rows.size - 1], headings, sign) == wanted

    carved = column(rows.last_items(1), headings, sign).join("")
    if sign.has_names() {
      expect carved == ""
    } else {
      expect carved.count("•") + 5 * carved.count("┃") == sign.on(day) and carved.count("•") < 5
      expect (carved == "(≡)") == (sign.on(day) == 0)
    }
  }
}

// Below each strip are that sign's readings, and then the number of the conflict that it's in.
fn expect_signs(panel: Panel, headings: [Word], app: App) {
  date = app.date()
  wanted = Sign.all.map(sign => {
    parts = notation.parts(sign, date.readings(sign))
    var cells = if parts.size > 3 { parts[..2] + ["+{parts.size - 2}…"] } else { parts }
    if app.diagnosis is some(found) {
      for at, conflict in found.conflicts {
        if not conflict.signs.dates[app.shown].is_lost(sign) { cells.push("✗{at + 1}") }
      }
    }

    cells
  })

  height = wanted.map(cells => cells.size).max() else panic("there are no signs")
  expect Sign.all.map(sign => column(panel.rows[..height], headings, sign)) == wanted

  // Every date but the first has its Distance Number next, below the row that's kept for marks.
  var rest = panel.rows[height..].map(row => squeezed(row)).filter(row => row != "")
  if app.shown > 0 {
    row = rest.remove(0)
    expect row == distance_row(app)
      or row.ends_with("…") and distance_row(app).starts_with(row.trim_suffix("…"))
  }

  expect not rest.any(
    row => row.contains("✗") or row.contains("Distance Number from date {app.shown}:")
  )

  expect_title(panel.title, app)
  if app.entry is some(open) {
    shown = if open.draft is some(draft) {
      "{draft}▏"
    } else {
      notation.write(open.sign, date.readings(open.sign))
    }

    expect unspaced(rest.join("")).starts_with(unspaced("{open.sign.title}:{shown}"))
  }

  said = rest.filter_map(row => row.strip_prefix("Left out: ")?.text())
  if app.notice is :left_out(words) {
    [row] = said else panic("it doesn't say that {words} was left out")
    expect row == words or row.ends_with("…") and words.starts_with(row.trim_suffix("…"))
  } else {
    expect said == []
  }

  if app.distance_entry is some(open) {
    expect unspaced(rest.join("")).starts_with(
      unspaced(
        "Distance Number from date {open.leads_to} to date {open.leads_to + 1}: {open.draft}▏"
      )
    )
  }
}

fn expect_title(title: Str, app: App) {
  count = app.found.text.dates.size
  (_, some(remark)) = title.cut_text(", date {app.shown + 1} of {count}")
    else panic("{title} doesn't say which date is shown")
  fits = if count == 1 {
    samples.fitting_days(app.date(), Sign.all, app.day, app.day) != []
  } else {
    is_listed(app.matches(), app.day)
  }

  if app.is_typing() {
    expect remark == ""
  } else if app.date() == WornDate.new() {
    wanted = ": press e to enter one{if count == 1 { ", or p to practice" } else { "" }}"
    expect remark == wanted
      or app.exercise is not none
        and remark.ends_with("…")
        and wanted.starts_with(remark.trim_suffix("…"))
  } else if fits {
    expect remark == ": fits the day on the strips"
      or app.exercise is not none and remark == ": fits the strips"
  } else {
    expect remark == ""
  }
}

// The list is in order, and may be millions of days long.
fn is_listed(matches: Matches, day: Day) -> Bool {
  var low = 0, high = matches.size
  while low < high {
    middle = (low + high) / 2
    if matches.at(middle) < day { low = middle + 1 } else { high = middle }
  }

  low < matches.size and matches.at(low) == day
}

fn distance_row(app: App) -> Text {
  var row = ""
  if app.diagnosis is some(found) {
    for at, conflict in found.conflicts {
      blamed = conflict.signs.distances[app.shown - 1]
      if blamed.direction != [] or blamed.places.any(readings => readings != []) {
        row.add("✗{at + 1} ")
      }
    }
  }

  written = notation.write_distance(app.found.text.distances[app.shown - 1])
  "{row}Distance Number from date {app.shown}: {written}"
}

fn expect_results(panel: Panel, app: App) {
  // Below the span, there are always two rows for the matches or the conflicts.
  expect panel.rows.size >= 3

  count = app.matches().size
  expect panel.title == match count {
    0 => "No day fits"
    1 => "1 day fits"
    else => "{count.with_commas()} days fit"
  }

  span = app.found.span
  name = Preset.all.first_where(preset => preset.span() == span)?.title else "Span"
  expect squeezed(panel.rows[0]) == "{name}: {with_year(span.first)} to {with_year(span.last)}"

  has_scrollbar = panel.rows.any(row => row.contains("┃"))
  rows = panel.rows[1..].map(row => squeezed(row.replace("┃", "")))
  if app.diagnosis is some(found) {
    // A long word may be broken at the end of a row, so spaces don't count.
    shown = unspaced(rows.join(""))
    wanted = unspaced(explanation(found, app.found.text))
    expect shown != "" and if has_scrollbar { wanted.contains(shown) } else { shown == wanted }
    return
  }

  // The rows are a run of the matches, with none skipped, and there's no blank one that could be
  // used.
  listed = rows.filter(row => row != "")
  above = listed.find(match_row(app, app.selected))
    else panic("{match_row(app, app.selected)} is selected, but the list shows {listed}")
  expect listed
    == List.filled_by(min(count, rows.size), at => match_row(app, app.selected - above + at))
}

fn match_row(app: App, position: Int) -> Text {
  day = app.matches().at(position)
  mark = if day == app.day { "▸ " } else { "" }
  "{mark}{calendar.full_date(day)} {gregorian.date(day)} #{(position + 1).with_commas()}"
}

// The signs of one date or Distance Number, and the words that say where they are.
data Part { signs: List<TextSign>, whereabouts: Text }

fn parts_of(text: Passage) -> List<Part> {
  var parts = List<Part>()
  for at in 0..text.dates.size {
    if at > 0 {
      places = Place.all.reversed().map(place => TextSign.place(at - 1, place))
      parts.push(Part {
        signs: [TextSign.direction(at - 1)] + places,
        whereabouts: " in the Distance Number to date {at + 1}",
      })
    }

    parts.push(Part {
      signs: Sign.all.map(sign => TextSign.of_date(at, sign)),
      whereabouts: if text.dates.size == 1 { "" } else { " in date {at + 1}" },
    })
  }

  parts
}

// Returns the sign's title, and these values as it would have them.
fn words_for(sign: TextSign, values: [Value]) -> (Text, Text) {
  match sign {
    :of_date(_, of_date) => (of_date.title, notation.write(of_date, values))
    :direction(_) => ("direction", if values == [forward] { "forward" } else { "back" })
    :place(_, place) => (place.sign.title, notation.write(:kin, values))
  }
}

fn as_read(text: Passage, sign: TextSign) -> Text {
  (title, values) = words_for(sign, text.readings(sign))
  "{title} {values}"
}

fn conflict_words(conflict: Conflict, text: Passage) -> Text {
  parts = parts_of(text)
    .map(part => Part {
      ..part,
      signs: part.signs.filter(sign => not conflict.signs.is_lost(sign)),
    })
    .filter(part => not part.signs.is_empty())
  is_one_date = parts.size == 1 and parts[0].signs[0] is :of_date(_, _)
  expect is_one_date or not conflict.can_never_meet

  var words = if conflict.can_never_meet {
    "No day ever has"
  } else if is_one_date {
    "No day in this span has"
  } else {
    "No restoration in this span has"
  }

  for at, part in parts {
    if at > 0 {
      words.add(if at == parts.size - 1 { " together with" } else { ";" })
    }

    for place, sign in part.signs {
      is_last = parts.size == 1 and place == part.signs.size - 1
      if place > 0 {
        words.add(if is_last { " together with" } else { "," })
      }

      words.add(" {as_read(text, sign)}")
    }

    words.add(part.whereabouts)
  }

  words
}

fn explanation(found: Diagnosis, text: Passage) -> Text {
  var words = ""
  for at, conflict in found.conflicts { words.add("✗{at + 1} {conflict_words(conflict, text)}. ") }

  if found.puuc is some(offer) {
    if offer.dates is [at] {
      [written] = text.dates[at].readings(:month_day) else panic("it needs one reading")
      date = if text.dates.size == 1 { "" } else { " in date {at + 1}" }
      words.add("Puuc style? A day fits if month day {written}{date} counts as {written + 1}. ")
    } else {
      words.add("Puuc style? A day fits if the month days in dates {offer.dates[0] + 1}")
      for at in offer.dates[1..] {
        words.add(if offer.dates.last() == at { " and {at + 1}" } else { ", {at + 1}" })
      }

      words.add(" each count one higher. ")
    }

    words.add("Press u. ")
  }

  parts = parts_of(text)
  offers = found.corrections.map(offer => {
    part = parts.first_where(part => part.signs.has(offer.sign)) else panic("it isn't in the text")
    "{as_read(text, offer.sign)}{part.whereabouts} is really {words_for(offer.sign, offer.values).1}"
  })

  if offers.is_empty() {
    words.add("No one change of reading makes a day in this span fit. ")
  } else {
    words.add("Misread one? A day fits if {offers.join(", or ")}. ")
  }

  if found.widening is some(offer) {
    words.add(
      "Or widen the span: {calendar.full_date(offer.day)} ({gregorian.year(offer.day)}) fits"
    )
    words.add(if text.dates.size == 1 { "." } else { " date {offer.date + 1}." })
  }

  words
}

fn sign_values(day: Day) -> List<Text> { Sign.all.map(sign => sign.spell(sign.on(day))) }

fn with_year(day: Day) -> Text { "{calendar.long_count(day)} ({gregorian.year(day)})" }

// A panel's sides become spaces, so that its words stay in their columns.
fn panels(lines: [Text]) -> List<Panel> {
  var found = List<Panel>()
  for line in lines {
    if line.starts_with("╭") {
      title = line.replace("╭", "").replace("─", "").replace("╮", "")
      found.push(Panel { title: squeezed(title), rows: [] })
    } else if line.starts_with("│") {
      found[found.size - 1].rows.push(line.replace("│", " "))
    }
  }

  found
}

// Returns the words that are nearer to this sign's heading than to any other, from the top down.
fn column(rows: [Text], headings: [Word], sign: Sign) -> List<Text> {
  rows
    .flat_map(row => words_in(row))
    .filter(word => not word.text.contains("━"))  // The teeth between the wheels
    .filter(
      word => headings.find_min_by(heading => (heading.middle - word.middle).abs()) == Int(sign)
    )
    .map(word => word.text)
}

fn words_in(row: Str) -> List<Word> {
  var words = List<Word>(), start = 0
  for text in row.split(' ') {
    width = text.char_count()
    if width > 0 { words.push(Word { text, middle: 2 * start + width }) }
    start += width + 1
  }

  words
}

fn squeezed(text: Str) -> Text { text.words().list().join(" ") }

fn unspaced(text: Str) -> Text { text.replace(" ", "") }
