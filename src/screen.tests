// Reads a frame as a student would, and checks all that it says against the state, which is proved.
//
// Dates and readings are spelled here by calendar, gregorian and notation, which have their own
// tests.
import extra/term_ui as ui
import extra/tui { Frame }
import ./app { App }
import ./calendar { Day, Sign, Value }
import ./diagnosis { Diagnosis }
import ./gregorian
import ./inscription { Inscription }
import ./notation
import ./samples
import ./spans { Preset }

data Panel { title: Text, rows: List<Text> }

// A word, and twice the column of its middle.
data Word { text: Text, middle: Int }

// The strips have to be at rest, and the help closed.
pub fn expect_true_to(frame: Frame, app: App) {
  lines = frame.text().lines().map(line => line.text())
  [signs, results] = panels(lines) else panic("there should be two panels")
  headings = words_in(lines[2])
  expect headings.map(word => word.text).join(" ")
    == "bak'tun k'atun tun winal k'in number name day month"

  expect squeezed(lines[0])
    == "{calendar.full_date(app.day)} day {app.day.with_commas()} · {gregorian.date(app.day)}"
  strips_end = lines.find_where(line => line.starts_with("╭")) else panic("there's no panel")
  expect_strips(lines[3..strips_end], headings, app.day)
  expect_signs(signs, headings, app)
  expect_results(results, app)

  // The strips' middle row is the first that's highlighted, and the selected match is the last.
  highlighted = ui.highlighted_text(frame).lines().map(line => squeezed(line))
  expect highlighted[0] == sign_values(app.day).join(" ")
  if app.matches().size > 0 { expect highlighted.last() == match_row(app, app.selected) }
  if app.entry is some(open) {
    expect highlighted[1] == notation.parts(open.sign, app.date().readings(open.sign))[0]
  }
}

fn expect_strips(rows: [Text], headings: [Word], day: Day) {
  reach = (rows.size - 1) / 2
  for sign in Sign.all {
    days_apart = [144_000, 7200, 360, 20].get(Int(sign)) else 1
    var wanted = List<Text>()
    for offset in -reach..=reach { wanted.push(sign.spell(sign.on(day + offset * days_apart))) }
    expect column(rows[..rows.size - 1], headings, sign) == wanted

    carved = column(rows.last_items(1), headings, sign).join("")
    if sign.has_names() {
      expect carved == ""
    } else {
      expect carved.count("•") + 5 * carved.count("┃") == sign.on(day) and carved.count("•") < 5
      expect (carved == "(≡)") == (sign.on(day) == 0)
    }
  }
}

// Below each strip are that sign's readings, and then the number of the conflict that it's in.
fn expect_signs(panel: Panel, headings: [Word], app: App) {
  date = app.date()
  wanted = Sign.all.map(sign => {
    parts = notation.parts(sign, date.readings(sign))
    var cells = if parts.size > 3 { parts[..2] + ["+{parts.size - 2}…"] } else { parts }
    if app.diagnosis is some(found) {
      for at, conflict in found.conflicts {
        if not conflict.signs.dates[0].is_lost(sign) { cells.push("✗{at + 1}") }
      }
    }

    cells
  })

  height = wanted.map(cells => cells.size).max() else panic("there are no signs")
  expect Sign.all.map(sign => column(panel.rows[..height], headings, sign)) == wanted
  expect not panel.rows[height..].any(row => row.contains("✗"))

  fits = samples.fitting_days(date, Sign.all, app.day, app.day) != []
  expect panel.title.ends_with(": fits the day on the strips")
    == (fits and app.entry is none and date != Inscription.new())
  if app.entry is some(open) {
    shown = if open.draft is some(draft) {
      "{draft}▏"
    } else {
      notation.write(open.sign, date.readings(open.sign))
    }

    expect unspaced(panel.rows[height..].join(""))
      .starts_with(unspaced("{open.sign.title}:{shown}"))
  }
}

fn expect_results(panel: Panel, app: App) {
  count = app.matches().size
  expect panel.title == match count {
    0 => "No day fits"
    1 => "1 day fits"
    else => "{count.with_commas()} days fit"
  }

  span = app.found.span
  name = Preset.all.first_where(preset => preset.span() == span)?.title else "Span"
  expect squeezed(panel.rows[0]) == "{name}: {with_year(span.first)} to {with_year(span.last)}"

  has_scrollbar = panel.rows.any(row => row.contains("┃"))
  rows = panel.rows[1..].map(row => squeezed(row.replace("┃", "")))
  if app.diagnosis is some(found) {
    // A long word may be broken at the end of a row, so spaces don't count.
    shown = unspaced(rows.join(""))
    wanted = unspaced(explanation(found, app.date()))
    expect shown != "" and if has_scrollbar { wanted.contains(shown) } else { shown == wanted }
    return
  }

  // The rows are a run of the matches, with none skipped, and there's no blank one that could be
  // used.
  listed = rows.filter(row => row != "")
  above = listed.find(match_row(app, app.selected))
    else panic("{match_row(app, app.selected)} is selected, but the list shows {listed}")
  expect listed
    == List.filled_by(min(count, rows.size), at => match_row(app, app.selected - above + at))
}

fn match_row(app: App, position: Int) -> Text {
  day = app.matches().at(position)
  mark = if day == app.day { "▸ " } else { "" }
  "{mark}{calendar.full_date(day)} {gregorian.date(day)} #{(position + 1).with_commas()}"
}

fn explanation(found: Diagnosis, date: Inscription) -> Text {
  var text = ""
  for at, conflict in found.conflicts {
    text.add("✗{at + 1} No day {if conflict.can_never_meet { "ever" } else { "in this span" }} has")
    signs = Sign.all.filter(sign => not conflict.signs.dates[0].is_lost(sign))
    for place, sign in signs {
      if place > 0 {
        text.add(if place == signs.size - 1 { " together with" } else { "," })
      }

      text.add(" {sign.title} {notation.write(sign, date.readings(sign))}")
    }

    text.add(". ")
  }

  offers = found.corrections.map(offer => {
    :of_date(0, sign) = offer.sign else panic("it isn't a sign of the date")
    read = notation.write(sign, date.readings(sign))
    "{sign.title} {read} is really {notation.write(sign, offer.values)}"
  })

  if offers.is_empty() {
    text.add("No one change of reading makes a day in this span fit. ")
  } else {
    text.add("Misread one? A day fits if {offers.join(", or ")}. ")
  }

  if found.elsewhere?.day is some(day) {
    text.add("Or widen the span: {calendar.full_date(day)} ({gregorian.year(day)}) fits.")
  }

  text
}

fn sign_values(day: Day) -> List<Text> { Sign.all.map(sign => sign.spell(sign.on(day))) }

fn with_year(day: Day) -> Text { "{calendar.long_count(day)} ({gregorian.year(day)})" }

// A panel's sides become spaces, so that its words stay in their columns.
fn panels(lines: [Text]) -> List<Panel> {
  var found = List<Panel>()
  for line in lines {
    if line.starts_with("╭") {
      title = line.replace("╭", "").replace("─", "").replace("╮", "")
      found.push(Panel { title: squeezed(title), rows: [] })
    } else if line.starts_with("│") {
      found[found.size - 1].rows.push(line.replace("│", " "))
    }
  }

  found
}

// Returns the words that are nearer to this sign's heading than to any other, from the top down.
fn column(rows: [Text], headings: [Word], sign: Sign) -> List<Text> {
  rows
    .flat_map(row => words_in(row))
    .filter(word => not word.text.contains("━"))  // The teeth between the wheels
    .filter(
      word => headings.find_min_by(heading => (heading.middle - word.middle).abs()) == Int(sign)
    )
    .map(word => word.text)
}

fn words_in(row: Str) -> List<Word> {
  var words = List<Word>(), start = 0
  for text in row.split(' ') {
    width = text.char_count()
    if width > 0 { words.push(Word { text, middle: 2 * start + width }) }
    start += width + 1
  }

  words
}

fn squeezed(text: Str) -> Text { text.words().list().join(" ") }

fn unspaced(text: Str) -> Text { text.replace(" ", "") }
