// The Distance Number that leads to the shown date, and the keys that link dates into a text.
import extra/term_ui as ui
import extra/tui { Event, Run, Style }
import ./app { App }
import ./calendar { Sign }
import ./diagnosis_view
import ./distance { Distance }
import ./distance_entry { DistanceEntry }
import ./notation
import ./passage { TextSign, max_dates }

pub const hint = "+ forward, - back or +/- either, then up to five places with the k'ins last, as in +12.?.8/9. A place is a number, ? if it's lost, 6/8 or 6-8."

// Returns a row with the Distance Number that leads to the shown date, unless that's the first.
pub fn distance_row(app: App) -> List<Run>? {
  at = try Size.of(app.shown - 1)
  distance = app.found.text.distances[at]
  var signs: List<(TextSign, Text)> = [(:direction(at), notation.write_direction(distance))]
  for place in distance.written() {
    signs.push((:place(at, place), notation.write(place.sign, distance.places[Int(place)])))
  }

  // The marks come first, since long readings are cut short at the end of the row.
  var marks = signs.filter_map(((sign, _)) => app.conflict_with(sign)).sorted()
  marks.dedup()
  var runs = marks.map(position => Run {
    text: "{diagnosis_view.mark(position)} ",
    style: diagnosis_view.conflict_style,
  })

  runs.push(Run { text: "Distance Number from date {app.shown}: " })
  for position, (sign, text) in signs {
    if position > 1 { runs.push(Run { text: "." }) }
    is_blamed = app.conflict_with(sign) is not none
    runs.push(Run {
      text,
      style: if is_blamed { diagnosis_view.conflict_style } else { Style { bold: true } },
    })
  }

  runs
}

pub fn prompt(open: DistanceEntry) -> List<Run> {
  label = "Distance Number from date {open.leads_to} to date {open.leads_to + 1}: "
  [Run { text: label, style: Style { bold: true } }, Run { text: "{open.draft}▏" }]
}

pub fn keys(edit app: App) {
  ui.intercept_keys(event => handle_distance_event(edit app, event))
  if ui.is_pressed(:char('a')) {
    count = app.found.text.dates.size
    if count == max_dates {
      app.says_full = true
    } else {
      app.distance_entry = DistanceEntry.new(count)
    }
  }

  if ui.is_pressed(:char('n')) and app.shown > 0 {
    app.distance_entry = DistanceEntry.new(app.shown)
  }

  if ui.is_pressed(:char('A')) { app.remove_date() }
  if ui.is_pressed(:char('X')) { app.clear_text() }
  for date in 0..app.found.text.dates.size {
    if ui.is_pressed(:char(Char(u8('1' + date)))) { app.show_date(date) }
  }
}

// While the line is open it takes every plain key, so that a digit doesn't show another date.
fn handle_distance_event(edit app: App, event: Event) -> Bool {
  claim app.day == old app.day and app.found.span == old app.found.span
  claim if old app.distance_entry is some(line) {
    is_obeyed(event, line, old app, app)
  } else {
    not result and app == old app
  }

  // A key that isn't taken goes on to the shortcuts, which the claims above don't see.
  claim if old app.distance_entry is not none
      and event is :key(:char(_), :plain) | :key(:left | :right | :enter, _) {
    result
  }

  var open = app.distance_entry else return false
  var is_done = false
  match event {
    :paste(text) => open.paste(text)
    :key(:char(char), :plain) => open.type_char(char)
    :key(:backspace, _) => open.backspace()
    :key(:left | :right, _) => {}
    :key(:enter, _) => if open.accept() is some(distance) {
      if open.leads_to == app.found.text.dates.size {
        app.add_date(distance)
      } else {
        app.set_distance(open.leads_to, distance)
      }

      is_done = true
    }
    :key(:escape, _) => is_done = true
    else => return false
  }

  app.distance_entry = if is_done { none } else { open }
  true
}

// Whether `after` is what the event should have made of the open line and the text.
spec fn is_obeyed(event: Event, line: DistanceEntry, before: App, after: App) -> Bool {
  if event is :key(:enter, _) and notation.parse_distance(line.draft) returns typed {
    return after.distance_entry is none and has_landed(typed, line.leads_to, before, after)
  }

  after.found == before.found and after.shown == before.shown and match event {
    :key(:escape, _) => after.distance_entry is none
    :key(:enter, _) => after.distance_entry is some(next)
      and next.leads_to == line.leads_to
      and next.draft == line.draft
      and next.mistake is not none
    else => after.distance_entry?.leads_to == line.leads_to
  }
}

// Whether `typed` now leads to the date at this position, which is a lost one if it's new, and the
// rest of the text is as it was.
spec fn has_landed(typed: Distance, leads_to: Size, before: App, after: App) -> Bool {
  (was, now) = (before.found.text, after.found.text)
  if leads_to == was.dates.size {
    now.distances == was.distances + [typed]
      and now.dates == was.dates + [after.date()]
      and after.shown == leads_to
      and every sign: Sign { after.date().is_lost(sign) }
  } else {
    1 <= leads_to < was.dates.size
      and now.distances == was.distances.with_item_at(leads_to - 1, typed)
      and now.dates == was.dates
      and after.shown == before.shown
  }
}
