// What each key and paste does while a Distance Number is being typed.
import extra/tui { Event }
import ./app { App }
import ./calendar { Sign }
import ./distance { Distance }
import ./distance_entry { DistanceEntry }
import ./notation

// While the line is open it takes every plain key, so that a digit doesn't show another date.
pub fn handle(edit app: App, event: Event) -> Bool {
  claim app.day == old app.day and app.found.span == old app.found.span
  claim if old app.distance_entry is some(line) {
    line_obeys(event, line, old app, app)
  } else {
    not result and app == old app
  }

  // A key that isn't taken goes on to the shortcuts, which the claims above don't see.
  claim if old app.distance_entry is not none
      and event is :key(:char(_), :plain) | :key(:left | :right | :enter, _) {
    result
  }

  var open = app.distance_entry else return false
  var is_done = false
  match event {
    :paste(text) => open.paste(text)
    :key(:char(char), :plain) => open.type_char(char)
    :key(:backspace, _) => open.backspace()
    :key(:left | :right, _) => {}
    :key(:enter, _) => if open.accept() is some(distance) {
      if open.leads_to == app.found.text.dates.size {
        app.add_date(distance)
      } else {
        app.set_distance(open.leads_to, distance)
      }

      is_done = true
    }
    :key(:escape, _) => is_done = true
    else => return false
  }

  app.distance_entry = if is_done { none } else { open }
  true
}

// Whether `after` is what the event should have made of the open line and the text.
spec fn line_obeys(event: Event, line: DistanceEntry, before: App, after: App) -> Bool {
  if event is :key(:enter, _) and notation.parse_distance(line.draft) returns typed {
    return after.distance_entry is none and has_landed(typed, line.leads_to, before, after)
  }

  after.found == before.found and after.shown == before.shown and match event {
    :key(:escape, _) => after.distance_entry is none
    :key(:enter, _) => after.distance_entry is some(next)
      and next.leads_to == line.leads_to
      and next.draft == line.draft
      and next.mistake is not none
    else => after.distance_entry?.leads_to == line.leads_to
  }
}

// Whether `typed` now leads to the date at this position, which is a lost one if it's new, and the
// rest of the text is as it was.
spec fn has_landed(typed: Distance, leads_to: Size, before: App, after: App) -> Bool {
  (was, now) = (before.found.text, after.found.text)
  if leads_to == was.dates.size {
    now.distances == was.distances + [typed]
      and now.dates == was.dates + [after.date()]
      and after.shown == leads_to
      and every sign: Sign { after.date().is_lost(sign) }
  } else {
    1 <= leads_to < was.dates.size
      and now.distances == was.distances.with_item_at(leads_to - 1, typed)
      and now.dates == was.dates
      and after.shown == before.shown
  }
}
