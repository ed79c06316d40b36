// What each key and paste does while a date's signs are being entered.
import extra/tui { Event }
import ./app { App, Notice }
import ./entry {
  Entry, changes_only, has_moved, is_readable, is_stored, leaves_earlier_signs, moves_on,
}
import ./worn_date { WornDate }

// While an entry is open it takes every plain key, so that typing a name doesn't turn the strips.
pub fn handle(edit app: App, event: Event) -> Bool {
  claim app.day == old app.day and app.found.span == old app.found.span

  // Nothing lands in another date, or in a Distance Number.
  claim app.shown == old app.shown and app.found.text.distances == old app.found.text.distances
  claim app.found.text.dates == (old app.found.text.dates).with_item_at(app.shown, app.date())
  claim if old app.entry is some(open) {
    entry_obeys(event, open, (old app).date(), app)
  } else {
    not result and app == old app
  }

  // A key that isn't taken goes on to the shortcuts, which the claims above don't see.
  claim if old app.entry is not none
      and event is :key(:char(_), :plain) | :key(:left | :right | :enter, _) {
    result
  }

  var current = app.entry else return false
  var date = copy app.date(), is_done = false
  match event {
    :paste(text) => app.notice = current.paste(text, edit date).map(words => Notice.left_out(words))
    :key(:char(char), :plain) => current.type_char(char, edit date)
    :key(:left, _) | :key(:tab, :shift) => current.move(-1, edit date)
    :key(:right, _) | :key(:tab, _) => current.move(1, edit date)
    :key(:backspace, _) => current.backspace(date)
    :key(:delete, _) => current.mark_lost(edit date)
    :key(:enter, _) => is_done = current.accept(edit date)
    :key(:escape, _) => is_done = true
    else => return false
  }

  app.entry = if is_done { none } else { current }
  app.set_date(date)
  true
}

// Whether `after` is what the event should have made of the open entry and the signs.
spec fn entry_obeys(event: Event, open: Entry, before: WornDate, after: App) -> Bool {
  date = after.date()
  is_kept = is_stored(open, before, date)
  goes_on = after.entry is some(next) and has_moved(open, next, 1)
  goes_back = after.entry is some(next) and has_moved(open, next, -1)
  match event {
    :key(:right, _) | :key(:tab, :plain) => is_kept and goes_on
    :key(:char(char), :plain) if moves_on(open, char) => is_kept and goes_on
    :key(:char(_), :plain) => date == before and after.entry?.sign == open.sign
    :key(:left, _) | :key(:tab, :shift) => is_kept and goes_back
    :key(:enter, _) => is_kept and (after.entry is none) == is_readable(open)
    :key(:escape, _) => date == before and after.entry is none
    :key(:delete, _) => date.is_lost(open.sign) and changes_only(open.sign, before, date)
    // Which of the other signs a paste fills is only tested.
    :paste(_) => after.entry is some(next) and leaves_earlier_signs(open, next, before, date)
    else => date == before or is_kept
  }
}
