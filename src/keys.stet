// What each key does. A key goes to the first of these that takes it:
//
// 1. An open entry, of a date's signs (entry_keys) or of a Distance Number (distance_keys). It
//    takes every character, and nothing else takes a paste.
// 2. An open dialog (help_view or overview), which has its own keys for closing. While it's open,
//    the next two get no keys.
// 3. The list of matches, or the diagnosis in its place, which term_ui moves by ↑, ↓, PgUp, PgDn,
//    Home and End.
// 4. The shortcuts in this file.
import extra/term_ui as ui
import ./app { App }
import ./calendar
import ./distance_entry { DistanceEntry }
import ./distance_keys
import ./entry { Entry }
import ./entry_keys
import ./passage { max_dates }
import ./spans
import ./worn_date { WornDate }

// A period's letter turns the strips forward, and its capital turns them back.
pub table Period | forward: Char | back: Char | days: Int {
  day            | 'd'           | 'D'        | 1
  winal          | 'w'           | 'W'        | calendar.winal_days
  tun            | 't'           | 'T'        | calendar.tun_days
  katun          | 'k'           | 'K'        | calendar.katun_days
  baktun         | 'b'           | 'B'        | calendar.baktun_days
  tzolkin        | 'z'           | 'Z'        | calendar.tzolkin_days
  haab           | 'h'           | 'H'        | calendar.haab_days
  round          | 'r'           | 'R'        | calendar.round_days
}

pub fn handle(edit app: App) {
  // Any key ends a notice, whatever takes it, and then goes on as usual. This has to come first, or
  // it wouldn't see the keys that an entry takes.
  ui.intercept_keys(event => {
    if event is :key(_, _) { app.notice = none }
    false
  })

  ui.intercept_keys(event => entry_keys.handle(edit app, event))
  ui.intercept_keys(event => distance_keys.handle(edit app, event))

  turning_keys(edit app)
  date_keys(edit app)
  text_keys(edit app)
  span_keys(edit app)
  result_keys(edit app)
  dialog_keys(edit app)
  if ui.is_pressed(:char('q')) { ui.quit() }
}

fn turning_keys(edit app: App) {
  for period in Period.all {
    if ui.is_pressed(:char(period.forward)) { app.turn(period.days) }
    if ui.is_pressed(:char(period.back)) { app.turn(-period.days) }
  }

  if ui.is_pressed(:right) { app.turn(1) }
  if ui.is_pressed(:left) { app.turn(-1) }
  if ui.is_pressed(:char('o')) { app.turn_to(0) }
}

fn date_keys(edit app: App) {
  if ui.is_pressed(:char('e')) { app.entry = Entry.new() }
  if ui.is_pressed(:char('E')) { app.entry = Entry.new(:day_number) }
  if ui.is_pressed(:char('c')) { app.set_date_and_end_practice(WornDate.of_day(app.day)) }
  if ui.is_pressed(:char('x')) { app.set_date_and_end_practice(WornDate.new()) }
}

fn text_keys(edit app: App) {
  if ui.is_pressed(:char('a')) {
    count = app.found.text.dates.size
    if count == max_dates {
      app.notice = :text_is_full
    } else {
      app.distance_entry = DistanceEntry.new(count)
    }
  }

  if ui.is_pressed(:char('n')) and app.shown > 0 {
    app.distance_entry = DistanceEntry.new(app.shown)
  }

  if ui.is_pressed(:char('A')) { app.remove_date() }
  if ui.is_pressed(:char('X')) { app.clear_text() }
  if ui.is_pressed(:char('p')) { app.next_exercise() }
  for date in 0..app.found.text.dates.size {
    if ui.is_pressed(:char(Char(u8('1' + date)))) { app.show_date(date) }
  }
}

fn span_keys(edit app: App) {
  if ui.is_pressed(:char('s')) { app.set_span(spans.next(app.found.span)) }
  if ui.is_pressed(:char('[')) { app.start_span_here() }
  if ui.is_pressed(:char(']')) { app.end_span_here() }
}

fn result_keys(edit app: App) {
  if ui.is_pressed(:enter) { app.pick() }
  if ui.is_pressed(:char('u')) { app.take_puuc_offer() }
}

fn dialog_keys(edit app: App) {
  if ui.is_pressed(:char('?')) { app.shows_help = true }
  if ui.is_pressed(:char('v')) { app.shows_text = true }
}
