// The panel that shows each sign's readings below its strip, and the keys that enter them.
import extra/term_ui as ui
import extra/tui { Event, Frame, Run, Style }
import ./app { App }
import ./calendar { Sign }
import ./diagnosis_view
import ./entry {
  Entry, changes_only, has_moved, is_readable, is_stored, leaves_earlier_signs, moves_on,
}
import ./inscription { Inscription }
import ./notation { Mistake }
import ./practice { exercises }
import ./strips
import ./text_view

// A sign's readings are stacked, in at most this many rows.
const max_rows = 3

// The columns that a panel's border takes from its title.
const title_margin = 6

// What's being typed takes at most this many rows, and the hint or the mistake below it takes
// these.
const max_prompt_rows = 3
const advice_rows = 2

// Returns how many rows `show` takes, so that the strips can leave room for it.
pub fn height(app: App, columns: Size) -> Int {
  below = if app.is_typing() {
    prompt_rows(app, columns).size + advice_rows
  } else {
    Int(app.exercise is not none)
  }

  2 + readings_height(app) + Int(app.shown > 0) + below
}

pub fn show(edit app: App, columns: Size) {
  border = if app.is_typing() { ui.theme().focus } else { Style {} }
  ui.panel(title(app, columns), border_style: border, () => {
    ui.canvas(height: :fixed(readings_height(app)), (edit frame) => draw_readings(edit frame, app))
    ui.column(padding: (1, 0), () => {
      if text_view.distance_row(app) is some(runs) { ui.styled_text(runs, wraps: false) }
      for runs in prompt_rows(app, columns) { ui.styled_text(runs, wraps: false) }
      if app.left_out is some(words) {
        left_out_advice(app.entry?.mistake, words)
      } else if app.entry is some(current) {
        advice(current.mistake, hint(current.sign))
      } else if app.distance_entry is some(open) {
        advice(open.mistake, text_view.hint)
      } else if app.exercise is some(position) {
        ui.text(exercises[position].story, style: Style { italic: true })
      }
    })
  })

  ui.intercept_keys(event => handle_entry_event(edit app, event))
  if ui.is_pressed(:char('e')) { app.entry = Entry.new() }
  if ui.is_pressed(:char('E')) { app.entry = Entry.new(:day_number) }
  if ui.is_pressed(:char('p')) { app.next_exercise() }
  if ui.is_pressed(:char('c')) { app.start_afresh(Inscription.of_day(app.day)) }
  if ui.is_pressed(:char('x')) { app.start_afresh(Inscription.new()) }
}

fn title(app: App, columns: Size) -> Text {
  source = if app.exercise is some(position) {
    "Practice {position + 1} of {exercises.size}, {exercises[position].title}"
  } else {
    "Inscription"
  }

  count = app.found.text.dates.size
  name = "{source}, date {app.shown + 1} of {count}"
  if app.is_typing() { return name }
  if app.date().surviving().is_empty() {
    // An exercise would replace the other dates too.
    return "{name}: press e to enter one{if count == 1 { ", or p to practice" } else { "" }}"
  }

  if not app.fits_strips() { return name }

  full = "{name}: fits the day on the strips"
  if full.char_count() <= columns - title_margin { full } else { "{name}: fits the strips" }
}

fn cell_rows(date: Inscription, sign: Sign) -> List<Text> {
  parts = notation.parts(sign, date.readings(sign))
  if parts.size <= max_rows { return parts }

  var rows = copy parts[..max_rows - 1]
  rows.push("+{parts.size - rows.size}…")
  rows
}

fn readings_height(app: App) -> Size {
  most =
    Sign.all.map(sign => cell_rows(app.date(), sign).size).max() else panic("there are no signs")
  most + if app.diagnosis is none { 0 } else { 1 }
}

fn draw_readings(edit frame: Frame, app: App) {
  date = app.date()
  for sign in Sign.all {
    is_lost = date.is_lost(sign)
    var rows = cell_rows(date, sign), style = Style { bold: not is_lost, dim: is_lost }
    if app.conflict_with(:of_date(app.shown, sign)) is some(position) {
      rows.push(diagnosis_view.mark(position))
      style = diagnosis_view.conflict_style
    }

    style.reverse = app.entry?.sign == sign
    for row, text in rows { strips.put_cell(edit frame, sign, row, text, style) }
  }
}

// If there's too much to show, it's the end that's kept, since that's where the typing goes on.
fn prompt_rows(app: App, columns: Size) -> List<List<Run>> {
  runs = if app.entry is some(current) {
    prompt(current, app.date())
  } else {
    text_view.prompt(app.distance_entry else return [])
  }

  var rows = copy tui.wrap(runs, max(columns - 4, 1)).last_items(max_prompt_rows)
  for edit row in rows { tui.trim_row_end(edit row) }
  rows
}

fn prompt(current: Entry, date: Inscription) -> List<Run> {
  sign = current.sign
  var runs: List<Run> = [Run { text: "{sign.title}: ", style: Style { bold: true } }]
  if current.draft is some(text) {
    runs.push(Run { text: "{text}▏" })
  } else {
    runs.push(Run { text: notation.write(sign, date.readings(sign)), style: Style { dim: true } })
  }

  runs
}

fn advice(mistake: Mistake?, help: Str) {
  ui.column(height: :fixed(advice_rows), () => {
    if mistake is some(made) {
      ui.text(made.message(), style: ui.theme().error)
    } else {
      ui.text(help, style: Style { dim: true })
    }
  })
}

// Each has one row, so that a long mistake can't push the words out of sight.
fn left_out_advice(mistake: Mistake?, words: Str) {
  ui.column(height: :fixed(advice_rows), () => {
    if mistake is some(made) { ui.label(made.message(), style: ui.theme().error) }
    ui.label("Left out: {words}", style: Style { color: :yellow, bold: true })
  })
}

fn hint(sign: Sign) -> Text {
  if sign.has_names() {
    return sign.values().map(value => sign.spell(value)).join(" ")
  }

  "A number from {sign.lowest} to {sign.highest}. Type 6/8 for either, 6-8 for a range, or ? if it's lost."
}

// While an entry is open it takes every plain key, so that typing a name doesn't turn the strips.
fn handle_entry_event(edit app: App, event: Event) -> Bool {
  claim app.day == old app.day and app.found.span == old app.found.span

  // Nothing lands in another date, or in a Distance Number.
  claim app.shown == old app.shown and app.found.text.distances == old app.found.text.distances
  claim app.found.text.dates == (old app.found.text.dates).with_item_at(app.shown, app.date())
  claim if old app.entry is some(open) {
    is_obeyed(event, open, (old app).date(), app)
  } else {
    not result and app == old app
  }

  // A key that isn't taken goes on to the shortcuts, which the claims above don't see.
  claim if old app.entry is not none
      and event is :key(:char(_), :plain) | :key(:left | :right | :enter, _) {
    result
  }

  var current = app.entry else return false
  var date = copy app.date(), is_done = false
  match event {
    :paste(text) => app.left_out = current.paste(text, edit date)
    :key(:char(char), :plain) => current.type_char(char, edit date)
    :key(:left, _) | :key(:tab, :shift) => current.move(-1, edit date)
    :key(:right, _) | :key(:tab, _) => current.move(1, edit date)
    :key(:backspace, _) => current.backspace(date)
    :key(:delete, _) => current.mark_lost(edit date)
    :key(:enter, _) => is_done = current.accept(edit date)
    :key(:escape, _) => is_done = true
    else => return false
  }

  app.entry = if is_done { none } else { current }
  app.set_inscription(date)
  true
}

// Whether `after` is what the event should have made of the open entry and the signs.
spec fn is_obeyed(event: Event, open: Entry, before: Inscription, after: App) -> Bool {
  date = after.date()
  is_kept = is_stored(open, before, date)
  goes_on = after.entry is some(next) and has_moved(open, next, 1)
  goes_back = after.entry is some(next) and has_moved(open, next, -1)
  match event {
    :key(:right, _) | :key(:tab, :plain) => is_kept and goes_on
    :key(:char(char), :plain) if moves_on(open, char) => is_kept and goes_on
    :key(:char(_), :plain) => date == before and after.entry?.sign == open.sign
    :key(:left, _) | :key(:tab, :shift) => is_kept and goes_back
    :key(:enter, _) => is_kept and (after.entry is none) == is_readable(open)
    :key(:escape, _) => date == before and after.entry is none
    :key(:delete, _) => date.is_lost(open.sign) and changes_only(open.sign, before, date)
    // Which of the other signs a paste fills is only tested.
    :paste(_) => after.entry is some(next) and leaves_earlier_signs(open, next, before, date)
    else => date == before or is_kept
  }
}
