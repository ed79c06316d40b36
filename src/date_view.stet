// The panel of the date that's shown, with each sign's readings below its strip, and what's being
// typed.
import extra/term_ui as ui
import extra/tui { Frame, Run, Style }
import ./app { App, Notice }
import ./calendar { Sign }
import ./diagnosis_view
import ./distance_view
import ./entry { Entry }
import ./notation { Mistake }
import ./practice { exercises }
import ./strips
import ./worn_date { WornDate }

// A sign's readings are stacked, in at most this many rows.
const max_rows = 3

// The columns that a panel's border takes from its title.
const title_margin = 6

// What's being typed takes at most this many rows, and the hint or the mistake below it takes
// these.
const max_prompt_rows = 3
const advice_rows = 2

// Returns how many rows `show` takes, so that the strips can leave room for it.
pub fn height(app: App, columns: Size) -> Int {
  below = if app.is_typing() {
    prompt_rows(app, columns).size + advice_rows
  } else {
    Int(app.exercise is not none)
  }

  2 + readings_height(app) + Int(app.shown > 0) + below
}

pub fn show(app: App, columns: Size) {
  border = if app.is_typing() { ui.theme().focus } else { Style {} }
  ui.panel(title(app, columns), border_style: border, () => {
    ui.canvas(height: :fixed(readings_height(app)), (edit frame) => draw_readings(edit frame, app))
    ui.column(padding: (1, 0), () => {
      if distance_view.distance_row(app) is some(runs) { ui.styled_text(runs, wraps: false) }
      for runs in prompt_rows(app, columns) { ui.styled_text(runs, wraps: false) }
      if app.entry is some(current) {
        advice(app.notice, current.mistake, hint(current.sign))
      } else if app.distance_entry is some(open) {
        advice(app.notice, open.mistake, distance_view.hint)
      } else if app.exercise is some(position) {
        ui.text(exercises[position].story, style: Style { italic: true })
      }
    })
  })
}

fn title(app: App, columns: Size) -> Text {
  source = if app.exercise is some(position) {
    "Practice {position + 1} of {exercises.size}, {exercises[position].title}"
  } else {
    "Inscription"
  }

  count = app.found.text.dates.size
  name = "{source}, date {app.shown + 1} of {count}"
  if app.is_typing() { return name }
  if app.date().surviving().is_empty() {
    // An exercise would replace the other dates too.
    return "{name}: press e to enter one{if count == 1 { ", or p to practice" } else { "" }}"
  }

  if not app.fits_strips() { return name }

  full = "{name}: fits the day on the strips"
  if full.char_count() <= columns - title_margin { full } else { "{name}: fits the strips" }
}

fn cell_rows(date: WornDate, sign: Sign) -> List<Text> {
  parts = notation.parts(sign, date.readings(sign))
  if parts.size <= max_rows { return parts }

  var rows = copy parts[..max_rows - 1]
  rows.push("+{parts.size - rows.size}…")
  rows
}

fn readings_height(app: App) -> Size {
  most =
    Sign.all.map(sign => cell_rows(app.date(), sign).size).max() else panic("there are no signs")
  most + if app.diagnosis is none { 0 } else { 1 }
}

fn draw_readings(edit frame: Frame, app: App) {
  date = app.date()
  for sign in Sign.all {
    is_lost = date.is_lost(sign)
    var rows = cell_rows(date, sign), style = Style { bold: not is_lost, dim: is_lost }
    if app.conflict_with(:of_date(app.shown, sign)) is some(position) {
      rows.push(diagnosis_view.mark(position))
      style = diagnosis_view.conflict_style
    }

    style.reverse = app.entry?.sign == sign
    for row, text in rows { strips.put_cell(edit frame, sign, row, text, style) }
  }
}

// If there's too much to show, it's the end that's kept, since that's where the typing goes on.
fn prompt_rows(app: App, columns: Size) -> List<List<Run>> {
  runs = if app.entry is some(current) {
    prompt(current, app.date())
  } else {
    distance_view.prompt(app.distance_entry else return [])
  }

  var rows = copy tui.wrap(runs, max(columns - 4, 1)).last_items(max_prompt_rows)
  for edit row in rows { tui.trim_row_end(edit row) }
  rows
}

fn prompt(current: Entry, date: WornDate) -> List<Run> {
  sign = current.sign
  var runs: List<Run> = [Run { text: "{sign.title}: ", style: Style { bold: true } }]
  if current.draft is some(text) {
    runs.push(Run { text: "{text}▏" })
  } else {
    runs.push(Run { text: notation.write(sign, date.readings(sign)), style: Style { dim: true } })
  }

  runs
}

fn advice(notice: Notice?, mistake: Mistake?, help: Str) {
  ui.column(height: :fixed(advice_rows), () => {
    if notice is :left_out(words) {
      // Each has one row, so that a long mistake can't push the words out of sight.
      if mistake is some(made) { ui.label(made.message(), style: ui.theme().error) }
      ui.label("Left out: {words}", style: Style { color: :yellow, bold: true })
    } else if mistake is some(made) {
      ui.text(made.message(), style: ui.theme().error)
    } else {
      ui.text(help, style: Style { dim: true })
    }
  })
}

fn hint(sign: Sign) -> Text {
  if sign.has_names() {
    return sign.values().map(value => sign.spell(value)).join(" ")
  }

  "A number from {sign.lowest} to {sign.highest}. Type 6/8 for either, 6-8 for a range, or ? if it's lost."
}
