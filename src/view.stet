// The screen as a whole.
import extra/term_ui as ui
import extra/tui { Style }
import ./app { App }
import ./calendar { Sign }
import ./date_view
import ./gregorian
import ./help_view
import ./keys
import ./overview
import ./results_view
import ./strips

pub const roll_interval = 25ms

// The rows that the strips can't have: the heading, two lines of keys, and the panel of results
// with its border, the span and two matches.
const reserved_rows = 1 + 2 + 5

const turning_help: [(Str, Str)] = [
  ("d", "day"),
  ("w", "winal"),
  ("t", "tun"),
  ("k", "k'atun"),
  ("b", "bak'tun"),
  ("z", "260"),
  ("h", "365"),
  ("r", "round"),
  ("Shift", "back"),
]

const searching_help: [(Str, Str)] = [
  ("e", "signs"),
  ("a", "link"),
  ("p", "practice"),
  ("s [ ]", "span"),
  ("↑↓", "browse"),
  ("Enter", "pick"),
  ("?", "help"),
  ("q", "quit"),
]

const mending_help: [(Str, Str)] = [
  ("Backspace", "mend this sign, and then type on"),
  ("Delete", "mark it as lost"),
]

const finishing_help: [(Str, Str)] = [("Enter", "done"), ("Esc", "leave this sign as it was")]

const linking_help: [(Str, Str)] = [
  ("Enter", "done"),
  ("Backspace", "mend"),
  ("Esc", "change nothing"),
]

// This runs again after every key or timer, so it changes the state only inside a handler.
pub fn show(edit app: App) {
  ui.with_size((columns, rows) => {
    heading(app)
    ui.column(padding: (1, 0), () => {
      ui.canvas(
        height: :fixed(strips_height(rows, date_view.height(app, columns))),
        (edit frame) => strips.draw(edit frame, app.passing),
      )
    })

    date_view.show(app, columns)
    results_view.show(edit app)
    if app.entry is some(open) {
      if open.mistake is none { typing_line(open.sign) } else { key_line(mending_help) }
      key_line(finishing_help)
    } else if app.distance_entry is not none {
      key_line(linking_help)
    } else if app.notice is :text_is_full {
      ui.label(" The text can't have another date: six is the most.", style: ui.theme().error)
      key_line(searching_help)
    } else if columns < 80 or rows < 24 {
      key_line([("?", "help"), ("q", "quit"), ("80×24", "or more shows it all")])
    } else {
      key_line(turning_help)
      key_line(searching_help)
    }
  })

  if app.shows_help { help_view.show(edit app) }
  if app.shows_text { overview.show(edit app) }
  keys.handle(edit app)
  if app.is_rolling() and ui.every("roll", roll_interval) { app.roll() }
}

// A taller terminal shows more of each strip, always with as many rows above the middle as below.
// They shrink, as far as the middle row alone, when the date's panel needs the room.
fn strips_height(rows: Size, panel_rows: Int) -> Size {
  spare = rows - reserved_rows - panel_rows - strips.fixed_rows - 1
  reach = min((rows / 6 - 2).clamp(1, 6), max(spare / 2, 0))
  strips.fixed_rows + 2 * reach + 1
}

fn heading(app: App) {
  ui.row(gap: 2, padding: (1, 0), () => {
    ui.label(calendar.full_date(app.day), style: Style { bold: true })
    ui.label("day {app.day.with_commas()} · {gregorian.date(app.day)}", align: :right, width: :fill)
  })
}

fn typing_line(sign: Sign) {
  onward = if sign is :month { "Tab →" } else { ". Space →" }
  key_line([(onward, "next sign"), ("←", "previous"), ("/", "another reading"), ("?", "lost")])
}

// Shows a row of keys, each with what it does.
fn key_line(entries: [(Str, Str)]) {
  var runs = List<tui.Run>()
  for (key, effect) in entries {
    runs.push(tui.Run { text: " {key}", style: Style { bold: true } })
    runs.push(tui.Run { text: " {effect} ", style: Style { dim: true } })
  }

  ui.styled_text(runs, wraps: false)
}
