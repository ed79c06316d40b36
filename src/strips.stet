// Draws the nine signs as upright strips, with one day across the middle.
import extra/tui { Color, Frame, Style }
import ./calendar { Day, Sign, Value }

// The layout is drawn up for this many columns, and stretched to those that there are.
const design_width = 78
const mesh_column = 57

// The rows that aren't part of a strip: two of headings, and one of bars and dots.
pub const fixed_rows = 3

table Cycle  | title: Str       | color: Color | left: Int | right: Int {
  long_count | "Long Count"     | :green       | 0         | 39
  tzolkin    | "Tzolk'in (260)" | :cyan        | 40        | 59
  haab       | "Haab (365)"     | :yellow      | 60        | 78
}

// `row_days` is the time between one row of a strip and the next. The Tzolk'in and the Haab have a
// row for each day, so the teeth that meet in a row always make up a real date.
data Strip { heading: Str, cycle: Cycle, left: Int, right: Int, row_days: Int }

table strip_of(sign: Sign) -> Strip {
  :baktun     => Strip { heading: "bak'tun", cycle: :long_count, left: 0, right: 7, row_days: calendar.baktun_days }
  :katun      => Strip { heading: "k'atun", cycle: :long_count, left: 8, right: 15, row_days: calendar.katun_days }
  :tun        => Strip { heading: "tun", cycle: :long_count, left: 16, right: 23, row_days: calendar.tun_days }
  :winal      => Strip { heading: "winal", cycle: :long_count, left: 24, right: 31, row_days: calendar.winal_days }
  :kin        => Strip { heading: "k'in", cycle: :long_count, left: 32, right: 39, row_days: 1 }
  :day_number => Strip { heading: "number", cycle: :tzolkin, left: 41, right: 47, row_days: 1 }
  :day_name   => Strip { heading: "name", cycle: :tzolkin, left: 47, right: 57, row_days: 1 }
  :month_day  => Strip { heading: "day", cycle: :haab, left: 61, right: 68, row_days: 1 }
  :month      => Strip { heading: "month", cycle: :haab, left: 68, right: 78, row_days: 1 }
}

pub fn draw(edit frame: Frame, day: Day) {
  // How many rows of a strip show on each side of the middle.
  reach = max(frame.rows - fixed_rows - 1, 0) / 2
  middle = 2 + reach
  for cycle in Cycle.all {
    style = Style { color: cycle.color }
    put_between(edit frame, cycle.left, cycle.right, 0, " {cycle.title} ", style, fill: "─")
  }

  for sign in Sign.all {
    strip = strip_of(sign)
    color = strip.cycle.color
    put_cell(edit frame, sign, 1, strip.heading, Style { dim: true })
    for offset in -reach..=reach {
      style = Style { color, bold: offset == 0, reverse: offset == 0, dim: offset.abs() > 1 }
      value = sign.on(day + offset * strip.row_days)
      put_cell(edit frame, sign, middle + offset, sign.spell(value), style)
    }

    if not sign.has_names() {
      put_cell(edit frame, sign, middle + reach + 1, bars_and_dots(sign.on(day)), Style { color })
    }
  }

  for offset in -reach..=reach { draw_teeth(edit frame, middle + offset, day + offset) }
}

// The two wheels take turns to put a tooth in the gap between them.
fn draw_teeth(edit frame: Frame, row: Int, day: Day) {
  left = stretched(frame, mesh_column)
  right = stretched(frame, mesh_column + 4) - 1
  tooth = "━".repeat(max(right - left - 1, 0))
  tzolkin = Style { color: Cycle.tzolkin.color }
  haab = Style { color: Cycle.haab.color }
  if day % 2 == 0 {
    frame.put(left, row, "┣{tooth}", tzolkin)
    frame.put(right, row, "┃", haab)
  } else {
    frame.put(left, row, "┃", tzolkin)
    frame.put(left + 1, row, "{tooth}┫", haab)
  }
}

// Writes a numeral as it's carved, with a dot for one, a bar for five and a shell for zero.
pub fn bars_and_dots(value: Value) -> Text {
  if value == 0 { "(≡)" } else { "•".repeat(value % 5) + "┃".repeat(value / 5) }
}

// Centers text in the columns of a sign's strip. Any frame that's as wide lines up with the strips.
pub fn put_cell(edit frame: Frame, sign: Sign, row: Int, text: Str, style: Style) {
  strip = strip_of(sign)
  put_between(edit frame, strip.left, strip.right, row, text, style)
}

fn put_between(
  edit frame: Frame,
  left: Int,
  right: Int,
  row: Int,
  text: Str,
  style: Style,
  fill: Str = " ",
) {
  start = stretched(frame, left)
  width = stretched(frame, right) - start
  shown = tui.truncate(text, width)
  spare = width - tui.display_width(shown)
  frame.put(start, row, fill.repeat(spare - spare / 2) + shown + fill.repeat(spare / 2), style)
}

fn stretched(frame: Frame, column: Int) -> Int { column * frame.columns / design_width }

expect bars_and_dots(0) == "(≡)" and bars_and_dots(5) == "┃" and bars_and_dots(19) == "••••┃┃┃"
