// A student at the keyboard, for the tests in this folder. A Session runs the view with no
// terminal.
import extra/term_ui as ui
import extra/tui
import /src/app { App }
import /src/view
import /src/worn_date { WornDate }
import ./screen { expect_true_to }

pub const delete = "\x1b[3~"
pub const escape = "\x1b"
pub const down = "\x1b[B"
pub const end = "\x1b[F"
pub const home = "\x1b[H"
pub const up = "\x1b[A"
pub const left = "\x1b[D"
pub const right = "\x1b[C"
pub const shift_tab = "\x1b[Z"
pub const page_up = "\x1b[5~"
pub const page_down = "\x1b[6~"

// What a terminal sends when this text is pasted.
pub fn pasted(text: Str) -> Text { "\x1b[200~{text}\x1b[201~" }

pub data Student { app: App, session: ui.Session }

pub fn Student.new(size: (Int, Int) = (80, 24)) -> Student {
  Student { app: App.new(), session: ui.Session.new(size) }
}

pub fn Student.frame(edit self) -> tui.Frame {
  edit app = @app
  @session.render((edit provider) => with ui.View = edit provider { view.show(edit app) })
}

// Types the keys, waits for the strips to come to rest, and returns what's on the screen.
pub fn Student.press(edit self, keys: Str) -> Text {
  @session.send_keys(keys, uses_alt: false)
  _ = @frame()
  while @app.is_rolling() {
    @session.advance(view.roll_interval)
    _ = @frame()
  }

  @frame().text()
}

// Returns what's on the screen as one line of words, once it has been checked against the state.
pub fn Student.reads(edit self, keys: Str) -> Text {
  screen = @press(keys)
  expect_true_to(@frame(), @app)
  screen.replace("│", " ").words().list().join(" ")
}

// Returns the signs that are highlighted across the middle of the strips.
pub fn Student.strips(edit self) -> Text {
  ui.highlighted_text(@frame()).lines()[0].words().list().join(" ")
}

// Opens the whole text, returns its rows, and closes it again.
pub fn Student.overview(edit self) -> List<Text> {
  lines = @press("v").lines().map(line => line.pad_end(200))
  top = lines.find_where(line => line.contains("The whole text")) else panic("it didn't open")
  corner =
    lines[top].char_list().find_last_where(char => char == '╭') else panic("it has no border")
  rows = lines[top + 1..].map(line => {
    inside = line.char_list()[corner..corner + 77].map(char => "{char}").join("")
    inside.replace("│", " ").words().list().join(" ")
  })

  _ = @reads(escape)
  rows[..rows.find_where(row => row.contains("╰")) else panic("its end is out of sight")]
}

pub fn Student.counts(self) -> List<Int> { @app.found.lists.map(matches => Int(matches.size)) }

pub fn strips_after(keys: Str) -> Text {
  var student = Student.new()
  _ = student.press(keys)
  student.strips()
}

pub fn date_after(keys: Str) -> WornDate {
  var student = Student.new()
  _ = student.press(keys)
  student.app.date()
}
