// These tests type at the view, which a Session runs with no terminal.

const down = "\x1b[B"
const end = "\x1b[F"
const left = "\x1b[D"
const right = "\x1b[C"

type Student { app: App, session: ui.Session }

fn Student.new(size: (Int, Int) = (80, 24)) -> Student {
  Student { app: App.new(), session: ui.Session.new(size) }
}

fn Student.frame(edit self) -> tui.Frame {
  edit app = @app
  @session.render((edit provider) => with ui.View = edit provider { show(edit app) })
}

// Types the keys, waits for the strips to come to rest, and returns what's on the screen.
fn Student.press(edit self, keys: Str) -> Text {
  @session.send_keys(keys)
  _ = @frame()
  while @app.is_rolling() {
    @session.advance(roll_interval)
    _ = @frame()
  }

  @frame().text()
}

// Returns the signs that are highlighted across the middle of the strips.
fn Student.strips(edit self) -> Text {
  ui.highlighted_text(@frame()).lines()[0].words().list().join(" ")
}

fn strips_after(keys: Str) -> Text {
  var student = Student.new()
  _ = student.press(keys)
  student.strips()
}

test "the strips start at the creation date" {
  expect strips_after("") == "13 0 0 0 0 4 Ajaw 8 Kumk'u"
}

test "each key turns every strip by its period" {
  expect strips_after("d") == "13 0 0 0 1 5 Imix 9 Kumk'u"
  expect strips_after("w") == "13 0 0 1 0 11 Ajaw 3 Pop"
  expect strips_after("t") == "13 0 1 0 0 13 Ajaw 3 Kumk'u"
  expect strips_after("k") == "13 1 0 0 0 2 Ajaw 8 Mak"
  expect strips_after("b") == "1 0 0 0 0 3 Ajaw 13 Ch'en"
  expect strips_after("z") == "13 0 0 13 0 4 Ajaw 3 Mak"
  expect strips_after("h") == "13 0 1 0 5 5 Chikchan 8 Kumk'u"
  expect strips_after("r") == "13 2 12 13 0 4 Ajaw 8 Kumk'u"
}

test "a capital turns them back, even past creation" {
  expect strips_after("D") == "12 19 19 17 19 3 Kawak 7 Kumk'u"
  period = each(Period.all)
  expect strips_after("{period.back}{period.forward}") == strips_after("")
}

test "the arrows turn by a day, and o returns to day zero" {
  expect strips_after(left) == strips_after("D") and strips_after(right) == strips_after("d")
  expect strips_after("bbkwo") == strips_after("")
}

test "the strips roll through the days between, and the heading is there at once" {
  var student = Student.new()
  student.session.send_keys("t")
  expect student.frame().text().contains("13.0.1.0.0 13 Ajaw 3 Kumk'u")
  expect student.strips() == "13 0 0 9 0 2 Ajaw 3 Ch'en"
}

test "the heading gives the day's number and its Gregorian date" {
  var student = Student.new()
  expect student.press("T").contains("day -360 · 16 Aug 3115 BCE")
}

test "the rows around the middle are the neighboring teeth" {
  var student = Student.new()
  rows = student.press("wDDD").lines().map(line => line.words().list().join(" "))
  expect rows[4] == "12 19 19 17 16 7 Kib ┣━━┃ 4 Wayeb"
  expect rows[5] == "13 0 0 0 17 8 Kaban ┃━━┫ 0 Pop"
  expect rows[6] == "1 1 1 1 18 9 Etz'nab ┣━━┃ 1 Pop"
}

test "picking a match turns every strip to it, and browsing alone doesn't" {
  var student = Student.new()
  expect student.press("{down}{down}").contains("1,872,001 days fit")
  expect student.strips() == "13 0 0 0 0 4 Ajaw 8 Kumk'u"
  expect student.press("\r").contains("▸ 13.0.0.0.2")
  expect student.strips() == "13 0 0 0 2 6 Ik' 10 Kumk'u"
  expect strips_after("{end}\r") == "13 0 0 0 0 4 Ajaw 3 K'ank'in"
}

test "s goes around the preset spans" {
  var student = Student.new()
  expect student.press("s").contains("Classic: 8.12.0.0.0 (278 CE) to 10.4.0.0.0 (909 CE)")
  expect student.press("s").contains("Late Classic: 9.8.0.0.0 (593 CE) to 10.4.0.0.0")
  expect student.press("s").contains("4,752,000 days fit")
  expect student.press("s").contains("Creation to 2012")
}

test "the brackets set the span's ends to the day on the strips" {
  var student = Student.new()
  screen = student.press("{end}W[ww]")
  expect screen.contains("41 days fit")
    and screen.contains("Span: 12.19.19.17.0 (3114 BCE) to 13.0.0.1.0")
  expect student.press("t[").contains("1 day fits") and student.app.matches.at(0) == 380
  expect student.press("o]").contains("1 day fits") and student.app.matches.at(0) == 0
}

test "a screen of any size can be drawn" (columns: u8, rows: u8) {
  var student = Student.new((Int(columns), Int(rows)))
  _ = student.press("d")
}
