// Typing a date's signs.
import /src/calendar
import /src/notation
import /src/worn_date { WornDate }
import ./student { Student, date_after, delete, escape, left, right, shift_tab }

test "a date is typed as it's written, and its letters don't turn the strips or quit" {
  var student = Student.new()
  screen = student.press("e9.10-15.?..? 6  etz 11 yax\r")
  expect screen.contains("2 days fit") and screen.contains("9.15.4.0.18")
  expect student.app.day == 0 and student.app.entry is none
  expect student.press("\r").contains("fits the day on the strips")
  expect student.strips() == "9 12 11 5 18 6 Etz'nab 11 Yax"
  _ = student.press("eq")
  expect not student.session.has_quit()
}

test "a sign can be replaced, added to, mended or lost" {
  typed = "e9.12.11.5.18\r"
  expect date_after("{typed}e{right}3\r") == notation.parse_date("9.3.11.5.18 ? ? ? ?")
  expect date_after("{typed}e\t/3\r") == notation.parse_date("9.3/12.11.5.18 ? ? ? ?")
  expect date_after("{typed}e.\x7f4\r") == notation.parse_date("9.14.11.5.18 ? ? ? ?")
  expect date_after("{typed}e{delete}.?\r") == notation.parse_date("?.?.11.5.18 ? ? ? ?")
  expect date_after("{typed}e{left}pop\r") == notation.parse_date("9.12.11.5.18 ? ? ? Pop")
  expect date_after("{typed}e8{escape}") == date_after(typed)
  expect date_after("{typed}x") == WornDate.new()
}

test "Space goes to the next sign when nothing was typed, as the key line says" {
  typed = "e9.12.11.5.18\r"
  expect date_after("{typed}e  13\r") == notation.parse_date("9.12.13.5.18 ? ? ? ?")
  expect date_after("{typed}e8.{delete} 3\r") == notation.parse_date("8.?.3.5.18 ? ? ? ?")
}

test "a dot that's typed after a space skips no sign, but a second one does" {
  var student = Student.new()
  expect student.reads("e9 . 12 . 11\r").contains("360 days fit")
  expect student.app.date() == notation.parse_date("9.12.11.?.? ? ? ? ?")
  expect date_after("e9 . . 11\r") == notation.parse_date("9.?.11.?.? ? ? ? ?")
  expect date_after("e9 12 11\r") == notation.parse_date("9.12.11.?.? ? ? ? ?")
}

test "a sixth place that's entered is the day number" {
  var student = Student.new()
  screen = student.reads("e1.0.0.0.0.8\r")
  expect student.app.date() == notation.parse_date("1.0.0.0.0 8 ? ? ?")
  expect screen.contains("No day fits") and screen.contains("day number 8 is really 3.")
}

test "a sign that can't be read stays open until it's mended" {
  var student = Student.new()
  expect student.press("e...18\r").contains("The winal is a number from 0 to 17.")
  expect student.app.date() == WornDate.new()
  expect not student.press("\x7f7\r").contains("The winal is")
  expect student.app.date() == notation.parse_date("?.?.?.17.? ? ? ? ?")
}

test "the rest of a date, typed on past a refused sign, lands in no sign" {
  var student = Student.new()
  screen = student.press("e9.10-.11.5.8\r")
  expect student.app.date() == notation.parse_date("9.?.?.?.? ? ? ? ?")
  expect screen.contains("k'atun: 10-▏") and screen.contains("A reading is missing")
  expect screen.contains("Backspace mend this sign")

  expect student.press("\x7f-12.11.5.8").contains("next sign")
  _ = student.press("\r")
  expect student.app.date() == notation.parse_date("9.10-12.11.5.8 ? ? ? ?")
}

test "a typed month may have a space in it" {
  expect date_after("E10 ajaw 8 yax k'in\r") == notation.parse_date("?.?.?.?.? 10 Ajaw 8 Yaxk'in")
}

test "what's typed on past the month is refused, and doesn't reach the bak'tun" {
  var student = Student.new()
  screen = student.reads("e9.12.11.5.18 6 etz 11 yax 11 aug\r")
  expect student.app.date().readings(:baktun) == [9]
  expect screen.contains("No month begins with \"yax11aug\".")
  expect student.reads(escape).contains("1 day fits")
  expect student.app.date() == notation.parse_date("9.12.11.5.18 6 Etz'nab 11 ?")
}

test "Tab and the right arrow go around from the month, and the key line offers only those" {
  var student = Student.new()
  expect student.reads("E6 etz 11").contains(". Space → next sign")
  screen = student.reads(" yax")
  expect screen.contains("Tab → next sign") and not screen.contains("Space")
  expect student.reads("{each("\t", right)}9\r").contains("7 days fit")
  expect student.app.date() == notation.parse_date("9.?.?.?.? 6 Etz'nab 11 Yax")
}

test "Shift-Tab goes around from the bak'tun to the month" {
  var student = Student.new()
  _ = student.reads("e9.12\re{shift_tab}")
  expect student.app.entry?.sign == :month
  expect student.reads("yax\r").contains("400 days fit")
  expect student.app.date() == notation.parse_date("9.12.?.?.? ? ? ? Yax")
  expect calendar.full_date(student.app.matches().at(0)) == "9.12.0.2.12 10 Eb 0 Yax"
}

test "c copies the day on the strips, ready to be damaged" {
  expect date_after("dc") == notation.parse_date("13.0.0.0.1 5 Imix 9 Kumk'u")
}

test "readings that don't fit below their strip are counted, and shown in full in the entry" {
  var student = Student.new()
  expect student.press("e1/3/5/7/9\r").contains("+3…")
  expect student.press("e").contains("bak'tun: 1/3/5/7/9")
}
