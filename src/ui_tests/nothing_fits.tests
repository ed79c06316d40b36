// The conflicts, the corrections and the offer to widen the span.
import /src/calendar { Sign }
import ./student { Student, end, left }

// Returns the signs that have a conflict's mark below them, on a screen of 80 columns.
fn marked_signs(screen: Str) -> List<Sign> {
  marks = screen.lines()[11].char_list()
  edges = [1, 9, 17, 25, 33, 41, 48, 60, 69, 79]
  Sign.all.filter(sign => marks[edges[Int(sign)]..edges[Int(sign) + 1]].has('✗'))
}

test "signs that conflict are named and marked, and the correction clears them" {
  var student = Student.new()
  screen = student.press("e9.12.11.5.18 6 etz 12 yax\r")
  expect screen.contains("No day fits")
    and screen.contains("A day fits if month day 12 is really 11.")
  expect screen.contains("✗1 No day ever has day name Etz'nab together with month day 12.")
  expect marked_signs(screen) == [:day_name, :month_day]

  _ = student.press("\r")
  expect student.app.day == 0

  mended = student.press("e{left}{left}11\r")
  expect mended.contains("1 day fits") and not mended.contains("✗")
}

test "only the signs that conflict are red" {
  var student = Student.new()
  _ = student.press("e9.12.11.5.18 6 etz 12 yax\r")
  red = student.frame().runs()[10].filter(run => run.style.color == :red)
  expect red.map(run => run.text.trim().text()) == ["Etz'nab", "12"]
}

test "two misreadings are both pointed out" {
  var student = Student.new()
  screen = student.press("e....1..ajaw.9.wayeb\r")
  expect screen.contains("✗1 No day ever has month day 9 together with month Wayeb.")
  expect screen.contains("✗2 No day ever has k'in 1 together with day name Ajaw.")
  expect screen.contains("No one change of reading")
}

test "every suspect of a long conflict is in sight on a small screen" {
  var student = Student.new()
  screen = student.press("e9.12.11.5.18 7 etz\r").replace("│", " ").words().list().join(" ")
  expect screen.contains("if bak'tun 9 is really 8, or k'atun 12 is really 5/18, or tun 11 is")
  expect screen.contains("or day number 7 is really 6.")
}

test "a new diagnosis opens at its first conflict, however far the last was scrolled" {
  var student = Student.new()
  expect not student.press("pe{left}kumku\ro[{end}").contains("✗1 No day")
  expect not student.press("d").contains("✗1 No day")
  expect student.press(each("[", "e{left}kayab\r")).contains("✗1 No day")
  expect not student.press(end).contains("✗1 No day")
}

test "a conflict across dates says where each sign is, and marks its Distance Number" {
  var student = Student.new()
  screen = student.reads("t]e....0\ra+3.9\re....8\r")
  expect screen.contains("✗1 Distance Number from date 1: +3.9")
  expect screen.contains(
    "✗1 No restoration in this span has k'in 0 in date 1; k'in 9 in the Distance Number to date 2 "
      + "together with k'in 8 in date 2."
  )

  red = student.frame().runs()[12].filter(run => run.style.color == :red)
  expect red.map(run => run.text.trim().text()) == ["✗1", "9"]
  expect student.reads("e......ajaw\r")
    .contains("✗1 No day ever has k'in 8 together with day name Ajaw in date 2.")
}

test "a misread Distance Number is pointed out from either date, and n retypes it" {
  var student = Student.new()
  _ = student.reads("e9.8.9.13.0 8 Ajaw 13 Pop\ra+12.9.9\rE5 Lamat 1 Mol\r")
  for date in ["1", "2"] {
    screen = student.reads(date)
    expect screen.contains("No day fits") and screen.contains("✗1") and not screen.contains("✗2")
    expect student.app.conflict_with(:place(0, :kin)) == 0
    expect screen.contains("A day fits if k'in 9 in the Distance Number to date 2 is really 8.")
  }

  expect student.reads("n-12.9.8\r")
    .contains("A day fits if direction back in the Distance Number to date 2 is really forward.")
  _ = student.reads("n+/-12.9.8\r")
  expect student.counts() == [1, 1]
}

test "a date that only misses the span says so" {
  var student = Student.new()
  screen = student.press("se7.16.3.2.13\r")
  expect screen.contains("✗1 No day in this span has bak'tun 7.")
    and marked_signs(screen) == [:baktun]
  expect screen.contains("Or widen the span: 7.16.3.2.13 6 Ben 16 Xul (36 BCE) fits.")
  expect student.press("ss").contains("2 days fit")
}

test "a text that counts back past creation is offered a wider span" {
  var student = Student.new()
  screen = student.reads("e13.0.0.0.0 4 Ajaw 8 Kumk'u\ra-6.14.0\rE8 Ajaw 18 Sek\r")
  expect screen.contains("No day fits") and screen.contains("No one change of reading")
  expect not screen.contains("ever")
  expect screen.contains("Or widen the span: 12.19.13.4.0 8 Ajaw 18 Sek (3121 BCE) fits date 2.")
  expect student.reads("sss").contains("Both eras") and student.counts() == [1, 1]
}

test "the offer to widen the span names the nearest day outside it" {
  (keys, offer) = each(
    ("sse?.?.?.0.0 8 Ajaw 13 Keh\r", "9.0.0.0.0 8 Ajaw 13 Keh (435 CE) fits."),
    ("sse?.?.?.0.0 8 Ajaw 13 Keh\ra+1.0.0\r", "9.0.0.0.0 8 Ajaw 13 Keh (435 CE) fits date 1."),
    ("sse?.5.0.0.0\r", "10.5.0.0.0 10 Ajaw 8 Muwan (928 CE) fits."),
    ("[]e?.?.?.?.10\r", "12.19.19.17.10 7 Ok 18 K'ayab (3114 BCE) fits."),
  )

  var student = Student.new((80, 40))
  expect student.reads(keys).contains("Or widen the span: {offer}")
}

test "bak'tun 0 fits nothing until the span reaches a sixth place" {
  var student = Student.new()
  screen = student.reads("e0.0.0.0.8\r")
  expect screen.contains("✗1 No day in this span has bak'tun 0.")
  expect not screen.contains("✗2") and not screen.contains("widen")

  reached = student.reads("{"b".repeat(20)}[t]")
  expect reached.contains("1 day fits")
    and reached.contains("1.0.0.0.0.8 5 Lamat 1 Mol 21 Oct 4772 CE")
}
