// Choosing a span or an exercise, and browsing the days that fit.
import /src/practice { exercises }
import ./student { Student, down, end, left, strips_after }

test "picking a match turns every strip to it, and browsing alone doesn't" {
  var student = Student.new()
  expect student.press("{down}{down}").contains("1,872,001 days fit")
  expect student.strips() == "13 0 0 0 0 4 Ajaw 8 Kumk'u"
  expect student.press("\r").contains("▸ 13.0.0.0.2")
  expect student.strips() == "13 0 0 0 2 6 Ik' 10 Kumk'u"
  expect strips_after("{end}\r") == "13 0 0 0 0 4 Ajaw 3 K'ank'in"
}

test "a new search selects its first match, and the same search keeps the student's place" {
  var student = Student.new()
  _ = student.press("w]{down}{down}]e\r\r")
  expect student.app.day == 2
  _ = student.press("{down}e....5-9\r")
  expect student.app.day == 2
  _ = student.press("\r")
  expect student.app.day == 5
}

test "s goes around the preset spans" {
  var student = Student.new()
  expect student.press("s").contains("Classic: 8.12.0.0.0 (278 CE) to 10.4.0.0.0 (909 CE)")
  expect student.press("s").contains("Late Classic: 9.8.0.0.0 (593 CE) to 10.4.0.0.0")
  expect student.press("s").contains("4,752,000 days fit")
  expect student.press("s").contains("Creation to 2012")
}

test "the brackets set the span's ends to the day on the strips" {
  var student = Student.new()
  screen = student.press("{end}W[ww]")
  expect screen.contains("41 days fit")
    and screen.contains("Span: 12.19.19.17.0 (3114 BCE) to 13.0.0.1.0")
  expect student.press("t[").contains("1 day fits") and student.app.matches().at(0) == 380
  expect student.press("o]").contains("1 day fits") and student.app.matches().at(0) == 0
}

test "s goes from a span that the student made to the first preset" {
  var student = Student.new()
  expect student.press("w]s").contains("Creation to 2012")
}

test "p goes around the exercises, each with its own span" {
  var student = Student.new()
  expect student.press("p").contains("Practice 1 of 6, the Heron Stela")
  expect student.press("\r").contains("9.14.7.11.6 9 Kimi 19 Xul")
  expect student.press("ppp").contains("month day 8 is really 7")

  mended = student.press("e{left}{left}7\r")
  expect mended.contains("a Hasty Field Drawing") and mended.contains("1 day fits")
  expect student.press("p").contains("Or widen the span: 12.17.4.9.3")
  expect student.press("p").contains("Practice 6 of 6, the Jaguar Stair, date 1 of 3")
  expect student.press("3p").contains("Practice 1 of 6, the Heron Stela, date 1 of 1")
  expect not student.press("x").contains("Practice")
}

test "each exercise tells its own story" {
  var student = Student.new()
  for exercise in exercises {
    screen = student.press("p")
    expect screen.contains(exercise.title) and screen.contains(exercise.story)
  }
}
