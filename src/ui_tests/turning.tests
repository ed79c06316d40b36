// Turning the strips.
import /src/keys { Period }
import ./student { Student, left, right, strips_after }

test "the strips start at the creation date" {
  expect strips_after("") == "13 0 0 0 0 4 Ajaw 8 Kumk'u"
}

test "each key turns every strip by its period" {
  expect strips_after("d") == "13 0 0 0 1 5 Imix 9 Kumk'u"
  expect strips_after("w") == "13 0 0 1 0 11 Ajaw 3 Pop"
  expect strips_after("t") == "13 0 1 0 0 13 Ajaw 3 Kumk'u"
  expect strips_after("k") == "13 1 0 0 0 2 Ajaw 8 Mak"
  expect strips_after("b") == "1 0 0 0 0 3 Ajaw 13 Ch'en"
  expect strips_after("z") == "13 0 0 13 0 4 Ajaw 3 Mak"
  expect strips_after("h") == "13 0 1 0 5 5 Chikchan 8 Kumk'u"
  expect strips_after("r") == "13 2 12 13 0 4 Ajaw 8 Kumk'u"
}

test "a capital turns them back, even past creation" {
  expect strips_after("D") == "12 19 19 17 19 3 Kawak 7 Kumk'u"
  period = each(Period.all)
  expect strips_after("{period.back}{period.forward}") == strips_after("")
}

test "the arrows turn by a day, and o returns to day zero" {
  expect strips_after(left) == strips_after("D") and strips_after(right) == strips_after("d")
  expect strips_after("bbkwo") == strips_after("")
}

test "the strips roll through the days between, and the heading is there at once" {
  var student = Student.new()
  student.session.send_keys("t")
  expect student.frame().text().contains("13.0.1.0.0 13 Ajaw 3 Kumk'u")
  expect student.strips() == "13 0 0 9 0 2 Ajaw 3 Ch'en"
}

test "a key that's pressed while the strips roll acts on the day that they're rolling to" {
  var hasty = Student.new(), patient = Student.new()
  key = each("c", "[", "]", "d")
  _ = patient.press("k")
  expect hasty.press("k{key}") == patient.press(key)
}

test "the heading gives the day's number and its Gregorian date" {
  var student = Student.new()
  expect student.press("T").contains("day -360 · 16 Aug 3115 BCE")
}

test "the rows around the middle are the neighboring teeth" {
  var student = Student.new()
  rows = student.press("wDDD").lines().map(line => line.words().list().join(" "))
  expect rows[4] == "12 19 19 17 16 7 Kib ┣━━┃ 4 Wayeb"
  expect rows[5] == "13 0 0 0 17 8 Kaban ┃━━┫ 0 Pop"
  expect rows[6] == "1 1 1 1 18 9 Etz'nab ┣━━┃ 1 Pop"
}
