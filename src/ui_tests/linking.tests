// Linking dates by Distance Numbers, and moving between them.
import /src/calendar
import /src/notation
import /src/search { Matches }
import /src/worn_date { WornDate }
import ./student { Student, down, escape, left, pasted, right }

test "a Distance Number adds a lost date, which e and x act on alone" {
  var student = Student.new()
  expect student.reads("e9.8.9.13.0\r").contains("date 1 of 1")
  screen = student.reads("a+12.?.8\r")
  expect screen.contains("date 2 of 2") and screen.contains("Distance Number from date 1: +12.?.8")
  expect screen.contains("18 days fit") and screen.contains("9.9.1.13.8 7 Lamat 6 K'ayab")
  expect calendar.long_count(student.app.matches().at(0)) == "9.9.1.13.8"

  linked = copy student.app.found.text
  expect student.reads("e.....5 lamat\r").contains("9.9.2.4.8 5 Lamat 1 Mol")
  expect student.counts() == [1, 1] and student.overview()[1] == "+12.?.8, restored as +12.9.8"
  expect student.reads("x").contains("18 days fit") and student.app.found.text == linked
}

test "either direction gives days on both sides, and each is listed once" {
  var student = Student.new()
  screen = student.reads("e9.12.11.5.18\ra+/-0-1\r")
  expect ["9.12.11.5.17", "9.12.11.5.18", "9.12.11.5.19"].all(day => screen.contains(day))
  expect student.counts() == [1, 3] and student.reads("1").contains("1 day fits")
}

test "four Calendar Rounds narrow each other, and a fifth date settles them all" {
  var student = Student.new()
  _ = student.reads("E5 Kib 14 Yaxk'in\ra+12.10.0\rE1 Kib 14 K'ank'in\r")
  _ = student.reads("a+1.1.11.10\rE4 Kimi 14 Wo\ra+3.8.15\rE11 Imix 14 Yax\r")
  expect student.counts() == [98, 98, 98, 98]
  expect student.app.found.text.dates.map(
    date => Matches.new(:alone(date), student.app.found.span).size
  ) == [98, 99, 99, 99]

  _ = student.reads("a+4.19\re?.?.0.0.0\r")
  expect student.counts() == [1, 1, 1, 1, 1]
  expect student.overview() == [
    "date 1 9.12.2.0.16 5 Kib 14 Yaxk'in · 5 Jul 674 CE",
    "+12.10.0, restored as +12.10.0",
    "date 2 9.12.14.10.16 1 Kib 14 K'ank'in · 19 Nov 686 CE",
    "+1.1.11.10, restored as +1.1.11.10",
    "date 3 9.13.16.4.6 4 Kimi 14 Wo · 19 Mar 708 CE",
    "+3.8.15, restored as +3.8.15",
    "date 4 9.13.19.13.1 11 Imix 14 Yax · 26 Aug 711 CE",
    "+4.19, restored as +4.19",
    "date 5 9.14.0.0.0 6 Ajaw 13 Muwan · 3 Dec 711 CE",
  ]

  screen = student.reads("A")
  expect screen.contains("date 4 of 4") and screen.contains("98 days fit")
}

test "copying a picked day into the last date settles the earlier ones" {
  var student = Student.new()
  _ = student.reads("ssE8 Ajaw 13 Pop\ra+?.9.8\rE5 Lamat ? Mol\ra+3.9.1.10\rE6 Etz'nab\r")
  expect student.counts() == [5, 5, 5]
  expect student.app.found.text.dates.map(
    date => Matches.new(:alone(date), student.app.found.span).size
  ) == [6, 24, 443]

  expect student.reads("3\rc").starts_with("9.12.11.5.18 ") and student.counts() == [1, 1, 1]
  expect student.reads("1").contains(" 9.8.9.13.0 ") and student.reads("2").contains(" 9.9.2.4.8 ")
}

test "six dates is the most" {
  var student = Student.new()
  full = student.reads("w]{"a+1\r".repeat(5)}")
  expect student.reads("a").contains("six is the most") and not student.app.is_typing()
  expect student.reads("6") == full and full.contains("date 6 of 6")
}

test "a Distance Number that's refused says why, and Esc leaves the text as it was" {
  (typed, reason) = each(
    ("12.9.8", "Begin with +"),
    ("+", "Give at least the k'ins"),
    ("+1.18.0", "The winal is a number from 0 to 17."),
    ("+20", "The k'in is a number from 0 to 19."),
    ("+1..2", "A place is empty."),
    ("+1.0.0.0.0.0", "five places at most"),
  )

  var student = Student.new()
  before = student.reads("")
  expect student.reads("a{typed}\r").contains(reason)
  expect student.reads(escape) == before
}

test "a refused Distance Number can be mended, and its keys do nothing else" {
  var student = Student.new()
  _ = student.reads("w]oa+1\ra+q1dxe{left}{right}{right}\r")
  expect student.app.day == 0 and student.app.shown == 1 and not student.session.has_quit()
  expect not student.reads("{"\x7f".repeat(5)}2").contains("The k'in is")
  expect student.reads("\r").contains("Distance Number from date 2: +2")
}

test "a pasted Distance Number waits for Enter" {
  var student = Student.new()
  expect student.reads("w]a{pasted("+0.8\r\n")}").contains("date 1 of 1")
  expect student.reads("\r").contains("Distance Number from date 1: +0.8")
}

test "n changes only its own Distance Number, and Esc changes nothing" {
  var student = Student.new()
  before = student.reads("w]a+1\ra+2\r2{down}")
  expect student.reads("n+5{escape}") == before and student.reads("n+1\r") == before
  _ = student.reads("n-3\r")
  expect student.app.found.text.distances.map(notation.write_distance) == ["-3", "+2"]
}

test "showing another date selects its first match, and leaves the strips alone" {
  var student = Student.new()
  _ = student.reads("w]a+1\r{down}{down}\r2")
  expect student.app.selected == 2 and student.app.day == 3
  expect student.reads("13").contains("date 1 of 2")
  expect student.app.selected == 0 and student.app.day == 3
}

test "with one date, A, n and 2 change nothing" {
  var student = Student.new()
  before = student.reads("e9\r{down}")
  expect student.reads(each("A", "n", "2")) == before
}

test "X leaves one lost date" {
  var student = Student.new()
  screen = student.reads("c{"a+1\r".repeat(5)}aX")
  expect screen.contains("date 1 of 1") and screen.contains("1,872,001 days fit")
  expect student.app.date() == WornDate.new()
}
