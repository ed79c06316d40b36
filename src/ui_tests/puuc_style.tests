// The offer to count a Puuc-style month day one higher, and the key that takes it.
import /src/calendar
import /src/notation
import ./student { Student, escape }

test "a Puuc date is offered its usual count between the conflict and the corrections" {
  var student = Student.new()
  screen = student.reads("ssE9 Ajaw 17 Mol\r")
  expect screen.contains("No day fits") and screen.contains("month day 17 is really 3/8/13/18")
  expect student.app.date() == notation.parse_date("?.?.?.?.? 9 Ajaw 17 Mol")

  rows = student.press("").lines().map(line => line.replace("│", "").trim().text())
  at = rows.find_where(row => row.starts_with("✗1 No day ever")) else panic("there's no conflict")
  expect rows[at + 1] == "Puuc style? A day fits if month day 17 counts as 18. Press u."
  expect rows[at + 2].starts_with("Misread one?")

  expect student.reads("u").contains("6 days fit")
  expect student.app.date() == notation.parse_date("?.?.?.?.? 9 Ajaw 18 Mol")
  expect calendar.long_count(student.app.matches().at(0)) == "9.8.9.2.0"
  expect calendar.long_count(student.app.matches().at(5)) == "10.1.12.13.0"
}

test "u leaves the strips alone, and a second u changes nothing" {
  var student = Student.new()
  expect student.reads("e9.12.0.0.0 10 Ajaw 7 Yaxk'in\r").contains("month day 7 counts as 8.")
  screen = student.reads("u")
  expect screen.contains("1 day fits") and screen.contains("9.12.0.0.0 10 Ajaw 8 Yaxk'in")
  expect student.app.day == 0 and student.reads("u") == screen
}

test "u counts 0 as 1, and a lost month stays lost" {
  var student = Student.new()
  expect student.reads("e9.9.2.4.? ? Lamat 0 ?\r").contains("month day 0 counts as 1.")
  screen = student.reads("u")
  expect screen.contains("1 day fits") and screen.contains("9.9.2.4.8 5 Lamat 1 Mol")
  expect student.app.date().is_lost(:month)
}

test "a day of Wayeb can look Puuc" {
  var student = Student.new()
  expect student.reads("E? ajaw 2 wayeb\r")
    .contains("Puuc style? A day fits if month day 2 counts as 3. Press u.")
  expect student.reads("u").contains("1,282 days fit")
  expect calendar.full_date(student.app.matches().at(0)) == "13.0.1.1.0 7 Ajaw 3 Wayeb"
}

test "an exercise goes on after u" {
  var student = Student.new()
  before = student.reads("p")
  expect student.reads("E9 kimi 18\r").contains("month day 18 counts as 19.")
  expect student.reads("u") == before and before.contains("Practice 1 of 6")
}

test "the offer says which date looks Puuc, and u mends it while another is shown" {
  var student = Student.new()
  line = "Puuc style? A day fits if month day 17 in date 2 counts as 18. Press u."
  expect student.reads("e9.18.10.0.0\ra+10.?.0\rE9 Ajaw 17 Mol\r").contains(line)
  expect student.reads("1").contains(line)
  expect student.reads("u").contains("date 1 of 2")
  expect student.app.found.text
    == notation.parse_text("9.18.10.0.0 ? ? ? ?, +10.?.0, ?.?.?.?.? 9 Ajaw 18 Mol")

  rows = student.overview()
  expect rows[1] == "+10.?.0, restored as +10.0.0"
  expect rows[2].starts_with("date 2 9.19.0.0.0 9 Ajaw 18 Mol")
}

test "two Puuc dates are offered together after their conflicts, and u raises both" {
  var student = Student.new()
  screen = student.reads("E9 Ajaw 17 Mol\ra+1.0.0\rE5 Ajaw 12 Mol\r")
  expect screen.contains(
    "✗1 No day ever has day name Ajaw together with month day 17 in date 1. "
      + "✗2 No day ever has day name Ajaw together with month day 12 in date 2. "
      + "Puuc style? A day fits if the month days in dates 1 and 2 each count one higher. Press u."
  )

  expect student.reads("u").contains("date 2 of 2") and student.counts() == [99, 99]
  expect student.app.found.text
    == notation.parse_text("?.?.?.?.? 9 Ajaw 18 Mol, +1.0.0, ?.?.?.?.? 5 Ajaw 13 Mol")
  expect calendar.long_count(student.app.found.lists[0].at(0)) == "13.1.5.15.0"
}

test "the offer lists just the dates that look Puuc, and u leaves the others alone" {
  set_time_limit(120s)
  var student = Student.new((80, 30))
  _ = student.reads("e9.19.0.0.0 9 Ajaw 17 Mol\ra+1.0.0\rE5 Ajaw 12 Mol\r")
  expect student.reads("a+1.0.0\rE1 Ajaw 8 Mol\ra+1.0.0\rE10 Ajaw 2 Mol\r")
    .contains("A day fits if the month days in dates 1, 2 and 4 each count one higher. Press u.")

  expect student.reads("u").contains("1 day fits")
  expect student.app.found.text.dates.map(date => date.readings(:month_day)[0]) == [18, 13, 8, 3]
  expect calendar.long_count(student.app.matches().at(0)) == "9.19.3.0.0"
}

fn expect_no_puuc_offer(keys: Str, count: Str) {
  var student = Student.new((80, 40))
  before = student.reads(keys)
  app = copy student.app
  expect before.contains(count) and not before.contains("Puuc")
  expect student.reads("u") == before and student.app == app
}

test "a date that doesn't look Puuc has no offer, and u changes nothing" {
  typed =
    each("9 Ajaw 19 Mol", "9 Ajaw 16 Mol", "9 Ajaw 12/17 Mol", "9 Ajaw/Men 17 Mol", "13 Ik' 19 Mol")
  expect_no_puuc_offer("E{typed}\r", "No day fits")
}

test "u changes nothing when days fit" { expect_no_puuc_offer("E9 Kawak 17 Mol\r", "99 days fit") }

test "a day isn't promised if the usual count has none either" {
  keys = each(
    "e9.12.0.0.0 10 Ajaw 12 Yaxk'in\r",
    "w]E9 Ajaw 17 Mol\r",
    "ssE9 Ajaw 17 Mol\ra+1\rE10 Imix 13 Mol\r",
  )
  expect_no_puuc_offer(keys, "No day fits")
}

test "two Puuc dates get no line if no day would fit even then" {
  expect_no_puuc_offer("E9 Ajaw 17 Mol\ra+1.0.0\rE6 Ajaw 12 Mol\r", "No day fits")
}

test "in an entry u is a letter, even with the offer showing" {
  var student = Student.new()
  offered = student.reads("ssE9 Ajaw 17 Mol\r")
  expect student.reads("au").contains("date 2: u▏") and student.reads(escape) == offered
  _ = student.reads("E9 muluk\r")
  expect student.app.date() == notation.parse_date("?.?.?.?.? 9 Muluk 17 Mol")
}

test "u doesn't reach the offer from behind a dialog" {
  var student = Student.new()
  offered = student.reads("ssE9 Ajaw 17 Mol\r")
  _ = student.press(each("?u", "vu"))
  expect student.reads(escape) == offered
}
