// The two dialogs: the help, and the whole text.
import /src/calendar
import /src/gregorian
import /src/notation
import /src/samples
import ./student { Student, down, escape, page_down, page_up }

test "help takes the keys until it's closed" {
  var student = Student.new()
  expect student.press("").contains("q quit")
  expect student.press("?de").contains("Return to day zero")
  expect not student.press(each(escape, "?", "q", "\r")).contains("Return to day zero")
  expect student.app.day == 0 and student.app.entry is none and not student.session.has_quit()
}

test "the help gives the keys for linked dates, and all of it fits a small screen" {
  var student = Student.new()
  screen = student.press("?").words().list().join(" ")
  expect ["E Enter", "a A Add", "n Retype", "1-6 v Show", "X p Clear", "a shell is 0"].all(
    topic => screen.contains(topic)
  )
}

test "the help gives u" {
  var student = Student.new()
  expect student.press("?").contains("u  Count a Puuc-style month day")
}

test "the whole text takes the keys until Esc" {
  var student = Student.new()
  before = student.reads("w]a+1\r")
  expect student.press("vd1aeXAvq?{down}\r").contains("The whole text")
  expect student.reads(escape) == before and not student.session.has_quit()
}

test "the whole text counts the days of a date that isn't settled, and restores nothing from it" {
  var student = Student.new()
  _ = student.reads("e9.8.9.13.0\ra+12.?.8\r")
  expect student.overview()[1..] == ["+12.?.8", "date 2 18 days fit"]
  _ = student.reads("e8\r")
  expect student.overview() == ["date 1 No day fits", "+12.?.8", "date 2 No day fits"]
}

test "PgDn and PgUp scroll a whole text that's too tall for the screen" {
  var student = Student.new((80, 10))
  top = student.press("w]{"a+1\r".repeat(5)}v")
  expect top.contains("date 1  16 days fit") and not top.contains("date 6  ")

  bottom = student.press(page_down.repeat(2))
  expect bottom.contains("date 6  16 days fit") and not bottom.contains("date 1  ")
  expect student.press(page_up.repeat(2)) == top
}

test "the whole text shows what trying every day finds" (sample: samples.Sample) {
  (text, span) = (sample.text(), sample.span())
  var student = Student.new((120, 40))
  student.app.set_span(span)
  for at, date in text.dates {
    if at > 0 { student.app.add_date(text.distances[at - 1]) }
    student.app.set_date(date)
  }

  lists = samples.restored_days(text, span)
  rows = student.overview()
  expect rows.size == 2 * lists.size - 1
  for at, days in lists {
    expect rows[2 * at] == match days {
      [] => "date {at + 1} No day fits"
      [day] => "date {at + 1} {calendar.full_date(day)} · {gregorian.date(day)}"
      else => "date {at + 1} {days.size} days fit"
    }
  }

  for at, distance in text.distances {
    (readings, rest) = rows[2 * at + 1].cut_text(", restored as ")
    expect readings == notation.write_distance(distance)
    expect (rest is not none) == (lists[at].size == 1 and lists[at + 1].size == 1)
    if rest is some(line) {
      restored = notation.parse_distance(line)
      expect samples.can_lead(restored, lists[at][0], lists[at + 1][0])
      expect restored.direction.size == 1 and restored.places.all(values => values.size == 1)
    }
  }
}
