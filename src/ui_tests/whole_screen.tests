// Reads the whole screen back after many kinds of keys, and compares it with the state.
import /src/calendar
import /src/samples
import /src/spans { Preset }
import ./screen { expect_true_to }
import ./student { Student, delete, down, end, escape, left, right }

test "the screen is true to every kind of answer in every preset" {
  set_time_limit(120s)
  typed = each(
    "?.?.?.?.? ? ? ? ?",
    "?.?.?.?.? 6 eb 10 mak",
    "9.12.11.5.18 6 etz 11 yax",
    "9.12.11.5.18 7 etz ? ?",
    "7.16.3.2.13 ? ? ? ?",
    "1/3/5/7.1.1.1.1 1 ajaw 9 wayeb",
    "?.?.?.?.? ? ajaw/imix/ik/akbal 9/14 pop-sak",
  )

  var student = Student.new(each((80, 24), (132, 50)))
  _ = student.press("e{typed}\r")
  for _ in Preset.all {
    for keys in ["s", down, "\r", end] {
      _ = student.press(keys)
      expect_true_to(student.frame(), student.app)
    }

    expect student.app.selected == max(student.app.matches().size - 1, 0)
  }
}

// Most keys are in groups, since single ones at random would seldom make a readable sign.
const key_groups: [Str] = [
  "d",
  "D",
  "w",
  "T",
  "k",
  "B",
  "o",
  "c",
  "x",
  "p",
  "s",
  "[w]",
  "T[tt]",
  "?",
  "e",
  "ce",
  "E",
  "E4 ajaw 7 kumku\r",
  "u",
  "a",
  "a+1\r",
  "a+/-?.0-9\r",
  "n-3\r",
  "A",
  "X",
  "1",
  "2",
  "4.",
  "13.",
  "0-9.",
  "/3.",
  "?.",
  "aj ",
  "kumku/wayeb ",
  "é",
  "\x7f",
  "\r",
  "\t",
  down,
  end,
  left,
  right,
  delete,
  escape,
]

test "whatever is typed, the screen is true to the signs and the span" (choices: [u8; 12]) {
  set_time_limit(120s)
  var student = Student.new()
  _ = student.press("w]")
  for choice in choices {
    screen = student.press(key_groups[choice % key_groups.size])
    matches = copy student.app.matches()
    span = student.app.found.span

    if student.app.shows_help { continue }
    expect_true_to(student.frame(), student.app)

    // A preset is too long to try day by day after every key, and its matches are proved.
    text = copy student.app.found.text
    if span.last - span.first > if text.dates.size == 1 { 8000 } else { 800 } { continue }

    days = samples.restored_days(text, span)[student.app.shown]
    expect matches.size == days.size and screen.contains("✗1") == days.is_empty()
    expect student.strips() == calendar.full_date(student.app.day).replace(".", " ")
    if days.get(student.app.selected) is some(day) {
      expect screen.contains(" {calendar.long_count(day)}  ")
    }
  }
}
