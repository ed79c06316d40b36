// These tests type at the view, which a Session runs with no terminal.
import ./calendar { Day, Value }
import ./samples { NearbyDay, Wear }
import ./spans { Preset }
import ./ui_tests/screen { expect_true_to }
import ./ui_tests/student {
  Student, delete, down, end, escape, home, inscription_after, left, page_down, page_up, pasted,
  right, shift_tab, strips_after, up,
}

test "the screen is true to every kind of answer in every preset" {
  set_time_limit(120s)
  typed = each(
    "?.?.?.?.? ? ? ? ?",
    "?.?.?.?.? 6 eb 10 mak",
    "9.12.11.5.18 6 etz 11 yax",
    "9.12.11.5.18 7 etz ? ?",
    "7.16.3.2.13 ? ? ? ?",
    "1/3/5/7.1.1.1.1 1 ajaw 9 wayeb",
    "?.?.?.?.? ? ajaw/imix/ik/akbal 9/14 pop-sak",
  )

  var student = Student.new(each((80, 24), (132, 50)))
  _ = student.press("e{typed}\r")
  for _ in Preset.all {
    for keys in ["s", down, "\r", end] {
      _ = student.press(keys)
      expect_true_to(student.frame(), student.app)
    }

    expect student.app.selected == max(student.app.matches().size - 1, 0)
  }
}

test "a match is shown in full, however many bak'tuns away it is" {
  var student = Student.new()
  student.app.turn_to(each(-8000, -420, 20, 400, 420, 800, 8000) * 144_000 - 1)
  _ = student.press("c[]")
  expect_true_to(student.frame(), student.app)
}

test "a small screen says what size it needs" {
  var student = Student.new((60, 18))
  expect student.press("").contains("80×24 or more")
}

test "a screen of any size can be drawn" (columns: u8, rows: u8, state: u8) {
  var student = Student.new((Int(columns), Int(rows)))
  states = ["d", "ppp\r", "pppp", "ppppe25\r", "?", "ppa+1\rv", "ppa+1\rn"]
  _ = student.press(states[state % states.size])
}

// Most keys are in groups, since single ones at random would seldom make a readable sign.
const key_groups: [Str] = [
  "d",
  "D",
  "w",
  "T",
  "k",
  "B",
  "o",
  "c",
  "x",
  "p",
  "s",
  "[w]",
  "T[tt]",
  "?",
  "e",
  "ce",
  "E",
  "E4 ajaw 7 kumku\r",
  "u",
  "a",
  "a+1\r",
  "a+/-?.0-9\r",
  "n-3\r",
  "A",
  "X",
  "1",
  "2",
  "4.",
  "13.",
  "0-9.",
  "/3.",
  "?.",
  "aj ",
  "kumku/wayeb ",
  "é",
  "\x7f",
  "\r",
  "\t",
  down,
  end,
  left,
  right,
  delete,
  escape,
]

test "whatever is typed, the screen is true to the signs and the span" (choices: [u8; 12]) {
  set_time_limit(120s)
  var student = Student.new()
  _ = student.press("w]")
  for choice in choices {
    screen = student.press(key_groups[choice % key_groups.size])
    matches = copy student.app.matches()
    span = student.app.found.span

    if student.app.shows_help { continue }
    expect_true_to(student.frame(), student.app)

    // A preset is too long to try day by day after every key, and its matches are proved.
    text = copy student.app.found.text
    if span.last - span.first > if text.dates.size == 1 { 8000 } else { 800 } { continue }

    days = samples.restored_days(text, span)[student.app.shown]
    expect matches.size == days.size and screen.contains("✗1") == days.is_empty()
    expect student.strips() == calendar.full_date(student.app.day).replace(".", " ")
    if days.get(student.app.selected) is some(day) {
      expect screen.contains(" {calendar.long_count(day)}  ")
    }
  }
}

test "the results keep two rows of a small screen, however much room the entry takes" {
  names = "imix/ik/akbal/kan/chik/kimi/man/lam/mul/ok/chu/eb/ben/ix/men/kib/kab/etz/kaw"
  many = "0/1/3/4/6/7/9/10/12/13/15/16"
  var student = Student.new()
  _ = student.reads(
    "pa+{[many; 5].map(place => place.text()).join(".")}\rE1/3/5/7 {names} {each("?", "9 wayeb")}\r"
  )
  _ = student.reads(
    each("", "E\t", "E\t{names}/{names}", "E\tka\r", "n+{many}.{many}.{many}\r", "a")
  )
  expect student.strips().starts_with("13 0 0 0 0")
}

test "a line that's too long to show keeps its end in sight, and the results too" {
  var student = Student.new()
  screen = student.press("pa+1\re1/3/5/7\r{each("e", "a")}{pasted("1/".repeat(400) + "19")}")
  expect screen.contains("/19▏") and screen.contains("Esc")
  span_row = screen.lines().find_where(line => line.contains("Classic:")) else panic("it's hidden")
  expect screen.lines()[span_row..=span_row + 2].all(line => line.starts_with("│"))
}

test "the strips shrink only when they have to" {
  var student = Student.new()
  expect student.press("pe").lines()[9].starts_with("╭")
  expect student.press("1/3/5.").lines()[7].starts_with("╭")
  expect student.press("\r").lines()[9].starts_with("╭")
}
