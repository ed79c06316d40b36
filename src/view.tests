// These tests type at the view, which a Session runs with no terminal.
import ./calendar { Day, Value }
import ./practice { exercises }
import ./samples { NearbyDay, Wear }
import ./spans { Preset }
import ./ui_tests/screen { expect_true_to }
import ./ui_tests/student {
  Student, delete, down, end, escape, home, inscription_after, left, page_down, page_up, pasted,
  right, shift_tab, strips_after, up,
}

test "the strips start at the creation date" {
  expect strips_after("") == "13 0 0 0 0 4 Ajaw 8 Kumk'u"
}

test "each key turns every strip by its period" {
  expect strips_after("d") == "13 0 0 0 1 5 Imix 9 Kumk'u"
  expect strips_after("w") == "13 0 0 1 0 11 Ajaw 3 Pop"
  expect strips_after("t") == "13 0 1 0 0 13 Ajaw 3 Kumk'u"
  expect strips_after("k") == "13 1 0 0 0 2 Ajaw 8 Mak"
  expect strips_after("b") == "1 0 0 0 0 3 Ajaw 13 Ch'en"
  expect strips_after("z") == "13 0 0 13 0 4 Ajaw 3 Mak"
  expect strips_after("h") == "13 0 1 0 5 5 Chikchan 8 Kumk'u"
  expect strips_after("r") == "13 2 12 13 0 4 Ajaw 8 Kumk'u"
}

test "a capital turns them back, even past creation" {
  expect strips_after("D") == "12 19 19 17 19 3 Kawak 7 Kumk'u"
  period = each(Period.all)
  expect strips_after("{period.back}{period.forward}") == strips_after("")
}

test "the arrows turn by a day, and o returns to day zero" {
  expect strips_after(left) == strips_after("D") and strips_after(right) == strips_after("d")
  expect strips_after("bbkwo") == strips_after("")
}

test "the strips roll through the days between, and the heading is there at once" {
  var student = Student.new()
  student.session.send_keys("t")
  expect student.frame().text().contains("13.0.1.0.0 13 Ajaw 3 Kumk'u")
  expect student.strips() == "13 0 0 9 0 2 Ajaw 3 Ch'en"
}

test "a key that's pressed while the strips roll acts on the day that they're rolling to" {
  var hasty = Student.new(), patient = Student.new()
  key = each("c", "[", "]", "d")
  _ = patient.press("k")
  expect hasty.press("k{key}") == patient.press(key)
}

test "the heading gives the day's number and its Gregorian date" {
  var student = Student.new()
  expect student.press("T").contains("day -360 · 16 Aug 3115 BCE")
}

test "the rows around the middle are the neighboring teeth" {
  var student = Student.new()
  rows = student.press("wDDD").lines().map(line => line.words().list().join(" "))
  expect rows[4] == "12 19 19 17 16 7 Kib ┣━━┃ 4 Wayeb"
  expect rows[5] == "13 0 0 0 17 8 Kaban ┃━━┫ 0 Pop"
  expect rows[6] == "1 1 1 1 18 9 Etz'nab ┣━━┃ 1 Pop"
}

test "picking a match turns every strip to it, and browsing alone doesn't" {
  var student = Student.new()
  expect student.press("{down}{down}").contains("1,872,001 days fit")
  expect student.strips() == "13 0 0 0 0 4 Ajaw 8 Kumk'u"
  expect student.press("\r").contains("▸ 13.0.0.0.2")
  expect student.strips() == "13 0 0 0 2 6 Ik' 10 Kumk'u"
  expect strips_after("{end}\r") == "13 0 0 0 0 4 Ajaw 3 K'ank'in"
}

test "s goes around the preset spans" {
  var student = Student.new()
  expect student.press("s").contains("Classic: 8.12.0.0.0 (278 CE) to 10.4.0.0.0 (909 CE)")
  expect student.press("s").contains("Late Classic: 9.8.0.0.0 (593 CE) to 10.4.0.0.0")
  expect student.press("s").contains("4,752,000 days fit")
  expect student.press("s").contains("Creation to 2012")
}

test "the brackets set the span's ends to the day on the strips" {
  var student = Student.new()
  screen = student.press("{end}W[ww]")
  expect screen.contains("41 days fit")
    and screen.contains("Span: 12.19.19.17.0 (3114 BCE) to 13.0.0.1.0")
  expect student.press("t[").contains("1 day fits") and student.app.matches().at(0) == 380
  expect student.press("o]").contains("1 day fits") and student.app.matches().at(0) == 0
}

test "s goes from a span that the student made to the first preset" {
  var student = Student.new()
  expect student.press("w]s").contains("Creation to 2012")
}

test "a new search selects its first match, and the same search keeps the student's place" {
  var student = Student.new()
  _ = student.press("w]{down}{down}]e\r\r")
  expect student.app.day == 2
  _ = student.press("{down}e....5-9\r")
  expect student.app.day == 2
  _ = student.press("\r")
  expect student.app.day == 5
}

test "p goes around the exercises, each with its own span" {
  var student = Student.new()
  expect student.press("p").contains("Practice 1 of 6, the Heron Stela")
  expect student.press("\r").contains("9.14.7.11.6 9 Kimi 19 Xul")
  expect student.press("ppp").contains("month day 8 is really 7")

  mended = student.press("e{left}{left}7\r")
  expect mended.contains("a Hasty Field Drawing") and mended.contains("1 day fits")
  expect student.press("p").contains("Or widen the span: 12.17.4.9.3")
  expect student.press("p").contains("Practice 6 of 6, the Jaguar Stair, date 1 of 3")
  expect student.press("3p").contains("Practice 1 of 6, the Heron Stela, date 1 of 1")
  expect not student.press("x").contains("Practice")
}

test "each exercise tells its own story" {
  var student = Student.new()
  for exercise in exercises {
    screen = student.press("p")
    expect screen.contains(exercise.title) and screen.contains(exercise.story)
  }
}

test "the screen is true to every kind of answer in every preset" {
  set_time_limit(120s)
  typed = each(
    "?.?.?.?.? ? ? ? ?",
    "?.?.?.?.? 6 eb 10 mak",
    "9.12.11.5.18 6 etz 11 yax",
    "9.12.11.5.18 7 etz ? ?",
    "7.16.3.2.13 ? ? ? ?",
    "1/3/5/7.1.1.1.1 1 ajaw 9 wayeb",
    "?.?.?.?.? ? ajaw/imix/ik/akbal 9/14 pop-sak",
  )

  var student = Student.new(each((80, 24), (132, 50)))
  _ = student.press("e{typed}\r")
  for _ in Preset.all {
    for keys in ["s", down, "\r", end] {
      _ = student.press(keys)
      expect_true_to(student.frame(), student.app)
    }

    expect student.app.selected == max(student.app.matches().size - 1, 0)
  }
}

test "a match is shown in full, however many bak'tuns away it is" {
  var student = Student.new()
  student.app.turn_to(each(-8000, -420, 20, 400, 420, 800, 8000) * 144_000 - 1)
  _ = student.press("c[]")
  expect_true_to(student.frame(), student.app)
}

test "a title that would be cut short says less" {
  var student = Student.new()
  expect student.reads("p\r").contains("date 1 of 1: fits the day on the strips")
  expect student.reads("pp\r").contains("the Altar of Worn Dots, date 1 of 1: fits the strips")
}

test "a small screen says what size it needs" {
  var student = Student.new((60, 18))
  expect student.press("").contains("80×24 or more")
}

test "a screen of any size can be drawn" (columns: u8, rows: u8, state: u8) {
  var student = Student.new((Int(columns), Int(rows)))
  states = ["d", "ppp\r", "pppp", "ppppe25\r", "?", "ppa+1\rv", "ppa+1\rn"]
  _ = student.press(states[state % states.size])
}

// Most keys are in groups, since single ones at random would seldom make a readable sign.
const key_groups: [Str] = [
  "d",
  "D",
  "w",
  "T",
  "k",
  "B",
  "o",
  "c",
  "x",
  "p",
  "s",
  "[w]",
  "T[tt]",
  "?",
  "e",
  "ce",
  "E",
  "E4 ajaw 7 kumku\r",
  "u",
  "a",
  "a+1\r",
  "a+/-?.0-9\r",
  "n-3\r",
  "A",
  "X",
  "1",
  "2",
  "4.",
  "13.",
  "0-9.",
  "/3.",
  "?.",
  "aj ",
  "kumku/wayeb ",
  "é",
  "\x7f",
  "\r",
  "\t",
  down,
  end,
  left,
  right,
  delete,
  escape,
]

test "whatever is typed, the screen is true to the signs and the span" (choices: [u8; 12]) {
  set_time_limit(120s)
  var student = Student.new()
  _ = student.press("w]")
  for choice in choices {
    screen = student.press(key_groups[choice % key_groups.size])
    matches = copy student.app.matches()
    span = student.app.found.span

    if student.app.shows_help { continue }
    expect_true_to(student.frame(), student.app)

    // A preset is too long to try day by day after every key, and its matches are proved.
    text = copy student.app.found.text
    if span.last - span.first > if text.dates.size == 1 { 8000 } else { 800 } { continue }

    days = samples.restored_days(text, span)[student.app.shown]
    expect matches.size == days.size and screen.contains("✗1") == days.is_empty()
    expect student.strips() == calendar.full_date(student.app.day).replace(".", " ")
    if days.get(student.app.selected) is some(day) {
      expect screen.contains(" {calendar.long_count(day)}  ")
    }
  }
}

test "the results keep two rows of a small screen, however much room the entry takes" {
  names = "imix/ik/akbal/kan/chik/kimi/man/lam/mul/ok/chu/eb/ben/ix/men/kib/kab/etz/kaw"
  many = "0/1/3/4/6/7/9/10/12/13/15/16"
  var student = Student.new()
  _ = student.reads(
    "pa+{[many; 5].map(place => place.text()).join(".")}\rE1/3/5/7 {names} {each("?", "9 wayeb")}\r"
  )
  _ = student.reads(
    each("", "E\t", "E\t{names}/{names}", "E\tka\r", "n+{many}.{many}.{many}\r", "a")
  )
  expect student.strips().starts_with("13 0 0 0 0")
}

test "a line that's too long to show keeps its end in sight, and the results too" {
  var student = Student.new()
  screen = student.press("pa+1\re1/3/5/7\r{each("e", "a")}{pasted("1/".repeat(400) + "19")}")
  expect screen.contains("/19▏") and screen.contains("Esc")
  span_row = screen.lines().find_where(line => line.contains("Classic:")) else panic("it's hidden")
  expect screen.lines()[span_row..=span_row + 2].all(line => line.starts_with("│"))
}

test "the strips shrink only when they have to" {
  var student = Student.new()
  expect student.press("pe").lines()[9].starts_with("╭")
  expect student.press("1/3/5.").lines()[7].starts_with("╭")
  expect student.press("\r").lines()[9].starts_with("╭")
}

test "a linked date's title goes by its list, and doesn't offer to replace the text" {
  var student = Student.new()
  expect student.reads("").contains("date 1 of 1: press e to enter one, or p to practice ─")
  expect student.reads("e9.8.9.13.0\ra+12.?.8\r")
    .contains("Inscription, date 2 of 2: press e to enter one ─")

  fits = "date 2 of 2: fits the day on the strips"
  expect student.reads("E5 Lamat\r\r").contains(fits)
  expect student.reads("z").contains("date 2 of 2 ─") and student.reads("Z").contains(fits)
}

test "a linked date doesn't fit a day that the rest of the text rules out" {
  var student = Student.new()
  screen = student.reads("e9.8.9.13.0\ra+12.?.8\rE5 Lamat\r\rz")
  expect screen.starts_with("9.9.2.17.8 5 Lamat") and not screen.contains("fits the")
}

test "a lone date's title goes by its signs, even outside the span" {
  var student = Student.new()
  expect student.reads("Dc").contains("date 1 of 1: fits the day on the strips")
  expect student.app.matches().size == 0
}
