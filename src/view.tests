// These tests type at the view, which a Session runs with no terminal.
import ./calendar { Day, Value }
import ./distance { Distance }
import ./inscription { Inscription }
import ./notation
import ./passage { Passage }
import ./practice { exercises }
import ./restorations { Restorations }
import ./samples { NearbyDay, Wear }
import ./search { Matches, Span }
import ./spans { Preset }
import ./ui_tests/screen { expect_true_to }
import ./ui_tests/student {
  Student, delete, down, end, escape, home, inscription_after, left, page_down, page_up, pasted,
  right, shift_tab, strips_after, up,
}

// Returns the signs that have a conflict's mark below them, on a screen of 80 columns.
fn marked_signs(screen: Str) -> List<Sign> {
  marks = screen.lines()[11].char_list()
  edges = [1, 9, 17, 25, 33, 41, 48, 60, 69, 79]
  Sign.all.filter(sign => marks[edges[Int(sign)]..edges[Int(sign) + 1]].has('✗'))
}

test "the strips start at the creation date" {
  expect strips_after("") == "13 0 0 0 0 4 Ajaw 8 Kumk'u"
}

test "each key turns every strip by its period" {
  expect strips_after("d") == "13 0 0 0 1 5 Imix 9 Kumk'u"
  expect strips_after("w") == "13 0 0 1 0 11 Ajaw 3 Pop"
  expect strips_after("t") == "13 0 1 0 0 13 Ajaw 3 Kumk'u"
  expect strips_after("k") == "13 1 0 0 0 2 Ajaw 8 Mak"
  expect strips_after("b") == "1 0 0 0 0 3 Ajaw 13 Ch'en"
  expect strips_after("z") == "13 0 0 13 0 4 Ajaw 3 Mak"
  expect strips_after("h") == "13 0 1 0 5 5 Chikchan 8 Kumk'u"
  expect strips_after("r") == "13 2 12 13 0 4 Ajaw 8 Kumk'u"
}

test "a capital turns them back, even past creation" {
  expect strips_after("D") == "12 19 19 17 19 3 Kawak 7 Kumk'u"
  period = each(Period.all)
  expect strips_after("{period.back}{period.forward}") == strips_after("")
}

test "the arrows turn by a day, and o returns to day zero" {
  expect strips_after(left) == strips_after("D") and strips_after(right) == strips_after("d")
  expect strips_after("bbkwo") == strips_after("")
}

test "the strips roll through the days between, and the heading is there at once" {
  var student = Student.new()
  student.session.send_keys("t")
  expect student.frame().text().contains("13.0.1.0.0 13 Ajaw 3 Kumk'u")
  expect student.strips() == "13 0 0 9 0 2 Ajaw 3 Ch'en"
}

test "a key that's pressed while the strips roll acts on the day that they're rolling to" {
  var hasty = Student.new(), patient = Student.new()
  key = each("c", "[", "]", "d")
  _ = patient.press("k")
  expect hasty.press("k{key}") == patient.press(key)
}

test "the heading gives the day's number and its Gregorian date" {
  var student = Student.new()
  expect student.press("T").contains("day -360 · 16 Aug 3115 BCE")
}

test "the rows around the middle are the neighboring teeth" {
  var student = Student.new()
  rows = student.press("wDDD").lines().map(line => line.words().list().join(" "))
  expect rows[4] == "12 19 19 17 16 7 Kib ┣━━┃ 4 Wayeb"
  expect rows[5] == "13 0 0 0 17 8 Kaban ┃━━┫ 0 Pop"
  expect rows[6] == "1 1 1 1 18 9 Etz'nab ┣━━┃ 1 Pop"
}

test "picking a match turns every strip to it, and browsing alone doesn't" {
  var student = Student.new()
  expect student.press("{down}{down}").contains("1,872,001 days fit")
  expect student.strips() == "13 0 0 0 0 4 Ajaw 8 Kumk'u"
  expect student.press("\r").contains("▸ 13.0.0.0.2")
  expect student.strips() == "13 0 0 0 2 6 Ik' 10 Kumk'u"
  expect strips_after("{end}\r") == "13 0 0 0 0 4 Ajaw 3 K'ank'in"
}

test "s goes around the preset spans" {
  var student = Student.new()
  expect student.press("s").contains("Classic: 8.12.0.0.0 (278 CE) to 10.4.0.0.0 (909 CE)")
  expect student.press("s").contains("Late Classic: 9.8.0.0.0 (593 CE) to 10.4.0.0.0")
  expect student.press("s").contains("4,752,000 days fit")
  expect student.press("s").contains("Creation to 2012")
}

test "the brackets set the span's ends to the day on the strips" {
  var student = Student.new()
  screen = student.press("{end}W[ww]")
  expect screen.contains("41 days fit")
    and screen.contains("Span: 12.19.19.17.0 (3114 BCE) to 13.0.0.1.0")
  expect student.press("t[").contains("1 day fits") and student.app.matches().at(0) == 380
  expect student.press("o]").contains("1 day fits") and student.app.matches().at(0) == 0
}

test "s goes from a span that the student made to the first preset" {
  var student = Student.new()
  expect student.press("w]s").contains("Creation to 2012")
}

test "a new search selects its first match, and the same search keeps the student's place" {
  var student = Student.new()
  _ = student.press("w]{down}{down}]e\r\r")
  expect student.app.day == 2
  _ = student.press("{down}e....5-9\r")
  expect student.app.day == 2
  _ = student.press("\r")
  expect student.app.day == 5
}

test "signs that conflict are named and marked, and the correction clears them" {
  var student = Student.new()
  screen = student.press("e9.12.11.5.18 6 etz 12 yax\r")
  expect screen.contains("No day fits")
    and screen.contains("A day fits if month day 12 is really 11.")
  expect screen.contains("✗1 No day ever has day name Etz'nab together with month day 12.")
  expect marked_signs(screen) == [:day_name, :month_day]

  _ = student.press("\r")
  expect student.app.day == 0

  mended = student.press("e{left}{left}11\r")
  expect mended.contains("1 day fits") and not mended.contains("✗")
}

test "only the signs that conflict are red" {
  var student = Student.new()
  _ = student.press("e9.12.11.5.18 6 etz 12 yax\r")
  red = student.frame().runs()[10].filter(run => run.style.color == :red)
  expect red.map(run => run.text.trim().text()) == ["Etz'nab", "12"]
}

test "a date that only misses the span says so" {
  var student = Student.new()
  screen = student.press("se7.16.3.2.13\r")
  expect screen.contains("✗1 No day in this span has bak'tun 7.")
    and marked_signs(screen) == [:baktun]
  expect screen.contains("Or widen the span: 7.16.3.2.13 6 Ben 16 Xul (36 BCE) fits.")
  expect student.press("ss").contains("2 days fit")
}

test "every suspect of a long conflict is in sight on a small screen" {
  var student = Student.new()
  screen = student.press("e9.12.11.5.18 7 etz\r").replace("│", " ").words().list().join(" ")
  expect screen.contains("if bak'tun 9 is really 8, or k'atun 12 is really 5/18, or tun 11 is")
  expect screen.contains("or day number 7 is really 6.")
}

test "a new diagnosis opens at its first conflict, however far the last was scrolled" {
  var student = Student.new()
  expect not student.press("pe{left}kumku\ro[{end}").contains("✗1 No day")
  expect not student.press("d").contains("✗1 No day")
  expect student.press(each("[", "e{left}kayab\r")).contains("✗1 No day")
  expect not student.press(end).contains("✗1 No day")
}

test "two misreadings are both pointed out" {
  var student = Student.new()
  screen = student.press("e....1..ajaw.9.wayeb\r")
  expect screen.contains("✗1 No day ever has month day 9 together with month Wayeb.")
  expect screen.contains("✗2 No day ever has k'in 1 together with day name Ajaw.")
  expect screen.contains("No one change of reading")
}

test "p goes around the exercises, each with its own span" {
  var student = Student.new()
  expect student.press("p").contains("Practice 1 of 6, the Heron Stela")
  expect student.press("\r").contains("9.14.7.11.6 9 Kimi 19 Xul")
  expect student.press("ppp").contains("month day 8 is really 7")

  mended = student.press("e{left}{left}7\r")
  expect mended.contains("a Hasty Field Drawing") and mended.contains("1 day fits")
  expect student.press("p").contains("Or widen the span: 12.17.4.9.3")
  expect student.press("p").contains("Practice 6 of 6, the Jaguar Stair, date 1 of 3")
  expect student.press("3p").contains("Practice 1 of 6, the Heron Stela, date 1 of 1")
  expect not student.press("x").contains("Practice")
}

test "each exercise tells its own story" {
  var student = Student.new()
  for exercise in exercises {
    screen = student.press("p")
    expect screen.contains(exercise.title) and screen.contains(exercise.story)
  }
}

test "the screen is true to every kind of answer in every preset" {
  set_time_limit(120s)
  typed = each(
    "?.?.?.?.? ? ? ? ?",
    "?.?.?.?.? 6 eb 10 mak",
    "9.12.11.5.18 6 etz 11 yax",
    "9.12.11.5.18 7 etz ? ?",
    "7.16.3.2.13 ? ? ? ?",
    "1/3/5/7.1.1.1.1 1 ajaw 9 wayeb",
    "?.?.?.?.? ? ajaw/imix/ik/akbal 9/14 pop-sak",
  )

  var student = Student.new(each((80, 24), (132, 50)))
  _ = student.press("e{typed}\r")
  for _ in Preset.all {
    for keys in ["s", down, "\r", end] {
      _ = student.press(keys)
      expect_true_to(student.frame(), student.app)
    }

    expect student.app.selected == max(student.app.matches().size - 1, 0)
  }
}

test "a match is shown in full, however many bak'tuns away it is" {
  var student = Student.new()
  student.app.turn_to(each(-8000, -420, 20, 400, 420, 800, 8000) * 144_000 - 1)
  _ = student.press("c[]")
  expect_true_to(student.frame(), student.app)
}

test "help takes the keys until it's closed" {
  var student = Student.new()
  expect student.press("").contains("q quit")
  expect student.press("?de").contains("Return to day zero")
  expect not student.press(each(escape, "?", "q", "\r")).contains("Return to day zero")
  expect student.app.day == 0 and student.app.entry is none and not student.session.has_quit()
}

test "the help gives the keys for linked dates, and all of it fits a small screen" {
  var student = Student.new()
  screen = student.press("?").words().list().join(" ")
  expect ["E Enter", "a A Add", "n Retype", "1-6 v Show", "X p Clear", "a shell is 0"].all(
    topic => screen.contains(topic)
  )
}

test "a title that would be cut short says less" {
  var student = Student.new()
  expect student.reads("p\r").contains("date 1 of 1: fits the day on the strips")
  expect student.reads("pp\r").contains("the Altar of Worn Dots, date 1 of 1: fits the strips")
}

test "a small screen says what size it needs" {
  var student = Student.new((60, 18))
  expect student.press("").contains("80×24 or more")
}

test "a screen of any size can be drawn" (columns: u8, rows: u8, state: u8) {
  var student = Student.new((Int(columns), Int(rows)))
  states = ["d", "ppp\r", "pppp", "ppppe25\r", "?", "ppa+1\rv", "ppa+1\rn"]
  _ = student.press(states[state % states.size])
}

// Most keys are in groups, since single ones at random would seldom make a readable sign.
const key_groups: [Str] = [
  "d",
  "D",
  "w",
  "T",
  "k",
  "B",
  "o",
  "c",
  "x",
  "p",
  "s",
  "[w]",
  "T[tt]",
  "?",
  "e",
  "ce",
  "E",
  "E4 ajaw 7 kumku\r",
  "u",
  "a",
  "a+1\r",
  "a+/-?.0-9\r",
  "n-3\r",
  "A",
  "X",
  "1",
  "2",
  "4.",
  "13.",
  "0-9.",
  "/3.",
  "?.",
  "aj ",
  "kumku/wayeb ",
  "é",
  "\x7f",
  "\r",
  "\t",
  down,
  end,
  left,
  right,
  delete,
  escape,
]

test "whatever is typed, the screen is true to the signs and the span" (choices: [u8; 12]) {
  set_time_limit(120s)
  var student = Student.new()
  _ = student.press("w]")
  for choice in choices {
    screen = student.press(key_groups[choice % key_groups.size])
    matches = copy student.app.matches()
    span = student.app.found.span

    if student.app.shows_help { continue }
    expect_true_to(student.frame(), student.app)

    // A preset is too long to try day by day after every key, and its matches are proved.
    text = copy student.app.found.text
    if span.last - span.first > if text.dates.size == 1 { 8000 } else { 800 } { continue }

    days = samples.restored_days(text, span)[student.app.shown]
    expect matches.size == days.size and screen.contains("✗1") == days.is_empty()
    expect student.strips() == calendar.full_date(student.app.day).replace(".", " ")
    if days.get(student.app.selected) is some(day) {
      expect screen.contains(" {calendar.long_count(day)}  ")
    }
  }
}

// What a student might set out to do. Signs are worn from the day on the strips, so that they often
// fit, or nearly do.
type Step =
  | turn(Period, is_back: Bool)
  | day_zero
  | next_preset
  | start_here
  | end_here
  | enter_date([Wear; 9])
  | enter_sign(Sign, Wear)
  | enter_round([Wear; 9])
  | enter_puuc(takes_offer: Bool)
  | take_offer
  | link(days: i8, [Wear; 6])
  | relink(days: i8, [Wear; 6])
  | unlink
  | show_date(u8)
  | clear_text
  | copy_day
  | clear
  | practice
  | browse(Direction)
  | pick

type Direction = previous | next | first | last

// Where the steps should have left the student, going by README.md and NOTES.md.
type Model {
  day: Day,
  dates: List<Inscription>,
  distances: List<Distance> = [],
  shown: Int = 0,
  span: Span,
  selected: Int = 0,
  exercise: Int = -1,
}

// The readings are in order and each is there once, as they are after being typed.
fn worn_sign(day: Day, sign: Sign, wear: Wear) -> List<Value> {
  date = samples.worn(day, [wear; 9])
  sign.values().filter(value => date.readings(sign).has(value))
}

// Goes by the days themselves, since 1,460 of them have every day name and month day that meet.
fn looks_puuc(date: Inscription) -> Bool {
  for day in 0..1460 {
    if date.readings(:day_name) == [Sign.day_name.on(day)]
        and date.readings(:month_day) is [written]
        and written + 1 == Sign.month_day.on(day) {
      return true
    }
  }

  false
}

// The span may be too long to try every day, so this relies on the search, which is proved.
fn Model.take_offer(edit self) {
  var dates = copy @dates
  for at, date in @dates {
    if looks_puuc(date) {
      dates[at].read_as(:month_day, [date.readings(:month_day)[0] + 1])
    }
  }

  var text = Passage.new(dates[0])
  for from, distance in @distances { text.add(distance, dates[from + 1]) }
  if Restorations.new(text, @span).lists[0].size > 0 { @dates = dates }
}

// Takes the step, and returns the keys for it. `count` is how many days fit before it.
fn Model.take_step(edit self, step: Step, count: Int) -> Text {
  match step {
    :turn(period, is_back) => {
      days = [1, 20, 360, 7200, 144_000, 260, 365, 18_980][Int(period)]
      @day += if is_back { -days } else { days }
      "{if is_back { period.back } else { period.forward }}"
    }
    :day_zero => {
      @day = 0
      "o"
    }
    :next_preset => {
      current = Preset.all.find_where(preset => preset.span() == @span) else 3
      @span = Preset.all[(current + 1) % 4].span()
      "s"
    }
    :start_here => {
      @span = Span { first: @day, last: max(@day, @span.last) }
      "["
    }
    :end_here => {
      @span = Span { first: min(@day, @span.first), last: @day }
      "]"
    }
    :enter_date(wear) => {
      for sign in Sign.all {
        @dates[@shown].read_as(sign, worn_sign(@day, sign, wear[Int(sign)]))
      }

      "e{Sign.all.map(sign => notation.write(sign, @dates[@shown].readings(sign))).join(" ")}\r"
    }
    :enter_sign(sign, wear) => {
      readings = worn_sign(@day, sign, wear)
      @dates[@shown].read_as(sign, readings)
      "e{right.repeat(Int(sign))}{notation.write(sign, readings)}\r"
    }
    :enter_round(wear) => {
      signs = Sign.all[5..]
      for sign in signs {
        @dates[@shown].read_as(sign, worn_sign(@day, sign, wear[Int(sign)]))
      }

      "E{signs.map(sign => notation.write(sign, @dates[@shown].readings(sign))).join(" ")}\r"
    }
    :enter_puuc(takes_offer) => {
      (name, written) = (Sign.day_name.on(@day), (Sign.month_day.on(@day) + 19) % 20)
      @dates[@shown].read_as(:day_name, [name])
      @dates[@shown].read_as(:month_day, [written])
      if takes_offer { @take_offer() }
      "E{right}{Sign.day_name.spell(name)} {written}\r{if takes_offer { "u" } else { "" }}"
    }
    :take_offer => {
      @take_offer()
      "u"
    }
    :link(days, wear) => {
      if @dates.size == 6 { return "a" }
      @distances.push(samples.worn_distance(0, days, wear, false))
      @dates.push(Inscription.new())
      @shown = @dates.size - 1
      "a{notation.write_distance(@distances[@shown - 1])}\r"
    }
    :relink(days, wear) => {
      if @shown == 0 { return "n" }
      @distances[@shown - 1] = samples.worn_distance(0, days, wear, true)
      "n{notation.write_distance(@distances[@shown - 1])}\r"
    }
    :unlink => {
      if @distances.pop() is not none { _ = @dates.pop() }
      if @shown == @dates.size { @shown -= 1 }
      "A"
    }
    :show_date(choice) => {
      if choice % 7 < @dates.size { @shown = choice % 7 }
      "{choice % 7 + 1}"
    }
    :clear_text => {
      (@dates, @distances, @shown, @exercise) = ([Inscription.new()], [], 0, -1)
      "X"
    }
    :copy_day => {
      (@dates[@shown], @exercise) = (samples.worn(@day, [Wear.clear; 9]), -1)
      "c"
    }
    :clear => {
      (@dates[@shown], @exercise) = (Inscription.new(), -1)
      "x"
    }
    :practice => {
      @exercise = (@exercise + 1) % exercises.size
      text = exercises[@exercise].text()
      (@dates, @distances, @shown) = (text.dates, text.distances, 0)
      @span = exercises[@exercise].span.span()
      "p"
    }
    :browse(direction) => {
      wanted = [@selected - 1, @selected + 1, 0, count - 1][Int(direction)]
      @selected = max(min(wanted, count - 1), 0)
      [up, down, home, end][Int(direction)]
    }
    :pick => "\r"
  }
}

test "each key does what it says, and the screen shows it" (
  start: NearbyDay,
  steps: [Step; 10],
  is_large: Bool,
) {
  set_time_limit(120s)
  var student = Student.new(if is_large { (120, 40) } else { (80, 24) })
  student.app.turn_to(start)
  _ = student.press("T[tt]T")
  var model = Model {
    day: start,
    dates: [Inscription.new()],
    span: Span { first: start - 360, last: start + 360 },
  }

  for step in steps {
    before = copy model
    listed = copy student.app.matches()
    shown = student.press(model.take_step(step, listed.size))
    if step is :pick and listed.size > 0 { model.day = listed.at(model.selected) }

    is_new_search =
      (model.dates, model.distances, model.span) != (before.dates, before.distances, before.span)

    // The text may have changed on the way, even if u then put it back.
    if is_new_search or step is :enter_puuc(_) or model.shown != before.shown { model.selected = 0 }

    app = student.app
    expect app.day == model.day and app.selected == model.selected and not app.is_typing()
    expect app.found.text.dates == model.dates and app.found.text.distances == model.distances
    expect app.found.span == model.span and app.shown == model.shown
    expect shown.contains("Practice {model.exercise + 1} of") == (model.exercise >= 0)
    expect_true_to(student.frame(), student.app)
    if is_new_search and app.matches().size == 0 { expect shown.contains("✗1 No ") }
  }
}

test "a Distance Number adds a lost date, which e and x act on alone" {
  var student = Student.new()
  expect student.reads("e9.8.9.13.0\r").contains("date 1 of 1")
  screen = student.reads("a+12.?.8\r")
  expect screen.contains("date 2 of 2") and screen.contains("Distance Number from date 1: +12.?.8")
  expect screen.contains("18 days fit") and screen.contains("9.9.1.13.8 7 Lamat 6 K'ayab")
  expect calendar.long_count(student.app.matches().at(0)) == "9.9.1.13.8"

  linked = copy student.app.found.text
  expect student.reads("e.....5 lamat\r").contains("9.9.2.4.8 5 Lamat 1 Mol")
  expect student.counts() == [1, 1] and student.overview()[1] == "+12.?.8, restored as +12.9.8"
  expect student.reads("x").contains("18 days fit") and student.app.found.text == linked
}

test "either direction gives days on both sides, and each is listed once" {
  var student = Student.new()
  screen = student.reads("e9.12.11.5.18\ra+/-0-1\r")
  expect ["9.12.11.5.17", "9.12.11.5.18", "9.12.11.5.19"].all(day => screen.contains(day))
  expect student.counts() == [1, 3] and student.reads("1").contains("1 day fits")
}

test "showing another date selects its first match, and leaves the strips alone" {
  var student = Student.new()
  _ = student.reads("w]a+1\r{down}{down}\r2")
  expect student.app.selected == 2 and student.app.day == 3
  expect student.reads("13").contains("date 1 of 2")
  expect student.app.selected == 0 and student.app.day == 3
}

test "a Distance Number that's refused says why, and Esc leaves the text as it was" {
  (typed, reason) = each(
    ("12.9.8", "Begin with +"),
    ("+", "Give at least the k'ins"),
    ("+1.18.0", "The winal is a number from 0 to 17."),
    ("+20", "The k'in is a number from 0 to 19."),
    ("+1..2", "A place is empty."),
    ("+1.0.0.0.0.0", "five places at most"),
  )

  var student = Student.new()
  before = student.reads("")
  expect student.reads("a{typed}\r").contains(reason)
  expect student.reads(escape) == before
}

test "a refused Distance Number can be mended, and its keys do nothing else" {
  var student = Student.new()
  _ = student.reads("w]oa+1\ra+q1dxe{left}{right}{right}\r")
  expect student.app.day == 0 and student.app.shown == 1 and not student.session.has_quit()
  expect not student.reads("{"\x7f".repeat(5)}2").contains("The k'in is")
  expect student.reads("\r").contains("Distance Number from date 2: +2")
}

test "a pasted Distance Number waits for Enter" {
  var student = Student.new()
  expect student.reads("w]a{pasted("+0.8\r\n")}").contains("date 1 of 1")
  expect student.reads("\r").contains("Distance Number from date 1: +0.8")
}

test "six dates is the most" {
  var student = Student.new()
  full = student.reads("w]{"a+1\r".repeat(5)}")
  expect student.reads("a").contains("six is the most") and not student.app.is_typing()
  expect student.reads("6") == full and full.contains("date 6 of 6")
}

test "a conflict across dates says where each sign is, and marks its Distance Number" {
  var student = Student.new()
  screen = student.reads("t]e....0\ra+3.9\re....8\r")
  expect screen.contains("✗1 Distance Number from date 1: +3.9")
  expect screen.contains(
    "✗1 No restoration in this span has k'in 0 in date 1; k'in 9 in the Distance Number to date 2 "
      + "together with k'in 8 in date 2."
  )

  red = student.frame().runs()[12].filter(run => run.style.color == :red)
  expect red.map(run => run.text.trim().text()) == ["✗1", "9"]
  expect student.reads("e......ajaw\r")
    .contains("✗1 No day ever has k'in 8 together with day name Ajaw in date 2.")
}

test "four Calendar Rounds narrow each other, and a fifth date settles them all" {
  var student = Student.new()
  _ = student.reads("E5 Kib 14 Yaxk'in\ra+12.10.0\rE1 Kib 14 K'ank'in\r")
  _ = student.reads("a+1.1.11.10\rE4 Kimi 14 Wo\ra+3.8.15\rE11 Imix 14 Yax\r")
  expect student.counts() == [98, 98, 98, 98]
  expect student.app.found.text.dates.map(
    date => Matches.new(:alone(date), student.app.found.span).size
  ) == [98, 99, 99, 99]

  _ = student.reads("a+4.19\re?.?.0.0.0\r")
  expect student.counts() == [1, 1, 1, 1, 1]
  expect student.overview() == [
    "date 1 9.12.2.0.16 5 Kib 14 Yaxk'in · 5 Jul 674 CE",
    "+12.10.0, restored as +12.10.0",
    "date 2 9.12.14.10.16 1 Kib 14 K'ank'in · 19 Nov 686 CE",
    "+1.1.11.10, restored as +1.1.11.10",
    "date 3 9.13.16.4.6 4 Kimi 14 Wo · 19 Mar 708 CE",
    "+3.8.15, restored as +3.8.15",
    "date 4 9.13.19.13.1 11 Imix 14 Yax · 26 Aug 711 CE",
    "+4.19, restored as +4.19",
    "date 5 9.14.0.0.0 6 Ajaw 13 Muwan · 3 Dec 711 CE",
  ]

  screen = student.reads("A")
  expect screen.contains("date 4 of 4") and screen.contains("98 days fit")
}

test "copying a picked day into the last date settles the earlier ones" {
  var student = Student.new()
  _ = student.reads("ssE8 Ajaw 13 Pop\ra+?.9.8\rE5 Lamat ? Mol\ra+3.9.1.10\rE6 Etz'nab\r")
  expect student.counts() == [5, 5, 5]
  expect student.app.found.text.dates.map(
    date => Matches.new(:alone(date), student.app.found.span).size
  ) == [6, 24, 443]

  expect student.reads("3\rc").starts_with("9.12.11.5.18 ") and student.counts() == [1, 1, 1]
  expect student.reads("1").contains(" 9.8.9.13.0 ") and student.reads("2").contains(" 9.9.2.4.8 ")
}

test "a misread Distance Number is pointed out from either date, and n retypes it" {
  var student = Student.new()
  _ = student.reads("e9.8.9.13.0 8 Ajaw 13 Pop\ra+12.9.9\rE5 Lamat 1 Mol\r")
  for date in ["1", "2"] {
    screen = student.reads(date)
    expect screen.contains("No day fits") and screen.contains("✗1") and not screen.contains("✗2")
    expect student.app.conflict_with(:place(0, :kin)) == 0
    expect screen.contains("A day fits if k'in 9 in the Distance Number to date 2 is really 8.")
  }

  expect student.reads("n-12.9.8\r")
    .contains("A day fits if direction back in the Distance Number to date 2 is really forward.")
  _ = student.reads("n+/-12.9.8\r")
  expect student.counts() == [1, 1]
}

test "a text that counts back past creation is offered a wider span" {
  var student = Student.new()
  screen = student.reads("e13.0.0.0.0 4 Ajaw 8 Kumk'u\ra-6.14.0\rE8 Ajaw 18 Sek\r")
  expect screen.contains("No day fits") and screen.contains("No one change of reading")
  expect not screen.contains("ever")
  expect screen.contains("Or widen the span: 12.19.13.4.0 8 Ajaw 18 Sek (3121 BCE) fits date 2.")
  expect student.reads("sss").contains("Both eras") and student.counts() == [1, 1]
}

test "n changes only its own Distance Number, and Esc changes nothing" {
  var student = Student.new()
  before = student.reads("w]a+1\ra+2\r2{down}")
  expect student.reads("n+5{escape}") == before and student.reads("n+1\r") == before
  _ = student.reads("n-3\r")
  expect student.app.found.text.distances.map(notation.write_distance) == ["-3", "+2"]
}

test "with one date, A, n and 2 change nothing" {
  var student = Student.new()
  before = student.reads("e9\r{down}")
  expect student.reads(each("A", "n", "2")) == before
}

test "X leaves one lost date" {
  var student = Student.new()
  screen = student.reads("c{"a+1\r".repeat(5)}aX")
  expect screen.contains("date 1 of 1") and screen.contains("1,872,001 days fit")
  expect student.app.date() == Inscription.new()
}

test "the whole text counts the days of a date that isn't settled, and restores nothing from it" {
  var student = Student.new()
  _ = student.reads("e9.8.9.13.0\ra+12.?.8\r")
  expect student.overview()[1..] == ["+12.?.8", "date 2 18 days fit"]
  _ = student.reads("e8\r")
  expect student.overview() == ["date 1 No day fits", "+12.?.8", "date 2 No day fits"]
}

test "the whole text takes the keys until Esc" {
  var student = Student.new()
  before = student.reads("w]a+1\r")
  expect student.press("vd1aeXAvq?{down}\r").contains("The whole text")
  expect student.reads(escape) == before and not student.session.has_quit()
}

test "the whole text shows what trying every day finds" (sample: samples.Sample) {
  (text, span) = (sample.text(), sample.span())
  var student = Student.new((120, 40))
  student.app.set_span(span)
  for at, date in text.dates {
    if at > 0 { student.app.add_date(text.distances[at - 1]) }
    student.app.set_inscription(date)
  }

  lists = samples.restored_days(text, span)
  rows = student.overview()
  expect rows.size == 2 * lists.size - 1
  for at, days in lists {
    expect rows[2 * at] == match days {
      [] => "date {at + 1} No day fits"
      [day] => "date {at + 1} {calendar.full_date(day)} · {gregorian.date(day)}"
      else => "date {at + 1} {days.size} days fit"
    }
  }

  for at, distance in text.distances {
    (readings, rest) = rows[2 * at + 1].cut_text(", restored as ")
    expect readings == notation.write_distance(distance)
    expect (rest is not none) == (lists[at].size == 1 and lists[at + 1].size == 1)
    if rest is some(line) {
      restored = notation.parse_distance(line)
      expect samples.can_lead(restored, lists[at][0], lists[at + 1][0])
      expect restored.direction.size == 1 and restored.places.all(values => values.size == 1)
    }
  }
}

test "the results keep two rows of a small screen, however much room the entry takes" {
  names = "imix/ik/akbal/kan/chik/kimi/man/lam/mul/ok/chu/eb/ben/ix/men/kib/kab/etz/kaw"
  many = "0/1/3/4/6/7/9/10/12/13/15/16"
  var student = Student.new()
  _ = student.reads(
    "pa+{[many; 5].map(place => place.text()).join(".")}\rE1/3/5/7 {names} {each("?", "9 wayeb")}\r"
  )
  _ = student.reads(
    each("", "E\t", "E\t{names}/{names}", "E\tka\r", "n+{many}.{many}.{many}\r", "a")
  )
  expect student.strips().starts_with("13 0 0 0 0")
}

test "a line that's too long to show keeps its end in sight, and the results too" {
  var student = Student.new()
  screen = student.press("pa+1\re1/3/5/7\r{each("e", "a")}{pasted("1/".repeat(400) + "19")}")
  expect screen.contains("/19▏") and screen.contains("Esc")
  span_row = screen.lines().find_where(line => line.contains("Classic:")) else panic("it's hidden")
  expect screen.lines()[span_row..=span_row + 2].all(line => line.starts_with("│"))
}

test "the strips shrink only when they have to" {
  var student = Student.new()
  expect student.press("pe").lines()[9].starts_with("╭")
  expect student.press("1/3/5.").lines()[7].starts_with("╭")
  expect student.press("\r").lines()[9].starts_with("╭")
}

test "a Puuc date is offered its usual count between the conflict and the corrections" {
  var student = Student.new()
  screen = student.reads("ssE9 Ajaw 17 Mol\r")
  expect screen.contains("No day fits") and screen.contains("month day 17 is really 3/8/13/18")
  expect student.app.date() == notation.parse_date("?.?.?.?.? 9 Ajaw 17 Mol")

  rows = student.press("").lines().map(line => line.replace("│", "").trim().text())
  at = rows.find_where(row => row.starts_with("✗1 No day ever")) else panic("there's no conflict")
  expect rows[at + 1] == "Puuc style? A day fits if month day 17 counts as 18. Press u."
  expect rows[at + 2].starts_with("Misread one?")

  expect student.reads("u").contains("6 days fit")
  expect student.app.date() == notation.parse_date("?.?.?.?.? 9 Ajaw 18 Mol")
  expect calendar.long_count(student.app.matches().at(0)) == "9.8.9.2.0"
  expect calendar.long_count(student.app.matches().at(5)) == "10.1.12.13.0"
}

test "u leaves the strips alone, and a second u changes nothing" {
  var student = Student.new()
  expect student.reads("e9.12.0.0.0 10 Ajaw 7 Yaxk'in\r").contains("month day 7 counts as 8.")
  screen = student.reads("u")
  expect screen.contains("1 day fits") and screen.contains("9.12.0.0.0 10 Ajaw 8 Yaxk'in")
  expect student.app.day == 0 and student.reads("u") == screen
}

test "the offer says which date looks Puuc, and u mends it while another is shown" {
  var student = Student.new()
  line = "Puuc style? A day fits if month day 17 in date 2 counts as 18. Press u."
  expect student.reads("e9.18.10.0.0\ra+10.?.0\rE9 Ajaw 17 Mol\r").contains(line)
  expect student.reads("1").contains(line)
  expect student.reads("u").contains("date 1 of 2")
  expect student.app.found.text
    == notation.parse_text("9.18.10.0.0 ? ? ? ?, +10.?.0, ?.?.?.?.? 9 Ajaw 18 Mol")

  rows = student.overview()
  expect rows[1] == "+10.?.0, restored as +10.0.0"
  expect rows[2].starts_with("date 2 9.19.0.0.0 9 Ajaw 18 Mol")
}

test "u counts 0 as 1, and a lost month stays lost" {
  var student = Student.new()
  expect student.reads("e9.9.2.4.? ? Lamat 0 ?\r").contains("month day 0 counts as 1.")
  screen = student.reads("u")
  expect screen.contains("1 day fits") and screen.contains("9.9.2.4.8 5 Lamat 1 Mol")
  expect student.app.date().is_lost(:month)
}

fn expect_no_puuc_offer(keys: Str, count: Str) {
  var student = Student.new((80, 40))
  before = student.reads(keys)
  app = copy student.app
  expect before.contains(count) and not before.contains("Puuc")
  expect student.reads("u") == before and student.app == app
}

test "a date that doesn't look Puuc has no offer, and u changes nothing" {
  typed =
    each("9 Ajaw 19 Mol", "9 Ajaw 16 Mol", "9 Ajaw 12/17 Mol", "9 Ajaw/Men 17 Mol", "13 Ik' 19 Mol")
  expect_no_puuc_offer("E{typed}\r", "No day fits")
}

test "u changes nothing when days fit" { expect_no_puuc_offer("E9 Kawak 17 Mol\r", "99 days fit") }

test "a day isn't promised if the usual count has none either" {
  keys = each(
    "e9.12.0.0.0 10 Ajaw 12 Yaxk'in\r",
    "w]E9 Ajaw 17 Mol\r",
    "ssE9 Ajaw 17 Mol\ra+1\rE10 Imix 13 Mol\r",
  )
  expect_no_puuc_offer(keys, "No day fits")
}

test "in an entry u is a letter, even with the offer showing" {
  var student = Student.new()
  offered = student.reads("ssE9 Ajaw 17 Mol\r")
  expect student.reads("au").contains("date 2: u▏") and student.reads(escape) == offered
  _ = student.reads("E9 muluk\r")
  expect student.app.date() == notation.parse_date("?.?.?.?.? 9 Muluk 17 Mol")
}

test "u doesn't reach the offer from behind a dialog" {
  var student = Student.new()
  offered = student.reads("ssE9 Ajaw 17 Mol\r")
  _ = student.press(each("?u", "vu"))
  expect student.reads(escape) == offered
}

test "an exercise goes on after u" {
  var student = Student.new()
  before = student.reads("p")
  expect student.reads("E9 kimi 18\r").contains("month day 18 counts as 19.")
  expect student.reads("u") == before and before.contains("Practice 1 of 6")
}

test "the help gives u" {
  var student = Student.new()
  expect student.press("?").contains("u  Count a Puuc-style month day")
}

test "the offer to widen the span names the nearest day outside it" {
  (keys, offer) = each(
    ("sse?.?.?.0.0 8 Ajaw 13 Keh\r", "9.0.0.0.0 8 Ajaw 13 Keh (435 CE) fits."),
    ("sse?.?.?.0.0 8 Ajaw 13 Keh\ra+1.0.0\r", "9.0.0.0.0 8 Ajaw 13 Keh (435 CE) fits date 1."),
    ("sse?.5.0.0.0\r", "10.5.0.0.0 10 Ajaw 8 Muwan (928 CE) fits."),
    ("[]e?.?.?.?.10\r", "12.19.19.17.10 7 Ok 18 K'ayab (3114 BCE) fits."),
  )

  var student = Student.new((80, 40))
  expect student.reads(keys).contains("Or widen the span: {offer}")
}

test "two Puuc dates are offered together after their conflicts, and u raises both" {
  var student = Student.new()
  screen = student.reads("E9 Ajaw 17 Mol\ra+1.0.0\rE5 Ajaw 12 Mol\r")
  expect screen.contains(
    "✗1 No day ever has day name Ajaw together with month day 17 in date 1. "
      + "✗2 No day ever has day name Ajaw together with month day 12 in date 2. "
      + "Puuc style? A day fits if the month days in dates 1 and 2 each count one higher. Press u."
  )

  expect student.reads("u").contains("date 2 of 2") and student.counts() == [99, 99]
  expect student.app.found.text
    == notation.parse_text("?.?.?.?.? 9 Ajaw 18 Mol, +1.0.0, ?.?.?.?.? 5 Ajaw 13 Mol")
  expect calendar.long_count(student.app.found.lists[0].at(0)) == "13.1.5.15.0"
}

test "two Puuc dates get no line if no day would fit even then" {
  expect_no_puuc_offer("E9 Ajaw 17 Mol\ra+1.0.0\rE6 Ajaw 12 Mol\r", "No day fits")
}

test "the offer lists just the dates that look Puuc, and u leaves the others alone" {
  var student = Student.new((80, 30))
  _ = student.reads("e9.19.0.0.0 9 Ajaw 17 Mol\ra+1.0.0\rE5 Ajaw 12 Mol\r")
  expect student.reads("a+1.0.0\rE1 Ajaw 8 Mol\ra+1.0.0\rE10 Ajaw 2 Mol\r")
    .contains("A day fits if the month days in dates 1, 2 and 4 each count one higher. Press u.")

  expect student.reads("u").contains("1 day fits")
  expect student.app.found.text.dates.map(date => date.readings(:month_day)[0]) == [18, 13, 8, 3]
  expect calendar.long_count(student.app.matches().at(0)) == "9.19.3.0.0"
}

test "a linked date's title goes by its list, and doesn't offer to replace the text" {
  var student = Student.new()
  expect student.reads("").contains("date 1 of 1: press e to enter one, or p to practice ─")
  expect student.reads("e9.8.9.13.0\ra+12.?.8\r")
    .contains("Inscription, date 2 of 2: press e to enter one ─")

  fits = "date 2 of 2: fits the day on the strips"
  expect student.reads("E5 Lamat\r\r").contains(fits)
  expect student.reads("z").contains("date 2 of 2 ─") and student.reads("Z").contains(fits)
}

test "a linked date doesn't fit a day that the rest of the text rules out" {
  var student = Student.new()
  screen = student.reads("e9.8.9.13.0\ra+12.?.8\rE5 Lamat\r\rz")
  expect screen.starts_with("9.9.2.17.8 5 Lamat") and not screen.contains("fits the")
}

test "a lone date's title goes by its signs, even outside the span" {
  var student = Student.new()
  expect student.reads("Dc").contains("date 1 of 1: fits the day on the strips")
  expect student.app.matches().size == 0
}

test "bak'tun 0 fits nothing until the span reaches a sixth place" {
  var student = Student.new()
  screen = student.reads("e0.0.0.0.8\r")
  expect screen.contains("✗1 No day in this span has bak'tun 0.")
  expect not screen.contains("✗2") and not screen.contains("widen")

  reached = student.reads("{"b".repeat(20)}[t]")
  expect reached.contains("1 day fits")
    and reached.contains("1.0.0.0.0.8 5 Lamat 1 Mol 21 Oct 4772 CE")
}

test "a day of Wayeb can look Puuc" {
  var student = Student.new()
  expect student.reads("E? ajaw 2 wayeb\r")
    .contains("Puuc style? A day fits if month day 2 counts as 3. Press u.")
  expect student.reads("u").contains("1,282 days fit")
  expect calendar.full_date(student.app.matches().at(0)) == "13.0.1.1.0 7 Ajaw 3 Wayeb"
}

test "PgDn and PgUp scroll a whole text that's too tall for the screen" {
  var student = Student.new((80, 10))
  top = student.press("w]{"a+1\r".repeat(5)}v")
  expect top.contains("date 1  16 days fit") and not top.contains("date 6  ")

  bottom = student.press(page_down.repeat(2))
  expect bottom.contains("date 6  16 days fit") and not bottom.contains("date 1  ")
  expect student.press(page_up.repeat(2)) == top
}
