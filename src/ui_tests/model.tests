// Compares what the keys do with a small model of what each should do.
import /src/calendar { Day, Sign, Value }
import /src/distance { Distance }
import /src/keys { Period }
import /src/notation
import /src/passage { Passage }
import /src/practice { exercises }
import /src/restorations { Restorations }
import /src/samples { NearbyDay, Wear }
import /src/spans { Preset, Span }
import /src/worn_date { WornDate }
import ./screen { expect_true_to }
import ./student { Student, down, end, home, right, up }

// What a student might set out to do. Signs are worn from the day on the strips, so that they often
// fit, or nearly do.
type Step =
  | turn(Period, is_back: Bool)
  | day_zero
  | next_preset
  | start_here
  | end_here
  | enter_date([Wear; 9])
  | enter_sign(Sign, Wear)
  | enter_round([Wear; 9])
  | enter_puuc(takes_offer: Bool)
  | take_offer
  | link(days: i8, [Wear; 6])
  | relink(days: i8, [Wear; 6])
  | unlink
  | show_date(u8)
  | clear_text
  | copy_day
  | clear
  | practice
  | browse(Direction)
  | pick

type Direction = previous | next | first | last

// Where the steps should have left the student, going by README.md and NOTES.md.
type Model {
  day: Day,
  dates: List<WornDate>,
  distances: List<Distance> = [],
  shown: Int = 0,
  span: Span,
  selected: Int = 0,
  exercise: Int = -1,
}

// The readings are in order and each is there once, as they are after being typed.
fn worn_sign(day: Day, sign: Sign, wear: Wear) -> List<Value> {
  date = samples.worn(day, [wear; 9])
  sign.values().filter(value => date.readings(sign).has(value))
}

// Goes by the days themselves, since 1,460 of them have every day name and month day that meet.
fn looks_puuc(date: WornDate) -> Bool {
  for day in 0..1460 {
    if date.readings(:day_name) == [Sign.day_name.on(day)]
        and date.readings(:month_day) is [written]
        and written + 1 == Sign.month_day.on(day) {
      return true
    }
  }

  false
}

// The span may be too long to try every day, so this relies on the search, which is proved.
fn Model.take_offer(edit self) {
  var dates = copy @dates
  for at, date in @dates {
    if looks_puuc(date) {
      dates[at].read_as(:month_day, [date.readings(:month_day)[0] + 1])
    }
  }

  var text = Passage.new(dates[0])
  for from, distance in @distances { text.add(distance, dates[from + 1]) }
  if Restorations.new(text, @span).lists[0].size > 0 { @dates = dates }
}

// Takes the step, and returns the keys for it. `count` is how many days fit before it.
fn Model.take_step(edit self, step: Step, count: Int) -> Text {
  match step {
    :turn(period, is_back) => {
      days = [1, 20, 360, 7200, 144_000, 260, 365, 18_980][Int(period)]
      @day += if is_back { -days } else { days }
      "{if is_back { period.back } else { period.forward }}"
    }
    :day_zero => {
      @day = 0
      "o"
    }
    :next_preset => {
      current = Preset.all.find_where(preset => preset.span() == @span) else 3
      @span = Preset.all[(current + 1) % 4].span()
      "s"
    }
    :start_here => {
      @span = Span { first: @day, last: max(@day, @span.last) }
      "["
    }
    :end_here => {
      @span = Span { first: min(@day, @span.first), last: @day }
      "]"
    }
    :enter_date(wear) => {
      for sign in Sign.all {
        @dates[@shown].read_as(sign, worn_sign(@day, sign, wear[Int(sign)]))
      }

      "e{Sign.all.map(sign => notation.write(sign, @dates[@shown].readings(sign))).join(" ")}\r"
    }
    :enter_sign(sign, wear) => {
      readings = worn_sign(@day, sign, wear)
      @dates[@shown].read_as(sign, readings)
      "e{right.repeat(Int(sign))}{notation.write(sign, readings)}\r"
    }
    :enter_round(wear) => {
      signs = Sign.all[5..]
      for sign in signs {
        @dates[@shown].read_as(sign, worn_sign(@day, sign, wear[Int(sign)]))
      }

      "E{signs.map(sign => notation.write(sign, @dates[@shown].readings(sign))).join(" ")}\r"
    }
    :enter_puuc(takes_offer) => {
      (name, written) = (Sign.day_name.on(@day), (Sign.month_day.on(@day) + 19) % 20)
      @dates[@shown].read_as(:day_name, [name])
      @dates[@shown].read_as(:month_day, [written])
      if takes_offer { @take_offer() }
      "E{right}{Sign.day_name.spell(name)} {written}\r{if takes_offer { "u" } else { "" }}"
    }
    :take_offer => {
      @take_offer()
      "u"
    }
    :link(days, wear) => {
      if @dates.size == 6 { return "a" }
      @distances.push(samples.worn_distance(0, days, wear, false))
      @dates.push(WornDate.new())
      @shown = @dates.size - 1
      "a{notation.write_distance(@distances[@shown - 1])}\r"
    }
    :relink(days, wear) => {
      if @shown == 0 { return "n" }
      @distances[@shown - 1] = samples.worn_distance(0, days, wear, true)
      "n{notation.write_distance(@distances[@shown - 1])}\r"
    }
    :unlink => {
      if @distances.pop() is not none { _ = @dates.pop() }
      if @shown == @dates.size { @shown -= 1 }
      "A"
    }
    :show_date(choice) => {
      if choice % 7 < @dates.size { @shown = choice % 7 }
      "{choice % 7 + 1}"
    }
    :clear_text => {
      (@dates, @distances, @shown, @exercise) = ([WornDate.new()], [], 0, -1)
      "X"
    }
    :copy_day => {
      (@dates[@shown], @exercise) = (samples.worn(@day, [Wear.clear; 9]), -1)
      "c"
    }
    :clear => {
      (@dates[@shown], @exercise) = (WornDate.new(), -1)
      "x"
    }
    :practice => {
      @exercise = (@exercise + 1) % exercises.size
      text = exercises[@exercise].text()
      (@dates, @distances, @shown) = (text.dates, text.distances, 0)
      @span = exercises[@exercise].span.span()
      "p"
    }
    :browse(direction) => {
      wanted = [@selected - 1, @selected + 1, 0, count - 1][Int(direction)]
      @selected = max(min(wanted, count - 1), 0)
      [up, down, home, end][Int(direction)]
    }
    :pick => "\r"
  }
}

test "each key does what it says, and the screen shows it" (
  start: NearbyDay,
  steps: [Step; 10],
  is_large: Bool,
) {
  set_time_limit(120s)
  var student = Student.new(if is_large { (120, 40) } else { (80, 24) })
  student.app.turn_to(start)
  _ = student.press("T[tt]T")
  var model = Model {
    day: start,
    dates: [WornDate.new()],
    span: Span { first: start - 360, last: start + 360 },
  }

  for step in steps {
    before = copy model
    listed = copy student.app.matches()
    shown = student.press(model.take_step(step, listed.size))
    if step is :pick and listed.size > 0 { model.day = listed.at(model.selected) }

    is_new_search =
      (model.dates, model.distances, model.span) != (before.dates, before.distances, before.span)

    // The text may have changed on the way, even if u then put it back.
    if is_new_search or step is :enter_puuc(_) or model.shown != before.shown { model.selected = 0 }

    app = student.app
    expect app.day == model.day and app.selected == model.selected and not app.is_typing()
    expect app.found.text.dates == model.dates and app.found.text.distances == model.distances
    expect app.found.span == model.span and app.shown == model.shown
    expect shown.contains("Practice {model.exercise + 1} of") == (model.exercise >= 0)
    expect_true_to(student.frame(), student.app)
    if is_new_search and app.matches().size == 0 { expect shown.contains("✗1 No ") }
  }
}
