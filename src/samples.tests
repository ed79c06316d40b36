// What the tests share: two spans, damaged dates for generated tests, and a plain way to search
// them.
import ./calendar { Day, Sign, Value }
import ./diagnosis { Diagnosis, diagnose }
import ./distance { Distance, back, forward }
import ./notation
import ./passage { Passage }
import ./search { Matches }
import ./spans { Span }
import ./worn_date { WornDate }

// From creation to 13.0.0.0.0 in 2012.
pub const era = Span { first: 0, last: 1_872_000 }
pub const baktuns_8_to_10 = Span { first: 8 * 144_000, last: 11 * 144_000 - 1 }

pub fn listed(matches: Matches) -> List<Day> { List.filled_by(matches.size, at => matches.at(at)) }

// What the student is told about a text that nothing fits in bak'tuns 8 to 10.
pub fn diagnosis_of(text: Str) -> Diagnosis {
  diagnose(notation.parse_text(text), baktuns_8_to_10) else panic("a day fits")
}

pub type NearbyDay = Int where -3_000_000 <= it <= 3_000_000
pub type Margin = Int where 0 <= it <= 1000

// What has happened to one sign. A number says how far off a false reading is.
pub type Wear = lost | clear | unsure(u8) | misread(u8)

// Starts from a real day, since readings that are drawn at random almost never fit one.
pub fn worn(day: Day, wear: [Wear; 9]) -> WornDate {
  var date = WornDate.new()
  for at, sign in Sign.all {
    values = sign.values()
    carved = sign.on(day)
    match wear[at] {
      :lost => {}
      :clear => date.read_as(sign, [carved])
      :unsure(offset) => date.read_as(sign, [carved, values[(Int(carved) + offset) % values.size]])
      :misread(offset) => date.read_as(sign, [values[(Int(carved) + offset) % values.size]])
    }
  }

  date
}

// Tries every day, going by these signs alone.
pub fn fitting_days(date: WornDate, signs: [Sign], first: Day, last: Day) -> List<Day> {
  var days = List<Day>()
  for day in first..=last {
    if signs.all(sign => date.is_lost(sign) or date.readings(sign).has(sign.on(day))) {
      days.push(day)
    }
  }

  days
}

// Starts from the real distance between two days. It has the places that it needs, or one more.
pub fn worn_distance(from: Day, to: Day, wear: [Wear; 6], is_padded: Bool) -> Distance {
  carved = places_of((to - from).abs())
  needed = (carved.find_last_where(value => value != 0) else 0) + 1
  places = List.filled_by(min(needed + Int(is_padded), 5), at => {
    worn_readings(carved[at], if at == 1 { 18 } else { 20 }, wear[at])
  })

  direction = worn_readings(if to >= from { forward } else { back }, 2, wear[5])
  Distance.new(if direction.size == 2 { [] } else { direction }, places)
}

// The readings are in order and each is there once, as they are after being typed.
fn worn_readings(carved: Value, count: Int, wear: Wear) -> List<Value> {
  read: List<Value> = match wear {
    :lost => []
    :clear => [carved]
    :unsure(offset) => [carved, (Int(carved) + offset) % count]
    :misread(offset) => [(Int(carved) + offset) % count]
  }

  Sign.kin.values().filter(value => read.has(value))
}

// K'ins first.
pub fn places_of(days: Int) -> [Value; 5] {
  [days % 20, days / 20 % 18, days / 360 % 20, days / 7200 % 20, days / 144_000]
}

// Writes out the days between, and compares that with each sign.
pub fn can_lead(distance: Distance, from: Day, to: Day) -> Bool {
  if distance.direction == [forward] and to < from { return false }
  if distance.direction == [back] and to > from { return false }
  for at, value in places_of((to - from).abs()) {
    readings = distance.places.get(at) else [0]
    if not readings.is_empty() and not readings.has(value) { return false }
  }

  true
}

pub type DateCount = Int where 1 <= it <= 6
pub type Offset = Int where 0 <= it <= 45

// A date of a text, and the Distance Number that leads to it. Only some of its signs are worn, and
// the rest are all clear or all lost, or hardly any text would have a restoration.
pub data Carving {
  offset: Offset,
  is_lost: Bool,
  date_wear: [(Sign, Wear); 2],
  distance_wear: (u8, Wear),
  is_padded: Bool,
}

// A text of real days that are close together, and so a span that's short enough to try every day.
pub data Sample { start: NearbyDay, count: DateCount, carvings: [Carving; 6] }

pub fn Sample.span(self) -> Span { Span { first: @start + 2, last: @start + 45 } }

pub fn Sample.text(self) -> Passage {
  var text = Passage.new(@date(0))
  for at in 1..@count {
    carving = @carvings[at]
    var wear = [Wear.clear; 6]
    wear[[0, 0, 1, 2, 5][carving.distance_wear.0 % 5]] = carving.distance_wear.1
    text.add(worn_distance(@day(at - 1), @day(at), wear, carving.is_padded), @date(at))
  }

  text
}

pub fn Sample.day(self, at: Size) -> Day { @start + (@carvings[at].offset + 20) % 46 }

fn Sample.date(self, at: Size) -> WornDate {
  var wear = [if @carvings[at].is_lost { Wear.lost } else { Wear.clear }; 9]
  for (sign, worn_as) in @carvings[at].date_wear { wear[Int(sign)] = worn_as }
  worn(@day(at), wear)
}

// Starts with each date's own days, and strikes out any that a neighbor has no partner for, until
// there are no more to strike out.
pub fn restored_days(text: Passage, span: Span) -> List<List<Day>> {
  var lists = text.dates.map(date => fitting_days(date, Sign.all, span.first, span.last))
  loop {
    before = copy lists
    for at, distance in text.distances {
      (earlier, later) = (copy lists[at], copy lists[at + 1])
      lists[at] = earlier.filter(from => later.any(to => can_lead(distance, from, to)))
      lists[at + 1] = later.filter(to => earlier.any(from => can_lead(distance, from, to)))
    }

    if lists == before { return lists }
  }
}

pub fn can_restore(text: Passage, span: Span) -> Bool { restored_days(text, span)[0] != [] }
