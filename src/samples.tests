// Damaged dates for generated tests, and a plain way to search them.
import ./calendar { Day, Sign, Value }
import ./distance { Distance, back, forward }
import ./inscription { Inscription }

pub type NearbyDay = Int where -3_000_000 <= it <= 3_000_000
pub type Margin = Int where 0 <= it <= 1000

// What has happened to one sign. A number says how far off a false reading is.
pub type Wear = lost | clear | unsure(u8) | misread(u8)

// Starts from a real day, since readings that are drawn at random almost never fit one.
pub fn worn(day: Day, wear: [Wear; 9]) -> Inscription {
  var date = Inscription.new()
  for at, sign in Sign.all {
    values = sign.values()
    carved = sign.on(day)
    match wear[at] {
      :lost => {}
      :clear => date.read_as(sign, [carved])
      :unsure(offset) => date.read_as(sign, [carved, values[(Int(carved) + offset) % values.size]])
      :misread(offset) => date.read_as(sign, [values[(Int(carved) + offset) % values.size]])
    }
  }

  date
}

// Tries every day, going by these signs alone.
pub fn fitting_days(date: Inscription, signs: [Sign], first: Day, last: Day) -> List<Day> {
  var days = List<Day>()
  for day in first..=last {
    if signs.all(sign => date.is_lost(sign) or date.readings(sign).has(sign.on(day))) {
      days.push(day)
    }
  }

  days
}

// Starts from the real distance between two days. It has the places that it needs, or one more.
pub fn worn_distance(from: Day, to: Day, wear: [Wear; 6], is_padded: Bool) -> Distance {
  carved = places_of((to - from).abs())
  needed = (carved.find_last_where(value => value != 0) else 0) + 1
  places = List.filled_by(min(needed + Int(is_padded), 5), at => {
    worn_readings(carved[at], if at == 1 { 18 } else { 20 }, wear[at])
  })

  direction = worn_readings(if to >= from { forward } else { back }, 2, wear[5])
  Distance.new(if direction.size == 2 { [] } else { direction }, places)
}

// The readings are in order and each is there once, as they are after being typed.
fn worn_readings(carved: Value, count: Int, wear: Wear) -> List<Value> {
  read: List<Value> = match wear {
    :lost => []
    :clear => [carved]
    :unsure(offset) => [carved, (Int(carved) + offset) % count]
    :misread(offset) => [(Int(carved) + offset) % count]
  }

  Sign.kin.values().filter(value => read.has(value))
}

// K'ins first.
pub fn places_of(days: Int) -> [Value; 5] {
  [days % 20, days / 20 % 18, days / 360 % 20, days / 7200 % 20, days / 144_000]
}

// Writes out the days between, and compares that with each sign.
pub fn can_lead(distance: Distance, from: Day, to: Day) -> Bool {
  if distance.direction == [forward] and to < from { return false }
  if distance.direction == [back] and to > from { return false }
  for at, value in places_of((to - from).abs()) {
    readings = distance.places.get(at) else [0]
    if not readings.is_empty() and not readings.has(value) { return false }
  }

  true
}
