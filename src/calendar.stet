// The three Maya counts, and what each of their nine signs reads on a given day.

// A count of days since the creation date. Earlier days are negative. The range is every Int's, but
// spec functions need it spelled out, since their own Ints have no limit.
pub type Day = Int where Int.min_value() <= it <= Int.max_value()

// What a sign reads: a numeral, or the position of a name in its list.
pub type Value = Int where 0 <= it <= 19

pub const winal_days = 20
pub const tun_days = 360
pub const katun_days = 7200
pub const baktun_days = 144_000
pub const tzolkin_days = 260
pub const haab_days = 365

// The Tzolk'in and the Haab come back into step after this many days.
pub const round_days = 18_980

const day_names: List<Text> = [
  "Imix", "Ik'", "Ak'bal", "K'an", "Chikchan", "Kimi", "Manik'", "Lamat", "Muluk", "Ok",
  "Chuwen", "Eb", "Ben", "Ix", "Men", "Kib", "Kaban", "Etz'nab", "Kawak", "Ajaw",
]

const month_names: List<Text> = [
  "Pop", "Wo", "Sip", "Sotz'", "Sek", "Xul", "Yaxk'in", "Mol", "Ch'en", "Yax",
  "Sak", "Keh", "Mak", "K'ank'in", "Muwan", "Pax", "K'ayab", "Kumk'u", "Wayeb",
]

const ajaw = 19
const kumku = 17
const wayeb = 18

// The signs of a date, in the order that they're written.
pub table Sign | title: Str   | lowest: Value | highest: Value {
  baktun       | "bak'tun"    | 0             | 19
  katun        | "k'atun"     | 0             | 19
  tun          | "tun"        | 0             | 19
  winal        | "winal"      | 0             | 17
  kin          | "k'in"       | 0             | 19
  day_number   | "day number" | 1             | 13
  day_name     | "day name"   | 0             | 19
  month_day    | "month day"  | 0             | 19
  month        | "month"      | 0             | 18
}

// Returns what this sign reads on this day.
pub fn Sign.on(self, day: Day) -> Value {
  claim @lowest <= result <= @highest

  match self {
    :baktun => baktun_numeral(day.floor_div(baktun_days))
    :katun => day.floor_div(katun_days).floor_mod(20)
    :tun => day.floor_div(tun_days).floor_mod(20)
    :winal => day.floor_div(winal_days).floor_mod(18)
    :kin => day.floor_mod(20)
    :day_number => (day.floor_mod(13) + 3) % 13 + 1
    :day_name => (day.floor_mod(20) + ajaw) % 20
    :month_day => haab_position(day) % 20
    :month => haab_position(day) / 20
  }
}

// Bak'tuns run from 1 to 13 up to the one that opens at creation, and in twenties after it.
fn baktun_numeral(elapsed: Int) -> Value {
  if elapsed <= 0 { (elapsed - 1).floor_mod(13) + 1 } else { elapsed % 20 }
}

// Returns how many days have passed since 0 Pop.
fn haab_position(day: Day) -> Int { (day.floor_mod(haab_days) + kumku * 20 + 8) % haab_days }

// Returns the first day after this one on which the sign's wheel moves.
pub fn Sign.next_move(self, day: Day) -> Day {
  claim result > day
  claim every between in day..result { @on(between) == @on(day) }

  match self {
    :baktun => (day.floor_div(baktun_days) + 1) * baktun_days
    :katun => (day.floor_div(katun_days) + 1) * katun_days
    :tun => (day.floor_div(tun_days) + 1) * tun_days
    :winal => (day.floor_div(winal_days) + 1) * winal_days
    :month => day + min(20 - Sign.month_day.on(day), haab_days - haab_position(day))
    :kin | :day_number | :day_name | :month_day => day + 1
  }
}

// Returns every value that this sign can have, in order.
pub fn Sign.values(self) -> List<Value> {
  claim every value: Value { result.has(value) == (@lowest <= value <= @highest) }

  List.filled_by(@highest - @lowest + 1, at => Value(@lowest + at))
}

pub fn Sign.has_names(self) -> Bool { self is :day_name | :month }

// Returns a value as it's written in this sign's place.
pub fn Sign.spell(self, value: Value) -> Text {
  match self {
    :day_name => day_names[value]
    :month => month_names[value]
    else => "{value}"
  }
}

// Writes a day as in "9.12.11.5.18", with places above the bak'tun when it needs them.
pub fn long_count(day: Day) -> Text {
  signs: List<Sign> = [:baktun, :katun, :tun, :winal, :kin]
  var places = signs.map(sign => sign.spell(sign.on(day)))
  var above = day / (20 * baktun_days)
  while above > 0 {
    places.insert(0, "{above % 20}")
    above /= 20
  }

  places.join(".")
}

// Writes a day as in "6 Etz'nab 11 Yax".
pub fn calendar_round(day: Day) -> Text {
  signs: List<Sign> = [:day_number, :day_name, :month_day, :month]
  signs.map(sign => sign.spell(sign.on(day))).join(" ")
}

pub fn full_date(day: Day) -> Text { "{long_count(day)} {calendar_round(day)}" }

// The next three proofs say how a scribe counts, with no arithmetic on day numbers. Between them
// they fix every sign on every day, before creation as well as after it.

pub proof fn day_zero_is_the_creation_date() {
  claim Sign.baktun.on(0) == 13 and Sign.katun.on(0) == 0 and Sign.tun.on(0) == 0
  claim Sign.winal.on(0) == 0 and Sign.kin.on(0) == 0
  claim Sign.day_number.on(0) == 4 and Sign.day_name.on(0) == ajaw
  claim Sign.month_day.on(0) == 8 and Sign.month.on(0) == kumku
}

// Whether a sign moves on by one from `today` to `tomorrow`, going from `last` back to `first`.
spec fn steps(today: Int, tomorrow: Int, first: Int, last: Int) -> Bool {
  tomorrow == if today == last { first } else { today + 1 }
}

pub proof fn long_count_carries(day: Day, next: Day) {
  require next == day + 1
  claim steps(Sign.kin.on(day), Sign.kin.on(next), 0, 19)
  claim if Sign.kin.on(next) == 0 {
    steps(Sign.winal.on(day), Sign.winal.on(next), 0, 17)
  } else {
    Sign.winal.on(next) == Sign.winal.on(day)
  }

  claim if [Sign.winal, Sign.kin].all(sign => sign.on(next) == 0) {
    steps(Sign.tun.on(day), Sign.tun.on(next), 0, 19)
  } else {
    Sign.tun.on(next) == Sign.tun.on(day)
  }

  claim if [Sign.tun, Sign.winal, Sign.kin].all(sign => sign.on(next) == 0) {
    steps(Sign.katun.on(day), Sign.katun.on(next), 0, 19)
  } else {
    Sign.katun.on(next) == Sign.katun.on(day)
  }

  claim if not [Sign.katun, Sign.tun, Sign.winal, Sign.kin].all(sign => sign.on(next) == 0) {
    Sign.baktun.on(next) == Sign.baktun.on(day)
  } else if next <= 144_000 {
    steps(Sign.baktun.on(day), Sign.baktun.on(next), 1, 13) and 1 <= Sign.baktun.on(day) <= 13
  } else {
    steps(Sign.baktun.on(day), Sign.baktun.on(next), 0, 19)
  }
}

pub proof fn calendar_round_steps(day: Day, next: Day) {
  require next == day + 1
  claim steps(Sign.day_number.on(day), Sign.day_number.on(next), 1, 13)
  claim steps(Sign.day_name.on(day), Sign.day_name.on(next), 0, 19)
  claim steps(
    Sign.month_day.on(day),
    Sign.month_day.on(next),
    0,
    if Sign.month.on(day) == wayeb { 4 } else { 19 },
  )
  claim if Sign.month.on(day) == wayeb { Sign.month_day.on(day) <= 4 }
  claim if Sign.month_day.on(next) == 0 {
    steps(Sign.month.on(day), Sign.month.on(next), 0, wayeb)
  } else {
    Sign.month.on(next) == Sign.month.on(day)
  }
}
