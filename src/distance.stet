// What survives of a Distance Number, and what it means for one to lead from a day to another.
import ./calendar { Day, Sign, Value, baktun_days, katun_days, tun_days, winal_days }
import ./worn_date { Readings, are_possible }

// A Distance Number is written with the same signs as a Long Count, but only has as many as it
// needs. `days` is what one of a place is worth, and `limit` is where it carries into the next.
pub table Place | sign: Sign | days: Int   | limit: Int {
  kin           | :kin       | 1           | winal_days
  winal         | :winal     | winal_days  | tun_days
  tun           | :tun       | tun_days    | katun_days
  katun         | :katun     | katun_days  | baktun_days
  baktun        | :baktun    | baktun_days | 20 * baktun_days
}

// The two values that a direction can be read as. One that could be either is lost.
pub const forward = 0
pub const back = 1

pub spec fn are_directions(readings: [Value]) -> Bool {
  every value in readings { value == forward or value == back }
}

pub type Distance {
  pub readonly direction: Readings,
  // The places that are written, k'ins first.
  pub readonly places: List<Readings>,
}
  claim are_directions(@direction) and 1 <= @places.size <= Place.all.size
  claim every at, readings in @places { are_possible(Place.all[at].sign, readings) }

pub fn Distance.new(take direction: Readings, take places: List<Readings>) -> Distance {
  proved require are_directions(direction), 1 <= places.size <= Place.all.size
  proved require every at, readings in places { are_possible(Place.all[at].sign, readings) }
  claim result.direction == direction and result.places == places

  Distance { direction, places }
}

// Returns the places that are written, in the order that they're written.
pub fn Distance.written(self) -> List<Place> { Place.all[..@places.size].reversed() }

pub fn Distance.may_go(self, way: Value) -> Bool { @direction.is_empty() or @direction.has(way) }

pub fn Distance.read_direction_as(edit self, take readings: Readings) {
  proved require are_directions(readings)
  claim @direction == readings and @places == old @places

  @direction = readings
}

pub fn Distance.read_as(edit self, place: Place, take readings: Readings) {
  proved require Int(place) < @places.size, are_possible(place.sign, readings)
  claim @places == (old @places).with_item_at(Int(place), readings) and @direction == old @direction

  @places[Int(place)] = readings
}

pub spec fn are_opposite(one: Distance, other: Distance) -> Bool {
  every from: Day {
    every to: Day { leads(one, from, to) == leads(other, to, from) }
  }
}

// Returns the Distance Number that leads the other way.
pub fn Distance.reversed(self) -> Distance {
  claim are_opposite(result, self)

  Distance.new(@direction.map(way => if way == forward { back } else { forward }), @places)
}

// Returns this Distance Number with nothing worn away, given two days that it leads between.
pub fn Distance.restored(self, from: Day, to: Day) -> Distance {
  way = if to >= from and @may_go(forward) { forward } else { back }
  var places = List<Readings>()
  for place in Place.all[..@places.size] {
    places.push([Value((to - from).abs() % place.limit / place.days)])
  }

  Distance.new([way], places)
}

// The rule that the claims about linked dates are stated in. Write out the number of days from one
// day to the other: it must need no more places than are written, and each sign must be either
// lost, or have what was written out among its readings.
pub spec fn leads(distance: Distance, from: Day, to: Day) -> Bool {
  opaque

  has_room(distance.places.size, from, to)
    and direction_agrees(distance.direction, from, to)
    and every place: Place {
      Int(place) >= distance.places.size
        or place_agrees(distance.places[Int(place)], place, from, to)
    }
}

pub spec fn has_room(places: Int, from: Day, to: Day) -> Bool {
  every place: Place { Int(place) != places - 1 or (to - from).abs() < place.limit }
}

pub spec fn direction_agrees(readings: [Value], from: Day, to: Day) -> Bool {
  readings.size == 0
    or (readings.has(forward) and to >= from)
    or (readings.has(back) and to <= from)
}

pub spec fn place_agrees(readings: [Value], place: Place, from: Day, to: Day) -> Bool {
  readings.size == 0 or readings.has(numeral(place, (to - from).abs()))
}

// What a place reads when this many days are written out.
pub spec fn numeral(place: Place, days: Int) -> Value {
  match place {
    :kin => days.floor_mod(20)
    :winal => days.floor_div(20).floor_mod(18)
    :tun => days.floor_div(360).floor_mod(20)
    :katun => days.floor_div(7200).floor_mod(20)
    :baktun => days.floor_div(144_000).floor_mod(20)
  }
}

// The rest of this file builds that rule up a place at a time, as a search follows it.

// Whether the lowest `count` places can be read as this many days.
pub spec fn spells(places: [Readings], count: Int, days: Int) -> Bool {
  opaque

  if count == 0 { return days == 0 }
  days >= 0 and every place: Place {
    Int(place) >= min(count, places.size)
      or (allows(places[Int(place)], numeral(place, days))
        and (Int(place) != count - 1 or days < place.limit))
  }
}

pub spec fn allows(readings: [Value], value: Value) -> Bool {
  readings.size == 0 or readings.has(value)
}

pub spec fn worth(place: Place, value: Int) -> Int { value * place.days }

pub proof fn add_a_place(places: [Readings], place: Place, lower: Int, value: Value) {
  require Int(place) < places.size, spells(places, Int(place), lower)
  require value <= place.sign.highest, allows(places[Int(place)], value)
  claim spells(places, Int(place) + 1, lower + worth(place, value))
}

pub proof fn drop_a_place(places: [Readings], place: Place, days: Int) {
  require Int(place) < places.size, spells(places, Int(place) + 1, days)

  spec value = numeral(place, days)
  claim value <= place.sign.highest and allows(places[Int(place)], value)
  claim 0 <= worth(place, value) <= days by { cases place }
  claim spells(places, Int(place), days - worth(place, value)) by { cases place }
}
