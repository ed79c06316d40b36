// What survives of a date, and what it means for a day to fit that.
import ./calendar { Day, Sign, Value }

// The values that a sign might have. A sign that's lost has none listed, and could be anything.
pub type Readings = List<Value>

// Whether the sign can have each of these values on some day, as a winal can't have 18.
pub spec fn are_possible(sign: Sign, readings: [Value]) -> Bool {
  every value in readings { sign.lowest <= value <= sign.highest }
}

pub type WornDate { by_sign: [Readings; 9] }
  claim every sign: Sign { are_possible(sign, @by_sign[Int(sign)]) }

// Returns a date in which every sign is lost.
pub fn WornDate.new() -> WornDate {
  claim every sign: Sign { result.is_lost(sign) }

  WornDate { by_sign: [[], [], [], [], [], [], [], [], []] }
}

// Returns this day's date with nothing worn away.
pub fn WornDate.of_day(day: Day) -> WornDate {
  claim every sign: Sign { result.readings(sign) == [sign.on(day)] }

  var date = WornDate.new()
  for sign in Sign.all { date.read_as(sign, [sign.on(day)]) }
  date
}

pub fn WornDate.readings(self, sign: Sign) -> [Value] { @by_sign[Int(sign)] }

pub fn WornDate.is_lost(self, sign: Sign) -> Bool { @readings(sign).is_empty() }

pub fn WornDate.read_as(edit self, sign: Sign, take readings: Readings) {
  proved require are_possible(sign, readings)
  claim @readings(sign) == readings
  claim every other: Sign {
    other == sign or @readings(other) == (old self).readings(other)
  }

  @by_sign[Int(sign)] = readings
}

pub fn WornDate.surviving(self) -> List<Sign> { Sign.all.filter(sign => not @is_lost(sign)) }

// Returns the same date with one more sign lost.
pub fn WornDate.without(self, sign: Sign) -> WornDate {
  claim result.is_lost(sign)
  claim every other: Sign { other == sign or result.readings(other) == @readings(other) }

  var rest = self
  rest.read_as(sign, [])
  rest
}

// The rule that the claims about searching are stated in: a day fits if each sign is either lost,
// or has that day's value among its readings.
pub spec fn could_be(date: WornDate, day: Day) -> Bool {
  every sign: Sign { agrees(date, sign, day) }
}

pub spec fn agrees(date: WornDate, sign: Sign, day: Day) -> Bool {
  date.readings(sign).size == 0 or date.readings(sign).has(sign.on(day))
}

pub fn WornDate.sign_fits(self, sign: Sign, day: Day) -> Bool {
  claim result == agrees(self, sign, day)

  @is_lost(sign) or @readings(sign).has(sign.on(day))
}

pub fn WornDate.fits(self, day: Day) -> Bool {
  claim result == could_be(self, day)

  Sign.all.all(sign => @sign_fits(sign, day))
}
