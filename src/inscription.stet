// What survives of a date, and what it means for a day to fit that.
import ./calendar { Day, Sign, Value }

// The values that a sign might have. A sign that's lost has none listed, and could be anything.
pub type Readings = List<Value>

// Whether the sign can have each of these values on some day, as a winal can't have 18.
pub spec fn are_possible(sign: Sign, readings: [Value]) -> Bool {
  every value in readings { sign.lowest <= value <= sign.highest }
}

pub type Inscription { by_sign: [Readings; 9] }
  claim every sign: Sign { are_possible(sign, @by_sign[Int(sign)]) }

// Returns an inscription in which every sign is lost.
pub fn Inscription.new() -> Inscription {
  claim every sign: Sign { result.is_lost(sign) }

  Inscription { by_sign: [[], [], [], [], [], [], [], [], []] }
}

// Returns this day's date with nothing worn away.
pub fn Inscription.of_day(day: Day) -> Inscription {
  claim every sign: Sign { result.readings(sign) == [sign.on(day)] }

  var date = Inscription.new()
  for sign in Sign.all { date.read_as(sign, [sign.on(day)]) }
  date
}

pub fn Inscription.readings(self, sign: Sign) -> [Value] { @by_sign[Int(sign)] }

pub fn Inscription.is_lost(self, sign: Sign) -> Bool { @readings(sign).is_empty() }

pub fn Inscription.read_as(edit self, sign: Sign, take readings: Readings) {
  proved require are_possible(sign, readings)
  claim @readings(sign) == readings
  claim every other: Sign {
    other == sign or @readings(other) == (old self).readings(other)
  }

  @by_sign[Int(sign)] = readings
}

pub fn Inscription.surviving(self) -> List<Sign> { Sign.all.filter(sign => not @is_lost(sign)) }

// Returns the same inscription with one more sign lost.
pub fn Inscription.without(self, sign: Sign) -> Inscription {
  claim result.is_lost(sign)
  claim every other: Sign { other == sign or result.readings(other) == @readings(other) }

  var rest = self
  rest.read_as(sign, [])
  rest
}

// The rule that the claims about searching are stated in: a day fits if each sign is either lost,
// or has that day's value among its readings.
pub spec fn could_be(inscription: Inscription, day: Day) -> Bool {
  every sign: Sign { agrees(inscription, sign, day) }
}

pub spec fn agrees(inscription: Inscription, sign: Sign, day: Day) -> Bool {
  inscription.readings(sign).size == 0 or inscription.readings(sign).has(sign.on(day))
}

pub fn Inscription.sign_fits(self, sign: Sign, day: Day) -> Bool {
  claim result == agrees(self, sign, day)

  @is_lost(sign) or @readings(sign).has(sign.on(day))
}

pub fn Inscription.fits(self, day: Day) -> Bool {
  claim result == could_be(self, day)

  Sign.all.all(sign => @sign_fits(sign, day))
}
