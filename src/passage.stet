// A text: dates that are linked by Distance Numbers, and what it means to restore one. The type
// isn't called Text because Stet's strings are.
import ./calendar { Day, Sign, Value }
import ./distance { Distance, Place, back, direction_agrees, has_room, leads, place_agrees }
import ./spans { Span }
import ./worn_date { WornDate, Readings, agrees, could_be }

part proofs/passage

pub const max_dates = 6

pub type Passage {
  pub readonly dates: List<WornDate>,
  // Each leads from the date at its own position to the next.
  pub readonly distances: List<Distance>,
}
  claim 1 <= @dates.size <= max_dates and @distances.size == @dates.size - 1

pub fn Passage.new(take date: WornDate) -> Passage {
  claim result.dates == [date]

  Passage { dates: [date], distances: [] }
}

pub fn Passage.add(edit self, take distance: Distance, take date: WornDate) {
  require @dates.size < max_dates
  claim @dates == old @dates + [date] and @distances == old @distances + [distance]

  @distances.push(distance)
  @dates.push(date)
}

pub fn Passage.set_date(edit self, at: Size, take date: WornDate) {
  require at < @dates.size
  claim @dates == (old @dates).with_item_at(at, date) and @distances == old @distances

  @dates[at] = date
}

pub fn Passage.set_distance(edit self, at: Size, take distance: Distance) {
  require at < @distances.size
  claim @distances == (old @distances).with_item_at(at, distance) and @dates == old @dates

  @distances[at] = distance
}

pub fn Passage.remove_last(edit self) {
  require @dates.size > 1
  claim @dates == (old @dates)[..old @dates.size - 1]
  claim @distances == (old @distances)[..old @distances.size - 1]

  _ = @dates.pop()
  _ = @distances.pop()
}

// One sign of a text, with the position of the date or the Distance Number that it's in.
pub type TextSign = of_date(Size, Sign) | direction(Size) | place(Size, Place)

// Returns the position of the date that the sign is in, or that its Distance Number leads to.
pub fn TextSign.date(self) -> Int {
  match self {
    :of_date(at, _) => at
    :direction(at) | :place(at, _) => at + 1
  }
}

pub fn TextSign.lowest(self) -> Value {
  if self is :of_date(_, sign) { sign.lowest } else { 0 }
}

pub fn TextSign.highest(self) -> Value {
  match self {
    :of_date(_, sign) => sign.highest
    :direction(_) => back
    :place(_, place) => place.sign.highest
  }
}

// The places of a Distance Number that aren't written aren't signs.
pub spec fn Passage.has(self, sign: TextSign) -> Bool {
  match sign {
    :of_date(at, _) => at < @dates.size
    :direction(at) => at < @distances.size
    :place(at, place) => at < @distances.size and Int(place) < @distances[at].places.size
  }
}

// Returns the text's signs, in the order that they're written.
pub fn Passage.signs(self) -> List<TextSign> {
  claim every sign: TextSign { result.has(sign) == @has(sign) }

  var signs = List<TextSign>()
  for at in 0..@dates.size {
    invariant every sign: TextSign { signs.has(sign) == (@has(sign) and sign.date() < at) }

    if at > 0 { signs.append(distance_signs(@distances[at - 1], at - 1)) }
    signs.append(date_signs(at))
  }

  signs
}

fn date_signs(at: Size) -> List<TextSign> {
  claim every sign: TextSign {
    result.has(sign) == (sign is :of_date(date, _) and date == at)
  }

  Sign.all.map(sign => TextSign.of_date(at, sign))
}

fn distance_signs(distance: Distance, at: Size) -> List<TextSign> {
  claim every sign: TextSign {
    result.has(sign) == match sign {
      :of_date(_, _) => false
      :direction(own) => own == at
      :place(own, place) => own == at and Int(place) < distance.places.size
    }
  }

  var signs: List<TextSign> = [:direction(at)]
  signs.append(distance.written().map(place => TextSign.place(at, place)))
  signs
}

// A sign that the text doesn't have has no readings, like one that's lost.
pub fn Passage.readings(self, sign: TextSign) -> [Value] {
  match sign {
    :of_date(at, of_date) if at < @dates.size => @dates[at].readings(of_date)
    :direction(at) if at < @distances.size => @distances[at].direction
    :place(at, place) if at < @distances.size and Int(place) < @distances[at].places.size =>
      @distances[at].places[Int(place)]
    else => []
  }
}

pub fn Passage.is_lost(self, sign: TextSign) -> Bool { @readings(sign).is_empty() }

pub fn Passage.surviving(self) -> List<TextSign> {
  claim every sign: TextSign { result.has(sign) == not @is_lost(sign) }

  @signs().filter(sign => not @is_lost(sign))
}

pub fn Passage.read_as(edit self, sign: TextSign, take readings: Readings) {
  proved require @has(sign), every value in readings { sign.lowest() <= value <= sign.highest() }
  claim @readings(sign) == readings and same_shape(self, old self)
  claim every other: TextSign {
    other == sign or @readings(other) == (old self).readings(other)
  }

  match sign {
    :of_date(at, of_date) => @dates[at].read_as(of_date, readings)
    :direction(at) => @distances[at].read_direction_as(readings)
    :place(at, place) => @distances[at].read_as(place, readings)
  }
}

// Whether two texts have as many dates, and as many places in each Distance Number.
pub spec fn same_shape(one: Passage, other: Passage) -> Bool {
  one.dates.size == other.dates.size and every at, distance in one.distances {
    distance.places.size == other.distances[at].places.size
  }
}

// Returns the same text with these signs lost.
pub fn Passage.without(self, signs: [TextSign]) -> Passage {
  claim same_shape(result, self)
  claim every sign: TextSign {
    if signs.has(sign) { result.is_lost(sign) } else { result.readings(sign) == @readings(sign) }
  }

  var rest = copy self
  for sign in signs {
    if not rest.is_lost(sign) { rest.read_as(sign, []) }
  }

  rest
}

// The rule that the claims about a text are stated in: a restoration gives each date a day in the
// span that fits its signs, such that each Distance Number can lead from one day to the next.
pub spec fn is_restoration(days: [Day], text: Passage, span: Span) -> Bool {
  days.size == text.dates.size
    and (every at, date in text.dates {
      span.first <= days[at] <= span.last and could_be(date, days[at])
    })
    and every at, distance in text.distances { leads(distance, days[at], days[at + 1]) }
}

// Whether the date at this position has this day in some restoration.
pub spec fn can_have(text: Passage, span: Span, at: Int, day: Day) -> Bool {
  opaque

  any days: List<Day> { is_restoration(days, text, span) and days.get(at) == day }
}

pub spec fn nothing_fits(text: Passage, span: Span) -> Bool {
  opaque

  every days: List<Day> { not is_restoration(days, text, span) }
}

// The rest of this file takes that rule apart, so that a claim can spare some signs from it.

// What a restoration needs even if every sign is lost.
pub spec fn is_laid_out(days: [Day], text: Passage, span: Span) -> Bool {
  days.size == text.dates.size
    and (every day in days { span.first <= day <= span.last })
    and every at, distance in text.distances {
      has_room(distance.places.size, days[at], days[at + 1])
    }
}

// Whether the sign is lost, or these days give it one of its readings.
pub spec fn bears_out(days: [Day], text: Passage, sign: TextSign) -> Bool {
  could_read(days, sign, text.readings(sign))
}

pub spec fn could_read(days: [Day], sign: TextSign, readings: [Value]) -> Bool {
  opaque

  claim result or readings.size > 0

  if readings.size == 0 { return true }
  match sign {
    :of_date(at, of_date) => at < days.size and readings.has(of_date.on(days[at]))
    :direction(at) => at + 1 < days.size and direction_agrees(readings, days[at], days[at + 1])
    :place(at, place) =>
      at + 1 < days.size and place_agrees(readings, place, days[at], days[at + 1])
  }
}

pub spec fn bears_out_all(days: [Day], text: Passage, span: Span) -> Bool {
  is_laid_out(days, text, span) and every sign: TextSign { bears_out(days, text, sign) }
}
