// Works out what to tell the student when a text has no restoration.
import ./calendar { Day, Value }
import ./conflicts { fits_apart_from, is_conflict, is_part_of, share_no_sign, the_rest_fit }
import ./day_set { DaySet }
import ./inscription { Inscription, could_be }
import ./passage { Passage, TextSign, can_have, could_read, nothing_fits }
import ./restorations { Restorer }
import ./search { Span }
import ./spans { Preset }

pub data Conflict { signs: Passage, can_never_meet: Bool }

// There would be a restoration if this sign alone were read as any one of these values.
pub data Correction { sign: TextSign, values: List<Value> }

// A day outside the span that the date at this position has, in case the span is the mistake.
pub data Elsewhere { date: Size, day: Day }

pub data Diagnosis {
  conflicts: List<Conflict>,
  corrections: List<Correction>,
  elsewhere: Elsewhere?,
}

// Returns none if the text has a restoration in the span.
pub fn diagnose(text: Passage, span: Span) -> Diagnosis? {
  claim (result is not none) == nothing_fits(text, span)
  claim if result is some(found) {
    found.conflicts.size > 0 and every conflict in found.conflicts {
      is_part_of(conflict.signs, text) and is_conflict(conflict.signs, span)
    }
  }

  claim if result is some(found) {
    blamed = found.conflicts.map(conflict => conflict.signs)
    share_no_sign(blamed) and the_rest_fit(blamed, text, span)
  }

  claim if result is some(found) {
    every conflict in found.conflicts {
      conflict.can_never_meet == any date in conflict.signs.dates {
        every day: Day { not could_be(date, day) }
      }
    }
  }

  claim if result is some(found) {
    every sign: TextSign {
      every value: Value {
        is_offered(found.corrections, sign, value) == would_fit(text, span, sign, value)
      }
    }
  }

  claim if result?.elsewhere is some(named) {
    can_have(text, Preset.both_eras.span(), named.date, named.day)
      and not span.first <= named.day <= span.last
  }

  claim if result is some(found) and found.elsewhere is none {
    nothing_fits(text, Preset.both_eras.span())
  }

  claim terminates

  found = conflicts.find(text, span)
  if found.is_empty() { return none }

  described = found.map(signs => Conflict {
    signs,
    can_never_meet: signs.dates.any(conflicts.can_never_meet),
  })

  Diagnosis {
    conflicts: described,
    corrections: corrections(text, span),
    elsewhere: fit_in_either_era(text, span),
  }
}

// Whether some restoration has this value for this sign, and fits all the other signs.
spec fn would_fit(text: Passage, span: Span, sign: TextSign, value: Value) -> Bool {
  text.has(sign) and any days: List<Day> {
    fits_apart_from(text, sign, span, days) and could_read(days, sign, [value])
  }
}

spec fn is_offered(offers: [Correction], sign: TextSign, value: Value) -> Bool {
  any offer in offers { offer.sign == sign and offer.values.has(value) }
}

fn corrections(text: Passage, span: Span) -> List<Correction> {
  claim every sign: TextSign {
    every value: Value {
      is_offered(result, sign, value) == would_fit(text, span, sign, value)
    }
  }

  var restorer = Restorer.new(span), offers = List<Correction>()
  for sign in text.signs() {
    values = values_that_fit(edit restorer, text, sign)
    if not values.is_empty() { offers.push(Correction { sign, values }) }
  }

  offers
}

fn values_that_fit(edit restorer: Restorer, text: Passage, sign: TextSign) -> List<Value> {
  proved require text.has(sign)
  claim every value: Value {
    result.has(value) == would_fit(text, restorer.span, sign, value)
  }

  claim restorer.span == old restorer.span

  if not restorer.can_restore(text.without([sign]), sign.date()) { return [] }

  var values = List<Value>()
  for tried in sign.lowest()..sign.highest() + 1 {
    invariant every value: Value {
      values.has(value) == (value < tried and would_fit(text, restorer.span, sign, value))
    }

    if fits_if_read_as(edit restorer, text, sign, tried) { values.push(tried) }
  }

  values
}

fn fits_if_read_as(edit restorer: Restorer, text: Passage, sign: TextSign, value: Value) -> Bool {
  proved require text.has(sign), sign.lowest() <= value <= sign.highest()
  claim result == would_fit(text, restorer.span, sign, value)
  claim restorer.span == old restorer.span

  var mended = copy text
  mended.read_as(sign, [value])
  restorer.can_restore(mended, sign.date())
}

// Looks through the widest preset, beginning with the days since creation.
fn fit_in_either_era(text: Passage, span: Span) -> Elsewhere? {
  proved require nothing_fits(text, span)
  claim if result is some(named) {
    can_have(text, Preset.both_eras.span(), named.date, named.day)
      and not span.first <= named.day <= span.last
  }

  claim (result is none) == nothing_fits(text, Preset.both_eras.span())

  if text.dates.any(conflicts.can_never_meet) { return none }
  if text.dates.size == 1 {
    return Elsewhere { date: 0, day: try lone_fit(text.dates[0]) }
  }

  // A date that has no day in the span shows best why the span is too narrow.
  var restorer = Restorer.new(Preset.both_eras.span()), named: Elsewhere? = none
  for date in 0..text.dates.size {
    days = restorer.days_of(text, date)
    outside = first_outside(days, span, 0) else first_outside(days, span, days.span.first)
    if outside is some(day) {
      if days.first_in(span.first, span.last + 1) is none { return Elsewhere { date, day } }
      if named is none { named = Elsewhere { date, day } }
    }
  }

  named
}

fn lone_fit(date: Inscription) -> Day? {
  widest = Preset.both_eras
  search.first_fit(date, 0, widest.last + 1) else search.first_fit(date, widest.first, 0)
}

fn first_outside(days: DaySet, span: Span, start: Day) -> Day? {
  days.first_in(start, span.first) else days.first_in(max(start, span.last + 1), days.span.last + 1)
}
