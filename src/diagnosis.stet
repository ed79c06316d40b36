// Works out what to tell the student when no day fits.
import ./calendar { Day, Sign, Value }
import ./conflicts {
  fits_apart_from, is_conflict, is_part_of, nothing_fits, share_no_sign, the_rest_fit,
}
import ./inscription { Inscription, could_be }
import ./search { Span }
import ./spans { Preset }

pub data Conflict { signs: Inscription, can_never_meet: Bool }

// Some day would fit if this sign alone were read as any one of these values.
pub data Correction { sign: Sign, values: List<Value> }

pub data Diagnosis {
  conflicts: List<Conflict>,
  corrections: List<Correction>,
  // A day outside the span that fits, in case the span is the mistake.
  elsewhere: Day?,
}

// Returns none if some day of the span fits.
pub fn diagnose(date: Inscription, span: Span) -> Diagnosis? {
  claim (result is not none) == nothing_fits(date, span)
  claim if result is some(found) {
    found.conflicts.size > 0 and every conflict in found.conflicts {
      is_part_of(conflict.signs, date) and is_conflict(conflict.signs, span)
    }
  }

  claim if result is some(found) {
    blamed = found.conflicts.map(conflict => conflict.signs)
    share_no_sign(blamed) and the_rest_fit(blamed, date, span)
  }

  claim if result is some(found) {
    every conflict in found.conflicts {
      conflict.can_never_meet == every day: Day { not could_be(conflict.signs, day) }
    }
  }

  claim if result is some(found) {
    every sign: Sign {
      every value: Value {
        is_offered(found.corrections, sign, value) == would_fit(date, span, sign, value)
      }
    }
  }

  claim if result?.elsewhere is some(day) {
    could_be(date, day) and is_in_either_era(day) and not span.first <= day <= span.last
  }

  claim if result is some(found) and found.elsewhere is none {
    nothing_fits(date, Preset.both_eras.span())
  }

  claim terminates

  found = conflicts.find(date, span)
  if found.is_empty() { return none }

  described =
    found.map(signs => Conflict { signs, can_never_meet: conflicts.can_never_meet(signs) })
  Diagnosis {
    conflicts: described,
    corrections: corrections(date, span),
    elsewhere: fit_in_either_era(date),
  }
}

// Whether some day of the span has this value for this sign, and fits all the other signs.
spec fn would_fit(date: Inscription, span: Span, sign: Sign, value: Value) -> Bool {
  any day in span.first..=span.last { fits_apart_from(date, sign, day) and sign.on(day) == value }
}

spec fn is_offered(offers: [Correction], sign: Sign, value: Value) -> Bool {
  any offer in offers { offer.sign == sign and offer.values.has(value) }
}

fn corrections(date: Inscription, span: Span) -> List<Correction> {
  claim every sign: Sign {
    every value: Value {
      is_offered(result, sign, value) == would_fit(date, span, sign, value)
    }
  }

  var offers = List<Correction>()
  for at, sign in Sign.all {
    invariant every tried: Sign {
      every value: Value {
        is_offered(offers, tried, value)
          == (Int(tried) < at and would_fit(date, span, tried, value))
      }
    }

    values = values_that_fit(date, span, sign)
    if not values.is_empty() { offers.push(Correction { sign, values }) }
  }

  offers
}

fn values_that_fit(date: Inscription, span: Span, sign: Sign) -> List<Value> {
  claim every value: Value { result.has(value) == would_fit(date, span, sign, value) }

  if not conflicts.has_fit(date.without(sign), span) { return [] }

  var values = List<Value>()
  for tried in sign.lowest..sign.highest + 1 {
    invariant every value: Value {
      values.has(value) == (value < tried and would_fit(date, span, sign, value))
    }

    if fits_if_read_as(date, span, sign, tried) { values.push(tried) }
  }

  values
}

fn fits_if_read_as(date: Inscription, span: Span, sign: Sign, value: Value) -> Bool {
  proved require sign.lowest <= value <= sign.highest
  claim result == would_fit(date, span, sign, value)

  var mended = copy date
  mended.read_as(sign, [value])
  conflicts.has_fit(mended, span)
}

spec fn is_in_either_era(day: Day) -> Bool {
  Preset.both_eras.first <= day <= Preset.both_eras.last
}

// Looks through the widest preset, beginning with the days since creation.
fn fit_in_either_era(date: Inscription) -> Day? {
  claim if result is some(day) { could_be(date, day) and is_in_either_era(day) }
  claim (result is none) == nothing_fits(date, Preset.both_eras.span())

  if conflicts.can_never_meet(date) { return none }
  widest = Preset.both_eras
  search.first_fit(date, 0, widest.last + 1) else search.first_fit(date, widest.first, 0)
}
