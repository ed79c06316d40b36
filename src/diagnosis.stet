// Works out what to tell the student when a text has no restoration.
import ./calendar { Day, Value }
import ./conflicts { is_conflict, is_part_of, is_within_one_date, share_no_sign, the_rest_fit }
import ./corrections { Correction, is_offered, would_fit }
import ./day_set { DaySet }
import ./inscription { could_be }
import ./passage { Passage, TextSign, can_have, is_restoration, nothing_fits }
import ./puuc { PuucOffer, fits_as_usual }
import ./restorations { Restorer }
import ./search { Span }
import ./spans { Preset }

pub data Conflict { signs: Passage, can_never_meet: Bool }

// The nearest day outside the span that the date at this position has, in case the span is the
// mistake.
pub data Elsewhere { date: Size, day: Day }

pub data Diagnosis {
  conflicts: List<Conflict>,
  puuc: PuucOffer?,
  corrections: List<Correction>,
  elsewhere: Elsewhere?,
}

// Returns none if the text has a restoration in the span.
pub fn diagnose(text: Passage, span: Span) -> Diagnosis? {
  claim (result is not none) == nothing_fits(text, span)
  claim if result is some(found) {
    found.conflicts.size > 0 and every conflict in found.conflicts {
      is_part_of(conflict.signs, text) and is_conflict(conflict.signs, span)
    }
  }

  claim if result is some(found) {
    blamed = found.conflicts.map(conflict => conflict.signs)
    share_no_sign(blamed) and the_rest_fit(blamed, text, span)
  }

  claim if result is some(found) {
    every conflict in found.conflicts {
      conflict.can_never_meet == any date in conflict.signs.dates {
        every day: Day { not could_be(date, day) }
      }
    }
  }

  claim if result is some(found) {
    every conflict in found.conflicts {
      if conflict.can_never_meet { is_within_one_date(conflict.signs) }
    }
  }

  claim if result is some(found) {
    every sign: TextSign {
      every value: Value {
        is_offered(found.corrections, sign, value) == would_fit(text, span, sign, value)
      }
    }
  }

  claim if result is some(found) { (found.puuc is not none) == fits_as_usual(text, span) }
  claim if result?.puuc is some(offer) { puuc.is_due(offer, text, span) }

  claim if result?.elsewhere is some(named) {
    can_have(text, Preset.both_eras.span(), named.date, named.day)
      and not span.first <= named.day <= span.last
  }

  claim if result?.elsewhere is some(named) { is_nearest(named, text, span) }
  claim if result is some(found) and found.elsewhere is none {
    nothing_fits(text, Preset.both_eras.span())
  }

  claim terminates

  found = conflicts.find(text, span)
  if found.is_empty() { return none }

  prove every signs in found {
    if any date in signs.dates {
      every day: Day { not could_be(date, day) }
    } {
      is_within_one_date(signs)
    }
  } by {
    conflicts.signs_that_never_meet_stand_alone(signs, span)
  }

  described = found.map(signs => Conflict {
    signs,
    can_never_meet: signs.dates.any(conflicts.can_never_meet),
  })

  Diagnosis {
    conflicts: described,
    puuc: puuc.find_offer(text, span),
    corrections: corrections.find(text, span),
    elsewhere: fit_in_either_era(text, span),
  }
}

// How far the span would have to grow to take in this day.
spec fn days_from(span: Span, day: Day) -> Int { max(max(span.first - day, day - span.last), 0) }

// Whether `other` is outside the span, and is either nearer to it than `day`, or as near and
// earlier.
spec fn is_nearer(other: Day, day: Day, span: Span) -> Bool {
  (near, far) = (days_from(span, other), days_from(span, day))
  near > 0 and (near < far or (near == far and other < day))
}

spec fn is_nearest(named: Elsewhere, text: Passage, span: Span) -> Bool {
  every other: Day {
    if can_have(text, Preset.both_eras.span(), named.date, other) {
      not is_nearer(other, named.day, span)
    }
  }
}

spec fn stays_inside(text: Passage, wide: Span, date: Int, span: Span) -> Bool {
  every day: Day {
    if can_have(text, wide, date, day) { span.first <= day <= span.last }
  }
}

// A restoration in a wider span must have a day outside a span that has none.
proof fn some_date_is_outside(text: Passage, span: Span, wide: Span) {
  require nothing_fits(text, span),
    every date in 0..text.dates.size { stays_inside(text, wide, date, span) }
  claim nothing_fits(text, wide)

  prove every days: List<Day> {
    if is_restoration(days, text, wide) { is_restoration(days, text, span) }
  }
}

// Looks through the widest preset.
fn fit_in_either_era(text: Passage, span: Span) -> Elsewhere? {
  proved require nothing_fits(text, span)
  claim if result is some(named) {
    can_have(text, Preset.both_eras.span(), named.date, named.day)
      and not span.first <= named.day <= span.last
      and is_nearest(named, text, span)
  }

  claim (result is none) == nothing_fits(text, Preset.both_eras.span())

  if text.dates.any(conflicts.can_never_meet) { return none }
  spec wide = Preset.both_eras.span()

  // A date that has no day in the span shows best why the span is too narrow.
  var restorer = Restorer.new(Preset.both_eras.span()), named: Elsewhere? = none
  for date in 0..text.dates.size {
    invariant if named is some(first) {
      can_have(text, wide, first.date, first.day)
        and not span.first <= first.day <= span.last
        and is_nearest(first, text, span)
    } else {
      every earlier in 0..date { stays_inside(text, wide, earlier, span) }
    }

    days = restorer.days_of(text, date)
    if nearest_outside(days, span) is some(day) {
      if days.first_in(span.first, span.last + 1) is none { return Elsewhere { date, day } }
      if named is none { named = Elsewhere { date, day } }
    }
  }

  proof if named is none { some_date_is_outside(text, span, wide) }
  named
}

fn nearest_outside(days: DaySet, span: Span) -> Day? {
  claim if result is some(found) {
    days.has(found)
      and not span.first <= found <= span.last
      and every day: Day { not (days.has(day) and is_nearer(day, found, span)) }
  } else {
    every day: Day {
      if days.has(day) { span.first <= day <= span.last }
    }
  }

  earlier = days.last_before(span.first)
  later = days.first_in(span.last + 1, days.span.last + 1) else return earlier
  if earlier is some(day) and span.first - day <= later - span.last { day } else { later }
}
