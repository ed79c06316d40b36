// Gathers what to tell the student when a text has no restoration: the conflicts, and the ways out.
import ./calendar { Day, Value }
import ./conflicts { is_conflict, is_part_of, is_within_one_date, share_no_sign, the_rest_fit }
import ./corrections { Correction, is_offered, would_fit }
import ./lone_date
import ./passage { Passage, TextSign, nothing_fits }
import ./puuc { PuucOffer, fits_as_usual }
import ./spans { Preset, Span }
import ./widening { WideningOffer }
import ./worn_date { could_be }

pub data Conflict { signs: Passage, can_never_meet: Bool }

pub data Diagnosis {
  conflicts: List<Conflict>,
  puuc: PuucOffer?,
  corrections: List<Correction>,
  widening: WideningOffer?,
}

// Returns none if the text has a restoration in the span.
pub fn diagnose(text: Passage, span: Span) -> Diagnosis? {
  claim (result is not none) == nothing_fits(text, span)
  claim if result is some(found) {
    found.conflicts.size > 0 and every conflict in found.conflicts {
      is_part_of(conflict.signs, text) and is_conflict(conflict.signs, span)
    }
  }

  claim if result is some(found) {
    blamed = found.conflicts.map(conflict => conflict.signs)
    share_no_sign(blamed) and the_rest_fit(blamed, text, span)
  }

  claim if result is some(found) {
    every conflict in found.conflicts {
      conflict.can_never_meet == any date in conflict.signs.dates {
        every day: Day { not could_be(date, day) }
      }
    }
  }

  claim if result is some(found) {
    every conflict in found.conflicts {
      if conflict.can_never_meet { is_within_one_date(conflict.signs) }
    }
  }

  claim if result is some(found) {
    every sign: TextSign {
      every value: Value {
        is_offered(found.corrections, sign, value) == would_fit(text, span, sign, value)
      }
    }
  }

  claim if result is some(found) { (found.puuc is not none) == fits_as_usual(text, span) }
  claim if result?.puuc is some(offer) { puuc.is_due(offer, text, span) }

  claim if result?.widening is some(offer) { widening.is_due(offer, text, span) }
  claim if result is some(found) and found.widening is none {
    nothing_fits(text, Preset.both_eras.span())
  }

  claim terminates

  found = conflicts.find(text, span)
  if found.is_empty() { return none }

  prove every signs in found {
    if any date in signs.dates {
      every day: Day { not could_be(date, day) }
    } {
      is_within_one_date(signs)
    }
  } by {
    conflicts.signs_that_never_meet_stand_alone(signs, span)
  }

  described = found.map(signs => Conflict {
    signs,
    can_never_meet: signs.dates.any(lone_date.can_never_meet),
  })

  Diagnosis {
    conflicts: described,
    puuc: puuc.find_offer(text, span),
    corrections: corrections.find(text, span),
    widening: widening.find_offer(text, span),
  }
}
