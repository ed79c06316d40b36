// What losing or changing signs does to the restorations of a text.
part of conflicts

proof fn a_conflict_has_a_sign(signs: Passage, span: Span) {
  require nothing_fits(signs, span)
  claim any sign: TextSign { signs.has(sign) and not signs.is_lost(sign) }

  passage.restorations_bear_out_every_sign(signs, span)
  passage.a_lost_text_is_laid_out(signs, span)
}

proof fn a_conflict_takes_a_sign(
  conflict: Passage,
  span: Span,
  before: Passage,
  after: Passage,
  signs: [TextSign],
) {
  require nothing_fits(conflict, span), is_part_of(conflict, before)
  require every sign: TextSign { before.is_lost(sign) or signs.has(sign) }
  require every sign: TextSign {
    after.is_lost(sign) == (before.is_lost(sign) or not conflict.is_lost(sign))
  }

  claim 0 <= signs_left(after, signs) < signs_left(before, signs)

  a_conflict_has_a_sign(conflict, span)
}

// If one date's signs never meet, any other sign would be a bystander.
pub proof fn signs_that_never_meet_stand_alone(signs: Passage, span: Span) {
  require is_conflict(signs, span)
  claim every at in 0..signs.dates.size {
    if every day: Day { not could_be(signs.dates[at], day) } { is_within_one_date(signs) }
  } by {
    prove every spared: TextSign {
      if is_needed(signs, spared, span) { spared is :of_date(date, _) and date == at }
    } by {
      prove every days: List<Day> {
        if fits_apart_from(signs, spared, span, days) { spared is :of_date(date, _) and date == at }
      } by {
        prove every sign: Sign {
          spared == :of_date(at, sign) or agrees(signs.dates[at], sign, days[at])
        } by {
          prove spared == :of_date(at, sign) or bears_out(days, signs, :of_date(at, sign))
        }
      }
    }
  }
}

proof fn what_is_left_fits(found: [Passage], rest: Passage, text: Passage, span: Span) {
  require is_part_of(rest, text), not nothing_fits(rest, span)
  require every sign: TextSign {
    rest.is_lost(sign) == (text.is_lost(sign) or is_blamed(found, sign))
  }

  claim the_rest_fit(found, text, span)
}

pub proof fn changing_one_sign(text: Passage, changed: Passage, sign: TextSign, span: Span) {
  require differs_only_in(sign, changed, text)
  claim nothing_fits(changed, span) == every days: List<Day> {
    not (fits_apart_from(text, sign, span, days) and bears_out(days, changed, sign))
  }

  passage.restorations_bear_out_every_sign(changed, span)
}

proof fn needed_signs_stay_needed(part: Passage, whole: Passage, span: Span) {
  require is_part_of(part, whole)
  claim every sign: TextSign {
    if is_needed(whole, sign, span) { is_needed(part, sign, span) }
  }
}
