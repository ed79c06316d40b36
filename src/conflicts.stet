// Finds which signs conflict when a text has no restoration.
import ./calendar { Day, Sign }
import ./lone_date { can_never_meet, has_fit }
import ./passage { Passage, TextSign, bears_out, is_laid_out, nothing_fits, same_shape }
import ./restorations { Restorer }
import ./spans { Span }
import ./worn_date { agrees, could_be }

part proofs/conflicts

pub spec fn fits_apart_from(text: Passage, spared: TextSign, span: Span, days: [Day]) -> Bool {
  is_laid_out(days, text, span)
    and every sign: TextSign { sign == spared or bears_out(days, text, sign) }
}

// Whether `part` is `whole` with some of its signs left out.
pub spec fn is_part_of(part: Passage, whole: Passage) -> Bool {
  same_shape(part, whole) and every sign: TextSign {
    part.is_lost(sign) or part.readings(sign) == whole.readings(sign)
  }
}

spec fn is_needed(signs: Passage, sign: TextSign, span: Span) -> Bool {
  opaque

  any days: List<Day> { fits_apart_from(signs, sign, span, days) }
}

// No restoration has all these signs, but if any one is left out, some restoration has the rest.
pub spec fn is_conflict(signs: Passage, span: Span) -> Bool {
  nothing_fits(signs, span)
    and every sign: TextSign { signs.is_lost(sign) or is_needed(signs, sign, span) }
}

// Whether no sign is in two of these conflicts.
pub spec fn share_no_sign(found: [Passage]) -> Bool {
  every later in 0..found.size {
    every earlier in 0..later {
      every sign: TextSign { found[earlier].is_lost(sign) or found[later].is_lost(sign) }
    }
  }
}

spec fn is_blamed(found: [Passage], sign: TextSign) -> Bool {
  any conflict in found { not conflict.is_lost(sign) }
}

// Whether some restoration has all the signs that are in none of these conflicts.
pub spec fn the_rest_fit(found: [Passage], text: Passage, span: Span) -> Bool {
  any days: List<Day> {
    is_laid_out(days, text, span)
      and every sign: TextSign { is_blamed(found, sign) or bears_out(days, text, sign) }
  }
}

spec fn signs_left(text: Passage, signs: [TextSign]) -> Int {
  signs.count(sign => not text.is_lost(sign))
}

pub spec fn is_within_one_date(signs: Passage) -> Bool {
  any at in 0..signs.dates.size {
    every sign: TextSign {
      signs.is_lost(sign) or (sign is :of_date(date, _) and date == at)
    }
  }
}

spec fn differs_only_in(sign: TextSign, changed: Passage, text: Passage) -> Bool {
  same_shape(changed, text) and every other: TextSign {
    other == sign or changed.readings(other) == text.readings(other)
  }
}

// Returns conflicts that have no sign in common, until the signs that are left can be restored.
// Each is the text with all its other signs lost.
pub fn find(text: Passage, span: Span) -> List<Passage> {
  claim result.is_empty() == not nothing_fits(text, span)
  claim every conflict in result { is_part_of(conflict, text) and is_conflict(conflict, span) }
  claim share_no_sign(result)
  claim the_rest_fit(result, text, span)
  claim terminates

  spec signs = text.signs()
  var restorer = Restorer.new(span), found = List<Passage>(), rest = text
  while not restorer.can_restore(rest, 0) {
    invariant restorer.span == span and is_part_of(rest, text)
    invariant if found.is_empty() { rest == text } else { nothing_fits(text, span) }
    invariant every conflict in found { is_part_of(conflict, text) and is_conflict(conflict, span) }
    invariant share_no_sign(found)
    invariant every sign: TextSign {
      rest.is_lost(sign) == (text.is_lost(sign) or is_blamed(found, sign))
    }

    decreases signs_left(rest, signs)

    conflict = plainest_conflict(edit restorer, narrowed(rest, span))
    prove is_part_of(conflict, rest)

    // Each conflict takes at least one sign with it, so the loop ends.
    spec before = rest
    rest = rest.without(conflict.surviving())
    proof a_conflict_takes_a_sign(conflict, span, before, rest, signs)
    found.push(conflict)
  }

  proof what_is_left_fits(found, rest, text, span)
  found
}

// A date that fits no day even alone is at fault whatever its neighbors say, so they're left out.
fn narrowed(text: Passage, span: Span) -> Passage {
  proved require nothing_fits(text, span)
  claim is_part_of(result, text) and nothing_fits(result, span)

  at = text.dates.find_where(date => not has_fit(date, span)) else return text
  alone = text.without(text.signs().filter(sign => not (sign is :of_date(date, _) and date == at)))
  prove every sign: Sign {
    alone.dates[at].readings(sign) == text.dates[at].readings(sign)
  } by {
    prove alone.readings(:of_date(at, sign)) == text.readings(:of_date(at, sign))
  }

  prove every day: Day {
    could_be(alone.dates[at], day) == could_be(text.dates[at], day)
  }

  alone
}

// Which conflict is left depends on the order in which signs are dropped. Dropping the Long Count
// first uncovers signs that can never meet. Dropping it last uncovers one that's outside the span.
fn plainest_conflict(edit restorer: Restorer, text: Passage) -> Passage {
  proved require nothing_fits(text, restorer.span)
  claim is_part_of(result, text) and is_conflict(result, restorer.span)
  claim restorer.span == old restorer.span

  from_front = drop_bystanders(edit restorer, text, text.signs())
  if from_front.dates.any(can_never_meet) { return from_front }

  from_back = drop_bystanders(edit restorer, text, text.signs().reversed())
  if from_front.surviving().size < from_back.surviving().size { from_front } else { from_back }
}

fn drop_bystanders(edit restorer: Restorer, text: Passage, order: [TextSign]) -> Passage {
  proved require nothing_fits(text, restorer.span)
  proved require every sign: TextSign { text.is_lost(sign) or order.has(sign) }
  claim is_part_of(result, text) and is_conflict(result, restorer.span)
  claim restorer.span == old restorer.span

  spec span = restorer.span
  var kept = text
  for at, sign in order {
    invariant restorer.span == span and is_part_of(kept, text) and nothing_fits(kept, span)
    invariant every tried in order[..at] { kept.is_lost(tried) or is_needed(kept, tried, span) }

    if not kept.is_lost(sign) {
      fewer = kept.without([sign])
      proof changing_one_sign(kept, fewer, sign, span)
      proof needed_signs_stay_needed(fewer, kept, span)
      if not restorer.can_restore(fewer, sign.date()) { kept = fewer }
    }
  }

  kept
}
