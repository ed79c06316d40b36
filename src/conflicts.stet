// Finds which signs conflict when no day fits.
import ./calendar { Day, Sign, round_days }
import ./inscription { Inscription, agrees, could_be }
import ./search { Span }

pub spec fn nothing_fits(date: Inscription, span: Span) -> Bool {
  every day in span.first..=span.last { not could_be(date, day) }
}

pub spec fn fits_apart_from(date: Inscription, spared: Sign, day: Day) -> Bool {
  every sign: Sign { sign == spared or agrees(date, sign, day) }
}

// Whether `part` is `whole` with some of its signs left out.
pub spec fn is_part_of(part: Inscription, whole: Inscription) -> Bool {
  every sign: Sign {
    part.is_lost(sign) or part.readings(sign) == whole.readings(sign)
  }
}

spec fn is_needed(signs: Inscription, sign: Sign, span: Span) -> Bool {
  any day in span.first..=span.last { fits_apart_from(signs, sign, day) }
}

// No day of the span has all these signs, but if any one is left out, some day has the rest.
pub spec fn is_conflict(signs: Inscription, span: Span) -> Bool {
  nothing_fits(signs, span)
    and every sign: Sign { signs.is_lost(sign) or is_needed(signs, sign, span) }
}

// Whether no sign is in two of these conflicts.
pub spec fn share_no_sign(found: [Inscription]) -> Bool {
  every later in 0..found.size {
    every earlier in 0..later {
      every sign: Sign { found[earlier].is_lost(sign) or found[later].is_lost(sign) }
    }
  }
}

spec fn is_blamed(found: [Inscription], sign: Sign) -> Bool {
  any conflict in found { not conflict.is_lost(sign) }
}

// Whether some day of the span fits all the signs that are in none of these conflicts.
pub spec fn the_rest_fit(found: [Inscription], date: Inscription, span: Span) -> Bool {
  any day in span.first..=span.last {
    every sign: Sign { is_blamed(found, sign) or agrees(date, sign, day) }
  }
}

spec fn signs_left(date: Inscription) -> Int {
  Sign.all.sum(sign => if date.is_lost(sign) { 0 } else { 1 })
}

proof fn fewer_are_left(before: Inscription, after: Inscription) {
  require every sign: Sign { after.is_lost(sign) or not before.is_lost(sign) }
  require any sign: Sign { after.is_lost(sign) and not before.is_lost(sign) }
  claim 0 <= signs_left(after) < signs_left(before)
}

pub fn has_fit(date: Inscription, span: Span) -> Bool {
  claim result == not nothing_fits(date, span)

  // A diagnosis asks this many times, and signs that never meet would be sought to the very end.
  if span.last - span.first > round_days and can_never_meet(date) { return false }
  search.first_fit(date, span.first, span.last + 1) is not none
}

// Returns conflicts that have no sign in common, until the signs that are left fit some day.
pub fn find(date: Inscription, span: Span) -> List<Inscription> {
  claim result.is_empty() == not nothing_fits(date, span)
  claim every conflict in result { is_part_of(conflict, date) and is_conflict(conflict, span) }
  claim share_no_sign(result)
  claim the_rest_fit(result, date, span)
  claim terminates

  var found = List<Inscription>(), rest = date
  while not has_fit(rest, span) {
    invariant is_part_of(rest, date)
    invariant if found.is_empty() { rest == date } else { nothing_fits(date, span) }
    invariant every sign: Sign {
      rest.is_lost(sign) == (date.is_lost(sign) or is_blamed(found, sign))
    }

    decreases signs_left(rest)

    conflict = plainest_conflict(rest, span)

    // Each conflict takes at least one sign with it, so the loop ends.
    spec before = rest
    rest.lose_signs_of(conflict)
    prove not could_be(conflict, span.first)
    proof fewer_are_left(before, rest)
    found.push(conflict)
  }

  found
}

// Which conflict is left depends on the order in which signs are dropped. Dropping the Long Count
// first uncovers signs that can never meet. Dropping it last uncovers one that's outside the span.
fn plainest_conflict(date: Inscription, span: Span) -> Inscription {
  proved require nothing_fits(date, span)
  claim is_part_of(result, date) and is_conflict(result, span)

  from_front = drop_bystanders(date, span, Sign.all)
  if can_never_meet(from_front) { return from_front }

  from_back = drop_bystanders(date, span, Sign.all.reversed())
  if from_front.surviving().size < from_back.surviving().size { from_front } else { from_back }
}

fn drop_bystanders(date: Inscription, span: Span, order: [Sign]) -> Inscription {
  proved require nothing_fits(date, span), every sign: Sign { order.has(sign) }
  claim is_part_of(result, date) and is_conflict(result, span)

  var kept = date
  for at, sign in order {
    invariant every tried in order[..at] { kept.is_lost(tried) or is_needed(kept, tried, span) }

    if not kept.is_lost(sign) {
      fewer = kept.without(sign)
      if not has_fit(fewer, span) { kept = fewer }
    }
  }

  kept
}

// Returns whether no span could reconcile these signs, as with Ajaw and the month day 9.
pub fn can_never_meet(signs: Inscription) -> Bool {
  claim result == every day: Day { not could_be(signs, day) }

  round = signs.without(:baktun).without(:katun).without(:tun).without(:winal)
  prove every day: Day {
    if could_be(signs, day) { could_be(round, day.floor_mod(round_days)) }
  } by {
    one_round_is_like_another(round, day)
  }

  in_round = search.first_fit(round, 0, round_days) else return true

  // The four places that were dropped can't be what keeps the signs apart.
  prove could_be(signs, day_with_upper_places(signs, in_round))
  false
}

// A day that has the first reading of each place above the k'in, and is otherwise like `in_round`.
spec fn day_with_upper_places(signs: Inscription, in_round: Day) -> Day {
  require 0 <= in_round < round_days
  claim every sign: Sign {
    if sign is :baktun | :katun | :tun | :winal {
      agrees(signs, sign, result)
    } else {
      sign.on(result) == sign.on(in_round)
    }
  }

  baktun = signs.readings(:baktun).first() else 0
  katun = signs.readings(:katun).first() else 0
  tun = signs.readings(:tun).first() else 0
  winal = signs.readings(:winal).first() else 0
  day_of(baktun, katun, tun, winal, in_round)
}

// A Long Count comes back after 144,000 winals, and a Calendar Round after 949. Those numbers share
// no factor, so the two meet in every way: 662 returns of the Long Count move the round on by one
// winal. The 949 that are added keep the day after creation, where bak'tuns count in twenties.
spec fn day_of(baktun: Int, katun: Int, tun: Int, winal: Int, in_round: Day) -> Day {
  opaque

  require 0 <= baktun <= 19, 0 <= katun <= 19, 0 <= tun <= 19, 0 <= winal <= 17
  require 0 <= in_round < round_days
  claim Sign.baktun.on(result) == baktun and Sign.katun.on(result) == katun
  claim Sign.tun.on(result) == tun and Sign.winal.on(result) == winal
  claim result.floor_mod(round_days) == in_round

  winals = baktun * 7200 + katun * 360 + tun * 18 + winal
  returns_needed = (in_round / 20 - winals).floor_mod(949) * 662 + 949
  (returns_needed * 144_000 + winals) * 20 + in_round % 20
}

// The k'in repeats with the Calendar Round too, since it turns with the day name.
proof fn one_round_is_like_another(date: Inscription, day: Day) {
  require date.is_lost(:baktun), date.is_lost(:katun), date.is_lost(:tun), date.is_lost(:winal)
  claim could_be(date, day) == could_be(date, day.floor_mod(round_days))

  prove day.floor_mod(365) == day.floor_mod(round_days).floor_mod(365)
}
