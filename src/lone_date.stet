// Whether any day fits a date that's taken alone, either in one span or in any.
import ./calendar { Day, Sign, round_days }
import ./search
import ./spans { Span }
import ./worn_date { WornDate, agrees, could_be }

pub fn has_fit(date: WornDate, span: Span) -> Bool {
  claim result == any day in span.first..=span.last { could_be(date, day) }

  // A diagnosis asks this many times, and signs that never meet would be sought to the very end.
  if span.last - span.first > round_days and can_never_meet(date) { return false }
  search.first_fit(date, span.first, span.last + 1) is not none
}

// Returns whether no span could reconcile these signs, as with Ajaw and the month day 9.
pub fn can_never_meet(signs: WornDate) -> Bool {
  claim result == every day: Day { not could_be(signs, day) }

  round = signs.without(:baktun).without(:katun).without(:tun).without(:winal)
  prove every day: Day {
    if could_be(signs, day) { could_be(round, day.floor_mod(round_days)) }
  } by {
    one_round_is_like_another(round, day)
  }

  in_round = search.first_fit(round, 0, round_days) else return true

  // The four places that were dropped can't be what keeps the signs apart.
  prove could_be(signs, day_with_upper_places(signs, in_round))
  false
}

// A day that has the first reading of each place above the k'in, and is otherwise like `in_round`.
spec fn day_with_upper_places(signs: WornDate, in_round: Day) -> Day {
  require 0 <= in_round < round_days
  claim every sign: Sign {
    if sign is :baktun | :katun | :tun | :winal {
      agrees(signs, sign, result)
    } else {
      sign.on(result) == sign.on(in_round)
    }
  }

  baktun = signs.readings(:baktun).first() else 0
  katun = signs.readings(:katun).first() else 0
  tun = signs.readings(:tun).first() else 0
  winal = signs.readings(:winal).first() else 0
  day_of(baktun, katun, tun, winal, in_round)
}

// A Long Count comes back after 144,000 winals, and a Calendar Round after 949. Those numbers share
// no factor, so the two meet in every way: 662 returns of the Long Count move the round on by one
// winal. The 949 that are added keep the day after creation, where bak'tuns count in twenties.
spec fn day_of(baktun: Int, katun: Int, tun: Int, winal: Int, in_round: Day) -> Day {
  opaque

  require 0 <= baktun <= 19, 0 <= katun <= 19, 0 <= tun <= 19, 0 <= winal <= 17
  require 0 <= in_round < round_days
  claim Sign.baktun.on(result) == baktun and Sign.katun.on(result) == katun
  claim Sign.tun.on(result) == tun and Sign.winal.on(result) == winal
  claim result.floor_mod(round_days) == in_round

  winals = baktun * 7200 + katun * 360 + tun * 18 + winal
  returns_needed = (in_round / 20 - winals).floor_mod(949) * 662 + 949
  (returns_needed * 144_000 + winals) * 20 + in_round % 20
}

// The k'in repeats with the Calendar Round too, since it turns with the day name.
proof fn one_round_is_like_another(date: WornDate, day: Day) {
  require date.is_lost(:baktun), date.is_lost(:katun), date.is_lost(:tun), date.is_lost(:winal)
  claim could_be(date, day) == could_be(date, day.floor_mod(round_days))

  prove day.floor_mod(365) == day.floor_mod(round_days).floor_mod(365)
}
