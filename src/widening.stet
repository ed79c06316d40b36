// Finds the day to name in an offer to widen the span, since that may be why nothing fits.
import ./calendar { Day }
import ./day_set { DaySet }
import ./lone_date
import ./passage { Passage, can_have, is_restoration, nothing_fits }
import ./restorations { Restorer }
import ./spans { Preset, Span }

// The nearest day outside the span that the date at this position has.
pub data WideningOffer { date: Size, day: Day }

// The text fits the widest preset with this day, and of the date's days there that are outside the
// span, none is nearer to it.
pub spec fn is_due(offer: WideningOffer, text: Passage, span: Span) -> Bool {
  can_have(text, Preset.both_eras.span(), offer.date, offer.day)
    and not span.first <= offer.day <= span.last
    and is_nearest(offer, text, span)
}

spec fn is_nearest(offer: WideningOffer, text: Passage, span: Span) -> Bool {
  every other: Day {
    if can_have(text, Preset.both_eras.span(), offer.date, other) {
      not is_nearer(other, offer.day, span)
    }
  }
}

// Whether `other` is outside the span, and is either nearer to it than `day`, or as near and
// earlier.
spec fn is_nearer(other: Day, day: Day, span: Span) -> Bool {
  (near, far) = (days_from(span, other), days_from(span, day))
  near > 0 and (near < far or (near == far and other < day))
}

// How far the span would have to grow to take in this day.
spec fn days_from(span: Span, day: Day) -> Int { max(max(span.first - day, day - span.last), 0) }

// Looks through the widest preset.
pub fn find_offer(text: Passage, span: Span) -> WideningOffer? {
  proved require nothing_fits(text, span)
  claim if result is some(offer) { is_due(offer, text, span) }
  claim (result is none) == nothing_fits(text, Preset.both_eras.span())

  if text.dates.any(lone_date.can_never_meet) { return none }
  spec wide = Preset.both_eras.span()

  // A date that has no day in the span shows best why the span is too narrow.
  var restorer = Restorer.new(Preset.both_eras.span()), offer: WideningOffer? = none
  for date in 0..text.dates.size {
    invariant if offer is some(first) {
      is_due(first, text, span)
    } else {
      every earlier in 0..date { stays_inside(text, wide, earlier, span) }
    }

    days = restorer.days_of(text, date)
    if nearest_outside(days, span) is some(day) {
      if days.first_in(span.first, span.last + 1) is none { return WideningOffer { date, day } }
      if offer is none { offer = WideningOffer { date, day } }
    }
  }

  proof if offer is none { some_date_is_outside(text, span, wide) }
  offer
}

fn nearest_outside(days: DaySet, span: Span) -> Day? {
  claim if result is some(found) {
    days.has(found)
      and not span.first <= found <= span.last
      and every day: Day { not (days.has(day) and is_nearer(day, found, span)) }
  } else {
    every day: Day {
      if days.has(day) { span.first <= day <= span.last }
    }
  }

  earlier = days.last_before(span.first)
  later = days.first_in(span.last + 1, days.span.last + 1) else return earlier
  if earlier is some(day) and span.first - day <= later - span.last { day } else { later }
}

spec fn stays_inside(text: Passage, wide: Span, date: Int, span: Span) -> Bool {
  every day: Day {
    if can_have(text, wide, date, day) { span.first <= day <= span.last }
  }
}

// A restoration in a wider span must have a day outside a span that has none.
proof fn some_date_is_outside(text: Passage, span: Span, wide: Span) {
  require nothing_fits(text, span),
    every date in 0..text.dates.size { stays_inside(text, wide, date, span) }
  claim nothing_fits(text, wide)

  prove every days: List<Day> {
    if is_restoration(days, text, wide) { is_restoration(days, text, span) }
  }
}
