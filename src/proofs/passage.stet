// How the ways of speaking about restorations agree with each other.
part of passage

pub proof fn a_restoration_gives_each_date_a_day(
  days: List<Day>,
  text: Passage,
  span: Span,
  at: Size,
) {
  require is_restoration(days, text, span), at < days.size
  claim can_have(text, span, at, days[at]) and not nothing_fits(text, span)
}

pub proof fn each_date_has_a_day_or_none_has(text: Passage, span: Span, at: Size) {
  require at < text.dates.size
  claim nothing_fits(text, span) == every day: Day { not can_have(text, span, at, day) }
}

pub proof fn a_lone_date_has_the_days_that_fit(text: Passage, span: Span) {
  require text.dates.size == 1
  claim every day: Day {
    can_have(text, span, 0, day)
      == (span.first <= day <= span.last and could_be(text.dates[0], day))
  } by {
    if span.first <= day <= span.last and could_be(text.dates[0], day) {
      a_restoration_gives_each_date_a_day([day], text, span, 0)
    }
  }
}

pub proof fn restorations_bear_out_every_sign(text: Passage, span: Span) {
  claim nothing_fits(text, span) == every days: List<Day> { not bears_out_all(days, text, span) }

  prove every days: List<Day> {
    is_restoration(days, text, span) == bears_out_all(days, text, span)
  } by {
    if bears_out_all(days, text, span) { put_together(days, text, span) }
  }
}

proof fn put_together(days: [Day], text: Passage, span: Span) {
  require bears_out_all(days, text, span)
  claim is_restoration(days, text, span)

  prove every at in 0..days.size { could_be(text.dates[at], days[at]) } by {
    prove every sign: Sign { agrees(text.dates[at], sign, days[at]) } by {
      prove bears_out(days, text, :of_date(at, sign))
    }
  }

  prove every at in 0..text.distances.size {
    leads(text.distances[at], days[at], days[at + 1])
  } by {
    spec places = text.distances[at].places
    prove bears_out(days, text, :direction(at))
    prove every place: Place {
      Int(place) >= places.size or place_agrees(places[Int(place)], place, days[at], days[at + 1])
    } by {
      prove bears_out(days, text, :place(at, place))
    }
  }
}

// With every sign lost, all the dates can be the span's first day.
pub proof fn a_lost_text_is_laid_out(text: Passage, span: Span) {
  claim any days: List<Day> { is_laid_out(days, text, span) }

  prove is_laid_out(List.filled(text.dates.size, span.first), text, span)
}
