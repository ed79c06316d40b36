// A text: dates that are linked by Distance Numbers, and what it means to restore one. The type
// isn't called Text because Stet's strings are.
import ./calendar { Day }
import ./distance { Distance, leads }
import ./inscription { Inscription, could_be }
import ./search { Span }

pub const max_dates = 6

pub type Passage {
  pub readonly dates: List<Inscription>,
  // Each leads from the date at its own position to the next.
  pub readonly distances: List<Distance>,
}
  claim 1 <= @dates.size <= max_dates and @distances.size == @dates.size - 1

pub fn Passage.new(take date: Inscription) -> Passage {
  claim result.dates == [date]

  Passage { dates: [date], distances: [] }
}

pub fn Passage.add(edit self, take distance: Distance, take date: Inscription) {
  require @dates.size < max_dates
  claim @dates == old @dates + [date] and @distances == old @distances + [distance]

  @distances.push(distance)
  @dates.push(date)
}

// The rule that the claims about a text are stated in: a restoration gives each date a day in the
// span that fits its signs, such that each Distance Number can lead from one day to the next.
pub spec fn is_restoration(days: [Day], text: Passage, span: Span) -> Bool {
  days.size == text.dates.size
    and (every at, date in text.dates {
      span.first <= days[at] <= span.last and could_be(date, days[at])
    })
    and every at, distance in text.distances { leads(distance, days[at], days[at + 1]) }
}

// Whether the date at this position has this day in some restoration.
pub spec fn can_have(text: Passage, span: Span, at: Int, day: Day) -> Bool {
  any days: List<Day> { is_restoration(days, text, span) and days.get(at) == day }
}
