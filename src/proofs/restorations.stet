// Why following a text from both ends finds just the days of its restorations.
part of restorations

// A restoration can be cut at any date into a path from each end, and two such paths join into one.
proof fn a_restoration_is_two_paths(
  text: Passage,
  span: Span,
  at: Size,
  ahead: [Step],
  behind: [Step],
  day: Day,
) {
  require go_forward(ahead, text, at), go_back(behind, text, at)
  claim can_have(text, span, at, day)
    == (could_be(text.dates[at], day)
      and reaches(ahead, ahead.size, span, day)
      and reaches(behind, behind.size, span, day))

  prove every days: List<Day> {
    if is_restoration(days, text, span) and days[at] == day {
      could_be(text.dates[at], day)
        and reaches(ahead, ahead.size, span, day)
        and reaches(behind, behind.size, span, day)
    }
  } by {
    walk.a_path_reaches_its_end(days[..at + 1], ahead, ahead.size, span)
    the_end_is_a_path_back(text, span, at, behind, days)
  }

  prove every start: List<Day> {
    if is_path(start, ahead, ahead.size, span)
        and start[at] == day
        and could_be(text.dates[at], day)
        and reaches(behind, behind.size, span, day) {
      can_have(text, span, at, day)
    }
  } by {
    prove every end: List<Day> {
      if is_path(end, behind, behind.size, span) and end[behind.size] == day {
        can_have(text, span, at, day)
      }
    } by {
      paths_join(text, span, at, ahead, behind, start, end)
    }
  }
}

proof fn the_end_is_a_path_back(text: Passage, span: Span, at: Size, behind: [Step], days: [Day]) {
  require go_back(behind, text, at), is_restoration(days, text, span)
  claim reaches(behind, behind.size, span, days[at])

  spec last = days.size - 1
  spec end = days[at..].reversed()
  prove every taken in 0..end.size { end[taken] == days[last - taken] }
  prove every taken in 0..behind.size { behind[taken].goes(end[taken], end[taken + 1]) } by {
    prove leads(text.distances[last - taken - 1], days[last - taken - 1], days[last - taken])
    prove could_be(text.dates[last - taken], days[last - taken])
  }

  walk.a_path_reaches_its_end(end, behind, behind.size, span)
}

proof fn paths_join(
  text: Passage,
  span: Span,
  at: Size,
  ahead: [Step],
  behind: [Step],
  start: [Day],
  end: [Day],
) {
  require go_forward(ahead, text, at), go_back(behind, text, at)
  require is_path(start, ahead, ahead.size, span), is_path(end, behind, behind.size, span)
  require start[at] == end[behind.size], could_be(text.dates[at], start[at])
  claim can_have(text, span, at, start[at])

  spec last = text.dates.size - 1
  spec days = start[..at] + end.reversed()
  prove every date in at..days.size { days[date] == end[last - date] }
  prove every date in 0..days.size {
    span.first <= days[date] <= span.last and could_be(text.dates[date], days[date])
  }

  // The path from the last date, turned around, carries on from the other.
  passage.a_restoration_gives_each_date_a_day(days, text, span, at)
}
