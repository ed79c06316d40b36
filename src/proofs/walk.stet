// How the paths along a text grow, a step at a time.
part of walk

pub proof fn a_path_reaches_its_end(days: List<Day>, steps: [Step], count: Int, span: Span) {
  require is_path(days, steps, count, span), count < max_dates
  claim reaches(steps, count, span, days[count])
}

proof fn a_path_starts_anywhere(steps: [Step], span: Span, day: Day) {
  claim reaches(steps, 0, span, day) == (span.first <= day <= span.last)

  if span.first <= day <= span.last { a_path_reaches_its_end([day], steps, 0, span) }
}

proof fn a_path_grows_by_a_step(steps: [Step], count: Size, span: Span, to: Day) {
  require count < steps.size < max_dates
  claim reaches(steps, count + 1, span, to)
    == (span.first <= to <= span.last and any from: Day {
      reaches(steps, count, span, from) and steps[count].goes(from, to)
    })

  prove every days: List<Day> {
    if is_path(days, steps, count + 1, span) {
      reaches(steps, count, span, days[count]) and steps[count].goes(days[count], days[count + 1])
    }
  } by {
    a_path_reaches_its_end(days[..count + 1], steps, count, span)
  }

  prove every days: List<Day> {
    if is_path(days, steps, count, span)
        and steps[count].goes(days[count], to)
        and span.first <= to <= span.last {
      reaches(steps, count + 1, span, to)
    }
  } by {
    a_path_reaches_its_end(days + [to], steps, count + 1, span)
  }
}
