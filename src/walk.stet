// Follows a text from one of its ends, to find the days that this leaves open to the next date.
import ./calendar { Day }
import ./day_set { DaySet }
import ./distance { Distance, leads }
import ./passage { max_dates }
import ./spans { Span }
import ./worn_date { WornDate, could_be }

part proofs/walk

// A date, and the Distance Number that leads away from it.
pub data Step { date: WornDate, distance: Distance }

pub spec fn Step.goes(self, from: Day, to: Day) -> Bool {
  opaque

  could_be(@date, from) and leads(@distance, from, to)
}

// Whether these days are all in the span, and the first `count` steps go from each to the next.
pub spec fn is_path(days: [Day], steps: [Step], count: Int, span: Span) -> Bool {
  0 <= count <= steps.size
    and days.size == count + 1
    and (every day in days { span.first <= day <= span.last })
    and every at in 0..count { steps[at].goes(days[at], days[at + 1]) }
}

pub spec fn reaches(steps: [Step], count: Int, span: Span, day: Day) -> Bool {
  opaque

  any days: List<Day> { is_path(days, steps, count, span) and days[count] == day }
}

data Stop { step: Step, reached: DaySet }

// A diagnosis follows thousands of texts that differ in one sign, so a walk remembers where each
// step led, and starts again only from the first that has changed.
pub type Walk { pub readonly span: Span, stops: List<Stop> }
  claim every stop in @stops { stop.reached.span == @span }
  claim every at, stop in @stops { comes_after(stop, @stops.get(at - 1), @span) }

// Whether a day is still open after this stop, or before the first.
spec fn is_open(stop: Stop?, span: Span, day: Day) -> Bool {
  if stop is some(made) { made.reached.has(day) } else { span.first <= day <= span.last }
}

spec fn comes_after(stop: Stop, previous: Stop?, span: Span) -> Bool {
  opaque

  every to: Day {
    stop.reached.has(to)
      == (span.first <= to <= span.last
        and any from: Day { is_open(previous, span, from) and stop.step.goes(from, to) })
  }
}

pub fn Walk.new(span: Span) -> Walk {
  claim result.span == span

  Walk { span, stops: [] }
}

pub fn Walk.follow(edit self, steps: [Step]) -> DaySet {
  require steps.size < max_dates
  claim @span == old @span and result.span == @span
  claim every day: Day { result.has(day) == reaches(steps, steps.size, @span, day) }

  prove every day: Day {
    reaches(steps, 0, @span, day) == (@span.first <= day <= @span.last)
  } by {
    a_path_starts_anywhere(steps, @span, day)
  }

  for at, step in steps {
    invariant every day: Day {
      is_open(@stops.get(at - 1), @span, day) == reaches(steps, at, @span, day)
    }

    @make_stop(at, step)
    prove every day: Day {
      @stops[at].reached.has(day) == reaches(steps, at + 1, @span, day)
    } by {
      a_path_grows_by_a_step(steps, at, @span, day)
    }
  }

  @reached_after(steps.size)
}

fn Walk.make_stop(edit self, at: Size, step: Step) {
  require at <= @stops.size
  claim @span == old @span and at < @stops.size and @stops[at].step == step
  claim @stops.get(at - 1) == (old @stops).get(at - 1)

  if at < @stops.size and @stops[at].step == step { return }
  var days = @reached_after(at)
  days.keep_fitting(step.date)
  stop = Stop { step, reached: days.moved(step.distance) }
  prove comes_after(stop, @stops.get(at - 1), @span)
  @stops.truncate(at)
  @stops.push(stop)
}

fn Walk.reached_after(self, count: Size) -> DaySet {
  require count <= @stops.size
  claim result.span == @span
  claim every day: Day {
    result.has(day) == is_open(@stops.get(count - 1), @span, day)
  }

  if count == 0 { DaySet.new(@span) } else { @stops[count - 1].reached }
}
