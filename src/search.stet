// Finds the days of a span that fit an inscription.
import ./calendar { Day, Sign }
import ./inscription { Inscription, could_be }

// Both of its ends are included.
pub data Span { first: Day, last: Day } where first <= last

// The signs that stay the same for longest come first, since a misfit there skips the most days.
const slowest_first: [Sign; 9] = [
  :baktun,
  :katun,
  :tun,
  :month,
  :winal,
  :day_name,
  :day_number,
  :month_day,
  :kin,
]

// Returns the earliest day that fits, from `start` up to but not including `end`.
pub fn first_fit(inscription: Inscription, start: Day, end: Day) -> Day? {
  claim if result is some(found) { start <= found < end and could_be(inscription, found) }
  claim every day in start..(result else end) { not could_be(inscription, day) }

  var day = start
  while day < end {
    // A skip passes only days on which the same sign is wrong in the same way.
    invariant day >= start and every past in start..day { not could_be(inscription, past) }

    misfit = slowest_first.first_where(sign => not inscription.sign_fits(sign, day)) else return day
    day = misfit.next_move(day)
  }

  none
}

// How many days fit, from `start` up to but not including `end`, if each is tried in turn.
pub spec fn fit_count(inscription: Inscription, start: Day, end: Day) -> Int {
  claim 0 <= result <= max(end - start, 0)
  decreases max(end - start, 0)

  if end <= start { return 0 }
  fit_count(inscription, start, end - 1) + if could_be(inscription, end - 1) { 1 } else { 0 }
}

proof fn counts_add_up(inscription: Inscription, start: Day, middle: Day, end: Day) {
  require start <= middle <= end
  claim fit_count(inscription, start, end)
    == fit_count(inscription, start, middle) + fit_count(inscription, middle, end)
  decreases end - middle

  if middle < end { counts_add_up(inscription, start, middle, end - 1) }
}

proof fn misfits_add_nothing(inscription: Inscription, start: Day, middle: Day, end: Day) {
  require start <= middle <= end, every day in middle..end { not could_be(inscription, day) }
  claim fit_count(inscription, start, end) == fit_count(inscription, start, middle)
  decreases end - middle

  if middle < end { misfits_add_nothing(inscription, start, middle, end - 1) }
}

fn count_fits(inscription: Inscription, start: Day, end: Day) -> Int {
  require start <= end
  claim result == fit_count(inscription, start, end)

  var count = 0, day = start
  loop {
    invariant start <= day <= end and count == fit_count(inscription, start, day)
    decreases end - day

    next = first_fit(inscription, day, end)
    proof misfits_add_nothing(inscription, start, day, next else end)
    found = next else return count
    count += 1
    day = found + 1
  }
}

// A badly worn date fits millions of days, so they aren't stored. The list keeps a running count at
// the start of each block of this many days, and finds a match again by searching its block.
const block_days = 360

// The days of a span that fit an inscription, in order.
pub type Matches {
  pub readonly inscription: Inscription,
  pub readonly span: Span,
  pub readonly size: Size,
  before_block: List<Size>,
}
  claim @span.last < Int.max_value()
  claim @size == fit_count(@inscription, @span.first, @span.last + 1)
  claim @before_block.size == (@span.last - @span.first) / block_days + 1
  claim every block, before in @before_block {
    before == fit_count(@inscription, @span.first, @span.first + block * block_days)
  }

pub fn Matches.new(take inscription: Inscription, span: Span) -> Matches {
  claim result.inscription == inscription and result.span == span
  claim terminates

  end = span.last + 1
  var before_block = List<Size>(), size: Size = 0
  for block in 0..(span.last - span.first) / block_days + 1 {
    invariant size == fit_count(inscription, span.first, min(span.first + block * block_days, end))

    start = span.first + block * block_days
    stop = min(start + block_days, end)
    before_block.push(size)
    size += count_fits(inscription, start, stop)
  }

  Matches { inscription, span, size, before_block }
}

// Returns the match that has `position` others before it.
pub fn Matches.at(self, position: Size) -> Day {
  require position < @size

  // No day is listed that's outside the span or doesn't fit.
  claim @span.first <= result <= @span.last and could_be(@inscription, result)
  claim fit_count(@inscription, @span.first, result) == position
  claim terminates

  block = @before_block.partition_point(before => before <= position) - 1
  var day = @span.first + block * block_days, passed = @before_block[block]
  loop {
    invariant passed == fit_count(@inscription, @span.first, day) and passed <= position
    decreases position - passed

    next = first_fit(@inscription, day, @span.last + 1)
    proof misfits_add_nothing(@inscription, @span.first, day, next else @span.last + 1)

    // The count says that a match is still to come, so the panic can't be reached.
    prove next is not none
    found = next else panic("the matches were miscounted")
    if passed == position { return found }
    passed += 1
    day = found + 1
  }
}

// Every day of the span that fits has its place in the list.
pub proof fn no_fitting_day_is_left_out(matches: Matches, day: Day) {
  require matches.span.first <= day <= matches.span.last, could_be(matches.inscription, day)
  claim fit_count(matches.inscription, matches.span.first, day) < matches.size
  claim matches.at(fit_count(matches.inscription, matches.span.first, day)) == day

  // The whole count is that of the days up to this one, plus that of the days after it.
  spec first = matches.span.first
  counts_add_up(matches.inscription, first, day + 1, matches.span.last + 1)
}

// The list is in order, so no day is in it twice.
pub proof fn matches_are_in_order(matches: Matches, earlier: Size, later: Size) {
  require earlier < later < matches.size
  claim matches.at(earlier) < matches.at(later)
}
