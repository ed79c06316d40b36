// Finds the days of a span that fit a date.
import ./calendar { Day, Sign }
import ./day_set { DaySet }
import ./spans { Span }
import ./worn_date { WornDate, could_be }

// The signs that stay the same for longest come first, since a misfit there skips the most days.
const slowest_first: [Sign; 9] = [
  :baktun,
  :katun,
  :tun,
  :month,
  :winal,
  :day_name,
  :day_number,
  :month_day,
  :kin,
]

// Returns the earliest day that fits, from `start` up to but not including `end`.
pub fn first_fit(date: WornDate, start: Day, end: Day) -> Day? {
  claim if result is some(found) { start <= found < end and could_be(date, found) }
  claim every day in start..(result else end) { not could_be(date, day) }

  var day = start
  while day < end {
    // A skip passes only days on which the same sign is wrong in the same way.
    invariant day >= start and every past in start..day { not could_be(date, past) }

    misfit = slowest_first.first_where(sign => not date.sign_fits(sign, day)) else return day
    day = misfit.next_move(day)
  }

  none
}

// Where a date's matches come from. A lone date needs no set of days, however long the span is.
pub type Source = alone(WornDate) | linked(DaySet)

pub spec fn is_match(source: Source, day: Day) -> Bool {
  match source {
    :alone(date) => could_be(date, day)
    :linked(days) => days.has(day)
  }
}

fn first_match(source: Source, start: Day, end: Day) -> Day? {
  claim if result is some(found) { start <= found < end and is_match(source, found) }
  claim every day in start..(result else end) { not is_match(source, day) }

  match source {
    :alone(date) => first_fit(date, start, end)
    :linked(days) => days.first_in(start, end)
  }
}

// How many days fit, from `start` up to but not including `end`, if each is tried in turn.
pub spec fn fit_count(source: Source, start: Day, end: Day) -> Int {
  claim 0 <= result <= max(end - start, 0)
  decreases max(end - start, 0)

  if end <= start { return 0 }
  fit_count(source, start, end - 1) + if is_match(source, end - 1) { 1 } else { 0 }
}

proof fn counts_add_up(source: Source, start: Day, middle: Day, end: Day) {
  require start <= middle <= end
  claim fit_count(source, start, end)
    == fit_count(source, start, middle) + fit_count(source, middle, end)
  decreases end - middle

  if middle < end { counts_add_up(source, start, middle, end - 1) }
}

proof fn misfits_add_nothing(source: Source, start: Day, middle: Day, end: Day) {
  require start <= middle <= end, every day in middle..end { not is_match(source, day) }
  claim fit_count(source, start, end) == fit_count(source, start, middle)
  decreases end - middle

  if middle < end { misfits_add_nothing(source, start, middle, end - 1) }
}

fn count_fits(source: Source, start: Day, end: Day) -> Int {
  require start <= end
  claim result == fit_count(source, start, end)

  var count = 0, day = start
  loop {
    invariant start <= day <= end and count == fit_count(source, start, day)
    decreases end - day

    next = first_match(source, day, end)
    proof misfits_add_nothing(source, start, day, next else end)
    found = next else return count
    count += 1
    day = found + 1
  }
}

// A badly worn date fits millions of days, so they aren't stored. The list keeps a running count at
// the start of each block of this many days, and finds a match again by searching its block.
const block_days = 360

// The days of a span that fit a date, in order.
pub type Matches {
  pub readonly source: Source,
  pub readonly span: Span,
  pub readonly size: Size,
  before_block: List<Size>,
}
  claim @span.last < Int.max_value()
  claim @size == fit_count(@source, @span.first, @span.last + 1)
  claim @before_block.size == (@span.last - @span.first) / block_days + 1
  claim every block, before in @before_block {
    before == fit_count(@source, @span.first, @span.first + block * block_days)
  }

pub fn Matches.new(take source: Source, span: Span) -> Matches {
  claim result.source == source and result.span == span
  claim terminates

  end = span.last + 1
  var before_block = List<Size>(), size: Size = 0
  for block in 0..(span.last - span.first) / block_days + 1 {
    invariant size == fit_count(source, span.first, min(span.first + block * block_days, end))

    start = span.first + block * block_days
    stop = min(start + block_days, end)
    before_block.push(size)
    size += count_fits(source, start, stop)
  }

  Matches { source, span, size, before_block }
}

// Returns the match that has `position` others before it.
pub fn Matches.at(self, position: Size) -> Day {
  require position < @size

  // No day is listed that's outside the span or doesn't fit.
  claim @span.first <= result <= @span.last and is_match(@source, result)
  claim fit_count(@source, @span.first, result) == position
  claim terminates

  block = @before_block.partition_point(before => before <= position) - 1
  var day = @span.first + block * block_days, passed = @before_block[block]
  loop {
    invariant passed == fit_count(@source, @span.first, day) and passed <= position
    decreases position - passed

    next = first_match(@source, day, @span.last + 1)
    proof misfits_add_nothing(@source, @span.first, day, next else @span.last + 1)

    // The count says that a match is still to come, so the panic can't be reached.
    prove next is not none
    found = next else panic("the matches were miscounted")
    if passed == position { return found }
    passed += 1
    day = found + 1
  }
}

pub fn Matches.has(self, day: Day) -> Bool {
  claim result == (@span.first <= day <= @span.last and is_match(@source, day))

  @span.first <= day <= @span.last and first_match(@source, day, day + 1) is not none
}

pub fn Matches.only(self) -> Day? {
  if @size == 1 { @at(0) } else { none }
}

// Every day of the span that fits has its place in the list.
pub proof fn no_fitting_day_is_left_out(matches: Matches, day: Day) {
  require matches.span.first <= day <= matches.span.last, is_match(matches.source, day)
  claim fit_count(matches.source, matches.span.first, day) < matches.size
  claim matches.at(fit_count(matches.source, matches.span.first, day)) == day

  // The whole count is that of the days up to this one, plus that of the days after it.
  spec first = matches.span.first
  counts_add_up(matches.source, first, day + 1, matches.span.last + 1)
}

// The list is in order, so no day is in it twice.
pub proof fn matches_are_in_order(matches: Matches, earlier: Size, later: Size) {
  require earlier < later < matches.size
  claim matches.at(earlier) < matches.at(later)
}
