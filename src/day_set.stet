// Sets of days, for following Distance Numbers from millions of days at once. A set has a row of 20
// bits for each winal, so one operation on a row deals with 20 days.
import ./calendar { Day, Sign, Value, winal_days }
import ./distance as distances { Distance, Place, allows, back, forward, leads, spells, worth }
import ./spans { Span }
import ./worn_date { WornDate, Readings, agrees, could_be }

part proofs/day_set

const full_row: u32 = 0xF_FFFF

// The signs that stay the same for a whole tun.
const slow_signs: [Sign; 3] = [:baktun, :katun, :tun]

// The other signs come back after one tun, one Tzolk'in or four Haabs, which are this many winals.
table Cycle | winals: Int {
  tun       | 18
  tzolkin   | 13
  haab      | 73
}

// Some of the days of a span. That can start or end partway through a winal, and the bits beyond
// its ends mean nothing.
pub type DaySet { pub readonly span: Span, rows: List<u32> }
  claim @rows.size == @span.last.floor_div(winal_days) - first_winal(@span) + 1

pub spec fn DaySet.has(self, day: Day) -> Bool {
  @span.first <= day <= @span.last and holds(@rows, day - first_winal(@span) * winal_days)
}

// Whether the bit for a day is set, counting days from the start of the first row.
spec fn holds(rows: [u32], position: Int) -> Bool {
  opaque

  0 <= position < rows.size * winal_days
    and has_kin(rows[position.floor_div(winal_days)], position.floor_mod(winal_days))
}

spec fn has_kin(row: u32, kin: Int) -> Bool {
  opaque

  0 <= kin < winal_days and has_bit32(row, kin)
}

inline fn either(one: u32, other: u32) -> u32 {
  claim every kin in 0..20 {
    has_kin(result, kin) == (has_kin(one, kin) or has_kin(other, kin))
  }

  one | other
}

inline fn both(one: u32, other: u32) -> u32 {
  claim every kin in 0..20 {
    has_kin(result, kin) == (has_kin(one, kin) and has_kin(other, kin))
  }

  one & other
}

fn first_winal(span: Span) -> Int { span.first.floor_div(winal_days) }

fn winal_count(span: Span) -> Size { span.last.floor_div(winal_days) - first_winal(span) + 1 }

// Returns the set of every day in the span.
pub fn DaySet.new(span: Span) -> DaySet {
  claim result.span == span
  claim every day: Day { result.has(day) == (span.first <= day <= span.last) }

  DaySet { span, rows: List.filled(winal_count(span), full_row) }
}

// Returns the set's earliest day from `start` up to but not including `end`.
pub fn DaySet.first_in(self, start: Day, end: Day) -> Day? {
  claim if result is some(found) { start <= found < end and @has(found) }
  claim every day in start..(result else end) { not @has(day) }

  var day = max(start, @span.first)
  while day < end and day <= @span.last {
    invariant day >= start and day >= @span.first and every past in start..day { not @has(past) }

    kin = day.floor_mod(winal_days)
    gap = days_to_skip(@rows[day.floor_div(winal_days) - first_winal(@span)], kin)
    if gap == 0 { return day }
    day += gap
  }

  none
}

fn days_to_skip(row: u32, kin: Value) -> Int {
  claim 0 <= result <= winal_days - kin and (result == 0) == has_kin(row, kin)
  claim every skipped in 0..20 {
    if kin <= skipped < kin + result { not has_kin(row, skipped) }
  }

  rest = (row & full_row) >> kin
  if rest == 0 { winal_days - kin } else if (rest & 1) == 1 { 0 } else { 1 }
}

// Returns the set's latest day before `end`.
pub fn DaySet.last_before(self, end: Day) -> Day? {
  claim if result is some(found) { found < end and @has(found) }
  claim every day: Day {
    if day < end and @has(day) { result is some(found) and day <= found }
  }

  var stop = min(end, @span.last + 1)
  while stop > @span.first {
    day = stop - 1
    row = @rows[day.floor_div(winal_days) - first_winal(@span)]
    kin = day.floor_mod(winal_days)
    if days_to_skip(row, kin) == 0 { return day }

    // An empty row is skipped at once.
    stop = if days_to_skip(row, 0) == winal_days { day - kin } else { day }
  }

  none
}

pub fn DaySet.is_empty(self) -> Bool {
  claim result == every day: Day { not @has(day) }

  @first_in(@span.first, @span.last + 1) is none
}

pub fn DaySet.keep_shared(edit self, other: DaySet) {
  require other.span == @span
  claim @span == old @span
  claim every day: Day { @has(day) == ((old self).has(day) and other.has(day)) }

  for at, edit row in @rows { row = both(row, other.rows[at]) }
}

pub fn DaySet.keep_fitting(edit self, date: WornDate) {
  claim @span == old @span
  claim every day: Day { @has(day) == ((old self).has(day) and could_be(date, day)) }

  @keep_tuns(date)
  @keep_cycle(date, :tun)
  @keep_cycle(date, :tzolkin)
  @keep_cycle(date, :haab)
}

spec fn fits_tun(date: WornDate, day: Day) -> Bool {
  opaque

  agrees(date, :baktun, day) and agrees(date, :katun, day) and agrees(date, :tun, day)
}

fn DaySet.keep_tuns(edit self, date: WornDate) {
  claim @span == old @span
  claim every day: Day { @has(day) == ((old self).has(day) and fits_tun(date, day)) }

  first = first_winal(@span)
  var fits = false
  for at in 0..@rows.size {
    invariant every day: Day {
      if at > 0 and day.floor_div(360) == (first + at - 1).floor_div(18) {
        fits == fits_tun(date, day)
      }
    }

    invariant every day: Day {
      row = day.floor_div(winal_days) - first
      if 0 <= row < at {
        @rows[row] == if fits_tun(date, day) { (old @rows)[row] } else { 0 }
      }
    }

    if at == 0 or (first + at).floor_mod(Cycle.tun.winals) == 0 {
      start = (first + at) * winal_days
      fits = slow_signs.all(sign => date.sign_fits(sign, start))
      prove every day: Day {
        if day.floor_div(360) == (first + at).floor_div(18) { fits == fits_tun(date, day) }
      } by {
        a_tun_fits_as_a_whole(date, start, day)
      }
    }

    if not fits { @rows[at] = 0 }
  }
}

fn Cycle.fits(self, date: WornDate, day: Day) -> Bool {
  claim result == fits_cycle(date, self, day)

  match self {
    :tun => date.sign_fits(:winal, day)
    :tzolkin => [Sign.kin, Sign.day_number, Sign.day_name].all(sign => date.sign_fits(sign, day))
    :haab => date.sign_fits(:month_day, day) and date.sign_fits(:month, day)
  }
}

spec fn fits_cycle(date: WornDate, cycle: Cycle, day: Day) -> Bool {
  opaque

  match cycle {
    :tun => agrees(date, :winal, day)
    :tzolkin =>
      agrees(date, :kin, day) and agrees(date, :day_number, day) and agrees(date, :day_name, day)
    :haab => agrees(date, :month_day, day) and agrees(date, :month, day)
  }
}

// Returns how many winals of the cycle have passed.
fn Cycle.phase(self, winal: Int) -> Int {
  claim 0 <= result < @winals

  winal.floor_mod(@winals)
}

inline fn DaySet.keep_cycle(edit self, date: WornDate, cycle: Cycle) {
  claim @span == old @span
  claim every day: Day {
    @has(day) == ((old self).has(day) and fits_cycle(date, cycle, day))
  }

  pattern = fitting_rows(date, cycle)
  first = first_winal(@span)
  for at, edit row in @rows { row = both(row, pattern[cycle.phase(first + at)]) }
}

// Returns the days that fit a cycle's signs, in one turn of it.
fn fitting_rows(date: WornDate, cycle: Cycle) -> List<u32> {
  claim result.size == cycle.winals
  claim every day: Day {
    has_kin(result[cycle.phase(day.floor_div(20))], day.floor_mod(20))
      == fits_cycle(date, cycle, day)
  } by {
    cycles_repeat(date, cycle, day, cycle.phase(day.floor_div(20)) * 20 + day.floor_mod(20))
  }

  List.filled_by(cycle.winals, winal => fitting_row(date, cycle, winal))
}

fn fitting_row(date: WornDate, cycle: Cycle, winal: Int) -> u32 {
  require 0 <= winal < cycle.winals
  claim every kin in 0..20 {
    has_kin(result, kin) == fits_cycle(date, cycle, winal * 20 + kin)
  }

  var row: u32 = 0
  for kin in 0..winal_days {
    invariant every other in 0..20 {
      has_kin(row, other) == (other < kin and fits_cycle(date, cycle, winal * 20 + other))
    }

    if cycle.fits(date, winal * winal_days + kin) { row = with_kin(row, kin) }
  }

  row
}

fn with_kin(row: u32, kin: Value) -> u32 {
  claim every other in 0..20 {
    has_kin(result, other) == (other == kin or has_kin(row, other))
  }

  row | (u32(1) <<% kin)
}

// Returns the days of the span that the Distance Number can lead to from one of these.
pub fn DaySet.moved(self, distance: Distance) -> DaySet {
  claim result.span == @span
  claim every to: Day {
    result.has(to)
      == (@span.first <= to <= @span.last
        and any from: Day { @has(from) and leads(distance, from, to) })
  }

  // A diagnosis follows many texts that lead nowhere.
  if @is_empty() { return self }

  source = @trimmed_rows()
  var rows = List.filled(source.size, u32(0))
  proof empty_and_full_rows()
  if distance.may_go(forward) {
    add_shifted(edit rows, moved_one_way(source, distance.places, forward), 0)
  }

  if distance.may_go(back) {
    add_shifted(edit rows, moved_one_way(source, distance.places, back), 0)
  }

  spec start = first_winal(@span) * winal_days
  prove every to in @span.first..=@span.last {
    holds(rows, to - start) == any from: Day { @has(from) and leads(distance, from, to) }
  } by {
    reached_one_way_or_the_other(self, source, distance, to)
  }

  DaySet { span: @span, rows }
}

spec fn is_trimmed(rows: [u32], days: DaySet) -> Bool {
  start = first_winal(days.span) * winal_days
  rows.size == days.rows.size and every position in 0..rows.size * winal_days {
    holds(rows, position)
      == (days.span.first <= start + position <= days.span.last and holds(days.rows, position))
  }
}

// Returns the rows without the bits beyond the span's ends, which mustn't be moved into it.
fn DaySet.trimmed_rows(self) -> List<u32> {
  claim is_trimmed(result, self)

  proof empty_and_full_rows()
  var rows = copy @rows
  last = rows.size - 1
  rows[0] = both(rows[0], shifted(full_row, @span.first.floor_mod(winal_days), 0))
  rows[last] = both(rows[last], shifted(full_row, 0, 19 - @span.last.floor_mod(winal_days)))
  rows
}

spec fn signed(way: Value, days: Int) -> Int {
  if way == forward { days } else { -days }
}

// Whether the lowest `count` places can lead this way to a position, from one that's in `source`.
spec fn is_reached(source: [u32], places: [Readings], count: Int, way: Value, to: Int) -> Bool {
  any from in 0..source.size * winal_days {
    holds(source, from) and spells(places, count, signed(way, to - from))
  }
}

// Whether a reading of one place that's below `limit` can do so.
spec fn is_one_place_on(
  source: [u32],
  place: Place,
  readings: [Value],
  limit: Int,
  way: Value,
  to: Int,
) -> Bool {
  any value: Value {
    value < limit
      and allows(readings, value)
      and holds(source, to - signed(way, worth(place, value)))
  }
}

// Going a place at a time takes at most 98 shifts, where the readings can give millions of
// distances. All go the same way, so no day that leaves the rows could have come back into them.
fn moved_one_way(source: [u32], places: [Readings], way: Value) -> List<u32> {
  require places.size <= Place.all.size
  claim result.size == source.size
  claim every to in 0..source.size * winal_days {
    holds(result, to) == is_reached(source, places, places.size, way, to)
  }

  var rows = copy source
  for at, readings in places {
    invariant every to in 0..source.size * winal_days {
      holds(rows, to) == is_reached(source, places, at, way, to)
    }

    place = Place.all[at]
    spec before = rows
    rows = moved_by_place(rows, place, readings, way)
    prove every to in 0..source.size * winal_days {
      holds(rows, to) == is_reached(source, places, at + 1, way, to)
    } by {
      reached_by_one_more_place(source, before, places, place, way, to)
    }
  }

  rows
}

fn moved_by_place(source: [u32], place: Place, readings: [Value], way: Value) -> List<u32> {
  claim result.size == source.size
  claim every to in 0..source.size * winal_days {
    holds(result, to) == is_one_place_on(source, place, readings, place.sign.highest + 1, way, to)
  }

  var rows = List.filled(source.size, u32(0))
  for value in 0..place.sign.highest + 1 {
    if readings.is_empty() or readings.has(value) {
      days = value * place.days
      add_shifted(edit rows, source, if way == forward { days } else { -days })
    }
  }

  rows
}

// Adds each day of `source` to `rows`, this many days later.
fn add_shifted(edit rows: [u32], source: [u32], days: Int) {
  require source.size == rows.size
  claim every position in 0..rows.size * winal_days {
    holds(rows, position) == (holds(old rows, position) or holds(source, position - days))
  }

  (winals, kins) = (days.floor_div(winal_days), days.floor_mod(winal_days))
  add_rows(edit rows, source, winals, kins, 0)

  // The last days of each row carry into the next winal.
  if kins > 0 {
    add_rows(edit rows, source, winals + 1, 0, winal_days - kins)
  }
}

// Adds each row of `source` to the one that's `winals` later, with its bits shifted up or down.
simd fn add_rows(edit rows: [u32], source: [u32], winals: Int, up: Int, down: Int) {
  require source.size == rows.size, 0 <= up < 20, 0 <= down < 20
  claim every at in 0..rows.size {
    rows[at]
      == if 0 <= at - winals < rows.size {
        either((old rows)[at], shifted(source[at - winals], up, down))
      } else {
        (old rows)[at]
      }
  }

  for at in max(winals, 0)..min(rows.size + winals, rows.size) {
    rows[at] = either(rows[at], shifted(source[at - winals], up, down))
  }
}

inline fn shifted(row: u32, up: Int, down: Int) -> u32 {
  require 0 <= up < 20, 0 <= down < 20
  claim every kin in 0..20 {
    has_kin(result, kin) == (kin + down < 20 and has_kin(row, kin + down - up))
  }

  ((row <<% up) & full_row) >> down
}
