// Sets of days, for following Distance Numbers from millions of days at once. A set has a row of 20
// bits for each winal, so one operation on a row deals with 20 days.
import ./calendar { Day, Sign, Value, winal_days }
import ./distance { Distance, Place, back, forward, leads }
import ./inscription { Inscription, could_be }
import ./search { Span }

const full_row: u32 = 0xF_FFFF

// The signs that stay the same for a whole tun.
const slow_signs: [Sign; 3] = [:baktun, :katun, :tun]

// The other signs come back after one tun, one Tzolk'in or four Haabs, which are this many winals.
const tun_winals = 18
const tzolkin_winals = 13
const haab_winals = 73

// Some of the days of a span. That can start or end partway through a winal, and the bits beyond
// its ends mean nothing.
pub type DaySet { pub readonly span: Span, rows: List<u32> }

pub spec fn DaySet.has(self, day: Day) -> Bool {
  @span.first <= day <= @span.last and holds(@rows, day - first_winal(@span) * winal_days)
}

// Whether the bit for a day is set, counting days from the start of the first row.
spec fn holds(rows: [u32], position: Int) -> Bool {
  0 <= position < rows.size * winal_days
    and has_bit32(rows[position / winal_days], position % winal_days)
}

fn first_winal(span: Span) -> Int { span.first.floor_div(winal_days) }

fn winal_count(span: Span) -> Size { span.last.floor_div(winal_days) - first_winal(span) + 1 }

// Returns the set of every day in the span.
pub fn DaySet.new(span: Span) -> DaySet {
  DaySet { span, rows: List.filled(winal_count(span), full_row) }
}

// Returns the set's earliest day from `start` up to but not including `end`.
pub fn DaySet.first_in(self, start: Day, end: Day) -> Day? {
  var day = max(start, @span.first)
  while day < end and day <= @span.last {
    kin = day.floor_mod(winal_days)
    rest = (@rows[day.floor_div(winal_days) - first_winal(@span)] & full_row) >> kin
    if (rest & 1) == 1 { return day }
    day += if rest == 0 { winal_days - kin } else { 1 }
  }

  none
}

pub fn DaySet.is_empty(self) -> Bool { @first_in(@span.first, @span.last + 1) is none }

pub fn DaySet.keep_shared(edit self, other: DaySet) {
  require other.span == @span

  for at, edit row in @rows { row &= other.rows[at] }
}

pub fn DaySet.keep_fitting(edit self, date: Inscription) {
  first = first_winal(@span)
  keep_tuns(edit @rows, first, date)
  keep_repeating(edit @rows, first, cycle(date, [:winal], tun_winals))
  keep_repeating(edit @rows, first, cycle(date, [:kin, :day_number, :day_name], tzolkin_winals))
  keep_repeating(edit @rows, first, cycle(date, [:month_day, :month], haab_winals))
}

// Keeps the days that fit the slow signs, in rows that start at the winal `first`.
fn keep_tuns(edit rows: [u32], first: Int, date: Inscription) {
  var fits = false
  for at in 0..rows.size {
    if at == 0 or (first + at).floor_mod(tun_winals) == 0 {
      fits = slow_signs.all(sign => date.sign_fits(sign, (first + at) * winal_days))
    }

    if not fits { rows[at] = 0 }
  }
}

// Keeps the days of a pattern that starts at day zero, and repeats both ways without end.
fn keep_repeating(edit rows: [u32], first: Int, pattern: [u32]) {
  var phase = first.floor_mod(pattern.size)
  for at in 0..rows.size {
    rows[at] &= pattern[phase]
    phase = if phase + 1 == pattern.size { 0 } else { phase + 1 }
  }
}

fn cycle(date: Inscription, signs: [Sign], winals: Size) -> List<u32> {
  List.filled_by(winals, winal => fitting_row(date, signs, winal))
}

// Returns the days of a winal that fit these signs.
fn fitting_row(date: Inscription, signs: [Sign], winal: Int) -> u32 {
  var row: u32 = 0
  for kin in 0..winal_days {
    if signs.all(sign => date.sign_fits(sign, winal * winal_days + kin)) { row |= u32(1) <<% kin }
  }

  row
}

// Returns the days of the span that the Distance Number can lead to from one of these.
pub fn DaySet.moved(self, distance: Distance) -> DaySet {
  // A diagnosis follows many texts that lead nowhere.
  if @is_empty() { return self }

  source = @trimmed_rows()
  var rows = List.filled(source.size, u32(0))
  if distance.may_go(forward) {
    add_shifted(edit rows, moved_one_way(source, distance, forward), 0)
  }

  if distance.may_go(back) {
    add_shifted(edit rows, moved_one_way(source, distance, back), 0)
  }

  DaySet { span: @span, rows }
}

// Returns the rows without the bits beyond the span's ends, which mustn't be moved into it.
fn DaySet.trimmed_rows(self) -> List<u32> {
  var rows = copy @rows
  rows[0] &= shifted(full_row, @span.first.floor_mod(winal_days), 0)
  rows[rows.size - 1] &= shifted(full_row, 0, 19 - @span.last.floor_mod(winal_days))
  rows
}

// Going a place at a time takes at most 98 shifts, where the readings can give millions of
// distances. All go the same way, so no day that leaves the rows could have come back into them.
fn moved_one_way(source: [u32], distance: Distance, way: Value) -> List<u32> {
  var rows = copy source
  for at, readings in distance.places { rows = moved_by_place(rows, Place.all[at], readings, way) }
  rows
}

fn moved_by_place(source: [u32], place: Place, readings: [Value], way: Value) -> List<u32> {
  var rows = List.filled(source.size, u32(0))
  for value in 0..place.sign.highest + 1 {
    if readings.is_empty() or readings.has(value) {
      days = value * place.days
      add_shifted(edit rows, source, if way == forward { days } else { -days })
    }
  }

  rows
}

// Adds each day of `source` to `rows`, this many days later.
fn add_shifted(edit rows: [u32], source: [u32], days: Int) {
  (winals, kins) = (days.floor_div(winal_days), days.floor_mod(winal_days))
  add_rows(edit rows, source, winals, kins, 0)

  // The last days of each row carry into the next winal.
  if kins > 0 {
    add_rows(edit rows, source, winals + 1, 0, winal_days - kins)
  }
}

// Adds each row of `source` to the one that's `winals` later, with its bits shifted up or down.
simd fn add_rows(edit rows: [u32], source: [u32], winals: Int, up: Int, down: Int) {
  require source.size == rows.size, 0 <= up < 20, 0 <= down < 20

  for at in max(winals, 0)..min(rows.size + winals, rows.size) {
    rows[at] |= shifted(source[at - winals], up, down)
  }
}

inline fn shifted(row: u32, up: Int, down: Int) -> u32 {
  require 0 <= up < 20, 0 <= down < 20

  ((row <<% up) & full_row) >> down
}
