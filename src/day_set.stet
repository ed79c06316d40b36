// Sets of days, for following Distance Numbers from millions of days at once. A set has a row of 20
// bits for each winal, so one operation on a row deals with 20 days.
import ./calendar { Day, Sign, winal_days }
import ./distance { Distance, Place, back, forward, leads }
import ./inscription { Inscription, could_be }
import ./search { Span }

const full_row: u32 = 0xF_FFFF

// The signs that stay the same for a whole winal.
const slow_signs: [Sign; 4] = [:baktun, :katun, :tun, :winal]

// The other signs come back after 13 winals, which make one Tzolk'in, or 73, which make four Haabs.
const tzolkin_signs: [Sign; 3] = [:kin, :day_number, :day_name]
const tzolkin_winals = 13
const haab_signs: [Sign; 2] = [:month_day, :month]
const haab_winals = 73

// Some of the days of a span.
pub type DaySet { pub readonly span: Span, rows: List<u32> }

pub spec fn DaySet.has(self, day: Day) -> Bool {
  holds(@rows, day - first_winal(@span) * winal_days)
}

// Whether the bit for a day is set, counting days from the start of the first row.
spec fn holds(rows: [u32], position: Int) -> Bool {
  0 <= position < rows.size * winal_days
    and has_bit32(rows[position / winal_days], position % winal_days)
}

fn first_winal(span: Span) -> Int { span.first.floor_div(winal_days) }

fn winal_count(span: Span) -> Size { span.last.floor_div(winal_days) - first_winal(span) + 1 }

// Returns the set of every day in the span.
pub fn DaySet.new(span: Span) -> DaySet { within(span, List.filled(winal_count(span), full_row)) }

// A span can start or end partway through a winal, so the days beyond its ends are left out here.
fn within(span: Span, take rows: List<u32>) -> DaySet {
  rows[0] &= full_row <<% span.first.floor_mod(winal_days)
  rows[rows.size - 1] &= full_row >> (19 - span.last.floor_mod(winal_days))
  DaySet { span, rows }
}

// Returns the set's earliest day from `start` up to but not including `end`.
pub fn DaySet.first_in(self, start: Day, end: Day) -> Day? {
  var day = max(start, @span.first)
  while day < end and day <= @span.last {
    kin = day.floor_mod(winal_days)
    rest = (@rows[day.floor_div(winal_days) - first_winal(@span)] & full_row) >> kin
    if (rest & 1) == 1 { return day }
    day += if rest == 0 { winal_days - kin } else { 1 }
  }

  none
}

pub fn DaySet.is_empty(self) -> Bool { @first_in(@span.first, @span.last + 1) is none }

pub fn DaySet.keep_shared(edit self, other: DaySet) {
  require other.span == @span

  for at, edit row in @rows { row &= other.rows[at] }
}

pub fn DaySet.keep_fitting(edit self, date: Inscription) {
  tzolkin = List.filled_by(tzolkin_winals, winal => fitting_row(date, tzolkin_signs, winal))
  haab = List.filled_by(haab_winals, winal => fitting_row(date, haab_signs, winal))
  first = first_winal(@span)
  for at, edit row in @rows {
    winal = first + at
    if row != 0 and slow_signs.all(sign => date.sign_fits(sign, winal * winal_days)) {
      row &= tzolkin[winal.floor_mod(tzolkin_winals)] & haab[winal.floor_mod(haab_winals)]
    } else {
      row = 0
    }
  }
}

// Returns the days of a winal that fit these signs.
fn fitting_row(date: Inscription, signs: [Sign], winal: Int) -> u32 {
  var row: u32 = 0
  for kin in 0..winal_days {
    if signs.all(sign => date.sign_fits(sign, winal * winal_days + kin)) { row |= u32(1) <<% kin }
  }

  row
}

// Returns the days of the span that the Distance Number can lead to from one of these.
pub fn DaySet.moved(self, distance: Distance) -> DaySet {
  var rows = List.filled(@rows.size, u32(0))
  if distance.may_go(forward) { add_shifted(edit rows, @moved_one_way(distance, 1).rows, 0) }
  if distance.may_go(back) { add_shifted(edit rows, @moved_one_way(distance, -1).rows, 0) }
  within(@span, rows)
}

// Going a place at a time takes at most 98 shifts, where the readings can give millions of
// distances. All go the same way, so no day that leaves the span could have come back into it.
fn DaySet.moved_one_way(self, distance: Distance, way: Int) -> DaySet {
  var days = self
  for at, readings in distance.places {
    place = Place.all[at]
    var rows = List.filled(@rows.size, u32(0))
    for value in 0..place.sign.highest + 1 {
      if readings.is_empty() or readings.has(value) {
        add_shifted(edit rows, days.rows, way * value * place.days)
      }
    }

    days = within(@span, rows)
  }

  days
}

// Adds each day of `source` to `rows`, this many days later.
fn add_shifted(edit rows: [u32], source: [u32], days: Int) {
  (winals, kins) = (days.floor_div(winal_days), days.floor_mod(winal_days))
  add_rows(edit rows, source, winals, kins, 0)

  // The last days of each row carry into the next winal.
  if kins > 0 {
    add_rows(edit rows, source, winals + 1, 0, winal_days - kins)
  }
}

// Adds each row of `source` to the one that's `winals` later, with its bits shifted up or down.
simd fn add_rows(edit rows: [u32], source: [u32], winals: Int, up: Int, down: Int) {
  require source.size == rows.size, 0 <= up < 20, 0 <= down < 20

  for at in max(winals, 0)..min(rows.size + winals, rows.size) {
    rows[at] |= ((source[at - winals] <<% up) & full_row) >> down
  }
}
