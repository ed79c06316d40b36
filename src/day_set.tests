import ./notation
import ./samples { Margin, NearbyDay, Wear }

fn listed(days: DaySet) -> List<Day> {
  var found = List<Day>(), start = days.span.first - 40
  while days.first_in(start, days.span.last + 40) is some(day) {
    found.push(day)
    start = day + 1
  }

  found
}

fn fitting(date: WornDate, span: Span) -> DaySet {
  var days = DaySet.new(span)
  days.keep_fitting(date)
  days
}

test "a new set has its span's days, wherever in a winal that starts and ends" {
  first = each(-21, -20, -1, 0, 19)
  size = each(1, 2, 20, 21, 41)
  expect listed(DaySet.new(Span { first, last: first + size - 1 }))
    == List.filled_by(size, at => first + at)
}

test "the days that are kept are those found by trying every day" (
  day: NearbyDay,
  wear: [[Wear; 9]; 2],
  before: Margin,
  after: Margin,
) {
  (one, other) = (samples.worn(day, wear[0]), samples.worn(day, wear[1]))
  span = Span { first: day - before, last: day + after }
  var days = fitting(one, span)
  wanted = samples.fitting_days(one, Sign.all, span.first, span.last)
  expect listed(days) == wanted and days.is_empty() == wanted.is_empty()
  for end in [span.first, day, span.last + 40] {
    expect days.last_before(end) == wanted.filter(kept => kept < end).last()
  }

  days.keep_shared(fitting(other, span))
  expect listed(days) == wanted.filter(kept => other.fits(kept))
}

test "a Distance Number leads to the days found by trying every pair" (
  start: NearbyDay,
  ends: [u8; 3],
  kins: List<calendar.Value>,
  wear: [Wear; 6],
  is_padded: Bool,
) {
  span = Span { first: start - ends[0], last: start + ends[1] }
  var date = WornDate.new()
  date.read_as(:kin, kins)
  days = fitting(date, span)
  sources = listed(days)
  between = samples.worn_distance(start, span.first + ends[2], wear, is_padded)
  expect listed(days.moved(between)) == listed(DaySet.new(span))
    .filter(to => sources.any(from => samples.can_lead(between, from, to)))
}

test "every place counts, in both directions" {
  span = Span { first: -1_872_000, last: 2_879_999 }
  creation = fitting(notation.parse_date("13.0.0.0.0 4 Ajaw 8 Kumk'u"), span)
  expect listed(creation.moved(notation.parse_distance("+/-9/19.12.11.5.18")))
    == [-1_386_478, 1_386_478, 2_826_478]
}
