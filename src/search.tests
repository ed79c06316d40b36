import ./notation
import ./samples { Margin, NearbyDay, Wear, era, listed }

fn long_counts(date: Str, span: Span) -> List<Text> {
  listed(Matches.new(:alone(notation.parse_date(date)), span)).map(day => calendar.long_count(day))
}

test "a Calendar Round date comes back every 52 years" {
  expect long_counts("9.10-15.?.?.? 6 Etz'nab 11 Yax", era) == ["9.12.11.5.18", "9.15.4.0.18"]
}

test "several readings give the days of each" {
  expect long_counts("9.12.11/13.5.17/18 ? ? ? ?", era)
    == ["9.12.11.5.17", "9.12.11.5.18", "9.12.13.5.17", "9.12.13.5.18"]
}

test "both ends of the span count" {
  expect listed(Matches.new(:alone(notation.parse_date("13.0.0.0.0 4 Ajaw ? ?")), era))
    == [0, 1_872_000]
  expect long_counts("13.0.0.0.0 4 Ajaw ? ?", Span { first: 1, last: 1_871_999 }) == []
  expect long_counts("?.?.?.?.? ? ? ? ?", Span { first: -1, last: -1 }) == ["12.19.19.17.19"]
}

test "skipping a short Wayeb doesn't pass the start of Pop" {
  expect listed(Matches.new(:alone(notation.parse_date("?.?.?.?.? ? ? 0 Pop")), Span {
    first: 12,
    last: 400,
  })) == [17, 382]
}

test "if every sign is lost, every day fits" {
  matches = Matches.new(:alone(WornDate.new()), era)
  expect matches.size == 1_872_001
  position = each(0, 359, 360, 1_871_999, 1_872_000)
  expect matches.at(position) == position
}

test "the matches are those found by trying every day" (
  day: NearbyDay,
  wear: [Wear; 9],
  before: Margin,
  after: Margin,
) {
  date = samples.worn(day, wear)
  span = Span { first: day - before, last: day + after }
  expect listed(Matches.new(:alone(date), span))
    == samples.fitting_days(date, Sign.all, span.first, span.last)
}
