import ./notation
import ./samples { Margin, NearbyDay, Sample, Wear, baktuns_8_to_10, era }

fn conflicts_in(date: Str, span: Span) -> List<List<Sign>> {
  find(notation.parse_text(date), span).map(conflict => conflict.dates[0].surviving())
}

test "a date that fits has no conflict" {
  expect conflicts_in("9.12.11.5.18 6 Etz'nab 11 Yax", era) == []
}

test "the other signs of a full date aren't blamed for a pair that can never meet" {
  expect conflicts_in("9.12.11.5.18 6 Etz'nab 12 Yax", era) == [[:day_name, :month_day]]
  expect conflicts_in("9.12.11.5.18 6 Ajaw ? Yax", era) == [[:kin, :day_name]]
  expect conflicts_in("9.?.?.?.? 6 ? 5-19 Wayeb", era) == [[:month_day, :month]]
}

test "a bak'tun outside the span is blamed alone" {
  expect conflicts_in("13.0.0.0.0 ? Ajaw 3 ?", baktuns_8_to_10) == [[:baktun]]

  // No day in the span has the rest of this date either, which is a second conflict.
  expect conflicts_in("13.0.0.0.0 4 Ajaw 3 K'ank'in", baktuns_8_to_10)
    == [[:baktun], [:tun, :winal, :day_number, :month_day]]
}

test "a Long Count can conflict with a day number" {
  expect conflicts_in("9.12.11.5.18 7 Etz'nab ? ?", era)
    == [[:baktun, :katun, :tun, :winal, :kin, :day_number]]
}

test "two separate conflicts are both found" {
  expect conflicts_in("9.?.?.?.1 ? Ajaw 9 Wayeb", era) == [[:month_day, :month], [:kin, :day_name]]
}

test "trying every day bears out each conflict" (day: NearbyDay, wear: [Wear; 9], margin: Margin) {
  date = samples.worn(day, wear)
  span = Span { first: day - margin, last: day + margin }
  var unblamed = date.surviving()
  for conflict in find(Passage.new(date), span) {
    signs = conflict.dates[0].surviving()
    expect samples.fitting_days(date, signs, span.first, span.last) == []
    for spared in signs {
      others = signs.filter(sign => sign != spared)
      expect unblamed.has(spared)
        and samples.fitting_days(date, others, span.first, span.last) != []
    }

    unblamed.retain(sign => not signs.has(sign))
  }

  expect samples.fitting_days(date, unblamed, span.first, span.last) != []
}

fn conflicts_across(text: Str) -> List<List<TextSign>> {
  find(notation.parse_text(text), baktuns_8_to_10).map(conflict => conflict.surviving())
}

test "a conflict can run through a Distance Number" {
  expect conflicts_across("?.?.?.?.0 ? ? ? ?, +3.9, ?.?.?.?.8 ? ? ? ?")
    == [[:of_date(0, :kin), :place(0, :kin), :of_date(1, :kin)]]
}

test "a Distance Number that's longer than the span is blamed alone" {
  expect conflicts_across("9.?.?.?.? ? ? ? ?, +3.0.0.0.0, ?.?.?.?.? ? ? ? ?")
    == [[:place(0, :baktun)]]
}

test "a date that's wrong in itself isn't blamed on its neighbors" {
  text =
    "9.8.9.13.0 8 Ajaw 13 Pop, +12.9.8, ?.?.?.?.? 5 Lamat 2 Mol, +3.9.1.10, 9.12.11.5.18 ? ? ? ?"
  expect conflicts_across(text) == [[:of_date(1, :day_name), :of_date(1, :month_day)]]
}

test "trying every day bears out each conflict of a whole text" (sample: Sample) {
  (text, span) = (sample.text(), sample.span())
  var unblamed = text
  for conflict in find(text, span) {
    signs = conflict.surviving()
    expect signs.all(sign => conflict.readings(sign) == unblamed.readings(sign))
    expect not samples.can_restore(conflict, span)
    for spared in signs { expect samples.can_restore(conflict.without([spared]), span) }
    unblamed = unblamed.without(signs)
  }

  expect samples.can_restore(unblamed, span)
}
