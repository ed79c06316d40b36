import ./calendar
import ./notation
import ./samples { Sample, listed }
import ./spans { Preset }

fn long_counts(text: Str, span: Preset) -> List<Text> {
  Restorations.new(notation.parse_text(text), span.span()).lists
    .map(matches => listed(matches).map(day => calendar.long_count(day)).join(" "))
}

test "a later date narrows an earlier one" {
  expect long_counts("?.?.?.?.? 8 Ajaw 13 Pop, +12.?.8, 9.9.2.4.8 ? ? ? ?", :classic)
    == ["9.8.9.13.0", "9.9.2.4.8"]
}

test "a day that's reached in two ways is listed once" {
  expect long_counts("9.12.11.5.18 ? ? ? ?, +/-0-1, ?.?.?.?.? ? ? ? ?", :classic)
    == ["9.12.11.5.18", "9.12.11.5.17 9.12.11.5.18 9.12.11.5.19"]
}

test "a date between two others has to be in the span too" {
  text = "8.12.0.0.0/1 ? ? ? ?, -1, ?.?.?.?.? ? ? ? ?, +1, ?.?.?.?.? ? ? ? ?"
  expect long_counts(text, :classic) == ["8.12.0.0.1", "8.12.0.0.0", "8.12.0.0.1"]
}

test "a place that isn't written is 0, though one that's lost could be anything" {
  expect long_counts("9.0.0.0.0 ? ? ? ?, +?, 9.0.0.1.0 ? ? ? ?", :classic) == ["", ""]
  expect long_counts("9.0.0.0.0 ? ? ? ?, +?.?, 9.0.0.1.0 ? ? ? ?", :classic)
    == ["9.0.0.0.0", "9.0.0.1.0"]
}

test "each date's list is the one found by trying every day" (sample: Sample) {
  found = Restorations.new(sample.text(), sample.span())
  expect found.lists.map(matches => listed(matches))
    == samples.restored_days(sample.text(), sample.span())
}

test "what a restorer remembers of one text doesn't change its answer for the next" (
  sample: Sample,
  changes: [(u8, samples.Carving, u8); 4],
) {
  var restorer = Restorer.new(sample.span()), changed = sample
  for (place, carving, asked) in changes {
    changed.carvings[place % 6] = carving
    at = asked % changed.count
    expect listed(Matches.new(:linked(restorer.days_of(changed.text(), at)), sample.span()))
      == samples.restored_days(changed.text(), sample.span())[at]
  }
}
