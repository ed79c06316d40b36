import ./calendar { Sign }
import ./distance { forward }
import ./notation
import ./samples { Margin, NearbyDay, Sample, Wear, diagnosis_of }

fn offers_for(date: Str) -> List<Text> {
  diagnosis_of(date).corrections.map(offer => {
    :of_date(0, sign) = offer.sign else panic("it isn't a sign of the date")
    "{sign.title} {notation.write(sign, offer.values)}"
  })
}

test "a full date shows which sign was misread, and what it said" {
  expect offers_for("9.12.11.5.18 6 Etz'nab 12 Yax") == ["month day 11"]
  expect offers_for("9.12.12.5.18 6 Etz'nab 11 Yax") == ["tun 11"]
}

test "either sign of a bare pair may be the misread one" {
  expect offers_for("?.?.?.?.? ? Ajaw 9 ?")
    == ["day name Imix/Kimi/Chuwen/Kib", "month day 3/8/13/18"]
}

test "no one correction mends two misreadings" {
  expect offers_for("9.12.11.5.18 7 Etz'nab 12 Yax") == []
}

test "a Distance Number's place or its direction may be the misread sign" {
  expect diagnosis_of("9.8.9.13.0 8 Ajaw 13 Pop, +12.9.9, ?.?.?.?.? 5 Lamat 1 Mol").corrections
    == [Correction { sign: :place(0, :kin), values: [8] }]
  expect diagnosis_of("9.8.9.13.0 8 Ajaw 13 Pop, -12.9.8, ?.?.?.?.? 5 Lamat 1 Mol").corrections
    == [Correction { sign: :direction(0), values: [forward] }]
}

test "a place that isn't written isn't offered as a correction" {
  expect diagnosis_of("9.8.9.13.0 8 Ajaw 13 Pop, +9.8, 9.9.2.4.8 5 Lamat 1 Mol").corrections == []
}

test "the corrections are those found by trying every day" (
  day: NearbyDay,
  wear: [Wear; 9],
  margin: Margin,
) {
  date = samples.worn(day, wear)
  span = Span { first: day - margin, last: day + margin }
  var expected = List<Correction>()
  for sign in Sign.all {
    days =
      samples.fitting_days(date, Sign.all.filter(other => other != sign), span.first, span.last)
    values = sign.values().filter(value => days.any(fitting => sign.on(fitting) == value))
    if not values.is_empty() {
      expected.push(Correction { sign: :of_date(0, sign), values })
    }
  }

  expect find(Passage.new(date), span) == expected
}

test "the corrections of a whole text are those found by trying every change" (sample: Sample) {
  set_time_limit(120s)
  (text, span) = (sample.text(), sample.span())
  if samples.can_restore(text, span) { return }

  var expected = List<Correction>()
  for sign in text.surviving().filter(sign => samples.can_restore(text.without([sign]), span)) {
    var values = List<Value>()
    for value in sign.lowest()..=sign.highest() {
      var changed = copy text
      changed.read_as(sign, [value])
      if samples.can_restore(changed, span) { values.push(value) }
    }

    expected.push(Correction { sign, values })
  }

  expect find(text, span) == expected
}
