import ./notation
import ./samples { Margin, NearbyDay, Wear }

const classic = Span { first: 8 * 144_000, last: 11 * 144_000 - 1 }

fn diagnosis_of(date: Str) -> Diagnosis {
  diagnose(notation.parse_date(date), classic) else panic("a day fits")
}

fn offers_for(date: Str) -> List<Text> {
  diagnosis_of(date).corrections
    .map(offer => "{offer.sign.title} {notation.write(offer.sign, offer.values)}")
}

expect diagnose(notation.parse_date("9.12.11.5.18 6 Etz'nab 11 Yax"), classic) is none

test "a full date shows which sign was misread, and what it said" {
  expect offers_for("9.12.11.5.18 6 Etz'nab 12 Yax") == ["month day 11"]
  expect offers_for("9.12.12.5.18 6 Etz'nab 11 Yax") == ["tun 11"]
}

test "either sign of a bare pair may be the misread one" {
  expect offers_for("?.?.?.?.? ? Ajaw 9 ?")
    == ["day name Imix/Kimi/Chuwen/Kib", "month day 3/8/13/18"]
}

test "no one correction mends two misreadings" {
  expect offers_for("9.12.11.5.18 7 Etz'nab 12 Yax") == []
}

test "a day that fits outside the span is mentioned" {
  expect diagnosis_of("13.0.0.0.0 4 Ajaw 3 K'ank'in").elsewhere == 1_872_000
  expect diagnosis_of("12.19.13.4.0 8 Ajaw 18 Sek").elsewhere == -2440
  expect diagnosis_of("?.?.?.?.? ? Ajaw 9 ?").elsewhere is none
}

test "so are the first and the last day of both eras, but not the day after" {
  expect diagnosis_of("13.0.0.0.0 4 Ajaw 8 Sotz'").elsewhere == -1_872_000
  expect diagnosis_of("19.19.19.17.19 ? ? ? ?").elsewhere == 2_879_999
  expect diagnosis_of("0.0.0.0.0 ? ? ? ?").elsewhere is none
}

test "the corrections are those found by trying every day" (
  day: NearbyDay,
  wear: [Wear; 9],
  margin: Margin,
) {
  date = samples.worn(day, wear)
  span = Span { first: day - margin, last: day + margin }
  var expected = List<Correction>()
  for sign in Sign.all {
    days =
      samples.fitting_days(date, Sign.all.filter(other => other != sign), span.first, span.last)
    values = sign.values().filter(value => days.any(fitting => sign.on(fitting) == value))
    if not values.is_empty() { expected.push(Correction { sign, values }) }
  }

  expect corrections(date, span) == expected
}
