import ./diagnosis { diagnose }
import ./notation
import ./samples { baktuns_8_to_10, diagnosis_of }

test "a day that fits outside the span is mentioned" {
  expect diagnosis_of("13.0.0.0.0 4 Ajaw 3 K'ank'in").widening?.day == 1_872_000
  expect diagnosis_of("12.19.13.4.0 8 Ajaw 18 Sek").widening?.day == -2440
  expect diagnosis_of("?.?.?.?.? ? Ajaw 9 ?").widening is none
}

test "so are the first and the last day of both eras, but not the day after" {
  expect diagnosis_of("13.0.0.0.0 4 Ajaw 8 Sotz'").widening?.day == -1_872_000
  expect diagnosis_of("19.19.19.17.19 ? ? ? ?").widening?.day == 2_879_999
  expect diagnosis_of("0.0.0.0.0 ? ? ? ?").widening is none
}

test "a wider span is offered for the date that needs it, and only if the whole text fits there" {
  expect diagnosis_of("?.?.?.?.? ? ? ? ?, +/-?.?.?.?.?, 7.0.0.0.0 ? ? ? ?").widening
    == WideningOffer { date: 1, day: 7 * 144_000 }
  expect diagnosis_of("7.0.0.0.0 ? ? ? ?, +1, 7.0.0.0.2 ? ? ? ?").widening is none

  // Either date can be in the span, but not both at once. The first has the day on each side of it.
  expect diagnosis_of("?.?.?.?.? ? ? ? ?, +3.0.0.0.0, ?.?.?.?.? ? ? ? ?").widening
    == WideningOffer { date: 0, day: baktuns_8_to_10.first - 1 }
}

test "a span that's beyond both eras is offered the day at their nearer end" {
  text = notation.parse_text("?.?.?.?.1-19 ? ? ? ?")
  (day, nearest) = each((3_600_000, 2_879_999), (-3_600_000, -1_871_999))
  expect diagnose(text, Span { first: day, last: day })?.widening?.day == nearest
}
