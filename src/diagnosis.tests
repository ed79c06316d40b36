import ./calendar { Sign }
import ./notation
import ./samples { Sample, baktuns_8_to_10, diagnosis_of }

expect diagnose(notation.parse_text("9.12.11.5.18 6 Etz'nab 11 Yax"), baktuns_8_to_10) is none

test "a day that fits outside the span is mentioned" {
  expect diagnosis_of("13.0.0.0.0 4 Ajaw 3 K'ank'in").elsewhere?.day == 1_872_000
  expect diagnosis_of("12.19.13.4.0 8 Ajaw 18 Sek").elsewhere?.day == -2440
  expect diagnosis_of("?.?.?.?.? ? Ajaw 9 ?").elsewhere is none
}

test "so are the first and the last day of both eras, but not the day after" {
  expect diagnosis_of("13.0.0.0.0 4 Ajaw 8 Sotz'").elsewhere?.day == -1_872_000
  expect diagnosis_of("19.19.19.17.19 ? ? ? ?").elsewhere?.day == 2_879_999
  expect diagnosis_of("0.0.0.0.0 ? ? ? ?").elsewhere is none
}

test "signs of two dates aren't said never to meet, even if no span could reconcile them" {
  found = diagnosis_of("?.?.?.?.? ? Ajaw ? ?, +1, ?.?.?.?.? ? Ajaw ? ?")
  expect found.conflicts.map(conflict => conflict.can_never_meet) == [false]
  expect found.elsewhere is none
}

test "a wider span is offered for the date that needs it, and only if the whole text fits there" {
  expect diagnosis_of("?.?.?.?.? ? ? ? ?, +/-?.?.?.?.?, 7.0.0.0.0 ? ? ? ?").elsewhere
    == Elsewhere { date: 1, day: 7 * 144_000 }
  expect diagnosis_of("7.0.0.0.0 ? ? ? ?, +1, 7.0.0.0.2 ? ? ? ?").elsewhere is none

  // Either date can be in the span, but not both at once. The first has the day on each side of it.
  expect diagnosis_of("?.?.?.?.? ? ? ? ?, +3.0.0.0.0, ?.?.?.?.? ? ? ? ?").elsewhere
    == Elsewhere { date: 0, day: baktuns_8_to_10.first - 1 }
}

test "a span that's beyond both eras is offered the day at their nearer end" {
  text = notation.parse_text("?.?.?.?.1-19 ? ? ? ?")
  (day, nearest) = each((3_600_000, 2_879_999), (-3_600_000, -1_871_999))
  expect diagnose(text, Span { first: day, last: day })?.elsewhere?.day == nearest
}

test "a date that looks Puuc is offered its usual count, wherever it is in the text" {
  expect diagnosis_of("?.?.?.?.? 9 Ajaw 17 Mol").puuc
    == PuucOffer { dates: [0], mended: notation.parse_text("?.?.?.?.? 9 Ajaw 18 Mol") }
  expect diagnosis_of("9.18.10.0.0 ? ? ? ?, +10.?.0, ?.?.?.?.? 9 Ajaw 17 Mol").puuc == PuucOffer {
    dates: [1],
    mended: notation.parse_text("9.18.10.0.0 ? ? ? ?, +10.?.0, ?.?.?.?.? 9 Ajaw 18 Mol"),
  }
}

test "so are two such dates together" {
  expect diagnosis_of("?.?.?.?.? 9 Ajaw 17 Mol, +1, ?.?.?.?.? 10 Imix 18 Mol").puuc?.dates == [0, 1]
}

test "the usual count isn't offered if no day would fit it" {
  text = each(
    "9.12.0.0.0 10 Ajaw 12 Yaxk'in",                          // It's really 8.
    "9.12.0.0.0 11 Ajaw 7 Yaxk'in",                           // The day number is wrong too.
    "7.16.3.2.13 6 Ben 15 Xul",                               // It's outside the span.
    "?.?.?.?.? ? Ik' 4 Wayeb",                                // There's no 5 Wayeb.
    "?.?.?.?.? 9 Ajaw 17 Mol, +1, ?.?.?.?.? 10 Imix 13 Mol",  // 14 doesn't follow 18.
  )

  expect diagnosis_of(text).puuc is none
}

test "a month day that's one too low doesn't look Puuc without its day name" {
  found = diagnosis_of("9.12.0.0.0 10 ? 7 Yaxk'in")
  expect found.corrections.has(Correction { sign: :of_date(0, :month_day), values: [8] })
  expect found.puuc is none
}

// Every date has its day name and its month day, and the scribe wrote some of those one lower.
test "the usual count is offered just when it gives a restoration, however many dates look Puuc" (
  sample: Sample,
  is_lowered: [Bool; 6],
) {
  var usual = sample.text(), written = sample.text(), lowered = List<Size>()
  for at in 0..usual.dates.size {
    (name, month_day) = (Sign.day_name.on(sample.day(at)), Sign.month_day.on(sample.day(at)))
    if is_lowered[at] and month_day > 0 { lowered.push(at) }
    usual.read_as(:of_date(at, :day_name), [name])
    written.read_as(:of_date(at, :day_name), [name])
    usual.read_as(:of_date(at, :month_day), [month_day])
    written.read_as(:of_date(at, :month_day), [month_day - Int(lowered.has(at))])
  }

  offer = diagnose(written, sample.span())?.puuc
  expect (offer is not none) == (lowered != [] and samples.can_restore(usual, sample.span()))
  if offer is some(made) { expect made == PuucOffer { dates: lowered, mended: usual } }
}
