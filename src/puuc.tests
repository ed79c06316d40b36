import ./calendar { Sign, round_days }
import ./corrections { Correction }
import ./diagnosis { diagnose }
import ./notation
import ./samples { Sample, diagnosis_of }

fn usual_for(round: Str) -> Value? { usual_month_day(notation.parse_date("?.?.?.?.? {round}")) }

expect usual_for("9 Ajaw 17 Mol") == 18
expect usual_for("? Lamat 0 ?") == 1

test "Ajaw looks Puuc with 2, 7, 12 or 17" {
  expect Sign.month_day.values().filter(written => usual_for("9 Ajaw {written} Mol") is not none)
    == [2, 7, 12, 17]
}

test "19 doesn't go around to 0" { expect usual_for("13 Ik' 19 Mol") is none }

test "the day name and the month day each need one reading" {
  expect usual_for(each("9 Ajaw 12/17 Mol", "9 Ajaw/Men 17 Mol", "9 ? 17 Mol", "9 Ajaw ? Mol"))
    is none
}

test "any day looks Puuc with its month day one lower, and none does as it's usually written" {
  for day in 0..round_days {
    var date = WornDate.of_day(day)
    expect usual_month_day(date) is none

    usual = Sign.month_day.on(day)
    if usual == 0 { continue }
    date.read_as(:month_day, [usual - 1])
    expect usual_month_day(date) == usual
  }
}

test "a date that looks Puuc is offered its usual count, wherever it is in the text" {
  expect diagnosis_of("?.?.?.?.? 9 Ajaw 17 Mol").puuc
    == PuucOffer { dates: [0], mended: notation.parse_text("?.?.?.?.? 9 Ajaw 18 Mol") }
  expect diagnosis_of("9.18.10.0.0 ? ? ? ?, +10.?.0, ?.?.?.?.? 9 Ajaw 17 Mol").puuc == PuucOffer {
    dates: [1],
    mended: notation.parse_text("9.18.10.0.0 ? ? ? ?, +10.?.0, ?.?.?.?.? 9 Ajaw 18 Mol"),
  }
}

test "so are two such dates together" {
  expect diagnosis_of("?.?.?.?.? 9 Ajaw 17 Mol, +1, ?.?.?.?.? 10 Imix 18 Mol").puuc?.dates == [0, 1]
}

test "the usual count isn't offered if no day would fit it" {
  text = each(
    "9.12.0.0.0 10 Ajaw 12 Yaxk'in",                          // It's really 8.
    "9.12.0.0.0 11 Ajaw 7 Yaxk'in",                           // The day number is wrong too.
    "7.16.3.2.13 6 Ben 15 Xul",                               // It's outside the span.
    "?.?.?.?.? ? Ik' 4 Wayeb",                                // There's no 5 Wayeb.
    "?.?.?.?.? 9 Ajaw 17 Mol, +1, ?.?.?.?.? 10 Imix 13 Mol",  // 14 doesn't follow 18.
  )

  expect diagnosis_of(text).puuc is none
}

test "a month day that's one too low doesn't look Puuc without its day name" {
  found = diagnosis_of("9.12.0.0.0 10 ? 7 Yaxk'in")
  expect found.corrections.has(Correction { sign: :of_date(0, :month_day), values: [8] })
  expect found.puuc is none
}

// Every date has its day name and its month day, and the scribe wrote some of those one lower.
test "the usual count is offered just when it gives a restoration, however many dates look Puuc" (
  sample: Sample,
  is_lowered: [Bool; 6],
) {
  var usual = sample.text(), written = sample.text(), lowered = List<Size>()
  for at in 0..usual.dates.size {
    (name, month_day) = (Sign.day_name.on(sample.day(at)), Sign.month_day.on(sample.day(at)))
    if is_lowered[at] and month_day > 0 { lowered.push(at) }
    usual.read_as(:of_date(at, :day_name), [name])
    written.read_as(:of_date(at, :day_name), [name])
    usual.read_as(:of_date(at, :month_day), [month_day])
    written.read_as(:of_date(at, :month_day), [month_day - Int(lowered.has(at))])
  }

  offer = diagnose(written, sample.span())?.puuc
  expect (offer is not none) == (lowered != [] and samples.can_restore(usual, sample.span()))
  if offer is some(made) { expect made == PuucOffer { dates: lowered, mended: usual } }
}
