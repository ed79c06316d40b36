import ./calendar { Sign, round_days }
import ./notation

fn usual_for(round: Str) -> Value? { usual_month_day(notation.parse_date("?.?.?.?.? {round}")) }

expect usual_for("9 Ajaw 17 Mol") == 18
expect usual_for("? Lamat 0 ?") == 1

test "Ajaw looks Puuc with 2, 7, 12 or 17" {
  expect Sign.month_day.values().filter(written => usual_for("9 Ajaw {written} Mol") is not none)
    == [2, 7, 12, 17]
}

test "19 doesn't go around to 0" { expect usual_for("13 Ik' 19 Mol") is none }

test "the day name and the month day each need one reading" {
  expect usual_for(each("9 Ajaw 12/17 Mol", "9 Ajaw/Men 17 Mol", "9 ? 17 Mol", "9 Ajaw ? Mol"))
    is none
}

test "any day looks Puuc with its month day one lower, and none does as it's usually written" {
  for day in 0..round_days {
    var date = Inscription.of_day(day)
    expect usual_month_day(date) is none

    usual = Sign.month_day.on(day)
    if usual == 0 { continue }
    date.read_as(:month_day, [usual - 1])
    expect usual_month_day(date) == usual
  }
}
