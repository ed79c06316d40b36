const month_lengths = [31, 28, 31, 30, 31, 30, 31, 31, 30, 31, 30, 31]

// Counts from 1 January 1 CE, a day at a time within the year, with no help from `time`. Year 0
// here is 1 BCE.
test "each day of a year has its date, on either side of the missing year 0" (number: i16) {
  past = Int(number) - 1
  var day = 1_137_143 + past * 365 + past.floor_div(4) - past.floor_div(100) + past.floor_div(400)
  is_leap = number % 4 == 0 and (number % 100 != 0 or number % 400 == 0)
  era = if number >= 1 { "{number} CE" } else { "{-past} BCE" }
  for month, name in "Jan Feb Mar Apr May Jun Jul Aug Sep Oct Nov Dec".words().list() {
    for of_month in 1..=month_lengths[month] + if is_leap and month == 1 { 1 } else { 0 } {
      expect date(day) == "{of_month} {name} {era}"
      day += 1
    }
  }
}
