// Gives a day its date in our calendar, by the GMT correlation of 584,283. The Gregorian rules are
// carried back before 1582.
import time
import ./calendar { Day }

// The Gregorian calendar repeats after 400 years, which lets a `time.Date` stand for any day.
const cycle_years = 400
const cycle_days = 146_097

// 1 January 1970 was 12.17.16.7.5.
const start_of_1970 = 1_856_305

const months = ["Jan", "Feb", "Mar", "Apr", "May", "Jun", "Jul", "Aug", "Sep", "Oct", "Nov", "Dec"]

// As in "29 Aug 683 CE".
pub fn date(day: Day) -> Text {
  twin = twin_date(day)
  "{twin.day} {months[twin.month - 1]} {year(day)}"
}

// As in "3114 BCE".
pub fn year(day: Day) -> Text {
  number = twin_date(day).year + (day - start_of_1970).floor_div(cycle_days) * cycle_years
  if number > 0 { "{number} CE" } else { "{1 - number} BCE" }
}

// Returns the same place in the 400 years from 1970.
fn twin_date(day: Day) -> time.Date {
  time.Date.from_day_number((day - start_of_1970).floor_mod(cycle_days))
}

expect date(0) == "11 Aug 3114 BCE" and date(1_872_000) == "21 Dec 2012 CE"
expect date(1_386_478) == "29 Aug 683 CE" and date(2_880_000) == "13 Oct 4772 CE"

// There's no year 0.
expect date(1_137_142) == "31 Dec 1 BCE" and date(1_137_143) == "1 Jan 1 CE"
