// Some scribes, above all in the Puuc hills, wrote the month day one lower than usual.
import ./calendar { Day, Sign, Value }
import ./inscription { Inscription }
import ./passage { Passage, TextSign, could_read, is_laid_out, nothing_fits, same_shape }
import ./search { Span }

// Whether the day name and the month day each have one reading, the name falls on the month day
// `usual`, and the one that's written is one lower.
pub spec fn looks_puuc(date: Inscription, usual: Value) -> Bool {
  (names, written) = (date.readings(:day_name), date.readings(:month_day))
  names.size == 1 and written.size == 1 and written[0] + 1 == usual and ever_meet(names[0], usual)
}

spec fn ever_meet(name: Value, month_day: Value) -> Bool {
  opaque

  any day: Day {
    Sign.day_name.on(day) == name and Sign.month_day.on(day) == month_day
  }
}

// Returns the month day as it's usually counted, or none if the date doesn't look Puuc.
pub fn usual_month_day(date: Inscription) -> Value? {
  claim every value: Value { (result == value) == looks_puuc(date, value) }

  [name] = date.readings(:day_name) else return none
  [written] = date.readings(:month_day) else return none
  usual = try Value.of(written + 1)
  if falls_on(name, usual) { usual } else { none }
}

// A Haab is five days longer than 18 turns of the day names, so a name keeps to every fifth month
// day. The first, Imix, has 4, 9, 14 and 19.
fn falls_on(name: Value, month_day: Value) -> Bool {
  claim result == ever_meet(name, month_day)

  // Day 17 is 0 Pop, and four Haabs bring each of a month day's four names.
  prove if month_day % 5 == (name + 4) % 5 {
    day = 17 + month_day + 365 * ((name + 24 - month_day) % 20 / 5)
    Sign.day_name.on(day) == name and Sign.month_day.on(day) == month_day
  }

  month_day % 5 == (name + 4) % 5
}

// What a sign of the text reads once each date that looks Puuc has its usual month day.
pub spec fn usual_readings(text: Passage, sign: TextSign) -> [Value] {
  :of_date(at, :month_day) = sign else return text.readings(sign)
  if at < text.dates.size and usual_month_day(text.dates[at]) is some(usual) { return [usual] }
  text.readings(sign)
}

// Whether the text would then have a restoration.
pub spec fn fits_as_usual(text: Passage, span: Span) -> Bool {
  opaque

  any days: List<Day> {
    is_laid_out(days, text, span)
      and every sign: TextSign { could_read(days, sign, usual_readings(text, sign)) }
  }
}

pub spec fn is_counted_as_usual(mended: Passage, text: Passage) -> Bool {
  same_shape(mended, text)
    and every sign: TextSign { mended.readings(sign) == usual_readings(text, sign) }
}

pub proof fn counting_as_usual(text: Passage, mended: Passage, span: Span) {
  require is_counted_as_usual(mended, text)
  claim fits_as_usual(text, span) == not nothing_fits(mended, span)

  passage.restorations_bear_out_every_sign(mended, span)
}
