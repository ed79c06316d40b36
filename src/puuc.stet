// Some scribes, above all in the Puuc hills, wrote the month day one lower than usual. This
// module says which dates look that way, and when the student is offered the usual count.
import ./calendar { Day, Sign, Value }
import ./passage { Passage, TextSign, could_read, is_laid_out, nothing_fits, same_shape }
import ./restorations { Restorer }
import ./spans { Span }
import ./worn_date { WornDate }

// Whether the day name and the month day each have one reading, the name falls on the month day
// `usual`, and the one that's written is one lower.
spec fn looks_puuc(date: WornDate, usual: Value) -> Bool {
  (names, written) = (date.readings(:day_name), date.readings(:month_day))
  names.size == 1 and written.size == 1 and written[0] + 1 == usual and ever_meet(names[0], usual)
}

spec fn ever_meet(name: Value, month_day: Value) -> Bool {
  opaque

  any day: Day {
    Sign.day_name.on(day) == name and Sign.month_day.on(day) == month_day
  }
}

// Returns the month day as it's usually counted, or none if the date doesn't look Puuc.
fn usual_month_day(date: WornDate) -> Value? {
  claim every value: Value { (result == value) == looks_puuc(date, value) }

  [name] = date.readings(:day_name) else return none
  [written] = date.readings(:month_day) else return none
  usual = try Value.of(written + 1)
  if falls_on(name, usual) { usual } else { none }
}

// A Haab is five days longer than 18 turns of the day names, so a name keeps to every fifth month
// day. The first, Imix, has 4, 9, 14 and 19.
fn falls_on(name: Value, month_day: Value) -> Bool {
  claim result == ever_meet(name, month_day)

  // Day 17 is 0 Pop, and four Haabs bring each of a month day's four names.
  prove if month_day % 5 == (name + 4) % 5 {
    day = 17 + month_day + 365 * ((name + 24 - month_day) % 20 / 5)
    Sign.day_name.on(day) == name and Sign.month_day.on(day) == month_day
  }

  month_day % 5 == (name + 4) % 5
}

// What a sign of the text reads once each date that looks Puuc has its usual month day.
spec fn usual_readings(text: Passage, sign: TextSign) -> [Value] {
  :of_date(at, :month_day) = sign else return text.readings(sign)
  if at < text.dates.size and usual_month_day(text.dates[at]) is some(usual) { return [usual] }
  text.readings(sign)
}

// Whether the text would then have a restoration.
pub spec fn fits_as_usual(text: Passage, span: Span) -> Bool {
  opaque

  any days: List<Day> {
    is_laid_out(days, text, span)
      and every sign: TextSign { could_read(days, sign, usual_readings(text, sign)) }
  }
}

spec fn is_counted_as_usual(mended: Passage, text: Passage) -> Bool {
  same_shape(mended, text)
    and every sign: TextSign { mended.readings(sign) == usual_readings(text, sign) }
}

proof fn counting_as_usual(text: Passage, mended: Passage, span: Span) {
  require is_counted_as_usual(mended, text)
  claim fits_as_usual(text, span) == not nothing_fits(mended, span)

  passage.restorations_bear_out_every_sign(mended, span)
}

// The dates at these positions look Puuc, and `mended`, which has their usual month days, has a
// restoration.
pub data PuucOffer { dates: List<Size>, mended: Passage }

// Looking Puuc isn't enough. The offer promises that a day fits, and something else may be wrong
// too.
pub spec fn is_due(offer: PuucOffer, text: Passage, span: Span) -> Bool {
  lists_puuc_dates(offer.dates, text, text.dates.size)
    and is_counted_as_usual(offer.mended, text)
    and not nothing_fits(offer.mended, span)
}

// Whether these are the positions of the dates that look Puuc, among the first `count`.
spec fn lists_puuc_dates(dates: [Size], text: Passage, count: Int) -> Bool {
  every at: Size {
    dates.has(at)
      == (at < count and at < text.dates.size and usual_month_day(text.dates[at]) is not none)
  }
}

pub fn find_offer(text: Passage, span: Span) -> PuucOffer? {
  proved require nothing_fits(text, span)
  claim (result is not none) == fits_as_usual(text, span)
  claim if result is some(offer) { is_due(offer, text, span) }

  var dates = List<Size>(), mended = copy text
  for at, date in text.dates {
    invariant if dates.is_empty() { mended == text }
    invariant every sign: TextSign {
      mended.readings(sign)
        == if sign.date() < at { usual_readings(text, sign) } else { text.readings(sign) }
    }

    usual = usual_month_day(date) else continue
    dates.push(at)
    mended.read_as(:of_date(at, :month_day), [usual])
  }

  proof counting_as_usual(text, mended, span)
  first = try dates.first()
  var restorer = Restorer.new(span)
  if restorer.can_restore(mended, first) { PuucOffer { dates, mended } } else { none }
}

// Whether the month days of just these dates are one higher, and each was one that looked Puuc.
pub spec fn raises_only(dates: [Size], before: Passage, after: Passage) -> Bool {
  same_shape(after, before) and every sign: TextSign {
    if sign is :of_date(at, :month_day) and dates.has(at) {
      at < before.dates.size
        and after.readings(sign) is [usual]
        and looks_puuc(before.dates[at], usual)
    } else {
      after.readings(sign) == before.readings(sign)
    }
  }
}
