// The stretch of days that's searched, and the presets that one key offers.
import ./calendar { Day, baktun_days, katun_days }

// Both of its ends are included.
pub data Span { first: Day, last: Day } where first <= last

const classic_end = 10 * baktun_days + 4 * katun_days

pub table Preset   | title: Str         | first: Day                        | last: Day {
  creation_to_2012 | "Creation to 2012" | 0                                 | 13 * baktun_days
  classic          | "Classic"          | 8 * baktun_days + 12 * katun_days | classic_end
  late_classic     | "Late Classic"     | 9 * baktun_days + 8 * katun_days  | classic_end
  both_eras        | "Both eras"        | -13 * baktun_days                 | 20 * baktun_days - 1
}

pub fn Preset.span(self) -> Span { Span { first: @first, last: @last } }

pub fn preset_of(span: Span) -> Preset? { Preset.all.first_where(preset => preset.span() == span) }

// Returns the preset after this span, or the first if the student made the span.
pub fn next(span: Span) -> Span {
  position = if preset_of(span) is some(preset) { Int(preset) + 1 } else { 0 }
  Preset.all[position % Preset.all.size].span()
}
