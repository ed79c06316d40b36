// Some scribes, above all in the Puuc hills, wrote the month day one lower than usual.
import ./calendar { Value }
import ./inscription { Inscription }

// Returns the month day as it's usually counted, or none if the date doesn't look Puuc.
pub fn usual_month_day(date: Inscription) -> Value? {
  [name] = date.readings(:day_name) else return none
  [written] = date.readings(:month_day) else return none
  usual = try Value.of(written + 1)
  if falls_on(name, usual) { usual } else { none }
}

// A Haab is five days longer than 18 turns of the day names, so a name keeps to every fifth month
// day. The first, Imix, has 4, 9, 14 and 19.
fn falls_on(name: Value, month_day: Value) -> Bool { month_day % 5 == (name + 4) % 5 }
