// Damaged dates for generated tests, and a plain way to search them.
import ./calendar { Day, Sign }
import ./inscription { Inscription }

pub type NearbyDay = Int where -3_000_000 <= it <= 3_000_000
pub type Margin = Int where 0 <= it <= 1000

// What has happened to one sign. A number says how far off a false reading is.
pub type Wear = lost | clear | unsure(u8) | misread(u8)

// Starts from a real day, since readings that are drawn at random almost never fit one.
pub fn worn(day: Day, wear: [Wear; 9]) -> Inscription {
  var date = Inscription.new()
  for at, sign in Sign.all {
    values = sign.values()
    carved = sign.on(day)
    match wear[at] {
      :lost => {}
      :clear => date.read_as(sign, [carved])
      :unsure(offset) => date.read_as(sign, [carved, values[(Int(carved) + offset) % values.size]])
      :misread(offset) => date.read_as(sign, [values[(Int(carved) + offset) % values.size]])
    }
  }

  date
}

// Tries every day, going by these signs alone.
pub fn fitting_days(date: Inscription, signs: [Sign], first: Day, last: Day) -> List<Day> {
  var days = List<Day>()
  for day in first..=last {
    if signs.all(sign => date.is_lost(sign) or date.readings(sign).has(sign.on(day))) {
      days.push(day)
    }
  }

  days
}
