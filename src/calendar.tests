test "dates that the Maya wrote" {
  expect full_date(0) == "13.0.0.0.0 4 Ajaw 8 Kumk'u"
  expect full_date(1_243_615) == "8.12.14.8.15 13 Men 3 Sip"      // Tikal, Stela 29
  expect full_date(1_357_100) == "9.8.9.13.0 8 Ajaw 13 Pop"       // Pakal's birth
  expect full_date(1_386_478) == "9.12.11.5.18 6 Etz'nab 11 Yax"  // Pakal's death
  expect full_date(1_468_800) == "10.4.0.0.0 12 Ajaw 3 Wo"        // Tonina, Monument 101
  expect full_date(1_872_000) == "13.0.0.0.0 4 Ajaw 3 K'ank'in"   // Tortuguero, Monument 6
}

test "Palenque's dates before creation, just after it and far in the future" {
  expect full_date(-2440) == "12.19.13.4.0 8 Ajaw 18 Sek"
  expect full_date(542) == "13.0.1.9.2 13 Ik' 0 Ch'en"  // Carved as the end of Mol
  expect full_date(275_480) == "1.18.5.4.0 1 Ajaw 13 Mak"
  expect full_date(2_880_008) == "1.0.0.0.0.8 5 Lamat 1 Mol"
}

test "where the bak'tun's numbering changes" {
  expect full_date(-1) == "12.19.19.17.19 3 Kawak 7 Kumk'u"
  expect long_count(143_999) == "13.19.19.17.19" and long_count(144_000) == "1.0.0.0.0"
  expect long_count(-12 * baktun_days) == "1.0.0.0.0"
  expect long_count(-12 * baktun_days - 1) == "13.19.19.17.19"
  expect long_count(14 * baktun_days) == "14.0.0.0.0"
  expect long_count(400 * baktun_days) == "1.0.0.0.0.0.0"
}

test "Wayeb has five days" {
  expect calendar_round(16) == "7 Kib 4 Wayeb" and calendar_round(17) == "8 Kaban 0 Pop"
}

test "a Calendar Round names each of its days differently, and then repeats" {
  var names = Set<Text>()
  for day in 0..round_days { names.add(calendar_round(day)) }
  expect names.size == 260 * 73 and calendar_round(round_days) == calendar_round(0)
}

fn spelled(sign: Sign) -> Text { sign.values().map(value => sign.spell(value)).join(" ") }

// The proofs know names only by their positions.
test "the names are in their traditional order" {
  expect spelled(:day_name)
    == "Imix Ik' Ak'bal K'an Chikchan Kimi Manik' Lamat Muluk Ok "
      + "Chuwen Eb Ben Ix Men Kib Kaban Etz'nab Kawak Ajaw"
  expect spelled(:month)
    == "Pop Wo Sip Sotz' Sek Xul Yaxk'in Mol Ch'en Yax "
      + "Sak Keh Mak K'ank'in Muwan Pax K'ayab Kumk'u Wayeb"
}

test "a Long Count from 1.0.0.0.0 on adds up to its day, however many places it has" (later: u32) {
  day = 144_000 + Int(later)
  places = long_count(day).split('.').map(place => place.to_int() else panic("not a numeral"))
  var total = 0
  for at, place in places {
    base = if at == places.size - 2 { 18 } else { 20 }
    expect 0 <= place < base
    total = total * base + place
  }

  expect total == day and places[0] > 0
}

test "no day before creation has a sixth place" (earlier: u32) {
  expect long_count(-Int(earlier)).split('.').count() == 5
}
