fn complaint(sign: Sign, text: Str) -> Text {
  _ = parse(sign, text) catch mistake { return mistake.message() }
  "accepted"
}

test "a numeral can be certain, lost, or one of several" {
  expect parse(:tun, "12") == [12] and parse(:tun, "0") == [0]
  expect parse(:tun, "?") == [] and parse(:tun, "") == []
  expect parse(:tun, "13/11/13") == [11, 13]
  expect parse(:tun, "17/10-12/11") == [10, 11, 12, 17]
}

test "a name needs no capital, no apostrophe and no more letters than tell it apart" {
  expect parse(:day_name, each("Etz'nab", "ETZNAB", "et", "Etz’nab", "Etzʼnab")) == [17]
  expect parse(:month, "yax") == [9] and parse(:month, "yaxk") == [6]
  expect parse(:day_name, "aj/im") == [0, 19] and parse(:month, "pop-sip") == [0, 1, 2]
}

test "what can't be read is refused, with the reason" {
  expect complaint(:winal, "18") == "The winal is a number from 0 to 17."
  expect complaint(:day_number, each("0", "14", "x", "+3", "3/?", "99999999999999999999999"))
    == "The day number is a number from 1 to 13."
  expect complaint(:month, "ajaw") == "No month begins with \"ajaw\"."
  expect complaint(:day_name, "ka") == "\"ka\" could be K'an or Kaban or Kawak."
  expect complaint(:tun, each("3/", "-3", "/")) == "A reading is missing beside the / or the -."
  expect complaint(:month, "'") == "A reading is missing beside the / or the -."
  expect complaint(:tun, "9-3") == "Put the earlier end of a range first."
}

expect write(:tun, [1, 2, 5, 6, 7, 19]) == "1/2/5-7/19" and write(:tun, []) == "?"
expect write(:month, [0, 1, 2]) == "Pop/Wo/Sip"

test "any readings are read back as they were written" (sign: Sign, chosen: List<Value>) {
  readings = sign.values().filter(value => chosen.has(value))
  expect parse(sign, write(sign, readings)) == readings
}

test "no text gives a sign a value that it can't have" (sign: Sign, text: Text) {
  readings = parse(sign, text) catch _ { return }
  expect readings.all(value => sign.lowest <= value <= sign.highest)
}

test "a day fits if it has one of the readings of each sign that survives" {
  pakal = 1_386_478
  expect parse_date("9.12.11.5.18 6 Etz'nab 11 Yax").fits(pakal)
  expect parse_date("9.?.10-14.5.? 6/7 Etz'nab ? Yax/Sak").fits(pakal)
  expect not parse_date("9.?.10-14.5.? 6/7 Etz'nab ? Ch'en/Sak").fits(pakal)
  expect parse_date("9.12.11.5.18 6 Etz'nab 11") fails :missing
}

test "a range is every value from one end to the other, and no other" {
  sign = each(Sign.all)
  for first in sign.values() {
    for last in sign.values() {
      text = "{sign.spell(first)}-{sign.spell(last)}"
      if first <= last {
        expect parse(sign, text) == sign.values().filter(value => first <= value <= last)
      } else {
        expect parse(sign, text) fails :backward_range
      }
    }
  }
}

test "the start of a name is never read as another name, unless it's the whole of that one" {
  sign = each(Sign.day_name, Sign.month)
  for value in sign.values() {
    name = sign.spell(value).replace("'", "")
    for length in 1..=name.size {
      start = name[..length]
      rivals = sign.values().count(other => sign.spell(other).replace("'", "").starts_with(start))
      if start == "Yax" {
        expect parse(sign, start) == [9]
      } else if rivals == 1 {
        expect parse(sign, start) == [value]
      } else {
        expect parse(sign, start) fails :ambiguous_name(_, _)
      }
    }
  }
}

test cut_month {
  "Yax / Sak 29 Aug" => ("Yax/Sak", "29 Aug")
  "Yax K'in. / Sak"  => ("YaxK'in", ". / Sak")
  "Aug 683"          => ("Aug", "683")
  " . Yax"           => ("", ". Yax")
}

fn distance_complaint(line: Str) -> Text {
  _ = parse_distance(line) catch mistake { return mistake.message() }
  "accepted"
}

test "a Distance Number is a direction and up to five places, k'ins last" {
  expect parse_distance("+12.?.8/9") == Distance.new([forward], [[8, 9], [], [12]])
  expect parse_distance("-1.2.3.4.5") == Distance.new([back], [[5], [4], [3], [2], [1]])
  expect parse_distance("+/-0-1") == Distance.new([], [[0, 1]])
  expect parse_distance(" + 17 . 19 ") == parse_distance("+17.19")
}

test "a Distance Number that can't be read is refused, with the reason" {
  expect distance_complaint(each("12.9.8", "", "?"))
    == "Begin with + for forward, - for back or +/- for either."
  expect distance_complaint(each("+", "+/- ")) == "Give at least the k'ins after the direction."
  expect distance_complaint("+1.18.0") == "The winal is a number from 0 to 17."
  expect distance_complaint(each("+20", "+1 2", "++1")) == "The k'in is a number from 0 to 19."
  expect distance_complaint(each("+1..2", "+1.", "-.1", "+1. .2"))
    == "A place is empty. Type ? if it's lost."
  expect distance_complaint("+1.0.0.0.0.0") == "A Distance Number has five places at most."
  expect distance_complaint(each("+-1", "+/1")) == "A reading is missing beside the / or the -."
}

test "any Distance Number is read back as it was written" (chosen: [List<Value>; 5]) {
  places = List.filled_by(each(1..6), at => {
    Place.all[at].sign.values().filter(value => chosen[at].has(value))
  })

  directions: List<Readings> = [[], [forward], [back]]
  for direction in directions {
    written = Distance.new(direction, places)
    expect parse_distance(write_distance(written)) == written
  }
}
