// How a sign's readings are typed and shown: "12", "11/13", "10-14", "Ajaw/Imix", or "?" if lost.
// A Distance Number is a direction and a row of those, as in "+12.?.8/9".
import unicode
import ./calendar { Sign, Value }
import ./distance { Distance, Place, back, forward }
import ./passage { Passage }
import ./worn_date { WornDate, Readings, are_possible }

pub type Mistake =
  | missing
  | not_a_numeral(Sign)
  | unknown_name(Sign, Text)
  | ambiguous_name(Text, List<Text>)
  | backward_range
  | no_direction
  | no_places
  | empty_place
  | too_many_places

pub fn Mistake.message(self) -> Text {
  match self {
    :missing => "A reading is missing beside the / or the -."
    :not_a_numeral(sign) => "The {sign.title} is a number from {sign.lowest} to {sign.highest}."
    :unknown_name(sign, typed) => "No {sign.title} begins with \"{typed}\"."
    :ambiguous_name(typed, names) => "\"{typed}\" could be {names.join(" or ")}."
    :backward_range => "Put the earlier end of a range first."
    :no_direction => "Begin with + for forward, - for back or +/- for either."
    :no_places => "Give at least the k'ins after the direction."
    :empty_place => "A place is empty. Type ? if it's lost."
    :too_many_places => "A Distance Number has five places at most."
  }
}

// Returns the readings in ascending order, each once.
pub fn parse(sign: Sign, text: Str) -> Readings {
  claim if succeeds { are_possible(sign, result) }

  // Only a sign that's left blank or marked with ? is lost.
  claim if succeeds { result.is_empty() == (text == "" or text == "?") }

  var readings = Readings()
  if text == "" or text == "?" { return readings }

  for part in text.split('/') {
    (first, last) = parse_part(sign, part)
    for value in first..last + 1 {
      invariant are_possible(sign, readings) and (value == first or not readings.is_empty())

      readings.push_unique(value)
    }
  }

  readings.sorted()
}

// Reads what goes between slashes, and returns the ends of its range, which may be one value.
fn parse_part(sign: Sign, part: Str) -> (Value, Value) {
  (from, to) = part.cut('-')
  first = parse_value(sign, from)
  last = parse_value(sign, to else from)
  if last < first { fail Mistake.backward_range }
  (first, last)
}

// Returns the month that a paste begins with, without its spaces, and what follows it. The month is
// the most words, before any dot, that can be read once they're run together, or else just the
// first.
pub fn cut_month(text: Str) -> (Text, Text) {
  (before_dot, _) = text.cut('.')
  words = unicode.words(before_dot)
  count = words_in_month(words)
  (words[..count].join(""), words[count..].join(" ") + text[before_dot.size..])
}

fn words_in_month(words: [Str]) -> Size {
  // A paste can be pages long, so what's before a slash is read only once, and the search stops as
  // soon as no more words could help.
  var count = min(words.size, 1), part = ""
  for at, word in words {
    for char in name_key(word).chars {
      if char == '/' {
        _ = parse_part(:month, part) catch _ { return count }
        part.clear()
      } else {
        part.push_char(char)
      }
    }

    _ = parse_part(:month, part) catch mistake {
      if mistake is :unknown_name(_, _) { return count }
      continue
    }

    count = at + 1
  }

  count
}

fn parse_value(sign: Sign, typed: Str) -> Value {
  claim if succeeds { sign.lowest <= result <= sign.highest }

  if name_key(typed).is_empty() { fail Mistake.missing }
  if sign.has_names() { return parse_name(sign, typed) }

  number = typed.parse_digits(10) else fail Mistake.not_a_numeral(sign)
  if not sign.lowest <= number <= sign.highest { fail Mistake.not_a_numeral(sign) }
  Value(number)
}

// The start of a name is enough. A whole name comes first, or Yax would be lost to Yaxk'in.
fn parse_name(sign: Sign, typed: Str) -> Value {
  key = name_key(typed)
  found = sign.values().filter(value => name_key(sign.spell(value)).starts_with(key))
  if found.first_where(value => name_key(sign.spell(value)) == key) is some(whole) { return whole }

  match found {
    [] => fail Mistake.unknown_name(sign, typed)
    [only] => only
    else => fail Mistake.ambiguous_name(typed, found.map(value => sign.spell(value)))
  }
}

// Books print the glottal stop in several ways, and it never tells two names apart.
fn name_key(name: Str) -> Text {
  name.lower_ascii().replace("'", "").replace("’", "").replace("ʼ", "")
}

// Returns what goes between the slashes. Three or more numerals in a row become a range.
pub fn parts(sign: Sign, readings: [Value]) -> List<Text> {
  if readings.is_empty() { return ["?"] }

  var written = List<Text>(), start = 0
  while start < readings.size {
    var end = start + 1
    while end < readings.size and readings[end] == readings[end - 1] + 1 { end += 1 }
    if sign.has_names() or end - start < 3 {
      written.append(readings[start..end].map(value => sign.spell(value)))
    } else {
      written.push("{readings[start]}-{readings[end - 1]}")
    }

    start = end
  }

  written
}

pub fn write(sign: Sign, readings: [Value]) -> Text { parts(sign, readings).join("/") }

// Reads all nine signs, as in "9.12.?.5.18 6/7 Etz'nab ? Yax".
pub fn parse_date(line: Str) -> WornDate {
  fields = line.replace(".", " ").words().map(word => word.text())
  if fields.size != Sign.all.size { fail Mistake.missing }

  var date = WornDate.new()
  for at, sign in Sign.all { date.read_as(sign, parse(sign, fields[at])) }
  date
}

// Reads dates and Distance Numbers in turn, with commas between them, as in:
//
//     9.8.9.13.0 ? ? ? ?, +12.?.8, ?.?.?.?.? 5 Lamat ? ?
pub fn parse_text(line: Str) -> Passage {
  fields = line.split(',').list()
  if fields.size % 2 == 0 { fail Mistake.missing }

  var text = Passage.new(parse_date(fields[0]))
  for at in 1..fields.size by 2 {
    text.add(parse_distance(fields[at]), parse_date(fields[at + 1]))
  }

  text
}

pub fn parse_distance(line: Str) -> Distance {
  (direction, rest) = cut_direction(line.trim())
  if rest.is_blank() { fail Mistake.no_places }

  fields = rest.split('.').map(field => field.trim().text())
  if fields.size > Place.all.size { fail Mistake.too_many_places }
  if fields.any(field => field.is_empty()) { fail Mistake.empty_place }

  var places = List<Readings>()
  for at in 0..fields.size {
    places.push(parse(Place.all[at].sign, fields[fields.size - 1 - at]))
  }

  Distance.new(direction, places)
}

fn cut_direction(line: Str) -> (Readings, Str) {
  if line.strip_prefix("+/-") is some(rest) { return ([], rest) }
  if line.strip_prefix("+") is some(rest) { return ([forward], rest) }
  ([back], line.strip_prefix("-") else fail Mistake.no_direction)
}

pub fn write_direction(distance: Distance) -> Str {
  if not distance.may_go(back) { "+" } else if distance.may_go(forward) { "+/-" } else { "-" }
}

pub fn write_distance(distance: Distance) -> Text {
  places = distance.written().map(place => write(place.sign, distance.places[Int(place)]))
  "{write_direction(distance)}{places.join(".")}"
}
