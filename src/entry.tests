import ./calendar { Value }

type Separator = dot | space | spaces

table text_of(separator: Separator) -> Str {
  :dot    => "."
  :space  => " "
  :spaces => " \t "
}

fn date_of(chosen: [List<Value>; 9]) -> WornDate {
  var date = WornDate.new()
  for at, sign in Sign.all {
    date.read_as(sign, sign.values().filter(value => chosen[at].has(value)))
  }

  date
}

fn type_text(edit entry: Entry, text: Str, edit date: WornDate) {
  for char in text.chars { entry.type_char(char, edit date) }
}

test "a whole date, typed or pasted over another, lands sign for sign" (
  previous: [List<Value>; 9],
  chosen: [List<Value>; 9],
  separators: [Separator; 9],
  is_pasted: Bool,
) {
  wanted = date_of(chosen)
  var text = ""
  for at, sign in Sign.all {
    text.add(notation.write(sign, wanted.readings(sign)) + text_of(separators[at]))
  }

  var entry = Entry.new(), date = date_of(previous)
  if is_pasted {
    expect entry.paste(text, edit date) is none
  } else {
    type_text(edit entry, text, edit date)
    expect entry.accept(edit date)
  }

  expect date == wanted and entry.sign == :month and entry.draft is none
}

test "a slash adds a reading to those that the sign has" (chosen: [List<Value>; 9], sign: Sign) {
  before = date_of(chosen)
  var entry = Entry { sign }, date = copy before
  type_text(edit entry, "/{sign.spell(7)}", edit date)
  entry.move(1, edit date)

  // A lost sign has nothing to add to, so the slash is refused.
  var wanted = copy before
  if not before.is_lost(sign) {
    wanted.read_as(
      sign,
      sign.values().filter(value => value == 7 or before.readings(sign).has(value)),
    )
  }

  expect date == wanted and (entry.mistake is :missing) == before.is_lost(sign)
}

test "a paste changes nothing from its first mistake on" (
  previous: [List<Value>; 9],
  spoiled: Sign,
) {
  var text = "", wanted = date_of(previous)
  for sign in Sign.all {
    text.add(if sign == spoiled { "1/." } else { "{sign.spell(2)}." })
    if Int(sign) < Int(spoiled) { wanted.read_as(sign, [2]) }
  }

  var entry = Entry.new(), date = date_of(previous)
  expect entry.paste(text, edit date) is none
  expect date == wanted and entry.sign == spoiled and entry.draft == "1/"
}

test "a paste fills the signs from the open one to the month, whatever follows them" (
  previous: [List<Value>; 9],
  chosen: [List<Value>; 9],
  open: Sign,
  separators: [Separator; 9],
  following: List<Value>,
  remark: Text,
) {
  pasted = date_of(chosen)
  var text = "", wanted = date_of(previous)
  for sign in Sign.all[Int(open)..] {
    text.add(notation.write(sign, pasted.readings(sign)) + text_of(separators[Int(sign)]))
    wanted.read_as(sign, pasted.readings(sign))
  }

  // The remark is in brackets, or it could be more of the month.
  for numeral in following { text.add("{numeral}.") }
  text.add("({remark})")

  var entry = Entry { sign: open }, date = date_of(previous)
  left_out = entry.paste(text, edit date) else panic("nothing was left out")
  expect left_out.starts_with(following.map(numeral => "{numeral}.").join("") + "(")
  expect date == wanted and entry == Entry.new(:month)
}

type Spacing = nothing | space | spaces | no_break

table padding_text(padding: Spacing) -> Str {
  :nothing  => ""
  :space    => " "
  :spaces   => " \t "
  :no_break => "\u{a0}"
}

// A sign that's left out between two dots keeps the readings that it had.
test "spaces, typed or pasted, move no sign from the place that the dots give it" (
  previous: [List<Value>; 9],
  chosen: [List<Value>; 9],
  left_out: [Bool; 9],
  paddings: [(Spacing, Spacing); 9],
  is_pasted: Bool,
) {
  pasted = date_of(chosen)
  var text = "", wanted = date_of(previous)
  for at, sign in Sign.all {
    (before, after) = paddings[at]
    readings = if left_out[at] { "" } else { notation.write(sign, pasted.readings(sign)) }
    text.add("{padding_text(before)}{readings}{padding_text(after)}.")
    if not left_out[at] { wanted.read_as(sign, pasted.readings(sign)) }
  }

  var entry = Entry.new(), date = date_of(previous)
  if is_pasted {
    expect entry.paste(text, edit date) is none
  } else {
    // A Space that's typed before anything else is a key that goes to the next sign.
    type_text(edit entry, unicode.trim(text), edit date)
    expect entry.accept(edit date)
  }

  expect date == wanted and entry == Entry.new(:month)
}

test "a pasted month goes on from what was typed or pasted for it" {
  (first, second, months) = each(
    ("ya", "x 29 Aug", "Yax"),
    ("yax", " K'in", "Yaxk'in"),
    ("yax", " 29 Aug", "Yax"),
    ("yax\n", "/ Sak", "Yax/Sak"),
  )

  var entry = Entry.new(:month), date = WornDate.new()
  if each(true, false) {
    expect entry.paste(first, edit date) is none
  } else {
    type_text(edit entry, first, edit date)
  }

  _ = entry.paste(second, edit date)
  expect entry.accept(edit date) and date == notation.parse_date("?.?.?.?.? ? ? ? {months}")
}

type Move = space | forward | back | lose | type_two

test "Space goes to the next sign as an arrow does, except from the month" (moves: List<Move>) {
  var entry = Entry.new(), date = WornDate.new(), position = 0
  for move in moves {
    match move {
      :space => entry.type_char(' ', edit date)
      :forward => entry.move(1, edit date)
      :back => entry.move(-1, edit date)
      :lose => entry.mark_lost(edit date)
      :type_two => {
        type_text(edit entry, if entry.sign is :month { "?." } else { "?.?" }, edit date)
        entry.move(1, edit date)
      }
    }

    steps = if position == 8 { [0, 1, -1, 0, 1] } else { [1, 1, -1, 0, 2] }
    position = (position + steps[Int(move)]).floor_mod(9)
    expect Int(entry.sign) == position
  }
}
