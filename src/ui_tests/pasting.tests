// Pasting a date, and what's left out after its month.
import /src/calendar
import /src/notation
import ./student { Student, date_after, down, escape, left, pasted }

test "a paste is typed, as far as its first mistake" {
  date = "9.12.11.5.18 6 Etz'nab 11 Yax"
  expect date_after("e{pasted("{date}\r\n")}") == notation.parse_date(date)
  expect date_after("e{pasted("9.1/.2.5")}") == notation.parse_date("9.?.?.?.? ? ? ? ?")
}

test "a second paste doesn't join the sign at which the first was refused" {
  expect date_after("e{pasted("9.1/.2")}{pasted("9.12.11.5.8")}\r")
    == notation.parse_date("9.?.?.?.? ? ? ? ?")
}

test "spaces around the dots of a paste skip no sign" {
  expect date_after("e{pasted("9.12. ? .5.8")}\r") == notation.parse_date("9.12.?.5.8 ? ? ? ?")
}

test "a dot after a sign's space skips nothing, even if one is typed and the other pasted" {
  var student = Student.new()
  keys = each("9 {pasted(". 12")}", "{pasted("9 ")}. 12")
  expect student.reads("e{keys}\r").contains("7,200 days fit")
  expect student.app.date() == notation.parse_date("9.12.?.?.? ? ? ? ?")
}

test "a date can be pasted in pieces that break in the middle of a sign" {
  var student = Student.new()
  pieces = pasted("9.12.1") + pasted("1.5.18 6 Etz'nab 11 Ya") + pasted("x")
  expect student.reads("e{pieces}\r").contains("1 day fits")
  expect student.app.date() == notation.parse_date("9.12.11.5.18 6 Etz'nab 11 Yax")
  expect calendar.full_date(student.app.matches().at(0)) == "9.12.11.5.18 6 Etz'nab 11 Yax"
}

test "a pasted month may have spaces in it" {
  (round, count, first) = each(
    ("6 Etz'nab 11 Yax / Sak", "197 days fit", "6 Etz'nab 11"),
    ("6 Etz'nab 11 Yax - Keh", "296 days fit", "6 Etz'nab 11"),
    ("10 Ajaw 8 Yax K'in", "98 days fit", "13.2.4.0.0 10 Ajaw 8 Yaxk'in"),
    ("6 Etz'nab 11 Yax.\n", "99 days fit", "6 Etz'nab 11 Yax"),
  )

  var student = Student.new()
  expect not student.reads("E{pasted(round)}").contains("Left out")
  expect student.reads("\r").contains(count)
  expect calendar.full_date(student.app.matches().at(0)).contains(first)
}

test "what follows the month in a paste doesn't replace the start of the date" {
  date = "13.0.0.0.0 4 Ajaw 8 Kumk'u"
  rest = each(" 11 Aug 3114 BCE", "\r10.4.0.0.0\r")
  expect date_after("e{pasted("{date}{rest}")}\r") == notation.parse_date(date)
}

test "a paste stays on the month, and says what it left out" {
  var student = Student.new()
  screen = student.reads("e{pasted("9.12.11.5.18 6 Etz'nab 11 Yax 29 Aug 683")}")
  expect screen.contains("Left out: 29 Aug 683") and student.app.entry?.sign == :month

  done = student.reads("\r")
  expect done.contains("1 day fits") and not done.contains("Left out")
  expect calendar.long_count(student.app.matches().at(0)) == "9.12.11.5.18"
}

test "a second month that isn't joined by a slash is left out, and that's said" {
  var student = Student.new()
  expect student.reads("E{pasted("6 Etz'nab 11 Yax or Sak")}").contains("Left out: or Sak")
  expect student.reads("\r").contains("99 days fit")
}

test "a slash adds to a pasted month, after what followed it was left out" {
  var student = Student.new()
  screen = student.reads("E{pasted("6 Etz'nab 11 Yax 29 Aug")}")
  expect screen.contains("Left out: 29 Aug") and screen.contains("99 days fit")

  done = student.reads("/sak\r")
  expect done.contains("197 days fit") and not done.contains("Left out")
  expect student.app.date() == notation.parse_date("?.?.?.?.? 6 Etz'nab 11 Yax/Sak")
}

test "once a pasted month is stored, a dot in the next paste isn't padding" {
  var student = Student.new()
  expect student.reads("w]E{pasted("4 Ajaw 8 Pop ")}{pasted(". Sak")}").contains("Left out: Sak")
  expect student.app.date() == notation.parse_date("?.?.?.?.? 4 Ajaw 8 Pop")
}

test "a space that's typed right after a pasted one skips no sign" {
  expect date_after("e{pasted(" ")} 9\r") == notation.parse_date("9.?.?.?.? ? ? ? ?")
}

test "any key clears what was left out, even one that the entry doesn't take" {
  var student = Student.new()
  expect student.reads("w]E{pasted("4 Ajaw 8 Kumk'u. 11 Aug\r\n3114")}")
    .contains("out: 11 Aug 3114")
  expect not student.reads(each(down, left, "\x7f", "/", " ", escape, pasted(" "))).contains("Left")
}

test "what's left out is cut short to fit, below the reason if the month was refused" {
  var student = Student.new()
  screen =
    student.reads("pa+1\re1/3/5/7\rE{pasted("4 Ajaw 8 {"x".repeat(150)}{" 29 Aug".repeat(99)}")}")
  expect screen.contains("No month begins with") and screen.contains("Left out: 29 Aug 29 Aug")
  expect student.reads(pasted("Yax")).contains("Left out: Yax")
  expect student.app.date().is_lost(:month)
}

// Pieces of a month's readings, and of what a book might print after them.
const month_pieces: [Str] = [
  "Yax", "K'in", "Sak", "Keh", "Mol", "k", "ya", "x", "/", "/", "-", "/Sak", "Yax/", "?", "or",
  "29",
]

const gaps: [Str] = [" ", " ", " ", "  ", "\u{a0}", "\r\n", ".", " . "]

type WordCount = Int where 1 <= it <= 6

test "every word that's pasted from the month on is read as the month, or is said to be left out" (
  choices: [(u8, u8); 6],
  count: WordCount,
) {
  words = choices[..count].map(choice => month_pieces[choice.0 % month_pieces.size].text())
  after = choices[..count].map(choice => gaps[choice.1 % gaps.size].text())
  text = List.filled_by(count, at => words[at] + after[at]).join("")

  // Try every number of words before the first dot. If none can be read, the first is refused.
  start = if text.starts_with("/") { "Pop" } else { "" }
  var wanted = notation.parse_date("?.?.?.?.? 4 Ajaw 8 Pop"), taken = 1, is_refused = true
  for size in 1..=(after.find_where(gap => gap.has('.')) else count - 1) + 1 {
    months = notation.parse(:month, start + words[..size].join("")) catch _ { continue }
    wanted.read_as(:month, months)
    (taken, is_refused) = (size, false)
  }

  var student = Student.new()
  screen = student.reads("w]E4 ajaw 8 pop\rE{pasted("4 Ajaw 8 {text}")}")
  open = student.app.entry else panic("the entry closed")
  expect student.app.date() == wanted and (open.mistake is not none) == is_refused
  if is_refused { expect open.draft == start + words[0] }

  expect screen.contains("Left out") == (taken < count)
  if taken < count {
    expect screen.replace(" ", "").replace(".", "").contains("Leftout:{words[taken..].join("")}╰")
  }

  expect open.sign == :month
}
