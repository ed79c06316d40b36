// What the title above a date's readings says.
import ./student { Student }

test "a lone date's title goes by its signs, even outside the span" {
  var student = Student.new()
  expect student.reads("Dc").contains("date 1 of 1: fits the day on the strips")
  expect student.app.matches().size == 0
}

test "a linked date's title goes by its list, and doesn't offer to replace the text" {
  var student = Student.new()
  expect student.reads("").contains("date 1 of 1: press e to enter one, or p to practice ─")
  expect student.reads("e9.8.9.13.0\ra+12.?.8\r")
    .contains("Inscription, date 2 of 2: press e to enter one ─")

  fits = "date 2 of 2: fits the day on the strips"
  expect student.reads("E5 Lamat\r\r").contains(fits)
  expect student.reads("z").contains("date 2 of 2 ─") and student.reads("Z").contains(fits)
}

test "a linked date doesn't fit a day that the rest of the text rules out" {
  var student = Student.new()
  screen = student.reads("e9.8.9.13.0\ra+12.?.8\rE5 Lamat\r\rz")
  expect screen.starts_with("9.9.2.17.8 5 Lamat") and not screen.contains("fits the")
}

test "a title that would be cut short says less" {
  var student = Student.new()
  expect student.reads("p\r").contains("date 1 of 1: fits the day on the strips")
  expect student.reads("pp\r").contains("the Altar of Worn Dots, date 1 of 1: fits the strips")
}
