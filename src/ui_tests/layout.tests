// Fitting everything on a small screen.
import ./screen { expect_true_to }
import ./student { Student, pasted }

test "a screen of any size can be drawn" (columns: u8, rows: u8, state: u8) {
  var student = Student.new((Int(columns), Int(rows)))
  states = ["d", "ppp\r", "pppp", "ppppe25\r", "?", "ppa+1\rv", "ppa+1\rn"]
  _ = student.press(states[state % states.size])
}

test "a small screen says what size it needs" {
  var student = Student.new((60, 18))
  expect student.press("").contains("80×24 or more")
}

test "the strips shrink only when they have to" {
  var student = Student.new()
  expect student.press("pe").lines()[9].starts_with("╭")
  expect student.press("1/3/5.").lines()[7].starts_with("╭")
  expect student.press("\r").lines()[9].starts_with("╭")
}

test "the results keep two rows of a small screen, however much room the entry takes" {
  names = "imix/ik/akbal/kan/chik/kimi/man/lam/mul/ok/chu/eb/ben/ix/men/kib/kab/etz/kaw"
  many = "0/1/3/4/6/7/9/10/12/13/15/16"
  var student = Student.new()
  _ = student.reads(
    "pa+{[many; 5].map(place => place.text()).join(".")}\rE1/3/5/7 {names} {each("?", "9 wayeb")}\r"
  )
  _ = student.reads(
    each("", "E\t", "E\t{names}/{names}", "E\tka\r", "n+{many}.{many}.{many}\r", "a")
  )
  expect student.strips().starts_with("13 0 0 0 0")
}

test "a line that's too long to show keeps its end in sight, and the results too" {
  var student = Student.new()
  screen = student.press("pa+1\re1/3/5/7\r{each("e", "a")}{pasted("1/".repeat(400) + "19")}")
  expect screen.contains("/19▏") and screen.contains("Esc")
  span_row = screen.lines().find_where(line => line.contains("Classic:")) else panic("it's hidden")
  expect screen.lines()[span_row..=span_row + 2].all(line => line.starts_with("│"))
}

test "a match is shown in full, however many bak'tuns away it is" {
  var student = Student.new()
  student.app.turn_to(each(-8000, -420, 20, 400, 420, 800, 8000) * 144_000 - 1)
  _ = student.press("c[]")
  expect_true_to(student.frame(), student.app)
}
