// Types into the built program, PROGRAM, on a terminal of its own, and checks what it draws.
//
// Keep this to starting, the largest searches and quitting. Test whole screens with a ui.Session.
import exec
import net
import settings
import tasks
import extra/tui

// Plays the program's output on `screen`, which is a terminal emulator, until that shows `text`.
fn wait_for(terminal: net.Conn, edit screen: tui.Pane, text: Str) {
  while not screen.frame(0).text().contains(text) {
    output = tasks.limit_waits(10s, () => terminal.next()) catch _ { none }
    _ = screen.push(output else panic("it didn't show {text}, but {screen.frame(0).text()}"))
  }
}

fn main() {
  program = settings.program("PROGRAM") else panic("PROGRAM isn't set")
  options = exec.Start {
    input: :terminal,
    output: :terminal,
    rows: 24,
    columns: 80,
    input_permit: exec.any_input(),
  }

  :started(child) = exec.start(program, options) else panic("it didn't start")
  terminal = Exec.stream(child, :input) else panic("it has no terminal")
  var screen = tui.Pane.new(80, 24, 0)
  wait_for(terminal, edit screen, "13.0.0.0.0 4 Ajaw 8 Kumk'u")
  terminal.add("d".bytes)
  wait_for(terminal, edit screen, "13.0.0.0.1 5 Imix 9 Kumk'u")

  // The widest preset with every sign lost is the longest list, and End goes to its last day.
  terminal.add("sss".bytes)
  wait_for(terminal, edit screen, "4,752,000 days fit")
  terminal.add("\x1b[F\r".bytes)
  wait_for(terminal, edit screen, "19.19.19.17.19 9 Kawak 12 Yaxk'in")

  // This is the slowest kind of conflict, since no sign lets the search skip ahead.
  terminal.add("e0-19.0-19.0-19.0-17.1-10.1-13.chuwen-ajaw\r".bytes)
  wait_for(terminal, edit screen, "No day ever has k'in 1-10 together with day name")

  // A month of many thousands of words, with pages after it, is read in one pass.
  month = "Yax / ".repeat(20_000) + "Sak" + " '".repeat(40_000)
  terminal.add("xE\x1b[200~6 Etz'nab 11 {month}{" and so on".repeat(20_000)}\x1b[201~".bytes)
  wait_for(terminal, edit screen, "Left out: and so on")
  terminal.add("\r".bytes)

  // Six dates in the Classic span, with a conflict that runs through them all. Every other place of
  // each Distance Number has every reading, so none can be skipped.
  terminal.add("Xsse....0\r".bytes)
  for date in 2..=6 {
    terminal.add("a+/-0-19.0-19.0-19.0-17.0-1\r".bytes)
    wait_for(terminal, edit screen, "date {date} of {date}")
  }

  terminal.add("e....10\r".bytes)
  wait_for(terminal, edit screen, "No restoration in this span has k'in 0 in date 1")

  // The last of those dates now looks Puuc, and u mends it.
  terminal.add("xE9 ajaw 17 mol\r1".bytes)
  wait_for(terminal, edit screen, "date 1 of 6")
  wait_for(terminal, edit screen, "month day 17 in date 6 counts as 18")
  terminal.add("u".bytes)
  wait_for(terminal, edit screen, "days fit")

  // Now two of them do.
  terminal.add("6E9 ajaw 17 mol\r1E9 ajaw 17 mol\r".bytes)
  wait_for(terminal, edit screen, "the month days in dates 1 and 6")
  terminal.add("u".bytes)
  wait_for(terminal, edit screen, "days fit")
  terminal.add("q".bytes)

  // Read to the end, since it can't end while the terminal's buffer is full.
  while tasks.limit_waits(10s, () => terminal.next()) is not none {}
  if not exec.wait_for_end(child) is :exited(0) { panic("it didn't end cleanly") }
}
