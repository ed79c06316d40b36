// Tells the student why no day fits.
import extra/term_ui as ui
import extra/tui { Run, Style }
import ./calendar { Sign }
import ./diagnosis { Conflict, Correction, Diagnosis }
import ./gregorian
import ./inscription { Inscription }
import ./notation
import ./search { Span }

pub const conflict_style = Style { color: :red, bold: true }

// The same mark is put under each of the conflict's signs, so that it shows without color too.
pub fn mark(position: Size) -> Text { "✗{position + 1}" }

pub fn show(found: Diagnosis, date: Inscription, span: Span) {
  // The scroll position is kept under this name, so each new diagnosis opens at its first conflict.
  signs = Sign.all.map(sign => as_read(date, sign))
  ui.scroll("diagnosis of {signs} in {span}", () => {
    for position, conflict in found.conflicts {
      ui.row(gap: 1, () => {
        ui.label(mark(position), style: conflict_style)
        ui.text(describe(conflict), width: :fill)
      })
    }

    if found.corrections.is_empty() {
      ui.text("No one change of reading makes a day in this span fit.")
    } else {
      show_corrections(found.corrections, date)
    }

    if found.elsewhere is some(day) {
      ui.text("Or widen the span: {calendar.full_date(day)} ({gregorian.year(day)}) fits.")
    }
  })
}

fn describe(conflict: Conflict) -> Text {
  var signs = conflict.signs.surviving().map(sign => as_read(conflict.signs, sign))
  last = signs.pop() else panic("a conflict has no signs")
  listed = if signs.is_empty() { last } else { "{signs.join(", ")} together with {last}" }
  "No day {if conflict.can_never_meet { "ever" } else { "in this span" }} has {listed}."
}

fn as_read(date: Inscription, sign: Sign) -> Text {
  "{sign.title} {notation.write(sign, date.readings(sign))}"
}

// They're run together, since there can be more of them than a small terminal has rows left.
fn show_corrections(corrections: [Correction], date: Inscription) {
  var runs: List<Run> = [Run { text: "Misread one? " }]
  for position, correction in corrections {
    values = notation.write(correction.sign, correction.values)
    runs.push(Run {
      text: "{if position == 0 { "A day fits if" } else { ", or" }} {as_read(date, correction.sign)} is really ",
    })

    runs.push(Run { text: values, style: Style { color: :green, bold: true } })
  }

  runs.push(Run { text: "." })
  ui.styled_text(runs)
}
