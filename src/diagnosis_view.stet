// Tells the student why no day fits.
import extra/term_ui as ui
import extra/tui { Run, Style }
import ./calendar { Value }
import ./corrections { Correction }
import ./diagnosis { Conflict, Diagnosis }
import ./distance { forward }
import ./gregorian
import ./notation
import ./passage { Passage, TextSign }
import ./puuc { PuucOffer }
import ./spans { Span }
import ./widening { WideningOffer }

pub const conflict_style = Style { color: :red, bold: true }
const offer_style = Style { color: :green, bold: true }

// The same mark is put under each of the conflict's signs, so that it shows without color too.
pub fn mark(position: Size) -> Text { "✗{position + 1}" }

pub fn show(found: Diagnosis, text: Passage, span: Span) {
  // The scroll position is kept under this name, so each new diagnosis opens at its first conflict.
  signs = text.signs().map(sign => as_read(text, sign))
  ui.scroll("diagnosis of {signs} in {span}", () => {
    for position, conflict in found.conflicts {
      ui.row(gap: 1, () => {
        ui.label(mark(position), style: conflict_style)
        ui.text(describe(conflict), width: :fill)
      })
    }

    if found.puuc is some(offer) { show_puuc_offer(offer, text) }

    if found.corrections.is_empty() {
      ui.text("No one change of reading makes a day in this span fit.")
    } else {
      show_corrections(found.corrections, text)
    }

    if found.widening is some(offer) { show_widening_offer(offer, text) }
  })
}

// Signs that are in the same date or Distance Number are listed together, and it's named once.
fn describe(conflict: Conflict) -> Text {
  text = conflict.signs
  groups = text.surviving().chunks_by(sign => whereabouts(text, sign)).map(group => copy group)
  if groups.size > 1 {
    listed = groups.map(group => {
      group.map(sign => as_read(text, sign)).join(", ") + whereabouts(text, group[0])
    })

    return "No restoration in this span has {together(listed, "; ")}."
  }

  signs = groups[0].map(sign => as_read(text, sign))
  subject = if groups[0][0] is :of_date(_, _) { "day" } else { "restoration" }
  reach = if conflict.can_never_meet { "ever" } else { "in this span" }
  "No {subject} {reach} has {together(signs, ", ")}{whereabouts(text, groups[0][0])}."
}

fn together(take items: List<Text>, separator: Str, link: Str = "together with") -> Text {
  last = items.pop() else panic("there's nothing to list")
  if items.is_empty() { last } else { "{items.join(separator)} {link} {last}" }
}

fn whereabouts(text: Passage, sign: TextSign) -> Text {
  if text.dates.size == 1 { return "" }
  part = if sign is :of_date(_, _) { "" } else { "the Distance Number to " }
  " in {part}date {sign.date() + 1}"
}

fn as_read(text: Passage, sign: TextSign) -> Text {
  title = match sign {
    :of_date(_, of_date) => of_date.title
    :direction(_) => "direction"
    :place(_, place) => place.sign.title
  }

  "{title} {spelled(sign, text.readings(sign))}"
}

fn spelled(sign: TextSign, values: [Value]) -> Text {
  match sign {
    :of_date(_, of_date) => notation.write(of_date, values)
    :direction(_) => values.map(way => if way == forward { "forward" } else { "back" }).join("/")
    :place(_, place) => notation.write(place.sign, values)
  }
}

fn show_puuc_offer(offer: PuucOffer, text: Passage) {
  if offer.dates is [only] {
    sign = TextSign.of_date(only, :month_day)
    written = "{as_read(text, sign)}{whereabouts(text, sign)}"
    puuc_line("{written} counts as", spelled(sign, offer.mended.readings(sign)))
  } else {
    listed = together(offer.dates.map(at => "{at + 1}"), ", ", "and")
    puuc_line("the month days in dates {listed} each count", "one higher")
  }
}

fn puuc_line(subject: Str, usual: Str) {
  ui.styled_text([
    Run { text: "Puuc style? A day fits if {subject} " },
    Run { text: usual, style: offer_style },
    Run { text: ". Press u." },
  ])
}

// They're run together, since there can be more of them than a small terminal has rows left.
fn show_corrections(corrections: [Correction], text: Passage) {
  var runs: List<Run> = [Run { text: "Misread one? " }]
  for position, correction in corrections {
    sign = correction.sign
    lead = if position == 0 { "A day fits if" } else { ", or" }
    runs.push(Run { text: "{lead} {as_read(text, sign)}{whereabouts(text, sign)} is really " })
    runs.push(Run { text: spelled(sign, correction.values), style: offer_style })
  }

  runs.push(Run { text: "." })
  ui.styled_text(runs)
}

fn show_widening_offer(offer: WideningOffer, text: Passage) {
  date = if text.dates.size == 1 { "" } else { " date {offer.date + 1}" }
  ui.text(
    "Or widen the span: {calendar.full_date(offer.day)} ({gregorian.year(offer.day)}) fits{date}."
  )
}
