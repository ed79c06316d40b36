// The dialog that shows the whole text, as far as it has been restored.
import extra/term_ui as ui
import extra/tui { Style }
import ./app { App }
import ./calendar
import ./gregorian
import ./notation
import ./restorations { Restorations }
import ./results_view
import ./search { Matches }

pub fn show(edit app: App) {
  ui.dialog("text", "The whole text (Esc closes this)", width: :fixed(78), () => {
    for at, matches in app.found.lists {
      if at > 0 { row("", describe_distance(app.found, at - 1)) }
      row("date {at + 1}", describe_date(matches))
    }

    if ui.is_pressed(:escape) { app.shows_text = false }
  })
}

fn row(label: Str, content: Str) {
  ui.row(gap: 2, () => {
    ui.label(label, style: Style { bold: true }, width: :fixed(6))
    ui.text(content, width: :fill)
  })
}

fn describe_date(matches: Matches) -> Text {
  day = matches.only() else return results_view.how_many_fit(matches.size)
  "{calendar.full_date(day)} · {gregorian.date(day)}"
}

fn describe_distance(found: Restorations, at: Size) -> Text {
  distance = found.text.distances[at]
  readings = notation.write_distance(distance)
  (some(from), some(to)) = (found.lists[at].only(), found.lists[at + 1].only()) else return readings
  "{readings}, restored as {notation.write_distance(distance.restored(from, to))}"
}
