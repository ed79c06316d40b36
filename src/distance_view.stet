// Draws the Distance Number that leads to the shown date, and one that's being typed.
import extra/tui { Run, Style }
import ./app { App }
import ./diagnosis_view
import ./distance_entry { DistanceEntry }
import ./notation
import ./passage { TextSign }

pub const hint = "+ forward, - back or +/- either, then up to five places with the k'ins last, as in +12.?.8/9. A place is a number, ? if it's lost, 6/8 or 6-8."

// Returns a row with the Distance Number that leads to the shown date, unless that's the first.
pub fn distance_row(app: App) -> List<Run>? {
  at = try Size.of(app.shown - 1)
  distance = app.found.text.distances[at]
  var signs: List<(TextSign, Text)> = [(:direction(at), notation.write_direction(distance))]
  for place in distance.written() {
    signs.push((:place(at, place), notation.write(place.sign, distance.places[Int(place)])))
  }

  // The marks come first, since long readings are cut short at the end of the row.
  var marks = signs.filter_map(((sign, _)) => app.conflict_with(sign)).sorted()
  marks.dedup()
  var runs = marks.map(position => Run {
    text: "{diagnosis_view.mark(position)} ",
    style: diagnosis_view.conflict_style,
  })

  runs.push(Run { text: "Distance Number from date {app.shown}: " })
  for position, (sign, text) in signs {
    if position > 1 { runs.push(Run { text: "." }) }
    is_blamed = app.conflict_with(sign) is not none
    runs.push(Run {
      text,
      style: if is_blamed { diagnosis_view.conflict_style } else { Style { bold: true } },
    })
  }

  runs
}

pub fn prompt(open: DistanceEntry) -> List<Run> {
  label = "Distance Number from date {open.leads_to} to date {open.leads_to + 1}: "
  [Run { text: label, style: Style { bold: true } }, Run { text: "{open.draft}▏" }]
}
