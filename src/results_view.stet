// The panel that lists the days that fit, or says why there are none.
import extra/term_ui as ui
import extra/tui { Style }
import ./app { App }
import ./calendar { Day }
import ./diagnosis_view
import ./gregorian
import ./spans { Span }

pub fn show(edit app: App) {
  ui.panel(how_many_fit(app.matches().size), height: :fill, padding: (1, 0), () => {
    ui.label(describe_span(app.found.span), style: Style { dim: true })
    if app.diagnosis is some(found) {
      diagnosis_view.show(found, app.found.text, app.found.span)
    } else {
      match_list(edit app)
    }
  })
}

pub fn how_many_fit(count: Size) -> Text {
  match count {
    0 => "No day fits"
    1 => "1 day fits"
    else => "{count.with_commas()} days fit"
  }
}

fn describe_span(span: Span) -> Text {
  title = spans.preset_of(span)?.title else "Span"
  "{title}: {describe_day(span.first)} to {describe_day(span.last)}"
}

// The year tells apart two days that have the same Long Count.
fn describe_day(day: Day) -> Text { "{calendar.long_count(day)} ({gregorian.year(day)})" }

fn match_list(edit app: App) {
  selected = ui.list("matches", app.matches().size, app.selected, position => {
    day = app.matches().at(position)
    ui.row(gap: 1, () => {
      mark = if day == app.day { "▸" } else { " " }

      // A date that's hundreds of bak'tuns away outgrows its columns, and mustn't be cut short.
      ui.label("{mark} {calendar.long_count(day)}".pad_end(20), width: :fit)
      ui.label(calendar.calendar_round(day), width: :fixed(24))
      ui.label(gregorian.date(day).pad_start(16), width: :fit)
      ui.label(
        "#{(position + 1).with_commas()}",
        style: Style { dim: true },
        align: :right,
        width: :fill,
      )
    })
  })

  if selected != app.selected { app.select(selected) }
}
