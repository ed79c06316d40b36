// The dialog that explains every key.
import extra/term_ui as ui
import extra/tui { Style }
import ./app { App }

const topics: [(Str, Str)] = [
  ("d w t", "Turn a day (also ← →), a winal of 20 days or a tun of 360"),
  ("k b", "Turn a k'atun of 20 tuns or a bak'tun of 400"),
  ("z h r", "Turn a Tzolk'in, a Haab or a Calendar Round of 52 Haabs"),
  ("Shift", "With any of those letters, turn backward"),
  ("o", "Return to day zero, 13.0.0.0.0 4 Ajaw 8 Kumk'u"),
  ("", ""),
  ("e", "Enter signs, as in 9.12.?.5/6.10-19 6 etz ? yax"),
  ("", "? is a lost sign, 5/6 is either, and 10-19 is a range"),
  ("E", "Enter signs from the day number, for a bare Calendar Round"),
  ("u", "Count a Puuc-style month day one higher, if that's offered"),
  ("c x", "Copy the day on the strips as the shown date, or clear it"),
  ("a A", "Add a date by a Distance Number like +12.?.8, or remove one"),
  ("n", "Retype the Distance Number that leads to the shown date"),
  ("1-6 v", "Show that date of the text, or the whole text"),
  ("X p", "Clear the whole text, or take the next one to practice on"),
  ("", ""),
  ("s", "Search the next preset span"),
  ("[ ]", "Start or end the span at the day on the strips"),
  ("↑ ↓", "Browse the days that fit, as do PgUp, PgDn, Home and End"),
  ("Enter", "Turn every strip to the selected day"),
  ("", ""),
  ("• ┃ (≡)", "Below the strips, a dot is 1, a bar is 5 and a shell is 0"),
]

pub fn show(edit app: App) {
  ui.dialog("help", "Keys (Esc closes this)", width: :fixed(74), () => {
    for (keys, effect) in topics {
      ui.row(gap: 2, () => {
        ui.label(keys, style: Style { bold: true }, align: :right, width: :fixed(8))
        ui.text(effect, width: :fill)
      })
    }

    closing_keys: [tui.Key] = [:escape, :enter, :char('?'), :char('q')]
    for key in closing_keys {
      if ui.is_pressed(key) { app.shows_help = false }
    }
  })
}
