// Typing a Distance Number, on one line. Nothing is stored until the whole line is accepted.
import ./distance { Distance }
import ./notation { Mistake }

pub type DistanceEntry {
  // The position of the date that it leads to, which is past the last if it's to add one.
  pub readonly leads_to: Size,
  pub readonly draft: Text = "",
  // Why the draft was refused, until it's changed.
  pub readonly mistake: Mistake? = none,
}

pub fn DistanceEntry.new(leads_to: Size) -> DistanceEntry { DistanceEntry { leads_to } }

// A line break in a paste is only a space.
pub fn DistanceEntry.type_char(edit self, char: Char) {
  @draft.push_char(if char.is_space() { ' ' } else { char })
  @mistake = none
}

pub fn DistanceEntry.paste(edit self, text: Str) {
  for char in text.chars { @type_char(char) }
}

pub fn DistanceEntry.backspace(edit self) {
  _ = @draft.pop()
  @mistake = none
}

// Returns what was typed, or none and says what's wrong with it.
pub fn DistanceEntry.accept(edit self) -> Distance? {
  claim @draft == old @draft and @leads_to == old @leads_to
  claim if notation.parse_distance(@draft) returns typed {
    result == typed
  } else {
    result is none and @mistake is not none
  }

  notation.parse_distance(@draft) catch mistake {
    @mistake = mistake
    return none
  }
}
