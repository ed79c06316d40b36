// Typing an inscription, one sign at a time. A date can be typed straight through as it's written.
import ./calendar { Sign }
import ./inscription { Inscription }
import ./notation { Mistake }

pub type Entry {
  pub readonly sign: Sign = :baktun,
  // What has been typed for this sign. It replaces the sign's readings when the student moves on.
  pub readonly draft: Text? = none,
  pub readonly mistake: Mistake? = none,
}

pub fn Entry.new() -> Entry { Entry {} }

pub fn Entry.type_char(edit self, char: Char, edit date: Inscription) {
  if char == '.' { return @move(1, edit date) }
  if char.is_space() {
    // A second space in a row mustn't skip a sign.
    if @draft is not none { @move(1, edit date) }
    return
  }

  // A slash adds to the readings that are there, and anything else starts afresh.
  var text = @draft else if char == '/' { written(date, @sign) } else { "" }
  text.push_char(char)
  (@draft, @mistake) = (text, none)
}

// Stops at a sign that can't be read, or the rest would land in the wrong places.
pub fn Entry.paste(edit self, text: Str, edit date: Inscription) {
  for char in text.chars {
    @type_char(char, edit date)
    if @mistake is not none { return }
  }
}

pub fn Entry.backspace(edit self, date: Inscription) {
  var text = @draft else written(date, @sign)
  _ = text.pop()
  (@draft, @mistake) = (text, none)
}

pub fn Entry.mark_lost(edit self, edit date: Inscription) {
  date.read_as(@sign, [])
  (@draft, @mistake) = (none, none)
}

// Goes to another sign, around the ends, unless the draft can't be read.
pub fn Entry.move(edit self, step: Int, edit date: Inscription) {
  if @accept(edit date) {
    @sign = Sign.all[(Int(@sign) + step).floor_mod(Sign.all.size)]
  }
}

// Stores the draft as the sign's readings, or returns false and says what's wrong with it.
pub fn Entry.accept(edit self, edit date: Inscription) -> Bool {
  claim result or date == old date

  text = @draft else return true
  readings = notation.parse(@sign, text) catch mistake {
    @mistake = mistake
    return false
  }

  date.read_as(@sign, readings)
  (@draft, @mistake) = (none, none)
  true
}

fn written(date: Inscription, sign: Sign) -> Text {
  if date.is_lost(sign) { "" } else { notation.write(sign, date.readings(sign)) }
}
