// Typing a date, one sign at a time. A date can be typed straight through as it's written.
import unicode
import ./calendar { Sign }
import ./notation { Mistake }
import ./worn_date { WornDate }

// What would only pad a date's text if it came next, and so mustn't skip a sign. After "9." that's
// spaces, and after "9 " it's one dot too.
pub type Padding = nothing | spaces | spaces_and_dot

pub type Entry {
  pub readonly sign: Sign = :baktun,
  // What has been typed for this sign. It replaces the sign's readings when the student moves on.
  pub readonly draft: Text? = none,
  // Why the draft was refused. Typing is ignored until it's mended.
  pub readonly mistake: Mistake? = none,
  pub readonly padding: Padding = :nothing,
}
  claim if @mistake is not none { @draft is some(text) and notation.parse(@sign, text) fails _ }

// Whether the other eight signs have the readings that they had.
pub spec fn changes_only(sign: Sign, before: WornDate, after: WornDate) -> Bool {
  every other: Sign {
    other == sign or after.readings(other) == before.readings(other)
  }
}

// Whether the draft has become the readings of the sign that it was typed for, and of no other. If
// there's no draft, or it can't be read, nothing may have changed.
pub spec fn is_stored(entry: Entry, before: WornDate, after: WornDate) -> Bool {
  text = entry.draft else return after == before
  if notation.parse(entry.sign, text) returns readings {
    after.readings(entry.sign) == readings and changes_only(entry.sign, before, after)
  } else {
    after == before
  }
}

pub spec fn is_readable(entry: Entry) -> Bool {
  text = entry.draft else return true
  notation.parse(entry.sign, text) returns _
}

// Whether the entry has gone `step` signs along with no draft, so that what was typed for one sign
// can't land in another. A draft that can't be read keeps it where it was, with the reason.
pub spec fn has_moved(before: Entry, after: Entry, step: Int) -> Bool {
  if is_readable(before) {
    Int(after.sign) == (Int(before.sign) + step).floor_mod(9) and after.draft is none
  } else {
    after.sign == before.sign and after.draft == before.draft and after.mistake is not none
  }
}

// Whether typing this character goes to the next sign.
pub spec fn moves_on(entry: Entry, char: Char) -> Bool {
  if entry.sign is :month { return false }
  if char == '.' {
    return entry.draft is not none or entry.padding is not :spaces_and_dot
  }

  char.is_space() and (entry.draft is not none or entry.padding is :nothing)
}

// Whether the entry hasn't gone back or around, and the signs before the open one are as they were.
pub spec fn leaves_earlier_signs(
  open: Entry,
  next: Entry,
  before: WornDate,
  after: WornDate,
) -> Bool {
  Int(next.sign) >= Int(open.sign) and every sign: Sign {
    Int(sign) >= Int(open.sign) or after.readings(sign) == before.readings(sign)
  }
}

pub fn Entry.new(sign: Sign = :baktun) -> Entry {
  claim result.sign == sign and result.draft is none and result.padding is :nothing

  Entry { sign }
}

pub fn Entry.type_char(edit self, char: Char, edit date: WornDate) {
  claim if moves_on(old self, char) {
    is_stored(old self, old date, date) and has_moved(old self, self, 1)
  } else {
    @sign == old @sign and date == old date
  }

  // A space or a dot never joins a draft, and a dot is only padding after a sign ends in a space.
  claim if is_separator(char) and @sign == old @sign { @draft == old @draft }
  claim if @padding is :spaces_and_dot and @draft is none {
    char.is_space() and (old @draft is not none or old @padding is :spaces_and_dot)
  }

  // What's typed after a refused sign was meant for the signs that follow, so none of it is taken.
  claim if old @mistake is not none { self == old self and date == old date }

  // However long the typing goes on, it never comes back to a sign that it has passed.
  claim leaves_earlier_signs(old self, self, old date, date)

  if @mistake is not none { return }
  if is_separator(char) {
    padding = @padding_after(char)
    if @sign is not :month and not @is_padding(char) { @move(1, edit date) }
    @padding = padding
  } else {
    var text = @draft else new_draft(date, @sign, char)
    text.push_char(char)
    @draft = text
  }
}

fn is_separator(char: Char) -> Bool { char == '.' or char.is_space() }

fn Entry.is_padding(self, char: Char) -> Bool {
  @draft is none and match @padding {
    :nothing => false
    :spaces => char.is_space()
    :spaces_and_dot => is_separator(char)
  }
}

// A space with nothing typed is either padding or the Space key, and neither changes what may
// follow.
fn Entry.padding_after(self, separator: Char) -> Padding {
  if separator == '.' { :spaces } else if @draft is not none { :spaces_and_dot } else { @padding }
}

// Returns what a draft holds before its first character. A slash adds to the readings that are
// there, and anything else replaces them.
fn new_draft(date: WornDate, sign: Sign, first: Char) -> Text {
  if first == '/' { written(date, sign) } else { "" }
}

// Stops on the month, and returns any words that follow it, which are left out.
pub fn Entry.paste(edit self, text: Str, edit date: WornDate) -> Text? {
  claim leaves_earlier_signs(old self, self, old date, date)

  // A pasted space is never the Space key, so even the first one is padding.
  if @padding is :nothing { @padding = :spaces }
  for (at, char) in unicode.char_indices(text) {
    if @sign is :month and not @is_padding(char) {
      return @paste_month(@draft else new_draft(date, :month, char), text[at..], edit date)
    }

    @type_char(char, edit date)
  }

  none
}

// Goes on from `start`, which is what the month has so far.
fn Entry.paste_month(edit self, start: Str, pasted: Str, edit date: WornDate) -> Text? {
  if @mistake is not none { return words_left_out(pasted) }

  (month, rest) = notation.cut_month("{start}{pasted}")
  if month != "" { @draft = month }
  left_out = words_left_out(rest)

  // If the paste ends with the month's last letter, there may be more of the month to come.
  if left_out is not none or ends_in_separator(pasted) { _ = @accept(edit date) }
  left_out
}

fn ends_in_separator(text: Str) -> Bool { unicode.split_suffix_where(text, is_separator).1 != "" }

// Puts the text on one line, or returns none if it's only spaces and dots.
fn words_left_out(text: Str) -> Text? {
  (_, rest) = unicode.split_prefix_where(text, is_separator)
  if rest == "" { none } else { unicode.words(rest).join(" ") }
}

pub fn Entry.backspace(edit self, date: WornDate) {
  claim @sign == old @sign

  var text = @draft else written(date, @sign)
  _ = text.pop()
  (@draft, @mistake) = (text, none)
}

pub fn Entry.mark_lost(edit self, edit date: WornDate) {
  claim date.is_lost(@sign) and changes_only(@sign, old date, date)
  claim @sign == old @sign and @draft is none and @padding is :nothing

  date.read_as(@sign, [])
  self = Entry { sign: @sign }
}

// Goes to another sign, around the ends, unless the draft can't be read.
pub fn Entry.move(edit self, step: Int, edit date: WornDate) {
  claim is_stored(old self, old date, date) and has_moved(old self, self, step)
  claim @draft is not none or @padding is :nothing

  if @accept(edit date) {
    @sign = Sign.all[(Int(@sign) + step).floor_mod(Sign.all.size)]
  }
}

// Stores the draft as the sign's readings, or returns false and says what's wrong with it.
pub fn Entry.accept(edit self, edit date: WornDate) -> Bool {
  claim result or date == old date
  claim result == is_readable(old self)
  claim is_stored(old self, old date, date) and has_moved(old self, self, 0)

  // Nothing is left over from the sign, not even the padding that came before it.
  claim if result { self == Entry { sign: @sign } }

  if @draft is some(text) {
    readings = notation.parse(@sign, text) catch mistake {
      @mistake = mistake
      return false
    }

    date.read_as(@sign, readings)
  }

  self = Entry { sign: @sign }
  true
}

fn written(date: WornDate, sign: Sign) -> Text {
  if date.is_lost(sign) { "" } else { notation.write(sign, date.readings(sign)) }
}
