// The program's state, and what the student can do to it. It knows nothing about the screen.
import ./calendar { Day, Sign }
import ./diagnosis { Diagnosis, diagnose }
import ./distance { Distance }
import ./distance_entry { DistanceEntry }
import ./entry { Entry }
import ./passage { Passage, TextSign, can_have, max_dates, nothing_fits }
import ./practice { exercises }
import ./puuc { raises_only }
import ./restorations { Restorations }
import ./search { Matches }
import ./spans { Preset, Span }
import ./worn_date { WornDate, could_be }

// Something that the student is told until the next key.
pub type Notice =
  | text_is_full    // They asked for more dates than a text can have.
  | left_out(Text)  // These words followed the month in a paste.

pub type App {
  // The one day that every strip is set to.
  pub readonly day: Day = 0,
  // The day that the strips are passing as they roll toward `day`.
  pub readonly passing: Day = 0,
  // The text and the span are kept only in here, so the matches can't fall behind them.
  pub readonly found: Restorations,
  pub readonly diagnosis: Diagnosis?,
  // The position of the date that's shown, and of the match that's selected in its list.
  pub readonly shown: Size = 0,
  pub readonly selected: Size = 0,
  // These are none unless the student is typing a date's signs, or a Distance Number.
  pub entry: Entry? = none,
  pub distance_entry: DistanceEntry? = none,
  // The position of the exercise that the text began as, if it did.
  pub readonly exercise: Size? = none,
  pub shows_help: Bool = false,
  pub shows_text: Bool = false,
  pub notice: Notice? = none,
}
  claim @diagnosis == diagnose(@found.text, @found.span)
  claim @shown < @found.text.dates.size
  claim @selected < @found.lists[@shown].size or @selected == 0
  claim if @exercise is some(position) { position < exercises.size }

// Whether only the strips differ.
spec fn only_turned(before: App, after: App) -> Bool {
  after.found == before.found
    and after.shown == before.shown
    and after.selected == before.selected
    and after.exercise == before.exercise
    and after.entry == before.entry
    and after.distance_entry == before.distance_entry
}

// Whether the strips were left where they were, and the right match is selected: the first of a new
// search or another date, and otherwise the one that the student was at.
spec fn searched(before: App, after: App) -> Bool {
  is_new = after.found.text != before.found.text
    or after.found.span != before.found.span
    or after.shown != before.shown
  after.selected == (if is_new { 0 } else { before.selected })
    and after.day == before.day
    and after.passing == before.passing
    and after.entry == before.entry
    and after.distance_entry == before.distance_entry
}

// Whether the same span was searched for a text of these dates and Distance Numbers.
pub spec fn rewritten(before: App, after: App, dates: [WornDate], distances: [Distance]) -> Bool {
  searched(before, after)
    and after.found.span == before.found.span
    and after.found.text.dates == dates
    and after.found.text.distances == distances
}

// Whether the shown date now has these signs, and the rest of the text is as it was.
spec fn redated(before: App, after: App, date: WornDate) -> Bool {
  text = before.found.text
  after.shown == before.shown
    and rewritten(before, after, text.dates.with_item_at(before.shown, date), text.distances)
}

// Whether the same text was searched again, with the same date shown.
spec fn respanned(before: App, after: App) -> Bool {
  searched(before, after)
    and after.found.text == before.found.text
    and after.shown == before.shown
    and after.exercise == before.exercise
}

pub fn App.new() -> App {
  claim result.day == 0 and result.passing == 0 and result.selected == 0
  claim result.found.span.first == 0 and result.found.span.last == 1_872_000
  claim result.found.text.dates.size == 1 and every sign: Sign { result.date().is_lost(sign) }

  text = Passage.new(WornDate.new())
  span = Preset.creation_to_2012.span()
  App { found: Restorations.new(text, span), diagnosis: diagnose(text, span) }
}

// The date that's shown, and its matches.
pub fn App.date(self) -> read WornDate { @found.text.dates[@shown] }

pub fn App.matches(self) -> read Matches { @found.lists[@shown] }

// Whether the shown date fits the day on the strips. A lone date goes by its signs, in any span.
pub fn App.fits_strips(self) -> Bool {
  claim result
    == if @found.text.dates.size == 1 {
      could_be(@date(), @day)
    } else {
      can_have(@found.text, @found.span, @shown, @day)
    }

  if @found.text.dates.size == 1 { @date().fits(@day) } else { @matches().has(@day) }
}

// Returns the position of the conflict that this sign is in.
pub fn App.conflict_with(self, sign: TextSign) -> Size? {
  found = try @diagnosis
  found.conflicts.find_where(conflict => not conflict.signs.is_lost(sign))
}

pub fn App.is_typing(self) -> Bool { @entry is not none or @distance_entry is not none }

// Turns every strip forward, or backward if `days` is negative.
pub fn App.turn(edit self, days: Int) {
  claim @day == old @day + days and only_turned(old self, self)

  @turn_to(@day + days)
}

pub fn App.turn_to(edit self, day: Day) {
  claim @day == day and only_turned(old self, self)

  @day = day
  @roll()
}

pub fn App.is_rolling(self) -> Bool { @passing != @day }

// Rolls the strips half of the way that's left.
pub fn App.roll(edit self) {
  claim @day == old @day and only_turned(old self, self)
  claim 2 * (@day - @passing).abs() <= (old @day - old @passing).abs()

  @passing = @day - (@day - @passing) / 2
}

fn App.search(edit self, text: Passage, span: Span, shown: Size) {
  require shown < text.dates.size
  claim @found.text == text and @found.span == span and @shown == shown
  claim searched(old self, self) and @exercise == old @exercise

  is_new = text != @found.text or span != @found.span
  if is_new or shown != @shown { @selected = 0 }
  @shown = shown
  if is_new {
    @found = Restorations.new(text, span)
    @diagnosis = diagnose(text, span)
  }
}

pub fn App.show_date(edit self, position: Size) {
  require position < @found.text.dates.size
  claim self == App { ..old self, shown: position, selected: @selected }
  claim searched(old self, self)

  @search(@found.text, @found.span, position)
}

pub fn App.set_date(edit self, date: WornDate) {
  claim redated(old self, self, date) and @exercise == old @exercise

  var text = copy @found.text
  text.set_date(@shown, date)
  @search(text, @found.span, @shown)
}

// For a date that's copied or cleared. An exercise goes on while its signs are only being mended.
pub fn App.set_date_and_end_practice(edit self, date: WornDate) {
  claim redated(old self, self, date) and @exercise is none

  @exercise = none
  @set_date(date)
}

// Takes the offer of the Puuc dates' usual month days, if there is one, whichever date is shown.
pub fn App.take_puuc_offer(edit self) {
  spec before = old @found.text
  claim if old @diagnosis?.puuc is some(taken) {
    raises_only(taken.dates, before, @found.text)
  } else {
    self == old self
  }

  claim searched(old self, self) and @found.span == old @found.span
  claim @shown == old @shown and @exercise == old @exercise

  // A student never gives up what they copied, only to be told again that nothing fits.
  claim @found.text == before or not nothing_fits(@found.text, @found.span)

  offer = @diagnosis?.puuc else return
  @search(offer.mended, @found.span, @shown)
}

// Adds a last date, with every sign lost, and shows it.
pub fn App.add_date(edit self, distance: Distance) {
  require @found.text.dates.size < max_dates
  claim @shown == old @found.text.dates.size and @exercise == old @exercise
  claim rewritten(
    old self,
    self,
    old @found.text.dates + [@date()],
    old @found.text.distances + [distance],
  )
  claim every sign: Sign { @date().is_lost(sign) }

  var text = copy @found.text
  text.add(distance, WornDate.new())
  @search(text, @found.span, text.dates.size - 1)
}

// Replaces the Distance Number that leads to the date at this position.
pub fn App.set_distance(edit self, leads_to: Size, distance: Distance) {
  require 1 <= leads_to < @found.text.dates.size
  claim @shown == old @shown and @exercise == old @exercise
  claim rewritten(
    old self,
    self,
    old @found.text.dates,
    (old @found.text.distances).with_item_at(leads_to - 1, distance),
  )

  var text = copy @found.text
  text.set_distance(leads_to - 1, distance)
  @search(text, @found.span, @shown)
}

// Removes the last date and its Distance Number, unless it's the only date.
pub fn App.remove_date(edit self) {
  spec before = old @found.text
  spec kept = max(before.dates.size - 1, 1)
  claim rewritten(old self, self, before.dates[..kept], before.distances[..kept - 1])
  claim @shown == min(old @shown, kept - 1) and @exercise == old @exercise

  if @found.text.dates.size == 1 { return }
  var text = copy @found.text
  text.remove_last()
  @search(text, @found.span, min(@shown, text.dates.size - 1))
}

pub fn App.clear_text(edit self) {
  claim rewritten(old self, self, [@date()], []) and @exercise is none
  claim every sign: Sign { @date().is_lost(sign) }

  @exercise = none
  @search(Passage.new(WornDate.new()), @found.span, 0)
}

pub fn App.next_exercise(edit self) {
  claim @exercise == match old @exercise {
    some(current) if current < exercises.size - 1 => current + 1
    else => 0
  }

  claim if @exercise is some(taken) {
    @found.text == exercises[taken].text() and @found.span == exercises[taken].span.span()
  }

  claim searched(old self, self) and @shown == 0

  position = if @exercise is some(current) { (current + 1) % exercises.size } else { 0 }
  @exercise = position
  @search(exercises[position].text(), exercises[position].span.span(), 0)
}

pub fn App.set_span(edit self, span: Span) {
  claim @found.span == span and respanned(old self, self)

  @search(@found.text, span, @shown)
}

// An end that would be on the wrong side of the other takes that one with it.
pub fn App.start_span_here(edit self) {
  claim @found.span.first == @day
  claim @found.span.last == if @day <= old @found.span.last { old @found.span.last } else { @day }
  claim respanned(old self, self)

  @set_span(Span { first: @day, last: max(@day, @found.span.last) })
}

pub fn App.end_span_here(edit self) {
  claim @found.span.last == @day
  claim @found.span.first
    == if @day >= old @found.span.first { old @found.span.first } else { @day }
  claim respanned(old self, self)

  @set_span(Span { first: min(@day, @found.span.first), last: @day })
}

pub fn App.select(edit self, position: Size) {
  require position < @matches().size

  // Browsing alone neither turns the strips nor changes the list.
  claim self == App { ..old self, selected: position }

  @selected = position
}

// Turns every strip to the selected match.
pub fn App.pick(edit self) {
  claim only_turned(old self, self)
  claim if @matches().size == 0 {
    @day == old @day
  } else {
    @day == (old self).matches().at(old @selected)
  }

  claim if @matches().size > 0 { can_have(@found.text, @found.span, @shown, @day) }

  if @matches().size > 0 { @turn_to(@matches().at(@selected)) }
}
