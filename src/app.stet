// The program's state, and what the student can do to it. It knows nothing about the screen.
import ./calendar { Day, Sign }
import ./diagnosis { Diagnosis, diagnose }
import ./entry { Entry }
import ./inscription { Inscription, could_be }
import ./practice { exercises }
import ./search { Matches, Span }
import ./spans { Preset }

pub type App {
  // The one day that every strip is set to.
  pub readonly day: Day = 0,
  // The day that the strips are passing as they roll toward `day`.
  pub readonly passing: Day = 0,
  // The inscription and the span are kept only in here, so the matches can't fall behind them.
  pub readonly matches: Matches,
  pub readonly diagnosis: Diagnosis?,
  pub readonly selected: Size = 0,
  // This is none unless the student is typing signs.
  pub entry: Entry? = none,
  // The position of the exercise that the inscription began as, if it did.
  pub readonly exercise: Size? = none,
  pub shows_help: Bool = false,
}
  claim @diagnosis == diagnose(@matches.inscription, @matches.span)
  claim @selected < @matches.size or @selected == 0
  claim if @exercise is some(position) { position < exercises.size }

// Whether only the strips differ.
spec fn only_turned(before: App, after: App) -> Bool {
  after.matches == before.matches
    and after.selected == before.selected
    and after.exercise == before.exercise
    and after.entry == before.entry
}

// Whether `after` lists the days for these signs and this span, with the strips left where they
// were. A new search selects its first match, and the same search again keeps the student's place.
spec fn searched(before: App, after: App, date: Inscription, span: Span) -> Bool {
  is_new = date != before.matches.inscription or span != before.matches.span
  after.matches.inscription == date
    and after.matches.span == span
    and after.selected == (if is_new { 0 } else { before.selected })
    and after.day == before.day
    and after.passing == before.passing
    and after.entry == before.entry
}

pub fn App.new() -> App {
  claim result.day == 0 and result.passing == 0 and result.selected == 0
  claim result.matches.span.first == 0 and result.matches.span.last == 1_872_000
  claim every sign: Sign { result.matches.inscription.is_lost(sign) }

  date = Inscription.new()
  span = Preset.creation_to_2012.span()
  App { matches: Matches.new(date, span), diagnosis: diagnose(date, span) }
}

// Turns every strip forward, or backward if `days` is negative.
pub fn App.turn(edit self, days: Int) {
  claim @day == old @day + days and only_turned(old self, self)

  @turn_to(@day + days)
}

pub fn App.turn_to(edit self, day: Day) {
  claim @day == day and only_turned(old self, self)

  @day = day
  @roll()
}

pub fn App.is_rolling(self) -> Bool { @passing != @day }

// Rolls the strips half of the way that's left.
pub fn App.roll(edit self) {
  claim @day == old @day and only_turned(old self, self)
  claim 2 * (@day - @passing).abs() <= (old @day - old @passing).abs()

  @passing = @day - (@day - @passing) / 2
}

pub fn App.search(edit self, date: Inscription, span: Span) {
  claim searched(old self, self, date, span) and @exercise == old @exercise

  if date == @matches.inscription and span == @matches.span { return }
  @selected = 0
  @matches = Matches.new(date, span)
  @diagnosis = diagnose(date, span)
}

pub fn App.set_inscription(edit self, date: Inscription) {
  claim searched(old self, self, date, old @matches.span) and @exercise == old @exercise

  @search(date, @matches.span)
}

// Leaves any exercise behind, which mending its signs doesn't.
pub fn App.start_afresh(edit self, date: Inscription) {
  claim searched(old self, self, date, old @matches.span) and @exercise is none

  @exercise = none
  @set_inscription(date)
}

pub fn App.next_exercise(edit self) {
  claim @exercise == match old @exercise {
    some(current) if current < exercises.size - 1 => current + 1
    else => 0
  }

  claim if @exercise is some(shown) {
    searched(old self, self, exercises[shown].inscription(), exercises[shown].span.span())
  }

  position = if @exercise is some(current) { (current + 1) % exercises.size } else { 0 }
  @exercise = position
  @search(exercises[position].inscription(), exercises[position].span.span())
}

pub fn App.set_span(edit self, span: Span) {
  claim searched(old self, self, old @matches.inscription, span) and @exercise == old @exercise

  @search(@matches.inscription, span)
}

// An end that would be on the wrong side of the other takes that one with it.
pub fn App.start_span_here(edit self) {
  claim @matches.span.first == @day
  claim @matches.span.last
    == if @day <= old @matches.span.last { old @matches.span.last } else { @day }
  claim searched(old self, self, old @matches.inscription, @matches.span)
  claim @exercise == old @exercise

  @set_span(Span { first: @day, last: max(@day, @matches.span.last) })
}

pub fn App.end_span_here(edit self) {
  claim @matches.span.last == @day
  claim @matches.span.first
    == if @day >= old @matches.span.first { old @matches.span.first } else { @day }
  claim searched(old self, self, old @matches.inscription, @matches.span)
  claim @exercise == old @exercise

  @set_span(Span { first: min(@day, @matches.span.first), last: @day })
}

pub fn App.select(edit self, position: Size) {
  require position < @matches.size

  // Browsing alone neither turns the strips nor changes the list.
  claim self == App { ..old self, selected: position }

  @selected = position
}

// Turns every strip to the selected match.
pub fn App.pick(edit self) {
  claim only_turned(old self, self)
  claim if @matches.size == 0 { @day == old @day } else { @day == (old @matches).at(old @selected) }
  claim if @matches.size > 0 {
    could_be(@matches.inscription, @day) and @matches.span.first <= @day <= @matches.span.last
  }

  if @matches.size > 0 { @turn_to(@matches.at(@selected)) }
}
