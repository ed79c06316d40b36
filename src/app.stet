// The program's state, and what the student can do to it. It knows nothing about the screen.
import ./calendar { Day }
import ./diagnosis { Diagnosis, diagnose }
import ./entry { Entry }
import ./inscription { Inscription, could_be }
import ./practice { exercises }
import ./search { Matches, Span }
import ./spans { Preset }

pub type App {
  // The one day that every strip is set to.
  pub readonly day: Day = 0,
  // The day that the strips are passing as they roll toward `day`.
  pub readonly passing: Day = 0,
  // The inscription and the span are kept only in here, so the matches can't fall behind them.
  pub readonly matches: Matches,
  pub readonly diagnosis: Diagnosis?,
  pub readonly selected: Size = 0,
  // This is none unless the student is typing signs.
  pub entry: Entry? = none,
  // The position of the exercise that the inscription began as, if it did.
  pub readonly exercise: Size? = none,
  pub shows_help: Bool = false,
}
  claim @diagnosis == diagnose(@matches.inscription, @matches.span)
  claim @selected < @matches.size or @selected == 0

pub fn App.new() -> App {
  date = Inscription.new()
  span = Preset.creation_to_2012.span()
  App { matches: Matches.new(date, span), diagnosis: diagnose(date, span) }
}

// Turns every strip forward, or backward if `days` is negative.
pub fn App.turn(edit self, days: Int) {
  claim @day == old @day + days

  @turn_to(@day + days)
}

pub fn App.turn_to(edit self, day: Day) {
  claim @day == day and @matches == old @matches

  @day = day
  @roll()
}

pub fn App.is_rolling(self) -> Bool { @passing != @day }

// Rolls the strips half of the way that's left.
pub fn App.roll(edit self) {
  claim @day == old @day
  claim 2 * (@day - @passing).abs() <= (old @day - old @passing).abs()

  @passing = @day - (@day - @passing) / 2
}

pub fn App.search(edit self, date: Inscription, span: Span) {
  claim @matches.inscription == date and @matches.span == span and @day == old @day

  if date == @matches.inscription and span == @matches.span { return }
  @selected = 0
  @matches = Matches.new(date, span)
  @diagnosis = diagnose(date, span)
}

pub fn App.set_inscription(edit self, date: Inscription) {
  claim @matches.inscription == date and @matches.span == old @matches.span

  @search(date, @matches.span)
}

// Leaves any exercise behind, which mending its signs doesn't.
pub fn App.start_afresh(edit self, date: Inscription) {
  @exercise = none
  @set_inscription(date)
}

pub fn App.next_exercise(edit self) {
  position = if @exercise is some(current) { (current + 1) % exercises.size } else { 0 }
  @exercise = position
  @search(exercises[position].inscription(), exercises[position].span.span())
}

pub fn App.set_span(edit self, span: Span) {
  claim @matches.span == span and @matches.inscription == old @matches.inscription

  @search(@matches.inscription, span)
}

// An end that would be on the wrong side of the other takes that one with it.
pub fn App.start_span_here(edit self) {
  @set_span(Span { first: @day, last: max(@day, @matches.span.last) })
}

pub fn App.end_span_here(edit self) {
  @set_span(Span { first: min(@day, @matches.span.first), last: @day })
}

pub fn App.select(edit self, position: Size) {
  require position < @matches.size

  @selected = position
}

// Turns every strip to the selected match.
pub fn App.pick(edit self) {
  claim @matches == old @matches
  claim if @matches.size == 0 { @day == old @day } else { @day == (old @matches).at(old @selected) }
  claim if @matches.size > 0 {
    could_be(@matches.inscription, @day) and @matches.span.first <= @day <= @matches.span.last
  }

  if @matches.size > 0 { @turn_to(@matches.at(@selected)) }
}
