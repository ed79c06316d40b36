// The program's state, and what the student can do to it. It knows nothing about the screen.
import ./calendar { Day, Sign }
import ./diagnosis { Diagnosis, diagnose }
import ./entry { Entry }
import ./inscription { Inscription, could_be }
import ./passage { Passage }
import ./practice { exercises }
import ./restorations { Restorations }
import ./search { Matches, Span }
import ./spans { Preset }

pub type App {
  // The one day that every strip is set to.
  pub readonly day: Day = 0,
  // The day that the strips are passing as they roll toward `day`.
  pub readonly passing: Day = 0,
  // The text and the span are kept only in here, so the matches can't fall behind them.
  pub readonly found: Restorations,
  pub readonly diagnosis: Diagnosis?,
  pub readonly selected: Size = 0,
  // This is none unless the student is typing signs.
  pub entry: Entry? = none,
  // The position of the exercise that the inscription began as, if it did.
  pub readonly exercise: Size? = none,
  pub shows_help: Bool = false,
}
  claim @diagnosis == diagnose(@found.text, @found.span)
  claim @selected < @found.lists[0].size or @selected == 0
  claim if @exercise is some(position) { position < exercises.size }

// Whether only the strips differ.
spec fn only_turned(before: App, after: App) -> Bool {
  after.found == before.found
    and after.selected == before.selected
    and after.exercise == before.exercise
    and after.entry == before.entry
}

// Whether `after` lists the days for these signs and this span, with the strips left where they
// were. A new search selects its first match, and the same search again keeps the student's place.
spec fn searched(before: App, after: App, date: Inscription, span: Span) -> Bool {
  is_new = date != before.date() or span != before.found.span
  after.date() == date
    and after.found.span == span
    and after.selected == (if is_new { 0 } else { before.selected })
    and after.day == before.day
    and after.passing == before.passing
    and after.entry == before.entry
}

pub fn App.new() -> App {
  claim result.day == 0 and result.passing == 0 and result.selected == 0
  claim result.found.span.first == 0 and result.found.span.last == 1_872_000
  claim every sign: Sign { result.date().is_lost(sign) }

  date = Inscription.new()
  span = Preset.creation_to_2012.span()
  App {
    found: Restorations.new(Passage.new(date), span),
    diagnosis: diagnose(Passage.new(date), span),
  }
}

// The date that's shown, and its matches.
pub fn App.date(self) -> read Inscription { @found.text.dates[0] }

pub fn App.matches(self) -> read Matches { @found.lists[0] }

// Turns every strip forward, or backward if `days` is negative.
pub fn App.turn(edit self, days: Int) {
  claim @day == old @day + days and only_turned(old self, self)

  @turn_to(@day + days)
}

pub fn App.turn_to(edit self, day: Day) {
  claim @day == day and only_turned(old self, self)

  @day = day
  @roll()
}

pub fn App.is_rolling(self) -> Bool { @passing != @day }

// Rolls the strips half of the way that's left.
pub fn App.roll(edit self) {
  claim @day == old @day and only_turned(old self, self)
  claim 2 * (@day - @passing).abs() <= (old @day - old @passing).abs()

  @passing = @day - (@day - @passing) / 2
}

pub fn App.search(edit self, date: Inscription, span: Span) {
  claim searched(old self, self, date, span) and @exercise == old @exercise

  if date == @date() and span == @found.span { return }
  @selected = 0
  @found = Restorations.new(Passage.new(date), span)
  @diagnosis = diagnose(Passage.new(date), span)
}

pub fn App.set_inscription(edit self, date: Inscription) {
  claim searched(old self, self, date, old @found.span) and @exercise == old @exercise

  @search(date, @found.span)
}

// Leaves any exercise behind, which mending its signs doesn't.
pub fn App.start_afresh(edit self, date: Inscription) {
  claim searched(old self, self, date, old @found.span) and @exercise is none

  @exercise = none
  @set_inscription(date)
}

pub fn App.next_exercise(edit self) {
  claim @exercise == match old @exercise {
    some(current) if current < exercises.size - 1 => current + 1
    else => 0
  }

  claim if @exercise is some(shown) {
    searched(old self, self, exercises[shown].inscription(), exercises[shown].span.span())
  }

  position = if @exercise is some(current) { (current + 1) % exercises.size } else { 0 }
  @exercise = position
  @search(exercises[position].inscription(), exercises[position].span.span())
}

pub fn App.set_span(edit self, span: Span) {
  claim searched(old self, self, (old self).date(), span) and @exercise == old @exercise

  @search(@date(), span)
}

// An end that would be on the wrong side of the other takes that one with it.
pub fn App.start_span_here(edit self) {
  claim @found.span.first == @day
  claim @found.span.last == if @day <= old @found.span.last { old @found.span.last } else { @day }
  claim searched(old self, self, (old self).date(), @found.span)
  claim @exercise == old @exercise

  @set_span(Span { first: @day, last: max(@day, @found.span.last) })
}

pub fn App.end_span_here(edit self) {
  claim @found.span.last == @day
  claim @found.span.first
    == if @day >= old @found.span.first { old @found.span.first } else { @day }
  claim searched(old self, self, (old self).date(), @found.span)
  claim @exercise == old @exercise

  @set_span(Span { first: min(@day, @found.span.first), last: @day })
}

pub fn App.select(edit self, position: Size) {
  require position < @matches().size

  // Browsing alone neither turns the strips nor changes the list.
  claim self == App { ..old self, selected: position }

  @selected = position
}

// Turns every strip to the selected match.
pub fn App.pick(edit self) {
  claim only_turned(old self, self)
  claim if @matches().size == 0 {
    @day == old @day
  } else {
    @day == (old self).matches().at(old @selected)
  }

  claim if @matches().size > 0 {
    could_be(@date(), @day) and @found.span.first <= @day <= @found.span.last
  }

  if @matches().size > 0 { @turn_to(@matches().at(@selected)) }
}
