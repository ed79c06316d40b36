// Finds the days that each date has in the restorations of a text.
import ./conflicts
import ./day_set { DaySet }
import ./passage { Passage, nothing_fits }
import ./search { Matches, Span }
import ./walk { Step, Walk }

// Searches one span, for one text after another.
pub type Restorer { pub readonly span: Span, from_first: Walk, from_last: Walk }

pub fn Restorer.new(span: Span) -> Restorer {
  Restorer { span, from_first: Walk.new(span), from_last: Walk.new(span) }
}

// Returns the days that fit the date at this position, and can be reached from both ends of the
// text.
pub fn Restorer.days_of(edit self, text: Passage, at: Size) -> DaySet {
  require at < text.dates.size

  var days = @from_first.follow(steps_forward(text, at))
  days.keep_shared(@from_last.follow(steps_back(text, at)))
  days.keep_fitting(text.dates[at])
  days
}

// It's quickest if the text differs from the one before only `near` the date at this position.
pub fn Restorer.can_restore(edit self, text: Passage, near: Size) -> Bool {
  require near < text.dates.size
  claim result == not nothing_fits(text, @span) and @span == old @span

  if text.dates.size == 1 { return conflicts.has_fit(text.dates[0], @span) }
  not @days_of(text, near).is_empty()
}

fn steps_forward(text: Passage, to: Size) -> List<Step> {
  List.filled_by(to, at => Step { date: text.dates[at], distance: text.distances[at] })
}

fn steps_back(text: Passage, to: Size) -> List<Step> {
  last = text.dates.size - 1
  List.filled_by(last - to, taken => Step {
    date: text.dates[last - taken],
    distance: text.distances[last - taken - 1].reversed(),
  })
}

// A text, and the list of matches for each of its dates.
pub type Restorations {
  pub readonly text: Passage,
  pub readonly span: Span,
  pub readonly lists: List<Matches>,
}

pub fn Restorations.new(take text: Passage, span: Span) -> Restorations {
  var lists = List<Matches>()
  if text.dates.size == 1 {
    lists.push(Matches.new(:alone(text.dates[0]), span))
  } else {
    var restorer = Restorer.new(span)
    for at in 0..text.dates.size {
      lists.push(Matches.new(:linked(restorer.days_of(text, at)), span))
    }
  }

  Restorations { text, span, lists }
}
