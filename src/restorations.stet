// Finds the days that each date has in the restorations of a text.
import ./calendar { Day }
import ./day_set { DaySet }
import ./distance { are_opposite, leads }
import ./lone_date
import ./passage { Passage, can_have, is_restoration, nothing_fits }
import ./search { Matches, is_match }
import ./spans { Span }
import ./walk { Step, Walk, is_path, reaches }
import ./worn_date { could_be }

part proofs/restorations

// Searches one span, for one text after another.
pub type Restorer { pub readonly span: Span, from_first: Walk, from_last: Walk }
  claim @from_first.span == @span and @from_last.span == @span

pub fn Restorer.new(span: Span) -> Restorer {
  claim result.span == span

  Restorer { span, from_first: Walk.new(span), from_last: Walk.new(span) }
}

// Returns the days that fit the date at this position, and can be reached from both ends of the
// text.
pub fn Restorer.days_of(edit self, text: Passage, at: Size) -> DaySet {
  require at < text.dates.size
  claim @span == old @span and result.span == @span
  claim every day: Day { result.has(day) == can_have(text, @span, at, day) }

  (ahead, behind) = (steps_forward(text, at), steps_back(text, at))
  var days = @from_first.follow(ahead)
  days.keep_shared(@from_last.follow(behind))
  days.keep_fitting(text.dates[at])
  prove every day: Day { days.has(day) == can_have(text, @span, at, day) } by {
    a_restoration_is_two_paths(text, @span, at, ahead, behind, day)
  }

  days
}

// It's quickest if the text differs from the one before only `near` the date at this position.
pub fn Restorer.can_restore(edit self, text: Passage, near: Size) -> Bool {
  require near < text.dates.size
  claim result == not nothing_fits(text, @span) and @span == old @span

  proof passage.each_date_has_a_day_or_none_has(text, @span, near)
  if text.dates.size == 1 {
    proof passage.a_lone_date_has_the_days_that_fit(text, @span)
    return lone_date.has_fit(text.dates[0], @span)
  }

  not @days_of(text, near).is_empty()
}

spec fn go_forward(steps: [Step], text: Passage, to: Size) -> Bool {
  steps.size == to and to < text.dates.size and every at, step in steps {
    step.date == text.dates[at] and step.distance == text.distances[at]
  }
}

spec fn go_back(steps: [Step], text: Passage, to: Size) -> Bool {
  last = text.dates.size - 1
  steps.size == last - to and every taken, step in steps {
    step.date == text.dates[last - taken]
      and are_opposite(step.distance, text.distances[last - taken - 1])
  }
}

fn steps_forward(text: Passage, to: Size) -> List<Step> {
  require to < text.dates.size
  claim go_forward(result, text, to)

  List.filled_by(to, at => Step { date: text.dates[at], distance: text.distances[at] })
}

fn steps_back(text: Passage, to: Size) -> List<Step> {
  require to < text.dates.size
  claim go_back(result, text, to)

  last = text.dates.size - 1
  List.filled_by(last - to, taken => Step {
    date: text.dates[last - taken],
    distance: text.distances[last - taken - 1].reversed(),
  })
}

// A text, and the list of matches for each of its dates.
pub type Restorations {
  pub readonly text: Passage,
  pub readonly span: Span,
  pub readonly lists: List<Matches>,
}
  claim @lists.size == @text.dates.size
  claim every at, matches in @lists { is_list_for(matches, @text, @span, at) }

// Whether these are exactly the days that the date at this position has in some restoration.
pub spec fn is_list_for(matches: Matches, text: Passage, span: Span, at: Int) -> Bool {
  matches.span == span and every day: Day {
    (span.first <= day <= span.last and is_match(matches.source, day))
      == can_have(text, span, at, day)
  }
}

pub fn Restorations.new(take text: Passage, span: Span) -> Restorations {
  claim result.text == text and result.span == span
  claim terminates

  var lists = List<Matches>()
  if text.dates.size == 1 {
    proof passage.a_lone_date_has_the_days_that_fit(text, span)
    lists.push(Matches.new(:alone(text.dates[0]), span))
  } else {
    var restorer = Restorer.new(span)
    for at in 0..text.dates.size {
      invariant restorer.span == span and lists.size == at

      lists.push(Matches.new(:linked(restorer.days_of(text, at)), span))
    }
  }

  Restorations { text, span, lists }
}

// Every day that's listed for a date is one that it has in some restoration.
pub proof fn listed_days_can_be_restored(found: Restorations, at: Size, position: Size) {
  require at < found.lists.size, position < found.lists[at].size
  claim can_have(found.text, found.span, at, found.lists[at].at(position))
}

// Whatever the restoration, each of its days is in its date's list.
pub proof fn restored_days_are_listed(found: Restorations, days: List<Day>, at: Size) {
  require is_restoration(days, found.text, found.span), at < days.size

  spec matches = found.lists[at]
  spec position = search.fit_count(matches.source, found.span.first, days[at])
  claim position < matches.size
  claim matches.at(position) == days[at]
}
