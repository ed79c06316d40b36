// Follows a text from one of its ends, to find the days that this leaves open to the next date.
import ./day_set { DaySet }
import ./distance { Distance }
import ./inscription { Inscription }
import ./search { Span }

// A date, and the Distance Number that leads away from it.
pub data Step { date: Inscription, distance: Distance }

data Stop { step: Step, reached: DaySet }

// A diagnosis follows thousands of texts that differ in one sign, so a walk remembers where each
// step led, and starts again only from the first that has changed.
pub type Walk { pub readonly span: Span, stops: List<Stop> }

pub fn Walk.new(span: Span) -> Walk { Walk { span, stops: [] } }

pub fn Walk.follow(edit self, steps: [Step]) -> DaySet {
  for at, step in steps {
    if at < @stops.size and @stops[at].step != step { @stops.truncate(at) }
    if at == @stops.size {
      var days = @reached_after(at)
      days.keep_fitting(step.date)
      @stops.push(Stop { step, reached: days.moved(step.distance) })
    }
  }

  @reached_after(steps.size)
}

fn Walk.reached_after(self, count: Size) -> DaySet {
  if count == 0 { DaySet.new(@span) } else { @stops[count - 1].reached }
}
