// The program's state, and what the student can do to it. It knows nothing about the screen.
import ./calendar { Day }

pub type App {
  // The one day that every strip is set to.
  pub readonly day: Day = 0,
  // The day that the strips are passing as they roll toward `day`.
  pub readonly passing: Day = 0,
}

pub fn App.new() -> App { App {} }

// Turns every strip forward, or backward if `days` is negative.
pub fn App.turn(edit self, days: Int) {
  claim @day == old @day + days

  @turn_to(@day + days)
}

pub fn App.turn_to(edit self, day: Day) {
  claim @day == day

  @day = day
  @roll()
}

pub fn App.is_rolling(self) -> Bool { @passing != @day }

// Rolls the strips half of the way that's left.
pub fn App.roll(edit self) {
  claim @day == old @day
  claim 2 * (@day - @passing).abs() <= (old @day - old @passing).abs()

  @passing = @day - (@day - @passing) / 2
}
