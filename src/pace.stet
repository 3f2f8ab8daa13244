// Divides a job's steps between its search and its guess. The search has a head start. After that,
// the two take about as many steps as each other until the guess is finished.
import ./budget { Steps }

// Most searches finish in this many passes or steps, and need no guess.
const passes_before_guess = 16
const steps_before_guess = 1_000

pub type Pace {
  head_start: Steps,      // The steps that the search has left before the first piece of the guess.
  guess_lead: Steps = 0,  // The steps that the search needs to catch up with the latest piece.
}

pub fn Pace.new(one_pass: Size) -> Pace {
  Pace { head_start: max(passes_before_guess * one_pass, steps_before_guess) }
}

pub fn Pace.is_guess_due(self) -> Bool { @head_start == 0 and @guess_lead == 0 }

pub fn Pace.count_guess(edit self, steps: Steps) { @guess_lead = steps }

// Steps to spare aren't carried over, so the guess never has two pieces in a row.
pub fn Pace.count_search(edit self, steps: Steps) {
  @head_start = max(@head_start - steps, 0)
  @guess_lead = max(@guess_lead - steps, 0)
}
