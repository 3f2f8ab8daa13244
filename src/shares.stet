// The numbers behind the rule for shares: a cluster that would finish alone in a tenth of its share
// gets its smallest plan. They depend on each other, and the claims here fail if they stop fitting.
//
// Say that a cluster would finish in T steps, which is a pass at least. It has finished once the
// allowance A has grown past T, so A is at most T + T / `growth_divisor`. When any other cluster
// began its last piece, its steps so far and its pass were each A at most. With that piece, it has
// taken at most (2 + `passes_in_piece`) A. That has to be less than a share, or `share_divisor` T.
import ./budget { Steps }

// README.md promises this.
const share_divisor = 10

// After each round of turns, the allowance grows by a quarter and a step.
const growth_divisor = 4

// A piece of a job may cost this many passes over its part, and the job's steps so far. That the
// pieces of a search keep to this is only tested, in job.tests.
pub const passes_in_piece = 5

// What the guess pays for one level of a climb, and for making a plan.
pub const passes_to_climb = 2
pub const passes_to_plan = 4

// The argument above, in units of T / `growth_divisor`.
claim (2 + passes_in_piece) * (growth_divisor + 1) < share_divisor * growth_divisor

// This leaves room for the few steps that it takes to resume a job.
claim max(passes_to_climb, passes_to_plan) < passes_in_piece

pub fn next_allowance(allowance: Steps) -> Steps {
  allowance.saturating_add(1 + allowance / growth_divisor)
}
