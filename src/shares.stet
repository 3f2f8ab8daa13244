// The numbers behind the rule for shares: a cluster that would finish alone in a tenth of its share
// gets its smallest plan. They depend on each other, and the claims here fail if they stop fitting.
//
// Say that a cluster would finish in T steps. That's a pass at least, so it has finished by the
// time that the allowance A is T and one more growth. Every other cluster had taken A steps at most
// when it began its last piece, and its pass is A at most. So none has taken more than that A,
// another for the piece's "steps so far", and `passes_in_piece` more. That has to be within a
// share.
import ./budget { Steps }

// README.md promises this.
const share_divisor = 10

// After each round of turns, the allowance grows by a quarter and a step.
const growth_divisor = 4

// A piece of a job may cost this many passes over its part, and the job's steps so far. That the
// pieces of a search keep to this is only tested, in job.tests.
pub const passes_in_piece = 5

// What the guess pays for one level of a climb, and for making a plan.
pub const passes_to_climb = 2
pub const passes_to_plan = 4

// Both sides are in units of T / `growth_divisor`.
claim (2 + passes_in_piece) * (growth_divisor + 1) < share_divisor * growth_divisor

// This leaves room for the few steps that it takes to resume a job.
claim max(passes_to_climb, passes_to_plan) < passes_in_piece

pub fn next_allowance(allowance: Steps) -> Steps {
  allowance.saturating_add(1 + allowance / growth_divisor)
}
