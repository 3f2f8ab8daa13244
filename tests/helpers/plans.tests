// Asks the package for a board's plan, and checks it.
import twosides { Loop, OutcomeWith, Plan, Tie, default_budget, set_aside, set_aside_with }
import ./boards { Board }

// The two calls build their graphs and their plans separately, so each needs its own tests.
pub type Call = set_aside | set_aside_with

pub fn outcome_of(
  board: Board,
  budget: Size = default_budget,
  call: Call = :set_aside_with,
) -> OutcomeWith {
  Board { size, edges, together, pins, protected } = board
  if call == :set_aside_with {
    return set_aside_with(size, edges, together, pins, protected, budget)
  }

  expect together.is_empty() and pins.is_empty()
  match set_aside(size, edges, protected, budget) {
    :smallest(plan) => :smallest(plan)
    :out_of_budget(plan) => :out_of_budget(plan)
    :impossible(nodes) => :impossible(:odd_loop(Loop {
      nodes: nodes.map(node => Int(node)),
      ties: nodes.map(_ => Tie.edge),
    }))
  }
}

// Checks all that can be checked without knowing the best plan.
pub fn sound_plan(
  board: Board,
  budget: Size = default_budget,
  call: Call = :set_aside_with,
) -> Plan {
  outcome = outcome_of(board, budget, call)
  :smallest(plan) | :out_of_budget(plan) = outcome else panic("expected a plan")
  board.expect_sound(plan)
  expect (outcome is :smallest(_)) == (plan.steps <= budget)
  expect plan.steps <= budget + board.one_pass()
  plan
}

pub fn smallest_plan(
  board: Board,
  budget: Size = default_budget,
  call: Call = :set_aside_with,
) -> Plan {
  plan = sound_plan(board, budget, call)
  expect plan.steps <= budget and plan.at_least == plan.aside.size
  plan
}
