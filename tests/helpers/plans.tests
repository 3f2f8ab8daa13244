// Asks the package for a board's plan, and checks it.
import twosides { OutcomeWith, Plan, default_budget, set_aside_with }
import ./boards { Board }

pub fn outcome_of(board: Board, budget: Size = default_budget) -> OutcomeWith {
  set_aside_with(board.size, board.edges, board.together, board.pins, board.protected, budget)
}

// Checks all that can be checked without knowing the best plan.
pub fn sound_plan(board: Board, budget: Size = default_budget) -> Plan {
  outcome = outcome_of(board, budget)
  :smallest(plan) | :out_of_budget(plan) = outcome else panic("expected a plan")
  expect plan.places.size == board.size and board.allows(plan.places)
  expect plan.aside
    == List<Size>.filled_by(board.size, node => node).filter(node => plan.places[node] == :aside)
  expect (outcome is :smallest(_)) == (plan.steps <= budget)
  expect plan.steps <= budget + board.one_pass()
  plan
}

pub fn smallest_plan(board: Board, budget: Size = default_budget) -> Plan {
  plan = sound_plan(board, budget)
  expect plan.steps <= budget and plan.at_least == plan.aside.size
  plan
}
