import random
import twosides { set_aside }
import ./shapes

// Tries budgets from none up to nearly all that the search needs.
fn expect_little_overrun(size: Size, edges: [(Int, Int)], protected: [Int]) {
  :smallest(best) = set_aside(size, edges, protected) else panic("expected :smallest")
  one_pass = size + 2 * edges.size
  for part in 0..40 {
    budget = best.steps * part / 40
    :out_of_budget(plan) =
      set_aside(size, edges, protected, budget) else panic("expected :out_of_budget")
    expect budget < plan.steps <= budget + one_pass
  }
}

test "the steps go over the budget by one pass at most" (seed: u32) {
  var rng = random.new(seed)
  expect_little_overrun(24, shapes.ring(3) + shapes.random_edges(edit rng, 24, 40), [])
}

// Together these paths are several times as long as the graph is large.
test "paths that share protected nodes don't take the steps further over" {
  expect_little_overrun(212, shapes.corridor(200, 4), List.filled_by(200, node => Int(node)))
}
