import random
import twosides { Plan, Side, set_aside, set_aside_with }
import ./helpers/shapes

// Tries budgets from none up to nearly all that the search needs.
fn expect_little_overrun(size: Size, edges: [(Int, Int)], protected: [Int]) {
  :smallest(best) = set_aside(size, edges, protected) else panic("expected :smallest")
  one_pass = size + 2 * edges.size
  for part in 0..40 {
    budget = best.steps * part / 40
    :out_of_budget(plan) =
      set_aside(size, edges, protected, budget) else panic("expected :out_of_budget")
    expect budget < plan.steps <= budget + one_pass
  }
}

test "the steps go over the budget by one pass at most" (seed: u32) {
  var rng = random.new(seed)
  expect_little_overrun(24, shapes.ring(3) + shapes.random_edges(edit rng, 24, 40), [])
}

// Together these paths are several times as long as the graph is large.
test "paths that share protected nodes don't take the steps further over" {
  expect_little_overrun(213, shapes.corridor(200, 4), List.filled_by(200, node => Int(node)))
}

// Returns how many nodes the larger budgets gained.
fn expect_no_worse(size: Size, edges: [(Int, Int)], protected: [Int], budgets: [Size]) -> Size {
  var earlier: Plan? = none, gains: Size = 0
  for budget in budgets {
    :smallest(plan) | :out_of_budget(plan) = set_aside(size, edges, protected, budget) else break
    if earlier is some(before) {
      expect before.at_least <= plan.at_least <= plan.aside.size <= before.aside.size

      // A search is only ever cut short, so the same steps lead to the same plan.
      if before.steps > budget { expect plan.places == before.places }
      gains += before.aside.size - plan.aside.size
    }

    earlier = plan
  }

  gains
}

// Each is about a quarter more than the last.
fn budgets_up_to(limit: Size) -> List<Size> {
  var budgets = List<Size>(), budget: Size = 0
  while budget <= limit {
    budgets.push(budget)
    budget += 50 + budget / 4
  }

  budgets
}

test "more budget never gives a worse plan, when several parts share it" (seed: u32) {
  var rng = random.new(seed), edges: shapes.Edges = [], size: Size = 0
  for _ in 0..=rng.below(5) {
    width = 10 + rng.below(60)
    count = width + rng.below(2 * width)
    edges.append(shapes.shifted(shapes.random_edges(edit rng, width, count), size))
    size += width
  }

  protected = shapes.random_nodes(edit rng, size, size / 10)
  _ = expect_no_worse(size, edges, protected, budgets_up_to(50_000))
}

test "more budget never gives a worse plan for a large graph, and in the end a better one" {
  var gains = 0
  for (seed, strays) in [(1, 30), (2, 30), (3, 30), (1, 60), (2, 60), (3, 60)] {
    // Two sides, and a few stray edges that mislead the first plan.
    var rng = random.new(seed), edges: shapes.Edges = []
    for _ in 0..2_500 { edges.push((2 * rng.below(500), 2 * rng.below(500) + 1)) }
    edges.append(shapes.random_edges(edit rng, 1_000, strays))
    gain = expect_no_worse(1_000, edges, [0, 1, 2], budgets_up_to(1_000_000))
    expect gain > 0
    gains += gain
  }

  expect gains >= 400
}

test "a graph with no odd loop needs no budget, whatever is protected" (seed: u32) {
  var rng = random.new(seed)
  count = rng.below(200)
  edges = shapes.random_edges(edit rng, 60, count).filter(((a, b)) => a % 2 != b % 2)
  protected = shapes.random_nodes(edit rng, 60, 10)
  expect set_aside(60, edges, protected, 0) is :smallest(plan) and plan.aside.is_empty()
}

test "a chain of nine cliques takes just 1,485 steps, with a pin at one end or without" {
  edges = shapes.chain_of_cliques(9)
  expect set_aside(36, edges, budget: 1_485) is :smallest(best) and best.aside.size == 18
  expect set_aside(36, edges, budget: 1_484) is :out_of_budget(short) and short.aside.size == 18

  pins = [(0, Side.right)]
  expect set_aside_with(36, edges, [], pins, budget: 1_485) is :smallest(pinned)
    and pinned.aside.size == 18
  expect set_aside_with(36, edges, [], pins, budget: 1_484) is :out_of_budget(pinned_short)
    and pinned_short.aside.size == 18
}

test "the default budget is enough for 2,000 triangles through a protected node, but not 5,000" {
  set_time_limit(120s)
  expect set_aside(4_001, shapes.windmill(2_000), [0]) is :smallest(best)
    and best.aside.size == 2_000
  expect set_aside(10_001, shapes.windmill(5_000), [0]) is :out_of_budget(plan)
    and plan.aside.size == 5_000
    and plan.at_least == 4_086
}
