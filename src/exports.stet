// What other languages call. C, Rust and Go have to pass every argument, even one with a default,
// so a new parameter here would stop their programs from building. Add a new call instead.
import ../twosides {
  Outcome, OutcomeWith, Side, Split, SplitWith, Steps, UnknownNode, default_budget,
}

// Gives each node a side so that every edge crosses, or shows an odd loop, in linear time.
export fn split(node_count: Size, edges: [(Int, Int)]) -> Split fails UnknownNode {
  twosides.split(node_count, edges)
}

// Finds the fewest unprotected nodes to set aside so that the rest can be split. That can take
// exponential time, so the search stops as soon as it's over its budget.
export fn set_aside(
  node_count: Size,
  edges: [(Int, Int)],
  protected: [Int] = [],
  budget: Steps = default_budget,
) -> Outcome fails UnknownNode {
  twosides.set_aside(node_count, edges, protected, budget)
}

// Like `split`, and also keeps each pair in `together` on one side, and each node in `pins` on the
// side that's given for it.
export fn split_with(
  node_count: Size,
  edges: [(Int, Int)],
  together: [(Int, Int)] = [],
  pins: [(Int, Side)] = [],
) -> SplitWith fails UnknownNode {
  twosides.split_with(node_count, edges, together, pins)
}

// Like `set_aside`, with the pairs and pins of `split_with`. Those only bind the nodes that are
// kept, and protect none.
export fn set_aside_with(
  node_count: Size,
  edges: [(Int, Int)],
  together: [(Int, Int)] = [],
  pins: [(Int, Side)] = [],
  protected: [Int] = [],
  budget: Steps = default_budget,
) -> OutcomeWith fails UnknownNode {
  twosides.set_aside_with(node_count, edges, together, pins, protected, budget)
}

// Like `split`, and then evens up the sides. Closer totals may still exist.
export fn split_evenly(node_count: Size, edges: [(Int, Int)]) -> Split fails UnknownNode {
  twosides.split(node_count, edges, even: true)
}

// Like `set_aside`, and then evens up the sides, which takes nothing from the budget.
export fn set_aside_evenly(
  node_count: Size,
  edges: [(Int, Int)],
  protected: [Int] = [],
  budget: Steps = default_budget,
) -> Outcome fails UnknownNode {
  twosides.set_aside(node_count, edges, protected, budget, even: true)
}

// Like `split_with`, and then evens up the sides without moving a pinned node.
export fn split_evenly_with(
  node_count: Size,
  edges: [(Int, Int)],
  together: [(Int, Int)] = [],
  pins: [(Int, Side)] = [],
) -> SplitWith fails UnknownNode {
  twosides.split_with(node_count, edges, together, pins, even: true)
}

// Like `set_aside_with`, and then evens up the sides without moving a pinned node.
export fn set_aside_evenly_with(
  node_count: Size,
  edges: [(Int, Int)],
  together: [(Int, Int)] = [],
  pins: [(Int, Side)] = [],
  protected: [Int] = [],
  budget: Steps = default_budget,
) -> OutcomeWith fails UnknownNode {
  twosides.set_aside_with(node_count, edges, together, pins, protected, budget, even: true)
}
