import random
import twosides { Plan, UnknownNode, set_aside }
import ./helpers/boards { Board }
import ./helpers/model
import ./helpers/shapes

const bow_tie = [(0, 1), (1, 2), (2, 0), (0, 3), (3, 4), (4, 0)]

expect set_aside(0, []) == :smallest(Plan { places: [], aside: [], at_least: 0, steps: 0 })
expect set_aside(5, bow_tie) is :smallest(plan) and plan.aside == [0]
expect set_aside(5, bow_tie, [0, 2, 4, 4]) is :smallest(plan) and plan.aside == [1, 3]
expect set_aside(5, bow_tie, [0, 3, 4]) == :impossible([0, 3, 4])
expect set_aside(30, shapes.clique(30)) is :smallest(plan) and plan.aside.size == 28

test "a node with an edge to itself has to be set aside" {
  expect set_aside(2, [(0, 1), (1, 1)]) is :smallest(plan) and plan.aside == [1]
  expect set_aside(2, [(0, 1), (1, 1)], [1]) == :impossible([1])
}

test "a node that isn't there is refused" {
  expect set_aside(4, bow_tie) fails UnknownNode { node: 4 }
  expect set_aside(5, bow_tie, [5]) fails UnknownNode { node: 5 }
  expect set_aside(5, bow_tie, [-1]) fails UnknownNode { node: -1 }
}

test "only a graph with an odd loop needs any budget" {
  expect set_aside(6, shapes.ring(6), budget: 0) is :smallest(even) and even.aside.is_empty()
  expect set_aside(7, shapes.ring(7), budget: 0) is :out_of_budget(odd) and odd.aside.size == 1
  expect set_aside(7, shapes.ring(7), budget: Int.max_value()) is :smallest(_)
}

fn expect_same_as_model(size: Size, edges: [(Int, Int)], protected: [Int]) {
  outcome = set_aside(size, edges, protected)
  if model.fewest_aside(size, edges, protected) is some(fewest) {
    :smallest(plan) = outcome else panic("expected :smallest")
    Board { size, edges, protected }.expect_sound(plan)
    expect plan.aside.size == fewest and plan.at_least == fewest
  } else {
    :impossible(nodes) = outcome else panic("expected :impossible")
    expect model.is_real_odd_loop(edges, nodes) and nodes.all(node => protected.has(node))
  }
}

test "every graph of five nodes gets the model's answer" {
  protected = List.filled_by(each(0..=5), node => Int(node))
  for edges in shapes.all_graphs(5) { expect_same_as_model(5, edges, protected) }
}

test "a random graph gets the model's answer" (seed: u32) {
  var rng = random.new(seed)
  size = 4 + rng.below(7)
  (edge_count, protected_count) = (rng.below(4 * size), rng.below(6))
  edges = shapes.random_edges(edit rng, size, edge_count)
  expect_same_as_model(size, edges, shapes.random_nodes(edit rng, size, protected_count))
}

test "a short budget gives a sound plan, and more never gives a worse one" (seed: u32) {
  var rng = random.new(seed)
  edges = shapes.ring(3) + shapes.random_edges(edit rng, 14, 35).filter(edge => edge != (0, 0))
  :smallest(best) = set_aside(14, edges, [0]) else panic("expected :smallest")
  expect set_aside(14, edges, [0], best.steps) == :smallest(best)

  var previous_count = 14
  for tenths in 0..=10 {
    :out_of_budget(plan) = set_aside(14, edges, [0], (best.steps - 1) * tenths / 10)
      else panic("expected :out_of_budget")
    Board { size: 14, edges, protected: [0] }.expect_sound(plan)
    expect plan.at_least <= best.aside.size <= plan.aside.size <= previous_count
    previous_count = plan.aside.size
  }
}

test "a path can't pass through a node that's aside" {
  loops = [(9, 8), (8, 2), (0, 6), (2, 4), (6, 9), (4, 6), (0, 8), (0, 2)]
  edges = loops[..] + [(4, 3), (7, 9), (1, 5), (5, 4), (6, 0)]
  expect set_aside(10, edges, [6, 3, 1, 8]) is :smallest(plan) and plan.aside == [2]
}

// In most small graphs the first plan is already the best, which would hide a search that finds
// nothing.
test "graphs whose first plan is too large get the model's answer" {
  var rng = random.new(1), found = 0
  while found < 150 {
    (edge_count, protected_count) = (18 + rng.below(22), rng.below(5))
    edges = shapes.random_edges(edit rng, 11, edge_count)
    protected = shapes.random_nodes(edit rng, 11, protected_count)
    :out_of_budget(first) = set_aside(11, edges, protected, 0) else continue
    if model.fewest_aside(11, edges, protected) == first.aside.size { continue }
    expect_same_as_model(11, edges, protected)
    found += 1
  }
}

test "separate parts don't multiply each other's work" {
  var edges: shapes.Edges = []
  for part in 0..1_000 { edges.append(shapes.shifted(shapes.clique(5), 5 * part)) }
  expect set_aside(5_000, edges, budget: 1_000_000) is :smallest(plan) and plan.aside.size == 3_000
}

test "a hard part doesn't use up an easy part's budget" {
  var rng = random.new(1)
  hard = shapes.random_edges(edit rng, 200, 1_000)

  // The first plan for this part sets two nodes aside, and the best sets aside only its node 2.
  easy = [(1, 3), (3, 2), (0, 5), (2, 4), (5, 1), (4, 5), (0, 3), (0, 2), (0, 5), (4, 5), (4, 5)]
  edges = hard + shapes.shifted(easy, 200)
  for (budget, count) in [(0, 2), (10_000, 1)] {
    :out_of_budget(plan) =
      set_aside(206, edges, [205], budget) else panic("expected :out_of_budget")
    expect plan.aside.count(node => node >= 200) == count
  }
}

test "loops that share no node don't multiply each other's work" {
  // A chain of triangles, with one clique that costs more than the loops that fit in it.
  var edges: shapes.Edges = [], size = 0
  for link in 0..100 {
    width = if link == 60 { 5 } else { 3 }
    edges.append(shapes.shifted(shapes.clique(width), size))
    if link > 0 { edges.push((size - 1, size)) }
    size += width
  }

  // Closing the chain puts every edge on a loop.
  if each(false, true) { edges.push((size - 1, 0)) }
  expect set_aside(size, edges, budget: 10_000_000) is :smallest(plan) and plan.aside.size == 102
}

test "a better plan is found when most waiting branches have dropped their flows" {
  (length, leaves) = each((3, 500), (501, 4))
  (size, edges) = shapes.chain_with_hubs(50, length, leaves)
  expect set_aside(size, edges, budget: 0) is :out_of_budget(first) and first.aside.size == 52
  :smallest(plan) = set_aside(size, edges) else panic("expected :smallest")
  Board { size, edges }.expect_sound(plan)
  expect plan.aside.size == 51
}

test "triangles that share a protected node each lose one of their own" {
  expect set_aside(27, shapes.windmill(13), [0]) is :smallest(plan) and plan.aside.size == 13
}

// Each loop goes through a protected core, and has a path of its own that has to lose one node.
test "loops that share only protected nodes don't multiply each other's work" (seed: u32) {
  var rng = random.new(seed)
  (core, loops) = (1 + rng.below(12), 20 + rng.below(20))

  // The core is connected, and its edges join even nodes to odd ones.
  var edges = shapes.random_edges(edit rng, core, core).filter(((a, b)) => a % 2 != b % 2)
  for node in 1..core { edges.push((node - 1, node)) }

  var size = core
  for _ in 0..loops {
    (start, end) = (rng.below(core), rng.below(core))
    length = 2 + (start + end) % 2 + 2 * rng.below(3)
    edges.extend([(start, size), (size + length - 1, end)])
    for node in size + 1..size + length { edges.push((node - 1, node)) }
    size += length
  }

  // That's a few passes over the graph for each loop.
  budget = 10 * loops * (size + 2 * edges.size)
  protected = List.filled_by(core, node => Int(node))
  expect set_aside(size, edges, protected, budget) is :smallest(plan) and plan.aside.size == loops
}

// These are too large for the model. They need longer paths and more rerouting.
test "numbering a larger graph backward doesn't change how many are set aside" (seed: u32) {
  var rng = random.new(seed)
  (edge_count, protected_count) = (40 + rng.below(40), rng.below(30))
  edges = shapes.random_edges(edit rng, 40, edge_count)
  protected = shapes.random_nodes(edit rng, 40, protected_count)
  backward =
    set_aside(40, edges.map(((a, b)) => (39 - a, 39 - b)), protected.map(node => 39 - node))
  match set_aside(40, edges, protected) {
    :smallest(plan) => {
      Board { size: 40, edges, protected }.expect_sound(plan)
      expect backward is :smallest(other) and other.aside.size == plan.aside.size
    }
    :impossible(_) => expect backward is :impossible(_)
    :out_of_budget(_) => panic("forty nodes used up the default budget")
  }
}
