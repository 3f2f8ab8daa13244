// A link is an edge that's on no loop, and clusters are the connected pieces without the links.
// These boards go through `set_aside`, and those in pinned_links.tests through `set_aside_with`.
import random
import twosides { Plan, default_budget, set_aside }
import twosides/named
import ./helpers/boards { Board }
import ./helpers/model
import ./helpers/plans { smallest_plan, sound_plan }
import ./helpers/shapes

test "a chain of nine cliques loses two nodes of each, by number or by name" {
  edges = shapes.chain_of_cliques(9)
  expect set_aside(36, edges, budget: 100_000) is :smallest(plan) and plan.aside.size == 18

  names = List.filled_by(36, node => "part {node}")
  pairs = edges.map(((a, b)) => (names[a], names[b]))
  expect named.set_aside(names, pairs, budget: 100_000) is :smallest(by_name)
    and by_name.aside.size == 18
}

test "a chain of 100,000 cliques finishes" {
  set_time_limit(120s)
  board = Board { size: 400_000, edges: shapes.chain_of_cliques(100_000) }
  expect smallest_plan(board, call: :set_aside).aside.size == 200_000
}

test "a pair that's listed in both directions is still a link" {
  edges = shapes.chain_of_cliques(9)
  board = Board { size: 36, edges: edges + edges.map(((a, b)) => (b, a)) }
  expect smallest_plan(board, budget: 100_000, call: :set_aside).aside.size == 18
}

test "both ends of every link may be protected" {
  ends: List<Int> = [3, 4, 7, 8, 11, 12, 15, 16, 19, 20, 23, 24, 27, 28, 31, 32]
  board = Board { size: 36, edges: shapes.chain_of_cliques(9), protected: ends }
  plan = smallest_plan(board, budget: 100_000, call: :set_aside)
  expect plan.aside.size == 18
  expect plan.aside[2..16] == [5, 6, 9, 10, 13, 14, 17, 18, 21, 22, 25, 26, 29, 30]
  for at in 1..ends.size { expect plan.places[ends[at - 1]] != plan.places[ends[at]] }
}

test "a node with links to 1,000 cliques has a side" {
  board = Board { size: 4_001, edges: shapes.star_of_cliques(1_000) }
  plan = smallest_plan(board, call: :set_aside)
  expect plan.aside.size == 2_000 and plan.places[4_000] != :aside
}

test "links stop being links when an edge closes a loop through them" {
  var edges: shapes.Edges = [(2, 4), (6, 8)]
  for first in [0, 4, 8] { edges.append(shapes.shifted(shapes.ring(4), first)) }
  expect smallest_plan(Board { size: 12, edges }, budget: 0, call: :set_aside).aside.is_empty()
  closed = Board { size: 12, edges: edges + [(10, 0)] }
  expect smallest_plan(closed, call: :set_aside).aside.size == 1
}

test "a hard cluster doesn't use up the budget of the easy ones, wherever it's numbered" {
  var edges = shapes.chain_of_cliques(1_000) + [(3_999, 4_000)]
  edges.append(shapes.shifted(shapes.clique(300), 4_000))
  (is_backward, budget) = each((false, default_budget), (true, 200_000))
  if is_backward { edges = edges.map(((a, b)) => (4_299 - a, 4_299 - b)) }
  plan = sound_plan(Board { size: 4_300, edges }, budget, call: :set_aside)
  expect plan.aside.size == 2_298 and plan.at_least >= 2_000
}

// Random pieces, most with a link to an earlier one that's listed up to three times. The nodes and
// edges are then shuffled. Each piece protects two nodes at most, so there's always a plan.
fn linked_pieces(edit rng: random.Rng) -> Board {
  var size: Size = 0, edges: shapes.Edges = [], protected = List<Int>()
  for _ in 0..=rng.below(12) {
    width = 1 + rng.below(8)
    count = rng.below(1 + width * width / 2)
    edges.append(shapes.shifted(shapes.random_edges(edit rng, width, count), size))
    for _ in 0..rng.below(3) { protected.push(size + rng.below(width)) }
    if size > 0 and rng.chance(0.9) {
      (a, b) = (rng.below(size), size + rng.below(width))
      for _ in 0..=rng.below(3) {
        edges.push(if rng.chance(0.5) { (a, b) } else { (b, a) })
      }
    }

    size += width
  }

  protected.retain(node => not edges.has((node, node)))
  Board { size, edges, protected }.shuffled(edit rng)
}

test "a graph takes the steps that its clusters take alone" (seed: u32) {
  var rng = random.new(seed)
  board = linked_pieces(edit rng)
  alone = board.clusters().map(cluster => sound_plan(cluster, call: :set_aside))
  steps = alone.sum(plan => plan.steps)
  whole = sound_plan(board, budget: steps, call: :set_aside)
  expect whole.steps == steps
  expect whole.aside.size == whole.at_least == alone.sum(plan => plan.aside.size)
}

test "at any budget, links change nothing but the sides" (seed: u32) {
  var rng = random.new(seed)
  board = linked_pieces(edit rng)
  unlinked = Board { ..board, edges: model.without_links(board.edges) }
  steps = sound_plan(unlinked, call: :set_aside).steps
  for tenths in 0..=10 {
    budget = steps * tenths / 10
    plan = sound_plan(board, budget, call: :set_aside)
    expect plan == Plan { ..sound_plan(unlinked, budget, call: :set_aside), places: plan.places }
  }
}
