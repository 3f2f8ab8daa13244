import random
import twosides {
  Place, Plan, Side, UnknownNode, default_budget, set_aside, set_aside_with, split, split_with,
}
import ./helpers/boards { Board }
import ./helpers/shapes

test "lone nodes are turned from the first, until that brings the totals no closer" {
  expect split(5, [], even: true) == :sides([:right, :right, :left, :left, :left])
  expect split(0, [], even: true) == :sides([])
}

test "the largest lean is taken first" {
  expect split(7, [(2, 6), (3, 6), (4, 6), (5, 6)], even: true)
    == :sides([:left, :left, :right, :right, :right, :right, :left])
}

test "a group stays if turning it would leave the totals as far apart" {
  expect split(4, [(0, 1), (0, 2), (0, 3)], even: true) == :sides([:left, :right, :right, :right])
}

test "a node that's aside joins nothing" {
  edges = [(0, 0), (0, 1), (0, 2), (0, 3), (0, 4)]
  plan = Plan { places: [:aside, :left, :left, :left, :left], aside: [0], at_least: 1, steps: 0 }
  expect set_aside(5, edges, [1]) == :smallest(plan)
  expect set_aside(5, edges, [1], even: true)
    == :smallest(Plan { ..plan, places: [:aside, :right, :right, :left, :left] })
}

test "a plan that ran out of budget is evened too" {
  plan = Plan {
    places: [:left, :right, :aside, :left, :left, :left, :left],
    aside: [2],
    at_least: 0,
    steps: 1,
  }

  expect set_aside(7, shapes.ring(3), [0, 1], budget: 0) == :out_of_budget(plan)
  expect set_aside(7, shapes.ring(3), [0, 1], budget: 0, even: true) == :out_of_budget(Plan {
    ..plan,
    places: [:left, :right, :aside, :right, :right, :left, :left],
  })
}

test "no nodes need no budget, even with evening" {
  plan = Plan { places: [], aside: [], at_least: 0, steps: 0 }
  expect set_aside(0, [], budget: 0, even: true) == :smallest(plan)
  expect set_aside_with(0, [], budget: 0, even: true) == :smallest(plan)
}

test "evidence and failures are as they'd be without evening" {
  expect split(7, shapes.ring(3), even: true) == :odd_loop([0, 1, 2])
  expect set_aside(7, shapes.ring(3), [0, 1, 2], even: true) == :impossible([0, 1, 2])
  expect split(2, [(0, 2)], even: true) fails UnknownNode { node: 2 }
  expect set_aside(2, [], [-1], even: true) fails UnknownNode { node: -1 }
}

test "the first half of a million lone nodes go on the right" {
  halves = List.filled(500_000, Side.right) + List.filled(500_000, Side.left)
  expect split(1_000_000, [], even: true) == :sides(halves)
}

fn evened_sides(board: Board, sides: [Side]) -> List<Side> {
  places = sides.map(side => if side == :left { Place.left } else { Place.right })
  board.evened(places).map(place => if place == :left { Side.left } else { Side.right })
}

fn evened_plan(board: Board, plan: Plan) -> Plan {
  Plan { ..plan, places: board.evened(plan.places) }
}

// Stars around a few hubs, which lean by different amounts to either side, and some stray edges.
fn leaning_board(edit rng: random.Rng) -> Board {
  (size, stray_count) = (1 + rng.below(40), rng.below(10))
  hubs = shapes.random_nodes(edit rng, size, 6)
  var edges = shapes.random_edges(edit rng, size, stray_count)
  for node in 0..size {
    if not hubs.has(node) and rng.chance(0.7) { edges.push((node, hubs[rng.below(6)])) }
  }

  Board { size, edges, protected: shapes.random_nodes(edit rng, size, 3) }
}

test "an evened answer is the plain one, as the model evens it" (seed: u32) {
  var rng = random.new(seed)
  board = leaning_board(edit rng)
  Board { size, edges, protected, .. } = board
  expect split(size, edges, even: true) == match split(size, edges) {
    :sides(sides) => :sides(evened_sides(board, sides))
    :odd_loop(nodes) => :odd_loop(nodes)
  }

  for budget in [0, 100, default_budget] {
    plain = set_aside(size, edges, protected, budget)
    expect set_aside(size, edges, protected, budget, even: true) == match plain {
      :smallest(plan) => :smallest(evened_plan(board, plan))
      :out_of_budget(plan) => :out_of_budget(evened_plan(board, plan))
      :impossible(nodes) => :impossible(nodes)
    }
  }
}

test "together pairs make a group" {
  expect split_with(6, [], together: [(1, 2), (2, 3)], even: true)
    == :sides([:left, :right, :right, :right, :left, :left])
}

test "a group that holds a pin stays, and still counts in the totals" {
  expect split_with(6, [], [(1, 2), (2, 3)], [(3, :left)], even: true)
    == :sides([:right, :left, :left, :left, :right, :right])

  all_left = List.filled_by(5, node => (Int(node), Side.left))
  expect split_with(5, [], pins: all_left, even: true) == :sides(List.filled(5, Side.left))
}

test "a pin holds nothing through a node that's aside, and protection holds nothing" {
  (edges, together) = ([(0, 0)], [(0, 1), (0, 2), (0, 3), (0, 4)])
  expect set_aside_with(5, edges, together, [(0, :left)], [1], even: true) is :smallest(free)
    and free.places == [:aside, :right, :right, :left, :left]
  expect set_aside_with(5, edges, together, [(1, :left)], [2], even: true) is :smallest(held)
    and held.places == [:aside, :left, :right, :right, :left]
}

test "an evened answer keeps every demand, and is the model's, with pins and pairs" (seed: u32) {
  var rng = random.new(seed), board = leaning_board(edit rng)
  rng.shuffle(edit board.edges)
  board.together = board.edges.split_off(rng.below(board.edges.size + 1))
  for _ in 0..rng.below(5) {
    board.pins.push((rng.below(board.size), Side.all[rng.below(2)]))
  }

  Board { size, edges, together, pins, protected } = board
  plain_split = split_with(size, edges, together, pins)
  expect split_with(size, edges, together, pins, even: true) == match plain_split {
    :sides(sides) => :sides(evened_sides(board, sides))
    :conflict(conflict) => :conflict(conflict)
  }

  for budget in [0, 100, default_budget] {
    outcome = set_aside_with(size, edges, together, pins, protected, budget, even: true)
    if outcome is :smallest(plan) | :out_of_budget(plan) { expect board.allows(plan.places) }
    expect outcome == match set_aside_with(size, edges, together, pins, protected, budget) {
      :smallest(plan) => :smallest(evened_plan(board, plan))
      :out_of_budget(plan) => :out_of_budget(evened_plan(board, plan))
      :impossible(conflict) => :impossible(conflict)
    }
  }
}
