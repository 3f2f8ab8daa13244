import random
import twosides { Chain, Loop, UnknownNode, default_budget, set_aside, set_aside_with }
import ./helpers/boards { Board }
import ./helpers/plans { outcome_of, smallest_plan, sound_plan }
import ./helpers/shapes

test "pins and pairs need no budget if nothing has to be set aside" {
  board = Board { size: 5, edges: [(0, 1), (3, 4)], together: [(1, 2)], pins: [(2, :left)] }
  expect smallest_plan(board, budget: 0).aside.is_empty()
}

test "a chain between two pins loses a node, unless all of it is protected" {
  board = Board { size: 3, edges: [(0, 1), (1, 2)], pins: [(0, :left), (2, :right)] }
  expect smallest_plan(board).aside.size == 1
  expect smallest_plan(Board { ..board, protected: [0, 2] }).places == [:left, :aside, :right]

  chain = Chain {
    nodes: [0, 1, 2],
    ties: [:edge, :edge],
    first_pin: (0, :left),
    last_pin: (2, :right),
  }

  expect outcome_of(Board { ..board, protected: [0, 1, 2] }) == :impossible(:chain(chain))
}

test "setting one of a pair aside doesn't take the other with it" {
  edges = [(1, 2), (2, 3), (3, 0)]
  board = Board { size: 4, edges, together: [(0, 1)], protected: [0, 2, 3] }
  expect smallest_plan(board).aside == [1]
}

test "setting a node aside frees its partners from each other" {
  board = Board {
    size: 5,
    together: [(0, 1), (0, 2), (0, 3), (0, 4)],
    pins: [(1, :left), (2, :left), (3, :right), (4, :right)],
  }

  expect smallest_plan(board).places == [:aside, :left, :left, :right, :right]
  expect smallest_plan(Board { ..board, protected: [0] }).aside is [1, 2] | [3, 4]
  _ = sound_plan(board, budget: 0)
}

test "a node can't keep pins to both sides, and two can't keep both an edge and a pair" {
  board = Board {
    size: 4,
    edges: [(1, 2)],
    together: [(2, 1), (3, 3)],
    pins: [(0, :left), (0, :right), (3, :right), (3, :right)],
  }

  plan = smallest_plan(Board { ..board, protected: [1] })
  expect plan.aside == [0, 2] and plan.places[3] == :right

  chain = Chain { nodes: [0], ties: [], first_pin: (0, :left), last_pin: (0, :right) }
  expect outcome_of(Board { ..board, protected: [0] }) == :impossible(:chain(chain))

  ring = Loop { nodes: [1, 2], ties: [:edge, :together] }
  expect outcome_of(Board { ..board, protected: [1, 2] }) == :impossible(:odd_loop(ring))
}

test "a node that isn't there is refused, in any list" {
  expect set_aside_with(4, [], pins: [(4, :left)]) fails UnknownNode { node: 4 }
  expect set_aside_with(4, [], together: [(0, -1)]) fails UnknownNode { node: -1 }
  expect set_aside_with(4, [(5, 0)]) fails UnknownNode { node: 5 }
  expect set_aside_with(4, [], together: [(0, 1)], protected: [4]) fails UnknownNode { node: 4 }
}

test "the first unknown node is looked for in the edges, pairs, pins and protected nodes, in turn" {
  (edges, together, pins) = ([(7, 6)], [(0, 8)], [(9, twosides.Side.left)])
  expect set_aside_with(3, edges, together, pins, [10]) fails UnknownNode { node: 7 }
  expect set_aside_with(3, [], together, pins, [10]) fails UnknownNode { node: 8 }
  expect set_aside_with(3, [], [], pins, [10]) fails UnknownNode { node: 9 }
  expect set_aside_with(3, [], [], [], [10]) fails UnknownNode { node: 10 }
  expect set_aside(3, edges, [10]) fails UnknownNode { node: 7 }
  expect set_aside(3, [], [10]) fails UnknownNode { node: 10 }
}

// Returns whether the search had to improve on the first plan.
fn expect_same_as_model(board: Board) -> Bool {
  fewest = board.fewest_aside() else {
    :impossible(conflict) = outcome_of(board, budget: 0) else panic("expected :impossible")
    board.expect_real(conflict)
    expect boards.nodes_of(conflict).all(node => board.protected.has(node))
    return false
  }

  best = smallest_plan(board)
  expect best.aside.size == fewest and (best.steps == 0) == (fewest == board.forced_count())

  plans = List.filled_by(11, tenths => sound_plan(board, best.steps * tenths / 10))
  expect plans[10] == best
  for at in 1..=10 {
    expect plans[at - 1].at_least <= plans[at].at_least
    expect plans[at - 1].aside.size >= plans[at].aside.size
  }

  plans[0].aside.size > fewest
}

fn partly_protected_board(edit rng: random.Rng, size: Size) -> Board {
  board = boards.random_board(edit rng, size)
  count = rng.below(size + 1)
  Board { ..board, protected: shapes.random_nodes(edit rng, size, count) }
}

test "a random board gets the model's answer, and less budget never gets a better one" (seed: u32) {
  var rng = random.new(seed)
  for size in 1..=7 {
    _ = expect_same_as_model(partly_protected_board(edit rng, size))
  }
}

test "boards whose first plan is too large get the model's answer" {
  var rng = random.new(1), found = 0
  while found < 100 {
    if expect_same_as_model(partly_protected_board(edit rng, 9)) { found += 1 }
  }
}

test "with no pins or pairs, the answer is that of set_aside" (seed: u32) {
  var rng = random.new(seed)
  (edges, protected) = (shapes.random_edges(edit rng, 14, 30), shapes.random_nodes(edit rng, 14, 6))
  board = Board { size: 14, edges, protected }
  for budget in [0, 300, 1_000, default_budget] {
    expect outcome_of(board, budget, :set_aside_with) == outcome_of(board, budget, :set_aside)
  }
}
