import random
import twosides { Chain, Loop, Place, Side, UnknownNode, split_with }
import ./helpers/boards { Board }
import ./helpers/model
import ./helpers/shapes

expect split_with(0, []) == :sides([])
expect split_with(3, [(0, 1)], together: [(2, 1), (1, 2)]) == :sides([:left, :right, :right])

test "a node that's paired with itself asks for nothing" {
  expect split_with(2, [(0, 1)], together: [(1, 1)]) == :sides([:left, :right])
}

test "a loop says which of its steps are together pairs" {
  expect split_with(4, [(1, 2), (2, 3), (3, 0)], together: [(0, 1)])
    == :conflict(:odd_loop(Loop { nodes: [0, 3, 2, 1], ties: [:edge, :edge, :edge, :together] }))
}

test "a pair that's also an edge is a loop of two nodes" {
  expect split_with(3, [(1, 2)], together: [(2, 1)])
    == :conflict(:odd_loop(Loop { nodes: [1, 2], ties: [:edge, :together] }))
}

test "a pin settles the sides of its part, and of no other" {
  expect split_with(5, [(0, 1), (3, 4)], together: [(1, 2)], pins: [(2, :left)])
    == :sides([:right, :left, :left, :left, :right])
}

test "two pins that can't both hold give the chain between them" {
  chain = Chain {
    nodes: [0, 1, 2],
    ties: [:edge, :edge],
    first_pin: (0, :left),
    last_pin: (2, :right),
  }

  expect split_with(3, [(0, 1), (1, 2)], pins: [(0, :left), (2, :right)])
    == :conflict(:chain(chain))
}

test "a node that's pinned to both sides is a chain of one node" {
  chain = Chain { nodes: [1], ties: [], first_pin: (1, :left), last_pin: (1, :right) }
  expect split_with(2, [], pins: [(1, :left), (1, :right)]) == :conflict(:chain(chain))
}

test "a pin or a pair with a node that isn't there is refused" {
  expect split_with(4, [], pins: [(0, :left), (4, :left)]) fails UnknownNode { node: 4 }
  expect split_with(4, [], pins: [(-1, :right)]) fails UnknownNode { node: -1 }
  expect split_with(4, [], together: [(0, -1)]) fails UnknownNode { node: -1 }
  expect split_with(4, [], together: [(0, 1), (4, 0)]) fails UnknownNode { node: 4 }
  expect split_with(4, [(0, 4)], together: [(0, 1)]) fails UnknownNode { node: 4 }
}

fn expect_right_split(board: Board) {
  match split_with(board.size, board.edges, board.together, board.pins) {
    :sides(sides) => {
      expect sides.size == board.size
      expect board.allows(sides.map(side => if side == :left { Place.left } else { Place.right }))
      ties = board.edges + board.together
      for first in model.first_of_each_part(board.size, ties) {
        nodes = model.reached_from(first, ties)
        expect sides[first] == :left or board.pins.any(((node, _)) => nodes.has(node))
      }
    }
    :conflict(conflict) => {
      board.expect_real(conflict)
      expect board.fewest_aside() != 0
    }
  }
}

test "every board of four nodes gets sides or a conflict" {
  pins: List<(Int, Side)> = [(3, :right), (1, each(Side.all)), (2, :left)]
  pin_count = each(0..=3)
  graphs = shapes.all_graphs(4)
  for edges in graphs {
    for together in graphs {
      expect_right_split(Board { size: 4, edges, together, pins: pins[..pin_count] })
    }
  }
}

test "a random board gets sides or a conflict" (seed: u32) {
  var rng = random.new(seed)
  for size in 1..=8 { expect_right_split(boards.random_board(edit rng, size)) }
}

test "a very long loop of pairs is found whole" {
  ring = shapes.ring(100_000)
  board = Board { size: 100_000, edges: ring[..1], together: ring[1..] }
  :conflict(conflict) =
    split_with(board.size, board.edges, board.together, board.pins) else panic("expected :conflict")
  board.expect_real(conflict)
}

test "a very long chain is found whole" {
  path = shapes.path(100_000)
  pins: List<(Int, Side)> = [(0, :left), (99_999, :right)]
  board = Board { size: 100_000, edges: path[..50_000], together: path[50_000..], pins }
  :conflict(conflict) =
    split_with(board.size, board.edges, board.together, pins) else panic("expected :conflict")
  board.expect_real(conflict)
}
