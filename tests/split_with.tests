import random
import twosides { Loop, Place, UnknownNode, split_with }
import ./boards { Board }
import ./model
import ./shapes

expect split_with(0, []) == :sides([])
expect split_with(3, [(0, 1)], together: [(2, 1), (1, 2)]) == :sides([:left, :right, :right])

test "a node that's paired with itself asks for nothing" {
  expect split_with(2, [(0, 1)], together: [(1, 1)]) == :sides([:left, :right])
}

test "a loop says which of its steps are together pairs" {
  expect split_with(4, [(1, 2), (2, 3), (3, 0)], together: [(0, 1)])
    == :conflict(:odd_loop(Loop { nodes: [0, 3, 2, 1], ties: [:edge, :edge, :edge, :together] }))
}

test "a pair that's also an edge is a loop of two nodes" {
  expect split_with(3, [(1, 2)], together: [(2, 1)])
    == :conflict(:odd_loop(Loop { nodes: [1, 2], ties: [:edge, :together] }))
}

test "a pair with a node that isn't there is refused" {
  expect split_with(4, [], together: [(0, -1)]) fails UnknownNode { node: -1 }
  expect split_with(4, [], together: [(0, 1), (4, 0)]) fails UnknownNode { node: 4 }
  expect split_with(4, [(0, 4)], together: [(0, 1)]) fails UnknownNode { node: 4 }
}

fn expect_right_split(board: Board) {
  match split_with(board.size, board.edges, board.together) {
    :sides(sides) => {
      expect sides.size == board.size
      expect board.allows(sides.map(side => if side == :left { Place.left } else { Place.right }))
      for first in model.first_of_each_part(board.size, board.edges + board.together) {
        expect sides[first] == :left
      }
    }
    :conflict(conflict) => {
      board.expect_real(conflict)
      expect board.fewest_aside() != 0
    }
  }
}

test "every board of four nodes gets sides or a loop" {
  graphs = shapes.all_graphs(4)
  for edges in graphs {
    for together in graphs { expect_right_split(Board { size: 4, edges, together }) }
  }
}

test "a random board gets sides or a conflict" (seed: u32) {
  var rng = random.new(seed)
  for size in 1..=8 { expect_right_split(boards.random_board(edit rng, size)) }
}

test "a very long loop of pairs is found whole" {
  ring = shapes.ring(100_000)
  board = Board { size: 100_000, edges: ring[..1], together: ring[1..] }
  :conflict(conflict) =
    split_with(board.size, board.edges, board.together) else panic("expected :conflict")
  board.expect_real(conflict)
}
