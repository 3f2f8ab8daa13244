import random
import twosides { UnknownNode, split }
import ./helpers/model
import ./helpers/shapes

expect split(0, []) == :sides([])
expect split(2, []) == :sides([:left, :left])
expect split(4, shapes.ring(4)) == :sides([:left, :right, :left, :right])
expect split(2, [(0, 1), (1, 0), (0, 1)]) == :sides([:left, :right])
expect split(2, [(0, 1), (1, 1)]) == :odd_loop([1])

test "a loop leaves out the path that led to it" {
  expect split(5, [(0, 1), (1, 2), (2, 3), (3, 4), (4, 2)]) == :odd_loop([2, 3, 4])
}

test "an edge to a node that isn't there is refused" {
  expect split(2, [(0, 2)]) fails UnknownNode { node: 2 }
  expect split(2, [(0, 0), (-1, 1)]) fails UnknownNode { node: -1 }
  expect "{UnknownNode { node: 2 }}" == "the graph has no node 2"
}

fn expect_right_split(size: Size, edges: [(Int, Int)]) {
  match split(size, edges) {
    :sides(sides) => {
      expect sides.size == size and edges.all(((a, b)) => sides[a] != sides[b])
      expect model.first_of_each_part(size, edges).all(node => sides[node] == :left)
    }
    :odd_loop(nodes) =>
      expect model.is_real_odd_loop(edges, nodes) and not model.can_be_split(size, edges)
  }
}

test "every graph of five nodes gets sides or a loop" {
  for edges in shapes.all_graphs(5) { expect_right_split(5, edges) }
}

test "a random graph gets sides or a loop" (seed: u32) {
  var rng = random.new(seed)
  size = 1 + rng.below(10)
  count = rng.below(2 * size)
  expect_right_split(size, shapes.random_edges(edit rng, size, count))
}

test "a very long loop is found whole" {
  edges = shapes.ring(100_001)
  expect split(100_001, edges) is :odd_loop(nodes) and model.is_real_odd_loop(edges, nodes)
}
