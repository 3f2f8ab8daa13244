import random
import ../tests/helpers/model
import ../tests/helpers/shapes

fn expect_same_as_model(size: Size, edges: [(Int, Int)]) {
  numbers = Clusters(Graph(size, edges)).numbers
  unlinked = model.without_links(edges)
  for a in 0..size {
    cluster = model.reached_from(a, unlinked)
    for b in 0..size { expect (numbers[a] == numbers[b]) == cluster.has(b) }
  }
}

test "a pair that's listed twice is a link, and an edge from a node to itself isn't" {
  expect Clusters(Graph(2, [(0, 1), (1, 1), (1, 0)]))
    == Clusters { numbers: [1, 0], links: [Link { from: 1, to: 0 }, none] }
}

test "every graph of five nodes has the model's clusters" {
  for edges in shapes.all_graphs(5) { expect_same_as_model(5, edges) }
}

test "a random graph has the model's clusters" (seed: u32) {
  var rng = random.new(seed)
  size = 1 + rng.below(30)
  count = rng.below(2 * size)
  expect_same_as_model(size, shapes.random_edges(edit rng, size, count))
}
