// A guess can find the better plan first, so these tests run the search alone.
import random
import ../tests/helpers/model
import ../tests/helpers/shapes

fn Search.aside_count(self) -> Int { @best.places.count(place => place == :aside) }

// Returns how many nodes the first plan and the last set aside.
fn search_alone(graph: Graph) -> (Int, Int) {
  var search = Search(graph), budget = Budget(10_000_000)
  first = search.aside_count()
  while search.aside_count() > search.best.at_least { _ = search.advance(graph, edit budget) }
  (first, search.aside_count())
}

test "the search improves a first plan to the model's" {
  var rng = random.new(1), found = 0
  while found < 150 {
    count = 18 + rng.below(22)
    edges = shapes.random_edges(edit rng, 11, count).filter(((a, b)) => a != b)
    protected = shapes.random_nodes(edit rng, 11, 2)
    (first, last) = search_alone(Graph(11, edges, protected))
    expect model.fewest_aside(11, edges, protected) == last
    if last < first { found += 1 }
  }
}

test "it does so when most waiting branches have dropped their flows" {
  (length, leaves) = each((3, 500), (501, 4))
  (size, edges) = shapes.chain_with_hubs(50, length, leaves)
  expect search_alone(Graph(size, edges)) == (52, 51)
}
