import random
import ./shares
import ../tests/helpers/shapes

// shares.stet relies on both of these.
fn expect_small_pieces(take graph: Graph) {
  var job = Job(graph, cluster: 0), budget = Budget(Int.max_value())
  while job.has_work() and budget.spent < 200_000 {
    before = budget.spent
    job.advance(edit budget)
    expect job.one_pass <= budget.spent <= before + shares.passes_in_piece * job.one_pass + before
  }
}

test "a job takes a pass at least, and no piece is large" (seed: u32) {
  var rng = random.new(seed)
  size = 3 + rng.below(60)
  count = rng.below(6 * size)
  expect_small_pieces(Graph(size, shapes.ring(3) + shapes.random_edges(edit rng, size, count)))
}

test "nor is a piece large where many paths share protected nodes, or suspects have many edges" {
  expect_small_pieces(Graph(231, shapes.corridor(200, 10), List.filled_by(200, node => Int(node))))
  expect_small_pieces(Graph(90, shapes.clique_of_triangles(30)))
  (size, edges) = shapes.chain_with_hubs(20, 3, 200)
  expect_small_pieces(Graph(size, edges))
}
