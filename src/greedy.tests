import random
import ../tests/helpers/model
import ../tests/helpers/shapes

test "two triangles lose the node that they share, unless it's protected" {
  bow_tie = [(0, 1), (1, 2), (2, 0), (0, 3), (3, 4), (4, 0)]
  expect choose_kept(Graph(5, bow_tie)) == [false, true, true, true, true]
  expect choose_kept(Graph(5, bow_tie, [0])) == [true, true, false, true, false]
}

test "the kept nodes can be split, and couldn't be with one more" (seed: u32) {
  var rng = random.new(seed)
  count = rng.below(20)
  edges = shapes.random_edges(edit rng, 8, count)
  is_kept = choose_kept(Graph(8, edges))
  for extra in 0..8 {
    remaining = edges.filter(((a, b)) => (is_kept[a] or a == extra) and (is_kept[b] or b == extra))
    expect model.can_be_split(8, remaining) == is_kept[extra]
  }
}
