// An edge or a pair that's on no loop is a link, unless both of the pieces that it joins hold a
// pin.
import random
import twosides { Place, Side }
import ./helpers/boards { Board }
import ./helpers/plans { outcome_of, smallest_plan, sound_plan }
import ./helpers/shapes

test "a pin settles a chain of protected links, and a second can make it impossible" {
  ends: List<Int> = [3, 4, 7, 8, 11, 12, 15, 16, 19, 20, 23, 24, 27, 28, 31, 32]
  var board = Board {
    size: 36,
    edges: shapes.chain_of_cliques(9),
    pins: [(3, :right)],
    protected: ends,
  }

  plan = smallest_plan(board, budget: 100_000)
  expect plan.aside.size == 18
  for at, node in ends {
    expect plan.places[node] == [Place.right, Place.left][at % 2]
  }

  board.pins.push((32, :right))
  :impossible(conflict) = outcome_of(board, budget: 100_000) else panic("expected :impossible")
  board.expect_real(conflict)
  expect conflict is :chain(chain) and chain.nodes.sorted() == ends
}

test "pins in 50,000 separate cliques don't multiply the work" {
  set_time_limit(120s)
  pins = List.filled_by(200_000, node => (Int(node), Side.left))
  board = Board { size: 200_000, edges: shapes.separate_cliques(50_000), pins }
  expect smallest_plan(board).aside.size == 150_000
}

test "pairs that link 50,000 cliques don't multiply the work" {
  set_time_limit(120s)
  (edges, together) = (shapes.separate_cliques(50_000), shapes.links_of_cliques(50_000))
  board = Board { size: 200_000, edges, together, pins: [(0, :right)] }
  expect smallest_plan(board).aside.size == 100_000
}

test "a pair that's listed again, in either direction, is still a link" {
  pairs = shapes.links_of_cliques(30)
  together = pairs + each(pairs, pairs.map(((a, b)) => (b, a)))
  board = Board { size: 120, edges: shapes.separate_cliques(30), together }
  expect smallest_plan(board, budget: 100_000).aside.size == 60
}

test "a cluster gets its share, however many pins and pairs it has" {
  // The last twelve nodes are all paired, and only the first of them is pinned right.
  pins = List.filled_by(12, at => (40 + at, if at == 0 { Side.right } else { Side.left }))
  easy = Board { size: 52, together: shapes.shifted(shapes.clique(12), 40), pins }
  alone = smallest_plan(easy)

  // The hard cluster can't afford its first round.
  budget = 20 * alone.steps
  var edges: shapes.Edges = []
  for _ in 0..budget / 4 { edges.append(shapes.ring(3)) }
  expect sound_plan(Board { ..easy, edges }, budget).at_least == alone.at_least == 1
}

// Random boards, most with an edge or a pair to an earlier one. Only a few keep their pins.
fn joined_boards(edit rng: random.Rng) -> Board {
  var whole = Board { size: 0 }
  for _ in 0..=rng.below(8) {
    (offset, width) = (whole.size, 1 + rng.below(5))
    var piece = boards.random_board(edit rng, width)
    if not rng.chance(0.3) { piece.pins.clear() }
    whole = whole.beside(piece)
    if offset > 0 and rng.chance(0.8) {
      (a, b) = (rng.below(offset), offset + rng.below(width))
      edit ties = if rng.chance(0.5) { whole.edges } else { whole.together }
      for _ in 0..=rng.below(3) {
        ties.push(if rng.chance(0.5) { (a, b) } else { (b, a) })
      }
    }
  }

  whole
}

test "a board takes the steps that its clusters take alone" (seed: u32) {
  var rng = random.new(seed)
  board = joined_boards(edit rng)
  alone = board.clusters().map(cluster => smallest_plan(cluster))
  steps = alone.sum(plan => plan.steps)
  whole = smallest_plan(board, budget: steps)
  expect whole.steps == steps and whole.aside.size == alone.sum(plan => plan.aside.size)
}

test "one pin adds no steps" (seed: u32) {
  var rng = random.new(seed)
  board = Board { ..joined_boards(edit rng), pins: [] }
  pinned = Board { ..board, pins: [(rng.below(board.size), each(Side.all))] }
  expect smallest_plan(pinned).steps == smallest_plan(board).steps
}
