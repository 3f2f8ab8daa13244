// A board that had two sides before a few wrong edges were added should lose about a node for each,
// even if the search runs out.
import random
import twosides { Side }
import twosides/named
import ./helpers/boards { Board }
import ./helpers/plans { sound_plan }
import ./helpers/shapes

fn crossed_grid() -> Board {
  wrong = List.filled_by(20, at => (37 * at, 9_999 - 37 * at))
  Board { size: 10_000, edges: shapes.grid(100) + wrong }
}

fn crossed_grid_with_demands() -> Board {
  protected = List.filled_by(20, at => 37 * at)
  Board { ..crossed_grid(), protected, pins: [(0, Side.right), (99, Side.left)] }
}

fn crossed_random_board() -> Board {
  var x = 1, edges: shapes.Edges = []
  for at in 0..60_300 {
    x = 48_271 * x % 2_147_483_647
    a = x % 10_000
    x = 48_271 * x % 2_147_483_647
    edges.push((2 * a, 2 * (x % 10_000) + Int(at < 60_000)))
  }

  Board { size: 20_000, edges }
}

test "a grid with 20 wrong edges loses 30 nodes at most, in either numbering" {
  set_time_limit(120s)
  factor = each(1, 7_919)
  edges = crossed_grid().edges.map(((a, b)) => (factor * a % 10_000, factor * b % 10_000))
  expect sound_plan(Board { size: 10_000, edges }).aside.size <= 30
}

test "so it does with pins and protected nodes, and as many by name and with evening" {
  set_time_limit(120s)
  board = crossed_grid_with_demands()
  count = sound_plan(board).aside.size
  expect count <= 30

  names = List.filled_by(board.size, node => "part {node}")
  outcome = named.set_aside_with(
    names,
    board.edges.map(((a, b)) => (names[a], names[b])),
    pins: board.pins.map(((node, side)) => (names[node], side)),
    protected: board.protected.map(node => names[node]),
    even: true,
  )

  expect outcome is :smallest(plan) | :out_of_budget(plan) and plan.aside.size == count
}

test "a random board with 300 wrong edges loses 450 nodes at most" {
  set_time_limit(120s)
  expect sound_plan(crossed_random_board()).aside.size <= 450
}

// A grid or a random board, whose even nodes go on the left. Each wrong edge leads from an even
// node in the first half, which may be protected, to one in the second.
fn board_with_wrong_edges(edit rng: random.Rng, wrong_count: Size) -> Board {
  var board = Board { size: 41 * 41 }
  half = board.size / 2
  if rng.chance(0.5) {
    board.edges = shapes.grid(41)
  } else {
    for _ in 0..3 * board.size {
      board.edges.push((2 * rng.below(half), 2 * rng.below(half) + 1))
    }
  }

  spread = half / (2 << rng.below(3))
  for _ in 0..wrong_count {
    (a, b) = (2 * rng.below(spread), 2 * (half - rng.below(spread)))
    board.edges.push((a, b))
    if rng.chance(0.3) { board.protected.push(a) }
  }

  for node in shapes.random_nodes(edit rng, board.size, 3) {
    if rng.chance(0.5) { board.pins.push((node, Side.all[node % 2])) }
    if rng.chance(0.5) { board.together.push((node, 2 * rng.below(half) + node % 2)) }
  }

  board.shuffled(edit rng)
}

test "a board loses half as many again as its wrong edges at most, in any order" (seed: u32) {
  set_time_limit(120s)
  var rng = random.new(seed)
  wrong_count = 8 + rng.below(8)
  board = board_with_wrong_edges(edit rng, wrong_count)
  expect 2 * sound_plan(board, budget: 300 * board.one_pass()).aside.size <= 3 * wrong_count
}

test "the three large boards do as well in other orders" {
  set_time_limit(120s)
  var rng = random.new(1)
  for (board, most) in [
    (crossed_grid(), 30),
    (crossed_grid_with_demands(), 30),
    (crossed_random_board(), 450),
  ] {
    // The default budget is more than this, and so does no worse.
    for _ in 0..2 {
      expect sound_plan(board.shuffled(edit rng), 300 * board.one_pass()).aside.size <= most
    }
  }
}
