// A board that had two sides before a few wrong edges were added should lose about a node for each,
// even if the search runs out.
import twosides { Side }
import twosides/named
import ./boards { Board }
import ./set_aside_with { sound_plan }
import ./shapes

fn crossed_grid() -> Board {
  wrong = List.filled_by(20, at => (37 * at, 9_999 - 37 * at))
  Board { size: 10_000, edges: shapes.grid(100) + wrong }
}

fn crossed_grid_with_demands() -> Board {
  protected = List.filled_by(20, at => 37 * at)
  Board { ..crossed_grid(), protected, pins: [(0, Side.right), (99, Side.left)] }
}

fn crossed_random_board() -> Board {
  var x = 1, edges: shapes.Edges = []
  for at in 0..60_300 {
    x = 48_271 * x % 2_147_483_647
    a = x % 10_000
    x = 48_271 * x % 2_147_483_647
    edges.push((2 * a, 2 * (x % 10_000) + Int(at < 60_000)))
  }

  Board { size: 20_000, edges }
}

test "a grid with 20 wrong edges loses 30 nodes at most, in either numbering" {
  set_time_limit(120s)
  factor = each(1, 7_919)
  edges = crossed_grid().edges.map(((a, b)) => (factor * a % 10_000, factor * b % 10_000))
  expect sound_plan(Board { size: 10_000, edges }).aside.size <= 30
}

test "so it does with pins and protected nodes, and as many by name and with evening" {
  set_time_limit(120s)
  board = crossed_grid_with_demands()
  count = sound_plan(board).aside.size
  expect count <= 30

  names = List.filled_by(board.size, node => "part {node}")
  outcome = named.set_aside_with(
    names,
    board.edges.map(((a, b)) => (names[a], names[b])),
    pins: board.pins.map(((node, side)) => (names[node], side)),
    protected: board.protected.map(node => names[node]),
    even: true,
  )

  expect outcome is :smallest(plan) | :out_of_budget(plan) and plan.aside.size == count
}

test "a random board with 300 wrong edges loses 450 nodes at most" {
  set_time_limit(120s)
  expect sound_plan(crossed_random_board()).aside.size <= 450
}
