// A node is forced aside if it has an edge to itself, or is pinned to both sides.
import random
import twosides { Side, set_aside }
import ./boards { Board }
import ./set_aside_with { smallest_plan, sound_plan }
import ./shapes

fn self_edges(count: Size) -> shapes.Edges { List.filled_by(count, node => (Int(node), Int(node))) }

test "a grid loses just the nodes that have edges to themselves" {
  count = each(100, 10_000)
  edges = shapes.grid(100) + self_edges(count)
  expect set_aside(10_000, edges, budget: 1_000_000) is :smallest(plan)
    and plan.aside == List<Size>.filled_by(count, node => node)
}

test "protecting one of them is impossible" {
  expect set_aside(10_000, shapes.grid(100) + self_edges(100), [5], 1_000_000) == :impossible([5])
}

test "a grid loses just the nodes that are pinned to both sides" {
  pins = List.filled_by(10_000, at => (Int(at / 2), Side.all[at % 2]))
  plan = smallest_plan(Board { size: 10_000, edges: shapes.grid(100), pins }, budget: 1_000_000)
  expect plan.aside == List<Size>.filled_by(5_000, node => node)
}

// Adds forced nodes of both kinds, with edges and pairs to any of the board's nodes.
fn with_forced(edit rng: random.Rng, take board: Board, count: Size) -> Board {
  for _ in 0..count {
    node = board.size
    board.size += 1
    if rng.chance(0.5) {
      board.edges.push((node, node))
    } else {
      board.pins.extend([(node, :left), (node, :right)])
    }

    for _ in 0..rng.below(4) { board.edges.push((node, rng.below(node))) }
    for _ in 0..rng.below(2) { board.together.push((rng.below(node), node)) }
  }

  board
}

test "forced nodes add a pass at most to the steps, whatever they join" (seed: u32) {
  var rng = random.new(seed), rest = Board { size: 36, edges: shapes.chain_of_groups(9) }
  for _ in 0..rng.below(4) { rest = rest.beside(boards.random_board(edit rng, 8)) }

  // With more pins, two pieces could each hold several, and README.md gives that limit.
  rest.pins.truncate(3)
  alone = smallest_plan(rest)
  count = rng.below(300)
  board = with_forced(edit rng, rest, count)
  plan = smallest_plan(board, budget: alone.steps + board.one_pass())
  expect plan.aside.size == alone.aside.size + count
}

test "a tangle doesn't spoil a part that only a forced node joins it to" {
  grid = Board { size: 400, edges: shapes.grid(20) + [(0, 399)] }
  var board = Board { size: 36, edges: shapes.tangle() }.beside(grid)
  board.edges.extend([(436, 436), (436, 0), (436, 1), (436, 36), (436, 37)])
  board.size += 1
  expect sound_plan(board, budget: 20 * smallest_plan(grid).steps).aside.size == 18 + 1 + 1
}
