// A node is forced aside if it has an edge to itself, or is pinned to both sides.
import random
import twosides { Plan, Side, default_budget, set_aside }
import twosides/named
import ./helpers/boards { Board }
import ./helpers/plans { outcome_of, smallest_plan, sound_plan }
import ./helpers/shapes

fn self_edges(count: Size) -> shapes.Edges { List.filled_by(count, node => (Int(node), Int(node))) }

test "a grid loses just the nodes that have edges to themselves" {
  count = each(100, 10_000)
  edges = shapes.grid(100) + self_edges(count)
  expect set_aside(10_000, edges, budget: 1_000_000) is :smallest(plan)
    and plan.aside == List<Size>.filled_by(count, node => node)
}

test "protecting one of them is impossible" {
  expect set_aside(10_000, shapes.grid(100) + self_edges(100), [5], 1_000_000) == :impossible([5])
}

test "a grid loses just the nodes that are pinned to both sides" {
  pins = List.filled_by(10_000, at => (Int(at / 2), Side.all[at % 2]))
  plan = smallest_plan(Board { size: 10_000, edges: shapes.grid(100), pins }, budget: 1_000_000)
  expect plan.aside == List<Size>.filled_by(5_000, node => node)
}

test "a forced node counts in the lower bound with no budget, and a loop beside it doesn't" {
  edges = [(0, 0), (0, 1), (1, 2), (2, 3), (3, 1)]
  expect set_aside(4, edges, budget: 0) is :out_of_budget(first)
    and first.aside is [0, _]
    and first.at_least == 1
  expect set_aside(4, edges) is :smallest(best) and best.aside.size == 2
}

test "a node that's forced in several ways counts once" {
  board = Board {
    size: 3,
    edges: [(0, 0), (0, 0), (0, 1)],
    together: [(0, 2)],
    pins: [(0, :left), (0, :right), (1, :right), (2, :right)],
  }

  expect outcome_of(board, budget: 0)
    == :smallest(Plan { places: [:aside, :right, :right], aside: [0], at_least: 1, steps: 0 })
}

test "the neighbors of a forced node are evened separately, by name and with no budget" {
  names: List<Text> = ["a", "b", "c", "d", "e"]
  edges = names[1..].map(name => (names[0], name))
  pins: List<(Text, Side)> = [("a", :left), ("a", :right), ("b", :left)]
  :smallest(plan) =
    named.set_aside_with(names, edges, [], pins, [], 0, even: true) else panic("expected :smallest")
  expect plan.aside == ["a"] and plan.left.size == plan.right.size == 2 and plan.left.has("b")
}

test "pinned pieces count as one part when only a forced node joins them" {
  set_time_limit(120s)
  pins = List.filled_by(36, node => (Int(node), Side.left))
  apart = Board { size: 36, edges: shapes.separate_cliques(9), pins }
  expect smallest_plan(apart).steps == 5_922

  spokes = List.filled_by(9, clique => (36, 4 * clique))
  joined = Board { ..apart, size: 37, edges: apart.edges + [(36, 36)] + spokes }
  expect sound_plan(joined).steps > default_budget
}

// Adds forced nodes of both kinds, with edges and pairs to any of the board's nodes.
fn with_forced(edit rng: random.Rng, take board: Board, count: Size) -> Board {
  for _ in 0..count {
    node = board.size
    board.size += 1
    if rng.chance(0.5) {
      board.edges.push((node, node))
    } else {
      board.pins.extend([(node, :left), (node, :right)])
    }

    for _ in 0..rng.below(4) { board.edges.push((node, rng.below(node))) }
    for _ in 0..rng.below(2) { board.together.push((rng.below(node), node)) }
  }

  board
}

test "forced nodes add a pass at most to the steps, whatever they join" (seed: u32) {
  var rng = random.new(seed), rest = Board { size: 36, edges: shapes.chain_of_cliques(9) }
  for _ in 0..rng.below(4) { rest = rest.beside(boards.random_board(edit rng, 8)) }

  // With more pins, two pieces could each hold several, and README.md gives that limit.
  rest.pins.truncate(3)
  alone = smallest_plan(rest)
  count = rng.below(300)
  board = with_forced(edit rng, rest, count)
  plan = smallest_plan(board, budget: alone.steps + board.one_pass())
  expect plan.aside.size == alone.aside.size + count
}

test "a tangle doesn't spoil a part that only a forced node joins it to" {
  grid = Board { size: 400, edges: shapes.grid(20) + [(0, 399)] }
  var board = Board { size: 36, edges: shapes.tangle() }.beside(grid)
  board.edges.extend([(436, 436), (436, 0), (436, 1), (436, 36), (436, 37)])
  board.size += 1
  expect sound_plan(board, budget: 20 * smallest_plan(grid).steps).aside.size == 18 + 1 + 1
}
