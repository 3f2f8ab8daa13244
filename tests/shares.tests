// A cluster's share is the budget divided by the number of clusters that need a node set aside.
import random
import twosides { Side }
import ./helpers/boards { Board }
import ./helpers/plans { smallest_plan, sound_plan }
import ./helpers/shapes

test "a small tangle doesn't spoil the plan for a grid beside it" {
  set_time_limit(120s)
  edges = shapes.tangle() + shapes.shifted(shapes.grid(100) + [(0, 9_999)], 36)
  plan = sound_plan(Board { size: 10_036, edges })
  expect plan.aside.size == 19 and plan.aside.count(node => node >= 36) == 1
}

test "plain loops beside a tangle count in the lower bound" {
  set_time_limit(120s)
  var edges = shapes.tangle()
  for at in 0..100 { edges.append(shapes.shifted(shapes.ring(37), 36 + 37 * at)) }
  plan = sound_plan(Board { size: 3_736, edges })
  expect plan.aside.size == 118 and plan.at_least >= 100
}

// A cluster that needs a node set aside, and finishes in a few thousand steps.
fn easy_cluster(edit rng: random.Rng) -> Board {
  count = 3 + rng.below(10)
  match rng.below(5) {
    0 => Board { size: 6 * count + 1, edges: shapes.ring(6 * count + 1) }
    1 => Board { size: 2 * count + 1, edges: shapes.windmill(count), protected: [0] }
    2 => Board { size: 49, edges: shapes.grid(7) + [(0, 48)] }
    3 => Board {
      size: count,
      edges: shapes.path(count),
      pins: List.filled_by(count, node => (Int(node), Side.left)),
    }

    // Most of its edges are far from its one odd loop.
    else => Board { size: 10, edges: shapes.ring(3) + shapes.shifted(heavy_ring(8, 100), 2) }
  }
}

// A cluster that would take all of a small budget, in small pieces of work or in one large one.
fn hard_cluster(edit rng: random.Rng) -> Board {
  match rng.below(3) {
    0 => Board { size: 36, edges: shapes.tangle() }
    1 => Board { size: 200, edges: shapes.clique(200) }
    else => Board { size: 3, edges: heavy_ring(3, 1 << rng.below(15)) }
  }
}

fn heavy_ring(size: Size, repeats: Size) -> shapes.Edges {
  List.filled(repeats, shapes.ring(size)).join([])
}

test "a cluster that would finish in a tenth of its share does, whatever is beside it" (seed: u32) {
  set_time_limit(120s)
  var rng = random.new(seed), clusters = List<(Board, Bool)>()
  for _ in 0..=rng.below(3) { clusters.push((easy_cluster(edit rng), true)) }
  for _ in 0..=rng.below(3) { clusters.push((hard_cluster(edit rng), false)) }
  tenth = smallest_plan(clusters[0].0).steps
  rng.shuffle(edit clusters)

  // The first nodes are clusters that need nothing, and so have no share.
  var board = Board { size: 50 }
  for (cluster, _) in clusters { board = board.beside(cluster) }
  plan = sound_plan(board, budget: 10 * tenth * clusters.size)

  var first = 50, owed = 0
  for (cluster, is_easy) in clusters {
    if is_easy and smallest_plan(cluster).steps <= tenth {
      fewest = smallest_plan(cluster).aside.size
      expect plan.aside.count(node => first <= node < first + cluster.size) == fewest
      owed += fewest
    }

    first += cluster.size
  }

  expect plan.at_least >= owed
}

test "what one cluster doesn't need is there for the others" (seed: u32) {
  var rng = random.new(seed), board = Board { size: 0 }, steps: Size = 0
  for _ in 0..=rng.below(5) {
    cluster = if rng.chance(0.3) {
      Board { size: 12, edges: shapes.chain_of_cliques(3) + [(11, 0)] }
    } else {
      easy_cluster(edit rng)
    }

    board = board.beside(cluster)
    steps += smallest_plan(cluster).steps
  }

  expect smallest_plan(board, budget: steps).steps == steps
}

test "a cluster that falls apart without a forced node still has just one share" {
  // Node 0 has an edge to itself, and is on a loop with each of 200 tangles.
  var board = Board { size: 1, edges: [(0, 0)] }
  for _ in 0..200 {
    board.edges.extend([(0, board.size), (0, board.size + 1)])
    board = board.beside(Board { size: 36, edges: shapes.tangle() })
  }

  // The grid's first plan sets more than one node aside.
  grid = Board { size: 400, edges: shapes.grid(20) + [(0, 399)] }
  expect sound_plan(grid, budget: 0).aside.size > 1
  plan = sound_plan(board.beside(grid), budget: 20 * smallest_plan(grid).steps)
  expect plan.aside.count(node => node >= board.size) == 1
}
