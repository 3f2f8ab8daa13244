// The calls whose real work and memory the scripts in test/ measure.
import random
import twosides { Side, set_aside }
import ../../src/adjacency { Graph }
import ../../src/budget as budgets { Budget, OutOfBudget }
import ../../src/search as searches { Search }
import ./boards { Board }
import ./plans { outcome_of }
import ./shapes

// Each workload returns the steps in one pass over its board, and those that it took from a budget.
data Report { size: Int, steps: Int = 0 }

// Each leans on a different part of the search.
type Shape =
  | ring
  | clique
  | clique_of_triangles
  | corridor
  | protected_corridor
  | sparse
  | dense
  | hubs
  | long_loops

fn graph_of(shape: Shape) -> (Size, shapes.Edges) {
  var rng = random.new(1)
  match shape {
    :ring => (2_001, shapes.ring(2_001))
    :clique => (30, shapes.clique(30))
    :clique_of_triangles => (600, shapes.clique_of_triangles(200))
    :corridor | :protected_corridor => (1_025, shapes.corridor(1_000, 8))
    :sparse => (300, shapes.random_edges(edit rng, 300, 600))
    :dense => (50, shapes.random_edges(edit rng, 50, 600))
    :hubs => shapes.chain_with_hubs(200, 3, 2_000)
    :long_loops => shapes.chain_with_hubs(200, 2_001, 4)
  }
}

fn protected_in(shape: Shape) -> List<Int> {
  List.filled_by(if shape == :protected_corridor { 1_000 } else { 0 }, node => Int(node))
}

fn search_with_guess(shape: Shape, budget: Size) -> Report {
  (size, edges) = graph_of(shape)
  match set_aside(size, edges, protected_in(shape), budget) {
    :smallest(plan) | :out_of_budget(plan) => Report {
      size: size + 2 * edges.size,
      steps: plan.steps,
    }
    :impossible(_) => panic("a path has no loop")
  }
}

// A good guess spares some of these shapes their hardest round, so this runs the search alone.
fn search_without_guess(shape: Shape, limit: Size) -> Report {
  (size, edges) = graph_of(shape)
  one_pass = size + 2 * edges.size
  graph = Graph(size, edges, protected_in(shape))
  var search = Search(graph), budget = Budget(limit)
  var aside = search.best.places.count(place => place == :aside)
  while aside > search.best.at_least {
    has_new_plan = search.advance(graph, edit budget) catch OutOfBudget(_) { break }
    if has_new_plan { aside = search.best.places.count(place => place == :aside) }
  }

  Report { size: one_pass, steps: budget.spent }
}

// Graphs of many clusters, and one whose last edge merges them all.
type Linkage = chain | star | path | closed_chain

fn linked_graph(linkage: Linkage, count: Size) -> (Size, shapes.Edges) {
  match linkage {
    :chain => (4 * count, shapes.chain_of_cliques(count))
    :star => (4 * count + 1, shapes.star_of_cliques(count))
    :path => (count, shapes.path(count))
    :closed_chain => (4 * count, shapes.chain_of_cliques(count) + [(4 * count - 1, 0)])
  }
}

// Does just the work that the budget leaves out.
fn make_first_plan(linkage: Linkage, count: Size) -> Report {
  (size, edges) = linked_graph(linkage, count)
  expect set_aside(size, edges, budget: 0) is not :impossible(_)
  Report { size: size + 2 * edges.size }
}

// Boards with pins and pairs: many small parts, a chain of many clusters, and one large cluster.
type Pinning = separate_cliques | paired_cliques | pinned_path

fn pinned_board(pinning: Pinning, count: Size) -> Board {
  size = 4 * count
  all_left = List.filled_by(size, node => (Int(node), Side.left))
  match pinning {
    :separate_cliques => Board { size, edges: shapes.separate_cliques(count), pins: all_left }
    :paired_cliques => Board {
      size,
      edges: shapes.separate_cliques(count),
      together: shapes.links_of_cliques(count),
      pins: [(0, :right)],
    }
    :pinned_path => Board { size, edges: shapes.path(size), pins: all_left }
  }
}

fn search_pinned(pinning: Pinning, count: Size, budget: Size) -> Report {
  board = pinned_board(pinning, count)
  :smallest(plan) | :out_of_budget(plan) =
    outcome_of(board, budget) else panic("nothing is protected")
  Report { size: board.one_pass(), steps: plan.steps }
}

// Splits the board, and then one with pairs in place of its edges.
fn split_pinned(pinning: Pinning, count: Size) -> Report {
  board = pinned_board(pinning, count)
  paired = Board { ..board, edges: [], together: board.edges + board.together }
  expect twosides.split_with(board.size, board.edges, board.together, board.pins) is :conflict(_)
  expect twosides.split_with(paired.size, [], paired.together, paired.pins) is :sides(_)
  Report { size: board.one_pass() + paired.one_pass() }
}

// Boards to even up: lone nodes, one group, and many small groups whose leans are in no order.
type Grouping = lone | one_path | mixed

// Splits the board and plans it.
fn place_groups(grouping: Grouping, size: Size, even: Bool) -> Report {
  var rng = random.new(1)
  path = shapes.path(size)
  board = match grouping {
    :lone => Board { size }
    :one_path => Board { size, edges: path }
    :mixed => Board {
      size,
      together: path.filter(_ => rng.chance(0.5)),
      pins: shapes.random_nodes(edit rng, size, size / 10).map(node => (node, Side.left)),
    }
  }

  Board { edges, together, pins, .. } = board
  expect twosides.split_with(size, edges, together, pins, even) is :sides(_)
  expect twosides.set_aside_with(size, edges, together, pins, [], 0, even) is :smallest(_)
  Report { size: board.one_pass() }
}
