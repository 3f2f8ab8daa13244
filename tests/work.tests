// Searches whose real work and memory the scripts in test/ measure. Each leans on a different part
// of the search.
import random
import twosides { set_aside }
import ./shapes

type Shape =
  | ring
  | clique
  | clique_of_triangles
  | corridor
  | protected_corridor
  | sparse
  | dense
  | hubs
  | long_loops

fn graph_of(shape: Shape) -> (Size, shapes.Edges) {
  var rng = random.new(1)
  match shape {
    :ring => (2_001, shapes.ring(2_001))
    :clique => (30, shapes.clique(30))
    :clique_of_triangles => (600, shapes.clique_of_triangles(200))
    :corridor | :protected_corridor => (1_025, shapes.corridor(1_000, 8))
    :sparse => (300, shapes.random_edges(edit rng, 300, 600))
    :dense => (50, shapes.random_edges(edit rng, 50, 600))
    :hubs => shapes.chain_with_hubs(200, 3, 2_000)
    :long_loops => shapes.chain_with_hubs(200, 2_001, 4)
  }
}

fn one_pass(shape: Shape) -> Int {
  (size, edges) = graph_of(shape)
  size + 2 * edges.size
}

fn steps_taken(shape: Shape, budget: Size) -> Int {
  (size, edges) = graph_of(shape)
  protected =
    List.filled_by(if shape == :protected_corridor { 1_000 } else { 0 }, node => Int(node))
  match set_aside(size, edges, protected, budget) {
    :smallest(plan) | :out_of_budget(plan) => plan.steps
    :impossible(_) => panic("a path has no loop")
  }
}

// Graphs of many clusters, and one whose last edge merges them all.
type Linkage = chain | star | path | closed_chain

fn linked_graph(linkage: Linkage, count: Size) -> (Size, shapes.Edges) {
  match linkage {
    :chain => (4 * count, shapes.chain_of_groups(count))
    :star => (4 * count + 1, shapes.star_of_groups(count))
    :path => (count, copy shapes.ring(count)[1..])
    :closed_chain => (4 * count, shapes.chain_of_groups(count) + [(4 * count - 1, 0)])
  }
}

// Does just the work that the budget leaves out, and returns the steps in one pass over the graph.
fn make_first_plan(linkage: Linkage, count: Size) -> Int {
  (size, edges) = linked_graph(linkage, count)
  expect set_aside(size, edges, budget: 0) is not :impossible(_)
  size + 2 * edges.size
}
