// Searches whose real work test/work.sh measures. Each leans on a different part of the search.
import random
import twosides { set_aside }
import ./shapes

type Shape = ring | clique | clique_of_triangles | corridor | protected_corridor | sparse | dense

fn steps_taken(shape: Shape, budget: Size) -> Int {
  var rng = random.new(1)
  (size, edges) = match shape {
    :ring => (2_001, shapes.ring(2_001))
    :clique => (30, shapes.clique(30))
    :clique_of_triangles => (600, shapes.clique_of_triangles(200))
    :corridor | :protected_corridor => (1_024, shapes.corridor(1_000, 8))
    :sparse => (300, shapes.random_edges(edit rng, 300, 600))
    :dense => (50, shapes.random_edges(edit rng, 50, 600))
  }

  protected =
    List.filled_by(if shape == :protected_corridor { 1_000 } else { 0 }, node => Int(node))
  match set_aside(size, edges, protected, budget) {
    :smallest(plan) | :out_of_budget(plan) => plan.steps
    :impossible(_) => panic("a path has no loop")
  }
}
