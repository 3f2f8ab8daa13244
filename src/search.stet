// Iterative compression. It starts from the nodes that a greedy pass can keep, adds the others one
// by one, and always has a best split of the nodes that have been added.
import ./adjacency { Graph, Node, Place }
import ./budget { Budget, OutOfBudget }
import ./coloring
import ./compression { compress }
import ./greedy
import ./round { Round }

// The best split that was found, and the fewest nodes that any split could set aside.
pub data Best { places: List<Place>, at_least: Size }

// The protected nodes mustn't have an odd loop among themselves.
pub fn minimize(graph: Graph, edit budget: Budget) -> Best {
  var is_added = greedy.choose_kept(graph)
  :places(places) = coloring.color(graph, is_added) else panic("the greedy pass left an odd loop")

  // A node that hasn't been added is aside, so the places are always a split of the whole graph.
  var best = Best { places, at_least: 0 }
  for node in 0..graph.size() {
    if is_added[node] { continue }
    is_added[node] = true

    // Once the budget has run out, nodes that fit as they are can still be put back.
    best.add(graph, is_added, node, edit budget) catch OutOfBudget(_) {}
  }

  best
}

fn Best.add(edit self, graph: Graph, is_added: [Bool], node: Node, edit budget: Budget)
    fails OutOfBudget {
  if free_side(graph, @places, node) is some(side) {
    @places[node] = side
    return
  }

  round = Round { graph, places: @places, is_added, newest: node, target: @at_least }
  if compress(round, edit budget) is some(better) { @places = better } else { @at_least += 1 }
}

// A side that the node can go on with nothing else moved.
fn free_side(graph: Graph, places: [Place], node: Node) -> Place? {
  for side in [Place.left, Place.right] {
    if graph.neighbors[node].all(other => other != node and places[other] != side) { return side }
  }

  none
}
