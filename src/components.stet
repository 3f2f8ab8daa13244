// Searches each connected part of a graph by itself, so that the parts' work adds up and doesn't
// multiply.
import ./adjacency { Graph, Node, Place }
import ./budget { Budget }
import ./search { Best }

// The protected nodes mustn't have an odd loop among themselves.
pub fn minimize(graph: Graph, edit budget: Budget) -> Best {
  // Small parts go first, so that one hard part can't use up the budget of many easy ones.
  var parts = connected_parts(graph)
  parts.sort_by(nodes => nodes.size)

  var total = Best { places: List.filled(graph.size(), Place.aside), at_least: 0 }
  var positions = List<Size>.filled(graph.size(), 0)
  for nodes in parts {
    for at, node in nodes { positions[node] = at }
    best = search.minimize(graph.part(nodes, positions), edit budget)
    for at, node in nodes { total.places[node] = best.places[at] }
    total.at_least += best.at_least
  }

  total
}

fn connected_parts(graph: Graph) -> List<List<Node>> {
  var parts = List<List<Node>>(), is_found = List.filled(graph.size(), false)
  for start in 0..graph.size() {
    if not is_found[start] { parts.push(graph.explore([start], edit is_found)) }
  }

  parts
}
