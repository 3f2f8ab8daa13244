// Searches each connected part of a graph by itself, so that the parts' work adds up and doesn't
// multiply.
import ./adjacency { Graph, Node, Place }
import ./budget { Budget }
import ./search { Best }

// The protected nodes mustn't have an odd loop among themselves.
pub fn minimize(graph: Graph, edit budget: Budget) -> Best {
  parts = smallest_first(proof_only(graph), connected_parts(graph))
  var total = Best { places: List.filled(graph.size(), Place.aside), at_least: 0 }
  var positions = List<Size>.filled(graph.size(), 0)
  for nodes in parts {
    for at, node in nodes { positions[node] = at }
    best = search.minimize(graph.part(nodes, positions), edit budget)
    for at, node in nodes { total.places[node] = best.places[at] }
    total.at_least += best.at_least
  }

  total
}

// That order stops one hard part from using up the budget of many easy ones.
fn smallest_first(graph: ProofOnly<Graph>, take parts: List<List<Node>>) -> List<List<Node>> {
  proved require is_partition(graph, parts)
  claim is_partition(graph, result)

  parts.sort_by(nodes => nodes.size)
  parts
}

fn connected_parts(graph: Graph) -> List<List<Node>> {
  claim is_partition(graph, result)

  var parts = List<List<Node>>(), is_found = List.filled(graph.size(), false)
  for start in 0..graph.size() {
    invariant is_found.size == graph.size() and are_separate_parts(graph, parts)
    invariant every node in 0..graph.size() { is_found[node] == is_in_any(parts, node) }
    invariant every node in 0..start { is_found[node] }

    if not is_found[start] { parts.push(graph.explore([start], edit is_found)) }
  }

  parts
}

spec fn is_in_any(parts: [List<Node>], node: Int) -> Bool {
  any nodes in parts { nodes.has(node) }
}

spec fn are_separate_parts(graph: Graph, parts: [List<Node>]) -> Bool {
  every i, nodes in parts {
    graph.has_part(nodes) and every j in 0..i { are_disjoint(nodes, parts[j]) }
  }
}

spec fn are_disjoint(a: [Node], b: [Node]) -> Bool {
  every x in a {
    every y in b { x != y }
  }
}

spec fn is_partition(graph: Graph, parts: [List<Node>]) -> Bool {
  are_separate_parts(graph, parts) and every node in 0..graph.size() { is_in_any(parts, node) }
}
