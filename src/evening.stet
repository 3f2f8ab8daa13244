// Evens up a plan's two sides by turning groups over. A *group* is a connected piece of the nodes
// that are kept, and its *lean* is how many more of them are on the left than on the right.
import ./adjacency { Graph, Node, Place }
import ./components { connected_parts }

data Group { nodes: List<Node>, lean: Int }

pub fn evened(take places: List<Place>, edges: [(Int, Int)]) -> List<Place> {
  graph = Graph(places.size, edges.filter(((a, b)) => places[a] != :aside and places[b] != :aside))
  var groups = List<Group>()
  for nodes in take connected_parts(graph) {
    lean = nodes.sum(node => lean_at(places[node]))
    groups.push(Group { nodes, lean })
  }

  // The sort is stable, so a tie goes to the group with the earliest node.
  groups.sort_by_int(group => -group.lean.abs())

  var total = places.sum(place => lean_at(place))
  for group in groups {
    if (total - 2 * group.lean).abs() >= total.abs() { continue }
    for node in group.nodes { places[node] = places[node].opposite() }
    total -= 2 * group.lean
  }

  places
}

table lean_at(place: Place) -> Int {
  :left  => 1
  :right => -1
  :aside => 0
}
