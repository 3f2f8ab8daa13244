// Evens up a plan's two sides by turning groups over. A *group* is a connected piece of the nodes
// that are kept, and its *lean* is how many more of them are on the left than on the right.
import ./adjacency { Graph, Node, Place }
import ./components { connected_parts }
import ./conflicts { Side }

data Group { nodes: List<Node>, lean: Int }

pub fn evened(
  take places: List<Place>,
  edges: [(Int, Int)],
  together: [(Int, Int)] = [],
  pins: [(Int, Side)] = [],
) -> List<Place> {
  // Nodes that are aside may stay joined to each other, but they have no lean and are never turned.
  var graph = Graph(places.size, edges + together)
  graph.keep_edges_within(places.map(place => Size(place == :aside)))

  var total = places.sum(place => lean_at(place))
  for group in unpinned_groups(graph, places, pins) {
    if (total - 2 * group.lean).abs() >= total.abs() { continue }
    for node in group.nodes { places[node] = places[node].opposite() }
    total -= 2 * group.lean
  }

  places
}

// Turning a group that holds a pin would put that node on the wrong side, so it's left out.
fn unpinned_groups(graph: Graph, places: [Place], pins: [(Int, Side)]) -> List<Group> {
  var is_pinned = List.filled(places.size, false)
  for (node, _) in pins { is_pinned[node] = true }

  var groups = List<Group>()
  for nodes in take connected_parts(graph) {
    if nodes.any(node => is_pinned[node]) { continue }
    lean = nodes.sum(node => lean_at(places[node]))
    groups.push(Group { nodes, lean })
  }

  // The sort is stable, so a tie goes to the group with the earliest node.
  groups.sort_by_int(group => -group.lean.abs())
  groups
}

table lean_at(place: Place) -> Int {
  :left  => 1
  :right => -1
  :aside => 0
}
