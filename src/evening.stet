// Evens up a plan's two sides by turning groups over. A *group* is a connected piece of the nodes
// that are kept, and its *lean* is how many more of them are on the left than on the right.
import ./adjacency { Graph, Node, Place, are_below }
import ./components { are_disjoint, connected_parts }
import ./conflicts { Side }

part lemmas/evening

data Group { nodes: List<Node>, lean: Int }

pub fn evened(
  take places: List<Place>,
  edges: [(Int, Int)],
  together: [(Int, Int)] = [],
  pins: [(Int, Side)] = [],
) -> List<Place> {
  proved require are_within(places.size, edges), are_within(places.size, together)
  proved require every pin in pins { 0 <= pin.0 < places.size }
  claim never panics
  claim only_turns(old places, result) and result.count_of(:aside) == (old places).count_of(:aside)
  claim keeps_ties(old places, result, edges) and keeps_ties(old places, result, together)
  claim every pin in pins { result[pin.0] == (old places)[pin.0] }
  claim total_lean(result).abs() <= total_lean(old places).abs()

  // Nodes that are aside may stay joined to each other, but they have no lean and are never turned.
  var graph = Graph(places.size, edges + together)
  proof ties_are_joined(graph, edges, together)
  graph.keep_edges_within(places.map(place => Size(place == :aside)))

  groups = unpinned_groups(graph, places, pins)
  var total = places.count(place => place == :left) - places.count(place => place == :right)
  for done, group in groups {
    invariant only_turns_parts(graph, old places, places)
    invariant every pin in pins { places[pin.0] == (old places)[pin.0] }
    invariant every later in done..groups.size {
      are_unmoved(old places, places, groups[later].nodes)
    }

    invariant total == total_lean(places) and total.abs() <= total_lean(old places).abs()
    invariant places.count_of(:aside) == (old places).count_of(:aside)

    if (total - 2 * group.lean).abs() >= total.abs() { continue }
    proof lean_is_unchanged(old places, places, group.nodes)
    turn_over(edit places, group.nodes)
    total -= 2 * group.lean
  }

  places
}

// Turning a group that holds a pin would put that node on the wrong side, so it's left out.
fn unpinned_groups(graph: Graph, places: [Place], pins: [(Int, Side)]) -> List<Group> {
  proved require places.size == graph.size(), every pin in pins { 0 <= pin.0 < places.size }
  claim are_free_groups(graph, places, pins, result)

  var is_pinned = List.filled(places.size, false)
  for at, (node, _) in pins {
    invariant every i in 0..at { is_pinned[pins[i].0] }

    is_pinned[node] = true
  }

  parts = connected_parts(graph)
  spec all_parts = parts
  var groups = List<Group>()
  for done, nodes in take parts {
    invariant are_free_groups(graph, places, pins, groups)
    invariant every group in groups {
      every later in done..all_parts.size { are_disjoint(all_parts[later], group.nodes) }
    }

    if nodes.any(node => is_pinned[node]) { continue }
    lean = lean_of(places, nodes)
    groups.push(Group { nodes, lean })
  }

  // The sort is stable, so a tie goes to the group with the earliest node.
  groups.sort_by_int(group => -group.lean.abs())
  groups
}

fn turn_over(edit places: List<Place>, nodes: [Node]) {
  proved require are_below(nodes, places.size), nodes.all_distinct(node => node)
  claim is_turned_at(old places, places, nodes)
  claim total_lean(places) == total_lean(old places) - 2 * lean_among(old places, nodes)
  claim places.count_of(:aside) == (old places).count_of(:aside)

  for at, node in nodes {
    invariant is_turned_at(old places, places, nodes[..at])
    invariant total_lean(places) == total_lean(old places) - 2 * lean_among(old places, nodes[..at])
    invariant places.count_of(:aside) == (old places).count_of(:aside)

    places[node] = places[node].opposite()
  }
}

fn lean_of(places: [Place], nodes: [Node]) -> Int {
  proved require are_below(nodes, places.size)
  claim result == lean_among(places, nodes)

  nodes.count(node => places[node] == :left) - nodes.count(node => places[node] == :right)
}

// The claims of `evened` are written in these terms.

pub spec fn total_lean(places: [Place]) -> Int { places.count_of(:left) - places.count_of(:right) }

spec fn are_within(size: Int, ties: [(Int, Int)]) -> Bool {
  every tie in ties { 0 <= tie.0 < size and 0 <= tie.1 < size }
}

// Each node stays or changes sides, so the same ones are aside.
spec fn only_turns(before: [Place], after: [Place]) -> Bool {
  after.size == before.size
    and every node, place in before { after[node] == place or after[node] == place.opposite() }
}

spec fn keeps_ties(before: [Place], after: [Place], ties: [(Int, Int)]) -> Bool {
  every tie in ties { turn_alike(before, after, tie.0, tie.1) }
}

// If both nodes are kept, both change sides or neither does.
spec fn turn_alike(before: [Place], after: [Place], a: Int, b: Int) -> Bool {
  before.get(a) == :aside
    or before.get(b) == :aside
    or (after.get(a) == before.get(a)) == (after.get(b) == before.get(b))
}
