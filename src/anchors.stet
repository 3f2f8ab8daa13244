// Turns pins into edges and together pairs. Each connected part that has a pin gets an *anchor*,
// which is a protected node that stands for the left side. A node that's pinned left is paired with
// it, and one that's pinned right has an edge to it.
//
// One anchor for the whole graph would join its parts, and so multiply their work. With one for
// each, an edge is on a loop through the anchor just when there are pins at both ends.
import ./adjacency { Graph, Node, Place }
import ./conflicts { Chain, Conflict, Loop, Side, Tie }
import ./demands as all_demands { Demands }

pub data Anchored {
  demands: Demands,      // These have no pins. The anchors are numbered after the other nodes.
  anchors: List<Node?>,  // The anchor of each of those other nodes.
}

pub fn Anchored.new(pinned: Demands) -> Anchored {
  (anchors, size) = find_anchors(pinned)
  var demands = Demands { ..pinned, size, pins: [] }
  for (node, side) in pinned.pins {
    anchor = anchors[node] else panic("a pinned node has no anchor")
    demands.protected.push(anchor)
    match side {
      :left => demands.together.push((anchor, node))
      :right => demands.edges.push((anchor, node))
    }
  }

  demands.together = without_repeats(demands.together)
  Anchored { demands, anchors }
}

// Two spacers for one pair would make a loop, and then the pair could never be a link.
fn without_repeats(pairs: [(Int, Int)]) -> List<(Int, Int)> {
  Set.of(pairs.map(((a, b)) => (min(a, b), max(a, b)))).keys()
}

// Also returns how many nodes there are with the anchors.
fn find_anchors(pinned: Demands) -> (List<Node?>, Size) {
  graph = Graph(pinned.size, pinned.edges + pinned.together)
  var anchors = List<Node?>.filled(pinned.size, none), size = pinned.size
  var is_found = List.filled(pinned.size, false)
  for (start, _) in pinned.pins {
    if is_found[start] { continue }
    for node in graph.explore([start], edit is_found) { anchors[node] = size }
    size += 1
  }

  (anchors, size)
}

// Leaves out the anchors, and swaps the sides of each part whose anchor isn't on the left.
pub fn Anchored.pinned_places(self, places: [Place]) -> List<Place> {
  List.filled_by(@anchors.size, node => {
    is_swapped = @anchors[node] is some(anchor) and places[anchor] == :right
    if is_swapped { places[node].opposite() } else { places[node] }
  })
}

// An odd loop through an anchor is a chain between two pins.
pub fn Anchored.conflict(self, take ring: Loop<Int>) -> Conflict<Int> {
  at = ring.nodes.find_where(node => node >= @anchors.size) else return :odd_loop(ring)
  ring.nodes.rotate_left(at)
  ring.ties.rotate_left(at)
  last = ring.nodes.size - 1
  :chain(Chain {
    nodes: ring.nodes[1..],
    ties: ring.ties[1..last],
    first_pin: (ring.nodes[1], side_for(ring.ties[0])),
    last_pin: (ring.nodes[last], side_for(ring.ties[last])),
  })
}

table side_for(tie_to_anchor: Tie) -> Side {
  :together => :left
  :edge     => :right
}
