// Turns pins into edges and together pairs. Each connected part that has a pin gets an *anchor*,
// which is a protected node that stands for the left side. A node that's pinned left is paired with
// it, and one that's pinned right has an edge to it.
//
// One anchor for the whole graph would join its parts, and so multiply their work. With one for
// each, an edge is on a loop through the anchor just when there are pins at both ends.
import ./adjacency { Graph, Node, Place, can_be_neighbors }
import ./conflicts { Chain, Conflict, Loop, Side, Tie, has_pair, has_tie }
import ./demands as all_demands { Demands, place_on }

part lemmas/anchors

pub data Anchored {
  demands: Demands,      // These have no pins. The anchors are numbered after the other nodes.
  anchors: List<Node?>,  // The anchor of each of those other nodes.
}

pub fn Anchored.new(pinned: Demands) -> Anchored {
  proved require pinned.are_in_range()
  claim result.stands_for(pinned) and result.demands.one_pass() <= pinned.one_pass()
  claim result.demands.size <= result.anchors.size + pinned.pins.size

  (anchors, size) = find_anchors(pinned)
  var demands = Demands { ..pinned, size, pins: [] }
  for anchor in pinned.size..size {
    invariant every node: Int {
      demands.protected.has(node) == (pinned.protected.has(node) or pinned.size <= node < anchor)
    }

    demands.protected.push(anchor)
  }

  for at, (node, side) in pinned.pins {
    invariant demands.are_in_range()
    invariant demands.one_pass() <= pinned.one_pass() - 5 * (pinned.pins.size - at)
    invariant adds_pins(anchors, pinned.pins[..at], :left, pinned.together, demands.together)
    invariant adds_pins(anchors, pinned.pins[..at], :right, pinned.edges, demands.edges)

    anchor = anchors[node] else panic("a pinned node has no anchor")
    match side {
      :left => demands.together.push((anchor, node))
      :right => demands.edges.push((anchor, node))
    }
  }

  demands.together = without_repeats(demands.together)
  Anchored { demands, anchors }
}

// Two spacers for one pair would make a loop, and then the pair could never be a link.
fn without_repeats(pairs: [(Int, Int)]) -> List<(Int, Int)> {
  claim result.size <= pairs.size and every pair in result { has_pair(pairs, pair.0, pair.1) }
  claim every a: Int, b: Int { has_pair(result, a, b) == has_pair(pairs, a, b) }

  Set.of(pairs.map(((a, b)) => (min(a, b), max(a, b)))).keys()
}

// Also returns how many nodes there are with the anchors.
fn find_anchors(pinned: Demands) -> (List<Node?>, Size) {
  proved require pinned.are_in_range()
  claim are_anchors_for(pinned, result.0, result.1) and result.1 <= pinned.size + pinned.pins.size

  graph = Graph(pinned.size, pinned.edges + pinned.together)
  var anchors = List<Node?>.filled(pinned.size, none), size = pinned.size
  var is_found = List.filled(pinned.size, false)
  for at, (start, _) in pinned.pins {
    invariant anchors.size == is_found.size == pinned.size
      and pinned.size <= size <= pinned.size + at
    invariant every node, found in is_found {
      if anchors[node] is some(anchor) { found and pinned.size <= anchor < size } else { not found }
    }

    invariant every i in 0..at { is_found[pinned.pins[i].0] }
    invariant every a in 0..pinned.size {
      every b in 0..pinned.size {
        if graph.joins(a, b) { anchors[a] == anchors[b] }
      }
    }

    if is_found[start] { continue }
    spec before = anchors
    nodes = graph.explore([start], edit is_found)
    for done, node in nodes {
      invariant anchors.size == before.size and every other, anchor in anchors {
        if nodes[..done].has(other) { anchor == size } else { anchor == before[other] }
      }

      anchors[node] = size
    }

    size += 1
  }

  prove every at, edge in pinned.edges {
    (pinned.edges + pinned.together)[at] == edge and graph.joins(edge.0, edge.1)
  }

  prove every at, pair in pinned.together {
    (pinned.edges + pinned.together)[pinned.edges.size + at] == pair and graph.joins(pair.0, pair.1)
  }

  (anchors, size)
}

// Leaves out the anchors, and swaps the sides of each part whose anchor isn't on the left.
pub fn Anchored.pinned_places(self, places: [Place], pinned: ProofOnly<Demands>) -> List<Place> {
  proved require @stands_for(pinned), @demands.are_kept_by(places)
  proved require every node in @demands.size..places.size { places[node] != :aside }
  claim pinned.allow(result) and result.count_of(:aside) == places.count_of(:aside)
  claim every node, place in result { (place == :aside) == (places[node] == :aside) }

  own_places = List.filled_by(@anchors.size, node => {
    is_swapped = @anchors[node] is some(anchor) and places[anchor] == :right
    if is_swapped { places[node].opposite() } else { places[node] }
  })

  proof pins_are_kept(self, pinned, places, own_places)
  prove every node in @anchors.size..@demands.size {
    @demands.protected.has(node) and places[node] != :aside
  }

  prove places[@anchors.size..].count_of(:aside) == 0
  own_places
}

// An odd loop through an anchor is a chain between two pins.
pub fn Anchored.conflict(self, take ring: Loop<Int>, pinned: ProofOnly<Demands>) -> Conflict<Int> {
  proved require @stands_for(pinned), @has_loop(ring)
  claim result.is_real(pinned.edges, pinned.together, pinned.pins)
  claim every node in result.nodes() { node < pinned.size and (old ring).nodes.has(node) }

  at = ring.nodes.find_where(node => node >= @anchors.size) else {
    proof loop_is_real(self, pinned, ring)
    return :odd_loop(ring)
  }

  ring.nodes.rotate_left(at)
  ring.ties.rotate_left(at)
  last = ring.nodes.size - 1
  proof loop_can_turn(self, old ring, ring, at)
  proof tie_is_real(self, pinned, ring.ties[last], ring.nodes[last], ring.nodes[0])
  chain = Chain {
    nodes: ring.nodes[1..],
    ties: ring.ties[1..last],
    first_pin: (ring.nodes[1], side_for(ring.ties[0])),
    last_pin: (ring.nodes[last], side_for(ring.ties[last])),
  }

  proof chain_is_real(self, pinned, ring, chain)
  :chain(chain)
}

table side_for(tie_to_anchor: Tie) -> Side {
  :together => :left
  :edge     => :right
}

// The claims above are written in these terms.

pub spec fn Anchored.stands_for(self, pinned: Demands) -> Bool {
  are_anchors_for(pinned, @anchors, @demands.size)
    and @demands.are_in_range()
    and @demands.pins.is_empty()
    and adds_pins(@anchors, pinned.pins, :left, pinned.together, @demands.together)
    and adds_pins(@anchors, pinned.pins, :right, pinned.edges, @demands.edges)
    and every node: Int {
      @demands.protected.has(node)
        == (pinned.protected.has(node) or pinned.size <= node < @demands.size)
    }
}

pub spec fn Anchored.has_loop(self, ring: Loop<Int>) -> Bool {
  ring.is_real(@demands.edges, @demands.together)
}

// Each pinned node has an anchor below `size`, and connected nodes have the same one.
spec fn are_anchors_for(pinned: Demands, anchors: [Node?], size: Int) -> Bool {
  pinned.are_in_range()
    and anchors.size == pinned.size <= size
    and (every node in 0..anchors.size { anchor_of(anchors, node) < size })
    and (every pin in pinned.pins { anchor_of(anchors, pin.0) >= pinned.size })
    and (every edge in pinned.edges { anchor_of(anchors, edge.0) == anchor_of(anchors, edge.1) })
    and every pair in pinned.together { anchor_of(anchors, pair.0) == anchor_of(anchors, pair.1) }
}

// An anchor is its own, and a node that has none gets -1.
spec fn anchor_of(anchors: [Node?], node: Int) -> Int {
  if not 0 <= node < anchors.size { return node }
  if anchors[node] is some(anchor) { anchor } else { -1 }
}

// `after` joins the nodes that `before` does, and each that's pinned to this side to its anchor.
spec fn adds_pins(
  anchors: [Node?],
  pins: [(Int, Side)],
  side: Side,
  before: [(Int, Int)],
  after: [(Int, Int)],
) -> Bool {
  every a: Int, b: Int {
    has_pair(after, a, b)
      == (has_pair(before, a, b)
        or is_pin(anchors, pins, side, a, b)
        or is_pin(anchors, pins, side, b, a))
  }
}

spec fn is_pin(anchors: [Node?], pins: [(Int, Side)], side: Side, anchor: Int, node: Int) -> Bool {
  anchor == anchor_of(anchors, node) and any pin in pins { pin.0 == node and pin.1 == side }
}
