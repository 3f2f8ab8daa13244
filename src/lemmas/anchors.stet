// Why demands have the same plans with anchors as with pins, and a loop has one anchor at most.
part of anchors

proof fn pins_are_kept(anchored: Anchored, pinned: Demands, before: [Place], after: [Place]) {
  require anchored.stands_for(pinned), anchored.demands.are_kept_by(before)
  require after.size == pinned.size,
    every node, place in after {
      place
        == if before.get(anchor_of(anchored.anchors, node)) == :right {
          before[node].opposite()
        } else {
          before[node]
        }
    }

  claim pinned.allow(after)

  prove every edge in pinned.edges { has_pair(anchored.demands.edges, edge.0, edge.1) }
  prove every pair in pinned.together { has_pair(anchored.demands.together, pair.0, pair.1) }
  prove every pin in pinned.pins { after[pin.0] == :aside or after[pin.0] == place_on(pin.1) } by {
    anchor = anchor_of(anchored.anchors, pin.0)
    prove anchored.demands.protected.has(anchor)
    prove is_pin(anchored.anchors, pinned.pins, pin.1, anchor, pin.0)
  }
}

pub proof fn bound_holds(anchored: Anchored, pinned: Demands, count: Int) {
  require anchored.stands_for(pinned), anchored.demands.need(count)
  require anchored.demands.size <= Size.max_items()
  claim pinned.need(count)

  prove every rival: List<Place> {
    if pinned.allow(rival) { rival.count_of(:aside) >= count }
  } by {
    extra = range_list(pinned.size, anchored.demands.size).map(_ => Place.left)
    anchors_can_go_left(anchored, pinned, rival, rival + extra)
  }
}

proof fn anchors_can_go_left(anchored: Anchored, pinned: Demands, rival: [Place], places: [Place]) {
  require anchored.stands_for(pinned), pinned.allow(rival), places.size == anchored.demands.size
  require every node, place in places {
    place == if node < rival.size { rival[node] } else { Place.left }
  }

  claim anchored.demands.allow(places)

  prove every edge in anchored.demands.edges {
    can_be_neighbors(places[edge.0], places[edge.1])
  } by {
    prove has_pair(anchored.demands.edges, edge.0, edge.1)
  }

  prove every pair in anchored.demands.together {
    can_be_neighbors(places[pair.0], places[pair.1].opposite())
  } by {
    prove has_pair(anchored.demands.together, pair.0, pair.1)
  }
}

// A tie stays within one part, and is one of the caller's unless it's to the anchor.
proof fn tie_is_real(anchored: Anchored, pinned: Demands, tie: Tie, a: Int, b: Int) {
  require anchored.stands_for(pinned)
  require has_tie(anchored.demands.edges, anchored.demands.together, tie, a, b)
  claim anchor_of(anchored.anchors, a) == anchor_of(anchored.anchors, b)
  claim 0 <= min(a, b) < pinned.size
  claim if max(a, b) < pinned.size {
    has_tie(pinned.edges, pinned.together, tie, a, b)
  } else {
    any pin in pinned.pins { pin.0 == min(a, b) and pin.1 == side_for(tie) }
  }
}

proof fn loop_stays_in_part(anchored: Anchored, pinned: Demands, ring: Loop<Int>, at: Int) {
  require anchored.stands_for(pinned), anchored.has_loop(ring), 0 <= at < ring.nodes.size
  claim anchor_of(anchored.anchors, ring.nodes[at]) == anchor_of(anchored.anchors, ring.nodes[0])

  if at > 0 { loop_stays_in_part(anchored, pinned, ring, at - 1) }
}

proof fn loop_is_real(anchored: Anchored, pinned: Demands, ring: Loop<Int>) {
  require anchored.stands_for(pinned), anchored.has_loop(ring)
  require every node in ring.nodes { node < pinned.size }
  claim ring.is_real(pinned.edges, pinned.together)

  last = ring.nodes.size - 1
  tie_is_real(anchored, pinned, ring.ties[last], ring.nodes[last], ring.nodes[0])
  prove every i in 1..ring.nodes.size {
    has_tie(pinned.edges, pinned.together, ring.ties[i - 1], ring.nodes[i - 1], ring.nodes[i])
  } by {
    tie_is_real(anchored, pinned, ring.ties[i - 1], ring.nodes[i - 1], ring.nodes[i])
  }
}

proof fn loop_can_turn(anchored: Anchored, ring: Loop<Int>, turned: Loop<Int>, at: Int) {
  require anchored.has_loop(ring), 0 <= at < ring.nodes.size
  require turned.nodes == ring.nodes[at..] + ring.nodes[..at]
  require turned.ties == ring.ties[at..] + ring.ties[..at]
  claim anchored.has_loop(turned) and every node in turned.nodes { ring.nodes.has(node) }
}

proof fn chain_is_real(anchored: Anchored, pinned: Demands, ring: Loop<Int>, chain: Chain<Int>) {
  require anchored.stands_for(pinned), anchored.has_loop(ring), ring.nodes[0] >= pinned.size
  require is_rest_of(chain, ring)
  claim chain.is_real(pinned.edges, pinned.together, pinned.pins)
  claim every node in chain.nodes { node < pinned.size }

  last = ring.nodes.size - 1
  prove every i in 1..ring.nodes.size { ring.nodes[i] < pinned.size } by {
    loop_stays_in_part(anchored, pinned, ring, i)
  }

  tie_is_real(anchored, pinned, ring.ties[0], ring.nodes[0], ring.nodes[1])
  tie_is_real(anchored, pinned, ring.ties[last], ring.nodes[last], ring.nodes[0])
  prove every i in 1..chain.nodes.size {
    has_tie(pinned.edges, pinned.together, chain.ties[i - 1], chain.nodes[i - 1], chain.nodes[i])
  } by {
    tie_is_real(anchored, pinned, ring.ties[i], ring.nodes[i], ring.nodes[i + 1])
  }
}

// The chain is the loop without its first node.
spec fn is_rest_of(chain: Chain<Int>, ring: Loop<Int>) -> Bool {
  last = ring.nodes.size - 1
  ring.ties.size == ring.nodes.size >= 2
    and chain.nodes == ring.nodes[1..]
    and chain.ties == ring.ties[1..last]
    and chain.first_pin == (ring.nodes[1], side_for(ring.ties[0]))
    and chain.last_pin == (ring.nodes[last], side_for(ring.ties[last]))
}

// A node can't be both on its anchor's side and on the other.
pub proof fn both_pins_set_aside(anchored: Anchored, pinned: Demands, places: [Place], node: Int) {
  require anchored.stands_for(pinned), anchored.demands.are_kept_by(places)
  require pinned.pins.has((node, :left)), pinned.pins.has((node, :right))
  claim places.get(node) == :aside

  anchor = anchor_of(anchored.anchors, node)
  prove anchored.demands.protected.has(anchor)
  prove has_pair(anchored.demands.together, anchor, node)
  prove has_pair(anchored.demands.edges, anchor, node)
}
