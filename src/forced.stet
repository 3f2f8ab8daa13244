// A node is *forced* aside by an edge to itself, or by pins to both sides. Such nodes are left out
// of the search, so they take no steps, and always count in the lower bound.
import ./adjacency { Graph, Place, is_aside, is_marked }
import ./conflicts { Side }
import ./search { Best }

part lemmas/forced

// Marks the forced nodes. The graph has to stand for the pins already.
pub fn find(graph: Graph, pins: [(Int, Side)]) -> List<Bool> {
  proved require enforces(graph, pins)
  claim are_forced(graph, result)

  var is_pinned_left = List.filled(graph.size(), false)
  for (node, side) in pins {
    invariant every other, is_left in is_pinned_left {
      if is_left { pins.has((other, :left)) }
    }

    if side == :left { is_pinned_left[node] = true }
  }

  var is_forced = List.filled_by(graph.size(), node => graph.neighbors[node].has(node))
  for (node, side) in pins {
    if side == :right and is_pinned_left[node] { is_forced[node] = true }
  }

  is_forced
}

// Makes a plan for the `whole` graph from one for the `rest`, which lacks the forced nodes' edges.
pub fn put_back(
  is_forced: [Bool],
  best: Best,
  whole: ProofOnly<Graph>,
  rest: ProofOnly<Graph>,
) -> Best {
  proved require whole.can_keep(whole.is_protected), are_forced(whole, is_forced)
  proved require rest.has_edges_apart_from(whole, is_forced)
  proved require rest.allows(best.places), rest.needs(best.at_least)
  claim whole.allows(result.places) and whole.needs(result.at_least)
  claim result.places.count_of(:aside) - result.at_least
    <= best.places.count_of(:aside) - best.at_least

  places = List.filled_by(is_forced.size, node => {
    if is_forced[node] { Place.aside } else { best.places[node] }
  })

  proof forced_are_added(whole, rest, is_forced, best, places)
  Best { places, at_least: best.at_least + is_forced.count(forced => forced) }
}

// Each pin is on one of the graph's nodes, and no rival keeps a node that's pinned to both sides.
pub spec fn enforces(graph: Graph, pins: [(Int, Side)]) -> Bool {
  (every pin in pins { 0 <= pin.0 < graph.size() }) and every node in 0..graph.size() {
    every rival: List<Place> {
      if pins.has((node, :left)) and pins.has((node, :right)) and graph.allows(rival) {
        is_aside(rival, node)
      }
    }
  }
}
