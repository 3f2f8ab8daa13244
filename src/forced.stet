// Leaves out of the search the nodes that are *forced* aside, by an edge to themselves or by pins
// to both sides. They take no steps, and always count in the lower bound.
import ./adjacency { Graph, Place, is_aside, is_marked }
import ./budget { Budget }
import ./clusters as clustering { Clusters }
import ./conflicts { Side }
import ./links
import ./search { Best }

part lemmas/forced

// The graph has to stand for the pins already.
pub fn minimize(take graph: Graph, pins: [(Int, Side)], edit budget: Budget) -> Best {
  proved require graph.can_keep(graph.is_protected), enforces(graph, pins)
  claim budget.follows(old budget, (old graph).one_pass())
  claim if (old graph).size() == 0 { budget == old budget }
  claim (old graph).allows(result.places) and (old graph).needs(result.at_least)
  claim budget.is_exceeded() or result.places.count_of(:aside) <= result.at_least

  clusters = Clusters(graph)
  is_forced = find_forced(graph, pins)
  if not is_forced.has(true) {
    return links.minimize(graph, clusters, clusters.numbers, edit budget)
  }

  // A cluster may fall apart without them. Its parts are searched separately, but still have just
  // one share of the budget.
  graph.drop_edges_at(is_forced)
  spec rest = graph
  smaller = Clusters(graph)
  best = links.minimize(graph, smaller, clusters.numbers, edit budget)
  places = List.filled_by(is_forced.size, node => {
    if is_forced[node] { Place.aside } else { best.places[node] }
  })

  proof forced_are_added(old graph, rest, is_forced, best, places)
  Best { places, at_least: best.at_least + is_forced.count(forced => forced) }
}

fn find_forced(graph: Graph, pins: [(Int, Side)]) -> List<Bool> {
  proved require enforces(graph, pins)
  claim are_forced(graph, result)

  var is_pinned_left = List.filled(graph.size(), false)
  for (node, side) in pins {
    invariant every other, is_left in is_pinned_left {
      if is_left { pins.has((other, :left)) }
    }

    if side == :left { is_pinned_left[node] = true }
  }

  var is_forced = List.filled_by(graph.size(), node => graph.neighbors[node].has(node))
  for (node, side) in pins {
    if side == :right and is_pinned_left[node] { is_forced[node] = true }
  }

  is_forced
}

// Each pin is on one of the graph's nodes, and no rival keeps a node that's pinned to both sides.
pub spec fn enforces(graph: Graph, pins: [(Int, Side)]) -> Bool {
  (every pin in pins { 0 <= pin.0 < graph.size() }) and every node in 0..graph.size() {
    every rival: List<Place> {
      if pins.has((node, :left)) and pins.has((node, :right)) and graph.allows(rival) {
        is_aside(rival, node)
      }
    }
  }
}
