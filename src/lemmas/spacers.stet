// Why a graph with spacers has the same plans as its demands, and the same odd loops.
part of spacers

pub proof fn split_keeps_demands(graph: Graph, demands: Demands, places: [Place]) {
  require is_graph_of(graph, demands), graph.allows(places)
  claim demands.are_kept_by(places)
  claim every node in demands.size..places.size { places[node] != :aside }
}

pub proof fn bound_holds(graph: Graph, demands: Demands, count: Int) {
  require is_graph_of(graph, demands), graph.needs(count)
  claim demands.need(count)

  prove every rival: List<Place> {
    if demands.allow(rival) { rival.count_of(:aside) >= count }
  } by {
    extra = demands.together.map(pair => spacer_place(rival, pair.0, pair.1))
    rival_has_room(graph, demands, rival, rival + extra)
  }
}

proof fn rival_has_room(graph: Graph, demands: Demands, rival: [Place], places: [Place]) {
  require is_graph_of(graph, demands), demands.allow(rival), places.size == graph.size()
  require every node, place in places {
    if node < demands.size {
      place == rival[node]
    } else {
      pair = demands.together[node - demands.size]
      place == spacer_place(rival, pair.0, pair.1)
    }
  }

  claim graph.allows(places)
}

spec fn spacer_place(rival: [Place], a: Int, b: Int) -> Place {
  if rival.get(a) == :left or rival.get(b) == :left { :right } else { :left }
}

// The node that a loop reaches after this many edges, up to once around.
spec fn around(nodes: [Node], at: Int) -> Int {
  if 0 <= at < nodes.size { nodes[at] } else { nodes.first() else 0 }
}

// A spacer's two neighbors on a loop are different, so they're the two of its pair.
proof fn next_tie_is_real(graph: Graph, demands: Demands, spaced: [Node], at: Int) {
  require is_graph_of(graph, demands), graph.has_odd_loop(spaced), 0 <= at < spaced.size
  require spaced[0] < demands.size, spaced[at] < demands.size
  claim if around(spaced, at + 1) < demands.size {
    has_pair(demands.edges, around(spaced, at), around(spaced, at + 1))
  } else {
    has_pair(demands.together, around(spaced, at), around(spaced, at + 2))
      and around(spaced, at + 2) < demands.size
  }

  prove graph.joins(spaced[at], around(spaced, at + 1))

  if around(spaced, at + 1) >= demands.size {
    prove graph.joins(spaced[at + 1], around(spaced, at + 2))
  }
}
