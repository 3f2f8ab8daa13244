// Carries facts between a Graph and the caller's own lists.
part of twosides

proof fn odd_loop_prevents_split(
  node_count: Int,
  edges: [(Int, Int)],
  nodes: [Node],
  sides: [Side],
) {
  require are_within(node_count, edges), is_odd_loop(edges, nodes)
  claim not is_split(node_count, edges, sides)

  if is_split(node_count, edges, sides) {
    prove every i in 0..nodes.size { (sides[nodes[i]] == sides[nodes[0]]) == (i % 2 == 0) }
  }
}

proof fn conflict_prevents_split(demands: Demands, conflict: Conflict, sides: [Side]) {
  require demands.are_in_range(), demands.protected.is_empty()
  require conflict.is_real(demands.edges, demands.together, demands.pins)
  claim not is_split_with(demands.size, demands.edges, demands.together, demands.pins, sides)

  if is_split_with(demands.size, demands.edges, demands.together, demands.pins, sides) {
    conflict_is_broken(demands, conflict, sides.map(side => all_demands.place_on(side)))
  }
}

spec fn is_graph_of(graph: Graph, edges: [(Int, Int)], protected: [Int]) -> Bool {
  (every a: Int, b: Int {
    graph.joins(a, b) == (edges.has((a, b)) or edges.has((b, a)))
  }) and every node in 0..graph.size() { graph.is_protected[node] == protected.has(node) }
}

proof fn pins_are_enforced(anchored: Anchored, demands: Demands, graph: Graph) {
  require anchored.stands_for(demands), spacers.is_graph_of(graph, anchored.demands)
  claim forced.enforces(graph, demands.pins)

  prove every node in 0..graph.size() {
    every rival: List<Place> {
      if demands.pins.has((node, :left))
          and demands.pins.has((node, :right))
          and graph.allows(rival) {
        adjacency.is_aside(rival, node)
      }
    }
  } by {
    if demands.pins.has((node, :left))
        and demands.pins.has((node, :right))
        and graph.allows(rival) {
      spacers.split_keeps_demands(graph, anchored.demands, rival)
      anchors.both_pins_set_aside(anchored, demands, rival, node)
    }
  }
}
