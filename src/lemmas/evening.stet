// Why turning whole groups over keeps every demand, and moves the totals by twice their leans.
part of evening

proof fn ties_are_joined(graph: Graph, edges: [(Int, Int)], together: [(Int, Int)]) {
  require every tie in edges + together { graph.joins(tie.0, tie.1) }
  claim every edge in edges { graph.joins(edge.0, edge.1) }
  claim every pair in together { graph.joins(pair.0, pair.1) }
}

proof fn lean_is_unchanged(before: [Place], after: [Place], nodes: [Node]) {
  require are_unmoved(before, after, nodes)
  claim lean_among(after, nodes) == lean_among(before, nodes)
}

spec fn lean_among(places: [Place], nodes: [Node]) -> Int {
  nodes.count(node => places.get(node) == :left) - nodes.count(node => places.get(node) == :right)
}

// Parts that share no node and hold no pin, each with its true lean.
spec fn are_free_groups(
  graph: Graph,
  places: [Place],
  pins: [(Int, Side)],
  groups: [Group],
) -> Bool {
  every i, group in groups {
    graph.has_part(group.nodes)
      and group.lean == lean_among(places, group.nodes)
      and (every pin in pins { not group.nodes.has(pin.0) })
      and every j in 0..i { are_disjoint(group.nodes, groups[j].nodes) }
  }
}

spec fn only_turns_parts(graph: Graph, before: [Place], after: [Place]) -> Bool {
  only_turns(before, after) and every a: Int, b: Int {
    if graph.joins(a, b) { turn_alike(before, after, a, b) }
  }
}

spec fn are_unmoved(before: [Place], after: [Place], nodes: [Node]) -> Bool {
  every node in nodes { after.get(node) == before.get(node) }
}

spec fn is_turned_at(before: [Place], after: [Place], nodes: [Node]) -> Bool {
  after.size == before.size and every node, place in before {
    after[node] == if nodes.has(node) { place.opposite() } else { place }
  }
}
