// Why the parts' splits make a split of the whole, and the nodes that they need set aside add up.
part of components

proof fn part_can_keep_protected(graph: Graph, piece: Graph, nodes: [Node]) {
  require graph.can_keep(graph.is_protected), piece.is_part_of(graph, nodes)
  claim piece.can_keep(piece.is_protected)

  prove every places: List<Place> {
    if graph.is_split_keeping(graph.is_protected, places) { piece.can_keep(piece.is_protected) }
  } by {
    prove piece.is_split_keeping(piece.is_protected, nodes.map(node => places[node]))
  }
}

proof fn part_is_placed(
  graph: Graph,
  is_done: [Bool],
  piece: Graph,
  nodes: [Node],
  part_places: [Place],
  before: [Place],
  after: [Place],
) {
  require are_placed(graph, before, is_done), graph.has_part(nodes), piece.is_part_of(graph, nodes)
  require are_unmarked(is_done, nodes),
    piece.allows(part_places),
    is_copied_back(part_places, nodes, before, after)
  claim are_placed(graph, after, with_marked(is_done, nodes))
}

proof fn needs_add_up(
  graph: Graph,
  is_done: [Bool],
  so_far: Int,
  piece: Graph,
  nodes: [Node],
  more: Int,
) {
  require graph.needs_among(is_done, so_far), piece.is_part_of(graph, nodes), piece.needs(more)
  require are_unmarked(is_done, nodes)
  claim graph.needs_among(with_marked(is_done, nodes), so_far + more)

  prove every rival: List<Place> {
    if graph.allows(rival) {
      aside_among(rival, with_marked(is_done, nodes)) >= so_far + more
    }
  } by {
    prove piece.allows(nodes.map(node => rival[node]))
    part_is_counted(rival, is_done, nodes)
  }
}

proof fn part_is_counted(rival: [Place], marks: [Bool], nodes: [Node]) {
  require are_unmarked(marks, nodes), every node in nodes { node < rival.size }
  claim aside_among(rival, with_marked(marks, nodes))
    >= aside_among(rival, marks) + nodes.map(node => rival[node]).count_of(:aside)

  if nodes.last() is some(last) {
    rest = nodes[..nodes.size - 1]
    part_is_counted(rival, marks, rest)
    one_more_is_counted(rival, with_marked(marks, rest), last)
  }
}

proof fn marking_is_counted(marks: [Bool], nodes: [Node]) {
  require are_unmarked(marks, nodes)
  claim with_marked(marks, nodes).count_of(false) == marks.count_of(false) - nodes.size

  if nodes.size > 0 { marking_is_counted(marks, nodes[..nodes.size - 1]) }
}

spec fn with_marked(marks: [Bool], nodes: [Node]) -> [Bool] {
  require every node in nodes { node < marks.size }
  claim result.size == marks.size
  claim every node in 0..marks.size {
    result[node] == (marks[node] or any other in nodes { other == node })
  }

  last = nodes.last() else return marks
  with_marked(marks, nodes[..nodes.size - 1]).with_item_at(last, true)
}

spec fn are_unmarked(marks: [Bool], nodes: [Node]) -> Bool {
  nodes.all_distinct(node => node) and every node in nodes { node < marks.size and not marks[node] }
}

// The places break no rule at the nodes that are done, whose neighbors are done too.
spec fn are_placed(graph: Graph, places: [Place], is_done: [Bool]) -> Bool {
  places.size == graph.size() and is_done.size == graph.size() and every a in 0..graph.size() {
    if is_done[a] {
      not (graph.is_protected[a] and places[a] == :aside) and every b in 0..graph.size() {
        if graph.joins(a, b) { is_done[b] and can_be_neighbors(places[a], places[b]) }
      }
    }
  }
}

spec fn is_copied_back(
  part_places: [Place],
  nodes: [Node],
  before: [Place],
  after: [Place],
) -> Bool {
  after.size == before.size
    and (every at, node in nodes {
      node < after.size and at < part_places.size and after[node] == part_places[at]
    })
    and every node in 0..after.size { nodes.has(node) or after[node] == before[node] }
}

spec fn is_in_any(parts: [List<Node>], node: Int) -> Bool {
  any nodes in parts { nodes.has(node) }
}

spec fn are_separate_parts(graph: Graph, parts: [List<Node>]) -> Bool {
  every i, nodes in parts {
    graph.has_part(nodes) and every j in 0..i { are_disjoint(nodes, parts[j]) }
  }
}

pub spec fn are_disjoint(a: [Node], b: [Node]) -> Bool {
  every x in a {
    every y in b { x != y }
  }
}

spec fn is_partition(graph: Graph, parts: [List<Node>]) -> Bool {
  are_separate_parts(graph, parts) and every node in 0..graph.size() { is_in_any(parts, node) }
}

spec fn are_jobs_for(graph: Graph, parts: [List<Node>], jobs: [Job]) -> Bool {
  jobs.size == parts.size and every at, job in jobs { job.graph.is_part_of(graph, parts[at]) }
}
