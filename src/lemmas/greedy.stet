// Why the kept nodes can be split. A node's *label* is the first statement in the group of "it's on
// the left". The two ends of a kept edge have opposite labels, so whether a label is even gives a
// side.
part of greedy

proof fn groups_give_sides(graph: Graph, groups: UnionFind, is_kept: [Bool]) {
  require is_kept.size == graph.size()
  require every node in 0..graph.size() { is_separated(graph, groups, is_kept, node) }
  claim graph.can_keep(is_kept)

  places = range_list(0, graph.size()).map(node => place_by(groups, is_kept, node))
  prove graph.is_split_keeping(is_kept, places)
}

// Some split keeps the protected nodes, and it couldn't if the groups forbade this.
proof fn protected_node_fits(graph: Graph, groups: UnionFind, node: Node, kept_neighbors: [Node]) {
  require graph.can_keep(graph.is_protected),
    are_implied(graph, groups),
    are_paired(groups, graph.is_protected)
  require is_marked(graph.is_protected, node),
    every neighbor in kept_neighbors {
      is_marked(graph.is_protected, neighbor) and graph.joins(node, neighbor)
    }

  claim can_face(groups, node, kept_neighbors)
}

spec fn place_by(groups: UnionFind, is_kept: [Bool], node: Int) -> Place {
  if not is_marked(is_kept, node) { return :aside }
  if label(groups, node) % 2 == 0 { :left } else { :right }
}

spec fn label(groups: UnionFind, node: Int) -> Int { groups.smallest_in_set(2 * node) }

spec fn negated(statement: Int) -> Int {
  if statement % 2 == 0 { statement + 1 } else { statement - 1 }
}

// What a label becomes when the groups `a` and `b` are joined, and so are their negations.
spec fn merged(statement: Int, a: Int, b: Int) -> Int {
  if statement == max(a, b) { return min(a, b) }
  if statement == negated(max(a, b)) { negated(min(a, b)) } else { statement }
}

spec fn are_opposed(groups: UnionFind, a: Int, b: Int) -> Bool {
  label(groups, a) == negated(label(groups, b))
}

// The negations of a group make a group, and only kept nodes share one.
spec fn are_paired(groups: UnionFind, is_kept: [Bool]) -> Bool {
  every node, kept in is_kept {
    label(groups, node) >= 0
      and groups.smallest_in_set(2 * node + 1) == negated(label(groups, node))
      and if kept {
        is_marked(is_kept, label(groups, node) / 2)
      } else {
        label(groups, node) == 2 * node
      }
  }
}

spec fn keeps_opposed(groups: UnionFind, earlier: UnionFind, size: Int) -> Bool {
  every a in 0..size {
    every b in 0..size {
      if are_opposed(earlier, a, b) { are_opposed(groups, a, b) }
    }
  }
}

spec fn is_separated(graph: Graph, groups: UnionFind, is_kept: [Bool], node: Int) -> Bool {
  every other in 0..graph.size() {
    if is_marked(is_kept, node) and is_marked(is_kept, other) and graph.joins(node, other) {
      are_opposed(groups, node, other)
    }
  }
}

// The groups let all the kept neighbors go on one side, and the node on the other.
spec fn can_face(groups: UnionFind, node: Int, kept_neighbors: [Node]) -> Bool {
  every a in kept_neighbors {
    label(groups, a) != label(groups, node)
      and every b in kept_neighbors { not are_opposed(groups, a, b) }
  }
}

spec fn is_true_of(rival: [Place], statement: Int) -> Bool {
  rival.get(statement / 2) == if statement % 2 == 0 { Place.left } else { Place.right }
}

// Each group stands or falls together in every split that keeps the protected nodes.
spec fn are_implied(graph: Graph, groups: UnionFind) -> Bool {
  every rival: List<Place> {
    if graph.is_split_keeping(graph.is_protected, rival) {
      every statement in 0..2 * graph.size() {
        is_true_of(rival, groups.smallest_in_set(statement)) == is_true_of(rival, statement)
      }
    }
  }
}
