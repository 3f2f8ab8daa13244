// A quick first answer, which the search improves on for as long as its budget lasts.
import graph { UnionFind }
import ./adjacency { Graph, Node, Place, is_marked }

part lemmas/greedy

// Nodes with few edges go first, since they leave the most room for the rest.
pub fn choose_kept(graph: Graph) -> List<Bool> {
  proved require graph.can_keep(graph.is_protected)

  choose_kept_by(graph, graph.neighbors.map(list => list.size))
}

// Keeps the protected nodes, and then each other node that closes no odd loop, lowest rank first.
pub fn choose_kept_by(graph: Graph, ranks: [Size]) -> List<Bool> {
  proved require graph.can_keep(graph.is_protected), ranks.size == graph.size()
  claim result.size == graph.size()
    and every node, kept in result { kept or not graph.is_protected[node] }
  claim graph.can_keep(result)

  order = protected_first(graph, ranks)

  // Each node has two statements, that it's on the left and that it's on the right. Statements are
  // in one group if the edges between kept nodes make them stand or fall together.
  var groups = UnionFind.new(), is_kept = copy graph.is_protected
  for done, node in order {
    invariant is_kept.size == graph.size() and are_paired(groups, is_kept)
    invariant every i in done..order.size { is_kept[order[i]] == graph.is_protected[order[i]] }
    invariant every i in 0..done { is_separated(graph, groups, is_kept, order[i]) }
    invariant if done < order.size and graph.is_protected[order[done]] {
      is_kept == graph.is_protected and are_implied(graph, groups)
    }

    kept_neighbors = graph.neighbors[node].filter(neighbor => is_kept[neighbor])
    prove every neighbor in kept_neighbors {
      graph.joins(node, neighbor) and is_marked(is_kept, neighbor)
    }

    prove every other: Node {
      if graph.joins(node, other) and is_marked(is_kept, other) { kept_neighbors.has(other) }
    }

    spec before = groups
    fits = not graph.neighbors[node].has(node) and can_share_a_side(edit groups, kept_neighbors)
    prove every other: Node { label(groups, other) == label(before, other) }
    if not fits and not graph.is_protected[node] { continue }

    prove can_face(groups, node, kept_neighbors) by {
      if graph.is_protected[node] { protected_node_fits(graph, groups, node, kept_neighbors) }
    }

    is_kept[node] = true
    face(edit groups, node, kept_neighbors, proof_only(graph), proof_only(is_kept))
  }

  proof groups_give_sides(graph, groups, is_kept)
  is_kept
}

fn protected_first(graph: Graph, ranks: [Size]) -> List<Node> {
  proved require ranks.size == graph.size()
  claim result.all_distinct(node => node)
  claim every node in 0..graph.size() { result.has(node) }
  claim every i, node in result {
    node < graph.size()
      and if graph.is_protected[node] {
        every j in 0..i { is_marked(graph.is_protected, result[j]) }
      }
  }

  var order = List<Node>.filled_by(graph.size(), node => node)
  order.sort_by_int(node => if graph.is_protected[node] { -1 } else { ranks[node] })
  order
}

fn can_share_a_side(edit groups: UnionFind, nodes: [Node]) -> Bool {
  claim every k: Int { groups.smallest_in_set(k) == (old groups).smallest_in_set(k) }
  claim if result {
    every i, node in nodes {
      every j in 0..i {
        label(groups, nodes[j]) != groups.smallest_in_set(2 * node + 1)
      }
    }
  }

  var true_groups = Set<Int>()
  for at, node in nodes {
    invariant every k: Int { groups.smallest_in_set(k) == (old groups).smallest_in_set(k) }
    invariant every i in 0..at { true_groups.has(label(old groups, nodes[i])) }
    invariant every i in 0..at {
      every j in 0..i {
        label(old groups, nodes[j]) != (old groups).smallest_in_set(2 * nodes[i] + 1)
      }
    }

    if true_groups.has(groups.find(on_right(node))) { return false }
    true_groups.add(groups.find(on_left(node)))
  }

  true
}

// Puts the node on the other side from all of its kept neighbors.
fn face(
  edit groups: UnionFind,
  node: Node,
  kept_neighbors: [Node],
  graph: ProofOnly<Graph>,
  is_kept: ProofOnly<[Bool]>,
) {
  proved require are_paired(groups, is_kept), can_face(groups, node, kept_neighbors)
  proved require is_marked(is_kept, node),
    every neighbor in kept_neighbors {
      is_marked(is_kept, neighbor) and graph.joins(node, neighbor)
    }

  claim are_paired(groups, is_kept) and keeps_opposed(groups, old groups, is_kept.size)
  claim every neighbor in kept_neighbors { are_opposed(groups, node, neighbor) }
  claim if are_implied(graph, old groups) and is_kept == graph.is_protected {
    are_implied(graph, groups)
  }

  for at, neighbor in kept_neighbors {
    invariant are_paired(groups, is_kept) and keeps_opposed(groups, old groups, is_kept.size)
    invariant can_face(groups, node, kept_neighbors)
    invariant every i in 0..at { are_opposed(groups, node, kept_neighbors[i]) }

    oppose(edit groups, node, neighbor, graph, is_kept)
  }
}

fn oppose(
  edit groups: UnionFind,
  a: Node,
  b: Node,
  graph: ProofOnly<Graph>,
  is_kept: ProofOnly<[Bool]>,
) {
  proved require are_paired(groups, is_kept), label(groups, a) != label(groups, b)
  proved require is_marked(is_kept, a), is_marked(is_kept, b), graph.joins(a, b)
  claim every node in 0..is_kept.size {
    label(groups, node)
      == merged(label(old groups, node), label(old groups, a), negated(label(old groups, b)))
  }

  claim are_paired(groups, is_kept)
  claim if are_implied(graph, old groups) and is_kept == graph.is_protected {
    are_implied(graph, groups)
  }

  _ = groups.union(on_left(a), on_right(b))
  _ = groups.union(on_right(a), on_left(b))
}

fn on_left(node: Node) -> Size { 2 * node }
fn on_right(node: Node) -> Size { 2 * node + 1 }
