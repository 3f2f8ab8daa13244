// A quick first answer, which the search improves on for as long as its budget lasts.
import graph { UnionFind }
import ./adjacency { Graph, Node }

// Keeps the protected nodes, and then each other node that closes no odd loop. Those with few edges
// go first, since they leave the most room for the rest.
pub fn choose_kept(graph: Graph) -> List<Bool> {
  claim result.size == graph.size()
    and every node, kept in result { kept or not graph.is_protected[node] }

  var order = List<Node>.filled_by(graph.size(), node => node)
  order.sort_by_int(node => if graph.is_protected[node] { -1 } else { graph.neighbors[node].size })

  // Each node has two statements, that it's on the left and that it's on the right. Statements are
  // in one group if the edges between kept nodes make them stand or fall together.
  var groups = UnionFind.new(), is_kept = copy graph.is_protected
  for node in order {
    anchors = graph.neighbors[node].filter(neighbor => is_kept[neighbor])
    fits = not graph.neighbors[node].has(node) and can_share_a_side(edit groups, anchors)
    if not fits and not graph.is_protected[node] { continue }

    is_kept[node] = true
    for anchor in anchors {
      _ = groups.union(on_left(node), on_right(anchor))
      _ = groups.union(on_right(node), on_left(anchor))
    }
  }

  is_kept
}

fn can_share_a_side(edit groups: UnionFind, nodes: [Node]) -> Bool {
  var true_groups = Set<Int>()
  for node in nodes {
    if true_groups.has(groups.find(on_right(node))) { return false }
    true_groups.add(groups.find(on_left(node)))
  }

  true
}

fn on_left(node: Node) -> Size { 2 * node }
fn on_right(node: Node) -> Size { 2 * node + 1 }
