// Puts nodes on two sides by breadth-first search, or finds the odd loop that prevents it.
import ./adjacency { Graph, Node, Place }

pub type Coloring = places(List<Place>) | odd_loop(List<Node>)

// The search's trees. A node has a depth once it has been reached, and a parent unless it's a root.
data Forest { depths: List<Int>, parents: List<Node> }

const unreached = -1

// Splits the nodes that are kept, and sets the others aside.
pub fn color(graph: Graph, is_kept: [Bool]) -> Coloring {
  require is_kept.size == graph.size()
  claim if result is :places(places) {
    graph.is_split_by(places) and every node, kept in is_kept { kept == (places[node] != :aside) }
  }

  claim if result is :odd_loop(nodes) {
    graph.has_odd_loop(nodes) and every node in nodes { node < is_kept.size and is_kept[node] }
  }

  size = graph.size()
  var forest = Forest { depths: List.filled(size, unreached), parents: List.filled(size, 0) }
  var queue = List<Node>(), done: Size = 0
  for root in 0..size {
    if not is_kept[root] or forest.depths[root] != unreached { continue }
    forest.depths[root] = 0
    queue.push(root)
    while done < queue.size {
      node = queue[done]
      if forest.grow_from(graph, is_kept, node, edit queue) is some(clashing) {
        return :odd_loop(forest.loop_through(node, clashing))
      }

      done += 1
    }
  }

  :places(forest.depths.map(depth => place_at(depth)))
}

fn place_at(depth: Int) -> Place {
  if depth == unreached { :aside } else if depth % 2 == 0 { :left } else { :right }
}

// Reaches and queues a node's new neighbors. If one is already on the node's side, it's returned.
fn Forest.grow_from(
  edit self,
  graph: Graph,
  is_kept: [Bool],
  node: Node,
  edit queue: List<Node>,
) -> Node? {
  for neighbor in graph.neighbors[node] {
    if not is_kept[neighbor] { continue }
    if @depths[neighbor] == unreached {
      @depths[neighbor] = @depths[node] + 1
      @parents[neighbor] = node
      queue.push(neighbor)
    } else if place_at(@depths[neighbor]) == place_at(@depths[node]) {
      return neighbor
    }
  }

  none
}

// The loop that goes down to `a` from the last ancestor that it shares with `b`, and back up from
// `b`.
fn Forest.loop_through(self, a: Node, b: Node) -> List<Node> {
  // The depths of neighbors differ by at most one, so on the same side they're equal.
  require @depths[a] == @depths[b]

  var from_a = List<Node>(), from_b = List<Node>(), above_a = a, above_b = b
  while above_a != above_b {
    from_a.push(above_a)
    from_b.push(above_b)
    above_a = @parents[above_a]
    above_b = @parents[above_b]
  }

  from_a.push(above_a)
  from_a.reversed() + from_b
}
