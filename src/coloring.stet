// Puts nodes on two sides by breadth-first search, or finds the odd loop that prevents it.
import ./adjacency { Graph, Node, Place, is_marked, odd_loop_is_not_kept }

pub type Coloring = places(List<Place>) | odd_loop(List<Node>)

// The search's trees. A node has a depth once it has been reached, and a parent unless it's a root.
data Forest { depths: List<Int>, parents: List<Node?> }

const unreached = -1

// Splits the nodes that are kept, and sets the others aside.
pub fn color(graph: Graph, is_kept: [Bool]) -> Coloring {
  require is_kept.size == graph.size()
  claim never panics
  claim terminates
  claim if result is :places(places) {
    graph.is_split_by(places) and every node, kept in is_kept { kept == (places[node] != :aside) }
  }

  claim if result is :odd_loop(nodes) {
    graph.has_odd_loop(nodes) and every node in nodes { node < is_kept.size and is_kept[node] }
  }

  size = graph.size()
  var forest = Forest {
    depths: List.filled(size, unreached),
    parents: List<Node?>.filled(size, none),
  }

  var queue = List<Node>(), done: Size = 0
  for root in 0..size {
    invariant forest.is_sound(graph, is_kept) and forest.is_listed_in(queue) and done == queue.size
    invariant every i in 0..done { forest.is_settled(graph, is_kept, queue[i]) }
    invariant every node in 0..root {
      if is_kept[node] { forest.has(node) }
    }

    if not is_kept[root] or forest.depths[root] != unreached { continue }
    spec earlier = forest
    forest.depths[root] = 0
    queue.push(root)
    while done < queue.size {
      invariant every i in 0..done { forest.is_settled(graph, is_kept, queue[i]) }
      invariant forest.has_one_more_tree(earlier, root) and forest.is_frontier(earlier, queue, done)
      decreases forest.depths.count_of(unreached) + queue.size - done

      node = queue[done]
      if forest.grow_from(graph, is_kept, node, edit queue) is some(clashing) {
        prove not forest.is_settled(graph, is_kept, clashing)
        prove any i in done..queue.size { queue[i] == clashing }
        return :odd_loop(
          forest.loop_through(
            node,
            clashing,
            proof_only(graph),
            proof_only(is_kept),
            proof_only(earlier),
            proof_only(root),
          )
        )
      }

      done += 1
    }
  }

  :places(forest.depths.map(depth => place_at(depth)))
}

// The same, for nodes that are known to have no odd loop.
pub fn split(graph: Graph, is_kept: [Bool]) -> List<Place> {
  proved require is_kept.size == graph.size(), graph.can_keep(is_kept)
  claim graph.is_split_by(result)
    and every node, kept in is_kept { kept == (result[node] != :aside) }

  coloring = color(graph, is_kept)
  if coloring is :odd_loop(nodes) {
    proof odd_loop_is_not_kept(graph, is_kept, nodes)
  }

  coloring.into_places()
}

fn Coloring.into_places(take self) -> List<Place> {
  proved require self is :places(_)
  claim never panics

  :places(places) = take self else never
  places
}

fn place_at(depth: Int) -> Place {
  if depth == unreached { :aside } else if depth % 2 == 0 { :left } else { :right }
}

// Reaches and queues a node's new neighbors. If one is already on the node's side, it's returned.
fn Forest.grow_from(
  edit self,
  graph: Graph,
  is_kept: [Bool],
  node: Node,
  edit queue: List<Node>,
) -> Node? {
  proved require @is_sound(graph, is_kept),
    @is_listed_in(queue),
    @has(node),
    @depths[node] < queue.size
  claim never panics
  claim @has_new_children(old self, node)
  claim every i in old queue.size..queue.size { not (old self).has(queue[i]) }
  claim @depths.count_of(unreached) + queue.size
    == (old @depths).count_of(unreached) + old queue.size
  claim @is_sound(graph, is_kept) and @is_listed_in(queue)
  claim @extends(old self) and (old queue).is_prefix_of(queue)
  claim if result is some(clashing) {
    @has(clashing)
      and graph.joins(node, clashing)
      and place_at(@depths[clashing]) == place_at(@depths[node])
  } else {
    @is_settled(graph, is_kept, node)
  }

  for at, neighbor in graph.neighbors[node] {
    invariant every i in 0..at { @separates(is_kept, node, graph.neighbors[node][i]) }
    invariant @has_new_children(old self, node) and @extends(old self)

    if not is_kept[neighbor] { continue }
    if @depths[neighbor] == unreached {
      @depths[neighbor] = @depths[node] + 1
      @parents[neighbor] = node
      queue.push(neighbor)
    } else if place_at(@depths[neighbor]) == place_at(@depths[node]) {
      return neighbor
    }
  }

  none
}

// The loop that goes down to `a` from the last ancestor that it shares with `b`, and back up from
// `b`.
fn Forest.loop_through(
  self,
  a: Node,
  b: Node,
  graph: ProofOnly<Graph>,
  is_kept: ProofOnly<[Bool]>,
  earlier: ProofOnly<Forest>,
  root: ProofOnly<Node>,
) -> List<Node> {
  // The depths of neighbors differ by at most one, so on the same side they're equal.
  require @depths[a] == @depths[b]
  proved require @is_sound(graph, is_kept), @has(a), @has(b), graph.joins(a, b)
  proved require @has_one_more_tree(earlier, root), not earlier.has(a), not earlier.has(b)
  claim never panics
  claim terminates
  claim graph.has_odd_loop(result) and every node in result { @has(node) }

  var from_a = List<Node>(), from_b = List<Node>(), above_a = a, above_b = b
  while above_a != above_b {
    invariant @is_climb(from_a + [above_a], a) and @is_climb(from_b + [above_b], b)
    invariant from_a.size == from_b.size and every i, node in from_a { node != from_b[i] }
    invariant not earlier.has(above_a) and not earlier.has(above_b)
    decreases @depths[above_a]

    from_a.push(above_a)
    from_b.push(above_b)
    above_a = @parent(above_a)
    above_b = @parent(above_b)
  }

  from_a.push(above_a)
  from_a.reversed() + from_b
}

fn Forest.parent(self, node: Node) -> Node {
  @parents[node] else panic("two neighbors have different roots")
}

// The proofs are written in these terms.

spec fn Forest.has(self, node: Int) -> Bool {
  0 <= node < @depths.size and @depths[node] != unreached
}

// The forest has only kept nodes, and each but a root has an edge to a parent that's one level up.
spec fn Forest.is_sound(self, graph: Graph, is_kept: [Bool]) -> Bool {
  @depths.size == graph.size()
    and @parents.size == graph.size()
    and is_kept.size == graph.size()
    and every node, depth in @depths {
      (depth == unreached or (is_kept[node] and depth >= 0))
        and if @parents[node] is some(parent) {
          @has(parent) and @depths[parent] == depth - 1 and graph.joins(parent, node)
        }
    }
}

spec fn Forest.is_listed_in(self, queue: [Node]) -> Bool {
  (every node in queue { @has(node) }) and every node in 0..@depths.size {
    if @has(node) { queue.has(node) }
  }
}

spec fn Forest.extends(self, earlier: Forest) -> Bool {
  @depths.size == earlier.depths.size
    and every node, depth in earlier.depths { depth == unreached or @depths[node] == depth }
}

// Every node that's been reached since then is a child of this one.
spec fn Forest.has_new_children(self, earlier: Forest, parent: Node) -> Bool {
  @parents.size == @depths.size
    and earlier.parents.size == @depths.size
    and every node in 0..@depths.size {
      if @has(node) and not earlier.has(node) {
        @parents[node] == parent
      } else {
        @parents[node] == earlier.parents[node]
      }
    }
}

// The nodes that have been reached since then make one tree.
spec fn Forest.has_one_more_tree(self, earlier: Forest, root: Node) -> Bool {
  @extends(earlier) and @depths.get(root) == 0 and every node, parent in @parents {
    if @has(node) and not earlier.has(node) {
      if parent is some(above) { not earlier.has(above) } else { node == root }
    }
  }
}

// The nodes that are still queued are in the newest tree, in order of depth, and on two levels at
// most.
spec fn Forest.is_frontier(self, earlier: Forest, queue: [Node], done: Size) -> Bool {
  every i in done..queue.size {
    @has(queue[i]) and not earlier.has(queue[i]) and @depths[queue[i]] <= i and every j in done..i {
      @has(queue[j]) and @depths[queue[j]] <= @depths[queue[i]] <= @depths[queue[j]] + 1
    }
  }
}

spec fn Forest.separates(self, is_kept: [Bool], a: Int, b: Int) -> Bool {
  if is_marked(is_kept, b) {
    @has(a) and @has(b) and place_at(@depths[a]) != place_at(@depths[b])
  }
}

// All of a node's kept neighbors are on the other side.
spec fn Forest.is_settled(self, graph: Graph, is_kept: [Bool], node: Int) -> Bool {
  every other: Int {
    if graph.joins(node, other) { @separates(is_kept, node, other) }
  }
}

// The nodes lead from `start` to its parent, and so on.
spec fn Forest.is_climb(self, nodes: [Node], start: Node) -> Bool {
  @has(start) and every i, node in nodes {
    @has(node)
      and @depths[node] == @depths[start] - i
      and if i == 0 {
        node == start
      } else {
        @parents.get(nodes[i - 1]) is some(parent) and parent == node
      }
  }
}
