// Finds a graph's clusters in one depth-first walk. A *link* is an edge that's on no loop, and
// *clusters* are the connected pieces that remain without the links.
import ./adjacency { Graph, Node }

part lemmas/clusters

// Clusters are numbered so that each has one link at most to a later one.
pub data Clusters {
  numbers: List<Size>,  // The cluster of each node.
  links: List<Link?>,   // The link from each cluster to a later one.
}

pub data Link { from: Node, to: Node }

// A node is *open* from when the walk reaches it until its cluster is known. The open nodes are in
// runs, each of which is known to be within one cluster. A loop merges the runs that it goes
// through, and a run is a whole cluster if the walk goes back out of it.
data Walk {
  open: List<Visit> = [],
  run_starts: List<Size> = [],
  current: Size = 0,     // This, the run starts and each visit's parent are positions in `open`.
  positions: List<Int>,  // Each node's position in `open`, or else `unreached` or `closed`.
  found: Clusters,
}

// The first visit is its own parent.
data Visit { node: Node, parent: Size, edges_done: Size = 0 }

const unreached = -1

// This is past every run, so an edge to a closed node merges none.
const closed = Int.max_value()

pub fn Clusters.new(graph: Graph) -> Clusters {
  claim result.is_sound(graph)

  var walk = Walk {
    positions: List.filled(graph.size(), unreached),
    found: Clusters { numbers: List<Size>.filled(graph.size(), 0), links: [] },
  }

  for root in 0..graph.size() {
    invariant walk.is_sound(graph) and walk.open.is_empty()
    invariant every node in 0..root { walk.positions[node] != unreached }

    if walk.positions[root] != unreached { continue }
    walk.enter(proof_only(graph), root)
    while not walk.open.is_empty() {
      decreases (walk.positions.count_of(unreached), walk.current + walk.open.size)

      if walk.next_unreached(graph) is some(node) {
        walk.enter(proof_only(graph), node)
      } else {
        walk.go_back(proof_only(graph))
      }
    }
  }

  walk.found
}

fn Walk.enter(edit self, graph: ProofOnly<Graph>, node: Node) {
  proved require @is_sound(graph), @positions.get(node) == unreached
  claim @is_sound(graph) and @has_reached_all_of(old self) and @positions[node] != unreached
  claim @positions.count_of(unreached) < (old @positions).count_of(unreached)

  @open.push(Visit { node, parent: @current })
  @current = @open.size - 1
  @positions[node] = @current
  @run_starts.push(@current)
}

// Goes on through the current node's edges, until one leads to a node that hasn't been reached.
fn Walk.next_unreached(edit self, graph: Graph) -> Node? {
  proved require @is_sound(graph), not @open.is_empty()
  claim @is_sound(graph) and @open.size == old @open.size
  claim if result is some(node) {
    @positions.get(node) == unreached
  } else {
    @open[@current].is_done(graph)
  }

  (node, parent) = (@open[@current].node, @open[@current].parent)
  while graph.neighbors[node].get(@open[@current].edges_done) is some(neighbor) {
    decreases graph.neighbors[node].size - @open[@current].edges_done

    position = @positions[neighbor]
    if position == unreached { return neighbor }

    // However often the edge to the parent is listed, it makes no loop by itself.
    if position != parent { drop_starts_after(edit @run_starts, position) }
    @open[@current].edges_done += 1
  }

  none
}

fn drop_starts_after(edit starts: List<Size>, position: Int) {
  proved require is_rising(starts)
  claim starts.is_prefix_of(old starts) and every start in starts { start <= position }
  claim if (old starts).first() is some(first) and first <= position { starts.size > 0 }

  while starts.last() is some(start) and start > position { _ = starts.pop() }
}

fn Walk.go_back(edit self, graph: ProofOnly<Graph>) {
  proved require @is_sound(graph), not @open.is_empty(), @open[@current].is_done(graph)
  claim @is_sound(graph) and @has_reached_all_of(old self)
  claim @positions.count_of(unreached) == (old @positions).count_of(unreached)
  claim @current + @open.size < old @current + old @open.size

  parent = @open[@current].parent
  if @run_starts.last() == @current { @close_last_run(graph) }
  @current = parent
}

fn Walk.close_last_run(edit self, graph: ProofOnly<Graph>) {
  proved require @has_positions(graph), @current < @open.size
  claim @has_closed_last_run_of(old self)
  claim @positions.count_of(unreached) == (old @positions).count_of(unreached)

  for at in @current..@open.size {
    node = @open[at].node
    @positions[node] = closed
    @found.numbers[node] = @found.links.size
  }

  first = @open[@current]
  link = Link { from: first.node, to: @open[first.parent].node }
  @found.links.push(if @current > 0 { some(link) } else { none })
  @open.truncate(@current)
  _ = @run_starts.pop()
}

// Every edge between two clusters is the earlier one's link.
pub spec fn Clusters.is_sound(self, graph: Graph) -> Bool {
  @fits(graph) and every a, number in @numbers {
    number < @links.size and every b in 0..graph.size() {
      if graph.joins(a, b) and number < @numbers[b] { @has_link(a, b) }
    }
  }
}

spec fn Clusters.fits(self, graph: Graph) -> Bool {
  @numbers.size == graph.size() and every exit in @links {
    if exit is some(link) { link.from < graph.size() and link.to < graph.size() }
  }
}

pub spec fn Clusters.has_link(self, a: Int, b: Int) -> Bool {
  0 <= a < @numbers.size
    and @numbers[a] < @links.size
    and @links[@numbers[a]] is some(link)
    and link.from == a
    and link.to == b
}
