// An undirected graph, and what it means to split one.

// Nodes are numbered from 0.
pub type Node = Size

// Where a node goes. One that's set aside is on neither side, and its edges no longer count.
pub type Place = left | right | aside

pub table Place.opposite(self) -> Place {
  :left  => :right
  :right => :left
  :aside => :aside
}

// Whether the two ends of an edge may have these places.
pub fn can_be_neighbors(a: Place, b: Place) -> Bool { a != b or a == :aside }

pub type Graph { pub readonly neighbors: List<List<Node>>, pub readonly is_protected: List<Bool> }
  claim @is_protected.size == @neighbors.size
  claim is_undirected(@neighbors)

pub fn Graph.new(size: Size, edges: [(Int, Int)], protected: [Int] = []) -> Graph {
  proved require every edge in edges { 0 <= edge.0 < size and 0 <= edge.1 < size }
  claim result.size() == size
  claim every a: Int, b: Int {
    result.joins(a, b) == (edges.has((a, b)) or edges.has((b, a)))
  }

  claim every node in 0..size { result.is_protected[node] == protected.has(node) }

  var is_protected = List.filled(size, false)
  for node in protected { is_protected[node] = true }

  var neighbors = List.filled(size, List<Node>())
  for at, (from, to) in edges {
    invariant neighbors.size == size
    invariant every a: Int, b: Int {
      leads_to(neighbors, a, b) == (edges[..at].has((a, b)) or edges[..at].has((b, a)))
    }

    add_neighbor(edit neighbors, from, to)
    add_neighbor(edit neighbors, to, from)
  }

  Graph { neighbors, is_protected }
}

fn add_neighbor(edit neighbors: List<List<Node>>, from: Node, to: Node) {
  claim neighbors.size == old neighbors.size
  claim every a: Int, b: Int {
    leads_to(neighbors, a, b) == (leads_to(old neighbors, a, b) or (a == from and b == to))
  }

  neighbors[from].push(to)
}

pub fn Graph.size(self) -> Size { @neighbors.size }

// The graph of some nodes that have no edges to the rest. They're numbered by their positions in
// `nodes`, which `positions` has to give.
pub fn Graph.part(self, nodes: [Node], positions: [Size]) -> Graph {
  Graph {
    neighbors: nodes.map(node => @neighbors[node].map(neighbor => positions[neighbor])),
    is_protected: nodes.map(node => @is_protected[node]),
  }
}

// Lists the starts and all that they lead to, nearest first, and marks those as found. It doesn't
// go through a node that was found before.
pub fn Graph.explore(self, starts: [Node], edit is_found: List<Bool>) -> List<Node> {
  var nodes = List<Node>(), done: Size = 0
  find_all(starts, edit nodes, edit is_found)
  while done < nodes.size {
    find_all(@neighbors[nodes[done]], edit nodes, edit is_found)
    done += 1
  }

  nodes
}

fn find_all(candidates: [Node], edit nodes: List<Node>, edit is_found: List<Bool>) {
  for node in candidates {
    if is_found[node] { continue }
    is_found[node] = true
    nodes.push(node)
  }
}

// The nodes that pass a test, in order.
pub fn Graph.nodes_where(self, passes: fn(Node) -> Bool) -> List<Node> {
  var nodes = List<Node>()
  for node in 0..@size() {
    if passes(node) { nodes.push(node) }
  }

  nodes
}

pub spec fn Graph.joins(self, a: Int, b: Int) -> Bool { leads_to(@neighbors, a, b) }

// Every node has a place, and no edge has both of its ends on one side.
pub spec fn Graph.is_split_by(self, places: [Place]) -> Bool {
  places.size == @size() and every a in 0..@size() {
    every b in 0..@size() {
      if @joins(a, b) { can_be_neighbors(places[a], places[b]) }
    }
  }
}

// A split that sets no protected node aside.
pub spec fn Graph.allows(self, places: [Place]) -> Bool {
  @is_split_by(places) and every node in 0..@size() {
    if @is_protected[node] { places[node] != :aside }
  }
}

pub spec fn Graph.has_odd_loop(self, nodes: [Node]) -> Bool {
  nodes.size % 2 == 1
    and nodes.all_distinct(node => node)
    and (every i in 1..nodes.size { @joins(nodes[i - 1], nodes[i]) })
    and @joins(nodes[nodes.size - 1], nodes[0])
}

spec fn leads_to(neighbors: [List<Node>], a: Int, b: Int) -> Bool {
  0 <= a < neighbors.size and any node in neighbors[a] { node == b }
}

spec fn is_undirected(neighbors: [List<Node>]) -> Bool {
  every a: Int, b: Int { leads_to(neighbors, a, b) == leads_to(neighbors, b, a) }
}
