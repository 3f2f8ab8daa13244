// An undirected graph, and what it means to split one.
import ./counting { count_grows, count_nodes, sum_listed }

// Nodes are numbered from 0.
pub type Node = Size

// Where a node goes. One that's set aside is on neither side, and its edges no longer count.
pub type Place = left | right | aside

pub table Place.opposite(self) -> Place {
  :left  => :right
  :right => :left
  :aside => :aside
}

// Whether the two ends of an edge may have these places.
pub fn can_be_neighbors(a: Place, b: Place) -> Bool { a != b or a == :aside }

pub type Graph {
  pub readonly neighbors: List<List<Node>>,
  pub readonly is_protected: List<Bool>,
  pub readonly steps_in_pass: Size,
}
  claim @is_protected.size == @neighbors.size
  claim @steps_in_pass == @one_pass()
  claim is_undirected(@neighbors)
  claim every list in @neighbors { are_below(list, @neighbors.size) }

pub fn Graph.new(size: Size, edges: [(Int, Int)], protected: [Int] = []) -> Graph {
  proved require every edge in edges { 0 <= edge.0 < size and 0 <= edge.1 < size }
  claim result.size() == size and result.one_pass() == size + 2 * edges.size
  claim every a: Int, b: Int {
    result.joins(a, b) == (edges.has((a, b)) or edges.has((b, a)))
  }

  claim every node in 0..size { result.is_protected[node] == protected.has(node) }

  var is_protected = List.filled(size, false)
  for node in protected { is_protected[node] = true }

  var neighbors = List.filled(size, List<Node>())
  for at, (from, to) in edges {
    invariant neighbors.sum(list => 1 + list.size) == size + 2 * at

    add_neighbor(edit neighbors, from, to)
    add_neighbor(edit neighbors, to, from)
  }

  Graph { neighbors, is_protected, steps_in_pass: size + 2 * edges.size }
}

fn add_neighbor(edit neighbors: List<List<Node>>, from: Node, to: Node) {
  claim neighbors.size == old neighbors.size
  claim neighbors.sum(list => 1 + list.size) == (old neighbors).sum(list => 1 + list.size) + 1
  claim every a: Int, b: Int {
    leads_to(neighbors, a, b) == (leads_to(old neighbors, a, b) or (a == from and b == to))
  }

  neighbors[from].push(to)
}

pub fn Graph.size(self) -> Size { @neighbors.size }

// The graph of some nodes that have no edges to the rest. They're numbered by their positions in
// `nodes`, which `positions` has to give.
pub fn Graph.part(self, nodes: [Node], positions: [Size]) -> Graph {
  proved require @has_part(nodes), positions.size == @size()
  proved require every at, node in nodes { positions[node] == at }
  claim result.is_part_of(self, nodes) and result.one_pass() <= @one_pass()

  var neighbors = List<List<Node>>()
  for at, node in nodes {
    invariant neighbors.size == at
    invariant neighbors.sum(list => 1 + list.size) == @steps_through(nodes[..at])
    invariant every a: Int, b: Int {
      leads_to(neighbors, a, b)
        == (0 <= a < at and 0 <= b < nodes.size and @joins(nodes[a], nodes[b]))
    }

    renumbered = @neighbors[node].map(neighbor => positions[neighbor])
    prove every i, b in renumbered { b < nodes.size and nodes[b] == @neighbors[node][i] } by {
      prove @joins(node, @neighbors[node][i])
    }

    neighbors.push(renumbered)
  }

  proof is_within_one_pass(self, nodes)
  steps_in_pass = neighbors.sum(list => 1 + list.size)
  Graph { neighbors, is_protected: nodes.map(node => @is_protected[node]), steps_in_pass }
}

// Drops each edge whose ends have different labels.
pub fn Graph.keep_edges_within(edit self, labels: [Size]) {
  proved require labels.size == @size()
  claim @has_edges_within(old self, labels) and @one_pass() <= (old self).one_pass()

  @keep_edges_by(labels, (a, b) => a == b)
}

// Drops each edge that has a marked end.
pub fn Graph.drop_edges_at(edit self, marks: [Bool]) {
  proved require marks.size == @size()
  claim @has_edges_apart_from(old self, marks) and @one_pass() <= (old self).one_pass()

  @keep_edges_by(marks, (a, b) => not (a or b))
}

// Keeps each edge whose ends' labels pass a test. An edge is listed at both of its ends, so the
// test has to say the same in either order.
fn Graph.keep_edges_by<Label: Plain>(
  edit self,
  labels: [Label],
  keeps: pure fn(Label, Label) -> Bool,
) {
  proved require labels.size == @size(), every a: Label, b: Label { keeps(a, b) == keeps(b, a) }
  claim @size() == labels.size and @one_pass() <= (old self).one_pass()
  claim every a in 0..labels.size {
    every b in 0..labels.size {
      @joins(a, b) == ((old self).joins(a, b) and keeps(labels[a], labels[b]))
    }
  }

  for node, label in labels {
    invariant @neighbors.size == labels.size
    invariant @neighbors.sum(list => 1 + list.size) <= (old self).one_pass()
    invariant every list in @neighbors { are_below(list, labels.size) }
    invariant every a in node..labels.size { @neighbors[a] == (old @neighbors)[a] }
    invariant every a in 0..node {
      every b in 0..labels.size {
        leads_to(@neighbors, a, b) == ((old self).joins(a, b) and keeps(labels[a], labels[b]))
      }
    }

    @neighbors[node].retain(neighbor => keeps(label, labels[neighbor]))
  }

  @steps_in_pass = @neighbors.sum(list => 1 + list.size)
}

// Lists the starts and all that they lead to, nearest first, and marks those as found. It doesn't
// go through a node that was found before.
pub fn Graph.explore(self, starts: [Node], edit is_found: List<Bool>) -> List<Node> {
  proved require is_found.size == @size(), are_below(starts, @size())
  claim are_newly_found(result, old is_found, is_found)
  claim every start in starts { is_marked(is_found, start) }
  claim every node in result {
    every b: Int {
      if @joins(node, b) { is_marked(is_found, b) }
    }
  }

  var nodes = List<Node>(), done: Size = 0
  find_all(starts, edit nodes, edit is_found)
  while done < nodes.size {
    decreases is_found.count_of(false) + nodes.size - done

    find_all(@neighbors[nodes[done]], edit nodes, edit is_found)
    done += 1
  }

  nodes
}

fn find_all(candidates: [Node], edit nodes: List<Node>, edit is_found: List<Bool>) {
  proved require are_below(candidates, is_found.size)
  claim (old nodes).is_prefix_of(nodes)
  claim is_found.count_of(false) + nodes.size == (old is_found).count_of(false) + old nodes.size
  claim are_newly_found(nodes[old nodes.size..], old is_found, is_found)
  claim every node in candidates { is_marked(is_found, node) }

  for node in candidates {
    if is_found[node] { continue }
    is_found[node] = true
    nodes.push(node)
  }
}

// Claims about a graph are written in these terms. A *rival* is any split that it allows.

pub spec fn Graph.joins(self, a: Int, b: Int) -> Bool { leads_to(@neighbors, a, b) }

// The steps that it takes to look at every node and at each of its edges.
pub spec fn Graph.one_pass(self) -> Int { @neighbors.sum(list => 1 + list.size) }

pub spec fn Graph.steps_through(self, nodes: [Node]) -> Int { nodes.sum(node => @steps_at(node)) }

pub spec fn Graph.steps_at(self, node: Node) -> Int {
  if node < @size() { 1 + @neighbors[node].size } else { 0 }
}

// Every node has a place, and no edge has both of its ends on one side.
pub spec fn Graph.is_split_by(self, places: [Place]) -> Bool {
  places.size == @size() and every a in 0..@size() {
    every b in 0..@size() {
      if @joins(a, b) { can_be_neighbors(places[a], places[b]) }
    }
  }
}

// A split that sets no protected node aside.
pub spec fn Graph.allows(self, places: [Place]) -> Bool {
  @is_split_by(places) and every node in 0..@size() {
    if @is_protected[node] { places[node] != :aside }
  }
}

// The marked nodes can be split, with none of them set aside.
pub spec fn Graph.can_keep(self, marks: [Bool]) -> Bool {
  any places: List<Place> { @is_split_keeping(marks, places) }
}

pub spec fn Graph.is_split_keeping(self, marks: [Bool], places: [Place]) -> Bool {
  @is_split_by(places)
    and every node in 0..@size() { not (is_marked(marks, node) and places[node] == :aside) }
}

// Every split that's allowed sets at least this many nodes aside.
pub spec fn Graph.needs(self, count: Int) -> Bool {
  every rival: List<Place> {
    if @allows(rival) { rival.count_of(:aside) >= count }
  }
}

// The same, of the nodes that are marked.
pub spec fn Graph.needs_among(self, marks: [Bool], count: Int) -> Bool {
  every rival: List<Place> {
    if @allows(rival) { aside_among(rival, marks) >= count }
  }
}

pub spec fn Graph.has_odd_loop(self, nodes: [Node]) -> Bool {
  nodes.size % 2 == 1
    and nodes.all_distinct(node => node)
    and (every i in 1..nodes.size { @joins(nodes[i - 1], nodes[i]) })
    and @joins(nodes[nodes.size - 1], nodes[0])
}

// Different nodes, which have no edges to the rest of the graph.
pub spec fn Graph.has_part(self, nodes: [Node]) -> Bool {
  nodes.all_distinct(node => node) and every a in nodes {
    a < @size() and every b in 0..@size() {
      if @joins(a, b) { nodes.has(b) }
    }
  }
}

pub spec fn Graph.is_part_of(self, whole: Graph, nodes: [Node]) -> Bool {
  @size() == nodes.size and every a, node in nodes {
    node < whole.size()
      and @is_protected[a] == whole.is_protected[node]
      and every b in 0..nodes.size { @joins(a, b) == whole.joins(node, nodes[b]) }
  }
}

// It's the whole graph, less the edges whose ends have different labels.
pub spec fn Graph.has_edges_within(self, whole: Graph, labels: [Size]) -> Bool {
  @size() == whole.size() and @is_protected == whole.is_protected and every a: Int, b: Int {
    @joins(a, b) == (whole.joins(a, b) and labels.get(a) == labels.get(b))
  }
}

// It's the whole graph, less the edges that have a marked end.
pub spec fn Graph.has_edges_apart_from(self, whole: Graph, marks: [Bool]) -> Bool {
  @size() == whole.size() and @is_protected == whole.is_protected and every a: Int, b: Int {
    @joins(a, b) == (whole.joins(a, b) and not is_marked(marks, a) and not is_marked(marks, b))
  }
}

pub spec fn is_aside(places: [Place], node: Int) -> Bool {
  0 <= node < places.size and places[node] == :aside
}

pub spec fn aside_among(places: [Place], marks: [Bool]) -> Int {
  count_nodes(marks.size, node => is_marked(marks, node) and is_aside(places, node))
}

pub spec fn mirrored(places: [Place]) -> List<Place> { places.map(place => place.opposite()) }

pub spec fn are_below(nodes: [Node], size: Int) -> Bool {
  every node in nodes { node < size }
}

pub spec fn is_marked(marks: [Bool], node: Int) -> Bool { 0 <= node < marks.size and marks[node] }

// These different nodes are just the ones that are marked in `after` and weren't in `before`.
pub spec fn are_newly_found(nodes: [Node], before: [Bool], after: [Bool]) -> Bool {
  after.size == before.size
    and nodes.all_distinct(node => node)
    and (every node in nodes { is_marked(after, node) and not before[node] })
    and every node in 0..after.size { after[node] == (before[node] or nodes.has(node)) }
}

// Going around a loop of kept nodes changes sides at each edge, so the loop can't be odd.
pub proof fn odd_loop_is_broken(graph: Graph, nodes: [Node], places: [Place]) {
  require graph.has_odd_loop(nodes), graph.is_split_by(places)
  claim any node in nodes { is_aside(places, node) }

  if every node in nodes { not is_aside(places, node) } {
    prove every i in 0..nodes.size { (places[nodes[i]] == places[nodes[0]]) == (i % 2 == 0) }
  }
}

pub proof fn odd_loop_is_not_kept(graph: Graph, marks: [Bool], nodes: [Node]) {
  require graph.has_odd_loop(nodes), every node in nodes { is_marked(marks, node) }
  claim not graph.can_keep(marks)

  prove every places: List<Place> { not graph.is_split_keeping(marks, places) } by {
    if graph.is_split_by(places) { odd_loop_is_broken(graph, nodes, places) }
  }
}

pub proof fn is_within_one_pass(graph: Graph, nodes: [Node]) {
  require nodes.all_distinct(node => node)
  claim graph.steps_through(nodes) <= graph.one_pass()

  weights = graph.neighbors.map(list => 1 + list.size)
  sum_listed(weights, nodes)
}

pub proof fn needs_among_all(graph: Graph, marks: [Bool], count: Int) {
  require graph.needs_among(marks, count), marks.size == graph.size()
  claim graph.needs(count)

  prove every rival: List<Place> {
    if graph.allows(rival) { rival.count_of(:aside) >= count }
  } by {
    some_are_counted(rival, marks, marks.size)
  }
}

proof fn some_are_counted(places: [Place], marks: [Bool], size: Int) {
  require 0 <= size <= places.size
  claim count_nodes(size, node => is_marked(marks, node) and is_aside(places, node))
    <= places[..size].count_of(:aside)

  if size > 0 { some_are_counted(places, marks, size - 1) }
}

// Every node that isn't marked is aside, so those and the marked ones make up the count.
pub proof fn unmarked_are_counted(places: [Place], marks: [Bool], size: Int) {
  require 0 <= size <= places.size, marks.size == places.size
  require every node, place in places { place == :aside or marks[node] }
  claim places[..size].count_of(:aside)
    == count_nodes(size, node => is_marked(marks, node) and is_aside(places, node))
      + marks[..size].count_of(false)

  if size > 0 { unmarked_are_counted(places, marks, size - 1) }
}

pub proof fn one_more_is_counted(places: [Place], marks: [Bool], node: Int) {
  require 0 <= node < marks.size, not marks[node]
  claim aside_among(places, marks.with_item_at(node, true))
    >= aside_among(places, marks) + Int(is_aside(places, node))
}

spec fn leads_to(neighbors: [List<Node>], a: Int, b: Int) -> Bool {
  0 <= a < neighbors.size and any node in neighbors[a] { node == b }
}

spec fn is_undirected(neighbors: [List<Node>]) -> Bool {
  every a: Int, b: Int { leads_to(neighbors, a, b) == leads_to(neighbors, b, a) }
}
