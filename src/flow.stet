// Finds the fewest unprotected nodes that cut some sources off from some sinks, by finding the most
// paths between them that share no unprotected node. A source or a sink can be cut too.
import ./adjacency { Graph, Node }
import ./budget { Budget, OutOfBudget, Steps }

// The nodes that paths may use. Raising `level` opens more of them.
pub data Region { opens_at: [Size], level: Size }

pub fn Region.has(self, node: Node) -> Bool { @opens_at[node] <= @level }

// One hop of a path. A path's first link leads to its source, and comes from no node.
pub data Link { from: Node?, to: Node }

// The paths so far. They're kept as a list of links, and not in a table of every node, so that a
// flow is cheap to copy. Sources and sinks can be added at any time.
pub data Flow {
  sources: List<Node> = [],
  sinks: List<Node> = [],
  links: List<Link> = [],
  path_count: Size = 0,
}

// The scratch space for searching one graph, which makes a search cost only as much as it reaches.
pub type PathFinder { marks: List<Mark>, visits: List<Visit> = [], steps: Steps = 0 }

// What a search knows about a node. Every mark is blank between searches.
data Mark { is_reached: Bool = false, is_sink: Bool = false, links_in: List<Size> = [] }

// A node that a new path could go on from. The path gets there from an earlier visit's node, or
// starts there if there's no `previous`. It either adds a link to this node, or takes over a link
// that leaves this node, which frees that link's old path to go another way.
data Visit { node: Node, previous: Size?, taken_link: Size? }

pub fn PathFinder.new(graph: Graph) -> PathFinder {
  PathFinder { marks: List.filled(graph.size(), Mark {}) }
}

// Adds a path to the flow, rerouting others if it has to. Returns false if there's no room for one.
pub fn PathFinder.add_path(
  edit self,
  graph: Graph,
  region: Region,
  edit flow: Flow,
  edit budget: Budget,
) -> Bool fails OutOfBudget {
  @prepare(flow)
  end = @search(graph, region, flow)
  @erase_marks(flow)
  budget.spend(@steps)
  if end is some(last) { flow.follow(@visits, last) }
  end is not none
}

// A minimum cut, given the flow for which `add_path` has just returned false. It has the node of
// each path at which that search was stopped.
pub fn PathFinder.cut(self, graph: Graph, flow: Flow) -> List<Node> {
  var is_reached = List.filled(@marks.size, false)
  for visit in @visits { is_reached[visit.node] = true }

  var cut = List<Node>()
  for link in flow.links {
    if graph.is_protected[link.to] or is_reached[link.to] { continue }
    if link.from is some(from) and not is_reached[from] { continue }
    cut.push(link.to)
  }

  cut
}

fn PathFinder.prepare(edit self, flow: Flow) {
  @visits.clear()
  @steps = flow.sources.size + flow.sinks.size + flow.links.size
  for sink in flow.sinks { @marks[sink].is_sink = true }
  for at, link in flow.links { @marks[link.to].links_in.push(at) }
}

fn PathFinder.erase_marks(edit self, flow: Flow) {
  for sink in flow.sinks { @marks[sink].is_sink = false }
  for link in flow.links { @marks[link.to].links_in.clear() }
  for visit in @visits { @marks[visit.node].is_reached = false }
}

// Searches breadth first, and returns the position of the first visit to a sink.
fn PathFinder.search(edit self, graph: Graph, region: Region, flow: Flow) -> Size? {
  @enter_all(graph, region, flow, flow.sources, none)

  var at: Size = 0
  while at < @visits.size {
    node = @visits[at].node
    if @marks[node].is_sink { return at }
    @steps += 1 + graph.neighbors[node].size
    @enter_all(graph, region, flow, graph.neighbors[node], at)
    @take_links_into(flow, node, at)
    at += 1
  }

  none
}

fn PathFinder.enter_all(
  edit self,
  graph: Graph,
  region: Region,
  flow: Flow,
  nodes: [Node],
  previous: Size?,
) {
  for node in nodes {
    if not region.has(node) or @marks[node].is_reached { continue }
    if @marks[node].links_in.is_empty() or graph.is_protected[node] {
      @reach(Visit { node, previous, taken_link: none })
    } else {
      @take_links_into(flow, node, previous)
    }
  }
}

fn PathFinder.take_links_into(edit self, flow: Flow, node: Node, previous: Size?) {
  for i in 0..@marks[node].links_in.size {
    taken_link = @marks[node].links_in[i]
    if flow.links[taken_link].from is some(from) and not @marks[from].is_reached {
      @reach(Visit { node: from, previous, taken_link })
    }
  }
}

fn PathFinder.reach(edit self, visit: Visit) {
  @marks[visit.node].is_reached = true
  @visits.push(visit)
}

// Adds the path that ends at visit `last`.
fn Flow.follow(edit self, visits: [Visit], last: Size) {
  var at = last
  loop {
    visit = visits[at]
    from = visit.previous.map(previous => visits[previous].node)
    if visit.taken_link is some(link) {
      @links[link].from = from
    } else {
      @links.push(Link { from, to: visit.node })
    }

    at = visit.previous else break
  }

  // A link that was taken over by the node that it leads to has been canceled.
  @links.retain(link => link.from != link.to)
  @path_count += 1
}
