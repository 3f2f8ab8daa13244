// Finds the fewest unprotected nodes that cut some sources off from some sinks, by finding the most
// paths between them that share no unprotected node. The sources and sinks are *terminals*, and can
// be cut too.
import ./adjacency { Graph, Node, are_below, is_marked, is_within_one_pass }
import ./budget { Budget, OutOfBudget, Steps }
import ./counting { count_listed, count_nodes }

part lemmas/flow

// The nodes that paths may use. Raising `level` opens more of them.
pub data Region { opens_at: [Size], level: Size }

pub fn Region.has(self, node: Node) -> Bool { @opens_at[node] <= @level }

// A path is made of hops from one node to the next. Its first hop leads to its source, and comes
// from no node.
pub data Hop { from: Node?, to: Node }

// The paths so far. They're kept as a list of hops, and not in a table of every node, so that a
// flow is cheap to copy. Sources and sinks can be added at any time.
pub data Flow {
  sources: List<Node> = [],
  sinks: List<Node> = [],
  hops: List<Hop> = [],
  path_count: Size = 0,
}

pub fn Flow.size(self) -> Steps { @sources.size + @sinks.size + @hops.size }

// The scratch space for searching one graph, which makes a search cost only as much as it reaches.
pub type PathFinder { search: PathSearch }
  claim are_blank(@search.marks)

data PathSearch { marks: List<Mark>, visits: List<Visit> = [], steps: Steps = 0 }

// What a search knows about a node. Every mark is blank between searches.
data Mark { is_reached: Bool = false, is_sink: Bool = false, hops_in: List<Size> = [] }

// A node that a new path could go on from. The path gets there from an earlier visit's node, or
// starts there if there's no `previous`. It either adds a hop to this node, or takes over a hop
// that leaves this node, which frees that hop's old path to go another way.
data Visit { node: Node, previous: Size?, taken_hop: Size? }

pub fn PathFinder.new(graph: Graph) -> PathFinder {
  claim result.fits(graph)

  PathFinder { search: PathSearch { marks: List.filled(graph.size(), Mark {}) } }
}

// Adds a path to the flow, rerouting others if it has to. Returns false if there's no room for one.
pub fn PathFinder.add_path(
  edit self,
  graph: Graph,
  region: Region,
  edit flow: Flow,
  edit budget: Budget,
) -> Bool fails OutOfBudget {
  proved require @fits(graph), flow.is_sound(graph, region)
  claim @fits(graph)
  claim budget.follows(old budget, graph.one_pass()) and if fails { budget.is_exceeded() }
  claim flow.is_sound(graph, region)
    and flow.sources == old flow.sources
    and flow.sinks == old flow.sinks
  claim if succeeds { flow.path_count == old flow.path_count + Int(result) }
  claim if succeeds {
    paid_ahead = flow.sources.size + flow.sinks.size + old flow.hops.size
    budget.spent == old budget.spent + paid_ahead + @search.steps
  }

  claim if succeeds and not result { @is_stuck(graph, region, flow) }

  // Paths can share protected nodes, so there may be far more hops than the graph has edges.
  budget.spend(flow.size())
  @search.prepare(flow)
  end = @search.run(graph, region, flow)
  proof is_within_one_pass(graph, nodes_of(@search.visits[..end else @search.visits.size]))
  @search.erase_marks(flow)
  budget.record(@search.steps)
  if end is some(last) {
    flow.follow(@search.visits, last, proof_only(graph), proof_only(region))
  }

  end is not none
}

// A minimum cut, given the flow for which `add_path` has just returned false. It has the node of
// each path at which that search was stopped.
pub fn PathFinder.cut(self, graph: Graph, flow: Flow, region: ProofOnly<Region>) -> List<Node> {
  proved require flow.is_sound(graph, region), @is_stuck(graph, region, flow)
  claim every node in result {
    node < graph.size() and not is_marked(graph.is_protected, node)
  }

  claim result.size <= flow.path_count and @is_walled_in(graph, region, flow, result)

  var is_reached = List.filled(graph.size(), false)
  for visit in @search.visits { is_reached[visit.node] = true }

  spec zones = is_reached.map(reached => if reached { Zone.near } else { Zone.far })
  prove every node: Node {
    (zones.get(node) == :near) == is_visited(@search.visits, node)
  }

  // Each path leaves the reached nodes just once, and only a hop that leaves them is cut.
  prove total_rise(flow.hops, zones) == flow.path_count

  var cut = List<Node>()
  for at, hop in flow.hops {
    invariant cut.size <= total_rise(flow.hops[..at], zones)
    invariant every i in 0..at {
      to = flow.hops[i].to
      if not is_marked(graph.is_protected, to) and is_drained(flow, @search.visits, to) {
        is_visited(@search.visits, to) or cut.has(to)
      }
    }

    if graph.is_protected[hop.to] or is_reached[hop.to] { continue }
    if hop.from is some(from) and not is_reached[from] { continue }
    cut.push(hop.to)
  }

  cut
}

fn PathSearch.prepare(edit self, flow: Flow) {
  proved require are_blank(@marks), flow.is_below(@marks.size)
  claim are_true_of(@marks, flow) and are_marked(flow, @marks) and @visits.is_empty()
  claim @steps == 0 and every mark in @marks { not mark.is_reached }

  @visits.clear()
  @steps = 0
  for sink in flow.sinks { @marks[sink].is_sink = true }

  for at, hop in flow.hops { @marks[hop.to].hops_in.push(at) }
}

fn PathSearch.erase_marks(edit self, flow: Flow) {
  proved require are_true_of(@marks, flow), @marks_only_visits(), flow.is_below(@marks.size)
  proved require every visit in @visits { visit.node < @marks.size }
  claim are_blank(@marks) and @visits == old @visits and @steps == old @steps

  for visit in @visits { @marks[visit.node].is_reached = false }

  for at, sink in flow.sinks {
    invariant are_true_of(@marks, flow) and every mark in @marks { not mark.is_reached }
    invariant every node, mark in @marks { not (mark.is_sink and flow.sinks[..at].has(node)) }

    @marks[sink].is_sink = false
  }

  for hop in flow.hops { @marks[hop.to].hops_in.clear() }
}

// Searches breadth first, and returns the position of the first visit to a sink.
fn PathSearch.run(edit self, graph: Graph, region: Region, flow: Flow) -> Size? {
  proved require @is_sound(graph, region, flow), @steps == 0
  claim @is_sound(graph, region, flow)
  claim if result is some(last) { last < @visits.size and flow.sinks.has(@visits[last].node) }
  claim if result is none { is_explored(graph, region, flow, @visits, @visits.size) }

  // Every node that the search goes on from is counted, along with its edges.
  claim @steps == old @steps + graph.steps_through(nodes_of(@visits[..result else @visits.size]))

  @enter_all(graph, region, flow, flow.sources, none)

  var at: Size = 0
  while at < @visits.size {
    invariant @is_sound(graph, region, flow) and is_explored(graph, region, flow, @visits, at)
    invariant @steps == old @steps + graph.steps_through(nodes_of(@visits[..at]))
    decreases @marks.size - at

    proof pigeonhole_in_range(@visits, visit => visit.node, 0, @marks.size)
    node = @visits[at].node
    if @marks[node].is_sink { return at }
    proof is_within_one_pass(graph, nodes_of(@visits[..at]))
    @steps += 1 + graph.neighbors[node].size
    spec before = @visits
    @enter_all(graph, region, flow, graph.neighbors[node], at)
    spec between = @visits
    @take_hops_into(flow, node, at, proof_only(graph), proof_only(region))
    proof visits_grow(graph, region, flow, before, @visits)
    proof visits_grow(graph, region, flow, between, @visits)
    prove nodes_of(@visits[..at + 1]) == nodes_of(before[..at]) + [node]
    at += 1
  }

  none
}

fn PathSearch.enter_all(
  edit self,
  graph: Graph,
  region: Region,
  flow: Flow,
  nodes: [Node],
  previous: Size?,
) {
  proved require @is_sound(graph, region, flow)
  proved require every node in nodes { @can_enter(graph, flow, previous, node) }
  claim @is_sound(graph, region, flow) and (old @visits).is_prefix_of(@visits)
  claim every node in nodes { is_entered(graph, region, flow, @visits, node) }

  for node in nodes {
    if not region.has(node) or @marks[node].is_reached { continue }
    if @marks[node].hops_in.is_empty() or graph.is_protected[node] {
      @reach(Visit { node, previous, taken_hop: none })
    } else {
      prove flow.hops[@marks[node].hops_in[0]].to == node
      @take_hops_into(flow, node, previous, proof_only(graph), proof_only(region))
    }
  }
}

fn PathSearch.take_hops_into(
  edit self,
  flow: Flow,
  node: Node,
  previous: Size?,
  graph: ProofOnly<Graph>,
  region: ProofOnly<Region>,
) {
  proved require @is_sound(graph, region, flow), @can_enter(graph, flow, previous, node)
  claim @is_sound(graph, region, flow) and (old @visits).is_prefix_of(@visits)
  claim is_drained(flow, @visits, node)

  for i in 0..@marks[node].hops_in.size {
    invariant @is_sound(graph, region, flow) and (old @visits).is_prefix_of(@visits)
    invariant every j in 0..i {
      if flow.hops[@marks[node].hops_in[j]].from is some(from) { is_visited(@visits, from) }
    }

    taken_hop = @marks[node].hops_in[i]
    if flow.hops[taken_hop].from is some(from) and not @marks[from].is_reached {
      @reach(Visit { node: from, previous, taken_hop })
    }
  }
}

fn PathSearch.reach(edit self, visit: Visit) {
  @marks[visit.node].is_reached = true
  @visits.push(visit)
}

// Adds the path that ends at visit `last`.
fn Flow.follow(
  edit self,
  visits: [Visit],
  last: Size,
  graph: ProofOnly<Graph>,
  region: ProofOnly<Region>,
) {
  proved require @is_sound(graph, region), is_tree(graph, region, self, visits, last + 1)
  proved require last < visits.size and @sinks.has(visits[last].node)
  claim @is_sound(graph, region) and @path_count == old @path_count + 1

  var at = last
  loop {
    invariant are_sound(graph, region, @sources, @hops)
      and is_tree(graph, region, self, visits, at + 1)
    invariant every zones: List<Zone> {
      total_rise(@hops, zones) - total_rise(old @hops, zones)
        == height(zones, visits[last].node) - height(zones, visits[at].node)
    }

    visit = visits[at]
    from = visit.previous.map(previous => visits[previous].node)
    if visit.taken_hop is some(hop) {
      @hops[hop].from = from
    } else {
      @hops.push(Hop { from, to: visit.node })
    }

    at = visit.previous else break
  }

  spec before = @hops

  // A hop that was taken over by the node that it leads to has been canceled.
  @hops.retain(hop => hop.from != hop.to)
  prove every zones: List<Zone> { total_rise(@hops, zones) == total_rise(before, zones) }

  // Each path has a hop, so the count can't overflow.
  prove total_rise(@hops, []) <= @hops.size
  @path_count += 1
}

// The claims above are written in these terms.

// Where a cut leaves a node: with the sources, in the cut itself, or with the sinks.
pub type Zone = near | cut | far

pub spec fn Region.is_open(self, node: Int) -> Bool {
  0 <= node < @opens_at.size and @opens_at[node] <= @level
}

// The hops really make `path_count` paths through the region. See `cuts_every_path`.
pub spec fn Flow.is_sound(self, graph: Graph, region: Region) -> Bool {
  @fits(graph, region) and are_sound(graph, region, @sources, @hops) and every zones: List<Zone> {
    if every sink in @sinks { zones.get(sink) != :near } { total_rise(@hops, zones) == @path_count }
  }
}

pub spec fn Flow.fits(self, graph: Graph, region: Region) -> Bool {
  region.opens_at.size == graph.size() and @is_below(graph.size())
}

pub spec fn Flow.is_below(self, size: Int) -> Bool {
  are_below(@sources, size) and are_below(@sinks, size) and every hop in @hops {
    hop.to < size and if hop.from is some(from) { from < size }
  }
}

pub spec fn PathFinder.fits(self, graph: Graph) -> Bool { @search.marks.size == graph.size() }

// It has the same paths, and perhaps more sources and sinks.
pub spec fn Flow.extends(self, earlier: Flow) -> Bool {
  @hops == earlier.hops
    and @path_count == earlier.path_count
    and (every source in earlier.sources { @sources.has(source) })
    and every sink in earlier.sinks { @sinks.has(sink) }
}

pub spec fn Flow.is_separated_by(self, zones: [Zone]) -> Bool {
  (every source in @sources { source < zones.size and zones[source] != :far })
    and every sink in @sinks { zones.get(sink) != :near }
}

// The last search found no room for another path.
pub spec fn PathFinder.is_stuck(self, graph: Graph, region: Region, flow: Flow) -> Bool {
  is_explored(graph, region, flow, @search.visits, @search.visits.size)
    and every visit in @search.visits { visit.node < graph.size() }
}

pub spec fn PathFinder.has_reached(self, node: Int) -> Bool { is_visited(@search.visits, node) }

// The nodes that the last search reached include no sink, and the region has no way out of them, or
// from a source, except through the cut.
pub spec fn PathFinder.is_walled_in(
  self,
  graph: Graph,
  region: Region,
  flow: Flow,
  cut: [Node],
) -> Bool {
  (every sink in flow.sinks { not @has_reached(sink) })
    and (every source in flow.sources {
      if region.is_open(source) { @has_reached(source) or cut.has(source) }
    })
    and every a: Node, b: Node {
      if @has_reached(a) and graph.joins(a, b) and region.is_open(b) {
        @has_reached(b) or cut.has(b)
      }
    }
}

// No protected node is cut, and no edge gets past the cut.
pub spec fn is_cut(graph: Graph, zones: [Zone]) -> Bool {
  zones.size == graph.size() and every a, zone in zones {
    not (zone == :cut and graph.is_protected[a]) and every b in 0..zones.size {
      not (graph.joins(a, b) and zone == :near and zones[b] == :far)
    }
  }
}

pub spec fn cut_size(graph: Graph, region: Region, zones: [Zone]) -> Int {
  count_nodes(graph.size(), node => region.is_open(node) and zones.get(node) == :cut)
}
