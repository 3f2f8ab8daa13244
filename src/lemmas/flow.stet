// Why no cut is smaller than the number of paths. Give the near nodes a height of 0, and the others
// a height of 1. Each path then rises by 1 in all, and only a hop into a cut node can rise.
part of flow

pub proof fn cuts_every_path(graph: Graph, region: Region, flow: Flow, zones: List<Zone>) {
  require flow.is_sound(graph, region), is_cut(graph, zones), flow.is_separated_by(zones)
  claim flow.path_count <= cut_size(graph, region, zones)
  claim if flow.path_count > 0 {
    any hop in flow.hops { zones.get(hop.to) == :cut }
  }

  ends = flow.hops.map(hop => hop.to)
  prove every hop in flow.hops {
    hop.rise(zones) <= Int(region.is_open(hop.to) and zones.get(hop.to) == :cut)
  }

  count_listed(graph.size(), ends, node => region.is_open(node) and zones.get(node) == :cut)
}

spec fn height(zones: [Zone], node: Node?) -> Int {
  if node is some(number) and zones.get(number) != :near { 1 } else { 0 }
}

spec fn Hop.rise(self, zones: [Zone]) -> Int { height(zones, @to) - height(zones, @from) }
spec fn total_rise(hops: [Hop], zones: [Zone]) -> Int { hops.sum(hop => hop.rise(zones)) }

spec fn can_hop(graph: Graph, sources: [Node], from: Node?, to: Node) -> Bool {
  if from is some(node) { node == to or graph.joins(node, to) } else { sources.has(to) }
}

// The hops follow edges, stay in the region, and enter no unprotected node twice.
spec fn are_sound(graph: Graph, region: Region, sources: [Node], hops: [Hop]) -> Bool {
  every i, hop in hops {
    region.is_open(hop.to)
      and can_hop(graph, sources, hop.from, hop.to)
      and (is_marked(graph.is_protected, hop.to) or every j in 0..i { hops[j].to != hop.to })
  }
}

// The marks tell of no sink or hop that the flow lacks.
spec fn are_true_of(marks: [Mark], flow: Flow) -> Bool {
  every node, mark in marks {
    (not mark.is_sink or flow.sinks.has(node))
      and every at in mark.hops_in { at < flow.hops.size and flow.hops[at].to == node }
  }
}

// The marks tell of every sink and hop.
spec fn are_marked(flow: Flow, marks: [Mark]) -> Bool {
  (every sink in flow.sinks { sink < marks.size and marks[sink].is_sink })
    and every at, hop in flow.hops { hop.to < marks.size and marks[hop.to].hops_in.has(at) }
}

spec fn are_blank(marks: [Mark]) -> Bool {
  every mark in marks {
    not mark.is_reached and not mark.is_sink and mark.hops_in.is_empty()
  }
}

spec fn nodes_of(visits: [Visit]) -> [Node] { visits.map(visit => visit.node) }

spec fn origin(visits: [Visit], previous: Size?) -> Node? {
  if previous is some(at) and at < visits.size { visits[at].node } else { none }
}

// The visit's change to the hops would keep them sound.
spec fn Visit.fits(self, graph: Graph, region: Region, flow: Flow, from: Node?) -> Bool {
  if @taken_hop is some(at) {
    at < flow.hops.size
      and flow.hops[at].from == @node
      and can_hop(graph, flow.sources, from, flow.hops[at].to)
  } else {
    region.is_open(@node)
      and can_hop(graph, flow.sources, from, @node)
      and (is_marked(graph.is_protected, @node) or every hop in flow.hops { hop.to != @node })
  }
}

// The first `count` visits are to different nodes, and each fits and follows an earlier one.
spec fn is_tree(graph: Graph, region: Region, flow: Flow, visits: [Visit], count: Int) -> Bool {
  count <= visits.size and every i in 0..count {
    visit = visits[i]
    visit.fits(graph, region, flow, origin(visits, visit.previous))
      and (if visit.previous is some(previous) { previous < i })
      and every j in 0..i { visits[j].node != visit.node }
  }
}

spec fn PathSearch.is_sound(self, graph: Graph, region: Region, flow: Flow) -> Bool {
  @marks.size == graph.size()
    and flow.fits(graph, region)
    and are_true_of(@marks, flow)
    and are_marked(flow, @marks)
    and @marks_only_visits()
    and is_tree(graph, region, flow, @visits, @visits.size)
    and every visit in @visits { visit.node < @marks.size and @marks[visit.node].is_reached }
}

spec fn PathSearch.can_enter(self, graph: Graph, flow: Flow, previous: Size?, node: Node) -> Bool {
  (if previous is some(at) { at < @visits.size })
    and can_hop(graph, flow.sources, origin(@visits, previous), node)
}

spec fn PathSearch.marks_only_visits(self) -> Bool {
  every node, mark in @marks {
    if mark.is_reached { is_visited(@visits, node) }
  }
}

// Why a search that's stuck has found a cut of just that size. No path comes back into the nodes
// that it visited, so each leaves them once, and it's cut there.

proof fn visits_grow(graph: Graph, region: Region, flow: Flow, before: [Visit], after: [Visit]) {
  require before.is_prefix_of(after)
  claim every node: Node {
    if is_drained(flow, before, node) { is_drained(flow, after, node) }
  }

  claim every node: Node {
    if is_entered(graph, region, flow, before, node) {
      is_entered(graph, region, flow, after, node)
    }
  }
}

spec fn is_visited(visits: [Visit], node: Int) -> Bool {
  any visit in visits { visit.node == node }
}

// The search has gone back along every hop into the node.
spec fn is_drained(flow: Flow, visits: [Visit], node: Int) -> Bool {
  every hop in flow.hops {
    if hop.to == node and hop.from is some(from) { is_visited(visits, from) }
  }
}

// The search has done all that it can on coming to this node.
spec fn is_entered(graph: Graph, region: Region, flow: Flow, visits: [Visit], node: Int) -> Bool {
  is_full = not is_marked(graph.is_protected, node) and any hop in flow.hops { hop.to == node }
  not region.is_open(node)
    or is_visited(visits, node)
    or (is_full and is_drained(flow, visits, node))
}

// The search has gone on from the sources and from its first `count` visits, and met no sink.
spec fn is_explored(graph: Graph, region: Region, flow: Flow, visits: [Visit], count: Int) -> Bool {
  count <= visits.size
    and (every source in flow.sources { is_entered(graph, region, flow, visits, source) })
    and every i in 0..count {
      node = visits[i].node
      not flow.sinks.has(node) and is_drained(flow, visits, node) and every other: Node {
        if graph.joins(node, other) { is_entered(graph, region, flow, visits, other) }
      }
    }
}
