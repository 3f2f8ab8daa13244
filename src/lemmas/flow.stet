// Why no cut is smaller than the number of paths. Give the near nodes a height of 0, and the others
// a height of 1. Each path then rises by 1 in all, and only a link into a cut node can rise.
part of flow

pub proof fn cuts_every_path(graph: Graph, region: Region, flow: Flow, zones: List<Zone>) {
  require flow.is_sound(graph, region), is_cut(graph, zones), flow.is_separated_by(zones)
  claim flow.path_count <= cut_size(graph, region, zones)
  claim if flow.path_count > 0 {
    any link in flow.links { zones.get(link.to) == :cut }
  }

  ends = flow.links.map(link => link.to)
  prove every link in flow.links {
    link.rise(zones) <= Int(region.is_open(link.to) and zones.get(link.to) == :cut)
  }

  count_listed(graph.size(), ends, node => region.is_open(node) and zones.get(node) == :cut)
}

spec fn height(zones: [Zone], node: Node?) -> Int {
  if node is some(number) and zones.get(number) != :near { 1 } else { 0 }
}

spec fn Link.rise(self, zones: [Zone]) -> Int { height(zones, @to) - height(zones, @from) }
spec fn total_rise(links: [Link], zones: [Zone]) -> Int { links.sum(link => link.rise(zones)) }

spec fn can_link(graph: Graph, sources: [Node], from: Node?, to: Node) -> Bool {
  if from is some(node) { node == to or graph.joins(node, to) } else { sources.has(to) }
}

// The links follow edges, stay in the region, and enter no unprotected node twice.
spec fn are_sound(graph: Graph, region: Region, sources: [Node], links: [Link]) -> Bool {
  every i, link in links {
    region.is_open(link.to)
      and can_link(graph, sources, link.from, link.to)
      and (is_marked(graph.is_protected, link.to) or every j in 0..i { links[j].to != link.to })
  }
}

// The marks tell of no sink or link that the flow lacks.
spec fn are_true_of(marks: [Mark], flow: Flow) -> Bool {
  every node, mark in marks {
    (not mark.is_sink or flow.sinks.has(node))
      and every at in mark.links_in { at < flow.links.size and flow.links[at].to == node }
  }
}

spec fn are_marked(links: [Link], marks: [Mark]) -> Bool {
  every link in links {
    link.to < marks.size and not marks[link.to].links_in.is_empty()
  }
}

spec fn origin(visits: [Visit], previous: Size?) -> Node? {
  if previous is some(at) and at < visits.size { visits[at].node } else { none }
}

// The visit's change to the links would keep them sound.
spec fn Visit.fits(self, graph: Graph, region: Region, flow: Flow, from: Node?) -> Bool {
  if @taken_link is some(at) {
    at < flow.links.size
      and flow.links[at].from == @node
      and can_link(graph, flow.sources, from, flow.links[at].to)
  } else {
    region.is_open(@node)
      and can_link(graph, flow.sources, from, @node)
      and (is_marked(graph.is_protected, @node) or every link in flow.links { link.to != @node })
  }
}

// The first `count` visits are to different nodes, and each fits and follows an earlier one.
spec fn is_tree(graph: Graph, region: Region, flow: Flow, visits: [Visit], count: Int) -> Bool {
  count <= visits.size and every i in 0..count {
    visit = visits[i]
    visit.fits(graph, region, flow, origin(visits, visit.previous))
      and (if visit.previous is some(previous) { previous < i })
      and every j in 0..i { visits[j].node != visit.node }
  }
}

spec fn Search.is_sound(self, graph: Graph, region: Region, flow: Flow) -> Bool {
  are_true_of(@marks, flow)
    and are_marked(flow.links, @marks)
    and is_tree(graph, region, flow, @visits, @visits.size)
    and every visit in @visits { visit.node < @marks.size and @marks[visit.node].is_reached }
}

spec fn Search.can_enter(self, graph: Graph, flow: Flow, previous: Size?, node: Node) -> Bool {
  (if previous is some(at) { at < @visits.size })
    and can_link(graph, flow.sources, origin(@visits, previous), node)
}
