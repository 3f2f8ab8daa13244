import random
import ../tests/helpers/shapes

fn minimum_cut(graph: Graph, region: Region, edit flow: Flow) -> List<Node> {
  var finder = PathFinder(graph), budget = Budget(1_000_000)
  while finder.add_path(graph, region, edit flow, edit budget) {}
  finder.cut(graph, flow, proof_only(region))
}

test "a short path is rerouted to make room for a second" {
  // The shortest path is 0 1 2, which blocks both 0 3 4 5 and 6 7 8 2.
  graph = Graph(9, [(0, 1), (1, 2), (0, 3), (3, 4), (4, 5), (6, 7), (7, 8), (8, 2)])
  var flow = Flow { sources: [0, 6], sinks: [2, 5] }
  expect minimum_cut(graph, Region { opens_at: [0; 9], level: 0 }, edit flow) == [0, 6]
  expect flow.hops.map(hop => hop.to).sorted() == [0, 2, 3, 4, 5, 6, 7, 8]
}

test "paths can share a protected node" {
  star = [(0, 2), (1, 2), (2, 3), (2, 4)]
  is_protected = each(false, true)
  graph = if is_protected { Graph(5, star, [2]) } else { Graph(5, star) }
  var flow = Flow { sources: [0, 1], sinks: [3, 4] }
  cut = minimum_cut(graph, Region { opens_at: [0; 5], level: 0 }, edit flow)
  expect if is_protected { cut == [0, 1] } else { cut == [2] }
}

test "a search counts its ends, the hops so far, and each node and edge that it goes through" {
  graph = Graph(4, [(0, 1), (1, 2), (2, 3)], [0, 1, 2])
  region = Region { opens_at: [0; 4], level: 0 }
  var flow = Flow { sources: [0], sinks: [3] }, finder = PathFinder(graph), budget = Budget(100)

  // Two ends, and then nodes 0, 1 and 2, which have five neighbors in all.
  expect finder.add_path(graph, region, edit flow, edit budget) and budget.spent == 2 + 3 + 5

  // The same again, and the first path's four hops.
  expect not finder.add_path(graph, region, edit flow, edit budget) and budget.spent == 10 + 10 + 4
}

// Sets of nodes are bits here.
fn separates(edges: [(Int, Int)], flow: Flow, removed: Int) -> Bool {
  var reached = bits(flow.sources) & ~removed
  for _ in edges {
    for (a, b) in edges {
      ends = (1 << a) | (1 << b)
      if reached & ends != 0 { reached |= ends & ~removed }
    }
  }

  reached & bits(flow.sinks) == 0
}

fn bits(nodes: [Node]) -> Int {
  var set = 0
  for node in nodes { set |= 1 << node }
  set
}

test "a cut is the smallest of all, as more of the graph opens" (seed: u32) {
  var rng = random.new(seed)
  count = 8 + rng.below(14)
  edges = shapes.random_edges(edit rng, 10, count)
  graph = Graph(10, edges, [5, 9])
  var opens_at = List<Size>(), flow = Flow { sources: [0, 1, 2, 3], sinks: [3, 7, 8, 9] }
  for _ in 0..10 { opens_at.push(rng.below(3)) }
  for level in 0..3 {
    cut = minimum_cut(graph, Region { opens_at, level }, edit flow)
    closed = bits(List<Node>.filled_by(10, node => node).filter(node => opens_at[node] > level))
    expect cut.size == flow.path_count and not cut.has(5) and not cut.has(9)
    expect separates(edges, flow, closed | bits(cut))
    for other in 0..1 << 10 {
      is_better = u16(other).count_ones() < cut.size and other & bits([5, 9]) == 0
      expect not (is_better and separates(edges, flow, closed | other))
    }
  }
}
