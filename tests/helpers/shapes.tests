// Graphs for the tests to try.
import random

pub type Edges = List<(Int, Int)>

pub fn path(size: Size) -> Edges { List.filled_by(size - 1, node => (Int(node), node + 1)) }

pub fn ring(size: Size) -> Edges { List.filled_by(size, node => (Int(node), (node + 1) % size)) }

pub fn clique(size: Size) -> Edges {
  var edges: Edges = []
  for b in 0..size {
    for a in 0..b { edges.push((a, b)) }
  }

  edges
}

// Every graph on these nodes that has no repeated edge, and no edge from a node to itself.
pub fn all_graphs(size: Size) -> List<Edges> {
  var graphs: List<Edges> = [[]]
  for edge in clique(size) { graphs.append(graphs.map(edges => edges + [edge])) }
  graphs
}

// An edge may be repeated, and a few join a node to itself.
pub fn random_edges(edit rng: random.Rng, size: Size, count: Size) -> Edges {
  var edges: Edges = []
  while edges.size < count {
    (a, b) = (rng.below(size), rng.below(size))
    if a != b or rng.chance(0.1) { edges.push((a, b)) }
  }

  edges
}

pub fn random_nodes(edit rng: random.Rng, size: Size, count: Size) -> List<Int> {
  var nodes = List<Int>()
  for _ in 0..count { nodes.push(rng.below(size)) }
  nodes
}

pub fn shifted(edges: [(Int, Int)], offset: Int) -> Edges {
  edges.map(((a, b)) => (a + offset, b + offset))
}

// A path of the nodes below `length`, with `width` more nodes at each end, and `width + 1` that
// join all of those. If the length is even and the path is protected, `width` odd loops share all
// of it, and the last round needs them all in one flow.
pub fn corridor(length: Size, width: Size) -> Edges {
  var edges = path(length)
  for door in length..length + width {
    edges.extend([(0, door), (length - 1, door + width)])
    for hub in length + 2 * width..=length + 3 * width {
      edges.extend([(hub, door), (hub, door + width)])
    }
  }

  edges
}

// Triangles whose first corners, the nodes below `count`, also make a clique. It has `3 * count`
// nodes, and most of its edges join two nodes that are set aside.
pub fn clique_of_triangles(count: Size) -> Edges {
  var edges = clique(count)
  for corner in 0..count {
    (a, b) = (count + corner, 2 * count + corner)
    edges.extend([(corner, a), (a, b), (b, corner)])
  }

  edges
}

// Triangles that all share node 0. It has `2 * count + 1` nodes.
pub fn windmill(count: Size) -> Edges {
  var edges: Edges = []
  for a in 1..2 * count by 2 { edges.extend([(0, a), (a, a + 1), (a + 1, 0)]) }
  edges
}

// A chain of `count` triangles, and then two loops of an odd `length` that share a node. At their
// far ends are two hubs, which are joined and have `leaves` more neighbors each. Given four leaves
// or more, the first plan sets both hubs aside, and the last round has to place every suspect to
// find a better one. The best sets `count + 1` nodes aside.
//
// Even loops close the chain and tie each hub's leaves together, so that it's all one cluster.
pub fn chain_with_hubs(count: Size, length: Size, leaves: Size) -> (Size, Edges) {
  var edges: Edges = []
  for first in 0..3 * count by 3 { edges.append(shifted(ring(3) + [(0, 3)], first)) }

  shared = 3 * count
  var size = shared + count, hubs = List<Int>()

  // The way back is as long as the chain, so that the hubs are still the last to be added.
  for node in shared..size { edges.push((node, (node + 1) % size)) }
  for _ in 0..2 {
    (first, hub) = (size, size + length / 2)
    size += length - 1
    edges.extend([(shared, first), (size - 1, shared)])
    for node in first + 1..size { edges.push((node - 1, node)) }
    for leaf in size..size + leaves { edges.extend([(hub, leaf), (leaf, size + leaves)]) }
    size += leaves + 1
    hubs.push(hub)
  }

  (size, edges + [(hubs[0], hubs[1])])
}

// Cliques of four nodes, with no edge between them.
pub fn separate_cliques(count: Size) -> Edges {
  var edges: Edges = []
  for at in 0..count { edges.append(shifted(clique(4), 4 * at)) }
  edges
}

// The same, with a link from the last node of each to the first of the next.
pub fn chain_of_cliques(count: Size) -> Edges { separate_cliques(count) + links_of_cliques(count) }

pub fn links_of_cliques(count: Size) -> Edges {
  var edges: Edges = []
  for at in 1..count { edges.push((4 * at - 1, 4 * at)) }
  edges
}

// The cliques, with a link from the first node of each to one more node, which is the last.
pub fn star_of_cliques(count: Size) -> Edges {
  var edges = separate_cliques(count)
  for at in 0..count { edges.push((4 * count, 4 * at)) }
  edges
}

// The chain of nine cliques, closed into one cluster. It has 36 nodes, of which 18 have to go, and
// the default budget can't show that.
pub fn tangle() -> Edges { chain_of_cliques(9) + [(35, 0)] }

// A square of nodes, numbered row by row.
pub fn grid(width: Size) -> Edges {
  var edges: Edges = []
  for node in 0..width * width {
    if node % width < width - 1 { edges.push((node, node + 1)) }
    if node < width * (width - 1) { edges.push((node, node + width)) }
  }

  edges
}
