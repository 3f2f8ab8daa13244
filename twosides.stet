// Splits a graph's nodes into two sides so that every edge crosses, or shows an odd loop that makes
// that impossible.
//
// Nodes are numbered from 0, and an edge is a pair of nodes that have to be separated.

pub module

import ./src/adjacency { Graph }
import ./src/coloring

pub type Node = adjacency.Node
pub type Side = left | right

// The side of each node, or a loop that shows why there are no sides. In a loop, each node has an
// edge to the next, and the last has one to the first.
pub type Split = sides(List<Side>) | odd_loop(List<Node>)

// A number that was given as a node, and isn't in `0..node_count`.
pub data UnknownNode { node: Int }

UnknownNode is Shown {
  fn text(self) -> Text { "the graph has no node {@node}" }
}

// Takes time in proportion to the number of nodes and edges.
export fn split(node_count: Size, edges: [(Int, Int)]) -> Split fails UnknownNode {
  claim succeeds == are_within(node_count, edges)
  claim if succeeds and result is :sides(sides) { is_split(node_count, edges, sides) }
  claim if succeeds and result is :odd_loop(nodes) { is_odd_loop(edges, nodes) }

  match coloring.color(checked_graph(node_count, edges), List.filled(node_count, true)) {
    :places(places) =>
      :sides(places.map(place => if place == :left { Side.left } else { Side.right }))
    :odd_loop(nodes) => :odd_loop(nodes)
  }
}

fn checked_graph(node_count: Size, edges: [(Int, Int)]) -> Graph fails UnknownNode {
  for (a, b) in edges {
    check_node(node_count, a)
    check_node(node_count, b)
  }

  Graph(node_count, edges)
}

fn check_node(node_count: Size, node: Int) fails UnknownNode {
  if not 0 <= node < node_count { fail UnknownNode { node } }
}

// The claims above are written in these terms.

pub spec fn are_within(node_count: Int, edges: [(Int, Int)]) -> Bool {
  every edge in edges { 0 <= edge.0 < node_count and 0 <= edge.1 < node_count }
}

// Every node has a side, and every edge joins opposite sides.
pub spec fn is_split(node_count: Int, edges: [(Int, Int)], sides: [Side]) -> Bool {
  sides.size == node_count and every edge in edges { sides.get(edge.0) != sides.get(edge.1) }
}

// An odd number of different nodes, each with an edge to the next, and the last to the first.
pub spec fn is_odd_loop(edges: [(Int, Int)], nodes: [Node]) -> Bool {
  nodes.size % 2 == 1
    and nodes.all_distinct(node => node)
    and (every i in 1..nodes.size { has_edge(edges, nodes[i - 1], nodes[i]) })
    and has_edge(edges, nodes[nodes.size - 1], nodes[0])
}

pub spec fn has_edge(edges: [(Int, Int)], a: Node, b: Node) -> Bool {
  edges.has((a, b)) or edges.has((b, a))
}
