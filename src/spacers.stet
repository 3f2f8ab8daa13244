// Turns together pairs into edges. Each pair gets a *spacer*, which is a protected node with an
// edge to both of the pair. That keeps them on one side, and setting either aside frees the other.
import ./adjacency { Graph, Node, Place }
import ./conflicts { Loop, Tie, has_pair, has_tie, is_path }
import ./demands as all_demands { Demands }

part lemmas/spacers

// The spacers are numbered after the other nodes, in the order of their pairs.
pub fn graph_of(demands: Demands) -> Graph {
  proved require demands.are_in_range(), demands.pins.is_empty()
  proved require demands.size <= 2 * Size.max_items()
  claim is_graph_of(result, demands) and result.one_pass() == demands.one_pass()

  var edges = demands.edges, protected = demands.protected
  for at, (a, b) in demands.together {
    invariant edges.size == demands.edges.size + 2 * at
    invariant every edge in edges {
      0 <= edge.0 < demands.size + at and 0 <= edge.1 < demands.size
    }

    invariant every from: Int, to: Int {
      edges.has((from, to))
        == (demands.edges.has((from, to))
          or (from < demands.size + at and is_spacer_of(demands, from, to)))
    }

    invariant every node in protected { 0 <= node < demands.size + at }
    invariant every node: Int {
      protected.has(node)
        == (demands.protected.has(node) or demands.size <= node < demands.size + at)
    }

    spacer = demands.size + at
    edges.push((spacer, a))
    edges.push((spacer, b))
    protected.push(spacer)
  }

  Graph(demands.size + demands.together.size, edges, protected)
}

// An odd loop of that graph, with a pair in place of each spacer and its two edges.
pub fn leave_out(demands: Demands, take spaced: List<Node>, graph: ProofOnly<Graph>) -> Loop<Int> {
  proved require is_graph_of(graph, demands), graph.has_odd_loop(spaced)
  claim result.is_real(demands.edges, demands.together)
  claim every node in result.nodes {
    node < demands.size and any other in old spaced { other == node }
  }

  if spaced[0] >= demands.size { spaced.rotate_left(1) }

  var nodes = List<Int>(), ties = List<Tie>(), at: Size = 0
  while at < spaced.size {
    invariant nodes.size == ties.size and ties.count_of(:edge) % 2 == at % 2
    invariant every node in nodes {
      node < demands.size and any i in 0..at { spaced[i] == node }
    }

    invariant if at == 0 {
      nodes.size == 0
    } else {
      nodes.size > 0
        and nodes[0] == spaced[0]
        and has_tie(
          demands.edges,
          demands.together,
          ties[nodes.size - 1],
          nodes[nodes.size - 1],
          around(spaced, at),
        )
    }

    invariant is_path(demands.edges, demands.together, nodes, ties)

    proof next_tie_is_real(graph, demands, spaced, at)
    is_pair = at + 1 < spaced.size and spaced[at + 1] >= demands.size
    nodes.push(spaced[at])
    ties.push(if is_pair { :together } else { :edge })
    at += if is_pair { 2 } else { 1 }
  }

  Loop { nodes, ties }
}

// The claims above are written in these terms.

pub spec fn is_graph_of(graph: Graph, demands: Demands) -> Bool {
  demands.are_in_range()
    and demands.pins.is_empty()
    and graph.size() == demands.size + demands.together.size
    and (every a: Int, b: Int {
      graph.joins(a, b)
        == (has_pair(demands.edges, a, b)
          or is_spacer_of(demands, a, b)
          or is_spacer_of(demands, b, a))
    })
    and every node in 0..graph.size() {
      graph.is_protected[node] == (node >= demands.size or demands.protected.has(node))
    }
}

spec fn is_spacer_of(demands: Demands, spacer: Int, node: Int) -> Bool {
  at = spacer - demands.size
  0 <= at < demands.together.size
    and (demands.together[at].0 == node or demands.together[at].1 == node)
}
