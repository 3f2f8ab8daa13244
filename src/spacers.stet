// Turns together pairs into edges. Each pair gets a *spacer*, which is a protected node with an
// edge to both of the pair. That keeps them on one side, and setting either aside frees the other.
import ./adjacency { Graph, Node }
import ./conflicts { Loop, Tie }
import ./demands as all_demands { Demands }

// The spacers are numbered after the other nodes, in the order of their pairs.
pub fn graph_of(demands: Demands) -> Graph {
  var edges = demands.edges, protected = demands.protected
  for at, (a, b) in demands.together {
    spacer = demands.size + at
    edges.push((spacer, a))
    edges.push((spacer, b))
    protected.push(spacer)
  }

  Graph(demands.size + demands.together.size, edges, protected)
}

// An odd loop of that graph, with a pair in place of each spacer and its two edges.
pub fn leave_out(demands: Demands, take spaced: List<Node>) -> Loop<Int> {
  if spaced[0] >= demands.size { spaced.rotate_left(1) }

  var nodes = List<Int>(), ties = List<Tie>(), at: Size = 0
  while at < spaced.size {
    is_pair = at + 1 < spaced.size and spaced[at + 1] >= demands.size
    nodes.push(spaced[at])
    ties.push(if is_pair { :together } else { :edge })
    at += if is_pair { 2 } else { 1 }
  }

  Loop { nodes, ties }
}
