// The evidence that some demands can't all be kept. Its nodes are numbers or names.

pub type Side = left | right

// What joins two nodes: an edge puts them on opposite sides, and a together pair on the same side.
pub type Tie = edge | together

pub type Conflict<N: Owned> = odd_loop(Loop<N>) | chain(Chain<N>)

// `ties[i]` joins `nodes[i]` to the next node, or the last node to the first. An odd number of them
// are edges.
pub data Loop<N: Owned> { nodes: List<N>, ties: List<Tie> }

// `ties[i]` joins `nodes[i]` to the next node, and the pins are on the first node and the last. An
// odd number of the ties are edges if the pins are for the same side, and an even number if not.
pub data Chain<N: Owned> {
  nodes: List<N>,
  ties: List<Tie>,
  first_pin: (N, Side),
  last_pin: (N, Side),
}

// Claims about a conflict are written in these terms.

pub spec fn Conflict.nodes(self) -> [N] {
  match self {
    :odd_loop(ring) => ring.nodes
    :chain(chain) => chain.nodes
  }
}

pub spec fn Conflict.is_real(self, edges: [(N, N)], together: [(N, N)], pins: [(N, Side)]) -> Bool {
  match self {
    :odd_loop(ring) => ring.is_real(edges, together)
    :chain(chain) => chain.is_real(edges, together, pins)
  }
}

pub spec fn Loop.is_real(self, edges: [(N, N)], together: [(N, N)]) -> Bool {
  last = @nodes.size - 1
  @ties.size == @nodes.size > 0
    and @ties.count_of(:edge) % 2 == 1
    and is_path(edges, together, @nodes, @ties)
    and has_tie(edges, together, @ties[last], @nodes[last], @nodes[0])
}

pub spec fn Chain.is_real(self, edges: [(N, N)], together: [(N, N)], pins: [(N, Side)]) -> Bool {
  @nodes.size == @ties.size + 1
    and (@ties.count_of(:edge) % 2 == 1) == (@first_pin.1 == @last_pin.1)
    and is_path(edges, together, @nodes, @ties)
    and pins.has(@first_pin)
    and pins.has(@last_pin)
    and @first_pin.0 == @nodes[0]
    and @last_pin.0 == @nodes[@ties.size]
}

// The nodes are different, and each has its tie to the next.
pub spec fn is_path<N: Exact>(
  edges: [(N, N)],
  together: [(N, N)],
  nodes: [N],
  ties: [Tie],
) -> Bool {
  ties.size >= nodes.size - 1 and nodes.all_distinct(node => node) and every i in 1..nodes.size {
    has_tie(edges, together, ties[i - 1], nodes[i - 1], nodes[i])
  }
}

pub spec fn has_tie<N: Exact>(edges: [(N, N)], together: [(N, N)], tie: Tie, a: N, b: N) -> Bool {
  if tie == :edge { has_pair(edges, a, b) } else { has_pair(together, a, b) }
}

pub spec fn has_pair<N: Exact>(pairs: [(N, N)], a: N, b: N) -> Bool {
  any pair in pairs {
    (pair.0 == a and pair.1 == b) or (pair.0 == b and pair.1 == a)
  }
}
