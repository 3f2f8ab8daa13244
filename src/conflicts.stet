// The evidence that some demands can't all be kept. Its nodes are numbers or names.

pub type Side = left | right

// What joins two nodes: an edge puts them on opposite sides, and a together pair on the same side.
pub type Tie = edge | together

pub type Conflict<N: Owned> = odd_loop(Loop<N>) | chain(Chain<N>)

// `ties[i]` joins `nodes[i]` to the next node, or the last node to the first. An odd number of them
// are edges.
pub data Loop<N: Owned> { nodes: List<N>, ties: List<Tie> }

// `ties[i]` joins `nodes[i]` to the next node, and the pins are on the first node and the last. An
// odd number of the ties are edges if the pins are for the same side, and an even number if not.
pub data Chain<N: Owned> {
  nodes: List<N>,
  ties: List<Tie>,
  first_pin: (N, Side),
  last_pin: (N, Side),
}
