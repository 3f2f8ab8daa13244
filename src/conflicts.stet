// The evidence that some demands can't all be kept. Its nodes are numbers or names.

// What joins two nodes: an edge puts them on opposite sides, and a together pair on the same side.
pub type Tie = edge | together

pub type Conflict<N: Owned> = | odd_loop(Loop<N>)

// `ties[i]` joins `nodes[i]` to the next node, or the last node to the first. An odd number of them
// are edges.
pub data Loop<N: Owned> { nodes: List<N>, ties: List<Tie> }
