// The order in which a compression tries its suspects. The search is at level n when it has chosen
// places for the first n.
import ./adjacency { Graph, Node, Place }

pub data Lineup {
  suspects: List<Node>,
  positions: List<Size?>,  // Where each node is in `suspects`.
  opens_at: List<Size>,    // The level from which paths may use each node.
}

pub fn Lineup.new(graph: Graph, places: [Place], is_added: [Bool], newest: Node) -> Lineup {
  others = graph.nodes_where(node => is_added[node] and places[node] == :aside and node != newest)
  suspects = [newest] + others
  var positions = List<Size?>.filled(graph.size(), none)
  for at, suspect in suspects { positions[suspect] = at }

  // Paths never use a node that's aside.
  past_last_level = suspects.size + 1
  opens_at: List<Size> = places.map(place => if place == :aside { past_last_level } else { 0 })
  Lineup { suspects, positions, opens_at }
}

// It's none unless the node is one of the suspects that `choices` covers.
pub fn Lineup.choice_for(self, node: Node, choices: [Place]) -> Place? {
  choices.get(try @positions[node])
}
