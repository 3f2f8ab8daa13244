// What one round of iterative compression is asked to do.
import ./adjacency { Graph, Node, Place }
import ./flow { Flow }

// `places` is a best split of the nodes that were added before `newest`, and sets `target` of them
// aside. The round looks for a split of all the added nodes that sets no more aside than that.
pub data Round { graph: read Graph, places: [Place], is_added: [Bool], newest: Node, target: Size }

// The *suspects* are the added nodes that are aside, which include the newest.
pub fn Round.is_suspect(self, node: Node) -> Bool { @is_added[node] and @places[node] == :aside }

// If a suspect is to go on a side, its neighbors on the other side have to stay there, and become
// sources. Those on the same side have to cross over, and become sinks.
pub fn Round.add_demands(self, edit flow: Flow, suspect: Node, side: Place) {
  require side != :aside

  neighbors = @graph.neighbors[suspect]
  flow.sources.append(neighbors.filter(node => @places[node] == side.opposite()))
  flow.sinks.append(neighbors.filter(node => @places[node] == side))
}
