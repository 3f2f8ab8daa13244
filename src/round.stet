// What one round of iterative compression is asked to do.
import ./adjacency { Graph, Node, Place, aside_among, is_aside, is_marked }
import ./flow { Flow, Zone, is_cut }

// `places` is a best split of the nodes that were added before `newest`, and sets `target` of them
// aside. The round looks for a split of all the added nodes that sets no more aside than that.
pub data Round { graph: read Graph, places: [Place], is_added: [Bool], newest: Node, target: Size }

// The *suspects* are the added nodes that are aside, which include the newest.
pub fn Round.is_suspect(self, node: Node) -> Bool { @is_added[node] and @places[node] == :aside }

// If a suspect is to go on a side, its neighbors on the other side have to stay there, and become
// sources. Those on the same side have to cross over, and become sinks.
pub fn Round.add_terminals(self, edit flow: Flow, suspect: Node, side: Place) {
  proved require suspect < @graph.size(), @places.size == @graph.size()
  require side != :aside
  claim flow.extends(old flow) and @has_terminals(flow, suspect, side)
  claim every rival: List<Place> {
    if @is_sound()
        and @graph.allows(rival)
        and rival.get(suspect) == side
        and (old flow).is_separated_by(@zones(rival)) {
      flow.is_separated_by(@zones(rival))
    }
  }

  neighbors = @graph.neighbors[suspect]
  flow.sources.append(neighbors.filter(node => @places[node] == side.opposite()))
  flow.sinks.append(neighbors.filter(node => @places[node] == side))
}

// Claims about a round are written in these terms.

pub spec fn Round.is_sound(self) -> Bool {
  is_partial_split(@graph, @places, @is_added) and @has_suspect(@newest)
}

// A split that's allowed, and that keeps only nodes that have been added.
pub spec fn is_partial_split(graph: Graph, places: [Place], is_added: [Bool]) -> Bool {
  graph.allows(places)
    and is_added.size == graph.size()
    and every node, place in places { place == :aside or is_added[node] }
}

pub spec fn Round.has_suspect(self, node: Int) -> Bool {
  is_marked(@is_added, node) and is_aside(@places, node)
}

pub spec fn Round.has_terminals(self, flow: Flow, suspect: Node, side: Place) -> Bool {
  every node in 0..@places.size {
    if @graph.joins(suspect, node) and @places[node] != :aside {
      if @places[node] == side { flow.sinks.has(node) } else { flow.sources.has(node) }
    }
  }
}

// The rival meets the target, with the newest node on this side.
pub spec fn Round.is_met_by(self, rival: [Place], side: Place) -> Bool {
  @graph.allows(rival) and rival.get(@newest) == side and aside_among(rival, @is_added) <= @target
}

// A rival split is a cut between the nodes that it leaves on their sides and those that it moves.
pub spec fn Round.zones(self, rival: [Place]) -> List<Zone> {
  opaque

  claim result.size == @graph.size()
    and every node in 0..result.size { result[node] == @zone(rival, node) }
  claim if @is_sound() and @graph.allows(rival) { is_cut(@graph, result) }

  range_list(0, @graph.size()).map(node => @zone(rival, node))
}

spec fn Round.zone(self, rival: [Place], node: Int) -> Zone {
  if is_aside(@places, node) or is_aside(rival, node) { return :cut }
  if @places.get(node) == rival.get(node) { :near } else { :far }
}
