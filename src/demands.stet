// All that a caller asks of a plan.
import ./adjacency { Place, can_be_neighbors, is_aside }
import ./conflicts { Conflict, Side, Tie, has_tie, is_path }

pub data Demands {
  size: Size,
  edges: List<(Int, Int)>,
  together: List<(Int, Int)>,
  pins: List<(Int, Side)>,
  protected: List<Int>,
}

// Claims about demands are written in these terms. A *rival* is any plan that they allow.

pub spec fn Demands.are_in_range(self) -> Bool {
  (every edge in @edges { 0 <= edge.0 < @size and 0 <= edge.1 < @size })
    and (every pair in @together { 0 <= pair.0 < @size and 0 <= pair.1 < @size })
    and (every pin in @pins { 0 <= pin.0 < @size })
    and every node in @protected { 0 <= node < @size }
}

pub spec fn Demands.allow(self, places: [Place]) -> Bool {
  places.size == @size and @are_kept_by(places)
}

// There may be places for further nodes too.
pub spec fn Demands.are_kept_by(self, places: [Place]) -> Bool {
  @are_in_range()
    and places.size >= @size
    and (every edge in @edges { can_be_neighbors(places[edge.0], places[edge.1]) })
    and (every pair in @together { can_be_neighbors(places[pair.0], places[pair.1].opposite()) })
    and (every pin in @pins { places[pin.0] == :aside or places[pin.0] == place_on(pin.1) })
    and every node in @protected { places[node] != :aside }
}

// Every plan sets at least this many nodes aside.
pub spec fn Demands.need(self, count: Int) -> Bool {
  every rival: List<Place> {
    if @allow(rival) { rival.count_of(:aside) >= count }
  }
}

// The most steps that a pass over their graph takes, once it has its anchors and spacers.
pub spec fn Demands.one_pass(self) -> Int {
  @size + 2 * @edges.size + 5 * @together.size + 6 * @pins.size
}

pub spec fn place_on(side: Side) -> Place {
  if side == :left { :left } else { :right }
}

// Going along kept nodes changes sides at each edge, and at no pair.
pub proof fn conflict_is_broken(demands: Demands, conflict: Conflict<Int>, rival: [Place]) {
  require conflict.is_real(demands.edges, demands.together, demands.pins), demands.allow(rival)
  claim any node in conflict.nodes() { is_aside(rival, node) }

  if every node in conflict.nodes() { not is_aside(rival, node) } {
    match conflict {
      :odd_loop(ring) =>
        sides_follow_ties(demands, ring.nodes, ring.ties, rival, ring.ties.size - 1)
      :chain(chain) => sides_follow_ties(demands, chain.nodes, chain.ties, rival, chain.ties.size)
    }
  }
}

proof fn sides_follow_ties(demands: Demands, nodes: [Int], ties: [Tie], rival: [Place], at: Int) {
  require is_path(demands.edges, demands.together, nodes, ties), demands.allow(rival)
  require 0 <= at < nodes.size, every node in nodes { not is_aside(rival, node) }
  claim (rival.get(nodes[at]) == rival.get(nodes[0])) == (ties[..at].count_of(:edge) % 2 == 0)

  if at > 0 { sides_follow_ties(demands, nodes, ties, rival, at - 1) }
}
