// A graph with all of its demands, and slow, obvious checks of its answers. They're written from
// README.md's words, and call nothing in the package.
import random
import twosides { Conflict, Place, Plan, Side, Tie }
import ./model
import ./shapes { Edges }

pub data Board {
  size: Size,
  edges: Edges = [],
  together: Edges = [],
  pins: List<(Int, Side)> = [],
  protected: List<Int> = [],
}

// Anything may be repeated, and a few nodes are paired with themselves.
pub fn random_board(edit rng: random.Rng, size: Size) -> Board {
  (edge_count, pair_count) = (rng.below(2 * size), rng.below(size + 1))
  edges = shapes.random_edges(edit rng, size, edge_count)
  together = shapes.random_edges(edit rng, size, pair_count)
  var pins = List<(Int, Side)>()
  for _ in 0..rng.below(size + 2) { pins.push((rng.below(size), Side.all[rng.below(2)])) }
  Board { size, edges, together, pins }
}

// A board of `size` nodes, in which each node has its new number. One that has none is left out,
// along with its demands.
fn Board.renumbered(self, size: Size, number_of: fn(Int) -> Int?) -> Board {
  Board {
    size,
    edges: @edges.filter_map(((a, b)) => (try number_of(a), try number_of(b))),
    together: @together.filter_map(((a, b)) => (try number_of(a), try number_of(b))),
    pins: @pins.filter_map(((node, side)) => (try number_of(node), side)),
    protected: @protected.filter_map(node => number_of(node)),
  }
}

// Both boards in one, with the other's nodes numbered last.
pub fn Board.beside(self, other: Board) -> Board {
  moved = other.renumbered(@size + other.size, node => @size + node)
  Board {
    size: moved.size,
    edges: @edges + moved.edges,
    together: @together + moved.together,
    pins: @pins + moved.pins,
    protected: @protected + moved.protected,
  }
}

// The same board, with its nodes and edges in another order.
pub fn Board.shuffled(self, edit rng: random.Rng) -> Board {
  var numbers = List.filled_by(@size, node => Int(node))
  rng.shuffle(edit numbers)
  var board = @renumbered(@size, node => numbers[node])
  rng.shuffle(edit board.edges)
  board
}

// The plan places every node, breaks no demand, and lists just the nodes that it sets aside.
pub fn Board.expect_sound(self, plan: Plan) {
  expect plan.places.size == @size and @allows(plan.places)
  expect plan.aside
    == List<Size>.filled_by(@size, node => node).filter(node => plan.places[node] == :aside)
}

// Whether these places for the first few nodes break no demand.
pub fn Board.allows(self, places: [Place]) -> Bool {
  @edges.all(((a, b)) => not are_kept(places, a, b) or places[a] != places[b])
    and @protected.all(node => places.get(node) != :aside)
    and @together.all(((a, b)) => not are_kept(places, a, b) or places[a] == places[b])
    and @pins.all(
      ((node, side)) => not are_kept(places, node, node) or places[node].name == side.name
    )
}

fn are_kept(places: [Place], a: Int, b: Int) -> Bool {
  max(a, b) < places.size and places[a] != :aside and places[b] != :aside
}

// Tries every way to place the nodes that come after `places`. It's none if no way works.
pub fn Board.fewest_aside(self, places: [Place] = []) -> Int? {
  if not @allows(places) { return none }
  if places.size == @size { return places.count(place => place == :aside) }
  Place.all.filter_map(place => @fewest_aside(places + [place])).min()
}

// How many nodes have an edge to themselves, or pins to both sides.
pub fn Board.forced_count(self) -> Int {
  List.filled_by(@size, node => Int(node)).count(node => {
    @edges.has((node, node)) or (@pins.has((node, :left)) and @pins.has((node, :right)))
  })
}

pub fn nodes_of(conflict: Conflict) -> List<Int> {
  match conflict {
    :odd_loop(ring) => ring.nodes
    :chain(chain) => chain.nodes
  }
}

pub fn Board.expect_real(self, conflict: Conflict) {
  nodes = nodes_of(conflict)
  expect Set.of(nodes).size == nodes.size and nodes.all(node => 0 <= node < @size)
  match conflict {
    :odd_loop(ring) => expect @edges_along(nodes + [nodes[0]], ring.ties) % 2 == 1
    :chain(chain) => {
      expect @pins.has(chain.first_pin) and nodes.first() == chain.first_pin.0
      expect @pins.has(chain.last_pin) and nodes.last() == chain.last_pin.0
      is_odd = @edges_along(nodes, chain.ties) % 2 == 1
      expect is_odd == (chain.first_pin.1 == chain.last_pin.1)
    }
  }
}

// Checks each step, and counts those that are edges.
fn Board.edges_along(self, nodes: [Int], ties: [Tie]) -> Int {
  expect nodes.size == ties.size + 1
  (edges, together) = (Set.of(@edges), Set.of(@together))
  for at, tie in ties {
    (a, b) = (nodes[at], nodes[at + 1])
    expect [(a, b), (b, a)].any(step => if tie == :edge {
      edges.has(step)
    } else {
      together.has(step)
    })
  }

  ties.count(tie => tie == :edge)
}

// The steps in one pass over the board, as README.md gives them.
pub fn Board.one_pass(self) -> Int {
  @size + 2 * @edges.size + 5 * @together.size + 6 * @pins.size
}

// Each cluster as a board of its own, with its nodes in the same order.
pub fn Board.clusters(self) -> List<Board> {
  unlinked = Board {
    ..self,
    edges: @edges.filter(((a, b)) => not @is_link(a, b)),
    together: @together.filter(((a, b)) => not @is_link(a, b)),
  }

  ties = unlinked.edges + unlinked.together
  model.first_of_each_part(@size, ties).map(first => {
    nodes = model.reached_from(first, ties).keys().sorted()
    unlinked.renumbered(nodes.size, node => Int(try nodes.find(node)))
  })
}

fn Board.is_link(self, a: Int, b: Int) -> Bool {
  ways = [(a, b), (b, a)]
  if ways.any(way => @edges.has(way)) and ways.any(way => @together.has(way)) { return false }

  others = (@edges + @together).filter(tie => not ways.has(tie))
  (near, far) = (model.reached_from(a, others), model.reached_from(b, others))
  not near.has(b) and not (@pins.any(pin => near.has(pin.0)) and @pins.any(pin => far.has(pin.0)))
}

// The places that evening should make of these. A group that holds a pin is never turned.
pub fn Board.evened(self, take places: List<Place>) -> List<Place> {
  ties = (@edges + @together).filter(((a, b)) => are_kept(places, a, b))
  firsts = model.first_of_each_part(@size, ties).keys().filter(node => places[node] != :aside)
  groups = firsts.map(first => model.reached_from(first, ties).keys().sorted())
  for group in groups.sorted_by(nodes => (-gap(nodes.map(node => places[node])), nodes[0])) {
    if @pins.any(pin => group.has(pin.0)) { continue }
    var turned = places
    for node in group {
      turned[node] = if places[node] == :left { :right } else { :left }
    }

    if gap(turned) < gap(places) { places = turned }
  }

  places
}

// How far apart the totals of the two sides are.
pub fn gap(places: [Place]) -> Int {
  (places.count(place => place == :left) - places.count(place => place == :right)).abs()
}
