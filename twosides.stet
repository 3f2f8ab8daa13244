// Splits a graph's nodes into two sides so that every edge crosses, or shows an odd loop that makes
// that impossible. It can also find the fewest nodes to set aside so that the rest can be split.
//
// Nodes are numbered from 0, and an edge is a pair of nodes that have to be separated.
//
// With `even`, a call then turns over connected groups of the nodes that it kept, to bring the
// totals of the two sides closer. It never turns one that holds a pin, and closer totals may still
// exist. That takes nothing from the budget, and changes nothing else in the answer.

pub module

import ./src/adjacency { Graph, odd_loop_is_broken }
import ./src/anchors { Anchored }
import ./src/budget as budgets { Budget }
import ./src/coloring
import ./src/conflicts
import ./src/demands as all_demands { Demands, conflict_is_broken }
import ./src/evening { evened }
import ./src/exports
import ./src/forced
import ./src/greedy
import ./src/spacers
import ./src/stages

part src/lemmas/twosides

pub type Node = adjacency.Node

// One of `:left` and `:right`.
pub type Side = conflicts.Side

// One of `:left`, `:right` and `:aside`.
pub type Place = adjacency.Place

// An amount of work, which is never negative. A step is about one look at a node or an edge.
pub type Steps = budgets.Steps

// How long this lasts depends on the graph, the machine and the calling language. Native code has
// taken about a second on a small graph, and up to 9 s on a random one of 200,000 nodes. JavaScript
// has taken 5 s and up to 36 s. A larger graph can take longer.
pub const default_budget: Steps = 100_000_000

// The side of each node, or a loop that shows why there are no sides. In a loop, each node has an
// edge to the next, and the last has one to the first.
pub type Split = sides(List<Side>) | odd_loop(List<Node>)

// A split of all but a few nodes.
pub data Plan {
  places: List<Place>,  // The place of each node.
  aside: List<Node>,    // The nodes whose place is `:aside`, in order.
  at_least: Size,       // No plan sets fewer nodes aside than this.
  steps: Steps,         // The work that the search did.
}

// A plan that's `:out_of_budget` is sound, but there may be a smaller one. If a loop of protected
// nodes is odd, any plan is `:impossible`, and that case holds the loop.
pub type Outcome = smallest(Plan) | out_of_budget(Plan) | impossible(List<Node>)

// One of `:edge` and `:together`.
pub type Tie = conflicts.Tie

// An `:odd_loop`, or a `:chain` from its `first_pin` to its `last_pin`. Both list their `nodes`,
// and the `ties` that join each to the next.
pub type Conflict = conflicts.Conflict<Int>
pub type Loop = conflicts.Loop<Int>
pub type Chain = conflicts.Chain<Int>

pub type SplitWith = sides(List<Side>) | conflict(Conflict)
pub type OutcomeWith = smallest(Plan) | out_of_budget(Plan) | impossible(Conflict)

// A number that was given as a node, and isn't in `0..node_count`.
pub data UnknownNode { node: Int }

UnknownNode is Shown {
  fn text(self) -> Text { "the graph has no node {@node}" }
}

// Takes time in proportion to the number of nodes and edges.
pub fn split(node_count: Size, edges: [(Int, Int)], even: Bool = false) -> Split fails UnknownNode {
  claim never panics
  claim terminates
  claim succeeds == are_within(node_count, edges)
  claim if succeeds and result is :sides(sides) { is_split(node_count, edges, sides) }
  claim if succeeds and result is :odd_loop(nodes) { is_odd_loop(edges, nodes) }
  claim if succeeds and result is :odd_loop(_) {
    every sides: List<Side> { not is_split(node_count, edges, sides) }
  } by {
    if result is :odd_loop(nodes) {
      prove every sides: List<Side> { not is_split(node_count, edges, sides) } by {
        odd_loop_prevents_split(node_count, edges, nodes, sides)
      }
    }
  }

  match coloring.color(checked_graph(node_count, edges), List.filled(node_count, true)) {
    :places(places) => :sides(sides_of(if even { evened(places, edges) } else { places }))
    :odd_loop(nodes) => :odd_loop(nodes)
  }
}

// Finds the fewest unprotected nodes to set aside so that the rest can be split.
//
// That can take time that's exponential in their number, so the search stops as soon as it's over
// its budget. The budget leaves out a few passes over the graph, which find its clusters and make
// the first plan. A cluster is a piece that stays connected without the edges that are on no loop,
// and each is searched by itself, with a share of the budget. A plan that ran out can be far from
// the smallest.
pub fn set_aside(
  node_count: Size,
  edges: [(Int, Int)],
  protected: [Int] = [],
  budget: Steps = default_budget,
  even: Bool = false,
) -> Outcome fails UnknownNode {
  spec is_in_range = are_within(node_count, edges)
    and every node in protected { 0 <= node < node_count }

  // Those two only panic on a cluster of more than 2^31 nodes, or after 2^63 steps.
  claim never panics except [greedy.oppose, Budget.record]
  claim terminates
  claim succeeds == is_in_range

  // Every plan is sound, lists just the nodes that it sets aside, and has a true lower bound.
  claim if succeeds and result is :smallest(plan) | :out_of_budget(plan) {
    is_answer(node_count, edges, protected, plan.places)
      and plan.aside.size == plan.places.count_of(:aside)
      and lists_aside(plan.places, plan.aside)
      and needs(node_count, edges, protected, plan.at_least)
  }

  claim if succeeds and result is :smallest(plan) {
    plan.steps <= budget and plan.at_least == plan.aside.size
  }

  claim if succeeds and result is :out_of_budget(plan) {
    budget < plan.steps <= budget + node_count + 2 * edges.size
  }

  claim if succeeds and result is :impossible(nodes) {
    is_odd_loop(edges, nodes)
      and (every node in nodes { protected.has(node) })
      and every places: List<Place> { not is_answer(node_count, edges, protected, places) }
  }

  graph = checked_graph(node_count, edges, protected)
  prove every places: List<Place> {
    graph.allows(places) == is_answer(node_count, edges, protected, places)
  }

  if coloring.color(graph, graph.is_protected) is :odd_loop(nodes) {
    prove every places: List<Place> { not graph.allows(places) } by {
      odd_loop_is_broken(graph, nodes, places)
    }

    return :impossible(nodes)
  }

  var work = Budget(budget)
  best = stages.minimize(graph, [], edit work)
  aside = nodes_aside(best.places)
  places = if even { evened(best.places, edges) } else { best.places }
  plan = Plan { places, aside, at_least: best.at_least, steps: work.spent }
  if work.is_exceeded() { :out_of_budget(plan) } else { :smallest(plan) }
}

// Like `split`, and also keeps each pair in `together` on one side, and each node in `pins` on the
// side that's given for it.
pub fn split_with(
  node_count: Size,
  edges: [(Int, Int)],
  together: [(Int, Int)] = [],
  pins: [(Int, Side)] = [],
  even: Bool = false,
) -> SplitWith fails UnknownNode {
  claim never panics
  claim terminates
  claim succeeds == are_all_within(node_count, edges, together, pins)
  claim if succeeds and result is :sides(sides) {
    is_split_with(node_count, edges, together, pins, sides)
  }

  claim if succeeds and result is :conflict(conflict) {
    conflict.is_real(edges, together, pins)
      and every sides: List<Side> { not is_split_with(node_count, edges, together, pins, sides) }
  } by {
    if result is :conflict(conflict) {
      prove every sides: List<Side> {
        not is_split_with(node_count, edges, together, pins, sides)
      } by {
        conflict_prevents_split(
          Demands { size: node_count, edges, together, pins, protected: [] },
          conflict,
          sides,
        )
      }
    }
  }

  demands = Demands { size: node_count, edges, together, pins, protected: [] }
  check_demands(demands)
  anchored = Anchored(demands)
  graph = spacers.graph_of(anchored.demands)
  match coloring.color(graph, List.filled(graph.size(), true)) {
    :places(places) => {
      proof spacers.split_keeps_demands(graph, anchored.demands, places)
      pinned = anchored.pinned_places(places, proof_only(demands))
      :sides(sides_of(if even { evened(pinned, edges, together, pins) } else { pinned }))
    }
    :odd_loop(nodes) => {
      ring = spacers.leave_out(anchored.demands, nodes, proof_only(graph))
      :conflict(anchored.conflict(ring, proof_only(demands)))
    }
  }
}

// Like `set_aside`, with the pairs and pins of `split_with`. Those only bind the nodes that are
// kept, and protect none.
pub fn set_aside_with(
  node_count: Size,
  edges: [(Int, Int)],
  together: [(Int, Int)] = [],
  pins: [(Int, Side)] = [],
  protected: [Int] = [],
  budget: Steps = default_budget,
  even: Bool = false,
) -> OutcomeWith fails UnknownNode {
  spec is_in_range = are_all_within(node_count, edges, together, pins)
    and every node in protected { 0 <= node < node_count }

  claim never panics except [greedy.oppose, Budget.record]
  claim terminates
  claim succeeds == is_in_range
  claim if succeeds and result is :smallest(plan) | :out_of_budget(plan) {
    is_answer_with(node_count, edges, together, pins, protected, plan.places)
      and plan.aside.size == plan.places.count_of(:aside)
      and lists_aside(plan.places, plan.aside)
      and needs_with(node_count, edges, together, pins, protected, plan.at_least)
  }

  claim if succeeds and result is :smallest(plan) {
    plan.steps <= budget and plan.at_least == plan.aside.size
  }

  claim if succeeds and result is :out_of_budget(plan) {
    budget < plan.steps <= budget + node_count + 2 * edges.size + 5 * together.size + 6 * pins.size
  }

  claim if succeeds and result is :impossible(conflict) {
    conflict.is_real(edges, together, pins)
      and (every node in conflict.nodes() { protected.has(node) })
      and every places: List<Place> {
        not is_answer_with(node_count, edges, together, pins, protected, places)
      }
  }

  demands = Demands { size: node_count, edges, together, pins, protected }
  check_demands(demands)
  prove every places: List<Place> {
    demands.allow(places) == is_answer_with(node_count, edges, together, pins, protected, places)
  }

  anchored = Anchored(demands)
  graph = spacers.graph_of(anchored.demands)
  if coloring.color(graph, graph.is_protected) is :odd_loop(nodes) {
    ring = spacers.leave_out(anchored.demands, nodes, proof_only(graph))
    conflict = anchored.conflict(ring, proof_only(demands))
    prove every places: List<Place> { not demands.allow(places) } by {
      if demands.allow(places) { conflict_is_broken(demands, conflict, places) }
    }

    return :impossible(conflict)
  }

  var work = Budget(budget)
  spec searched = graph
  proof pins_are_enforced(anchored, demands, graph)
  best = stages.minimize(graph, pins, edit work)
  proof spacers.split_keeps_demands(searched, anchored.demands, best.places)
  proof spacers.bound_holds(searched, anchored.demands, best.at_least)
  proof anchors.bound_holds(anchored, demands, best.at_least)
  pinned = anchored.pinned_places(best.places, proof_only(demands))
  aside = nodes_aside(pinned)
  places = if even { evened(pinned, edges, together, pins) } else { pinned }
  plan = Plan { places, aside, at_least: best.at_least, steps: work.spent }
  if work.is_exceeded() { :out_of_budget(plan) } else { :smallest(plan) }
}

fn sides_of(places: [Place]) -> List<Side> {
  claim result.count_of(:left) == places.count_of(:left)
  claim result.count_of(:right) == places.count_of(:right) + places.count_of(:aside)

  places.map(place => if place == :left { Side.left } else { Side.right })
}

fn nodes_aside(places: [Place]) -> List<Node> {
  claim lists_aside(places, result) and result.size == places.count_of(:aside)

  var nodes = List<Node>()
  for node, place in places {
    if place == :aside { nodes.push(node) }
  }

  nodes
}

fn checked_graph(node_count: Size, edges: [(Int, Int)], protected: [Int] = []) -> Graph
    fails UnknownNode {
  claim succeeds
    == (are_within(node_count, edges) and every node in protected { 0 <= node < node_count })
  claim if succeeds {
    result.size() == node_count
      and is_graph_of(result, edges, protected)
      and result.one_pass() == node_count + 2 * edges.size
  }

  check_pairs(node_count, edges)
  for node in protected { check_node(node_count, node) }
  Graph(node_count, edges, protected)
}

fn check_demands(demands: Demands) fails UnknownNode {
  claim succeeds == demands.are_in_range()

  check_pairs(demands.size, demands.edges)
  check_pairs(demands.size, demands.together)
  for (node, _) in demands.pins { check_node(demands.size, node) }
  for node in demands.protected { check_node(demands.size, node) }
}

fn check_pairs(node_count: Size, pairs: [(Int, Int)]) fails UnknownNode {
  for (a, b) in pairs {
    check_node(node_count, a)
    check_node(node_count, b)
  }
}

fn check_node(node_count: Size, node: Int) fails UnknownNode {
  if not 0 <= node < node_count { fail UnknownNode { node } }
}

// The claims above are written in these terms.

pub spec fn are_within(node_count: Int, edges: [(Int, Int)]) -> Bool {
  every edge in edges { 0 <= edge.0 < node_count and 0 <= edge.1 < node_count }
}

// Every node has a side, and every edge joins opposite sides.
pub spec fn is_split(node_count: Int, edges: [(Int, Int)], sides: [Side]) -> Bool {
  sides.size == node_count and every edge in edges { sides.get(edge.0) != sides.get(edge.1) }
}

// Every node has a place, every edge that remains joins opposite sides, and no protected node is
// set aside.
pub spec fn is_answer(
  node_count: Int,
  edges: [(Int, Int)],
  protected: [Int],
  places: [Place],
) -> Bool {
  places.size == node_count
    and (every edge in edges {
      places.get(edge.0) != places.get(edge.1) or places.get(edge.0) == :aside
    })
    and every node in protected { places.get(node) != :aside }
}

// No answer sets fewer than `count` nodes aside.
pub spec fn needs(node_count: Int, edges: [(Int, Int)], protected: [Int], count: Int) -> Bool {
  every places: List<Place> {
    if is_answer(node_count, edges, protected, places) { places.count_of(:aside) >= count }
  }
}

// The nodes are just those that are set aside, in order.
pub spec fn lists_aside(places: [Place], nodes: [Node]) -> Bool {
  (every i in 1..nodes.size { nodes[i - 1] < nodes[i] })
    and (every node in nodes { places.get(node) == :aside })
    and every node, place in places {
      if place == :aside { nodes.has(node) }
    }
}

// An odd number of different nodes, each with an edge to the next, and the last to the first.
pub spec fn is_odd_loop(edges: [(Int, Int)], nodes: [Node]) -> Bool {
  nodes.size % 2 == 1
    and nodes.all_distinct(node => node)
    and (every i in 1..nodes.size { has_edge(edges, nodes[i - 1], nodes[i]) })
    and has_edge(edges, nodes[nodes.size - 1], nodes[0])
}

pub spec fn has_edge(edges: [(Int, Int)], a: Node, b: Node) -> Bool {
  edges.has((a, b)) or edges.has((b, a))
}

pub spec fn are_all_within(
  node_count: Int,
  edges: [(Int, Int)],
  together: [(Int, Int)],
  pins: [(Int, Side)],
) -> Bool {
  are_within(node_count, edges)
    and are_within(node_count, together)
    and every pin in pins { 0 <= pin.0 < node_count }
}

// A split that has each pair on one side, and each pinned node on the side of its pin.
pub spec fn is_split_with(
  node_count: Int,
  edges: [(Int, Int)],
  together: [(Int, Int)],
  pins: [(Int, Side)],
  sides: [Side],
) -> Bool {
  is_split(node_count, edges, sides)
    and (every pair in together { sides.get(pair.0) == sides.get(pair.1) })
    and every pin in pins { sides.get(pin.0) == pin.1 }
}

// An answer that has no pair on opposite sides, and no pinned node on the other side.
pub spec fn is_answer_with(
  node_count: Int,
  edges: [(Int, Int)],
  together: [(Int, Int)],
  pins: [(Int, Side)],
  protected: [Int],
  places: [Place],
) -> Bool {
  is_answer(node_count, edges, protected, places)
    and (every pair in together {
      (a, b) = (places.get(pair.0), places.get(pair.1))
      a == b or a == :aside or b == :aside
    })
    and every pin in pins {
      places.get(pin.0) != if pin.1 == :left { Place.right } else { Place.left }
    }
}

pub spec fn needs_with(
  node_count: Int,
  edges: [(Int, Int)],
  together: [(Int, Int)],
  pins: [(Int, Side)],
  protected: [Int],
  count: Int,
) -> Bool {
  every places: List<Place> {
    if is_answer_with(node_count, edges, together, pins, protected, places) {
      places.count_of(:aside) >= count
    }
  }
}
