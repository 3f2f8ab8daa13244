// The package's calls, for nodes that have names. A name can be anything that's a Map's key.
//
// `nodes` lists every node, even one that has no edge. Any other name is refused, since a
// misspelling would otherwise leave the real node without its edge, pair, pin or protection.

pub module

import ./src/budget as budgets { Budget }
import ./src/conflicts { has_pair }
import ./src/greedy
import ./twosides { Node, Place, Side, Steps, default_budget }

part src/lemmas/named

// Each list is in the order of `nodes`.
pub data Sides<N: Owned> { left: List<N>, right: List<N> }

pub data Plan<N: Owned> {
  left: List<N>,
  right: List<N>,
  aside: List<N>,
  at_least: Size,
  steps: Steps,
}

pub type Split<N: Owned> = sides(Sides<N>) | odd_loop(List<N>)
pub type Outcome<N: Owned> = smallest(Plan<N>) | out_of_budget(Plan<N>) | impossible(List<N>)

pub type Conflict<N: Owned> = conflicts.Conflict<N>
pub type Loop<N: Owned> = conflicts.Loop<N>
pub type Chain<N: Owned> = conflicts.Chain<N>

pub type SplitWith<N: Owned> = sides(Sides<N>) | conflict(Conflict<N>)

pub type OutcomeWith<N: Owned> =
  | smallest(Plan<N>)
  | out_of_budget(Plan<N>)
  | impossible(Conflict<N>)

pub data UnknownName<N: Owned> { name: N }

UnknownName<N: Owned + Shown> is Shown {
  fn text(self) -> Text { "the graph has no node called {@name}" }
}

pub fn split<N: Key + Copy + Owned>(nodes: [N], edges: [(N, N)], even: Bool = false) -> Split<N>
    fails UnknownName<N> {
  claim never panics
  claim terminates
  claim succeeds == are_listed(nodes, edges)
  claim if succeeds and result is :sides(sides) { is_split(nodes, edges, sides) }
  claim if succeeds and result is :odd_loop(names) {
    is_odd_loop(edges, names) and every sides: Sides<N> { not is_split(nodes, edges, sides) }
  }

  numbering = Numbering(nodes)
  numbered = numbering.edges(edges)
  answer = twosides.split(numbering.names.size, numbered, even) catch e {
    panic("a name got a bad number: {e}")
  }

  match answer {
    :sides(sides) => :sides(numbering.sides(sides))
    :odd_loop(numbers) => {
      proof no_sides_by_name(numbering.names, nodes, edges, numbered)
      :odd_loop(numbering.named_loop(numbers, proof_only(edges), proof_only(numbered)))
    }
  }
}

pub fn set_aside<N: Key + Copy + Owned>(
  nodes: [N],
  edges: [(N, N)],
  protected: [N] = [],
  budget: Steps = default_budget,
  even: Bool = false,
) -> Outcome<N> fails UnknownName<N> {
  claim never panics except [greedy.oppose, Budget.record]
  claim terminates
  claim succeeds == (are_listed(nodes, edges) and every name in protected { nodes.has(name) })

  // Every plan is sound, and has a true lower bound.
  claim if succeeds and result is :smallest(plan) | :out_of_budget(plan) {
    is_answer(nodes, edges, protected, plan) and needs(nodes, edges, protected, plan.at_least)
  }

  claim if succeeds and result is :smallest(plan) {
    plan.steps <= budget and plan.at_least == plan.aside.size
  }

  claim if succeeds and result is :out_of_budget(plan) {
    budget < plan.steps <= budget + nodes.size + 2 * edges.size
  }

  claim if succeeds and result is :impossible(names) {
    is_odd_loop(edges, names)
      and (every name in names { protected.has(name) })
      and every plan: Plan<N> { not is_answer(nodes, edges, protected, plan) }
  }

  numbering = Numbering(nodes)
  (numbered, kept) = (numbering.edges(edges), protected.map(name => numbering.number(name)))
  answer = twosides.set_aside(numbering.names.size, numbered, kept, budget, even) catch e {
    panic("a name got a bad number: {e}")
  }

  proof answers_have_numbers(numbering.names, nodes, edges, protected, numbered, kept)
  match answer {
    :smallest(plan) => :smallest(numbering.plan(plan))
    :out_of_budget(plan) => :out_of_budget(numbering.plan(plan))
    :impossible(numbers) =>
      :impossible(numbering.named_loop(numbers, proof_only(edges), proof_only(numbered)))
  }
}

pub fn split_with<N: Key + Copy + Owned>(
  nodes: [N],
  edges: [(N, N)],
  together: [(N, N)] = [],
  pins: [(N, Side)] = [],
  even: Bool = false,
) -> SplitWith<N> fails UnknownName<N> {
  claim never panics
  claim terminates
  claim succeeds == are_all_listed(nodes, edges, together, pins)
  claim if succeeds and result is :sides(sides) {
    is_split_with(nodes, edges, together, pins, sides)
  }

  claim if succeeds and result is :conflict(conflict) {
    conflict.is_real(edges, together, pins)
      and every sides: Sides<N> { not is_split_with(nodes, edges, together, pins, sides) }
  }

  numbering = Numbering(nodes)
  (numbered, paired, pinned) =
    (numbering.edges(edges), numbering.edges(together), numbering.pins(pins))
  answer = twosides.split_with(numbering.names.size, numbered, paired, pinned, even) catch e {
    panic("a name got a bad number: {e}")
  }

  match answer {
    :sides(sides) => :sides(numbering.sides(sides))
    :conflict(conflict) => {
      proof no_pinned_sides_by_name(
        numbering.names, nodes, edges, together, pins, numbered, paired, pinned,
      )
      proof conflict_has_names(
        numbering.names, edges, together, pins, numbered, paired, pinned, conflict,
      )
      :conflict(numbering.conflict(conflict))
    }
  }
}

pub fn set_aside_with<N: Key + Copy + Owned>(
  nodes: [N],
  edges: [(N, N)],
  together: [(N, N)] = [],
  pins: [(N, Side)] = [],
  protected: [N] = [],
  budget: Steps = default_budget,
  even: Bool = false,
) -> OutcomeWith<N> fails UnknownName<N> {
  claim never panics except [greedy.oppose, Budget.record]
  claim terminates
  claim succeeds
    == (are_all_listed(nodes, edges, together, pins)
      and every name in protected { nodes.has(name) })
  claim if succeeds and result is :smallest(plan) | :out_of_budget(plan) {
    is_answer_with(nodes, edges, together, pins, protected, plan)
      and needs_with(nodes, edges, together, pins, protected, plan.at_least)
  }

  claim if succeeds and result is :smallest(plan) {
    plan.steps <= budget and plan.at_least == plan.aside.size
  }

  claim if succeeds and result is :out_of_budget(plan) {
    budget < plan.steps <= budget + nodes.size + 2 * edges.size + 5 * together.size + 6 * pins.size
  }

  claim if succeeds and result is :impossible(conflict) {
    conflict.is_real(edges, together, pins)
      and (every name in conflict.nodes() { protected.has(name) })
      and every plan: Plan<N> {
        not is_answer_with(nodes, edges, together, pins, protected, plan)
      }
  }

  numbering = Numbering(nodes)
  (numbered, paired, pinned) =
    (numbering.edges(edges), numbering.edges(together), numbering.pins(pins))
  kept = protected.map(name => numbering.number(name))
  answer = twosides.set_aside_with(
    numbering.names.size, numbered, paired, pinned, kept, budget, even,
  ) catch e {
    panic("a name got a bad number: {e}")
  }

  proof pinned_answers_have_numbers(
    numbering.names, nodes, edges, together, pins, protected, numbered, paired, pinned, kept,
  )
  match answer {
    :smallest(plan) => :smallest(numbering.plan(plan))
    :out_of_budget(plan) => :out_of_budget(numbering.plan(plan))
    :impossible(conflict) => {
      proof conflict_has_names(
        numbering.names, edges, together, pins, numbered, paired, pinned, conflict,
      )
      :impossible(numbering.conflict(conflict))
    }
  }
}

type Numbering<N: Key + Copy + Owned> { names: List<N>, numbers: Map<N, Int> }
  claim every number, name in @names { @numbers.get(name) == number }
  claim every name, number in @numbers { 0 <= number < @names.size and @names[number] == name }

// A name that's listed twice is one node.
fn Numbering.new(nodes: [N]) -> Numbering<N> {
  claim result.names.size <= nodes.size and have_same_names(result.names, nodes)

  names = Set.of(nodes).keys()
  var numbers = Map<N, Int>()
  for number, name in names { numbers[name] = number }
  Numbering { names, numbers }
}

fn Numbering.number(self, name: N) -> Int fails UnknownName<N> {
  claim succeeds == @names.has(name)
  claim if succeeds { is_number_of(@names, result, name) }

  @numbers.get(name) else fail UnknownName { name }
}

fn Numbering.edges(self, edges: [(N, N)]) -> List<(Int, Int)> fails UnknownName<N> {
  claim succeeds == are_listed(@names, edges)
  claim if succeeds { are_numbered(@names, edges, result) }

  edges.map(((a, b)) => (@number(a), @number(b)))
}

fn Numbering.pins(self, pins: [(N, Side)]) -> List<(Int, Side)> fails UnknownName<N> {
  claim succeeds == every pin in pins { @names.has(pin.0) }
  claim if succeeds { are_pins_numbered(@names, pins, result) }

  pins.map(((name, side)) => (@number(name), side))
}

fn Numbering.conflict(self, numbered: twosides.Conflict) -> Conflict<N> {
  proved require is_below(numbered, @names.size)
  claim is_named(@names, numbered, result)

  match numbered {
    :odd_loop(ring) =>
      :odd_loop(Loop { nodes: ring.nodes.map(node => @names[node]), ties: ring.ties })
    :chain(chain) => :chain(Chain {
      nodes: chain.nodes.map(node => @names[node]),
      ties: chain.ties,
      first_pin: (@names[chain.first_pin.0], chain.first_pin.1),
      last_pin: (@names[chain.last_pin.0], chain.last_pin.1),
    })
  }
}

fn Numbering.named_loop(
  self,
  numbers: [Node],
  edges: ProofOnly<[(N, N)]>,
  numbered: ProofOnly<[(Int, Int)]>,
) -> List<N> {
  proved require are_numbered(@names, edges, numbered), twosides.is_odd_loop(numbered, numbers)
  claim is_odd_loop(edges, result)
  claim result.size == numbers.size
    and every at, name in result { is_number_of(@names, numbers[at], name) }

  prove every a: Node, b: Node {
    if twosides.has_edge(numbered, a, b) {
      a < @names.size and b < @names.size and has_edge(edges, @names[a], @names[b])
    }
  }

  numbers.map(number => @names[number])
}

fn Numbering.those_at<N: Key + Copy + Owned, P: Equal>(self, places: [P], wanted: P) -> List<N> {
  proved require places.size == @names.size
  claim result.size == places.count(place => place == wanted) and is_drawn_from(@names, result)
  claim every number, name in @names { result.has(name) == (places[number] == wanted) }

  var names = List<N>()
  for number, place in places {
    invariant every at, name in @names { names.has(name) == (at < number and places[at] == wanted) }

    if place == wanted { names.push(@names[number]) }
  }

  names
}

fn Numbering.sides(self, sides: [Side]) -> Sides<N> {
  proved require sides.size == @names.size
  claim result.left.size == sides.count_of(:left) and result.right.size == sides.count_of(:right)

  Sides { left: @those_at(sides, :left), right: @those_at(sides, :right) }
}

fn Numbering.plan(self, plan: twosides.Plan) -> Plan<N> {
  proved require plan.places.size == @names.size, twosides.lists_aside(plan.places, plan.aside)
  proved require plan.aside.size == plan.places.count_of(:aside)
  claim result.at_least == plan.at_least and result.steps == plan.steps
  claim result.left.size == plan.places.count_of(:left)
  claim result.right.size == plan.places.count_of(:right)
  claim result.aside.size == plan.places.count_of(:aside)
  claim is_drawn_from(@names, result.left)
    and is_drawn_from(@names, result.right)
    and is_drawn_from(@names, result.aside)
  claim every number, name in @names {
    result.left.has(name) == (plan.places[number] == :left)
      and result.right.has(name) == (plan.places[number] == :right)
      and result.aside.has(name) == (plan.places[number] == :aside)
  }

  Plan {
    left: @those_at(plan.places, :left),
    right: @those_at(plan.places, :right),
    aside: plan.aside.map(number => @names[number]),
    at_least: plan.at_least,
    steps: plan.steps,
  }
}

// The claims above are written in these terms.

pub spec fn are_listed<N: Exact>(nodes: [N], edges: [(N, N)]) -> Bool {
  every edge in edges { nodes.has(edge.0) and nodes.has(edge.1) }
}

pub spec fn is_split<N: Key + Copy + Owned>(nodes: [N], edges: [(N, N)], sides: Sides<N>) -> Bool {
  are_separated(nodes, edges, sides.left, sides.right, [])
}

// The three lists have each node once between them, and no edge has both of its ends on one side.
pub spec fn are_separated<N: Exact>(
  nodes: [N],
  edges: [(N, N)],
  left: [N],
  right: [N],
  aside: [N],
) -> Bool {
  is_drawn_from(nodes, left)
    and is_drawn_from(nodes, right)
    and is_drawn_from(nodes, aside)
    and (every name in nodes {
      Int(left.has(name)) + Int(right.has(name)) + Int(aside.has(name)) == 1
    })
    and every edge in edges {
      not (left.has(edge.0) and left.has(edge.1)) and not (right.has(edge.0) and right.has(edge.1))
    }
}

pub spec fn is_drawn_from<N: Exact>(nodes: [N], names: [N]) -> Bool {
  names.all_distinct(name => name) and every name in names { nodes.has(name) }
}

// A split that sets no protected node aside.
pub spec fn is_answer<N: Key + Copy + Owned>(
  nodes: [N],
  edges: [(N, N)],
  protected: [N],
  plan: Plan<N>,
) -> Bool {
  are_separated(nodes, edges, plan.left, plan.right, plan.aside)
    and every name in protected { not plan.aside.has(name) }
}

// No answer sets fewer than `count` nodes aside.
pub spec fn needs<N: Key + Copy + Owned>(
  nodes: [N],
  edges: [(N, N)],
  protected: [N],
  count: Int,
) -> Bool {
  every plan: Plan<N> {
    if is_answer(nodes, edges, protected, plan) { plan.aside.size >= count }
  }
}

// An odd number of different nodes, each with an edge to the next, and the last to the first.
pub spec fn is_odd_loop<N: Exact>(edges: [(N, N)], names: [N]) -> Bool {
  names.size % 2 == 1
    and names.all_distinct(name => name)
    and (every i in 1..names.size { has_edge(edges, names[i - 1], names[i]) })
    and has_edge(edges, names[names.size - 1], names[0])
}

pub spec fn has_edge<N: Exact>(edges: [(N, N)], a: N, b: N) -> Bool {
  any edge in edges {
    (edge.0 == a and edge.1 == b) or (edge.0 == b and edge.1 == a)
  }
}

pub spec fn are_all_listed<N: Exact>(
  nodes: [N],
  edges: [(N, N)],
  together: [(N, N)],
  pins: [(N, Side)],
) -> Bool {
  are_listed(nodes, edges)
    and are_listed(nodes, together)
    and every pin in pins { nodes.has(pin.0) }
}

// No pair is on opposite sides, and no pinned node is on the other side.
pub spec fn are_kept<N: Exact>(
  together: [(N, N)],
  pins: [(N, Side)],
  left: [N],
  right: [N],
) -> Bool {
  (every pair in together {
    not (left.has(pair.0) and right.has(pair.1)) and not (right.has(pair.0) and left.has(pair.1))
  })
    and every pin in pins {
      if pin.1 == :left { not right.has(pin.0) } else { not left.has(pin.0) }
    }
}

pub spec fn is_split_with<N: Key + Copy + Owned>(
  nodes: [N],
  edges: [(N, N)],
  together: [(N, N)],
  pins: [(N, Side)],
  sides: Sides<N>,
) -> Bool {
  is_split(nodes, edges, sides) and are_kept(together, pins, sides.left, sides.right)
}

pub spec fn is_answer_with<N: Key + Copy + Owned>(
  nodes: [N],
  edges: [(N, N)],
  together: [(N, N)],
  pins: [(N, Side)],
  protected: [N],
  plan: Plan<N>,
) -> Bool {
  is_answer(nodes, edges, protected, plan) and are_kept(together, pins, plan.left, plan.right)
}

pub spec fn needs_with<N: Key + Copy + Owned>(
  nodes: [N],
  edges: [(N, N)],
  together: [(N, N)],
  pins: [(N, Side)],
  protected: [N],
  count: Int,
) -> Bool {
  every plan: Plan<N> {
    if is_answer_with(nodes, edges, together, pins, protected, plan) { plan.aside.size >= count }
  }
}
