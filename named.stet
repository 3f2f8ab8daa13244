// The package's two calls, for nodes that have names. A name can be anything that's a Map's key.
//
// `nodes` lists every node, even one that has no edge. An edge or a protected node that isn't in it
// is refused, since a misspelling would otherwise leave the real node unseparated or unprotected.

pub module

import ./twosides { Steps, default_budget }

// Each list is in the order of `nodes`.
pub data Sides<N: Owned> { left: List<N>, right: List<N> }

pub data Plan<N: Owned> {
  left: List<N>,
  right: List<N>,
  aside: List<N>,
  at_least: Size,
  steps: Steps,
}

pub type Split<N: Owned> = sides(Sides<N>) | odd_loop(List<N>)
pub type Outcome<N: Owned> = smallest(Plan<N>) | out_of_budget(Plan<N>) | impossible(List<N>)

pub data UnknownName<N: Owned> { name: N }

UnknownName<N: Owned + Shown> is Shown {
  fn text(self) -> Text { "the graph has no node called {@name}" }
}

pub fn split<N: Key + Copy + Owned>(nodes: [N], edges: [(N, N)]) -> Split<N> fails UnknownName<N> {
  numbering = Numbering(nodes)
  numbered = numbering.edges(edges)
  answer = twosides.split(numbering.names.size, numbered) catch e {
    panic("a name got a bad number: {e}")
  }

  match answer {
    :sides(sides) => :sides(Sides {
      left: numbering.those_at(sides, :left),
      right: numbering.those_at(sides, :right),
    })
    :odd_loop(numbers) => :odd_loop(numbers.map(number => numbering.names[number]))
  }
}

pub fn set_aside<N: Key + Copy + Owned>(
  nodes: [N],
  edges: [(N, N)],
  protected: [N] = [],
  budget: Steps = default_budget,
) -> Outcome<N> fails UnknownName<N> {
  numbering = Numbering(nodes)
  (numbered, kept) = (numbering.edges(edges), protected.map(name => numbering.number(name)))
  answer = twosides.set_aside(numbering.names.size, numbered, kept, budget) catch e {
    panic("a name got a bad number: {e}")
  }

  match answer {
    :smallest(plan) => :smallest(numbering.plan(plan))
    :out_of_budget(plan) => :out_of_budget(numbering.plan(plan))
    :impossible(numbers) => :impossible(numbers.map(number => numbering.names[number]))
  }
}

type Numbering<N: Key + Copy + Owned> { names: List<N>, numbers: Map<N, Int> }

// A name that's listed twice is one node.
fn Numbering.new(nodes: [N]) -> Numbering<N> {
  names = Set.of(nodes).keys()
  var numbers = Map<N, Int>()
  for number, name in names { numbers[name] = number }
  Numbering { names, numbers }
}

fn Numbering.number(self, name: N) -> Int fails UnknownName<N> {
  @numbers.get(name) else fail UnknownName { name }
}

fn Numbering.edges(self, edges: [(N, N)]) -> List<(Int, Int)> fails UnknownName<N> {
  edges.map(((a, b)) => (@number(a), @number(b)))
}

fn Numbering.those_at<N: Key + Copy + Owned, P: Equal>(self, places: [P], wanted: P) -> List<N> {
  var names = List<N>()
  for number, place in places {
    if place == wanted { names.push(@names[number]) }
  }

  names
}

fn Numbering.plan(self, plan: twosides.Plan) -> Plan<N> {
  Plan {
    left: @those_at(plan.places, :left),
    right: @those_at(plan.places, :right),
    aside: @those_at(plan.places, :aside),
    at_least: plan.at_least,
    steps: plan.steps,
  }
}
