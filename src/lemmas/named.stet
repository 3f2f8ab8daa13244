// Carries facts between names and their numbers. Any answer by name gives one by number that sets
// no more aside, so what's impossible by number is impossible by name.
part of named

proof fn no_sides_by_name<N: Key + Copy + Owned>(
  names: [N],
  nodes: [N],
  edges: [(N, N)],
  numbered: [(Int, Int)],
) {
  require names.size <= Size.max_items()
  require have_same_names(names, nodes), are_numbered(names, edges, numbered)
  require every sides: List<Side> { not twosides.is_split(names.size, numbered, sides) }
  claim every sides: Sides<N> { not is_split(nodes, edges, sides) }

  prove every sides: Sides<N> { not is_split(nodes, edges, sides) } by {
    by_number = names.map(name => if sides.left.has(name) { Side.left } else { Side.right })
    prove if is_split(nodes, edges, sides) { twosides.is_split(names.size, numbered, by_number) }
  }
}

proof fn answers_have_numbers<N: Key + Copy + Owned>(
  names: [N],
  nodes: [N],
  edges: [(N, N)],
  protected: [N],
  numbered: [(Int, Int)],
  kept: [Int],
) {
  require names.size <= Size.max_items()
  require have_same_names(names, nodes),
    are_numbered(names, edges, numbered),
    names.all_distinct(name => name)
  require kept.size == protected.size,
    every at, number in kept { is_number_of(names, number, protected[at]) }
  claim every plan: Plan<N> {
    if is_answer(nodes, edges, protected, plan) {
      any places: List<Place> {
        twosides.is_answer(names.size, numbered, kept, places)
          and places.count_of(:aside) <= plan.aside.size
      }
    }
  }

  prove every plan: Plan<N> {
    if is_answer(nodes, edges, protected, plan) {
      any places: List<Place> {
        twosides.is_answer(names.size, numbered, kept, places)
          and places.count_of(:aside) <= plan.aside.size
      }
    }
  } by {
    places = names.map(name => place_of(plan, name))
    prove twosides.is_answer(names.size, numbered, kept, places)
    pigeonhole(names.filter(name => plan.aside.has(name)), name => name, plan.aside)
    prove places.count_of(:aside) <= plan.aside.size
  }
}

spec fn place_of<N: Key + Copy + Owned>(plan: Plan<N>, name: N) -> Place {
  if plan.aside.has(name) { :aside } else if plan.left.has(name) { :left } else { :right }
}

spec fn have_same_names<N: Exact>(a: [N], b: [N]) -> Bool {
  (every name in a { b.has(name) }) and every name in b { a.has(name) }
}

spec fn is_number_of<N: Exact>(names: [N], number: Int, name: N) -> Bool {
  0 <= number < names.size and names[number] == name
}

spec fn are_numbered<N: Exact>(names: [N], edges: [(N, N)], numbered: [(Int, Int)]) -> Bool {
  numbered.size == edges.size and every at, edge in numbered {
    is_number_of(names, edge.0, edges[at].0) and is_number_of(names, edge.1, edges[at].1)
  }
}
