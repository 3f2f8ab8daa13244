// Carries facts between names and their numbers. Any answer by name gives one by number that sets
// no more aside, so what's impossible by number is impossible by name.
part of named

proof fn no_sides_by_name<N: Key + Copy + Owned>(
  names: [N],
  nodes: [N],
  edges: [(N, N)],
  numbered: [(Int, Int)],
) {
  require names.size <= Size.max_items()
  require have_same_names(names, nodes), are_numbered(names, edges, numbered)
  require every sides: List<Side> { not twosides.is_split(names.size, numbered, sides) }
  claim every sides: Sides<N> { not is_split(nodes, edges, sides) }

  prove every sides: Sides<N> { not is_split(nodes, edges, sides) } by {
    by_number = names.map(name => if sides.left.has(name) { Side.left } else { Side.right })
    prove if is_split(nodes, edges, sides) { twosides.is_split(names.size, numbered, by_number) }
  }
}

proof fn answers_have_numbers<N: Key + Copy + Owned>(
  names: [N],
  nodes: [N],
  edges: [(N, N)],
  protected: [N],
  numbered: [(Int, Int)],
  kept: [Int],
) {
  require names.size <= Size.max_items()
  require have_same_names(names, nodes),
    are_numbered(names, edges, numbered),
    names.all_distinct(name => name)
  require kept.size == protected.size,
    every at, number in kept { is_number_of(names, number, protected[at]) }
  claim every plan: Plan<N> {
    if is_answer(nodes, edges, protected, plan) {
      any places: List<Place> {
        twosides.is_answer(names.size, numbered, kept, places)
          and places.count_of(:aside) <= plan.aside.size
      }
    }
  }

  prove every plan: Plan<N> {
    if is_answer(nodes, edges, protected, plan) {
      any places: List<Place> {
        twosides.is_answer(names.size, numbered, kept, places)
          and places.count_of(:aside) <= plan.aside.size
      }
    }
  } by {
    places = names.map(name => place_of(plan, name))
    prove twosides.is_answer(names.size, numbered, kept, places)
    pigeonhole(names.filter(name => plan.aside.has(name)), name => name, plan.aside)
    prove places.count_of(:aside) <= plan.aside.size
  }
}

proof fn no_pinned_sides_by_name<N: Key + Copy + Owned>(
  names: [N],
  nodes: [N],
  edges: [(N, N)],
  together: [(N, N)],
  pins: [(N, Side)],
  numbered: [(Int, Int)],
  paired: [(Int, Int)],
  pinned: [(Int, Side)],
) {
  require names.size <= Size.max_items(), have_same_names(names, nodes)
  require are_numbered(names, edges, numbered), are_numbered(names, together, paired)
  require are_pins_numbered(names, pins, pinned)
  require every sides: List<Side> {
    not twosides.is_split_with(names.size, numbered, paired, pinned, sides)
  }

  claim every sides: Sides<N> { not is_split_with(nodes, edges, together, pins, sides) }

  prove every sides: Sides<N> { not is_split_with(nodes, edges, together, pins, sides) } by {
    by_number = names.map(name => if sides.left.has(name) { Side.left } else { Side.right })
    prove if is_split_with(nodes, edges, together, pins, sides) {
      twosides.is_split_with(names.size, numbered, paired, pinned, by_number)
    }
  }
}

proof fn pinned_answers_have_numbers<N: Key + Copy + Owned>(
  names: [N],
  nodes: [N],
  edges: [(N, N)],
  together: [(N, N)],
  pins: [(N, Side)],
  protected: [N],
  numbered: [(Int, Int)],
  paired: [(Int, Int)],
  pinned: [(Int, Side)],
  kept: [Int],
) {
  require names.size <= Size.max_items(), have_same_names(names, nodes)
  require are_numbered(names, edges, numbered), are_numbered(names, together, paired)
  require are_pins_numbered(names, pins, pinned), names.all_distinct(name => name)
  require kept.size == protected.size,
    every at, number in kept { is_number_of(names, number, protected[at]) }
  claim every plan: Plan<N> {
    if is_answer_with(nodes, edges, together, pins, protected, plan) {
      any places: List<Place> {
        twosides.is_answer_with(names.size, numbered, paired, pinned, kept, places)
          and places.count_of(:aside) <= plan.aside.size
      }
    }
  } by {
    places = names.map(name => place_of(plan, name))
    prove twosides.is_answer_with(names.size, numbered, paired, pinned, kept, places)
    pigeonhole(names.filter(name => plan.aside.has(name)), name => name, plan.aside)
  }
}

proof fn conflict_has_names<N: Key + Copy + Owned>(
  names: [N],
  edges: [(N, N)],
  together: [(N, N)],
  pins: [(N, Side)],
  numbered: [(Int, Int)],
  paired: [(Int, Int)],
  pinned: [(Int, Side)],
  conflict: twosides.Conflict,
) {
  require are_numbered(names, edges, numbered), are_numbered(names, together, paired)
  require are_pins_numbered(names, pins, pinned), names.all_distinct(name => name)
  require conflict.is_real(numbered, paired, pinned)
  claim is_below(conflict, names.size)
  claim every by_name: Conflict<N> {
    if is_named(names, conflict, by_name) { by_name.is_real(edges, together, pins) }
  }

  pairs_have_names(names, edges, numbered)
  pairs_have_names(names, together, paired)
}

proof fn pairs_have_names<N: Key + Copy + Owned>(
  names: [N],
  pairs: [(N, N)],
  numbered: [(Int, Int)],
) {
  require are_numbered(names, pairs, numbered)
  claim every a: Int, b: Int {
    if has_pair(numbered, a, b) {
      0 <= a < names.size and 0 <= b < names.size and has_pair(pairs, names[a], names[b])
    }
  }
}

spec fn place_of<N: Key + Copy + Owned>(plan: Plan<N>, name: N) -> Place {
  if plan.aside.has(name) { :aside } else if plan.left.has(name) { :left } else { :right }
}

spec fn have_same_names<N: Exact>(a: [N], b: [N]) -> Bool {
  (every name in a { b.has(name) }) and every name in b { a.has(name) }
}

spec fn is_number_of<N: Exact>(names: [N], number: Int, name: N) -> Bool {
  0 <= number < names.size and names[number] == name
}

spec fn are_numbered<N: Exact>(names: [N], edges: [(N, N)], numbered: [(Int, Int)]) -> Bool {
  numbered.size == edges.size and every at, edge in numbered {
    is_number_of(names, edge.0, edges[at].0) and is_number_of(names, edge.1, edges[at].1)
  }
}

spec fn are_pins_numbered<N: Exact>(names: [N], pins: [(N, Side)], pinned: [(Int, Side)]) -> Bool {
  pinned.size == pins.size and every at, pin in pinned { is_pin_of(names, pin, pins[at]) }
}

spec fn is_pin_of<N: Exact>(names: [N], by_number: (Int, Side), by_name: (N, Side)) -> Bool {
  is_number_of(names, by_number.0, by_name.0) and by_number.1 == by_name.1
}

spec fn is_below(conflict: twosides.Conflict, size: Int) -> Bool {
  (every node in conflict.nodes() { 0 <= node < size })
    and if conflict is :chain(chain) {
      0 <= chain.first_pin.0 < size and 0 <= chain.last_pin.0 < size
    }
}

// It's the same conflict, with a name in place of each number.
spec fn is_named<N: Key + Copy + Owned>(
  names: [N],
  by_number: twosides.Conflict,
  by_name: Conflict<N>,
) -> Bool {
  by_name.nodes().size == by_number.nodes().size
    and (every at, name in by_name.nodes() { is_number_of(names, by_number.nodes()[at], name) })
    and match by_number {
      :odd_loop(ring) => by_name is :odd_loop(named_ring) and named_ring.ties == ring.ties
      :chain(chain) => by_name is :chain(named_chain)
        and named_chain.ties == chain.ties
        and is_pin_of(names, chain.first_pin, named_chain.first_pin)
        and is_pin_of(names, chain.last_pin, named_chain.last_pin)
    }
}
