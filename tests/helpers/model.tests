// Slow, obvious answers, written from the spec's words. Nothing here calls the package.

// Tries every way to put the nodes on two sides.
pub fn can_be_split(node_count: Size, edges: [(Int, Int)]) -> Bool {
  for sides in 0..1 << node_count {
    if edges.all(((a, b)) => ((sides >> a) & 1) != ((sides >> b) & 1)) { return true }
  }

  false
}

pub fn is_real_odd_loop(edges: [(Int, Int)], nodes: [Size]) -> Bool {
  given = Set.of(edges)
  for at, node in nodes {
    next = nodes[(at + 1) % nodes.size]
    if not given.has((node, next)) and not given.has((next, node)) { return false }
  }

  nodes.size % 2 == 1 and Set.of(nodes).size == nodes.size
}

// The nodes that no path joins to an earlier one.
pub fn first_of_each_part(node_count: Size, edges: [(Int, Int)]) -> Set<Int> {
  var firsts = List.filled_by(node_count, node => Int(node))
  for _ in 0..node_count {
    for (a, b) in edges {
      first = min(firsts[a], firsts[b])
      firsts[a] = first
      firsts[b] = first
    }
  }

  Set.of(firsts)
}

// The edges that are on a loop: their ends are still joined when every listing of the pair is gone.
pub fn without_links(edges: [(Int, Int)]) -> List<(Int, Int)> {
  edges.filter(((a, b)) => {
    reached_from(a, edges.filter(edge => edge != (a, b) and edge != (b, a))).has(b)
  })
}

pub fn reached_from(start: Int, edges: [(Int, Int)]) -> Set<Int> {
  var reached = Set.of([start])
  loop {
    count = reached.size
    for (a, b) in edges {
      if reached.has(a) != reached.has(b) { reached.extend([a, b]) }
    }

    if reached.size == count { return reached }
  }
}

// Tries every way to put each node on the left, on the right or aside. It's none if no way works.
pub fn fewest_aside(node_count: Size, edges: [(Int, Int)], protected: [Int]) -> Int? {
  var places = List<Place>()
  fewest_from(edit places, node_count, Set.of(edges), protected)
}

type Place = left | right | aside

fn fewest_from(
  edit places: List<Place>,
  node_count: Size,
  edges: Set<(Int, Int)>,
  protected: [Int],
) -> Int? {
  node = places.size
  if node == node_count { return places.count(place => place == :aside) }

  var counts = List<Int>()
  for place in Place.all {
    places.push(place)
    var is_allowed = place != :aside or not protected.has(node)
    for other in 0..=node {
      share_a_side = place != :aside and places[other] == place
      if share_a_side and (edges.has((node, other)) or edges.has((other, node))) {
        is_allowed = false
      }
    }

    if is_allowed and fewest_from(edit places, node_count, edges, protected) is some(count) {
      counts.push(count)
    }

    _ = places.pop()
  }

  counts.min()
}
