// Slow, obvious answers, written from the spec's words. Nothing here calls the package.

// Tries every way to put the nodes on two sides.
pub fn can_be_split(node_count: Size, edges: [(Int, Int)]) -> Bool {
  for sides in 0..1 << node_count {
    if edges.all(((a, b)) => ((sides >> a) & 1) != ((sides >> b) & 1)) { return true }
  }

  false
}

pub fn is_real_odd_loop(edges: [(Int, Int)], nodes: [Size]) -> Bool {
  given = Set.of(edges)
  for at, node in nodes {
    next = nodes[(at + 1) % nodes.size]
    if not given.has((node, next)) and not given.has((next, node)) { return false }
  }

  nodes.size % 2 == 1 and Set.of(nodes).size == nodes.size
}
