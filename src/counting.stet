// Lemmas about how many nodes pass a test, and what they weigh. Nothing here is compiled.

pub spec fn count_nodes(size: Int, passes: fn(Int) -> Bool) -> Int {
  claim result >= 0

  if size <= 0 { 0 } else { count_nodes(size - 1, passes) + Int(passes(size - 1)) }
}

// Two sets that share no node, inside a third.
pub proof fn counts_add(size: Int, a: fn(Int) -> Bool, b: fn(Int) -> Bool, both: fn(Int) -> Bool) {
  require every node in 0..size { Int(a(node)) + Int(b(node)) <= Int(both(node)) }
  claim count_nodes(size, a) + count_nodes(size, b) <= count_nodes(size, both)

  if size > 0 { counts_add(size - 1, a, b, both) }
}

pub proof fn count_grows(size: Int, few: fn(Int) -> Bool, many: fn(Int) -> Bool) {
  require every node in 0..size {
    if few(node) { many(node) }
  }

  claim count_nodes(size, few) <= count_nodes(size, many)
  claim if any node in 0..size { many(node) and not few(node) } {
    count_nodes(size, few) < count_nodes(size, many)
  }

  if size > 0 { count_grows(size - 1, few, many) }
}

// A list that has no passing node twice has no more of them than there are.
pub proof fn count_listed(size: Int, nodes: [Size], passes: fn(Int) -> Bool) {
  require every i, node in nodes {
    if passes(node) {
      node < size and every j in 0..i { nodes[j] != node }
    }
  }

  claim nodes.count(node => passes(node)) <= count_nodes(size, passes)

  count_listed_below(size, nodes, passes)
}

proof fn count_listed_below(size: Int, nodes: [Size], passes: fn(Int) -> Bool) {
  require every i, node in nodes {
    if passes(node) {
      every j in 0..i { nodes[j] != node }
    }
  }

  claim nodes.count(node => node < size and passes(node)) <= count_nodes(size, passes)

  if size > 0 { count_listed_below(size - 1, nodes, passes) }
}

// A list that has every passing node is at least as long as there are of them.
pub proof fn count_covered(size: Int, nodes: [Size], passes: fn(Int) -> Bool) {
  require every node in 0..size {
    if passes(node) {
      any other in nodes { other == node }
    }
  }

  claim count_nodes(size, passes) <= nodes.count(node => node < size)

  if size > 0 { count_covered(size - 1, nodes, passes) }
}

// Different nodes weigh no more than all the nodes do.
pub proof fn sum_listed(weights: [Int], nodes: [Size]) {
  require nodes.all_distinct(node => node), every weight in weights { weight >= 0 }
  decreases nodes.size
  claim nodes.sum(node => weights.get(node) else 0) <= weights.sum()

  if nodes.last() is some(last) {
    rest = nodes[..nodes.size - 1]
    others = if last < weights.size { weights.with_item_at(last, 0) } else { weights }
    sum_listed(others, rest)
  }
}
