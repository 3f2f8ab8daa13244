// Times the package on graphs of several kinds, with the default budget.
import random
import twosides { Side }

type Edges = List<(Int, Int)>

fn main() {
  var rng = random.new(1)
  time("ring", 1_000_001, List.filled_by(1_000_001, node => (Int(node), (node + 1) % 1_000_001)))
  time("separate triangles", 900_000, triangles(300_000, is_chained: false))
  time("chained triangles", 3_000, triangles(1_000, is_chained: true))
  time("chained cliques", 400_000, chained_cliques(100_000))
  for (width, faults) in [(30, 30), (30, 80), (100, 100), (100, 300), (1_000, 30)] {
    time("grid with {faults} diagonals", width * width, grid(edit rng, width, faults))
  }

  for (size, faults) in [(1_000, 40), (1_000, 70), (100_000, 10)] {
    time("two sides and {faults} strays", size, two_sides(edit rng, size, faults))
  }

  for (size, count) in [(50, 400), (100, 200), (100, 300), (200, 300), (100_000, 300_000)] {
    time("random", size, random_edges(edit rng, size, count))
  }

  time_pins(edit rng)
  time_evening("lone nodes", 1_000_000, [])
  time_evening("grid", 1_000_000, grid(edit rng, 1_000, 0))
  time_evening("small groups", 1_000_000, two_sides(edit rng, 1_000_000, 0)[..400_000])
  time("random", 200_000, random_edges(edit rng, 200_000, 500_000))
  for width in [100, 300, 1_000] {
    size = width * width
    wrong = List.filled_by(20, at => (37 * at, size - 1 - 37 * at))
    time("grid with 20 wrong edges", size, grid(edit rng, width, 0) + wrong)
  }

  for count in [2_000, 5_000] {
    time("triangles through a protected node", 2 * count + 1, windmill(count), protected: [0])
  }
}

fn time_evening(name: Str, node_count: Size, edges: [(Int, Int)]) {
  for even in [false, true] {
    start = Clock.monotonic()
    :sides(sides) = twosides.split(node_count, edges, even) else panic("it has no odd loop")
    elapsed = Clock.monotonic() - start
    summary = "{sides.count(side => side == :left)} on the left, {elapsed.ms()} ms"
    Console.print("{name} ({node_count} nodes, {edges.size} edges, even: {even}): {summary}")
  }
}

fn time_pins(edit rng: random.Rng) {
  chain = chained_cliques(50_000)
  cliques = chain.filter(((a, b)) => a / 4 == b / 4)
  links = chain.filter(((a, b)) => a / 4 != b / 4)
  time_with("pinned cliques", 200_000, cliques, [], all_left(200_000))
  time_with("paired cliques", 200_000, cliques, links, [(0, :right)])
  for size in [400, 1_000] {
    path = List.filled_by(size - 1, node => (Int(node), node + 1))
    time_with("pinned path", size, path, [], all_left(size))
  }

  (edges, together) = (random_edges(edit rng, 2_000, 3_000), random_edges(edit rng, 2_000, 200))
  pins = List.filled_by(200, node => (Int(node), Side.all[node % 2]))
  time_with("random", 2_000, edges, together, pins)
}

fn all_left(size: Size) -> List<(Int, Side)> {
  List.filled_by(size, node => (Int(node), Side.left))
}

fn time_with(
  name: Str,
  node_count: Size,
  edges: [(Int, Int)],
  together: [(Int, Int)],
  pins: [(Int, Side)],
) {
  start = Clock.monotonic()
  outcome = twosides.set_aside_with(node_count, edges, together, pins)
  elapsed = Clock.monotonic() - start
  :smallest(plan) | :out_of_budget(plan) = outcome else panic("nothing was protected")
  sizes = "{node_count} nodes, {edges.size} edges, {together.size} pairs, {pins.size} pins"
  summary = "{plan.at_least} to {plan.aside.size} aside, {plan.steps.with_commas()} steps"
  Console.print("{name} ({sizes}): {summary}, {elapsed.ms()} ms")
}

fn time(name: Str, node_count: Size, edges: [(Int, Int)], protected: [Int] = []) {
  start = Clock.monotonic()
  summary = match twosides.set_aside(node_count, edges, protected) {
    :smallest(plan) => "{plan.aside.size} aside, {plan.steps.with_commas()} steps"
    :out_of_budget(plan) => "{plan.at_least} to {plan.aside.size} aside, out of budget"
    :impossible(_) => panic("the protected nodes have no loop")
  }

  elapsed = Clock.monotonic() - start
  Console.print("{name} ({node_count} nodes, {edges.size} edges): {summary}, {elapsed.ms()} ms")
}

fn triangles(count: Size, is_chained: Bool) -> Edges {
  var edges: Edges = []
  for first in 0..3 * count by 3 {
    edges.extend([(first, first + 1), (first + 1, first + 2), (first + 2, first)])
    if is_chained and first > 0 { edges.push((first - 1, first)) }
  }

  edges
}

fn windmill(count: Size) -> Edges {
  var edges: Edges = []
  for a in 1..2 * count by 2 { edges.extend([(0, a), (a, a + 1), (a + 1, 0)]) }
  edges
}

fn chained_cliques(count: Size) -> Edges {
  var edges: Edges = []
  for node in 1..4 * count {
    if node % 4 == 0 { edges.push((node - 1, node)) }
    for other in node - node % 4..node { edges.push((other, node)) }
  }

  edges
}

fn grid(edit rng: random.Rng, width: Size, diagonals: Size) -> Edges {
  var edges: Edges = []
  for node in 0..width * width {
    if node % width > 0 { edges.push((node - 1, node)) }
    if node >= width { edges.push((node - width, node)) }
  }

  for _ in 0..diagonals {
    corner = rng.below(width - 1) * width + rng.below(width - 1)
    edges.push((corner, corner + width + 1))
  }

  edges
}

// Random edges between even and odd nodes, and a few stray nodes that have edges to both.
fn two_sides(edit rng: random.Rng, size: Size, strays: Size) -> Edges {
  var edges: Edges = []
  for _ in 0..3 * size {
    edges.push((2 * rng.below(size / 2), 2 * rng.below(size / 2) + 1))
  }

  for _ in 0..strays {
    stray = rng.below(size)
    for _ in 0..6 { edges.push((stray, rng.below(size))) }
  }

  edges
}

fn random_edges(edit rng: random.Rng, size: Size, count: Size) -> Edges {
  var edges: Edges = []
  for _ in 0..count { edges.push((rng.below(size), rng.below(size))) }
  edges
}
