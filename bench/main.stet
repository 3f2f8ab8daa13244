// Times the package on graphs of several kinds, with the default budget.
import random
import twosides { Plan, Side, default_budget }

type Edges = List<(Int, Int)>

// One generator draws every random graph, from a fixed seed. So adding, removing or moving a row
// that draws from it changes the random graphs after it, and README.md's figures for them.
fn main() {
  var rng = random.new(1)
  time_fixed_graphs()
  time_drawn_graphs(edit rng)
  time_pins(edit rng)
  time_evening(edit rng)
  time_whole_budget(edit rng)
}

fn time_fixed_graphs() {
  time("ring", 1_000_001, List.filled_by(1_000_001, node => (Int(node), (node + 1) % 1_000_001)))
  time("separate triangles", 900_000, triangles(300_000, is_chained: false))
  time("chained triangles", 3_000, triangles(1_000, is_chained: true))
  time("chained cliques", 400_000, chained_cliques(100_000))
  for width in [100, 300, 1_000] {
    size = width * width
    wrong = List.filled_by(20, at => (37 * at, size - 1 - 37 * at))
    time("grid with 20 wrong edges", size, grid(width) + wrong)
  }

  for count in [2_000, 5_000] {
    time("triangles through a protected node", 2 * count + 1, windmill(count), protected: [0])
  }
}

fn time_drawn_graphs(edit rng: random.Rng) {
  for (width, faults) in [(30, 30), (30, 80), (100, 100), (100, 300), (1_000, 30)] {
    edges = grid(width) + diagonals(edit rng, width, faults)
    time("grid with {faults} diagonals", width * width, edges)
  }

  for (size, faults) in [(1_000, 40), (1_000, 70), (100_000, 10)] {
    time("two sides and {faults} strays", size, two_sides(edit rng, size, faults))
  }

  for (size, count) in [(50, 400), (100, 200), (100, 300), (200, 300), (100_000, 300_000)] {
    time("random", size, random_edges(edit rng, size, count))
  }
}

fn time_pins(edit rng: random.Rng) {
  chain = chained_cliques(50_000)
  cliques = chain.filter(((a, b)) => a / 4 == b / 4)
  links = chain.filter(((a, b)) => a / 4 != b / 4)
  time("pinned cliques", 200_000, cliques, [], all_left(200_000))
  time("paired cliques", 200_000, cliques, links, [(0, :right)])
  for size in [400, 1_000] {
    path = List.filled_by(size - 1, node => (Int(node), node + 1))
    time("pinned path", size, path, [], all_left(size))
  }

  (edges, together) = (random_edges(edit rng, 2_000, 3_000), random_edges(edit rng, 2_000, 200))
  pins = List.filled_by(200, node => (Int(node), Side.all[node % 2]))
  time("random", 2_000, edges, together, pins)
}

fn time_evening(edit rng: random.Rng) {
  time_split("lone nodes", 1_000_000, [])
  time_split("grid", 1_000_000, grid(1_000))
  time_split("small groups", 1_000_000, two_sides(edit rng, 1_000_000, 0)[..400_000])
}

// How long the default budget lasts on a large board.
fn time_whole_budget(edit rng: random.Rng) {
  time("random", 200_000, random_edges(edit rng, 200_000, 500_000))
}

// Times `set_aside`, or `set_aside_with` if there are pairs or pins.
fn time(
  name: Str,
  node_count: Size,
  edges: [(Int, Int)],
  together: [(Int, Int)] = [],
  pins: [(Int, Side)] = [],
  protected: [Int] = [],
) {
  start = Clock.monotonic()
  plan = plan_for(node_count, edges, together, pins, protected)
    else panic("the protected nodes have no conflict")
  elapsed = Clock.monotonic() - start
  sizes = "{node_count} nodes, {edges.size} edges, {together.size} pairs, {pins.size} pins"
  Console.print("{name} ({sizes}): {summary_of(plan)}, {elapsed.ms()} ms")
}

fn plan_for(
  node_count: Size,
  edges: [(Int, Int)],
  together: [(Int, Int)],
  pins: [(Int, Side)],
  protected: [Int],
) -> Plan? {
  if together.is_empty() and pins.is_empty() {
    :smallest(plan) | :out_of_budget(plan) =
      twosides.set_aside(node_count, edges, protected) else return none
    return plan
  }

  :smallest(plan) | :out_of_budget(plan) =
    twosides.set_aside_with(node_count, edges, together, pins, protected) else return none
  plan
}

fn summary_of(plan: Plan) -> Text {
  if plan.steps > default_budget {
    return "{plan.at_least} to {plan.aside.size} aside, out of budget"
  }

  "{plan.aside.size} aside, {plan.steps.with_commas()} steps"
}

// Times `split`, without evening and with it.
fn time_split(name: Str, node_count: Size, edges: [(Int, Int)]) {
  for even in [false, true] {
    start = Clock.monotonic()
    :sides(sides) = twosides.split(node_count, edges, even) else panic("it has no odd loop")
    elapsed = Clock.monotonic() - start
    summary = "{sides.count(side => side == :left)} on the left, {elapsed.ms()} ms"
    Console.print("{name} ({node_count} nodes, {edges.size} edges, even: {even}): {summary}")
  }
}

fn all_left(size: Size) -> List<(Int, Side)> {
  List.filled_by(size, node => (Int(node), Side.left))
}

fn triangles(count: Size, is_chained: Bool) -> Edges {
  var edges: Edges = []
  for first in 0..3 * count by 3 {
    edges.extend([(first, first + 1), (first + 1, first + 2), (first + 2, first)])
    if is_chained and first > 0 { edges.push((first - 1, first)) }
  }

  edges
}

fn windmill(count: Size) -> Edges {
  var edges: Edges = []
  for a in 1..2 * count by 2 { edges.extend([(0, a), (a, a + 1), (a + 1, 0)]) }
  edges
}

fn chained_cliques(count: Size) -> Edges {
  var edges: Edges = []
  for node in 1..4 * count {
    if node % 4 == 0 { edges.push((node - 1, node)) }
    for other in node - node % 4..node { edges.push((other, node)) }
  }

  edges
}

fn grid(width: Size) -> Edges {
  var edges: Edges = []
  for node in 0..width * width {
    if node % width > 0 { edges.push((node - 1, node)) }
    if node >= width { edges.push((node - width, node)) }
  }

  edges
}

// Edges across random squares of a grid.
fn diagonals(edit rng: random.Rng, width: Size, count: Size) -> Edges {
  var edges: Edges = []
  for _ in 0..count {
    corner = rng.below(width - 1) * width + rng.below(width - 1)
    edges.push((corner, corner + width + 1))
  }

  edges
}

// Random edges between even and odd nodes, and a few stray nodes that have edges to both.
fn two_sides(edit rng: random.Rng, size: Size, strays: Size) -> Edges {
  var edges: Edges = []
  for _ in 0..3 * size {
    edges.push((2 * rng.below(size / 2), 2 * rng.below(size / 2) + 1))
  }

  for _ in 0..strays {
    stray = rng.below(size)
    for _ in 0..6 { edges.push((stray, rng.below(size))) }
  }

  edges
}

fn random_edges(edit rng: random.Rng, size: Size, count: Size) -> Edges {
  var edges: Edges = []
  for _ in 0..count { edges.push((rng.below(size), rng.below(size))) }
  edges
}
