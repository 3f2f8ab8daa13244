import random
import twosides
import twosides/named {
  Chain, Conflict, Loop, Plan, Sides, UnknownName, set_aside, set_aside_with, split, split_with,
}
import ./helpers/boards
import ./helpers/model
import ./helpers/shapes

const jobs: List<Text> = ["weld", "paint", "sand", "sweep", "weld"]
const clashes: List<(Text, Text)> = [("weld", "paint"), ("paint", "sand"), ("sand", "weld")]

test "each name gets one side, even if it has no edge or is listed twice" {
  expect split(jobs, clashes[..2])
    == :sides(Sides { left: ["weld", "sand", "sweep"], right: ["paint"] })
}

test "a loop is given by name" {
  expect split(jobs, clashes) == :odd_loop(["weld", "paint", "sand"])
  expect set_aside(jobs, clashes, jobs) == :impossible(["weld", "paint", "sand"])
}

test "protection and the budget are passed on" {
  expect set_aside(jobs, clashes, ["weld", "sand"]) is :smallest(plan) and plan.aside == ["paint"]
  expect set_aside(jobs, clashes, budget: 0) is :out_of_budget(first) and first.at_least == 0
}

test "evening takes the first name first, and counts one that's listed twice as one" {
  sides = Sides<Text> { left: ["sand", "sweep"], right: ["weld", "paint"] }
  plan = Plan<Text> { left: sides.left, right: sides.right, aside: [], at_least: 0, steps: 0 }
  expect split(jobs, [], even: true) == :sides(sides)
  expect split_with(jobs, [], even: true) == :sides(sides)
  expect set_aside(jobs, [], even: true) == :smallest(plan)
  expect set_aside_with(jobs, [], even: true) == :smallest(plan)
}

test "a misspelled name is refused" {
  expect split(jobs, [("weld", "pain")]) fails UnknownName { name: "pain" }
  expect set_aside(jobs, clashes, ["wled"]) fails UnknownName { name: "wled" }
  expect split_with(jobs, [], together: [("snad", "weld")]) fails UnknownName { name: "snad" }
  expect split_with(jobs, [], pins: [("swep", :left)]) fails UnknownName { name: "swep" }
  expect set_aside_with(jobs, [], together: [("weld", "snad")]) fails UnknownName { name: "snad" }
  expect set_aside_with(jobs, [], pins: [("swep", :right)]) fails UnknownName { name: "swep" }
  expect "{UnknownName<Text> { name: "wled" }}" == "the graph has no node called wled"
}

test "the first unknown name is looked for in the edges, pairs, pins and protected names, in turn" {
  names: List<Text> = ["0", "1", "2"]
  edges: List<(Text, Text)> = [("7", "6")]
  together: List<(Text, Text)> = [("0", "8")]
  pins: List<(Text, twosides.Side)> = [("9", :left)]
  expect set_aside_with(names, edges, together, pins, ["10"]) fails UnknownName { name: "7" }
  expect set_aside_with(names, [], together, pins, ["10"]) fails UnknownName { name: "8" }
  expect set_aside_with(names, [], [], pins, ["10"]) fails UnknownName { name: "9" }
  expect set_aside_with(names, [], [], [], ["10"]) fails UnknownName { name: "10" }
  expect set_aside(names, edges, ["10"]) fails UnknownName { name: "7" }
  expect set_aside(names, [], ["10"]) fails UnknownName { name: "10" }
}

test "no names need no budget, even with evening" {
  plan = Plan<Text> { left: [], right: [], aside: [], at_least: 0, steps: 0 }
  expect set_aside<Text>([], [], budget: 0, even: true) == :smallest(plan)
  expect set_aside_with<Text>([], [], budget: 0, even: true) == :smallest(plan)
}

test "shuffled names get the model's answer" (seed: u32) {
  var rng = random.new(seed), names = List.filled_by(8, node => Int(node))
  rng.shuffle(edit names)
  (edges, protected) = (shapes.random_edges(edit rng, 8, 16), shapes.random_nodes(edit rng, 8, 4))
  match set_aside(names, edges, protected) {
    :smallest(plan) => {
      expect (plan.left + plan.right + plan.aside).sorted() == names.sorted()
      expect model.fewest_aside(8, edges, protected) == plan.aside.size
      expect not protected.any(name => plan.aside.has(name))
      for side in [plan.left, plan.right] {
        expect not edges.any(((a, b)) => side.has(a) and side.has(b))
      }
    }
    :impossible(nodes) => {
      expect model.is_real_odd_loop(edges, nodes.map(name => Size(name)))
      expect nodes.all(name => protected.has(name))
    }
    :out_of_budget(_) => panic("eight nodes used up the default budget")
  }
}

test "a plan that ran out of budget still has two sides, a bound and its steps" {
  second: List<(Text, Text)> = [("cut", "drill"), ("drill", "pack"), ("pack", "cut")]
  :smallest(first) = set_aside(jobs, clashes) else panic("expected :smallest")

  // There's one step too few for both triangles.
  :out_of_budget(plan) = set_aside(
    jobs + ["cut", "drill", "pack"],
    clashes + second,
    budget: 2 * first.steps - 1,
  ) else panic("expected :out_of_budget")
  expect plan.left == ["weld", "sweep", "cut"] and plan.right == ["paint", "drill"]
  expect plan.aside == ["sand", "pack"] and plan.at_least == 1 and plan.steps >= 2 * first.steps
}

// The names aren't in the order of their numbers, so a sorted list would be noticed.
fn name_of(node: Int) -> Text { "job {100 - node}" }

fn renamed(plan: twosides.Plan) -> Plan<Text> {
  nodes = List.filled_by(plan.places.size, node => Int(node))
  Plan {
    left: nodes.filter(node => plan.places[node] == :left).map(node => name_of(node)),
    right: nodes.filter(node => plan.places[node] == :right).map(node => name_of(node)),
    aside: plan.aside.map(node => name_of(node)),
    at_least: plan.at_least,
    steps: plan.steps,
  }
}

test "names get the same answers as numbers, at any budget" (seed: u32) {
  var rng = random.new(seed)
  (edge_count, protected_count) = (rng.below(50), rng.below(10))
  edges = shapes.random_edges(edit rng, 16, edge_count)
  protected = shapes.random_nodes(edit rng, 16, protected_count)
  nodes = List.filled_by(16, node => Int(node))
  names = (nodes + shapes.random_nodes(edit rng, 16, 3)).map(node => name_of(node))
  pairs = edges.map(((a, b)) => (name_of(a), name_of(b)))

  even = each(false, true)
  expect split(names, pairs, even) == match twosides.split(16, edges, even) {
    :sides(sides) => :sides(Sides {
      left: nodes.filter(node => sides[node] == :left).map(node => name_of(node)),
      right: nodes.filter(node => sides[node] == :right).map(node => name_of(node)),
    })
    :odd_loop(ring) => :odd_loop(ring.map(node => name_of(node)))
  }

  for budget in [0, 30, 100, 300, 1_000, 3_000, twosides.default_budget] {
    outcome = set_aside(names, pairs, protected.map(node => name_of(node)), budget, even)
    expect outcome == match twosides.set_aside(16, edges, protected, budget, even) {
      :smallest(plan) => :smallest(renamed(plan))
      :out_of_budget(plan) => :out_of_budget(renamed(plan))
      :impossible(ring) => :impossible(ring.map(node => name_of(node)))
    }
  }
}

fn renamed_conflict(conflict: twosides.Conflict) -> Conflict<Text> {
  nodes = boards.nodes_of(conflict).map(node => name_of(node))
  match conflict {
    :odd_loop(ring) => :odd_loop(Loop { nodes, ties: ring.ties })
    :chain(chain) => :chain(Chain {
      nodes,
      ties: chain.ties,
      first_pin: (nodes[0], chain.first_pin.1),
      last_pin: (nodes[nodes.size - 1], chain.last_pin.1),
    })
  }
}

test "names get the same answers as numbers, with pins and pairs" (seed: u32) {
  var rng = random.new(seed)
  (board, protected_count) = (boards.random_board(edit rng, 8), rng.below(10))
  protected = shapes.random_nodes(edit rng, 8, protected_count)
  nodes = List.filled_by(8, node => Int(node))
  names = (nodes + shapes.random_nodes(edit rng, 8, 3)).map(node => name_of(node))
  edges = board.edges.map(((a, b)) => (name_of(a), name_of(b)))
  together = board.together.map(((a, b)) => (name_of(a), name_of(b)))
  pins = board.pins.map(((node, side)) => (name_of(node), side))

  even = each(false, true)
  by_number = twosides.split_with(8, board.edges, board.together, board.pins, even)
  expect split_with(names, edges, together, pins, even) == match by_number {
    :sides(sides) => :sides(Sides {
      left: nodes.filter(node => sides[node] == :left).map(node => name_of(node)),
      right: nodes.filter(node => sides[node] == :right).map(node => name_of(node)),
    })
    :conflict(conflict) => :conflict(renamed_conflict(conflict))
  }

  kept = protected.map(node => name_of(node))
  for budget in [0, 100, 1_000, twosides.default_budget] {
    outcome =
      twosides.set_aside_with(8, board.edges, board.together, board.pins, protected, budget, even)
    expect set_aside_with(names, edges, together, pins, kept, budget, even) == match outcome {
      :smallest(plan) => :smallest(renamed(plan))
      :out_of_budget(plan) => :out_of_budget(renamed(plan))
      :impossible(conflict) => :impossible(renamed_conflict(conflict))
    }
  }
}

test "shuffled names get the model's answer, with pins and pairs" (seed: u32) {
  var rng = random.new(seed), names = List.filled_by(7, node => Int(node))
  rng.shuffle(edit names)
  var board = boards.random_board(edit rng, 7)
  match split_with(names, board.edges, board.together, board.pins) {
    :sides(_) => expect board.fewest_aside() == 0
    :conflict(conflict) => board.expect_real(conflict)
  }

  board.protected = shapes.random_nodes(edit rng, 7, 4)
  match set_aside_with(names, board.edges, board.together, board.pins, board.protected) {
    :smallest(plan) => expect board.fewest_aside() == plan.aside.size
    :impossible(conflict) => board.expect_real(conflict)
    :out_of_budget(_) => panic("seven nodes used up the default budget")
  }
}
