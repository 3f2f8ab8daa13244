import random
import twosides/named { Sides, UnknownName, set_aside, split }
import ./model
import ./shapes

const jobs: List<Text> = ["weld", "paint", "sand", "sweep", "weld"]
const clashes: List<(Text, Text)> = [("weld", "paint"), ("paint", "sand"), ("sand", "weld")]

test "each name gets one side, even if it has no edge or is listed twice" {
  expect split(jobs, clashes[..2])
    == :sides(Sides { left: ["weld", "sand", "sweep"], right: ["paint"] })
}

test "a loop is given by name" {
  expect split(jobs, clashes) == :odd_loop(["weld", "paint", "sand"])
  expect set_aside(jobs, clashes, jobs) == :impossible(["weld", "paint", "sand"])
}

test "protection and the budget are passed on" {
  expect set_aside(jobs, clashes, ["weld", "sand"]) is :smallest(plan) and plan.aside == ["paint"]
  expect set_aside(jobs, clashes, budget: 0) is :out_of_budget(first) and first.at_least == 0
}

test "a misspelled name is refused" {
  expect split(jobs, [("weld", "pain")]) fails UnknownName { name: "pain" }
  expect set_aside(jobs, clashes, ["wled"]) fails UnknownName { name: "wled" }
  expect "{UnknownName<Text> { name: "wled" }}" == "the graph has no node called wled"
}

test "shuffled names get the model's answer" (seed: u32) {
  var rng = random.new(seed), names = List.filled_by(8, node => Int(node))
  rng.shuffle(edit names)
  (edges, protected) = (shapes.random_edges(edit rng, 8, 16), shapes.random_nodes(edit rng, 8, 4))
  match set_aside(names, edges, protected) {
    :smallest(plan) => {
      expect (plan.left + plan.right + plan.aside).sorted() == names.sorted()
      expect model.fewest_aside(8, edges, protected) == plan.aside.size
      expect not protected.any(name => plan.aside.has(name))
      for side in [plan.left, plan.right] {
        expect not edges.any(((a, b)) => side.has(a) and side.has(b))
      }
    }
    :impossible(nodes) => {
      expect model.is_real_odd_loop(edges, nodes.map(name => Size(name)))
      expect nodes.all(name => protected.has(name))
    }
    :out_of_budget(_) => panic("eight nodes used up the default budget")
  }
}
