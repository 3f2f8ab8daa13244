// A link is an edge that's on no loop, and clusters are the connected pieces without the links.
import twosides { set_aside }
import twosides/named
import ./shapes

test "a chain of nine groups loses two nodes of each, by number or by name" {
  edges = shapes.chain_of_groups(9)
  expect set_aside(36, edges, budget: 100_000) is :smallest(plan) and plan.aside.size == 18

  names = List.filled_by(36, node => "part {node}")
  pairs = edges.map(((a, b)) => (names[a], names[b]))
  expect named.set_aside(names, pairs, budget: 100_000) is :smallest(by_name)
    and by_name.aside.size == 18
}
