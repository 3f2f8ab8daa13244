// A node is forced aside if it has an edge to itself, or is pinned to both sides.
import twosides { Side, set_aside }
import ./boards { Board }
import ./set_aside_with { smallest_plan }
import ./shapes

fn self_edges(count: Size) -> shapes.Edges { List.filled_by(count, node => (Int(node), Int(node))) }

test "a grid loses just the nodes that have edges to themselves" {
  count = each(100, 10_000)
  edges = shapes.grid(100) + self_edges(count)
  expect set_aside(10_000, edges, budget: 1_000_000) is :smallest(plan)
    and plan.aside == List<Size>.filled_by(count, node => node)
}

test "protecting one of them is impossible" {
  expect set_aside(10_000, shapes.grid(100) + self_edges(100), [5], 1_000_000) == :impossible([5])
}

test "a grid loses just the nodes that are pinned to both sides" {
  pins = List.filled_by(10_000, at => (Int(at / 2), Side.all[at % 2]))
  plan = smallest_plan(Board { size: 10_000, edges: shapes.grid(100), pins }, budget: 1_000_000)
  expect plan.aside == List<Size>.filled_by(5_000, node => node)
}
