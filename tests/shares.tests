// A cluster's share is the budget divided by the number of clusters that need a node set aside.
import ./boards { Board }
import ./set_aside_with { sound_plan }
import ./shapes

test "a small tangle doesn't spoil the plan for a grid beside it" {
  set_time_limit(120s)
  edges = shapes.tangle() + shapes.shifted(shapes.grid(100) + [(0, 9_999)], 36)
  plan = sound_plan(Board { size: 10_036, edges })
  expect plan.aside.size == 19 and plan.aside.count(node => node >= 36) == 1
}

test "plain loops beside a tangle count in the lower bound" {
  set_time_limit(120s)
  var edges = shapes.tangle()
  for at in 0..100 { edges.append(shapes.shifted(shapes.ring(37), 36 + 37 * at)) }
  plan = sound_plan(Board { size: 3_736, edges })
  expect plan.aside.size == 118 and plan.at_least >= 100
}
