// Compares each call's evened answer with the one that it gives without `even`.
import ./named
import ./twosides { Place, Plan, Side, Steps, set_aside, set_aside_with, split, split_with }

pub proof fn split_is_only_evened(node_count: Size, edges: [(Int, Int)]) {
  claim if split(node_count, edges) returns plain and split(node_count, edges, true) returns even {
    match plain {
      :sides(before) => even is :sides(after) and gap_of_sides(after) <= gap_of_sides(before)
      :odd_loop(_) => even == plain
    }
  }
}

pub proof fn set_aside_is_only_evened(
  node_count: Size,
  edges: [(Int, Int)],
  protected: [Int],
  budget: Steps,
) {
  claim if set_aside(node_count, edges, protected, budget) returns plain
      and set_aside(node_count, edges, protected, budget, true) returns even {
    match plain {
      :smallest(before) => even is :smallest(after) and is_evened_from(before, after)
      :out_of_budget(before) => even is :out_of_budget(after) and is_evened_from(before, after)
      :impossible(_) => even == plain
    }
  }
}

pub proof fn split_with_is_only_evened(
  node_count: Size,
  edges: [(Int, Int)],
  together: [(Int, Int)],
  pins: [(Int, Side)],
) {
  claim if split_with(node_count, edges, together, pins) returns plain
      and split_with(node_count, edges, together, pins, true) returns even {
    match plain {
      :sides(before) => even is :sides(after) and gap_of_sides(after) <= gap_of_sides(before)
      :conflict(_) => even == plain
    }
  }
}

pub proof fn set_aside_with_is_only_evened(
  node_count: Size,
  edges: [(Int, Int)],
  together: [(Int, Int)],
  pins: [(Int, Side)],
  protected: [Int],
  budget: Steps,
) {
  claim if set_aside_with(node_count, edges, together, pins, protected, budget) returns plain
      and set_aside_with(node_count, edges, together, pins, protected, budget, true) returns even {
    match plain {
      :smallest(before) => even is :smallest(after) and is_evened_from(before, after)
      :out_of_budget(before) => even is :out_of_budget(after) and is_evened_from(before, after)
      :impossible(_) => even == plain
    }
  }
}

pub proof fn named_split_is_only_evened<N: Key + Copy + Owned>(nodes: [N], edges: [(N, N)]) {
  claim if named.split(nodes, edges) returns plain
      and named.split(nodes, edges, true) returns even {
    match plain {
      :sides(before) => even is :sides(after)
        and gap_of_lists(after.left, after.right) <= gap_of_lists(before.left, before.right)
      :odd_loop(_) => even == plain
    }
  }
}

pub proof fn named_set_aside_is_only_evened<N: Key + Copy + Owned>(
  nodes: [N],
  edges: [(N, N)],
  protected: [N],
  budget: Steps,
) {
  claim if named.set_aside(nodes, edges, protected, budget) returns plain
      and named.set_aside(nodes, edges, protected, budget, true) returns even {
    match plain {
      :smallest(before) => even is :smallest(after) and is_evened_by_name(before, after)
      :out_of_budget(before) => even is :out_of_budget(after) and is_evened_by_name(before, after)
      :impossible(_) => even == plain
    }
  }
}

pub proof fn named_split_with_is_only_evened<N: Key + Copy + Owned>(
  nodes: [N],
  edges: [(N, N)],
  together: [(N, N)],
  pins: [(N, Side)],
) {
  claim if named.split_with(nodes, edges, together, pins) returns plain
      and named.split_with(nodes, edges, together, pins, true) returns even {
    match plain {
      :sides(before) => even is :sides(after)
        and gap_of_lists(after.left, after.right) <= gap_of_lists(before.left, before.right)
      :conflict(_) => even == plain
    }
  }
}

pub proof fn named_set_aside_with_is_only_evened<N: Key + Copy + Owned>(
  nodes: [N],
  edges: [(N, N)],
  together: [(N, N)],
  pins: [(N, Side)],
  protected: [N],
  budget: Steps,
) {
  claim if named.set_aside_with(nodes, edges, together, pins, protected, budget) returns plain
      and named.set_aside_with(nodes, edges, together, pins, protected, budget, true) returns even {
    match plain {
      :smallest(before) => even is :smallest(after) and is_evened_by_name(before, after)
      :out_of_budget(before) => even is :out_of_budget(after) and is_evened_by_name(before, after)
      :impossible(_) => even == plain
    }
  }
}

spec fn is_evened_from(plain: Plan, plan: Plan) -> Bool {
  gap_of_places(plan.places) <= gap_of_places(plain.places)
    and plan.aside == plain.aside
    and plan.at_least == plain.at_least
    and plan.steps == plain.steps
}

spec fn is_evened_by_name<N: Key + Copy + Owned>(
  plain: named.Plan<N>,
  plan: named.Plan<N>,
) -> Bool {
  gap_of_lists(plan.left, plan.right) <= gap_of_lists(plain.left, plain.right)
    and plan.aside == plain.aside
    and plan.at_least == plain.at_least
    and plan.steps == plain.steps
}

spec fn gap_of_lists<N: Exact>(left: [N], right: [N]) -> Int { (left.size - right.size).abs() }

spec fn gap_of_sides(sides: [Side]) -> Int {
  (sides.count_of(:left) - sides.count_of(:right)).abs()
}

spec fn gap_of_places(places: [Place]) -> Int {
  (places.count_of(:left) - places.count_of(:right)).abs()
}
