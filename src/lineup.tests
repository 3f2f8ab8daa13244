import ./adjacency { Graph }

test "putting the nearest first counts each added node that it reaches, and its edges" {
  // A path of five nodes, the last of which hasn't been added.
  graph = Graph(5, [(0, 1), (1, 2), (2, 3), (3, 4)])
  places = [Place.aside; 5]
  is_added = [true, true, true, true, false]
  round = Round { graph, places, is_added, newest: 0, target: 3 }
  var budget = Budget(100)
  expect nearest_first(round, [3, 1, 2], [0], edit budget) == [1, 2, 3]
  expect budget.spent == 4 + 7
}
