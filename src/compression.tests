import random
import ./adjacency { Graph }
import ./greedy
import ../tests/helpers/model
import ../tests/helpers/shapes

test "a round gets the model's answer even if waiting branches drop every flow" (seed: u32) {
  var rng = random.new(seed)
  count = 14 + rng.below(16)
  edges = shapes.random_edges(edit rng, 9, count).filter(((a, b)) => a != b) + shapes.ring(3)
  graph = Graph(9, edges)
  places = coloring.split(graph, greedy.choose_kept(graph))
  newest = places.find(:aside) else panic("a triangle can't be kept")
  fewest = model.fewest_aside(9, edges, [newest]) else panic("one node has no loop")
  for target in max(fewest - 1, 0)..=fewest {
    var finder = PathFinder(graph), budget = Budget(1_000_000)
    round = Round { graph, places, is_added: [true; 9], newest, target }
    var loops = Loops(round), lineup: Lineup? = none
    while lineup is none { lineup = loops.advance(round, edit finder, edit budget) }

    var tree = Tree(round, lineup else never, edit budget), verdict: Verdict? = none
    while verdict is none {
      verdict = tree.advance(round, edit finder, edit budget, waiting_passes: 0)
    }

    if target == fewest {
      expect verdict is some(:met_by(split)) and split.count(place => place == :aside) == fewest
    } else {
      expect verdict == :ruled_out
    }
  }
}
