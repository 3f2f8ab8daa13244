// Iterative compression. It starts from the nodes that a greedy pass can keep, adds the others one
// by one, and always has a best split of the nodes that have been added.
import ./adjacency {
  Graph, Node, Place, aside_among, needs_among_all, one_more_is_counted, unmarked_are_counted,
}
import ./budget { Budget, OutOfBudget }
import ./coloring
import ./compression as compressions { Compression }
import ./flow { PathFinder }
import ./greedy
import ./round { Round, is_partial_split }

// The best split that was found, and the fewest nodes that any split could set aside.
pub data Best { places: List<Place>, at_least: Size }

pub fn minimize(graph: Graph, edit budget: Budget) -> Best {
  proved require graph.can_keep(graph.is_protected)
  claim budget.follows(old budget, graph.one_pass())
  claim if graph.size() == 0 { budget == old budget }
  claim graph.allows(result.places) and graph.needs(result.at_least)
  claim budget.is_exceeded() or result.places.count_of(:aside) <= result.at_least

  var is_added = greedy.choose_kept(graph)
  var best = Best { places: coloring.split(graph, is_added), at_least: 0 }
  var finder = PathFinder(graph)
  for node in 0..graph.size() {
    // A node that hasn't been added is aside, so the places are always a split of the whole graph.
    invariant best.is_sound(graph, is_added) and best.is_tight(is_added)
    invariant every earlier in 0..node { is_added[earlier] }

    if is_added[node] { continue }
    best.add(graph, edit is_added, node, edit finder, edit budget) catch OutOfBudget(_) { break }
  }

  proof needs_among_all(graph, is_added, best.at_least)
  best
}

fn Best.add(
  edit self,
  graph: Graph,
  edit is_added: List<Bool>,
  node: Node,
  edit finder: PathFinder,
  edit budget: Budget,
) fails OutOfBudget {
  proved require finder.fits(graph)
  proved require @is_sound(graph, is_added), @is_tight(is_added), is_added.get(node) == false
  claim budget.follows(old budget, graph.one_pass()) and if fails { budget.is_exceeded() }
  claim @is_sound(graph, is_added) and if succeeds { @is_tight(is_added) }
  claim is_added[node] and every other, was_added in old is_added {
    if was_added { is_added[other] }
  }

  // Stopping the search later never gives a worse plan, or a weaker bound.
  claim @places.count_of(:aside) <= (old @places).count_of(:aside) and @at_least >= old @at_least

  proof unmarked_are_counted(@places, is_added, is_added.size)
  is_added[node] = true

  // A rival that sets the new node aside misses the target, so the round needn't try that.
  prove every rival: List<Place> {
    aside_among(rival, is_added)
      >= aside_among(rival, old is_added) + Int(rival.get(node) == :aside)
  } by {
    one_more_is_counted(rival, old is_added, node)
  }

  round = Round { graph, places: @places, is_added, newest: node, target: @at_least }
  var compression = Compression(round, edit budget)
  var verdict: compressions.Verdict? = none
  while verdict is none {
    decreases budget.room()

    budget.spend(1)
    verdict = compression.advance(round, edit finder, edit budget)
  }

  if verdict is some(:met_by(better)) {
    proof unmarked_are_counted(better, is_added, is_added.size)
    @places = better
    @add_all_that_fit(graph, edit is_added)
  } else {
    @at_least += 1
  }
}

// This is done at once, so that a search that's stopped later never has more aside than one that's
// stopped now.
fn Best.add_all_that_fit(edit self, graph: Graph, edit is_added: List<Bool>) {
  proved require @is_sound(graph, is_added)
  claim @is_sound(graph, is_added) and @at_least == old @at_least
  claim every node, was_added in old is_added {
    if was_added { is_added[node] }
  }

  claim (old @places).count_of(:aside) - @places.count_of(:aside)
    == (old is_added).count_of(false) - is_added.count_of(false)
    >= 0

  for node in 0..graph.size() {
    if not is_added[node] and free_side(graph, @places, node) is some(side) {
      @places[node] = side
      is_added[node] = true
    }
  }
}

// A side that the node can go on with nothing else moved.
fn free_side(graph: Graph, places: [Place], node: Node) -> Place? {
  proved require node < graph.size(), places.size == graph.size()
  claim if result is some(side) {
    side != :aside and every other: Int {
      if graph.joins(node, other) { other != node and places.get(other) != side }
    }
  }

  for side in [Place.left, Place.right] {
    if graph.neighbors[node].all(other => other != node and places[other] != side) { return side }
  }

  none
}

spec fn Best.is_sound(self, graph: Graph, is_added: [Bool]) -> Bool {
  is_partial_split(graph, @places, is_added) and graph.needs_among(is_added, @at_least)
}

// Of the nodes that have been added, no more are aside than have to be.
spec fn Best.is_tight(self, is_added: [Bool]) -> Bool {
  @places.count_of(:aside) <= @at_least + is_added.count_of(false)
}
