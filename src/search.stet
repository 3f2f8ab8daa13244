// Iterative compression. It starts from the nodes that a greedy pass can keep, adds the others one
// by one, and always has a best split of the nodes that have been added.
import ./adjacency { Graph, Node, Place, aside_among, needs_among_all, unmarked_are_counted }
import ./budget { Budget, OutOfBudget }
import ./coloring
import ./compression { Compression }
import ./flow { PathFinder }
import ./greedy
import ./round { Round, is_partial_split }

// The best split that was found, and the fewest nodes that any split could set aside.
pub data Best { places: List<Place>, at_least: Size }

// A node that hasn't been added is aside, so the places are always a split of the whole graph.
pub type Search {
  pub readonly best: Best,
  is_added: List<Bool>,
  finder: PathFinder,
  adding: Adding? = none,
}

// The round that's under way.
data Adding { newest: Node, compression: Compression }

pub fn Search.new(graph: Graph) -> Search {
  proved require graph.can_keep(graph.is_protected)
  claim result.is_sound(graph)

  is_added = greedy.choose_kept(graph)
  best = Best { places: coloring.split(graph, is_added), at_least: 0 }
  Search { best, is_added, finder: PathFinder(graph) }
}

// Does the next piece of work, and returns whether that changed the places.
pub fn Search.advance(edit self, graph: Graph, edit budget: Budget) -> Bool fails OutOfBudget {
  proved require @is_sound(graph), @best.places.count_of(:aside) > @best.at_least
  claim budget.follows(old budget, graph.one_pass()) and if fails { budget.is_exceeded() }
  claim if succeeds {
    @is_sound(graph) and (result or @best.places == old @best.places)
  }

  // Stopping the search later never gives a worse plan, or a weaker bound.
  claim @best.places.count_of(:aside) <= (old @best.places).count_of(:aside)
    and @best.at_least >= old @best.at_least

  edit adding = @adding else {
    @start_round(graph, edit budget)
    return false
  }

  Best { places, at_least } = @best
  round = Round { graph, places, is_added: @is_added, newest: adding.newest, target: at_least }
  verdict = adding.compression.advance(round, edit @finder, edit budget) else return false
  @adding = none
  match take verdict {
    :met_by(better) => {
      proof unmarked_are_counted(better, @is_added, @is_added.size)
      @best.places = better
      @best.add_all_that_fit(graph, edit @is_added)
      true
    }
    :ruled_out => {
      @best.at_least += 1
      false
    }
  }
}

fn Search.start_round(edit self, graph: Graph, edit budget: Budget) fails OutOfBudget {
  proved require @is_sound(graph), @adding is none
  proved require @best.places.count_of(:aside) > @best.at_least
  claim budget.follows(old budget, graph.one_pass()) and if fails { budget.is_exceeded() }
  claim @best == old @best and if succeeds { @is_sound(graph) }

  newest = @is_added.find(false) else never
  spec before = @is_added
  @is_added[newest] = true
  prove every rival: List<Place> {
    aside_among(rival, @is_added) >= aside_among(rival, before) + Int(rival.get(newest) == :aside)
  }

  Best { places, at_least } = @best
  round = Round { graph, places, is_added: @is_added, newest, target: at_least }
  @adding = Adding { newest, compression: Compression(round, edit budget) }
}

// This is done at once, so that a search that's stopped later never has more aside than one that's
// stopped now.
fn Best.add_all_that_fit(edit self, graph: Graph, edit is_added: List<Bool>) {
  proved require @is_sound(graph, is_added)
  claim @is_sound(graph, is_added) and @at_least == old @at_least
  claim every node, was_added in old is_added {
    if was_added { is_added[node] }
  }

  claim (old @places).count_of(:aside) - @places.count_of(:aside)
    == (old is_added).count_of(false) - is_added.count_of(false)
    >= 0

  for node in 0..graph.size() {
    if not is_added[node] and free_side(graph, @places, node) is some(side) {
      @places[node] = side
      is_added[node] = true
    }
  }
}

// A side that the node can go on with nothing else moved.
fn free_side(graph: Graph, places: [Place], node: Node) -> Place? {
  proved require node < graph.size(), places.size == graph.size()
  claim if result is some(side) {
    side != :aside and every other: Int {
      if graph.joins(node, other) { other != node and places.get(other) != side }
    }
  }

  for side in [Place.left, Place.right] {
    if graph.neighbors[node].all(other => other != node and places[other] != side) { return side }
  }

  none
}

pub spec fn Search.is_sound(self, graph: Graph) -> Bool {
  claim if result { graph.allows(@best.places) }

  @finder.fits(graph)
    and @best.is_sound(graph, @is_added)
    and if @adding is some(adding) {
      adding.is_sound(Round {
        graph,
        places: @best.places,
        is_added: @is_added,
        newest: adding.newest,
        target: @best.at_least,
      })
    } else {
      // Of the nodes that have been added, no more are aside than have to be.
      @best.places.count_of(:aside) == @best.at_least + @is_added.count_of(false)
    }
}

spec fn Best.is_sound(self, graph: Graph, is_added: [Bool]) -> Bool {
  is_partial_split(graph, @places, is_added) and graph.needs_among(is_added, @at_least)
}

// A rival that sets the newest node aside misses the target, so the round needn't try that.
spec fn Adding.is_sound(self, round: Round) -> Bool {
  @compression.can_advance(round)
    and round.places.count_of(:aside) == round.target + 1 + round.is_added.count_of(false)
    and every rival: List<Place> {
      if round.graph.allows(rival) and rival.get(@newest) == :aside {
        aside_among(rival, round.is_added) > round.target
      }
    }
}

pub proof fn bound_holds(graph: Graph, search: Search) {
  require search.is_sound(graph)
  claim graph.needs(search.best.at_least)

  needs_among_all(graph, search.is_added, search.best.at_least)
}
