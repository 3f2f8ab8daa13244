// The step that iterative compression repeats: given a split that may have one node too many set
// aside, find one with fewer or rule that out.
//
// The nodes that are aside are the *suspects*. Suppose that we knew each one's place in a better
// split. A suspect on the left would need its neighbors on the right to stay there, and those on
// the left to cross over. Of two neighbors that aren't suspects, one can't stay while the other
// crosses, so the better split has to cut those that stay off from those that cross. So the search
// tries the suspects' places one at a time, and drops a branch once its minimum cut is too large.
import ./adjacency { Graph, Node, Place, can_be_neighbors }
import ./budget { Budget, OutOfBudget }
import ./coloring
import ./flow { Flow, PathFinder, Region }
import ./lineup { Lineup }

// A place for each of the first few suspects, and paths that any split with those places has to
// cut.
data Branch { choices: List<Place> = [], flow: Flow = Flow {} }

// Returns a split of the added nodes that sets fewer of them aside than `places` does, if there is
// one. `places` has `newest` aside, and is the best split of the others.
pub fn compress(
  graph: Graph,
  places: [Place],
  is_added: [Bool],
  newest: Node,
  edit budget: Budget,
) -> List<Place>? fails OutOfBudget {
  budget.spend(graph.size())
  var finder = PathFinder(graph)
  lineup = Lineup(graph, places, is_added, newest)

  // A better split has to keep the newest node, and its mirror image is just as good.
  var pending: List<Branch> = [try Branch {}.then(graph, places, lineup, :left, edit budget)]
  while pending.pop() is some(next) {
    var branch = next
    if not branch.could_be_better(graph, lineup, edit finder, edit budget) { continue }
    if branch.choices.size == lineup.suspects.size {
      return branch.finish(graph, is_added, lineup, finder.cut(branch.flow), edit budget)
    }

    for choice in Place.all {
      if branch.then(graph, places, lineup, choice, edit budget) is some(child) {
        pending.push(child)
      }
    }
  }

  none
}

// The branch that makes this choice for the next suspect, unless that clashes with an earlier one.
fn Branch.then(
  self,
  graph: Graph,
  places: [Place],
  lineup: Lineup,
  choice: Place,
  edit budget: Budget,
) -> Branch? fails OutOfBudget {
  neighbors = graph.neighbors[lineup.suspects[@choices.size]]
  budget.spend(1 + @choices.size + neighbors.size)
  choices = @choices + [choice]
  if choice == :aside { return Branch { choices, flow: @flow } }
  if neighbors.any(neighbor => lineup.choice_for(neighbor, choices) == choice) { return none }

  var flow = @flow
  for neighbor in neighbors {
    if places[neighbor] == choice.opposite() { flow.sources.push(neighbor) }
    if places[neighbor] == choice { flow.sinks.push(neighbor) }
  }

  Branch { choices, flow }
}

// Adds paths until there are too many, and returns false, or until there's no room for another.
fn Branch.could_be_better(
  edit self,
  graph: Graph,
  lineup: Lineup,
  edit finder: PathFinder,
  edit budget: Budget,
) -> Bool fails OutOfBudget {
  region = Region { opens_at: lineup.opens_at, level: @choices.size }
  aside_count = @choices.count(choice => choice == :aside)
  while aside_count + @flow.path_count < lineup.suspects.size {
    if not finder.add_path(graph, region, edit @flow, edit budget) { return true }
  }

  false
}

// The split that a choice for every suspect and a minimum cut lead to.
fn Branch.finish(
  self,
  graph: Graph,
  is_added: [Bool],
  lineup: Lineup,
  cut: [Node],
  edit budget: Budget,
) -> List<Place> fails OutOfBudget {
  budget.spend(graph.neighbors.sum(neighbors => 1 + neighbors.size))
  var is_kept = copy is_added
  for node in cut { is_kept[node] = false }
  for at, choice in @choices {
    if choice == :aside { is_kept[lineup.suspects[at]] = false }
  }

  :places(places) = coloring.color(graph, is_kept) else panic("a minimum cut left an odd loop")
  places
}
