// One round of iterative compression: given a split that may have one node too many set aside, find
// a better one or rule that out.
//
// Suppose that we knew each suspect's place in a better split. Then some of their neighbors would
// have to stay on their sides, and some to cross over. Of two neighbors that are kept, one can't
// stay while the other crosses, so the better split has to cut the first kind off from the second.
// The search tries the suspects' places one at a time, and drops a branch once its minimum cut is
// too large.
import ./adjacency { Node, Place, aside_among, is_aside, is_marked, mirrored }
import ./budget { Budget, OutOfBudget }
import ./coloring
import ./counting { count_covered, count_grows }
import ./flow { Flow, PathFinder, cuts_every_path }
import ./lineup { Lineup, costs_add_up }
import ./round { Round, is_partial_split }

part lemmas/compression

// A place for each of the first few suspects, and paths that any split with those places has to
// cut. A branch that's waiting may have dropped its flow to save memory.
data Branch { choices: List<Place> = [], flow: Flow = Flow {}, has_dropped_flow: Bool = false }

// Returns a split that meets the round's target, if there is one. The flows of the branches that
// are waiting may be as large as `waiting_passes` over the graph.
pub fn compress(
  round: Round,
  edit finder: PathFinder,
  edit budget: Budget,
  waiting_passes: u8 = 4,
) -> List<Place>? fails OutOfBudget {
  proved require finder.fits(round.graph)
  proved require round.is_sound()
  claim budget.follows(old budget, round.graph.one_pass()) and if fails { budget.is_exceeded() }
  claim if succeeds { budget.spent >= old budget.spent + round.graph.size() }
  claim if succeeds and result is some(places) {
    is_partial_split(round.graph, places, round.is_added)
      and aside_among(places, round.is_added) <= round.target
  }

  claim if succeeds and result is none {
    every rival: List<Place> { not round.is_met_by(rival, :left) }
  }

  claim if succeeds and result is none {
    every rival: List<Place> { not round.is_met_by(rival, :right) }
  } by {
    mirror_is_as_good(round, rival)
  }

  budget.spend(round.graph.size())
  lineup = Lineup(round, edit finder, edit budget)

  flow_limit = waiting_passes * round.graph.steps_in_pass

  // A better split has to keep the newest node, and its mirror image is just as good.
  var pending: List<Branch> = [try Branch {}.then(round, lineup, :left, edit budget)]
  while pending.pop() is some(next) {
    // No split that meets the target has been dropped.
    invariant every waiting in pending { waiting.can_resume(round, lineup) }
    invariant every rival: List<Place> {
      if round.is_met_by(rival, :left) { covers(lineup, pending, rival) }
    }

    // However many branches wait, all but the last three hold no more than a few graphs' worth.
    invariant held_by(pending[..max(pending.size - 3, 0)])
      <= waiting_passes * round.graph.one_pass()

    // Every branch that's added has been paid for.
    decreases (budget.room(), pending.size)

    proof fewer_hold_less(pending + [next], max(pending.size - 3, 0), max(pending.size - 2, 0))
    var branch = next
    if branch.has_dropped_flow { branch.restore_demands(round, lineup, edit budget) }
    if not branch.could_meet_target(round, lineup, edit finder, edit budget) { continue }
    if branch.choices.size == lineup.suspects.size {
      cut = finder.cut(round.graph, branch.flow, proof_only(lineup.region(branch.choices.size)))
      proof cut_gives_split(round, lineup, branch, finder, cut)
      return branch.finish(round, lineup, cut, edit budget)
    }

    drop_oldest_flows(edit pending, flow_limit, proof_only(round), proof_only(lineup))
    spec older = pending
    pending.append(branch.children(round, lineup, edit budget))
    proof fewer_hold_less(pending, max(pending.size - 3, 0), older.size)
  }

  none
}

// Two branches wait for each suspect, and each one's flow can be as large as the graph. The oldest
// have the longest to wait, so they lose the least by starting their flows again.
fn drop_oldest_flows(
  edit pending: List<Branch>,
  limit: Int,
  round: ProofOnly<Round>,
  lineup: ProofOnly<Lineup>,
) {
  proved require limit >= 0, every waiting in pending { waiting.can_resume(round, lineup) }
  claim held_by(pending) <= limit and pending.size == old pending.size
  claim every at, waiting in pending {
    waiting.can_resume(round, lineup) and waiting.choices == (old pending)[at].choices
  }

  var room = limit
  for at in reverse 0..pending.size {
    invariant room >= 0 and held_by(pending[at..]) == limit - room

    edit waiting = pending[at]
    size = waiting.flow.size()
    if size <= room {
      room -= size
    } else {
      waiting.flow = Flow {}
      waiting.has_dropped_flow = true
    }
  }
}

// Gives a dropped flow its sources and sinks again. The search then finds its paths anew.
fn Branch.restore_demands(edit self, round: Round, lineup: Lineup, edit budget: Budget)
    fails OutOfBudget {
  proved require @can_resume(round, lineup)
  claim budget.follows(old budget, round.graph.one_pass()) and if fails { budget.is_exceeded() }
  claim @choices == old @choices
  claim if succeeds { @is_sound(round, lineup) and @is_complete(round, lineup) }

  for at, choice in @choices {
    invariant @is_sound(round, lineup) and @has_demands_before(at, round, lineup)

    if choice == :aside { continue }
    suspect = lineup.suspects[at]
    budget.spend(1 + round.graph.neighbors[suspect].size)
    round.add_demands(edit @flow, suspect, choice)
  }

  @has_dropped_flow = false
}

// The last is tried first. It leaves the suspect aside, as most better splits do.
fn Branch.children(self, round: Round, lineup: Lineup, edit budget: Budget) -> List<Branch>
    fails OutOfBudget {
  proved require @choices.size < lineup.suspects.size
  proved require @is_sound(round, lineup), @is_complete(round, lineup)
  claim budget.follows(old budget, round.graph.one_pass()) and if fails { budget.is_exceeded() }
  claim if succeeds { budget.room() < (old budget).room() and result.size <= 3 }
  claim if succeeds {
    every child in result {
      child.is_sound(round, lineup) and child.is_complete(round, lineup)
    }
  }

  claim every rival: List<Place> {
    if succeeds and round.graph.allows(rival) and lineup.agrees(rival, @choices) {
      covers(lineup, result, rival)
    }
  }

  var children = List<Branch>()
  for choice in [Place.left, Place.right, Place.aside] {
    if @then(round, lineup, choice, edit budget) is some(child) { children.push(child) }
  }

  children
}

// The branch that makes this choice for the next suspect, unless that clashes with an earlier one.
fn Branch.then(self, round: Round, lineup: Lineup, choice: Place, edit budget: Budget) -> Branch?
    fails OutOfBudget {
  proved require @choices.size < lineup.suspects.size
  proved require @is_sound(round, lineup), @is_complete(round, lineup)
  claim budget.follows(old budget, round.graph.one_pass()) and if fails { budget.is_exceeded() }
  claim if succeeds { budget.room() < (old budget).room() }
  claim if succeeds and result is some(child) { child.is_sound(round, lineup) }
  claim if succeeds and result is some(child) { child.is_complete(round, lineup) }
  claim every rival: List<Place> {
    if succeeds
        and round.graph.allows(rival)
        and lineup.agrees(rival, @choices)
        and rival.get(lineup.suspects[@choices.size]) == choice {
      result is some(child) and lineup.agrees(rival, child.choices)
    }
  }

  suspect = lineup.suspects[@choices.size]
  neighbors = round.graph.neighbors[suspect]
  budget.spend(1 + @choices.size + neighbors.size)
  choices = @choices + [choice]
  if choice == :aside { return Branch { choices, flow: @flow } }
  if neighbors.any(neighbor => lineup.choice_for(neighbor, choices) == choice) { return none }

  var flow = @flow
  round.add_demands(edit flow, suspect, choice)
  Branch { choices, flow }
}

// Adds paths until there are too many, and returns false, or until there's no room for another.
fn Branch.could_meet_target(
  edit self,
  round: Round,
  lineup: Lineup,
  edit finder: PathFinder,
  edit budget: Budget,
) -> Bool fails OutOfBudget {
  proved require finder.fits(round.graph)
  proved require @is_sound(round, lineup), @is_complete(round, lineup)
  claim budget.follows(old budget, round.graph.one_pass()) and if fails { budget.is_exceeded() }
  claim @is_sound(round, lineup) and @is_complete(round, lineup)
  claim if succeeds and result {
    finder.is_stuck(round.graph, lineup.region(@choices.size), @flow)
      and lineup.known_cost(@choices) + @flow.path_count <= round.target
  }

  claim every rival: List<Place> {
    if succeeds and round.is_met_by(rival, :left) and lineup.agrees(rival, @choices) { result }
  } by {
    branch_bounds_cost(round, lineup, self, rival)
  }

  region = lineup.region(@choices.size)
  largest_cut = round.target - lineup.known_cost(@choices)
  while @flow.path_count <= largest_cut {
    if not finder.add_path(round.graph, region, edit @flow, edit budget) { return true }
  }

  false
}

// The split that a choice for every suspect and a minimum cut lead to.
fn Branch.finish(
  self,
  round: Round,
  lineup: Lineup,
  cut: [Node],
  edit budget: Budget,
) -> List<Place> fails OutOfBudget {
  proved require round.is_sound(), lineup.is_sound(round), @choices.size == lineup.suspects.size
  proved require every node in cut {
    node < round.graph.size() and not is_marked(round.graph.is_protected, node)
  }

  proved require any places: List<Place> { @leads_to(round, lineup, cut, places) }
  claim budget.follows(old budget, round.graph.one_pass()) and if fails { budget.is_exceeded() }
  claim if succeeds { budget.spent == old budget.spent + round.graph.one_pass() }
  claim if succeeds { is_partial_split(round.graph, result, round.is_added) }
  claim if succeeds {
    aside_among(result, round.is_added) <= @choices.count(choice => choice == :aside) + cut.size
  } by {
    only_choices_and_cut_are_aside(round, lineup, @choices, cut, result)
  }

  budget.spend(round.graph.steps_in_pass)
  var is_kept = List.filled_by(round.graph.size(), node => {
    round.is_added[node] and lineup.choice_for(node, @choices) != :aside
  })

  for at, node in cut {
    invariant every other, kept in is_kept { kept == @keeps(round, lineup, cut[..at], other) }

    is_kept[node] = false
  }

  coloring.split(round.graph, is_kept)
}
