// One round of iterative compression: given a split that may have one node too many set aside, find
// a better one or rule that out.
//
// Suppose that we knew each suspect's place in a better split. Then some of their neighbors would
// have to stay on their sides, and some to cross over. Of two neighbors that are kept, one can't
// stay while the other crosses, so the better split has to cut the first kind off from the second.
// The search tries the suspects' places one at a time, and drops a branch once its minimum cut is
// too large.
import ./adjacency { Node, Place, aside_among, is_aside, is_marked, mirrored }
import ./budget { Budget, OutOfBudget }
import ./coloring
import ./counting { count_covered, count_grows }
import ./flow { Flow, PathFinder, cuts_every_path }
import ./lineup { Lineup, Loops, costs_add_up }
import ./round { Round, is_partial_split }

part lemmas/compression

// A place for each of the first few suspects, and paths that any split with those places has to
// cut. A branch that's waiting may have dropped its flow to save memory.
data Branch { choices: List<Place> = [], flow: Flow = Flow {}, has_dropped_flow: Bool = false }

// A round that's under way. It goes on in pieces, so that other work can come between them.
pub type Compression { stage: Stage }

type Stage = lining_up(Loops) | branching(Tree)

data Tree { lineup: Lineup, pending: List<Branch> }

const default_waiting_passes: u8 = 4

// Whether any split meets the round's target.
pub type Verdict = met_by(List<Place>) | ruled_out

pub fn Compression.new(round: Round, edit budget: Budget) -> Compression fails OutOfBudget {
  proved require round.is_sound()
  claim budget.follows(old budget, round.graph.one_pass()) and if fails { budget.is_exceeded() }
  claim if succeeds { budget.spent >= old budget.spent + round.graph.size() }
  claim if succeeds { result.can_advance(round) }

  budget.spend(round.graph.size())
  Compression { stage: :lining_up(Loops(round)) }
}

// Does the next piece, which looks at the graph a few times and at one flow. The last call returns
// the verdict.
pub fn Compression.advance(
  edit self,
  round: Round,
  edit finder: PathFinder,
  edit budget: Budget,
) -> Verdict? fails OutOfBudget {
  proved require finder.fits(round.graph), @can_advance(round)
  claim budget.follows(old budget, round.graph.one_pass()) and if fails { budget.is_exceeded() }
  claim if succeeds {
    if result is some(verdict) { verdict.is_true_of(round) } else { @can_advance(round) }
  }

  match edit @stage {
    :branching(tree) => tree.advance(round, edit finder, edit budget)
    :lining_up(loops) => {
      lineup = try loops.advance(round, edit finder, edit budget)
      @stage = :branching(Tree(round, lineup, edit budget))
      none
    }
  }
}

fn Tree.new(round: Round, take lineup: Lineup, edit budget: Budget) -> Tree fails OutOfBudget {
  proved require round.is_sound(), lineup.is_sound(round), lineup.is_complete(round)
  claim budget.follows(old budget, round.graph.one_pass()) and if fails { budget.is_exceeded() }
  claim if succeeds { result.can_advance(round, default_waiting_passes) }

  // A better split has to keep the newest node, and its mirror image is just as good.
  var pending = List<Branch>()
  if Branch {}.then(round, lineup, :left, edit budget) is some(first) { pending.push(first) }
  Tree { lineup, pending }
}

// The flows of the branches that are waiting may be as large as `waiting_passes` over the graph.
fn Tree.advance(
  edit self,
  round: Round,
  edit finder: PathFinder,
  edit budget: Budget,
  waiting_passes: u8 = default_waiting_passes,
) -> Verdict? fails OutOfBudget {
  proved require finder.fits(round.graph), @can_advance(round, waiting_passes)
  claim budget.follows(old budget, round.graph.one_pass()) and if fails { budget.is_exceeded() }
  claim if succeeds and result is some(verdict) { verdict.is_true_of(round) }
  claim if succeeds and result is none { @can_advance(round, waiting_passes) }

  proof fewer_hold_less(@pending, max(@pending.size - 4, 0), max(@pending.size - 3, 0))
  var branch = @pending.pop() else {
    prove every rival: List<Place> { not round.is_met_by(rival, :right) } by {
      if round.is_met_by(rival, :right) { mirror_is_as_good(round, rival) }
    }

    return :ruled_out
  }

  if not branch.could_meet_target(round, @lineup) { return none }
  if branch.has_dropped_flow { branch.restore_terminals(round, @lineup, edit budget) }
  region = @lineup.region(branch.choices.size)
  if finder.add_path(round.graph, region, edit branch.flow, edit budget) {
    @pending.push(branch)
    return none
  }

  if branch.choices.size == @lineup.suspects.size {
    cut = finder.cut(round.graph, branch.flow, proof_only(region))
    proof cut_gives_split(round, @lineup, branch, finder, cut)
    return :met_by(branch.finish(round, @lineup, cut, edit budget))
  }

  flow_limit = waiting_passes * round.graph.steps_in_pass
  drop_oldest_flows(edit @pending, flow_limit, proof_only(round), proof_only(@lineup))
  spec older = @pending
  @pending.append(branch.children(round, @lineup, edit budget))
  proof fewer_hold_less(@pending, max(@pending.size - 3, 0), older.size)
  none
}

// Two branches wait for each suspect, and each one's flow can be as large as the graph. The oldest
// have the longest to wait, so they lose the least by starting their flows again.
fn drop_oldest_flows(
  edit pending: List<Branch>,
  limit: Int,
  round: ProofOnly<Round>,
  lineup: ProofOnly<Lineup>,
) {
  proved require limit >= 0, every waiting in pending { waiting.can_resume(round, lineup) }
  claim held_by(pending) <= limit and pending.size == old pending.size
  claim every at, waiting in pending {
    waiting.can_resume(round, lineup) and waiting.choices == (old pending)[at].choices
  }

  var room = limit
  for at in reverse 0..pending.size {
    invariant room >= 0 and held_by(pending[at..]) == limit - room

    edit waiting = pending[at]
    size = waiting.flow.size()
    if size <= room {
      room -= size
    } else {
      waiting.flow = Flow {}
      waiting.has_dropped_flow = true
    }
  }
}

// Gives a dropped flow its sources and sinks again. The search then finds its paths anew.
fn Branch.restore_terminals(edit self, round: Round, lineup: Lineup, edit budget: Budget)
    fails OutOfBudget {
  proved require @can_resume(round, lineup)
  claim budget.follows(old budget, round.graph.one_pass()) and if fails { budget.is_exceeded() }
  claim @choices == old @choices
  claim if succeeds { @is_sound(round, lineup) and @is_complete(round, lineup) }

  for at, choice in @choices {
    invariant @is_sound(round, lineup) and @has_terminals_before(at, round, lineup)

    if choice == :aside { continue }
    suspect = lineup.suspects[at]
    budget.spend(1 + round.graph.neighbors[suspect].size)
    round.add_terminals(edit @flow, suspect, choice)
  }

  @has_dropped_flow = false
}

// The last is tried first. It leaves the suspect aside, as most better splits do.
fn Branch.children(self, round: Round, lineup: Lineup, edit budget: Budget) -> List<Branch>
    fails OutOfBudget {
  proved require @choices.size < lineup.suspects.size
  proved require @is_sound(round, lineup), @is_complete(round, lineup)
  claim budget.follows(old budget, round.graph.one_pass()) and if fails { budget.is_exceeded() }
  claim if succeeds { budget.room() < (old budget).room() and result.size <= 3 }
  claim if succeeds {
    every child in result {
      child.is_sound(round, lineup) and child.is_complete(round, lineup)
    }
  }

  claim every rival: List<Place> {
    if succeeds and round.graph.allows(rival) and lineup.agrees(rival, @choices) {
      covers(lineup, result, rival)
    }
  }

  var children = List<Branch>()
  for choice in [Place.left, Place.right, Place.aside] {
    if @then(round, lineup, choice, edit budget) is some(child) { children.push(child) }
  }

  children
}

// The branch that makes this choice for the next suspect, unless that clashes with an earlier one.
fn Branch.then(self, round: Round, lineup: Lineup, choice: Place, edit budget: Budget) -> Branch?
    fails OutOfBudget {
  proved require @choices.size < lineup.suspects.size
  proved require @is_sound(round, lineup), @is_complete(round, lineup)
  claim budget.follows(old budget, round.graph.one_pass()) and if fails { budget.is_exceeded() }
  claim if succeeds { budget.room() < (old budget).room() }
  claim if succeeds and result is some(child) { child.is_sound(round, lineup) }
  claim if succeeds and result is some(child) { child.is_complete(round, lineup) }
  claim every rival: List<Place> {
    if succeeds
        and round.graph.allows(rival)
        and lineup.agrees(rival, @choices)
        and rival.get(lineup.suspects[@choices.size]) == choice {
      result is some(child) and lineup.agrees(rival, child.choices)
    }
  }

  suspect = lineup.suspects[@choices.size]
  neighbors = round.graph.neighbors[suspect]
  budget.spend(1 + @choices.size + neighbors.size)
  choices = @choices + [choice]
  if choice == :aside { return Branch { choices, flow: @flow } }
  if neighbors.any(neighbor => lineup.choice_for(neighbor, choices) == choice) { return none }

  var flow = @flow
  round.add_terminals(edit flow, suspect, choice)
  Branch { choices, flow }
}

// It can't once it has more paths than there are nodes left to cut them with.
fn Branch.could_meet_target(self, round: Round, lineup: Lineup) -> Bool {
  proved require @is_sound(round, lineup)
  claim result == (lineup.known_cost(@choices) + @flow.path_count <= round.target)
  claim every rival: List<Place> {
    if round.is_met_by(rival, :left) and lineup.agrees(rival, @choices) { result }
  } by {
    branch_bounds_cost(round, lineup, self, rival)
  }

  @flow.path_count <= round.target - lineup.known_cost(@choices)
}

// The split that a choice for every suspect and a minimum cut lead to.
fn Branch.finish(
  self,
  round: Round,
  lineup: Lineup,
  cut: [Node],
  edit budget: Budget,
) -> List<Place> fails OutOfBudget {
  proved require round.is_sound(), lineup.is_sound(round), @choices.size == lineup.suspects.size
  proved require every node in cut {
    node < round.graph.size() and not is_marked(round.graph.is_protected, node)
  }

  proved require any places: List<Place> { @leads_to(round, lineup, cut, places) }
  claim budget.follows(old budget, round.graph.one_pass()) and if fails { budget.is_exceeded() }
  claim if succeeds { budget.spent == old budget.spent + round.graph.one_pass() }
  claim if succeeds { is_partial_split(round.graph, result, round.is_added) }
  claim if succeeds {
    aside_among(result, round.is_added) <= @choices.count(choice => choice == :aside) + cut.size
  } by {
    only_choices_and_cut_are_aside(round, lineup, @choices, cut, result)
  }

  budget.spend(round.graph.steps_in_pass)
  var is_kept = List.filled_by(round.graph.size(), node => {
    round.is_added[node] and lineup.choice_for(node, @choices) != :aside
  })

  for at, node in cut {
    invariant every other, kept in is_kept { kept == @keeps(round, lineup, cut[..at], other) }

    is_kept[node] = false
  }

  coloring.split(round.graph, is_kept)
}

// The claims above are written in these terms.

pub spec fn Verdict.is_true_of(self, round: Round) -> Bool {
  match self {
    :met_by(places) => is_partial_split(round.graph, places, round.is_added)
      and aside_among(places, round.is_added) <= round.target
    :ruled_out => every rival: List<Place> {
      not round.is_met_by(rival, :left) and not round.is_met_by(rival, :right)
    }
  }
}

pub spec fn Compression.can_advance(self, round: Round) -> Bool {
  round.is_sound() and match @stage {
    :lining_up(loops) => loops.can_advance(round)
    :branching(tree) => tree.can_advance(round, default_waiting_passes)
  }
}

// No split that meets the target has been dropped. And however many branches wait, all but the last
// three hold no more than a few graphs' worth.
spec fn Tree.can_advance(self, round: Round, waiting_passes: Int) -> Bool {
  round.is_sound()
    and @lineup.is_complete(round)
    and (every waiting in @pending { waiting.can_resume(round, @lineup) })
    and (every rival: List<Place> {
      if round.is_met_by(rival, :left) { covers(@lineup, @pending, rival) }
    })
    and held_by(@pending[..max(@pending.size - 3, 0)]) <= waiting_passes * round.graph.one_pass()
}
