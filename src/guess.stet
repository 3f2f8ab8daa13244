// Guesses at a better plan, in case the search runs out.
//
// The first plan can trust one wrong edge, and so have a whole region on the wrong side. Moving a
// single node doesn't mend that, but turning the region over does. So a guess gives every node a
// side, and lets edges *clash*, with both ends on one side. In a *climb*, each node starts as a
// group of its own. Each group is turned over if that leaves fewer clashes, and then joins the
// neighbor that it agrees with most, until no more can join. The plan then keeps the nodes with
// the fewest clashes first.
import random
import ./adjacency { Graph, Node, Place, are_below }
import ./budget { Budget, OutOfBudget }
import ./coloring
import ./greedy
import ./shares

pub type Guess {
  is_right: List<Bool>,
  stage: Stage = :starting,
  idle_climbs: u8 = 0,  // How many climbs in a row have turned nothing.
  rng: random.Rng,      // This makes the climbs differ. Its seed is fixed, so answers repeat.
}

const idle_climbs_to_finish = 3

type Stage = starting | climbing(Climb) | planning

// A group that has joined another is empty.
data Climb { groups: List<List<Node>>, numbers: List<Size>, has_turned: Bool = false }

// A clash between two protected nodes can't be mended by setting either aside, so it counts as
// many.
const protected_weight = 16.0

pub fn Guess.new(places: [Place]) -> Guess {
  Guess { is_right: places.map(place => place == :right), rng: random.new(0) }
}

pub fn Guess.is_finished(self) -> Bool { @idle_climbs >= idle_climbs_to_finish }

// Does the next piece of work, and returns a plan after each climb that turned something.
pub fn Guess.advance(edit self, graph: Graph, edit budget: Budget) -> List<Place>?
    fails OutOfBudget {
  proved require graph.can_keep(graph.is_protected), @fits(graph), not @is_finished()
  claim budget.follows(old budget, graph.one_pass()) and if fails { budget.is_exceeded() }
  claim @fits(graph)
  claim if succeeds and result is some(places) { graph.allows(places) }

  match edit @stage {
    :starting => {
      budget.spend(graph.size())
      @stage = :climbing(Climb(graph.size()))
    }
    :climbing(climb) => {
      budget.spend(shares.passes_to_climb * graph.steps_in_pass)
      climb.turn_groups(graph, edit @is_right)
      if not climb.join_groups(graph, @is_right, edit @rng) {
        @idle_climbs = if climb.has_turned { 0 } else { @idle_climbs + 1 }
        @stage = if climb.has_turned { :planning } else { :starting }
      }
    }
    :planning => {
      budget.spend(shares.passes_to_plan * graph.steps_in_pass)
      @stage = :starting
      return plan_for(graph, @is_right)
    }
  }

  none
}

fn Climb.new(size: Size) -> Climb {
  claim result.fits(size)

  Climb {
    groups: List<List<Node>>.filled_by(size, node => [node]),
    numbers: List<Size>.filled_by(size, node => node),
  }
}

fn Climb.turn_groups(edit self, graph: Graph, edit is_right: List<Bool>) {
  proved require @fits(graph.size()), is_right.size == graph.size()

  for number, group in @groups {
    var total = 0.0
    for node in group {
      for other in graph.neighbors[node] {
        if @numbers[other] != number { total += agreement(graph, is_right, node, other) }
      }
    }

    if total >= 0.0 { continue }
    for node in group { is_right[node] = not is_right[node] }
    @has_turned = true
  }
}

// Returns whether any group joined another. One that has just been joined stays where it is, so
// that groups grow at about the same rate.
fn Climb.join_groups(edit self, graph: Graph, is_right: [Bool], edit rng: random.Rng) -> Bool {
  proved require @fits(graph.size()), is_right.size == graph.size()
  claim @fits(graph.size())

  var was_joined = List.filled(graph.size(), false), totals = List.filled(graph.size(), 0.0)
  for number in 0..graph.size() {
    invariant @fits(graph.size())

    if was_joined[number] { continue }
    partner = @best_partner(graph, is_right, number, edit totals, edit rng) else continue
    members = replace(edit @groups[number], [])
    for node in members { @numbers[node] = partner }
    @groups[partner].extend(members)
    was_joined[partner] = true
  }

  was_joined.has(true)
}

// The group that this one agrees with most for its size, give or take. `totals` is all zeros before
// and after.
fn Climb.best_partner(
  self,
  graph: Graph,
  is_right: [Bool],
  number: Size,
  edit totals: List<F64>,
  edit rng: random.Rng,
) -> Size? {
  proved require @fits(graph.size()), number < graph.size()
  proved require is_right.size == graph.size(), totals.size == graph.size()
  claim totals.size == graph.size() and if result is some(partner) { partner < graph.size() }

  for node in @groups[number] {
    for other in graph.neighbors[node] {
      totals[@numbers[other]] += agreement(graph, is_right, node, other)
    }
  }

  var best: Size? = none, most = 0.0
  for node in @groups[number] {
    for other in graph.neighbors[node] {
      partner = @numbers[other]
      total = replace(edit totals[partner], 0.0)
      if partner == number or total <= 0.0 { continue }
      score = total * (1.0 + rng.float()) / F64(@groups[partner].size)
      if score > most {
        best = partner
        most = score
      }
    }
  }

  best
}

// What an edge counts for, which is negative if it clashes.
fn agreement(graph: Graph, is_right: [Bool], a: Node, b: Node) -> F64 {
  weight = if graph.is_protected[a] and graph.is_protected[b] { protected_weight } else { 1.0 }
  if is_right[a] == is_right[b] { -weight } else { weight }
}

fn plan_for(graph: Graph, is_right: [Bool]) -> List<Place> {
  proved require graph.can_keep(graph.is_protected), is_right.size == graph.size()
  claim graph.allows(result)

  clashes = List<Size>.filled_by(graph.size(), node => {
    graph.neighbors[node].count(other => is_right[other] == is_right[node])
  })

  coloring.split(graph, greedy.choose_kept_by(graph, clashes))
}

pub spec fn Guess.fits(self, graph: Graph) -> Bool {
  @is_right.size == graph.size() and if @stage is :climbing(climb) { climb.fits(graph.size()) }
}

spec fn Climb.fits(self, size: Int) -> Bool {
  @groups.size == @numbers.size == size
    and are_below(@numbers, size)
    and every group in @groups { are_below(group, size) }
}
