// Why the search loses no split that meets the target. A *rival* is any split that the graph
// allows.
part of compression

proof fn branch_bounds_cost(round: Round, lineup: Lineup, branch: Branch, rival: List<Place>) {
  require branch.is_sound(round, lineup),
    round.graph.allows(rival),
    lineup.agrees(rival, branch.choices)
  claim lineup.known_cost(branch.choices) + branch.flow.path_count
    <= aside_among(rival, round.is_added)

  cuts_every_path(round.graph, lineup.region(branch.choices.size), branch.flow, round.zones(rival))
  costs_add_up(round, lineup, branch.choices, rival)
}

proof fn mirror_is_as_good(round: Round, rival: List<Place>) {
  require round.is_met_by(rival, :right)
  claim round.is_met_by(mirrored(rival), :left)
}

// Every rival that makes the branch's choices cuts the branch's paths.
spec fn Branch.is_sound(self, round: Round, lineup: Lineup) -> Bool {
  round.is_sound()
    and lineup.is_sound(round)
    and @choices.size <= lineup.suspects.size
    and @flow.is_sound(round.graph, lineup.region(@choices.size))
    and every rival: List<Place> {
      if round.graph.allows(rival) and lineup.agrees(rival, @choices) {
        @flow.is_separated_by(round.zones(rival))
      }
    }
}

spec fn covers(lineup: Lineup, branches: [Branch], rival: [Place]) -> Bool {
  any branch in branches { lineup.agrees(rival, branch.choices) }
}

spec fn held_by(branches: [Branch]) -> Int {
  branches.sum(branch => {
    branch.flow.sources.size + branch.flow.sinks.size + branch.flow.hops.size
  })
}

proof fn fewer_hold_less(branches: [Branch], few: Int, many: Int) {
  require 0 <= few <= many <= branches.size
  claim held_by(branches[..few]) <= held_by(branches[..many])
}

// Why a cut leads to a split. The suspects go where they were chosen to, the nodes that the last
// search reached stay on their sides, and the rest cross over.

proof fn cut_gives_split(
  round: Round,
  lineup: Lineup,
  branch: Branch,
  finder: PathFinder,
  cut: [Node],
) {
  require branch.is_sound(round, lineup),
    branch.is_complete(round, lineup),
    lineup.is_complete(round)
  require branch.choices.size == lineup.suspects.size
  require finder.is_walled_in(round.graph, lineup.region(branch.choices.size), branch.flow, cut)
  claim any places: List<Place> { branch.leads_to(round, lineup, cut, places) }

  places =
    range_list(0, round.graph.size()).map(node => branch.place(round, lineup, finder, cut, node))
  prove every a in 0..places.size {
    every b in 0..places.size {
      if round.graph.joins(a, b) { places[a] != places[b] or places[a] == :aside }
    }
  } by {
    edge_crosses(round, lineup, branch, finder, cut, a)
  }
}

proof fn edge_crosses(
  round: Round,
  lineup: Lineup,
  branch: Branch,
  finder: PathFinder,
  cut: [Node],
  a: Node,
) {
  require branch.is_sound(round, lineup),
    branch.is_complete(round, lineup),
    lineup.is_complete(round)
  require branch.choices.size == lineup.suspects.size
  require finder.is_walled_in(round.graph, lineup.region(branch.choices.size), branch.flow, cut)
  require a < round.graph.size()
  claim every b in 0..round.graph.size() {
    place = branch.place(round, lineup, finder, cut, a)
    if round.graph.joins(a, b) {
      place == :aside or place != branch.place(round, lineup, finder, cut, b)
    }
  }
}

proof fn only_choices_and_cut_are_aside(
  round: Round,
  lineup: Lineup,
  choices: [Place],
  cut: [Node],
  places: [Place],
) {
  require lineup.is_sound(round), choices.size == lineup.suspects.size
  require every node in 0..round.is_added.size {
    if round.is_added[node] and is_aside(places, node) {
      lineup.chosen(node, choices) == :aside or any other in cut { other == node }
    }
  }

  claim aside_among(places, round.is_added) <= choices.count(choice => choice == :aside) + cut.size

  count_covered(
    round.is_added.size,
    chosen_aside(lineup.suspects, choices) + cut,
    node => is_marked(round.is_added, node) and is_aside(places, node),
  )
}

spec fn chosen_aside(suspects: [Node], choices: [Place]) -> [Node] {
  require choices.size <= suspects.size
  claim result.size == choices.count(choice => choice == :aside)
  claim every at, choice in choices {
    if choice == :aside { result.has(suspects[at]) }
  }

  last = choices.last() else return []
  earlier = chosen_aside(suspects, choices[..choices.size - 1])
  if last == :aside { earlier + [suspects[choices.size - 1]] } else { earlier }
}

spec fn Branch.place(
  self,
  round: Round,
  lineup: Lineup,
  finder: PathFinder,
  cut: [Node],
  node: Int,
) -> Place {
  if lineup.chosen(node, @choices) is some(choice) { return choice }
  if any other in cut { other == node } { return :aside }
  place = round.places.get(node) else Place.aside
  if finder.has_reached(node) { place } else { place.opposite() }
}

spec fn Branch.is_complete(self, round: Round, lineup: Lineup) -> Bool {
  @has_no_clash(round, lineup) and @has_terminals_before(@choices.size, round, lineup)
}

spec fn Branch.can_resume(self, round: Round, lineup: Lineup) -> Bool {
  @is_sound(round, lineup)
    and @has_no_clash(round, lineup)
    and (@has_dropped_flow or @has_terminals_before(@choices.size, round, lineup))
}

// No two neighbors were chosen for one side.
spec fn Branch.has_no_clash(self, round: Round, lineup: Lineup) -> Bool {
  @choices.size <= lineup.suspects.size and every at, choice in @choices {
    choice == :aside or every other in 0..round.graph.size() {
      if round.graph.joins(lineup.suspects[at], other) { lineup.chosen(other, @choices) != choice }
    }
  }
}

// The flow has the terminals of the first `count` choices.
spec fn Branch.has_terminals_before(self, count: Int, round: Round, lineup: Lineup) -> Bool {
  @choices.size <= lineup.suspects.size and every at, choice in @choices {
    if at < count and choice != :aside { round.has_terminals(@flow, lineup.suspects[at], choice) }
  }
}

spec fn Branch.keeps(self, round: Round, lineup: Lineup, cut: [Node], node: Int) -> Bool {
  is_marked(round.is_added, node)
    and lineup.chosen(node, @choices) != :aside
    and every other in cut { other != node }
}

spec fn Branch.leads_to(self, round: Round, lineup: Lineup, cut: [Node], places: [Place]) -> Bool {
  round.graph.is_split_by(places) and every node, place in places {
    if @keeps(round, lineup, cut, node) { place != :aside }
  }
}
