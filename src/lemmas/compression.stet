// Why the search loses no split that meets the target. A *rival* is any split that the graph
// allows.
part of compression

proof fn branch_bounds_cost(round: Round, lineup: Lineup, branch: Branch, rival: List<Place>) {
  require branch.is_sound(round, lineup),
    round.graph.allows(rival),
    lineup.agrees(rival, branch.choices)
  claim lineup.known_cost(branch.choices) + branch.flow.path_count
    <= aside_among(rival, round.is_added)

  cuts_every_path(round.graph, lineup.region(branch.choices.size), branch.flow, round.zones(rival))
  costs_add_up(round, lineup, branch.choices, rival)
}

proof fn mirror_is_as_good(round: Round, rival: List<Place>) {
  require round.is_met_by(rival, :right)
  claim round.is_met_by(mirrored(rival), :left)
}

// Every rival that makes the branch's choices cuts the branch's paths.
spec fn Branch.is_sound(self, round: Round, lineup: Lineup) -> Bool {
  round.is_sound()
    and lineup.is_sound(round)
    and @choices.size <= lineup.suspects.size
    and @flow.is_sound(round.graph, lineup.region(@choices.size))
    and every rival: List<Place> {
      if round.graph.allows(rival) and lineup.agrees(rival, @choices) {
        @flow.is_separated_by(round.zones(rival))
      }
    }
}

spec fn covers(lineup: Lineup, branches: [Branch], rival: [Place]) -> Bool {
  any branch in branches { lineup.agrees(rival, branch.choices) }
}
