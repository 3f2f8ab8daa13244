// Why a split sets aside at least its known cost and its cut: the suspects, the open nodes and each
// reserved loop have no node in common.
part of lineup

pub proof fn costs_add_up(round: Round, lineup: Lineup, choices: [Place], rival: List<Place>) {
  require round.is_sound(),
    lineup.is_sound(round),
    round.graph.allows(rival),
    lineup.agrees(rival, choices)
  claim lineup.known_cost(choices)
      + cut_size(round.graph, lineup.region(choices.size), round.zones(rival))
    <= aside_among(rival, round.is_added)

  size = round.graph.size()
  level = choices.size
  region = lineup.region(level)
  zones = round.zones(rival)
  chosen_are_counted(round, lineup, choices, rival)
  counts_add(
    size,
    node => lineup.is_placed(node, level) and is_aside(rival, node),
    node => region.is_open(node) and zones.get(node) == :cut,
    node => lineup.is_in_play(node, level) and is_aside(rival, node),
  )
  loops_are_counted(round, lineup, level, rival)
}

proof fn chosen_are_counted(round: Round, lineup: Lineup, choices: [Place], rival: List<Place>) {
  require lineup.is_sound(round), lineup.agrees(rival, choices)
  claim choices.count(choice => choice == :aside) <= count_nodes(
    round.graph.size(),
    node => lineup.is_placed(node, choices.size) and is_aside(rival, node),
  )

  level = choices.size
  if level > 0 {
    chosen_are_counted(round, lineup, choices[..level - 1], rival)
  }
}

proof fn loops_are_counted(round: Round, lineup: Lineup, level: Int, rival: List<Place>) {
  require round.is_sound(),
    lineup.is_sound(round),
    round.graph.allows(rival),
    0 <= level <= lineup.suspects.size
  decreases lineup.suspects.size - level
  claim count_nodes(
    round.graph.size(),
    node => lineup.is_in_play(node, level) and is_aside(rival, node),
  ) + min(lineup.loop_count, lineup.suspects.size - level) <= aside_among(rival, round.is_added)

  if level < lineup.suspects.size {
    loops_are_counted(round, lineup, level + 1, rival)
    count_grows(
      round.graph.size(),
      node => lineup.is_in_play(node, level) and is_aside(rival, node),
      node => lineup.is_in_play(node, level + 1) and is_aside(rival, node),
    )
  }
}

spec fn Lineup.is_placed(self, node: Int, level: Int) -> Bool {
  0 <= node < @levels.size and 1 <= @levels[node] <= level
}

spec fn Lineup.is_in_play(self, node: Int, level: Int) -> Bool {
  @is_placed(node, level) or (0 <= node < @opens_at.size and @opens_at[node] <= level)
}

// The rival sets aside one of the nodes that come into play right after this level.
spec fn Lineup.is_broken_at(self, level: Int, rival: [Place]) -> Bool {
  any node in 0..@levels.size {
    is_aside(rival, node) and @is_in_play(node, level + 1) and not @is_in_play(node, level)
  }
}

// Every split sets aside the suspect or a node that it holds.
spec fn holds_loop(round: Round, holders: [Size], suspect: Node) -> Bool {
  every rival: List<Place> {
    if round.graph.allows(rival) and not is_aside(rival, suspect) {
      any node, holder in holders {
        holder == suspect + 1 and is_aside(rival, node) and not is_aside(round.places, node)
      }
    }
  }
}

// The nodes are different suspects below `end`, and the newest isn't one of them.
spec fn are_earlier_suspects(round: Round, nodes: [Node], end: Int) -> Bool {
  nodes.all_distinct(node => node) and every node in nodes {
    node < end and node != round.newest and round.has_suspect(node)
  }
}

spec fn Loops.is_sound(self, round: Round, end: Int) -> Bool {
  @holders.size == round.graph.size()
    and (every node, holder in @holders {
      holder <= @holders.size and if holder == 0 { not is_aside(round.places, node) }
    })
    and are_earlier_suspects(round, @with_loop, end)
    and are_earlier_suspects(round, @without_loop, end)
    and (every node in 0..end {
      if round.has_suspect(node) and node != round.newest {
        @with_loop.has(node) or @without_loop.has(node)
      }
    })
    and every suspect in @with_loop {
      holds_loop(round, @holders, suspect) and not @without_loop.has(suspect)
    }
}
