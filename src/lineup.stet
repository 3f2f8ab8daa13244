// The order in which a round tries its suspects. The search is at level n when it has chosen places
// for the first n.
//
// Where it can, each suspect reserves an odd loop that shares only protected nodes with the others.
// Any split has to break each of those, so they count against a branch long before the search gets
// to them. Then loops that are far apart don't multiply each other's work.
import ./adjacency {
  Node, Place, are_below, aside_among, is_aside, is_marked, is_within_one_pass, mirrored,
}
import ./budget { Budget, OutOfBudget }
import ./counting { count_grows, count_nodes, counts_add }
import ./flow { Flow, PathFinder, Region, cut_size, cuts_every_path }
import ./round { Round }

part lemmas/lineup

pub data Lineup {
  suspects: List<Node>,
  loop_count: Size,      // This many of the last suspects have a loop.
  levels: List<Size>,    // The level at which each suspect gets its place, or 0 for another node.
  opens_at: List<Size>,  // The level from which paths may use each node.
}

// A node's holder is one more than the number of the suspect whose loop it's on, and a node that's
// aside holds itself. That leaves 0 for a free node, so the holders can serve as a Region. A
// protected node is always free, since no loop can be broken there.
pub type Loops {
  holders: List<Size>,
  with_loop: List<Node> = [],
  without_loop: List<Node> = [],
  next: Node = 0,  // The suspects below this have looked for their loops.
}

pub fn Loops.new(round: Round) -> Loops {
  proved require round.is_sound()
  claim result.can_advance(round)

  holders = List<Size>.filled_by(round.places.size, node => {
    if round.places[node] == :aside { node + 1 } else { 0 }
  })

  Loops { holders }
}

// Looks for more suspects' loops, for about a step for each node. The last call returns the lineup.
pub fn Loops.advance(
  edit self,
  round: Round,
  edit finder: PathFinder,
  edit budget: Budget,
) -> Lineup? fails OutOfBudget {
  proved require finder.fits(round.graph), @can_advance(round)
  claim budget.follows(old budget, round.graph.one_pass()) and if fails { budget.is_exceeded() }
  claim if succeeds { @can_advance(round) }
  claim if succeeds and result is some(lineup) {
    lineup.is_sound(round) and lineup.is_complete(round)
  }

  start = budget.spent
  while @next < round.graph.size() {
    invariant @can_advance(round)

    if budget.spent - start > round.graph.size() { return none }
    if round.is_suspect(@next) and @next != round.newest {
      @reserve(round, @next, edit finder, edit budget)
    }

    @next += 1
  }

  // Only the suspects without a loop keep a branch from being dropped at once. Whatever settles
  // their cost is likely to be near them, so the nearest loops go first.
  var unsettled = copy @without_loop
  if @find(round, round.newest, edit finder, edit budget) is none {
    unsettled.insert(0, round.newest)
  }

  with_loop = nearest_first(round, @with_loop, unsettled, edit budget)
  arrange(round, [round.newest] + @without_loop + with_loop, with_loop.size, @holders)
}

// A path through free nodes that makes an odd loop with the suspect.
fn Loops.find(
  self,
  round: Round,
  suspect: Node,
  edit finder: PathFinder,
  edit budget: Budget,
) -> Flow? fails OutOfBudget {
  proved require @holders.size == round.graph.size(), suspect < round.graph.size()
  proved require finder.fits(round.graph)
  proved require round.is_sound()
  claim budget.follows(old budget, round.graph.one_pass()) and if fails { budget.is_exceeded() }
  claim if succeeds and result is some(path) {
    (every hop in path.hops { @holders.get(hop.to) == 0 }) and every rival: List<Place> {
      if round.graph.allows(rival) and not is_aside(rival, suspect) {
        any hop in path.hops { is_aside(rival, hop.to) or is_aside(round.places, hop.to) }
      }
    }
  }

  budget.spend(round.graph.neighbors[suspect].size)
  var flow = Flow {}
  round.add_terminals(edit flow, suspect, :left)
  free = Region { opens_at: @holders, level: 0 }
  if not finder.add_path(round.graph, free, edit flow, edit budget) { return none }

  prove every rival: List<Place> {
    if round.graph.allows(rival) and not is_aside(rival, suspect) {
      any hop in flow.hops { is_aside(rival, hop.to) or is_aside(round.places, hop.to) }
    }
  } by {
    if rival.get(suspect) == :left {
      cuts_every_path(round.graph, free, flow, round.zones(rival))
    } else {
      cuts_every_path(round.graph, free, flow, round.zones(mirrored(rival)))
    }
  }

  flow
}

fn Loops.reserve(
  edit self,
  round: Round,
  suspect: Node,
  edit finder: PathFinder,
  edit budget: Budget,
) fails OutOfBudget {
  proved require finder.fits(round.graph)
  proved require round.is_sound(), @is_sound(round, suspect)
  proved require round.has_suspect(suspect), suspect != round.newest
  claim budget.follows(old budget, round.graph.one_pass()) and if fails { budget.is_exceeded() }
  claim if succeeds { @is_sound(round, suspect + 1) }

  if @find(round, suspect, edit finder, edit budget) is some(path) {
    for at, hop in path.hops {
      invariant every node, holder in old @holders { holder == 0 or @holders[node] == holder }
      invariant every i in 0..at {
        round.graph.is_protected[path.hops[i].to] or @holders[path.hops[i].to] == suspect + 1
      }

      if not round.graph.is_protected[hop.to] { @holders[hop.to] = suspect + 1 }
    }

    @with_loop.push(suspect)
  } else {
    @without_loop.push(suspect)
  }
}

fn nearest_first(round: Round, nodes: [Node], starts: [Node], edit budget: Budget) -> List<Node>
    fails OutOfBudget {
  proved require round.is_added.size == round.graph.size()
  proved require are_below(nodes, round.graph.size()), are_below(starts, round.graph.size())
  claim budget.follows(old budget, round.graph.one_pass()) and if fails { budget.is_exceeded() }
  claim if succeeds { is_permutation(result, nodes) }

  var is_found = round.is_added.map(is_added => not is_added)
  around = round.graph.explore(starts, edit is_found)
  proof is_within_one_pass(round.graph, around)
  budget.record(around.sum(node => 1 + round.graph.neighbors[node].size))

  var ranks = List.filled(round.graph.size(), around.size)
  for rank, node in around { ranks[node] = rank }
  nodes.sorted_by(node => ranks[node])
}

// A loop's nodes open when its suspect gets a place. Paths never use a node that's aside.
fn arrange(round: Round, take suspects: List<Node>, loop_count: Size, holders: [Size]) -> Lineup {
  proved require round.is_sound(), holders.size == round.graph.size()
  proved require every holder in holders { holder <= holders.size }
  proved require suspects.first() == round.newest, suspects.all_distinct(node => node)
  proved require every at, suspect in suspects {
    round.has_suspect(suspect)
      and if at >= suspects.size - loop_count { holds_loop(round, holders, suspect) }
  }

  proved require every node in 0..holders.size {
    if round.has_suspect(node) { suspects.has(node) }
  }

  claim result.is_sound(round) and result.is_complete(round)

  var levels = List<Size>.filled(holders.size, 0)
  for at, suspect in suspects {
    invariant levels.size == holders.size and every i in 0..at { levels[suspects[i]] == i + 1 }

    levels[suspect] = at + 1
  }

  opens_at = List<Size>.filled_by(holders.size, node => {
    if round.places[node] == :aside { return suspects.size + 1 }
    if holders[node] == 0 { 0 } else { levels[holders[node] - 1] }
  })

  Lineup { suspects, loop_count, levels, opens_at }
}

pub fn Lineup.region(self, level: Size) -> Region { Region { opens_at: @opens_at, level } }

// What a split with these choices has to set aside, apart from a cut: the suspects that it chose
// to, and a node of each loop that's still reserved.
pub fn Lineup.known_cost(self, choices: [Place]) -> Int {
  choices.count(choice => choice == :aside) + min(@loop_count, @suspects.size - choices.size)
}

// It's none unless the node is one of the suspects that `choices` covers.
pub fn Lineup.choice_for(self, node: Node, choices: [Place]) -> Place? {
  choices.get(@levels[node] - 1)
}

// Claims about a lineup are written in these terms.

pub spec fn Loops.can_advance(self, round: Round) -> Bool {
  round.is_sound() and @next <= round.graph.size() and @is_sound(round, @next)
}

// The newest node goes first, the levels match the suspects, paths can only use nodes that are
// kept, and every split breaks each reserved loop.
pub spec fn Lineup.is_sound(self, round: Round) -> Bool {
  @suspects.first() == round.newest
    and @levels.size == round.graph.size()
    and @opens_at.size == round.graph.size()
    and (every at, suspect in @suspects { suspect < @levels.size and @levels[suspect] == at + 1 })
    and (every node, level in @levels {
      level == 0 or (round.has_suspect(node) and @suspects.get(level - 1) == node)
    })
    and (every node, level in @opens_at {
      level > @suspects.size or not is_aside(round.places, node)
    })
    and every at in 0..@suspects.size {
      every rival: List<Place> {
        if at >= @suspects.size - @loop_count and round.graph.allows(rival) {
          @is_broken_at(at, rival)
        }
      }
    }
}

// By the last level, every suspect has a place and paths can use every node that's kept.
pub spec fn Lineup.is_complete(self, round: Round) -> Bool {
  (every node, level in @levels {
    if round.has_suspect(node) { level > 0 }
  }) and every node, level in @opens_at { level <= @suspects.size or is_aside(round.places, node) }
}

// The place that the choices give a node, as in `choice_for`.
pub spec fn Lineup.chosen(self, node: Int, choices: [Place]) -> Place? {
  if 0 <= node < @levels.size { choices.get(@levels[node] - 1) } else { none }
}

// The rival makes these choices for the first suspects.
pub spec fn Lineup.agrees(self, rival: [Place], choices: [Place]) -> Bool {
  choices.size <= @suspects.size
    and every at, choice in choices { rival.get(@suspects[at]) == choice }
}
