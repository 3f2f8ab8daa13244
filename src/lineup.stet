// The order in which a round tries its suspects. The search is at level n when it has chosen places
// for the first n.
//
// Where it can, each suspect reserves an odd loop that shares no node with the others. Any split
// has to break each of those, so they count against a branch long before the search gets to them.
// Then loops that are far apart don't multiply each other's work.
import ./adjacency { Graph, Node, Place }
import ./budget { Budget, OutOfBudget }
import ./flow { Flow, PathFinder, Region }
import ./round { Round }

pub data Lineup {
  suspects: List<Node>,
  loop_count: Size,      // This many of the last suspects have a loop.
  levels: List<Size>,    // The level at which each suspect gets its place, or 0 for another node.
  opens_at: List<Size>,  // The level from which paths may use each node.
}

// For each node, one more than the number of the suspect whose loop it's on, or 0 if it's free. A
// node that's aside holds itself.
data Loops { holders: List<Size>, with_loop: List<Node> = [], without_loop: List<Node> = [] }

pub fn Lineup.new(round: Round, edit finder: PathFinder, edit budget: Budget) -> Lineup
    fails OutOfBudget {
  size = round.graph.size()
  var loops = Loops {
    holders: List<Size>.filled_by(size, node => if round.places[node] == :aside {
      node + 1
    } else {
      0
    }),
  }

  for node in 0..size {
    if round.is_suspect(node) and node != round.newest {
      loops.reserve(round, node, edit finder, edit budget)
    }
  }

  // Only the suspects without a loop keep a branch from being dropped at once. Whatever settles
  // their cost is likely to be near them, so the nearest loops go first.
  var unsettled = copy loops.without_loop
  if loops.find(round, round.newest, edit finder, edit budget) is none {
    unsettled.insert(0, round.newest)
  }

  with_loop = nearest_first(round, loops.with_loop, unsettled, edit budget)
  arrange(round, [round.newest] + loops.without_loop + with_loop, with_loop.size, loops.holders)
}

// A path through free nodes that makes an odd loop with the suspect.
fn Loops.find(
  self,
  round: Round,
  suspect: Node,
  edit finder: PathFinder,
  edit budget: Budget,
) -> Flow? fails OutOfBudget {
  var flow = Flow {}
  round.add_demands(edit flow, suspect, :left)
  free = Region { opens_at: @holders, level: 0 }
  if finder.add_path(round.graph, free, edit flow, edit budget) { flow } else { none }
}

fn Loops.reserve(
  edit self,
  round: Round,
  suspect: Node,
  edit finder: PathFinder,
  edit budget: Budget,
) fails OutOfBudget {
  if @find(round, suspect, edit finder, edit budget) is some(path) {
    for link in path.links { @holders[link.to] = suspect + 1 }
    @with_loop.push(suspect)
  } else {
    @without_loop.push(suspect)
  }
}

fn nearest_first(round: Round, nodes: [Node], starts: [Node], edit budget: Budget) -> List<Node>
    fails OutOfBudget {
  var is_found = round.is_added.map(is_added => not is_added)
  around = round.graph.explore(starts, edit is_found)
  budget.spend(around.sum(node => 1 + round.graph.neighbors[node].size))

  var ranks = List.filled(round.graph.size(), around.size)
  for rank, node in around { ranks[node] = rank }
  nodes.sorted_by(node => ranks[node])
}

// A loop's nodes open when its suspect gets a place. Paths never use a node that's aside.
fn arrange(round: Round, take suspects: List<Node>, loop_count: Size, holders: [Size]) -> Lineup {
  var levels = List<Size>.filled(holders.size, 0)
  for at, suspect in suspects { levels[suspect] = at + 1 }

  opens_at = List<Size>.filled_by(holders.size, node => {
    if round.places[node] == :aside { return suspects.size + 1 }
    if holders[node] == 0 { 0 } else { levels[holders[node] - 1] }
  })

  Lineup { suspects, loop_count, levels, opens_at }
}

pub fn Lineup.region(self, level: Size) -> Region { Region { opens_at: @opens_at, level } }

// What a split with these choices has to set aside, apart from a cut: the suspects that it chose
// to, and a node of each loop that's still reserved.
pub fn Lineup.known_cost(self, choices: [Place]) -> Int {
  choices.count(choice => choice == :aside) + min(@loop_count, @suspects.size - choices.size)
}

// It's none unless the node is one of the suspects that `choices` covers.
pub fn Lineup.choice_for(self, node: Node, choices: [Place]) -> Place? {
  choices.get(@levels[node] - 1)
}
