// Why a graph needs its forced nodes set aside, and as many more as it needs without their edges.
part of forced

proof fn forced_are_added(
  whole: Graph,
  rest: Graph,
  is_forced: [Bool],
  best: Best,
  places: [Place],
) {
  require whole.can_keep(whole.is_protected), are_forced(whole, is_forced)
  require rest.has_edges_apart_from(whole, is_forced)
  require rest.allows(best.places), rest.needs(best.at_least)
  require moves_forced(is_forced, best.places, places)

  spec count = is_forced.count(forced => forced)
  claim whole.allows(places) and whole.needs(best.at_least + count)
  claim best.at_least + count <= whole.size()
  claim places.count_of(:aside) <= best.places.count_of(:aside) + count

  prove every rival: List<Place> {
    if whole.allows(rival) { rival.count_of(:aside) >= best.at_least + count }
  } by {
    if whole.allows(rival) {
      kept = range_list(0, rival.size).map(node => {
        if is_forced[node] { Place.left } else { rival[node] }
      })

      prove rest.allows(kept)
      moving_is_counted(is_forced, kept, rival, rival.size)
    }
  }
}

proof fn moving_is_counted(is_forced: [Bool], before: [Place], after: [Place], size: Int) {
  require moves_forced(is_forced, before, after), 0 <= size <= after.size

  spec most = before[..size].count_of(:aside) + is_forced[..size].count(forced => forced)
  claim after[..size].count_of(:aside) <= most
  claim if every node, forced in is_forced { not (forced and before[node] == :aside) } {
    after[..size].count_of(:aside) == most
  }

  if size > 0 { moving_is_counted(is_forced, before, after, size - 1) }
}

spec fn moves_forced(is_forced: [Bool], before: [Place], after: [Place]) -> Bool {
  before.size == after.size == is_forced.size and every node, place in after {
    if is_forced[node] { place == :aside } else { place == before[node] }
  }
}

spec fn are_forced(graph: Graph, marks: [Bool]) -> Bool {
  marks.size == graph.size() and every rival: List<Place> {
    every node in 0..graph.size() {
      if graph.allows(rival) and is_marked(marks, node) { is_aside(rival, node) }
    }
  }
}
