// The terms in which links.stet says that swapping clusters separates the ends of every link.
part of links

// The same nodes are aside, and within a cluster the same nodes are together.
spec fn only_swaps_clusters(clusters: Clusters, before: [Place], after: [Place]) -> Bool {
  before.size == after.size == clusters.numbers.size and every a in 0..after.size {
    (after[a] == :aside) == (before[a] == :aside) and every b in 0..after.size {
      if clusters.numbers[a] == clusters.numbers[b] {
        (after[a] == after[b]) == (before[a] == before[b])
      }
    }
  }
}

spec fn separates_links(clusters: Clusters, places: [Place]) -> Bool {
  places.size == clusters.numbers.size and every a in 0..places.size {
    every b in 0..places.size {
      if clusters.has_link(a, b) and clusters.numbers[a] < clusters.numbers[b] {
        can_be_neighbors(places[a], places[b])
      }
    }
  }
}

// These swaps separate the ends of this cluster's link.
spec fn is_settled(clusters: Clusters, places: [Place], is_swapped: [Bool], number: Int) -> Bool {
  places.size == clusters.numbers.size and every a in 0..places.size {
    every b in 0..places.size {
      if clusters.has_link(a, b)
          and clusters.numbers[a] == number
          and number < clusters.numbers[b] < is_swapped.size {
        can_be_neighbors(
          swapped_if(is_swapped[number], places[a]),
          swapped_if(is_swapped[clusters.numbers[b]], places[b]),
        )
      }
    }
  }
}
