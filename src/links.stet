// Links are left out of the search, and put back afterward. A link never costs a node: if its ends
// land on one side, a cluster can swap its sides.
import ./adjacency { Graph, Place, can_be_neighbors }
import ./clusters as clustering { Clusters }
import ./search { Best }

part lemmas/links

// Makes a plan for the `whole` graph from one for the graph without its links.
pub fn put_back(
  clusters: Clusters,
  best: Best,
  whole: ProofOnly<Graph>,
  unlinked: ProofOnly<Graph>,
) -> Best {
  proved require clusters.is_sound(whole), unlinked.has_edges_within(whole, clusters.numbers)
  proved require unlinked.allows(best.places), unlinked.needs(best.at_least)
  claim whole.allows(result.places) and whole.needs(result.at_least)
  claim result.places.count_of(:aside) == best.places.count_of(:aside)
    and result.at_least == best.at_least

  // Dropping edges rules out no split, so a lower bound without the links holds with them too.
  prove every rival: List<Place> {
    if whole.allows(rival) { unlinked.allows(rival) }
  }

  places = separate_links(clusters, best.places, whole)
  Best { places, at_least: best.at_least }
}

// A cluster's link leads to a later one, so going backward settles each link for good.
fn separate_links(clusters: Clusters, places: [Place], graph: ProofOnly<Graph>) -> List<Place> {
  proved require clusters.is_sound(graph), places.size == graph.size()
  claim result.count_of(:aside) == places.count_of(:aside)
  claim only_swaps_clusters(clusters, places, result) and separates_links(clusters, result)

  var is_swapped = List.filled(clusters.links.size, false)
  for number in reverse 0..clusters.links.size {
    invariant every later in number..clusters.links.size {
      is_settled(clusters, places, is_swapped, later)
    }

    link = clusters.links[number] else continue
    far_end = swapped_if(is_swapped[clusters.numbers[link.to]], places[link.to])
    is_swapped[number] = places[link.from] == far_end
  }

  List.filled_by(places.size, node => swapped_if(is_swapped[clusters.numbers[node]], places[node]))
}

fn swapped_if(is_swapped: Bool, place: Place) -> Place {
  if is_swapped { place.opposite() } else { place }
}
