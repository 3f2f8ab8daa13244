// Leaves a graph's links out of the search, so that its clusters' work adds up and doesn't
// multiply. A link never costs a node: if its ends land on one side, a cluster can swap its sides.
import ./adjacency { Graph, Place, can_be_neighbors }
import ./budget { Budget }
import ./clusters as clustering { Clusters }
import ./components
import ./search { Best }

part lemmas/links

// `accounts` gives each node's account, as in turns.stet.
pub fn minimize(
  take graph: Graph,
  clusters: Clusters,
  accounts: [Size],
  edit budget: Budget,
) -> Best {
  proved require graph.can_keep(graph.is_protected), clusters.is_sound(graph)
  proved require accounts.size == graph.size()
  claim budget.follows(old budget, (old graph).one_pass())
  claim if (old graph).size() == 0 { budget == old budget }
  claim (old graph).allows(result.places) and (old graph).needs(result.at_least)
  claim budget.is_exceeded() or result.places.count_of(:aside) <= result.at_least

  graph.keep_edges_within(clusters.numbers)

  // Dropping edges rules out no split, so a lower bound without the links holds with them too.
  prove every rival: List<Place> {
    if (old graph).allows(rival) { graph.allows(rival) }
  }

  best = components.minimize(graph, accounts, edit budget)
  places = separate_links(clusters, best.places, proof_only(old graph))
  proof links_are_put_back(old graph, graph, clusters, best.places, places)
  Best { places, at_least: best.at_least }
}

// A cluster's link leads to a later one, so going backward settles each link for good.
fn separate_links(clusters: Clusters, places: [Place], graph: ProofOnly<Graph>) -> List<Place> {
  proved require clusters.is_sound(graph), places.size == graph.size()
  claim result.count_of(:aside) == places.count_of(:aside)
  claim only_swaps_clusters(clusters, places, result) and separates_links(clusters, result)

  var is_swapped = List.filled(clusters.links.size, false)
  for number in reverse 0..clusters.links.size {
    invariant every later in number..clusters.links.size {
      is_settled(clusters, places, is_swapped, later)
    }

    link = clusters.links[number] else continue
    far_end = swapped_if(is_swapped[clusters.numbers[link.to]], places[link.to])
    is_swapped[number] = places[link.from] == far_end
  }

  List.filled_by(places.size, node => swapped_if(is_swapped[clusters.numbers[node]], places[node]))
}

fn swapped_if(is_swapped: Bool, place: Place) -> Place {
  if is_swapped { place.opposite() } else { place }
}
