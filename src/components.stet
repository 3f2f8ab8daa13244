// Finds a graph's connected parts, makes a job for each, and puts their plans together.
import ./adjacency {
  Graph, Node, Place, aside_among, can_be_neighbors, is_aside, needs_among_all, one_more_is_counted,
}
import ./job { Job }
import ./search { Best }

part lemmas/components

// The parts are in the order of their lowest nodes.
pub fn connected_parts(graph: Graph) -> List<List<Node>> {
  claim is_partition(graph, result) and every nodes in result { nodes.size > 0 }

  var parts = List<List<Node>>(), is_found = List.filled(graph.size(), false)
  for start in 0..graph.size() {
    invariant is_found.size == graph.size() and are_separate_parts(graph, parts)
    invariant every node in 0..graph.size() { is_found[node] == is_in_any(parts, node) }

    if not is_found[start] { parts.push(graph.explore([start], edit is_found)) }
  }

  parts
}

// `cluster_of` gives each node's cluster, which is the same throughout a part.
pub fn jobs_for(graph: Graph, parts: [List<Node>], cluster_of: [Size]) -> List<Job> {
  proved require graph.can_keep(graph.is_protected), is_partition(graph, parts)
  proved require cluster_of.size == graph.size(), every nodes in parts { nodes.size > 0 }
  claim are_jobs_for(graph, parts, result)
  claim every job in result { job.is_in_hand() }
  claim every job in result { job.graph.one_pass() <= graph.one_pass() }

  var jobs = List<Job>(), positions = List<Size>.filled(graph.size(), 0)
  jobs.reserve(parts.size)
  for nodes in parts {
    for at, node in nodes { positions[node] = at }
    piece = graph.part(nodes, positions)
    proof part_can_keep_protected(graph, piece, nodes)
    jobs.push(Job(piece, cluster_of[nodes[0]]))
  }

  jobs
}

pub fn put_together(graph: Graph, parts: [List<Node>], jobs: [Job]) -> Best {
  proved require is_partition(graph, parts), are_jobs_for(graph, parts, jobs)
  spec are_smallest = every job in jobs { job.is_smallest() }
  claim graph.allows(result.places) and graph.needs(result.at_least)
  claim if are_smallest { result.places.count_of(:aside) <= result.at_least }

  var total = Best { places: List.filled(graph.size(), Place.aside), at_least: 0 }
  spec var is_done = total.places.map(_ => false)
  for done, nodes in parts {
    invariant is_done.size == graph.size()
    invariant every node in 0..graph.size() { is_done[node] == is_in_any(parts[..done], node) }
    invariant are_placed(graph, total.places, is_done)
      and graph.needs_among(is_done, total.at_least)
    invariant every node in 0..graph.size() { is_done[node] or total.places[node] == :aside }
    invariant total.at_least + is_done.count_of(false) <= graph.size()
    invariant if are_smallest {
      total.places.count_of(:aside) <= total.at_least + is_done.count_of(false)
    }

    best = jobs[done].best
    spec piece = jobs[done].graph
    proof needs_add_up(graph, is_done, total.at_least, piece, nodes, best.at_least)
    spec before = total.places
    copy_back(best.places, nodes, edit total.places)
    total.at_least += best.at_least
    proof part_is_placed(graph, is_done, piece, nodes, best.places, before, total.places)
    proof marking_is_counted(is_done, nodes)
    spec is_done = with_marked(is_done, nodes)
  }

  proof needs_among_all(graph, is_done, total.at_least)
  total
}

fn copy_back(part_places: [Place], nodes: [Node], edit places: List<Place>) {
  proved require part_places.size == nodes.size
  proved require nodes.all_distinct(node => node)
  proved require every node in nodes { is_aside(places, node) }
  claim is_copied_back(part_places, nodes, old places, places)
  claim places.count_of(:aside)
    == (old places).count_of(:aside) - nodes.size + part_places[..nodes.size].count_of(:aside)

  for at, node in nodes {
    invariant at <= part_places.size
      and is_copied_back(part_places, nodes[..at], old places, places)
    invariant places.count_of(:aside)
      == (old places).count_of(:aside) - at + part_places[..at].count_of(:aside)

    places[node] = part_places[at]
  }
}
