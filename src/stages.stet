// The way from a graph to its best plan. By now, anchors.stet and spacers.stet have turned the
// caller's pins and pairs into nodes and edges.
//
// The graph is cut up so that its pieces' work adds up and doesn't multiply:
// - A *cluster* is a connected piece of the whole graph without its links. Each has one share of
//   the budget.
// - A *part* is a connected piece of what's left once the forced nodes have lost their edges too. A
//   cluster is one part, unless it has forced nodes and falls apart without them.
// - A *job* is the work on one part. It runs search.stet, and guess.stet if that takes long.
import ./adjacency { Graph, Place }
import ./budget { Budget, OutOfBudget }
import ./clusters as clustering { Clusters }
import ./components
import ./conflicts { Side }
import ./forced
import ./links
import ./search { Best }
import ./turns { take_turns }

pub fn minimize(take graph: Graph, pins: [(Int, Side)], edit budget: Budget) -> Best {
  proved require graph.can_keep(graph.is_protected), forced.enforces(graph, pins)
  claim budget.follows(old budget, (old graph).one_pass())
  claim if (old graph).size() == 0 { budget == old budget }
  claim (old graph).allows(result.places) and (old graph).needs(result.at_least)
  claim budget.is_exceeded() or result.places.count_of(:aside) <= result.at_least

  // 1. Find the clusters, before anything can make one fall apart.
  clusters = Clusters(graph)

  // 2. Leave out the forced nodes.
  is_forced = forced.find(graph, pins)
  has_forced = is_forced.has(true)
  if has_forced { graph.drop_edges_at(is_forced) }
  spec unforced = graph

  // 3. Leave out the links. An edge has become one if all of its loops had a forced node.
  unforced_clusters: read Clusters = if has_forced { Clusters(graph) } else { clusters }
  graph.keep_edges_within(unforced_clusters.numbers)

  // 4. Make a job for each part, which gives it a first plan.
  parts = components.connected_parts(graph)
  var jobs = components.jobs_for(graph, parts, clusters.numbers)

  // 5. Improve the plans until all are the smallest, or the budget runs out.
  take_turns(edit jobs, edit budget, proof_only(graph)) catch OutOfBudget(_) {}

  // 6. Put the parts together, and put back the links and then the forced nodes.
  apart = components.put_together(graph, parts, jobs)
  linked = links.put_back(unforced_clusters, apart, proof_only(unforced), proof_only(graph))
  if not has_forced { return linked }
  forced.put_back(is_forced, linked, proof_only(old graph), proof_only(unforced))
}
