// The work on one connected part of a graph. It's done in pieces, and has a plan after each.
import ./adjacency { Graph }
import ./budget { Budget, OutOfBudget }
import ./search { Best, Search, bound_holds }

// A graph can have a million parts, so one that has no work left keeps only its plan.
pub type Job { pub readonly graph: ProofOnly<Graph>, pub readonly best: Best, work: Box<Work>? }
  claim @graph.allows(@best.places) and @graph.needs(@best.at_least)
  claim if @work is some(work) { work.value.is_for(@graph, @best) }

data Work { graph: Graph, search: Search }

pub fn Job.new(take graph: Graph) -> Job {
  proved require graph.can_keep(graph.is_protected)
  claim result.graph == old graph and (result.has_work() or result.is_smallest())

  search = Search(graph)
  proof bound_holds(graph, search)
  var job = Job { graph: proof_only(graph), best: search.best, work: none }
  if not job.is_smallest() { job.work = Box.of(Work { graph, search }) }
  job
}

pub fn Job.has_work(self) -> Bool { @work is not none }

pub fn Job.is_smallest(self) -> Bool {
  @best.places.count(place => place == :aside) <= @best.at_least
}

// Does the next piece of work. If the budget runs out, the job drops the rest and keeps its plan.
pub fn Job.advance(edit self, edit budget: Budget) fails OutOfBudget {
  proved require @has_work()
  claim budget.follows(old budget, @graph.one_pass()) and if fails { budget.is_exceeded() }
  claim @graph == old @graph
  claim if succeeds {
    budget.room() < (old budget).room() and (@has_work() or @is_smallest())
  }

  // Stopping later never gives a worse plan, or a weaker bound.
  claim @best.places.count_of(:aside) <= (old @best.places).count_of(:aside)
    and @best.at_least >= old @best.at_least

  var boxed = @work.take() else never
  edit work = boxed.value
  budget.spend(1)
  if work.search.advance(work.graph, edit budget) {
    proof bound_holds(work.graph, work.search)
    @best = work.search.best
    if @is_smallest() { return }
  }

  @work = boxed
}

spec fn Work.is_for(self, graph: Graph, best: Best) -> Bool {
  @graph == graph
    and @search.is_sound(graph)
    and @search.best == best
    and best.at_least < best.places.count_of(:aside)
}
