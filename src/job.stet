// The work on one connected part of a graph. It's done in pieces, and has a plan after each.
import ./adjacency { Graph, Place }
import ./budget { Budget, OutOfBudget, Steps }
import ./search { Best, Search, bound_holds }

// A graph can have a million parts, so one that has no work left keeps only its plan.
pub type Job {
  pub readonly graph: ProofOnly<Graph>,
  pub readonly one_pass: Steps,
  pub readonly best: Best,
  aside_count: Size,
  work: Box<Work>? = none,
}
  claim @graph.allows(@best.places) and @graph.needs(@best.at_least)
  claim @aside_count == @best.places.count_of(:aside) and @one_pass == @graph.one_pass()
  claim if @work is some(work) { work.value.is_for(@graph, @best) }

data Work { graph: Graph, search: Search, has_started: Bool = false }

pub fn Job.new(take graph: Graph) -> Job {
  proved require graph.can_keep(graph.is_protected)
  claim result.graph == old graph and (result.has_work() or result.is_smallest())

  search = Search(graph)
  proof bound_holds(graph, search)
  var job = Job {
    graph: proof_only(graph),
    one_pass: graph.steps_in_pass,
    best: search.best,
    aside_count: count_aside(search.best.places),
  }

  if not job.is_smallest() { job.work = Box.of(Work { graph, search }) }
  job
}

pub fn Job.has_work(self) -> Bool { @work is not none }

pub fn Job.is_smallest(self) -> Bool { @aside_count <= @best.at_least }

// Does the next piece of work. If the budget runs out, the job drops the rest and keeps its plan.
//
// Turns are only fair if a piece costs no more than five passes and the job's steps so far, and if
// a job takes a pass at least. So the first piece pays for one.
pub fn Job.advance(edit self, edit budget: Budget) fails OutOfBudget {
  proved require @has_work()
  claim budget.follows(old budget, @graph.one_pass()) and if fails { budget.is_exceeded() }
  claim @graph == old @graph
  claim if succeeds {
    budget.room() < (old budget).room() and (@has_work() or @is_smallest())
  }

  // Stopping later never gives a worse plan, or a weaker bound.
  claim @best.places.count_of(:aside) <= (old @best.places).count_of(:aside)
    and @best.at_least >= old @best.at_least

  var boxed = @work.take() else never
  edit work = boxed.value
  budget.spend(if work.has_started { 1 } else { work.graph.steps_in_pass })
  work.has_started = true
  if work.search.advance(work.graph, edit budget) {
    @best.places = work.search.best.places
    @aside_count = count_aside(@best.places)
  }

  proof bound_holds(work.graph, work.search)
  @best.at_least = work.search.best.at_least
  if not @is_smallest() { @work = boxed }
}

fn count_aside(places: [Place]) -> Size { places.count(place => place == :aside) }

spec fn Work.is_for(self, graph: Graph, best: Best) -> Bool {
  @graph == graph
    and @search.is_sound(graph)
    and @search.best == best
    and best.at_least < best.places.count_of(:aside)
}
