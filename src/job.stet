// The work on one connected part of a graph. It's done in pieces, and has a plan after each.
import ./adjacency { Graph, Place }
import ./budget { Budget, OutOfBudget, Steps }
import ./guess { Guess }
import ./pace { Pace }
import ./search { Best, Search, bound_holds }

// A graph can have a million parts, so one that has no work left keeps only its plan.
pub type Job {
  pub readonly graph: ProofOnly<Graph>,
  pub readonly cluster: Size,  // The cluster whose share of the budget pays for this job.
  pub readonly one_pass: Steps,
  pub readonly best: Best,
  aside_count: Size,
  work: Box<Work>? = none,
}
  claim @graph.allows(@best.places) and @graph.needs(@best.at_least)
  claim @aside_count == @best.places.count_of(:aside) and @one_pass == @graph.one_pass()
  claim if @work is some(work) { work.value.is_for(@graph, @best) }

// What it costs to take up a job again, which counts for much in a small cluster.
const steps_to_resume = 4

data Work {
  graph: Graph,
  search: Search,
  guess: Guess? = none,
  pace: Pace,
  has_started: Bool = false,
}

pub fn Job.new(take graph: Graph, cluster: Size) -> Job {
  proved require graph.can_keep(graph.is_protected)
  claim result.graph == old graph and result.is_in_hand()

  search = Search(graph)
  proof bound_holds(graph, search)
  var job = Job {
    graph: proof_only(graph),
    cluster,
    one_pass: graph.steps_in_pass,
    best: search.best,
    aside_count: count_aside(search.best.places),
  }

  if not job.is_smallest() {
    job.work = Box.of(Work { graph, search, pace: Pace(graph.steps_in_pass) })
  }

  job
}

pub fn Job.has_work(self) -> Bool { @work is not none }

pub fn Job.is_smallest(self) -> Bool { @aside_count <= @best.at_least }

// Does the next piece of work. If the budget runs out, the job drops the rest and keeps its plan.
// Turns are only fair if the piece is no larger than `shares.passes_in_piece` allows.
pub fn Job.advance(edit self, edit budget: Budget) fails OutOfBudget {
  proved require @has_work()
  claim budget.follows(old budget, @graph.one_pass()) and if fails { budget.is_exceeded() }
  claim @graph == old @graph
  claim if succeeds { budget.room() < (old budget).room() and @is_in_hand() }

  // Stopping later never gives a worse plan, or a weaker bound.
  claim @best.places.count_of(:aside) <= (old @best.places).count_of(:aside)
    and @best.at_least >= old @best.at_least

  var boxed = @work.take() else never
  edit work = boxed.value
  if work.advance(edit budget) is some(places) and count_aside(places) <= @aside_count {
    @aside_count = count_aside(places)
    @best.places = places
  }

  proof bound_holds(work.graph, work.search)
  @best.at_least = work.search.best.at_least
  if not @is_smallest() { @work = boxed }
}

// Returns any new plan that the search or the guess came to.
fn Work.advance(edit self, edit budget: Budget) -> List<Place>? fails OutOfBudget {
  proved require @is_sound(), @search.best.at_least < @search.best.places.count_of(:aside)
  claim budget.follows(old budget, @graph.one_pass()) and if fails { budget.is_exceeded() }
  claim @graph == old @graph and @search.best.at_least >= old @search.best.at_least
  claim if succeeds { @is_sound() and budget.room() < (old budget).room() }
  claim if succeeds and result is some(places) { @graph.allows(places) }
  claim if succeeds {
    @search.best.places == old @search.best.places or result == @search.best.places
  }

  before = budget.spent
  @pay_to_go_on(edit budget)
  if @pace.is_guess_due() and not @has_finished_guess() {
    places = @advance_guess(edit budget)
    @pace.count_guess(budget.spent - before)
    return places
  }

  has_new_plan = @search.advance(@graph, edit budget)
  @pace.count_search(budget.spent - before)
  if has_new_plan { @search.best.places } else { none }
}

// The first piece pays for a pass, since shares.stet relies on no job taking less.
fn Work.pay_to_go_on(edit self, edit budget: Budget) fails OutOfBudget {
  budget.spend(if @has_started { steps_to_resume } else { @graph.steps_in_pass })
  @has_started = true
}

fn Work.has_finished_guess(self) -> Bool { @guess is some(guess) and guess.is_finished() }

// The guess starts from the plan that the search has by then.
fn Work.advance_guess(edit self, edit budget: Budget) -> List<Place>? fails OutOfBudget {
  proved require @is_sound(), not @has_finished_guess()
  claim budget.follows(old budget, @graph.one_pass()) and if fails { budget.is_exceeded() }
  claim if succeeds { @is_sound() }
  claim if succeeds and result is some(places) { @graph.allows(places) }

  if @guess is none { @guess = Guess(@search.best.places) }
  edit guess = @guess else never
  guess.advance(@graph, edit budget)
}

fn count_aside(places: [Place]) -> Size { places.count(place => place == :aside) }

// The job hasn't been stopped short of its smallest plan.
pub spec fn Job.is_in_hand(self) -> Bool { @has_work() or @is_smallest() }

spec fn Work.is_sound(self) -> Bool {
  @graph.can_keep(@graph.is_protected)
    and @search.is_sound(@graph)
    and if @guess is some(guess) { guess.fits(@graph) }
}

// The job has the search's bound, and a plan that's no worse than the search's.
spec fn Work.is_for(self, graph: Graph, best: Best) -> Bool {
  @graph == graph
    and @is_sound()
    and @search.best.at_least == best.at_least
    and best.at_least < best.places.count_of(:aside) <= @search.best.places.count_of(:aside)
}
