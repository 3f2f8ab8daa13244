// Shares the budget among the clusters. They take turns, in which each may bring its steps up to an
// allowance, and then the allowance grows. A turn that ends loses no work, and none depends on the
// budget's size, so the clusters take the steps that they'd take alone, only in another order.
// shares.stet says why that's fair.
import ./adjacency { Graph, are_below }
import ./budget { Budget, OutOfBudget, Steps }
import ./job { Job }
import ./shares

// The jobs of one cluster have one allowance between them.
pub fn take_turns(edit jobs: List<Job>, edit budget: Budget, whole: ProofOnly<Graph>)
    fails OutOfBudget {
  proved require every job in jobs { job.one_pass <= whole.one_pass() and job.is_in_hand() }
  claim budget.follows(old budget, whole.one_pass()) and if fails { budget.is_exceeded() }
  claim if jobs.is_empty() { budget == old budget }
  claim are_same_jobs(jobs, old jobs)
  claim if succeeds {
    every job in jobs { job.is_smallest() }
  }

  var waiting = List<Size>.filled_by(jobs.size, at => at).filter(at => jobs[at].has_work())
  last_cluster = jobs.map(job => job.cluster).max() else 0
  var spent_by_cluster = List<Steps>.filled(1 + last_cluster, 0), allowance: Steps = 0
  while not waiting.is_empty() {
    invariant are_same_jobs(jobs, old jobs) and every job in jobs { job.is_in_hand() }
    invariant are_below(waiting, jobs.size) and every at, job in jobs {
      if job.has_work() { waiting.has(at) }
    }

    invariant every steps in spent_by_cluster { steps <= budget.spent }
    invariant allowance < Int.max_value() or waiting.is_empty()
    decreases Int.max_value() - allowance

    allowance = shares.next_allowance(allowance)
    var passed_over = List<Size>(), served = List<Size>()
    for done, at in waiting {
      invariant are_same_jobs(jobs, old jobs) and every job in jobs { job.is_in_hand() }
      invariant are_below(passed_over, jobs.size) and are_below(served, jobs.size)
      invariant every other, job in jobs {
        if job.has_work() {
          passed_over.has(other) or served.has(other) or waiting[done..].has(other)
        }
      }

      invariant every steps in spent_by_cluster { steps <= budget.spent }
      invariant allowance < Int.max_value() or (passed_over.is_empty() and served.is_empty())

      (before, cluster) = (budget.spent, jobs[at].cluster)
      take_turn(edit jobs[at], edit spent_by_cluster[cluster], allowance, edit budget)
      if not jobs[at].has_work() { continue }
      if budget.spent == before { passed_over.push(at) } else { served.push(at) }
    }

    // One hard job mustn't take every turn of its cluster.
    waiting = passed_over + served
  }
}

fn take_turn(edit job: Job, edit spent: Steps, allowance: Steps, edit budget: Budget)
    fails OutOfBudget {
  proved require job.is_in_hand(), spent <= budget.spent
  claim budget.follows(old budget, job.one_pass) and if fails { budget.is_exceeded() }
  claim job.graph == old job.graph and spent <= budget.spent
  claim if succeeds {
    job.is_in_hand() and (not job.has_work() or max(spent, job.one_pass) > allowance)
  }

  claim if job.has_work() { (old job).has_work() }

  while job.has_work() and max(spent, job.one_pass) <= allowance {
    decreases budget.room()

    before = budget.spent
    job.advance(edit budget)
    spent += budget.spent - before
  }
}

spec fn are_same_jobs(jobs: [Job], earlier: [Job]) -> Bool {
  jobs.size == earlier.size and every at, job in jobs {
    job.graph == earlier[at].graph and job.cluster == earlier[at].cluster
  }
}
