// Shares the budget among the clusters. They take turns, in which each may bring its steps up to an
// allowance, and then the allowance grows. A turn that ends loses no work, and none depends on the
// budget's size, so the clusters take the steps that they'd take alone, only in another order.
//
// Say that a cluster would finish in T steps. It pays for a pass, so it has finished by the time
// that the allowance A is 1.25 T. Every other had taken A steps at most when it began its last
// piece, which cost 6 A at most. So none has taken 10 T, and a tenth of a share is enough.
import ./adjacency { Graph }
import ./budget { Budget, OutOfBudget, Steps }
import ./job { Job }

// A cluster is one job, unless it fell apart without its forced nodes. Its jobs then have the same
// number in `accounts`, and share one allowance.
pub fn take_turns(
  edit jobs: List<Job>,
  accounts: [Size],
  edit budget: Budget,
  whole: ProofOnly<Graph>,
) fails OutOfBudget {
  proved require accounts.size == jobs.size
  proved require every job in jobs { job.one_pass <= whole.one_pass() and job.is_in_hand() }
  claim budget.follows(old budget, whole.one_pass()) and if fails { budget.is_exceeded() }
  claim if jobs.is_empty() { budget == old budget }
  claim are_same_jobs(jobs, old jobs)
  claim if succeeds {
    every job in jobs { job.is_smallest() }
  }

  var waiting = Deque<Size>()
  for at, job in jobs {
    invariant every other: Size {
      times_in(waiting, other) == Int(other < at and has_work(jobs, other))
    }

    if job.has_work() { waiting.push_back(at) }
  }

  var spent = List<Steps>.filled(1 + (accounts.max() else 0), 0), allowance: Steps = 0
  while not waiting.is_empty() {
    invariant are_same_jobs(jobs, old jobs) and every job in jobs { job.is_in_hand() }
    invariant every at: Size { times_in(waiting, at) == Int(has_work(jobs, at)) }
    invariant every steps in spent { steps <= budget.spent }
    invariant allowance < Int.max_value() or waiting.is_empty()
    decreases Int.max_value() - allowance

    allowance = allowance.saturating_add(1 + allowance / 4)
    var ready = replace(edit waiting, Deque())
    while ready.pop_front() is some(at) {
      invariant are_same_jobs(jobs, old jobs) and every job in jobs { job.is_in_hand() }
      invariant every other: Size {
        times_in(ready, other) + times_in(waiting, other) == Int(has_work(jobs, other))
      }

      invariant every steps in spent { steps <= budget.spent }
      invariant allowance < Int.max_value() or waiting.is_empty()
      decreases (budget.room(), ready.size)

      prove has_work(jobs, at)
      if max(spent[accounts[at]], jobs[at].one_pass) > allowance {
        waiting.push_back(at)
        continue
      }

      before = budget.spent
      jobs[at].advance(edit budget)
      spent[accounts[at]] += budget.spent - before
      if jobs[at].has_work() { ready.push_back(at) }
    }
  }
}

spec fn are_same_jobs(jobs: [Job], earlier: [Job]) -> Bool {
  jobs.size == earlier.size and every at, job in jobs { job.graph == earlier[at].graph }
}

spec fn has_work(jobs: [Job], at: Size) -> Bool { at < jobs.size and jobs[at].has_work() }

spec fn times_in(queue: Deque<Size>, at: Size) -> Int { queue.count(other => other == at) }
