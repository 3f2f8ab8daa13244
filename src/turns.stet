// Shares the budget among the clusters. They take turns, in which each may bring its steps up to an
// allowance, and then the allowance grows. A turn that ends loses no work, and none depends on the
// budget's size, so the clusters take the steps that they'd take alone, only in another order.
//
// Say that a cluster would finish in T steps. It pays for a pass, so it has finished by the time
// that the allowance A is 1.25 T. Every other had taken A steps at most when it began its last
// piece, which cost 6 A at most. So none has taken 10 T, and a tenth of a share is enough.
import ./budget { Budget, OutOfBudget, Steps }
import ./job { Job }

// A cluster is one job, unless it fell apart without its forced nodes. Its jobs then have the same
// number in `accounts`, and share one allowance.
pub fn take_turns(edit jobs: List<Job>, accounts: [Size], edit budget: Budget) fails OutOfBudget {
  var waiting = Deque<Size>()
  for at, job in jobs {
    if job.has_work() { waiting.push_back(at) }
  }

  var spent = List<Steps>.filled(1 + (accounts.max() else 0), 0), allowance: Steps = 0
  while not waiting.is_empty() {
    allowance = allowance.saturating_add(1 + allowance / 4)
    var ready = replace(edit waiting, Deque())
    while ready.pop_front() is some(at) {
      if max(spent[accounts[at]], jobs[at].one_pass) > allowance {
        waiting.push_back(at)
        continue
      }

      before = budget.spent
      jobs[at].advance(edit budget)
      spent[accounts[at]] += budget.spent - before
      if jobs[at].has_work() { ready.push_back(at) }
    }
  }
}
