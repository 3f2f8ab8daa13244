// Shares the budget among the clusters. They take turns, in which each may bring its steps up to an
// allowance, and then the allowance grows. A turn that ends loses no work, and none depends on the
// budget's size, so the clusters take the steps that they'd take alone, only in another order.
//
// Say that a cluster would finish in T steps. It pays for a pass, so it has finished by the time
// that the allowance A is 1.25 T. Every other had taken A steps at most when it began its last
// piece, which cost 6 A at most. So none has taken 10 T, and a tenth of a share is enough.
import ./budget { Budget, OutOfBudget, Steps }
import ./job { Job }

data Account { job: Size, spent: Steps = 0 }

pub fn take_turns(edit jobs: List<Job>, edit budget: Budget) fails OutOfBudget {
  var accounts = List<Account>()
  for at, job in jobs {
    if job.has_work() { accounts.push(Account { job: at }) }
  }

  var allowance: Steps = 0
  while not accounts.is_empty() {
    allowance = allowance.saturating_add(1 + allowance / 4)
    for edit account in accounts {
      edit job = jobs[account.job]
      while job.has_work() and max(account.spent, job.one_pass) <= allowance {
        before = budget.spent
        job.advance(edit budget)
        account.spent += budget.spent - before
      }
    }

    accounts.retain(account => jobs[account.job].has_work())
  }
}
