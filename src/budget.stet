// Counts the search's work. A step is about one look at a node or an edge.

pub type Steps = Int where it >= 0

// The limit is private so that it can stop a search but not steer one. A larger budget then takes
// the same steps as a smaller one before it goes further, and so can't end with a worse plan.
pub type Budget { limit: Steps, pub readonly spent: Steps }

pub data OutOfBudget {}

pub fn Budget.new(limit: Steps) -> Budget { Budget { limit, spent: 0 } }

pub fn Budget.is_exceeded(self) -> Bool { @spent > @limit }

// Pays for work before it's done. Work that doesn't fit is never done, so however much of it there
// is, the count stops one step over the limit.
pub fn Budget.spend(edit self, steps: Steps) fails OutOfBudget {
  claim fails == (@spent > @limit) and @limit == old @limit
  claim @spent == max(old @spent, min(old @spent + steps, @limit + 1))

  room = max(@limit - @spent, 0)
  @record(if steps > room { room + 1 } else { steps })
}

// Counts work that's already done, which should be one pass over the graph at most. Once this has
// failed it always fails, and counts no further.
pub fn Budget.record(edit self, steps: Steps) fails OutOfBudget {
  claim fails == (@spent > @limit) and @limit == old @limit
  claim @spent == old @spent + if old @spent > @limit { 0 } else { steps }

  if not @is_exceeded() { @spent += steps }
  if @is_exceeded() { fail OutOfBudget {} }
}

pub spec fn Budget.room(self) -> Int { max(@limit - @spent, 0) }

// The count has only gone up, and it's no more than `one_pass` over the limit.
pub spec fn Budget.follows(self, earlier: Budget, one_pass: Int) -> Bool {
  @limit == earlier.limit
    and earlier.spent <= @spent <= max(earlier.spent, @limit + max(one_pass, 1))
}
