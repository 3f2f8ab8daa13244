// Counts the search's work. A step is about one look at a node or an edge.

pub type Steps = Int where it >= 0

pub type Budget { pub readonly limit: Steps, pub readonly spent: Steps }

pub data OutOfBudget {}

pub fn Budget.new(limit: Steps) -> Budget { Budget { limit, spent: 0 } }

pub fn Budget.is_exceeded(self) -> Bool { @spent > @limit }

// Once this has failed it always fails, and counts no further.
pub fn Budget.spend(edit self, steps: Steps) fails OutOfBudget {
  claim fails == (@spent > @limit) and @limit == old @limit
  claim @spent == old @spent + if old @spent > @limit { 0 } else { steps }

  if not @is_exceeded() { @spent += steps }
  if @is_exceeded() { fail OutOfBudget {} }
}
