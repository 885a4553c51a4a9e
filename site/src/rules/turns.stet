// The order in which changes were made to a job, which isn't always the order they're saved in.

// `round` is one more than any that the job had been saved with at the time. The clock can be set
// back, so it only orders changes of one round that both had to wait.
pub data Turn { round: Int, waiting_since: Moment? = none }

pub fn Turn.is_after(self, other: Turn) -> Bool {
  if @round != other.round { return @round > other.round }

  // A change that's saved at once ends its round.
  theirs = other.waiting_since else return false
  ours = @waiting_since else return true
  ours > theirs
}
