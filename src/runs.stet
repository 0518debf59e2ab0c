// When to give up on a message that no connection can carry.
//
// A resumption is *behind* if the peer lacks a message that this end has written. Those that are
// behind with the same count make a *run*.

import ./outbox { Count }

pub data Resumption { count: Count, at: MonotonicTime }

// Whether the last of the resumptions that were `behind` is the fifth or later of its run, and came
// `expire_after` or more after the first.
pub spec fn has_stalled(behind: [Resumption], expire_after: Duration) -> Bool {
  last = behind.last() else return false
  run = behind.filter(resumption => resumption.count == last.count)
  run.size >= 5 and last.at - run[0].at >= expire_after
}
