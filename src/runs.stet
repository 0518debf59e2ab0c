// When to give up on a message that no connection can carry.
//
// A resumption is *behind* if the peer lacks a message that this end has written. Those that are
// behind with the same count make a *run*.

import ./outbox { Count }

// A shorter run may be no more than bad luck, however long it took.
const stalling_size = 5

pub data Resumption { count: Count, at: MonotonicTime }

// Resumptions with this `count`: how many there have been, and when the first was.
pub data Run { count: Count, size: Size, began_at: MonotonicTime }

// What a save holds of a Run. Its `age` is the time since its first resumption.
pub data RunSnapshot { count: Count, size: Size, age: Duration } where size > 0

pub type Runs {
  // Counts never go down, so no earlier run can grow.
  pub readonly latest: Run? = none,

  // Every resumption that was behind, oldest first.
  pub readonly behind: ProofOnly<List<Resumption>> = proof_only([]),
}
  claim if @latest is some(run) {
    members = @behind.filter(resumption => resumption.count == run.count)
    members.size == run.size
      and run.size > 0
      and members[0].at == run.began_at
      and @behind.last()?.count == run.count
      and every resumption in @behind { resumption.count <= run.count }
  } else {
    @behind.size == 0
  }

pub fn Runs.new() -> Runs { Runs {} }

// Counts a resumption that's behind, and returns whether the session stalls at it.
pub fn Runs.add(edit self, count: Count, now: MonotonicTime, expire_after: Duration) -> Bool {
  proved require if @latest is some(run) { count >= run.count }

  claim @behind == old @behind + [Resumption { count, at: now }]
  claim result == has_stalled(@behind, expire_after)

  var run = match @latest {
    some(latest) if latest.count == count => latest
    else => Run { count, size: 0, began_at: now }
  }

  run.size += 1
  @latest = run
  @behind = proof_only(@behind + [Resumption { count, at: now }])
  run.size >= stalling_size and now - run.began_at >= expire_after
}

pub fn Runs.snapshot(self, now: MonotonicTime) -> RunSnapshot? {
  run = try @latest
  RunSnapshot { count: run.count, size: run.size, age: now - run.began_at }
}

// Whether the last of the resumptions that were `behind` is the fifth or later of its run, and came
// `expire_after` or more after the first.
pub spec fn has_stalled(behind: [Resumption], expire_after: Duration) -> Bool {
  last = behind.last() else return false
  run = behind.filter(resumption => resumption.count == last.count)
  run.size >= 5 and last.at - run[0].at >= expire_after
}
