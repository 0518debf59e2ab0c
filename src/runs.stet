// When to give up on a message that no connection can carry.
//
// A resumption is *behind* if the peer lacks a message that this end has written. Those that are
// behind with the same count make a *run*.

import ./outbox { Count }

// A shorter run may be no more than bad luck, however long it took.
const stalling_size = 5

// One from before a restore is put `at` that restore, when it was already `prior_age` old. The new
// clock may not go back far enough to give it a time of its own.
pub data Resumption { count: Count, at: MonotonicTime, prior_age: Duration = 0s }

// Resumptions with this `count`: how many there have been, and when the first was.
pub data Run { count: Count, size: Size, began_at: MonotonicTime, prior_age: Duration = 0s }
  where prior_age >= 0s

// What a save holds of a Run. Its `age` is the time since its first resumption.
pub data RunSnapshot { count: Count, size: Size, age: Duration } where size > 0, age >= 0s

pub type Runs {
  // Counts never go down, so no earlier run can grow.
  pub readonly latest: Run? = none,

  // Every resumption that was behind, oldest first.
  pub readonly behind: ProofOnly<List<Resumption>> = proof_only([]),
}
  claim if @latest is some(run) {
    members = @behind.filter(resumption => resumption.count == run.count)
    members.size == run.size
      and run.size > 0
      and members[0].at == run.began_at
      and members[0].prior_age == run.prior_age
      and @behind.last()?.count == run.count
      and every resumption in @behind { resumption.count <= run.count }
  } else {
    @behind.size == 0
  }

pub fn Runs.new() -> Runs { Runs {} }

// Counts a resumption that's behind, and returns whether the session stalls at it.
pub fn Runs.add(edit self, count: Count, now: MonotonicTime, expire_after: Duration) -> Bool {
  proved require if @latest is some(run) { count >= run.count }

  claim @behind == old @behind + [Resumption { count, at: now }]
  claim result == has_stalled(@behind, expire_after)

  var run = match @latest {
    some(latest) if latest.count == count => latest
    else => Run { count, size: 0, began_at: now }
  }

  run.size += 1
  @latest = run
  @behind = proof_only(@behind + [Resumption { count, at: now }])
  run.size >= stalling_size and run.age(now) >= expire_after
}

pub fn Runs.snapshot(self, now: MonotonicTime) -> RunSnapshot? {
  proved require if @latest is some(run) { run.began_at <= now }

  claim if @latest is some(run) {
    result is some(saved)
      and saved.count == run.count
      and saved.size == run.size
      and saved.age == now - run.began_at + run.prior_age
  } else {
    result is none
  }

  run = try @latest
  RunSnapshot { count: run.count, size: run.size, age: run.age(now) }
}

pub fn Runs.restore(snapshot: RunSnapshot?, now: MonotonicTime, away: Duration) -> Runs {
  proved require away >= 0s

  claim result.is_restored(snapshot, now, away)

  RunSnapshot { count, size, age } = snapshot else return Runs()
  prior_age = age + away

  Runs {
    latest: Run { count, size, began_at: now, prior_age },
    behind: proof_only(range_list(0, size).map(_ => Resumption { count, at: now, prior_age })),
  }
}

fn Run.age(self, now: MonotonicTime) -> Duration { now - @began_at + @prior_age }

// Whether this has the snapshot's run, which has grown older by the time `away`.
pub spec fn Runs.is_restored(
  self,
  snapshot: RunSnapshot?,
  now: MonotonicTime,
  away: Duration,
) -> Bool {
  saved = snapshot else return @latest is none
  @latest is some(run)
    and run.count == saved.count
    and run.size == saved.size
    and run.began_at == now
    and run.prior_age == saved.age + away
}

// Whether the last of the resumptions that were `behind` is the fifth or later of its run, and came
// `expire_after` or more after the first.
pub spec fn has_stalled(behind: [Resumption], expire_after: Duration) -> Bool {
  last = behind.last() else return false
  run = behind.filter(resumption => resumption.count == last.count)
  run.size >= 5 and last.at - run[0].at + run[0].prior_age >= expire_after
}
