// What's in an end's save, and making an end from one. save_format.stet turns it into bytes.

part of endpoint

// How far a session has got. It has no connection and no options, and its times are ages, since the
// next program's clock has no relation to this one's.
pub data Snapshot {
  session: SessionId?,
  attempt: Count,
  handled: Count,
  outbox: OutboxSnapshot,
  end: End?,
  run: RunSnapshot?,

  // How long it was since the peer was heard from.
  silence: Duration,
} where silence >= 0s, run is none or (run is some(latest) and latest.count <= outbox.confirmed)

// All that an end is restored from.
pub type Save { pub readonly snapshot: Snapshot, pub readonly own_budget: Budget? }
  claim @snapshot.keeps_to(@own_budget)

// Returns none if the messages don't fit the budget, which no end would save.
pub fn Save.of(take snapshot: Snapshot, own_budget: Budget?) -> Save? {
  claim (result is not none) == (old snapshot).keeps_to(own_budget)
  claim if result is some(save) {
    save.snapshot == old snapshot and save.own_budget == own_budget
  }

  if own_budget is some(budget) and not snapshot.outbox.fits_within(budget) { return none }
  Save { snapshot, own_budget }
}

pub fn Save.into_snapshot(take self) -> Snapshot { @snapshot }

pub fn Endpoint.save(edit self) -> Save {
  claim identical(self, Endpoint { ..old self, keeping: :saved })
  claim result.own_budget == @own_budget
  claim result.snapshot.session == @session
    and result.snapshot.attempt == @attempt
    and result.snapshot.handled == @handled
    and result.snapshot.end == @end
    and result.snapshot.silence == @now - @heard_at + @prior_silence
    and result.snapshot.run == @runs.snapshot(@now)

  // If it had an id and was connecting or connected, all of its messages count as written.
  claim result.snapshot.outbox
    == @outbox.snapshot(@session is not none and @status().state is :connecting | :connected)

  // Whatever budgets were set, the save keeps to its own, and the same options needn't raise it.
  claim result.snapshot.outbox.fits(@own_budget else @options.budget)

  @keeping = :saved
  may_write = @session is not none and @link is not :down(_) | :leaving(_)

  snapshot = Snapshot {
    session: @session,
    attempt: @attempt,
    handled: @handled,
    outbox: @outbox.snapshot(may_write),
    end: @end,
    run: @runs.snapshot(@now),
    silence: @silence_at(@now),
  }

  Save { snapshot, own_budget: @own_budget }
}

// If the save has no budget of its own, and its messages don't fit the one in the options, it gets
// one with just enough room. So no options can lock a program out of its save.
pub fn Endpoint.restore(
  take save: Save,
  options: Options,
  now: MonotonicTime,
  away: Duration,
) -> Endpoint {
  claim result.is_restored(old save, options, now, away)

  snapshot = take save.snapshot
  own_budget = save.own_budget else snapshot.outbox.room_beyond(options.budget)
  outbox = Outbox.restore(snapshot.outbox, own_budget else options.budget)

  time_away = max(away, 0s)
  has_started = snapshot.session is not none or outbox.accepted > 0
  silence = if has_started { snapshot.silence + time_away } else { 0s }
  is_overdue = snapshot.end is none and silence >= options.expire_after
  end: End? = if is_overdue { End { reason: :expired, is_from_peer: false } } else { snapshot.end }

  Endpoint {
    options,
    outbox,
    session: snapshot.session,
    attempt: snapshot.attempt,
    link: :down(if end is none { :disconnected } else { :session_ended }),
    end,
    own_budget,
    handled: snapshot.handled,
    now,
    heard_at: now,
    prior_silence: silence,
    quiet_since: now,
    runs: Runs.restore(snapshot.run, now, time_away),
    keeping: if is_overdue { :unsaved(snapshot.handled, false) } else { :saved },
  }
}

spec fn Snapshot.keeps_to(self, own_budget: Budget?) -> Bool {
  if own_budget is some(budget) { @outbox.fits(budget) } else { true }
}

// Whether this is the end that `save` holds, once the program has been `away`.
pub spec fn Endpoint.is_restored(
  self,
  save: Save,
  options: Options,
  now: MonotonicTime,
  away: Duration,
) -> Bool {
  Save { snapshot, own_budget } = save
  passed = if away < 0s { 0s } else { away }
  silence = if @is_in_use() { snapshot.silence + passed } else { 0s }

  @options == options
    and @session == snapshot.session
    and @attempt == snapshot.attempt
    and @handled == snapshot.handled
    and @outbox.is_restored(snapshot.outbox)
    and (if own_budget is none and not snapshot.outbox.fits(options.budget) {
      @outbox.has_raised(options.budget) and @own_budget == @outbox.budget
    } else {
      @outbox.budget == (own_budget else options.budget) and @own_budget == own_budget
    })
    and @runs.is_restored(snapshot.run, now, passed)
    and @now == now
    and @heard_at == now
    and @prior_silence == silence
    and @link == :down(if @end is none { :disconnected } else { :session_ended })
    and if snapshot.end is none and silence >= options.expire_after {
      @has_ended_here(:expired) and @keeping == :unsaved(@handled, false)
    } else {
      @end == snapshot.end and @keeping is :saved
    }
}
