// Making and losing connections, and carrying on from the count that the peer gives on a new one.

part of endpoint

// Starts a client's next attempt. The old connection is displaced now, and not when the new one is
// welcomed, so that the count in the greeting is still true when the server reads it.
pub fn Endpoint.dial(edit self) {
  claim @attempt > old @attempt
  claim if @end is none { @link is :dialing and @quiet_since == @now }

  @mark_unsaved()
  @attempt += 1
  @quiet_since = @now
  @link = if @end is none { :dialing } else { :down(:session_ended) }
}

// Takes a client's request to resume, at the server.
pub fn Endpoint.resume(edit self, session: SessionId, attempt: Count, handled: Count) fails Reason {
  claim if old @end is not none or attempt <= old @attempt {
    fails and identical(self, old self)
  } else {
    @attempt == attempt and @took_count(old @outbox, handled) and succeeds == (@end is none)
  }

  // Only a greeting that's neither too late nor refused for its count can be part of a run.
  claim @runs.behind
    == if old @end is none and attempt > old @attempt {
      (old self).behind_after(handled, @now)
    } else {
      old @runs.behind
    }

  claim if succeeds {
    @link == :welcoming(session) and @quiet_since == @now and not @has_pinged
  }

  claim @heard_at == if succeeds { old @now } else { old @heard_at }
  claim @prior_silence == if succeeds { 0s } else { old @prior_silence }

  // A refusal says why the session ended, or else that the greeting came too late.
  claim if @end is some(end) {
    fails end.reason
  } else if attempt <= old @attempt {
    fails :superseded
  }

  claim @outbox.confirmed <= max(old @outbox.confirmed, handled)

  if @end is some(end) { fail end.reason }

  // A greeting that was delayed has an old count, which mustn't end a session that has moved on.
  if attempt <= @attempt { fail :superseded }
  @mark_unsaved()
  @attempt = attempt
  @take_count(handled) catch reason {
    @stop(reason, is_from_peer: false)
    fail reason
  }

  @hear()
  @link = :welcoming(session)
}

// Carries on from the count that the peer gave on a new connection, or says why the session can't.
fn Endpoint.take_count(edit self, handled: Count) fails Reason {
  @outbox.rewind(handled) catch mismatch { fail reason_for(mismatch) }
  if handled == @outbox.written { return }
  stalls = @runs.add(handled, @now, @options.expire_after)
  if stalls { fail :stalled }
}

pub fn Endpoint.disconnect(edit self, attempt: Count) {
  claim if attempt != old @attempt { identical(self, old self) } else { @link is :down(_) }

  if attempt == @attempt { @drop_link(:disconnected) }
}

fn Endpoint.drop_link(edit self, why: HangUp) {
  if @link is not :down(_) {
    @link = :down(if @end is none { why } else { :session_ended })
  }
}

table reason_for(mismatch: Mismatch) -> Reason {
  :not_held   => :message_not_held
  :never_sent => :message_never_sent
}

// The resumptions that are behind, once the peer has resumed with `count` at `now`. One whose count
// is refused isn't among them.
spec fn Endpoint.behind_after(self, count: Int, now: MonotonicTime) -> [Resumption] {
  if @outbox.released <= count < @outbox.written {
    @runs.behind + [Resumption { count, at: now }]
  } else {
    @runs.behind
  }
}

// Whether the session would stall, if the peer resumed with `count` at `now`.
pub spec fn Endpoint.stalls_at(self, count: Int, now: MonotonicTime) -> Bool {
  @outbox.released <= count < @outbox.written
    and has_stalled(@behind_after(count, max(@now, now)), @options.expire_after)
}

// What has to follow when the peer resumes with `count`, if the outbox was `before`. Either the
// session ends for the right reason, or the next message to go out is the first that was missed.
pub spec fn Endpoint.took_count(self, before: Outbox, count: Int) -> Bool {
  first_held = before.log.size - before.held.size + 1
  if count + 1 < first_held {
    @has_ended_here(:message_not_held) and @outbox.confirmed == before.confirmed
  } else if count > before.written {
    @has_ended_here(:message_never_sent) and @outbox.confirmed == before.confirmed
  } else if count < before.written and has_stalled(@runs.behind, @options.expire_after) {
    @has_ended_here(:stalled) and @outbox.confirmed == count
  } else {
    @end is none
      and @outbox.cursor == count
      and @outbox.confirmed == count
      and @link is :up | :welcoming(_)
  }
}
