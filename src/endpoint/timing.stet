// What time does to an end: when it pings, drops a silent connection, and expires.

part of endpoint

// Tasks can read the clock in one order and call in another, so an earlier time changes nothing.
pub fn Endpoint.advance(edit self, now: MonotonicTime) {
  claim @now == max(old @now, now)
  claim @heard_at == if (old self).is_in_use() { old @heard_at } else { @now }

  // The session expires exactly when the peer has been silent for long enough.
  claim if (old self).expires_by(now) { @has_ended_here(:expired) } else { @end == old @end }

  // Short of that, time costs a connection only when it has been silent for long enough.
  claim if (old self).expires_by(now) {
    @link is :down(:session_ended)
  } else if old @link is not :down(_) and @now - old @quiet_since >= @options.drop_after {
    @link == :down(if @end is none { :silent } else { :session_ended })
  } else {
    @link == old @link
  }

  latest = max(@now, now)
  if @end is none and not @is_unused() and @silence_at(latest) >= @options.expire_after {
    @stop(:expired, is_from_peer: false)
  } else if latest - @quiet_since >= @options.drop_after {
    @drop_link(:silent)
  }

  if @is_unused() { @heard_at = latest }
  @now = latest
}

// A client with no session and no messages has nothing that could expire.
fn Endpoint.is_unused(self) -> Bool { @session is none and @outbox.accepted == 0 }

fn Endpoint.silence_at(self, now: MonotonicTime) -> Duration { now - @heard_at + @prior_silence }

pub fn Endpoint.expires_at(self) -> MonotonicTime {
  if @is_unused() { return MonotonicTime.distant_future() }
  @heard_at + (@options.expire_after - @prior_silence)
}

fn Endpoint.hear(edit self) {
  @heard_at = @now
  @prior_silence = 0s
  @quiet_since = @now
  @has_pinged = false
}

// At the very end of the clock, `ping_at` can't be later than the time when the peer was heard.
fn Endpoint.is_ping_due(self) -> Bool {
  not @has_pinged and @now > @quiet_since and @now >= @ping_at()
}

fn Endpoint.ping_at(self) -> MonotonicTime { @quiet_since + max(@options.drop_after / 2, 1us) }

fn Endpoint.next_deadline(self) -> MonotonicTime {
  if @link is :up and not @has_pinged { return @ping_at() }
  min(@quiet_since + @options.drop_after, @expires_at())
}

pub spec fn Endpoint.is_in_use(self) -> Bool { @session is not none or @outbox.log.size > 0 }

// Whether the session is still going, but the peer will have been silent for too long at `now`.
pub spec fn Endpoint.expires_by(self, now: MonotonicTime) -> Bool {
  @end is none and @is_in_use() and now - @heard_at + @prior_silence >= @options.expire_after
}
