// What a save holds of an end.

part of endpoint

// It has no connection and no options, and its times are ages, since the next program's clock has
// no relation to this one's.
pub data Snapshot {
  session: SessionId?,
  attempt: Count,
  handled: Count,
  outbox: OutboxSnapshot,
  end: End?,
  run: RunSnapshot?,

  // How long it was since the peer was heard from.
  silence: Duration,
} where silence >= 0s, run is none or (run is some(latest) and latest.count <= outbox.confirmed)

pub fn Endpoint.snapshot(self) -> Snapshot {
  claim result.session == @session
    and result.attempt == @attempt
    and result.handled == @handled
    and result.end == @end
    and result.silence == @now - @heard_at
    and result.run == @runs.snapshot(@now)

  // If it had an id and was connecting or connected, all of its messages count as written.
  claim result.outbox
    == @outbox.snapshot(@session is not none and @status().state is :connecting | :connected)

  may_write = @session is not none and @link is not :down(_) | :leaving(_)

  Snapshot {
    session: @session,
    attempt: @attempt,
    handled: @handled,
    outbox: @outbox.snapshot(may_write),
    end: @end,
    run: @runs.snapshot(@now),
    silence: @now - @heard_at,
  }
}
