// Saving an end. Once it has been saved, it tells the peer nothing that its latest save lacks.

part of endpoint

// A session is kept from its first save on. `handled` counts the deliveries in its latest save.
pub type Keeping = not_kept | saved | unsaved(handled: Count)

// What a save holds of an end. It has no connection and no options, and its times are ages, since
// the next program's clock has no relation to this one's.
pub data Snapshot {
  session: SessionId?,
  attempt: Count,
  handled: Count,
  outbox: OutboxSnapshot,
  end: End?,
  run: RunSnapshot?,

  // How long it was since the peer was heard from.
  silence: Duration,
} where silence >= 0s, run is none or (run is some(latest) and latest.count <= outbox.confirmed)

pub fn Endpoint.save(edit self) -> Snapshot {
  claim identical(self, Endpoint { ..old self, keeping: :saved })
  claim result.session == @session
    and result.attempt == @attempt
    and result.handled == @handled
    and result.end == @end
    and result.silence == @now - @heard_at
    and result.run == @runs.snapshot(@now)

  // If it had an id and was connecting or connected, all of its messages count as written.
  claim result.outbox
    == @outbox.snapshot(@session is not none and @status().state is :connecting | :connected)

  @keeping = :saved
  may_write = @session is not none and @link is not :down(_) | :leaving(_)

  Snapshot {
    session: @session,
    attempt: @attempt,
    handled: @handled,
    outbox: @outbox.snapshot(may_write),
    end: @end,
    run: @runs.snapshot(@now),
    silence: @now - @heard_at,
  }
}

// Call this before the change, while the count is still the one that was saved.
fn Endpoint.mark_unsaved(edit self) {
  if @keeping is :saved { @keeping = :unsaved(@handled) }
}

// How many deliveries a restart can't undo.
pub fn Endpoint.handled_for_good(self) -> Count {
  if @keeping is :unsaved(handled) { handled } else { @handled }
}

// Whether, since `before`, a message was queued or delivered, a connection was made, accepted or
// welcomed, or the session ended.
spec fn Endpoint.needs_saving_since(self, before: Endpoint) -> Bool {
  @outbox.accepted != before.outbox.accepted
    or @handled != before.handled
    or @attempt != before.attempt
    or (before.link is :awaiting_welcome and @link is :up)
    or @end != before.end
}
