// What an end shows of itself.

part of endpoint

pub fn Endpoint.status(self) -> Status {
  spec held = @outbox.log[@outbox.released..]

  claim result.sent == @outbox.log.size
    and result.confirmed == @outbox.confirmed
    and result.handled == @handled
    and result.budget == @outbox.budget
    and result.held_messages == held.size
    and result.held_bytes == held.sum(message => message.size)

  claim result.held_messages <= result.budget.messages and result.held_bytes <= result.budget.bytes
  claim if @is_in_use() {
    result.expires_at == @heard_at + (@options.expire_after - @prior_silence)
  }

  // If nothing more is heard, the session expires at the time that's shown, and not before.
  claim every time: MonotonicTime {
    if @end is none and time < MonotonicTime.distant_future() {
      @expires_by(time) == (time >= result.expires_at)
    }
  }

  claim match result.state {
    :ended(reason) => @end is some(end) and end.reason == reason
    :connected => @end is none and @link is :up
    :disconnected => @end is none and @link is :down(_)
    :connecting => @end is none and @link is not :up | :down(_)
  }

  Status {
    state: @state(),
    sent: @outbox.accepted,
    confirmed: @outbox.confirmed,
    handled: @handled,
    budget: @outbox.budget,
    held_messages: @outbox.held.size,
    held_bytes: @outbox.held_bytes,
    expires_at: @expires_at(),
  }
}

fn Endpoint.state(self) -> State {
  if @end is some(end) { return :ended(end.reason) }

  match @link {
    :dialing | :awaiting_welcome | :welcoming(_) => :connecting
    :up => :connected
    :down(_) | :leaving(_) => :disconnected
  }
}
