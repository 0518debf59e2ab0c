// Queuing messages, within the session's budget.

part of endpoint

pub fn Endpoint.send(edit self, body: [u8]) -> Count fails SendError {
  spec fits = old @outbox.held.size < old @outbox.budget.messages
    and old @outbox.held_bytes + body.size <= old @outbox.budget.bytes

  claim succeeds == (@end is none and fits)
  claim if fails error { @explains(error, body.size) }
  claim if succeeds {
    @outbox.log == old @outbox.log + [body] and result == @outbox.log.size
  } else {
    identical(self, old self)
  }

  @check_sendable(body)
  if not @outbox.has_room(body.size) { fail :full }
  @mark_unsaved()
  @outbox.push(body)
  @outbox.accepted
}

pub fn Endpoint.send_evicting(edit self, body: [u8]) -> Sent fails SendError {
  // It only refuses a message that won't fit beside those that the connection has yet to write.
  claim succeeds == (@end is none and (old @outbox).fits_after(old @outbox.cursor, body.size))
  claim if fails error { @explains(error, body.size) }

  // It evicts no more than it must.
  claim if @outbox.released > old @outbox.released {
    not (old @outbox).fits_after(@outbox.released - 1, body.size)
  }

  claim if succeeds {
    @outbox.log == old @outbox.log + [body]
      and result.number == @outbox.log.size
      and @outbox.hands_back(result.evicted, old @outbox.released, @outbox.released)
  } else {
    identical(self, old self)
  }

  @check_sendable(body)
  evicted = @outbox.make_room(body.size) else fail :full
  @mark_unsaved()
  @outbox.push(body)
  Sent { number: @outbox.accepted, evicted }
}

fn Endpoint.check_sendable(self, body: [u8]) fails SendError {
  if @end is some(end) { fail :ended(end.reason) }
  if body.size > @outbox.budget.bytes { fail :too_large }
}

// A budget that's too small for what's held is refused, since evicting to fit could cost the
// session its next resumption.
pub fn Endpoint.set_budget(edit self, budget: Budget) fails BudgetError {
  spec before = (old self).status()

  claim if @end is some(end) {
    fails :ended(end.reason)
  } else if before.held_messages > budget.messages or before.held_bytes > budget.bytes {
    fails :over_budget
  } else {
    succeeds and @own_budget == budget and @status() == Status { ..before, budget }
  }

  // Nothing else changes, so it costs no message, connection or time, and the peer can't tell.
  claim if succeeds {
    identical(self, Endpoint { ..old self, outbox: @outbox, own_budget: budget })
  } else {
    identical(self, old self)
  }

  if @end is some(end) { fail :ended(end.reason) }
  if not @outbox.set_budget(budget) { fail :over_budget }
  @own_budget = budget
}

// Whether `error` is the right one for a message of this size that's refused.
spec fn Endpoint.explains(self, error: SendError, size: Int) -> Bool {
  match error {
    :ended(reason) => @end is some(end) and end.reason == reason
    :too_large => @end is none and size > @outbox.budget.bytes
    :full => @end is none and size <= @outbox.budget.bytes
  }
}
