// What each call of a Client or a Server has to do to its session's end: let the time pass, and
// then make the Endpoint's call of the same name. Both claim to do just this, which carries every
// claim of an Endpoint over to them.
//
// Only claims use these functions. Each returns the end as it has to be afterward. Their own claims
// say that the time can't be got around.

import ./answers { BudgetError, Output, SendError, Sent }
import ./endpoint { Endpoint, Save }
import ./frames { Frame, Reason, SessionId }
import ./outbox { Budget, Count, Message }

pub fn advance(take end: Endpoint, now: MonotonicTime) -> Endpoint {
  claim is_on_time(old end, result, now)

  end.advance(now)
  end
}

pub fn dial(before: Endpoint, now: MonotonicTime) -> Endpoint {
  claim is_on_time(before, result, now)

  var end = advance(before, now)
  end.dial()
  end
}

// Also returns the reason, if the resumption is refused.
pub fn resume(
  before: Endpoint,
  session: SessionId,
  attempt: Count,
  handled: Count,
  now: MonotonicTime,
) -> (Endpoint, Reason?) {
  claim is_on_time(before, result.0, now)
  claim if is_over(before, now) { result.1 is not none }

  var end = advance(before, now)
  end.resume(session, attempt, handled) catch reason { return (end, reason) }
  (end, none)
}

pub type Answer<T> = accepted(T) | refused(SendError)

pub fn send(before: Endpoint, body: [u8], now: MonotonicTime) -> (Endpoint, Answer<Count>) {
  claim is_on_time(before, result.0, now)
  claim is_over(before, now) == (result.1 is :refused(:ended(_)))

  var end = advance(before, now)
  number = end.send(body) catch error { return (end, :refused(error)) }
  (end, :accepted(number))
}

pub fn send_evicting(before: Endpoint, body: [u8], now: MonotonicTime) -> (Endpoint, Answer<Sent>) {
  claim is_on_time(before, result.0, now)
  claim is_over(before, now) == (result.1 is :refused(:ended(_)))

  var end = advance(before, now)
  sent = end.send_evicting(body) catch error { return (end, :refused(error)) }
  (end, :accepted(sent))
}

// Also returns the error, if the budget is refused.
pub fn set_budget(
  before: Endpoint,
  budget: Budget,
  now: MonotonicTime,
) -> (Endpoint, BudgetError?) {
  claim is_on_time(before, result.0, now)
  claim is_over(before, now) == (result.1 is some(:ended(_)))

  var end = advance(before, now)
  end.set_budget(budget) catch error { return (end, error) }
  (end, none)
}

pub fn receive(
  before: Endpoint,
  attempt: Count,
  frame: Frame,
  now: MonotonicTime,
) -> (Endpoint, Message?) {
  claim is_on_time(before, result.0, now)
  claim if is_over(before, now) { result.1 is none }

  var end = advance(before, now)
  delivered = end.receive(attempt, frame)
  (end, delivered)
}

pub fn next_output(before: Endpoint, attempt: Count, now: MonotonicTime) -> (Endpoint, Output) {
  claim is_on_time(before, result.0, now)
  claim if is_over(before, now) { result.1 is :hang_up(_) | :write(:end(_, _)) | :save }
  claim if before.keeping is :not_kept { result.1 is not :save }

  var end = advance(before, now)
  output = end.next_output(attempt)
  (end, output)
}

pub fn disconnect(take end: Endpoint, attempt: Count) -> Endpoint {
  end.disconnect(attempt)
  end
}

pub fn close(before: Endpoint, now: MonotonicTime) -> Endpoint {
  claim is_on_time(before, result, now)
  claim result.end is not none

  var end = advance(before, now)
  end.close()
  end
}

pub fn save(before: Endpoint, now: MonotonicTime) -> (Endpoint, Save) {
  claim is_on_time(before, result.0, now)
  claim is_over(before, now) == (result.1.snapshot.end is not none)

  var end = advance(before, now)
  saved = end.save()
  (end, saved)
}

// Whether the session has ended, or ought to have by `now`.
pub spec fn is_over(end: Endpoint, now: MonotonicTime) -> Bool {
  end.end is not none or end.expires_by(now)
}

// Whether a call at `now` expired the session if it was due, and only then.
spec fn is_on_time(before: Endpoint, after: Endpoint, now: MonotonicTime) -> Bool {
  if before.end is none {
    after.has_ended_here(:expired) == before.expires_by(now)
  } else {
    after.end == before.end
  }
}
