// This file is only here for its proof, which puts two real ends together.

import ./endpoint { Endpoint }
import ./frames { Frame, SessionId }
import ./options { Options }
import ./outbox { Budget, Count, Message }

pub type Role = client | server

// Anything that can happen to an end, besides sending and frames.
pub type Event = advance(MonotonicTime) | dial | disconnect(Count) | close | set_budget(Budget)

// The network keeps every frame that was ever written, and a read picks any of them, on any
// connection. So frames may be lost, repeated and reordered.
pub type Step =
  | send(Message)
  | send_evicting(Message)
  | sender_event(Event)
  | sender_writes(attempt: Count)
  | sender_reads(attempt: Count, pick: Size)
  | receiver_sends(Message, may_evict: Bool)
  | receiver_event(Event)
  | receiver_writes(attempt: Count)
  | receiver_reads(attempt: Count, pick: Size)

// One direction of a conversation, as the two applications saw it.
pub data Transcript { sent: List<Message>, delivered: List<Message>, confirmed: Count }

// Either end may be the sender, so this covers both directions.
pub fn converse(
  sender_role: Role,
  session: SessionId,
  options: (Options, Options),
  start: MonotonicTime,
  steps: [Step],
) -> Transcript {
  // What's delivered is what was sent, with nothing repeated, skipped or out of order.
  claim result.delivered.size <= result.sent.size
  claim result.delivered == result.sent[..result.delivered.size]

  // The sender never believes that a message has arrived when it hasn't.
  claim result.confirmed <= result.delivered.size

  var sender = begin(sender_role is :client, session, options.0, start)
  var receiver = begin(sender_role is :server, session, options.1, start)
  var sent = List<Message>(), delivered = List<Message>()
  var forth = List<Frame>(), back = List<Frame>()

  for step in steps {
    invariant sender.outbox.log == sent
    invariant receiver.handled <= sent.size and delivered == sent[..receiver.handled]
    invariant every frame in forth { is_faithful(frame, sent) }

    // The sender only learns counts from the frames in `back`, and none of those is too high.
    invariant sender.outbox.confirmed <= receiver.handled
    invariant every frame in back { frame.handled_count() <= receiver.handled }

    match step {
      :send(body) => {
        _ = sender.send(body) catch _ { continue }
        sent.push(body)
      }
      :send_evicting(body) => {
        _ = sender.send_evicting(body) catch _ { continue }
        sent.push(body)
      }
      :sender_event(event) => undergo(edit sender, event)
      :sender_writes(attempt) => if sender.next_output(attempt) is :write(frame) {
        forth.push(frame)
      }
      :sender_reads(attempt, pick) => if back.get(pick) is some(frame) {
        _ = hear(edit sender, attempt, frame)
      }
      :receiver_sends(body, false) => _ = receiver.send(body) catch _ { continue }
      :receiver_sends(body, true) => _ = receiver.send_evicting(body) catch _ { continue }
      :receiver_event(event) => undergo(edit receiver, event)
      :receiver_writes(attempt) => if receiver.next_output(attempt) is :write(frame) {
        back.push(frame)
      }
      :receiver_reads(attempt, pick) => if forth.get(pick) is some(frame) {
        if hear(edit receiver, attempt, frame) is some(body) { delivered.push(body) }
      }
    }
  }

  Transcript { sent, delivered, confirmed: sender.outbox.confirmed }
}

fn begin(is_client: Bool, session: SessionId, options: Options, now: MonotonicTime) -> Endpoint {
  if is_client { Endpoint(options, now) } else { Endpoint.opened(session, options, now) }
}

fn undergo(edit end: Endpoint, event: Event) {
  claim end.outbox.log == old end.outbox.log and end.handled == old end.handled
  claim end.outbox.confirmed == old end.outbox.confirmed

  match event {
    :advance(now) => end.advance(now)
    :dial => end.dial()
    :disconnect(attempt) => end.disconnect(attempt)
    :close => end.close()
    :set_budget(budget) => end.set_budget(budget) catch _ {}
  }
}

fn hear(edit end: Endpoint, attempt: Count, frame: Frame) -> Message? {
  claim end.outbox.log == old end.outbox.log
  claim end.outbox.confirmed <= max(old end.outbox.confirmed, frame.handled_count())
  claim if result is some(delivered) {
    frame is :message(number, body, _)
      and number == old end.handled + 1
      and delivered == body
      and end.handled == number
  } else {
    end.handled == old end.handled
  }

  :resume(session, newer, handled) = frame else return end.receive(attempt, frame)
  end.resume(session, newer, handled) catch _ {}
  none
}

spec fn is_faithful(frame: Frame, sent: [Message]) -> Bool {
  if frame is :message(number, body, _) {
    1 <= number <= sent.size and body == sent[number - 1]
  } else {
    true
  }
}
