// What the two ends say to each other.

import bytes { Bytes }
import uuid
import ./outbox { Count, Message }

// Whoever knows a session's id can resume it, so it has to be random, and kept as a password is.
pub type SessionId = uuid.Uuid

// Why a session is over, or why a connection can't have it.
pub table Reason     | explanation: Str {
  closed             | "the session was closed"
  expired            | "the session expired"
  unknown_session    | "the server doesn't know the session, which may have expired"
  message_not_held   | "one end needs a message that the other no longer holds"
  message_never_sent | "one end claims a message that the other never sent"
  superseded         | "a newer connection has taken over the session"
  bad_greeting       | "the connection didn't begin by opening or resuming a session"
  stalled            | "a message isn't getting through, however often it's replayed"
}

pub Reason is Shown {
  fn text(self) -> Text { @explanation }
}

// Whether the session is over. If not, just one connection was refused, and another may succeed.
pub fn Reason.ends_session(self) -> Bool {
  match self {
    :closed | :expired | :unknown_session | :message_not_held | :message_never_sent => true
    :stalled => true
    :superseded | :bad_greeting => false
  }
}

// In each frame, `handled` is how many of the other end's messages the writer has handled.
pub type Frame =
  // A client begins each connection with one of these two. It numbers its attempts to connect, so
  // that the server can tell which is the newest, in whatever order they arrive.
  | open
  | resume(session: SessionId, attempt: Count, handled: Count)
  // The server begins with this, or else with `end`.
  | welcome(session: SessionId, handled: Count)
  | message(number: Count, body: Message, handled: Count)
  | ack(handled: Count)
  // An ack that asks for one in return.
  | ping(handled: Count)
  | end(reason: Reason, handled: Count)

Reason is Bytes
pub Frame is Bytes

// The bytes don't say where they end, so the transport has to keep frames apart.
pub fn Frame.encode(self) -> List<u8> {
  claim Frame.decode(result) == self

  bytes.encode(self)
}

// Returns none unless `encoded` is exactly one frame.
pub fn Frame.decode(encoded: [u8]) -> Frame? { bytes.try_decode<Frame>(encoded) }

pub spec fn Frame.handled_count(self) -> Int {
  match self {
    :open => 0
    :resume(_, _, count) | :welcome(_, count) | :message(_, _, count) => count
    :ack(count) | :ping(count) | :end(_, count) => count
  }
}

// Why the session is over, if this frame says that it is. Two refusals are only of a connection.
pub spec fn Frame.ending_reason(self) -> Reason? {
  if self is :end(reason, _) and reason is not :superseded | :bad_greeting { reason } else { none }
}
