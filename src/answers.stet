// What the calls of a Client and a Server both return, or fail with.

import ./frames { Frame, Reason }
import ./outbox { Budget, Count, Unconfirmed }

// What to do next with a connection. `save` takes the place of a frame while a kept session is
// unsaved, and follows a kept client's welcome: save it, store the bytes, and ask again.
pub type Output = write(Frame) | save | wait_until(MonotonicTime) | hang_up(HangUp)

// Why a connection is of no more use. Unless the session has ended, it can go on over another.
pub type HangUp = displaced | disconnected | silent | unexpected_frame | session_ended

pub type SendError = full | too_large | ended(Reason)

pub SendError is Shown {
  fn text(self) -> Text {
    match self {
      :full => "the session's budget is full until the peer confirms more messages"
      :too_large => "the message is larger than the session's whole budget"
      :ended(reason) => reason.explanation
    }
  }
}

pub type BudgetError = over_budget | ended(Reason)

pub BudgetError is Shown {
  fn text(self) -> Text {
    match self {
      :over_budget => "the session holds more than that budget until the peer confirms messages"
      :ended(reason) => reason.explanation
    }
  }
}

// A message's number, and the older ones that were given up to make room for it.
pub data Sent { number: Count, evicted: List<Unconfirmed> }

// How a session ended, and every message that the peer isn't known to have handled, oldest first.
pub data Ending { reason: Reason, is_from_peer: Bool, unconfirmed: List<Unconfirmed> }

pub type State = connecting | connected | disconnected | ended(Reason)

pub data Status {
  state: State,

  // The number of this end's latest message, and of the latest that the peer has confirmed.
  sent: Count,
  confirmed: Count,

  // How many of the peer's messages have been delivered.
  handled: Count,

  // The session's budget, and how much of it is in use.
  budget: Budget,
  held_messages: Size,
  held_bytes: Size,

  // When the session expires, unless the peer is heard from first. That's the distant future until
  // a client has its first message or welcome.
  expires_at: MonotonicTime,
}
