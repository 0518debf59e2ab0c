// Keeps one conversation alive across broken connections.

pub module

must only panic explicitly

import ./src/frames
import ./src/outbox

pub type Message = outbox.Message
pub type Count = outbox.Count
pub type Budget = outbox.Budget
pub type Unconfirmed = outbox.Unconfirmed

pub type Frame = frames.Frame
pub type Reason = frames.Reason
pub type SessionId = frames.SessionId
