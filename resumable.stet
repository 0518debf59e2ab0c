// Keeps one conversation alive across broken connections.

pub module

must only panic explicitly

import ./src/outbox

pub type Message = outbox.Message
pub type Count = outbox.Count
pub type Budget = outbox.Budget
pub type Unconfirmed = outbox.Unconfirmed
