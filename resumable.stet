// Keeps one conversation alive across broken connections.
//
// The package does no input or output, and reads no clock. Each end tells it about messages,
// connections and the time, and asks it what to write.

pub module

must only panic explicitly

import ./src/answers
import ./src/client
import ./src/frames
import ./src/options
import ./src/outbox
import ./src/save_format
import ./src/server

pub type Client = client.Client
pub type ClientConnection = client.ClientConnection

pub type Server = server.Server
pub type ServerConnection = server.ServerConnection
pub type Accepted = server.Accepted
pub type Refusal = server.Refusal

pub type Options = options.Options
pub type Budget = outbox.Budget
pub type BudgetError = answers.BudgetError

pub type Message = outbox.Message
pub type Count = outbox.Count
pub type Sent = answers.Sent
pub type SendError = answers.SendError

pub type Frame = frames.Frame
pub type SessionId = frames.SessionId
pub type Output = answers.Output
pub type HangUp = answers.HangUp

pub type Status = answers.Status
pub type State = answers.State

pub type Ending = answers.Ending
pub type Reason = frames.Reason
pub type Unconfirmed = outbox.Unconfirmed

pub type RestoreError = save_format.RestoreError
