// The end of a session that makes the connections.

import ./endpoint { Ending, Endpoint, Options, Output, SendError, Sent, Status }
import ./frames { Frame, SessionId }
import ./outbox { Count, Message }

pub type Client { endpoint: Endpoint }

// Stands for one of a Client's connections. Keep it beside the socket, and use it only with the
// Client that it came from.
pub type ClientConnection { attempt: Count }

pub ClientConnection is Equal

pub fn Client.new(options: Options = Options {}) -> Client {
  Client { endpoint: Endpoint(options, MonotonicTime.distant_past()) }
}

// Call this for each new connection. It displaces the one before.
pub fn Client.connect(edit self, now: MonotonicTime) -> ClientConnection {
  @endpoint.advance(now)
  @endpoint.dial()
  ClientConnection { attempt: @endpoint.attempt }
}

// Queues a message, whether or not there's a connection, and returns its number.
pub fn Client.send(edit self, body: [u8], now: MonotonicTime) -> ignorable Count fails SendError {
  @endpoint.advance(now)
  @endpoint.send(body)
}

// Like `send`, but makes room by handing back the oldest messages that have been written. If the
// server turns out to need one of them, the session can't be resumed.
pub fn Client.send_evicting(edit self, body: [u8], now: MonotonicTime) -> Sent fails SendError {
  @endpoint.advance(now)
  @endpoint.send_evicting(body)
}

// Takes a frame that was read from a connection, and returns the message to deliver, if any. From
// then on that message counts as handled.
pub fn Client.receive(
  edit self,
  connection: ClientConnection,
  take frame: Frame,
  now: MonotonicTime,
) -> Message? {
  @endpoint.advance(now)
  @endpoint.receive(connection.attempt, frame)
}

// Says what to do next with a connection. Ask again after each write and after any other call.
pub fn Client.next_output(edit self, connection: ClientConnection, now: MonotonicTime) -> Output {
  @endpoint.advance(now)
  @endpoint.next_output(connection.attempt)
}

// Reports that a connection broke. It's harmless if that one was already displaced.
pub fn Client.disconnect(edit self, connection: ClientConnection) {
  @endpoint.disconnect(connection.attempt)
}

// Ends the session without waiting for messages to be confirmed. The connection's next output tells
// the server, so write that before you call `take_ending`.
pub fn Client.close(edit self, now: MonotonicTime) {
  @endpoint.advance(now)
  @endpoint.close()
}

// If the session has ended, returns why, with the messages that weren't confirmed. That happens
// once, and the Client is then as good as new: its next connection opens another session.
pub fn Client.take_ending(edit self, now: MonotonicTime) -> Ending? {
  @endpoint.advance(now)
  if @endpoint.end is none { return none }
  successor = @endpoint.successor()
  replace(edit @endpoint, successor).into_ending()
}

// Returns none until the server has welcomed this client.
pub fn Client.session(self) -> SessionId? { @endpoint.session }

// How things stood at the latest time that the Client was given.
pub fn Client.status(self) -> Status { @endpoint.status() }
