// The end of a session that makes the connections.

import ./answers { BudgetError, Ending, Output, SendError, Sent, Status }
import ./endpoint { Endpoint, Snapshot }
import ./expected
import ./frames { Frame, SessionId }
import ./options { Options }
import ./outbox { Budget, Count, Message }
import ./save_format { RestoreError }

pub type Client { endpoint: Endpoint }
  // Every session has the options that the user set.
  claim every pub method { @endpoint.options == old @endpoint.options }

  // A displaced connection never becomes the latest again, even in a later session.
  claim every pub method { @endpoint.attempt >= old @endpoint.attempt }

  // No message crosses before the first welcome, so losing that welcome can't repeat or skip one.
  claim if @endpoint.session is none {
    @endpoint.link is not :up | :welcoming(_)
      and @endpoint.outbox.written == 0
      and @endpoint.handled == 0
  }

  // A session is only given up by handing it back.
  claim every pub method except [take_ending] { @endpoint.continues(old @endpoint) }

// Stands for one of a Client's connections. Keep it beside the socket, and use it only with the
// Client that it came from.
pub type ClientConnection { attempt: Count }

pub ClientConnection is Equal

pub fn Client.new(options: Options = Options {}) -> Client {
  claim result.endpoint.is_fresh(options, MonotonicTime.distant_past())
  claim result.endpoint.session is none and result.endpoint.link is :down(_)
  claim result.endpoint.keeping is :not_kept

  Client { endpoint: Endpoint(options, MonotonicTime.distant_past()) }
}

// Makes a client from its latest save, with no connection. `now` is on the new clock, and `away` is
// how long the program wasn't running.
pub fn Client.restore(
  saved: [u8],
  now: MonotonicTime,
  away: Duration,
  options: Options = Options {},
) -> Client fails RestoreError {
  claim if save_format.decode(:client, saved) is some(save) and is_possible(save.snapshot) {
    succeeds and result.endpoint.is_restored(save, options, now, away)
  } else {
    fails :damaged
  }

  save = save_format.decode(:client, saved) else fail :damaged
  if not is_possible(save.snapshot) { fail :damaged }
  Client { endpoint: Endpoint.restore(save, options, now, away) }
}

// No client writes or handles a message before its first welcome.
fn is_possible(snapshot: Snapshot) -> Bool {
  snapshot.session is not none or (snapshot.outbox.written == 0 and snapshot.handled == 0)
}

// Call this for each new connection. It displaces the one before.
pub fn Client.connect(edit self, now: MonotonicTime) -> ClientConnection {
  claim identical(@endpoint, expected.dial(old @endpoint, now))
  claim result.attempt == @endpoint.attempt and result.attempt > old @endpoint.attempt

  @endpoint.advance(now)
  @endpoint.dial()
  ClientConnection { attempt: @endpoint.attempt }
}

// Queues a message, whether or not there's a connection, and returns its number.
pub fn Client.send(edit self, body: [u8], now: MonotonicTime) -> ignorable Count fails SendError {
  spec wanted = expected.send(old @endpoint, body, now)

  claim identical(@endpoint, wanted.0)
  claim match wanted.1 {
    :accepted(answer) => succeeds and result == answer
    :refused(error) => fails error
  }

  @endpoint.advance(now)
  @endpoint.send(body)
}

// Like `send`, but makes room by handing back the oldest messages that have been written. If the
// server turns out to need one of them, the session can't be resumed.
pub fn Client.send_evicting(edit self, body: [u8], now: MonotonicTime) -> Sent fails SendError {
  spec wanted = expected.send_evicting(old @endpoint, body, now)

  claim identical(@endpoint, wanted.0)
  claim match wanted.1 {
    :accepted(answer) => succeeds and result == answer
    :refused(error) => fails error
  }

  @endpoint.advance(now)
  @endpoint.send_evicting(body)
}

// Gives this session a budget of its own, which has to fit what it holds. The next session starts
// with the one in the options again.
pub fn Client.set_budget(edit self, budget: Budget, now: MonotonicTime) fails BudgetError {
  spec wanted = expected.set_budget(old @endpoint, budget, now)

  claim identical(@endpoint, wanted.0)
  claim if wanted.1 is some(error) { fails error } else { succeeds }

  @endpoint.advance(now)
  @endpoint.set_budget(budget)
}

// Takes a frame that was read from a connection, and returns the message to deliver, if any. From
// then on that message counts as handled.
pub fn Client.receive(
  edit self,
  connection: ClientConnection,
  take frame: Frame,
  now: MonotonicTime,
) -> Message? {
  spec wanted = expected.receive(old @endpoint, connection.attempt, old frame, now)

  claim identical(@endpoint, wanted.0) and result == wanted.1

  @endpoint.advance(now)
  @endpoint.receive(connection.attempt, frame)
}

// Says what to do next with a connection. Ask again after each write and after any other call.
pub fn Client.next_output(edit self, connection: ClientConnection, now: MonotonicTime) -> Output {
  spec wanted = expected.next_output(old @endpoint, connection.attempt, now)

  claim identical(@endpoint, wanted.0) and result == wanted.1

  @endpoint.advance(now)
  @endpoint.next_output(connection.attempt)
}

// Reports that a connection broke. It's harmless if that one was already displaced.
pub fn Client.disconnect(edit self, connection: ClientConnection) {
  claim identical(@endpoint, expected.disconnect(old @endpoint, connection.attempt))

  // A displaced connection can't take down its successor.
  claim if connection.attempt != old @endpoint.attempt { identical(self, old self) }

  @endpoint.disconnect(connection.attempt)
}

// Ends the session without waiting for messages to be confirmed. If the connection's greeting has
// been written, its next output tells the server, so write that before you call `take_ending`.
pub fn Client.close(edit self, now: MonotonicTime) {
  claim identical(@endpoint, expected.close(old @endpoint, now))

  @endpoint.advance(now)
  @endpoint.close()
}

// If the session has ended, returns why, with the messages that weren't confirmed. That happens
// once, and the Client is then as good as new: its next connection opens another session.
pub fn Client.take_ending(edit self, now: MonotonicTime) -> Ending? {
  spec last = expected.advance(old @endpoint, now)

  claim (result is not none) == expected.is_over(old @endpoint, now)
  claim if result is some(ending) {
    last.ends_as(ending)
      and @endpoint.is_fresh(last.options, last.now)
      and @endpoint.session is none
      and @endpoint.link is :down(_)
      and (@endpoint.keeping is :not_kept) == (last.keeping is :not_kept)
  } else {
    identical(@endpoint, last)
  }

  @endpoint.advance(now)
  if @endpoint.end is none { return none }
  successor = @endpoint.successor()
  replace(edit @endpoint, successor).into_ending()
}

// Returns the session as bytes, for you to store. Guard them as you would its id. From now on,
// this client's sessions are kept, and `next_output` asks for a save when it needs one.
pub fn Client.save(edit self, now: MonotonicTime) -> List<u8> {
  spec wanted = expected.save(old @endpoint, now)

  claim identical(@endpoint, wanted.0)
  claim save_format.decode(:client, result) == wanted.1
  claim save_format.decode(:client, result) is some(save) and is_possible(save.snapshot)

  @endpoint.advance(now)
  save_format.encode(:client, @endpoint.save())
}

// Returns none until the server has welcomed this client.
pub fn Client.session(self) -> SessionId? { @endpoint.session }

// How things stood at the latest time that the Client was given.
pub fn Client.status(self) -> Status {
  claim result == @endpoint.status()

  @endpoint.status()
}

internal fn Client.is_unsaved(self) -> Bool { @endpoint.keeping is :unsaved(_, _) }

internal spec fn Client.end(self) -> Endpoint { @endpoint }

internal spec fn ClientConnection.is_attempt(self, attempt: Count) -> Bool { @attempt == attempt }
