// The end that takes connections, for any number of sessions.

import ./answers { BudgetError, Ending, Output, SendError, Sent, Status }
import ./endpoint { Endpoint }
import ./expected
import ./frames { Frame, Reason, SessionId }
import ./options { Options }
import ./outbox { Budget, Count, Message }
import ./save_format { RestoreError }

pub type Server { options: Options, sessions: Map<SessionId, Endpoint> = Map() }
  // Every session has the options that the user set, and is kept under its own id.
  claim every id, end in @sessions { end.options == @options and end.session == id }
  claim every pub method { @options == old @options }

  // A session is never overwritten, and is only forgotten by handing it back.
  claim every pub method except [take_endings] {
    every id, before in old @sessions { @sessions.get(id) is some(end) and end.continues(before) }
  }

// Stands for one of a Server's connections. Keep it beside the socket.
pub type ServerConnection { pub readonly session: SessionId, attempt: Count }

pub ServerConnection is Equal

// `displaced` is the session's older connection, if that still looked alive. Close its socket.
pub data Accepted { connection: ServerConnection, is_new: Bool, displaced: ServerConnection? }

// A connection that can't have its session. Write `farewell()` to it, and close it. That can't wait
// for a save, so for a kept session `handled` counts only the deliveries in the latest one.
pub data Refusal { reason: Reason, handled: Count = 0 }

pub Refusal is Shown {
  fn text(self) -> Text { @reason.explanation }
}

pub fn Refusal.farewell(self) -> Frame { :end(@reason, @handled) }

// Each session gets these options. The budget is for each one, and isn't shared among them.
pub fn Server.new(options: Options = Options {}) -> Server {
  claim result.options == options and result.sessions.size == 0

  Server { options }
}

// Takes the first frame of a connection. If it asks for a new session, that gets `fresh_id`, which
// has to be random and never used before. The server chooses ids, so that a greeting that arrives
// twice can't start a forgotten session over, and have its messages delivered again.
pub fn Server.accept(
  edit self,
  greeting: Frame,
  fresh_id: SessionId,
  now: MonotonicTime,
) -> Accepted fails Refusal {
  // A new session never takes the place of one that's there.
  claim if greeting is :open {
    succeeds
      and not (old @sessions).has(fresh_id)
      and @has_replaced(old self, fresh_id, Endpoint.opened(fresh_id, @options, now))
      and result.connection == ServerConnection { session: fresh_id, attempt: 0 }
      and result.is_new
      and result.displaced is none
  }

  claim if greeting is :resume(session, attempt, handled) {
    if (old @sessions).get(session) is some(before) {
      (end, refused) = expected.resume(before, session, attempt, handled, now)
      was_connected = expected.advance(before, now).link is not :down(_)
      older = ServerConnection { session, attempt: before.attempt }

      @has_replaced(old self, session, end)
        and if refused is some(reason) {
          fails refusal and refusal == Refusal { reason, handled: before.handled_for_good() }
        } else {
          succeeds
            and result.connection == ServerConnection { session, attempt }
            and not result.is_new
            and result.displaced == if was_connected { some(older) } else { none }
        }
    } else {
      fails Refusal { reason: :unknown_session, handled: 0 } and identical(self, old self)
    }
  }

  claim if greeting is not :open | :resume(_, _, _) {
    fails Refusal { reason: :bad_greeting, handled: 0 } and identical(self, old self)
  }

  match greeting {
    :open => @open(fresh_id, now)
    :resume(session, attempt, handled) =>
      @resume(ServerConnection { session, attempt }, handled, now)
    else => fail Refusal { reason: :bad_greeting }
  }
}

fn Server.open(edit self, session: SessionId, now: MonotonicTime) -> Accepted {
  if @sessions.has(session) { panic("Server.accept needs an id that isn't in use") }
  @sessions[session] = Endpoint.opened(session, @options, now)
  Accepted { connection: ServerConnection { session, attempt: 0 }, is_new: true, displaced: none }
}

fn Server.resume(
  edit self,
  connection: ServerConnection,
  handled: Count,
  now: MonotonicTime,
) -> Accepted fails Refusal {
  session = connection.session
  edit endpoint = @sessions.get(session) else fail Refusal { reason: :unknown_session }
  endpoint.advance(now)
  older = ServerConnection { session, attempt: endpoint.attempt }
  was_connected = endpoint.link is not :down(_)

  endpoint.resume(session, connection.attempt, handled) catch reason {
    fail Refusal { reason, handled: endpoint.handled_for_good() }
  }

  Accepted { connection, is_new: false, displaced: if was_connected { older } else { none } }
}

// Queues a message, whether or not the session has a connection, and returns its number.
pub fn Server.send(edit self, session: SessionId, body: [u8], now: MonotonicTime) -> ignorable Count
    fails SendError {
  claim if (old @sessions).get(session) is some(before) {
    (end, answer) = expected.send(before, body, now)
    @has_replaced(old self, session, end) and match answer {
      :accepted(value) => succeeds and result == value
      :refused(error) => fails error
    }
  } else {
    fails :ended(:unknown_session) and identical(self, old self)
  }

  edit endpoint = @sessions.get(session) else fail :ended(:unknown_session)
  endpoint.advance(now)
  endpoint.send(body)
}

// Like `send`, but makes room by handing back the oldest messages that have been written. If the
// client turns out to need one of them, the session can't be resumed.
pub fn Server.send_evicting(edit self, session: SessionId, body: [u8], now: MonotonicTime) -> Sent
    fails SendError {
  claim if (old @sessions).get(session) is some(before) {
    (end, answer) = expected.send_evicting(before, body, now)
    @has_replaced(old self, session, end) and match answer {
      :accepted(value) => succeeds and result == value
      :refused(error) => fails error
    }
  } else {
    fails :ended(:unknown_session) and identical(self, old self)
  }

  edit endpoint = @sessions.get(session) else fail :ended(:unknown_session)
  endpoint.advance(now)
  endpoint.send_evicting(body)
}

// Gives one session a budget of its own, which has to fit what it holds.
pub fn Server.set_budget(edit self, session: SessionId, budget: Budget, now: MonotonicTime)
    fails BudgetError {
  claim if (old @sessions).get(session) is some(before) {
    (end, refused) = expected.set_budget(before, budget, now)
    @has_replaced(old self, session, end)
      and if refused is some(error) { fails error } else { succeeds }
  } else {
    fails :ended(:unknown_session) and identical(self, old self)
  }

  edit endpoint = @sessions.get(session) else fail :ended(:unknown_session)
  endpoint.advance(now)
  endpoint.set_budget(budget)
}

// Takes a frame that was read from a connection, and returns the message to deliver, if any. From
// then on that message counts as handled.
pub fn Server.receive(
  edit self,
  connection: ServerConnection,
  take frame: Frame,
  now: MonotonicTime,
) -> Message? {
  claim if (old @sessions).get(connection.session) is some(before) {
    (end, delivered) = expected.receive(before, connection.attempt, old frame, now)
    @has_replaced(old self, connection.session, end) and result == delivered
  } else {
    result is none and identical(self, old self)
  }

  edit endpoint = try @sessions.get(connection.session)
  endpoint.advance(now)
  endpoint.receive(connection.attempt, frame)
}

// Says what to do next with a connection. Ask again after each write, and after any other call
// about its session.
pub fn Server.next_output(edit self, connection: ServerConnection, now: MonotonicTime) -> Output {
  claim if (old @sessions).get(connection.session) is some(before) {
    (end, output) = expected.next_output(before, connection.attempt, now)
    @has_replaced(old self, connection.session, end) and result == output
  } else {
    result == :hang_up(:session_ended) and identical(self, old self)
  }

  edit endpoint = @sessions.get(connection.session) else return :hang_up(:session_ended)
  endpoint.advance(now)
  endpoint.next_output(connection.attempt)
}

// Reports that a connection broke. It's harmless if that one was already displaced.
pub fn Server.disconnect(edit self, connection: ServerConnection) {
  claim if (old @sessions).get(connection.session) is some(before) {
    @has_replaced(old self, connection.session, expected.disconnect(before, connection.attempt))
  } else {
    identical(self, old self)
  }

  edit endpoint = @sessions.get(connection.session) else return
  endpoint.disconnect(connection.attempt)
}

// Ends a session without waiting for messages to be confirmed. Its connection's next output tells
// the client.
pub fn Server.close(edit self, session: SessionId, now: MonotonicTime) {
  claim if (old @sessions).get(session) is some(before) {
    @has_replaced(old self, session, expected.close(before, now))
  } else {
    identical(self, old self)
  }

  edit endpoint = @sessions.get(session) else return
  endpoint.advance(now)
  endpoint.close()
}

// Forgets the sessions that have ended, and returns each with its unconfirmed messages. One that
// has yet to tell its client stays until it has, or until its connection is lost.
//
// Nothing else frees a session, so call this every few seconds. It visits every session.
pub fn Server.take_endings(edit self, now: MonotonicTime) -> List<(SessionId, Ending)> {
  // Each session is either handed back, if it's finished, or else kept.
  claim every id, before in old @sessions {
    end = expected.advance(before, now)
    if is_finished(end) {
      not @sessions.has(id) and any taken in result { taken.0 == id and end.ends_as(taken.1) }
    } else {
      identical(@sessions.get(id), some(end))
    }
  }

  // Nothing else is handed back, and nothing twice.
  claim every id, _ in @sessions { (old @sessions).has(id) }
  claim result.size == old @sessions.size - @sessions.size

  over = @find_finished(now)
  spec swept = @sessions
  var endings = List<(SessionId, Ending)>()
  endings.reserve(over.size)

  for at, session in over {
    invariant endings.size == at and @sessions.size == swept.size - at
    invariant every index, taken in endings {
      taken.0 == over[index] and swept.get(taken.0) is some(end) and end.ends_as(taken.1)
    }

    invariant every id: SessionId {
      if over[..at].has(id) {
        not @sessions.has(id)
      } else {
        identical(@sessions.get(id), swept.get(id))
      }
    }

    endpoint = @sessions.swap_remove(session) else panic("it was just found")
    endings.push((session, endpoint.into_ending()))
  }

  endings
}

// Lets the time pass in every session, and returns those that are then finished.
fn Server.find_finished(edit self, now: MonotonicTime) -> List<SessionId> {
  claim @options == old @options and @sessions.size == old @sessions.size
  claim every id: SessionId { @sessions.has(id) == (old @sessions).has(id) }
  claim every id, before in old @sessions {
    identical(@sessions.get(id), some(expected.advance(before, now)))
  }

  claim every id: SessionId {
    result.has(id) == (@sessions.get(id) is some(end) and is_finished(end))
  }

  var over = List<SessionId>()
  for session, edit endpoint in @sessions {
    endpoint.advance(now)
    if endpoint.end is not none and endpoint.link is :down(_) { over.push(session) }
  }

  over
}

// Returns a session as bytes, for you to store, or none if it's unknown. Guard them as you would
// its id. Once you have its ending, store that ending's messages in their place. From now on, the
// session is kept, and `next_output` asks for a save when it needs one.
pub fn Server.save(edit self, session: SessionId, now: MonotonicTime) -> List<u8>? {
  claim if (old @sessions).get(session) is some(before) {
    (end, save) = expected.save(before, now)
    @has_replaced(old self, session, end)
      and result is some(saved)
      and save_format.decode(:server, saved) == save
  } else {
    result is none and identical(self, old self)
  }

  edit endpoint = try @sessions.get(session)
  endpoint.advance(now)
  save_format.encode(:server, endpoint.save())
}

// Puts a session back from its latest save, with no connection, and returns its id. `now` is on the
// new clock, and `away` is how long the program wasn't running.
pub fn Server.restore(
  edit self,
  saved: [u8],
  now: MonotonicTime,
  away: Duration,
) -> ignorable SessionId fails RestoreError {
  claim if save_format.decode(:server, saved) is some(save)
      and save.snapshot.session is some(session) {
    if (old @sessions).has(session) {
      fails :in_use
    } else {
      succeeds
        and result == session
        and @sessions.get(session) is some(end)
        and end.is_restored(save, @options, now, away)
        and @has_replaced(old self, session, end)
    }
  } else {
    fails :damaged
  }

  claim if fails { identical(self, old self) }

  save = save_format.decode(:server, saved) else fail :damaged
  session = save.snapshot.session else fail :damaged
  if @sessions.has(session) { fail :in_use }
  @sessions[session] = Endpoint.restore(save, @options, now, away)
  session
}

// How a session stood at the latest time that it was given, or none if it's unknown.
pub fn Server.status(self, session: SessionId) -> Status? {
  claim if @sessions.get(session) is some(end) { result == end.status() } else { result is none }

  @sessions.get(session)?.status()
}

pub fn Server.session_count(self) -> Size { @sessions.size }

internal fn Server.is_unsaved(self, session: SessionId) -> Bool {
  @sessions.get(session)?.keeping is some(:unsaved(_, _))
}

internal spec fn Server.end(self, session: SessionId) -> Endpoint? { @sessions.get(session) }

internal spec fn ServerConnection.is_attempt(self, attempt: Count) -> Bool { @attempt == attempt }

// Whether `session` now has this end, and every other session is just as it was `before`.
spec fn Server.has_replaced(self, before: Server, session: SessionId, end: Endpoint) -> Bool {
  identical(@sessions.get(session), some(end)) and every other: SessionId {
    other == session or identical(@sessions.get(other), before.sessions.get(other))
  }
}

// Whether a session has ended, and has nothing left to tell its client.
spec fn is_finished(end: Endpoint) -> Bool { end.end is not none and end.link is :down(_) }
