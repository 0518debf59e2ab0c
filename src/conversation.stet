// This file is only here for its proof, which puts a real Client and a real Server together.
//
// A Conversation follows one session, and has a method for each thing that can happen to it. Its
// claims hold after any calls of those, in any order, at any times and on any connections. The
// network keeps every frame that was written for the session, and a read picks any of them, so
// frames may be lost, repeated and reordered. The Server's other sessions may do anything.
// Either end may be saved. What happens when one is restored is in restarts.stet.

part catching_up

import ./client { Client, ClientConnection }
import ./endpoint { Endpoint }
import ./expected
import ./frames { Frame, Reason, SessionId }
import ./options { Options }
import ./outbox { Budget, Count, Message, Unconfirmed }
import ./save_format
import ./server { Server, ServerConnection }

// One direction, as the two applications and the network saw it.
data Stream {
  sent: List<Message> = [],
  delivered: List<Message> = [],

  // What the sender got back, by eviction or in its Ending, and whether it has taken that Ending.
  returned: List<Unconfirmed> = [],
  is_over: Bool = false,

  // All that the sender wrote, and the highest number of any message in that.
  frames: List<Frame> = [],
  written: Count = 0,
}

pub type Conversation {
  session: SessionId,
  client: Client,
  server: Server,
  is_opened: Bool = false,
  up: Stream = Stream {},
  down: Stream = Stream {},
}
  // What's delivered is what was sent, with nothing repeated, skipped or out of order.
  claim @up.delivered.is_prefix_of(@up.sent) and @down.delivered.is_prefix_of(@down.sent)

  // Once a sender has its Ending, each message has been delivered or handed back.
  claim if @up.is_over { @up.accounts_for(@up.sent.size) }
  claim if @down.is_over { @down.accounts_for(@down.sent.size) }

  // What's handed back was sent. If it's marked as never written, it's safe to send again.
  claim @up.returns_truly() and @down.returns_truly()

  // Neither end is told that the session is over unless it is at the other, and for that reason.
  claim if not @up.is_over and @client.end().end is some(end) and end.is_from_peer {
    @has_server_ended(end.reason)
  }
  claim if @server.end(@session)?.end is some(end) and end.is_from_peer {
    @has_client_ended(end.reason)
  }

  // The rest say why: no frame lies, and each end agrees with what its application saw.
  claim @up.has_true_frames(@down) and @down.has_true_frames(@up)
  claim @up.is_over or agrees(@client.end(), @up, @down)
  claim if @server.end(@session) is some(end) {
    @is_opened and not @down.is_over and agrees(end, @down, @up)
  } else if @is_opened {
    @down.is_over
  } else {
    not @down.is_over and @down.sent.size == 0 and @up.delivered.size == 0
  }

  // A farewell is true, and nobody can ask to resume the session until it has been opened.
  claim every frame in @up.frames {
    if frame is :end(reason, _) { @has_client_ended(reason) }
  }
  claim every frame in @down.frames {
    if frame.ending_reason() is some(reason) { @has_server_ended(reason) }
  }
  claim if not @is_opened {
    @down.frames.size == 0
      and @client.end().session is none
      and every frame in @up.frames { frame is not :resume(_, _, _) }
  }

  // The client's next attempt is newer than any that the server can have seen.
  claim every frame in @up.frames {
    if frame is :resume(_, attempt, _) { attempt <= @client.end().attempt }
  }
  claim if @server.end(@session) is some(end) { end.attempt <= @client.end().attempt }

// Whether the client's end of the session has been handed back, or else has ended for this reason.
spec fn Conversation.has_client_ended(self, reason: Reason) -> Bool {
  @up.is_over or @client.end().end?.reason == reason
}

spec fn Conversation.has_server_ended(self, reason: Reason) -> Bool {
  @down.is_over or @server.end(@session)?.end?.reason == reason
}

// Whether each of the first `count` messages has been delivered or handed back.
spec fn Stream.accounts_for(self, count: Int) -> Bool {
  every number in @delivered.size + 1..=count {
    any back in @returned { back.number == number }
  }
}

spec fn Stream.returns_truly(self) -> Bool {
  every back in @returned {
    1 <= back.number <= @sent.size
      and back.body == @sent[back.number - 1]
      and (back.was_written or (@is_over and back.number > @written))
  }
}

spec fn Stream.has_true_frames(self, opposite: Stream) -> Bool {
  @delivered.size <= @written <= @sent.size and every frame in @frames {
    frame.handled_count() <= opposite.delivered.size
      and if frame is :message(number, body, _) {
        1 <= number <= @written and body == @sent[number - 1]
      } else {
        true
      }
  }
}

spec fn agrees(end: Endpoint, outgoing: Stream, incoming: Stream) -> Bool {
  end.outbox.log == outgoing.sent
    and end.outbox.written == outgoing.written
    and end.outbox.confirmed <= outgoing.delivered.size
    and end.handled == incoming.delivered.size
    and outgoing.accounts_for(end.outbox.released)
}

pub fn Conversation.new(
  session: SessionId,
  at_client: Options,
  at_server: Options,
) -> Conversation {
  Conversation { session, client: Client(at_client), server: Server(at_server) }
}

fn Stream.write(edit self, take frame: Frame) {
  if frame is :message(number, _, _) { @written = max(@written, number) }
  @frames.push(frame)
}

// Records the messages that come after the first `from`.
fn Stream.take_back(edit self, messages: [Unconfirmed], from: ProofOnly<Count>) {
  proved require @accounts_for(from)
  proved require every index, back in messages { back.number == from + index + 1 }

  claim @accounts_for(from + messages.size)

  spec before = @returned
  @returned.extend(messages)
  prove every number in from + 1..=from + messages.size {
    @returned[before.size + number - from - 1].number == number
  }
}

// Once the Client has handed this session back, what it does belongs to its next one.

pub fn Conversation.client_connects(edit self, now: MonotonicTime) -> ClientConnection {
  @client.connect(now)
}

pub fn Conversation.client_disconnects(edit self, connection: ClientConnection) {
  @client.disconnect(connection)
}

pub fn Conversation.client_closes(edit self, now: MonotonicTime) { @client.close(now) }

pub fn Conversation.client_saves(edit self, now: MonotonicTime) { _ = @client.save(now) }

pub fn Conversation.client_sets_budget(edit self, budget: Budget, now: MonotonicTime) {
  @client.set_budget(budget, now) catch _ {}
}

pub fn Conversation.client_sends(edit self, body: Message, now: MonotonicTime) {
  if @up.is_over { return }
  _ = @client.send(body, now) catch _ { return }
  @up.sent.push(body)
}

pub fn Conversation.client_sends_evicting(edit self, body: Message, now: MonotonicTime) {
  if @up.is_over { return }
  spec released = @client.end().outbox.released
  sent = @client.send_evicting(body, now) catch _ { return }
  @up.sent.push(body)
  @up.take_back(sent.evicted, proof_only(released))
}

pub fn Conversation.client_writes(edit self, connection: ClientConnection, now: MonotonicTime) {
  if @up.is_over { return }
  if @client.next_output(connection, now) is :write(frame) { @up.write(frame) }
}

pub fn Conversation.client_reads(
  edit self,
  connection: ClientConnection,
  pick: Size,
  now: MonotonicTime,
) {
  if @up.is_over { return }
  frame = copy @down.frames.get(pick) else return
  if @client.receive(connection, frame, now) is some(body) { @down.delivered.push(body) }
}

pub fn Conversation.client_takes_ending(edit self, now: MonotonicTime) {
  if @up.is_over { return }
  spec released = @client.end().outbox.released
  ending = @client.take_ending(now) else return
  @up.take_back(ending.unconfirmed, proof_only(released))
  @up.is_over = true
}

// The session's id is fresh just once. A refusal's farewell goes into the network too.
pub fn Conversation.server_accepts(
  edit self,
  greeting: Frame,
  fresh_id: SessionId,
  now: MonotonicTime,
) -> ServerConnection? {
  is_opening = greeting is :open and fresh_id == @session
  is_resuming = greeting is :resume(session, _, _) and session == @session
  if (is_opening and @is_opened) or (is_resuming and not @up.frames.has(greeting)) { return none }

  accepted = @server.accept(greeting, fresh_id, now) catch refusal {
    if is_resuming { @down.write(refusal.farewell()) }
    return none
  }

  if is_opening { @is_opened = true }
  accepted.connection
}

pub fn Conversation.server_disconnects(edit self, connection: ServerConnection) {
  @server.disconnect(connection)
}

pub fn Conversation.server_closes(edit self, session: SessionId, now: MonotonicTime) {
  @server.close(session, now)
}

pub fn Conversation.server_saves(edit self, session: SessionId, now: MonotonicTime) {
  _ = @server.save(session, now)
}

pub fn Conversation.server_restores_another(
  edit self,
  saved: [u8],
  now: MonotonicTime,
  away: Duration,
) {
  if save_format.decode(:server, saved)?.snapshot.session == @session { return }
  @server.restore(saved, now, away) catch _ {}
}

pub fn Conversation.server_sets_budget(
  edit self,
  session: SessionId,
  budget: Budget,
  now: MonotonicTime,
) {
  @server.set_budget(session, budget, now) catch _ {}
}

pub fn Conversation.server_sends(edit self, session: SessionId, body: Message, now: MonotonicTime) {
  _ = @server.send(session, body, now) catch _ { return }
  if session == @session { @down.sent.push(body) }
}

pub fn Conversation.server_sends_evicting(
  edit self,
  session: SessionId,
  body: Message,
  now: MonotonicTime,
) {
  spec released = @server.end(@session)?.outbox.released else 0
  sent = @server.send_evicting(session, body, now) catch _ { return }
  if session != @session { return }
  @down.sent.push(body)
  @down.take_back(sent.evicted, proof_only(released))
}

pub fn Conversation.server_writes(edit self, connection: ServerConnection, now: MonotonicTime) {
  :write(frame) = @server.next_output(connection, now) else return
  if connection.session == @session { @down.write(frame) }
}

// Another session's connection may bring any frame at all.
pub fn Conversation.server_reads(
  edit self,
  connection: ServerConnection,
  frame: Frame,
  now: MonotonicTime,
) {
  is_ours = connection.session == @session
  if is_ours and not @up.frames.has(frame) { return }
  body = @server.receive(connection, frame, now) else return
  if is_ours { @up.delivered.push(body) }
}

pub fn Conversation.server_takes_endings(edit self, now: MonotonicTime) {
  spec released = @server.end(@session)?.outbox.released else 0
  endings = @server.take_endings(now)
  (_, ending) = endings.first_where(((session, _)) => session == @session) else return
  @down.take_back(ending.unconfirmed, proof_only(released))
  @down.is_over = true
}
