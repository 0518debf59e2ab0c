// A Client and a Server that did nothing would meet a Conversation's claims. This proves that,
// whatever has happened so far, one good connection gets every message through, unless its
// resumption is the one that stalls. An end that's unsaved is saved before it writes.

part of conversation

// Makes one good connection, and carries over it the messages that either end missed.
pub fn Conversation.catch_up(edit self, now: MonotonicTime) {
  proved require @can_resume(now)

  // Every message gets through.
  claim @up.delivered == old @up.sent and @down.delivered == old @down.sent

  // Each end writes its greeting or its welcome, and then just the messages that were missed.
  claim @up.frames.size == old @up.frames.size + 1 + (old @up).missed()
  claim @down.frames.size == old @down.frames.size + 1 + (old @down).missed()

  near = @greet(now)
  far = @welcome(now) else panic("`welcome` claims that this isn't refused")
  @take_welcome(near, now)

  for done in 0..@up.sent.size - @up.delivered.size {
    // Each frame delivers one message.
    invariant @up.has_moved(old @up, frames: 1 + done, delivered: done)

    // The other direction waits.
    invariant @down.has_moved(old @down, frames: 1, delivered: 0)

    // The two ends stay connected and in step.
    invariant @is_client_ready(near, now) and @is_server_ready(far, now)

    @save_client(near, now)
    @carry_up(near, far, now)
  }

  for done in 0..@down.sent.size - @down.delivered.size {
    // The two ends stay connected and in step.
    invariant @is_client_ready(near, now) and @is_server_ready(far, now)
    invariant @up.has_moved(old @up, frames: 1 + (old @up).missed(), delivered: (old @up).missed())
    invariant @down.has_moved(old @down, frames: 1 + done, delivered: done)

    @save_server(far, now)
    @carry_down(near, far, now)
  }
}

fn Conversation.greet(edit self, now: MonotonicTime) -> ClientConnection {
  proved require @can_resume(now)

  claim @can_resume(now) and @awaits_welcome(result, now) and @has_newest_greeting()
  claim @up.has_moved(old @up, frames: 1, delivered: 0)
  claim @down.has_moved(old @down, frames: 0, delivered: 0)

  near = @client_connects(now)
  if @client.is_unsaved() { @client_saves(now) }
  @client_writes(near, now)

  // Greeting changes nothing that a stall depends on, but for letting the time pass.
  spec before = (old @client).end()
  prove @client.end().runs.behind == before.runs.behind
    and @client.end().now == max(before.now, now)
  near
}

fn Conversation.welcome(edit self, now: MonotonicTime) -> ServerConnection? {
  proved require @can_resume(now) and @has_newest_greeting()

  claim result is some(far) and @is_server_ready(far, now) and @has_welcome()
  claim identical(@client, old @client) and identical(@up, old @up)
  claim @down.has_moved(old @down, frames: 1, delivered: 0)

  far = try @accept_greeting(now)
  @save_welcome(far, now)
  @write_welcome(far, now)
  far
}

fn Conversation.accept_greeting(edit self, now: MonotonicTime) -> ServerConnection? {
  proved require @can_resume(now) and @has_newest_greeting()

  claim result is some(far) and @owes_welcome(far, now)
  claim identical(self, Conversation { ..old self, server: @server })

  // The greeting's count is one that the server can carry on from.
  prove @server.end(@session) is some(end)
    and end.outbox.released <= @down.delivered.size <= end.outbox.written

  @server_accepts(@up.frames[@up.frames.size - 1], @session, now)
}

fn Conversation.save_welcome(edit self, far: ServerConnection, now: MonotonicTime) {
  proved require @owes_welcome(far, now)

  claim @owes_welcome(far, now) and not @server.is_unsaved(@session)
  claim identical(self, Conversation { ..old self, server: @server })

  if @server.is_unsaved(@session) { @server_saves(@session, now) }
}

fn Conversation.write_welcome(edit self, far: ServerConnection, now: MonotonicTime) {
  proved require @owes_welcome(far, now) and not @server.is_unsaved(@session)

  claim @is_server_ready(far, now) and @has_welcome()
  claim identical(@client, old @client) and identical(@up, old @up)
  claim @down.has_moved(old @down, frames: 1, delivered: 0)

  @server_writes(far, now)
}

fn Conversation.take_welcome(edit self, near: ClientConnection, now: MonotonicTime) {
  proved require @awaits_welcome(near, now) and @has_welcome() and @up.has_lost_none()
  proved require not @client.end().stalls_at(@up.delivered.size, now)

  claim @is_client_ready(near, now)
  claim identical(@server, old @server) and identical(@up, old @up)
  claim @down.has_moved(old @down, frames: 0, delivered: 0)

  @client_reads(near, @down.frames.size - 1, now)
}

fn Conversation.save_client(edit self, near: ClientConnection, now: MonotonicTime) {
  proved require @is_client_ready(near, now)

  claim @is_client_ready(near, now) and not @client.is_unsaved()
  claim identical(self, Conversation { ..old self, client: @client })

  if @client.is_unsaved() { @client_saves(now) }
}

fn Conversation.save_server(edit self, far: ServerConnection, now: MonotonicTime) {
  proved require @is_server_ready(far, now)

  claim @is_server_ready(far, now) and not @server.is_unsaved(@session)
  claim identical(self, Conversation { ..old self, server: @server })

  if @server.is_unsaved(@session) { @server_saves(@session, now) }
}

fn Conversation.carry_up(
  edit self,
  near: ClientConnection,
  far: ServerConnection,
  now: MonotonicTime,
) {
  proved require @is_client_ready(near, now) and @is_server_ready(far, now) and @up.missed() > 0
  proved require not @client.is_unsaved()

  claim @is_client_ready(near, now) and @is_server_ready(far, now)
  claim @up.has_moved(old @up, frames: 1, delivered: 1)
  claim @down.has_moved(old @down, frames: 0, delivered: 0)

  @client_writes(near, now)

  // The frame is the message that the server lacks.
  prove @up.has_written_next(old @up, @down)
  prove is_ready_after(@client.end(), @up.delivered.size + 1, now)
    and near.is_attempt(@client.end().attempt)

  // Writing it left the server as it was.
  prove identical(@server, old @server) and @is_server_ready(far, now)
  @server_reads(far, @up.frames[@up.frames.size - 1], now)
}

fn Conversation.carry_down(
  edit self,
  near: ClientConnection,
  far: ServerConnection,
  now: MonotonicTime,
) {
  proved require @is_client_ready(near, now) and @is_server_ready(far, now) and @down.missed() > 0
  proved require not @server.is_unsaved(@session)

  claim @is_client_ready(near, now) and @is_server_ready(far, now)
  claim @up.has_moved(old @up, frames: 0, delivered: 0)
  claim @down.has_moved(old @down, frames: 1, delivered: 1)

  @server_writes(far, now)

  // The frame is the message that the client lacks.
  prove @down.has_written_next(old @down, @up)

  // The server is ready to write the one after it.
  prove @server.end(@session) is some(end)
    and is_ready_after(end, @down.delivered.size + 1, now)
    and far.is_attempt(end.attempt)

  // Reading it leaves the server as it was.
  spec writer = @server
  @client_reads(near, @down.frames.size - 1, now)
  prove identical(@server, writer) and @down.delivered.size == old @down.delivered.size + 1
}

// Whether the client was welcomed, neither end has ended or is overdue, every message that was
// evicted had been delivered, and neither end stalls at this resumption.
spec fn Conversation.can_resume(self, now: MonotonicTime) -> Bool {
  not @up.is_over
    and @client.end().session == @session
    and not expected.is_over(@client.end(), now)
    and @server.end(@session) is some(end)
    and not expected.is_over(end, now)
    and @up.has_lost_none()
    and @down.has_lost_none()
    and not @client.end().stalls_at(@up.delivered.size, now)
    and not end.stalls_at(@down.delivered.size, now)
}

spec fn Stream.has_lost_none(self) -> Bool {
  every back in @returned { back.number <= @delivered.size }
}

spec fn Conversation.has_newest_greeting(self) -> Bool {
  @up.frames.last() is some(:resume(session, attempt, handled))
    and session == @session
    and handled == @down.delivered.size
    and @server.end(@session) is some(end)
    and attempt > end.attempt
}

spec fn Conversation.owes_welcome(self, far: ServerConnection, now: MonotonicTime) -> Bool {
  far.session == @session
    and @server.end(@session) is some(end)
    and far.is_attempt(end.attempt)
    and end.link == :welcoming(@session)
    and end.now >= now
    and end.outbox.cursor == @down.delivered.size
}

spec fn Conversation.has_welcome(self) -> Bool {
  @down.frames.last() is some(:welcome(session, handled))
    and session == @session
    and handled == @up.delivered.size
}

spec fn Conversation.awaits_welcome(self, near: ClientConnection, now: MonotonicTime) -> Bool {
  end = @client.end()
  not @up.is_over
    and near.is_attempt(end.attempt)
    and end.session == @session
    and end.link is :awaiting_welcome
    and end.now >= now
}

spec fn Conversation.is_client_ready(self, near: ClientConnection, now: MonotonicTime) -> Bool {
  not @up.is_over and near.is_attempt(@client.end().attempt) and is_ready(@client.end(), @up, now)
}

spec fn Conversation.is_server_ready(self, far: ServerConnection, now: MonotonicTime) -> Bool {
  far.session == @session
    and @server.end(@session) is some(end)
    and far.is_attempt(end.attempt)
    and is_ready(end, @down, now)
}

// Whether an end is connected, and will next write the first message that the other lacks.
spec fn is_ready(end: Endpoint, outgoing: Stream, now: MonotonicTime) -> Bool {
  is_ready_after(end, outgoing.delivered.size, now)
}

spec fn is_ready_after(end: Endpoint, count: Int, now: MonotonicTime) -> Bool {
  end.link is :up and end.now >= now and end.outbox.cursor == count
}

// Whether all that's new since `before` is a frame with the next message to be delivered.
spec fn Stream.has_written_next(self, before: Stream, opposite: Stream) -> Bool {
  @has_moved(before, frames: 1, delivered: 0)
    and @frames.last() is some(:message(number, _, count))
    and number == @delivered.size + 1
    and count == opposite.delivered.size
}

spec fn Stream.missed(self) -> Int { @sent.size - @delivered.size }

// Whether, since `before`, nothing was sent, and this many frames were written and delivered.
spec fn Stream.has_moved(self, before: Stream, frames: Int, delivered: Int) -> Bool {
  @sent == before.sent
    and @frames.size == before.frames.size + frames
    and @delivered.size == before.delivered.size + delivered
}
