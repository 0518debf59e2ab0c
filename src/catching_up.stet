// A Client and a Server that did nothing would meet a Conversation's claims. This proves that,
// whatever has happened so far, one good connection gets every message through, unless its
// resumption is the one that stalls.

part of conversation

// Makes one good connection, and carries over it the messages that either end missed.
pub fn Conversation.catch_up(edit self, now: MonotonicTime) {
  proved require @can_resume(now)

  // Every message gets through.
  claim @up.delivered == old @up.sent and @down.delivered == old @down.sent

  // Each end writes its greeting or its welcome, and then just the messages that were missed.
  claim @up.frames.size == old @up.frames.size + 1 + (old @up).missed()
  claim @down.frames.size == old @down.frames.size + 1 + (old @down).missed()

  near = @greet(now)
  far = @welcome(now) else panic("`welcome` claims that this isn't refused")
  @take_welcome(near, now)

  for done in 0..@up.sent.size - @up.delivered.size {
    // Each frame delivers one message.
    invariant @up.has_moved(old @up, frames: 1 + done, delivered: done)

    // The other direction waits.
    invariant @down.has_moved(old @down, frames: 1, delivered: 0)

    // The two ends stay connected and in step.
    invariant @is_client_ready(near, now) and @is_server_ready(far, now)

    @carry_up(near, far, now)
  }

  for done in 0..@down.sent.size - @down.delivered.size {
    // The two ends stay connected and in step.
    invariant @is_client_ready(near, now) and @is_server_ready(far, now)
    invariant @up.has_moved(old @up, frames: 1 + (old @up).missed(), delivered: (old @up).missed())
    invariant @down.has_moved(old @down, frames: 1 + done, delivered: done)

    @carry_down(near, far, now)
  }
}

fn Conversation.greet(edit self, now: MonotonicTime) -> ClientConnection {
  proved require @can_resume(now)

  claim @can_resume(now) and @awaits_welcome(result, now) and @has_newest_greeting()
  claim @up.has_moved(old @up, frames: 1, delivered: 0)
  claim @down.has_moved(old @down, frames: 0, delivered: 0)

  near = @client_connects(now)
  @client_writes(near, now)

  // Greeting changes nothing that a stall depends on, but for letting the time pass.
  spec before = (old @client).end()
  prove @client.end().runs.behind == before.runs.behind
    and @client.end().now == max(before.now, now)
  near
}

fn Conversation.welcome(edit self, now: MonotonicTime) -> ServerConnection? {
  proved require @can_resume(now) and @has_newest_greeting()

  claim result is some(far) and @is_server_ready(far, now) and @has_welcome()
  claim identical(@client, old @client) and identical(@up, old @up)
  claim @down.has_moved(old @down, frames: 1, delivered: 0)

  far = try @server_accepts(@up.frames[@up.frames.size - 1], @session, now)
  @server_writes(far, now)
  far
}

fn Conversation.take_welcome(edit self, near: ClientConnection, now: MonotonicTime) {
  proved require @awaits_welcome(near, now) and @has_welcome() and @up.has_lost_none()
  proved require not @client.end().stalls_at(@up.delivered.size, now)

  claim @is_client_ready(near, now)
  claim identical(@server, old @server) and identical(@up, old @up)
  claim @down.has_moved(old @down, frames: 0, delivered: 0)

  @client_reads(near, @down.frames.size - 1, now)
}

fn Conversation.carry_up(
  edit self,
  near: ClientConnection,
  far: ServerConnection,
  now: MonotonicTime,
) {
  proved require @is_client_ready(near, now) and @is_server_ready(far, now) and @up.missed() > 0

  claim @is_client_ready(near, now) and @is_server_ready(far, now)
  claim @up.has_moved(old @up, frames: 1, delivered: 1)
  claim @down.has_moved(old @down, frames: 0, delivered: 0)

  @client_writes(near, now)
  @server_reads(far, @up.frames[@up.frames.size - 1], now)
}

fn Conversation.carry_down(
  edit self,
  near: ClientConnection,
  far: ServerConnection,
  now: MonotonicTime,
) {
  proved require @is_client_ready(near, now) and @is_server_ready(far, now) and @down.missed() > 0

  claim @is_client_ready(near, now) and @is_server_ready(far, now)
  claim @up.has_moved(old @up, frames: 0, delivered: 0)
  claim @down.has_moved(old @down, frames: 1, delivered: 1)

  @server_writes(far, now)
  @client_reads(near, @down.frames.size - 1, now)
}

// Whether the client was welcomed, neither end has ended or is overdue, every message that was
// evicted had been delivered, and neither end stalls at this resumption.
spec fn Conversation.can_resume(self, now: MonotonicTime) -> Bool {
  not @up.is_over
    and @client.end().session == @session
    and not expected.is_over(@client.end(), now)
    and @server.end(@session) is some(end)
    and not expected.is_over(end, now)
    and @up.has_lost_none()
    and @down.has_lost_none()
    and not @client.end().stalls_at(@up.delivered.size, now)
    and not end.stalls_at(@down.delivered.size, now)
}

spec fn Stream.has_lost_none(self) -> Bool {
  every back in @returned { back.number <= @delivered.size }
}

spec fn Conversation.has_newest_greeting(self) -> Bool {
  @up.frames.last() is some(:resume(session, attempt, handled))
    and session == @session
    and handled == @down.delivered.size
    and @server.end(@session) is some(end)
    and attempt > end.attempt
}

spec fn Conversation.has_welcome(self) -> Bool {
  @down.frames.last() is some(:welcome(session, handled))
    and session == @session
    and handled == @up.delivered.size
}

spec fn Conversation.awaits_welcome(self, near: ClientConnection, now: MonotonicTime) -> Bool {
  end = @client.end()
  not @up.is_over
    and near.is_attempt(end.attempt)
    and end.session == @session
    and end.link is :awaiting_welcome
    and end.now >= now
}

spec fn Conversation.is_client_ready(self, near: ClientConnection, now: MonotonicTime) -> Bool {
  not @up.is_over and near.is_attempt(@client.end().attempt) and is_ready(@client.end(), @up, now)
}

spec fn Conversation.is_server_ready(self, far: ServerConnection, now: MonotonicTime) -> Bool {
  far.session == @session
    and @server.end(@session) is some(end)
    and far.is_attempt(end.attempt)
    and is_ready(end, @down, now)
}

// Whether an end is connected, and will next write the first message that the other lacks.
spec fn is_ready(end: Endpoint, outgoing: Stream, now: MonotonicTime) -> Bool {
  end.link is :up and end.now >= now and end.outbox.cursor == outgoing.delivered.size
}

spec fn Stream.missed(self) -> Int { @sent.size - @delivered.size }

// Whether, since `before`, nothing was sent, and this many frames were written and delivered.
spec fn Stream.has_moved(self, before: Stream, frames: Int, delivered: Int) -> Bool {
  @sent == before.sent
    and @frames.size == before.frames.size + frames
    and @delivered.size == before.delivered.size + delivered
}
