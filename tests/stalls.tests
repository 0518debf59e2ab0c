// Greetings and welcomes get through, but one end's messages don't.

import resumable { Client, ClientConnection, Ending, Frame, Output, Server, ServerConnection }
import resumable { Message, Options, Reason, Refusal, SessionId, Unconfirmed }

const session = SessionId { high: 0, low: 1 }
const spare = SessionId { high: 0, low: 2 }

const both_messages: List<Unconfirmed> = [
  Unconfirmed { number: 1, body: ['A'], was_written: true },
  Unconfirmed { number: 2, body: ['B'], was_written: false },
]

fn at(elapsed: Duration) -> MonotonicTime { MonotonicTime.distant_past() + elapsed }

type Side = client | server

// The two ends of a session, with the latest connection that the server accepted.
type Talk {
  sender: Side,
  client: Client,
  server: Server,
  near: ClientConnection,
  far: ServerConnection,
  now: MonotonicTime,
}

// Opens a session at 0s, in which the sender has queued A and B.
fn Talk.new(sender: Side, at_sender: Options = Options {}, at_peer: Options = Options {}) -> Talk {
  (at_client, at_server) = if sender is :client {
    (at_sender, at_peer)
  } else {
    (at_peer, at_sender)
  }

  var client = Client(at_client), server = Server(at_server), now = at(0s)
  near = client.connect(now)
  far = server.accept(written(client.next_output(near, now)), session, now).connection
  var talk = Talk { sender, client, server, near, far, now }
  talk.welcome()
  for body in ["A", "B"] { talk.send(body) }
  talk
}

fn written(output: Output) -> Frame {
  :write(frame) = output else panic("there's nothing to write")
  Frame.decode(frame.encode()) else panic("a frame reads back")
}

fn Talk.send(edit self, body: Str) {
  match @sender {
    :client => @client.send(body, @now)
    :server => @server.send(session, body, @now)
  }
}

// The sender's next output. It's lost, unless the test passes it on.
fn Talk.write(edit self) -> Output {
  match @sender {
    :client => @client.next_output(@near, @now)
    :server => @server.next_output(@far, @now)
  }
}

// The sender's next frame arrives. Returns what that delivers.
fn Talk.carry(edit self) -> Message? {
  frame = written(@write())
  match @sender {
    :client => @server.receive(@far, frame, @now)
    :server => @client.receive(@near, frame, @now)
  }
}

// Makes a new connection, and returns the client's greeting.
fn Talk.greet(edit self, elapsed: Duration) -> Frame {
  @now = at(elapsed)
  @near = @client.connect(@now)
  written(@client.next_output(@near, @now))
}

fn Talk.welcome(edit self) {
  _ = @client.receive(@near, written(@server.next_output(@far, @now)), @now)
}

// Fails if the server refuses.
fn Talk.resume(edit self, elapsed: Duration) {
  greeting = @greet(elapsed)
  @far = @server.accept(greeting, spare, @now).connection
  @welcome()
}

fn Talk.take_ending(edit self, side: Side) -> Ending? {
  match side {
    :client => @client.take_ending(@now)
    :server => @server.take_endings(@now).first()?.1
  }
}

test "a message that never gets across is handed back, with the one that waits for it" {
  var talk = Talk(each(Side.all))
  for attempt in 1..=120 {
    if talk.write() is not :write(:message(1, _, _)) { break }
    talk.resume(attempt * 30s) catch _ { break }
  }

  expect talk.take_ending(talk.sender)?.unconfirmed == both_messages
}

// Resumes at each of these times. Each time, the sender replays this message, and it's lost.
fn Talk.expect_replays(edit self, number: Size, times: [Duration]) {
  for elapsed in times {
    @resume(elapsed)
    expect @write() is :write(:message(replayed, _, _)) and replayed == number
  }
}

// Resumes, and returns the ending that the sender gets for stalling, once its peer has been told.
fn Talk.expect_stall(edit self, elapsed: Duration) -> Ending {
  greeting = @greet(elapsed)
  match @sender {
    :client => {
      @far = @server.accept(greeting, spare, @now).connection
      @welcome()
      farewell = written(@write())
      expect farewell is :end(:stalled, _)
      _ = @server.receive(@far, farewell, @now)
    }
    :server => _ = @server.accept(greeting, spare, @now) catch refusal {
      expect refusal.reason == :stalled
      _ = @client.receive(@near, written(:write(refusal.farewell())), @now)
    }
  }

  peer: Side = if @sender is :client { :server } else { :client }
  expect @take_ending(peer) == Ending { reason: :stalled, is_from_peer: true, unconfirmed: [] }
  ending = @take_ending(@sender) else panic("the session goes on")
  expect ending.reason == :stalled and not ending.is_from_peer
  ending
}

fn every_30s(first: Duration, count: Size) -> List<Duration> {
  List.filled_by(count, index => first + index * 30s)
}

// A session whose first connection has lost A.
fn after_a_loss(
  sender: Side,
  at_sender: Options = Options {},
  at_peer: Options = Options {},
) -> Talk {
  var talk = Talk(sender, at_sender, at_peer)
  expect talk.write() == :write(:message(1, ['A'], 0))
  talk
}

test "frequent resumptions stall at expire_after from the first, and both ends are told" {
  var talk = after_a_loss(each(Side.all))
  talk.expect_replays(1, every_30s(30s, 10))
  expect talk.expect_stall(330s).unconfirmed == both_messages
}

test "rare resumptions stall at the fifth" {
  var talk = after_a_loss(each(Side.all))
  talk.expect_replays(1, [240s, 480s, 720s, 960s])
  expect talk.expect_stall(1200s).unconfirmed == both_messages
}

test "a burst of resumptions doesn't stall a moment early" {
  var talk = after_a_loss(each(Side.all))
  talk.expect_replays(1, [10s, 11s, 12s, 13s, 309.999s])
  expect talk.expect_stall(310s).unconfirmed == both_messages
}

test "a higher count starts a new run" {
  var talk = after_a_loss(each(Side.all))
  talk.expect_replays(1, every_30s(30s, 9))
  talk.resume(300s)
  expect talk.carry() == ['A']
  expect talk.write() == :write(:message(2, ['B'], 0))
  talk.expect_replays(2, every_30s(330s, 10))
  expect talk.expect_stall(630s).unconfirmed
    == [Unconfirmed { number: 2, body: ['B'], was_written: true }]
}

test "messages that are only queued never stall a session" {
  var talk = Talk(each(Side.all))
  for elapsed in every_30s(30s, 120) { talk.resume(elapsed) }
  expect talk.carry() == ['A']
  expect talk.carry() == ['B']
  expect talk.write() is :wait_until(_)
}

test "a greeting that's superseded is no part of a run" {
  var talk = after_a_loss(:server)
  greeting = talk.greet(30s)
  talk.far = talk.server.accept(greeting, spare, talk.now).connection
  talk.welcome()
  _ = talk.write()
  for elapsed in [40s, 50s, 60s, 70s] {
    expect talk.server.accept(greeting, spare, at(elapsed)) fails Refusal {
      reason: :superseded,
      ..,
    }
  }

  talk.expect_replays(1, [200s, 400s, 410s])
  expect talk.expect_stall(420s).unconfirmed == both_messages
}

test "a welcome that's late, repeated or for another session is no part of a run" {
  var talk = after_a_loss(:client)
  older = talk.near
  talk.expect_replays(1, [30s])
  for connection in [older, talk.near] {
    _ = talk.client.receive(connection, :welcome(session, 0), talk.now)
  }

  _ = talk.greet(40s)
  _ = talk.client.receive(talk.near, :welcome(spare, 0), talk.now)
  talk.expect_replays(1, [200s, 400s, 410s])
  expect talk.expect_stall(420s).unconfirmed == both_messages
}

test "any other reason to refuse a greeting comes before a stall" {
  var talk = after_a_loss(:server)
  talk.expect_replays(1, every_30s(30s, 10))
  reason: Reason = each(:message_never_sent, :message_not_held, :superseded, :expired)
  if reason is :message_not_held {
    // This only fits beside B once A has been evicted.
    _ = talk.server.send_evicting(session, "C".repeat((1 << 20) - 1), talk.now)
  }

  attempt = if reason is :superseded { 11 } else { 12 }
  count = if reason is :message_never_sent { 2 } else { 0 }
  now = at(if reason is :expired { 600s } else { 330s })
  expect talk.server.accept(:resume(session, attempt, count), spare, now) fails Refusal {
    reason,
    handled: 0,
  }
}

test "pings, new messages and the peer's messages don't restart a run" {
  var talk = after_a_loss(:client)
  for elapsed in every_30s(30s, 10) {
    talk.expect_replays(1, [elapsed])
    talk.send("C")
    talk.server.send(session, "x", talk.now)
    message = written(talk.server.next_output(talk.far, talk.now))
    expect talk.client.receive(talk.near, message, talk.now) == ['x']
    _ = talk.client.receive(talk.near, :ping(0), talk.now)
  }

  expect talk.expect_stall(330s).unconfirmed.size == 12
}

test "a slow peer on a connection that stays up is left alone" {
  var talk = after_a_loss(:client)
  talk.expect_replays(1, every_30s(30s, 10))
  for _ in 0..360 {
    talk.now += 10s
    _ = talk.client.receive(talk.near, :ping(0), talk.now)
  }

  expect talk.client.status().state == :connected
}

test "each end waits for its own expire_after" {
  (brief, patient) = (Options { expire_after: 2m }, Options { expire_after: 1h })
  (at_sender, at_peer, replays) = each((brief, patient, 4), (patient, brief, 120))
  var talk = after_a_loss(each(Side.all), at_sender, at_peer)
  talk.expect_replays(1, every_30s(30s, replays))
  expect talk.expect_stall(talk.now - at(0s) + 30s).unconfirmed == both_messages
}

test "a client's next session starts with no run" {
  var talk = after_a_loss(:client)
  talk.expect_replays(1, every_30s(30s, 10))
  _ = talk.expect_stall(330s)

  talk.far = talk.server.accept(talk.greet(330s), spare, talk.now).connection
  talk.welcome()
  talk.send("A")
  _ = talk.write()
  talk.expect_replays(1, every_30s(360s, 10))
  expect talk.expect_stall(660s).unconfirmed == both_messages[..1]
}
