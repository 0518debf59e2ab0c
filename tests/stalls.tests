// Greetings and welcomes get through, but one end's messages don't.

import resumable { Ending, Options, Reason, Refusal, Unconfirmed }
import ./pair { Pair, Side, at, over_the_wire, session, spare, written }

const both_messages: List<Unconfirmed> = [
  Unconfirmed { number: 1, body: ['A'], was_written: true },
  Unconfirmed { number: 2, body: ['B'], was_written: false },
]

// Opens a session at 0s, in which the sender has queued A and B.
fn with_two_queued(
  sender: Side,
  at_sender: Options = Options {},
  at_peer: Options = Options {},
) -> Pair {
  var pair = match sender {
    :client => Pair.between(at_sender, at_peer)
    :server => Pair.between(at_peer, at_sender)
  }

  for body in ["A", "B"] { pair.send(sender, body) }
  pair
}

// A session whose first connection has lost A.
fn after_a_loss(
  sender: Side,
  at_sender: Options = Options {},
  at_peer: Options = Options {},
) -> Pair {
  var pair = with_two_queued(sender, at_sender, at_peer)
  expect pair.output(sender) == :write(:message(1, ['A'], 0))
  pair
}

// Fails if the server refuses.
fn Pair.resume_at(edit self, elapsed: Duration) {
  @now = at(elapsed)
  @resume()
}

// Resumes at each of these times. Each time, the sender replays this message, and it's lost.
fn Pair.expect_replays(edit self, sender: Side, number: Size, times: [Duration]) {
  for elapsed in times {
    @resume_at(elapsed)
    expect @output(sender) is :write(:message(replayed, _, _)) and replayed == number
  }
}

// Resumes, and returns the ending that the sender gets for stalling, once its peer has been told.
fn Pair.expect_stall(edit self, sender: Side, elapsed: Duration) -> Ending {
  match sender {
    :client => {
      @resume_at(elapsed)
      farewell = written(@output(:client))
      expect farewell is :end(:stalled, _)
      _ = @receive(:server, farewell)
    }
    :server => @resume_at(elapsed) catch Refusal(refusal) {
      expect refusal.reason == :stalled
      _ = @receive(:client, over_the_wire(refusal.farewell()))
    }
  }

  told = Ending { reason: :stalled, is_from_peer: true, unconfirmed: [] }
  expect @take_ending(sender.peer()) == told
  ending = @take_ending(sender) else panic("the session goes on")
  expect ending.reason == :stalled and not ending.is_from_peer
  ending
}

fn every_30s(first: Duration, count: Size) -> List<Duration> {
  List.filled_by(count, index => first + index * 30s)
}

test "a message that never gets across is handed back, with the one that waits for it" {
  sender = each(Side.all)
  var pair = with_two_queued(sender)
  for attempt in 1..=120 {
    if pair.output(sender) is not :write(:message(1, _, _)) { break }
    pair.resume_at(attempt * 30s) catch _ { break }
  }

  expect pair.take_ending(sender)?.unconfirmed == both_messages
}

test "frequent resumptions stall at expire_after from the first, and both ends are told" {
  sender = each(Side.all)
  var pair = after_a_loss(sender)
  pair.expect_replays(sender, 1, every_30s(30s, 10))
  expect pair.expect_stall(sender, 330s).unconfirmed == both_messages
}

test "rare resumptions stall at the fifth" {
  sender = each(Side.all)
  var pair = after_a_loss(sender)
  pair.expect_replays(sender, 1, [240s, 480s, 720s, 960s])
  expect pair.expect_stall(sender, 1200s).unconfirmed == both_messages
}

test "a burst of resumptions doesn't stall a moment early" {
  sender = each(Side.all)
  var pair = after_a_loss(sender)
  pair.expect_replays(sender, 1, [10s, 11s, 12s, 13s, 309.999s])
  expect pair.expect_stall(sender, 310s).unconfirmed == both_messages
}

test "a higher count starts a new run" {
  sender = each(Side.all)
  var pair = after_a_loss(sender)
  pair.expect_replays(sender, 1, every_30s(30s, 9))
  pair.resume_at(300s)
  expect pair.carry(sender) == ['A']
  expect pair.output(sender) == :write(:message(2, ['B'], 0))
  pair.expect_replays(sender, 2, every_30s(330s, 10))
  expect pair.expect_stall(sender, 630s).unconfirmed
    == [Unconfirmed { number: 2, body: ['B'], was_written: true }]
}

test "messages that are only queued never stall a session" {
  sender = each(Side.all)
  var pair = with_two_queued(sender)
  for elapsed in every_30s(30s, 120) { pair.resume_at(elapsed) }
  expect pair.carry(sender) == ['A']
  expect pair.carry(sender) == ['B']
  expect pair.output(sender) is :wait_until(_)
}

test "a greeting that's superseded is no part of a run" {
  var pair = after_a_loss(:server)
  pair.now = at(30s)
  greeting = pair.greet()
  pair.far = pair.server.accept(greeting, spare, pair.now).connection
  _ = pair.carry(:server)
  _ = pair.output(:server)
  for elapsed in [40s, 50s, 60s, 70s] {
    expect pair.server.accept(greeting, spare, at(elapsed)) fails Refusal {
      reason: :superseded,
      ..,
    }
  }

  pair.expect_replays(:server, 1, [200s, 400s, 410s])
  expect pair.expect_stall(:server, 420s).unconfirmed == both_messages
}

test "a welcome that's late, repeated or for another session is no part of a run" {
  var pair = after_a_loss(:client)
  older = pair.near
  pair.expect_replays(:client, 1, [30s])
  for connection in [older, pair.near] {
    _ = pair.client.receive(connection, :welcome(session, 0), pair.now)
  }

  pair.now = at(40s)
  _ = pair.greet()
  _ = pair.receive(:client, :welcome(spare, 0))
  pair.expect_replays(:client, 1, [200s, 400s, 410s])
  expect pair.expect_stall(:client, 420s).unconfirmed == both_messages
}

test "any other reason to refuse a greeting comes before a stall" {
  var pair = after_a_loss(:server)
  pair.expect_replays(:server, 1, every_30s(30s, 10))
  reason: Reason = each(:message_never_sent, :message_not_held, :superseded, :expired)
  if reason is :message_not_held {
    // This only fits beside B once A has been evicted.
    _ = pair.send_evicting(:server, "C".repeat((1 << 20) - 1))
  }

  attempt = if reason is :superseded { 11 } else { 12 }
  count = if reason is :message_never_sent { 2 } else { 0 }
  now = at(if reason is :expired { 600s } else { 330s })
  expect pair.server.accept(:resume(session, attempt, count), spare, now) fails Refusal {
    reason,
    handled: 0,
  }
}

test "pings, new messages and the peer's messages don't restart a run" {
  var pair = after_a_loss(:client)
  for elapsed in every_30s(30s, 10) {
    pair.expect_replays(:client, 1, [elapsed])
    pair.send(:client, "C")
    pair.send(:server, "x")
    expect pair.carry(:server) == ['x']
    _ = pair.receive(:client, :ping(0))
  }

  expect pair.expect_stall(:client, 330s).unconfirmed.size == 12
}

test "a slow peer on a connection that stays up is left alone" {
  var pair = after_a_loss(:client)
  pair.expect_replays(:client, 1, every_30s(30s, 10))
  for _ in 0..360 {
    pair.now += 10s
    _ = pair.receive(:client, :ping(0))
  }

  expect pair.client.status().state == :connected
}

test "each end waits for its own expire_after" {
  sender = each(Side.all)
  (brief, patient) = (Options { expire_after: 2m }, Options { expire_after: 1h })
  (at_sender, at_peer, replays) = each((brief, patient, 4), (patient, brief, 120))
  var pair = after_a_loss(sender, at_sender, at_peer)
  pair.expect_replays(sender, 1, every_30s(30s, replays))
  expect pair.expect_stall(sender, pair.now - at(0s) + 30s).unconfirmed == both_messages
}

test "a client's next session starts with no run" {
  var pair = after_a_loss(:client)
  pair.expect_replays(:client, 1, every_30s(30s, 10))
  _ = pair.expect_stall(:client, 330s)

  pair.resume()
  pair.send(:client, "A")
  _ = pair.output(:client)
  pair.expect_replays(:client, 1, every_30s(360s, 10))
  expect pair.expect_stall(:client, 660s).unconfirmed == both_messages[..1]
}
