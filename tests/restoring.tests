// A program is killed, and another carries on from its latest save.

import resumable { Budget, Client, Ending, Options, Refusal, RestoreError, Server, Unconfirmed }
import ./pair { Pair, Side, at, session, spare, written }

const longest = Duration.from_ms(Int.max_value())

test "a restored client writes only what didn't arrive, and numbers on" {
  var pair = Pair()
  pair.save(:client)
  for body in ["A", "B"] { pair.send(:client, body) }
  saved = pair.save(:client)
  expect pair.carry(:client) == ['A']
  expect pair.output(:client) == :write(:message(2, ['B'], 0))
  pair.restart(:client, saved)
  status = pair.client.status()
  expect status.state == :disconnected and status.sent == 2 and status.held_messages == 2

  pair.near = pair.client.connect(pair.now)
  expect pair.output(:client) == :save
  pair.save(:client)
  pair.far = pair.server.accept(written(pair.output(:client)), spare, pair.now).connection
  _ = pair.carry(:server)
  expect pair.output(:client) == :save
  pair.save(:client)
  expect pair.carry(:client) == ['B']
  expect pair.output(:client) is :wait_until(_)
  expect pair.send(:client, "C") == 3
}

test "a delivery is repeated only if it came after the save" {
  var pair = Pair()
  before = pair.save(:server)
  pair.send(:client, "A")
  expect pair.carry(:client) == ['A']
  expect pair.output(:server) == :save

  if each(true, false) {
    pair.restart(:server, before)
    expect pair.resume() == 0
    expect pair.carry(:client) == ['A']
  } else {
    after = pair.save(:server)
    pair.restart(:server, after)
    expect pair.resume() == 1
    expect pair.output(:client) is :wait_until(_)
  }
}

test "a message and an ending that came after the save are undone" {
  side = each(Side.all)
  var pair = Pair()
  saved = pair.save(side)
  pair.send(side, "A")
  pair.close(side)
  pair.restart(side, saved)
  pair.resume()
  pair.send(side, "B")
  expect pair.next_frame(side) == :message(1, ['B'], 0)
}

test "every message counts as written if the session was connecting or connected when saved" {
  side = each(Side.all)
  link = each("lost", "connecting", "connected")
  var pair = Pair()
  pair.send(side, "A")
  _ = pair.output(side)
  if link != "connected" { pair.disconnect(side) }
  if link == "connecting" {
    greeting = pair.greet()
    _ = pair.server.accept(greeting, spare, pair.now)
  }

  pair.send(side, "B")
  saved = pair.save(side)
  pair.restart(side, saved, away: 1h)

  expect pair.take_ending(side) == Ending {
    reason: :expired,
    is_from_peer: false,
    unconfirmed: [
      Unconfirmed { number: 1, body: ['A'], was_written: true },
      Unconfirmed { number: 2, body: ['B'], was_written: link != "lost" },
    ],
  }
}

test "a restored message can be evicted only if it counts as written" {
  was_connected = each(true, false)
  var pair = Pair()
  if not was_connected { pair.disconnect(:client) }
  pair.send(:client, "A")
  saved = pair.save(:client)
  pair.restart(:client, saved, options: Options { budget: Budget { messages: 1 } })

  if was_connected {
    expect pair.client.send_evicting("B", pair.now).evicted.map(back => back.body) == [['A']]
  } else {
    expect pair.client.send_evicting("B", pair.now) fails :full
  }
}

test "a client that was saved before its first welcome opens a new session" {
  var pair = Pair()
  pair.client = Client()
  pair.server = Server()
  pair.send(:client, "A")
  _ = pair.greet()
  saved = pair.save(:client)
  expect Client.restore(saved, at(0s), 5m).take_ending(at(0s))?.unconfirmed
    == [Unconfirmed { number: 1, body: ['A'], was_written: false }]

  pair.restart(:client, saved, away: 10s)
  pair.resume()
  expect pair.client.session() == spare
  pair.save(:client)
  expect pair.carry(:client) == ['A']
  expect pair.output(:client) is :wait_until(_)
}

test "a session that had ended keeps its ending and its marks" {
  side = each(Side.all)
  var pair = Pair()
  pair.send(side, "A")
  is_from_peer = each(true, false)
  pair.close(if is_from_peer { side.peer() } else { side })
  if is_from_peer { _ = pair.carry(side.peer()) }
  saved = pair.save(side)
  pair.restart(side, saved, away: each(0s, 1h))

  expect pair.take_ending(side) == Ending {
    reason: :closed,
    is_from_peer,
    unconfirmed: [Unconfirmed { number: 1, body: ['A'], was_written: false }],
  }
}

// Last hears its peer at 0s, is saved at 100s, and is restored when the new clock reads 7s.
fn restored_after(side: Side, away: Duration, options: Options = Options {}) -> Pair {
  var pair = Pair()
  pair.now = at(100s)
  saved = pair.save(side)
  pair.now = at(7s)
  pair.restart(side, saved, away, options)
  pair
}

test "the time away adds to the peer's silence" {
  side = each(Side.all)
  (away, expiry) = each((50s, 157s), (-5s, 207s), (-longest, 207s), (199.999s, 7.001s))
  var pair = restored_after(side, away)
  expect pair.status(side).state == :disconnected and pair.status(side).expires_at == at(expiry)
  pair.now = at(expiry - 1us)
  expect pair.take_ending(side) is none
  pair.now = at(expiry)
  expect pair.take_ending(side)?.reason == :expired
}

test "an overdue session is restored as expired" {
  side = each(Side.all)
  expect restored_after(side, each(200s, longest)).status(side).state == :ended(:expired)
}

test "the new options decide when it expires" {
  side = each(Side.all)
  expect restored_after(side, 20s, Options { expire_after: 2m }).status(side).state
    == :ended(:expired)
  expect restored_after(side, 200s, Options { expire_after: 10m }).status(side).expires_at
    == at(307s)
}

test "silence adds up over restarts, until the peer is heard" {
  side = each(Side.all)
  var pair = restored_after(side, 50s)
  pair.now = at(17s)
  saved = pair.save(side)
  pair.restart(side, saved, away: 40s)
  expect pair.status(side).expires_at == at(117s)
  pair.resume()
  expect pair.status(side).expires_at == at(317s)
}

test "a client whose time hadn't started still can't expire" {
  var unused = Client()
  var client = Client.restore(unused.save(at(1h)), at(0s), longest)
  expect client.status().expires_at == MonotonicTime.distant_future()
  client.send("A", at(0s))
  expect client.status().expires_at == at(5m)
}

test "the time away adds to a run's age" {
  var pair = Pair()
  pair.send(:server, "A")
  _ = pair.output(:server)
  for elapsed in [30s, 60s, 90s, 120s] {
    pair.now = at(elapsed)
    pair.resume()
  }

  saved = pair.save(:server)
  pair.now = at(each(0s, 320s))
  pair.restart(:server, saved, away: 200s)
  pair.resume()

  // A second restart doesn't make the run any younger.
  if each(false, true) {
    again = pair.save(:server)
    pair.restart(:server, again)
  }

  pair.now += 10s
  expect pair.resume() fails Refusal { reason: :stalled, .. }
}

test "a restored server still refuses a greeting that came too late" {
  var pair = Pair()
  late = pair.greet()
  pair.resume()
  saved = pair.save(:server)
  pair.restart(:server, saved)
  expect pair.server.accept(late, spare, pair.now) fails Refusal { reason: :superseded, .. }
}

fn holding_three(side: Side) -> List<u8> {
  var pair = Pair()
  for body in ["A", "B", "C"] { pair.send(side, body) }
  pair.save(side)
}

test "a save is damaged if it's cut short, added to, altered or given to the other kind of end" {
  side = each(Side.all)
  saved = holding_three(side)
  var pair = Pair()
  expect pair.restart(side.peer(), saved) fails RestoreError.damaged
  for byte in 0..256 {
    expect pair.restart(side, saved + [u8(byte)]) fails RestoreError.damaged
  }

  for index in 0..saved.size {
    expect pair.restart(side, saved[..index]) fails RestoreError.damaged
    for flip in 1..256 {
      var altered = copy saved
      altered[index] ^= u8(flip)
      expect pair.restart(side, altered) fails RestoreError.damaged
    }
  }
}

test "each limit that a save doesn't fit is raised, even if it has ended or is overdue" {
  side = each(Side.all)
  (messages, raised_messages) = each((2, 3), (3, 3), (4, 4))
  (bytes, raised_bytes) = each((0, 3), (2, 3), (3, 3), (4, 4))
  var pair = Pair()
  for body in ["A", "B", "C"] { pair.send(side, body) }
  if each(false, true) { pair.close(side) }
  saved = pair.save(side)

  pair.restart(side, saved, away: each(0s, 1h), Options { budget: Budget { messages, bytes } })
  expect pair.status(side).held_messages == 3
  expect pair.status(side).budget == Budget { messages: raised_messages, bytes: raised_bytes }
}

test "a running server takes a session once, and leaves its others alone" {
  saved = holding_three(:server)
  var server = Server()
  other = server.accept(:open, spare, at(0s)).connection
  expect server.restore(saved, at(1h), 0s) == session
  server.send(session, "D", at(1h))
  expect server.restore(saved, at(2h), 0s) fails :in_use
  expect server.status(session)?.sent == 4 and server.status(session)?.state == :disconnected
  expect server.next_output(other, at(0s)) == :write(:welcome(spare, 0))
}

test "damaged comes before in_use, whatever the budget" {
  saved = holding_three(:server)
  var server = Server(Options { budget: Budget { messages: 2 } })
  expect server.restore(saved + [0], at(0s), 0s) fails :damaged
  expect server.session_count() == 0
  _ = server.accept(:open, session, at(0s))
  expect server.restore(saved, at(0s), 0s) fails :in_use
  expect server.restore(saved + [0], at(0s), 0s) fails :damaged
}

expect RestoreError.all.map(error => error.text())
  == ["the save is damaged, or is from the other kind of end", "the server already has the session"]

// The client is welcomed at 0s, loses its connection, and is welcomed again at 295s.
fn resumed_late(is_kept: Bool) -> Pair {
  var pair = Pair()
  if is_kept { pair.save(:client) }
  pair.disconnect(:client)
  pair.now = at(295s)
  pair.resume()
  pair
}

test "a client that had just resumed isn't expired by a restore" {
  var pair = resumed_late(is_kept: true)
  for _ in 0..3 { expect pair.output(:client) == :save }
  saved = pair.save(:client)
  expect pair.output(:client) == :wait_until(at(310s))

  pair.now = at(310s)
  pair.restart(:client, saved, away: 5s)
  expect pair.status(:client).state == :disconnected
  expect pair.status(:client).expires_at == pair.now + 295s
  pair.resume()
  expect pair.status(:client).state == :connected
}

test "a client that was never saved just waits after its welcome" {
  var pair = resumed_late(is_kept: false)
  expect pair.output(:client) == :wait_until(at(310s))
}

test "a hang-up just after a welcome asks for no save, but one made then keeps the welcome's time" {
  var pair = Pair()
  pair.save(:client)
  pair.disconnect(:client)
  pair.now = at(295s)
  pair.near = pair.client.connect(pair.now)
  expect pair.output(:client) == :save
  before_welcome = pair.save(:client)
  pair.far = pair.server.accept(written(pair.output(:client)), spare, pair.now).connection
  _ = pair.carry(:server)
  pair.disconnect(:client)
  expect pair.output(:client) == :hang_up(:disconnected)
  after_hang_up = pair.save(:client)

  pair.restart(:client, before_welcome, away: 15s)
  expect pair.status(:client).state == :ended(:expired)
  pair.restart(:client, after_hang_up, away: 15s)
  expect pair.status(:client).state == :disconnected
  expect pair.status(:client).expires_at == pair.now + 285s
}
