import sim
import tasks
import /tests/pair { at }
import ./outbox { Budget, Unconfirmed }
import ./save_format { Layout }

const session = SessionId { high: 1, low: 2 }

fn Client.connect_and_be_welcomed(edit self, now: MonotonicTime) -> ClientConnection {
  connection = @connect(now)
  _ = @next_output(connection, now)
  _ = @receive(connection, :welcome(session, 0), now)
  connection
}

test "the status follows a session from start to end" {
  var client = Client()
  expect client.status().state == :disconnected and client.session() is none
  _ = client.connect(at(0s))
  expect client.status().state == :connecting
  connection = client.connect_and_be_welcomed(at(1s))
  for body in ["one", "three"] { client.send(body, at(1s)) }
  _ = client.next_output(connection, at(1s))
  _ = client.receive(connection, :message(1, ['x'], 1), at(2s))
  expect client.session() == session

  expect client.status() == Status {
    state: :connected,
    sent: 2,
    confirmed: 1,
    handled: 1,
    budget: Budget {},
    held_messages: 1,
    held_bytes: 5,
    expires_at: at(2s + 5m),
  }

  client.close(at(3s))
  expect client.status().state == :ended(:closed)
  expect client.next_output(connection, at(3s)) == :write(:end(:closed, 1))
  expect client.next_output(connection, at(3s)) == :hang_up(:session_ended)
}

test "a client that never connects gets its messages back, once" {
  var client = Client()
  client.send("a", at(1m))
  expect client.take_ending(at(6m - 1us)) is none
  expect client.send("b", at(6m)) fails :ended(:expired)
  expect client.next_output(client.connect(at(6m)), at(6m)) == :hang_up(:session_ended)

  expect client.take_ending(at(6m)) == Ending {
    reason: :expired,
    is_from_peer: false,
    unconfirmed: [Unconfirmed { number: 1, body: ['a'], was_written: false }],
  }

  expect client.take_ending(at(6m)) is none
}

test "a client that's answered, but never welcomed back, gets its messages back on time" {
  var client = Client()
  _ = client.connect_and_be_welcomed(at(0s))
  client.send("a", at(0s))

  // These are what an echo, another session, a confused server and a takeover look like.
  answer: Frame = each(
    :resume(session, 2, 0),
    :welcome(SessionId { high: 3, low: 4 }, 0),
    :ack(0),
    :end(:superseded, 0),
  )

  for minute in 1..5 {
    now = at(minute * 1m)
    connection = client.connect(now)
    _ = client.next_output(connection, now)
    _ = client.receive(connection, answer, now)
    expect client.next_output(connection, now) == :hang_up(:unexpected_frame)
  }

  expect client.take_ending(at(5m)) == Ending {
    reason: :expired,
    is_from_peer: false,
    unconfirmed: [Unconfirmed { number: 1, body: ['a'], was_written: false }],
  }
}

test "whichever call comes first after the deadline finds the session expired" {
  var client = Client(Options { drop_after: 10s, expire_after: 10s })
  connection = client.connect_and_be_welcomed(at(0s))
  client.send("a", at(0s))

  match each("connect", "send", "send_evicting", "receive", "next_output", "save", "close") {
    "connect" => _ = client.connect(at(10s))
    "send" => expect client.send("b", at(10s)) fails :ended(:expired)
    "send_evicting" => expect client.send_evicting("b", at(10s)) fails :ended(:expired)
    "receive" => expect client.receive(connection, :message(1, ['x'], 0), at(10s)) is none
    "next_output" => expect client.next_output(connection, at(10s)) == :hang_up(:session_ended)
    "save" => _ = client.save(at(10s))
    else => client.close(at(10s))
  }

  expect client.status().state == :ended(:expired)
}

test "a displaced connection that breaks leaves its successor alone" {
  var client = Client()
  older = client.connect_and_be_welcomed(at(0s))
  newer = client.connect_and_be_welcomed(at(1s))
  client.disconnect(older)
  expect client.receive(newer, :message(1, ['x'], 0), at(1s)) == ['x']
  client.disconnect(newer)
  expect client.next_output(newer, at(1s)) == :hang_up(:disconnected)
}

test "a client that isn't in use doesn't expire" {
  var client = Client()
  client.disconnect(client.connect(at(0s)))
  expect client.take_ending(at(1h)) is none
  expect client.send("a", at(2h)) == 1
  expect client.status().expires_at == at(2h + 5m)
}

test "a client that isn't in use has no time to expire in its status" {
  var client = Client()
  expect client.status().expires_at == MonotonicTime.distant_future()
  client.send("a", at(0s))
  expect client.take_ending(at(1h))?.reason == :expired
  expect client.status().expires_at == MonotonicTime.distant_future()
}

test "a connection of an old session can't deliver into the next one" {
  var client = Client()
  stale = client.connect_and_be_welcomed(at(0s))
  _ = client.take_ending(at(1h))
  fresh = client.connect(at(1h))
  expect client.next_output(fresh, at(1h)) == :write(:open)
  _ = client.receive(fresh, :welcome(SessionId { high: 3, low: 4 }, 0), at(1h))
  expect client.receive(stale, :message(1, ['x'], 0), at(1h)) is none
  expect client.receive(fresh, :message(1, ['y'], 0), at(1h)) == ['y']
}

test "the next session has the options that the user set" {
  var client = Client(Options { budget: Budget { messages: 1 }, drop_after: 2s, expire_after: 9s })
  client.close(at(0s))
  expect client.take_ending(at(0s))?.reason == :closed
  connection = client.connect_and_be_welcomed(at(1s))
  expect client.next_output(connection, at(1s)) == :wait_until(at(2s))
  expect client.send("a", at(1s)) == 1
  expect client.send("b", at(1s)) fails :full
  expect client.take_ending(at(10s))?.reason == :expired
}

test "a client that closes before its greeting writes nothing" {
  var client = Client()
  connection = client.connect(at(0s))
  if each(true, false) { client.disconnect(connection) }
  client.close(at(0s))
  expect client.next_output(connection, at(0s)) == :hang_up(:session_ended)
}

expect Options {} == Options {
  budget: Budget { messages: 10_000, bytes: 1024 * 1024 },
  drop_after: 30s,
  expire_after: 5m,
}

test "options that are out of range are a panic" {
  sim.allow_panics(1)
  (messages, drop_after) = each((0, 1s), (1, 0s), (1, 6m))

  expect tasks.isolated(() => Options {
    budget: Budget { messages },
    drop_after,
  }) fails tasks.StopReport { reason: :panic, .. }
}

test "send says whether waiting would help" {
  var client = Client(Options { budget: Budget { bytes: 3 } })
  expect client.send("abcd", at(0s)) fails :too_large
  expect client.send("abc", at(0s)) == 1
  expect client.send("d", at(0s)) fails :full
}

test "a save leaves out the messages that were confirmed" {
  var client = Client()
  connection = client.connect_and_be_welcomed(at(0s))
  for body in ["first", "second"] { client.send(body, at(0s)) }
  _ = client.next_output(connection, at(0s))
  expect client.save(at(0s)).contains("first")
  _ = client.receive(connection, :ack(1), at(0s))
  saved = client.save(at(0s))
  expect not saved.contains("first") and saved.contains("second")
}

test "a save with a good checksum is damaged if no client could have made it" {
  var client = Client()
  connection = client.connect_and_be_welcomed(at(0s))
  _ = client.receive(connection, :message(1, ['x'], 0), at(0s))
  forged = Layout.client(Snapshot { ..client.endpoint.save().snapshot, session: none }).encode()
  expect Client.restore(forged, at(0s), 0s) fails :damaged
}

test "a save with a good checksum is damaged if it exceeds its own budget" {
  var client = Client()
  for body in ["a", "b"] { client.send(body, at(0s)) }
  budget = each(Budget { messages: 1 }, Budget { bytes: 1 })
  forged = Layout.client_with_budget(client.endpoint.save().snapshot, budget).encode()
  expect Client.restore(forged, at(0s), 0s) fails :damaged
}
