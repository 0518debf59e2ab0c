import sim
import tasks
import /tests/pair { at }
import ./outbox { Budget }
import ./save_format { Layout }

const ann = SessionId { high: 0, low: 1 }
const bo = SessionId { high: 0, low: 2 }
const spare = SessionId { high: 0, low: 3 }

fn Server.drain(edit self, connection: ServerConnection) -> List<Frame> {
  var frames = List<Frame>()
  while @next_output(connection, at(0s)) is :write(frame) { frames.push(frame) }
  frames
}

// Opens a session that has written "a" and "b", and handled one message.
fn Server.start_talking(edit self, session: SessionId) -> ServerConnection {
  connection = @accept(:open, session, at(0s)).connection
  for body in ["a", "b"] { @send(session, body, at(0s)) }
  _ = @drain(connection)
  _ = @receive(connection, :message(1, ['x'], 0), at(0s))
  connection
}

test "a resumption displaces the half-dead connection, and replays the difference" {
  var server = Server()
  older = server.start_talking(ann)
  accepted = server.accept(:resume(ann, 2, 1), spare, at(1s))
  expect accepted.displaced == older and not accepted.is_new
  server.disconnect(older)
  expect server.drain(accepted.connection) == [:welcome(ann, 1), :message(2, ['b'], 1)]
  expect server.receive(older, :message(2, ['y'], 0), at(1s)) is none
  expect server.next_output(older, at(1s)) == :hang_up(:displaced)
  expect server.receive(accepted.connection, :message(2, ['y'], 1), at(1s)) == ['y']
}

test "a connection that's known to be lost isn't reported as displaced" {
  var server = Server()
  server.disconnect(server.start_talking(ann))
  expect server.accept(:resume(ann, 2, 0), spare, at(1s)).displaced is none
}

test "a connection that resumed can be lost too" {
  var server = Server()
  _ = server.start_talking(ann)
  connection = server.accept(:resume(ann, 2, 0), spare, at(1s)).connection
  server.disconnect(connection)
  expect server.next_output(connection, at(1s)) == :hang_up(:disconnected)
  expect server.receive(connection, :message(2, ['y'], 0), at(1s)) is none
  expect server.accept(:resume(ann, 3, 0), spare, at(1s)).displaced is none
}

test "a new session's client that says nothing is pinged halfway, and then dropped" {
  var server = Server()
  connection = server.accept(:open, ann, at(1m)).connection
  expect server.next_output(connection, at(1m)) == :write(:welcome(ann, 0))
  expect server.next_output(connection, at(1m)) == :wait_until(at(1m + 15s))
  expect server.next_output(connection, at(1m + 15s)) == :write(:ping(0))
  expect server.next_output(connection, at(1m + 15s)) == :wait_until(at(1m + 30s))
  expect server.next_output(connection, at(1m + 30s)) == :hang_up(:silent)
}

test "a refusal gives the reason, and the count that settles the client's messages" {
  var server = Server()
  _ = server.receive(server.start_talking(ann), :ack(1), at(0s))

  (count, now, reason) = each(
    (0, at(1s), Reason.message_not_held),
    (3, at(1s), Reason.message_never_sent),
    (1, at(5m), Reason.expired),
  )

  expect server.accept(:resume(ann, 2, count), spare, now) fails Refusal { reason, handled: 1 }
  expect server.accept(:resume(ann, 3, 1), spare, now) fails Refusal { reason, handled: 1 }
  [(_, ending)] = server.take_endings(now) else panic("one session has ended")
  expect ending.reason == reason and ending.unconfirmed.map(message => message.body) == [['b']]
}

expect Refusal { reason: :expired, handled: 2 }.farewell() == :end(:expired, 2)
expect Refusal { reason: :expired }.text() == "the session expired"

test "a stranger is refused, and leaves nothing behind" {
  var server = Server()
  expect server.accept(:resume(ann, 1, 0), spare, at(0s)) fails Refusal {
    reason: :unknown_session,
    ..,
  }

  expect server.accept(:ack(0), spare, at(0s)) fails Refusal { reason: :bad_greeting, .. }
  expect server.send(ann, "a", at(0s)) fails :ended(:unknown_session)
  expect server.save(ann, at(0s)) is none
  expect server.session_count() == 0 and server.status(ann) is none
}

test "an id that's in use is a panic, and not a new session" {
  sim.allow_panics(1)

  expect tasks.isolated(() => {
    var server = Server()
    _ = server.start_talking(ann)
    server.accept(:open, ann, at(0s)).is_new
  }) fails tasks.StopReport { reason: :panic, .. }
}

test "sessions expire one by one, and each is handed back once" {
  var server = Server()
  connection = server.start_talking(ann)
  _ = server.start_talking(bo)
  _ = server.accept(:resume(bo, 2, 2), spare, at(1m))
  expect server.take_endings(at(5m - 1us)) == [] and server.session_count() == 2
  [(session, ending)] = server.take_endings(at(5m)) else panic("one session has ended")
  expect session == ann and ending.reason == :expired and ending.unconfirmed.size == 2
  expect server.take_endings(at(5m)) == []
  expect server.next_output(connection, at(5m)) == :hang_up(:session_ended)
  expect server.status(bo)?.confirmed == 2
}

test "whichever call comes first after the deadline finds the session expired" {
  var server = Server(Options { drop_after: 10s, expire_after: 10s })
  connection = server.start_talking(ann)
  server.send(ann, "c", at(0s))

  match each("send", "send_evicting", "receive", "next_output", "save", "close") {
    "send" => expect server.send(ann, "d", at(10s)) fails :ended(:expired)
    "send_evicting" => expect server.send_evicting(ann, "d", at(10s)) fails :ended(:expired)
    "receive" => expect server.receive(connection, :message(2, ['y'], 0), at(10s)) is none
    "next_output" => expect server.next_output(connection, at(10s)) == :hang_up(:session_ended)
    "save" => _ = server.save(ann, at(10s))
    else => server.close(ann, at(10s))
  }

  expect server.status(ann)?.state == :ended(:expired)
}

test "a closed session waits to tell its client, but not for ever" {
  var server = Server()
  connection = server.start_talking(ann)
  _ = server.start_talking(bo)
  for session in [ann, bo] { server.close(session, at(0s)) }
  expect server.take_endings(at(0s)) == []
  expect server.drain(connection) == [:end(:closed, 1)]
  expect server.take_endings(at(0s)).map(((session, _)) => session) == [ann]
  expect server.take_endings(at(30s)).map(((session, _)) => session) == [bo]
}

test "after an eviction, only a client that got the message can resume" {
  var server = Server(Options { budget: Budget { messages: 2 } })
  for session in [ann, bo] {
    _ = server.start_talking(session)
    expect server.send(session, "c", at(0s)) fails :full
    sent = server.send_evicting(session, "c", at(0s))
    expect sent.number == 3 and sent.evicted.map(message => message.body) == [['a']]
  }

  connection = server.accept(:resume(ann, 2, 1), spare, at(1s)).connection
  expect server.drain(connection).size == 3

  expect server.accept(:resume(bo, 2, 0), spare, at(1s)) fails Refusal {
    reason: :message_not_held,
    ..,
  }
}

test "a save that exceeds its own budget is damaged, even if its session is in use" {
  var server = Server()
  _ = server.start_talking(ann)
  saved = server.save(ann, at(0s)) else panic("the server has the session")
  save = save_format.decode(:server, saved) else panic("a save reads back")
  budget = each(Budget { messages: 1 }, Budget { bytes: 1 })
  forged = Layout.server_with_budget(save.snapshot, budget).encode()
  if each(false, true) { server = Server() }
  expect server.restore(forged, at(0s), 0s) fails :damaged
}
