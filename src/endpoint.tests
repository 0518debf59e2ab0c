import /tests/pair { at }

const session = SessionId { high: 1, low: 2 }

// The frames that the latest connection has ready.
fn Endpoint.drain(edit self) -> List<Frame> {
  var frames = List<Frame>()
  while @next_output(@attempt) is :write(frame) { frames.push(frame) }
  frames
}

// A client on its first connection, which has written "a" and "b".
fn talking_client() -> Endpoint {
  var client = Endpoint(Options {}, at(0s))
  client.dial()
  _ = client.drain()
  _ = client.receive(1, :welcome(session, 0))
  for body in ["a", "b"] {
    _ = client.send(body) catch _ { panic("there's room") }
  }

  _ = client.drain()
  client
}

test "a client writes nothing but its greeting until it's welcomed" {
  var client = Endpoint(Options {}, at(0s))
  expect client.send("a") == 1
  client.dial()
  expect client.drain() == [:open]
  _ = client.receive(1, :welcome(session, 0))
  expect client.drain() == [:message(1, ['a'], 0)]
}

test "a repeat is skipped, and one ack covers several messages" {
  var client = talking_client()
  expect client.receive(1, :message(1, ['x'], 0)) == ['x']
  expect client.receive(1, :message(1, ['x'], 0)) is none
  expect client.receive(1, :message(2, ['y'], 0)) == ['y']
  expect client.drain() == [:ack(2)]
}

test "a gap or a frame out of place costs the connection, but not the session" {
  var client = talking_client()
  frame: Frame = each(:message(2, ['y'], 0), :open, :welcome(session, 0), :resume(session, 9, 0))
  expect client.receive(1, frame) is none
  expect client.next_output(1) == :hang_up(:unexpected_frame)
  expect client.end is none
}

test "a client resumes from the server's count, and its old connection is dead at once" {
  var client = talking_client()
  client.dial()
  expect client.receive(1, :message(1, ['x'], 0)) is none
  expect client.next_output(1) == :hang_up(:displaced)
  client.disconnect(1)
  expect client.drain() == [:resume(session, 2, 0)]
  _ = client.receive(2, :welcome(session, 1))
  expect client.drain() == [:message(2, ['b'], 0)]
}

test "a client isn't welcomed into some other session" {
  var client = talking_client()
  client.dial()
  _ = client.drain()
  _ = client.receive(2, :welcome(SessionId { high: 7, low: 7 }, 0))
  expect client.next_output(2) == :hang_up(:unexpected_frame)
}

test "a client refuses a count that it can't carry on from, and says why" {
  var client = talking_client()
  _ = client.receive(1, :ack(1))
  client.dial()
  _ = client.drain()
  (count, reason) = each((0, Reason.message_not_held), (3, Reason.message_never_sent))
  _ = client.receive(2, :welcome(session, count))
  expect client.drain() == [:end(reason, 0)]
  expect client.send("c") fails :ended(_)
  expect client.into_ending().unconfirmed.map(message => message.number) == [2]
}

test "a message that claims one never sent ends the session, and isn't delivered" {
  var client = talking_client()
  expect client.receive(1, :message(1, ['x'], 3)) is none
  expect client.drain() == [:end(:message_never_sent, 0)]
}

test "an ack or a ping for a message that was never written ends the session" {
  var client = talking_client()
  expect client.send("c") == 3
  frame: Frame = each(:ack(3), :ping(3))
  _ = client.receive(1, frame)
  expect client.drain() == [:end(:message_never_sent, 0)]
  expect client.into_ending().unconfirmed.map(message => message.number) == [1, 2, 3]
}

test "an ack, a ping and a message each confirm what they count, and an old ack is ignored" {
  var client = talking_client()
  frame: Frame = each(:ack(1), :ping(1), :message(1, ['x'], 1))
  _ = client.receive(1, frame)
  expect client.status().confirmed == 1 and client.status().held_messages == 1
  _ = client.receive(1, :ack(0))
  expect client.status().confirmed == 1 and client.status().state == :connected
}

test "the peer's last count settles what it can, unless it's impossible" {
  var client = talking_client()
  (count, left) = each((1, 1), (3, 2))
  _ = client.receive(1, :end(:closed, count))
  ending = client.into_ending()
  expect ending.reason == :closed and ending.is_from_peer and ending.unconfirmed.size == left
}

test "a late greeting changes nothing at the server" {
  var server = Endpoint.opened(session, Options {}, at(0s))
  server.resume(session, 3, 0)
  expect server.resume(session, each(2, 3), 99) fails :superseded
  expect server.drain() == [:welcome(session, 0)]
}

test "a silent connection is pinged once, and then dropped" {
  var client = talking_client()
  expect client.next_output(1) == :wait_until(at(15s))
  client.advance(at(15s))
  expect client.drain() == [:ping(0)]
  expect client.next_output(1) == :wait_until(at(30s))
  client.advance(at(30s))
  expect client.next_output(1) == :hang_up(:silent)
  expect client.end is none
}

test "a ping is answered, and keeps the connection alive" {
  var client = talking_client()
  client.advance(at(29s))
  _ = client.receive(1, :ping(0))
  expect client.drain() == [:ack(0)]
  expect client.next_output(1) == :wait_until(at(44s))
}

test "attempts that nobody answers don't put off the expiry" {
  var client = talking_client()
  client.advance(at(5m - 1us))
  client.dial()
  expect client.drain() == [:resume(session, 2, 0)]
  expect client.next_output(2) == :wait_until(at(5m))
  client.advance(at(5m))
  expect client.next_output(2) == :hang_up(:session_ended)
  ending = client.into_ending()
  expect ending.reason == :expired and ending.unconfirmed.size == 2
}

test "frames on a displaced connection don't put off the expiry" {
  var client = talking_client()
  client.dial()
  client.advance(at(20s))
  _ = client.receive(1, :ack(0))
  expect client.expires_at() == at(5m)
}

test "a time that's out of order doesn't turn the clock back" {
  var client = talking_client()
  client.advance(at(20s))
  client.advance(at(10s))
  _ = client.receive(1, :ack(0))
  expect client.expires_at() == at(20s + 5m)
}

expect SendError.full.text().contains("until the peer confirms")
expect SendError.too_large.text().contains("larger than the session's whole budget")
expect SendError.ended(:expired).text() == "the session expired"
