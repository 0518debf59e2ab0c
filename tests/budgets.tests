// One session is given a budget of its own.

import resumable { Budget, BudgetError, Client, Options, Server, SessionId, Unconfirmed }
import ./pair { Pair, Side, at, session, spare }

fn budget(messages: Size, bytes: Size) -> Budget { Budget { messages, bytes } }

test "a client can have more room before it has a connection" {
  var pair = Pair()
  pair.client = Client(Options { budget: budget(2, 100) })
  expect pair.client.status().budget == budget(2, 100)
  for body in ["A", "B"] { pair.send(:client, body) }
  expect pair.send(:client, "C") fails :full
  pair.set_budget(:client, budget(3, 100))
  expect pair.client.status().budget == budget(3, 100)
  expect pair.send(:client, "C") == 3
  expect pair.send(:client, "D") fails :full

  pair.resume()
  for letter in "ABC".bytes { expect pair.carry(:client) == [letter] }
  expect pair.output(:client) is :wait_until(_)
  expect pair.client.status().budget == budget(3, 100)
}

test "a server's other sessions, and its later ones, have the budget in the options" {
  later = SessionId { high: 0, low: 3 }
  body = "x".repeat(11)
  var server = Server(Options { budget: budget(10, 10) })
  for id in [session, spare] {
    _ = server.accept(:open, id, at(0s))
    expect server.send(id, body, at(0s)) fails :too_large
  }

  server.set_budget(session, budget(10, 20), at(0s))
  expect server.send(session, body, at(0s)) == 1
  expect server.send(session, body, at(0s)) fails :full
  expect server.send(session, "x".repeat(21), at(0s)) fails :too_large

  _ = server.accept(:open, later, at(0s))
  for id in [spare, later] {
    expect server.send(id, body, at(0s)) fails :too_large
    expect server.status(id)?.budget == budget(10, 10)
  }
}

test "a smaller budget decides what's full, and what's evicted" {
  side = each(Side.all)
  var pair = Pair()
  for body in ["A", "B", "C"] { pair.send(side, body) }
  for writer in [side, side, side.peer()] { _ = pair.carry(writer) }
  _ = pair.output(side)

  pair.set_budget(side, budget(2, 100))
  expect pair.send(side, "D") == 4
  expect pair.send(side, "E") fails :full
  expect pair.send_evicting(side, "x".repeat(101)) fails :too_large
  sent = pair.send_evicting(side, "E")
  expect sent.number == 5
  expect sent.evicted == [Unconfirmed { number: 3, body: ['C'], was_written: true }]
}

test "a budget outlasts a connection, but not its session" {
  var pair = Pair(Options { budget: budget(2, 100) })
  pair.set_budget(:client, budget(5, 100))
  pair.set_budget(:client, budget(4, 50))
  pair.disconnect(:client)
  pair.resume()
  expect pair.client.status().budget == budget(4, 50)

  pair.close(:client)
  expect pair.set_budget(:client, budget(5, 100)) fails :ended(:closed)
  expect pair.take_ending(:client)?.reason == :closed
  expect pair.client.status().budget == budget(2, 100)
  for body in ["A", "B"] { pair.send(:client, body) }
  expect pair.send(:client, "C") fails :full
}

test "setting a budget doesn't put off the expiry, and time passes first" {
  var pair = Pair()
  pair.now = at(299s)
  pair.set_budget(:server, budget(5, 100))
  expect pair.status(:server).expires_at == at(300s)
  pair.now = at(300s)
  expect pair.set_budget(:server, budget(6, 100)) fails :ended(:expired)
  expect pair.status(:server).budget == budget(5, 100)
  expect pair.take_ending(:server)?.reason == :expired
  expect pair.set_budget(:server, budget(6, 100)) fails :ended(:unknown_session)
}

test "setting a budget keeps the connection, and tells the peer nothing" {
  side = each(Side.all)
  var pair = Pair()
  expect pair.output(side) == :wait_until(at(15s))
  pair.now = at(10s)
  pair.set_budget(side, budget(5, 100))
  expect pair.status(side).state == :connected
  expect pair.output(side) == :wait_until(at(15s))
}

test "setting a budget doesn't start a client's time to expire" {
  var client = Client()
  client.set_budget(budget(5, 100), at(0s))
  expect client.take_ending(at(1h)) is none
  expect client.status().budget == budget(5, 100)
}

test "a budget is refused while the session holds more than that" {
  side = each(Side.all)
  small = each(budget(1, 100), budget(100, 3))
  var pair = Pair()
  for body in ["AA", "BB"] { pair.send(side, body) }
  _ = pair.carry(side)
  pair.set_budget(side, budget(2, 4))

  before = pair.status(side)
  expect pair.set_budget(side, small) fails :over_budget
  expect pair.status(side) == before
  _ = pair.carry(side.peer())
  pair.set_budget(side, small)
  expect pair.status(side).budget == small
}

test "an ending comes before over_budget" {
  side = each(Side.all)
  var pair = Pair()
  pair.send(side, "A")
  pair.now = at(5m)
  expect pair.set_budget(side, budget(1, 0)) fails :ended(:expired)
}

expect BudgetError.over_budget.text().contains("holds more than that budget")
expect BudgetError.ended(:closed).text() == "the session was closed"

test "a session that has outgrown the options' budget is restored with its own" {
  side = each(Side.all)
  options = Options { budget: budget(2, 100) }
  var pair = Pair(options)
  pair.set_budget(side, budget(3, 100))
  for body in ["A", "B", "C"] { pair.send(side, body) }
  for _ in 0..2 {
    saved = pair.save(side)
    pair.restart(side, saved, 0s, options)
    expect pair.status(side).budget == budget(3, 100)
  }

  pair.resume()
  pair.save(side)
  for letter in "ABC".bytes { expect pair.carry(side) == [letter] }
}

test "such a session hands back its messages if it's over, and the next has the new options" {
  side = each(Side.all)
  var pair = Pair(Options { budget: budget(2, 100) })
  pair.set_budget(side, budget(3, 100))
  for body in ["A", "B", "C"] { pair.send(side, body) }
  if each(false, true) { pair.close(side) }
  saved = pair.save(side)
  pair.restart(side, saved, 1h, Options { budget: budget(1, 10) })
  expect pair.take_ending(side)?.unconfirmed.size == 3
  if side is :server { _ = pair.server.accept(:open, session, pair.now) }
  expect pair.status(side).budget == budget(1, 10)
}

test "new options change a restored session's budget only if none was set" {
  side = each(Side.all)
  (own, restored) = each(
    (budget(1, 10), budget(1, 10)),
    (budget(2, 100), budget(2, 100)),  // It's the same as in the old options.
    (budget(1, 0), budget(9, 900)),    // It's refused.
  )

  var pair = Pair(Options { budget: budget(2, 100) })
  pair.send(side, "A")
  pair.set_budget(side, own) catch :over_budget {}
  saved = pair.save(side)
  pair.restart(side, saved, 0s, Options { budget: budget(9, 900) })
  expect pair.status(side).budget == restored
}

test "setting a budget asks for no save, so a restore can undo it" {
  side = each(Side.all)
  var pair = Pair()
  pair.set_budget(side, budget(5, 100))
  pair.send(side, "A")
  saved = pair.save(side)
  pair.set_budget(side, budget(1, 1))
  expect pair.output(side) == :write(:message(1, ['A'], 0))
  pair.restart(side, saved)
  expect pair.status(side).budget == budget(5, 100)
}

const strangers = Options { budget: budget(10, 1000) }

// The server's session loses its connection, queues A to K and is saved.
fn Pair.save_eleven(edit self) -> List<u8> {
  @disconnect(:server)
  for letter in "ABCDEFGHIJK".chars { @send(:server, "{letter}") }
  @save(:server)
}

fn restarted_with_eleven(away: Duration) -> Pair {
  var pair = Pair()
  saved = pair.save_eleven()
  pair.restart(:server, saved, away, strangers)
  pair
}

test "a save that doesn't fit the new options is restored with just enough room" {
  var pair = restarted_with_eleven(away: 1s)
  expect pair.status(:server).budget == budget(11, 1000)
  expect pair.status(:server).held_messages == 11
  expect pair.send(:server, "L") fails :full

  pair.resume()
  for letter in "ABCDEFGHIJK".bytes { expect pair.carry(:server) == [letter] }
  expect pair.output(:server) is :wait_until(_)
  _ = pair.carry(:client)
  expect pair.status(:server).held_messages == 0 and pair.status(:server).budget == budget(11, 1000)
  pair.set_budget(:server, budget(10, 1000))
  expect pair.status(:server).budget == budget(10, 1000)
}

test "that room isn't given to a session that's opened later" {
  var pair = restarted_with_eleven(away: 1s)
  _ = pair.server.accept(:open, spare, pair.now)
  expect pair.server.status(spare)?.budget == budget(10, 1000)
}

test "until that room is saved, another restore works it out afresh" {
  var pair = Pair()
  saved = pair.save_eleven()
  pair.restart(:server, saved, 0s, strangers)
  expect pair.status(:server).budget == budget(11, 1000)
  pair.restart(:server, saved)
  expect pair.status(:server).budget == Budget {} and pair.status(:server).held_messages == 11
}

test "such a save hands back its messages if it's overdue" {
  var pair = restarted_with_eleven(away: 1h)
  ending = pair.take_ending(:server) else panic("the session is overdue")
  expect ending.reason == :expired
  expect ending.unconfirmed.flat_map(back => back.body) == "ABCDEFGHIJK".bytes
  expect ending.unconfirmed.size == 11 and ending.unconfirmed.all(back => not back.was_written)
}

fn client_restarted_with(bytes: Size) -> Client {
  var client = Client()
  client.send("x".repeat(bytes), at(0s))
  Client.restore(client.save(at(0s)), at(0s), 0s, strangers)
}

test "the room that a restore gives is the session's own budget" {
  var client = client_restarted_with(bytes: 2000)
  expect client.status().budget == budget(10, 2000)
  client = Client.restore(client.save(at(0s)), at(0s), 0s, Options { budget: budget(5, 500) })
  expect client.status().budget == budget(10, 2000)
  client.close(at(0s))
  expect client.take_ending(at(0s))?.reason == :closed
  expect client.status().budget == budget(5, 500)
}

test "a save that just fits gets no budget of its own" {
  var client = client_restarted_with(bytes: 1000)
  expect client.status().budget == budget(10, 1000)
  expect Client.restore(client.save(at(0s)), at(0s), 0s).status().budget == Budget {}
}

test "a session keeps its unconfirmed messages when its budget is lowered" {
  side = each(Side.all)
  var pair = Pair(strangers)
  pair.set_budget(side, budget(50_000, 64 << 20))
  for _ in 0..each(0, 62, 1000) { pair.send(side, "x") }

  while pair.output(side) is :write(frame) { _ = pair.receive(side.peer(), frame) }
  for body in ["A", "B", "C"] { pair.send(side, body) }
  if pair.output(side.peer()) is :write(ack) { _ = pair.receive(side, ack) }
  _ = pair.output(side)
  pair.set_budget(side, budget(10, 1000))

  pair.resume()
  for letter in "ABC".bytes { expect pair.carry(side) == [letter] }
  expect pair.output(side) is :wait_until(_)
}

test "a peer that confirms nothing can be held to what the session has already" {
  var pair = Pair()
  pair.set_budget(:server, budget(50_000, 64 << 20))
  for letter in "ABCDEFGHIJK".chars { pair.send(:server, "{letter}") }
  expect pair.set_budget(:server, budget(10, 1000)) fails :over_budget
  pair.set_budget(:server, budget(11, 11))
  expect pair.send(:server, "L") fails :full

  for letter in "ABCDEFGHIJK".bytes { expect pair.carry(:server) == [letter] }
  _ = pair.carry(:client)
  pair.set_budget(:server, budget(10, 1000))
  expect pair.status(:server).budget == budget(10, 1000)
}

test "the smallest budget carries one empty message at a time, even through a restart" {
  options = Options { budget: budget(1, 0) }
  var pair = Pair()
  pair.client = Client(options)
  expect pair.send(:client, "A") fails :too_large
  expect pair.send(:client, "") == 1
  expect pair.send(:client, "") fails :full

  saved = pair.save(:client)
  pair.restart(:client, saved, 0s, options)
  status = pair.status(:client)
  expect status.budget == budget(1, 0) and status.held_messages == 1 and status.held_bytes == 0

  pair.resume()
  pair.save(:client)
  expect pair.carry(:client) == []
  _ = pair.carry(:server)
  expect pair.send(:client, "") == 2
}
