// Runs a long conversation, a large replay, a stall, a crowd of sessions, restarts and changes of
// budget, and times each.

import resumable { Budget, Client, Frame, Options, Server, SessionId }
import ./links { connect }

fn over_the_wire(frame: Frame) -> Frame { Frame.decode(frame.encode()) else panic("a bad frame") }

// Sends `batches` of numbered messages. Each batch's connection loses the second half of it.
fn converse(batches: Size, batch_size: Size) {
  options = Options { budget: Budget { messages: batch_size, bytes: batch_size * 100 } }
  now = Clock.monotonic()
  var client = Client(options), server = Server(options), delivered = 0

  for batch in 0..batches {
    first = batch * batch_size
    for serial in first..first + batch_size { client.send(serial.zero_pad(100), now) }
    for reaches in [first + batch_size / 2, first + batch_size] {
      link = connect(edit client, edit server, now)
      while client.next_output(link.near, now) is :write(frame) {
        if delivered == reaches { continue }
        body = server.receive(link.far, over_the_wire(frame), now) else panic("a repeat")
        if body.to_int() != delivered { panic("a message is out of order") }
        delivered += 1
      }
    }

    _ = connect(edit client, edit server, now)
  }

  if client.status().confirmed != batches * batch_size { panic("a message wasn't confirmed") }
}

// Resumes every second, and each connection loses a message that fills the whole budget.
fn stall() {
  var client = Client(), server = Server(), now = Clock.monotonic(), writes = 0
  body = "x".repeat(Budget {}.bytes)
  client.send(body, now)
  for _ in 0..3600 {
    link = connect(edit client, edit server, now)
    if client.next_output(link.near, now) is not :write(:message(_, _, _)) { break }
    writes += 1
    now += 1s
  }

  ending = client.take_ending(now) else panic("the session goes on")
  if ending.reason != :stalled or writes != 301 { panic("it didn't stall on time") }
  if ending.unconfirmed.first()?.body.size != body.size { panic("the message wasn't handed back") }
}

fn crowd(sessions: Size) {
  now = Clock.monotonic()
  var server = Server()
  for _ in 0..sessions {
    var client = Client()
    server.send(connect(edit client, edit server, now).far.session, "hello", now)
  }

  timed("a sweep of them", () => if server.take_endings(now).size > 0 { panic("an early end") })
  returned = server.take_endings(now + 5m).sum(((_, ending)) => ending.unconfirmed.size)
  if returned != sessions or server.session_count() > 0 { panic("a session wasn't handed back") }
}

// Restarts a client whose budget is full, and then delivers what it held.
fn restart_client(messages: Size) {
  options = Options { budget: Budget { messages, bytes: messages * 100 } }
  now = Clock.monotonic()
  var client = Client(options), server = Server(), saved = List<u8>(), delivered = 0
  _ = connect(edit client, edit server, now)
  for serial in 0..messages { client.send(serial.zero_pad(100), now) }
  timed("a save of {messages.with_commas()} messages", () => { saved = client.save(now) })
  timed("restoring it", () => { client = Client.restore(saved, now, 1s, options) })

  link = connect(edit client, edit server, now, is_kept: true)
  _ = client.save(now)
  while client.next_output(link.near, now) is :write(frame) {
    body = server.receive(link.far, over_the_wire(frame), now) else panic("a repeat")
    if body.to_int() != delivered { panic("a message is out of order") }
    delivered += 1
  }

  if delivered != messages { panic("a message was lost in the restart") }
}

fn restart_server(sessions: Size) {
  now = Clock.monotonic()
  var server = Server(), restarted = Server()
  for _ in 0..sessions {
    var client = Client()
    session = connect(edit client, edit server, now).far.session
    server.send(session, "hello", now)
    restarted.restore(server.save(session, now) else panic("no save"), now, 1m)
  }

  returned = restarted.take_endings(now + 4m).sum(((_, ending)) => ending.unconfirmed.size)
  if returned != sessions { panic("a restored session wasn't handed back") }
}

// Raises a client's budget for each message, and restarts it with the default options.
fn outgrow(messages: Size) {
  now = Clock.monotonic()
  var client = Client()
  for count in 1..=messages {
    client.set_budget(Budget { messages: count, bytes: count * 100 }, now)
    client.send(count.zero_pad(100), now)
  }

  status = Client.restore(client.save(now), now, 1s).status()
  if status.held_messages != messages { panic("a message was lost in the restart") }
  if status.budget != client.status().budget { panic("the budget was lost in the restart") }
}

// Has a client's messages confirmed one at a time, and lowers its budget to fit after each.
fn shrink_to_fit(messages: Size) {
  now = Clock.monotonic()
  var client = Client(Options { budget: Budget { messages, bytes: messages } }), server = Server()
  link = connect(edit client, edit server, now)
  for _ in 0..messages { client.send("x", now) }
  while client.next_output(link.near, now) is :write(_) {}
  for left in reverse 1..messages {
    _ = client.receive(link.near, :ack(messages - left), now)
    client.set_budget(Budget { messages: left, bytes: left }, now)
  }

  if client.status().held_messages != 1 { panic("the wrong messages are held") }
}

// Restarts a client with options that have room for hardly any of its messages.
fn restart_smaller(messages: Size) {
  now = Clock.monotonic()
  budget = Budget { messages, bytes: messages * 100 }
  var client = Client(Options { budget })
  for serial in 0..messages { client.send(serial.zero_pad(100), now) }
  small = Options { budget: Budget { messages: 10, bytes: 1000 } }
  status = Client.restore(client.save(now), now, 1s, small).status()
  if status.held_messages != messages { panic("a message was lost in the restart") }
  if status.budget != budget { panic("the restore didn't give just enough room") }
}

// Gives every other session the largest budget that there is, and restarts the server.
fn favor_half(sessions: Size) {
  now = Clock.monotonic()
  largest = Budget { messages: 1 << 56, bytes: 1 << 56 }
  var server = Server(), restarted = Server()
  for serial in 0..sessions {
    session = SessionId { high: 0, low: u64(serial) }
    is_favored = serial % 2 == 0
    _ = server.accept(:open, session, now)
    if is_favored { server.set_budget(session, largest, now) }
    _ = server.send_evicting(session, "hello", now)
    restarted.restore(server.save(session, now) else panic("no save"), now, 1s)
    wanted = if is_favored { largest } else { Budget {} }
    if restarted.status(session)?.budget != wanted { panic("a session has the wrong budget") }
  }
}

fn timed<E>(title: Str, work: fn() fails E) fails E {
  start = Clock.monotonic()
  work()
  Console.print("{title}: {(Clock.monotonic() - start).ms()} ms")
}

fn main() {
  timed("2,000,000 messages, resuming every 500", () => converse(2000, 1000))
  timed("1,000,000 messages held at once", () => converse(1, 1_000_000))
  timed("1 MiB, replayed until it stalls", () => stall())
  timed("200,000 sessions, from opening to expiry", () => crowd(200_000))
  for messages in [10_000, 1_000_000] { restart_client(messages) }
  timed("200,000 sessions, saved and restored", () => restart_server(200_000))
  timed("1,000,000 messages, each with a larger budget", () => outgrow(1_000_000))
  timed("1,000,000 confirmations, each with a smaller budget", () => shrink_to_fit(1_000_000))
  timed("1,000,000 messages, restored with a smaller budget", () => restart_smaller(1_000_000))
  timed("200,000 sessions, half with their own budget", () => favor_half(200_000))
}
