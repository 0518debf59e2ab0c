// Greetings and welcomes get through, but one end's messages don't.

import resumable { Client, ClientConnection, Ending, Frame, Output, Server, ServerConnection }
import resumable { SessionId, Unconfirmed }

const session = SessionId { high: 0, low: 1 }
const spare = SessionId { high: 0, low: 2 }

const both_messages: List<Unconfirmed> = [
  Unconfirmed { number: 1, body: ['A'], was_written: true },
  Unconfirmed { number: 2, body: ['B'], was_written: false },
]

fn at(elapsed: Duration) -> MonotonicTime { MonotonicTime.distant_past() + elapsed }

type Side = client | server

// The two ends of a session, with the latest connection that the server accepted.
type Talk {
  sender: Side,
  client: Client,
  server: Server,
  near: ClientConnection,
  far: ServerConnection,
  now: MonotonicTime,
}

// Opens a session at 0s, in which the sender has queued A and B.
fn Talk.new(sender: Side) -> Talk {
  var client = Client(), server = Server(), now = at(0s)
  near = client.connect(now)
  far = server.accept(written(client.next_output(near, now)), session, now).connection
  var talk = Talk { sender, client, server, near, far, now }
  talk.welcome()
  for body in ["A", "B"] { talk.send(body) }
  talk
}

fn written(output: Output) -> Frame {
  :write(frame) = output else panic("there's nothing to write")
  Frame.decode(frame.encode()) else panic("a frame reads back")
}

fn Talk.send(edit self, body: Str) {
  match @sender {
    :client => @client.send(body, @now)
    :server => @server.send(session, body, @now)
  }
}

// The sender's next output. It's lost, unless the test passes it on.
fn Talk.write(edit self) -> Output {
  match @sender {
    :client => @client.next_output(@near, @now)
    :server => @server.next_output(@far, @now)
  }
}

// Makes a new connection, and returns the client's greeting.
fn Talk.greet(edit self, elapsed: Duration) -> Frame {
  @now = at(elapsed)
  @near = @client.connect(@now)
  written(@client.next_output(@near, @now))
}

fn Talk.welcome(edit self) {
  _ = @client.receive(@near, written(@server.next_output(@far, @now)), @now)
}

// Fails if the server refuses.
fn Talk.resume(edit self, elapsed: Duration) {
  greeting = @greet(elapsed)
  @far = @server.accept(greeting, spare, @now).connection
  @welcome()
}

fn Talk.take_ending(edit self, side: Side) -> Ending? {
  match side {
    :client => @client.take_ending(@now)
    :server => @server.take_endings(@now).first()?.1
  }
}

test "a message that never gets across is handed back, with the one that waits for it" {
  var talk = Talk(each(Side.all))
  for attempt in 1..=120 {
    if talk.write() is not :write(:message(1, _, _)) { break }
    talk.resume(attempt * 30s) catch _ { break }
  }

  expect talk.take_ending(talk.sender)?.unconfirmed == both_messages
}
