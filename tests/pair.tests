// A client and a server with a connection between them, which most of the tests here share.

import resumable { Client, ClientConnection, Frame, Message, Output, Server, ServerConnection }
import resumable { Budget, Ending, Options, Sent, SessionId, Status, Unconfirmed }

pub const session = SessionId { high: 0, low: 1 }
pub const spare = SessionId { high: 0, low: 2 }

// The earliest clock that there is, so that nothing can be put before its start.
pub fn at(elapsed: Duration) -> MonotonicTime { MonotonicTime.distant_past() + elapsed }

pub type Side = client | server

pub fn Side.peer(self) -> Side {
  if self is :client { :server } else { :client }
}

pub data Pair {
  client: Client,
  server: Server,
  near: ClientConnection,
  far: ServerConnection,
  now: MonotonicTime,
}

// Opens a session at 0s.
pub fn Pair.new(options: Options = Options {}) -> Pair { Pair.between(options, options) }

pub fn Pair.between(at_client: Options, at_server: Options) -> Pair {
  var client = Client(at_client), server = Server(at_server), now = at(0s)
  near = client.connect(now)
  far = server.accept(written(client.next_output(near, now)), session, now).connection
  var pair = Pair { client, server, near, far, now }
  _ = pair.carry(:server)
  pair
}

pub fn written(output: Output) -> Frame {
  :write(frame) = output else panic("there's nothing to write")
  over_the_wire(frame)
}

pub fn over_the_wire(frame: Frame) -> Frame {
  Frame.decode(frame.encode()) else panic("a frame reads back")
}

pub fn Pair.send(edit self, side: Side, body: Str) -> ignorable Size {
  match side {
    :client => @client.send(body, @now)
    :server => @server.send(session, body, @now)
  }
}

pub fn Pair.send_evicting(edit self, side: Side, body: Str) -> Sent {
  match side {
    :client => @client.send_evicting(body, @now)
    :server => @server.send_evicting(session, body, @now)
  }
}

// Returns the messages that were evicted, or none if this one is refused.
pub fn Pair.try_send(edit self, side: Side, body: Str, may_evict: Bool) -> List<Unconfirmed>? {
  if may_evict {
    return (@send_evicting(side, body) catch _ { return none }).evicted
  }

  _ = @send(side, body) catch _ { return none }
  []
}

pub fn Pair.set_budget(edit self, side: Side, budget: Budget) {
  match side {
    :client => @client.set_budget(budget, @now)
    :server => @server.set_budget(session, budget, @now)
  }
}

pub fn Pair.save(edit self, side: Side) -> ignorable List<u8> {
  match side {
    :client => @client.save(@now)
    :server => @server.save(session, @now) else panic("the server has the session")
  }
}

// A frame is lost, unless the test passes it on.
pub fn Pair.output(edit self, side: Side) -> Output {
  match side {
    :client => @client.next_output(@near, @now)
    :server => @server.next_output(@far, @now)
  }
}

pub fn Pair.receive(edit self, side: Side, frame: Frame) -> Message? {
  match side {
    :client => @client.receive(@near, frame, @now)
    :server => @server.receive(@far, frame, @now)
  }
}

// This side's next frame arrives. Returns what that delivers.
pub fn Pair.carry(edit self, side: Side) -> Message? {
  frame = written(@output(side))
  @receive(side.peer(), frame)
}

pub fn Pair.disconnect(edit self, side: Side) {
  match side {
    :client => @client.disconnect(@near)
    :server => @server.disconnect(@far)
  }
}

pub fn Pair.close(edit self, side: Side) {
  match side {
    :client => @client.close(@now)
    :server => @server.close(session, @now)
  }
}

// The side's next frame, after a save if it asks for one.
pub fn Pair.next_frame(edit self, side: Side) -> Frame {
  output = @output(side)
  if output is not :save { return written(output) }
  @save(side)
  written(@output(side))
}

// Makes a new connection, and returns the client's greeting.
pub fn Pair.greet(edit self) -> Frame {
  @near = @client.connect(@now)
  @next_frame(:client)
}

// Returns the welcome's count, or fails if the server refuses.
pub fn Pair.resume(edit self) -> ignorable Size {
  greeting = @greet()
  @far = @server.accept(greeting, spare, @now).connection
  welcome = @next_frame(:server)
  _ = @receive(:client, welcome)
  :welcome(_, count) = welcome else panic("the server begins with a welcome")
  count
}

// Kills this side's program, and starts another from a save.
pub fn Pair.restart(
  edit self,
  side: Side,
  saved: [u8],
  away: Duration = 0s,
  options: Options = Options {},
) {
  match side {
    :client => @client = Client.restore(saved, @now, away, options)
    :server => {
      var server = Server(options)
      restored = server.restore(saved, @now, away)
      expect restored == session
      @server = server
    }
  }
}

pub fn Pair.status(self, side: Side) -> Status {
  match side {
    :client => @client.status()
    :server => @server.status(session) else panic("the server has the session")
  }
}

pub fn Pair.take_ending(edit self, side: Side) -> Ending? {
  match side {
    :client => @client.take_ending(@now)
    :server => @server.take_endings(@now).first()?.1
  }
}
