// Sessions hold many messages one after another, and then have their budgets lowered. They all go
// on, so any room that they keep adds up.

import resumable { Budget, Client, ClientConnection, Options, Server, ServerConnection, SessionId }
import unix { Process }

const small = Budget { messages: 10, bytes: 1000 }
const large = Budget { messages: 50_000, bytes: 64 << 20 }
const memory_limit = 50_000_000

type Link { near: ClientConnection, far: ServerConnection }

fn open(edit client: Client, edit server: Server, now: MonotonicTime) -> Link {
  near = client.connect(now)
  :write(greeting) = client.next_output(near, now) else panic("no greeting")
  fresh_id = SessionId { high: 0, low: u64(server.session_count()) }
  far = server.accept(greeting, fresh_id, now).connection
  :write(welcome) = server.next_output(far, now) else panic("no welcome")
  _ = client.receive(near, welcome, now)
  Link { near, far }
}

// Carries all that the server has to write, and then all that the client has.
fn exchange(edit client: Client, edit server: Server, link: Link, now: MonotonicTime) {
  while server.next_output(link.far, now) is :write(frame) {
    _ = client.receive(link.near, frame, now)
  }

  while client.next_output(link.near, now) is :write(frame) {
    _ = server.receive(link.far, frame, now)
  }
}

fn lower_in_turn(sessions: Size) {
  now = Clock.monotonic()
  var server = Server(Options { budget: small })
  for _ in 0..sessions {
    var client = Client()
    link = open(edit client, edit server, now)
    server.set_budget(link.far.session, large, now)
    for _ in 0..large.messages { server.send(link.far.session, "x", now) }
    exchange(edit client, edit server, link, now)
    server.set_budget(link.far.session, small, now)
  }

  if server.take_endings(now).size > 0 { panic("a session has ended") }
  check_memory("{sessions.with_commas()} sessions, each raised and lowered")
}

fn check_memory(title: Str) {
  :ok(_, _, peak) = Process.resource_usage() else panic("the peak memory can't be read")
  Console.print("{title}: {peak / 1_000_000} MB")
  if peak > memory_limit {
    panic("the sessions have kept room that their budgets don't need")
  }
}

fn main() { lower_in_turn(1000) }
