// Sessions hold many messages one after another, and then have their budgets lowered. They all go
// on, so any room that they keep adds up.

import io
import random
import resumable { Budget, Client, Options, Server }
import unix { Process }
import ./links { Link, connect }

const small = Budget { messages: 10, bytes: 1000 }
const large = Budget { messages: 50_000, bytes: 64 << 20 }
const memory_limit = 50_000_000

// Carries all that the server has to write, and then all that the client has.
fn exchange(edit client: Client, edit server: Server, link: Link, now: MonotonicTime) {
  while server.next_output(link.far, now) is :write(frame) {
    _ = client.receive(link.near, frame, now)
  }

  while client.next_output(link.near, now) is :write(frame) {
    _ = server.receive(link.far, frame, now)
  }
}

fn lower_in_turn(sessions: Size) {
  now = Clock.monotonic()
  var server = Server(Options { budget: small })
  for _ in 0..sessions {
    var client = Client()
    link = connect(edit client, edit server, now)
    server.set_budget(link.far.session, large, now)
    for _ in 0..large.messages { server.send(link.far.session, "x", now) }
    exchange(edit client, edit server, link, now)
    server.set_budget(link.far.session, small, now)
  }

  if server.take_endings(now).size > 0 { panic("a session has ended") }
  check_memory("{sessions.with_commas()} sessions, each raised and lowered")
}

// One session's sender, which may be either end, and its peer.
type Session {
  client: Client,
  server: Server,
  link: Link,
  is_from_client: Bool,
  now: MonotonicTime,
}

fn Session.send(edit self, body: [u8]) {
  if @is_from_client {
    _ = @client.send_evicting(body, @now)
  } else {
    _ = @server.send_evicting(@link.far.session, body, @now)
  }
}

fn Session.set_budget(edit self, budget: Budget) {
  if @is_from_client {
    @client.set_budget(budget, @now)
  } else {
    @server.set_budget(@link.far.session, budget, @now)
  }
}

fn Session.lose_frames(edit self) {
  while @client.next_output(@link.near, @now) is :write(_) {}
  while @server.next_output(@link.far, @now) is :write(_) {}
}

// Draws which end sends, where its room came from, how its messages go, how many are left, which
// limits are lowered, and in how many steps.
fn Session.draw(edit rng: random.Rng, now: MonotonicTime) -> Session {
  count = 30_000 + rng.below(20_000)
  full = Budget { messages: count, bytes: count }
  options = Options { budget: if rng.below(2) == 0 { small } else { full } }
  var client = Client(options), server = Server(options)
  link = connect(edit client, edit server, now)
  var session = Session { client, server, link, is_from_client: rng.below(2) == 0, now }
  if options.budget != full { session.set_budget(full) }
  for _ in 0..count { session.send("x") }

  if rng.below(2) == 0 {
    for _ in 0..2 {
      exchange(edit session.client, edit session.server, link, now)
    }
  } else {
    // One message evicts all the others, and is evicted by the next.
    for body in ["x".repeat(count), "x"] {
      session.lose_frames()
      session.send(body)
    }
  }

  for _ in 0..rng.below(small.messages) { session.send("x") }
  lowest = match rng.below(3) {
    0 => Budget { ..full, messages: small.messages }
    1 => Budget { ..full, bytes: small.bytes }
    else => small
  }

  steps = [1, 1000][rng.below(2)]
  for left in reverse 0..steps {
    session.set_budget(Budget {
      messages: lowest.messages + (count - lowest.messages) * left / steps,
      bytes: lowest.bytes + (count - lowest.bytes) * left / steps,
    })
  }

  session
}

fn lower_at_random(count: Size) {
  var rng = random.new(1), sessions = List<Session>()
  for _ in 0..count { sessions.push(Session.draw(edit rng, Clock.monotonic())) }
  check_memory("{sessions.size} sessions, each lowered in its own way")
  if sessions.any(session => session.client.status().state != :connected) {
    panic("a session has lost its connection")
  }
}

// The most memory that this program has held. On Linux, `resource_usage` also counts what the
// process held before it started this program, such as the compiler under `stet run`.
fn peak_memory() -> Int? {
  if Process.system() is not :linux {
    :ok(_, _, peak) = Process.resource_usage() else return none
    return peak
  }

  status = io.read("/proc/self/status").utf8_lossy()
  line = try status.lines().first_where(line => line.starts_with("VmHWM:"))
  kibibytes = try line.words().get(1)?.to_int()
  kibibytes * 1024
}

fn check_memory(title: Str) {
  peak = peak_memory() else panic("the peak memory can't be read")
  Console.print("{title}: {peak / 1_000_000} MB")
  if peak > memory_limit {
    panic("the sessions have kept room that their budgets don't need")
  }
}

fn main() {
  lower_at_random(600)
  lower_in_turn(1000)
}
