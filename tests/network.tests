// A client and a server talk over connections that stall, break and overtake one another. A plain
// record of what each application saw says whether the rules held.

import random
import resumable { Budget, Client, ClientConnection, Frame, Options, Reason, Server }
import resumable { ServerConnection, SessionId, Status, Unconfirmed }

const options = Options {
  budget: Budget { messages: 4, bytes: 16 },
  drop_after: 10s,
  expire_after: 40s,
}

// One direction of one session. No two messages are alike.
type Stream {
  sent: List<List<u8>> = [],
  delivered: Size = 0,
  evicted: List<Unconfirmed> = [],
  returned: List<Unconfirmed> = [],

  // The highest number written, and when each count that was short of it came in a resumption.
  written: Size = 0,
  runs: Map<Size, List<MonotonicTime>> = Map(),
  has_stalled: Bool = false,
}

fn Stream.write(edit self, number: Size) {
  expect number > @delivered
  @written = max(@written, number)
}

// Records a resumption that the sender had no other reason to refuse.
fn Stream.resume(edit self, count: Size, now: MonotonicTime, did_stall: Bool) {
  if count < @written {
    edit times = @runs.get_or_insert(count, [])
    times.push(now)
    @has_stalled = times.size >= 5 and now - times[0] >= options.expire_after
  }

  expect did_stall == @has_stalled
}

fn Stream.deliver(edit self, body: [u8]) {
  expect @sent.get(@delivered) == body
  @delivered += 1
}

fn Stream.has_lost_one(self) -> Bool { @evicted.any(message => message.number > @delivered) }

fn Stream.expect_nothing_vanished(self) {
  back = @evicted + @returned
  for index, message in back {
    expect message.body == @sent[message.number - 1]
    expect index == 0 or back[index - 1].number < message.number
    expect message.was_written or message.number > @delivered
  }

  for number in @delivered + 1..=@sent.size { expect back.any(message => message.number == number) }
}

// Each direction of a wire keeps its order, but may stall for any time.
type Wire {
  at_client: ClientConnection,
  at_server: ServerConnection? = none,
  is_greeted: Bool = false,
  is_cut: Bool = false,
  up: Deque<List<u8>> = Deque(),
  down: Deque<List<u8>> = Deque(),
}

fn Wire.cut_if_too_large(edit self, frame: Frame, largest: Size?) {
  if frame is :message(_, body, _) and largest is some(size) and body.size > size { @is_cut = true }
}

type World {
  client: Client = Client(options),
  server: Server = Server(options),
  now: MonotonicTime,
  wires: List<Wire> = [],

  // A longer message than this cuts any wire that it's written to.
  largest: Size? = none,
  is_server_quiet: Bool = false,
  upward: Stream = Stream {},

  // A welcome that's lost leaves the server with a session that the client never hears of.
  downward: Map<SessionId, Stream> = Map(),
  newest_wire: Map<SessionId, Size> = Map(),
  serial: Size = 0,
  was_closed: Bool = false,
  reasons: List<Reason> = [],
}

fn World.new_body(edit self, padding: Size) -> Text {
  @serial += 1
  "{@serial}{".".repeat(padding)}"
}

fn World.client_sends(edit self, padding: Size, may_evict: Bool) {
  body = @new_body(padding)
  if may_evict {
    @upward.evicted += (@client.send_evicting(body, @now) catch _ { return }).evicted
  } else {
    _ = @client.send(body, @now) catch _ { return }
  }

  @upward.sent.push(copy body.bytes)
}

fn World.server_sends(edit self, session: SessionId, padding: Size, may_evict: Bool) {
  if @is_server_quiet { return }
  body = @new_body(padding)
  edit stream = @downward[session]
  if may_evict {
    stream.evicted += (@server.send_evicting(session, body, @now) catch _ { return }).evicted
  } else {
    _ = @server.send(session, body, @now) catch _ { return }
  }

  stream.sent.push(copy body.bytes)
}

fn World.connect(edit self) { @wires.push(Wire { at_client: @client.connect(@now) }) }

fn World.client_writes(edit self, index: Size) {
  edit wire = @wires[index]
  :write(frame) = @client.next_output(wire.at_client, @now) else return
  expect index == @wires.size - 1
  if frame is :message(number, _, _) { @upward.write(number) }
  wire.cut_if_too_large(frame, @largest)
  if not wire.is_cut { wire.up.push_back(frame.encode()) }
}

fn World.server_writes(edit self, index: Size) {
  edit wire = @wires[index]
  connection = wire.at_server else return
  :write(frame) = @server.next_output(connection, @now) else return
  expect index == @newest_wire[connection.session]
  if frame is :message(number, _, _) { @downward[connection.session].write(number) }
  wire.cut_if_too_large(frame, @largest)
  if not wire.is_cut { wire.down.push_back(frame.encode()) }
}

fn decoded(encoded: [u8]) -> Frame {
  Frame.decode(encoded) else panic("wires don't damage frames")
}

fn World.client_reads(edit self, index: Size) {
  edit wire = @wires[index]
  frame = decoded(wire.down.pop_front() else return)
  was_connecting = @client.status().state is :connecting
  delivery = @client.receive(wire.at_client, frame, @now)
  state = @client.status().state
  if frame is :welcome(_, count) and was_connecting and state is :connected | :ended(:stalled) {
    @upward.resume(count, @now, did_stall: state is :ended(_))
  }

  body = delivery else return
  expect index == @wires.size - 1
  @downward[@client.session() else panic("a message comes after a welcome")].deliver(body)
}

fn World.server_reads(edit self, index: Size) {
  frame = decoded(@wires[index].up.pop_front() else return)
  if not @wires[index].is_greeted { return @greet(index, frame) }
  connection = @wires[index].at_server else return
  body = @server.receive(connection, frame, @now) else return
  expect index == @newest_wire[connection.session] and connection.session == @client.session()
  @upward.deliver(body)
}

fn World.greet(edit self, index: Size, greeting: Frame) {
  edit wire = @wires[index]
  wire.is_greeted = true
  was_going = greeting is :resume(id, _, _) and @server.status(id)?.state is not some(:ended(_))
  accepted = @server.accept(greeting, SessionId { high: 0, low: u64(index) }, @now) catch refusal {
    if not wire.is_cut { wire.down.push_back(refusal.farewell().encode()) }
    if was_going and refusal.reason is :stalled { @server_resumed(greeting, did_stall: true) }
    return
  }

  session = accepted.connection.session
  if accepted.is_new {
    @downward[session] = Stream {}
  } else {
    expect index > @newest_wire[session]
    @server_resumed(greeting, did_stall: false)
  }

  @newest_wire[session] = index
  @wires[index].at_server = accepted.connection
}

fn World.server_resumed(edit self, greeting: Frame, did_stall: Bool) {
  :resume(session, _, count) = greeting else panic("only this greeting resumes a session")
  @downward[session].resume(count, @now, did_stall)
}

fn World.sweep(edit self) {
  for (session, ending) in @server.take_endings(@now) {
    @downward[session].returned += ending.unconfirmed
    @reasons.push(ending.reason)
  }
}

fn World.exchange(edit self, index: Size, rounds: Size) {
  for _ in 0..rounds {
    @client_writes(index)
    @server_reads(index)
    @server_writes(index)
    @client_reads(index)
  }
}

fn World.take_step(edit self, edit rng: random.Rng, is_gentle: Bool) {
  index = if rng.below(4) > 0 { @wires.size - 1 } else { max(@wires.size - 1 - rng.below(4), 0) }
  session = @wires[index].at_server?.session
  may_evict = not is_gentle and rng.below(16) == 0

  match rng.below(100) {
    0..=11 => @client_sends(rng.below(6), may_evict)
    12..=23 => if session is some(id) { @server_sends(id, rng.below(6), may_evict) }
    24..=38 => @client_writes(index)
    39..=53 => @server_writes(index)
    54..=66 => @client_reads(index)
    67..=79 => @server_reads(index)
    80..=85 => @exchange(index, 2)
    86..=89 => @connect()
    90 => @wires[index].is_cut = true
    91 => @client.disconnect(@wires[index].at_client)
    92 => if @wires[index].at_server is some(connection) { @server.disconnect(connection) }
    93..=96 => @now += rng.below(if is_gentle { 100 } else { 12_000 }) * 1ms
    97..=98 => @sweep()
    else => if not is_gentle and rng.below(16) == 0 {
      @was_closed = true
      if rng.below(2) == 0 and session is some(id) {
        @server.close(id, @now)
      } else {
        @client.close(@now)
      }
    }
  }
}

fn World.expect_honest_status(self) {
  var statuses: List<(Status, Size)> = [(@client.status(), @upward.delivered)]
  for session, stream in @downward {
    if @server.status(session) is some(status) { statuses.push((status, stream.delivered)) }
  }

  for (status, delivered) in statuses {
    expect status.confirmed <= delivered
    expect status.held_messages <= 4 and status.held_bytes <= 16
  }
}

// Runs a bad network, and then gives the ends one good connection.
fn run(seed: u64, is_gentle: Bool) -> World {
  var rng = random.new(seed), world = World { now: Clock.monotonic() }
  world.connect()
  for _ in 0..500 {
    world.take_step(edit rng, is_gentle)
    world.expect_honest_status()
  }

  world.connect()
  world.exchange(world.wires.size - 1, 12)
  world
}

fn World.expect_all_delivered(self) {
  downward = @downward[@client.session() else panic("the client is connected")]
  expect @upward.delivered == @upward.sent.size and downward.delivered == downward.sent.size
  expect @client.status().held_messages == 0
}

fn World.expect_delivered_or_handed_back(edit self) {
  if @client.status().state is not :ended(_) { @expect_all_delivered() }

  @now += 40s
  @sweep()
  ending = @client.take_ending(@now) else panic("the session has expired by now")
  @upward.returned = ending.unconfirmed
  expect @server.session_count() == 0

  streams = [@upward] + @downward.values()
  for stream in streams { stream.expect_nothing_vanished() }
  for reason in @reasons + [ending.reason] {
    expect match reason {
      :expired | :unknown_session => true
      :closed => @was_closed
      :message_not_held => streams.any(stream => stream.has_lost_one())
      :stalled => streams.any(stream => stream.has_stalled)
      :message_never_sent | :superseded | :bad_greeting => false
    }
  }
}

test "while nothing expires or is evicted, every message gets through" (seed: u64) {
  world = run(seed, is_gentle: true)
  expect world.client.status().state == :connected
  world.expect_all_delivered()
}

test "whatever happens, each message is delivered or handed back" (seed: u64) {
  var world = run(seed, is_gentle: false)
  world.expect_delivered_or_handed_back()
}

// Runs a network that can't carry the longest messages, and then keeps resuming over it.
fn run_narrow(seed: u64) -> World {
  var rng = random.new(seed), world = World { now: Clock.monotonic(), largest: 6 }

  // A cut wire loses messages both ways and the server judges first, so let it be quiet at times.
  world.is_server_quiet = rng.below(2) == 0
  world.connect()
  for _ in 0..300 { world.take_step(edit rng, is_gentle: true) }

  // Even with the shortest gaps, that's time to reach the long message, and for a run to stall.
  for _ in 0..50 {
    world.now += (1 + rng.below(30)) * 1s
    world.connect()
    world.exchange(world.wires.size - 1, 12)
  }

  world
}

test "a message that no wire can carry never leaves a session stuck" (seed: u64) {
  var world = run_narrow(seed)
  world.expect_delivered_or_handed_back()
}

test "the narrow network stalls sessions from each end" {
  worlds = List.filled_by(30, seed => run_narrow(u64(seed)))
  expect worlds.any(world => world.upward.has_stalled)
  expect worlds.any(world => world.downward.values().any(stream => stream.has_stalled))
}

test "what the server writes to one session never gets into the client's next" (seed: u64) {
  var rng = random.new(seed), world = World { now: Clock.monotonic() }
  world.connect()
  for _ in 0..200 { world.take_step(edit rng, is_gentle: true) }

  // The client's last frames are lost, so the server goes on writing to the old session.
  world.client.close(world.now)
  expect world.client.take_ending(world.now)?.reason == :closed
  for edit wire in world.wires { wire.up.clear() }
  world.upward = Stream {}

  world.connect()
  for _ in 0..200 { world.take_step(edit rng, is_gentle: true) }
  world.connect()
  world.exchange(world.wires.size - 1, 12)
  world.expect_all_delivered()
}

test "a session outlives a connection that's refused for its greeting" {
  var world = World { now: Clock.monotonic() }
  world.connect()
  world.exchange(0, 1)
  world.client_sends(0, may_evict: false)
  world.connect()
  world.client_writes(1)

  if each("repeated", "overtaken") == "repeated" {
    // A proxy tries the greeting twice, and only the second answer gets back.
    _ = world.server.accept(decoded(world.wires[1].up[0]), SessionId { high: 1, low: 0 }, world.now)
  } else {
    // A frame that was queued for the old socket goes out on the new one.
    world.wires[1].up.push_front(Frame.ack(0).encode())
  }

  world.exchange(1, 1)
  expect world.client.next_output(world.wires[1].at_client, world.now)
    == :hang_up(:unexpected_frame)
  world.connect()
  world.exchange(2, 2)
  world.expect_all_delivered()
}

test "the bad network is bad enough to end sessions in each way, and lets others through" {
  worlds = List.filled_by(100, seed => run(u64(seed), is_gentle: false))
  states = worlds.map(world => world.client.status().state)
  expect worlds.any(world => world.upward.delivered > 20 and world.wires.size > 10)
  expect states.has(:connected)
  for reason in [Reason.closed, :expired, :unknown_session, :message_not_held] {
    expect states.has(:ended(reason))
  }
}

test "an idle session stays up, though its ends have different timeouts" {
  patient = Options { drop_after: 1h, expire_after: 1h }
  (at_client, at_server) = each((options, patient), (patient, options))
  var world = World { client: Client(at_client), server: Server(at_server), now: Clock.monotonic() }
  world.connect()
  for _ in 0..200 {
    world.exchange(0, 2)
    world.now += 1s
  }

  expect world.client.status().state == :connected
}
