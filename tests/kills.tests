// Either program is killed at any moment, over connections that stall, break and overtake. Each
// stores a plain record of what it saw with each save, and those say whether the rules held.

import random
import resumable { Budget, ClientConnection, Frame, Message, Options, Output, Reason }
import resumable { ServerConnection, Unconfirmed }
import ./pair { Pair, Side, at, spare }

// The small budget makes evictions likely.
const options = Options { budget: Budget { messages: 6 }, drop_after: 10s, expire_after: 40s }

// A program's own state. No two messages are alike.
type Record {
  sent: List<Message> = [],
  delivered: List<Message> = [],
  returned: List<Unconfirmed> = [],
  reason: Reason? = none,
  budget: Budget = options.budget,
}

// A program that has its ending has no more use for a save, and stores only its record.
type Disk { saved: List<u8>, record: Record, at: MonotonicTime }

type Program {
  record: Record = Record {},
  disk: Disk? = none,
  kills: Size = 0,

  // When it last accepted a greeting, or was welcomed.
  resumed_at: MonotonicTime = at(0s),
}

// What no kill can undo.
fn Program.lasting(self) -> Record { @disk?.record else @record }

// A kill costs a program its end of each wire, but what it wrote may still arrive.
type Wire {
  near: ClientConnection?,
  far: ServerConnection? = none,
  is_greeted: Bool = false,
  frames_from: [Deque<Frame>; 2] = [Deque(), Deque()],
}

type World {
  pair: Pair,
  programs: [Program; 2] = [Program {}, Program {}],
  wires: List<Wire> = [],
  serial: Size = 0,

  // Every message that was ever delivered, even if a kill undid that.
  arrived: List<Message> = [],

  // The most messages that any restored session has held.
  most_restored: Size = 0,
}

fn World.program(self, side: Side) -> edit Program { @programs[Int(side)] }

fn World.is_over(self, side: Side) -> Bool { @program(side).record.reason is not none }

fn World.save(edit self, side: Side) {
  saved = if @is_over(side) { [] } else { @pair.save(side) }
  edit program = @program(side)
  program.disk = Disk { saved, record: program.record, at: @pair.now }
}

fn World.kill(edit self, side: Side, away: Duration) {
  Disk { saved, record, .. } = copy @program(side).disk else return
  if record.reason is none {
    @pair.restart(side, saved, away, options)
    @most_restored = max(@most_restored, @pair.status(side).held_messages)
  }

  @program(side).record = record
  @program(side).kills += 1
  for edit wire in @wires {
    if side is :client { wire.near = none } else { wire.far = none }
  }
}

fn World.send(edit self, side: Side, may_evict: Bool) {
  if @is_over(side) { return }
  @serial += 1
  body = "{@serial}"
  evicted = @pair.try_send(side, body, may_evict) else return
  @program(side).record.returned += evicted
  @program(side).record.sent.push(copy body.bytes)
}

fn World.set_budget(edit self, side: Side, budget: Budget) {
  if @is_over(side) { return }
  before = @pair.status(side)
  fits = before.held_messages <= budget.messages and before.held_bytes <= budget.bytes
  @pair.set_budget(side, budget) catch error {
    expect match error {
      :over_budget => not fits
      :ended(reason) => @pair.status(side).state == :ended(reason)
    }

    return
  }

  @program(side).record.budget = budget
}

fn World.expect_recorded_budgets(self) {
  for side in Side.all {
    if @is_over(side) { continue }
    status = @pair.status(side)
    budget = @program(side).record.budget
    expect status.budget == budget
    expect status.held_messages <= budget.messages and status.held_bytes <= budget.bytes
  }
}

fn World.connect(edit self) {
  if not @is_over(:client) { @wires.push(Wire { near: @pair.client.connect(@pair.now) }) }
}

// Makes this wire the pair's connection at one side, if that side can still use it.
fn World.select(edit self, side: Side, index: Size) -> Bool {
  match side {
    :client => @pair.near = @wires[index].near else return false
    :server => @pair.far = @wires[index].far else return false
  }

  not @is_over(side)
}

fn World.write(edit self, side: Side, index: Size) {
  if not @select(side, index) { return }
  match @pair.output(side) {
    :write(frame) => @put(side, index, frame)
    :save => {
      expect @program(side).disk is not none
      @save(side)
    }
    :wait_until(_) => if @pair.status(side).state == :connected { @expect_resumption_saved(side) }
    :hang_up(_) => {}
  }
}

// Once a connected end is told to wait, a kill leaves it all of `expire_after` from its resumption.
fn World.expect_resumption_saved(self, side: Side) {
  disk = @program(side).disk else return
  var trial = copy @pair
  trial.restart(side, disk.saved, away: @pair.now - disk.at, options)
  expect trial.status(side).expires_at >= @program(side).resumed_at + options.expire_after
}

// No frame has a message, or confirms one, that the writer's latest save lacks.
fn World.put(edit self, side: Side, index: Size, frame: Frame) {
  lasting = @program(side).lasting()
  if frame is :message(number, body, _) { expect lasting.sent.get(number - 1) == body }

  expect lasting.delivered.size >= match frame {
    :open => 0
    :resume(_, _, count) | :welcome(_, count) | :message(_, _, count) => count
    :ack(count) | :ping(count) | :end(_, count) => count
  }

  @wires[index].frames_from[Int(side)].push_back(frame)
}

fn World.read(edit self, side: Side, index: Size) {
  frame = @wires[index].frames_from[Int(side.peer())].pop_front() else return
  if side is :server and not @wires[index].is_greeted { return @greet(index, frame) }
  if not @select(side, index) { return }
  if frame is :welcome(_, _) and index == @wires.size - 1 { @program(side).resumed_at = @pair.now }
  body = @pair.receive(side, frame) else return
  expect @program(side.peer()).lasting().sent.get(@program(side).record.delivered.size) == body
  @program(side).record.delivered.push(body)
  @arrived.push(body)
}

fn World.greet(edit self, index: Size, greeting: Frame) {
  @wires[index].is_greeted = true
  accepted = @pair.server.accept(greeting, spare, @pair.now) catch refusal {
    return @put(:server, index, refusal.farewell())
  }

  @wires[index].far = accepted.connection
  @program(:server).resumed_at = @pair.now
}

fn World.take_ending(edit self, side: Side) {
  if @is_over(side) { return }
  ending = @pair.take_ending(side) else return
  @program(side).record.returned += ending.unconfirmed
  @program(side).record.reason = ending.reason
}

fn World.exchange(edit self, index: Size, rounds: Size) {
  for _ in 0..rounds {
    for side in Side.all {
      @write(side, index)
      @read(side.peer(), index)
    }
  }
}

fn World.take_step(edit self, edit rng: random.Rng, is_gentle: Bool) {
  side = Side.all[rng.below(2)]
  index = if rng.below(4) > 0 { @wires.size - 1 } else { max(@wires.size - 1 - rng.below(4), 0) }

  match rng.below(100) {
    0..=14 => @send(side, may_evict: not is_gentle and rng.below(4) == 0)
    15..=39 => @write(side, index)
    40..=59 => @read(side, index)
    60..=74 => @exchange(index, 3)
    75..=81 => @connect()
    82..=85 => @save(side)
    86..=89 => {
      // A kill has the most to undo just after a burst of deliveries.
      for _ in 0..rng.below(6) {
        @write(side.peer(), index)
        @read(side, index)
      }

      @kill(side, away: rng.below(if is_gentle { 100 } else { 10_000 }) * 1ms)
    }
    90..=91 => if @select(side, index) { @pair.disconnect(side) }
    92..=95 => @pair.now += rng.below(if is_gentle { 100 } else { 8000 }) * 1ms
    96..=98 => @take_ending(side)
    else => if not is_gentle and not @is_over(side) and rng.below(4) == 0 { @pair.close(side) }
  }
}

// Runs a bad network with kills, and then gives the ends one good connection.
fn run(seed: u64, is_gentle: Bool, sets_budgets: Bool = false) -> World {
  var rng = random.new(seed), world = World { pair: Pair(options) }
  world.wires.push(Wire { near: world.pair.near, far: world.pair.far, is_greeted: true })

  for _ in 0..400 {
    if sets_budgets and rng.below(12) == 0 {
      budget = Budget { messages: 1 + rng.below(20), bytes: rng.below(60) }
      world.set_budget(Side.all[rng.below(2)], budget)
    }

    world.take_step(edit rng, is_gentle)
    world.expect_recorded_budgets()
  }

  world.connect()

  // Kept ends take turns, so it's a round for each message, and each end may hold 14 more.
  world.exchange(world.wires.size - 1, if sets_budgets { 30 + 2 * 14 } else { 30 })
  world
}

test "however often its ends are killed, a session gets every message through" (seed: u64) {
  world = run(seed, is_gentle: true, sets_budgets: each(false, true))
  for side in Side.all {
    expect world.pair.status(side).state == :connected
    expect world.pair.status(side).held_messages == 0
    expect world.program(side.peer()).record.delivered == world.program(side).record.sent
  }
}

test "whatever happens, each message is delivered for good or handed back" (seed: u64) {
  var world = run(seed, is_gentle: false, sets_budgets: each(false, true))
  world.pair.now += 1h
  for side in Side.all { world.take_ending(side) }

  for side in Side.all {
    Record { sent, returned, reason, .. } = world.program(side).record
    expect reason is some(:closed | :expired | :unknown_session | :message_not_held | :stalled)
    for back in returned {
      expect back.body == sent[back.number - 1]
      expect back.was_written or not world.arrived.has(back.body)
    }

    for number in world.program(side.peer()).lasting().delivered.size + 1..=sent.size {
      expect returned.count(back => back.number == number) == 1
    }
  }
}

test "the kills undo deliveries, and some messages come back as not written" {
  gentle = List.filled_by(10, seed => run(u64(seed), is_gentle: true))
  expect gentle.any(world => world.arrived.size > Set.of(world.arrived).size + 3)
  expect gentle.any(world => world.programs.all(program => program.kills > 5))

  expect List.filled_by(30, seed => run(u64(seed), is_gentle: false)).any(world => {
    world.programs.any(program => {
      program.kills > 0 and program.record.returned.any(back => not back.was_written)
    })
  })
}

test "some sessions are restored with more than the options' budget" {
  worlds = List.filled_by(30, seed => run(u64(seed), is_gentle: true, sets_budgets: true))
  expect worlds.any(world => world.most_restored > options.budget.messages)
}
