// A program follows README.md's steps for messages that are handed back, and is killed among them.

import random
import resumable { Budget, Frame, Message, Options, Server, SessionId, Unconfirmed }
import ./pair { Pair, Side, at, session, spare }

const readme: [u8] = embed "../README.md"

table Step | words: Str {
  add      | "1. Add the messages to your own state"
  store    | "2. Store that state together with a new save, in one write."
  act      | "3. Act on each message that you've stored."
  remove   | "4. Remove those that you've acted on from your state, and store it as in step 2."
}

test "these are README.md's steps, in its order" {
  unwrapped = readme.words().list().join(" ")
  places = Step.all.filter_map(step => unwrapped.find_bytes(step.words))
  expect places.size == Step.all.size and places.is_sorted()
}

// One write, which happens whole or not at all.
data Stored { save: List<u8>? = none, handed_back: List<Unconfirmed> = [], at: MonotonicTime }

// One end is kept. Its peer is never killed, and never takes its ending.
type Program {
  side: Side,
  pair: Pair,
  disk: Stored = Stored { at: at(0s) },

  // Whether acting on a message sends it again, in a client's next session or a server's spare one.
  resends: Bool = false,
  spare_save: List<u8>? = none,

  // What a kill takes away: what a call has just returned, my own state, and the steps that are
  // left.
  in_hand: List<Unconfirmed> = [],
  handed_back: List<Unconfirmed> = [],
  steps: Deque<Step> = Deque(),

  // What no kill undoes.
  acted_on: List<Unconfirmed> = [],
  arrived: List<Message> = [],

  // The messages that a kill would undo, and all that were ever in a stored save.
  unstored: List<Message> = [],
  ever_stored: List<Message> = [],
}

fn Program.store(edit self) {
  save: List<u8>? = match @side {
    :client => @pair.client.save(@pair.now)
    :server => @pair.server.save(session, @pair.now)
  }

  @disk = Stored { save, handed_back: @handed_back, at: @pair.now }
  @ever_stored += replace(edit @unstored, [])
}

fn Program.get_back(edit self, messages: [Unconfirmed]) {
  @in_hand.extend(messages)
  @steps = Deque.of(copy Step.all[..])
}

fn Program.take_ending(edit self) {
  ending = @pair.take_ending(@side) else return
  @get_back(ending.unconfirmed)
  @take_steps(1)
}

fn Program.take_steps(edit self, count: Size = Step.all.size) {
  for _ in 0..count {
    match @steps.pop_front() else return {
      :add => @handed_back += replace(edit @in_hand, [])
      :store => @store()
      :act => @act()
      :remove => {
        @handed_back.clear()
        @store()
      }
    }
  }
}

fn Program.act(edit self) {
  @acted_on += @handed_back
  if not @resends { return }
  for back in @handed_back {
    match @side {
      :client => @pair.client.send(back.body, @pair.now)
      :server => {
        @pair.server.send(spare, back.body, @pair.now)
        @spare_save = @pair.server.save(spare, @pair.now)
      }
    }
  }
}

fn Program.kill(edit self, options: Options = Options {}) {
  @pair.disconnect(@side.peer())
  match copy @disk.save {
    some(saved) => @pair.restart(@side, saved, away: @pair.now - @disk.at, options)
    none => @pair.server = Server(options)
  }

  if @side is :server and @spare_save is some(saved) { @pair.server.restore(saved, @pair.now, 0s) }
  @in_hand = []
  @unstored = []
  @handed_back = @disk.handed_back
  @steps = Deque.of(if @handed_back.is_empty() { [] } else { [Step.act, :remove] })
}

fn Program.next_frame(edit self, side: Side) -> Frame? {
  var output = @pair.output(side)
  if output is :save {
    @store()
    output = @pair.output(side)
  }

  if output is :write(frame) { frame } else { none }
}

// Makes a connection, which carries this many frames each way after the greeting.
fn Program.talk(edit self, frames: Size) {
  @pair.near = @pair.client.connect(@pair.now)
  greeting = @next_frame(:client) else return
  fresh_id = SessionId { high: 1, low: u64(@pair.server.session_count()) }
  accepted = @pair.server.accept(greeting, fresh_id, @pair.now) catch refusal {
    _ = @pair.receive(:client, refusal.farewell())
    return
  }

  @pair.far = accepted.connection
  for _ in 0..frames {
    for side in [Side.server, :client] {
      frame = @next_frame(side) else continue
      if @pair.receive(side.peer(), frame) is some(body) { @arrived.push(body) }
    }
  }
}

// Lets the session expire, and sees to all that's handed back.
fn Program.finish(edit self) {
  @pair.now += 1h
  @take_ending()
  @take_steps()
}

test "an ending's message is mine to act on, and never arrives, wherever I'm killed" {
  side = each(Side.all)
  var program = Program { side, pair: Pair() }
  program.pair.disconnect(side)
  program.pair.send(side, "A")
  program.store()

  program.pair.now = at(300s)
  ending = program.pair.take_ending(side) else panic("the session is overdue")
  never_left = Unconfirmed { number: 1, body: ['A'], was_written: false }
  expect ending.reason == :expired and ending.unconfirmed == [never_left]
  program.get_back(ending.unconfirmed)
  program.take_steps(each(0..=Step.all.size))
  program.kill()

  program.talk(frames: 5)
  program.finish()
  expect program.acted_on.has(never_left) and program.arrived == []
}

test "so is an evicted message" {
  side = each(Side.all)
  options = Options { budget: Budget { messages: 1 } }
  var program = Program { side, pair: Pair(options) }
  program.pair.send(side, "A")
  program.store()
  expect program.next_frame(side) == :message(1, ['A'], 0)

  program.get_back(program.pair.send_evicting(side, "B").evicted)
  program.take_steps(each(0..=Step.all.size))
  program.kill(options)

  program.finish()
  expect program.acted_on.has(Unconfirmed { number: 1, body: ['A'], was_written: true })
}

test "a message that I send again is in a stored save before it leaves my state" {
  side = each(Side.all)
  var program = Program { side, pair: Pair(), resends: true }
  _ = program.pair.server.accept(:open, spare, at(0s))
  program.pair.send(side, "A")
  program.store()
  program.pair.close(side)
  program.pair.disconnect(side)
  program.store()

  ending = program.pair.take_ending(side) else panic("the session is closed")
  program.spare_save = program.pair.server.save(spare, at(0s))
  program.get_back(ending.unconfirmed)
  program.take_steps(each(0..=Step.all.size))
  program.kill()
  program.take_ending()
  program.take_steps()

  program.kill()
  expect program.handed_back == []
  program.pair.now += 1h
  expect program.pair.take_ending(side)?.unconfirmed.first()?.body == ['A']
}

fn Program.send(edit self, body: Str, may_evict: Bool) {
  evicted = @pair.try_send(@side, body, may_evict) else return
  if not evicted.is_empty() {
    @get_back(evicted)
    @take_steps(1)
  }

  @unstored.push(copy body.bytes)
}

fn Program.expect_within_budget(self) {
  if @side is :server and @pair.server.status(session) is none { return }
  status = @pair.status(@side)
  expect status.held_messages <= status.budget.messages and status.held_bytes <= status.budget.bytes
}

// The small budget makes evictions likely.
const small = Options { budget: Budget { messages: 3 } }

fn any_options(edit rng: random.Rng) -> Options {
  Options {
    budget: Budget { messages: 1 + rng.below(5), bytes: rng.below(12) },
    expire_after: 30s + rng.below(600) * 1s,
  }
}

// Other work, such as a save that the session asks for, can come between any steps after the first.
fn run(side: Side, seed: u64) -> Program {
  var rng = random.new(seed), program = Program { side, pair: Pair(small) }
  program.store()

  for serial in 0..100 {
    match rng.below(100) {
      0..=29 => program.send("{serial}", may_evict: rng.below(3) > 0)
      30..=44 => _ = program.next_frame(side)
      45..=52 => program.talk(frames: rng.below(4))
      53..=72 => program.take_steps(1)
      73..=78 => program.store()
      79..=86 => program.kill(any_options(edit rng))
      87..=94 => program.take_ending()
      95..=98 => program.pair.now += rng.below(400) * 1s
      else => program.pair.close(Side.all[rng.below(2)])
    }

    program.expect_within_budget()
  }

  program.kill(any_options(edit rng))
  program.finish()
  program
}

test "each message that was ever in a stored save arrives, or is acted on" (seed: u64) {
  program = run(each(Side.all), seed)
  for body in program.ever_stored {
    expect program.arrived.has(body) or program.acted_on.any(back => back.body == body)
  }

  for back in program.acted_on {
    expect back.was_written or not program.arrived.has(back.body)
  }
}

test "in some runs messages arrive, and others come back both written and not" {
  side = each(Side.all)
  expect List.filled_by(30, seed => run(side, u64(seed))).any(program => {
    marks = program.acted_on.map(back => back.was_written)
    program.arrived.size > 0 and marks.has(true) and marks.has(false)
  })
}
