// A program follows README.md's steps for messages that are handed back, and is killed among them.

import random
import resumable { Budget, Frame, Message, Options, Server, SessionId, Unconfirmed }
import ./pair { Pair, Side, at, session }

const readme: [u8] = embed "../README.md"

table Step | words: Str {
  store    | "Delete a server's save once you have its ending,** and save a client again"
  act      | "Do that before you act on the ending"
}

test "these are README.md's steps, in its order" {
  unwrapped = readme.words().list().join(" ")
  places = Step.all.filter_map(step => unwrapped.find_bytes(step.words))
  expect places.size == Step.all.size and places.is_sorted()
}

// One write, which happens whole or not at all.
data Stored { save: List<u8>?, at: MonotonicTime }

// One end is kept. Its peer is never killed, and never takes its ending.
type Program {
  side: Side,
  pair: Pair,
  disk: Stored = Stored { save: none, at: at(0s) },

  // What a kill takes away: the messages that a call has returned, and the steps that are left.
  in_hand: List<Unconfirmed> = [],
  steps: Deque<Step> = Deque(),

  // What no kill undoes.
  acted_on: List<Unconfirmed> = [],
  arrived: List<Message> = [],

  // The messages that a kill would undo, and all that were ever in a stored save.
  unstored: List<Message> = [],
  ever_stored: List<Message> = [],
}

fn Program.store(edit self) {
  save: List<u8>? = match @side {
    :client => @pair.client.save(@pair.now)
    :server => @pair.server.save(session, @pair.now)
  }

  @disk = Stored { save, at: @pair.now }
  @ever_stored += replace(edit @unstored, [])
}

fn Program.get_back(edit self, messages: [Unconfirmed]) {
  @in_hand.extend(messages)
  @steps = Deque.of(copy Step.all[..])
}

fn Program.take_ending(edit self) {
  if @pair.take_ending(@side) is some(ending) { @get_back(ending.unconfirmed) }
}

fn Program.take_steps(edit self, count: Size = Step.all.size) {
  for _ in 0..count {
    match @steps.pop_front() else return {
      :store => @store()
      :act => @acted_on += replace(edit @in_hand, [])
    }
  }
}

fn Program.kill(edit self, options: Options = Options {}) {
  @pair.disconnect(@side.peer())
  match copy @disk.save {
    some(saved) => @pair.restart(@side, saved, away: @pair.now - @disk.at, options)
    none => @pair.server = Server(options)
  }

  @in_hand = []
  @unstored = []
  @steps = Deque()
}

fn Program.next_frame(edit self, side: Side) -> Frame? {
  var output = @pair.output(side)
  if output is :save {
    @store()
    output = @pair.output(side)
  }

  if output is :write(frame) { frame } else { none }
}

// Makes a connection, which carries this many frames each way after the greeting.
fn Program.talk(edit self, frames: Size) {
  @pair.near = @pair.client.connect(@pair.now)
  greeting = @next_frame(:client) else return
  fresh_id = SessionId { high: 1, low: u64(@pair.server.session_count()) }
  accepted = @pair.server.accept(greeting, fresh_id, @pair.now) catch refusal {
    _ = @pair.receive(:client, refusal.farewell())
    return
  }

  @pair.far = accepted.connection
  for _ in 0..frames {
    for side in [Side.server, :client] {
      frame = @next_frame(side) else continue
      if @pair.receive(side.peer(), frame) is some(body) { @arrived.push(body) }
    }
  }
}

// Lets the session expire, and sees to all that's handed back.
fn Program.finish(edit self) {
  @pair.now += 1h
  @take_ending()
  @take_steps()
}

test "an ending's message is mine to act on, and never arrives, wherever I'm killed" {
  side = each(Side.all)
  var program = Program { side, pair: Pair() }
  program.pair.disconnect(side)
  program.pair.send(side, "A")
  program.store()

  program.pair.now = at(300s)
  ending = program.pair.take_ending(side) else panic("the session is overdue")
  never_left = Unconfirmed { number: 1, body: ['A'], was_written: false }
  expect ending.reason == :expired and ending.unconfirmed == [never_left]
  program.get_back(ending.unconfirmed)
  program.take_steps(each(0..=Step.all.size))
  program.kill()

  program.talk(frames: 5)
  program.finish()
  expect program.acted_on.has(never_left) and program.arrived == []
}

test "so is an evicted message" {
  side = each(Side.all)
  options = Options { budget: Budget { messages: 1 } }
  var program = Program { side, pair: Pair(options) }
  program.pair.send(side, "A")
  program.store()
  expect program.next_frame(side) == :message(1, ['A'], 0)

  program.get_back(program.pair.send_evicting(side, "B").evicted)
  program.take_steps(each(0..=Step.all.size))
  program.kill(options)

  program.finish()
  expect program.acted_on.has(Unconfirmed { number: 1, body: ['A'], was_written: true })
}

fn Program.send(edit self, body: Str, may_evict: Bool) {
  if may_evict {
    sent = match @side {
      :client => @pair.client.send_evicting(body, @pair.now) catch _ { return }
      :server => @pair.server.send_evicting(session, body, @pair.now) catch _ { return }
    }

    if not sent.evicted.is_empty() { @get_back(sent.evicted) }
  } else {
    _ = @pair.send(@side, body) catch _ { return }
  }

  @unstored.push(copy body.bytes)
}

// The small budget makes evictions likely.
const small = Options { budget: Budget { messages: 3 } }

// Other work, such as a save that the session asks for, can come between any two steps.
fn run(side: Side, seed: u64) -> Program {
  var rng = random.new(seed), program = Program { side, pair: Pair(small) }
  program.store()

  for serial in 0..100 {
    match rng.below(100) {
      0..=29 => program.send("{serial}", may_evict: rng.below(3) > 0)
      30..=44 => _ = program.next_frame(side)
      45..=52 => program.talk(frames: rng.below(4))
      53..=72 => program.take_steps(1)
      73..=78 => program.store()
      79..=86 => program.kill(small)
      87..=94 => program.take_ending()
      95..=98 => program.pair.now += rng.below(400) * 1s
      else => program.pair.close(Side.all[rng.below(2)])
    }
  }

  program.kill(small)
  program.finish()
  program
}

test "each message that was ever in a stored save arrives, or is acted on" (seed: u64) {
  program = run(each(Side.all), seed)
  for body in program.ever_stored {
    expect program.arrived.has(body) or program.acted_on.any(back => back.body == body)
  }

  for back in program.acted_on {
    expect back.was_written or not program.arrived.has(back.body)
  }
}

test "in some runs messages arrive, and others come back both written and not" {
  side = each(Side.all)
  expect List.filled_by(30, seed => run(side, u64(seed))).any(program => {
    marks = program.acted_on.map(back => back.was_written)
    program.arrived.size > 0 and marks.has(true) and marks.has(false)
  })
}
