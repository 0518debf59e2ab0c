// A program follows README.md's steps for messages that are handed back, and is killed among them.

import resumable { Budget, Frame, Message, Options, Server, SessionId, Unconfirmed }
import ./pair { Pair, Side, at, session }

const readme: [u8] = embed "../README.md"

table Step | words: Str {
  store    | "Delete a server's save once you have its ending,** and save a client again"
  act      | "Do that before you act on the ending"
}

test "these are README.md's steps, in its order" {
  unwrapped = readme.words().list().join(" ")
  places = Step.all.filter_map(step => unwrapped.find_bytes(step.words))
  expect places.size == Step.all.size and places.is_sorted()
}

// One write, which happens whole or not at all.
data Stored { save: List<u8>?, at: MonotonicTime }

// One end is kept. Its peer is never killed, and never takes its ending.
type Program {
  side: Side,
  pair: Pair,
  disk: Stored = Stored { save: none, at: at(0s) },

  // What a kill takes away: the messages that a call has returned, and the steps that are left.
  in_hand: List<Unconfirmed> = [],
  steps: Deque<Step> = Deque(),

  // What no kill undoes.
  acted_on: List<Unconfirmed> = [],
  arrived: List<Message> = [],
}

fn Program.store(edit self) {
  save: List<u8>? = match @side {
    :client => @pair.client.save(@pair.now)
    :server => @pair.server.save(session, @pair.now)
  }

  @disk = Stored { save, at: @pair.now }
}

fn Program.get_back(edit self, messages: [Unconfirmed]) {
  @in_hand.extend(messages)
  @steps = Deque.of(copy Step.all[..])
}

fn Program.take_ending(edit self) {
  if @pair.take_ending(@side) is some(ending) { @get_back(ending.unconfirmed) }
}

fn Program.take_steps(edit self, count: Size = Step.all.size) {
  for _ in 0..count {
    match @steps.pop_front() else return {
      :store => @store()
      :act => @acted_on += replace(edit @in_hand, [])
    }
  }
}

fn Program.kill(edit self, options: Options = Options {}) {
  @pair.disconnect(@side.peer())
  match copy @disk.save {
    some(saved) => @pair.restart(@side, saved, away: @pair.now - @disk.at, options)
    none => @pair.server = Server(options)
  }

  @in_hand = []
  @steps = Deque()
}

fn Program.next_frame(edit self, side: Side) -> Frame? {
  var output = @pair.output(side)
  if output is :save {
    @store()
    output = @pair.output(side)
  }

  if output is :write(frame) { frame } else { none }
}

// Makes a connection, which carries this many frames each way after the greeting.
fn Program.talk(edit self, frames: Size) {
  @pair.near = @pair.client.connect(@pair.now)
  greeting = @next_frame(:client) else return
  fresh_id = SessionId { high: 1, low: u64(@pair.server.session_count()) }
  accepted = @pair.server.accept(greeting, fresh_id, @pair.now) catch refusal {
    _ = @pair.receive(:client, refusal.farewell())
    return
  }

  @pair.far = accepted.connection
  for _ in 0..frames {
    for side in [Side.server, :client] {
      frame = @next_frame(side) else continue
      if @pair.receive(side.peer(), frame) is some(body) { @arrived.push(body) }
    }
  }
}

// Lets the session expire, and sees to all that's handed back.
fn Program.finish(edit self) {
  @pair.now += 1h
  @take_ending()
  @take_steps()
}

test "an ending's message is mine to act on, and never arrives, wherever I'm killed" {
  side = each(Side.all)
  var program = Program { side, pair: Pair() }
  program.pair.disconnect(side)
  program.pair.send(side, "A")
  program.store()

  program.pair.now = at(300s)
  ending = program.pair.take_ending(side) else panic("the session is overdue")
  never_left = Unconfirmed { number: 1, body: ['A'], was_written: false }
  expect ending.reason == :expired and ending.unconfirmed == [never_left]
  program.get_back(ending.unconfirmed)
  program.take_steps(each(0..=Step.all.size))
  program.kill()

  program.talk(frames: 5)
  program.finish()
  expect program.acted_on.has(never_left) and program.arrived == []
}

test "so is an evicted message" {
  side = each(Side.all)
  options = Options { budget: Budget { messages: 1 } }
  var program = Program { side, pair: Pair(options) }
  program.pair.send(side, "A")
  program.store()
  expect program.next_frame(side) == :message(1, ['A'], 0)

  program.get_back(program.pair.send_evicting(side, "B").evicted)
  program.take_steps(each(0..=Step.all.size))
  program.kill(options)

  program.finish()
  expect program.acted_on.has(Unconfirmed { number: 1, body: ['A'], was_written: true })
}
