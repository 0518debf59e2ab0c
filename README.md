# resumable
This package keeps one conversation alive across broken connections, such as those of a phone that
changes networks. Each message is delivered once and in order. If the conversation can't go on,
you're told why, and you get back every message whose fate is unknown.

A conversation is called a *session*, and it has two *ends*, one in a `Client` and one in a
`Server`. Each end counts the messages that it has handled, and holds those that its peer hasn't
confirmed. On a new connection the two compare counts, displace the old connection, and replay only
the difference.

The package does no input or output and reads no clock. It gives you *frames*, and you carry them
over anything that keeps them whole and in order, and loses none until it breaks. A WebSocket will
do, and so will TCP with a length before each frame.

[Keeping a session going](#keeping-a-session-going) is all that you need if you never save one.
[Saving a session](#saving-a-session) lets it outlive your program. The rest says
[what's proved](#whats-proved) and [what's only tested](#whats-only-tested).

## Keeping a session going
Add the package with `stet add DIR local/resumable`, where DIR is this folder. This program has both
ends in it, so it hands frames straight from one to the other.

```stet
import local/resumable { Client, Server }
import uuid

fn main() {
  var client = Client(), server = Server(), now = Clock.monotonic()
  client.send("hello", now)

  // The first connection loses the message. The second resumes the session, and replays it.
  for is_lossy in [true, false] {
    near = client.connect(now)
    :write(greeting) = client.next_output(near, now) else return
    far = server.accept(greeting, uuid.v4(Random.bytes(16)), now).connection

    while server.next_output(far, now) is :write(frame) { _ = client.receive(near, frame, now) }
    while client.next_output(near, now) is :write(frame) {
      if is_lossy { continue }
      if server.receive(far, frame, now) is some(body) { Console.print(body.utf8_lossy()) }
    }
  }

  // Much later, the session has expired before the server's ack got through.
  if client.take_ending(now + 1h) is some(ending) {
    Console.print("{ending.reason}, with {ending.unconfirmed.size} unconfirmed")
  }
}
```

It prints:

```text
hello
the session expired, with 1 unconfirmed
```

demo/main.stet is a longer program to start from, with messages both ways.

### The calls
A `Client` has one session at a time, and a `Server` has any number. Messages are bytes. Pass
`Clock.monotonic()` for each `now`.

| When | Client | Server |
|-|-|-|
| A connection is made | `connect(now)` | `accept(first_frame, fresh_id, now)` |
| You have a message | `send(body, now)` | `send(session, body, now)` |
| A frame arrives | `receive(connection, frame, now)` | The same |
| After any call, and after each write | `next_output(connection, now)` | The same |
| A connection breaks | `disconnect(connection)` | The same |
| You're finished | `close(now)` | `close(session, now)` |
| You check for an ending | `take_ending(now)` | `take_endings(now)` |
| You want counts, state or budget | `status()` | `status(session)` |

If `accept` fails, write the refusal's `farewell()` and close the connection. If it succeeds and
names a `displaced` connection, close that one. `receive` returns the message to deliver, if there
is one.

`next_output` tells you to do one of four things:
- On `:write(frame)`, write `frame.encode()`, and ask again. The other end reads it with
  `Frame.decode`, and disconnects if that returns none. Frames come one at a time, so a replay goes
  no faster than your socket.
- On `:wait_until(time)`, ask again at that time, or after the next call about this session.
- On `:hang_up(why)`, close the socket. A client then calls `take_ending`, and connects again. But
  **a client doesn't connect again after `:hang_up(:displaced)`,** since it has a newer connection.
  If it did, each connection would displace the one before, without end.
- On `:save`, [save the session](#saving-a-session). One that you've never saved doesn't ask.

### When a session ends
A client calls `take_ending` after a hang-up, and from time to time while it's offline. A server
calls `take_endings` every few seconds, since nothing else frees its sessions.

An `Ending` has the `reason`, and the `unconfirmed` messages in order. One that `was_written` may or
may not have been handled, so sending it in a new session may repeat it. The others never left.

### What's left to you
You choose when to reconnect, and you provide the encryption. You also set the limits on a write's
time, on a frame's size and on who may open sessions.

**Whoever knows a session's id can resume it,** so make ids at random, as the example does, and keep
them out of logs. To tie a session to a user, check the id in a `:resume` frame before `accept`.

Tasks that share a Client or a Server do so through a port, as in tests/races.tests.

### Options
`Client(options)` and `Server(options)` each take an `Options`.

| Option | Default | Meaning |
|-|-|-|
| `budget` | 10,000 messages and 1 MiB | This is how much each session may hold for replay at this end, until you give it a budget of its own. |
| `drop_after` | 30s | A connection that's silent this long is hung up. The peer is pinged halfway, but no sooner than 1us. |
| `expire_after` | 5m | A session expires when nothing has come from the peer for this long. It can't be less than `drop_after`. |

When the budget is full, `send` fails with `:full`. `send_evicting` makes room instead, by handing
back the oldest messages that have been written. The session then can't resume if the peer missed
one.

### A message that can't get across
Allow time in `drop_after` for your largest frame to cross. With the defaults, 1 MiB needs 35 KB/s.
**A slow message needs a longer `drop_after` at both ends,** since either of them can hang up.

If a message can't cross in that time, the session *stalls*. The message is handed back, and you
have to send it in smaller pieces. The same goes for one so large that something on the way closes
any connection that carries it.

Each end judges its own messages: the server at `accept`, and the client when the server welcomes
it. A resumption is *behind* if the peer lacks a message that this end has written, and not just
queued. Those that are behind with the same count make a *run*, and only a higher count starts a new
one. The session ends as `stalled` at a resumption that's both the fifth or later of its run, and
this end's `expire_after` or more after the run's first. The peer is told, and both ends hand back
their unconfirmed messages. Time alone never stalls a session, so a slow peer on a connection that
stays up is left alone.

### A session's own budget
A client's `set_budget(budget, now)` and a server's `set_budget(session, budget, now)` give one
session more or less room. This server keeps strangers on a small budget, and gives more to a user
while they're signed in.

```stet
import local/resumable { Budget, Options, Server }
import uuid

const stranger = Budget { messages: 10, bytes: 1000 }
const signed_in = Budget { messages: 50_000, bytes: 64 << 20 }

fn main() {
  var server = Server(Options { budget: stranger }), now = Clock.monotonic()
  session = server.accept(:open, uuid.v4(Random.bytes(16)), now).connection.session
  server.set_budget(session, signed_in, now)
  for _ in 0..11 { server.send(session, "x", now) }

  // The user signs out with nothing confirmed, so the session is held to what it has.
  server.set_budget(session, stranger, now) catch :over_budget {
    status = server.status(session) else return
    held = Budget { messages: max(status.held_messages, 1), bytes: status.held_bytes }
    server.set_budget(session, held, now)
  }

  _ = server.send(session, "x", now) catch error { Console.print("{error}") }
}
```

It prints:

```text
the session's budget is full until the peer confirms more messages
```

A budget applies at once, needs no connection, and lasts until you set another or the session ends.
Each new session starts with the budget in the options. The peer isn't told, and the session's
connection and expiry stay as they were. Lowering a budget gives back the memory that the session
kept for more messages.

`set_budget` fails with a `BudgetError`, and keeps the old budget, for the first of these that
applies:
1. It fails with `:ended(reason)` if the session has ended or is unknown, as `send` does.
2. It fails with `:over_budget` if the session holds more messages or bytes than that. Nothing is
   evicted, so try again once the peer has confirmed enough.

So **a peer that confirms nothing keeps its larger budget.** Set the budget to what's held, as the
example does, or close the session. A `Budget` of 0 messages panics where it's built, so allow at
least 1, even if nothing is held.

If you never save a session, you can stop here.

## Saving a session
A session that you save can outlive your program. From its first save on, it's called *kept*, and so
are that client's later sessions. The peer needn't be kept, or know that you are.

| When | Client | Server |
|-|-|-|
| You start keeping a session, or `next_output` returns `:save` | `save(now)` | `save(session, now)` |
| The program starts again | `Client.restore(saved, now, away, options)` | `restore(saved, now, away)` |

`save` returns bytes for you to store, or none if a server doesn't know the session. A server's
`restore` returns the session's id.

Here a phone is killed before it hears that its message arrived, and a variable stands in for its
disk.

```stet
import local/resumable { Client, ClientConnection, Frame, Server, Unconfirmed }
import uuid

// The session and the program's own state are stored together, in one write.
data Own { next_order: Int = 1, handed_back: List<Unconfirmed> = [] }
data Stored { session: List<u8>, own: Own }

type Phone { client: Client, own: Own, disk: Stored }

fn Phone.start(take disk: Stored, now: MonotonicTime, away: Duration) -> Phone {
  Phone { client: Client.restore(disk.session, now, away), own: disk.own, disk }
}

fn Phone.store(edit self, now: MonotonicTime) {
  @disk = Stored { session: @client.save(now), own: @own }
}

fn Phone.order(edit self, now: MonotonicTime) {
  @client.send("order {@own.next_order}", now)
  @own.next_order += 1
}

// Call this after a start, after a hang-up, and from time to time while offline.
fn Phone.settle(edit self, now: MonotonicTime) {
  if @client.take_ending(now) is some(ending) {
    @own.handed_back += ending.unconfirmed
    @store(now)
  }

  if @own.handed_back.is_empty() { return }
  for message in @own.handed_back { Console.print("{message.body.utf8_lossy()} is unconfirmed") }
  @own.handed_back.clear()
  @store(now)
}

// Returns the frames that are due, once any save that they need has been stored.
fn Phone.take_frames(edit self, connection: ClientConnection, now: MonotonicTime) -> List<Frame> {
  var frames = List<Frame>(), unstored: Stored? = none
  loop {
    match @client.next_output(connection, now) {
      :write(frame) => frames.push(frame)
      :save => unstored = Stored { session: @client.save(now), own: @own }
      :wait_until(_) | :hang_up(_) => break
    }
  }

  if unstored is some(stored) { @disk = stored }
  frames
}

// Makes a connection, and writes all that the phone has.
fn talk(edit phone: Phone, edit server: Server, now: MonotonicTime) {
  near = phone.client.connect(now)
  [greeting] = phone.take_frames(near, now) else return
  far = server.accept(greeting, uuid.v4(Random.bytes(16)), now).connection
  while server.next_output(far, now) is :write(frame) { _ = phone.client.receive(near, frame, now) }
  for frame in phone.take_frames(near, now) {
    if server.receive(far, frame, now) is some(body) { Console.print(body.utf8_lossy()) }
  }
}

fn main() {
  var client = Client(), server = Server(), now = Clock.monotonic()

  // The session is kept from this first save on.
  disk = Stored { session: client.save(now), own: Own {} }
  var phone = Phone { client, own: Own {}, disk }
  phone.order(now)
  talk(edit phone, edit server, now)

  // The phone is killed, and starts again 10 seconds later with only its disk.
  now += 10s
  phone = Phone.start(phone.disk, now, away: 10s)
  phone.settle(now)
  phone.order(now)
  talk(edit phone, edit server, now)

  // Much later, the session has expired before the server's ack got through.
  phone.settle(now + 1h)
}
```

It prints:

```text
order 1
order 2
order 2 is unconfirmed
```

### What you have to do
- **Store your own state together with each save,** in one write that happens whole or not at all,
  such as `io.save`, and in the order in which you made the saves. A restore undoes whatever came
  after the save, even an ending. A message that was delivered since is delivered again, and one
  that was queued since is gone, never having left.
- **Store the bytes before any task writes for that session again,** even a refusal's farewell. The
  session counts as saved once `save` returns, so if you can't store them, stop writing.
- **Take the frames that are due straight after `save`,** and write them once those bytes are
  stored, as `take_frames` does above. Otherwise a session that queues a message during every store
  can ask for saves until it expires.
- **Read all that has arrived before you ask for output,** and queue a whole batch of messages first
  too. Each save has all the held messages, so a save for each one can be slow.
- **Guard a save like its id,** which it contains, along with the held messages. It isn't encrypted,
  and its checksum is against accidents, not attackers.
- **Store the messages that are handed back before you act on them,** by the
  [steps below](#messages-that-a-kept-session-hands-back).
- **Restore only the latest save, in one program at a time.** Nothing can check that. An older save,
  or a second copy, can repeat or lose messages.
- **Restore a server's sessions before you accept connections,** or their clients hear
  `unknown_session`.
- **Don't use a connection from before a restore,** since it can be taken for a new one.

### When a session asks for a save
A kept session is *unsaved* after a message is queued or delivered, after a connection is made,
accepted or welcomed, and after an ending. Until its next save, `:save` takes the place of any
frame, and that frame stays due. After a welcome, a kept client asks for a save even with no frame
due, so that a restore doesn't count the silence from before it.

A hang-up never waits for a save, even just after a welcome. Saving after the hang-up keeps the time
that the welcome gave. A refusal's farewell can't wait either, so it counts only the deliveries in
the latest save.

### What a restore gives you
A restored session is kept, has no connection, and takes the new client's or server's options. If it
had an id, and was connecting or connected when it was saved, all of its messages count as written.

`now` is on the new clock. `away` is how long the program wasn't running, and counts as zero if it's
negative. It adds to the peer's silence and to a run's age, as they stood at the save, and a session
that's overdue is restored as expired. An idle session asks for no saves, so if you work out `away`
from the time of the save, also save well within each `expire_after`.

Restoring fails with a `RestoreError`, and changes nothing, for the first of these that applies:
1. It fails with `:damaged` if the bytes are cut short, added to or altered, are the other kind of
   end's save, or hold more than their own budget.
2. It fails with `:in_use` if the server already has that session.

### Budgets in a save
A save has the session's own budget, if it has one, and it's restored with that whatever the new
options say. Setting a budget doesn't ask for a save, so save afterward if a restart mustn't undo
it.

If a save has no budget of its own, and its messages don't fit the new options, it gets one, as if
you'd set it. In messages and in bytes separately, that's the larger of the options' limit and what
it holds. That goes for an ended or overdue session too.

A release of this package that's older than `set_budget` refuses a save that has a budget of its
own, as `:damaged`. So going back to such a release loses those sessions.

### Messages that a kept session hands back
Once `take_ending`, `take_endings` or `send_evicting` has returned a message, no later save has it.
So at either end, for each ending and each eviction:
1. Add the messages to your own state for that client or session, before anything saves it again.
2. Store that state together with a new save, in one write. A server has no save of a session once
   it has the ending, so there the state alone takes the old save's place. Until that write,
   a restart can undo the ending, and send a message that was handed back as not written.
3. Act on each message that you've stored. If a server sends one again in another session, store a
   save of that session before step 4.
4. Remove those that you've acted on from your state, and store it as in step 2. A server can delete
   what it stored for a session once there's neither a save nor a message in it.

After a restart, restore each save that's there, and go on from step 3 with the messages in your
stored state. Wherever the kill fell, a message that was ever in a stored save is then confirmed,
still held, or yours to act on. A kill between steps 3 and 4 has you act on it twice.

## What's proved
These rules are proved of the calls that you make, on a `Client` and on each session of a `Server`:
- **Resuming.** A count on a new connection ends the session, with the right reason, exactly when it
  needs a message that isn't held, claims one that was never written, or stalls. Otherwise writing
  goes on from the first message that was missed.
- **Stalling.** An end stalls its session exactly at a resumption that's the fifth or later of its
  run, and `expire_after` or more after the first. No other call or frame adds to a run or restarts
  it, and a new session has none.
- **Confirming.** The count in a message, an ack or a ping confirms just that many, or ends the
  session if they weren't all written.
- **Displacing.** An older connection delivers nothing and writes nothing. Its frames, its late
  greeting and its `disconnect` change nothing, though a call's `now` still counts. That holds
  across a client's sessions too.
- **Nothing vanishes.** A message is let go only when it's confirmed or handed back by
  `send_evicting`. An ending has exactly the rest, each marked with whether it was written. A
  session is never overwritten, and is only forgotten by handing over its ending, once.
- **The budget** that `status` shows is never exceeded, in any session. While the session lasts,
  `send` takes any message that fits, and `send_evicting` takes any that fits beside those that the
  connection has yet to write, evicting no more than it must.
- **Setting a budget.** A new session has the budget in the options, and only `set_budget` changes
  it. That succeeds exactly when the session hasn't ended or expired, and what it holds fits the new
  budget. Otherwise it gives the right reason, and the old budget stays. Nothing else changes,
  though the call's `now` still counts.
- **Expiry.** Each call that takes `now` expires its session exactly when the peer has been silent
  for `expire_after`, before it does anything else. A client's time starts with its first message or
  welcome, and only a connection on which it's welcomed puts that off. Until the session ends,
  `status().expires_at` is that time. A session that has ended stays ended, unless you restore an
  earlier save, and takes, writes and delivers no more messages.
- **Keeping alive.** A connection is dropped as silent exactly at `drop_after`. One with no message
  to write pings halfway, but at least 1us after hearing its peer, and answers a ping or a
  delivery. `:wait_until` never sleeps past those times or the expiry. While a session is unsaved,
  its ping or answer waits for the save.
- **Saving.** A kept session becomes unsaved by just the changes listed above. It then writes
  nothing, and asks for a save whenever a frame is due. A kept client that's connected asks for one
  until it has been saved since its welcome. A kept session's refusals count the deliveries in its
  latest save. A session that was never saved never asks for a save.
- **Restoring.** A save reads back from its bytes, and is restored with its id, counts, messages,
  attempts, run and any ending, and with the budget, marks, silence and age given above. One that
  `save` returned is refused only by the other kind of end or as `:in_use`, whatever budgets you set
  and whatever the new options are. A refusal changes nothing.
- **Sessions are apart.** A call about one of a Server's sessions leaves the others as they were.
- **Frames.** A frame reads back from its bytes.

Those are claimed of one end in src/endpoint.stet and its parts in src/endpoint/, and
src/expected.stet ties each call to them.

src/conversation.stet proves more of a Client and a Server together, for one session that isn't
restored. These hold however its frames are lost, repeated or reordered, whenever either end is
saved or given a budget, and whatever the Server's other sessions do:
- **Once and in order.** In each direction, what's delivered is always the start of what was sent.
  No message counts as confirmed before it's delivered.
- **Delivered or handed back.** Once a sender has its ending, each of its messages is one or the
  other, or both. One that's marked as not written is never delivered.
- **No false endings.** An end is only told that the session is over if it is at the other end, and
  for the reason given, unless that end has since handed the session back.
- **One good connection is enough.** If the client has been welcomed, neither end has ended or
  expired, no undelivered message was evicted, and neither end stalls at this resumption, then it
  succeeds and delivers every message, writing just those that were missed (src/catching_up.stet).
  If the client has yet to be welcomed, and hasn't ended or expired, then opening succeeds, with its
  messages still queued (src/opening.stet). A kept end has to be saved when it asks.

src/restarts.stet proves these of two ends that may each be killed at any moment, and restored from
the latest save along with the program's own state:
- **Once and in order.** What's delivered is still always the start of what was sent. The sender
  holds every message that it hasn't had confirmed or evicted.
- **Nothing outruns a save.** No message leaves unless the sender's latest save has it, marked as
  written. None is confirmed unless the receiver's latest save has its delivery.
- **Not written means never delivered,** before or after any restart, unless one undoes that ending.

### Where the proofs stop
- The rules for one end hold from one restore to the next. A restore drops any message that was
  queued after the save, undoes any budget set since, and may give the session one of its own. A
  connection from before it can be taken for a new one.
- After a restore, "written" includes the messages that only count as written. One that never left
  can then be evicted, confirmed by a peer that lies, or handed back as written.
- The proofs about both ends suppose that each reads only frames that the other wrote for this
  session, and that its id is never given to another. Your transport and your `fresh_id` have to see
  to that.
- The proofs about restarts are of the ends inside a Client and a Server, for one session. Each save
  is taken to be stored as it's made.
- The good connection is one on which no time passes, and which carries all of the client's messages
  and then the server's.
- The claims are about calls that return. The package can panic in the checks at the end of this
  page, in four checks of its own state, and if a count passes 2^56.

## What's only tested
Tests check the following, and no proof covers it:
- Messages get through on a session's first connection, and when the two directions interleave and
  time passes. tests/network.tests runs both ends over connections that stall, break and overtake,
  with lost welcomes and a client's second session.
- A real message that no connection carries leads to a stall, from either end, and the peer then
  learns why. tests/stalls.tests has examples, and tests/network.tests draws others.
- A restored session resumes and gets every message through. tests/kills.tests kills either end at
  any moment over a bad network, with and without changes of budget. tests/restoring.tests and
  tests/budgets.tests have examples.
- The steps for messages that are handed back lose none, wherever the kill falls and whatever
  options you restart with. tests/handing_back.tests follows them at both ends.
- A save that's cut short, added to or has a byte changed is `:damaged`. Its checksum is a CRC-32,
  so wider damage goes unnoticed about once in 4 billion times.
- A refusal counts every delivery if the session isn't kept. It's proved never to count too many.
- But for a welcome, an unsaved session asks for no save while no frame is due.
- Once a connected end has been told to wait, a restore leaves it all of `expire_after` from its
  latest resumption. tests/kills.tests checks that at both ends.
- Pings keep an idle session up between ends with different timeouts.
- Two idle ends stop writing while the clock stands still, as tests/idling.tests shows.
- Each message is delivered once when tasks race to resume a session, as tests/races.tests shows.
- Each kind of frame, and a save, keep their bytes. Tests also check the default `Options`, the
  texts of errors, `session_count`, and that `farewell()` carries its refusal's count.
- Lowering a budget gives memory back. In test/memory.stet, 1,000 sessions that each held 50,000
  messages stay within 50 MB in all.
- Large loads work, in test/large.stet. On one core, 2 to 3 million messages of 100 bytes a second
  go through both ends, and `take_endings` looks through 200,000 sessions in 3 to 7 ms. Saving or
  restoring 10,000 such messages takes 1 to 2 ms.
- The programs on this page print what it says. test/readme.sh runs them.

Three things are checked at run time, by a panic. A `Budget` has to allow at least one message,
`drop_after` has to be above zero and no more than `expire_after`, and `fresh_id` mustn't be in use.
Nothing checks that an id wasn't used by a session that has since been forgotten.
