# resumable
Keeps one conversation alive across broken connections. Each end counts what it has handled, and
holds what the other hasn't confirmed, within a budget. On a new connection the two compare counts,
displace the old one, and replay only the difference. If that can't be done, you're told why, and
you get back every message whose fate is unknown.

The package does no input or output and reads no clock. You carry its frames over anything that
keeps them whole and in order, such as a WebSocket, or TCP with a length before each frame.

Add it with `stet add DIR local/resumable`, where DIR is this folder.

```stet
import local/resumable { Client, Server }
import uuid

fn main() {
  var client = Client(), server = Server(), now = Clock.monotonic()
  client.send("hello", now)

  // The first connection loses the message. The second resumes the session, and replays it.
  for is_lossy in [true, false] {
    near = client.connect(now)
    :write(greeting) = client.next_output(near, now) else return
    far = server.accept(greeting, uuid.v4(Random.bytes(16)), now).connection

    while server.next_output(far, now) is :write(frame) { _ = client.receive(near, frame, now) }
    while client.next_output(near, now) is :write(frame) {
      if is_lossy { continue }
      if server.receive(far, frame, now) is some(body) { Console.print(body.utf8_lossy()) }
    }
  }

  // Much later, the session has expired before the server's ack got through.
  if client.take_ending(now + 1h) is some(ending) {
    Console.print("{ending.reason}, with {ending.unconfirmed.size} unconfirmed")
  }
}
```

That prints `hello`, and then `the session expired, with 1 unconfirmed`. demo/main.stet is a longer
program to start from, with messages both ways.

## Using it
A `Client` has one session at a time, and a `Server` has any number. Messages are bytes. Each `now`
is `Clock.monotonic()`.

| When | Client | Server |
|-|-|-|
| A connection is made | `connect(now)` | `accept(first_frame, fresh_id, now)`. If it fails, write the refusal's `farewell()` and close. If it names a `displaced` connection, close that |
| You have a message | `send(body, now)` | `send(session, body, now)` |
| A frame arrives | `receive(connection, frame, now)` returns the message to deliver, if any | The same |
| After any call, and after each write | `next_output(connection, now)` | The same |
| A connection breaks | `disconnect(connection)` | The same |
| You're finished | `close(now)` | `close(session, now)` |
| To learn of an end, and get messages back | `take_ending(now)`, after a hang-up and from time to time while offline | `take_endings(now)`, every few seconds. Nothing else frees a session |
| To see counts and state | `status()` | `status(session)` |

`next_output` returns one of three things:
- `:write(frame)`: write `frame.encode()`, and ask again. The other end reads it with
  `Frame.decode`. Frames come one at a time, so a replay goes no faster than your socket.
- `:wait_until(time)`: ask again then, or after the next call about this session.
- `:hang_up(why)`: close the socket. A client calls `take_ending`, and connects again.

| `Options` | Default | Meaning |
|-|-|-|
| `budget` | 10,000 messages and 1 MiB | What each session may hold at this end. When it's full, `send` fails with `:full`. `send_evicting` hands back the oldest written messages to make room, and the session then can't resume if the peer missed one |
| `drop_after` | 30s | A connection that's silent this long is hung up. The peer is pinged halfway. Allow time for your largest frame to cross |
| `expire_after` | 5m | A session expires when nothing has come from the peer for this long. It can't be less than `drop_after` |

An `Ending` has the `reason`, and the `unconfirmed` messages in order. One that `was_written` may or
may not have been handled, so sending it in a new session may repeat it. The others never left.

Left to you: when to reconnect, encryption, and limits on a frame's size and on who may open
sessions. **Whoever knows a session's id can resume it,** so make ids as the example does, and keep
them out of logs. To tie a session to a user, check the id in a `:resume` frame before `accept`.
Tasks that share a Client or a Server do so through a port, as in tests/races.tests.

## What's proved
A Client and each of a Server's sessions run the same code, src/endpoint.stet. These are proved of it:
- **Once and in order.** Between two ends, what's delivered is always the start of what was sent,
  however frames are lost, repeated or reordered. No message counts as confirmed before it's
  delivered (src/proved.stet).
- **Resuming.** A count on a new connection ends the session, with the right reason, exactly when it
  needs a message that isn't held or claims one that was never written. Otherwise writing goes on
  from the first message that was missed.
- **Displacing.** An older connection delivers nothing, writes nothing and changes nothing, and its
  late greeting changes nothing either.
- **Nothing vanishes.** A message is let go only when it's confirmed or handed back by
  `send_evicting`. An ending has exactly the rest, each marked with whether it was written.
- **The budget** is never exceeded, and `send` takes any message that fits while the session lasts.
- **Expiry.** Time ends a session exactly when the peer has been silent for `expire_after`. A session
  that has ended stays ended.
- A frame reads back from its bytes.

## What's only tested
- The Client and the Server themselves: finding a connection's session, passing on the time,
  handing over each ending once, and keeping one session apart from the next.
- Pings, dropping a silent connection, and that every message does get through once a connection
  holds. tests/network.tests runs both ends over connections that stall, break and overtake.
- Size, in test/large.stet. On one core, about 3 million messages of 100 bytes a second go through
  both ends, and `take_endings` looks through 200,000 sessions in 3 ms.

Checked at run time, by a panic: that `Options` are in range, and that `fresh_id` isn't in use.
