// A phone chats with a server, changes networks in mid-sentence, and later stays away too long.
// Both ends are in this one program, and a Link stands in for a socket.

import resumable { Client, ClientConnection, Frame, Server, ServerConnection }
import uuid

type Link { at_phone: ClientConnection, at_server: ServerConnection }

// The phone greets the server on a new connection. If it's refused, it's told why.
fn connect(edit phone: Client, edit server: Server, now: MonotonicTime) -> Link? {
  at_phone = phone.connect(now)
  :write(greeting) = phone.next_output(at_phone, now) else return none
  accepted = server.accept(greeting, uuid.v4(Random.bytes(16)), now) catch refusal {
    _ = phone.receive(at_phone, refusal.farewell(), now)
    return none
  }

  Console.print(if accepted.is_new { "- session opened" } else { "- session resumed" })
  if accepted.displaced is not none { Console.print("- the server closes the old connection") }
  link = Link { at_phone, at_server: accepted.connection }
  carry_down(edit phone, edit server, link, now)
  link
}

// Everything that the phone has to write. On a real socket, write each one's `encode()`.
fn outgoing(edit phone: Client, link: Link, now: MonotonicTime) -> List<Frame> {
  var frames = List<Frame>()
  while phone.next_output(link.at_phone, now) is :write(frame) { frames.push(frame) }
  frames
}

fn carry_up(edit server: Server, link: Link, frames: [Frame], now: MonotonicTime) {
  for frame in frames {
    if server.receive(link.at_server, frame, now) is some(body) {
      Console.print("server got: {body.utf8_lossy()}")
    }
  }
}

fn carry_down(edit phone: Client, edit server: Server, link: Link, now: MonotonicTime) {
  while server.next_output(link.at_server, now) is :write(frame) {
    if phone.receive(link.at_phone, frame, now) is some(body) {
      Console.print("phone got: {body.utf8_lossy()}")
    }
  }
}

fn main() {
  var phone = Client(), server = Server(), now = Clock.monotonic()

  wifi = connect(edit phone, edit server, now) else panic("a new session is never refused")
  phone.send("Leaving the house", now)
  phone.send("Shall I bring bread?", now)
  frames = outgoing(edit phone, wifi, now)
  carry_up(edit server, wifi, frames[..1], now)

  Console.print("- the Wi-Fi fades, with a message each way still to arrive")
  server.send(wifi.at_server.session, "See you soon", now)
  now += 10s
  mobile = connect(edit phone, edit server, now) else panic("it's soon enough to resume")
  carry_up(edit server, mobile, outgoing(edit phone, mobile, now), now)
  carry_down(edit phone, edit server, mobile, now)

  Console.print("- the lost message turns up on the old connection, and is ignored")
  carry_up(edit server, wifi, frames[1..], now)

  Console.print("- a long tunnel")
  phone.send("Nearly there", now)
  _ = outgoing(edit phone, mobile, now)
  phone.send("Or not", now + 1m)
  now += 10m

  if phone.take_ending(now) is some(ending) {
    Console.print("phone: {ending.reason}")
    for message in ending.unconfirmed {
      fate = if message.was_written { "may have arrived" } else { "never left" }
      Console.print("phone gets back: {message.body.utf8_lossy()} ({fate})")
    }
  }

  for (_, ending) in server.take_endings(now) {
    Console.print("server: {ending.reason}, with {ending.unconfirmed.size} unconfirmed")
  }
}
