const session = SessionId { high: 0, low: 1 }
const start = MonotonicTime.distant_past()

// Makes the client's next connection, saving each end when it has to be.
fn Direction.resume(edit self) {
  for event in [Event.dial, :save] { @sender_undergoes(event) }
  attempt = @sender.end.attempt
  @sender_writes(attempt)
  @receiver_accepts(@forth.size - 1)
  @receiver_undergoes(:save)
  @receiver_writes(@receiver.end.attempt)
  @sender_reads(attempt, @back.size - 1)
  @sender_undergoes(:save)
}

fn Direction.carry(edit self) {
  @sender_writes(@sender.end.attempt)
  @receiver_reads(@receiver.end.attempt, @forth.size - 1)
}

// The claims would also hold of a Direction in which nothing could happen.
test "messages get through restarts of both ends, and the rest come back" {
  var up = Direction(true, session, Options {}, Options {}, start)
  for body in ["a", "b"] { up.sender_sends(copy body.bytes, false) }
  up.resume()
  up.carry()
  up.sender_sends(['x'], false)
  expect up.delivered == [['a']] and up.sent.size == 3

  up.sender_restarts(Options {}, start, 1s)
  up.receiver_restarts(Options {}, start, 1s)
  expect up.delivered == [] and up.sent.size == 2
  up.resume()
  for _ in 0..2 { up.carry() }
  expect up.delivered == [['a'], ['b']]

  up.sender_sends(['c'], false)
  up.sender_undergoes(:close)
  up.sender_takes_ending()
  expect up.returned.map(message => message.was_written) == [true, true, false]
}
