const session = SessionId { high: 0, low: 1 }
const start = MonotonicTime.distant_past()

// The claims would also hold of a Conversation in which nothing could happen.
test "a conversation delivers, and hands back what it didn't" {
  var talk = Conversation(session, Options {}, Options {})
  for body in ["a", "b", "c"] { talk.client_sends(copy body.bytes, start) }
  near = talk.client_connects(start)
  talk.client_writes(near, start)
  far = talk.server_accepts(:open, session, start) else panic("a new session is never refused")
  talk.server_writes(far, start)
  talk.client_reads(near, 0, start)
  for _ in 0..2 { talk.client_writes(near, start) }
  for _ in 0..2 { talk.server_reads(far, :message(1, ['a'], 0), start) }
  talk.server_sends(session, ['x'], start)
  talk.server_writes(far, start)
  talk.client_reads(near, 1, start)
  expect talk.up.delivered == [['a']] and talk.down.delivered == [['x']]

  talk.client_takes_ending(start + 5m)
  talk.server_takes_endings(start + 5m)
  expect talk.up.returned.map(back => (back.number, back.was_written)) == [(2, true), (3, false)]
  expect talk.down.returned.map(back => back.body) == [['x']]
}

test "catching up replays what was lost, in both directions" {
  var talk = Conversation(session, Options {}, Options {})
  near = talk.client_connects(start)
  far = talk.server_accepts(:open, session, start) else panic("a new session is never refused")
  talk.client_writes(near, start)
  talk.server_writes(far, start)
  talk.client_reads(near, 0, start)
  for body in ["a", "b"] {
    talk.client_sends(copy body.bytes, start)
    talk.server_sends(session, copy body.bytes, start)
    talk.client_writes(near, start)
  }

  talk.server_reads(far, :message(1, ['a'], 0), start)
  if each(false, true) { talk.client_saves(start) }
  if each(false, true) { talk.server_saves(session, start) }
  talk.catch_up(start + 1m)
  expect talk.up.frames[3..] == [:resume(session, 2, 0), :message(2, ['b'], 0)]
  expect talk.up.delivered == [['a'], ['b']] and talk.down.delivered == [['a'], ['b']]
}
