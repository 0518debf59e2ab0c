// An outbox that holds "a", "b" and "c", and has written the first two.
fn partly_written() -> Outbox {
  var outbox = Outbox(Budget {})
  for body in ["a", "b", "c"] { outbox.push(body) }
  for _ in 0..2 { _ = outbox.next() }
  outbox
}

test "messages come out in order, once each" {
  var outbox = partly_written()
  expect outbox.next()?.utf8_lossy() == "c"
  expect outbox.cursor == 3
  expect outbox.next() is none
}

test "rewinding replays only what the peer missed" {
  var outbox = partly_written()
  outbox.rewind(1)
  expect outbox.next()?.utf8_lossy() == "b"
  expect outbox.held.size == 2 and outbox.held_bytes == 2
}

test "a peer can't claim a message that's queued but was never written" {
  var outbox = partly_written()
  expect outbox.rewind(3) fails :never_sent
  expect outbox.confirm(3) fails :never_sent
  expect outbox.held.size == 3
}

test "a peer can't go back on what it confirmed" {
  var outbox = partly_written()
  outbox.confirm(2)
  outbox.confirm(1)
  expect outbox.rewind(1) fails :not_held
}

test "the budget limits both messages and bytes, and a confirmation frees it" {
  var outbox = Outbox(Budget { messages: 2, bytes: 5 })
  outbox.push("abc")
  expect outbox.has_room(2) and not outbox.has_room(3)
  outbox.push("")
  expect not outbox.has_room(0)
  _ = outbox.next()
  outbox.confirm(1)
  expect outbox.has_room(5)
}

test "what's handed back says whether it may have arrived" {
  var outbox = partly_written()
  outbox.rewind(1)
  expect outbox.into_unconfirmed() == [
    Unconfirmed { number: 2, body: ['b'], was_written: true },
    Unconfirmed { number: 3, body: ['c'], was_written: false },
  ]
}

test "making room evicts no more than it must, and never an unwritten message" {
  var outbox = Outbox(Budget { bytes: 4 })
  for body in ["a", "b", "c"] { outbox.push(body) }
  for _ in 0..2 { _ = outbox.next() }
  expect outbox.make_room(1) == []
  expect outbox.make_room(4) is none and outbox.held.size == 3
  expect outbox.make_room(2) == [Unconfirmed { number: 1, body: ['a'], was_written: true }]
  expect outbox.confirmed == 0
}

test "a message that's waiting to be replayed isn't evicted" {
  var outbox = partly_written()
  outbox.rewind(0)
  expect outbox.make_room(outbox.budget.bytes - 2) is none
}
