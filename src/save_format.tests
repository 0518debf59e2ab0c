import codec
import ./endpoint { End }
import ./frames { SessionId }
import ./outbox { Budget, OutboxSnapshot }
import ./runs { RunSnapshot }

const example = Snapshot {
  session: SessionId { high: 1, low: 2 },
  attempt: 3,
  handled: 4,
  outbox: OutboxSnapshot {
    held: [['a'], ['b'], ['c']],
    accepted: 9,
    confirmed: 5,
    released: 6,
    cursor: 7,
    written: 8,
  },
  end: End { reason: :closed, is_from_peer: true },
  run: RunSnapshot { count: 5, size: 2, age: 10s },
  silence: 1s,
}

const small = Budget { messages: 3, bytes: 100 }

fn example_with(own_budget: Budget?) -> Save {
  Save.of(example, own_budget) else panic("the example fits its budget")
}

test "a save reads back, but not if it's cut short, added to or altered" (at: u16, flip: u8) {
  layout = each(
    Layout.client(example),
    Layout.server(example),
    Layout.client_with_budget(example, small),
    Layout.server_with_budget(example, small),
  )
  var encoded = layout.encode()
  expect Layout.decode(encoded) == layout
  expect Layout.decode(encoded[..at % encoded.size]) is none
  expect Layout.decode(encoded + [flip]) is none
  encoded[at % encoded.size] ^= flip
  expect (Layout.decode(encoded) is none) == (flip != 0)
}

// A later release has to read what this one stored, so these bytes mustn't change.
expect codec.hex(Layout.client(example).encode())
  == "c18c1387241fff26385b07648d64a88f189d82fc7dbaa601c02bbb1a40420f0483dd6545e4fcfa"
    + "1a80969805020362010286ff09802aae570fa0fab239d10809056341614162416306071f02939b"

expect codec.hex(encode(:client, example_with(small)))
  == "c29b3887241fff26385b07648d64a88f189d82fc7dbaa601c02bbb1a40420f0483dd6545e4fcfa1a809698"
    + "05020362010286ff09802aae570fa0fab239d108090563416141624163060782b645b5b503186412632e98"

// A session with no budget of its own is saved as it was before there were any.
expect encode(:client, example_with(none)) == Layout.client(example).encode()
expect encode(:server, example_with(none)) == Layout.server(example).encode()
