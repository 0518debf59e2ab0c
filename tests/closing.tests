// What a client learns of a session that the server has closed.

import resumable { Ending, Refusal, Unconfirmed }
import ./pair { Pair, at }

test "a lost farewell is made up for, until the server has taken its endings" {
  var pair = Pair()
  pair.send(:client, "A")
  expect pair.carry(:client) == ['A']
  pair.close(:server)
  expect pair.output(:server) == :write(:end(:closed, 1))
  is_forgotten = each(false, true)
  if is_forgotten { expect pair.take_ending(:server)?.reason == :closed }

  pair.now = at(1s)
  _ = pair.resume() catch Refusal(refusal) { _ = pair.receive(:client, refusal.farewell()) }

  back = Unconfirmed { number: 1, body: ['A'], was_written: true }
  expect pair.take_ending(:client)
    == if is_forgotten {
      Ending { reason: :unknown_session, is_from_peer: true, unconfirmed: [back] }
    } else {
      Ending { reason: :closed, is_from_peer: true, unconfirmed: [] }
    }
}
