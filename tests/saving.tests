// When a kept session asks for a save.

import resumable { Client, Ending, Frame, Refusal, Unconfirmed }
import ./pair { Pair, Side, at, session, spare, written }

test "queued messages wait for a save, however often I ask" {
  side = each(Side.all)
  var pair = Pair()
  pair.save(side)
  for body in ["A", "B"] { pair.send(side, body) }
  for _ in 0..3 { expect pair.output(side) == :save }
  pair.save(side)
  expect pair.output(side) == :write(:message(1, ['A'], 0))
  expect pair.output(side) == :write(:message(2, ['B'], 0))
}

test "so does a message that evicts" {
  var pair = Pair()
  pair.save(:client)
  _ = pair.client.send_evicting("A", pair.now)
  expect pair.output(:client) == :save
}

test "a delivery isn't confirmed before it's saved" {
  side = each(Side.all)
  var pair = Pair()
  pair.save(side)
  pair.send(side.peer(), "A")
  expect pair.carry(side.peer()) == ['A']
  expect pair.output(side) == :save
  pair.save(side)
  expect pair.output(side) == :write(:ack(1))
}

test "a greeting, a welcome and a replay each wait for a save" {
  var pair = Pair()
  pair.send(:client, "A")
  for side in Side.all { pair.save(side) }
  pair.near = pair.client.connect(pair.now)
  expect pair.output(:client) == :save
  pair.save(:client)
  pair.far = pair.server.accept(written(pair.output(:client)), spare, pair.now).connection
  expect pair.output(:server) == :save
  pair.save(:server)
  _ = pair.carry(:server)
  expect pair.output(:client) == :save
  pair.save(:client)
  expect pair.carry(:client) == ['A']
}

test "a welcome waits for a save, but a hang-up doesn't, and a ping stays due" {
  var pair = Pair()
  pair.save(:client)
  older = pair.near
  pair.resume()
  expect pair.client.next_output(older, pair.now) == :hang_up(:displaced)
  expect pair.output(:client) == :save
  pair.now = at(15s)
  expect pair.output(:client) == :save

  if each(true, false) {
    pair.save(:client)
    expect pair.output(:client) == :write(:ping(0))
  } else {
    pair.now = at(30s)
    expect pair.output(:client) == :hang_up(:silent)
  }
}

test "a kept client's first welcome asks for a save too" {
  var pair = Pair()
  pair.client = Client()
  pair.save(:client)
  pair.resume()
  expect pair.output(:client) == :save
  pair.save(:client)
  expect pair.output(:client) == :wait_until(at(15s))
}

test "short of a welcome, an unsaved client with no frame due waits or hangs up" {
  var pair = Pair()
  pair.save(:client)
  pair.resume()
  pair.disconnect(:client)
  expect pair.output(:client) == :hang_up(:disconnected)
  _ = pair.greet()
  pair.send(:client, "A")
  expect pair.output(:client) == :wait_until(at(30s))
}

test "nothing else leaves a session unsaved" {
  var pair = Pair()
  for side in Side.all {
    pair.send(side, "A")
    _ = pair.carry(side)
  }

  pair.save(:server)
  frame: Frame = each(:ack(1), :ping(0), :message(1, ['A'], 1))
  expect pair.receive(:server, frame) is none
  expect pair.send(:server, "x".repeat(2 << 20)) fails :too_large
  expect pair.server.accept(:resume(session, 0, 0), spare, pair.now) fails Refusal { .. }
  _ = pair.server.accept(:open, spare, pair.now)
  _ = pair.server.take_endings(pair.now)
  pair.now = at(15s)
  expect pair.output(:server) == :write(:ping(1))
}

test "saving one session doesn't keep the server's others" {
  var pair = Pair()
  pair.save(:server)
  other = pair.server.accept(:open, spare, pair.now).connection
  expect pair.server.next_output(other, pair.now) == :write(:welcome(spare, 0))
}

test "a refusal's farewell counts only the deliveries in the latest save" {
  var pair = Pair()
  for body in ["A", "B"] { pair.send(:client, body) }
  expect pair.carry(:client) == ['A']
  pair.save(:server)
  expect pair.carry(:client) == ['B']
  pair.close(:server)
  is_saved_again = each(false, true)
  if is_saved_again { pair.save(:server) }

  _ = pair.resume() catch Refusal(refusal) {
    expect refusal.farewell() == :end(:closed, if is_saved_again { 2 } else { 1 })
    _ = pair.receive(:client, refusal.farewell())
  }

  back = Unconfirmed { number: 2, body: ['B'], was_written: true }
  expect pair.client.take_ending(pair.now) == Ending {
    reason: :closed,
    is_from_peer: true,
    unconfirmed: if is_saved_again { [] } else { [back] },
  }
}

test "kept ends idle without saves, but a farewell and the next session's greeting need one" {
  var pair = Pair(), frames = 0
  for side in Side.all { pair.save(side) }
  for _ in 0..3600 {
    pair.now += 1s
    for side in Side.all {
      output = pair.output(side)
      expect output is :write(:ping(_) | :ack(_)) | :wait_until(_)
      :write(frame) = output else continue
      _ = pair.receive(side.peer(), frame)
      frames += 1
    }
  }

  expect frames >= 400
  pair.close(:client)
  expect pair.output(:client) == :save
  pair.save(:client)
  expect pair.output(:client) == :write(:end(:closed, 0))
  expect pair.client.take_ending(pair.now)?.reason == :closed
  pair.near = pair.client.connect(pair.now)
  expect pair.output(:client) == :save
  pair.save(:client)
  expect pair.output(:client) == :write(:open)
}

test "a server keeps a closed session until it has been saved, and has told its client" {
  var pair = Pair()
  pair.save(:server)
  pair.close(:server)
  expect pair.output(:server) == :save and pair.server.take_endings(pair.now) == []
  expect pair.next_frame(:server) == :end(:closed, 0)
  expect pair.server.take_endings(pair.now).size == 1
}

test "a frame that's taken straight after a save gets through, whatever is queued during the store" {
  var pair = Pair()
  pair.save(:client)
  pair.send(:client, "A")
  expect pair.output(:client) == :save
  pair.save(:client)
  frame = written(pair.output(:client))
  expect frame == :message(1, ['A'], 0)

  pair.send(:client, "B")
  expect pair.output(:client) == :save
  expect pair.receive(:server, frame) == ['A']
  pair.save(:client)
  expect pair.output(:client) == :write(:message(2, ['B'], 0))
}
