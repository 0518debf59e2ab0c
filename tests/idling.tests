// When two ends with nothing to say ping each other.

import resumable { Client, Options, Server }
import ./pair { Pair, Side, at }

test "with the shortest drop_after, an end waits for it and then hangs up" {
  side = each(Side.all)
  var pair = Pair(Options { drop_after: 1us })
  for _ in 0..3 { expect pair.output(side) == :wait_until(at(1us)) }
  pair.now = at(1us)
  expect pair.output(side) == :hang_up(:silent)
}

test "with any longer one, it pings halfway" {
  side = each(Side.all)
  (drop_after, halfway) = each((2us, 1us), (3us, 1us), (4us, 2us), (5us, 2us))
  var pair = Pair(Options { drop_after })
  expect pair.output(side) == :wait_until(at(halfway))
  pair.now = at(halfway)
  expect pair.output(side) == :write(:ping(0))
}

// Carries frames both ways for 100 rounds, and counts them.
fn Pair.count_frames(edit self) -> Size {
  var frames = 0
  for _ in 0..100 {
    for side in Side.all {
      output = @output(side)
      if output is :save { @save(side) }
      :write(frame) = output else continue
      _ = @receive(side.peer(), frame)
      frames += 1
    }
  }

  frames
}

const longest = Duration.from_ms(Int.max_value())

type Timeout = Duration where it > 0s

fn expect_to_fall_quiet(timeouts: [Timeout; 2], start: MonotonicTime, pauses: [Duration]) {
  var pair = Pair()
  pair.client = Client(Options { drop_after: timeouts[0], expire_after: longest })
  pair.server = Server(Options { drop_after: timeouts[1], expire_after: longest })
  pair.now = start
  if each(false, true) { pair.save(:client) }
  pair.resume()
  expect pair.count_frames() == 0

  // At most, each end pings and the other answers.
  for pause in pauses {
    pair.now += pause
    expect pair.count_frames() <= 4
  }
}

test "two idle ends stop writing whenever the clock stands still" (
  timeouts: [Timeout; 2],
  start: MonotonicTime,
  pauses: [Duration; 4],
) {
  expect_to_fall_quiet(timeouts, start, pauses)
}

test "even with the shortest or longest timeouts, and at either end of the clock" {
  timeouts: [Timeout; 2] = [each(1us, 2us, 30s, longest), each(1us, 2us, 30s, longest)]
  last = MonotonicTime.distant_future()
  expect_to_fall_quiet(timeouts, start: each(at(0s), last - 1us, last), pauses: [1us, 1us, 15s])
}
