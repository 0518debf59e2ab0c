// When two ends with nothing to say ping each other.

import resumable { Options }
import ./pair { Pair, Side, at }

test "with the shortest drop_after, an end waits for it and then hangs up" {
  side = each(Side.all)
  var pair = Pair(Options { drop_after: 1us })
  for _ in 0..3 { expect pair.output(side) == :wait_until(at(1us)) }
  pair.now = at(1us)
  expect pair.output(side) == :hang_up(:silent)
}

test "with any longer one, it pings halfway" {
  side = each(Side.all)
  (drop_after, halfway) = each((2us, 1us), (3us, 1us), (4us, 2us), (5us, 2us))
  var pair = Pair(Options { drop_after })
  expect pair.output(side) == :wait_until(at(halfway))
  pair.now = at(halfway)
  expect pair.output(side) == :write(:ping(0))
}
