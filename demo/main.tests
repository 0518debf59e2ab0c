import system { FakeLog, FakeStdout }

test "the phone keeps its place, and then gets its messages back" {
  var stdout = FakeStdout.new()
  code = with Console = edit stdout, Log = FakeLog.new() { main() }
  expect code == 0

  expect stdout.out.utf8_lossy().lines() == [
    "- session opened",
    "server got: Leaving the house",
    "- the Wi-Fi fades, with a message each way still to arrive",
    "- session resumed",
    "- the server closes the old connection",
    "phone got: See you soon",
    "server got: Shall I bring bread?",
    "- the lost message turns up on the old connection, and is ignored",
    "- a long tunnel",
    "phone: the session expired",
    "phone gets back: Nearly there (may have arrived)",
    "phone gets back: Or not (never left)",
    "server: the session expired, with 0 unconfirmed",
  ]
}
