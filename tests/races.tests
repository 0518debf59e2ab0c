// A real server has a task for each connection, and they all share one Server.

import resumable { Frame, Message, Server, ServerConnection }
import sim
import tasks
import ./pair { session, spare }

type Host { server: Server = Server(), inbox: List<Message> = [], newest: Size = 0 }

shared port Hosted = Host { greet, hear, delivered }

fn Host.greet(edit self, attempt: Size, now: MonotonicTime) -> ServerConnection? {
  accepted = @server.accept(:resume(session, attempt, 0), spare, now) catch refusal {
    expect refusal.reason == :superseded and attempt < @newest
    return none
  }

  expect attempt > @newest
  @newest = attempt
  _ = @server.next_output(accepted.connection, now)
  accepted.connection
}

fn Host.hear(
  edit self,
  attempt: Size,
  connection: ServerConnection,
  frame: Frame,
  now: MonotonicTime,
) {
  body = @server.receive(connection, frame, now) else return
  expect attempt == @newest
  @inbox.push(body)
}

fn Host.delivered(self) -> List<Message> { @inbox }

fn serve(attempt: Size) {
  _ = tasks.sleep(Sim.below(5) * 1ms)
  connection = Hosted.greet(attempt, Clock.monotonic()) else return
  for number in 1..=4 {
    _ = tasks.sleep(Sim.below(3) * 1ms)
    Hosted.hear(attempt, connection, :message(number, [u8(number)], 0), Clock.monotonic())
  }
}

test "when three connections race to resume and replay, each message is delivered once" {
  var host = Host {}
  _ = host.server.accept(:open, session, Clock.monotonic())
  with Hosted = take host {
    simulate(only: [], () => { _ = tasks.map([1, 2, 3], attempt => serve(attempt)) })
    expect Hosted.delivered() == [[1], [2], [3], [4]]
  }
}
