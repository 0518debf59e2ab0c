// This file is only here for its proof that one good connection opens a session, however many
// greetings or welcomes were lost before. A kept client is saved when it asks.

import ./client { Client }
import ./expected
import ./frames { SessionId }
import ./server { Server }

pub fn open(edit client: Client, edit server: Server, fresh_id: SessionId, now: MonotonicTime) {
  proved require client.session() is none and not expected.is_over(client.end(), now)

  // Both ends are connected, in the same session.
  claim client.session() == fresh_id and client.end().link is :up
  claim server.end(fresh_id) is some(end) and end.link is :up

  // The client still has all that it queued, and will write the first message next.
  claim client.end().outbox.log == (old client).end().outbox.log and client.end().outbox.cursor == 0

  near = client.connect(now)
  var output = client.next_output(near, now)
  if output is :save {
    _ = client.save(now)
    output = client.next_output(near, now)
  }

  :write(greeting) = output else return
  accepted = server.accept(greeting, fresh_id, now) catch _ { return }
  :write(welcome) = server.next_output(accepted.connection, now) else return
  _ = client.receive(near, welcome, now)
}
