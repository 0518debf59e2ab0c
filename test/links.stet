// The handshake that both scripts make. This file has no main, so it isn't a script itself.

import resumable { Client, ClientConnection, Server, ServerConnection, SessionId }

// The two ends of one connection.
pub data Link { near: ClientConnection, far: ServerConnection }

// Opens the client's session, or resumes it. A client that's kept is saved before its greeting.
pub fn connect(
  edit client: Client,
  edit server: Server,
  now: MonotonicTime,
  is_kept: Bool = false,
) -> Link {
  near = client.connect(now)
  if is_kept { _ = client.save(now) }
  :write(greeting) = client.next_output(near, now) else panic("no greeting")
  fresh_id = SessionId { high: 0, low: u64(server.session_count()) }
  far = server.accept(greeting, fresh_id, now).connection
  :write(welcome) = server.next_output(far, now) else panic("no welcome")
  _ = client.receive(near, welcome, now)
  Link { near, far }
}
