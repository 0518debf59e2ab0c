# Notes

## Open questions about the spec
- **Should a session that makes no progress expire?** Only silence expires one. So a message that
  always takes longer than `drop_after` to cross is replayed for ever, and never handed back. With
  the defaults, that's 1 MiB at under 35 KB/s.

## Rules that must always hold
1. Within a session, I get each message once, and in the order in which it was sent.
2. A reconnection replays just what I missed.
3. A resumption is refused, with the reason, if the peer needs a message that is no longer held or
   claims one that was never sent.
4. A displaced connection can't deliver anything more, and a late, older connection can't displace
   a newer one.
5. No message of mine vanishes: the peer confirms it, or it's still held, or I get it back.
6. A session never holds more than its budget.
7. A session expires when the peer has been silent for the time that I set, and not before. Once it
   has ended, it stays ended.
8. My peer never tells me that a session is over while it's still going at that end.

## Other rules that a user would notice
- Messages are numbered from 1 in each direction, and `send` returns the number. The peer has handled
  those up to `status().confirmed`.
- A message is handled once `receive` has returned it. A program that must save a message first does
  so before it next writes to the connection.
- Sessions are in memory only, so a restarted server says that it doesn't know the session.
- If a transport silently loses a last message, that waits until the next message or connection.
- A client's old connection is displaced as soon as it calls `connect`, even if the new one fails.
- A frame that's out of place, or a gap in the numbers, costs the connection but not the session. A
  repeated message or an old ack is ignored. An ack, a ping or a message that counts one never
  written ends the session. A farewell that does so confirms nothing.
- A refusal for `superseded` or `bad_greeting` costs only that connection. The client hangs up with
  `:unexpected_frame`, and can resume on another. If someone else has taken the session with its id,
  it may be refused until it expires, and its ending then says `expired`.
- `send_evicting` never evicts a message that the peer certainly lacks, so it can still be `:full`.
- `close` doesn't wait for confirmations. To finish cleanly, wait until `status().held_messages` is 0.
  With no connection, the peer isn't told, and its end expires. The same goes for a client that has
  yet to write its greeting, or that calls `connect` or `take_ending` before it writes its farewell.
- `accept` names a `displaced` connection only if it succeeds, and that one still looked alive.
  Otherwise the old connection learns from its own `next_output`.
- A client's time to expire starts with its first message or its first welcome. Until then,
  `status().expires_at` is the distant future. After `take_ending`, it starts a new session, with the
  same options.
- On a new connection, only a welcome into the client's own session puts off its expiry.
- If a welcome to a new session is lost, the client opens another, and the first one expires.
- Once `take_endings` has returned a session, a client that asks for it hears `unknown_session`.
