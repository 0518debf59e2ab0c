# Notes

## Open questions about the spec
There are none.

## Rules that must always hold
1. Within a session, I get each message once, and in the order in which it was sent. If either end
   is killed at any moment and restores its latest save, the session goes on as after a broken
   connection. A restore undoes the deliveries since the save, so that end gets those again.
2. A reconnection replays just what I missed.
3. A resumption is refused, with the reason, if the peer needs a message that is no longer held or
   claims one that was never sent.
4. A displaced connection can't deliver anything more, and a late, older connection can't displace
   a newer one.
5. No message of mine vanishes: the peer confirms it, or it's still held, or I get it back. If I
   follow README.md, that goes for any message that was ever in a stored save, wherever I'm killed
   and whatever options I restart with.
6. A session never holds more than its budget, which its status shows. Each starts with the one in
   the options. One that I set, or that a restore gives, lasts until I set another, the session
   ends, or I restore a save from before it. Setting one changes nothing else: no other session, and
   not this one's connection, expiry or ending.
7. A session expires when the peer has been silent for the time that I set, and not before. Once it
   has ended, it stays ended, unless I restore a save from before that.
8. My peer never tells me that a session is over while it's still going at that end. A server that
   refused me may later restore a save from before the ending.
9. If resuming keeps finding the same message missing, I'm told, and get back every message that
   wasn't confirmed. That never happens before both the fifth resumption of a run and `expire_after`
   from its first, so a patch of bad signal doesn't cost me my place.
10. Once my session is kept, the peer never gets a message, or has one confirmed, that my latest
    save lacks.
11. A message handed back as not written never arrives, even across restarts, unless a restore
    undoes the ending that handed it back.
12. With a clock that stands still, two idle ends stop writing.

## Other rules that a user would notice

### Messages
- Messages are numbered from 1 in each direction, and `send` returns the number. The peer has
  handled those up to `status().confirmed`.
- A message is handled once `receive` has returned it. A program that must save a message first does
  so before it next writes to the connection.
- If a transport silently loses a last message, that waits until the next message or connection.
- A frame that's out of place, or a gap in the numbers, costs the connection but not the session. A
  repeated message or an old ack is ignored. A farewell that counts a message which was never
  written confirms nothing.

### Connections
- A client's old connection is displaced as soon as it calls `connect`, even if the new one fails.
  `accept` names a `displaced` connection only if it succeeds, and that one still looked alive.
  Otherwise the old connection learns from its own `next_output`.
- A refusal for `superseded` or `bad_greeting` costs only that connection. The client hangs up with
  `:unexpected_frame`, and can resume on another. If someone else has taken the session with its id,
  it may be refused until it expires, and its ending then says `expired`.
- If a welcome to a new session is lost, the client opens another, and the first one expires.

### Endings
- Until a client's time to expire has started, `status().expires_at` is the distant future. After
  `take_ending`, it starts a new session, with the same options.
- `close` doesn't wait for confirmations. To finish cleanly, wait until `status().held_messages` is
  0. With no connection, the peer isn't told, and its end expires. The same goes for a client that
  has yet to write its greeting, or that calls `connect` or `take_ending` before it writes its
  farewell.
- A server has a session that has ended until `take_endings` returns it. Until then, a client that
  asks for it hears why it ended and what was delivered, and a restore of it is `in_use`. Afterward
  the client hears `unknown_session`, and may get back a message that was delivered.
- Expiry, `superseded`, `message_not_held` and `message_never_sent` come before `stalled`. A
  greeting or a welcome that's refused or ignored is no part of a run.
- A stall is judged before the replay, so it ends the session even if that connection would have
  carried the message, or if the connections in the run broke before they replayed it.
- A peer whose release is older than `stalled` can't decode that farewell, so it disconnects. Its
  end then expires, or hears `unknown_session`.

### Budgets
- Lowering either limit of a budget frees the session's spare room, unless it still holds at least
  half of the most messages that it has held since room was last freed. Nothing else frees that room
  while the session lasts.
- A budget that I set is the session's own even if it equals the one in the options, so new options
  don't change it at a restore. Until a save has the budget that a restore gave, another restore
  works it out afresh from its own options.

### Saves
- An ending doesn't wait for a save. `take_ending` and `take_endings` hand it back even if the
  latest save lacks it.
- A session that had ended when it was saved keeps its reason and its marks, however long the
  program was away. It has no connection, so a farewell that it had yet to write is never written.
