# Notes

## Open questions about the spec
- **What gives when the budget is full?** The spec doesn't say. `send` refuses the new message, so
  that nothing is lost by default. A sender that would rather keep going calls `send_evicting`,
  which hands back the oldest messages, at the risk of a refused resumption.
- **When has a side "handled" a message?** We count it once `receive` has returned it. A program
  that must save a message first does so before it next writes to the connection.
- **Does a session outlive its process?** We took it that only connections break. Sessions are in
  memory, so a restarted server says that it doesn't know the session.

## Rules that must always hold
1. Within a session, I get each message once, and in the order in which it was sent.
2. A reconnection replays just what I missed.
3. A resumption is refused, with the reason, if the peer needs a message that is no longer held or
   claims one that was never sent.
4. A displaced connection can't deliver anything more, and a late, older connection can't displace
   a newer one.
5. No message of mine vanishes: the peer confirms it, or it's still held, or I get it back.
6. A session never holds more than its budget.
7. A session expires when the peer has been silent for the time that I set, and not before. Once it
   has ended, it stays ended.
