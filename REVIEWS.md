# Reviews

## 2027-01-06, at beef40a
**No bug found.** The cases under "For the owner to decide" follow the rules as they're written, but
could hurt a user.

### What I tried
All from another project that imports the package:
- 100,000 random runs of 300 steps, with both ends kept: sends, evictions, changes of budget, broken
  connections, kills and damaged saves. All 3 million deliveries were in order, and none was confirmed
  before it was saved. Every budget was the expected one, and every damaged save was refused. The
  69,000 runs that evicted nothing the peer could need got every message through.
- Saving, restoring and delivering 3 million empty messages (1 s), one of 500 MB (3 s), and 2.25 GB
  in 450 messages (11 s).
- A budget of 0 bytes, the shortest and longest `expire_after`, and both extremes of `away`.
- README.md's two programs, which print what it says.

### For the owner to decide
I saw each of these, and the worst come first. A budget of 10/1,000 is 10 messages and 1,000 bytes.
1. **A peer can stop its budget from being lowered** (NOTES.md's first question). I raised a session
   from 10/1,000 to 50,000/64 MiB, and sent 11 messages. The peer pinged each second and confirmed
   none. Setting 10/1,000 again failed as `over_budget` every second for an hour, while further sends
   took the session to 36 MB. So someone who signs out can keep their room until you close the
   session. Should the smaller budget apply to new sends at once?
2. **A busy kept session may never write.** Each store took 50 ms, and one message was queued during
   it, as another task might. `next_output` answered `:save` 6,000 times, and wrote nothing, not even
   a greeting on 9 new connections. The session expired at 300s, and handed all 6,000 back. README.md
   holds back only writes during a store. Should it hold back `send` and `receive` too?
3. **A budget of 0 messages panics where the caller builds it,** and gives no `BudgetError`. Shrinking
   to fit, with a budget of `held_messages` and `held_bytes` from `status`, ended my program when the
   session held nothing. README.md now gives the limit. Should 0 be allowed, or refused with a reason?
4. **A restart can give back room that was taken away** (NOTES.md's second and third questions). I
   set 50,000/64 MiB, saved, and set 10/1,000. No save was asked for, and the restored session had
   50,000/64 MiB, even with options of 5/500.
5. **A large budget makes a kept session's replay slow.** With 50,000 messages of 1,000 bytes held,
   which README.md's sample budget allows, I asked for output after each of 200 one-byte deliveries.
   That made 200 saves, of 10 GB in all, in 9 s without storing them.
6. **A restore can expire a session that heard its peer 15s ago.** A client was silent for 295s, saved
   before its greeting, and was welcomed. No frame was due, so it asked for no other save. Killed 10s
   later, and restored after 5s away, it had expired. Should a welcome ask for a save at once?
7. **After a restore, `send_evicting` can evict a message that never left.** A connected client with
   2/100 queued A and B, and was saved. An evicting send of C was `full`. After a restore it evicted A,
   and resuming ended the session as `message_not_held`. Likewise, a restored server let its peer
   confirm a message that never left.
8. **A connection from before a restore can be taken for a new one,** if the program restores without
   exiting. I saved a client, connected, restored it and resumed. `disconnect` of the earlier
   connection then dropped the new one.

Two gaps that the owner has already settled are as NOTES.md says. A message handed back as not
written arrives if a restore undoes that ending. Someone who has a session's id can lock its client
out with a high attempt number, and that outlives a restart.

### What README.md calls proved
I read each sentence against its claims, and corrected these:
- That a refusal counts every delivery of a session that isn't kept is only tested. In a copy where
  it counted none, all 289 claims were still proved.
- That an unsaved session asks for a save *only* when a frame is due is only tested. The claim and the
  code share the helper that says what's due. A copy that always asked broke no claim about saving,
  though one proof in src/catching_up.stet reached its search limit.
- "Only `set_budget` changes it", "Nothing vanishes", "Displacing" and "never written" didn't say
  what a restore does to them.
- The list of panics left out a budget of 0 messages.
