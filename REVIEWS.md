# Reviews

## 2027-01-06, at beef40a
**No bug found.** The cases under "For the owner to decide" follow the rules as they're written, but
could hurt a user.

### What I tried
All from another project that imports the package:
- 100,000 random runs of 300 steps, with both ends kept: sends, evictions, changes of budget, broken
  connections, kills and damaged saves. All 3 million deliveries were in order, and none was confirmed
  before it was saved. Every budget was the expected one, and every damaged save was refused. The
  69,000 runs that evicted nothing the peer could need got every message through.
- Saving, restoring and delivering 3 million empty messages (1 s), one of 500 MB (3 s), and 2.25 GB
  in 450 messages (11 s).
- A budget of 0 bytes, the shortest and longest `expire_after`, and both extremes of `away`.
- README.md's two programs, which print what it says.

### For the owner to decide
I saw each of these, and the worst come first. A budget of 10/1,000 is 10 messages and 1,000 bytes.
1. **A peer can stop its budget from being lowered** (NOTES.md's first question). I raised a session
   from 10/1,000 to 50,000/64 MiB, and sent 11 messages. The peer pinged each second and confirmed
   none. Setting 10/1,000 again failed as `over_budget` every second for an hour, while further sends
   took the session to 36 MB. So someone who signs out can keep their room until you close the
   session. Should the smaller budget apply to new sends at once?
2. **A busy kept session may never write.** Each store took 50 ms, and one message was queued during
   it, as another task might. `next_output` answered `:save` 6,000 times, and wrote nothing, not even
   a greeting on 9 new connections. The session expired at 300s, and handed all 6,000 back. README.md
   holds back only writes during a store. Should it hold back `send` and `receive` too?
3. **A budget of 0 messages panics where the caller builds it,** and gives no `BudgetError`. Shrinking
   to fit, with a budget of `held_messages` and `held_bytes` from `status`, ended my program when the
   session held nothing. README.md now gives the limit. Should 0 be allowed, or refused with a reason?
4. **A restart can give back room that was taken away** (NOTES.md's second and third questions). I
   set 50,000/64 MiB, saved, and set 10/1,000. No save was asked for, and the restored session had
   50,000/64 MiB, even with options of 5/500.
5. **A large budget makes a kept session's replay slow.** With 50,000 messages of 1,000 bytes held,
   which README.md's sample budget allows, I asked for output after each of 200 one-byte deliveries.
   That made 200 saves, of 10 GB in all, in 9 s without storing them.
6. **A restore can expire a session that heard its peer 15s ago.** A client was silent for 295s, saved
   before its greeting, and was welcomed. No frame was due, so it asked for no other save. Killed 10s
   later, and restored after 5s away, it had expired. Should a welcome ask for a save at once?
7. **After a restore, `send_evicting` can evict a message that never left.** A connected client with
   2/100 queued A and B, and was saved. An evicting send of C was `full`. After a restore it evicted A,
   and resuming ended the session as `message_not_held`. Likewise, a restored server let its peer
   confirm a message that never left.
8. **A connection from before a restore can be taken for a new one,** if the program restores without
   exiting. I saved a client, connected, restored it and resumed. `disconnect` of the earlier
   connection then dropped the new one.

Two gaps that the owner has already settled are as NOTES.md says. A message handed back as not
written arrives if a restore undoes that ending. Someone who has a session's id can lock its client
out with a high attempt number, and that outlives a restart.

### What README.md calls proved
I read each sentence against its claims, and corrected these:
- That a refusal counts every delivery of a session that isn't kept is only tested. In a copy where
  it counted none, all 289 claims were still proved.
- That an unsaved session asks for a save *only* when a frame is due is only tested. The claim and the
  code share the helper that says what's due. A copy that always asked broke no claim about saving,
  though one proof in src/catching_up.stet reached its search limit.
- "Only `set_budget` changes it", "Nothing vanishes", "Displacing" and "never written" didn't say
  what a restore does to them.
- The list of panics left out a budget of 0 messages.

## 2027-01-06, again, at 6e67b23
**No bug found.** I looked where the review above didn't: timing, hostile input, earlier releases,
memory, and following README.md to the letter. I didn't check again what README.md calls proved.

### What I tried
All from other projects that import the package:
- 20,000 runs over simulated links with delay and limited speed. The two ends had different timeouts
  and budgets, and each woke only for a frame, a send or its `:wait_until`. In half of the runs,
  connections died silently. All 21 million messages arrived once and in order, over 121,000
  resumptions. In the runs where no connection died, neither end ever hung up.
- 20 million damaged frames, 2 MB runs of each byte, 200,000 runs against a peer that sends any frame
  with counts up to 2^56, and altered saves with a correct checksum. Messages held frames and saves.
  Nothing panicked, and a bystander's session never changed.
- Earlier releases. Before `set_budget` (9a3486d) and before saves (a1a7def), those 20,000 runs write
  the same frames at the same times. Against 9a3486d, 167,000 saves with no budget of their own have
  the same bytes, and the median times of three large runs are within 6%.
- A million sessions with ids in each of four patterns, half of them expiring at the same instant
  (0.4 s), and 2 million evicting sends with a million messages held (0.1 s). With that many held, an
  evicting send that's refused as `full` can take 4 ms.

### For the owner to decide
I saw each of these, and the worst come first. The numbers go on from the list above.

9. **A kill just after an ending loses the messages that it handed back.** README.md says to save a
   client, or delete a server's save, before acting on the ending. A client expired with one message
   that never left. I took its ending, saved and restored it, and it had no message and no ending.
   Should README.md say to store the ending's messages in that same write?
10. **Moving to a small budget for strangers can cost existing sessions.** A server with the defaults
    saved a session with 11 messages. All were then confirmed, which asks for no save. Restarted with
    options of 10/1,000, `restore` failed as `over_budget`, `set_budget` failed as `unknown_session`,
    and the client's session ended. An hour's `away` was `over_budget` too, so nothing was handed back.
    Should `restore` take a budget, or README.md say to set each one and save before that change?
11. **Following README.md's rule for `:hang_up` can reconnect for ever.** It says that a client "calls
    `take_ending`, and connects again", whatever the reason. With a task for each connection, the
    displaced one then displaces its successor, and so on. One change of network, with dials of 200 ms,
    made 18,000 connections in an hour, though messages still arrived. Where each was displaced before
    its greeting, the session expired. Should that rule leave out `:displaced`?
12. **A session keeps its memory after its budget is lowered.** I raised 1,000 sessions to
    50,000/64 MiB, queued 50,000 one-byte messages in each, had them all confirmed, and set 10/1,000
    again. All held nothing, yet the program grew to 1.5 GB. It stayed within 14 MB if I ended each
    session in turn. Should lowering a budget give that back?
13. **Going back a release loses every session whose budget was ever set.** 9a3486d refused such a save
    as `damaged`, even after I'd set the default budget again. NOTES.md says so, but README.md doesn't,
    and no call returns a session to the options' budget.
14. **Raising `drop_after` at one end may not let a slow message through.** A client's message took
    40s to cross. With 2m at either end and 30s at the other, the session stalled at 330s. With 2m at
    both, it arrived. Should "Allow time for your largest frame to cross" say "at both ends"?
15. **A lost farewell can make a delivered message look undelivered.** A server delivered a message
    and closed the session, and its farewell was lost. Resuming 1s later, the client heard `closed`,
    and got nothing back. If `take_endings` had run in between, it heard `unknown_session`, and got the
    message back, so it might send it twice. Should a server remember an ending's count for a while?

Five other gaps are as README.md, NOTES.md or a comment warns:
- A last message that the transport silently lost was still waiting after a day, while connected.
- A client that was idle but connected for 10 minutes was restored as expired, with `away` counted
  from its save.
- A client that resumed before the server's `restore` lost its session.
- A session with a budget of 10/10 was delivered a message of 100 MiB, since a budget is only for sends.
- One Client took another's connection for its own, and delivered its message.
