// The messages that one end has accepted and the other hasn't confirmed yet.
//
// Messages are numbered from 1, so a count of n means the messages up to and including number n.

pub type Message = List<u8>
pub type Count = Size

// How much a session may hold for replay, at one end. Only the messages' own bytes are counted.
pub data Budget { messages: Size = 10_000, bytes: Size = 1 << 20 } where messages >= 1

// Why a peer's count can't be carried on from.
pub type Mismatch = not_held | never_sent

// A message that's handed back. If it was written to a connection, the peer may or may not have
// handled it. Otherwise the peer has never seen it.
pub data Unconfirmed { number: Count, body: Message, was_written: Bool }

pub type Outbox {
  pub readonly budget: Budget,
  pub readonly held: Deque<Message> = Deque(),
  pub readonly held_bytes: Size = 0,

  // The most messages that were held at once, since spare room was last freed. A Deque keeps room
  // for that many, and doesn't say how much it has.
  most_held: Size = 0,

  pub readonly accepted: Count = 0,
  pub readonly confirmed: Count = 0,

  // The oldest messages, which aren't held any more, since they were confirmed or evicted.
  pub readonly released: Count = 0,

  // How far the latest connection has got. It goes back when a session resumes.
  pub readonly cursor: Count = 0,

  // How far any connection has ever got.
  pub readonly written: Count = 0,

  // Every message that was ever accepted. After a restore, those that the save left out are blank.
  pub readonly log: ProofOnly<List<Message>> = proof_only([]),
}
  claim @confirmed <= @released <= @cursor <= @written <= @accepted
  claim @log.size == @accepted and @held.size == @accepted - @released
  claim @held.items() == @log[@released..]
  claim @held_bytes == @held.items().sum(message => message.size)
  claim @held.size <= @budget.messages and @held_bytes <= @budget.bytes

  // The room that's kept is in line with the budget, whatever was once held.
  claim @held.size <= @most_held <= 2 * @budget.messages

// What a save holds of an Outbox.
pub data OutboxSnapshot {
  held: List<Message>,
  accepted: Count,
  confirmed: Count,
  released: Count,
  cursor: Count,
  written: Count,
} where confirmed <= released <= cursor <= written <= accepted, held.size == accepted - released

// Whether `back` is exactly the messages that come after the first `from`, up to number `to`.
pub spec fn Outbox.hands_back(self, back: [Unconfirmed], from: Int, to: Int) -> Bool {
  0 <= from and to <= @log.size and back.size == to - from and every index, message in back {
    message.number == from + index + 1
      and message.body == @log[from + index]
      and message.was_written == (message.number <= @written)
  }
}

// Whether one more message would fit in the budget, if the first `count` were no longer held.
pub spec fn Outbox.fits_after(self, count: Int, size: Int) -> Bool {
  0 <= count <= @log.size
    and @log.size - count < @budget.messages
    and @log[count..].sum(message => message.size) + size <= @budget.bytes
}

pub spec fn OutboxSnapshot.fits(self, budget: Budget) -> Bool {
  @held.size <= budget.messages and @held.sum(message => message.size) <= budget.bytes
}

pub spec fn Outbox.is_restored(self, snapshot: OutboxSnapshot) -> Bool {
  @held.items() == snapshot.held
    and @accepted == snapshot.accepted
    and @confirmed == snapshot.confirmed
    and @released == snapshot.released
    and @cursor == snapshot.cursor
    and @written == snapshot.written
}

// Whether each of the budget's limits is the larger of the one in `least` and what's held.
pub spec fn Outbox.has_raised(self, least: Budget) -> Bool {
  @budget.messages == max(least.messages, @held.size)
    and @budget.bytes == max(least.bytes, @held_bytes)
}

pub fn Outbox.new(budget: Budget) -> Outbox { Outbox { budget } }

// Returns false if it already holds more than that.
pub fn Outbox.set_budget(edit self, budget: Budget) -> Bool {
  claim if result {
    identical(self, Outbox { ..old self, budget, held: @held, most_held: @most_held })
      and @held.items() == old @held.items()
  } else {
    identical(self, old self)
  }

  if @held.size > budget.messages or @held_bytes > budget.bytes { return false }

  // Freeing room moves every held message, so it waits until more have gone than are left. Else
  // lowering a budget a little at a time would move them all each time.
  is_lower = budget.messages < @budget.messages or budget.bytes < @budget.bytes
  if is_lower and @most_held > 2 * @held.size {
    @held.shrink_to_fit()
    @most_held = @held.size
  }

  @budget = budget
  true
}

pub fn Outbox.has_room(self, size: Size) -> Bool {
  @held.size < @budget.messages and @held_bytes + size <= @budget.bytes
}

pub fn Outbox.push(edit self, body: [u8]) {
  require @has_room(body.size)

  @held.push_back(copy body)
  @most_held = max(@most_held, @held.size)
  @held_bytes += body.size
  @accepted += 1
  @log = proof_only(@log + [body])
}

// Returns the next message for the connection. Its number is the new cursor.
pub fn Outbox.next(edit self) -> Message? {
  if @cursor == @accepted { return none }
  body = copy @held[@cursor - @released]
  @cursor += 1
  @written = max(@written, @cursor)
  body
}

// Lets go of the messages that the peer has handled. A count that's out of date changes nothing.
pub fn Outbox.confirm(edit self, handled: Count) fails Mismatch {
  if handled > @written { fail :never_sent }
  @cursor = max(@cursor, handled)
  for _ in @released..handled { _ = @release_oldest() }
  @confirmed = max(@confirmed, handled)
}

// Carries on from the count that the peer gave on a new connection.
pub fn Outbox.rewind(edit self, handled: Count) fails Mismatch {
  if handled < @released { fail :not_held }
  @confirm(handled)
  @cursor = handled
}

// Evicts as few of the oldest messages as will make room, and returns them. Only those before the
// cursor can go: the peer certainly lacks the others, so the session couldn't go on without them.
// If that isn't enough, it evicts nothing and returns none.
pub fn Outbox.make_room(edit self, size: Size) -> List<Unconfirmed>? {
  claim if result is some(evicted) {
    @has_room(size) and @hands_back(evicted, old @released, @released)
  } else {
    identical(self, old self)
  }

  claim (result is not none) == (old self).fits_after(old @cursor, size)
  claim if @released > old @released { not (old self).fits_after(@released - 1, size) }

  count = try @evictions_needed(size)
  var evicted = List<Unconfirmed>()
  for _ in 0..count { evicted.push(@release_oldest()) }
  evicted
}

fn Outbox.evictions_needed(self, size: Size) -> Size? {
  claim if result is some(needed) {
    @released + needed <= @cursor
      and @held.size - needed < @budget.messages
      and @held.items()[needed..].sum(message => message.size) + size <= @budget.bytes
  }

  claim (result is not none) == @fits_after(@cursor, size)
  claim if result is some(needed) and needed > 0 { not @fits_after(@released + needed - 1, size) }

  var count: Size = 0, bytes_left = @held_bytes
  while @held.size - count >= @budget.messages or bytes_left + size > @budget.bytes {
    decreases @cursor - count
    invariant bytes_left == @held.items()[count..].sum(message => message.size)
    invariant count == 0 or not @fits_after(@released + count - 1, size)

    if @released + count == @cursor { return none }
    bytes_left -= @held[count].size
    count += 1
  }

  count
}

fn Outbox.release_oldest(edit self) -> Unconfirmed {
  require @released < @cursor

  body = @held.pop_front() else panic("a message before the cursor is held until it's released")
  @held_bytes -= body.size
  @released += 1
  Unconfirmed { number: @released, body, was_written: true }
}

// A connection that `may_write` can go on to write every message, and no later save would show it.
pub fn Outbox.snapshot(self, may_write: Bool) -> OutboxSnapshot {
  claim result.held == @log[@released..] and result.accepted == @log.size
  claim result.confirmed == @confirmed and result.released == @released
  claim if may_write {
    result.cursor == @log.size and result.written == @log.size
  } else {
    result.cursor == @cursor and result.written == @written
  }

  OutboxSnapshot {
    held: (copy @held).into_list(),
    accepted: @accepted,
    confirmed: @confirmed,
    released: @released,
    cursor: if may_write { @accepted } else { @cursor },
    written: if may_write { @accepted } else { @written },
  }
}

pub fn OutboxSnapshot.fits_within(self, budget: Budget) -> Bool {
  claim result == @fits(budget)

  var bytes_left = budget.bytes
  for body in @held {
    if body.size > bytes_left { return false }
    bytes_left -= body.size
  }

  @held.size <= budget.messages
}

// Returns `least` with each limit raised to what's held, or none if it has enough room already.
pub fn OutboxSnapshot.room_beyond(self, least: Budget) -> Budget? {
  claim (result is none) == @fits(least)

  if @fits_within(least) { return none }
  Budget { messages: max(least.messages, @held.size), bytes: max(least.bytes, @held_bytes()) }
}

fn OutboxSnapshot.held_bytes(self) -> Size {
  claim result == @held.sum(message => message.size)

  var total: Size = 0
  for body in @held {
    total = Size.of(total + body.size) else panic("the messages are all in memory at once")
  }

  total
}

pub fn Outbox.restore(take snapshot: OutboxSnapshot, budget: Budget) -> Outbox {
  proved require snapshot.fits(budget)

  claim result.is_restored(old snapshot) and result.budget == budget

  Outbox {
    budget,
    held_bytes: snapshot.held_bytes(),
    most_held: snapshot.held.size,
    accepted: snapshot.accepted,
    confirmed: snapshot.confirmed,
    released: snapshot.released,
    cursor: snapshot.cursor,
    written: snapshot.written,
    log: proof_only(range_list(0, snapshot.released).map(_ => Message()) + snapshot.held),
    held: Deque.of(snapshot.held),
  }
}

// Gives up every message that's still held, oldest first.
pub fn Outbox.into_unconfirmed(take self) -> List<Unconfirmed> {
  claim (old self).hands_back(result, old @released, old @accepted)

  var unconfirmed = List<Unconfirmed>()
  for index, body in @held {
    number = @released + index + 1
    unconfirmed.push(Unconfirmed { number, body, was_written: number <= @written })
  }

  unconfirmed
}
