// This file is only here for its proof, which kills two real ends and restores their latest saves.
//
// A Direction follows one direction of a session, and either end may be the sender. Its claims hold
// after any calls of its methods, in any order. The network keeps every frame that was written, and
// a read picks any of them. So frames may be lost, repeated and reordered, and they outlive the
// program that wrote them. Each application stores its own state with each save, so a restart takes
// that back too.

import ./endpoint { End, Endpoint, Save, Snapshot }
import ./frames { Frame, SessionId }
import ./options { Options }
import ./outbox { Budget, Count, Message, Unconfirmed }

// Anything that can happen to an end, besides sending, frames and restarts.
pub type Event =
  | advance(MonotonicTime)
  | dial
  | disconnect(Count)
  | close
  | set_budget(Budget)
  | save

type Program { end: Endpoint, save: Save? = none }
  claim if @save is some(save) { is_behind(save.snapshot, @end) } else { @end.keeping is :not_kept }
  claim if @end.link is :up | :welcoming(_) { @end.session is not none }

// While an end is saved, its save has each message that it could write, marked as written.
spec fn is_behind(save: Snapshot, end: Endpoint) -> Bool {
  end.keeping is not :not_kept
    and save.handled == end.handled_for_good()
    and save.outbox.accepted <= end.outbox.accepted
    and save.outbox.confirmed <= end.outbox.confirmed
    and (end.keeping is not :saved
      or end.link is not :up | :welcoming(_)
      or save.outbox.written == end.outbox.accepted)
}

pub type Direction {
  sender: Program,
  receiver: Program,

  // What the two applications saw. `returned` is from the sender's ending.
  sent: List<Message> = [],
  delivered: List<Message> = [],
  returned: List<Unconfirmed> = [],

  // All that each end ever wrote, and the highest number of any message from the sender.
  forth: List<Frame> = [],
  back: List<Frame> = [],
  reached: Count = 0,
}
  // What's delivered is what was sent, with nothing repeated, skipped or out of order.
  claim @delivered.is_prefix_of(@sent)

  // The sender holds every message that it hasn't let go, and so does its save.
  claim @sender.end.outbox.accepted == @sent.size
  claim every index in @sender.end.outbox.released..@sent.size {
    @sender.end.outbox.log[index] == @sent[index]
  }
  claim if @sender.save is some(save) {
    outbox = save.snapshot.outbox
    every index, body in outbox.held { body == @sent.get(outbox.released + index) }
  }

  // No message leaves unless the sender's latest save has it, marked as written.
  claim every frame in @forth {
    if frame is :message(number, body, _) {
      1 <= number <= @reached and body == @sent.get(number - 1)
    }
  }
  claim @delivered.size <= @reached <= @sender.end.outbox.written
  claim if @sender.save is some(save) { @reached <= save.snapshot.outbox.written }

  // No message is confirmed unless the receiver's latest save has its delivery.
  claim @receiver.end.handled == @delivered.size
  claim every frame in @back { frame.handled_count() <= @receiver.lasting_deliveries() }
  claim @sender.end.outbox.confirmed <= @receiver.lasting_deliveries()

  // A message that's handed back as not written has never left, and never does.
  claim every message in @returned { message.was_written or message.number > @reached }
  claim @returned.size == 0 or @sender.end.end is not none

  // So the sender never finds that its peer has a message which it doesn't remember writing.
  claim not is_caught_out(@sender.end.end) and not is_caught_out(@sender.save?.snapshot.end)

spec fn is_caught_out(end: End?) -> Bool {
  end == End { reason: :message_never_sent, is_from_peer: false }
}

spec fn Program.lasting_deliveries(self) -> Int { @save?.snapshot.handled else @end.handled }

fn Program.new(
  is_client: Bool,
  session: SessionId,
  options: Options,
  now: MonotonicTime,
) -> Program {
  Program {
    end: if is_client { Endpoint(options, now) } else { Endpoint.opened(session, options, now) },
  }
}

fn Program.undergo(edit self, event: Event) {
  match event {
    :advance(now) => @end.advance(now)
    :dial => @end.dial()
    :disconnect(attempt) => @end.disconnect(attempt)
    :close => @end.close()
    :set_budget(budget) => @end.set_budget(budget) catch _ {}
    :save => @save = @end.save()
  }
}

// Returns whether the message was taken.
fn Program.send(edit self, body: [u8], may_evict: Bool) -> Bool {
  if may_evict {
    _ = @end.send_evicting(body) catch _ { return false }
  } else {
    _ = @end.send(body) catch _ { return false }
  }

  true
}

// Returns the farewell, if the greeting is refused.
fn Program.accept(edit self, greeting: Frame) -> Frame? {
  :resume(session, attempt, handled) = greeting else return none
  if @end.session != session { return none }
  @end.resume(session, attempt, handled) catch reason {
    return :end(reason, @end.handled_for_good())
  }

  none
}

// Returns the snapshot that it restored, if it had a save.
fn Program.restart(edit self, options: Options, now: MonotonicTime, away: Duration) -> Snapshot? {
  // No budget that's set, and no options, can lock a program out of its own save.
  claim if old @save is not none { result is not none }

  save = copy try @save
  @end = Endpoint.restore(save, options, now, away)
  save.snapshot
}

pub fn Direction.new(
  is_from_client: Bool,
  session: SessionId,
  at_sender: Options,
  at_receiver: Options,
  now: MonotonicTime,
) -> Direction {
  Direction {
    sender: Program(is_from_client, session, at_sender, now),
    receiver: Program(not is_from_client, session, at_receiver, now),
  }
}

pub fn Direction.sender_undergoes(edit self, event: Event) { @sender.undergo(event) }

pub fn Direction.sender_sends(edit self, body: Message, may_evict: Bool) {
  if @sender.send(body, may_evict) { @sent.push(body) }
}

pub fn Direction.sender_writes(edit self, attempt: Count) {
  :write(frame) = @sender.end.next_output(attempt) else return
  if frame is :message(number, _, _) { @reached = max(@reached, number) }
  @forth.push(frame)
}

pub fn Direction.sender_accepts(edit self, pick: Size) {
  greeting = @back.get(pick) else return
  if @sender.accept(greeting) is some(farewell) { @forth.push(farewell) }
}

pub fn Direction.sender_reads(edit self, attempt: Count, pick: Size) {
  if @back.get(pick) is some(frame) { _ = @sender.end.receive(attempt, frame) }
}

pub fn Direction.sender_takes_ending(edit self) {
  if @sender.end.end is not none { @returned = (copy @sender.end).into_ending().unconfirmed }
}

// The application forgets an ending only if that came after the save.
pub fn Direction.sender_restarts(edit self, options: Options, now: MonotonicTime, away: Duration) {
  snapshot = @sender.restart(options, now, away) else return
  @sent.truncate(snapshot.outbox.accepted)
  if snapshot.end is none { @returned.clear() }
}

pub fn Direction.receiver_undergoes(edit self, event: Event) { @receiver.undergo(event) }

pub fn Direction.receiver_sends(edit self, body: Message, may_evict: Bool) {
  _ = @receiver.send(body, may_evict)
}

pub fn Direction.receiver_writes(edit self, attempt: Count) {
  if @receiver.end.next_output(attempt) is :write(frame) { @back.push(frame) }
}

pub fn Direction.receiver_accepts(edit self, pick: Size) {
  greeting = @forth.get(pick) else return
  if @receiver.accept(greeting) is some(farewell) { @back.push(farewell) }
}

pub fn Direction.receiver_reads(edit self, attempt: Count, pick: Size) {
  frame = @forth.get(pick) else return
  if @receiver.end.receive(attempt, frame) is some(body) { @delivered.push(body) }
}

pub fn Direction.receiver_restarts(
  edit self,
  options: Options,
  now: MonotonicTime,
  away: Duration,
) {
  snapshot = @receiver.restart(options, now, away) else return
  @delivered.truncate(snapshot.handled)
}
