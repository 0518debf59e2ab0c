// One end of a session. A client has one of these, and a server has one for each session.
//
// A connection is known by its attempt number. Only the latest one is listened to or written to.
// Time passes only in `advance`, which callers run before anything else.

part endpoint/connecting, endpoint/ending, endpoint/status, endpoint/timing, saving

import ./answers { BudgetError, Ending, HangUp, Output, SendError, Sent, State, Status }
import ./frames { Frame, Reason, SessionId }
import ./options { Options }
import ./outbox { Budget, Count, Message, Mismatch, Outbox, OutboxSnapshot, Unconfirmed }
import ./runs { Resumption, RunSnapshot, Runs, has_stalled }

pub data End { reason: Reason, is_from_peer: Bool }

// The state of the latest connection.
pub type Link =
  | down(HangUp)
  | dialing  // A client has yet to write its greeting.
  | awaiting_welcome
  | welcoming(SessionId)  // A server has yet to write its welcome.
  | up
  | leaving(Reason)  // The session has ended, and the peer has yet to be told.

pub type Endpoint {
  pub readonly options: Options,
  pub readonly outbox: Outbox,
  pub readonly session: SessionId? = none,
  pub readonly attempt: Count = 0,
  pub readonly link: Link = :down(:disconnected),
  pub readonly end: End? = none,

  // Whether the outbox's budget is this session's own, and didn't come from the options.
  pub readonly has_own_budget: Bool = false,

  // How many of the peer's messages have been delivered.
  pub readonly handled: Count = 0,
  owes_ack: Bool = false,

  // The latest time that a caller has given.
  pub readonly now: MonotonicTime,

  // When the peer was last heard from, or else when this end was first used.
  pub readonly heard_at: MonotonicTime,

  // The silence that a restored session brings with it. It can't be taken off `heard_at`, since the
  // new clock may not go back that far.
  pub readonly prior_silence: Duration = 0s,

  // When the latest connection was last heard on, or else when it was made.
  quiet_since: MonotonicTime,
  has_pinged: Bool = false,

  pub readonly runs: Runs = Runs(),
  pub readonly keeping: Keeping = :not_kept,

  // Whether a client has been welcomed since its latest save, which still has the silence before.
  has_unsaved_welcome: Bool = false,
}
  // A session that has ended can only say goodbye, and stays ended.
  claim if @end is none { @link is not :leaving(_) } else { @link is :down(_) | :leaving(_) }
  claim if @link is :leaving(reason) { @has_ended_here(reason) }
  claim every pub method {
    if old @end is not none { @end == old @end }
  }

  // A session that's overdue has always expired, and a connection that's silent has been dropped.
  claim if @end is none { @now - @heard_at + @prior_silence < @options.expire_after }
  claim if @link is not :down(_) { @now - @quiet_since < @options.drop_after }

  // A client's time hasn't started until it has a session or a message.
  claim if @session is none and @outbox.accepted == 0 { @heard_at >= @now and @prior_silence == 0s }

  // What's heard on a connection is heard by its session too.
  claim @quiet_since <= @now and @heard_at <= @now and @prior_silence >= 0s
  claim if @link is :up | :welcoming(_) { @quiet_since <= @heard_at and @prior_silence == 0s }

  // Only a connection that has joined the session can keep it from expiring.
  claim every pub method {
    if (old self).is_in_use()
        and @end is none
        and (@heard_at != old @heard_at or @prior_silence != old @prior_silence) {
      old @link is :up | :welcoming(_) or @link is :up | :welcoming(_)
    }
  }

  // A session stalls exactly when resuming has found the same message missing for long enough.
  claim every pub method {
    if old @end is none {
      @has_ended_here(:stalled)
        == (@runs.behind.size > old @runs.behind.size
          and has_stalled(@runs.behind, @options.expire_after))
    }
  }

  // A run's count has been confirmed, so a resumption with a lower one is refused.
  claim if @runs.latest is some(run) { run.count <= @outbox.confirmed and run.began_at <= @now }

  // A displaced connection never becomes the latest again.
  claim every pub method { @attempt >= old @attempt }

  // A kept session becomes unsaved by just the changes that the peer mustn't hear of before a save.
  claim every pub method except [save] {
    @keeping
      == if old @keeping is :saved and @needs_saving_since(old self) {
        Keeping.unsaved(old @handled)
      } else {
        old @keeping
      }
  }

  claim if @keeping is :unsaved(handled) { handled <= @handled }
  claim if @keeping is :saved { not @has_unsaved_welcome }

  // The outbox keeps to the budget in the options, unless the session has its own.
  claim @has_own_budget or @outbox.budget == @options.budget
  claim every pub method { @options == old @options }
  claim every pub method except [set_budget] {
    @outbox.budget == old @outbox.budget and @has_own_budget == old @has_own_budget
  }

  // Each of these changes only in the methods whose own claims say how.
  claim every pub method except [advance] { @now == old @now }
  claim every pub method except [advance, close, receive, resume] { @end == old @end }
  claim every pub method except [dial, resume] { @attempt == old @attempt }
  claim every pub method except [receive, resume] { @runs.behind == old @runs.behind }
  claim every pub method except [receive] { @session == old @session }
  claim every pub method except [receive] { @handled == old @handled }
  claim every pub method except [advance, receive, resume] { @heard_at == old @heard_at }
  claim every pub method except [receive, resume] { @prior_silence == old @prior_silence }
  claim every pub method except [dial, receive, resume] { @quiet_since == old @quiet_since }
  claim every pub method except [next_output, receive] { @owes_ack == old @owes_ack }
  claim every pub method except [next_output, receive, resume] { @has_pinged == old @has_pinged }
  claim every pub method except [receive, save] { @has_unsaved_welcome == old @has_unsaved_welcome }
  claim every pub method except [advance, close, dial, disconnect, next_output, receive, resume] {
    @link == old @link
  }

  claim every pub method except [send, send_evicting] { @outbox.log == old @outbox.log }
  claim every pub method except [next_output] { @outbox.written == old @outbox.written }
  claim every pub method except [receive, resume] { @outbox.confirmed == old @outbox.confirmed }
  claim every pub method except [next_output, receive, resume] {
    @outbox.cursor == old @outbox.cursor
  }

  // A message is only let go when it's confirmed, or evicted and handed back.
  claim every pub method except [send_evicting] {
    @outbox.released == max(old @outbox.released, @outbox.confirmed)
  }

// A client's end, with no session or connection yet.
pub fn Endpoint.new(options: Options, now: MonotonicTime) -> Endpoint {
  claim result.is_fresh(options, now) and result.session is none and result.link is :down(_)
  claim result.keeping is :not_kept

  Endpoint { options, outbox: Outbox(options.budget), now, heard_at: now, quiet_since: now }
}

// A server's end, for a client that has just asked for a new session. Its connection is attempt 0,
// so any attempt to resume is newer.
pub fn Endpoint.opened(session: SessionId, options: Options, now: MonotonicTime) -> Endpoint {
  claim result.is_fresh(options, now) and result.session == session
  claim result.attempt == 0 and result.link == :welcoming(session) and result.keeping is :not_kept

  Endpoint { ..Endpoint(options, now), session, link: :welcoming(session) }
}

// A client's end for its next session. The attempts count on, so that a connection left over from
// this session can't be taken for one of the next.
pub fn Endpoint.successor(self) -> Endpoint {
  claim result.is_fresh(@options, @now) and result.session is none
  claim result.attempt == @attempt and result.link == :down(:session_ended)
  claim if @keeping is :not_kept {
    result.keeping is :not_kept
  } else {
    result.keeping == :unsaved(0)
  }

  Endpoint {
    ..Endpoint(@options, @now),
    attempt: @attempt,
    link: :down(:session_ended),
    keeping: if @keeping is :not_kept { :not_kept } else { :unsaved(0) },
  }
}

pub fn Endpoint.send(edit self, body: [u8]) -> Count fails SendError {
  spec fits = old @outbox.held.size < old @outbox.budget.messages
    and old @outbox.held_bytes + body.size <= old @outbox.budget.bytes

  claim succeeds == (@end is none and fits)
  claim if fails error { @explains(error, body.size) }
  claim if succeeds {
    @outbox.log == old @outbox.log + [body] and result == @outbox.log.size
  } else {
    identical(self, old self)
  }

  @check_sendable(body)
  if not @outbox.has_room(body.size) { fail :full }
  @mark_unsaved()
  @outbox.push(body)
  @outbox.accepted
}

pub fn Endpoint.send_evicting(edit self, body: [u8]) -> Sent fails SendError {
  // It only refuses a message that won't fit beside those that the connection has yet to write.
  claim succeeds == (@end is none and (old @outbox).fits_after(old @outbox.cursor, body.size))
  claim if fails error { @explains(error, body.size) }

  // It evicts no more than it must.
  claim if @outbox.released > old @outbox.released {
    not (old @outbox).fits_after(@outbox.released - 1, body.size)
  }

  claim if succeeds {
    @outbox.log == old @outbox.log + [body]
      and result.number == @outbox.log.size
      and @outbox.hands_back(result.evicted, old @outbox.released, @outbox.released)
  } else {
    identical(self, old self)
  }

  @check_sendable(body)
  evicted = @outbox.make_room(body.size) else fail :full
  @mark_unsaved()
  @outbox.push(body)
  Sent { number: @outbox.accepted, evicted }
}

fn Endpoint.check_sendable(self, body: [u8]) fails SendError {
  if @end is some(end) { fail :ended(end.reason) }
  if body.size > @outbox.budget.bytes { fail :too_large }
}

// A budget that's too small for what's held is refused, since evicting to fit could cost the
// session its next resumption.
pub fn Endpoint.set_budget(edit self, budget: Budget) fails BudgetError {
  spec before = (old self).status()

  claim if @end is some(end) {
    fails :ended(end.reason)
  } else if before.held_messages > budget.messages or before.held_bytes > budget.bytes {
    fails :over_budget
  } else {
    succeeds and @own_budget() == budget and @status() == Status { ..before, budget }
  }

  // Nothing else changes, so it costs no message, connection or time, and the peer can't tell.
  claim if succeeds {
    identical(self, Endpoint { ..old self, outbox: @outbox, has_own_budget: true })
  } else {
    identical(self, old self)
  }

  if @end is some(end) { fail :ended(end.reason) }
  if not @outbox.set_budget(budget) { fail :over_budget }
  @has_own_budget = true
}

// Returns the frame's message, if it has one and it's the next to be delivered.
pub fn Endpoint.receive(edit self, attempt: Count, take frame: Frame) -> Message? {
  spec is_latest = attempt == old @attempt
  spec is_heard = is_latest and old @link is not :down(_) | :leaving(_)
  spec claimed = (old frame).handled_count()
  spec ending_reason = (old frame).ending_reason()
  spec is_traffic = old @link is :up and old frame is :message(_, _, _) | :ack(_) | :ping(_)
  spec is_welcome = old @link is :awaiting_welcome
    and old frame is :welcome(session, _)
    and (old @session is none or old @session == session)

  // A connection that's displaced or lost delivers nothing, and changes nothing.
  claim if not is_heard { result is none and identical(self, old self) }

  // The next message is delivered, and no other.
  claim if is_latest
      and old @link is :up
      and old frame is :message(number, body, count)
      and number == old @handled + 1
      and count <= old @outbox.written {
    result == body and @handled == number
  } else {
    result is none and @handled == old @handled
  }

  claim if is_heard and is_welcome {
    @took_count(old @outbox, claimed) and old frame is :welcome(session, _) and @session == session
  } else {
    @session == old @session and @outbox.cursor == max(old @outbox.cursor, @outbox.confirmed)
  }

  // No frame but the client's own welcome is part of a run, or restarts one.
  claim @runs.behind
    == if is_heard and is_welcome {
      (old self).behind_after(claimed, @now)
    } else {
      old @runs.behind
    }

  claim @has_unsaved_welcome == (old @has_unsaved_welcome or (is_heard and is_welcome))

  // A message, an ack and a ping all confirm what they count, or end the session if it's too much.
  claim if is_heard and is_traffic {
    if claimed > old @outbox.written {
      @has_ended_here(:message_never_sent) and @outbox.confirmed == old @outbox.confirmed
    } else {
      @end is none and @outbox.confirmed == max(old @outbox.confirmed, claimed)
    }
  }

  // Such a frame costs a session its connection only if there's a gap in the numbers.
  claim if is_heard and is_traffic and @end is none {
    if old frame is :message(number, _, _) and number > old @handled + 1 {
      @link is :down(:unexpected_frame)
    } else {
      @link is :up
    }
  }

  // The peer's farewell ends the session, and confirms what it can. If this end refuses a count, it
  // tells the peer why.
  claim if is_heard and ending_reason is some(reason) {
    @end == End { reason, is_from_peer: true }
      and @link is :down(_)
      and @outbox.confirmed
        == max(old @outbox.confirmed, if claimed <= old @outbox.written { claimed } else { 0 })
  } else if is_heard and @end is some(end) {
    @link == :leaving(end.reason)
  }

  // Any other frame is out of place, which costs the connection but not the session.
  claim if is_heard and not is_traffic and not is_welcome and ending_reason is none {
    @link is :down(:unexpected_frame) and @end is none and identical(@outbox, old @outbox)
  }

  // Whatever is heard from the peer puts off the expiry and the next ping.
  claim if is_heard and (is_welcome or old @link is :up | :welcoming(_)) {
    @heard_at == old @now and @prior_silence == 0s and @quiet_since == old @now and not @has_pinged
  }

  // A delivery or a ping earns an ack.
  claim @owes_ack
    == (old @owes_ack or result is not none or (is_heard and is_traffic and old frame is :ping(_)))

  claim @outbox.confirmed <= max(old @outbox.confirmed, (old frame).handled_count())

  if attempt != @attempt or @link is :down(_) | :leaving(_) { return none }

  // Until a client is welcomed, it can't tell that it has reached its peer.
  if @link is :up | :welcoming(_) { @hear() }

  match take frame {
    :welcome(session, handled) if @awaits(session) => @take_welcome(session, handled)
    :message(number, body, handled) if @link is :up => return @take_message(number, body, handled)
    :ack(handled) if @link is :up => @take_ack(handled)
    :ping(handled) if @link is :up => {
      @owes_ack = true
      @take_ack(handled)
    }
    :end(reason, handled) if reason.ends_session() => {
      // If the count is impossible, it confirms nothing, and every message is handed back.
      @outbox.confirm(handled) catch _ {}
      @stop(reason, is_from_peer: true)
    }
    else => @link = :down(:unexpected_frame)
  }

  none
}

fn Endpoint.awaits(self, session: SessionId) -> Bool {
  @link is :awaiting_welcome and (@session is none or @session == session)
}

fn Endpoint.take_welcome(edit self, session: SessionId, handled: Count) {
  proved require @link is :awaiting_welcome

  @mark_unsaved()
  @has_unsaved_welcome = true
  @hear()
  @session = session
  @link = :up
  @take_count(handled) catch reason { @leave(reason) }
}

fn Endpoint.take_ack(edit self, handled: Count) {
  proved require @end is none

  @outbox.confirm(handled) catch mismatch { @leave(reason_for(mismatch)) }
}

fn Endpoint.take_message(edit self, number: Count, take body: Message, handled: Count) -> Message? {
  proved require @end is none

  @take_ack(handled)
  if @end is not none or number <= @handled { return none }

  // The connection has lost a message. Resuming on another will replay it.
  if number > @handled + 1 {
    @link = :down(:unexpected_frame)
    return none
  }

  @mark_unsaved()
  @handled = number
  @owes_ack = true
  body
}

pub fn Endpoint.next_output(edit self, attempt: Count) -> Output {
  spec must_save = old @keeping is :unsaved(_)
    and ((old self).has_frame_due() or (old @link is :up and old @has_unsaved_welcome))
  spec is_free = attempt == old @attempt and not must_save

  claim if attempt != old @attempt { result == :hang_up(:displaced) and identical(self, old self) }

  // While the session is unsaved, `save` takes the place of any frame, and that frame stays due.
  // After a welcome, it takes the place of a wait too.
  claim (result is :save) == (attempt == old @attempt and must_save)
  claim if old @keeping is :unsaved(_) { result is not :write(_) and identical(self, old self) }
  claim if is_free { (result is :write(_)) == (old self).has_frame_due() }

  // Messages go out in order from the cursor, each under its own number.
  claim if is_free and old @link is :up and old @outbox.cursor < @outbox.log.size {
    result is :write(:message(number, body, _))
      and number == old @outbox.cursor + 1
      and body == @outbox.log[number - 1]
      and @outbox.cursor == number
  } else {
    result is not :write(:message(_, _, _)) and @outbox.cursor == old @outbox.cursor
  }

  claim @outbox.written == max(old @outbox.written, @outbox.cursor)
  claim if result is :write(frame) and frame is not :open { frame.handled_count() == @handled }

  // A connection begins with a greeting and a welcome, and may end with a farewell.
  claim if is_free {
    match old @link {
      :down(why) => result == :hang_up(why) and identical(self, old self)
      :dialing => @link is :awaiting_welcome and result == :write(@greeting())
      :awaiting_welcome => result is :wait_until(_) and identical(self, old self)
      :welcoming(session) => @link is :up and result == :write(:welcome(session, @handled))
      :up => @link is :up and result is not :hang_up(_)
      :leaving(reason) => @link is :down(_) and result == :write(:end(reason, @handled))
    }
  }

  // With no message to write, it pings once when the peer has been quiet for half of `drop_after`,
  // and at least 1us, or else writes any ack that's owed. Once those are written, it waits.
  claim if is_free and old @link is :up and old @outbox.cursor == @outbox.log.size {
    if not old @has_pinged
        and @now >= @quiet_since + @options.drop_after / 2
        and @now - @quiet_since >= 1us {
      result is :write(:ping(_)) and @has_pinged
    } else if old @owes_ack {
      result is :write(:ack(_))
    } else {
      result is :wait_until(_) and identical(self, old self)
    }
  }

  claim if result is :write(_) { not @owes_ack }
  claim result is :write(:ping(_)) or @has_pinged == old @has_pinged

  // Time has to pass between hearing the peer and pinging it, or two ends could chatter for ever.
  claim if result is :write(:ping(_)) { @now > @quiet_since }

  // A caller that waits as it's told never spins, and never sleeps through a deadline.
  claim if result is :wait_until(time) {
    (time > @now or @now == MonotonicTime.distant_future())
      and time - @heard_at + @prior_silence <= @options.expire_after
      and time - @quiet_since <= @options.drop_after
      and (@link is not :up
        or @has_pinged
        or time - @quiet_since <= max(@options.drop_after / 2, 1us))
  }

  if attempt != @attempt { return :hang_up(:displaced) }
  if @asks_for_save() { return :save }

  frame: Frame = match @link {
    :down(why) => return :hang_up(why)
    :dialing => {
      @link = :awaiting_welcome
      if @session is some(session) { :resume(session, attempt, @handled) } else { :open }
    }
    :awaiting_welcome => return :wait_until(@next_deadline())
    :welcoming(session) => {
      @link = :up
      :welcome(session, @handled)
    }
    :up => @next_traffic() else return :wait_until(@next_deadline())
    :leaving(reason) => {
      @link = :down(:session_ended)
      :end(reason, @handled)
    }
  }

  @owes_ack = false
  :write(frame)
}

// A server's resumption is saved before it writes the welcome, but a client may have nothing to
// write. If it were killed then, its save would take back the time that the welcome gave it.
fn Endpoint.asks_for_save(self) -> Bool {
  @keeping is :unsaved(_) and (@has_frame_due() or (@link is :up and @has_unsaved_welcome))
}

fn Endpoint.has_frame_due(self) -> Bool {
  match @link {
    :down(_) | :awaiting_welcome => false
    :dialing | :welcoming(_) | :leaving(_) => true
    :up => @outbox.cursor < @outbox.accepted or @is_ping_due() or @owes_ack
  }
}

// Messages carry the count too, so acks and messages never hold each other up.
fn Endpoint.next_traffic(edit self) -> Frame? {
  if @outbox.next() is some(body) { return :message(@outbox.cursor, body, @handled) }
  if @is_ping_due() {
    @has_pinged = true
    return :ping(@handled)
  }

  if @owes_ack { :ack(@handled) } else { none }
}

// Whether this is an end that has sent and handled nothing, and starts its time at `now`.
pub spec fn Endpoint.is_fresh(self, options: Options, now: MonotonicTime) -> Bool {
  @options == options
    and @own_budget() is none
    and @outbox.budget == options.budget
    and @end is none
    and @outbox.log.size == 0
    and @handled == 0
    and @now == now
    and @heard_at == now
    and @prior_silence == 0s
    and @quiet_since == now
    and not @has_pinged
    and not @has_unsaved_welcome
    and @runs.behind.size == 0
}

// Whether this is the same session as `before`, later on, with none of its past forgotten.
pub spec fn Endpoint.continues(self, before: Endpoint) -> Bool {
  before.outbox.log.is_prefix_of(@outbox.log)
    and @outbox.confirmed >= before.outbox.confirmed
    and @handled >= before.handled
    and @attempt >= before.attempt
    and (before.session is none or @session == before.session)
    and (before.end is none or @end == before.end)
}

// Whether `error` is the right one for a message of this size that's refused.
spec fn Endpoint.explains(self, error: SendError, size: Int) -> Bool {
  match error {
    :ended(reason) => @end is some(end) and end.reason == reason
    :too_large => @end is none and size > @outbox.budget.bytes
    :full => @end is none and size <= @outbox.budget.bytes
  }
}

// A client that has a session asks to resume it, and never opens another in its place.
spec fn Endpoint.greeting(self) -> Frame {
  if @session is some(session) { :resume(session, @attempt, @handled) } else { :open }
}
