// One end of a session. A client has one of these, and a server has one for each session.
// This file has its state, and what's always true of that. Its calls are in the parts.
//
// A connection is known by its attempt number. Only the latest one is listened to or written to.
// Time passes only in `advance`, which callers run before anything else.

part endpoint/connecting, endpoint/ending, endpoint/keeping, endpoint/receiving, endpoint/sending
part endpoint/snapshots, endpoint/status, endpoint/timing, endpoint/writing

import ./answers { BudgetError, Ending, HangUp, Output, SendError, Sent, State, Status }
import ./frames { Frame, Reason, SessionId }
import ./options { Options }
import ./outbox { Budget, Count, Message, Mismatch, Outbox, OutboxSnapshot, Unconfirmed }
import ./runs { Resumption, RunSnapshot, Runs, has_stalled }

pub data End { reason: Reason, is_from_peer: Bool }

// The state of the latest connection.
pub type Link =
  | down(HangUp)
  | dialing  // A client has yet to write its greeting.
  | awaiting_welcome
  | welcoming(SessionId)  // A server has yet to write its welcome.
  | up
  | leaving(Reason)  // The session has ended, and the peer has yet to be told.

pub type Endpoint {
  pub readonly options: Options,
  pub readonly outbox: Outbox,
  pub readonly session: SessionId? = none,
  pub readonly attempt: Count = 0,
  pub readonly link: Link = :down(:disconnected),
  pub readonly end: End? = none,

  // A budget that was set for this session, or that a restore gave it. It outranks the options'.
  pub readonly own_budget: Budget? = none,

  // How many of the peer's messages have been delivered.
  pub readonly handled: Count = 0,
  owes_ack: Bool = false,

  // The latest time that a caller has given.
  pub readonly now: MonotonicTime,

  // When the peer was last heard from, or else when this end was first used.
  pub readonly heard_at: MonotonicTime,

  // The silence that a restored session brings with it. It can't be taken off `heard_at`, since the
  // new clock may not go back that far.
  pub readonly prior_silence: Duration = 0s,

  // When the latest connection was last heard on, or else when it was made.
  quiet_since: MonotonicTime,
  has_pinged: Bool = false,

  pub readonly runs: Runs = Runs(),
  pub readonly keeping: Keeping = :not_kept,
}
  // A session that has ended can only say goodbye, and stays ended.
  claim if @end is none { @link is not :leaving(_) } else { @link is :down(_) | :leaving(_) }
  claim if @link is :leaving(reason) { @has_ended_here(reason) }
  claim every pub method {
    if old @end is not none { @end == old @end }
  }

  // A session that's overdue has always expired, and a connection that's silent has been dropped.
  claim if @end is none { @now - @heard_at + @prior_silence < @options.expire_after }
  claim if @link is not :down(_) { @now - @quiet_since < @options.drop_after }

  // A client's time hasn't started until it has a session or a message.
  claim if @session is none and @outbox.accepted == 0 { @heard_at >= @now and @prior_silence == 0s }

  // What's heard on a connection is heard by its session too.
  claim @quiet_since <= @now and @heard_at <= @now and @prior_silence >= 0s
  claim if @link is :up | :welcoming(_) { @quiet_since <= @heard_at and @prior_silence == 0s }

  // Only a connection that has joined the session can keep it from expiring.
  claim every pub method {
    if (old self).is_in_use()
        and @end is none
        and (@heard_at != old @heard_at or @prior_silence != old @prior_silence) {
      old @link is :up | :welcoming(_) or @link is :up | :welcoming(_)
    }
  }

  // A session stalls exactly when resuming has found the same message missing for long enough.
  claim every pub method {
    if old @end is none {
      @has_ended_here(:stalled)
        == (@runs.behind.size > old @runs.behind.size
          and has_stalled(@runs.behind, @options.expire_after))
    }
  }

  // A run's count has been confirmed, so a resumption with a lower one is refused.
  claim if @runs.latest is some(run) { run.count <= @outbox.confirmed and run.began_at <= @now }

  // A displaced connection never becomes the latest again.
  claim every pub method { @attempt >= old @attempt }

  // A kept session becomes unsaved by just the changes that the peer mustn't hear of before a save.
  claim every pub method except [save] { @keeping == @keeping_since(old self) }
  claim if @keeping is :unsaved(handled, _) { handled <= @handled }

  // The outbox keeps to the budget in the options, unless the session has its own.
  claim @outbox.budget == (@own_budget else @options.budget)
  claim every pub method { @options == old @options }
  claim every pub method except [set_budget] {
    @outbox.budget == old @outbox.budget and @own_budget == old @own_budget
  }

  // Each of these changes only in the methods whose own claims say how.
  claim every pub method except [advance] { @now == old @now }
  claim every pub method except [advance, close, receive, resume] { @end == old @end }
  claim every pub method except [dial, resume] { @attempt == old @attempt }
  claim every pub method except [receive, resume] { @runs.behind == old @runs.behind }
  claim every pub method except [receive] { @session == old @session }
  claim every pub method except [receive] { @handled == old @handled }
  claim every pub method except [advance, receive, resume] { @heard_at == old @heard_at }
  claim every pub method except [receive, resume] { @prior_silence == old @prior_silence }
  claim every pub method except [dial, receive, resume] { @quiet_since == old @quiet_since }
  claim every pub method except [next_output, receive] { @owes_ack == old @owes_ack }
  claim every pub method except [next_output, receive, resume] { @has_pinged == old @has_pinged }
  claim every pub method except [advance, close, dial, disconnect, next_output, receive, resume] {
    @link == old @link
  }

  claim every pub method except [send, send_evicting] { @outbox.log == old @outbox.log }
  claim every pub method except [next_output] { @outbox.written == old @outbox.written }
  claim every pub method except [receive, resume] { @outbox.confirmed == old @outbox.confirmed }
  claim every pub method except [next_output, receive, resume] {
    @outbox.cursor == old @outbox.cursor
  }

  // A message is only let go when it's confirmed, or evicted and handed back.
  claim every pub method except [send_evicting] {
    @outbox.released == max(old @outbox.released, @outbox.confirmed)
  }

// A client's end, with no session or connection yet.
pub fn Endpoint.new(options: Options, now: MonotonicTime) -> Endpoint {
  claim result.is_fresh(options, now) and result.session is none and result.link is :down(_)
  claim result.keeping is :not_kept

  Endpoint { options, outbox: Outbox(options.budget), now, heard_at: now, quiet_since: now }
}

// A server's end, for a client that has just asked for a new session. Its connection is attempt 0,
// so any attempt to resume is newer.
pub fn Endpoint.opened(session: SessionId, options: Options, now: MonotonicTime) -> Endpoint {
  claim result.is_fresh(options, now) and result.session == session
  claim result.attempt == 0 and result.link == :welcoming(session) and result.keeping is :not_kept

  Endpoint { ..Endpoint(options, now), session, link: :welcoming(session) }
}

// A client's end for its next session. The attempts count on, so that a connection left over from
// this session can't be taken for one of the next.
pub fn Endpoint.successor(self) -> Endpoint {
  claim result.is_fresh(@options, @now) and result.session is none
  claim result.attempt == @attempt and result.link == :down(:session_ended)
  claim if @keeping is :not_kept {
    result.keeping is :not_kept
  } else {
    result.keeping == :unsaved(0, false)
  }

  Endpoint {
    ..Endpoint(@options, @now),
    attempt: @attempt,
    link: :down(:session_ended),
    keeping: if @keeping is :not_kept { :not_kept } else { :unsaved(0, false) },
  }
}

// Whether this is an end that has sent and handled nothing, and starts its time at `now`.
pub spec fn Endpoint.is_fresh(self, options: Options, now: MonotonicTime) -> Bool {
  @options == options
    and @own_budget is none
    and @outbox.budget == options.budget
    and @end is none
    and @outbox.log.size == 0
    and @handled == 0
    and @now == now
    and @heard_at == now
    and @prior_silence == 0s
    and @quiet_since == now
    and not @has_pinged
    and @keeping is not :unsaved(_, true)
    and @runs.behind.size == 0
}

// Whether this is the same session as `before`, later on, with none of its past forgotten.
pub spec fn Endpoint.continues(self, before: Endpoint) -> Bool {
  before.outbox.log.is_prefix_of(@outbox.log)
    and @outbox.confirmed >= before.outbox.confirmed
    and @handled >= before.handled
    and @attempt >= before.attempt
    and (before.session is none or @session == before.session)
    and (before.end is none or @end == before.end)
}
