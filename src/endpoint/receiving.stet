// What an end does with each frame that it reads.

part of endpoint

// Returns the frame's message, if it has one and it's the next to be delivered.
pub fn Endpoint.receive(edit self, attempt: Count, take frame: Frame) -> Message? {
  spec is_latest = attempt == old @attempt
  spec is_heard = is_latest and old @link is not :down(_) | :leaving(_)
  spec claimed = (old frame).handled_count()
  spec ending_reason = (old frame).ending_reason()
  spec is_traffic = old @link is :up and old frame is :message(_, _, _) | :ack(_) | :ping(_)
  spec is_welcome = old @link is :awaiting_welcome
    and old frame is :welcome(session, _)
    and (old @session is none or old @session == session)

  // A connection that's displaced or lost delivers nothing, and changes nothing.
  claim if not is_heard { result is none and identical(self, old self) }

  // The next message is delivered, and no other.
  claim if is_latest
      and old @link is :up
      and old frame is :message(number, body, count)
      and number == old @handled + 1
      and count <= old @outbox.written {
    result == body and @handled == number
  } else {
    result is none and @handled == old @handled
  }

  claim if is_heard and is_welcome {
    @took_count(old @outbox, claimed) and old frame is :welcome(session, _) and @session == session
  } else {
    @session == old @session and @outbox.cursor == max(old @outbox.cursor, @outbox.confirmed)
  }

  // No frame but the client's own welcome is part of a run, or restarts one.
  claim @runs.behind
    == if is_heard and is_welcome {
      (old self).behind_after(claimed, @now)
    } else {
      old @runs.behind
    }

  // A message, an ack and a ping all confirm what they count, or end the session if it's too much.
  claim if is_heard and is_traffic {
    if claimed > old @outbox.written {
      @has_ended_here(:message_never_sent) and @outbox.confirmed == old @outbox.confirmed
    } else {
      @end is none and @outbox.confirmed == max(old @outbox.confirmed, claimed)
    }
  }

  // Such a frame costs a session its connection only if there's a gap in the numbers.
  claim if is_heard and is_traffic and @end is none {
    if old frame is :message(number, _, _) and number > old @handled + 1 {
      @link is :down(:unexpected_frame)
    } else {
      @link is :up
    }
  }

  // The peer's farewell ends the session, and confirms what it can. If this end refuses a count, it
  // tells the peer why.
  claim if is_heard and ending_reason is some(reason) {
    @end == End { reason, is_from_peer: true }
      and @link is :down(_)
      and @outbox.confirmed
        == max(old @outbox.confirmed, if claimed <= old @outbox.written { claimed } else { 0 })
  } else if is_heard and @end is some(end) {
    @link == :leaving(end.reason)
  }

  // Any other frame is out of place, which costs the connection but not the session.
  claim if is_heard and not is_traffic and not is_welcome and ending_reason is none {
    @link is :down(:unexpected_frame) and @end is none and identical(@outbox, old @outbox)
  }

  // Whatever is heard from the peer puts off the expiry and the next ping.
  claim if is_heard and (is_welcome or old @link is :up | :welcoming(_)) {
    @heard_at == old @now and @prior_silence == 0s and @quiet_since == old @now and not @has_pinged
  }

  // A delivery or a ping earns an ack.
  claim @owes_ack
    == (old @owes_ack or result is not none or (is_heard and is_traffic and old frame is :ping(_)))

  claim @outbox.confirmed <= max(old @outbox.confirmed, (old frame).handled_count())

  if attempt != @attempt or @link is :down(_) | :leaving(_) { return none }

  // Until a client is welcomed, it can't tell that it has reached its peer.
  if @link is :up | :welcoming(_) { @hear() }

  match take frame {
    :welcome(session, handled) if @awaits(session) => @take_welcome(session, handled)
    :message(number, body, handled) if @link is :up => return @take_message(number, body, handled)
    :ack(handled) if @link is :up => @take_ack(handled)
    :ping(handled) if @link is :up => {
      @owes_ack = true
      @take_ack(handled)
    }
    :end(reason, handled) if reason.ends_session() => {
      // If the count is impossible, it confirms nothing, and every message is handed back.
      @outbox.confirm(handled) catch _ {}
      @stop(reason, is_from_peer: true)
    }
    else => @link = :down(:unexpected_frame)
  }

  none
}

fn Endpoint.awaits(self, session: SessionId) -> Bool {
  @link is :awaiting_welcome and (@session is none or @session == session)
}

fn Endpoint.take_welcome(edit self, session: SessionId, handled: Count) {
  proved require @link is :awaiting_welcome

  @hear()
  @session = session
  @link = :up
  @take_count(handled) catch reason { return @leave(reason) }
  @mark_welcome_unsaved()
}

fn Endpoint.take_ack(edit self, handled: Count) {
  proved require @end is none

  @outbox.confirm(handled) catch mismatch { @leave(reason_for(mismatch)) }
}

fn Endpoint.take_message(edit self, number: Count, take body: Message, handled: Count) -> Message? {
  proved require @end is none

  @take_ack(handled)
  if @end is not none or number <= @handled { return none }

  // The connection has lost a message. Resuming on another will replay it.
  if number > @handled + 1 {
    @link = :down(:unexpected_frame)
    return none
  }

  @mark_unsaved()
  @handled = number
  @owes_ack = true
  body
}
