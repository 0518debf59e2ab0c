// What an end writes next, or else what it waits for.

part of endpoint

pub fn Endpoint.next_output(edit self, attempt: Count) -> Output {
  spec must_save = old @keeping is :unsaved(_, lacks_welcome)
    and ((old self).has_frame_due() or (old @link is :up and lacks_welcome))
  spec is_free = attempt == old @attempt and not must_save

  claim if attempt != old @attempt { result == :hang_up(:displaced) and identical(self, old self) }

  // While the session is unsaved, `save` takes the place of any frame, and that frame stays due.
  // After a welcome, it takes the place of a wait too.
  claim (result is :save) == (attempt == old @attempt and must_save)
  claim if old @keeping is :unsaved(_, _) { result is not :write(_) and identical(self, old self) }
  claim if is_free { (result is :write(_)) == (old self).has_frame_due() }

  // Messages go out in order from the cursor, each under its own number.
  claim if is_free and old @link is :up and old @outbox.cursor < @outbox.log.size {
    result is :write(:message(number, body, _))
      and number == old @outbox.cursor + 1
      and body == @outbox.log[number - 1]
      and @outbox.cursor == number
  } else {
    result is not :write(:message(_, _, _)) and @outbox.cursor == old @outbox.cursor
  }

  claim @outbox.written == max(old @outbox.written, @outbox.cursor)
  claim if result is :write(frame) and frame is not :open { frame.handled_count() == @handled }

  // A connection begins with a greeting and a welcome, and may end with a farewell.
  claim if is_free {
    match old @link {
      :down(why) => result == :hang_up(why) and identical(self, old self)
      :dialing => @link is :awaiting_welcome and result == :write(@greeting())
      :awaiting_welcome => result is :wait_until(_) and identical(self, old self)
      :welcoming(session) => @link is :up and result == :write(:welcome(session, @handled))
      :up => @link is :up and result is not :hang_up(_)
      :leaving(reason) => @link is :down(_) and result == :write(:end(reason, @handled))
    }
  }

  // With no message to write, it pings once when the peer has been quiet for half of `drop_after`,
  // and at least 1us, or else writes any ack that's owed. Once those are written, it waits.
  claim if is_free and old @link is :up and old @outbox.cursor == @outbox.log.size {
    if not old @has_pinged
        and @now >= @quiet_since + @options.drop_after / 2
        and @now - @quiet_since >= 1us {
      result is :write(:ping(_)) and @has_pinged
    } else if old @owes_ack {
      result is :write(:ack(_))
    } else {
      result is :wait_until(_) and identical(self, old self)
    }
  }

  claim if result is :write(_) { not @owes_ack }
  claim result is :write(:ping(_)) or @has_pinged == old @has_pinged

  // Time has to pass between hearing the peer and pinging it, or two ends could chatter for ever.
  claim if result is :write(:ping(_)) { @now > @quiet_since }

  // A caller that waits as it's told never spins, and never sleeps through a deadline.
  claim if result is :wait_until(time) {
    (time > @now or @now == MonotonicTime.distant_future())
      and time - @heard_at + @prior_silence <= @options.expire_after
      and time - @quiet_since <= @options.drop_after
      and (@link is not :up
        or @has_pinged
        or time - @quiet_since <= max(@options.drop_after / 2, 1us))
  }

  if attempt != @attempt { return :hang_up(:displaced) }
  if @asks_for_save() { return :save }

  frame: Frame = match @link {
    :down(why) => return :hang_up(why)
    :dialing => {
      @link = :awaiting_welcome
      if @session is some(session) { :resume(session, attempt, @handled) } else { :open }
    }
    :awaiting_welcome => return :wait_until(@next_deadline())
    :welcoming(session) => {
      @link = :up
      :welcome(session, @handled)
    }
    :up => @next_traffic() else return :wait_until(@next_deadline())
    :leaving(reason) => {
      @link = :down(:session_ended)
      :end(reason, @handled)
    }
  }

  @owes_ack = false
  :write(frame)
}

fn Endpoint.has_frame_due(self) -> Bool {
  match @link {
    :down(_) | :awaiting_welcome => false
    :dialing | :welcoming(_) | :leaving(_) => true
    :up => @outbox.cursor < @outbox.accepted or @is_ping_due() or @owes_ack
  }
}

// Messages carry the count too, so acks and messages never hold each other up.
fn Endpoint.next_traffic(edit self) -> Frame? {
  if @outbox.next() is some(body) { return :message(@outbox.cursor, body, @handled) }
  if @is_ping_due() {
    @has_pinged = true
    return :ping(@handled)
  }

  if @owes_ack { :ack(@handled) } else { none }
}

// A client that has a session asks to resume it, and never opens another in its place.
spec fn Endpoint.greeting(self) -> Frame {
  if @session is some(session) { :resume(session, @attempt, @handled) } else { :open }
}
