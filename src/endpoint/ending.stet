// Ending a session, and handing back its messages.

part of endpoint

pub fn Endpoint.close(edit self) {
  claim if old @end is none { @has_ended_here(:closed) } else { identical(self, old self) }

  // The peer is told, unless there's no connection that has been greeted.
  claim if old @link is :awaiting_welcome | :welcoming(_) | :up {
    @link == :leaving(:closed)
  } else if old @end is none {
    @link == :down(:session_ended)
  }

  if @end is none { @leave(:closed) }
}

// Ends the session, and tells the peer if there's a connection that it would hear on.
fn Endpoint.leave(edit self, reason: Reason) {
  proved require @end is none

  can_tell = @link is not :down(_) | :dialing
  @stop(reason, is_from_peer: false)
  if can_tell { @link = :leaving(reason) }
}

fn Endpoint.stop(edit self, reason: Reason, is_from_peer: Bool) {
  proved require @end is none

  @mark_unsaved()
  @end = End { reason, is_from_peer }
  @link = :down(:session_ended)
}

pub fn Endpoint.into_ending(take self) -> Ending {
  claim (old self).ends_as(result)

  End { reason, is_from_peer } = @end else panic("only a session that has ended is given up")
  Ending { reason, is_from_peer, unconfirmed: @outbox.into_unconfirmed() }
}

// Whether `ending` says how this session ended, and has every message that it still holds.
pub spec fn Endpoint.ends_as(self, ending: Ending) -> Bool {
  @end == End { reason: ending.reason, is_from_peer: ending.is_from_peer }
    and @outbox.hands_back(ending.unconfirmed, @outbox.released, @outbox.log.size)
}

// Whether it was this end that ended the session, and not a frame from the peer that said so.
pub spec fn Endpoint.has_ended_here(self, reason: Reason) -> Bool {
  @end == End { reason, is_from_peer: false }
}
