// When an end needs a save. Once it has been saved, it tells the peer nothing that its latest save
// lacks.

part of endpoint

// A session is kept from its first save on. While it's unsaved, `handled` counts the deliveries in
// its latest save, and `lacks_welcome` says whether a client has been welcomed since then.
pub type Keeping = not_kept | saved | unsaved(handled: Count, lacks_welcome: Bool)

// Call this before the change, while the count is still the one that was saved.
fn Endpoint.mark_unsaved(edit self) {
  if @keeping is :saved { @keeping = :unsaved(@handled, false) }
}

fn Endpoint.mark_welcome_unsaved(edit self) {
  if @keeping is not :not_kept { @keeping = :unsaved(@handled_for_good(), true) }
}

// A server's resumption is saved before it writes the welcome, but a client may have nothing to
// write. If it were killed then, its save would take back the time that the welcome gave it.
fn Endpoint.asks_for_save(self) -> Bool {
  :unsaved(_, lacks_welcome) = @keeping else return false
  @has_frame_due() or (@link is :up and lacks_welcome)
}

// How many deliveries a restart can't undo.
pub fn Endpoint.handled_for_good(self) -> Count {
  if @keeping is :unsaved(handled, _) { handled } else { @handled }
}

// What `keeping` has to be after a call that began at `before`, and didn't save. A kept session
// becomes unsaved if a message was queued or delivered, a connection was made, accepted or
// welcomed, or the session ended.
pub spec fn Endpoint.keeping_since(self, before: Endpoint) -> Keeping {
  was_welcomed = before.link is :awaiting_welcome and @link is :up
  has_changed = @outbox.accepted != before.outbox.accepted
    or @handled != before.handled
    or @attempt != before.attempt
    or was_welcomed
    or @end != before.end

  match before.keeping {
    :not_kept => :not_kept
    :saved => if has_changed { :unsaved(before.handled, was_welcomed) } else { :saved }
    :unsaved(handled, lacks_welcome) => :unsaved(handled, lacks_welcome or was_welcomed)
  }
}
