// When an end needs a save. Once it has been saved, it tells the peer nothing that its latest save
// lacks.

part of endpoint

// A session is kept from its first save on. `handled` counts the deliveries in its latest save.
pub type Keeping = not_kept | saved | unsaved(handled: Count)

// Call this before the change, while the count is still the one that was saved.
fn Endpoint.mark_unsaved(edit self) {
  if @keeping is :saved { @keeping = :unsaved(@handled) }
}

// How many deliveries a restart can't undo.
pub fn Endpoint.handled_for_good(self) -> Count {
  if @keeping is :unsaved(handled) { handled } else { @handled }
}

// A server's resumption is saved before it writes the welcome, but a client may have nothing to
// write. If it were killed then, its save would take back the time that the welcome gave it.
fn Endpoint.asks_for_save(self) -> Bool {
  @keeping is :unsaved(_) and (@has_frame_due() or (@link is :up and @has_unsaved_welcome))
}

// Whether, since `before`, a message was queued or delivered, a connection was made, accepted or
// welcomed, or the session ended.
spec fn Endpoint.needs_saving_since(self, before: Endpoint) -> Bool {
  @outbox.accepted != before.outbox.accepted
    or @handled != before.handled
    or @attempt != before.attempt
    or (before.link is :awaiting_welcome and @link is :up)
    or @end != before.end
}
