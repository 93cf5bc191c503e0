// Changes the lateness, as the server starts.
part of state

// Returns false if the log refused the change.
fn State.set_lateness(edit self, lateness: Lateness) -> Bool {
  claim result == State.log returned true
  claim if result {
    @handoff.stream.is_after_lateness(old @handoff.stream, lateness)
  } else {
    identical(@handoff.stream, old @handoff.stream)
  }

  if not @log(:lateness(lateness)) { return false }
  @handoff.set_lateness(lateness)
  seals_moved.wake_all()
  true
}

// Changes the lateness, and waits until that's on disk. If it returns false, a restart may or may
// not have the change.
pub fn save_lateness(lateness: Lateness) -> Bool {
  claim if result { Shared.set_lateness(lateness) returned true }
  claim if result {
    after Shared.set_lateness returned _ { wait_until_saved returned true }
  }

  Shared.set_lateness(lateness) and wait_until_saved()
}
