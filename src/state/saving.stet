// Writes each change to the log, and keeps track of which seals are on disk.
part of state

const seals_moved = tasks.Notify.new()

// Returns false if the log refused the record. Otherwise, apply the change in the same method.
fn State.log(edit self, record: Record) -> Bool {
  proved require record is not :shape(_)

  // An empty log gets the shape first. Nothing else is written, and nothing twice.
  claim before journal.write(written) {
    if old @is_log_empty and journal.write never called {
      written == :shape(old @handoff.stream.shape)
    } else {
      written == record and journal.write(record) never called and journal.write never failed
    }
  }

  claim result == journal.write(record) returned _
  claim result or journal.write failed _
  claim @is_log_empty == (old @is_log_empty and journal.write never returned _)
  claim identical(self, State { ..old self, is_log_empty: @is_log_empty })

  if @is_log_empty {
    journal.write(:shape(@handoff.stream.shape)) catch _ { return false }
    @is_log_empty = false
  }

  journal.write(record) catch _ { return false }
  true
}

fn State.has_logged(self) -> Bool { not @is_log_empty }

// Whether the log has records, and they're all on disk. It doesn't wait for a sync.
pub fn has_saved_data() -> Bool {
  Shared.has_logged() and tasks.limit_waits(0s, () => wal.wait_synced(wal.last_seq()))
}

fn State.first_open(self) -> Start {
  claim every start: Start { @handoff.stream.is_sealed(start) == (start < result) }

  @handoff.stream.first_open()
}

fn State.saved_before(self) -> Start { @saved }

fn State.mark_saved(edit self, first_open: Start) {
  claim @saved == max(old @saved, first_open)

  @saved = max(@saved, first_open)
  @wake_waiter()
}

// Waits until every change so far is on disk, and then lets the windows that they sealed go out.
// If it returns false, a restart may or may not have those changes.
pub fn wait_until_saved() -> Bool {
  claim if result {
    any wal.last_seq returned seq { wal.wait_synced(seq) returned true }
  } else {
    wal.wait_synced returned false
  }

  // The seals are read first, so the records that made them are among those that are synced.
  claim before Shared.mark_saved(start) {
    Shared.first_open returned start
      and after Shared.first_open returned _ {
        any wal.last_seq returned seq { wal.wait_synced(seq) returned true }
      }
  }

  first_open = Shared.first_open()
  if not wal.wait_synced(wal.last_seq()) { return false }
  Shared.mark_saved(first_open)
  true
}

// Runs until it's canceled. It releases the windows that no connection is waiting to save, as after
// a restart, or when a producer's wait for the disk has failed.
pub fn release_saved_windows() {
  while seals_moved.wait_until(() => Shared.saved_before() != Shared.first_open()) {
    if not wait_until_saved() and tasks.sleep(100ms) is not :woke { return }
  }
}
