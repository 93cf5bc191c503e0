// What a restart rebuilds. The server doesn't call these functions. They feed the journal's writers
// to its reader, as the log does, so that one claim can cover both.
part of journal

// Whether a server's stream went through `streams` in turn, as it logged `changes`.
spec fn is_run(streams: [Stream], changes: [Record]) -> Bool {
  streams.size == changes.size + 1
    and every i in 0..changes.size { changes[i].leads(streams[i], streams[i + 1]) }
}

// Replaying a run's records accepts each of them, and ends where the run did.
fn replay_changes(
  edit restored: Stream?,
  changes: [Record],
  streams: ProofOnly<List<Stream>>,
) -> Bool {
  proved require is_run(streams, changes)
  proved require restored is some(stream) and stream.is_same_as(streams[0])
  claim result and restored is some(stream) and stream.is_same_as(streams[changes.size])

  for at, change in changes {
    invariant restored is some(stream) and stream.is_same_as(streams[at])

    if not restore(edit restored, bytes.encode(change)) { return false }
  }

  true
}

// A log that has never had a checkpoint begins with the shape, and a restart loses nothing in it.
pub fn restart_from_first_record(
  shape: Shape,
  changes: [Record],
  streams: ProofOnly<List<Stream>>,
) -> Stream? {
  proved require is_run(streams, changes) and streams[0].is_blank() and streams[0].shape == shape
  claim result is some(stream) and stream.is_same_as(streams[changes.size])

  var restored: Stream? = none
  if not restore(edit restored, bytes.encode(Record.shape(shape))) { return none }
  if not replay_changes(edit restored, changes, streams) { return none }
  restored
}
