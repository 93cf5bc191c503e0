// What a restart rebuilds. The server doesn't call these functions. They feed the journal's writers
// to its reader, as the log does, so that one claim can cover both.
part of journal

// Whether a server's stream went through `streams` in turn, as it logged `changes`.
spec fn is_run(streams: [Stream], changes: [Record]) -> Bool {
  streams.size == changes.size + 1
    and every i in 0..changes.size { changes[i].leads(streams[i], streams[i + 1]) }
}

// Replaying a run's records accepts each of them, and ends where the run did.
fn replay_changes(
  edit restored: Stream?,
  changes: [Record],
  streams: ProofOnly<List<Stream>>,
) -> Bool {
  proved require is_run(streams, changes)
  proved require restored is some(stream) and stream.is_same_as(streams[0])
  claim result and restored is some(stream) and stream.is_same_as(streams[changes.size])

  for at, change in changes {
    invariant restored is some(stream) and stream.is_same_as(streams[at])

    spec before = restored else streams[at]
    proof is_change_to_both(change, before, streams[at])
    if not restore(edit restored, bytes.encode(change)) { return false }
    proof leads_one_way(change, before, restored else before, streams[at], streams[at + 1])
  }

  true
}

proof fn is_change_to_both(change: Record, a: Stream, b: Stream) {
  require a.is_same_as(b) and change.is_change_to(b)
  claim change.is_change_to(a)
}

// A record leaves streams the same if it finds them the same.
proof fn leads_one_way(change: Record, a: Stream, after_a: Stream, b: Stream, after_b: Stream) {
  require a.is_same_as(b) and change.leads(a, after_a) and change.leads(b, after_b)
  claim after_a.is_same_as(after_b)

  if change is :producer(_, _) {
    prove after_a.producers.is_same_as(after_b.producers)
    prove every time: Time {
      after_a.producers.have_reached(time) == after_b.producers.have_reached(time)
    }

    if after_a.watermark is some(time) {
      prove has_reached(after_a.watermark, time) and has_reached(after_b.watermark, time)
    }

    if after_b.watermark is some(time) {
      prove has_reached(after_b.watermark, time) and has_reached(after_a.watermark, time)
    }
  }
}

// A log that has never had a checkpoint begins with the shape, and a restart loses nothing in it.
pub fn restart_from_first_record(
  shape: Shape,
  changes: [Record],
  streams: ProofOnly<List<Stream>>,
) -> Stream? {
  proved require is_run(streams, changes) and streams[0].is_blank() and streams[0].shape == shape
  claim result is some(stream) and stream.is_same_as(streams[changes.size])

  var restored: Stream? = none
  if not restore(edit restored, bytes.encode(Record.shape(shape))) { return none }
  if not replay_changes(edit restored, changes, streams) { return none }
  restored
}

// After a checkpoint of the stream, a restart loses nothing that was in it or was logged since.
pub fn restart_from_checkpoint(
  first: Stream,
  changes: [Record],
  streams: ProofOnly<List<Stream>>,
) -> Stream? {
  proved require is_run(streams, changes) and first.is_same_as(streams[0])
  claim result is some(stream) and stream.is_same_as(streams[changes.size])

  var restored = load_checkpoint(first)
  if not replay_changes(edit restored, changes, streams) { return none }
  restored
}

fn load_checkpoint(stream: Stream) -> Stream? {
  claim result is some(rebuilt) and rebuilt.is_same_as(stream)

  records = checkpoint_of(stream)
  spec entries = stream.windows.entries()
  proof stream.windows.is_ascending_when_valid()
  proof stream.producers.known.is_ascending_when_valid()
  var restored: Stream? = none
  for at, encoded in records {
    invariant (at == 0) == (restored is none)
    invariant if restored is some(rebuilt) { is_loaded_up_to(rebuilt, at, stream) }
    invariant if restored is some(rebuilt) {
      has_producers_up_to(rebuilt, at - producers_begin(stream), stream)
    }

    prove bytes.spells(encoded, checkpoint_record(stream, at))
    if not restore(edit restored, encoded) { return none }
  }

  restored
}

// Whether this is what the first `count` records of a checkpoint of `stream` should rebuild.
spec fn is_loaded_up_to(rebuilt: Stream, count: Int, stream: Stream) -> Bool {
  entries = stream.windows.entries()
  rebuilt.shape == stream.shape
    and rebuilt.watermark == (if count > entries.size + 2 { stream.watermark } else { none })
    and rebuilt.sealed_before
      == (if count > entries.size + 3 { stream.sealed_before } else { min_start })
    and (count < 2
      or (rebuilt.late_count == stream.late_count
        and rebuilt.acknowledged_count == stream.acknowledged_count))
    and (every start: Start {
      if rebuilt.windows.has(start) { stream.windows.has(start) }
    })
    and every at, entry in entries {
      rebuilt.windows.get(entry.key) == if at + 2 < count { entry.value } else { none }
    }
}

// The same, for the first `count` of its producers.
spec fn has_producers_up_to(rebuilt: Stream, count: Int, stream: Stream) -> Bool {
  (every name: Name {
    if rebuilt.producers.known.has(name) { count > 0 and stream.producers.known.has(name) }
  })
    and every at, entry in stream.producers.known.entries() {
      rebuilt.producers.known.get(entry.key) == if at < count { entry.value } else { none }
    }
}

// How many of a checkpoint's records come before its producers.
spec fn producers_begin(stream: Stream) -> Int {
  seal_records = Int(stream.watermark is not none) + Int(stream.sealed_before > min_start)
  2 + stream.windows.entries().size + seal_records
}

fn checkpoint_of(stream: Stream) -> List<List<u8>> {
  claim result.size == producers_begin(stream) + stream.producers.known.entries().size
  claim every at, encoded in result { bytes.spells(encoded, checkpoint_record(stream, at)) }

  var records = List<List<u8>>()
  dump(stream, encoded => records.push(copy encoded))
  records
}

spec fn checkpoint_record(stream: Stream, at: Int) -> Record {
  if at == 0 { return :shape(stream.shape) }
  if at == 1 { return :counts(stream.late_count, stream.acknowledged_count) }
  if stream.producers.known.entries().get(at - producers_begin(stream)) is some(named) {
    return :known_producer(named.key, named.value)
  }

  if at == stream.windows.entries().size + 3 { return :sealed_before(stream.sealed_before) }
  entry = stream.windows.entries().get(at - 2) else return :watermark(stream.watermark else 0)
  :window(entry.key, entry.value)
}
