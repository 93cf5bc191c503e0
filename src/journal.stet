// The records in the write-ahead log, and how a restart rebuilds the stream from them. Leases
// aren't logged, since no connection outlives the server.
must only panic explicitly

part restarts

import bytes { Bytes }
import server/wal
import ./aggregate { Aggregate, Value }
import ./producers { Name, Producer, Serial }
import ./shape { Lateness, Shape, Start, Time, has_reached, min_start }
import ./stream { Stream }

pub type Record =
  // This comes first, and says how the records after it were cut into windows.
  | shape(Shape)
  | reading(time: Time, value: Value)
  // One record has both, so that no crash can keep a reading without its number.
  | numbered_reading(time: Time, value: Value, serial: Serial)
  // This seals every window that it has passed.
  | watermark(Time)
  | ack(Start)
  // This is all that's now known of one producer. The watermark then rises to the slowest one's.
  | producer(name: Name, state: Producer)
  // This takes the place of the shape's lateness, for the windows that are still open.
  | lateness(Lateness)
  // Only a checkpoint has these four.
  | window(start: Start, totals: Aggregate)
  | counts(late: u64, acknowledged: u64)
  | known_producer(name: Name, state: Producer)
  | sealed_before(Start)

Record is Bytes

// Whether this records a change that can be made to `before`, and that leaves `after`. Requests
// and restarts are both held to this.
pub spec fn Record.leads(self, before: Stream, after: Stream) -> Bool {
  @is_change_to(before) and match self {
    :reading(time, value) => after.is_after_reading(before, time, value, none)
    :numbered_reading(time, value, serial) => after.is_after_reading(before, time, value, serial)
    :watermark(time) => after.is_after_watermark(before, time)
    :ack(start) => after.is_after_ack(before, start)
    :producer(name, producer) => after.is_after_producer(before, name, producer)
    :lateness(lateness) => after.is_after_lateness(before, lateness)
    :shape(_) | :window(_, _) | :counts(_, _) | :known_producer(_, _) | :sealed_before(_) => false
  }
}

spec fn Record.is_change_to(self, stream: Stream) -> Bool {
  match self {
    :reading(_, _) | :lateness(_) => true
    :numbered_reading(_, _, serial) => stream.producers.is_new(serial)
    :watermark(_) => every name: Name { not stream.producers.is_active(name) }
    :ack(start) => stream.is_sealed(start) and stream.windows.has(start)
    :producer(name, producer) => producer.follows(stream.producers.known.get(name))
    :shape(_) | :window(_, _) | :counts(_, _) | :known_producer(_, _) | :sealed_before(_) => false
  }
}

// Appends a record to the log. It isn't safe from a power failure until the log is synced.
pub fn write(record: Record) {
  claim before wal.write(encoded) { bytes.spells(encoded, record) }
  claim wal.write.calls.size == 1
  claim if succeeds { wal.write returned _ } else { wal.write failed _ }

  _ = wal.write(bytes.encode(record))
}

// Calls `put` with records that rebuild the stream.
pub fn dump(stream: Stream, put: fn([u8])) {
  put(bytes.encode(Record.shape(stream.shape)))
  put(bytes.encode(Record.counts(stream.late_count, stream.acknowledged_count)))
  for at, entry in stream.windows.iter() {
    invariant _rest.is_valid() and not _rest.is_reversed()
    invariant at <= stream.windows.entries().size
      and identical(_rest.entries(), stream.windows.entries()[at..])

    put(bytes.encode(Record.window(entry.key, entry.value)))
  }

  // These come after the windows, since nothing can be put in one that's sealed, and before the
  // producers, since an active one would hold the watermark back.
  if stream.watermark is some(time) { put(bytes.encode(Record.watermark(time))) }
  if stream.sealed_before > min_start {
    put(bytes.encode(Record.sealed_before(stream.sealed_before)))
  }

  for at, entry in stream.producers.known.iter() {
    invariant _rest.is_valid() and not _rest.is_reversed()
    invariant at <= stream.producers.known.entries().size
      and identical(_rest.entries(), stream.producers.known.entries()[at..])

    put(bytes.encode(Record.known_producer(entry.key, entry.value)))
  }
}

pub fn decode(encoded: [u8]) -> Record? {
  claim every record: Record {
    if bytes.spells(encoded, record) { result == record }
  }

  bytes.try_decode<Record>(encoded)
}

// Does what a restart does with each record that it finds in the log.
pub fn restore(edit restored: Stream?, encoded: [u8]) -> Bool {
  decode(encoded) is some(record) and replay(edit restored, record)
}

// Applies a record to the stream, which is none before the first. Returns false if the server
// couldn't have written that record at this point.
fn replay(edit restored: Stream?, record: Record) -> Bool {
  claim if old restored is some(before) and record.is_change_to(before) {
    result and restored is some(after) and record.leads(before, after)
  }

  edit stream = restored else {
    :shape(shape) = record else return false
    restored = Stream(shape)
    return true
  }

  match record {
    :shape(_) => return false
    :reading(time, value) => _ = stream.add(time, value)
    :numbered_reading(time, value, serial) => {
      if not stream.producers.is_new(serial) { return false }
      _ = stream.add(time, value, serial)
    }
    :watermark(time) => {
      if stream.producers.any_active() { return false }
      stream.advance(time)
    }
    :ack(start) => {
      if not (stream.is_sealed(start) and stream.windows.has(start)) { return false }
      stream.acknowledge(start)
    }
    :producer(name, producer) => {
      if not producer.follows(stream.producers.known.get(name)) { return false }
      stream.set_producer(name, producer)
    }
    :lateness(lateness) => stream.set_lateness(lateness)
    :window(start, totals) => return stream.restore_window(start, totals)
    :counts(late, acknowledged) => stream.restore_counts(late, acknowledged)
    :known_producer(name, producer) => return stream.restore_producer(name, producer)
    :sealed_before(start) => return stream.restore_seals(start)
  }

  true
}
