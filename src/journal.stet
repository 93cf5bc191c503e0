// The records in the write-ahead log, and how a restart rebuilds the stream from them. Leases
// aren't logged, since no connection outlives the server.
must only panic explicitly

import bytes { Bytes }
import server/wal
import ./aggregate { Aggregate, Value }
import ./shape { Shape, Start, Time }
import ./stream { Stream }

pub type Record =
  // This comes first, and says how the records after it were cut into windows.
  | shape(Shape)
  | reading(time: Time, value: Value)
  // This seals every window that it has passed.
  | watermark(Time)
  | ack(Start)
  // Only a checkpoint has these two.
  | window(start: Start, totals: Aggregate)
  | counts(late: u64, acknowledged: u64)

Record is Bytes

// Appends a record to the log. It isn't safe from a power failure until the log is synced.
pub fn write(record: Record) { _ = wal.write(bytes.encode(record)) }

// Calls `put` with records that rebuild the stream.
pub fn dump(stream: Stream, put: fn([u8])) {
  put(bytes.encode(Record.shape(stream.shape)))
  put(bytes.encode(Record.counts(stream.late_count, stream.acknowledged_count)))
  for (start, totals) in stream.windows.pairs() { put(bytes.encode(Record.window(start, totals))) }

  // This comes last, since nothing can be put in a window once it's sealed.
  if stream.watermark is some(time) { put(bytes.encode(Record.watermark(time))) }
}

pub fn decode(encoded: [u8]) -> Record? { bytes.try_decode<Record>(encoded) }

// Applies a record to the stream, which is none before the first. Returns false if the server
// couldn't have written that record at this point.
pub fn replay(edit restored: Stream?, record: Record) -> Bool {
  edit stream = restored else {
    :shape(shape) = record else return false
    restored = Stream(shape)
    return true
  }

  match record {
    :shape(_) => return false
    :reading(time, value) => _ = stream.add(time, value)
    :watermark(time) => stream.advance(time)
    :ack(start) => {
      if not (stream.is_sealed(start) and stream.windows.has(start)) { return false }
      stream.acknowledge(start)
    }
    :window(start, totals) => return stream.restore_window(start, totals)
    :counts(late, acknowledged) => stream.restore_counts(late, acknowledged)
  }

  true
}
