import codec

const header = Record.shape(Shape { size: 10, slide: 10 })

fn replayed(records: [Record]) -> Stream? {
  var restored: Stream? = none
  for record in records {
    if not restore(edit restored, bytes.encode(record)) { return none }
  }

  restored
}

test "a replay leaves the windows that weren't acknowledged" {
  records: List<Record> = [header, :reading(1, 5), :reading(11, 6), :watermark(21), :ack(0)]
  expect replayed(records)?.windows.keys() == [10]
}

test "a log that the server couldn't have written is refused" {
  expect replayed([:reading(1, 5)]) is none
  expect replayed([header, header]) is none
  expect replayed([header, :reading(1, 5), :ack(0)]) is none
  expect replayed([header, :reading(1, 5), :watermark(11), :ack(0), :ack(0)]) is none
}

test "a log in which a producer goes backward, or is overtaken, is refused" {
  first = Record.producer("a", Producer { watermark: 5, last: 2 })
  expect replayed([header, first])?.watermark == 5
  expect replayed([header, first, :producer("a", Producer { watermark: 4, last: 2 })]) is none
  expect replayed([header, first, :producer("a", Producer { watermark: 5, last: 1 })]) is none
  expect replayed([header, first, :known_producer("a", Producer { watermark: 6, last: 2 })]) is none
  expect replayed([header, first, :watermark(6)]) is none
}

test "a log can't count a numbered reading twice, or for a producer that it doesn't know" {
  named = Record.producer("a", Producer {})
  reading = Record.numbered_reading(1, 5, Serial { name: "a", number: 7 })
  expect replayed([header, named, reading])?.producers.known.get("a")?.last == 7
  expect replayed([header, named, reading, reading]) is none
  expect replayed([header, reading]) is none
}

test "a checkpoint rebuilds the stream" (
  readings: List<(i8, Value)>,
  watermark: i8?,
  lateness: u8?,
  named: List<Producer>,
) {
  var stream = Stream(Shape { size: 20, slide: 10, lateness: 3 })
  for at, (time, value) in readings {
    _ = stream.add(time, value)
    if at == readings.size / 2 and watermark is some(mark) { stream.advance(mark) }
  }

  if lateness is some(changed) { stream.set_lateness(changed) }
  if stream.oldest_after(none) is some(start) and stream.is_sealed(start) {
    stream.acknowledge(start)
  }

  // These join in the reverse of the order that they're saved in.
  for at, producer in reverse named { stream.set_producer(Name("p{at.zero_pad(4)}"), producer) }

  var records = List<Record>()
  dump(stream, encoded => records.push(decode(encoded) else panic("a record can be read back")))
  rebuilt = replayed(records) else panic("a checkpoint can be replayed")
  expect rebuilt.shape == stream.shape and rebuilt.watermark == stream.watermark
  expect rebuilt.first_open() == stream.first_open()
  expect rebuilt.windows.keys() == stream.windows.keys()
  expect rebuilt.windows.values() == stream.windows.values()
  expect rebuilt.producers.known.keys() == stream.producers.known.keys()
  expect rebuilt.producers.known.values() == stream.producers.known.values()
  expect rebuilt.producers.slowest() == stream.producers.slowest()
  expect rebuilt.late_count == stream.late_count
  expect rebuilt.acknowledged_count == stream.acknowledged_count
}

test "a checkpoint can't replace a window, or add one that's sealed" {
  window = Record.window(0, aggregate.with_reading(none, 5))
  expect replayed([header, window, window]) is none
  expect replayed([header, :watermark(11), window]) is none
}

test "a replay judges each reading by the lateness of its time" {
  records: List<Record> = [header, :watermark(11), :lateness(20), :watermark(21)]
  stream = replayed(records + [:reading(1, 5), :reading(11, 6), :lateness(0), :reading(12, 7)])
  expect stream?.late_count == 2 and stream?.windows.values() == [aggregate.with_reading(none, 6)]
}

test "a checkpoint can't reopen a window, or seal one that hasn't ended" {
  expect replayed([header, :watermark(20), :sealed_before(10)])?.first_open() == 10
  expect replayed([header, :watermark(20), :sealed_before(11)]) is none
  expect replayed([header, :watermark(20), :sealed_before(10), :sealed_before(0)]) is none
  expect replayed([header, :sealed_before(0)]) is none
}

test "records that were written before producers had names are still read" {
  saved = [
    "c1e5448377b2e6fafcfa1960ea001960ea",
    "c27ae20304",
    "c2af160084bb34d88c45e4e6e71a404b4c1a404b4c011a404b4c",
    "c126fc1961ea",
    "c2c5791948ee1ac0cf6a",
    "c1486000",
  ]
  records: List<Record> = [
    :shape(Shape { size: 60_000, slide: 60_000 }),
    :counts(3, 4),
    :window(0, aggregate.with_reading(none, 5_000_000)),
    :watermark(60_001),
    :reading(61_000, 7_000_000),
    :ack(0),
  ]
  expect saved.filter_map(hex => decode(try codec.from_hex(hex))) == records
  expect replayed(records)?.windows.keys() == [60_000]
}
