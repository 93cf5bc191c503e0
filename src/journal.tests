const header = Record.shape(Shape { size: 10, slide: 10 })

fn replayed(records: [Record]) -> Stream? {
  var restored: Stream? = none
  for record in records {
    if not restore(edit restored, bytes.encode(record)) { return none }
  }

  restored
}

test "a replay leaves the windows that weren't acknowledged" {
  records: List<Record> = [header, :reading(1, 5), :reading(11, 6), :watermark(21), :ack(0)]
  expect replayed(records)?.windows.keys() == [10]
}

test "a log that the server couldn't have written is refused" {
  expect replayed([:reading(1, 5)]) is none
  expect replayed([header, header]) is none
  expect replayed([header, :reading(1, 5), :ack(0)]) is none
  expect replayed([header, :reading(1, 5), :watermark(11), :ack(0), :ack(0)]) is none
}

test "a checkpoint rebuilds the stream" (readings: List<(i8, Value)>, watermark: i8?) {
  var stream = Stream(Shape { size: 20, slide: 10, lateness: 3 })
  for at, (time, value) in readings {
    _ = stream.add(time, value)
    if at == readings.size / 2 and watermark is some(mark) { stream.advance(mark) }
  }

  if stream.oldest_after(none) is some(start) and stream.is_sealed(start) {
    stream.acknowledge(start)
  }

  var records = List<Record>()
  dump(stream, encoded => records.push(decode(encoded) else panic("a record can be read back")))
  rebuilt = replayed(records) else panic("a checkpoint can be replayed")
  expect rebuilt.shape == stream.shape and rebuilt.watermark == stream.watermark
  expect rebuilt.windows.keys() == stream.windows.keys()
  expect rebuilt.windows.values() == stream.windows.values()
  expect rebuilt.late_count == stream.late_count
  expect rebuilt.acknowledged_count == stream.acknowledged_count
}

test "a checkpoint can't replace a window, or add one that's sealed" {
  window = Record.window(0, aggregate.with_reading(none, 5))
  expect replayed([header, window, window]) is none
  expect replayed([header, :watermark(11), window]) is none
}
