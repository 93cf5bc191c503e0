const header = Record.shape(Shape { size: 10, slide: 10 })

fn replayed(records: [Record]) -> Stream? {
  var restored: Stream? = none
  for record in records {
    if not replay(edit restored, try decode(bytes.encode(record))) { return none }
  }

  restored
}

test "a replay leaves the windows that weren't acknowledged" {
  records: List<Record> = [header, :reading(1, 5), :reading(11, 6), :watermark(21), :ack(0)]
  expect replayed(records)?.windows.keys() == [10]
}

test "a log that the server couldn't have written is refused" {
  expect replayed([:reading(1, 5)]) is none
  expect replayed([header, header]) is none
  expect replayed([header, :reading(1, 5), :ack(0)]) is none
  expect replayed([header, :reading(1, 5), :watermark(11), :ack(0), :ack(0)]) is none
}
