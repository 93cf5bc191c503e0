fn sliding() -> Stream { Stream(Shape { size: 20, slide: 10 }) }

test "a reading is added to each window that contains it" {
  var stream = sliding()
  expect stream.add(15, 7) == 0
  expect stream.add(5, -2) == 0
  expect stream.windows.keys() == [-10, 0, 10]
  expect stream.windows.values() == [
    Aggregate { count: 1, sum: -2, min: -2, max: -2 },
    Aggregate { count: 2, sum: 5, min: -2, max: 7 },
    Aggregate { count: 1, sum: 7, min: 7, max: 7 },
  ]
}

test "a sum can grow past 64 bits" {
  var stream = sliding()
  for _ in 0..100 { _ = stream.add(0, 900_000_000_000_000_000) }
  expect stream.windows.get(0)?.sum == i128(900_000_000_000_000_000) * 100
}

test "a smaller watermark is ignored" {
  var stream = sliding()
  stream.advance(-5)
  stream.advance(-6)
  expect stream.watermark == -5
}

test "a late reading is tallied once, and only goes into the windows that are still open" {
  var stream = sliding()
  expect stream.add(15, 7) == 0
  stream.advance(21)
  expect stream.add(15, 1) == 1
  expect stream.add(5, 1) == 2
  expect stream.late_count == 2 and stream.sealed_count() == 1
  expect stream.windows.keys() == [0, 10]
  expect stream.windows.values().map(window => window.sum) == [7, 8]
}

test "the watermark rises to the smallest of the active producers', once each has one" {
  var stream = sliding()
  stream.set_producer("a", Producer {})
  stream.set_producer("b", Producer { watermark: 50 })
  expect stream.watermark is none
  stream.set_producer("a", Producer { watermark: 20 })
  expect stream.watermark == 20
  stream.set_producer("a", Producer { watermark: 20, is_active: false })
  expect stream.watermark == 50
  stream.set_producer("a", Producer { watermark: 30 })
  expect stream.watermark == 50
}

test "a shorter lateness seals the windows that are due, and a longer one reopens none" {
  var stream = Stream(Shape { size: 20, slide: 10, lateness: 15 })
  expect stream.add(15, 7) == 0
  stream.advance(21)
  expect stream.sealed_count() == 0
  stream.set_lateness(0)
  expect stream.sealed_count() == 1
  for lateness in [50, 100] {
    stream.set_lateness(Lateness(lateness))
    expect stream.sealed_count() == 1 and stream.add(15, 1) == 1 and stream.add(-5, 1) == 2
  }

  stream.advance(130)
  expect stream.sealed_count() == 1
  stream.advance(131)
  expect stream.sealed_count() == 2
  expect stream.windows.values().map(window => window.sum) == [7, 9]
}
