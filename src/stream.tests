fn sliding() -> Stream { Stream(Shape { size: 20, slide: 10 }) }

test "a reading is added to each window that contains it" {
  var stream = sliding()
  stream.add(15, 7)
  stream.add(5, -2)
  expect stream.windows.keys() == [-10, 0, 10]
  expect stream.windows.values() == [
    Aggregate { count: 1, sum: -2, min: -2, max: -2 },
    Aggregate { count: 2, sum: 5, min: -2, max: 7 },
    Aggregate { count: 1, sum: 7, min: 7, max: 7 },
  ]
}

test "a sum can grow past 64 bits" {
  var stream = sliding()
  for _ in 0..100 { stream.add(0, 900_000_000_000_000_000) }
  expect stream.windows.get(0)?.sum == i128(900_000_000_000_000_000) * 100
}
