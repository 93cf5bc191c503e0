const fixed = Shape { size: 10, slide: 10 }
const sliding = Shape { size: 30, slide: 10 }

test "a fixed window has its start and not its end" {
  expect fixed.windows_of(9) == [0]
  expect fixed.windows_of(10) == [10]
}

test "sliding windows overlap" {
  expect sliding.windows_of(29) == [0, 10, 20]
  expect sliding.windows_of(30) == [10, 20, 30]
}

test "windows line up in the same way before 1970" {
  expect fixed.windows_of(-1) == [-10]
  expect sliding.windows_of(-10) == [-30, -20, -10]
}

test "the longest window fits at either end of time" {
  longest = Shape { size: max_ms, slide: max_ms / 3 }
  expect longest.windows_of(-max_ms)[0] == -max_ms / 3 * 5
  expect longest.windows_of(max_ms)[2] == max_ms
}

test "the watermark has to pass the end plus the lateness, and not just reach it" {
  shape = Shape { size: 10, slide: 10, lateness: 5 }
  expect not shape.is_due(0, none)
  expect not shape.is_due(0, 15)
  expect shape.is_due(0, 16)
}
