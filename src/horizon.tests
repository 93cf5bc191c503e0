test "the option is off, or a duration of zero or more" {
  expect MaxAhead.read("off") == :off
  expect MaxAhead.read("0s") == :limit(0s) and MaxAhead.read("1h30m") == :limit(90m)
  expect MaxAhead.read(each("", "soon", "OFF", "5", "-1s", "-1us")) is none
}

test "a part of a millisecond counts, on the clock and in the limit" {
  now = Moment.epoch() + 400us
  expect MaxAhead.limit(599us).refuses(1, none, now)
  expect not MaxAhead.limit(600us).refuses(1, none, now)
}

test "the latest and earliest times are judged like any others" {
  now = Clock.now()
  expect MaxAhead.limit(24h * 365 * 20_000).refuses(999_999_999_999_999, none, now)
  expect not MaxAhead.off.refuses(999_999_999_999_999, none, now)
  expect not MaxAhead.limit(0s).refuses(-999_999_999_999_999, none, now)
}
