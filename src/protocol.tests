import ./aggregate { Aggregate }

test "a reading has a time and an exact value" {
  expect parse("READING 1500 21.5") == :command(:reading(1500, 21_500_000, none))
  expect parse("READING -1 -0.000001") == :command(:reading(-1, -1, none))
  expect parse("READING 999999999999999 999999999999.999999")
    == :command(:reading(999_999_999_999_999, 999_999_999_999_999_999, none))
}

test "a reading's number is from 1 to 15 nines" {
  number: Number = each(1, 999_999_999_999_999)
  expect parse("READING 1 0 {number}") == :command(:reading(1, 0, number))
  expect parse(
    "READING 1 0 {each("0", "-1", "+1", "1.0", "x", "1000000000000000", "9".repeat(30))}"
  ) is none
}

test "a number that doesn't fit is refused, and never rounded" {
  expect parse("READING {each("1.5", "1000000000000000", "-1000000000000000", "now")} 1") is none
  expect parse("READING 1 {each("0.0000001", "1000000000000", "NaN", "inf")}") is none
}

test "other lines aren't requests" {
  expect parse(
    each(
      "",
      "READING",
      "READING 1",
      "READING 1 2 3 4",
      "reading 1 2",
      "WATERMARK",
      "STATS 1",
      "NEXT -1",
      "ACK",
      "PRODUCER a b",
      "RETIRE",
      "SLOWEST a",
    )
  ) is none
}

test "a window's values are written with no more places than they need" {
  totals = Aggregate { count: 3, sum: 100_000_000, min: -500_000, max: 0 }
  expect Reply.window(Window { start: -10, end: 0, aggregate: totals }).line()
    == "WINDOW -10 0 count=3 sum=100 min=-0.5 max=0\n"
}
