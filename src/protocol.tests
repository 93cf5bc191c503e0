test "a reading has a time and an exact value" {
  expect parse("READING 1500 21.5") == :reading(1500, 21_500_000)
  expect parse("READING -1 -0.000001") == :reading(-1, -1)
  expect parse("READING 999999999999999 999999999999.999999")
    == :reading(999_999_999_999_999, 999_999_999_999_999_999)
}

test "a number that doesn't fit is refused, and never rounded" {
  expect parse("READING {each("1.5", "1000000000000000", "-1000000000000000", "now")} 1") is none
  expect parse("READING 1 {each("0.0000001", "1000000000000", "NaN", "inf")}") is none
}

test "other lines aren't requests" {
  expect parse(
    each("", "READING", "READING 1", "READING 1 2 3", "reading 1 2", "WATERMARK", "STATS 1")
  ) is none
}
