// What a window keeps of its readings.
must only panic explicitly

// Values are exact, so a sum doesn't depend on the order in which its readings arrived.
pub const decimal_places = 6
const max_value = 999_999_999_999_999_999

// A reading's value, in millionths.
pub type Value = Int where -max_value <= it <= max_value

// The bound on `sum` shows that it can't overflow.
pub data Aggregate { count: Int, sum: i128, min: Value, max: Value }
  where count >= 1 and -i128(count) * max_value <= sum <= i128(count) * max_value

// Whether this is `before` with `value` counted exactly once.
pub spec fn Aggregate.extends(self, before: Aggregate?, value: Value) -> Bool {
  @count == (before?.count else 0) + 1
    and @sum == (before?.sum else 0) + value
    and @min == min(before?.min else value, value)
    and @max == max(before?.max else value, value)
}

// Returns a window's aggregate with one more reading. It's none before the first.
pub fn with_reading(before: Aggregate?, value: Value) -> Aggregate {
  claim result.extends(before, value)

  so_far = before else return Aggregate { count: 1, sum: value, min: value, max: value }
  Aggregate {
    count: so_far.count.checked_add(1) else panic("a window has under 2^63 readings"),
    sum: so_far.sum + value,
    min: min(so_far.min, value),
    max: max(so_far.max, value),
  }
}
