// The lines that clients send. README.md describes them.
must only panic explicitly

import decimal
import ./aggregate { Value, decimal_places }
import ./shape { Time }

pub const max_line_size = 1_024

pub type Request = reading(time: Time, value: Value)

pub fn parse(line: [u8]) -> Request? {
  match (try line.utf8()).words().list() {
    ["READING", time, value] => :reading(try parse_time(time), try parse_value(value))
    else => none
  }
}

fn parse_time(word: Str) -> Time? { Time.of(try word.to_int()) }

fn parse_value(word: Str) -> Value? { Value.of(try decimal.read(word, decimal_places)) }
