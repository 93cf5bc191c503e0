// The lines that clients send and receive. README.md describes them.
must only panic explicitly

import decimal
import ./aggregate { Value, decimal_places }
import ./shape { Time }

pub const max_line_size = 1_024

pub type Request = reading(time: Time, value: Value) | watermark(Time) | stats

pub data Stats { watermark: Time?, late: u64, open: Int, ready: Int }

pub type Reply = ok | late(missed: Size) | watermark(Time) | stats(Stats) | error(Refusal)
pub type Refusal = bad_request | busy

pub fn parse(line: [u8]) -> Request? {
  match (try line.utf8()).words().list() {
    ["READING", time, value] => :reading(try parse_time(time), try parse_value(value))
    ["WATERMARK", time] => :watermark(try parse_time(time))
    ["STATS"] => :stats
    else => none
  }
}

fn parse_time(word: Str) -> Time? { Time.of(try word.to_int()) }

fn parse_value(word: Str) -> Value? { Value.of(try decimal.read(word, decimal_places)) }

pub fn Reply.line(self) -> Text {
  match self {
    :ok => "OK\n"
    :late(missed) => "LATE {missed}\n"
    :watermark(time) => "OK {time}\n"
    :stats(stats) => "STATS {stats.fields()}\n"
    :error(refusal) => "ERR {refusal.name}\n"
  }
}

fn Stats.fields(self) -> Text {
  watermark = if @watermark is some(time) { "{time}" } else { "none" }
  "watermark={watermark} late={@late} open={@open} ready={@ready}"
}
