// The lines that clients send and receive. README.md describes them.
must only panic explicitly

import decimal
import ./aggregate { Value, decimal_places }
import ./handoff { Stats, Window }
import ./producers { Name, Number, Producer }
import ./shape { Start, Time }

pub const max_line_size = 1_024

// `next` waits for a window, and a command is carried out at once.
pub type Request = next(timeout: Duration) | command(Command)

pub type Command =
  | reading(time: Time, value: Value, number: Number?)
  | watermark(Time)
  | producer(Name)
  | retire(Name)
  | slowest
  | ack(Start)
  | stats

pub type Reply =
  | ok
  | late(missed: Size)
  | duplicate
  | watermark(Time?)
  | producer(name: Name, state: Producer)
  | none_active
  | window(Window)
  | no_window
  | stats(Stats)
  | error(Refusal)

pub type Refusal =
  | bad_request
  | not_held
  | no_producer
  | too_far
  | busy
  | full
  | not_saved
  | unconfirmed

pub fn parse(line: [u8]) -> Request? {
  match (try line.utf8()).words().list() {
    ["READING", time, value] =>
      :command(:reading(try parse_time(time), try parse_value(value), none))
    ["READING", time, value, number] =>
      :command(:reading(try parse_time(time), try parse_value(value), try parse_number(number)))
    ["WATERMARK", time] => :command(:watermark(try parse_time(time)))
    ["PRODUCER", name] => :command(:producer(try Name.of(name)))
    ["RETIRE", name] => :command(:retire(try Name.of(name)))
    ["SLOWEST"] => :command(:slowest)
    ["NEXT"] => :next(forever)
    ["NEXT", ms] => :next(Duration.from_ms(try ms.parse_digits(10)))
    ["ACK", start] => :command(:ack(try Start.of(try start.to_int())))
    ["STATS"] => :command(:stats)
    else => none
  }
}

// Returns the window that a line acknowledges, if it's an ACK. The line may still have its CR.
pub fn parse_ack(line: [u8]) -> Start? {
  // This is much quicker than parsing, and a line may be looked at for each NEXT before it.
  if not line.contains("ACK") { return none }
  if (line.strip_suffix("\r") else line).size > max_line_size { return none }
  if parse(line) is some(:command(:ack(start))) { start } else { none }
}

fn parse_time(word: Str) -> Time? { Time.of(try word.to_int()) }

fn parse_value(word: Str) -> Value? { Value.of(try decimal.read(word, decimal_places)) }

fn parse_number(word: Str) -> Number? { Number.of(try word.parse_digits(10)) }

pub fn Reply.line(self) -> Text {
  claim not result.is_empty()

  match self {
    :ok => "OK\n"
    :late(missed) => "LATE {missed}\n"
    :duplicate => "DUPLICATE\n"
    :watermark(some(time)) => "OK {time}\n"
    :watermark(none) => "OK none\n"
    :producer(name, producer) =>
      "PRODUCER {name} watermark={watermark_text(producer.watermark)} last={producer.last}\n"
    :window(window) => "WINDOW {window_fields(window)}\n"
    :no_window | :none_active => "NONE\n"
    :stats(stats) => "STATS {stats_fields(stats)}\n"
    :error(refusal) => "ERR {refusal.name}\n"
  }
}

fn window_fields(window: Window) -> Text {
  totals = window.aggregate
  "{window.start} {window.end} count={totals.count} sum={value_text(totals.sum)}"
    + " min={value_text(totals.min)} max={value_text(totals.max)}"
}

fn value_text(millionths: i128) -> Text {
  decimal.text(millionths, decimal_places).without_trailing_zeros()
}

fn watermark_text(watermark: Time?) -> Text {
  if watermark is some(time) { "{time}" } else { "none" }
}

fn stats_fields(stats: Stats) -> Text {
  watermark = watermark_text(stats.watermark)
  "watermark={watermark} late={stats.late} open={stats.open} ready={stats.ready} out={stats.out}"
    + " acknowledged={stats.acknowledged}"
}
