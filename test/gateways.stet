// Has one gateway fill the built server's memory, before slower ones begin.
import tasks
import server/listener { Connection }
import ./helpers { acknowledge, ask, ask_all, check, start, stop, with_connection }

fn main() {
  west_catches_up_in_the_same_windows()
  west_catches_up_in_windows_of_its_own()
}

fn west_catches_up_in_the_same_windows() {
  server = start(["--data", "same", "--size", "1s"], "32M")
  east = Gateway { name: "east", count: 600_000, step: 1_000, end: 600_000_001 }
  race(east, [Gateway { ..east, name: "west" }], 600_000, " count=2 sum=2 min=1 max=1")
  stop(server)
}

fn west_catches_up_in_windows_of_its_own() {
  server = start(["--data", "apart", "--size", "1s"], "32M")
  east = Gateway { name: "east", count: 600_000, step: 2_000, end: 1_200_000_001 }
  west = Gateway { ..east, name: "west", first: 1_000 }
  race(east, [west], 1_200_000, " count=1 sum=1 min=1 max=1")
  stop(server)
}

// It sends `count` readings that are `step` apart. After each `batch_size` of them it sends a
// watermark with the time of the next, and after the last it sends `end`.
type Gateway {
  name: Text,
  count: Int,
  first: Int = 0,
  step: Int,
  end: Int,
  batch_size: Int = 1_000,
  confirmed: Int = 0,
}

fn Gateway.time(self, reading: Int) -> Int { @first + reading * @step }

// Sends all that has had no OK, and returns false if the server says that it's full.
fn Gateway.resume(edit self) -> Bool {
  with_connection(connection => {
    _ = ask(edit connection, "PRODUCER {@name}")
    while @confirmed < @count {
      until = min((@confirmed / @batch_size + 1) * @batch_size, @count)
      if not @send_readings(edit connection, until) { return false }
      watermark = if until == @count { @end } else { @time(until) }
      check(ask(edit connection, "WATERMARK {watermark}").starts_with("OK"), "a watermark is taken")
    }

    true
  })
}

fn Gateway.send_readings(edit self, edit connection: Connection, until: Int) -> Bool {
  var lines = Text()
  for at in @confirmed..until { lines.add("READING {@time(at)} 1 {at + 1}\n") }
  connection.send(lines)
  while @confirmed < until {
    reply = connection.read_line(1_024)
    if reply == "ERR full".bytes { return false }
    check(reply == "OK".bytes, "no reading is late")
    @confirmed += 1
  }

  true
}

fn finish(take gateway: Gateway) {
  while not gateway.resume() and tasks.sleep(1s) is :woke {}
}

// The slow ones begin once the fast one has been refused. Each report has to end with `totals`.
fn race(take fast: Gateway, slow: [Gateway], window_count: Int, totals: Str) {
  with_connection(client => {
    _ = ask_all(edit client, ([fast] + slow).map(gateway => "PRODUCER {gateway.name}"))
  })

  check(not fast.resume(), "the fast gateway fills memory")
  _ = tasks.all(
    () => tasks.map([fast] + slow, gateway => finish(gateway)),
    () => with_connection(consumer => consume(edit consumer, window_count, totals)),
  )

  stats = "STATS watermark={fast.end} late=0 open=0 ready=0 out=0 acknowledged={window_count}"
  with_connection(client => check(ask(edit client, "STATS") == stats, "all is acknowledged"))
}

fn consume(edit connection: Connection, window_count: Int, totals: Str) {
  var taken = 0
  while taken < window_count {
    replies = ask_all(edit connection, ["NEXT 30000"] + List<Text>.filled(999, "NEXT 0"))
    check(replies[0] != "NONE", "windows keep being sealed")
    windows = replies.filter(reply => reply != "NONE")
    check(windows.all(window => window.ends_with(totals)), "each window has all of its readings")
    acknowledge(edit connection, windows)
    taken += windows.size
  }
}
