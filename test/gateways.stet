// Has one gateway fill the built server's memory, before slower ones begin.
import random
import tasks
import ./helpers { Client, ask_once, check, reading_at, start, stop, with_client }

fn main() {
  only_a_slow_gateway_that_is_active_has_a_share()
  west_catches_up_in_the_same_windows()
  west_catches_up_in_windows_of_its_own()
  var rng = random.new(1)
  for round in 0..4 {
    gateways_within_the_limit_get_all_of_their_readings_in(round, edit rng)
  }
}

fn only_a_slow_gateway_that_is_active_has_a_share() {
  server = start(["--data", "share", "--size", "1s"], "32M")
  with_client(west => with_client(east => {
    check(west.ask_all(["PRODUCER west", "WATERMARK 0"])[1] == "OK 0", "west has a watermark")
    check(east.ask_all(["PRODUCER east", "WATERMARK 1"])[1] == "OK 0", "east is ahead")
    check(east.send_until_full(1_000_000, reading_at) < 1_000_000, "east fills memory")
    opened = west.send_until_full(100_000, t => reading_at(1_000_000 + t))
    check(16_384 <= opened < 100_000, "west gets its share, and is then refused")
  }))

  with_client(west => with_client(east => {
    check(west.ask_all(["PRODUCER west", "READING 0 1"])[1] == "OK", "west can add to a window")
    check(east.ask_all(["PRODUCER east", "READING 0 1"])[1] == "ERR full", "east can't")
    check(west.ask("RETIRE west") == "OK 1", "west is retired")
    check(west.ask("READING 0 1") == "ERR full", "then west can't either")
  }))

  stop(server)
}

fn west_catches_up_in_the_same_windows() {
  server = start(["--data", "same", "--size", "1s"], "32M")
  east = Gateway { name: "east", count: 600_000, step: 1_000, end: 600_000_001 }
  taken = race(east, [Gateway { ..east, name: "west" }], totals: " count=2 sum=2 min=1 max=1")
  check(taken == 600_000, "there's a window for each second")
  stop(server)
}

fn west_catches_up_in_windows_of_its_own() {
  server = start(["--data", "apart", "--size", "1s"], "32M")
  east = Gateway { name: "east", count: 600_000, step: 2_000, end: 1_200_000_001 }
  west = Gateway { ..east, name: "west", first: 1_000 }
  taken = race(east, [west], totals: " count=1 sum=1 min=1 max=1")
  check(taken == 1_200_000, "there's a window for each second")
  stop(server)
}

// At 16M, README.md's limit is at least 4,096 windows for each of four gateways.
fn gateways_within_the_limit_get_all_of_their_readings_in(round: Int, edit rng: random.Rng) {
  overlap = rng.between(1, 3)
  shape: List<Text> = ["--size", "{overlap}s", "--slide", "1s", "--lateness", "{rng.below(500)}s"]
  server = start(["--data", "drawn-{round}"] + shape, "16M")

  // In every other round, the fast one takes all that it can before it sends any watermark.
  count = 200_000 / overlap
  step = 2_000 * overlap
  end = count * step + 1_000_000
  east = Gateway { name: "east", count, step, end, batch_size: [1_000, count][round % 2] }

  // The first slow one is sparse, so each of its readings lands in another part of memory.
  var slow = List<Gateway>()
  for at in 0..rng.between(1, 3) {
    gap = if at == 0 { rng.between(100, 500) } else { rng.between(2, 20) }
    first = rng.below(step)
    batch_size = rng.between(500, 1_000)
    slow.push(Gateway {
      name: "west-{at}",
      count: count / gap,
      first,
      step: step * gap,
      end,
      batch_size,
    })
  }

  _ = race(east, slow, overlap)
  stop(server)
}

// It sends `count` readings that are `step` apart. After each `batch_size` of them it sends a
// watermark with the time of the next, and after the last it sends `end`. If it has only one batch,
// it also sends a watermark when it resumes.
type Gateway {
  name: Text,
  count: Int,
  first: Int = 0,
  step: Int,
  end: Int,
  batch_size: Int = 1_000,
  confirmed: Int = 0,
}

fn Gateway.time(self, reading: Int) -> Int { @first + reading * @step }

// Sends all that has had no OK, and returns false if the server says that it's full.
fn Gateway.resume(edit self) -> Bool {
  with_client(client => {
    _ = client.ask("PRODUCER {@name}")
    if @batch_size >= @count and @confirmed > 0 { _ = client.ask("WATERMARK {@time(@confirmed)}") }

    while @confirmed < @count {
      until = min((@confirmed / @batch_size + 1) * @batch_size, @count)
      if not @send_readings(edit client, until) { return false }
      watermark = if until == @count { @end } else { @time(until) }
      check(client.ask("WATERMARK {watermark}").starts_with("OK"), "a watermark is taken")
    }

    true
  })
}

fn Gateway.send_readings(edit self, edit client: Client, until: Int) -> Bool {
  var sent = @confirmed
  while @confirmed < until {
    if sent == @confirmed {
      batch = List.filled_by(min(1_000, until - sent), i => sent + i)
      client.send(batch.map(at => "READING {@time(at)} 1 {at + 1}\n").join(""))
      sent += batch.size
    }

    reply = client.reply()
    if reply == "ERR full" { return false }
    check(reply == "OK", "no reading is late")
    @confirmed += 1
  }

  true
}

fn finish(take gateway: Gateway) {
  while not gateway.resume() and tasks.sleep(1s) is :woke {}
}

// The slow ones begin once the fast one has been refused. Each report has to end with `totals`.
// Returns how many there were.
fn race(take fast: Gateway, slow: [Gateway], overlap: Int = 1, totals: Str = "") -> Int {
  with_client(client => {
    _ = client.ask_all(([fast] + slow).map(gateway => "PRODUCER {gateway.name}"))
  })

  check(not fast.resume(), "the fast gateway fills memory")
  all = [fast] + slow
  (_, taken) = tasks.all(
    () => tasks.map(all, gateway => finish(gateway)),
    () => with_client(
      client => consume(edit client, all.sum(each => each.count) * overlap, totals)
    ),
  )

  stats = "STATS watermark={fast.end} late=0 open=0 ready=0 out=0 acknowledged={taken}"
  check(ask_once("STATS") == stats, "all is acknowledged")
  taken
}

// Takes windows until their counts come to `readings`, and returns how many that took.
fn consume(edit client: Client, readings: Int, totals: Str) -> Int {
  var taken = 0, counted = 0
  while counted < readings {
    replies = client.ask_all(["NEXT 30000"] + List<Text>.filled(999, "NEXT 0"))
    check(replies[0] != "NONE", "windows keep being sealed")
    windows = replies.filter(reply => reply != "NONE")
    check(windows.all(window => window.ends_with(totals)), "each window has all of its readings")
    client.acknowledge(windows)
    taken += windows.size
    counted += windows.sum(window => count_in(window) else panic("a window has a count"))
  }

  check(counted == readings, "no reading is counted twice")
  taken
}

fn count_in(window: Str) -> Int? {
  (try (try window.words().get(3)).strip_prefix("count=")).to_int()
}
