// Restarts the built server on a lot of data, which may take more memory than it has.
import exec
import io
import random
import tasks
import ./helpers {
  Addition, ask_once, check, kill, new_producer, reading_at, run, send_until_full, start, stop,
  try_start, window_at, with_client,
}

fn main() {
  the_largest_overlap_survives_a_kill()
  the_lateness_goes_from_the_longest_to_none_and_back()
  a_restart_serves_readings_that_came_in_three_passes("stopped")
  a_restart_serves_readings_that_came_in_three_passes("killed")
  a_limit_that_is_too_low_loses_nothing()
  var rng = random.new(1)
  for kind in Kind.all {
    whatever_was_accepted_is_served_or_refused_at_the_start(kind, edit rng)
  }
}

fn the_largest_overlap_survives_a_kill() {
  flags: List<Text> = [
    "--data", "overlap", "--size", "100s", "--slide", "1ms", "--ack-timeout", "10m",
  ]
  killed = start(flags)
  with_client(client => {
    replies = client.ask_all(["READING 0 1", "READING 100000 1", "WATERMARK 999999"])
    check(replies == ["OK", "OK", "OK 999999"], "two readings make 200,000 windows")
    for _ in 0..100 {
      windows = client.ask_all(List.filled(1_000, "NEXT 0"))
      check(windows.all(reply => reply.starts_with("WINDOW")), "100,000 windows can be out")
    }

    check(client.ask("NEXT 0") == "NONE", "no more can be out")
    check(client.ask("ACK -99999") == "OK", "the oldest is acknowledged")
    check(client.ask("NEXT 0").starts_with("WINDOW 1 "), "that makes room for another")
  })

  kill(killed)

  server = start(flags)
  with_client(client => {
    stats = "STATS watermark=999999 late=0 open=0 ready=199999 out=0 acknowledged=1"
    check(client.ask("STATS") == stats, "the rest are ready after a restart")
    check(client.ask("NEXT").starts_with("WINDOW -99998 "), "the oldest of those is first")
  })

  stop(server)
}

fn the_lateness_goes_from_the_longest_to_none_and_back() {
  flags: List<Text> = ["--data", "lateness", "--size", "100s", "--slide", "1ms"]
  longest: List<Text> = ["--lateness", "999999999999999ms"]
  first = start(flags + longest)
  with_client(client => {
    replies = client.ask_all(["READING 0 1", "READING 100000 1", "WATERMARK 150001", "STATS"])
    check(replies[3].contains(" open=200000 ready=0 "), "the longest lateness seals nothing")
  })

  kill(first)
  kill(start(flags + ["--lateness", "0s"]))

  server = start(flags + longest)
  with_client(client => {
    check(client.ask("STATS").contains(" open=50000 ready=150000 "), "the seals are kept")
    check(client.ask("NEXT").starts_with("WINDOW -99999 "), "a sealed window is offered")
    replies = client.ask_all(["WATERMARK 999999", "READING 100000 1"])
    check(replies == ["OK 999999", "LATE 50000"], "the rest wait for the new lateness")
  })

  stop(server)
}

fn a_restart_serves_readings_that_came_in_three_passes(ending: Literal) {
  flags: List<Text> = ["--data", ending, "--size", "1s"]
  first = start(flags, "64M")
  name_a_producer()
  var count = send_until_full(350_000, i => reading_at(i * 2))
  if count == 350_000 {
    count += send_until_full(280_000, i => reading_at(i / 4 * 10 + i % 4 * 2 + 3))
  }

  if count == 630_000 {
    force_checkpoint(ending)  // The log would make one after a minute.
    count += send_until_full(17_500, i => reading_at(i * 40 + 1))
  }

  check(ask_once("WATERMARK 800000000") == "OK 800000000", "a full server seals")
  if ending == "killed" { kill(first) } else { stop(first) }
  server = start(flags, "64M")
  with_client(client => {
    check(client.ask("STATS") == all_ready(800_000_000, count), "each window is ready")
    reports = client.drain(batch_size: 1_000)
    check(reports[0] == "WINDOW 0 1000 count=1 sum=1 min=1 max=1", "the oldest is first")
    check(reports.size == count, "each window is acknowledged")
  })

  stop(server)
}

fn a_limit_that_is_too_low_loses_nothing() {
  flags: List<Text> = ["--data", "million", "--size", "1s"]
  first = start(flags, "200M")
  check(send_until_full(1_000_000, reading_at) == 1_000_000, "a million fit")
  check(ask_once("WATERMARK 2000000000") == "OK 2000000000", "they're sealed")
  stop(first)
  check_refusal(run(flags, "32M"))
  server = start(flags, "200M")
  check(ask_once("STATS") == all_ready(2_000_000_000, 1_000_000), "nothing was lost")
  stop(server)

  refusal = run(flags, "32M")
  check_refusal(refusal)
  raised = start(flags, limit_named_in(refusal.error) else panic("the refusal names a limit"))
  with_client(client => {
    stats = "STATS watermark=2000000000 late=0 open=0 ready=999999 out=0 acknowledged=1"
    replies = client.ask_all(["NEXT", "ACK 0", "STATS"])
    check(replies == [window_at(0), "OK", stats], "the limit that it named is enough")
  })

  stop(raised)
}

fn limit_named_in(complaint: [u8]) -> Text? {
  rest = try complaint.cut_bytes("STET_MEMORY to ").1
  megabytes = try rest.cut('M').0.to_int()
  "{megabytes}M"
}

// The two things that take memory.
type Kind = windows | names

fn Kind.addition(self, key: Int) -> Addition {
  if self is :windows { reading_at(key) } else { new_producer(key.zero_pad(8)) }
}

// How much memory data takes depends on the order that it came in, and a checkpoint forgets that.
fn whatever_was_accepted_is_served_or_refused_at_the_start(kind: Kind, edit rng: random.Rng) {
  sizing = start(["--data", "sizing-{kind.name}", "--size", "1s"], "32M")
  most = send_until_full(1_000_000, key => kind.addition(key))
  stop(sizing)

  for round in 0..3 {
    folder = "drawn-{kind.name}-{round}"
    flags: List<Text> = ["--data", folder, "--size", "1s"]
    first = start(flags, "32M")
    name_a_producer()
    for at, keys in draw_passes(most, edit rng) {
      if at == 2 { force_checkpoint(folder) }
      _ = send_until_full(keys.size, i => kind.addition(keys[i]))
    }

    accepted = ask_once("STATS")
    if rng.chance(0.5) { kill(first) } else { stop(first) }
    lower: List<Text> = ["16M", "20M", "24M"]
    if try_start(flags, lower[round]) is some(squeezed) {
      check_serving(squeezed, accepted, clients: 60)  // It may have about half of its connections.
    } else {
      check_refusal(run(flags, lower[round]))
    }

    check_serving(start(flags, "32M"), accepted, clients: 250)
  }
}

// Returns up to `most` keys, in three passes that each fill gaps in those before.
fn draw_passes(most: Int, edit rng: random.Rng) -> List<List<Int>> {
  keys = List.filled_by(most * rng.between(85, 100) / 100, key => key)
  gap = 2 * rng.between(5, 20)
  stride = gap * rng.between(2, 8)
  [
    keys.filter(key => key % 2 == 0),
    keys.filter(key => key % 2 == 1 and key % gap != 1),
    keys.filter(key => key % stride == 1),
  ]
}

fn check_serving(take server: exec.Child, stats: Text, clients: Size) {
  tasks.each_index(clients, _ => with_client(client => {
    check(client.ask("STATS") == stats, "a server that listens has all of its data")
    _ = tasks.sleep(100ms)  // They're all connected at once.
  }))

  stop(server)
}

fn check_refusal(outcome: exec.RunResult) {
  check(
    outcome.status is :exited(1) and outcome.unchecked_output.is_empty(),
    "it exits before it listens",
  )
  check(outcome.error.contains("raise STET_MEMORY"), "it says what to do")
}

fn all_ready(watermark: Int, count: Int) -> Text {
  "STATS watermark={watermark} late=0 open=0 ready={count} out=0 acknowledged=0"
}

// A full server would refuse the name that `force_checkpoint` needs.
fn name_a_producer() { toggle_producer(1) }

fn toggle_producer(times: Size) {
  requests =
    List.filled_by(2 * times, i => Text(if i % 2 == 0 { "PRODUCER idle" } else { "RETIRE idle" }))
  with_client(client => {
    for batch in requests.chunks(1_000) {
      check(not client.ask_all(batch).any(reply => reply.starts_with("ERR")), "a name is toggled")
    }
  })
}

// Logs changes that take no memory, until the log has moved to its other file.
fn force_checkpoint(folder: Str) {
  in_use = is_first_file_in_use(folder)
  while is_first_file_in_use(folder) == in_use { toggle_producer(25_000) }
}

fn is_first_file_in_use(folder: Str) -> Bool {
  (io.stat("./{folder}/windows.0")?.size else 0) > (io.stat("./{folder}/windows.1")?.size else 0)
}
