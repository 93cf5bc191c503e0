// Has consumers send thousands of requests behind a NEXT, to a built server that's idle, busy or
// full.
import random
import tasks
import ./helpers {
  Client, ask_once, check, connect, kill, reading_at, send_until_full, start, stop, with_client,
}

fn main() {
  an_ack_is_in_time_behind_thousands_of_requests()
  an_ack_is_in_time_behind_thousands_of_nexts_on_a_busy_server()
  a_full_server_keeps_consumers_that_have_sent_thousands_of_nexts()
  var rng = random.new(1)
  whatever_consumers_send_to_a_full_server_their_acks_count("16M", 120, [:varied], edit rng)
  whatever_consumers_send_to_a_full_server_their_acks_count("64M", 500, Mix.all, edit rng)
}

fn an_ack_is_in_time_behind_thousands_of_requests() {
  server = start(["--data", "behind", "--size", "10ms", "--ack-timeout", "2s"])
  with_client(client => {
    replies = client.ask_all(["READING 0 1", "WATERMARK 11", "NEXT"])
    check(replies[2].starts_with("WINDOW 0 "), "a window is out")

    // These fill the 64 KB after the first NEXT.
    requests = List<Text>.filled(6_507, "NEXT") + List<Text>.filled(5_500, "ACK 5") + ["ACK 0"]
    expected = List<Text>.filled(6_507, "NONE") + List<Text>.filled(5_500, "ERR not_held") + ["OK"]
    check(client.ask_all(requests) == expected, "no NEXT waits, and the ACK is in time")
  })

  stop(server)
}

fn an_ack_is_in_time_behind_thousands_of_nexts_on_a_busy_server() {
  server = start(["--data", "busy", "--size", "86400s", "--slide", "1s", "--ack-timeout", "5s"])
  with_client(ann => with_client(bo => {
    replies = ann.ask_all(["READING 0 1", "WATERMARK 1001", "NEXT"])
    check(replies[2] == "WINDOW -86399000 1000 count=1 sum=1 min=1 max=1", "a window is out")
    bo.send("NEXT\n")
    _producers = connect_and_send(12, "READING 200000000 1\n".repeat(2_000))
    _ = tasks.sleep(1s)

    began = Clock.monotonic()
    answers = ann.ask_all(List<Text>.filled(12_000, "NEXT") + ["ACK -86399000"])
    check(answers == List<Text>.filled(12_000, "NONE") + ["OK"], "the ACK is in time")
    check(Clock.monotonic() - began < 15s, "the replies don't each wait for the producers")
    check(bo.is_quiet(), "nobody else gets the window")
  }))

  kill(server)
}

fn a_full_server_keeps_consumers_that_have_sent_thousands_of_nexts() {
  server = start(["--data", "full", "--size", "1s", "--ack-timeout", "5m"], "64M")
  var consumers = fill_and_hand_out(200)
  nexts = "NEXT\n".repeat(12_000)
  for edit consumer in consumers { consumer.send(nexts) }
  _ = tasks.sleep(5s)
  check_all_waiting(consumers)

  empty_handed = connect_and_send(250, nexts)
  _ = tasks.sleep(1s)
  check_all_waiting(consumers)
  check(empty_handed.all(consumer => consumer.is_quiet()), "those with no window wait too")

  consumers[199].send("ACK 199000\n")
  replies = consumers[199].replies(12_001)
  check(replies == List<Text>.filled(12_000, "NONE") + ["OK"], "an ACK ends the wait")
  kill(server)
}

// What a consumer sends behind its NEXT. A busy one has also sent many commands before it.
type Mix = repeated | alternating | varied | busy

fn Mix.line(self, at: Int, edit rng: random.Rng) -> Text {
  match (self, rng.below(3)) {
    (:repeated | :busy, _) => "NEXT"
    (:alternating, _) => if at % 2 == 0 { "STATS" } else { "NEXT" }
    (:varied, 0) => "NEXT {rng.between(1_000_000, 999_999_999)}"
    (:varied, 1) => "ACK -{rng.between(1, 999_999_999)}"
    (:varied, _) => "RETIRE {rng.next()}"
  }
}

// Nearly every connection that fits is a consumer. Half of them send their ACKs in time, and the
// others leave the server with what they've sent until after the deadline.
fn whatever_consumers_send_to_a_full_server_their_acks_count(
  memory: Str,
  count: Size,
  mixes: [Mix],
  edit rng: random.Rng,
) {
  drawn = List.filled_by(count, _ => rng.choice(mixes) else panic("there's a mix"))
  var backlogs = List<Text>()
  for mix in drawn {
    var lines = Text("NEXT\n"), at = 0
    while lines.size < 65_000 {
      lines.add("{mix.line(at, edit rng)}\n")
      at += 1
    }

    backlogs.push(lines)
  }

  folder = "drawn-{count}"
  server = start(["--data", folder, "--size", "1s", "--ack-timeout", "10s"], memory)
  var consumers = fill_and_hand_out(count)
  deadline = Clock.monotonic() + 10s
  for at, edit consumer in consumers {
    consumer.send((if drawn[at] is :busy { "SLOWEST\n".repeat(2_000) } else { "" }) + backlogs[at])
  }

  for at, edit consumer in consumers {
    if drawn[at] is :busy { _ = consumer.replies(2_000) }
  }

  _ = tasks.sleep(1s)
  check_all_waiting(consumers)
  for at in count / 2..count { consumers[at].send("ACK {at * 1_000}\n") }
  var prompt = consumers.split_off(count / 2)
  _ = tasks.sleep(deadline + 1s - Clock.monotonic())
  consumers.clear()

  tasks.each(edit prompt, (at, consumer) => {
    for _ in 0..backlogs[count / 2 + at].count("\n") { _ = consumer.reply() }
    check(consumer.reply() == "OK", "an ACK that was sent in time counts")
  })

  kill(server)
}

// Seals `count` windows, fills memory with others, and has a consumer take each sealed one.
fn fill_and_hand_out(count: Size) -> List<Client> {
  _ = send_until_full(count, reading_at)
  check(ask_once("WATERMARK {count * 1_000 + 1}") == "OK {count * 1_000 + 1}", "a seal")
  check(send_until_full(2_000_000, t => reading_at(t + 1_000)) < 2_000_000, "it's full")

  // The server lets newcomers in slowly after such a load, so no deadline runs until all are in.
  var consumers = connect_and_send(count, "SLOWEST\n")
  for edit consumer in consumers {
    check(consumer.reply() == "NONE", "there's room for each consumer")
  }

  for t, edit consumer in consumers {
    check(consumer.ask("NEXT").starts_with("WINDOW {t * 1_000} "), "each takes a window")
  }

  consumers
}

fn check_all_waiting(consumers: [Client]) {
  check(consumers.all(consumer => consumer.is_quiet()), "they're all connected and waiting")
  stats = ask_once("STATS")
  check(stats.ends_with(" ready=0 out={consumers.size} acknowledged=0"), "they keep their windows")
}

fn connect_and_send(count: Size, lines: Str) -> List<Client> {
  List.filled_by(count, _ => {
    var client = connect()
    client.send(lines)
    client
  })
}
