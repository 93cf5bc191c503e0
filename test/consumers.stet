// Has many consumers take windows from the built server at once.
import tasks
import ./helpers {
  Client, ask_once, check, connect, reading_at, send_until_full, start, stop, window_at,
  with_client,
}

fn main() {
  many_clients_share_the_windows()
  a_next_waits_while_as_many_windows_are_out_as_memory_allows()
  for memory in ["48M", "32M", "16M"] {
    for consumer_count in [1, 100] {
      a_full_server_outlasts_greedy_consumers(memory, consumer_count)
    }
  }
}

fn many_clients_share_the_windows() {
  server = start(["--data", "many", "--size", "10ms"])
  tasks.each_index(20, _ => with_client(producer => {
    for batch in 0..5 {
      readings = List.filled_by(2_000, i => "READING {batch * 2_000 + i} 0.5")
      check(producer.ask_all(readings).all(reply => reply == "OK"), "readings are accepted")
    }
  }))

  check(ask_once("WATERMARK 10001") == "OK 10001", "a seal")
  reports = tasks.map_index(100, _ => with_client(consumer => consumer.drain()))
  expected =
    List.filled_by(1_000, i => "WINDOW {i * 10} {i * 10 + 10} count=200 sum=100 min=0.5 max=0.5")
  check(reports.flat_map(each => each).sorted() == expected.sorted(), "each window goes out once")
  stop(server)
}

fn a_next_waits_while_as_many_windows_are_out_as_memory_allows() {
  server = start(["--data", "most-out", "--size", "1s", "--ack-timeout", "5m"], "16M")
  check(send_until_full(4_097, reading_at) == 4_097, "the readings fit")
  check(ask_once("WATERMARK 5000000") == "OK 5000000", "a seal")
  with_client(ann => with_client(bo => {
    for first in 0..4_096 by 1_024 {
      windows = List.filled_by(1_024, i => window_at(first + i))
      check(ann.ask_all(List.filled(1_024, "NEXT")) == windows, "4,096 windows can be out")
    }

    bo.send("NEXT\n")
    _ = tasks.sleep(1s)
    check(bo.is_quiet(), "no more can be out")
    check(ann.ask("ACK 0") == "OK", "the oldest is acknowledged")
    acknowledged = Clock.monotonic()
    check(bo.reply() == window_at(4_096), "that makes room for another")
    check(Clock.monotonic() - acknowledged < 1s, "the waiter gets it at once")
  }))

  stop(server)
}

fn a_full_server_outlasts_greedy_consumers(memory: Str, consumer_count: Size) {
  folder = "greedy-{memory}-{consumer_count}"
  flags: List<Text> = ["--data", folder, "--size", "1s", "--slide", "1ms", "--ack-timeout", "10m"]
  server = start(flags, memory)
  check(send_until_full(2_000, reading_at) < 2_000, "two million windows don't fit")
  check(ask_once("WATERMARK 5000000") == "OK 5000000", "a seal")
  take_windows_and_leave(consumer_count)

  // This is as many as they could have held.
  with_client(consumer => {
    for _ in 0..100 {
      consumer.acknowledge(consumer.ask_all(List.filled(1_000, "NEXT")))
    }
  })

  stop(server)
}

// The consumers ask for 100,000 windows between them, acknowledge none, and then all disconnect.
fn take_windows_and_leave(consumer_count: Size) {
  var consumers = List<Client>()
  for _ in 0..consumer_count {
    var consumer = connect()
    for _ in 0..100 / consumer_count {
      for reply in consumer.ask_all(List.filled(1_000, "NEXT 0")) {
        check(reply.starts_with("WINDOW") or reply == "NONE", "every NEXT is answered")
      }
    }

    consumers.push(consumer)
  }
}
