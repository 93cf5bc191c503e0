// Runs the built server, for what a simulation can't show: real sockets, large sizes and memory.
import tasks
import ./helpers {
  Client, ask_once, check, connect, kill, reading_at, send_until_full, start, stop, with_client,
}

fn main() {
  many_clients_share_the_windows()
  the_largest_overlap_survives_a_kill()
  the_lateness_goes_from_the_longest_to_none_and_back()
  an_ack_is_in_time_behind_thousands_of_requests()
  a_full_server_refuses_readings_until_it_is_drained()
  a_crowded_server_turns_away_newcomers_and_keeps_its_consumers()
  limits: List<Setting> = ["48M", "32M", "16M"]
  for memory in limits {
    for consumer_count in [1, 100] {
      a_full_server_outlasts_greedy_consumers(memory, consumer_count)
    }
  }
}

fn many_clients_share_the_windows() {
  server = start(["--data", "many", "--size", "10ms"])
  tasks.each_index(20, _ => with_client(producer => {
    for batch in 0..5 {
      readings = List.filled_by(2_000, i => "READING {batch * 2_000 + i} 0.5")
      check(producer.ask_all(readings).all(reply => reply == "OK"), "readings are accepted")
    }
  }))

  check(ask_once("WATERMARK 10001") == "OK 10001", "a seal")
  reports = tasks.map_index(100, _ => with_client(consumer => consumer.drain()))
  expected =
    List.filled_by(1_000, i => "WINDOW {i * 10} {i * 10 + 10} count=200 sum=100 min=0.5 max=0.5")
  check(reports.flat_map(each => each).sorted() == expected.sorted(), "each window goes out once")
  stop(server)
}

fn the_largest_overlap_survives_a_kill() {
  flags: List<Text> = [
    "--data", "overlap", "--size", "100s", "--slide", "1ms", "--ack-timeout", "10m",
  ]
  killed = start(flags)
  with_client(client => {
    replies = client.ask_all(["READING 0 1", "READING 100000 1", "WATERMARK 999999"])
    check(replies == ["OK", "OK", "OK 999999"], "two readings make 200,000 windows")
    for _ in 0..100 {
      windows = client.ask_all(List.filled(1_000, "NEXT 0"))
      check(windows.all(reply => reply.starts_with("WINDOW")), "100,000 windows can be out")
    }

    check(client.ask("NEXT 0") == "NONE", "no more can be out")
    check(client.ask("ACK -99999") == "OK", "the oldest is acknowledged")
    check(client.ask("NEXT 0").starts_with("WINDOW 1 "), "that makes room for another")
  })

  kill(killed)

  server = start(flags)
  with_client(client => {
    stats = "STATS watermark=999999 late=0 open=0 ready=199999 out=0 acknowledged=1"
    check(client.ask("STATS") == stats, "the rest are ready after a restart")
    check(client.ask("NEXT").starts_with("WINDOW -99998 "), "the oldest of those is first")
  })

  stop(server)
}

fn the_lateness_goes_from_the_longest_to_none_and_back() {
  flags: List<Text> = ["--data", "lateness", "--size", "100s", "--slide", "1ms"]
  longest: List<Text> = ["--lateness", "999999999999999ms"]
  first = start(flags + longest)
  with_client(client => {
    replies = client.ask_all(["READING 0 1", "READING 100000 1", "WATERMARK 150001", "STATS"])
    check(replies[3].contains(" open=200000 ready=0 "), "the longest lateness seals nothing")
  })

  kill(first)
  kill(start(flags + ["--lateness", "0s"]))

  server = start(flags + longest)
  with_client(client => {
    check(client.ask("STATS").contains(" open=50000 ready=150000 "), "the seals are kept")
    check(client.ask("NEXT").starts_with("WINDOW -99999 "), "a sealed window is offered")
    replies = client.ask_all(["WATERMARK 999999", "READING 100000 1"])
    check(replies == ["OK 999999", "LATE 50000"], "the rest wait for the new lateness")
  })

  stop(server)
}

fn an_ack_is_in_time_behind_thousands_of_requests() {
  server = start(["--data", "behind", "--size", "10ms", "--ack-timeout", "2s"])
  with_client(client => {
    replies = client.ask_all(["READING 0 1", "WATERMARK 11", "NEXT"])
    check(replies[2].starts_with("WINDOW 0 "), "a window is out")

    // These fill the 64 KB after the first NEXT.
    requests = List<Text>.filled(6_507, "NEXT") + List<Text>.filled(5_500, "ACK 5") + ["ACK 0"]
    expected = List<Text>.filled(6_507, "NONE") + List<Text>.filled(5_500, "ERR not_held") + ["OK"]
    check(client.ask_all(requests) == expected, "no NEXT waits, and the ACK is in time")
  })

  stop(server)
}

fn a_full_server_refuses_readings_until_it_is_drained() {
  server = start(["--data", "full", "--size", "1s", "--slide", "1ms"], memory: "32M")
  check(send_until_full(2_000, reading_at) < 2_000, "two million windows don't fit")
  with_client(client => {
    check(client.ask("READING 999999999999999 1") == "ERR too_far", "too far before full")
    check(client.ask("WATERMARK 5000000") == "OK 5000000", "a full server still seals")
    _ = client.drain(batch_size: 1_000)
    check(client.ask("READING 5000000 1") == "OK", "it takes readings once it's drained")
  })

  stop(server)
}

fn a_full_server_outlasts_greedy_consumers(memory: Setting, consumer_count: Size) {
  folder = "greedy-{memory}-{consumer_count}"
  flags: List<Text> = ["--data", folder, "--size", "1s", "--slide", "1ms", "--ack-timeout", "10m"]
  server = start(flags, memory)
  check(send_until_full(2_000, reading_at) < 2_000, "two million windows don't fit")
  check(ask_once("WATERMARK 5000000") == "OK 5000000", "a seal")
  take_windows_and_leave(consumer_count)

  // This is as many as they could have held.
  with_client(consumer => {
    for _ in 0..100 {
      consumer.acknowledge(consumer.ask_all(List.filled(1_000, "NEXT")))
    }
  })

  stop(server)
}

// The consumers ask for 100,000 windows between them, acknowledge none, and then all disconnect.
fn take_windows_and_leave(consumer_count: Size) {
  var consumers = List<Client>()
  for _ in 0..consumer_count {
    var consumer = connect()
    for _ in 0..100 / consumer_count {
      for reply in consumer.ask_all(List.filled(1_000, "NEXT 0")) {
        check(reply.starts_with("WINDOW") or reply == "NONE", "every NEXT is answered")
      }
    }

    consumers.push(consumer)
  }
}

fn a_crowded_server_turns_away_newcomers_and_keeps_its_consumers() {
  server = start(["--data", "busy", "--size", "10ms", "--ack-timeout", "10m"], memory: "16M")
  with_client(consumer => {
    replies = consumer.ask_all(["READING 0 1", "WATERMARK 11", "NEXT"])
    check(replies[2].starts_with("WINDOW 0 "), "a window is out")
    crowd_until_busy()
    check(consumer.ask("ACK 0") == "OK", "a consumer keeps its place and its window")
  })

  // The server may not have seen the crowd leave yet.
  for _ in 0..100 {
    if ask_once("WATERMARK 0") != "ERR busy" { break }
    _ = tasks.sleep(100ms)
  }

  check(ask_once("WATERMARK 0") == "OK 11", "there's room again once the crowd has gone")
  stop(server)
}

// Opens connections until one is turned away, and then closes them all.
fn crowd_until_busy() {
  var crowd = List<Client>()
  for _ in 0..900 {
    var client = connect()
    reply = client.ask("WATERMARK 0")
    if reply == "ERR busy" {
      check(crowd.size >= 100, "there's room for a hundred connections")
      return check(client.is_closed(), "a connection that's turned away is closed")
    }

    check(reply == "OK 11", "a connection is served until there's no room")
    crowd.push(client)
  }

  panic("900 connections fitted in 16 MB")
}
