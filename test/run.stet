// Runs the built server, for what a simulation can't show: file modes, and running out of memory or
// of connections.
import file_details
import tasks
import unix { ProcessControl }
import ./helpers {
  Client, ask_once, check, connect, reading_at, send_until_full, start, stop, with_client,
}

fn main() {
  a_full_server_refuses_readings_until_it_is_drained()
  a_crowded_server_turns_away_newcomers_and_keeps_its_consumers()
  the_data_is_private_whatever_the_umask()
}

fn a_full_server_refuses_readings_until_it_is_drained() {
  server = start(["--data", "full", "--size", "1s", "--slide", "1ms"], memory: "32M")
  check(send_until_full(2_000, reading_at) < 2_000, "two million windows don't fit")
  with_client(client => {
    check(client.ask("READING 999999999999999 1") == "ERR too_far", "too far before full")
    check(client.ask("WATERMARK 5000000") == "OK 5000000", "a full server still seals")
    _ = client.drain(batch_size: 1_000)
    check(client.ask("READING 5000000 1") == "OK", "it takes readings once it's drained")
  })

  stop(server)
}

fn a_crowded_server_turns_away_newcomers_and_keeps_its_consumers() {
  server = start(["--data", "busy", "--size", "10ms", "--ack-timeout", "10m"], memory: "16M")
  with_client(consumer => {
    replies = consumer.ask_all(["READING 0 1", "WATERMARK 11", "NEXT"])
    check(replies[2].starts_with("WINDOW 0 "), "a window is out")
    crowd_until_busy()
    check(consumer.ask("ACK 0") == "OK", "a consumer keeps its place and its window")
  })

  // The server may not have seen the crowd leave yet.
  for _ in 0..100 {
    if ask_once("WATERMARK 0") != "ERR busy" { break }
    _ = tasks.sleep(100ms)
  }

  check(ask_once("WATERMARK 0") == "OK 11", "there's room again once the crowd has gone")
  stop(server)
}

// Opens connections until one is turned away, and then closes them all.
fn crowd_until_busy() {
  var crowd = List<Client>()
  for _ in 0..900 {
    var client = connect()
    reply = client.ask("WATERMARK 0")
    if reply == "ERR busy" {
      check(crowd.size >= 100, "there's room for a hundred connections")
      return check(client.is_closed(), "a connection that's turned away is closed")
    }

    check(reply == "OK 11", "a connection is served until there's no room")
    crowd.push(client)
  }

  panic("900 connections fitted in 16 MB")
}

fn the_data_is_private_whatever_the_umask() {
  umask = ProcessControl.umask(0)
  server = start(["--data", "private", "--size", "1h", "--slide", "1s"])
  _ = ProcessControl.umask(umask)
  replies = with_client(client => client.ask_all(List.filled(300, "READING 1 1")))
  check(replies.all(reply => reply == "OK"), "readings are accepted")

  // Such costly readings bring a checkpoint, and a log that ends with one gets windows.used.
  _ = tasks.sleep(3s)
  stop(server)
  check(mode_of("private") == 0o700, "the folder is private")
  for name in ["windows.0", "windows.1", "windows.used"] {
    check(mode_of("private/{name}") == 0o600, "its files are private")
  }
}

fn mode_of(path: Path) -> Int? { file_details.metadata(path, follow: false)?.mode }
