// Runs the built server with as many named producers as it's meant for, and as many as fit.
import random
import tasks
import ./helpers { check, kill, new_producer, send_until_full, start, stop, with_client }

fn main() {
  ten_thousand_producers_survive_a_kill()
  a_server_that_is_full_of_names_still_serves_them()
}

fn ten_thousand_producers_survive_a_kill() {
  flags: List<Text> = ["--data", "producers", "--size", "1s"]
  killed = start(flags)

  // Each connection speaks for a hundred of them in turn, and each name is as long as can be.
  for second in 0..10 {
    tasks.each_index(100, group => with_client(gateway => {
      requests = List.filled_by(100, i => (group * 100 + i).zero_pad(64)).flat_map(name => [
        "PRODUCER {name}",
        "READING {second * 1_000} 1 {second + 1}",
        "WATERMARK {second * 1_000}",
      ])
      check(gateway.ask_all(requests).chunks(3).all(each => each[1] == "OK"), "none is late")
    }))
  }

  kill(killed)

  server = start(flags)
  with_client(client => {
    slowest = "PRODUCER {"0".repeat(64)} watermark=9000 last=10"
    check(client.ask("SLOWEST") == slowest, "the first name wins a tie of 10,000")
    expected = List.filled_by(
      8,
      i => "WINDOW {i * 1_000} {i * 1_000 + 1_000} count=10000 sum=10000 min=1 max=1",
    )
    check(client.drain() == expected, "each window waited for all of them")
  })

  stop(server)
}

fn a_server_that_is_full_of_names_still_serves_them() {
  server = start(["--data", "names", "--size", "1s"], memory: "128M")
  with_client(client => {
    check(client.ask_all(["PRODUCER a", "READING 0 1 1"])[1] == "OK", "a reading")
  })

  // Names that come in order are packed as tightly as can be, and retiring them undoes that.
  count = send_until_full(2_000_000, i => new_producer(i.zero_pad(8)))
  check(count < 2_000_000, "two million names don't fit")
  var names = List.filled_by(count, i => i.zero_pad(8))
  var rng = random.new(1)
  rng.shuffle(edit names)
  with_client(client => {
    for batch in names.chunks(1_000) {
      replies = client.ask_all(batch.map(name => "RETIRE {name}"))
      check(replies.all(reply => reply == "OK none"), "a full server retires its producers")
    }

    replies = client.ask_all([
      "PRODUCER {names[0]}",
      "WATERMARK 7",
      "PRODUCER a",
      "WATERMARK 9",
      "READING 0 1 1",
    ])
    check(replies[3..] == ["OK 7", "DUPLICATE"], "it takes known names, and knows a duplicate")
    check(client.ask("READING 0 1 2") == "ERR full", "it refuses a new reading")
  })

  with_client(client => {
    check(client.ask("PRODUCER a") == "PRODUCER a watermark=9 last=1", "last stays")
    check(client.ask("PRODUCER b") == "ERR full", "it refuses a new name")
    check(client.is_closed(), "a connection whose name is refused is closed")
  })

  stop(server)
}
