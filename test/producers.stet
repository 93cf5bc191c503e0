// Runs the built server with as many named producers as it's meant for, and as many as fit.
import exec
import random
import tasks
import ./helpers { ask, ask_all, check, drain, start, with_connection }

fn main() {
  ten_thousand_producers_survive_a_kill()
  a_server_that_is_full_of_names_still_serves_them()
}

fn ten_thousand_producers_survive_a_kill() {
  flags: List<Text> = ["--data", "producers", "--size", "1s"]
  killed = start(flags)

  // Each connection speaks for a hundred of them in turn, and each name is as long as can be.
  for second in 0..10 {
    tasks.each_index(100, group => with_connection(gateway => {
      requests = List.filled_by(100, i => (group * 100 + i).zero_pad(64)).flat_map(name => [
        "PRODUCER {name}",
        "READING {second * 1_000} 1 {second + 1}",
        "WATERMARK {second * 1_000}",
      ])
      check(ask_all(edit gateway, requests).chunks(3).all(each => each[1] == "OK"), "none is late")
    }))
  }

  _ = exec.stop(killed, :kill, 10s)

  server = start(flags)
  with_connection(client => {
    slowest = "PRODUCER {"0".repeat(64)} watermark=9000 last=10"
    check(ask(edit client, "SLOWEST") == slowest, "the first name wins a tie of 10,000")
    expected = List.filled_by(
      8,
      i => "WINDOW {i * 1_000} {i * 1_000 + 1_000} count=10000 sum=10000 min=1 max=1",
    )
    check(drain(edit client) == expected, "each window waited for all of them")
  })

  check(exec.stop(server, :term, 10s) is :exited(0), "the server stops cleanly")
}

fn a_server_that_is_full_of_names_still_serves_them() {
  server = start(["--data", "names", "--size", "1s"], memory: "128M")
  with_connection(client => {
    check(ask_all(edit client, ["PRODUCER a", "READING 0 1 1"])[1] == "OK", "a reading")
  })

  // Names that come in order are packed as tightly as can be, and retiring them undoes that.
  var names = fill_with_names()
  var rng = random.new(1)
  rng.shuffle(edit names)
  with_connection(client => {
    for batch in names.chunks(1_000) {
      replies = ask_all(edit client, batch.map(name => "RETIRE {name}"))
      check(replies.all(reply => reply == "OK none"), "a full server retires its producers")
    }

    replies = ask_all(edit client, [
      "PRODUCER {names[0]}",
      "WATERMARK 7",
      "PRODUCER a",
      "WATERMARK 9",
      "READING 0 1 1",
    ])
    check(replies[3..] == ["OK 7", "DUPLICATE"], "it takes known names, and knows a duplicate")
    check(ask(edit client, "READING 0 1 2") == "ERR full", "it refuses a new reading")
  })

  with_connection(client => {
    check(ask(edit client, "PRODUCER a") == "PRODUCER a watermark=9 last=1", "last stays")
    check(ask(edit client, "PRODUCER b") == "ERR full", "it refuses a new name")
    _ = client.read_line(1_024) catch :closed { return }
    panic("a connection stayed open after its name was refused")
  })

  check(exec.stop(server, :term, 10s) is :exited(0), "the server stops cleanly")
}

// Gives new names until one is refused, and returns those that weren't.
fn fill_with_names() -> List<Text> {
  var names = List<Text>()
  with_connection(client => {
    while names.size < 2_000_000 {
      batch = List.filled_by(1_000, i => (names.size + i).zero_pad(8))
      for name in batch { client.send("PRODUCER {name}\n") }
      for name in batch {
        reply = client.read_line(1_024).utf8_lossy()
        if reply == "ERR full" { return }
        check(reply == "PRODUCER {name} watermark=none last=0", "a name is taken if there's room")
        names.push(name)
      }
    }

    panic("two million names fitted in memory")
  })

  names
}
