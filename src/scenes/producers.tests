// Producers that give a name, and number their readings.
import tasks
import server/scenarios { close, kill, move_clock, set_disk_fault, start, wait, write_bytes }
import ./helpers {
  Stop, now_ms, producer, receive, restart_after, send, stop_by, window, with_server, year_2100,
}

with scenarios

// `lag` is how many readings it's behind, and `answered` is how many of its lines have had a reply.
type Gateway { name: Text, lag: Size, answered: Size = 0 }

// Gives the name, and sends each line before `end` that has had no reply. Returns the replies.
fn Gateway.resume(edit self, lines: [Text], end: Size, patience: Duration) -> List<Text> {
  request = ["PRODUCER {@name}"] + lines[@answered..end]
  replies = send(@name, request.join("\n"), patience).lines().map(line => Text(line))
  if replies.is_empty() { return [] }
  @answered += replies.size - 1
  copy replies[1..]
}

type Trouble = dropped_links | stop(Stop)

const troubles: List<Trouble> = [:dropped_links, :stop(:kill), :stop(:power_failure)]

test "a window waits for the slowest producer, though it has disconnected" {
  with_server(() => {
    expect send("fast", "SLOWEST\nPRODUCER a") == "NONE\n{producer("a")}"
    expect send("slow", "PRODUCER A\nWATERMARK 5") == "{producer("A")}\nOK none"
    close("slow")
    expect send("fast", "WATERMARK 50\nREADING 5 1\nSLOWEST") == "OK 5\nOK\n{producer("A", "5")}"
    expect send("ann", "WATERMARK 50\nNEXT") == "ERR no_producer"
    expect send("slow", "PRODUCER A\nWATERMARK 11") == "{producer("A", "5")}\nOK 11"
    expect receive("ann") == window(0)
  })
}

test "a connection speaks for the name that it gave last, and several may share one" {
  with_server(() => {
    expect send("gateway", "PRODUCER a\nWATERMARK 1\nPRODUCER b\nWATERMARK 9\nSLOWEST")
      == "{producer("a")}\nOK 1\n{producer("b")}\nOK 1\n{producer("a", "1")}"
    expect send("twin", "PRODUCER b\nWATERMARK 20\nRETIRE a") == "{producer("b", "9")}\nOK 1\nOK 20"
    expect send("gateway", "WATERMARK 15\nWATERMARK 21") == "OK 20\nOK 21"
  })
}

test "retiring a producer can seal a window, and so can bringing one back" {
  with_server(() => {
    expect send("b", "READING 0 1\nREADING 10 1\nPRODUCER b").ends_with(producer("b"))
    expect send("a", "PRODUCER a\nWATERMARK 21\nPRODUCER c\nWATERMARK 11").ends_with("OK none")
    expect send("ann", "NEXT\nNEXT") == ""
    expect send("b", "RETIRE a\nRETIRE b") == "OK none\nOK 11"
    expect receive("ann") == window(0)
    expect send("b", "RETIRE c\nPRODUCER a") == "OK 11\n{producer("a", "21")}"
    expect receive("ann") == window(10)
  })
}

test "a seal by RETIRE that couldn't be confirmed takes effect when the disk recovers" {
  with_server(() => {
    expect send("a", "READING 0 1\nPRODUCER b\nPRODUCER a\nWATERMARK 11").ends_with("OK none")
    set_disk_fault(:error)
    expect send("a", "RETIRE b", patience: 1m) == "ERR unconfirmed"
    expect send("ann", "NEXT") == ""
    set_disk_fault(:ok)
    wait(10s)
    expect receive("ann") == window(0)
  })
}

test "a producer's watermark is judged against the clock once, when it's sent" {
  with_server("--size 1m", () => {
    time = now_ms()
    expect send("a", "PRODUCER b\nPRODUCER a\nWATERMARK {year_2100}\nWATERMARK {time}")
      == "{producer("b")}\n{producer("a")}\nERR too_far\nOK none"
    expect send("stranger", "WATERMARK {year_2100}\nWATERMARK 5") == "ERR too_far\nERR no_producer"
    move_clock(-24h)
    expect send("a", "WATERMARK {time}\nRETIRE b\nWATERMARK {time}")
      == "ERR too_far\nOK {time}\nOK {time}"
  })
}

test "a full disk refuses what would change a producer, and a refused PRODUCER closes" {
  name = each("retired", "new")
  with_server(() => {
    expect send("a", "PRODUCER retired\nRETIRE retired\nPRODUCER a\nWATERMARK 5").ends_with("OK 5")
    set_disk_fault(:full)
    expect send("a", "WATERMARK 6\nRETIRE a\nWATERMARK 5\nRETIRE retired\nPRODUCER a")
      == "ERR not_saved\nERR not_saved\nOK 5\nOK 5\n{producer("a", "5")}"
    refused = write_bytes("a", "PRODUCER {name}\nSTATS\n", 1s)
    expect refused.bytes() == "ERR not_saved\n" and refused.is_closed()

    set_disk_fault(:ok)
    wait(5s)
    expect send("b", "SLOWEST\nRETIRE new") == "{producer("a", "5")}\nERR no_producer"
  })
}

// ## Numbered readings

test "two gateways share a server through resends, restarts and retirement" {
  with_server("--size 1m", () => {
    // A window waits for both.
    expect send("A", "PRODUCER a") == "PRODUCER a watermark=none last=0"
    expect send("B", "PRODUCER b") == "PRODUCER b watermark=none last=0"
    expect send("A", "READING 1000 5 1\nWATERMARK 130000") == "OK\nOK none"
    expect send("O", "SLOWEST") == "PRODUCER b watermark=none last=0"
    expect send("O", "NEXT") == ""
    expect send("B", "WATERMARK 20000\nREADING 30000 7 1") == "OK 20000\nOK" and receive("O") == ""
    expect send("B", "WATERMARK 60001") == "OK 60001"
    expect receive("O") == "WINDOW 0 60000 count=2 sum=12 min=5 max=7"
    expect send("O", "ACK 0") == "OK"

    // A number counts once, and a refusal doesn't use it up.
    expect send("A", "READING 130000 2 5\nREADING 130000 2 5") == "OK\nDUPLICATE"
    expect send("A", "READING 131000 9 3") == "DUPLICATE"
    expect send("A", "READING 2000 1 6\nREADING 2000 1 6") == "LATE 1\nDUPLICATE"
    expect send("A", "READING 4102444800000 1 7") == "ERR too_far"
    expect send("A", "READING 132000 4 7\nREADING 133000 1") == "OK\nOK"
    expect send("A", "STATS") == "STATS watermark=60001 late=1 open=1 ready=0 out=0 acknowledged=1"

    // A restart remembers both.
    kill()
    for name in ["A", "B", "O"] { close(name) }
    start([])
    expect send("O", "WATERMARK 200000") == "ERR no_producer"
    expect send("O", "SLOWEST") == "PRODUCER b watermark=60001 last=1"
    expect send("A", "PRODUCER a") == "PRODUCER a watermark=130000 last=7"
    expect send("A", "READING 132000 4 7\nWATERMARK 190000") == "DUPLICATE\nOK 60001"

    // The slower one is retired.
    expect send("B", "PRODUCER b") == "PRODUCER b watermark=60001 last=1"
    expect send("O", "RETIRE b\nRETIRE b\nRETIRE z") == "OK 190000\nOK 190000\nERR no_producer"
    expect send("O", "NEXT") == "WINDOW 120000 180000 count=3 sum=7 min=1 max=4"
    expect send("B", "WATERMARK 70000\nREADING 30000 7 1") == "ERR no_producer\nDUPLICATE"

    // It comes back behind the server's watermark.
    expect send("B", "PRODUCER b") == "PRODUCER b watermark=60001 last=1"
    expect send("A", "WATERMARK 300000") == "OK 190000"
    expect send("B", "READING 70000 3 2\nWATERMARK 100000") == "LATE 1\nOK 190000"
    expect send("B", "WATERMARK 300000\nWATERMARK 5") == "OK 300000\nOK 300000"
    expect send("O", "SLOWEST") == "PRODUCER a watermark=300000 last=7"

    // With both retired, anyone can send a watermark.
    expect send("O", "RETIRE a\nRETIRE b\nSLOWEST") == "OK 300000\nOK 300000\nNONE"
    expect send("O", "WATERMARK 400000") == "OK 400000"
    restart_after(:shutdown)
    expect send("new", "SLOWEST\nPRODUCER b") == "NONE\nPRODUCER b watermark=300000 last=2"
  })
}

test "a bad name, a bad number, or a number with no name is a bad request" {
  (lines, before) = each(
    ("PRODUCER", ""),
    ("PRODUCER a/b", ""),
    ("PRODUCER {"a".repeat(65)}", ""),
    ("RETIRE a/b", ""),
    ("READING 1 1 1", ""),
    ("READING {year_2100} 1 1", ""),
    ("PRODUCER b\nREADING 1 1 0", "{producer("b")}\n"),
  )
  with_server(() => {
    expect send("b", "PRODUCER b") == producer("b")
    reply = write_bytes("stranger", "{lines}\nREADING 1 1\n", 1s)
    expect reply.bytes() == "{before}ERR bad_request\n".bytes and reply.is_closed()
    expect send("b", "STATS") == "STATS watermark=none late=0 open=0 ready=0 out=0 acknowledged=0"
  })
}

test "a duplicate is one even on a full disk, and no higher number overtakes a refused one" {
  with_server(() => {
    expect send("a", "PRODUCER a\nREADING 1 1 5") == "{producer("a")}\nOK"
    set_disk_fault(:full)
    expect send("a", "READING 1 1 5\nREADING {year_2100} 1 4") == "DUPLICATE\nDUPLICATE"
    refused = write_bytes("a", "READING 1 1 6\nREADING 1 1 7\n", 1s)
    expect refused.bytes() == "ERR not_saved\n" and refused.is_closed()

    set_disk_fault(:ok)
    wait(5s)
    expect send("again", "PRODUCER a\nREADING 1 1 6") == "{producer("a", last: 5)}\nOK"
  })
}

test "no connection hears of a number until its reading is on disk" {
  with_server(() => {
    for name in ["a", "twin"] { expect send(name, "PRODUCER a") == producer("a") }
    set_disk_fault(:slow(5s))
    expect send("a", "READING 1 1 1") == ""
    expect send("twin", "READING 1 1 1") == "" and send("new", "PRODUCER a") == ""
    wait(3s)
    expect ["a", "twin", "new"].map(name => receive(name))
      == ["OK", "DUPLICATE", producer("a", last: 1)]
  })
}

test "connections that send the same numbers at once have each counted once" {
  with_server(() => {
    lines = "PRODUCER a\nREADING 0 1 1\nREADING 0 10 2\nREADING 0 100 3"
    replies = simulate(only: [], () => tasks.map_index(3, i => send("twin-{i}", lines)))
    all = replies.join("\n")
    expect all.count("OK") == 3 and all.count("DUPLICATE") == 6
    expect send("twin-0", "WATERMARK 11\nNEXT")
      == "OK 11\nWINDOW 0 10 count=3 sum=111 min=1 max=100"
  })
}

test "a gateway that runs behind has nothing late, lost or doubled, through drops and crashes" {
  var lines = List<Text>()
  for i in 1..=12_000 {
    lines.push("READING {100 * i} 1 {i}")
    if i % 10 == 0 { lines.push("WATERMARK {100 * i}") }
  }

  with_server("--size 1m", () => {
    var gateways = [Gateway { name: "a", lag: 0 }, Gateway { name: "b", lag: 200 }]
    for name in ["a", "b"] { expect send(name, "PRODUCER {name}") == producer(name) }
    var has_unconfirmed = false
    for round in 1..=25 {
      // In these rounds some lines are run, but the connections end before their replies are sent.
      trouble = if round % 4 == 0 { troubles[round % 3] } else { none }
      if trouble is not none { set_disk_fault(:slow(1s)) }
      for edit gateway in gateways {
        end = min((round * 500 - gateway.lag) / 10 * 11, lines.size)
        replies = gateway.resume(lines, end, patience: 200ms)
        expect replies.all(reply => reply.starts_with("OK") or reply == "DUPLICATE")
        if has_unconfirmed { expect replies[0] == "DUPLICATE" }
      }

      has_unconfirmed = trouble is some(:dropped_links | :stop(:kill))
      if trouble is none { continue }
      for name in ["a", "b"] { close(name) }
      if trouble is some(:stop(stop)) { stop_by(stop) }
      set_disk_fault(:ok)
      if trouble is some(:dropped_links) { wait(2s) } else { start([]) }
    }

    expect gateways.all(gateway => gateway.answered == lines.size)
    expect send("a", "WATERMARK 1260001") == "OK 1200000"
    expect send("b", "WATERMARK 1260001") == "OK 1260001"
    expect send("ann", "STATS")
      == "STATS watermark=1260001 late=0 open=0 ready=21 out=0 acknowledged=0"
    for i in 0..21 {
      count = if i == 0 { 1_198 } else if i == 20 { 2 } else { 1_200 }
      expect send("ann", "NEXT")
        == "WINDOW {i * 60_000} {i * 60_000 + 60_000} count={count} sum={count} min=1 max=1"
    }
  })
}
