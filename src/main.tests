// These tests run the real main on a simulated network, disk and clock.
import bytes
import sim
import tasks
import server/scenarios {
  checkpoint, close, kill, power_loss, read_file_bytes, run_command, send_sigterm, set_disk_fault,
  main_host, move_clock, remove_file, start, wait, write_bytes, write_bytes_until, write_file,
}
import ./scenes/helpers {
  Stop, launch, now_ms, producer, receive, restart_after, run_to_exit, seal_windows, send,
  start_with, stop_by, wait_for_checkpoint, window, with_server, year_2100,
}
import ./scenes/log_files { count_in_log, file_with, is_in_log, log_paths, read_log_files }

with scenarios

// ## Producers

test "readings are accepted" {
  with_server(() => {
    expect send("producer", "READING 1 20.5\nREADING 2 21\r") == "OK\nOK"
  })
}

test "a window takes readings until the watermark passes its end plus the lateness" {
  with_server("--size 10ms --lateness 5ms", () => {
    expect send("producer", "STATS")
      == "STATS watermark=none late=0 open=0 ready=0 out=0 acknowledged=0"
    expect send("producer", "WATERMARK 15\nREADING 9 1") == "OK 15\nOK"
    expect send("producer", "WATERMARK 16\nREADING 9 1\nREADING 10 1") == "OK 16\nLATE 1\nOK"
    expect send("producer", "STATS")
      == "STATS watermark=16 late=1 open=1 ready=1 out=0 acknowledged=0"
  })
}

test "a smaller watermark is ignored, whoever sends it" {
  with_server(() => {
    expect send("fast", "WATERMARK 50") == "OK 50"
    expect send("slow", "WATERMARK 5\nREADING 5 1") == "OK 50\nLATE 1"
  })
}

// ## Times from the far future

test "a time from the far future is refused, and leaves no trace" {
  with_server("--size 1m", () => {
    expect send("producer", "WATERMARK {year_2100}\nREADING {year_2100} 5\nREADING {now_ms()} 5")
      == "ERR too_far\nERR too_far\nOK"
    stats = "STATS watermark=none late=0 open=1 ready=0 out=0 acknowledged=0"
    expect send("producer", "STATS") == stats
    restart_after(:shutdown)
    expect send("producer", "STATS") == stats
  })
}

test "a time can be as far past the clock as --max-ahead, and no further" {
  (flags, limit) = each(("", 3_600_000), ("--max-ahead 0s", 0), ("--max-ahead 1.5s", 1_500))
  with_server("--size 1m {flags}", () => {
    main_host().set_clock_speed(0)
    last = now_ms() + limit
    expect send("producer", "READING {last} 5\nREADING {last + 1} 5") == "OK\nERR too_far"
    expect send("producer", "WATERMARK {last + 1}\nWATERMARK {last}") == "ERR too_far\nOK {last}"
  })
}

test "what was accepted with --max-ahead off stays, and so do the times up to its watermark" {
  with_server("--size 1m --max-ahead off", () => {
    expect send("producer", "WATERMARK 4102444800000") == "OK 4102444800000"
    close("producer")
    start_with("--size 1m")
    expect send("producer", "WATERMARK 4102444799999") == "OK 4102444800000"
    expect send("producer", "READING 4102444700000 5") == "LATE 1"
    expect send("producer", "READING 4102444800000 5") == "OK"
    expect send("producer", "WATERMARK 4102444800001") == "ERR too_far"
  })
}

test "a restart keeps what was confirmed, though the clock has gone back by years" {
  (stop, has_checkpoint) = (each(Stop.power_failure, :shutdown), each(false, true))
  with_server("--size 1m", () => {
    time = now_ms()
    expect send("producer", "READING {time} 5\nWATERMARK {time - 1}") == "OK\nOK {time - 1}"
    if has_checkpoint { wait_for_checkpoint() }
    move_clock(-24h * 365 * 20)
    restart_after(stop)
    expect send("producer", "READING {time} 5\nSTATS")
      == "ERR too_far\nSTATS watermark={time - 1} late=0 open=1 ready=0 out=0 acknowledged=0"
  })
}

test "a time is too far even on a full disk, and doesn't tie a new folder to its windows" {
  with_server(() => {
    set_disk_fault(:full)
    expect send("producer", "READING {year_2100} 5\nWATERMARK {year_2100}\nWATERMARK 5")
      == "ERR too_far\nERR too_far\nERR not_saved"
    set_disk_fault(:ok)
    wait(5s)
    expect send("producer", "READING {year_2100} 5") == "ERR too_far"
    start_with("--size 1m")
    expect send("another producer", "READING 1 1") == "OK"
  })
}

// ## Named producers

test "a window waits for the slowest producer, though it has disconnected" {
  with_server(() => {
    expect send("fast", "SLOWEST\nPRODUCER a") == "NONE\n{producer("a")}"
    expect send("slow", "PRODUCER A\nWATERMARK 5") == "{producer("A")}\nOK none"
    close("slow")
    expect send("fast", "WATERMARK 50\nREADING 5 1\nSLOWEST") == "OK 5\nOK\n{producer("A", "5")}"
    expect send("ann", "WATERMARK 50\nNEXT") == "ERR no_producer"
    expect send("slow", "PRODUCER A\nWATERMARK 11") == "{producer("A", "5")}\nOK 11"
    expect receive("ann") == window(0)
  })
}

test "a connection speaks for the name that it gave last, and several may share one" {
  with_server(() => {
    expect send("gateway", "PRODUCER a\nWATERMARK 1\nPRODUCER b\nWATERMARK 9\nSLOWEST")
      == "{producer("a")}\nOK 1\n{producer("b")}\nOK 1\n{producer("a", "1")}"
    expect send("twin", "PRODUCER b\nWATERMARK 20\nRETIRE a") == "{producer("b", "9")}\nOK 1\nOK 20"
    expect send("gateway", "WATERMARK 15\nWATERMARK 21") == "OK 20\nOK 21"
  })
}

test "retiring a producer can seal a window, and so can bringing one back" {
  with_server(() => {
    expect send("b", "READING 0 1\nREADING 10 1\nPRODUCER b").ends_with(producer("b"))
    expect send("a", "PRODUCER a\nWATERMARK 21\nPRODUCER c\nWATERMARK 11").ends_with("OK none")
    expect send("ann", "NEXT\nNEXT") == ""
    expect send("b", "RETIRE a\nRETIRE b") == "OK none\nOK 11"
    expect receive("ann") == window(0)
    expect send("b", "RETIRE c\nPRODUCER a") == "OK 11\n{producer("a", "21")}"
    expect receive("ann") == window(10)
  })
}

test "a seal by RETIRE that couldn't be confirmed takes effect when the disk recovers" {
  with_server(() => {
    expect send("a", "READING 0 1\nPRODUCER b\nPRODUCER a\nWATERMARK 11").ends_with("OK none")
    set_disk_fault(:error)
    expect send("a", "RETIRE b", patience: 1m) == "ERR unconfirmed"
    expect send("ann", "NEXT") == ""
    set_disk_fault(:ok)
    wait(10s)
    expect receive("ann") == window(0)
  })
}

test "a producer's watermark is judged against the clock once, when it's sent" {
  with_server("--size 1m", () => {
    time = now_ms()
    expect send("a", "PRODUCER b\nPRODUCER a\nWATERMARK {year_2100}\nWATERMARK {time}")
      == "{producer("b")}\n{producer("a")}\nERR too_far\nOK none"
    expect send("stranger", "WATERMARK {year_2100}\nWATERMARK 5") == "ERR too_far\nERR no_producer"
    move_clock(-24h)
    expect send("a", "WATERMARK {time}\nRETIRE b\nWATERMARK {time}")
      == "ERR too_far\nOK {time}\nOK {time}"
  })
}

test "a full disk refuses what would change a producer, and a refused PRODUCER closes" {
  name = each("retired", "new")
  with_server(() => {
    expect send("a", "PRODUCER retired\nRETIRE retired\nPRODUCER a\nWATERMARK 5").ends_with("OK 5")
    set_disk_fault(:full)
    expect send("a", "WATERMARK 6\nRETIRE a\nWATERMARK 5\nRETIRE retired\nPRODUCER a")
      == "ERR not_saved\nERR not_saved\nOK 5\nOK 5\n{producer("a", "5")}"
    refused = write_bytes("a", "PRODUCER {name}\nSTATS\n", 1s)
    expect refused.bytes() == "ERR not_saved\n" and refused.is_closed()

    set_disk_fault(:ok)
    wait(5s)
    expect send("b", "SLOWEST\nRETIRE new") == "{producer("a", "5")}\nERR no_producer"
  })
}

// ## Numbered readings

test "two gateways share a server through resends, restarts and retirement" {
  with_server("--size 1m", () => {
    // A window waits for both.
    expect send("A", "PRODUCER a") == "PRODUCER a watermark=none last=0"
    expect send("B", "PRODUCER b") == "PRODUCER b watermark=none last=0"
    expect send("A", "READING 1000 5 1\nWATERMARK 130000") == "OK\nOK none"
    expect send("O", "SLOWEST") == "PRODUCER b watermark=none last=0"
    expect send("O", "NEXT") == ""
    expect send("B", "WATERMARK 20000\nREADING 30000 7 1") == "OK 20000\nOK" and receive("O") == ""
    expect send("B", "WATERMARK 60001") == "OK 60001"
    expect receive("O") == "WINDOW 0 60000 count=2 sum=12 min=5 max=7"
    expect send("O", "ACK 0") == "OK"

    // A number counts once, and a refusal doesn't use it up.
    expect send("A", "READING 130000 2 5\nREADING 130000 2 5") == "OK\nDUPLICATE"
    expect send("A", "READING 131000 9 3") == "DUPLICATE"
    expect send("A", "READING 2000 1 6\nREADING 2000 1 6") == "LATE 1\nDUPLICATE"
    expect send("A", "READING 4102444800000 1 7") == "ERR too_far"
    expect send("A", "READING 132000 4 7\nREADING 133000 1") == "OK\nOK"
    expect send("A", "STATS") == "STATS watermark=60001 late=1 open=1 ready=0 out=0 acknowledged=1"

    // A restart remembers both.
    kill()
    for name in ["A", "B", "O"] { close(name) }
    start([])
    expect send("O", "WATERMARK 200000") == "ERR no_producer"
    expect send("O", "SLOWEST") == "PRODUCER b watermark=60001 last=1"
    expect send("A", "PRODUCER a") == "PRODUCER a watermark=130000 last=7"
    expect send("A", "READING 132000 4 7\nWATERMARK 190000") == "DUPLICATE\nOK 60001"

    // The slower one is retired.
    expect send("B", "PRODUCER b") == "PRODUCER b watermark=60001 last=1"
    expect send("O", "RETIRE b\nRETIRE b\nRETIRE z") == "OK 190000\nOK 190000\nERR no_producer"
    expect send("O", "NEXT") == "WINDOW 120000 180000 count=3 sum=7 min=1 max=4"
    expect send("B", "WATERMARK 70000\nREADING 30000 7 1") == "ERR no_producer\nDUPLICATE"

    // It comes back behind the server's watermark.
    expect send("B", "PRODUCER b") == "PRODUCER b watermark=60001 last=1"
    expect send("A", "WATERMARK 300000") == "OK 190000"
    expect send("B", "READING 70000 3 2\nWATERMARK 100000") == "LATE 1\nOK 190000"
    expect send("B", "WATERMARK 300000\nWATERMARK 5") == "OK 300000\nOK 300000"
    expect send("O", "SLOWEST") == "PRODUCER a watermark=300000 last=7"

    // With both retired, anyone can send a watermark.
    expect send("O", "RETIRE a\nRETIRE b\nSLOWEST") == "OK 300000\nOK 300000\nNONE"
    expect send("O", "WATERMARK 400000") == "OK 400000"
    restart_after(:shutdown)
    expect send("new", "SLOWEST\nPRODUCER b") == "NONE\nPRODUCER b watermark=300000 last=2"
  })
}

test "a bad name, a bad number, or a number with no name is a bad request" {
  (lines, before) = each(
    ("PRODUCER", ""),
    ("PRODUCER a/b", ""),
    ("PRODUCER {"a".repeat(65)}", ""),
    ("RETIRE a/b", ""),
    ("READING 1 1 1", ""),
    ("READING {year_2100} 1 1", ""),
    ("PRODUCER b\nREADING 1 1 0", "{producer("b")}\n"),
  )
  with_server(() => {
    expect send("b", "PRODUCER b") == producer("b")
    reply = write_bytes("stranger", "{lines}\nREADING 1 1\n", 1s)
    expect reply.bytes() == "{before}ERR bad_request\n".bytes and reply.is_closed()
    expect send("b", "STATS") == "STATS watermark=none late=0 open=0 ready=0 out=0 acknowledged=0"
  })
}

test "a duplicate is one even on a full disk, and no higher number overtakes a refused one" {
  with_server(() => {
    expect send("a", "PRODUCER a\nREADING 1 1 5") == "{producer("a")}\nOK"
    set_disk_fault(:full)
    expect send("a", "READING 1 1 5\nREADING {year_2100} 1 4") == "DUPLICATE\nDUPLICATE"
    refused = write_bytes("a", "READING 1 1 6\nREADING 1 1 7\n", 1s)
    expect refused.bytes() == "ERR not_saved\n" and refused.is_closed()

    set_disk_fault(:ok)
    wait(5s)
    expect send("again", "PRODUCER a\nREADING 1 1 6") == "{producer("a", last: 5)}\nOK"
  })
}

test "no connection hears of a number until its reading is on disk" {
  with_server(() => {
    for name in ["a", "twin"] { expect send(name, "PRODUCER a") == producer("a") }
    set_disk_fault(:slow(5s))
    expect send("a", "READING 1 1 1") == ""
    expect send("twin", "READING 1 1 1") == "" and send("new", "PRODUCER a") == ""
    wait(3s)
    expect ["a", "twin", "new"].map(name => receive(name))
      == ["OK", "DUPLICATE", producer("a", last: 1)]
  })
}

test "connections that send the same numbers at once have each counted once" {
  with_server(() => {
    lines = "PRODUCER a\nREADING 0 1 1\nREADING 0 10 2\nREADING 0 100 3"
    replies = simulate(only: [], () => tasks.map_index(3, i => send("twin-{i}", lines)))
    all = replies.join("\n")
    expect all.count("OK") == 3 and all.count("DUPLICATE") == 6
    expect send("twin-0", "WATERMARK 11\nNEXT")
      == "OK 11\nWINDOW 0 10 count=3 sum=111 min=1 max=100"
  })
}

// `lag` is how many readings it's behind, and `answered` is how many of its lines have had a reply.
type Gateway { name: Text, lag: Size, answered: Size = 0 }

// Gives the name, and sends each line before `end` that has had no reply. Returns the replies.
fn Gateway.resume(edit self, lines: [Text], end: Size, patience: Duration) -> List<Text> {
  request = ["PRODUCER {@name}"] + lines[@answered..end]
  replies = send(@name, request.join("\n"), patience).lines().map(line => Text(line))
  if replies.is_empty() { return [] }
  @answered += replies.size - 1
  copy replies[1..]
}

type Trouble = dropped_links | stop(Stop)

const troubles: List<Trouble> = [:dropped_links, :stop(:kill), :stop(:power_failure)]

test "a gateway that runs behind has nothing late, lost or doubled, through drops and crashes" {
  var lines = List<Text>()
  for i in 1..=12_000 {
    lines.push("READING {100 * i} 1 {i}")
    if i % 10 == 0 { lines.push("WATERMARK {100 * i}") }
  }

  with_server("--size 1m", () => {
    var gateways = [Gateway { name: "a", lag: 0 }, Gateway { name: "b", lag: 200 }]
    for name in ["a", "b"] { expect send(name, "PRODUCER {name}") == producer(name) }
    var has_unconfirmed = false
    for round in 1..=25 {
      // In these rounds some lines are run, but the connections end before their replies are sent.
      trouble = if round % 4 == 0 { troubles[round % 3] } else { none }
      if trouble is not none { set_disk_fault(:slow(1s)) }
      for edit gateway in gateways {
        end = min((round * 500 - gateway.lag) / 10 * 11, lines.size)
        replies = gateway.resume(lines, end, patience: 200ms)
        expect replies.all(reply => reply.starts_with("OK") or reply == "DUPLICATE")
        if has_unconfirmed { expect replies[0] == "DUPLICATE" }
      }

      has_unconfirmed = trouble is some(:dropped_links | :stop(:kill))
      if trouble is none { continue }
      for name in ["a", "b"] { close(name) }
      if trouble is some(:stop(stop)) { stop_by(stop) }
      set_disk_fault(:ok)
      if trouble is some(:dropped_links) { wait(2s) } else { start([]) }
    }

    expect gateways.all(gateway => gateway.answered == lines.size)
    expect send("a", "WATERMARK 1260001") == "OK 1200000"
    expect send("b", "WATERMARK 1260001") == "OK 1260001"
    expect send("ann", "STATS")
      == "STATS watermark=1260001 late=0 open=0 ready=21 out=0 acknowledged=0"
    for i in 0..21 {
      count = if i == 0 { 1_198 } else if i == 20 { 2 } else { 1_200 }
      expect send("ann", "NEXT")
        == "WINDOW {i * 60_000} {i * 60_000 + 60_000} count={count} sum={count} min=1 max=1"
    }
  })
}

// ## Consumers

test "a waiting consumer gets a window when it's sealed, and acknowledges it once" {
  with_server(() => {
    expect send("producer", "READING 1 20.5\nREADING 9 -3\nWATERMARK 10") == "OK\nOK\nOK 10"
    expect send("ann", "NEXT") == ""
    wait(1h)  // This is long enough to end the producer's idle connection, but not a wait.
    expect send("another producer", "WATERMARK 11") == "OK 11"
    expect receive("ann") == "WINDOW 0 10 count=2 sum=17.5 min=-3 max=20.5"
    expect send("ann", "ACK 0\nACK 0\nNEXT 0") == "OK\nERR not_held\nNONE"
    expect send("ann", "STATS") == "STATS watermark=11 late=0 open=0 ready=0 out=0 acknowledged=1"
  })
}

test "a consumer can only acknowledge a window that's out with it" {
  with_server(() => {
    seal_windows(2)
    expect send("ann", "NEXT") == window(0)
    expect send("bo", "ACK 0\nACK 10\nACK 7") == "ERR not_held\nERR not_held\nERR not_held"
    expect send("bo", "STATS") == "STATS watermark=21 late=0 open=0 ready=1 out=1 acknowledged=0"
  })
}

test "consumers are served in the order that they began to wait" {
  with_server(() => {
    for name in ["ann", "gone", "bo", "cy", "di"] { expect send(name, "NEXT") == "" }
    close("gone")
    simulate(only: [], () => seal_windows(3))
    expect ["ann", "bo", "cy", "di"].map(name => receive(name))
      == [window(0), window(10), window(20), ""]
  })
}

test "consumers that ask at once get different windows" {
  with_server(() => {
    seal_windows(2)
    replies = simulate(only: [], () => tasks.map_index(3, i => send("consumer-{i}", "NEXT 100")))
    expect replies.sorted() == ["NONE", window(0), window(10)]
  })
}

test "a reading that races its seal is either in the window or tallied, as its reply says" {
  with_server(() => {
    expect send("producer", "READING 0 1") == "OK"
    lines = ["READING 1 10", "WATERMARK 11", "READING 2 100", "NEXT"]
    replies = simulate(only: [], () => tasks.map_index(4, i => send("client-{i}", lines[i])))
    expect replies[1] == "OK 11"
    (totals, late) = match (replies[0][..], replies[2][..]) {
      ("OK", "OK") => ("count=3 sum=111 min=1 max=100", 0)
      ("OK", "LATE 1") => ("count=2 sum=11 min=1 max=10", 1)
      ("LATE 1", "OK") => ("count=2 sum=101 min=1 max=100", 1)
      ("LATE 1", "LATE 1") => ("count=1 sum=1 min=1 max=1", 2)
      else => panic("a reading is accepted or late")
    }

    expect replies[3] == "WINDOW 0 10 {totals}"
    restart_after(:power_failure)
    expect send("bo", "NEXT 0\nSTATS")
      == "{replies[3]}\nSTATS watermark=11 late={late} open=0 ready=0 out=1 acknowledged=0"
  })
}

test "a window whose consumer disconnects goes to the next waiter" {
  with_server(() => {
    seal_windows(2)
    expect send("ann", "NEXT\nNEXT\nNEXT") == "{window(0)}\n{window(10)}"
    for name in ["bo", "cy"] { expect send(name, "NEXT") == "" }
    close("ann")
    expect receive("bo") == window(0) and receive("cy") == window(10)
    expect send("ann", "ACK 0") == "ERR not_held"
    expect send("bo", "ACK 0") == "OK"
  })
}

test "a window that comes back goes ahead of newer ones, without the readings that came since" {
  with_server(() => {
    seal_windows(2)
    expect send("ann", "NEXT") == window(0)
    expect send("producer", "READING 0 99") == "LATE 1"
    expect send("ann", "nonsense") == "ERR bad_request"
    expect send("bo", "NEXT") == window(0)
  })
}

test "a window whose deadline is missed goes to the next waiter, and can't be acknowledged late" {
  with_server("--size 10ms --ack-timeout 10s", () => {
    seal_windows(1)
    wait(3s)
    expect send("ann", "NEXT") == window(0)
    expect send("bo", "NEXT") == ""
    wait(8800ms)  // The two sends took 1.1 s.
    expect receive("bo") == ""
    wait(100ms)
    expect receive("bo") == window(0)
    expect send("ann", "ACK 0") == "ERR not_held"
    close("ann")
    expect send("bo", "ACK 0") == "OK"
    expect send("bo", "NEXT 0") == "NONE"
  })
}

test "a consumer can be silent for as long as its deadline allows" {
  with_server("--size 10ms --ack-timeout 1h", () => {
    seal_windows(1)
    expect send("ann", "NEXT") == window(0)
    wait(59m)
    expect send("ann", "ACK 0") == "OK"
  })
}

// ## An ACK behind a waiting NEXT

// The reply that hands out a window of a minute, which has one reading.
fn minute_window(start: Int, value: Int) -> Text {
  "WINDOW {start} {start + 60_000} count=1 sum={value} min={value} max={value}"
}

test "a NEXT gives way to an ACK for a window that its connection holds, and to no other" {
  with_server("--size 1m --ack-timeout 2s", () => {
    // The ACK comes while the NEXT is waiting.
    expect send("producer", "READING 1000 5\nWATERMARK 60001") == "OK\nOK 60001"
    expect send("ann", "NEXT") == minute_window(0, 5)
    expect send("bo", "NEXT", patience: 10ms) == ""
    expect send("ann", "NEXT", patience: 200ms) == ""
    expect send("ann", "ACK 0", patience: 10ms) == "NONE\nOK"
    wait(3s)
    expect receive("bo") == ""
    expect send("producer", "STATS")
      == "STATS watermark=60001 late=0 open=0 ready=0 out=0 acknowledged=1"

    // It comes in the same write, behind other requests.
    expect send("producer", "READING 61000 7\nWATERMARK 120001") == "OK\nOK 120001"
    expect receive("bo") == minute_window(60_000, 7)
    expect send("bo", "NEXT\nSTATS\nNEXT 5000\nACK 60000", patience: 10ms)
      == "NONE\nSTATS watermark=120001 late=0 open=0 ready=0 out=1 acknowledged=1\nNONE\nOK"

    // It's for a window that isn't held yet.
    for name in ["ann", "bo"] { expect send(name, "NEXT", patience: 10ms) == "" }
    expect send("ann", "ACK 120000") == "" and receive("bo") == ""
    expect send("producer", "READING 121000 1\nWATERMARK 180001") == "OK\nOK 180001"
    expect receive("ann") == "{minute_window(120_000, 1)}\nOK" and receive("bo") == ""
    close("bo")

    // The NEXT needn't wait.
    expect send("producer", "READING 181000 2\nREADING 241000 3\nWATERMARK 300001")
      == "OK\nOK\nOK 300001"
    expect send("ann", "NEXT") == minute_window(180_000, 2)
    expect send("ann", "NEXT\nACK 180000") == "{minute_window(240_000, 3)}\nOK"
  })
}

// Runs `scene` once ann holds the window at 0 and waits for another, with bo in the queue behind.
fn with_waiting_holder(scene: fn()) {
  with_server("--size 10ms --ack-timeout 3h", () => {
    seal_windows(1)
    expect send("ann", "NEXT\nNEXT") == window(0)
    expect send("bo", "NEXT") == ""
    scene()
  })
}

fn seal_second_window() {
  expect send("another producer", "READING 10 1\nWATERMARK 21") == "OK\nOK 21"
}

test "an ACK is found if it ends within 64 KB of the NEXT" {
  (distance, is_found) = each((65_536, true), (65_537, false))
  with_waiting_holder(() => {
    others = "{"ACK 10".pad_end(999)}\n".repeat(65)
    replies = send("ann", others + "ACK 0".pad_end(distance - others.size - 1))
    expect replies == if is_found { "NONE\n{"ERR not_held\n".repeat(65)}OK" } else { "" }
  })
}

test "a line behind a NEXT is an ACK just when it would be run as one" {
  longest = "ACK 0".pad_end(1_024)
  (line, is_ack) = each(
    (" ACK\t+0 \r", true),
    ("{longest}\r", true),
    ("{longest} ", false),
    ("ACK 0 0", false),
    ("NACK 0", false),
  )
  with_waiting_holder(() => {
    expect send("ann", line) == if is_ack { "NONE\nOK" } else { "" }
  })
}

test "silence and an unfinished line cost a consumer that holds a window nothing" {
  with_waiting_holder(() => {
    for piece in ["", "STATS\nAC", "K", " 0"] {
      expect write_bytes("ann", piece, 1s).bytes().is_empty()
      wait(11m, jumps: 4)
    }

    seal_second_window()
    expect receive("ann").starts_with("{window(10)}\nSTATS ") and receive("bo") == ""
    expect send("ann", "") == "OK"
  })
}

test "a consumer that leaves while it waits gives up its window, unless it has sent the ACK" {
  (last_words, is_acknowledged) =
    each(("ACK 0\n", true), ("ACK 0", false), ("STATS\n".repeat(11_000), false))
  with_waiting_holder(() => {
    _ = write_bytes("ann", last_words, 0s)
    close("ann")
    expect receive("bo") == if is_acknowledged { "" } else { window(0) }
  })
}

test "a shutdown tells a waiting consumer that holds a window that there's no other" {
  behind = each("", "AC")
  with_waiting_holder(() => {
    expect write_bytes("ann", behind, 1s).bytes().is_empty()
    send_sigterm()
    expect receive("ann") == "NONE"
  })
}

test "an ACK that races a seal is counted, and the new window goes to one consumer" {
  with_waiting_holder(() => {
    (replies, _) =
      simulate(only: [], () => tasks.all(() => send("ann", "ACK 0"), seal_second_window))
    outcome = (replies, receive("bo"))
    expect outcome == ("NONE\nOK", window(10)) or outcome == ("{window(10)}\nOK", "")
  })
}

test "consumers that each send a NEXT and an ACK at once all get windows, if there are enough" {
  with_server(() => {
    seal_windows(3)
    names = ["ann", "bo", "cy"]
    for i, name in names { expect send(name, "NEXT") == window(i * 10) }
    for name in ["di", "ed"] { expect send(name, "NEXT") == "" }
    for i in 3..8 { expect send("producer", "READING {i * 10} 1") == "OK" }
    replies = simulate(
      only: [],
      () => tasks.all(
        () => send("producer", "WATERMARK 99"),
        () => tasks.map_index(3, i => send(names[i], "WATERMARK 99\nNEXT\nACK {i * 10}")),
      ),
    )
    expect replies.1.all(reply => reply.starts_with("OK 99\nWINDOW ") and reply.ends_with("\nOK"))
    expect receive("di") == window(30) and receive("ed") == window(40)
  })
}

test "a NEXT gives way at once, though the waiter ahead has yet to take the last window" {
  with_waiting_holder(() => {
    expect send("ann", "ACK 0\nREADING 10 1\nWATERMARK 21") == "NONE\nOK\nOK\nOK 21"
    expect receive("bo") == window(10) and send("ann", "NEXT") == ""
    expect send("bo", "READING 20 1\nWATERMARK 31\nNEXT\nACK 10") == "OK\nOK 31\nNONE\nOK"
    expect receive("ann") == window(20)
  })
}

test "a NEXT waits as long as it asked to, once the ACK behind it is too late" {
  with_server("--size 10ms --ack-timeout 2s", () => {
    seal_windows(1)
    expect send("ann", "NEXT") == window(0)
    for name in ["bo", "cy"] { expect send(name, "NEXT", patience: 10ms) == "" }
    expect send("ann", "NEXT 10000", patience: 3s) == ""
    expect send("bo", "ACK 0") == "{window(0)}\nOK"
    expect send("ann", "ACK 0", patience: 6s) == ""
    expect write_bytes("ann", "", 1s).bytes() == "NONE\nERR not_held\n"
  })
}

test "an ACK that the disk refused doesn't stop a later NEXT from waiting" {
  with_waiting_holder(() => {
    set_disk_fault(:full)
    expect send("ann", "ACK 0\nNEXT") == "NONE\nERR not_saved"
    set_disk_fault(:ok)
    wait(5s)
    expect send("ann", "ACK 0") == "NONE\nOK"
  })
}

test "a window whose ACK the disk refused behind a NEXT still comes back" {
  with_server("--size 10ms --ack-timeout 2s", () => {
    seal_windows(1)
    set_disk_fault(:full)
    expect send("ann", "NEXT\nNEXT\nACK 0") == "{window(0)}\nNONE\nERR not_saved"
    expect send("bo", "NEXT", patience: 1s) == ""
    wait(1s)
    expect receive("bo") == window(0)
  })
}

test "a line that began behind a NEXT has 30 s and 1,024 bytes, like any other" {
  (pause, rest, reply) = each(
    (29s, " ".repeat(1_019) + "\r", "OK"),
    (29s, " ".repeat(1_020), "ERR bad_request"),
    (31s, "", ""),
  )
  with_waiting_holder(() => {
    expect write_bytes("ann", "ACK 0", 1s).bytes().is_empty()
    seal_second_window()
    expect receive("ann") == window(10)
    expect write_bytes("ann", "", pause).is_closed() == reply.is_empty()
    if not reply.is_empty() { expect send("ann", rest) == reply }
  })
}

test "requests that don't repeat are kept in order behind a NEXT, even on a full disk" {
  fault = each(scenarios.DiskFault.ok, :full)
  with_waiting_holder(() => {
    set_disk_fault(fault, optional: true)
    strays = List.filled_by(5_000, i => if i % 7 == 0 { "NEXT {i}" } else { "ACK -{i}" })
    expect send("ann", strays.join("\n")) == ""
    set_disk_fault(:ok)
    replies = strays.map(line => if line.starts_with("NEXT") { "NONE" } else { "ERR not_held" })
    expect send("ann", "ACK 0") == "NONE\n{replies.join("\n")}\nOK"
  })
}

test "a waiter that holds nothing leaves the queue when it closes, though it had sent more" {
  with_server(() => {
    expect send("gone", "NEXT\n".repeat(10_000) + "NEXT") == "" and send("ann", "NEXT") == ""
    close("gone")
    seal_windows(2)
    expect receive("ann") == window(0)
  })
}

// What a consumer can send between a NEXT and an ACK.
table Filler   | line: Str {
  next         | "NEXT"
  next_at_once | "NEXT 0"
  stats        | "STATS"
  reading      | "READING 999 1"
  stray_ack    | "ACK 5"
}

type Fillers = List<Filler> where it.size <= 8

// A slow disk stands in for whatever else keeps the server from getting to the ACK.
test "an ACK behind a NEXT counts however long the server takes to reach it, and saves no other" (
  first_waits: Bool,
  fillers: [Fillers; 2],
  has_spare_windows: Bool,
) {
  with_server("--size 10ms --ack-timeout 2s", () => {
    seal_windows(if has_spare_windows { 30 } else { 3 })
    expect send("ann", "NEXT\nNEXT\nNEXT") == "{window(0)}\n{window(10)}\n{window(20)}"
    if not has_spare_windows { expect send("bo", "NEXT", patience: 10ms) == "" }

    set_disk_fault(:slow(3s))
    lines = [Text(if first_waits { "NEXT" } else { "NEXT 0" }), "READING 999 1", "NEXT 0"]
      + fillers[0].map(filler => Text(filler.line))
      + ["ACK 0"]
      + fillers[1].map(filler => Text(filler.line))
      + ["ACK 10"]
    var heard = write_bytes("ann", lines.join("\n") + "\n", 10ms).bytes()
    wait(2s)
    if not has_spare_windows { expect receive("bo") == window(20) }

    wait(2m, jumps: 4)
    heard.extend(write_bytes("ann", "", 10ms).bytes())
    replies = heard.utf8_lossy().lines().map(line => Text(line))
    expect replies.size == lines.size
    for at, line in lines {
      if line is "ACK 0" | "ACK 10" { expect replies[at] == "OK" }
    }

    expect send("ann", "ACK 20") == "ERR not_held"
  })
}

// ## Restarts and a bad disk

test "a restart offers the windows that weren't acknowledged, and keeps the rest of the stream" {
  stop = each(Stop.all)
  with_server(() => {
    seal_windows(4)
    expect send("producer", "READING 45 2\nREADING 5 1") == "OK\nLATE 1"
    expect send("ann", "NEXT\nNEXT\nNEXT\nACK 10") == "{window(0)}\n{window(10)}\n{window(20)}\nOK"
    restart_after(stop)
    expect send("bo", "STATS") == "STATS watermark=41 late=1 open=1 ready=3 out=0 acknowledged=1"
    expect send("bo", "NEXT 0\nNEXT 0\nNEXT 0\nNEXT 0")
      == "{window(0)}\n{window(20)}\n{window(30)}\nNONE"
    expect send("bo", "READING 46 3\nWATERMARK 51\nNEXT 0")
      == "OK\nOK 51\nWINDOW 40 50 count=2 sum=5 min=2 max=3"
  })
}

test "a checkpoint keeps the windows that are out, and the changes after it are kept too" {
  with_server("--size 10ms --ack-timeout 3h", () => {
    seal_windows(3)
    expect send("ann", "NEXT\nNEXT\nACK 0") == "{window(0)}\n{window(10)}\nOK"
    expect is_in_log(:ack(0))
    wait_for_checkpoint()
    expect not is_in_log(:ack(0))
    expect send("ann", "NEXT\nACK 20") == "{window(20)}\nOK"

    restart_after(:power_failure)
    expect send("bo", "NEXT 0\nNEXT 0") == "{window(10)}\nNONE"
    expect send("bo", "STATS") == "STATS watermark=31 late=0 open=0 ready=0 out=1 acknowledged=2"
  })
}

test "readings that were slow to add aren't left for a restart to add again" {
  with_server("--size 1h --slide 1s", () => {
    send_readings(300)
    wait(2s)
    send_sigterm()
    expect not is_in_log(:reading(1, 1_000_000))
  })
}

test "however often it's restarted, a server with few windows has little to replay" {
  (overlap, stop) = each((500, Stop.kill), (2_000, :shutdown), (8_000, :power_failure))
  burst = 400_000 / overlap
  with_server("--size {overlap}ms --slide 1ms", () => {
    for _ in 0..3 {
      send_readings(burst)
      wait(2s)
      expect count_in_log(:reading(1, 1_000_000)) * overlap < 1_000_000
      restart_after(stop)
    }

    count = 3 * burst
    expect send("ann", "WATERMARK 3\nNEXT 0")
      == "OK 3\nWINDOW {2 - overlap} 2 count={count} sum={count} min=1 max=1"
  })
}

fn send_readings(count: Size) {
  replies = write_bytes("producer", "READING 1 1\n".repeat(count), 1s)
  expect replies.bytes() == "OK\n".repeat(count).bytes
}

test "a window isn't offered until its seal is on disk" {
  with_server(() => {
    expect send("producer", "READING 0 1") == "OK"
    set_disk_fault(:slow(5s))
    expect send("producer", "WATERMARK 11") == ""
    expect send("ann", "NEXT") == ""
    wait(4s)
    expect receive("ann") == window(0) and receive("producer") == "OK 11"
  })
}

test "commands that arrive together share a sync" {
  with_server(() => {
    set_disk_fault(:slow(1s))
    replies = write_bytes("producer", "READING 1 1\n".repeat(50) + "READ", 3s)
    expect replies.bytes() == "OK\n".repeat(50).bytes
  })
}

test "a shutdown confirms the changes that are being saved" {
  with_server(() => {
    set_disk_fault(:slow(1s))
    (replies, _) = tasks.all(
      () => write_bytes("producer", "READING 1 1\nWATERMARK 11\n", 10s).bytes(),
      () => {
        wait(100ms)
        send_sigterm()
      },
    )
    expect replies == "OK\nOK 11\n"
  })
}

test "a shutdown keeps no reading that it didn't confirm, though a producer has a backlog" {
  with_server(() => {
    set_disk_fault(:slow(1s))
    (confirmed, _) = tasks.all(
      () => send_backlog("producer", 30_000),
      () => {
        wait(100ms)
        send_sigterm()
      },
    )

    set_disk_fault(:ok)
    start([])
    expect send("ann", "WATERMARK 11\nNEXT 0")
      == "OK 11\nWINDOW 0 10 count={confirmed} sum={confirmed} min=1 max=1"
  })
}

type Backlogs = List<Backlog> where 1 <= it.size <= 3
data Backlog { after_ms: Millis, hundreds: Hundreds }
type Millis = Int where 0 <= it <= 1_000
type Hundreds = Int where 1 <= it <= 50

test "whenever the server is shut down, the readings that it keeps are those that it confirmed" (
  backlogs: Backlogs,
  disk_ms: Millis,
  stop_ms: Millis,
) {
  with_server(() => {
    // The window exists, and the producers are connected, whatever happens next.
    for i in 0..backlogs.size { expect send("producer-{i}", "READING 1 1") == "OK" }
    set_disk_fault(:slow(Duration.from_ms(disk_ms)), optional: true)
    (confirmed, _) = tasks.all(
      () => tasks.map_index(backlogs.size, i => {
        wait(Duration.from_ms(min(backlogs[i].after_ms, stop_ms)))
        send_backlog("producer-{i}", backlogs[i].hundreds * 100)
      }),
      () => {
        wait(Duration.from_ms(stop_ms + 1))
        send_sigterm()
      },
    )

    set_disk_fault(:ok)
    start([])
    count = backlogs.size + confirmed.sum()
    expect send("ann", "WATERMARK 11\nNEXT 0")
      == "OK 11\nWINDOW 0 10 count={count} sum={count} min=1 max=1"
  })
}

// Sends `count` readings at once, and returns how many are confirmed before the connection closes.
fn send_backlog(connection: Str, count: Size) -> Int {
  lines = "READING 1 1\n".repeat(count)
  replies = write_bytes_until(connection, lines, 1m, reply => reply.is_closed())
  replies.bytes().utf8_lossy().count("OK\n")
}

test "a seal that couldn't be confirmed takes effect when the disk recovers" {
  with_server(() => {
    expect send("producer", "READING 0 1") == "OK"
    set_disk_fault(:error)
    expect send("producer", "WATERMARK 11", patience: 1m) == "ERR unconfirmed"
    expect send("ann", "NEXT") == ""
    set_disk_fault(:ok)
    wait(10s)
    expect receive("ann") == window(0)
  })
}

test "a full disk refuses changes, and a consumer can try its acknowledgement again" {
  with_server(() => {
    seal_windows(1)
    set_disk_fault(:full)
    refused = write_bytes("producer", "READING 15 1\nWATERMARK 99\n", 1s)
    expect refused.bytes() == "ERR not_saved\n" and refused.is_closed()
    expect send("ann", "NEXT\nACK 0\nWATERMARK 99") == "{window(0)}\nERR not_saved\nERR not_saved"

    set_disk_fault(:ok)
    wait(5s)
    expect send("ann", "ACK 0\nSTATS")
      == "OK\nSTATS watermark=11 late=0 open=0 ready=0 out=0 acknowledged=1"
  })
}

test "saved data can't be opened with other windows, or by a second server" {
  flags = each("--size 20ms", "--size 10ms --slide 5ms")
  with_server(() => {
    seal_windows(1)
    expect run_command("--listen 127.0.0.1:8091 --size 10ms").exit_code == 3
    send_sigterm()
    outcome = run_to_exit(flags)
    expect outcome.exit_code == 2
    expect outcome.stderr.contains("needs --size 10ms --slide 10ms")
    expect not outcome.stderr.contains("--lateness")
  })
}

test "a full disk refuses the very first change, and the log still begins with the shape" {
  with_server(() => {
    set_disk_fault(:full)
    expect send("producer", "WATERMARK 99") == "ERR not_saved"
    set_disk_fault(:ok)
    wait(5s)
    seal_windows(1)
    restart_after(:power_failure)
    expect send("ann", "NEXT 0") == window(0)
  })
}

type Damage = changed_byte | cut_short | emptied | removed

test "a damaged log is refused with exit code 4, and is left as it was" {
  (stop, damage) = each(
    (Stop.shutdown, Damage.changed_byte),
    (:power_failure, :changed_byte),
    (:shutdown, :cut_short),
    (:shutdown, :emptied),
    (:shutdown, :removed),
  )
  with_server(() => {
    seal_windows(2)
    expect send("ann", "NEXT\nACK 0") == "{window(0)}\nOK"
    stop_by(stop)

    // The log would escape the byte for a time of 10.
    reading = journal.Record.reading(0, 1_000_000)
    (path, whole) = file_with(reading)
    at = whole.find_bytes(bytes.encode(reading)) else panic("the file has the record")
    var damaged = copy whole
    match damage {
      :changed_byte => damaged[at + 1] ^= 1
      :cut_short => damaged.truncate(at)
      :emptied | :removed => damaged.clear()
    }

    if damage == :removed { remove_file(path) } else { write_file(path, damaged) }
    outcome = run_to_exit()
    expect outcome.exit_code == 4 and outcome.stdout == ""
    expect (read_file_bytes(path) else []) == damaged

    write_file(path, whole)
    start([])
    expect send("bo", "NEXT 0\nNEXT 0") == "{window(10)}\nNONE"
  })
}

test "after a clean stop, a folder that has lost its whole log is refused until it's put back" {
  (loss, ends_in_checkpoint) = (each(Damage.removed, :emptied), each(false, true))
  with_server("--size 1m", () => {
    expect send("producer", "READING 1 1") == "OK"
    if ends_in_checkpoint { wait_for_checkpoint() }
    send_sigterm()
    whole = read_log_files()
    for path in log_paths {
      if loss == :removed { remove_file(path) } else { write_file(path, []) }
    }

    for _ in 0..2 { expect run_to_exit("--size 1m").exit_code == 4 }

    for at, path in log_paths { write_file(path, whole[at]) }
    start([])
    expect send("ann", "STATS") == "STATS watermark=none late=0 open=1 ready=0 out=0 acknowledged=0"
  })
}

// What a failed copy can leave of a file. The lengths reach past the header and the first record.
type Loss = nothing | removed | cut(KeptBytes)
type KeptBytes = Int where 0 <= it <= 40

test "whatever the log's files lose after a clean stop, a start has all the data or exits with 4" (
  losses: [Loss; 2],
  ends_in_checkpoint: Bool,
) {
  with_server(() => {
    seal_windows(1)
    if ends_in_checkpoint { wait_for_checkpoint() }
    stop_by(:shutdown)
    whole = read_log_files()
    for at, path in log_paths {
      match losses[at] {
        :nothing => {}
        :removed => remove_file(path)
        :cut(size) => write_file(path, whole[at].first_items(size))
      }
    }

    stats = "STATS watermark=11 late=0 open=0 ready=1 out=0 acknowledged=0"
    for _ in 0..2 {
      server = launch()
      if server.wait_for_exit(2s) is some(code) {
        expect code == 4 and losses != [:nothing, :nothing]
      } else {
        expect send("ann", "STATS") == stats
        server.signal(:term)
        expect server.wait_for_exit(1m) == 0
        return
      }
    }

    for at, path in log_paths { write_file(path, whole[at]) }
    start([])
    expect send("ann", "STATS") == stats
  })
}

test "a folder whose server was stopped before any request still opens" {
  with_server("--size 1m", () => {
    expect send("producer", "STATS").contains(" open=0 ")
    for stop in [Stop.shutdown, :kill, :shutdown, :shutdown] {
      restart_after(stop)
      expect send("producer", "STATS").contains(" open=0 ")
    }
  })
}

test "a log that's intact, but that the server couldn't have written, counts as damaged" {
  last = each(bytes.encode(journal.Record.ack(0)), copy "not a record".bytes)
  scenarios.run(main, autostart: false, other_programs: _ => write_log_ending_in(last), () => {
    expect run_command("", program: "forger").exit_code == 0
    expect run_to_exit().exit_code == 4
  })
}

fn write_log_ending_in(last: [u8]) -> u8 {
  {
    var log = wal.open_blocking("data", "windows", _ => true)
    log.append(bytes.encode(journal.Record.shape(Shape { size: 10, slide: 10 })))
    log.append(last)
    0
  } catch _ {
    1
  }
}

// `simulate` runs the next five many times, with a crash, a power failure or a bad disk at each
// step.

test "whatever fails, what's confirmed is kept, and a window that has gone out never changes" {
  with_server(() => {
    expect send("producer", "READING 0 1") == "OK"
    (offered, confirmed) = simulate(
      () => tasks.all(
        () => send("ann", "NEXT", patience: 5s),
        () => send("producer", "READING 1 1\nWATERMARK 11"),
      )
    )

    restart_after(:power_failure)
    straggler = send("another producer", "READING 2 5")
    expect send("another producer", "WATERMARK 11") == "OK 11"
    offered_again = send("bo", "NEXT 0")
    expect offered_again.starts_with("WINDOW 0 10 ")
    if offered.starts_with("WINDOW") { expect offered_again == offered }
    if confirmed == "OK\nOK 11" {
      expect straggler == "LATE 1" and offered_again == "WINDOW 0 10 count=2 sum=2 min=1 max=1"
    }
  })
}

test "whatever fails, a window is either acknowledged once or offered again" {
  with_server(() => {
    seal_windows(2)
    expect send("ann", "NEXT\nNEXT") == "{window(0)}\n{window(10)}"
    reply = simulate(() => {
      reply = send("ann", "ACK 0")
      kill()
      start([])  // The faults reach the recovery too.
      reply
    })

    restart_after(:power_failure)
    offered = send("bo", "NEXT 0\nNEXT 0\nSTATS")
    stats = "STATS watermark=21 late=0 open=0 ready=0"
    was_saved = offered == "{window(10)}\nNONE\n{stats} out=1 acknowledged=1"
    was_dropped = offered == "{window(0)}\n{window(10)}\n{stats} out=2 acknowledged=0"
    expect was_saved or (was_dropped and reply != "OK")
  })
}

test "whatever fails during a checkpoint, nothing is lost or brought back" {
  with_server(() => {
    seal_windows(2)
    expect send("ann", "NEXT\nACK 0\nREADING 0 1") == "{window(0)}\nOK\nLATE 1"
    simulate(() => wait_for_checkpoint())
    if not Sim.has_faults() { expect not is_in_log(:ack(0)) }

    restart_after(:power_failure)
    expect send("bo", "NEXT 0\nNEXT 0") == "{window(10)}\nNONE"
    expect send("bo", "STATS") == "STATS watermark=21 late=1 open=0 ready=0 out=1 acknowledged=1"
  })
}

test "whatever fails, a numbered reading that's resent is counted once, in a window or as late" {
  with_server(() => {
    expect send("setup", "WATERMARK 11\nPRODUCER a") == "OK 11\n{producer("a")}"
    lines = "PRODUCER a\nREADING 10 1 1\nREADING 0 1 2\nREADING 10 10 3"
    heard = simulate(() => tasks.map_index(2, i => send("twin-{i}", lines)))

    restart_after(:power_failure)
    resent = send("again", lines).lines().map(line => Text(line))
    for at in 1..=3 {
      replies = heard.filter_map(text => Text(try text.lines().get(at))) + [resent[at]]
      expect replies.count(reply => reply is "OK" | "LATE 1") <= 1
    }

    expect send("again", "WATERMARK 21\nNEXT 0\nSTATS")
      == "OK 21\nWINDOW 10 20 count=2 sum=11 min=1 max=10"
        + "\nSTATS watermark=21 late=1 open=0 ready=0 out=1 acknowledged=0"
  })
}

test "whatever fails, the watermark stays with the slowest producer that a restart finds" {
  with_server(() => {
    expect send("b", "READING 0 1\nPRODUCER b\nWATERMARK 5").ends_with("OK 5")
    expect send("a", "PRODUCER a\nWATERMARK 30") == "{producer("a")}\nOK 5"
    (offered, confirmed) = simulate(
      () => tasks.all(
        () => send("ann", "NEXT", patience: 5s),
        () => send("b", "WATERMARK 11\nRETIRE b"),
      )
    )

    restart_after(:power_failure)
    found = send("bo", "SLOWEST\nSTATS")
    (name, time) = [("b", 5), ("b", 11), ("a", 30)].first_where(
      ((name, time)) => found.starts_with(producer(name, "{time}"))
    ) else panic("a restart finds a state that the server was in")
    expect found.contains("STATS watermark={time} ")
    if offered.starts_with("WINDOW") or confirmed.starts_with("OK 11") { expect time >= 11 }
    if confirmed == "OK 11\nOK 30" { expect name == "a" }
  })
}

// ## Changing the lateness

test "a folder's lateness can be made longer, kept and made shorter" {
  with_server("--size 1m --lateness 5s", () => {
    // It's made longer.
    expect send("producer", "PRODUCER a\nREADING 1000 5 1\nWATERMARK 62000")
      == "PRODUCER a watermark=none last=0\nOK\nOK 62000"
    restart_after(:shutdown, "--size 1m --lateness 30s")
    expect send("producer", "PRODUCER a\nWATERMARK 90000\nNEXT 0")
      == "PRODUCER a watermark=62000 last=1\nOK 90000\nNONE"
    expect send("producer", "READING 2000 7 2\nWATERMARK 90001") == "OK\nOK 90001"
    expect send("producer", "NEXT\nACK 0") == "WINDOW 0 60000 count=2 sum=12 min=5 max=7\nOK"

    // It's left out.
    expect send("producer", "READING 70000 3 3\nREADING 71000 4 4\nWATERMARK 130000")
      == "OK\nOK\nOK 130000"
    restart_after(:kill, "--size 1m")
    stats = "STATS watermark=130000 late=0 open=1 ready=0 out=0 acknowledged=1"
    expect send("producer", "STATS") == stats

    // It comes with other windows.
    send_sigterm()
    for flags in ["--size 2m", "--size 1m --slide 10s"] {
      expect run_to_exit("{flags} --lateness 0s").exit_code == 2
    }

    close("producer")
    start([])
    expect send("producer", "STATS") == stats

    // It's made shorter.
    restart_after(:shutdown, "--size 1m --lateness 10s")
    expect send("producer", "NEXT 0") == "NONE"
    restart_after(:shutdown, "--size 1m --lateness 9999ms")
    restart_after(:kill, "--size 1m")
    sealed = "WINDOW 60000 120000 count=2 sum=7 min=3 max=4"
    expect send("producer", "NEXT\nREADING 72000 9") == "{sealed}\nLATE 1"

    // It's given again.
    restart_after(:kill, "--size 1m --lateness 9999ms")
    expect send("producer", "STATS")
      == "STATS watermark=130000 late=1 open=0 ready=1 out=0 acknowledged=1"
    expect send("producer", "NEXT\nACK 60000") == "{sealed}\nOK"
  })
}

test "a shorter lateness seals just the sliding windows that are due, and offers them at once" {
  with_server("--size 30s --slide 10s --lateness 1m", () => {
    expect send("producer", "READING 25000 1\nWATERMARK 45000") == "OK\nOK 45000"
    restart_after(:shutdown, "--size 30s --slide 10s --lateness 0s")
    expect send("ann", "NEXT 0") == "WINDOW 0 30000 count=1 sum=1 min=1 max=1"
    close("ann")
    expect send("producer", "READING 26000 2\nSTATS")
      == "LATE 2\nSTATS watermark=45000 late=1 open=1 ready=2 out=0 acknowledged=0"
  })
}

test "a longer lateness reopens no window, whether it was acknowledged, out, ready or empty" {
  (stop, has_checkpoint) = (each(Stop.all), each(false, true))
  with_server(() => {
    seal_windows(3)
    expect send("producer", "WATERMARK 41\nNEXT\nNEXT\nACK 0")
      == "OK 41\n{window(0)}\n{window(10)}\nOK"
    restart_after(stop, "--size 10ms --lateness 1s")
    expect send("producer", "READING 0 9") == "LATE 1"
    if has_checkpoint { wait_for_checkpoint() }
    expect is_in_log(:sealed_before(31)) == has_checkpoint
    restart_after(stop, "--size 10ms --lateness 2s")

    expect send("producer", "NEXT 0\nNEXT 0") == "{window(10)}\n{window(20)}"
    for time in [0, 10, 20, 30] { expect send("producer", "READING {time} 9") == "LATE 1" }
    expect send("producer", "READING 40 1\nWATERMARK 2050\nNEXT 0") == "OK\nOK 2050\nNONE"
    expect send("producer", "WATERMARK 2051\nNEXT 0\nNEXT 0") == "OK 2051\n{window(40)}\nNONE"
  })
}

test "a folder with no data yet gets no lateness, and isn't tied to its windows" {
  with_server("--size 1m --lateness 5s", () => {
    start_with("--size 20ms --lateness 1s")
    restart_after(:shutdown, "--size 10ms")
    seal_windows(1)
    expect send("ann", "NEXT 0") == window(0)
  })
}

// Stops a server whose window at 0 is open, and which a lateness under 5 ms would seal.
fn with_stopped_server(stop: Stop, scene: fn()) {
  with_server("--size 10ms --lateness 5ms", () => {
    expect send("producer", "READING 0 1\nWATERMARK 15") == "OK\nOK 15"
    stop_by(stop)
    scene()
  })
}

const shorter = "--size 10ms --lateness 0s"

test "a server that can't save a new lateness exits with 1, and never listens" {
  // Opening the log takes three syncs after a shutdown, and the change has the next.
  (stop, fault) = each(
    (Stop.kill, scenarios.DiskFault.full),
    (:kill, :error),
    (:shutdown, :full),
    (:shutdown, :error),
    (:shutdown, :error_after(3)),
  )
  with_stopped_server(stop, () => {
    set_disk_fault(fault)
    outcome = run_to_exit(shorter)
    expect outcome.exit_code == 1 and outcome.stdout == ""
    if fault is :error_after(_) { expect outcome.stderr.contains("lateness couldn't be saved") }
    set_disk_fault(:ok)
    start_with(shorter)
    expect send("ann", "NEXT 0") == window(0)
  })
}

test "a restart with the same lateness logs nothing, and starts on a full disk" {
  (stop, flag) = (each(Stop.all), each("", "--lateness 7ms"))
  with_server(() => {
    seal_windows(1)
    restart_after(:shutdown, "--size 10ms --lateness 7ms")
    logged = count_in_log(:lateness(7))
    restart_after(:shutdown, "--size 10ms {flag}")
    expect count_in_log(:lateness(7)) == logged

    stop_by(stop)
    set_disk_fault(:full, optional: true)
    start([])
    expect scenarios.program_is_running()
  })
}

// Starts a server, kills it a little later, and returns whether it had listened.
fn has_listened_with(flags: Str) -> Bool {
  server = launch(flags)
  if server.wait_for_exit(2s) is none { server.signal(:kill) }
  _ = server.wait_for_exit(1m)
  server.stdout().contains("listening")
}

test "a server doesn't listen until a slow disk has its new lateness" {
  with_stopped_server(:shutdown, () => {
    set_disk_fault(:slow(1s))
    server = launch(shorter)
    scenarios.wait_for(1m, () => is_in_log(:lateness(0)))
    expect scenarios.consistently(500ms, () => server.stdout() == "")
    expect scenarios.becomes_true(1s, () => server.stdout().contains("listening"))
  })
}

test "whatever fails, a lateness that the server has listened with is kept, even after a retry" {
  stop = each(Stop.kill, :shutdown)
  with_stopped_server(stop, () => {
    has_listened = simulate(() => has_listened_with(shorter))

    // This may find a change that was never confirmed, and has no room to write it again.
    set_disk_fault(:full, optional: true)
    has_retry_listened = has_listened_with(shorter)
    power_loss()
    set_disk_fault(:ok)

    start_with("--size 10ms")
    found = send("ann", "NEXT 0\nREADING 10 1\nWATERMARK 21\nREADING 10 1")
    is_new = found == "{window(0)}\nOK\nOK 21\nLATE 1"
    is_old = found == "NONE\nOK\nOK 21\nOK"
    expect is_new or (is_old and not has_listened and not has_retry_listened)
  })
}

test "whatever fails as the lateness grows, or in a checkpoint after that, no window reopens" {
  with_server(() => {
    seal_windows(2)
    expect send("ann", "NEXT\nNEXT\nACK 0") == "{window(0)}\n{window(10)}\nOK"
    simulate(() => {
      restart_after(:shutdown, "--size 10ms --lateness 1s")
      _ = send("producer", "READING 0 9")
      wait_for_checkpoint()
    })

    if not Sim.has_faults() { expect is_in_log(:sealed_before(11)) }
    restart_after(:power_failure)
    expect send("bo", "READING 0 9\nREADING 10 9\nNEXT 0\nNEXT 0")
      == "LATE 1\nLATE 1\n{window(10)}\nNONE"
  })
}

// ## Starting, stopping and strangers

test "a bad line closes the connection, and the lines after it aren't run" {
  bad = each("HELLO", "READING 1 {"0".repeat(2_000)}")
  with_server(() => {
    reply = write_bytes("stranger", "READING 1 1\n{bad}\nREADING 1 1\n", 1s)
    expect reply.bytes() == "OK\nERR bad_request\n"
    expect reply.is_closed()
  })
}

test "a line can have 1,024 bytes and no more" {
  with_server(() => {
    expect send("producer", "READING 1 1".pad_end(1_024)) == "OK"
    expect send("producer", "READING 1 1".pad_end(1_025)) == "ERR bad_request"
  })
}

test "a line has 30 s to arrive, however steadily its bytes come" {
  (pause, is_in_time) = each((2900ms, true), (3100ms, false))
  with_server(() => {
    expect send("slow", "READING 1 1") == "OK"
    wait(1m)  // The time only runs from a line's first byte.
    is_closed = "READING 15".chars.any(c => write_bytes("slow", "{c}", pause).is_closed())
    expect is_closed == not is_in_time
    if is_in_time { expect send("slow", " 1") == "OK" }
    expect send("producer", "STATS").contains(if is_in_time { " open=2 " } else { " open=1 " })
  })
}

type Cutoff = timeout | disconnect | shutdown

test "a line that never ends isn't run, though what has arrived is a request" {
  cutoff = each(Cutoff.all)
  with_server(() => {
    expect write_bytes("producer", "WATERMARK 5\nWATERMARK 11", 1s).bytes() == "OK 5\n"
    match cutoff {
      :timeout => expect write_bytes("producer", "", 31s).is_closed()
      :disconnect => close("producer")
      :shutdown => start([])
    }

    wait(1s)
    expect send("another producer", "WATERMARK 0") == "OK 5"
  })
}

test "a connection is closed after 5 silent minutes, plus the timeout once it has sent NEXT" {
  (request, reply, limit) = each(("READING 1 1", "OK", 5m), ("NEXT 0", "NONE", 7m))
  with_server("--size 10ms --ack-timeout 2m", () => {
    expect send("quiet", request) == reply
    expect not write_bytes("quiet", "", limit - 2s).is_closed()
    expect write_bytes("quiet", "", 4s).is_closed()
  })
}

test "options that make no sense are refused" {
  (flags, complaint) = each(
    ("--size 0s", "--size is out of range"),
    ("--size 1500us", "whole milliseconds"),
    ("--size 1s --slide 0s", "--slide is out of range"),
    ("--size 1s --lateness 300000000h", "--lateness is out of range"),
    ("--size 10s --slide 3s", "a multiple of --slide"),
    ("--size 10s --slide 20s", "a multiple of --slide"),
    ("--size 100001ms --slide 1ms", "at most 100000 slides"),
    ("--size 1s --ack-timeout 0s", "at least 1ms"),
    ("--size 1m --max-ahead soon", "--max-ahead"),
    ("--size 1m --max-ahead -1s", "--max-ahead"),
  )
  scenarios.run(main, autostart: false, () => {
    outcome = run_to_exit(flags)
    expect outcome.exit_code == 2 and outcome.stderr.contains(complaint)
  })
}

test "a shutdown doesn't wait for an idle client" {
  with_server(() => {
    expect send("producer", "READING 1 1") == "OK"
    since = checkpoint()
    send_sigterm()
    expect since.exit_codes() == [0]
    expect now_ms() - since.at < 1000
  })
}

test "a shutdown tells a waiting consumer that there's no window" {
  with_server(() => {
    expect send("ann", "NEXT") == ""
    since = checkpoint()
    send_sigterm()
    expect since.exit_codes() == [0]
    expect receive("ann") == "NONE"
  })
}
