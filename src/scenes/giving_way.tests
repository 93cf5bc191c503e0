// A waiting NEXT gives way to an ACK behind it, and to nothing else (rule 8 in NOTES.md).
import tasks
import server/scenarios { close, send_sigterm, set_disk_fault, wait, write_bytes }
import ./helpers { receive, seal_windows, send, window, with_server }

with scenarios

// The reply that hands out a window of a minute, which has one reading.
fn minute_window(start: Int, value: Int) -> Text {
  "WINDOW {start} {start + 60_000} count=1 sum={value} min={value} max={value}"
}

// Runs `scene` once ann holds the window at 0 and waits for another, with bo in the queue behind.
fn with_waiting_holder(scene: fn()) {
  with_server("--size 10ms --ack-timeout 3h", () => {
    seal_windows(1)
    expect send("ann", "NEXT\nNEXT") == window(0)
    expect send("bo", "NEXT") == ""
    scene()
  })
}

fn seal_second_window() {
  expect send("another producer", "READING 10 1\nWATERMARK 21") == "OK\nOK 21"
}

// What a consumer can send between a NEXT and an ACK.
table Filler   | line: Str {
  next         | "NEXT"
  next_at_once | "NEXT 0"
  stats        | "STATS"
  reading      | "READING 999 1"
  stray_ack    | "ACK 5"
}

type Fillers = List<Filler> where it.size <= 8

test "a NEXT gives way to an ACK for a window that its connection holds, and to no other" {
  with_server("--size 1m --ack-timeout 2s", () => {
    // The ACK comes while the NEXT is waiting.
    expect send("producer", "READING 1000 5\nWATERMARK 60001") == "OK\nOK 60001"
    expect send("ann", "NEXT") == minute_window(0, 5)
    expect send("bo", "NEXT", patience: 10ms) == ""
    expect send("ann", "NEXT", patience: 200ms) == ""
    expect send("ann", "ACK 0", patience: 10ms) == "NONE\nOK"
    wait(3s)
    expect receive("bo") == ""
    expect send("producer", "STATS")
      == "STATS watermark=60001 late=0 open=0 ready=0 out=0 acknowledged=1"

    // It comes in the same write, behind other requests.
    expect send("producer", "READING 61000 7\nWATERMARK 120001") == "OK\nOK 120001"
    expect receive("bo") == minute_window(60_000, 7)
    expect send("bo", "NEXT\nSTATS\nNEXT 5000\nACK 60000", patience: 10ms)
      == "NONE\nSTATS watermark=120001 late=0 open=0 ready=0 out=1 acknowledged=1\nNONE\nOK"

    // It's for a window that isn't held yet.
    for name in ["ann", "bo"] { expect send(name, "NEXT", patience: 10ms) == "" }
    expect send("ann", "ACK 120000") == "" and receive("bo") == ""
    expect send("producer", "READING 121000 1\nWATERMARK 180001") == "OK\nOK 180001"
    expect receive("ann") == "{minute_window(120_000, 1)}\nOK" and receive("bo") == ""
    close("bo")

    // The NEXT needn't wait.
    expect send("producer", "READING 181000 2\nREADING 241000 3\nWATERMARK 300001")
      == "OK\nOK\nOK 300001"
    expect send("ann", "NEXT") == minute_window(180_000, 2)
    expect send("ann", "NEXT\nACK 180000") == "{minute_window(240_000, 3)}\nOK"
  })
}

test "an ACK is found if it ends within 64 KB of the NEXT" {
  (distance, is_found) = each((65_536, true), (65_537, false))
  with_waiting_holder(() => {
    others = "{"ACK 10".pad_end(999)}\n".repeat(65)
    replies = send("ann", others + "ACK 0".pad_end(distance - others.size - 1))
    expect replies == if is_found { "NONE\n{"ERR not_held\n".repeat(65)}OK" } else { "" }
  })
}

test "a line behind a NEXT is an ACK just when it would be run as one" {
  longest = "ACK 0".pad_end(1_024)
  (line, is_ack) = each(
    (" ACK\t+0 \r", true),
    ("{longest}\r", true),
    ("{longest} ", false),
    ("ACK 0 0", false),
    ("NACK 0", false),
  )
  with_waiting_holder(() => {
    expect send("ann", line) == if is_ack { "NONE\nOK" } else { "" }
  })
}

test "an ACK behind a bad line ends the wait but isn't run, so its window goes to the next waiter" {
  with_server("--size 1s", () => {
    sealed = "WINDOW 0 1000 count=1 sum=1 min=1 max=1"
    expect send("producer", "READING 0 1\nWATERMARK 1001") == "OK\nOK 1001"
    expect send("ann", "NEXT") == sealed and send("bo", "NEXT") == ""
    reply = write_bytes("ann", "NEXT\nHELLO\nACK 0\n", 1s)
    expect reply.bytes() == "NONE\nERR bad_request\n" and reply.is_closed()
    expect receive("bo") == sealed
    expect send("bo", "STATS") == "STATS watermark=1001 late=0 open=0 ready=0 out=1 acknowledged=0"
  })
}

test "silence and an unfinished line cost a consumer that holds a window nothing" {
  with_waiting_holder(() => {
    for piece in ["", "STATS\nAC", "K", " 0"] {
      expect write_bytes("ann", piece, 1s).bytes().is_empty()
      wait(11m, jumps: 4)
    }

    seal_second_window()
    expect receive("ann").starts_with("{window(10)}\nSTATS ") and receive("bo") == ""
    expect send("ann", "") == "OK"
  })
}

test "a consumer that leaves while it waits gives up its window, unless it has sent the ACK" {
  (last_words, is_acknowledged) =
    each(("ACK 0\n", true), ("ACK 0", false), ("STATS\n".repeat(11_000), false))
  with_waiting_holder(() => {
    _ = write_bytes("ann", last_words, 0s)
    close("ann")
    expect receive("bo") == if is_acknowledged { "" } else { window(0) }
  })
}

test "a shutdown tells a waiting consumer that holds a window that there's no other" {
  behind = each("", "AC")
  with_waiting_holder(() => {
    expect write_bytes("ann", behind, 1s).bytes().is_empty()
    send_sigterm()
    expect receive("ann") == "NONE"
  })
}

test "an ACK that races a seal is counted, and the new window goes to one consumer" {
  with_waiting_holder(() => {
    (replies, _) =
      simulate(only: [], () => tasks.all(() => send("ann", "ACK 0"), seal_second_window))
    outcome = (replies, receive("bo"))
    expect outcome == ("NONE\nOK", window(10)) or outcome == ("{window(10)}\nOK", "")
  })
}

test "consumers that each send a NEXT and an ACK at once all get windows, if there are enough" {
  with_server(() => {
    seal_windows(3)
    names = ["ann", "bo", "cy"]
    for i, name in names { expect send(name, "NEXT") == window(i * 10) }
    for name in ["di", "ed"] { expect send(name, "NEXT") == "" }
    for i in 3..8 { expect send("producer", "READING {i * 10} 1") == "OK" }
    replies = simulate(
      only: [],
      () => tasks.all(
        () => send("producer", "WATERMARK 99"),
        () => tasks.map_index(3, i => send(names[i], "WATERMARK 99\nNEXT\nACK {i * 10}")),
      ),
    )
    expect replies.1.all(reply => reply.starts_with("OK 99\nWINDOW ") and reply.ends_with("\nOK"))
    expect receive("di") == window(30) and receive("ed") == window(40)
  })
}

test "a NEXT gives way at once, though the waiter ahead has yet to take the last window" {
  with_waiting_holder(() => {
    expect send("ann", "ACK 0\nREADING 10 1\nWATERMARK 21") == "NONE\nOK\nOK\nOK 21"
    expect receive("bo") == window(10) and send("ann", "NEXT") == ""
    expect send("bo", "READING 20 1\nWATERMARK 31\nNEXT\nACK 10") == "OK\nOK 31\nNONE\nOK"
    expect receive("ann") == window(20)
  })
}

test "a NEXT waits as long as it asked to, once the ACK behind it is too late" {
  with_server("--size 10ms --ack-timeout 2s", () => {
    seal_windows(1)
    expect send("ann", "NEXT") == window(0)
    for name in ["bo", "cy"] { expect send(name, "NEXT", patience: 10ms) == "" }
    expect send("ann", "NEXT 10000", patience: 3s) == ""
    expect send("bo", "ACK 0") == "{window(0)}\nOK"
    expect send("ann", "ACK 0", patience: 6s) == ""
    expect write_bytes("ann", "", 1s).bytes() == "NONE\nERR not_held\n"
  })
}

test "an ACK that the disk refused doesn't stop a later NEXT from waiting" {
  with_waiting_holder(() => {
    set_disk_fault(:full)
    expect send("ann", "ACK 0\nNEXT") == "NONE\nERR not_saved"
    set_disk_fault(:ok)
    wait(5s)
    expect send("ann", "ACK 0") == "NONE\nOK"
  })
}

test "a window whose ACK the disk refused behind a NEXT still comes back" {
  with_server("--size 10ms --ack-timeout 2s", () => {
    seal_windows(1)
    set_disk_fault(:full)
    expect send("ann", "NEXT\nNEXT\nACK 0") == "{window(0)}\nNONE\nERR not_saved"
    expect send("bo", "NEXT", patience: 1s) == ""
    wait(1s)
    expect receive("bo") == window(0)
  })
}

test "a line that began behind a NEXT has 30 s and 1,024 bytes, like any other" {
  (pause, rest, reply) = each(
    (29s, " ".repeat(1_019) + "\r", "OK"),
    (29s, " ".repeat(1_020), "ERR bad_request"),
    (31s, "", ""),
  )
  with_waiting_holder(() => {
    expect write_bytes("ann", "ACK 0", 1s).bytes().is_empty()
    seal_second_window()
    expect receive("ann") == window(10)
    expect write_bytes("ann", "", pause).is_closed() == reply.is_empty()
    if not reply.is_empty() { expect send("ann", rest) == reply }
  })
}

test "requests that don't repeat are kept in order behind a NEXT, even on a full disk" {
  fault = each(scenarios.DiskFault.ok, :full)
  with_waiting_holder(() => {
    set_disk_fault(fault, optional: true)
    strays = List.filled_by(5_000, i => if i % 7 == 0 { "NEXT {i}" } else { "ACK -{i}" })
    expect send("ann", strays.join("\n")) == ""
    set_disk_fault(:ok)
    replies = strays.map(line => if line.starts_with("NEXT") { "NONE" } else { "ERR not_held" })
    expect send("ann", "ACK 0") == "NONE\n{replies.join("\n")}\nOK"
  })
}

// Each of these requests has a reply of its own, and the larger count runs past the 64 KB.
test "looking ahead takes no request away, whether it's kept in a file or in memory" {
  (count, fault) = (each(1_000, 5_000), each(scenarios.DiskFault.ok, :full))
  with_waiting_holder(() => {
    set_disk_fault(fault)
    times = List.filled_by(count, i => 100 + i)
    expect send("ann", times.map(time => "WATERMARK {time}").join("\n")) == ""
    set_disk_fault(:ok)
    seal_second_window()
    expect receive("ann") == "{window(10)}\n{times.map(time => "OK {time}").join("\n")}"
  })
}

test "a waiter that holds nothing leaves the queue when it closes, though it had sent more" {
  with_server(() => {
    expect send("gone", "NEXT\n".repeat(10_000) + "NEXT") == "" and send("ann", "NEXT") == ""
    close("gone")
    seal_windows(2)
    expect receive("ann") == window(0)
  })
}

// A slow disk stands in for whatever else keeps the server from getting to the ACK.
test "an ACK behind a NEXT counts however long the server takes to reach it, and saves no other" (
  first_waits: Bool,
  fillers: [Fillers; 2],
  has_spare_windows: Bool,
) {
  with_server("--size 10ms --ack-timeout 2s", () => {
    seal_windows(if has_spare_windows { 30 } else { 3 })
    expect send("ann", "NEXT\nNEXT\nNEXT") == "{window(0)}\n{window(10)}\n{window(20)}"
    if not has_spare_windows { expect send("bo", "NEXT", patience: 10ms) == "" }

    set_disk_fault(:slow(3s))
    lines = [Text(if first_waits { "NEXT" } else { "NEXT 0" }), "READING 999 1", "NEXT 0"]
      + fillers[0].map(filler => Text(filler.line))
      + ["ACK 0"]
      + fillers[1].map(filler => Text(filler.line))
      + ["ACK 10"]
    var heard = write_bytes("ann", lines.join("\n") + "\n", 10ms).bytes()
    wait(2s)
    if not has_spare_windows { expect receive("bo") == window(20) }

    wait(2m, jumps: 4)
    heard.extend(write_bytes("ann", "", 10ms).bytes())
    replies = heard.utf8_lossy().lines().map(line => Text(line))
    expect replies.size == lines.size
    for at, line in lines {
      if line is "ACK 0" | "ACK 10" { expect replies[at] == "OK" }
    }

    expect send("ann", "ACK 20") == "ERR not_held"
  })
}
