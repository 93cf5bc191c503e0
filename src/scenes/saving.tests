// What's confirmed and what's kept while the disk is slow, full or failing.
import tasks
import server/scenarios {
  send_sigterm, set_disk_fault, start, wait, write_bytes, write_bytes_until,
}
import ./helpers { receive, restart_after, seal_windows, send, window, with_server }

with scenarios

type Bursts = List<Burst> where 1 <= it.size <= 3
data Burst { after_ms: Millis, hundreds: Hundreds }
type Millis = Int where 0 <= it <= 1_000
type Hundreds = Int where 1 <= it <= 50

// Sends `count` readings at once, and returns how many are confirmed before the connection closes.
fn send_burst(connection: Str, count: Size) -> Int {
  lines = "READING 1 1\n".repeat(count)
  replies = write_bytes_until(connection, lines, 1m, reply => reply.is_closed())
  replies.bytes().utf8_lossy().count("OK\n")
}

test "a window isn't offered until its seal is on disk" {
  with_server(() => {
    expect send("producer", "READING 0 1") == "OK"
    set_disk_fault(:slow(5s))
    expect send("producer", "WATERMARK 11") == ""
    expect send("ann", "NEXT") == ""
    wait(4s)
    expect receive("ann") == window(0) and receive("producer") == "OK 11"
  })
}

test "commands that arrive together share a sync" {
  with_server(() => {
    set_disk_fault(:slow(1s))
    replies = write_bytes("producer", "READING 1 1\n".repeat(50) + "READ", 3s)
    expect replies.bytes() == "OK\n".repeat(50).bytes
  })
}

test "a shutdown confirms the changes that are being saved" {
  with_server(() => {
    set_disk_fault(:slow(1s))
    (replies, _) = tasks.all(
      () => write_bytes("producer", "READING 1 1\nWATERMARK 11\n", 10s).bytes(),
      () => {
        wait(100ms)
        send_sigterm()
      },
    )
    expect replies == "OK\nOK 11\n"
  })
}

test "a shutdown keeps no reading that it didn't confirm, though a producer sent a burst" {
  with_server(() => {
    set_disk_fault(:slow(1s))
    (confirmed, _) = tasks.all(
      () => send_burst("producer", 30_000),
      () => {
        wait(100ms)
        send_sigterm()
      },
    )

    set_disk_fault(:ok)
    start([])
    expect send("ann", "WATERMARK 11\nNEXT 0")
      == "OK 11\nWINDOW 0 10 count={confirmed} sum={confirmed} min=1 max=1"
  })
}

test "whenever the server is shut down, the readings that it keeps are those that it confirmed" (
  bursts: Bursts,
  disk_ms: Millis,
  stop_ms: Millis,
) {
  with_server(() => {
    // The window exists, and the producers are connected, whatever happens next.
    for i in 0..bursts.size { expect send("producer-{i}", "READING 1 1") == "OK" }
    set_disk_fault(:slow(Duration.from_ms(disk_ms)), optional: true)
    (confirmed, _) = tasks.all(
      () => tasks.map_index(bursts.size, i => {
        wait(Duration.from_ms(min(bursts[i].after_ms, stop_ms)))
        send_burst("producer-{i}", bursts[i].hundreds * 100)
      }),
      () => {
        wait(Duration.from_ms(stop_ms + 1))
        send_sigterm()
      },
    )

    set_disk_fault(:ok)
    start([])
    count = bursts.size + confirmed.sum()
    expect send("ann", "WATERMARK 11\nNEXT 0")
      == "OK 11\nWINDOW 0 10 count={count} sum={count} min=1 max=1"
  })
}

test "a seal that couldn't be confirmed takes effect when the disk recovers" {
  with_server(() => {
    expect send("producer", "READING 0 1") == "OK"
    set_disk_fault(:error)
    expect send("producer", "WATERMARK 11", patience: 1m) == "ERR unconfirmed"
    expect send("ann", "NEXT") == ""
    set_disk_fault(:ok)
    wait(10s)
    expect receive("ann") == window(0)
  })
}

test "a full disk refuses changes, and a consumer can try its acknowledgement again" {
  with_server(() => {
    seal_windows(1)
    set_disk_fault(:full)
    refused = write_bytes("producer", "READING 15 1\nWATERMARK 99\n", 1s)
    expect refused.bytes() == "ERR not_saved\n" and refused.is_closed()
    expect send("ann", "NEXT\nACK 0\nWATERMARK 99") == "{window(0)}\nERR not_saved\nERR not_saved"

    set_disk_fault(:ok)
    wait(5s)
    expect send("ann", "ACK 0\nSTATS")
      == "OK\nSTATS watermark=11 late=0 open=0 ready=0 out=0 acknowledged=1"
  })
}

test "a full disk refuses the very first change, and the log still begins with the shape" {
  with_server(() => {
    set_disk_fault(:full)
    expect send("producer", "WATERMARK 99") == "ERR not_saved"
    set_disk_fault(:ok)
    wait(5s)
    seal_windows(1)
    restart_after(:power_failure)
    expect send("ann", "NEXT 0") == window(0)
  })
}
