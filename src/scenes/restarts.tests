// What a restart finds after a shutdown, a kill or a power failure.
import sim
import tasks
import server/scenarios { kill, send_sigterm, start, wait, write_bytes }
import ./helpers {
  Stop, producer, restart_after, seal_windows, send, wait_for_checkpoint, window, with_server,
}
import ./log_files { count_in_log, is_in_log }

with scenarios

fn send_readings(count: Size) {
  replies = write_bytes("producer", "READING 1 1\n".repeat(count), 1s)
  expect replies.bytes() == "OK\n".repeat(count).bytes
}

test "a restart offers the windows that weren't acknowledged, and keeps the rest of the stream" {
  stop = each(Stop.all)
  with_server(() => {
    seal_windows(4)
    expect send("producer", "READING 45 2\nREADING 5 1") == "OK\nLATE 1"
    expect send("ann", "NEXT\nNEXT\nNEXT\nACK 10") == "{window(0)}\n{window(10)}\n{window(20)}\nOK"
    restart_after(stop)
    expect send("bo", "STATS") == "STATS watermark=41 late=1 open=1 ready=3 out=0 acknowledged=1"
    expect send("bo", "NEXT 0\nNEXT 0\nNEXT 0\nNEXT 0")
      == "{window(0)}\n{window(20)}\n{window(30)}\nNONE"
    expect send("bo", "READING 46 3\nWATERMARK 51\nNEXT 0")
      == "OK\nOK 51\nWINDOW 40 50 count=2 sum=5 min=2 max=3"
  })
}

test "a checkpoint keeps the windows that are out, and the changes after it are kept too" {
  with_server("--size 10ms --ack-timeout 3h", () => {
    seal_windows(3)
    expect send("ann", "NEXT\nNEXT\nACK 0") == "{window(0)}\n{window(10)}\nOK"
    expect is_in_log(:ack(0))
    wait_for_checkpoint()
    expect not is_in_log(:ack(0))
    expect send("ann", "NEXT\nACK 20") == "{window(20)}\nOK"

    restart_after(:power_failure)
    expect send("bo", "NEXT 0\nNEXT 0") == "{window(10)}\nNONE"
    expect send("bo", "STATS") == "STATS watermark=31 late=0 open=0 ready=0 out=1 acknowledged=2"
  })
}

test "readings that were slow to add aren't left for a restart to add again" {
  with_server("--size 1h --slide 1s", () => {
    send_readings(300)
    wait(2s)
    send_sigterm()
    expect not is_in_log(:reading(1, 1_000_000))
  })
}

test "however often it's restarted, a server with few windows has little to replay" {
  (overlap, stop) = each((500, Stop.kill), (2_000, :shutdown), (8_000, :power_failure))
  burst = 400_000 / overlap
  with_server("--size {overlap}ms --slide 1ms", () => {
    for _ in 0..3 {
      send_readings(burst)
      wait(2s)
      expect count_in_log(:reading(1, 1_000_000)) * overlap < 1_000_000
      restart_after(stop)
    }

    count = 3 * burst
    expect send("ann", "WATERMARK 3\nNEXT 0")
      == "OK 3\nWINDOW {2 - overlap} 2 count={count} sum={count} min=1 max=1"
  })
}

// ## Whatever fails
// `simulate` runs each of these many times, with a crash, a power failure or a bad disk at each
// step.

test "whatever fails, what's confirmed is kept, and a window that has gone out never changes" {
  with_server(() => {
    expect send("producer", "READING 0 1") == "OK"
    (offered, confirmed) = simulate(
      () => tasks.all(
        () => send("ann", "NEXT", patience: 5s),
        () => send("producer", "READING 1 1\nWATERMARK 11"),
      )
    )

    restart_after(:power_failure)
    straggler = send("another producer", "READING 2 5")
    expect send("another producer", "WATERMARK 11") == "OK 11"
    offered_again = send("bo", "NEXT 0")
    expect offered_again.starts_with("WINDOW 0 10 ")
    if offered.starts_with("WINDOW") { expect offered_again == offered }
    if confirmed == "OK\nOK 11" {
      expect straggler == "LATE 1" and offered_again == "WINDOW 0 10 count=2 sum=2 min=1 max=1"
    }
  })
}

test "whatever fails, a window is either acknowledged once or offered again" {
  with_server(() => {
    seal_windows(2)
    expect send("ann", "NEXT\nNEXT") == "{window(0)}\n{window(10)}"
    reply = simulate(() => {
      reply = send("ann", "ACK 0")
      kill()
      start([])  // The faults reach the recovery too.
      reply
    })

    restart_after(:power_failure)
    offered = send("bo", "NEXT 0\nNEXT 0\nSTATS")
    stats = "STATS watermark=21 late=0 open=0 ready=0"
    was_saved = offered == "{window(10)}\nNONE\n{stats} out=1 acknowledged=1"
    was_dropped = offered == "{window(0)}\n{window(10)}\n{stats} out=2 acknowledged=0"
    expect was_saved or (was_dropped and reply != "OK")
  })
}

test "whatever fails during a checkpoint, nothing is lost or brought back" {
  with_server(() => {
    seal_windows(2)
    expect send("ann", "NEXT\nACK 0\nREADING 0 1") == "{window(0)}\nOK\nLATE 1"
    simulate(() => wait_for_checkpoint())
    if not Sim.has_faults() { expect not is_in_log(:ack(0)) }

    restart_after(:power_failure)
    expect send("bo", "NEXT 0\nNEXT 0") == "{window(10)}\nNONE"
    expect send("bo", "STATS") == "STATS watermark=21 late=1 open=0 ready=0 out=1 acknowledged=1"
  })
}

test "whatever fails, a numbered reading that's resent is counted once, in a window or as late" {
  with_server(() => {
    expect send("setup", "WATERMARK 11\nPRODUCER a") == "OK 11\n{producer("a")}"
    lines = "PRODUCER a\nREADING 10 1 1\nREADING 0 1 2\nREADING 10 10 3"
    heard = simulate(() => tasks.map_index(2, i => send("twin-{i}", lines)))

    restart_after(:power_failure)
    resent = send("again", lines).lines().map(line => Text(line))
    for at in 1..=3 {
      replies = heard.filter_map(text => Text(try text.lines().get(at))) + [resent[at]]
      expect replies.count(reply => reply is "OK" | "LATE 1") <= 1
    }

    expect send("again", "WATERMARK 21\nNEXT 0\nSTATS")
      == "OK 21\nWINDOW 10 20 count=2 sum=11 min=1 max=10"
        + "\nSTATS watermark=21 late=1 open=0 ready=0 out=1 acknowledged=0"
  })
}

test "whatever fails, the watermark stays with the slowest producer that a restart finds" {
  with_server(() => {
    expect send("b", "READING 0 1\nPRODUCER b\nWATERMARK 5").ends_with("OK 5")
    expect send("a", "PRODUCER a\nWATERMARK 30") == "{producer("a")}\nOK 5"
    (offered, confirmed) = simulate(
      () => tasks.all(
        () => send("ann", "NEXT", patience: 5s),
        () => send("b", "WATERMARK 11\nRETIRE b"),
      )
    )

    restart_after(:power_failure)
    found = send("bo", "SLOWEST\nSTATS")
    (name, time) = [("b", 5), ("b", 11), ("a", 30)].first_where(
      ((name, time)) => found.starts_with(producer(name, "{time}"))
    ) else panic("a restart finds a state that the server was in")
    expect found.contains("STATS watermark={time} ")
    if offered.starts_with("WINDOW") or confirmed.starts_with("OK 11") { expect time >= 11 }
    if confirmed == "OK 11\nOK 30" { expect name == "a" }
  })
}
