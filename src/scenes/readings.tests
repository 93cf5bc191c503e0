// Readings and watermarks from connections that have no name.
import server/scenarios { close, main_host, move_clock, set_disk_fault, wait }
import ./helpers {
  Stop, now_ms, restart_after, send, start_with, wait_for_checkpoint, with_server, year_2100,
}

with scenarios

test "readings are accepted" {
  with_server(() => {
    expect send("producer", "READING 1 20.5\nREADING 2 21\r") == "OK\nOK"
  })
}

test "a value may have an exponent, a sign, a point at either end or extra zeros" {
  with_server("--size 1m", () => {
    for value in ["1e3", ".5", "+5", "5.", "20.1000000"] {
      expect send("producer", "READING 1 {value}") == "OK"
    }

    expect send("producer", "WATERMARK 60001") == "OK 60001"
    expect send("ann", "NEXT") == "WINDOW 0 60000 count=5 sum=1030.6 min=0.5 max=1000"
  })
}

test "a window takes readings until the watermark passes its end plus the lateness" {
  with_server("--size 10ms --lateness 5ms", () => {
    expect send("producer", "STATS")
      == "STATS watermark=none late=0 open=0 ready=0 out=0 acknowledged=0"
    expect send("producer", "WATERMARK 15\nREADING 9 1") == "OK 15\nOK"
    expect send("producer", "WATERMARK 16\nREADING 9 1\nREADING 10 1") == "OK 16\nLATE 1\nOK"
    expect send("producer", "STATS")
      == "STATS watermark=16 late=1 open=1 ready=1 out=0 acknowledged=0"
  })
}

test "a smaller watermark is ignored, whoever sends it" {
  with_server(() => {
    expect send("fast", "WATERMARK 50") == "OK 50"
    expect send("slow", "WATERMARK 5\nREADING 5 1") == "OK 50\nLATE 1"
  })
}

// ## Times from the far future

test "a time from the far future is refused, and leaves no trace" {
  with_server("--size 1m", () => {
    expect send("producer", "WATERMARK {year_2100}\nREADING {year_2100} 5\nREADING {now_ms()} 5")
      == "ERR too_far\nERR too_far\nOK"
    stats = "STATS watermark=none late=0 open=1 ready=0 out=0 acknowledged=0"
    expect send("producer", "STATS") == stats
    restart_after(:shutdown)
    expect send("producer", "STATS") == stats
  })
}

test "a time can be as far past the clock as --max-ahead, and no further" {
  (flags, limit) = each(("", 3_600_000), ("--max-ahead 0s", 0), ("--max-ahead 1.5s", 1_500))
  with_server("--size 1m {flags}", () => {
    main_host().set_clock_speed(0)
    last = now_ms() + limit
    expect send("producer", "READING {last} 5\nREADING {last + 1} 5") == "OK\nERR too_far"
    expect send("producer", "WATERMARK {last + 1}\nWATERMARK {last}") == "ERR too_far\nOK {last}"
  })
}

test "what was accepted with --max-ahead off stays, and so do the times up to its watermark" {
  with_server("--size 1m --max-ahead off", () => {
    expect send("producer", "WATERMARK 4102444800000") == "OK 4102444800000"
    close("producer")
    start_with("--size 1m")
    expect send("producer", "WATERMARK 4102444799999") == "OK 4102444800000"
    expect send("producer", "READING 4102444700000 5") == "LATE 1"
    expect send("producer", "READING 4102444800000 5") == "OK"
    expect send("producer", "WATERMARK 4102444800001") == "ERR too_far"
  })
}

test "a restart keeps what was confirmed, though the clock has gone back by years" {
  (stop, has_checkpoint) = (each(Stop.power_failure, :shutdown), each(false, true))
  with_server("--size 1m", () => {
    time = now_ms()
    expect send("producer", "READING {time} 5\nWATERMARK {time - 1}") == "OK\nOK {time - 1}"
    if has_checkpoint { wait_for_checkpoint() }
    move_clock(-24h * 365 * 20)
    restart_after(stop)
    expect send("producer", "READING {time} 5\nSTATS")
      == "ERR too_far\nSTATS watermark={time - 1} late=0 open=1 ready=0 out=0 acknowledged=0"
  })
}

test "a time is too far even on a full disk, and doesn't tie a new folder to its windows" {
  with_server(() => {
    set_disk_fault(:full)
    expect send("producer", "READING {year_2100} 5\nWATERMARK {year_2100}\nWATERMARK 5")
      == "ERR too_far\nERR too_far\nERR not_saved"
    set_disk_fault(:ok)
    wait(5s)
    expect send("producer", "READING {year_2100} 5") == "ERR too_far"
    start_with("--size 1m")
    expect send("another producer", "READING 1 1") == "OK"
  })
}
