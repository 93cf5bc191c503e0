// Restarts with another --lateness.
import sim
import server/scenarios { close, power_loss, send_sigterm, set_disk_fault, start }
import ./helpers {
  Stop, launch, restart_after, run_to_exit, seal_windows, send, start_with, stop_by,
  wait_for_checkpoint, window, with_server,
}
import ./log_files { count_in_log, is_in_log }

with scenarios

// Stops a server whose window at 0 is open, and which a lateness under 5 ms would seal.
fn with_stopped_server(stop: Stop, scene: fn()) {
  with_server("--size 10ms --lateness 5ms", () => {
    expect send("producer", "READING 0 1\nWATERMARK 15") == "OK\nOK 15"
    stop_by(stop)
    scene()
  })
}

const shorter = "--size 10ms --lateness 0s"

// Starts a server, kills it a little later, and returns whether it had listened.
fn has_listened_with(flags: Str) -> Bool {
  server = launch(flags)
  if server.wait_for_exit(2s) is none { server.signal(:kill) }
  _ = server.wait_for_exit(1m)
  server.stdout().contains("listening")
}

test "a folder's lateness can be made longer, kept and made shorter" {
  with_server("--size 1m --lateness 5s", () => {
    // It's made longer.
    expect send("producer", "PRODUCER a\nREADING 1000 5 1\nWATERMARK 62000")
      == "PRODUCER a watermark=none last=0\nOK\nOK 62000"
    restart_after(:shutdown, "--size 1m --lateness 30s")
    expect send("producer", "PRODUCER a\nWATERMARK 90000\nNEXT 0")
      == "PRODUCER a watermark=62000 last=1\nOK 90000\nNONE"
    expect send("producer", "READING 2000 7 2\nWATERMARK 90001") == "OK\nOK 90001"
    expect send("producer", "NEXT\nACK 0") == "WINDOW 0 60000 count=2 sum=12 min=5 max=7\nOK"

    // It's left out.
    expect send("producer", "READING 70000 3 3\nREADING 71000 4 4\nWATERMARK 130000")
      == "OK\nOK\nOK 130000"
    restart_after(:kill, "--size 1m")
    stats = "STATS watermark=130000 late=0 open=1 ready=0 out=0 acknowledged=1"
    expect send("producer", "STATS") == stats

    // It comes with other windows.
    send_sigterm()
    for flags in ["--size 2m", "--size 1m --slide 10s"] {
      expect run_to_exit("{flags} --lateness 0s").exit_code == 2
    }

    close("producer")
    start([])
    expect send("producer", "STATS") == stats

    // It's made shorter.
    restart_after(:shutdown, "--size 1m --lateness 10s")
    expect send("producer", "NEXT 0") == "NONE"
    restart_after(:shutdown, "--size 1m --lateness 9999ms")
    restart_after(:kill, "--size 1m")
    sealed = "WINDOW 60000 120000 count=2 sum=7 min=3 max=4"
    expect send("producer", "NEXT\nREADING 72000 9") == "{sealed}\nLATE 1"

    // It's given again.
    restart_after(:kill, "--size 1m --lateness 9999ms")
    expect send("producer", "STATS")
      == "STATS watermark=130000 late=1 open=0 ready=1 out=0 acknowledged=1"
    expect send("producer", "NEXT\nACK 60000") == "{sealed}\nOK"
  })
}

test "a shorter lateness seals just the sliding windows that are due, and offers them at once" {
  with_server("--size 30s --slide 10s --lateness 1m", () => {
    expect send("producer", "READING 25000 1\nWATERMARK 45000") == "OK\nOK 45000"
    restart_after(:shutdown, "--size 30s --slide 10s --lateness 0s")
    expect send("ann", "NEXT 0") == "WINDOW 0 30000 count=1 sum=1 min=1 max=1"
    close("ann")
    expect send("producer", "READING 26000 2\nSTATS")
      == "LATE 2\nSTATS watermark=45000 late=1 open=1 ready=2 out=0 acknowledged=0"
  })
}

test "a longer lateness reopens no window, whether it was acknowledged, out, ready or empty" {
  (stop, has_checkpoint) = (each(Stop.all), each(false, true))
  with_server(() => {
    seal_windows(3)
    expect send("producer", "WATERMARK 41\nNEXT\nNEXT\nACK 0")
      == "OK 41\n{window(0)}\n{window(10)}\nOK"
    restart_after(stop, "--size 10ms --lateness 1s")
    expect send("producer", "READING 0 9") == "LATE 1"
    if has_checkpoint { wait_for_checkpoint() }
    expect is_in_log(:sealed_before(31)) == has_checkpoint
    restart_after(stop, "--size 10ms --lateness 2s")

    expect send("producer", "NEXT 0\nNEXT 0") == "{window(10)}\n{window(20)}"
    for time in [0, 10, 20, 30] { expect send("producer", "READING {time} 9") == "LATE 1" }
    expect send("producer", "READING 40 1\nWATERMARK 2050\nNEXT 0") == "OK\nOK 2050\nNONE"
    expect send("producer", "WATERMARK 2051\nNEXT 0\nNEXT 0") == "OK 2051\n{window(40)}\nNONE"
  })
}

test "a folder with no data yet gets no lateness, and isn't tied to its windows" {
  with_server("--size 1m --lateness 5s", () => {
    start_with("--size 20ms --lateness 1s")
    restart_after(:shutdown, "--size 10ms")
    seal_windows(1)
    expect send("ann", "NEXT 0") == window(0)
  })
}

test "a server that can't save a new lateness exits with 1, and never listens" {
  // Opening the log takes three syncs after a shutdown, and the change has the next.
  (stop, fault) = each(
    (Stop.kill, scenarios.DiskFault.full),
    (:kill, :error),
    (:shutdown, :full),
    (:shutdown, :error),
    (:shutdown, :error_after(3)),
  )
  with_stopped_server(stop, () => {
    set_disk_fault(fault)
    outcome = run_to_exit(shorter)
    expect outcome.exit_code == 1 and outcome.stdout == ""
    if fault is :error_after(_) { expect outcome.stderr.contains("lateness couldn't be saved") }
    set_disk_fault(:ok)
    start_with(shorter)
    expect send("ann", "NEXT 0") == window(0)
  })
}

test "a restart with the same lateness logs nothing, and starts on a full disk" {
  (stop, flag) = (each(Stop.all), each("", "--lateness 7ms"))
  with_server(() => {
    seal_windows(1)
    restart_after(:shutdown, "--size 10ms --lateness 7ms")
    logged = count_in_log(:lateness(7))
    restart_after(:shutdown, "--size 10ms {flag}")
    expect count_in_log(:lateness(7)) == logged

    stop_by(stop)
    set_disk_fault(:full, optional: true)
    start([])
    expect scenarios.program_is_running()
  })
}

test "a server doesn't listen until a slow disk has its new lateness" {
  with_stopped_server(:shutdown, () => {
    set_disk_fault(:slow(1s))
    server = launch(shorter)
    scenarios.wait_for(1m, () => is_in_log(:lateness(0)))
    expect scenarios.consistently(500ms, () => server.stdout() == "")
    expect scenarios.becomes_true(1s, () => server.stdout().contains("listening"))
  })
}

test "whatever fails, a lateness that the server has listened with is kept, even after a retry" {
  stop = each(Stop.kill, :shutdown)
  with_stopped_server(stop, () => {
    has_listened = simulate(() => has_listened_with(shorter))

    // This may find a change that was never confirmed, and has no room to write it again.
    set_disk_fault(:full, optional: true)
    has_retry_listened = has_listened_with(shorter)
    power_loss()
    set_disk_fault(:ok)

    start_with("--size 10ms")
    found = send("ann", "NEXT 0\nREADING 10 1\nWATERMARK 21\nREADING 10 1")
    is_new = found == "{window(0)}\nOK\nOK 21\nLATE 1"
    is_old = found == "NONE\nOK\nOK 21\nOK"
    expect is_new or (is_old and not has_listened and not has_retry_listened)
  })
}

test "whatever fails as the lateness grows, or in a checkpoint after that, no window reopens" {
  with_server(() => {
    seal_windows(2)
    expect send("ann", "NEXT\nNEXT\nACK 0") == "{window(0)}\n{window(10)}\nOK"
    simulate(() => {
      restart_after(:shutdown, "--size 10ms --lateness 1s")
      _ = send("producer", "READING 0 9")
      wait_for_checkpoint()
    })

    if not Sim.has_faults() { expect is_in_log(:sealed_before(11)) }
    restart_after(:power_failure)
    expect send("bo", "READING 0 9\nREADING 10 9\nNEXT 0\nNEXT 0")
      == "LATE 1\nLATE 1\n{window(10)}\nNONE"
  })
}
