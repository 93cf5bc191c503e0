// The options, and how the server starts and stops. scenes/ has the other tests that run main.
import server/scenarios { checkpoint, run_command, send_sigterm }
import ./scenes/helpers {
  launch, now_ms, receive, run_to_exit, seal_windows, send, start_with, stop_by, with_server,
}

with scenarios

test "saved data can't be opened with other windows, or by a second server" {
  flags = each("--size 20ms", "--size 10ms --slide 5ms")
  with_server(() => {
    seal_windows(1)
    expect run_command("--listen 127.0.0.1:8091 --size 10ms").exit_code == 3
    send_sigterm()
    outcome = run_to_exit(flags)
    expect outcome.exit_code == 2
    expect outcome.stderr.contains("needs --size 10ms --slide 10ms")
    expect not outcome.stderr.contains("--lateness")
  })
}

test "a start on a port that's in use exits with 1, and leaves the data as it was" {
  with_server("--size 1m", () => {
    expect send("producer", "READING 1 1") == "OK"
    stop_by(:shutdown)
    squatter = launch("--size 1m --data other")
    scenarios.wait_for(1s, () => squatter.stdout().contains("listening"))
    outcome = run_to_exit("--size 1m")
    expect outcome.exit_code == 1 and outcome.stdout == ""

    squatter.signal(:term)
    expect squatter.wait_for_exit(1m) == 0
    start_with("--size 1m")
    expect send("producer", "STATS")
      == "STATS watermark=none late=0 open=1 ready=0 out=0 acknowledged=0"
  })
}

test "options that make no sense are refused" {
  (flags, complaint) = each(
    ("--size 0s", "--size is out of range"),
    ("--size 1500us", "whole milliseconds"),
    ("--size 1s --slide 0s", "--slide is out of range"),
    ("--size 1s --lateness 300000000h", "--lateness is out of range"),
    ("--size 10s --slide 3s", "a multiple of --slide"),
    ("--size 10s --slide 20s", "a multiple of --slide"),
    ("--size 100001ms --slide 1ms", "at most 100000 slides"),
    ("--size 1s --ack-timeout 0s", "at least 1ms"),
    ("--size 1m --max-ahead soon", "--max-ahead"),
    ("--size 1m --max-ahead -1s", "--max-ahead"),
  )
  scenarios.run(main, autostart: false, () => {
    outcome = run_to_exit(flags)
    expect outcome.exit_code == 2 and outcome.stderr.contains(complaint)
  })
}

test "a shutdown doesn't wait for an idle client" {
  with_server(() => {
    expect send("producer", "READING 1 1") == "OK"
    since = checkpoint()
    send_sigterm()
    expect since.exit_codes() == [0]
    expect now_ms() - since.at < 1000
  })
}

test "a shutdown tells a waiting consumer that there's no window" {
  with_server(() => {
    expect send("ann", "NEXT") == ""
    since = checkpoint()
    send_sigterm()
    expect since.exit_codes() == [0]
    expect receive("ann") == "NONE"
  })
}
