// These tests run the real main on a simulated network, disk and clock.
import server/scenarios { checkpoint, run_command, send_sigterm, write_bytes }

with scenarios

// Starts a server, by default with fixed windows of 10 ms, and runs `scene` against it.
fn with_server(flags: Str = "--size 10ms", scene: fn()) {
  settings = "--listen 127.0.0.1:8090 {flags}"
  scenarios.run(main, settings: settings.words().list(), scene)
}

// Sends lines on the named connection, which stays open, and returns what arrives within a second.
fn send(connection: Str, lines: Str) -> Text {
  write_bytes(connection, "{lines}\n", 1s).bytes().utf8_lossy().trim_end()
}

test "readings are accepted" {
  with_server(() => {
    expect send("producer", "READING 1 20.5\nREADING 2 21\r") == "OK\nOK"
  })
}

test "a window takes readings until the watermark passes its end plus the lateness" {
  with_server("--size 10ms --lateness 5ms", () => {
    expect send("producer", "STATS") == "STATS watermark=none late=0 open=0 ready=0"
    expect send("producer", "WATERMARK 15\nREADING 9 1") == "OK 15\nOK"
    expect send("producer", "WATERMARK 16\nREADING 9 1\nREADING 10 1") == "OK 16\nLATE 1\nOK"
    expect send("producer", "STATS") == "STATS watermark=16 late=1 open=1 ready=1"
  })
}

test "a smaller watermark is ignored, whoever sends it" {
  with_server(() => {
    expect send("fast", "WATERMARK 50") == "OK 50"
    expect send("slow", "WATERMARK 5\nREADING 5 1") == "OK 50\nLATE 1"
  })
}

test "a bad line closes the connection, and the lines after it aren't run" {
  bad = each("HELLO", "READING 1 {"0".repeat(2_000)}")
  with_server(() => {
    reply = write_bytes("stranger", "READING 1 1\n{bad}\nREADING 1 1\n", 1s)
    expect reply.bytes() == "OK\nERR bad_request\n"
    expect reply.is_closed()
  })
}

test "options that don't make whole windows are refused" {
  (flags, complaint) = each(
    ("--size 0s", "--size is out of range"),
    ("--size 1500us", "whole milliseconds"),
    ("--size 1s --slide 0s", "--slide is out of range"),
    ("--size 10s --slide 3s", "a multiple of --slide"),
    ("--size 10s --slide 20s", "a multiple of --slide"),
    ("--size 100001ms --slide 1ms", "at most 100000 slides"),
  )
  scenarios.run(main, autostart: false, () => {
    outcome = run_command("--listen 127.0.0.1:8090 {flags}")
    expect outcome.exit_code == 2 and outcome.stderr.contains(complaint)
  })
}

test "a shutdown doesn't wait for an idle client" {
  with_server(() => {
    expect send("producer", "READING 1 1") == "OK"
    since = checkpoint()
    send_sigterm()
    expect since.exit_codes() == [0]
    expect checkpoint().at - since.at < 1000
  })
}
