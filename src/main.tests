// These tests run the real main on a simulated network, disk and clock.
import server/scenarios { checkpoint, run_command, send_sigterm, write_bytes }

with scenarios

// Starts a server whose windows are 10 ms long, and runs `scene` against it.
fn with_server(scene: fn()) {
  scenarios.run(main, settings: ["--listen", "127.0.0.1:8090", "--size", "10ms"], scene)
}

// Sends lines on the named connection, which stays open, and returns what arrives within a second.
fn send(connection: Str, lines: Str) -> Text {
  write_bytes(connection, "{lines}\n", 1s).bytes().utf8_lossy().trim_end()
}

test "readings are accepted" {
  with_server(() => {
    expect send("producer", "READING 1 20.5\nREADING 2 21\r") == "OK\nOK"
  })
}

test "a bad line closes the connection, and the lines after it aren't run" {
  bad = each("HELLO", "READING 1 {"0".repeat(2_000)}")
  with_server(() => {
    reply = write_bytes("stranger", "READING 1 1\n{bad}\nREADING 1 1\n", 1s)
    expect reply.bytes() == "OK\nERR bad_request\n"
    expect reply.is_closed()
  })
}

test "options that don't make whole windows are refused" {
  (flags, complaint) = each(
    ("--size 0s", "--size has to be whole"),
    ("--size 1500us", "--size has to be whole"),
    ("--size 1s --slide 0s", "--slide has to be whole"),
    ("--size 10s --slide 3s", "a multiple of --slide"),
    ("--size 10s --slide 20s", "a multiple of --slide"),
    ("--size 100001ms --slide 1ms", "at most 100000 slides"),
  )
  scenarios.run(main, autostart: false, () => {
    outcome = run_command("--listen 127.0.0.1:8090 {flags}")
    expect outcome.exit_code == 2 and outcome.stderr.contains(complaint)
  })
}

test "a shutdown doesn't wait for an idle client" {
  with_server(() => {
    expect send("producer", "READING 1 1") == "OK"
    since = checkpoint()
    send_sigterm()
    expect since.exit_codes() == [0]
    expect checkpoint().at - since.at < 1000
  })
}
