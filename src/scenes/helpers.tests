// What the scenes share. A scene is a test that runs the real main on a simulated network, disk and
// clock.
import server/scenarios { close, kill, power_loss, send_sigterm, start, wait, write_bytes }
import ../main

// ## Starting and stopping

pub const fixed_windows = "--size 10ms"

fn command_line(flags: Str) -> Text { "--listen 127.0.0.1:{scenarios.port} {flags}" }

// Starts a server, and runs `scene` against it.
pub fn with_server(flags: Str = fixed_windows, scene: fn()) {
  settings = command_line(flags)
  scenarios.run(main.main, settings: settings.words().list(), scene)
}

// Starts the server with other flags. One that's still running is shut down first.
pub fn start_with(flags: Str) { start(command_line(flags).words().map(word => Text(word))) }

// Starts a server, and doesn't wait for it to listen.
pub fn launch(flags: Str = fixed_windows) -> scenarios.HostProcess {
  scenarios.start_command(command_line(flags))
}

// Runs a server that's expected to exit by itself.
pub fn run_to_exit(flags: Str = fixed_windows) -> scenarios.CommandResult {
  scenarios.run_command(command_line(flags))
}

pub type Stop = power_failure | kill | shutdown

// This also closes the connection called "producer", so that the name works with the next server.
pub fn stop_by(stop: Stop) {
  match stop {
    :power_failure => power_loss()
    :kill => kill()
    :shutdown => send_sigterm()
  }

  _ = write_bytes("producer", "", 0s)  // A scene can't close a name that it hasn't used.
  close("producer")
}

// Without `flags`, the new server has the same ones as the old.
pub fn restart_after(stop: Stop, flags: Str? = none) {
  stop_by(stop)
  if flags is some(given) { start_with(given) } else { start([]) }
}

// The log makes a checkpoint within an hour of any change.
pub fn wait_for_checkpoint() { wait(2h, jumps: 4) }

// ## Requests and replies

// Sends lines on the named connection, which stays open, and returns what arrives in time.
pub fn send(connection: Str, lines: Str, patience: Duration = 1s) -> Text {
  write_bytes(connection, "{lines}\n", patience).bytes().utf8_lossy().trim_end()
}

// Returns what has arrived on the connection, or arrives within 10 ms.
pub fn receive(connection: Str) -> Text {
  write_bytes(connection, "", 10ms).bytes().utf8_lossy().trim_end()
}

// Seals the windows at 0, 10 and so on, each with one reading.
pub fn seal_windows(count: Size) {
  for i in 0..count { expect send("producer", "READING {i * 10} 1") == "OK" }
  expect send("producer", "WATERMARK {count * 10 + 1}") == "OK {count * 10 + 1}"
}

// The reply that hands out one of the windows from `seal_windows`.
pub fn window(start: Int) -> Text { "WINDOW {start} {start + 10} count=1 sum=1 min=1 max=1" }

// The reply that describes a producer.
pub fn producer(name: Str, watermark: Str = "none", last: Int = 0) -> Text {
  "PRODUCER {name} watermark={watermark} last={last}"
}

// ## Times

pub const year_2100 = 4_102_444_800_000

// The server's calendar clock.
pub fn now_ms() -> Int { scenarios.checkpoint().at }
