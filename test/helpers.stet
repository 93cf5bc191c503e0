// What the scripts share: starting the built server, and talking to it.
import exec
import net
import settings
import server/listener { Connection }

pub fn check(holds: Bool, what: Str) {
  if not holds { panic("this isn't so: {what}") }
}

pub fn port() -> net.Port { settings.port("PORT") else panic("PORT isn't set") }

fn command(flags: [Text]) -> exec.Command {
  program = Env.get("PROGRAM") else panic("PROGRAM isn't set")
  exec.any_program(program, ["--listen", "127.0.0.1:{port()}"] + flags)
}

fn limited_to(memory: Setting) -> exec.Start {
  exec.Start { settings: [exec.EnvVar { name: "STET_MEMORY", value: memory }] }
}

pub fn start(flags: [Text], memory: Setting = "1G") -> exec.Child {
  try_start(flags, memory) else panic("the server didn't start")
}

// Returns none if the server exits without listening.
pub fn try_start(flags: [Text], memory: Setting) -> exec.Child? {
  options = exec.Start { ..limited_to(memory), output: :pipe, error: :inherit }
  :started(server) = exec.start(command(flags), options) else panic("the program can't be run")
  if Exec.stream(server, :output)?.next() is none { return none }
  server
}

// Runs a server that's expected to exit by itself.
pub fn run(flags: [Text], memory: Setting) -> exec.RunResult {
  exec.run(command(flags), limited_to(memory), timeout: 20s)
}

pub fn stop(server: exec.Child) {
  check(exec.stop(server, :term, 10s) is :exited(0), "the server stops cleanly")
}

pub fn with_connection<T, E>(talk: fn(edit Connection) -> T fails E) -> T {
  socket = net.connect("127.0.0.1", port())
  var connection = listener.wrap_outgoing(socket.id(), 60s)
  talk(edit connection)
}

pub fn ask_all(edit connection: Connection, requests: [Text]) -> List<Text> {
  connection.send(requests.join("\n") + "\n")
  requests.map(_ => connection.read_line(1_024).utf8_lossy())
}

pub fn ask(edit connection: Connection, request: Text) -> Text {
  ask_all(edit connection, [request])[0]
}

// Takes and acknowledges windows until there are none, and returns them.
pub fn drain(edit connection: Connection, batch_size: Size = 1) -> List<Text> {
  var reports = List<Text>()
  loop {
    windows =
      ask_all(edit connection, List.filled(batch_size, "NEXT 0")).filter(reply => reply != "NONE")
    if windows.is_empty() { return reports }
    acknowledge(edit connection, windows)
    reports.append(windows)
  }
}

pub fn acknowledge(edit connection: Connection, windows: [Text]) {
  acks = windows.map(window => "ACK {window.words().get(1) else panic("a window has a start")}")
  check(ask_all(edit connection, acks).all(reply => reply == "OK"), "windows are acknowledged")
}

// Sends `request(0)`, `request(1)` and so on until one gets ERR full, and returns how many didn't.
pub fn send_until_full(count: Size, request: fn(Int) -> Text) -> Int {
  with_connection(client => {
    for first in 0..count by 1_000 {
      batch = List.filled_by(min(1_000, count - first), i => request(first + i))
      client.send(batch.join("\n") + "\n")
      for i in 0..batch.size {
        reply = client.read_line(1_024).utf8_lossy()
        if reply == "ERR full" { return first + i }
        check(not reply.starts_with("ERR"), "a request is accepted until memory is short")
      }
    }

    count
  })
}
