// What the scripts share: starting the built server, and talking to it.
import exec
import net
import settings
import server/listener { Connection }

pub fn check(holds: Bool, what: Str) {
  if not holds { panic("this isn't so: {what}") }
}

pub fn port() -> net.Port { settings.port("PORT") else panic("PORT isn't set") }

pub fn start(flags: [Text], memory: Setting = "1G") -> exec.Child {
  program = Env.get("PROGRAM") else panic("PROGRAM isn't set")
  command = exec.any_program(program, ["--listen", "127.0.0.1:{port()}"] + flags)
  limit = exec.EnvVar { name: "STET_MEMORY", value: memory }
  :started(server) = exec.start(command, exec.Start {
    output: :pipe,
    error: :inherit,
    settings: [limit],
  }) else panic("the server didn't start")

  if Exec.stream(server, :output)?.next() is none { panic("the server didn't start") }
  server
}

pub fn with_connection<T, E>(talk: fn(edit Connection) -> T fails E) -> T {
  socket = net.connect("127.0.0.1", port())
  var connection = listener.wrap_outgoing(socket.id(), 60s)
  talk(edit connection)
}

pub fn ask_all(edit connection: Connection, requests: [Text]) -> List<Text> {
  connection.send(requests.join("\n") + "\n")
  requests.map(_ => connection.read_line(1_024).utf8_lossy())
}

pub fn ask(edit connection: Connection, request: Text) -> Text {
  ask_all(edit connection, [request])[0]
}

// Takes and acknowledges windows until there are none, and returns them.
pub fn drain(edit connection: Connection, batch_size: Size = 1) -> List<Text> {
  var reports = List<Text>()
  loop {
    windows =
      ask_all(edit connection, List.filled(batch_size, "NEXT 0")).filter(reply => reply != "NONE")
    if windows.is_empty() { return reports }
    acknowledge(edit connection, windows)
    reports.append(windows)
  }
}

pub fn acknowledge(edit connection: Connection, windows: [Text]) {
  acks = windows.map(window => "ACK {window.words().get(1) else panic("a window has a start")}")
  check(ask_all(edit connection, acks).all(reply => reply == "OK"), "windows are acknowledged")
}
