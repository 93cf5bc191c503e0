// What the scripts share: starting the built server, and talking to it.
import exec
import net
import settings
import server/listener { Connection }

pub fn check(holds: Bool, what: Str) {
  if not holds { panic("this isn't so: {what}") }
}

// ## The server

pub fn port() -> net.Port { settings.port("PORT") else panic("PORT isn't set") }

fn command(flags: [Text]) -> exec.Command {
  program = Env.get("PROGRAM") else panic("PROGRAM isn't set")
  exec.any_program(program, ["--listen", "127.0.0.1:{port()}"] + flags)
}

fn limited_to(memory: Str) -> exec.Start {
  exec.Start { env: [exec.Variable { name: "STET_MEMORY", value: memory }] }
}

pub fn start(flags: [Text], memory: Str = "1G") -> exec.Child {
  try_start(flags, memory) else panic("the server didn't start")
}

// Returns none if the server exits without listening.
pub fn try_start(flags: [Text], memory: Str) -> exec.Child? {
  options = exec.Start { ..limited_to(memory), output: :pipe, error: :inherit }
  :started(server) = exec.start(command(flags), options) else panic("the program can't be run")
  if Exec.stream(server, :output)?.next() is none { return none }
  server
}

// Runs a server that's expected to exit by itself.
pub fn run(flags: [Text], memory: Str) -> exec.RunResult {
  exec.run(command(flags), limited_to(memory), timeout: 20s)
}

pub fn stop(server: exec.Child) {
  check(exec.stop(server, :term, 10s) is :exited(0), "the server stops cleanly")
}

pub fn kill(server: exec.Child) { _ = exec.stop(server, :kill, 10s) }

// ## Clients

// The connection closes when this is dropped.
pub type Client { socket: net.Conn, connection: Connection }

pub fn connect() -> Client {
  socket = net.connect("127.0.0.1", port())
  connection = listener.wrap_outgoing(socket.id(), 60s)
  Client { socket, connection }
}

pub fn with_client<T, E>(talk: fn(edit Client) -> T fails E) -> T {
  var client = connect()
  talk(edit client)
}

pub fn Client.send(edit self, lines: Str) {
  @connection.send(lines)
  @connection.flush()
}

pub fn Client.reply(edit self) -> Text { @connection.read_line(1_024).utf8_lossy() }

pub fn Client.replies(edit self, count: Size) -> List<Text> { List.filled_by(count, _ => @reply()) }

pub fn Client.ask_all(edit self, requests: [Text]) -> List<Text> {
  @send(requests.join("\n") + "\n")
  @replies(requests.size)
}

pub fn Client.ask(edit self, request: Text) -> Text { @ask_all([request])[0] }

// Sends one request, on a connection of its own.
pub fn ask_once(request: Text) -> Text { with_client(client => client.ask(request)) }

// Whether it's still connected, and nothing has arrived.
pub fn Client.is_quiet(self) -> Bool {
  @connection.buffered_size() == 0 and Net.peek(@socket) is :quiet
}

// Whether the server closes the connection with no further reply.
pub fn Client.is_closed(edit self) -> Bool {
  _ = @reply() catch :closed { return true }
  false
}

// Takes and acknowledges windows until there are none, and returns them.
pub fn Client.drain(edit self, batch_size: Size = 1) -> List<Text> {
  var reports = List<Text>()
  loop {
    windows = @ask_all(List.filled(batch_size, "NEXT 0")).filter(reply => reply != "NONE")
    if windows.is_empty() { return reports }
    @acknowledge(windows)
    reports.append(windows)
  }
}

pub fn Client.acknowledge(edit self, windows: [Text]) {
  acks = windows.map(window => "ACK {window.words().get(1) else panic("a window has a start")}")
  check(@ask_all(acks).all(reply => reply == "OK"), "windows are acknowledged")
}

// ## Filling memory

// A request that adds data, and its reply if there's room.
pub data Addition { request: Text, reply: Text }

pub fn reading_at(second: Int) -> Addition {
  Addition { request: "READING {second * 1_000} 1", reply: "OK" }
}

// The reply that hands out that reading's window, under `--size 1s`.
pub fn window_at(second: Int) -> Text {
  "WINDOW {second * 1_000} {second * 1_000 + 1_000} count=1 sum=1 min=1 max=1"
}

pub fn new_producer(name: Str) -> Addition {
  Addition { request: "PRODUCER {name}", reply: "PRODUCER {name} watermark=none last=0" }
}

// Sends `addition(0)`, `addition(1)` and so on until one gets ERR full, and returns how many
// didn't.
pub fn Client.send_until_full(edit self, count: Size, addition: fn(Int) -> Addition) -> Int {
  for first in 0..count by 1_000 {
    batch = List.filled_by(min(1_000, count - first), i => addition(first + i))
    @send(batch.map(each => "{each.request}\n").join(""))
    for i, each in batch {
      reply = @reply()
      if reply == "ERR full" { return first + i }
      check(reply == each.reply, "a request is accepted until memory is short")
    }
  }

  count
}

// The same, on a connection of its own.
pub fn send_until_full(count: Size, addition: fn(Int) -> Addition) -> Int {
  with_client(client => client.send_until_full(count, addition))
}
