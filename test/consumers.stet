// Has consumers send thousands of requests behind a NEXT, to a built server that's busy or full.
import exec
import net
import random
import tasks
import server/listener { Connection }
import ./helpers { ask, ask_all, check, port, send_until_full, start, with_connection }

fn main() {
  an_ack_is_in_time_behind_thousands_of_nexts_on_a_busy_server()
  a_full_server_keeps_consumers_that_have_sent_thousands_of_nexts()
  var rng = random.new(1)
  whatever_consumers_send_to_a_full_server_their_acks_count("16M", 120, [:varied], edit rng)
  whatever_consumers_send_to_a_full_server_their_acks_count("64M", 500, Mix.all, edit rng)
}

fn an_ack_is_in_time_behind_thousands_of_nexts_on_a_busy_server() {
  server = start(["--data", "busy", "--size", "86400s", "--slide", "1s", "--ack-timeout", "5s"])
  with_connection(ann => with_connection(bo => {
    replies = ask_all(edit ann, ["READING 0 1", "WATERMARK 1001", "NEXT"])
    check(replies[2] == "WINDOW -86399000 1000 count=1 sum=1 min=1 max=1", "a window is out")
    bo.send("NEXT\n")
    _producers = connect_and_send(12, "READING 200000000 1\n".repeat(2_000))
    _ = tasks.sleep(1s)

    began = Clock.monotonic()
    answers = ask_all(edit ann, List<Text>.filled(12_000, "NEXT") + ["ACK -86399000"])
    check(answers == List<Text>.filled(12_000, "NONE") + ["OK"], "the ACK is in time")
    check(Clock.monotonic() - began < 15s, "the replies don't each wait for the producers")
    check(is_quiet(bo), "nobody else gets the window")
  }))

  _ = exec.stop(server, :kill, 10s)
}

fn a_full_server_keeps_consumers_that_have_sent_thousands_of_nexts() {
  server = start(["--data", "full", "--size", "1s", "--ack-timeout", "5m"], "64M")
  sockets = fill_and_hand_out(200)
  nexts = "NEXT\n".repeat(12_000)
  for socket in sockets { send(socket, nexts) }
  _ = tasks.sleep(5s)
  check_all_waiting(sockets)

  empty_handed = connect_and_send(250, nexts)
  _ = tasks.sleep(1s)
  check_all_waiting(sockets)
  check(empty_handed.all(socket => Net.peek(socket) is :quiet), "those with no window wait too")

  var last = listener.wrap_outgoing(sockets[199].id(), 60s)
  last.send("ACK 199000\n")
  check(last.read_exact(60_003) == ("NONE\n".repeat(12_000) + "OK\n").bytes, "an ACK ends the wait")
  _ = exec.stop(server, :kill, 10s)
}

// What a consumer sends behind its NEXT. A busy one has also sent many commands before it.
type Mix = repeated | alternating | varied | busy

fn Mix.line(self, at: Int, edit rng: random.Rng) -> Text {
  match (self, rng.below(3)) {
    (:repeated | :busy, _) => "NEXT"
    (:alternating, _) => if at % 2 == 0 { "STATS" } else { "NEXT" }
    (:varied, 0) => "NEXT {rng.between(1_000_000, 999_999_999)}"
    (:varied, 1) => "ACK -{rng.between(1, 999_999_999)}"
    (:varied, _) => "RETIRE {rng.next()}"
  }
}

// Nearly every connection that fits is a consumer. Half of them send their ACKs in time, and the
// others leave the server with what they've sent until after the deadline.
fn whatever_consumers_send_to_a_full_server_their_acks_count(
  memory: Setting,
  count: Size,
  mixes: [Mix],
  edit rng: random.Rng,
) {
  drawn = List.filled_by(count, _ => rng.choice(mixes) else panic("there's a mix"))
  var backlogs = List<Text>()
  for mix in drawn {
    var lines = Text("NEXT\n"), at = 0
    while lines.size < 65_000 {
      lines.add("{mix.line(at, edit rng)}\n")
      at += 1
    }

    backlogs.push(lines)
  }

  folder = "drawn-{count}"
  server = start(["--data", folder, "--size", "1s", "--ack-timeout", "10s"], memory)
  var sockets = fill_and_hand_out(count)
  deadline = Clock.monotonic() + 10s
  for at, socket in sockets {
    send(socket, (if drawn[at] is :busy { "SLOWEST\n".repeat(2_000) } else { "" }) + backlogs[at])
  }

  for at, socket in sockets {
    var consumer = listener.wrap_outgoing(socket.id(), 60s)
    if drawn[at] is :busy { _ = consumer.read_exact("NONE\n".size * 2_000) }
  }

  _ = tasks.sleep(1s)
  check_all_waiting(sockets)
  for at in count / 2..count { send(sockets[at], "ACK {at * 1_000}\n") }
  prompt = sockets.split_off(count / 2)
  _ = tasks.sleep(deadline + 1s - Clock.monotonic())
  sockets.clear()

  tasks.each_index(prompt.size, at => {
    var consumer = listener.wrap_outgoing(prompt[at].id(), 60s)
    for _ in 0..backlogs[count / 2 + at].count("\n") { _ = consumer.read_line(1_024) }
    check(consumer.read_line(1_024) == "OK".bytes, "an ACK that was sent in time counts")
  })

  _ = exec.stop(server, :kill, 10s)
}

// Seals `count` windows, fills memory with others, and has a consumer take each sealed one.
fn fill_and_hand_out(count: Size) -> List<net.Conn> {
  _ = send_until_full(count, t => "READING {t * 1_000} 1")
  _ = send_until_full(1, _ => "WATERMARK {count * 1_000 + 1}")
  check(send_until_full(2_000_000, t => "READING {(t + 1_000) * 1_000} 1") < 2_000_000, "it's full")

  // The server lets newcomers in slowly after such a load, so no deadline runs until all are in.
  sockets = connect_and_send(count, "SLOWEST\n")
  for socket in sockets {
    var consumer = listener.wrap_outgoing(socket.id(), 60s)
    check(consumer.read_line(1_024) == "NONE".bytes, "there's room for each consumer")
  }

  for t, socket in sockets {
    var consumer = listener.wrap_outgoing(socket.id(), 60s)
    check(ask(edit consumer, "NEXT").starts_with("WINDOW {t * 1_000} "), "each takes a window")
  }

  sockets
}

fn check_all_waiting(sockets: [net.Conn]) {
  check(sockets.all(socket => Net.peek(socket) is :quiet), "they're all connected and waiting")
  stats = with_connection(client => ask(edit client, "STATS"))
  check(stats.ends_with(" ready=0 out={sockets.size} acknowledged=0"), "they keep their windows")
}

fn send(socket: net.Conn, lines: Str) {
  check(Net.write(socket, lines) is :sent, "the server takes what's sent")
}

fn connect_and_send(count: Size, lines: Str) -> List<net.Conn> {
  var sockets = List<net.Conn>()
  for _ in 0..count {
    socket = net.connect("127.0.0.1", port())
    send(socket, lines)
    sockets.push(socket)
  }

  sockets
}

// Whether it's still connected, and nothing has arrived.
fn is_quiet(connection: Connection) -> Bool {
  connection.buffered_size() == 0 and Net.peek(connection.socket) is :quiet
}
