// Has consumers send thousands of requests behind a NEXT, to a built server that's busy or full.
import exec
import net
import tasks
import server/listener { Connection }
import ./helpers { ask_all, check, port, start, with_connection }

fn main() {
  an_ack_is_in_time_behind_thousands_of_nexts_on_a_busy_server()
}

fn an_ack_is_in_time_behind_thousands_of_nexts_on_a_busy_server() {
  server = start(["--data", "busy", "--size", "86400s", "--slide", "1s", "--ack-timeout", "5s"])
  with_connection(ann => with_connection(bo => {
    replies = ask_all(edit ann, ["READING 0 1", "WATERMARK 1001", "NEXT"])
    check(replies[2] == "WINDOW -86399000 1000 count=1 sum=1 min=1 max=1", "a window is out")
    bo.send("NEXT\n")
    _producers = connect_and_send(12, "READING 200000000 1\n".repeat(2_000))
    _ = tasks.sleep(1s)

    began = Clock.monotonic()
    answers = ask_all(edit ann, List<Text>.filled(12_000, "NEXT") + ["ACK -86399000"])
    check(answers == List<Text>.filled(12_000, "NONE") + ["OK"], "the ACK is in time")
    check(Clock.monotonic() - began < 15s, "the replies don't each wait for the producers")
    check(is_quiet(bo), "nobody else gets the window")
  }))

  _ = exec.stop(server, :kill, 10s)
}

fn connect_and_send(count: Size, lines: Str) -> List<net.Conn> {
  var sockets = List<net.Conn>()
  for _ in 0..count {
    socket = net.connect("127.0.0.1", port())
    check(Net.write(socket, lines) is :sent, "the server takes what's sent")
    sockets.push(socket)
  }

  sockets
}

// Whether it's still connected, and nothing has arrived.
fn is_quiet(connection: Connection) -> Bool {
  connection.buffered_size() == 0 and Net.peek(connection.socket) is :quiet
}
