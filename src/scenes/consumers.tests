// Consumers that wait for windows, acknowledge them, or fail to.
import tasks
import server/scenarios { close, wait }
import ./helpers { receive, restart_after, seal_windows, send, window, with_server }

with scenarios

test "a waiting consumer gets a window when it's sealed, and acknowledges it once" {
  with_server(() => {
    expect send("producer", "READING 1 20.5\nREADING 9 -3\nWATERMARK 10") == "OK\nOK\nOK 10"
    expect send("ann", "NEXT") == ""
    wait(1h)  // This is long enough to end the producer's idle connection, but not a wait.
    expect send("another producer", "WATERMARK 11") == "OK 11"
    expect receive("ann") == "WINDOW 0 10 count=2 sum=17.5 min=-3 max=20.5"
    expect send("ann", "ACK 0\nACK 0\nNEXT 0") == "OK\nERR not_held\nNONE"
    expect send("ann", "STATS") == "STATS watermark=11 late=0 open=0 ready=0 out=0 acknowledged=1"
  })
}

test "a consumer can only acknowledge a window that's out with it" {
  with_server(() => {
    seal_windows(2)
    expect send("ann", "NEXT") == window(0)
    expect send("bo", "ACK 0\nACK 10\nACK 7") == "ERR not_held\nERR not_held\nERR not_held"
    expect send("bo", "STATS") == "STATS watermark=21 late=0 open=0 ready=1 out=1 acknowledged=0"
  })
}

test "consumers are served in the order that they began to wait" {
  with_server(() => {
    for name in ["ann", "gone", "bo", "cy", "di"] { expect send(name, "NEXT") == "" }
    close("gone")
    simulate(only: [], () => seal_windows(3))
    expect ["ann", "bo", "cy", "di"].map(name => receive(name))
      == [window(0), window(10), window(20), ""]
  })
}

test "consumers that ask at once get different windows" {
  with_server(() => {
    seal_windows(2)
    replies = simulate(only: [], () => tasks.map_index(3, i => send("consumer-{i}", "NEXT 100")))
    expect replies.sorted() == ["NONE", window(0), window(10)]
  })
}

test "a reading that races its seal is either in the window or tallied, as its reply says" {
  with_server(() => {
    expect send("producer", "READING 0 1") == "OK"
    lines = ["READING 1 10", "WATERMARK 11", "READING 2 100", "NEXT"]
    replies = simulate(only: [], () => tasks.map_index(4, i => send("client-{i}", lines[i])))
    expect replies[1] == "OK 11"
    (totals, late) = match (replies[0][..], replies[2][..]) {
      ("OK", "OK") => ("count=3 sum=111 min=1 max=100", 0)
      ("OK", "LATE 1") => ("count=2 sum=11 min=1 max=10", 1)
      ("LATE 1", "OK") => ("count=2 sum=101 min=1 max=100", 1)
      ("LATE 1", "LATE 1") => ("count=1 sum=1 min=1 max=1", 2)
      else => panic("a reading is accepted or late")
    }

    expect replies[3] == "WINDOW 0 10 {totals}"
    restart_after(:power_failure)
    expect send("bo", "NEXT 0\nSTATS")
      == "{replies[3]}\nSTATS watermark=11 late={late} open=0 ready=0 out=1 acknowledged=0"
  })
}

test "a window whose consumer disconnects goes to the next waiter" {
  with_server(() => {
    seal_windows(2)
    expect send("ann", "NEXT\nNEXT\nNEXT") == "{window(0)}\n{window(10)}"
    for name in ["bo", "cy"] { expect send(name, "NEXT") == "" }
    close("ann")
    expect receive("bo") == window(0) and receive("cy") == window(10)
    expect send("ann", "ACK 0") == "ERR not_held"
    expect send("bo", "ACK 0") == "OK"
  })
}

test "a window that comes back goes ahead of newer ones, without the readings that came since" {
  with_server(() => {
    seal_windows(2)
    expect send("ann", "NEXT") == window(0)
    expect send("producer", "READING 0 99") == "LATE 1"
    expect send("ann", "nonsense") == "ERR bad_request"
    expect send("bo", "NEXT") == window(0)
  })
}

test "a window whose deadline is missed goes to the next waiter, and can't be acknowledged late" {
  with_server("--size 10ms --ack-timeout 10s", () => {
    seal_windows(1)
    wait(3s)
    expect send("ann", "NEXT") == window(0)
    expect send("bo", "NEXT") == ""
    wait(8800ms)  // The two sends took 1.1 s.
    expect receive("bo") == ""
    wait(100ms)
    expect receive("bo") == window(0)
    expect send("ann", "ACK 0") == "ERR not_held"
    close("ann")
    expect send("bo", "ACK 0") == "OK"
    expect send("bo", "NEXT 0") == "NONE"
  })
}

test "a consumer can be silent for as long as its deadline allows" {
  with_server("--size 10ms --ack-timeout 1h", () => {
    seal_windows(1)
    expect send("ann", "NEXT") == window(0)
    wait(59m)
    expect send("ann", "ACK 0") == "OK"
  })
}
