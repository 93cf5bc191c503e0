// Lines that are bad, long or slow, and connections that are silent.
import server/scenarios { close, start, wait, write_bytes }
import ./helpers { send, with_server }

with scenarios

type Cutoff = timeout | disconnect | shutdown

test "a bad line closes the connection, and the lines after it aren't run" {
  bad = each("HELLO", "READING 1 {"0".repeat(2_000)}")
  with_server(() => {
    reply = write_bytes("stranger", "READING 1 1\n{bad}\nREADING 1 1\n", 1s)
    expect reply.bytes() == "OK\nERR bad_request\n"
    expect reply.is_closed()
  })
}

test "a line can have 1,024 bytes and no more" {
  with_server(() => {
    expect send("producer", "READING 1 1".pad_end(1_024)) == "OK"
    expect send("producer", "READING 1 1".pad_end(1_025)) == "ERR bad_request"
  })
}

test "a line has 30 s to arrive, however steadily its bytes come" {
  (pause, is_in_time) = each((2900ms, true), (3100ms, false))
  with_server(() => {
    expect send("slow", "READING 1 1") == "OK"
    wait(1m)  // The time only runs from a line's first byte.
    is_closed = "READING 15".chars.any(c => write_bytes("slow", "{c}", pause).is_closed())
    expect is_closed == not is_in_time
    if is_in_time { expect send("slow", " 1") == "OK" }
    expect send("producer", "STATS").contains(if is_in_time { " open=2 " } else { " open=1 " })
  })
}

test "a line that never ends isn't run, though what has arrived is a request" {
  cutoff = each(Cutoff.all)
  with_server(() => {
    expect write_bytes("producer", "WATERMARK 5\nWATERMARK 11", 1s).bytes() == "OK 5\n"
    match cutoff {
      :timeout => expect write_bytes("producer", "", 31s).is_closed()
      :disconnect => close("producer")
      :shutdown => start([])
    }

    wait(1s)
    expect send("another producer", "WATERMARK 0") == "OK 5"
  })
}

test "a connection is closed after 5 silent minutes, plus the timeout once it has sent NEXT" {
  (request, reply, limit) = each(("READING 1 1", "OK", 5m), ("NEXT 0", "NONE", 7m))
  with_server("--size 10ms --ack-timeout 2m", () => {
    expect send("quiet", request) == reply
    expect not write_bytes("quiet", "", limit - 2s).is_closed()
    expect write_bytes("quiet", "", 4s).is_closed()
  })
}
