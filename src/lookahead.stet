// Reads the requests that have arrived behind a NEXT, and keeps them until it's their turn. An ACK
// among them lifts its window's deadline, so it counts however long the others take.
import net
import tasks
import server/listener { Connection, EndReason }
import ./backlog { Backlog }
import ./leases { Consumer }
import ./protocol { Request, max_line_size }
import ./shape { Start }
import ./state { Shared }

const read_size = 4 << 10

// This is how much of a line shows whether it's too long, allowing for a CR.
const max_line_start = max_line_size + 2

pub type Lookahead {
  // This comes before anything that's still in the connection.
  backlog: Backlog,
  // The start of the backlog's last line, if that hasn't ended.
  last_line: List<u8> = [],
  // The windows whose ACKs have been seen, and not yet run.
  acks: Set<Start> = Set(),
  looked_at: MonotonicTime? = none,
}

pub fn Lookahead.new(folder: Path) -> Lookahead { Lookahead { backlog: Backlog(folder) } }

pub fn Lookahead.has_ack(self) -> Bool { not @acks.is_empty() }

// Call this once any ACK has been run. If it was refused, its window needs a deadline again.
pub fn Lookahead.finish_ack(edit self, consumer: Consumer, start: Start) {
  if @acks.swap_remove(start) { _ = Shared.restart_deadline(consumer, start) }
}

// ## Taking requests

pub fn Lookahead.has_line(self) -> Bool { @backlog.head().has('\n') }

// Reads a line as if nothing had been read ahead, and returns none if it isn't a request. A line
// that began in the backlog has `timeout` to end.
pub fn Lookahead.read_request(
  edit self,
  edit connection: Connection,
  timeout: Duration,
) -> Request? {
  if @backlog.size == 0 { return protocol.parse(connection.read_line(max_line_size)) }
  request = protocol.parse(@take_line(edit connection, timeout))

  // Other tasks get their turn, as they would in the connection's own read. But on a busy server
  // that's a long wait, so with an ACK to reach, only a request that can take long itself gives
  // one.
  if not @has_ack() or request is some(:command(:reading(_, _, _))) { _ = tasks.yield_now() }
  request
}

fn Lookahead.take_line(edit self, edit connection: Connection, timeout: Duration) -> List<u8> {
  (begun, rest) = @backlog.head().first_items(max_line_start).cut('\n')
  var line = copy begun
  has_ended = rest is not none
  @backlog.drop_first(line.size + Int(has_ended)) catch _ { fail EndReason.aborted }
  if not has_ended and line.size < max_line_start {
    @last_line.clear()
    room = max_line_start - 1 - line.size
    line.extend(tasks.limit_waits(timeout, () => connection.read_until('\n', room)))
  }

  if line.last() == '\r' { _ = line.pop() }
  if line.size > max_line_size { fail EndReason.too_long }
  line
}

// ## Looking for ACKs

// Looks through what has arrived, and doesn't wait for more.
pub fn Lookahead.look(edit self, edit connection: Connection, consumer: Consumer) {
  claim keeps_input() and @backlog.size >= old @backlog.size
  claim before Backlog.extend(_, bytes) { is_next_input(bytes) }
  claim never uses Net.read except [take_input]
  claim never uses Connection.skip except [take_input]

  if not Shared.holds_any(consumer) { return }

  // A system call for each of thousands of NEXTs would slow them down.
  now = Clock.monotonic()
  if @looked_at is some(before) and now - before < 1ms { return }
  @looked_at = now
  _ = @read_ahead(edit connection, consumer)
}

// Waits until an ACK has arrived for a window that the consumer holds. It returns false if it's
// canceled first, and fails if the connection ends. The time limits on silence and on slow lines
// don't apply.
pub fn Lookahead.wait_for_ack(edit self, edit connection: Connection, consumer: Consumer) -> Bool {
  proved require not @has_ack()

  // Only an ACK for a window that the consumer holds ends the wait, since no other window's
  // deadline can be lifted.
  claim if succeeds and result { Shared.lift_deadline(consumer, _) returned true }
  claim if succeeds and not result { is_canceled returned true }
  claim before Shared.lift_deadline(holder, _) { holder == consumer }
  claim before Shared.lift_deadline(_, start) {
    last protocol.parse_ack returned some(parsed) and parsed == start
  }

  // Looking ahead takes no request away.
  claim keeps_input() and @backlog.size >= old @backlog.size
  claim before Backlog.extend(_, bytes) { is_next_input(bytes) }
  claim never uses Net.read except [take_input]
  claim never uses Connection.skip except [take_input]

  // The consumer may have gained a window since its ACK was seen.
  var line = List<u8>()
  @backlog.each_piece(piece => find_acks(piece, consumer, edit line, edit @acks)) catch _ {
    if not is_canceled() { fail EndReason.aborted }
  }

  while not is_canceled() {
    progress = @read_ahead(edit connection, consumer)
    if @has_ack() { break }
    match progress {
      :caught_up => _ = Net.wait_for_any([connection.socket], [])
      :at_limit => if Net.wait_for_close(connection.socket) is not :canceled {
        fail EndReason.closed
      }
      :ended => fail EndReason.closed
    }
  }

  @has_ack()
}

// A claim can't ask about the calls of `tasks.is_canceled` itself.
fn is_canceled() -> Bool { tasks.is_canceled() }

// All that's taken from the connection goes to the backlog, and nothing is dropped from there.
spec fn keeps_input() -> Bool {
  Backlog.drop_first never called and after take_input returned some(bytes) {
    bytes.is_empty() or Backlog.extend(_, bytes) called
  }
}

// These bytes were the last to be taken, and haven't gone to the backlog yet.
spec fn is_next_input(bytes: [u8]) -> Bool {
  (after Backlog.extend returned _ { take_input called })
    and last take_input returned some(input)
    and input == bytes
}

type Progress = caught_up | at_limit | ended

fn Lookahead.read_ahead(edit self, edit connection: Connection, consumer: Consumer) -> Progress {
  while @backlog.size < backlog.max_size {
    size = min(read_size, backlog.max_size - @backlog.size)
    input = take_input(edit connection, size) else return :ended
    if input.is_empty() { return :caught_up }
    find_acks(input, consumer, edit @last_line, edit @acks)
    @backlog.extend(input)
  }

  :at_limit
}

// Returns up to `size` of the bytes that have arrived, or none if the connection has ended. It
// reads from the socket itself, since the connection's own buffer would grow to 64 KB.
fn take_input(edit connection: Connection, size: Size) -> List<u8>? {
  require size > 0

  // It returns all that it takes, and the buffer's bytes come before the socket's.
  claim if (old connection.buffered()).is_empty() {
    connection.consumed == old connection.consumed
      and Net.read_some.calls.size == 1
      and every Net.read_some(_, bytes, _) returned outcome {
        if outcome is :ok(_) { result == bytes }
      }
  } else {
    Net.read_some never called
      and result is some(bytes)
      and connection.consumed == old connection.consumed + bytes
  }

  var input = copy connection.buffered().first_items(size)
  connection.skip(input.size)
  if input.is_empty() and Net.read_some(connection.socket, edit input, size) is not :ok(_) {
    return none
  }

  input
}

// `line` is the start of the line that `input` continues, and then of the one that it ends in.
fn find_acks(input: [u8], consumer: Consumer, edit line: List<u8>, edit acks: Set<Start>) {
  for byte in input {
    if byte != '\n' {
      if line.size < max_line_start { line.push(byte) }
      continue
    }

    if protocol.parse_ack(line) is some(start) and Shared.lift_deadline(consumer, start) {
      _ = acks.add(start)
    }

    line.clear()
  }
}
