// Reads the requests that have arrived behind a NEXT, and keeps them until it's their turn. An ACK
// among them lifts its window's deadline, so it counts however long the others take.
import net
import tasks
import server/listener { Connection }
import ./leases { Consumer }
import ./protocol { max_line_size }
import ./shape { Start }
import ./state { Shared }

const max_bytes = 64 << 10
const read_size = 4 << 10

// This is how much of a line shows whether it's too long, allowing for a CR.
const max_line_start = max_line_size + 2

pub type Lookahead {
  // This comes before anything that's still in the connection.
  backlog: Deque<u8> = Deque(),
  // How much of the backlog has been looked through, and the start of the line that this ends in.
  seen: Size = 0,
  seen_line: List<u8> = [],
  // The windows whose ACKs have been seen, and not yet run.
  acks: Set<Start> = Set(),
  looked_at: MonotonicTime? = none,
}

pub fn Lookahead.new() -> Lookahead { Lookahead {} }

pub fn Lookahead.has_ack(self) -> Bool { not @acks.is_empty() }

// Call this once any ACK has been run. If it was refused, its window needs a deadline again.
pub fn Lookahead.finish_ack(edit self, consumer: Consumer, start: Start) {
  if @acks.swap_remove(start) { _ = Shared.restart_deadline(consumer, start) }
}

// ## Taking requests

// Returns the size of the backlog's first line with its LF, if that has arrived and isn't too long.
fn Lookahead.first_line_size(self) -> Size? {
  for at in 0..min(@backlog.size, max_line_start) {
    if @backlog[at] == '\n' { return at + 1 }
  }

  none
}

pub fn Lookahead.has_line(self) -> Bool { @first_line_size() is not none }

// Does what the connection's own `read_line` would if nothing had been read ahead. A line that was
// begun has `timeout` to end.
pub fn Lookahead.read_line(edit self, edit connection: Connection, timeout: Duration) -> List<u8> {
  if @backlog.is_empty() { return connection.read_line(max_line_size) }

  size = @first_line_size() else min(@backlog.size, max_line_start)
  var line = List.filled_by(size, at => @backlog[at])
  for _ in 0..size { _ = @backlog.pop_front() }
  if size >= @seen { @look_again() } else { @seen -= size }

  if line.last() == '\n' {
    _ = line.pop()
  } else if size < max_line_start {
    line.extend(
      tasks.limit_waits(timeout, () => connection.read_until('\n', max_line_start - 1 - size))
    )
  }

  if line.last() == '\r' { _ = line.pop() }
  if line.size > max_line_size { fail listener.EndReason.too_long }

  // On a busy server each turn is a long wait, and only a reading can take long itself.
  if not @has_ack() or line.contains("READING") { _ = tasks.yield_now() }
  line
}

// ## Looking for ACKs

// Looks through what has arrived, and never waits.
pub fn Lookahead.look(edit self, edit connection: Connection, consumer: Consumer) {
  // A system call for each of thousands of NEXTs would slow them down.
  now = Clock.monotonic()
  if @looked_at is some(before) and now - before < 1ms { return }
  @looked_at = now
  _ = @read_ahead(edit connection, consumer)
}

// Waits until an ACK has arrived for a window that the consumer holds, or until it's canceled. It
// fails if the connection ends first. The time limits on silence and on slow lines don't apply.
pub fn Lookahead.wait_for_ack(edit self, edit connection: Connection, consumer: Consumer) {
  @look_again()  // The consumer may have gained a window since its ACK was seen.
  while not tasks.is_canceled() {
    progress = @read_ahead(edit connection, consumer)
    if @has_ack() { return }
    match progress {
      :caught_up => _ = Net.wait_for_any([connection.socket], [])
      :at_limit => if Net.wait_for_close(connection.socket) is not :canceled {
        fail listener.EndReason.closed
      }
      :ended => fail listener.EndReason.closed
    }
  }
}

type Progress = caught_up | at_limit | ended

fn Lookahead.read_ahead(edit self, edit connection: Connection, consumer: Consumer) -> Progress {
  loop {
    @find_acks(consumer)
    if @backlog.size >= max_bytes { return :at_limit }
    var input = copy connection.buffered().first_items(read_size)
    connection.skip(input.size)
    if input.is_empty() {
      :ok(count) = Net.read_some(connection.socket, edit input, read_size) else return :ended
      if count == 0 { return :caught_up }
    }

    for byte in input { @backlog.push_back(byte) }
  }
}

fn Lookahead.find_acks(edit self, consumer: Consumer) {
  while @seen < min(@backlog.size, max_bytes) {
    byte = @backlog[@seen]
    @seen += 1
    if byte != '\n' {
      if @seen_line.size < max_line_start { @seen_line.push(byte) }
      continue
    }

    if protocol.parse_ack(@seen_line) is some(start) and Shared.lift_deadline(consumer, start) {
      _ = @acks.add(start)
    }

    @seen_line.clear()
  }
}

fn Lookahead.look_again(edit self) {
  @seen = 0
  @seen_line.clear()
}
