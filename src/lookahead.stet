// Looks through the requests that have arrived behind a NEXT, and runs none of them.
import net
import tasks
import server/listener
import ./leases { Consumer }
import ./protocol
import ./shape { Start }
import ./state { Shared }

const max_bytes = 64 << 10

// Waits until an ACK has arrived for a window that the consumer holds, and returns the window's
// start. It returns none if it's canceled first, and fails if the connection ends.
pub fn wait_for_ack(edit connection: listener.Connection, consumer: Consumer) -> Start? {
  claim if succeeds and result is some(start) { Shared.holds(consumer, start) returned true }
  claim connection.consumed == old connection.consumed

  // A consumer gains no window while it waits, so no line needs a second look.
  var seen: Size = 0
  while not tasks.is_canceled() {
    (line, rest) = connection.buffered().first_items(max_bytes)[seen..].cut('\n')
    if rest is none {
      read_more(edit connection) catch e {
        if not tasks.is_canceled() { fail e }
      }
    } else if protocol.parse_ack(line) is some(start) and Shared.holds(consumer, start) {
      return start
    } else {
      seen += line.size + 1
    }
  }

  none
}

// The time limits on silence and on slow lines don't apply to a consumer that's waiting.
fn read_more(edit connection: listener.Connection) {
  if connection.buffered_size() >= max_bytes {
    if Net.wait_for_close(connection.socket) is not :canceled { fail listener.EndReason.closed }
  } else if Net.peek(connection.socket) is :quiet {
    _ = Net.wait_for_any([connection.socket], [])
  } else {
    connection.mark_idle()  // Without this, all that's buffered would be timed as one slow line.
    connection.fill_buffer()
  }
}
