// Handles one connection: it reads each line, parses it, and sends the reply.
import net
import tasks
import server/listener
import ./leases { Consumer }
import ./lookahead { Lookahead }
import ./memory
import ./next
import ./producers { Name }
import ./protocol { Command, Reply, Request }
import ./state { Shared }

// A batch ends once its replies have this many bytes, which is 4,096 OKs. It's less for a backlog,
// since one seal can have every consumer answer its backlog at once.
const max_batch_bytes = 12 << 10
const max_backlog_batch_bytes = 3 << 10

const line_timeout = 30s

pub const options: listener.Options = listener.Options {
  files_per_connection: 0,  // A backlog's file is rare, and it can do without.
  memory_per_connection: memory.bytes_per_busy_connection,
  idle_timeout: 5m,
  request_read_timeout: line_timeout,
  shutdown_timeout: 4s,
  limits: tasks.Limits { cpu: :per_slice(10s), memory: 4 << 20 },
}

// A server that starts with more data than it would have accepted has room for fewer connections.
pub fn options_beside_data() -> listener.Options {
  room = memory.connections_beside_data()
  if room >= options.effective_max_connections() { return options }
  listener.Options { ..options, max_connections: room }
}

// However a connection ends, its Session is dropped, and its windows are then offered again.
unique type Session { consumer: Consumer } cleanup Shared.leave(consumer)

// What a connection does once it has answered a batch of commands.
type AfterBatch = read_more | wait_for_window(timeout: Duration) | close

pub fn handle_connection(
  edit connection: listener.Connection,
  ack_timeout: Duration,
  folder: Path,
) {
  // Nothing is confirmed, or even reported, until every command so far is on disk.
  claim before listener.Connection.send(_, line) {
    line == "ERR unconfirmed\n".bytes
      or after Shared.run returned _ { state.wait_until_saved returned true }
  }

  // A connection only ever acts as the one consumer that it joined as, and always leaves.
  claim Shared.join.calls.size == 1
  claim before Shared.run(_, consumer, _) { Shared.join returned consumer }
  claim before Shared.offer(consumer) { Shared.join returned consumer }
  claim before Shared.lift_deadline(consumer, _) { Shared.join returned consumer }
  claim before Shared.restart_deadline(consumer, _) { Shared.join returned consumer }
  claim after Shared.join returned consumer { Shared.leave(consumer) called }

  session = Session { consumer: Shared.join() }
  var speaks_for: Name? = none
  var ahead = Lookahead(folder)
  loop {
    // A shutdown doesn't wait for a connection that is between requests.
    if not ahead.has_line() { connection.mark_idle() }
    var replies = Text()
    after = run_batch(edit connection, edit ahead, session.consumer, edit speaks_for, edit replies)
    if not replies.is_empty() {
      if not state.wait_until_saved() { return connection.send(Reply.error(:unconfirmed).line()) }
      connection.send(replace(edit replies, ""))  // They mustn't take memory during a wait.
      connection.flush()
    }

    match after {
      :read_more => {}
      :wait_for_window(timeout) => {
        // A consumer is silent while it writes a report, and mustn't be cut off for that.
        connection.idle_timeout = options.idle_timeout + ack_timeout
        offered = next.take_window(edit connection, edit ahead, session.consumer, timeout)
        reply: Reply = if offered is some(window) { :window(window) } else { :no_window }
        connection.send(reply.line())
        connection.flush()  // The deadline is already running.
      }
      :close => return
    }
  }
}

// Waits for a request, and runs the commands that have arrived, so that they can share one sync.
fn run_batch(
  edit connection: listener.Connection,
  edit ahead: Lookahead,
  consumer: Consumer,
  edit speaks_for: Name?,
  edit replies: Text,
) -> AfterBatch {
  // Each line that's read is run as it was parsed, and at most once.
  claim before Shared.run(_, _, _) { Shared.run.calls.size < read_request.calls.size }
  claim before Shared.run(command, _, _) {
    last read_request returned some(:command(asked)) and asked == command
  }

  // Each command that's run leaves a reply, which is how the caller knows to wait for the disk.
  claim if succeeds { replies.size >= old replies.size + Shared.run.calls.size }

  while replies.is_empty() or can_add_to_batch(connection, ahead, replies.size) {
    request = read_request(edit connection, edit ahead)
    reply: Reply? = match request {
      some(:command(command)) => run_command(command, edit ahead, consumer, edit speaks_for)
      some(:next(timeout)) => {
        if not next.gets_none_at_once(edit connection, edit ahead, consumer, timeout) {
          return :wait_for_window(timeout)
        }

        :no_window
      }
      none => :error(:bad_request)
    }

    if reply is some(given) { replies.add(given.line()) }
    if closes_connection(request, reply) { return :close }
  }

  :read_more
}

// Returns none if the command wasn't run.
fn run_command(
  command: Command,
  edit ahead: Lookahead,
  consumer: Consumer,
  edit speaks_for: Name?,
) -> Reply? {
  // A shutdown may not leave time to confirm a reading, and one without a number counts twice if
  // it's sent again.
  if command is :reading(_, _, _) and listener.is_draining() { return none }

  reply = Shared.run(command, consumer, speaks_for)
  if command is :ack(start) { ahead.finish_ack(consumer, start) }
  if command is :producer(name) and reply is not :error(_) { speaks_for = name }
  reply
}

table closes_connection(request: Request?, reply: Reply?) -> Bool {
  // After a bad line, the client may be speaking some other protocol.
  none                              | _                      => true
  // After a request with no reply, the client would mistake the next reply for that one.
  _                                 | none                   => true
  // The requests behind a refused name would be run for the wrong producer.
  some(:command(:producer(_)))      | some(:error(_))        => true
  // A reading that's too far ahead is wrong, and isn't meant to be sent again.
  some(:command(:reading(_, _, _))) | some(:error(:too_far)) => false
  // Any other is. A watermark behind it would seal its windows without it, and a higher number
  // would make it a duplicate.
  some(:command(:reading(_, _, _))) | some(:error(_))        => true
  _                                 | _                      => false
}

fn can_add_to_batch(connection: listener.Connection, ahead: Lookahead, size: Size) -> Bool {
  if ahead.has_line() { return size < max_backlog_batch_bytes }
  size < max_batch_bytes and connection.buffered().has('\n')
}

fn read_request(edit connection: listener.Connection, edit ahead: Lookahead) -> Request? {
  ahead.read_request(edit connection, line_timeout) catch :too_long { none }
}

// The listener calls this whenever a connection ends, unless handle_connection returned normally.
pub fn send_goodbye(socket: net.Conn, reason: listener.EndReason) {
  match reason {
    :full => _ = Net.write(socket, Reply.error(:busy).line())
    :draining | :idle | :too_long | :stopped(_) | :closed | :aborted => {}
  }
}
