// Answers a NEXT, which waits for a window unless it has to give way to an ACK behind it.
import tasks
import server/listener { Connection }
import server/waiters
import ./handoff { Window }
import ./leases { Consumer }
import ./lookahead { Lookahead }
import ./state { Shared, Supply }

type Plan =
  | answer_none
  // It gets a window only if it needn't wait for one.
  | take_at_once
  // This saves starting a task to watch for an ACK, as long as the window is still there.
  | take_or_wait_until_ack
  | wait_until_ack
  | wait

// Whether there's an ACK behind the NEXT for a window that the consumer holds, or one could arrive
// during the wait.
type Ack = arrived | possible | impossible

// This is rule 8 in NOTES.md.
table plan(ack: Ack, supply: Supply) -> Plan {
  :arrived    | :nothing => :answer_none
  :arrived    | _        => :take_at_once
  :possible   | :spare   => :take_or_wait_until_ack
  :possible   | _        => :wait_until_ack
  :impossible | _        => :wait
}

fn current_plan(ahead: Lookahead, consumer: Consumer, timeout: Duration) -> Plan {
  ack: Ack = if ahead.has_ack() {
    :arrived
  } else if timeout > 0s and Shared.holds_any(consumer) {
    :possible
  } else {
    :impossible
  }

  plan(ack, Shared.supply())
}

// Whether a NEXT gives way, and no sync could bring it a window. Then it needn't end its batch.
pub fn gets_none_at_once(
  edit connection: Connection,
  edit ahead: Lookahead,
  consumer: Consumer,
  timeout: Duration,
) -> Bool {
  ahead.look(edit connection, consumer)
  current_plan(ahead, consumer, timeout) is :answer_none
}

// Call this once the requests before the NEXT have been answered.
pub fn take_window(
  edit connection: Connection,
  edit ahead: Lookahead,
  consumer: Consumer,
  timeout: Duration,
) -> Window? {
  claim before Shared.lift_deadline(holder, _) { holder == consumer }

  match current_plan(ahead, consumer, timeout) {
    :answer_none | :take_at_once => take_in_turn(edit connection, consumer, 0s)
    :take_or_wait_until_ack => take_in_turn(edit connection, consumer, 0s)
      else take_until_ack(edit connection, edit ahead, consumer, timeout)
    :wait_until_ack => take_until_ack(edit connection, edit ahead, consumer, timeout)
    :wait => take_in_turn(edit connection, consumer, timeout)
  }
}

// Waits for a window, but only until an ACK arrives for one that the consumer already holds.
fn take_until_ack(
  edit connection: Connection,
  edit ahead: Lookahead,
  consumer: Consumer,
  timeout: Duration,
) -> Window? {
  proved require not ahead.has_ack()

  socket = connection.socket
  var offered: Window? = none
  has_given_way = tasks.cancel_when_with(
    edit offered,
    () => ahead.wait_for_ack(edit connection, consumer),
    taken => {
      // The queue keeps its connection to itself, and shows nobody what arrives. So it gets a
      // stand-in that mustn't read, and the lookahead is what notices that the client has gone.
      var stand_in = listener.wrap_outgoing(socket, forever)

      // It fails if it's canceled or the socket has broken, and then it has taken nothing.
      taken = take_in_turn(edit stand_in, consumer, timeout, serve_half_closed: true) catch _ {
        none
      }
    },
  )

  // The wait may only have been for the waiters ahead, with enough windows for all of them.
  if offered is none and has_given_way { return take_in_turn(edit connection, consumer, 0s) }

  offered
}

fn take_in_turn(
  edit connection: Connection,
  consumer: Consumer,
  timeout: Duration,
  serve_half_closed: Bool = false,
) -> Window? {
  waiters.wait_in_queue(
    edit connection,
    [state.queue_name],
    timeout,
    // The queue would read ahead however short memory is.
    waiters.WaitOptions { read_ahead_bytes: 0, serve_half_closed },
    query => Shared.answer_waiter(query),
    _ => Shared.offer(consumer),
  )
}
