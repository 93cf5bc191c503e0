// Consumers wait their turn, and are offered the oldest window that's ready.
part of state

// All consumers wait in one queue.
pub const queue_name = "windows"

spec fn State.can_offer(self) -> Bool {
  @handoff.leases.held.size < @max_out
    and any start: Start { @handoff.is_ready(start) and @is_seal_saved(start) }
}

// How many waiters may go ahead. It's never over 1, so that the first gets the oldest window.
fn State.available(self) -> Size {
  claim result <= 1
  claim (result == 1) == @can_offer()

  if @handoff.oldest_ready() is some(start) and @may_go_out(start) { 1 } else { 0 }
}

fn State.may_go_out(self, start: Start) -> Bool {
  @handoff.leases.held.size < @max_out and start < @saved
}

// What there is for a consumer that isn't yet in the queue.
pub type Supply =
  | nothing
  // A window is ready, but others are waiting too, or it can't be offered yet.
  | uncertain
  | spare

fn State.supply(self) -> Supply {
  claim (result is not :nothing) == any start: Start { @handoff.is_ready(start) }

  start = @handoff.oldest_ready() else return :nothing
  if @may_go_out(start) and @waiting.first(queue_name) is none { :spare } else { :uncertain }
}

fn State.wake_waiter(edit self) { @waiting.wake(queue_name, @available()) }

fn State.answer_waiter(edit self, query: waiters.Query) -> waiters.Reply {
  available = @available()
  @waiting.answer(query, _ => available)
}

fn State.offer(edit self, consumer: Consumer) -> Window? {
  claim identical(@handoff.stream, old @handoff.stream)
  claim if result is none { not @can_offer() }

  // It's the oldest that's ready, with all of its readings, and the consumer has the full timeout.
  claim if result is some(window) {
    @is_seal_saved(window.start)
      and window.end == window.start + @handoff.stream.shape.size
      and @handoff.stream.windows.get(window.start) == window.aggregate
      and (every other: Start {
        if @handoff.is_ready(other) { window.start < other }
      })
      and last Clock.monotonic returned now
      and @handoff.leases.held.get(window.start) == Lease { consumer, deadline: now + @ack_timeout }
  }

  // No other consumer loses a window before its deadline, or keeps one after it.
  claim any Clock.monotonic returned now {
    every start: Start {
      kept = (old @handoff).lease_at(start, now)
      if result?.start == start { kept is none } else { @handoff.leases.held.get(start) == kept }
    }
  }

  _ = @expire()
  if @available() == 0 { return none }
  @handoff.offer(Lease { consumer, deadline: Clock.monotonic() + @ack_timeout })
}

fn State.holds_any(self, consumer: Consumer) -> Bool {
  @handoff.leases.any_held_by(consumer) is not none
}
