// Moves a window's deadline, and takes the window back once that has come.
part of state

// These two return false, and do nothing, unless the consumer could acknowledge the window now.
fn State.lift_deadline(edit self, consumer: Consumer, start: Start) -> Bool {
  claim moves_deadline(result, consumer, start, forever, old @handoff, @handoff)

  @set_deadline(consumer, start, forever)
}

fn State.restart_deadline(edit self, consumer: Consumer, start: Start) -> Bool {
  claim moves_deadline(result, consumer, start, @ack_timeout, old @handoff, @handoff)

  @set_deadline(consumer, start, @ack_timeout)
}

fn State.set_deadline(edit self, consumer: Consumer, start: Start, timeout: Duration) -> Bool {
  claim moves_deadline(result, consumer, start, timeout, old @handoff, @handoff)

  now = Clock.monotonic()
  lease = @handoff.leases.held.get(start) else return false
  if lease.consumer != consumer or lease.deadline <= now { return false }
  @handoff.set_deadline(start, Lease { consumer, deadline: now + timeout })
  true
}

// Only a window's own consumer can move its deadline, and only before that has come.
spec fn moves_deadline(
  is_moved: Bool,
  consumer: Consumer,
  start: Start,
  timeout: Duration,
  before: Handoff,
  after: Handoff,
) -> Bool {
  any Clock.monotonic returned now {
    is_moved == (before.lease_at(start, now)?.consumer == consumer) and every other: Start {
      after.leases.held.get(other)
        == if is_moved and other == start {
          Lease { consumer, deadline: now + timeout }
        } else {
          before.leases.held.get(other)
        }
    }
  }
}

// Takes back the overdue windows, and returns how long it is until another could be overdue.
fn State.expire(edit self) -> Duration {
  claim identical(@handoff.stream, old @handoff.stream)
  claim Clock.monotonic.calls.size == 1
  claim any Clock.monotonic returned now {
    (every start: Start {
      @handoff.leases.held.get(start) == (old @handoff).lease_at(start, now)
    }) and every _, lease in @handoff.leases.held { result <= lease.deadline - now }
  }

  claim result <= @ack_timeout
  claim if @handoff.leases.held.is_empty() { result == @ack_timeout }

  now = Clock.monotonic()
  @handoff.expire(now)
  @wake_waiter()
  (deadline, _) = @handoff.leases.soonest() else return @ack_timeout
  min(deadline - now, @ack_timeout)
}

// Runs until it's canceled. A new deadline is at least the timeout away, so it can't come before
// this wakes.
pub fn enforce_deadlines() {
  while tasks.sleep(Shared.expire()) is :woke {}
}
