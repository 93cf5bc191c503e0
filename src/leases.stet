// Which consumer each window is out with, and until when.
must only panic explicitly

import sorted { SortedMap }
import ./shape { Start, min_start }

// One connection. Its number is never given to another.
pub type Consumer = distinct u64

// The window has to be acknowledged before the deadline.
pub data Lease { consumer: Consumer, deadline: MonotonicTime }

pub type Leases {
  pub readonly held: Map<Start, Lease> = Map(),
  by_consumer: SortedMap<(Consumer, Start), ()> = SortedMap.new(),
  by_deadline: SortedMap<(MonotonicTime, Start), ()> = SortedMap.new(),
}
  claim @by_consumer.is_valid()
  claim every start, lease in @held { @by_consumer.has((lease.consumer, start)) }
  claim every entry in @by_consumer.entries() { @held.get(entry.key.1)?.consumer == entry.key.0 }
  claim @by_deadline.is_valid()
  claim every start, lease in @held { @by_deadline.has((lease.deadline, start)) }
  claim every entry in @by_deadline.entries() { @held.get(entry.key.1)?.deadline == entry.key.0 }

pub fn Leases.new() -> Leases { Leases {} }

pub fn Leases.grant(edit self, start: Start, lease: Lease) {
  // A window can't be taken from the consumer that has it.
  proved require not @held.has(start)
  claim every other: Start {
    @held.get(other) == if other == start { lease } else { (old @held).get(other) }
  }

  @held[start] = lease
  _ = @by_consumer.put((lease.consumer, start), ())
  _ = @by_deadline.put((lease.deadline, start), ())
}

pub fn Leases.end(edit self, start: Start) {
  claim every other: Start {
    @held.get(other) == if other == start { none } else { (old @held).get(other) }
  }

  lease = @held.swap_remove(start) else return
  _ = @by_consumer.remove((lease.consumer, start))
  _ = @by_deadline.remove((lease.deadline, start))
}

// Returns one of the windows that are out with a consumer, or none if it has none.
pub fn Leases.any_held_by(self, consumer: Consumer) -> Start? {
  claim if result is some(start) { @held.get(start)?.consumer == consumer }
  claim if result is none {
    every _, lease in @held { lease.consumer != consumer }
  }

  var entries = @by_consumer.iter().at_least((consumer, min_start))
  (holder, start) = (try entries.next()).key
  if holder == consumer { start } else { none }
}

// Returns the earliest deadline, and the window that has it.
pub fn Leases.soonest(self) -> (MonotonicTime, Start)? {
  claim if result is some((deadline, start)) { @held.get(start)?.deadline == deadline }
  claim every _, lease in @held { result is some((deadline, _)) and deadline <= lease.deadline }

  @by_deadline.first()?.key
}
