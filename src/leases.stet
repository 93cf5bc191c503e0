// Which consumer each window is out with.
must only panic explicitly

import ./shape { Start }

// One connection. Its number is never given to another.
pub type Consumer = distinct u64

pub data Lease { consumer: Consumer }

pub type Leases { pub readonly held: Map<Start, Lease> = Map() }

pub fn Leases.new() -> Leases { Leases {} }

pub fn Leases.grant(edit self, start: Start, lease: Lease) {
  // A window can't be taken from the consumer that has it.
  proved require not @held.has(start)
  claim every other: Start {
    @held.get(other) == if other == start { lease } else { (old @held).get(other) }
  }

  @held[start] = lease
}

pub fn Leases.end(edit self, start: Start) {
  claim every other: Start {
    @held.get(other) == if other == start { none } else { (old @held).get(other) }
  }

  @held.swap_remove(start)
}
