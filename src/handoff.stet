// The rules for handing sealed windows to consumers. Nothing here waits or uses a port.
must only panic explicitly

import sorted { SortedMap }
import ./aggregate { Aggregate, Value }
import ./leases { Consumer, Lease, Leases }
import ./producers { Name, Producer, Serial }
import ./shape { Lateness, Start, Time }
import ./stream { Stream, continues }

// A sealed window, as a consumer gets it.
pub data Window { start: Start, end: Int, aggregate: Aggregate }

pub data Stats { watermark: Time?, late: u64, open: Int, ready: Int, out: Int, acknowledged: u64 }

pub type Handoff {
  pub readonly stream: Stream,
  pub readonly leases: Leases = Leases.new(),
  // Windows are first offered in order, so none that's newer than this has been out.
  newest_offered: Start? = none,
  // The windows that came back unacknowledged, and are waiting to be offered again.
  returned: SortedMap<Start, ()> = SortedMap.new(),
}
  claim if @newest_offered is some(start) { @stream.is_sealed(start) }
  claim @returned.is_valid()
  // Until it's acknowledged, a window that has been offered is either out or returned.
  claim every start: Start {
    (@leases.held.has(start) or @returned.has(start))
      == (@stream.windows.has(start) and @newest_offered is some(newest) and start <= newest)
  }
  claim every start: Start { not (@leases.held.has(start) and @returned.has(start)) }
  claim every method { continues(old @stream, @stream) }
  claim every method except [set_lateness] { @stream.seals_like(old @stream) }
  // No window is lost: only an acknowledgement removes one.
  claim every method except [acknowledge] {
    every start: Start {
      if (old @stream.windows).has(start) { @stream.windows.has(start) }
    }
  }
  // A window never passes straight from one consumer to another.
  claim every method {
    every start, lease in old @leases.held {
      @leases.held.get(start) is none or @leases.held.get(start)?.consumer == lease.consumer
    }
  }
  claim every method except [set_deadline] {
    every start, lease in old @leases.held {
      @leases.held.get(start) is none or @leases.held.get(start) == lease
    }
  }

// Nothing is out at first, so after a restart every sealed window is ready again.
pub fn Handoff.new(take stream: Stream) -> Handoff {
  claim identical(result.stream, old stream) and result.leases.held.is_empty()

  Handoff { stream }
}

// Whether a window is waiting for a consumer.
pub spec fn Handoff.is_ready(self, start: Start) -> Bool {
  @stream.windows.has(start) and @stream.is_sealed(start) and not @leases.held.has(start)
}

pub fn Handoff.set_lateness(edit self, lateness: Lateness) {
  claim @stream.is_after_lateness(old @stream, lateness)
  claim identical(@leases, old @leases)

  @stream.set_lateness(lateness)
}

pub fn Handoff.pack(edit self) {
  claim @stream.is_same_as(old @stream)
  claim identical(@leases, old @leases)

  @stream.pack()
}

// ## Producers

// Returns how many of the reading's windows were already sealed.
pub fn Handoff.add(edit self, time: Time, value: Value, serial: Serial? = none) -> Size {
  proved require if serial is some(given) { @stream.producers.is_new(given) }
  claim @stream.is_after_reading(old @stream, time, value, serial)
  claim result == @stream.shape.windows_of(time).count(start => @stream.is_sealed(start))
  claim identical(@leases, old @leases)

  @stream.add(time, value, serial)
}

pub fn Handoff.advance(edit self, time: Time) {
  proved require not @stream.producers.any_active()
  claim @stream.is_after_watermark(old @stream, time)
  claim identical(@leases, old @leases)

  @stream.advance(time)
}

pub fn Handoff.set_producer(edit self, name: Name, producer: Producer) {
  proved require producer.follows(@stream.producers.known.get(name))
  claim @stream.is_after_producer(old @stream, name, producer)
  claim identical(@leases, old @leases)

  @stream.set_producer(name, producer)
}

// ## Consumers

pub fn Handoff.oldest_ready(self) -> Start? {
  claim if result is some(start) { @is_ready(start) }
  claim every other: Start {
    if @is_ready(other) { result is some(start) and start <= other }
  }

  if @returned.first() is some(entry) { return entry.key }
  start = try @stream.oldest_after(@newest_offered)
  if @stream.is_sealed(start) { start } else { none }
}

// Puts the oldest ready window out with a consumer.
pub fn Handoff.offer(edit self, lease: Lease) -> Window? {
  claim result?.start == (old self).oldest_ready()
  claim identical(@stream, old @stream)
  claim if result is some(window) {
    window.end == window.start + @stream.shape.size
      and @stream.windows.get(window.start) == window.aggregate
  }

  claim every start: Start {
    @leases.held.get(start)
      == if result?.start == start { lease } else { (old @leases.held).get(start) }
  }

  start = try @oldest_ready()
  aggregate = @stream.windows.get(start) else panic("a ready window has a reading")
  @leases.grant(start, lease)
  if @returned.remove(start) is none { @newest_offered = start }
  Window { start, end: @stream.shape.end_of(start), aggregate }
}

pub fn Handoff.is_out_with(self, start: Start, consumer: Consumer) -> Bool {
  claim result == (@leases.held.get(start)?.consumer == consumer)

  @leases.held.get(start) is some(lease) and lease.consumer == consumer
}

pub fn Handoff.set_deadline(edit self, start: Start, lease: Lease) {
  proved require @is_out_with(start, lease.consumer)
  claim identical(@stream, old @stream) and @leases.held.size == old @leases.held.size
  claim every other: Start {
    @leases.held.get(other) == if other == start { lease } else { (old @leases.held).get(other) }
  }

  @leases.end(start)
  @leases.grant(start, lease)
}

// Forgets a window, which can then never be offered or acknowledged again.
pub fn Handoff.acknowledge(edit self, start: Start, consumer: Consumer) {
  proved require @is_out_with(start, consumer)
  claim (old @stream.windows).has(start) and not @stream.windows.has(start)
  claim @stream.is_sealed(start)
  claim @stream.is_after_ack(old @stream, start)
  claim every other: Start {
    @leases.held.get(other) == if other == start { none } else { (old @leases.held).get(other) }
  }

  @leases.end(start)
  @stream.acknowledge(start)
}

// ## Windows that come back

// Takes back every window that's out with a consumer who has gone.
pub fn Handoff.release(edit self, consumer: Consumer) {
  claim identical(@stream, old @stream)
  claim every start: Start {
    @leases.held.get(start)
      == if (old self).is_out_with(start, consumer) { none } else { (old @leases.held).get(start) }
  }

  while @leases.any_held_by(consumer) is some(start) {
    invariant every other: Start {
      @leases.held.get(other) == (old @leases.held).get(other)
        or (not @leases.held.has(other) and (old self).is_out_with(other, consumer))
    }

    @take_back(start)
  }
}

// Takes back every window whose deadline has come.
pub fn Handoff.expire(edit self, now: MonotonicTime) {
  claim identical(@stream, old @stream)
  claim every start: Start {
    @leases.held.get(start)
      == if (old self).is_overdue(start, now) { none } else { (old @leases.held).get(start) }
  }

  while @leases.soonest() is some((deadline, start)) and deadline <= now {
    invariant every other: Start {
      @leases.held.get(other) == (old @leases.held).get(other)
        or (not @leases.held.has(other) and (old self).is_overdue(other, now))
    }

    @take_back(start)
  }
}

pub spec fn Handoff.is_overdue(self, start: Start, now: MonotonicTime) -> Bool {
  @leases.held.get(start) is some(lease) and lease.deadline <= now
}

// A window's lease, if it has one that hasn't run out by `now`.
pub spec fn Handoff.lease_at(self, start: Start, now: MonotonicTime) -> Lease? {
  if @is_overdue(start, now) { none } else { @leases.held.get(start) }
}

fn Handoff.take_back(edit self, start: Start) {
  proved require @leases.held.has(start)

  @leases.end(start)
  _ = @returned.put(start, ())
}

// ## Counting

// Whether `stats` are this handoff's, with the windows counted one by one.
pub spec fn Handoff.is_counted_by(self, stats: Stats) -> Bool {
  windows = @stream.windows.entries()
  stats.watermark == @stream.watermark
    and stats.late == @stream.late_count
    and stats.open == windows.count(entry => not @stream.is_sealed(entry.key))
    and stats.ready == windows.count(entry => @is_ready(entry.key))
    and stats.out == windows.count(entry => @leases.held.has(entry.key))
    and stats.acknowledged == @stream.acknowledged_count
}

pub fn Handoff.stats(self) -> Stats {
  claim @is_counted_by(result)

  sealed = @stream.sealed_count()
  out = @leases.held.size
  proof @stream.windows.size_counts_entries()
  proof each_lease_has_a_window(self)
  Stats {
    watermark: @stream.watermark,
    late: @stream.late_count,
    open: @stream.windows.size - sealed,
    ready: sealed - out,
    out,
    acknowledged: @stream.acknowledged_count,
  }
}

proof fn each_lease_has_a_window(handoff: Handoff) {
  claim handoff.leases.held.size
    == handoff.stream.windows.entries().count(entry => handoff.leases.held.has(entry.key))

  handoff.stream.windows.is_ascending_when_valid()
  out = handoff.stream.windows.entries().filter(entry => handoff.leases.held.has(entry.key))
  leases = handoff.leases.held.entry_list()
  pigeonhole(out, entry => entry.key, leases.map(lease => lease.key))
  pigeonhole(leases, lease => lease.key, out.map(entry => entry.key))
}
