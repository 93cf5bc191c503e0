// The stream of readings, cut into windows. A window is sealed by time alone, so one that never had
// a reading is sealed too.
must only panic explicitly

import sorted { SortedMap }
import ./aggregate { Aggregate, Value }
import ./packing
import ./producers { Name, Producer, Producers, Serial }
import ./shape { Lateness, Shape, Start, Time, has_reached, min_start }

pub type Stream {
  pub readonly shape: Shape,
  pub readonly watermark: Time? = none,
  // The windows that start before this were sealed when the lateness was last set. They stay
  // sealed, though a longer lateness would leave them open.
  pub readonly sealed_before: Start = min_start,
  pub readonly producers: Producers = Producers.new(),
  // The windows that have a reading, from then until they're acknowledged.
  pub readonly windows: SortedMap<Start, Aggregate> = SortedMap.new(),
  // How many readings came after one or more of their windows had been sealed.
  pub readonly late_count: u64 = 0,
  pub readonly acknowledged_count: u64 = 0,
  // How many readings this process has added, including those that it replayed. It isn't saved.
  pub readonly added_count: u64 = 0,
}
  claim @windows.is_valid()
  // Whatever the lateness has been, no window is sealed until the watermark has passed its end.
  claim @sealed_before == min_start
    or (@watermark is some(time) and @sealed_before + @shape.size <= time)
  claim every method { continues(old self, self) }
  claim every method except [set_lateness, restore_seals] { @seals_like(old self) }
  claim every method except [acknowledge] {
    every start: Start {
      if (old @windows).has(start) { @windows.has(start) }
    }
  }

// What no change to a stream may do, whatever its purpose.
pub spec fn continues(before: Stream, after: Stream) -> Bool {
  after.shape.has_same_windows(before.shape)
    // The watermark never moves backward.
    and (if before.watermark is some(was) { after.watermark is some(now) and now >= was })
    // It never rises past that of an active producer, nor at all while one has none.
    and (after.watermark == before.watermark or every name: Name {
      if after.producers.known.get(name) is some(producer) and producer.is_active {
        producer.watermark is some(own) and after.watermark is some(now) and now <= own
      }
    })
    // No producer is forgotten, and neither its watermark nor its last number falls.
    and (every name: Name {
      if before.producers.known.get(name) is some(was) {
        after.producers.known.get(name) is some(now)
          and now.last >= was.last
          and if was.watermark is some(time) { now.watermark is some(own) and own >= time }
      }
    })
    // A sealed window never reopens.
    and (every start: Start {
      if before.is_sealed(start) { after.is_sealed(start) }
    })
    // A sealed window's contents never change. It can only go, and then it never comes back.
    and every start: Start {
      if before.is_sealed(start) and after.windows.has(start) {
        after.windows.get(start) == before.windows.get(start)
      }
    }
}

// Whether two streams have the same windows, and any watermark would seal the same ones in both.
pub spec fn Stream.seals_like(self, other: Stream) -> Bool {
  @shape == other.shape and @sealed_before == other.sealed_before
}

// The next five say all that each change does, so that every layer above can promise the same.

// The reading is counted once in each of its open windows, and tallied if any of them is sealed.
pub spec fn Stream.is_after_reading(
  self,
  before: Stream,
  time: Time,
  value: Value,
  serial: Serial?,
) -> Bool {
  is_late = any start: Start { before.shape.covers(start, time) and before.is_sealed(start) }
  @seals_like(before)
    and @watermark == before.watermark
    and @producers.is_after_reading(before.producers, serial)
    and @late_count == before.late_count + (if is_late { 1 } else { 0 })
    and @acknowledged_count == before.acknowledged_count
    and every start: Start {
      if before.shape.covers(start, time) and not before.is_sealed(start) {
        @windows.get(start) is some(now) and now.extends(before.windows.get(start), value)
      } else {
        @windows.get(start) == before.windows.get(start)
      }
    }
}

// The watermark is the larger of the two.
pub spec fn Stream.is_after_watermark(self, before: Stream, time: Time) -> Bool {
  @seals_like(before)
    and @watermark == max(before.watermark else time, time)
    and @producers.is_same_as(before.producers)
    and @late_count == before.late_count
    and @acknowledged_count == before.acknowledged_count
    and every start: Start { @windows.get(start) == before.windows.get(start) }
}

// One producer has changed, and the watermark has risen to any time that all the active ones have
// reached.
pub spec fn Stream.is_after_producer(self, before: Stream, name: Name, producer: Producer) -> Bool {
  @seals_like(before)
    and (every time: Time {
      has_reached(@watermark, time)
        == (has_reached(before.watermark, time) or @producers.have_reached(time))
    })
    and @producers.is_after_put(before.producers, name, producer)
    and @late_count == before.late_count
    and @acknowledged_count == before.acknowledged_count
    and every start: Start { @windows.get(start) == before.windows.get(start) }
}

// The window has gone, and is counted as acknowledged.
pub spec fn Stream.is_after_ack(self, before: Stream, start: Start) -> Bool {
  @seals_like(before)
    and @watermark == before.watermark
    and @producers.is_same_as(before.producers)
    and @late_count == before.late_count
    and @acknowledged_count == before.acknowledged_count + 1
    and every other: Start {
      @windows.get(other) == if other == start { none } else { before.windows.get(other) }
    }
}

// The lateness is the new one, and just the windows that were sealed are kept so.
pub spec fn Stream.is_after_lateness(self, before: Stream, lateness: Lateness) -> Bool {
  @shape == Shape { ..before.shape, lateness }
    and @sealed_before == before.first_open()
    and @watermark == before.watermark
    and @producers.is_same_as(before.producers)
    and @late_count == before.late_count
    and @acknowledged_count == before.acknowledged_count
    and every start: Start { @windows.get(start) == before.windows.get(start) }
}

// Whether no client could tell two streams apart. Their maps may be laid out differently.
pub spec fn Stream.is_same_as(self, other: Stream) -> Bool {
  @seals_like(other)
    and @watermark == other.watermark
    and @producers.is_same_as(other.producers)
    and @late_count == other.late_count
    and @acknowledged_count == other.acknowledged_count
    and every start: Start { @windows.get(start) == other.windows.get(start) }
}

// Whether nothing has happened to a stream yet.
pub spec fn Stream.is_blank(self) -> Bool {
  @watermark is none
    and @sealed_before == min_start
    and (every name: Name { not @producers.known.has(name) })
    and @late_count == 0
    and @acknowledged_count == 0
    and every start: Start { not @windows.has(start) }
}

// Whether the watermark has reached any time that all of the active producers have.
pub spec fn Stream.is_caught_up(self) -> Bool {
  every time: Time {
    if @producers.have_reached(time) { has_reached(@watermark, time) }
  }
}

// Whether the stream's watermark, or any producer's, is `time` or more.
pub spec fn Stream.has_watermark_from(self, time: Time) -> Bool {
  has_reached(@watermark, time)
    or any name: Name { has_reached(@producers.known.get(name)?.watermark, time) }
}

pub fn Stream.new(shape: Shape) -> Stream {
  claim result.shape == shape and result.is_blank() and result.is_caught_up()

  Stream { shape }
}

pub fn Stream.is_sealed(self, start: Start) -> Bool {
  claim result
    == (start < @sealed_before
      or (@watermark is some(time) and time > start + @shape.size + @shape.lateness))

  start < @sealed_before or @shape.is_due(start, @watermark)
}

// Returns the least start that isn't sealed. It needn't be a multiple of the slide.
pub fn Stream.first_open(self) -> Start {
  claim every start: Start { @is_sealed(start) == (start < result) }

  max(@sealed_before, @shape.first_not_due(@watermark))
}

// Adds a reading to each of its windows that's still open, and returns how many were sealed.
pub fn Stream.add(edit self, time: Time, value: Value, serial: Serial? = none) -> Size {
  // No numbered reading is added twice, since its number becomes the last, and that never falls.
  proved require if serial is some(given) { @producers.is_new(given) }
  claim @is_after_reading(old self, time, value, serial)
  claim result == @shape.windows_of(time).count(start => @is_sealed(start))
  claim (result > 0) == any start: Start { @shape.covers(start, time) and @is_sealed(start) }

  starts = @shape.windows_of(time)
  first_open = @first_open()
  for at, start in starts {
    invariant every other: Start {
      if starts[..at].has(other) and other >= first_open {
        @windows.get(other) is some(now) and now.extends((old @windows).get(other), value)
      } else {
        @windows.get(other) == (old @windows).get(other)
      }
    }

    if start < first_open { continue }
    _ = @windows.put(start, aggregate.with_reading(@windows.get(start), value))
  }

  missed = starts.count(start => @is_sealed(start))
  if missed > 0 { @late_count = one_more(@late_count) }
  if serial is some(given) { @producers.accept(given) }
  @added_count = one_more(@added_count)
  missed
}

// Returns the windows that a reading would be the first in.
pub fn Stream.opened_by(self, time: Time) -> List<Start> {
  claim result.size <= @shape.overlap()
  claim every start: Start {
    result.has(start)
      == (@shape.covers(start, time) and not @is_sealed(start) and not @windows.has(start))
  }

  @shape.windows_of(time).filter(start => not @is_sealed(start) and not @windows.has(start))
}

// Moves the watermark to `time`, unless it's already further on.
pub fn Stream.advance(edit self, time: Time) {
  proved require not @producers.any_active()
  claim @is_after_watermark(old self, time)
  claim identical(self, Stream { ..old self, watermark: @watermark })

  if @watermark is some(current) and current >= time { return }
  @watermark = time
}

// Adds or changes a producer, and moves the watermark up to that of the slowest.
pub fn Stream.set_producer(edit self, name: Name, producer: Producer) {
  proved require producer.follows(@producers.known.get(name))
  claim @is_after_producer(old self, name, producer)

  @producers.put(name, producer)
  if @producers.least_watermark() is some(time) { @watermark = max(@watermark else time, time) }
}

// A shorter lateness seals the windows that are then due, and a longer one reopens none.
pub fn Stream.set_lateness(edit self, lateness: Lateness) {
  claim @is_after_lateness(old self, lateness)
  claim every start: Start {
    is_due = @watermark is some(time) and time > start + @shape.size + lateness
    @is_sealed(start) == ((old self).is_sealed(start) or is_due)
  }

  @sealed_before = @first_open()
  @shape = Shape { ..@shape, lateness }
}

// Removes a sealed window.
pub fn Stream.acknowledge(edit self, start: Start) {
  proved require @is_sealed(start) and @windows.has(start)
  claim @is_after_ack(old self, start)

  _ = @windows.remove(start)
  @acknowledged_count = one_more(@acknowledged_count)
}

// Frees what memory it can. That takes time for each window and producer.
pub fn Stream.pack(edit self) {
  claim @is_same_as(old self)

  packing.pack(edit @windows)
  @producers.pack()
}

fn one_more(count: u64) -> u64 { count.checked_add(1) else panic("a count stays under 2^64") }

// Returns the oldest window that's newer than `bound`, or with no bound, the oldest of all.
pub fn Stream.oldest_after(self, bound: Start?) -> Start? {
  claim if result is some(start) {
    @windows.has(start) and if bound is some(after) { start > after }
  }

  claim every other: Start {
    if @windows.has(other) and (if bound is some(after) { other > after }) {
      result is some(start) and start <= other
    }
  }

  after = bound else return @windows.first()?.key
  var newer = @windows.iter().greater_than(after)
  newer.next()?.key
}

pub fn Stream.sealed_count(self) -> Size {
  claim result == @windows.entries().count(entry => @is_sealed(entry.key))

  first_open = @first_open()
  spec entries = @windows.entries()
  spec sealed = sorted.entries_below(entries, first_open)
  proof sorted.ranges_split_at_key(entries, sorted.WrappedKey { key: first_open })
  prove sealed.count(entry => @is_sealed(entry.key)) == sealed.size
  @windows.iter().less_than(first_open).count()
}

// ## Loading a checkpoint

// Returns false, and does nothing, if the window is already there or has been sealed.
pub fn Stream.restore_window(edit self, start: Start, totals: Aggregate) -> Bool {
  claim result == not ((old self).is_sealed(start) or (old @windows).has(start))
  claim identical(self, Stream { ..old self, windows: @windows })
  claim every other: Start {
    @windows.get(other)
      == if result and other == start { totals } else { (old @windows).get(other) }
  }

  if @is_sealed(start) or @windows.has(start) { return false }
  _ = @windows.put(start, totals)
  true
}

// Returns false, and does nothing, if that would reopen a window, or seal one that hasn't ended.
pub fn Stream.restore_seals(edit self, before: Start) -> Bool {
  claim result
    == (before > old @sealed_before and @watermark is some(time) and before + @shape.size <= time)
  claim @sealed_before == if result { before } else { old @sealed_before }
  claim identical(self, Stream { ..old self, sealed_before: @sealed_before })

  if before <= @sealed_before { return false }
  if not (@watermark is some(time) and @shape.end_of(before) <= time) { return false }
  @sealed_before = before
  true
}

// Returns false, and does nothing, if the producer is already there. It leaves the watermark alone,
// since a slower producer may be still to come.
pub fn Stream.restore_producer(edit self, name: Name, producer: Producer) -> Bool {
  claim result == not (old @producers.known).has(name)
  claim identical(self, Stream { ..old self, producers: @producers })
  claim if result {
    @producers.is_after_put(old @producers, name, producer)
  } else {
    identical(@producers, old @producers)
  }

  if @producers.known.has(name) { return false }
  @producers.put(name, producer)
  true
}

pub fn Stream.restore_counts(edit self, late: u64, acknowledged: u64) {
  @late_count = late
  @acknowledged_count = acknowledged
}
