// The stream of readings, cut into windows. A window is sealed by the watermark alone, so one
// that never had a reading is sealed too.
must only panic explicitly

import sorted { SortedMap }
import ./aggregate { Aggregate, Value }
import ./shape { Shape, Start, Time }

pub type Stream {
  pub readonly shape: Shape,
  pub readonly watermark: Time? = none,
  // The windows that have a reading, whether they're open or sealed.
  pub readonly windows: SortedMap<Start, Aggregate> = SortedMap.new(),
  // How many readings came after one or more of their windows had been sealed.
  pub readonly late_count: u64 = 0,
}
  claim @windows.is_valid()
  claim every method { continues(old self, self) }

// What no change to a stream may do, whatever its purpose.
pub spec fn continues(before: Stream, after: Stream) -> Bool {
  after.shape == before.shape
    // The watermark never moves backward.
    and (if before.watermark is some(was) { after.watermark is some(now) and now >= was })
    // A sealed window's contents never change.
    and every start: Start {
      if before.is_sealed(start) { after.windows.get(start) == before.windows.get(start) }
    }
}

pub fn Stream.new(shape: Shape) -> Stream { Stream { shape } }

pub fn Stream.is_sealed(self, start: Start) -> Bool { @shape.is_sealed(start, @watermark) }

// Adds a reading to each of its windows that's still open, and returns how many were sealed.
pub fn Stream.add(edit self, time: Time, value: Value) -> Size {
  claim @watermark == old @watermark
  claim every start: Start {
    if @shape.covers(start, time) and not @is_sealed(start) {
      @windows.get(start) is some(now) and now.extends((old @windows).get(start), value)
    } else {
      @windows.get(start) == (old @windows).get(start)
    }
  }

  claim (result > 0) == any start: Start { @shape.covers(start, time) and @is_sealed(start) }
  claim @late_count == old @late_count + if result > 0 { 1 } else { 0 }

  starts = @shape.windows_of(time)
  for at, start in starts {
    invariant every other: Start {
      if starts[..at].has(other) and not @shape.is_sealed(other, @watermark) {
        @windows.get(other) is some(now) and now.extends((old @windows).get(other), value)
      } else {
        @windows.get(other) == (old @windows).get(other)
      }
    }

    if @shape.is_sealed(start, @watermark) { continue }
    _ = @windows.put(start, aggregate.with_reading(@windows.get(start), value))
  }

  missed = starts.count(start => @is_sealed(start))
  if missed > 0 {
    @late_count = @late_count.checked_add(1) else panic("there are under 2^64 readings")
  }

  missed
}

// Moves the watermark to `time`, unless it's already further on.
pub fn Stream.advance(edit self, time: Time) {
  claim @watermark == max(old @watermark else time, time)
  claim identical(self, Stream { ..old self, watermark: @watermark })

  if @watermark is some(current) and current >= time { return }
  @watermark = time
}

pub fn Stream.sealed_count(self) -> Size {
  @windows.iter().less_than(@shape.first_open(@watermark)).count()
}
