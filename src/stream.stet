// The stream of readings, cut into windows.
must only panic explicitly

import sorted { SortedMap }
import ./aggregate { Aggregate, Value }
import ./shape { Shape, Start, Time }

pub type Stream {
  pub readonly shape: Shape,
  // The windows that have a reading.
  pub readonly windows: SortedMap<Start, Aggregate> = SortedMap.new(),
}
  claim @windows.is_valid()

pub fn Stream.new(shape: Shape) -> Stream { Stream { shape } }

// Adds a reading to each of its windows.
pub fn Stream.add(edit self, time: Time, value: Value) {
  for start in @shape.windows_of(time) {
    _ = @windows.put(start, aggregate.with_reading(@windows.get(start), value))
  }
}
