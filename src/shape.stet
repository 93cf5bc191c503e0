// How time is cut into windows. All times are in milliseconds, and a window is named by its start.
must not panic

// The largest number of 15 digits. It leaves room to add times and lengths without overflow.
const max_ms = 999_999_999_999_999

// A reading updates each of its windows, so this bounds the work that one request can cause.
pub const max_overlap = 100_000

pub type Time = Int where -max_ms <= it <= max_ms
pub type Length = Int where 1 <= it <= max_ms
pub type Lateness = Int where 0 <= it <= max_ms

// The earliest windows begin before the earliest Time.
pub const min_start = -2 * max_ms
pub type Start = Int where min_start <= it <= max_ms

// A watermark that's none hasn't reached any time.
pub fn has_reached(watermark: Time?, time: Time) -> Bool {
  claim result == (watermark is some(mark) and max(mark, time) == mark)

  watermark is some(mark) and mark >= time
}

// A window begins at each multiple of `slide`. Windows are fixed if that equals `size`.
pub data Shape { size: Length, slide: Length, lateness: Lateness = 0 }
  where size % slide == 0 and size / slide <= max_overlap

pub fn Shape.has_same_windows(self, other: Shape) -> Bool {
  claim result == (other == Shape { ..self, lateness: other.lateness })

  @size == other.size and @slide == other.slide
}

// How many windows contain any one time.
pub fn Shape.overlap(self) -> Size { @size / @slide }

// A window's end is the first time that's outside it.
pub fn Shape.end_of(self, start: Start) -> Int { start + @size }

// Whether `watermark` has passed a window's end plus the lateness. It's none until one is sent.
// A window that isn't due may have been sealed under an earlier lateness, so ask the Stream that.
pub fn Shape.is_due(self, start: Start, watermark: Time?) -> Bool {
  claim result == (watermark is some(time) and time > start + @size + @lateness)

  watermark is some(time) and time - @lateness > @end_of(start)
}

// Returns the least start whose window isn't due. It needn't be a multiple of the slide.
pub fn Shape.first_not_due(self, watermark: Time?) -> Start {
  claim every start: Start { @is_due(start, watermark) == (start < result) }

  time = watermark else return min_start
  max(time - @lateness - @size, min_start)
}

// Whether a window begins at `start`, and `time` is inside it.
pub spec fn Shape.covers(self, start: Int, time: Int) -> Bool {
  start.floor_mod(@slide) == 0 and start <= time < start + @size
}

// Returns the starts of the windows that contain `time`, oldest first.
pub fn Shape.windows_of(self, time: Time) -> List<Start> {
  claim result.size == @size / @slide
  claim every start: Start { result.has(start) == @covers(start, time) }
  claim every i in 0..result.size, j in 0..i { result[j] < result[i] }

  count = @overlap()
  first = time.floor_div(@slide) - count + 1
  starts = List.filled_by(count, i => Start((first + i) * @slide))
  prove every start: Start {
    if @covers(start, time) { starts.has(start) }
  } by {
    if @covers(start, time) {
      spec slides = start.floor_div(@slide)
      prove starts[slides - first] == start
    }
  }

  starts
}
