// How far past the server's clock a reading or a watermark may be.
must not panic

import time as times
import ./shape { Time }

pub type Allowance = Duration where it >= 0s
pub type MaxAhead = off | limit(Allowance)

pub MaxAhead is Shown, FromText {
  misfit = "must be off, or a length of time that's 0s or more"

  fn text(self) -> Text {
    if self is :limit(ahead) { times.format_duration(ahead) } else { "off" }
  }

  fn read(text: Str) -> MaxAhead? {
    if text == "off" { :off } else { :limit(try Allowance.of(try times.parse_duration(text))) }
  }
}

// A time that the watermark has reached is let through, since the clock may have been set back.
pub fn MaxAhead.refuses(self, time: Time, watermark: Time?, now: Moment) -> Bool {
  claim result
    == (self is :limit(ahead)
      and time * 1_000 - now.micros() > ahead.micros()
      and if watermark is some(current) { time > current })

  :limit(ahead) = self else return false
  if watermark is some(current) and time <= current { return false }

  // This doesn't make the time a Moment, since those don't reach as far.
  time > (now.micros() + ahead.micros()).floor_div(1_000)
}
