// The state that all connections share. A panic in one of these methods would end the server, so
// they have to be proved not to overflow.
must only panic explicitly

import ./aggregate { Value }
import ./protocol { Reply, Stats }
import ./shape { Shape, Time }
import ./stream { Stream }

pub shared port Shared = State { add_reading, advance, stats }

pub type State { stream: Stream }

pub fn State.new(shape: Shape) -> State { State { stream: Stream(shape) } }

fn State.add_reading(edit self, time: Time, value: Value) -> Reply {
  missed = @stream.add(time, value)
  if missed == 0 { :ok } else { :late(missed) }
}

fn State.advance(edit self, time: Time) -> Reply {
  if @stream.watermark is some(current) and current >= time { return :watermark(current) }
  @stream.advance(time)
  :watermark(time)
}

fn State.stats(self) -> Stats {
  sealed = @stream.sealed_count()
  Stats {
    watermark: @stream.watermark,
    late: @stream.late_count,
    open: @stream.windows.size - sealed,
    ready: sealed,
  }
}
