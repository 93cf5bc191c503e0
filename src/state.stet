// The state that all connections share. A panic in one of these methods would end the server, so
// they have to be proved not to overflow.
must only panic explicitly

import ./aggregate { Value }
import ./shape { Shape, Time }
import ./stream { Stream }

pub shared port Shared = State { add_reading }

pub type State { stream: Stream }

pub fn State.new(shape: Shape) -> State { State { stream: Stream(shape) } }

fn State.add_reading(edit self, time: Time, value: Value) { @stream.add(time, value) }
