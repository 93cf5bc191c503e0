// Lets slow producers open windows when memory is short, and packs the stream to make room for
// them.
part of state

const packing_due = tasks.Notify.new()

// Borrowed windows come between others, and can leave the stream twice as large as it need be. It's
// packed once that has cost a slow producer a reading.
type Packing = packed | loose | due

// Only a slow producer's readings are taken when memory is short, since nothing can be sealed
// without them. Returns the windows that the reading would open, or none if it's refused.
fn State.windows_to_lend(edit self, time: Time, sender: Name?) -> List<Start>? {
  claim identical(self, State { ..old self, packing: @packing })
  claim if result is none and @is_within_share(time, sender) {
    memory.has_room_to_lend returned false
  }

  name = try sender
  if not @handoff.stream.producers.is_slow(name) { return none }
  opened = @handoff.stream.opened_by(time)
  if opened.is_empty() { return opened }
  if not @reserve.can_lend(name, opened.size, @handoff.stream.producers.active_count()) {
    return none
  }

  if memory.has_room_to_lend(@handoff.stream, opened.size) { return opened }
  if @packing is :loose {
    @packing = :due
    packing_due.wake_all()
  }

  none
}

fn State.is_packing_due(self) -> Bool { @packing is :due }

fn State.pack(edit self) {
  claim @handoff.stream.is_same_as(old @handoff.stream) and State.log never called

  @handoff.pack()
  @packing = :packed
}

// Runs until it's canceled.
pub fn pack_when_due() {
  while packing_due.wait_until(() => Shared.is_packing_due()) { Shared.pack() }
}
