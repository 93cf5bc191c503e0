// Lets slow producers open windows when memory is short, and packs the stream to make room for
// them.
part of state

// `granted` has the windows that the reading would open. `no_room` means that the producer's share
// allows them, but memory doesn't.
type Loan = granted(List<Start>) | denied | no_room

// Only a slow producer's readings are taken when memory is short, since nothing can be sealed
// without them.
fn State.loan_for(self, time: Time, sender: Name?) -> Loan {
  claim if result is :denied { not @is_within_share(time, sender) }
  claim if result is :no_room { memory.has_room_to_lend returned false }

  name = sender else return :denied
  if not @handoff.stream.producers.is_slow(name) { return :denied }
  opened = @handoff.stream.opened_by(time)
  if opened.is_empty() { return :granted(opened) }
  if not @reserve.can_lend(name, opened.size, @handoff.stream.producers.active_count()) {
    return :denied
  }

  if memory.has_room_to_lend(@handoff.stream, opened.size) { :granted(opened) } else { :no_room }
}

fn State.lend(edit self, name: Name, starts: [Start]) {
  claim identical(self, State { ..old self, reserve: @reserve, packing: @packing })

  @reserve.lend(name, starts)
  if @packing is :packed { @packing = :loose }
}

// ## Packing

const packing_due = tasks.Notify.new()

// Borrowed windows come between others, and can leave the stream twice as large as it need be. It's
// packed once that has cost a slow producer a reading.
type Packing = packed | loose | due

fn State.schedule_packing(edit self) {
  claim identical(self, State { ..old self, packing: @packing })

  if @packing is :loose {
    @packing = :due
    packing_due.wake_all()
  }
}

fn State.is_packing_due(self) -> Bool { @packing is :due }

fn State.pack(edit self) {
  claim @handoff.stream.is_same_as(old @handoff.stream) and State.log never called

  @handoff.pack()
  @packing = :packed
}

// Runs until it's canceled.
pub fn pack_when_due() {
  while packing_due.wait_until(() => Shared.is_packing_due()) { Shared.pack() }
}
