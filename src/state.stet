// The state that all connections share, and the rules that each of its methods has to keep. The
// methods are in state/. A panic in one would end the server, so they have to be proved not to
// overflow.
must only panic explicitly

part state/commands, state/answers, state/lending, state/lateness
part state/saving, state/checkpoints, state/queue, state/deadlines

import tasks
import server/config
import server/waiters { Waiters }
import server/wal
import ./aggregate { Value }
import ./handoff { Handoff, Window }
import ./horizon { MaxAhead }
import ./journal { Record }
import ./leases { Consumer, Lease }
import ./memory
import ./producers { Name, Number, Producer, Serial }
import ./protocol { Command, Reply }
import ./reserve { Reserve }
import ./shape { Lateness, Shape, Start, Time, has_reached, min_start }
import ./stream { Stream }

pub shared port Shared = State {
  join,
  leave,
  run,
  set_lateness,
  offer,
  supply,
  holds_any,
  answer_waiter,
  expire,
  lift_deadline,
  restart_deadline,
  first_open,
  saved_before,
  mark_saved,
  has_logged,
  dump,
  added_count,
  is_replay_slow,
  is_packing_due,
  pack,
}

pub type State {
  handoff: Handoff,
  ack_timeout: Duration,
  max_ahead: MaxAhead,
  // How many windows can be out at once.
  max_out: Size,
  reserve: Reserve,
  packing: Packing = :packed,
  // The log gets its first record along with the first change, so a first start needn't write.
  is_log_empty: Bool,
  // Only the windows that start before this are offered. A power failure could reopen the others.
  saved: Start = min_start,
  waiting: Waiters = Waiters.new(),
  joined_count: u64 = 0,
}
  // A checkpoint has no records while the log is empty, so there mustn't be anything to lose.
  claim if @is_log_empty { @handoff.stream.is_blank() }
  claim every method except [log, pack] { matches_log(old @handoff.stream, @handoff.stream) }
  claim every method except [log] { @is_log_empty == old @is_log_empty or State.log called }
  // Only a command or a new lateness changes the stream. Packing only changes how it's laid out.
  claim every method except [
    run,
    add_reading,
    add_numbered_reading,
    advance,
    activate,
    retire,
    set_producer,
    acknowledge,
    set_lateness,
    pack,
  ] { identical(@handoff.stream, old @handoff.stream) }
  claim every method except [set_lateness] { @handoff.stream.seals_like(old @handoff.stream) }
  // No change leaves the watermark behind all of the active producers.
  claim every method {
    if (old @handoff.stream).is_caught_up() { @handoff.stream.is_caught_up() }
  }
  // No window is out until its seal is on disk.
  claim every start, _ in @handoff.leases.held { @is_seal_saved(start) }
  claim every method except [mark_saved] { @saved == old @saved }
  claim @handoff.leases.held.size <= @max_out
  // Only these put a window out, take one back or move a deadline, and their own claims say which.
  claim every method except [
    offer,
    run,
    acknowledge,
    leave,
    expire,
    set_deadline,
    lift_deadline,
    restart_deadline,
  ] { identical(@handoff.leases, old @handoff.leases) }
  claim every method {
    @joined_count >= old @joined_count
      and @ack_timeout == old @ack_timeout
      and @max_ahead == old @max_ahead
      and @max_out == old @max_out
  }

spec fn State.is_seal_saved(self, start: Start) -> Bool { start < @saved }

// Either the stream is unchanged and the log has no new change, or the log has accepted one record,
// which says just what was done.
spec fn matches_log(before: Stream, after: Stream) -> Bool {
  State.log.calls.size <= 1
    and (identical(after, before) or State.log returned true)
    and every State.log(_, record) returned is_accepted {
      if is_accepted { record.leads(before, after) }
    }
}

// `restored` is what the log held, if anything.
pub fn State.new(
  shape: Shape,
  take restored: Stream?,
  ack_timeout: Duration,
  max_ahead: MaxAhead,
) -> State {
  claim result.ack_timeout == ack_timeout and result.max_ahead == max_ahead
  claim any memory.most_windows_out returned most { result.max_out == most }
  claim result.is_log_empty == (old restored is none)
  claim result.saved == min_start and result.handoff.leases.held.is_empty()
  claim if old restored is some(stream) {
    identical(result.handoff.stream, stream)
  } else {
    result.handoff.stream.shape == shape
  }

  is_log_empty = restored is none
  max_out = memory.most_windows_out()
  handoff = Handoff(restored else Stream(shape))
  reserve = Reserve(memory.reserve_size())
  State { handoff, ack_timeout, max_ahead, max_out, reserve, is_log_empty }
}

fn State.join(edit self) -> Consumer {
  // The count never falls, so no two connections get the same number.
  claim result == Consumer(@joined_count) and @joined_count > old @joined_count

  @joined_count = @joined_count.checked_add(1) else panic("there are under 2^64 connections")
  Consumer(@joined_count)
}

fn State.leave(edit self, consumer: Consumer) {
  claim identical(@handoff.stream, old @handoff.stream)
  claim every start: Start {
    @handoff.leases.held.get(start)
      == if (old @handoff).is_out_with(start, consumer) {
        none
      } else {
        (old @handoff.leases.held).get(start)
      }
  }

  @handoff.release(consumer)
  @wake_waiter()
}
