// The state that all connections share. A panic in one of these methods would end the server, so
// they have to be proved not to overflow.
must only panic explicitly

import tasks
import server/config
import server/waiters { Waiters }
import server/wal
import ./aggregate { Value }
import ./handoff { Handoff, Window }
import ./horizon { MaxAhead }
import ./journal { Record }
import ./leases { Consumer, Lease }
import ./memory
import ./producers { Name, Number, Producer, Serial }
import ./protocol { Command, Reply }
import ./reserve { Reserve }
import ./shape { Lateness, Shape, Start, Time, has_reached, min_start }
import ./stream { Stream }

// All consumers wait in one queue.
pub const queue_name = "windows"

const max_windows_out = 100_000

// A lease takes up to 200 bytes, so this keeps them all to a twentieth of the memory limit.
const memory_limit_per_lease = 4_096

// A checkpoint is made once the readings since the last one come to this many window updates, and
// this many for each window or producer. Saving one costs about ten updates.
const min_updates_per_checkpoint = 1_000_000
const updates_per_saved_record = 100

const seals_moved = tasks.Notify.new()
const packing_due = tasks.Notify.new()

// Borrowed windows come between others, and can leave the stream twice as large as it need be. It's
// packed once that has cost a slow producer a reading.
type Packing = packed | loose | due

pub shared port Shared = State {
  join,
  leave,
  run,
  set_lateness,
  offer,
  has_spare_window,
  has_ready_window,
  holds_any,
  answer_waiter,
  expire,
  lift_deadline,
  restart_deadline,
  first_open,
  saved_before,
  mark_saved,
  has_logged,
  dump,
  added_count,
  is_replay_slow,
  is_packing_due,
  pack,
}

pub type State {
  handoff: Handoff,
  ack_timeout: Duration,
  max_ahead: MaxAhead,
  // How many windows can be out at once.
  max_out: Size,
  reserve: Reserve,
  packing: Packing = :packed,
  // The log gets its first record along with the first change, so a first start needn't write.
  is_log_empty: Bool,
  // Only the windows that start before this are offered. A power failure could reopen the others.
  saved: Start = min_start,
  waiting: Waiters = Waiters.new(),
  joined_count: u64 = 0,
}
  // A checkpoint has no records while the log is empty, so there mustn't be anything to lose.
  claim if @is_log_empty { @handoff.stream.is_blank() }
  claim every method except [log, pack] { matches_log(old @handoff.stream, @handoff.stream) }
  claim every method except [log] { @is_log_empty == old @is_log_empty or State.log called }
  // Only a command or a new lateness changes the stream. Packing only changes how it's laid out.
  claim every method except [
    run,
    add_reading,
    add_numbered_reading,
    advance,
    activate,
    retire,
    set_producer,
    acknowledge,
    set_lateness,
    pack,
  ] { identical(@handoff.stream, old @handoff.stream) }
  claim every method except [set_lateness] { @handoff.stream.seals_like(old @handoff.stream) }
  // No change leaves the watermark behind all of the active producers.
  claim every method {
    if (old @handoff.stream).is_caught_up() { @handoff.stream.is_caught_up() }
  }
  // No window is out until its seal is on disk.
  claim every start, _ in @handoff.leases.held { @is_seal_saved(start) }
  claim every method except [mark_saved] { @saved == old @saved }
  claim @handoff.leases.held.size <= @max_out
  // Only these put a window out, take one back or move a deadline, and their own claims say which.
  claim every method except [
    offer,
    run,
    acknowledge,
    leave,
    expire,
    set_deadline,
    lift_deadline,
    restart_deadline,
  ] { identical(@handoff.leases, old @handoff.leases) }
  claim every method {
    @joined_count >= old @joined_count
      and @ack_timeout == old @ack_timeout
      and @max_ahead == old @max_ahead
      and @max_out == old @max_out
  }

spec fn State.is_seal_saved(self, start: Start) -> Bool { start < @saved }

// Either the stream is unchanged and the log has no new change, or the log has accepted one record,
// which says just what was done.
spec fn matches_log(before: Stream, after: Stream) -> Bool {
  State.log.calls.size <= 1
    and (identical(after, before) or State.log returned true)
    and every State.log(_, record) returned is_accepted {
      if is_accepted { record.leads(before, after) }
    }
}

// Windows are still offered when memory is short, since that's how it gets freed. So their leases
// have to fit in the memory that readings can't take.
fn max_out_within(memory_limit: Int?) -> Size {
  claim 1 <= result <= 100_000
  claim result == 100_000 or (memory_limit is some(limit) and limit < 400 << 20)

  bytes = memory_limit else return max_windows_out
  (bytes / memory_limit_per_lease).clamp(1, max_windows_out)
}

// `restored` is what the log held, if anything.
pub fn State.new(
  shape: Shape,
  take restored: Stream?,
  ack_timeout: Duration,
  max_ahead: MaxAhead,
  memory_limit: Int?,
) -> State {
  claim result.ack_timeout == ack_timeout and result.max_out == max_out_within(memory_limit)
  claim result.max_ahead == max_ahead
  claim result.is_log_empty == (old restored is none)
  claim result.saved == min_start and result.handoff.leases.held.is_empty()
  claim if old restored is some(stream) {
    identical(result.handoff.stream, stream)
  } else {
    result.handoff.stream.shape == shape
  }

  is_log_empty = restored is none
  max_out = max_out_within(memory_limit)
  handoff = Handoff(restored else Stream(shape))
  reserve = Reserve(memory.reserve_size())
  State { handoff, ack_timeout, max_ahead, max_out, reserve, is_log_empty }
}

fn State.join(edit self) -> Consumer {
  // The count never falls, so no two connections get the same number.
  claim result == Consumer(@joined_count) and @joined_count > old @joined_count

  @joined_count = @joined_count.checked_add(1) else panic("there are under 2^64 connections")
  Consumer(@joined_count)
}

fn State.leave(edit self, consumer: Consumer) {
  claim identical(@handoff.stream, old @handoff.stream)
  claim every start: Start {
    @handoff.leases.held.get(start)
      == if (old @handoff).is_out_with(start, consumer) {
        none
      } else {
        (old @handoff.leases.held).get(start)
      }
  }

  @handoff.release(consumer)
  @wake_waiter()
}

// ## Commands

// `sender` is the name that the connection speaks for, if it has given one. The reply mustn't be
// sent until `wait_until_saved` has returned true.
fn State.run(edit self, command: Command, consumer: Consumer, sender: Name?) -> Reply {
  claim refuses_cleanly(result, old @handoff.stream, @handoff.stream)
  claim match command {
    :reading(time, value, none) =>
      answers_reading(result, time, value, none, old @handoff.stream, @handoff.stream)
    :reading(time, value, some(number)) =>
      answers_numbered(result, time, value, number, sender, old @handoff.stream, @handoff.stream)
    :watermark(time) =>
      answers_watermark(result, time, sender, old @handoff.stream, @handoff.stream)
    :producer(name) => answers_producer(result, name, old @handoff.stream, @handoff.stream)
    :retire(name) => answers_retire(result, name, old @handoff.stream, @handoff.stream)
    :slowest => answers_slowest(result, @handoff.stream) and identical(self, old self)
    :ack(start) => answers_ack(result, start, consumer, old @handoff, @handoff)
    :stats =>
      result is :stats(stats) and @handoff.is_counted_by(stats) and identical(self, old self)
  }

  claim command is :ack(_) or identical(@handoff.leases, old @handoff.leases)

  // A time is refused as too far exactly when it is. Only a reading's number is looked at first.
  claim if command is :reading(time, _, _) | :watermark(time)
      and result is not :duplicate | :error(:bad_request) {
    any Clock.now returned now {
      (result is :error(:too_far)) == @max_ahead.refuses(time, old @handoff.stream.watermark, now)
    }
  }

  // These leave no trace, not even the shape that begins a log.
  claim if result is :duplicate | :error(:too_far | :no_producer | :bad_request) {
    identical(self, old self) and State.log never called
  }

  // No command brings in a watermark, the server's or a producer's, that's further past the clock
  // than is allowed. One that's already held isn't judged again.
  claim every time: Time {
    if @max_ahead is :limit(ahead)
        and @handoff.stream.has_watermark_from(time)
        and not (old @handoff.stream).has_watermark_from(time) {
      any Clock.now returned now { time * 1_000 <= now.micros() + ahead.micros() }
    }
  }

  // The producer that holds the watermark back isn't refused for memory while it's within its
  // share, unless even the reserve has no room.
  claim if command is :reading(time, _, _) and result is :error(:full) {
    not (old self).is_within_share(time, sender) or memory.has_room_to_lend returned false
  }

  // The n of `LATE n` is how many of the reading's windows were sealed, and `OK` means none.
  claim if command is :reading(time, _, _) and result is not :duplicate | :error(_) {
    missed = @handoff.stream.shape.windows_of(time).count(start => @handoff.stream.is_sealed(start))
    if missed == 0 { result is :ok } else { result is :late(count) and count == missed }
  }

  match command {
    :reading(time, value, none) => @add_reading(time, value, none, sender)
    :reading(time, value, some(number)) => @add_numbered_reading(time, value, number, sender)
    :watermark(time) => @advance(time, sender)
    :producer(name) => @activate(name)
    :retire(name) => @retire(name)
    :slowest => match @handoff.stream.producers.slowest() {
      some((name, producer)) => :producer(name, producer)
      none => :none_active
    }
    :ack(start) => @acknowledge(start, consumer)
    :stats => :stats(@handoff.stats())
  }
}

// Whether the sender is the slowest producer, and the windows that a reading would open leave it
// with no more than its share of the reserve.
spec fn State.is_within_share(self, time: Time, sender: Name?) -> Bool {
  producers = @handoff.stream.producers
  count = @handoff.stream.opened_by(time).size
  sender is some(name)
    and producers.known.get(name) is some(producer)
    and producers.is_slowest(name, producer)
    and (count == 0 or (@reserve.debt(name) + count) * producers.active_count() <= @reserve.size)
}

// A command that's refused changes nothing in the stream, and isn't logged.
spec fn refuses_cleanly(reply: Reply, before: Stream, after: Stream) -> Bool {
  if reply is :error(_) { identical(after, before) and State.log never returned true }
}

// The next functions say what each reply means. None of them allows a refusal without its cause,
// except `too_far`, whose cause is claimed above.

spec fn answers_reading(
  reply: Reply,
  time: Time,
  value: Value,
  serial: Serial?,
  before: Stream,
  after: Stream,
) -> Bool {
  match reply {
    :ok | :late(_) => after.is_after_reading(before, time, value, serial)
    :error(:too_far) => true
    :error(:full) => config.has_memory_for_growth returned false
    :error(:not_saved) => State.log returned false
    else => false
  }
}

spec fn answers_numbered(
  reply: Reply,
  time: Time,
  value: Value,
  number: Number,
  sender: Name?,
  before: Stream,
  after: Stream,
) -> Bool {
  if sender is some(name) and before.producers.known.get(name) is some(producer) {
    if number <= producer.last {
      reply is :duplicate
    } else {
      answers_reading(reply, time, value, Serial { name, number }, before, after)
    }
  } else {
    reply is :error(:bad_request)
  }
}

spec fn answers_watermark(
  reply: Reply,
  time: Time,
  sender: Name?,
  before: Stream,
  after: Stream,
) -> Bool {
  if reply is :error(:too_far) {
    true
  } else if sender is some(name)
      and before.producers.known.get(name) is some(was)
      and was.is_active {
    raised = Producer { ..was, watermark: max(was.watermark else time, time) }
    answers_change(reply, name, raised, before, after)
  } else if before.producers.any_active() {
    reply is :error(:no_producer)
  } else {
    match reply {
      :watermark(largest) => after.is_after_watermark(before, time) and after.watermark == largest
      :error(:not_saved) => State.log returned false
      else => false
    }
  }
}

spec fn answers_producer(reply: Reply, name: Name, before: Stream, after: Stream) -> Bool {
  was = before.producers.known.get(name)
  active = Producer { watermark: was?.watermark, last: was?.last else 0, is_active: true }
  match reply {
    :producer(named, producer) =>
      named == name and producer == active and sets_producer(name, active, before, after)
    :error(:full) => was is none and config.has_memory_for_growth returned false
    :error(:not_saved) => was != active and State.log returned false
    else => false
  }
}

spec fn answers_retire(reply: Reply, name: Name, before: Stream, after: Stream) -> Bool {
  match before.producers.known.get(name) {
    some(was) => answers_change(reply, name, Producer { ..was, is_active: false }, before, after)
    none => reply is :error(:no_producer)
  }
}

spec fn answers_change(
  reply: Reply,
  name: Name,
  producer: Producer,
  before: Stream,
  after: Stream,
) -> Bool {
  match reply {
    :watermark(watermark) =>
      sets_producer(name, producer, before, after) and after.watermark == watermark
    :error(:not_saved) => before.producers.known.get(name) != producer and State.log returned false
    else => false
  }
}

spec fn sets_producer(name: Name, producer: Producer, before: Stream, after: Stream) -> Bool {
  if before.producers.known.get(name) == producer {
    identical(after, before)
  } else {
    after.is_after_producer(before, name, producer)
  }
}

spec fn answers_slowest(reply: Reply, stream: Stream) -> Bool {
  match reply {
    :producer(name, producer) => stream.producers.is_slowest(name, producer)
    :none_active => every name: Name { not stream.producers.is_active(name) }
    else => false
  }
}

spec fn answers_ack(
  reply: Reply,
  start: Start,
  consumer: Consumer,
  before: Handoff,
  after: Handoff,
) -> Bool {
  any Clock.monotonic returned now {
    is_held = before.lease_at(start, now)?.consumer == consumer
    (every other: Start {
      after.leases.held.get(other)
        == if other == start and reply is :ok { none } else { before.lease_at(other, now) }
    })
      and match reply {
        :ok => is_held and after.stream.is_after_ack(before.stream, start)
        :error(:not_held) => not is_held
        :error(:not_saved) => is_held and State.log returned false
        else => false
      }
  }
}

fn State.is_too_far(self, time: Time) -> Bool {
  @max_ahead.refuses(time, @handoff.stream.watermark, Clock.now())
}

// Only a slow producer's readings are taken when memory is short, since nothing can be sealed
// without them. Returns the windows that the reading would open, or none if it's refused.
fn State.windows_to_lend(edit self, time: Time, sender: Name?) -> List<Start>? {
  claim identical(self, State { ..old self, packing: @packing })
  claim if result is none and @is_within_share(time, sender) {
    memory.has_room_to_lend returned false
  }

  name = try sender
  if not @handoff.stream.producers.is_slow(name) { return none }
  opened = @handoff.stream.opened_by(time)
  if opened.is_empty() { return opened }
  if not @reserve.can_lend(name, opened.size, @handoff.stream.producers.active_count()) {
    return none
  }

  if memory.has_room_to_lend(@handoff.stream, opened.size) { return opened }
  if @packing is :loose {
    @packing = :due
    packing_due.wake_all()
  }

  none
}

fn State.add_reading(edit self, time: Time, value: Value, serial: Serial?, sender: Name?) -> Reply {
  proved require if serial is some(given) { @handoff.stream.producers.is_new(given) }

  if @is_too_far(time) { return :error(:too_far) }
  var borrowed = List<Start>()
  if memory.is_short(@handoff.stream) {
    borrowed = @windows_to_lend(time, sender) else return :error(:full)
  }

  record: Record = if serial is some(given) {
    :numbered_reading(time, value, given)
  } else {
    :reading(time, value)
  }

  if not @log(record) { return :error(:not_saved) }
  missed = @handoff.add(time, value, serial)
  if sender is some(name) and not borrowed.is_empty() {
    @reserve.lend(name, borrowed)
    if @packing is :packed { @packing = :loose }
  }

  if missed == 0 { :ok } else { :late(missed) }
}

fn State.add_numbered_reading(
  edit self,
  time: Time,
  value: Value,
  number: Number,
  sender: Name?,
) -> Reply {
  if sender is some(name) and @producer(name) is some(producer) {
    if number <= producer.last { return :duplicate }
    @add_reading(time, value, Serial { name, number }, sender)
  } else {
    :error(:bad_request)
  }
}

fn State.advance(edit self, time: Time, sender: Name?) -> Reply {
  claim refuses_cleanly(result, old @handoff.stream, @handoff.stream)
  claim answers_watermark(result, time, sender, old @handoff.stream, @handoff.stream)

  if @is_too_far(time) { return :error(:too_far) }
  if sender is some(name) and @producer(name) is some(producer) and producer.is_active {
    raised = Producer { ..producer, watermark: max(producer.watermark else time, time) }
    if not @set_producer(name, raised) { return :error(:not_saved) }
  } else if @handoff.stream.producers.any_active() {
    return :error(:no_producer)
  } else if not has_reached(@watermark(), time) {
    if not @log(:watermark(time)) { return :error(:not_saved) }
    @handoff.advance(time)
    seals_moved.wake_all()
  }

  :watermark(@watermark())
}

fn State.activate(edit self, name: Name) -> Reply {
  claim refuses_cleanly(result, old @handoff.stream, @handoff.stream)
  claim answers_producer(result, name, old @handoff.stream, @handoff.stream)

  known = @producer(name)
  if known is none and memory.is_short(@handoff.stream) { return :error(:full) }
  producer = Producer { ..(known else Producer {}), is_active: true }
  if not @set_producer(name, producer) { return :error(:not_saved) }
  :producer(name, producer)
}

fn State.retire(edit self, name: Name) -> Reply {
  claim refuses_cleanly(result, old @handoff.stream, @handoff.stream)
  claim answers_retire(result, name, old @handoff.stream, @handoff.stream)

  producer = @producer(name) else return :error(:no_producer)
  if not @set_producer(name, Producer { ..producer, is_active: false }) {
    return :error(:not_saved)
  }

  :watermark(@watermark())
}

fn State.producer(self, name: Name) -> Producer? { @handoff.stream.producers.known.get(name) }

// Returns false if the log refused the change.
fn State.set_producer(edit self, name: Name, producer: Producer) -> Bool {
  proved require producer.follows(@producer(name))

  if @producer(name) == producer { return true }
  if not @log(:producer(name, producer)) { return false }
  @handoff.set_producer(name, producer)
  seals_moved.wake_all()
  true
}

fn State.acknowledge(edit self, start: Start, consumer: Consumer) -> Reply {
  claim refuses_cleanly(result, old @handoff.stream, @handoff.stream)
  claim answers_ack(result, start, consumer, old @handoff, @handoff)

  _ = @expire()  // A missed deadline counts even if the timer hasn't run yet.
  if not @handoff.is_out_with(start, consumer) { return :error(:not_held) }
  if not @log(:ack(start)) { return :error(:not_saved) }
  @handoff.acknowledge(start, consumer)
  @reserve.give_back(start)
  @wake_waiter()
  :ok
}

// ## Packing

fn State.is_packing_due(self) -> Bool { @packing is :due }

fn State.pack(edit self) {
  claim @handoff.stream.is_same_as(old @handoff.stream) and State.log never called

  @handoff.pack()
  @packing = :packed
}

// Runs until it's canceled.
pub fn pack_when_due() {
  while packing_due.wait_until(() => Shared.is_packing_due()) { Shared.pack() }
}

// ## The lateness

// Returns false if the log refused the change.
fn State.set_lateness(edit self, lateness: Lateness) -> Bool {
  claim result == State.log returned true
  claim if result {
    @handoff.stream.is_after_lateness(old @handoff.stream, lateness)
  } else {
    identical(@handoff.stream, old @handoff.stream)
  }

  if not @log(:lateness(lateness)) { return false }
  @handoff.set_lateness(lateness)
  seals_moved.wake_all()
  true
}

// Changes the lateness, and waits until that's on disk. If it returns false, a restart may or may
// not have the change.
pub fn save_lateness(lateness: Lateness) -> Bool {
  claim if result { Shared.set_lateness(lateness) returned true }
  claim if result {
    after Shared.set_lateness returned _ { wait_until_saved returned true }
  }

  Shared.set_lateness(lateness) and wait_until_saved()
}

// ## Saving

// Returns false if the log refused the record. Otherwise, apply the change in the same method.
fn State.log(edit self, record: Record) -> Bool {
  proved require record is not :shape(_)

  // An empty log gets the shape first. Nothing else is written, and nothing twice.
  claim before journal.write(written) {
    if old @is_log_empty and journal.write never called {
      written == :shape(old @handoff.stream.shape)
    } else {
      written == record and journal.write(record) never called and journal.write never failed
    }
  }

  claim result == journal.write(record) returned _
  claim result or journal.write failed _
  claim @is_log_empty == (old @is_log_empty and journal.write never returned _)
  claim identical(self, State { ..old self, is_log_empty: @is_log_empty })

  if @is_log_empty {
    journal.write(:shape(@handoff.stream.shape)) catch _ { return false }
    @is_log_empty = false
  }

  journal.write(record) catch _ { return false }
  true
}

fn State.has_logged(self) -> Bool { not @is_log_empty }

// Whether the log has records, and they're all on disk. It doesn't wait for a sync.
pub fn has_saved_data() -> Bool {
  Shared.has_logged() and tasks.limit_waits(0s, () => wal.wait_synced(wal.last_seq()))
}

fn State.dump(self, checkpoint: wal.Checkpoint) {
  claim before journal.dump(stream, _) { identical(stream, @handoff.stream) }
  claim journal.dump.calls.size == if @is_log_empty { 0 } else { 1 }

  if not @is_log_empty {
    journal.dump(@handoff.stream, encoded => {
      claim wal.Checkpoint.put(record: encoded) called and wal.Checkpoint.put.calls.size == 1

      checkpoint.put(encoded)
    })
  }
}

// Syncs the log and makes its checkpoints, until it's canceled.
pub fn run_log_writer() {
  wal.run_writer(
    checkpoint => {
      Shared.dump(checkpoint)
      true
    },
    encoded => journal.decode(encoded) is not none,
  )
}

fn State.added_count(self) -> u64 { @handoff.stream.added_count }

// Whether the readings after the first `covered` take much longer to replay than a checkpoint
// would.
fn State.is_replay_slow(self, covered: u64) -> Bool {
  updates = (i128(@added_count()) - covered) * @handoff.stream.shape.overlap()
  records = i128(@handoff.stream.windows.size) + @handoff.stream.producers.known.size
  updates >= min_updates_per_checkpoint and updates >= records * updates_per_saved_record
}

// Runs until it's canceled. The log times its own checkpoints by its size and age, and doesn't know
// that one short record can update 100,000 windows.
pub fn keep_replay_short() {
  var covered: u64 = 0
  while tasks.sleep(1s) is :woke {
    if not Shared.is_replay_slow(covered) { continue }
    covered = Shared.added_count()
    _ = wal.checkpoint_now()  // If it fails, the next try comes after as many readings again.
  }
}

fn State.watermark(self) -> Time? {
  claim result == @handoff.stream.watermark

  @handoff.stream.watermark
}

fn State.first_open(self) -> Start {
  claim every start: Start { @handoff.stream.is_sealed(start) == (start < result) }

  @handoff.stream.first_open()
}

fn State.saved_before(self) -> Start { @saved }

fn State.mark_saved(edit self, first_open: Start) {
  claim @saved == max(old @saved, first_open)

  @saved = max(@saved, first_open)
  @wake_waiter()
}

// Waits until every change so far is on disk, and then lets the windows that they sealed go out.
// If it returns false, a restart may or may not have those changes.
pub fn wait_until_saved() -> Bool {
  claim if result {
    any wal.last_seq returned seq { wal.wait_synced(seq) returned true }
  } else {
    wal.wait_synced returned false
  }

  // The seals are read first, so the records that made them are among those that are synced.
  claim before Shared.mark_saved(start) {
    Shared.first_open returned start
      and after Shared.first_open returned _ {
        any wal.last_seq returned seq { wal.wait_synced(seq) returned true }
      }
  }

  first_open = Shared.first_open()
  if not wal.wait_synced(wal.last_seq()) { return false }
  Shared.mark_saved(first_open)
  true
}

// Runs until it's canceled. It releases the windows that no connection is waiting to save, as after
// a restart, or when a producer's wait for the disk has failed.
pub fn release_saved_windows() {
  while seals_moved.wait_until(() => Shared.saved_before() != Shared.first_open()) {
    if not wait_until_saved() and tasks.sleep(100ms) is not :woke { return }
  }
}

// ## Waiting for a window

spec fn State.can_offer(self) -> Bool {
  @handoff.leases.held.size < @max_out
    and any start: Start { @handoff.is_ready(start) and @is_seal_saved(start) }
}

// How many waiters may go ahead. It's never over 1, so that the first gets the oldest window.
fn State.available(self) -> Size {
  claim result <= 1
  claim (result == 1) == @can_offer()

  if @handoff.leases.held.size >= @max_out { return 0 }
  start = @handoff.oldest_ready() else return 0
  if start < @saved { 1 } else { 0 }
}

// Whether a window is ready that nobody is waiting for.
fn State.has_spare_window(self) -> Bool { @available() == 1 and @waiting.first(queue_name) is none }

// Whether any window is waiting for a consumer, even one that can't be offered yet.
fn State.has_ready_window(self) -> Bool {
  claim result == any start: Start { @handoff.is_ready(start) }

  @handoff.oldest_ready() is not none
}

fn State.wake_waiter(edit self) { @waiting.wake(queue_name, @available()) }

fn State.answer_waiter(edit self, query: waiters.Query) -> waiters.Reply {
  available = @available()
  @waiting.answer(query, _ => available)
}

fn State.offer(edit self, consumer: Consumer) -> Window? {
  claim identical(@handoff.stream, old @handoff.stream)
  claim if result is none { not @can_offer() }

  // It's the oldest that's ready, with all of its readings, and the consumer has the full timeout.
  claim if result is some(window) {
    @is_seal_saved(window.start)
      and window.end == window.start + @handoff.stream.shape.size
      and @handoff.stream.windows.get(window.start) == window.aggregate
      and (every other: Start {
        if @handoff.is_ready(other) { window.start < other }
      })
      and last Clock.monotonic returned now
      and @handoff.leases.held.get(window.start) == Lease { consumer, deadline: now + @ack_timeout }
  }

  // No other consumer loses a window before its deadline, or keeps one after it.
  claim any Clock.monotonic returned now {
    every start: Start {
      kept = (old @handoff).lease_at(start, now)
      if result?.start == start { kept is none } else { @handoff.leases.held.get(start) == kept }
    }
  }

  _ = @expire()
  if @available() == 0 { return none }
  @handoff.offer(Lease { consumer, deadline: Clock.monotonic() + @ack_timeout })
}

fn State.holds_any(self, consumer: Consumer) -> Bool {
  @handoff.leases.any_held_by(consumer) is not none
}

// ## Deadlines

// These two return false, and do nothing, unless the consumer could acknowledge the window now.
fn State.lift_deadline(edit self, consumer: Consumer, start: Start) -> Bool {
  claim moves_deadline(result, consumer, start, forever, old @handoff, @handoff)

  @set_deadline(consumer, start, forever)
}

fn State.restart_deadline(edit self, consumer: Consumer, start: Start) -> Bool {
  claim moves_deadline(result, consumer, start, @ack_timeout, old @handoff, @handoff)

  @set_deadline(consumer, start, @ack_timeout)
}

fn State.set_deadline(edit self, consumer: Consumer, start: Start, timeout: Duration) -> Bool {
  claim moves_deadline(result, consumer, start, timeout, old @handoff, @handoff)

  now = Clock.monotonic()
  lease = @handoff.leases.held.get(start) else return false
  if lease.consumer != consumer or lease.deadline <= now { return false }
  @handoff.set_deadline(start, Lease { consumer, deadline: now + timeout })
  true
}

// Only a window's own consumer can move its deadline, and only before that has come.
spec fn moves_deadline(
  is_moved: Bool,
  consumer: Consumer,
  start: Start,
  timeout: Duration,
  before: Handoff,
  after: Handoff,
) -> Bool {
  any Clock.monotonic returned now {
    is_moved == (before.lease_at(start, now)?.consumer == consumer) and every other: Start {
      after.leases.held.get(other)
        == if is_moved and other == start {
          Lease { consumer, deadline: now + timeout }
        } else {
          before.leases.held.get(other)
        }
    }
  }
}

// Takes back the overdue windows, and returns how long it is until another could be overdue.
fn State.expire(edit self) -> Duration {
  claim identical(@handoff.stream, old @handoff.stream)
  claim Clock.monotonic.calls.size == 1
  claim any Clock.monotonic returned now {
    (every start: Start {
      @handoff.leases.held.get(start) == (old @handoff).lease_at(start, now)
    }) and every _, lease in @handoff.leases.held { result <= lease.deadline - now }
  }

  claim result <= @ack_timeout
  claim if @handoff.leases.held.is_empty() { result == @ack_timeout }

  now = Clock.monotonic()
  @handoff.expire(now)
  @wake_waiter()
  (deadline, _) = @handoff.leases.soonest() else return @ack_timeout
  min(deadline - now, @ack_timeout)
}

// Runs until it's canceled. A new deadline is at least the timeout away, so it can't come before
// this wakes.
pub fn enforce_deadlines() {
  while tasks.sleep(Shared.expire()) is :woke {}
}
