// Carries out each command, which is any request but NEXT.
part of state

// `sender` is the name that the connection speaks for, if it has given one. The reply mustn't be
// sent until `wait_until_saved` has returned true.
fn State.run(edit self, command: Command, consumer: Consumer, sender: Name?) -> Reply {
  claim refuses_cleanly(result, old @handoff.stream, @handoff.stream)
  claim match command {
    :reading(time, value, none) =>
      answers_reading(result, time, value, none, old @handoff.stream, @handoff.stream)
    :reading(time, value, some(number)) =>
      answers_numbered(result, time, value, number, sender, old @handoff.stream, @handoff.stream)
    :watermark(time) =>
      answers_watermark(result, time, sender, old @handoff.stream, @handoff.stream)
    :producer(name) => answers_producer(result, name, old @handoff.stream, @handoff.stream)
    :retire(name) => answers_retire(result, name, old @handoff.stream, @handoff.stream)
    :slowest => answers_slowest(result, @handoff.stream) and identical(self, old self)
    :ack(start) => answers_ack(result, start, consumer, old @handoff, @handoff)
    :stats =>
      result is :stats(stats) and @handoff.is_counted_by(stats) and identical(self, old self)
  }

  claim command is :ack(_) or identical(@handoff.leases, old @handoff.leases)

  // A time is refused as too far exactly when it is. Only a reading's number is looked at first.
  claim if command is :reading(time, _, _) | :watermark(time)
      and result is not :duplicate | :error(:bad_request) {
    any Clock.now returned now {
      (result is :error(:too_far)) == @max_ahead.refuses(time, old @handoff.stream.watermark, now)
    }
  }

  // These leave no trace, not even the shape that begins a log.
  claim if result is :duplicate | :error(:too_far | :no_producer | :bad_request) {
    identical(self, old self) and State.log never called
  }

  // No command brings in a watermark, the server's or a producer's, that's further past the clock
  // than is allowed. One that's already held isn't judged again.
  claim every time: Time {
    if @max_ahead is :limit(ahead)
        and @handoff.stream.has_watermark_from(time)
        and not (old @handoff.stream).has_watermark_from(time) {
      any Clock.now returned now { time * 1_000 <= now.micros() + ahead.micros() }
    }
  }

  // The producer that holds the watermark back isn't refused for memory while it's within its
  // share, unless even the reserve has no room.
  claim if command is :reading(time, _, _) and result is :error(:full) {
    not (old self).is_within_share(time, sender) or memory.has_room_to_lend returned false
  }

  // The n of `LATE n` is how many of the reading's windows were sealed, and `OK` means none.
  claim if command is :reading(time, _, _) and result is not :duplicate | :error(_) {
    missed = @handoff.stream.shape.windows_of(time).count(start => @handoff.stream.is_sealed(start))
    if missed == 0 { result is :ok } else { result is :late(count) and count == missed }
  }

  match command {
    :reading(time, value, none) => @add_reading(time, value, none, sender)
    :reading(time, value, some(number)) => @add_numbered_reading(time, value, number, sender)
    :watermark(time) => @advance(time, sender)
    :producer(name) => @activate(name)
    :retire(name) => @retire(name)
    :slowest => match @handoff.stream.producers.slowest() {
      some((name, producer)) => :producer(name, producer)
      none => :none_active
    }
    :ack(start) => @acknowledge(start, consumer)
    :stats => :stats(@handoff.stats())
  }
}

fn State.is_too_far(self, time: Time) -> Bool {
  @max_ahead.refuses(time, @handoff.stream.watermark, Clock.now())
}

fn State.add_reading(edit self, time: Time, value: Value, serial: Serial?, sender: Name?) -> Reply {
  proved require if serial is some(given) { @handoff.stream.producers.is_new(given) }

  if @is_too_far(time) { return :error(:too_far) }
  var borrowed = List<Start>()
  if memory.is_short(@handoff.stream) {
    match @loan_for(time, sender) {
      :granted(starts) => borrowed = starts
      :denied => return :error(:full)
      :no_room => {
        @schedule_packing()
        return :error(:full)
      }
    }
  }

  record: Record = if serial is some(given) {
    :numbered_reading(time, value, given)
  } else {
    :reading(time, value)
  }

  if not @log(record) { return :error(:not_saved) }
  missed = @handoff.add(time, value, serial)
  if sender is some(name) and not borrowed.is_empty() { @lend(name, borrowed) }
  if missed == 0 { :ok } else { :late(missed) }
}

fn State.add_numbered_reading(
  edit self,
  time: Time,
  value: Value,
  number: Number,
  sender: Name?,
) -> Reply {
  if sender is some(name) and @producer(name) is some(producer) {
    if number <= producer.last { return :duplicate }
    @add_reading(time, value, Serial { name, number }, sender)
  } else {
    :error(:bad_request)
  }
}

fn State.advance(edit self, time: Time, sender: Name?) -> Reply {
  claim refuses_cleanly(result, old @handoff.stream, @handoff.stream)
  claim answers_watermark(result, time, sender, old @handoff.stream, @handoff.stream)

  if @is_too_far(time) { return :error(:too_far) }
  if sender is some(name) and @producer(name) is some(producer) and producer.is_active {
    raised = Producer { ..producer, watermark: max(producer.watermark else time, time) }
    if not @set_producer(name, raised) { return :error(:not_saved) }
  } else if @handoff.stream.producers.any_active() {
    return :error(:no_producer)
  } else if not has_reached(@watermark(), time) {
    if not @log(:watermark(time)) { return :error(:not_saved) }
    @handoff.advance(time)
    seals_moved.wake_all()
  }

  :watermark(@watermark())
}

fn State.activate(edit self, name: Name) -> Reply {
  claim refuses_cleanly(result, old @handoff.stream, @handoff.stream)
  claim answers_producer(result, name, old @handoff.stream, @handoff.stream)

  known = @producer(name)
  if known is none and memory.is_short(@handoff.stream) { return :error(:full) }
  producer = Producer { ..(known else Producer {}), is_active: true }
  if not @set_producer(name, producer) { return :error(:not_saved) }
  :producer(name, producer)
}

fn State.retire(edit self, name: Name) -> Reply {
  claim refuses_cleanly(result, old @handoff.stream, @handoff.stream)
  claim answers_retire(result, name, old @handoff.stream, @handoff.stream)

  producer = @producer(name) else return :error(:no_producer)
  if not @set_producer(name, Producer { ..producer, is_active: false }) {
    return :error(:not_saved)
  }

  :watermark(@watermark())
}

fn State.watermark(self) -> Time? {
  claim result == @handoff.stream.watermark

  @handoff.stream.watermark
}

fn State.producer(self, name: Name) -> Producer? { @handoff.stream.producers.known.get(name) }

// Returns false if the log refused the change.
fn State.set_producer(edit self, name: Name, producer: Producer) -> Bool {
  proved require producer.follows(@producer(name))

  if @producer(name) == producer { return true }
  if not @log(:producer(name, producer)) { return false }
  @handoff.set_producer(name, producer)
  seals_moved.wake_all()
  true
}

fn State.acknowledge(edit self, start: Start, consumer: Consumer) -> Reply {
  claim refuses_cleanly(result, old @handoff.stream, @handoff.stream)
  claim answers_ack(result, start, consumer, old @handoff, @handoff)

  _ = @expire()  // A missed deadline counts even if the timer hasn't run yet.
  if not @handoff.is_out_with(start, consumer) { return :error(:not_held) }
  if not @log(:ack(start)) { return :error(:not_saved) }
  @handoff.acknowledge(start, consumer)
  @reserve.give_back(start)
  @wake_waiter()
  :ok
}
