// What each reply has to mean. Only the claims in commands.stet and lending.stet use these, and
// they're kept apart from the code so that one slip can't change both.
part of state

// Whether the sender is the slowest producer, and the windows that a reading would open leave it
// with no more than its share of the reserve.
spec fn State.is_within_share(self, time: Time, sender: Name?) -> Bool {
  producers = @handoff.stream.producers
  count = @handoff.stream.opened_by(time).size
  sender is some(name)
    and producers.known.get(name) is some(producer)
    and producers.is_slowest(name, producer)
    and (count == 0 or (@reserve.debt(name) + count) * producers.active_count() <= @reserve.size)
}

// A command that's refused changes nothing in the stream, and isn't logged.
spec fn refuses_cleanly(reply: Reply, before: Stream, after: Stream) -> Bool {
  if reply is :error(_) { identical(after, before) and State.log never returned true }
}

// The next functions say what each reply means. None of them allows a refusal without its cause,
// except `too_far`, whose cause is claimed by `State.run`.

spec fn answers_reading(
  reply: Reply,
  time: Time,
  value: Value,
  serial: Serial?,
  before: Stream,
  after: Stream,
) -> Bool {
  match reply {
    :ok | :late(_) => after.is_after_reading(before, time, value, serial)
    :error(:too_far) => true
    :error(:full) => config.has_memory_for_growth returned false
    :error(:not_saved) => State.log returned false
    else => false
  }
}

spec fn answers_numbered(
  reply: Reply,
  time: Time,
  value: Value,
  number: Number,
  sender: Name?,
  before: Stream,
  after: Stream,
) -> Bool {
  if sender is some(name) and before.producers.known.get(name) is some(producer) {
    if number <= producer.last {
      reply is :duplicate
    } else {
      answers_reading(reply, time, value, Serial { name, number }, before, after)
    }
  } else {
    reply is :error(:bad_request)
  }
}

spec fn answers_watermark(
  reply: Reply,
  time: Time,
  sender: Name?,
  before: Stream,
  after: Stream,
) -> Bool {
  if reply is :error(:too_far) {
    true
  } else if sender is some(name)
      and before.producers.known.get(name) is some(was)
      and was.is_active {
    raised = Producer { ..was, watermark: max(was.watermark else time, time) }
    answers_change(reply, name, raised, before, after)
  } else if before.producers.any_active() {
    reply is :error(:no_producer)
  } else {
    match reply {
      :watermark(largest) => after.is_after_watermark(before, time) and after.watermark == largest
      :error(:not_saved) => State.log returned false
      else => false
    }
  }
}

spec fn answers_producer(reply: Reply, name: Name, before: Stream, after: Stream) -> Bool {
  was = before.producers.known.get(name)
  active = Producer { watermark: was?.watermark, last: was?.last else 0, is_active: true }
  match reply {
    :producer(named, producer) =>
      named == name and producer == active and sets_producer(name, active, before, after)
    :error(:full) => was is none and config.has_memory_for_growth returned false
    :error(:not_saved) => was != active and State.log returned false
    else => false
  }
}

spec fn answers_retire(reply: Reply, name: Name, before: Stream, after: Stream) -> Bool {
  match before.producers.known.get(name) {
    some(was) => answers_change(reply, name, Producer { ..was, is_active: false }, before, after)
    none => reply is :error(:no_producer)
  }
}

spec fn answers_change(
  reply: Reply,
  name: Name,
  producer: Producer,
  before: Stream,
  after: Stream,
) -> Bool {
  match reply {
    :watermark(watermark) =>
      sets_producer(name, producer, before, after) and after.watermark == watermark
    :error(:not_saved) => before.producers.known.get(name) != producer and State.log returned false
    else => false
  }
}

spec fn sets_producer(name: Name, producer: Producer, before: Stream, after: Stream) -> Bool {
  if before.producers.known.get(name) == producer {
    identical(after, before)
  } else {
    after.is_after_producer(before, name, producer)
  }
}

spec fn answers_slowest(reply: Reply, stream: Stream) -> Bool {
  match reply {
    :producer(name, producer) => stream.producers.is_slowest(name, producer)
    :none_active => every name: Name { not stream.producers.is_active(name) }
    else => false
  }
}

spec fn answers_ack(
  reply: Reply,
  start: Start,
  consumer: Consumer,
  before: Handoff,
  after: Handoff,
) -> Bool {
  any Clock.monotonic returned now {
    is_held = before.lease_at(start, now)?.consumer == consumer
    (every other: Start {
      after.leases.held.get(other)
        == if other == start and reply is :ok { none } else { before.lease_at(other, now) }
    })
      and match reply {
        :ok => is_held and after.stream.is_after_ack(before.stream, start)
        :error(:not_held) => not is_held
        :error(:not_saved) => is_held and State.log returned false
        else => false
      }
  }
}
