// The state that all connections share. A panic in one of these methods would end the server, so
// they have to be proved not to overflow.
must only panic explicitly

import tasks
import server/waiters { Waiters }
import ./aggregate { Value }
import ./handoff { Handoff, Window }
import ./leases { Consumer, Lease }
import ./protocol { Command, Reply, Stats }
import ./shape { Shape, Start, Time }
import ./stream { Stream }

// All consumers wait in one queue.
pub const queue_name = "windows"

pub shared port Shared = State { join, leave, run, offer, answer_waiter, expire }

pub type State {
  handoff: Handoff,
  ack_timeout: Duration,
  waiting: Waiters = Waiters.new(),
  joined_count: u64 = 0,
}

pub fn State.new(shape: Shape, ack_timeout: Duration) -> State {
  State { handoff: Handoff(Stream(shape)), ack_timeout }
}

fn State.join(edit self) -> Consumer {
  @joined_count = @joined_count.checked_add(1) else panic("there are under 2^64 connections")
  Consumer(@joined_count)
}

fn State.leave(edit self, consumer: Consumer) {
  @handoff.release(consumer)
  @wake_waiter()
}

// ## Commands

fn State.run(edit self, command: Command, consumer: Consumer) -> Reply {
  match command {
    :reading(time, value) => @add_reading(time, value)
    :watermark(time) => @advance(time)
    :ack(start) => @acknowledge(start, consumer)
    :stats => :stats(@stats())
  }
}

fn State.add_reading(edit self, time: Time, value: Value) -> Reply {
  missed = @handoff.add(time, value)
  if missed == 0 { :ok } else { :late(missed) }
}

fn State.advance(edit self, time: Time) -> Reply {
  if @handoff.stream.watermark is some(current) and current >= time { return :watermark(current) }
  @handoff.advance(time)
  @wake_waiter()
  :watermark(time)
}

fn State.acknowledge(edit self, start: Start, consumer: Consumer) -> Reply {
  _ = @expire()  // A missed deadline counts even if the timer hasn't run yet.
  if not @handoff.is_out_with(start, consumer) { return :error(:not_held) }
  @handoff.acknowledge(start, consumer)
  :ok
}

fn State.stats(self) -> Stats {
  stream = @handoff.stream
  sealed = stream.sealed_count()
  out = @handoff.leases.held.size
  Stats {
    watermark: stream.watermark,
    late: stream.late_count,
    open: stream.windows.size - sealed,
    ready: sealed - out,
    out,
    acknowledged: stream.acknowledged_count,
  }
}

// ## Waiting for a window

// How many waiters may go ahead. It's never over 1, so that the first gets the oldest window.
fn State.available(self) -> Size {
  if @handoff.oldest_ready() is none { 0 } else { 1 }
}

fn State.wake_waiter(edit self) { @waiting.wake(queue_name, @available()) }

fn State.answer_waiter(edit self, query: waiters.Query) -> waiters.Reply {
  available = @available()
  @waiting.answer(query, _ => available)
}

fn State.offer(edit self, consumer: Consumer) -> Window? {
  _ = @expire()
  @handoff.offer(Lease { consumer, deadline: Clock.monotonic() + @ack_timeout })
}

// ## Deadlines

// Takes back the overdue windows, and returns how long it is until another could be overdue.
fn State.expire(edit self) -> Duration {
  now = Clock.monotonic()
  @handoff.expire(now)
  @wake_waiter()
  if @handoff.leases.soonest() is some((deadline, _)) { deadline - now } else { @ack_timeout }
}

// Runs until it's canceled. Every lease is as long as the others, so a new one can't end before
// this wakes.
pub fn enforce_deadlines() {
  while tasks.sleep(Shared.expire()) is :woke {}
}
