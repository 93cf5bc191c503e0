import ./shape { Shape }

const ann = Consumer(1)
const bo = Consumer(2)

// The windows at 0, 10 and 20 are sealed, and the one at 30 is open.
fn three_sealed() -> Handoff {
  var handoff = Handoff(Stream(Shape { size: 10, slide: 10 }))
  for time in [25, 5, 35, 15] { _ = handoff.add(Time(time), 1) }
  handoff.advance(31)
  handoff
}

fn Handoff.offer_to(edit self, consumer: Consumer, timeout: Duration = 1s) -> Start? {
  @offer(Lease { consumer, deadline: Clock.monotonic() + timeout })?.start
}

test "sealed windows go out oldest first, each to one consumer" {
  var handoff = three_sealed()
  expect [ann, bo, ann, bo].map(consumer => handoff.offer_to(consumer)) == [0, 10, 20, none]
  expect handoff.is_out_with(10, bo) and not handoff.is_out_with(10, ann)
}

test "a late reading doesn't bring back an acknowledged window" {
  var handoff = three_sealed()
  expect handoff.offer_to(ann) == 0
  handoff.acknowledge(0, ann)
  expect handoff.add(5, 1) == 1
  expect not handoff.is_out_with(0, ann)
  expect handoff.stream.windows.keys() == [10, 20, 30]
}

test "a consumer's windows come back when it goes, ahead of newer ones" {
  var handoff = three_sealed()
  expect [ann, bo].map(consumer => handoff.offer_to(consumer)) == [0, 10]
  handoff.release(bo)
  expect handoff.is_out_with(0, ann)
  handoff.release(ann)
  expect [bo, bo, bo, bo].map(consumer => handoff.offer_to(consumer)) == [0, 10, 20, none]
}

test "a window comes back at its deadline, and not before" {
  var handoff = three_sealed()
  now = Clock.monotonic()
  expect handoff.offer_to(ann, 2s) == 0 and handoff.offer_to(ann, 1s) == 10
  handoff.expire(now + 999ms)
  expect handoff.oldest_ready() == 20
  handoff.expire(now + 1s)
  expect handoff.oldest_ready() == 10 and handoff.is_out_with(0, ann)
}
