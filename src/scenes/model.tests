// Compares the whole server with a slow model that keeps every reading. The model is written from
// SPEC.md, README.md and the tickets, and calls none of the server's code.
import server/scenarios { close, main_host, move_clock, wait, write_bytes }
import ./helpers { Stop, now_ms, restart_after, send, wait_for_checkpoint, with_server, year_2100 }

with scenarios

const size = 4
const slide = 2
const lateness = 1
const window_flags = "--size {size}ms --slide {slide}ms"
const first_flags = "{window_flags} --lateness {lateness}ms"

// The deadline is 15 s. A pause is 10 s and the other actions take under 5 s in all, so a window is
// overdue at its second pause.
type Actions = List<Action> where it.size <= 24

type Instant = Int where -3 <= it <= 9
type Name = ann | bo

type Action =
  | reading(time: Instant, value: i8)
  | watermark(Instant)
  | next(Name)
  | ack(Name, start: Instant)
  | ack_oldest_out(Name)
  | disconnect(Name)
  | pause
  | checkpoint
  | restart
  | restart_with(Lateness?, Stop)

type Lateness = Int where 0 <= it <= 6

data Entry { start: Int, value: Int }
data Out { start: Int, holder: Name, pauses: Int = 0 }

type Model {
  entries: List<Entry> = [],
  watermark: Int? = none,
  lateness: Int = lateness,
  // The watermark and the lateness that each earlier server stopped with.
  earlier: List<(Int?, Int)> = [],
  has_producers: Bool = false,
  late: Int = 0,
  out: List<Out> = [],
  acknowledged: List<Int> = [],
}

fn Model.is_sealed(self, start: Int) -> Bool {
  (@earlier + [(@watermark, @lateness)]).any(
    ((watermark, allowed)) => watermark is some(time) and time > start + size + allowed
  )
}

fn Model.restart_with(edit self, given: Int?) {
  has_data = not @entries.is_empty() or @watermark is not none or @has_producers
  @earlier.push((@watermark, @lateness))
  @lateness = given else (if has_data { @lateness } else { 0 })
  @out.clear()
}

fn Model.starts(self) -> List<Int> { Set.of(@entries.map(entry => entry.start)).keys().sorted() }

fn Model.ready(self) -> List<Int> {
  @starts().filter(
    start => @is_sealed(start)
      and not @acknowledged.has(start)
      and @out.all(out => out.start != start)
  )
}

fn Model.reading(edit self, time: Int, value: Int) -> Text {
  var missed = 0
  for start in time - 20..time + 20 {
    if start % slide != 0 or time < start or time >= start + size { continue }
    if @is_sealed(start) { missed += 1 } else { @entries.push(Entry { start, value }) }
  }

  if missed == 0 { return "OK" }
  @late += 1
  "LATE {missed}"
}

fn Model.advance(edit self, time: Int) -> Text {
  largest = max(@watermark else time, time)
  @watermark = largest
  "OK {largest}"
}

fn Model.next(edit self, holder: Name) -> Text {
  start = @ready().min() else return "NONE"
  @out.push(Out { start, holder })
  values = @entries.filter(entry => entry.start == start).map(entry => entry.value).sorted()
  "WINDOW {start} {start + size} count={values.size} sum={values.sum()}"
    + " min={values[0]} max={values[values.size - 1]}"
}

fn Model.ack(edit self, name: Name, start: Int) -> Text {
  at = @out.find_where(out => out.start == start and out.holder == name) else return "ERR not_held"
  _ = @out.remove(at)
  @acknowledged.push(start)
  "OK"
}

fn Model.stats(self) -> Text {
  watermark = if @watermark is some(time) { "{time}" } else { "none" }
  "STATS watermark={watermark} late={@late} open={@starts().count(start => not @is_sealed(start))}"
    + " ready={@ready().size} out={@out.size} acknowledged={@acknowledged.size}"
}

fn play(edit model: Model, action: Action) {
  match action {
    :reading(time, value) => {
      expect send("producer", "READING {time} {value}") == model.reading(time, value)
    }
    :watermark(time) => expect send("producer", "WATERMARK {time}") == model.advance(time)
    :next(name) => expect send(name.name, "NEXT 0") == model.next(name)
    :ack(name, start) => expect send(name.name, "ACK {start}") == model.ack(name, start)
    :ack_oldest_out(name) => if model.out.map(out => out.start).min() is some(start) {
      expect send(name.name, "ACK {start}") == model.ack(name, start)
    }
    :disconnect(name) => {
      expect send(name.name, "STATS") == model.stats()  // This opens it, if it wasn't open.
      close(name.name)
      wait(10ms)
      model.out.retain(out => out.holder != name)
    }
    :pause => {
      wait(10s)
      for edit out in model.out { out.pauses += 1 }
      model.out.retain(out => out.pauses < 2)
    }
    :checkpoint => {
      for name in ["producer", "ann", "bo"] { expect send(name, "STATS") == model.stats() }
      for name in ["producer", "ann", "bo"] { close(name) }
      wait_for_checkpoint()
      model.out.clear()
    }
    :restart => play(edit model, :restart_with(Lateness(model.lateness), :power_failure))
    :restart_with(given, stop) => {
      for name in ["producer", "ann", "bo"] { expect send(name, "STATS") == model.stats() }
      option = if given is some(ms) { "--lateness {ms}ms" } else { "" }
      restart_after(stop, "{window_flags} --ack-timeout 15s {option}")
      for name in ["ann", "bo"] { close(name) }
      model.restart_with(given)
    }
  }
}

test "the server agrees with the model" (
  actions: Actions,
  has_opening: Bool,
  ends_in_restart: Bool,
) {
  with_server("{first_flags} --ack-timeout 15s", () => {
    var model = Model {}

    // Random actions seldom seal a window early enough for the consumers to do much with it.
    opening: List<Action> = [:reading(-3, 1), :reading(1, 2), :watermark(4), :next(:ann)]
    for action in (if has_opening { opening + actions } else { actions }) {
      play(edit model, action)
    }

    if ends_in_restart { play(edit model, :restart) }
    expect send("producer", "STATS") == model.stats()
    expect send("producer", "WATERMARK 99") == model.advance(99)
    for _ in 0..=model.ready().size { play(edit model, :next(:bo)) }
  })
}

// ## Consumers that send requests without waiting for replies

type Ask = next | next_within_an_hour | next_at_once | ack(slides: Slides) | stats
type Slides = Int where 0 <= it <= 3
type Asks = List<Ask> where 1 <= it.size <= 5

// If a write isn't finished, its last line only ends with that consumer's next write.
type Move = write(Name, Asks, is_finished: Bool) | seal_a_window
type Moves = List<Move> where it.size <= 10

fn Ask.line(self) -> Text {
  match self {
    :next => "NEXT"
    :next_within_an_hour => "NEXT 3600000"
    :next_at_once => "NEXT 0"
    :ack(slides) => "ACK {slides * slide}"
    :stats => "STATS"
  }
}

type Pipeline { unanswered: List<Ask> = [], unfinished: Ask? = none, replies: List<Text> = [] }

// Answers a consumer's requests in order, and returns true if it comes to a NEXT that has to wait.
fn Model.answer(edit self, name: Name, edit pipeline: Pipeline) -> Bool {
  while not pipeline.unanswered.is_empty() {
    has_ack_behind = @out.any(
      out => out.holder == name and pipeline.unanswered.any(ask => ask.line() == "ACK {out.start}")
    )
    pipeline.replies.push(match pipeline.unanswered[0] {
      :next | :next_within_an_hour if @ready().is_empty() and not has_ack_behind => return true
      :next | :next_within_an_hour | :next_at_once => @next(name)
      :ack(slides) => @ack(name, slides * slide)
      :stats => @stats()
    })

    _ = pipeline.unanswered.remove(0)
  }

  false
}

test "a NEXT waits, and keeps its place, exactly when the model's does" (
  holders: [Name; 2],
  moves: Moves,
) {
  with_server("{first_flags} --ack-timeout 1h", () => {
    // There's a window at 0, 2 and so on up to 10, and the first two are out.
    var model = Model {}, watermark: Int = 8
    for time in [2, 6, 10] {
      expect send("producer", "READING {time} 1") == model.reading(time, 1)
    }

    expect send("producer", "WATERMARK {watermark}") == model.advance(watermark)
    for name in holders { expect send(name.name, "NEXT") == model.next(name) }

    var pipelines = Name.all.map(_ => Pipeline {}), queue = List<Name>()
    for move in moves {
      var written = Name.all.map(_ => Text("")), woken: Name? = none
      match move {
        :write(name, asks, is_finished) => {
          edit pipeline = pipelines[Int(name)]
          written[Int(name)] = (if pipeline.unfinished is none { "" } else { "\n" })
            + asks.map(ask => ask.line()).join("\n")
            + (if is_finished { "\n" } else { "" })
          if pipeline.unfinished.take() is some(ask) { pipeline.unanswered.push(ask) }
          pipeline.unanswered.extend(asks)
          if not is_finished { pipeline.unfinished = pipeline.unanswered.pop() }
          woken = name
        }
        :seal_a_window => {
          watermark += slide
          expect send("producer", "WATERMARK {watermark}") == model.advance(watermark)
          woken = queue.first()
        }
      }

      if woken is some(name) {
        edit pipeline = pipelines[Int(name)]
        is_waiting = model.answer(name, edit pipeline)
        if not pipeline.replies.is_empty() { queue.retain(other => other != name) }
        if is_waiting { _ = queue.push_unique(name) }
      }

      for name in Name.all {
        heard = write_bytes(name.name, written[Int(name)], 1s).bytes().utf8_lossy()
        expect heard.trim_end() == pipelines[Int(name)].replies.join("\n")
        pipelines[Int(name)].replies.clear()
      }
    }

    expect send("producer", "STATS") == model.stats()
  })
}

// ## Times around the server's clock

// A time close to a whole number of hours from where the clock began.
data Offset { hours: Hours, ms: Nudge }
type Hours = Int where -1 <= it <= 3
type Nudge = Int where -1 <= it <= 1

table MaxAhead | flag: Str         | ms: Int? {
  default      | ""                | 3_600_000
  zero         | "--max-ahead 0s"  | 0
  two_hours    | "--max-ahead 2h"  | 7_200_000
  off          | "--max-ahead off" | none
}

type Event = reading(Offset) | watermark(Offset) | set_clock(Offset) | restart(MaxAhead)
type Events = List<Event> where it.size <= 16

fn Offset.after(self, origin: Int) -> Int { origin + @hours * 3_600_000 + @ms }

fn Model.is_too_far(self, time: Int, clock: Int, max_ahead: MaxAhead) -> Bool {
  limit = max_ahead.ms else return false
  time - clock > limit and (@watermark is none or @watermark is some(mark) and time > mark)
}

test "whatever the clock does, just the times that the model finds too far are refused" (
  events: Events,
) {
  with_server(first_flags, () => {
    main_host().set_clock_speed(0)
    origin = now_ms()
    var model = Model {}, clock = origin, max_ahead = MaxAhead.default
    expect send("producer", "STATS") == model.stats()
    for event in events + [Event.restart(:zero)] {
      match event {
        :reading(offset) => {
          time = offset.after(origin)
          is_too_far = model.is_too_far(time, clock, max_ahead)
          expect send("producer", "READING {time} 1")
            == if is_too_far { "ERR too_far" } else { model.reading(time, 1) }
        }
        :watermark(offset) => {
          time = offset.after(origin)
          is_too_far = model.is_too_far(time, clock, max_ahead)
          expect send("producer", "WATERMARK {time}")
            == if is_too_far { "ERR too_far" } else { model.advance(time) }
        }
        :set_clock(offset) => {
          move_clock(Duration.from_ms(offset.after(origin) - clock))
          clock = offset.after(origin)
        }
        :restart(option) => {
          restart_after(:power_failure, "{first_flags} {option.flag}")
          max_ahead = option
        }
      }

      expect send("producer", "STATS") == model.stats()
    }

    // Each window has just the readings that were accepted.
    move_clock(6h)
    expect send("producer", "WATERMARK {origin + 4 * 3_600_000}")
      == model.advance(origin + 4 * 3_600_000)
    for _ in 0..=model.ready().size { play(edit model, :next(:bo)) }
  })
}

// ## Named producers

// These are in byte order.
type Gateway = a | b | c
type Number = Int where 1 <= it <= 6

// The Name is the connection that sends it.
type Step =
  | producer(Name, Gateway)
  | watermark(Name, Instant)
  | reading(Name, time: Instant, number: Number?)
  | retire(Name, Gateway)
  | far_watermark(Name)
  | far_reading(Name, Number)
  | checkpoint
  | restart
  | restart_with(Lateness?, Stop)

type Steps = List<Step> where it.size <= 24

// All that a producer has had accepted.
type History { gateway: Gateway, is_active: Bool, watermarks: List<Int>, numbers: List<Int> }

type Fleet {
  model: Model = Model {},
  histories: List<History> = [],
  speaks_for: Map<Name, Gateway> = Map(),
}

fn or_none(watermark: Int?) -> Text {
  if watermark is some(time) { "{time}" } else { "none" }
}

fn History.line(self) -> Text {
  "PRODUCER {@gateway.name} watermark={or_none(@watermarks.max())} last={@numbers.max() else 0}"
}

fn Fleet.find(self, gateway: Gateway?) -> Int? { @histories.find_where(h => h.gateway == gateway) }

fn Fleet.active(self) -> List<History> { @histories.filter(history => history.is_active) }

// Raises the server's watermark if it can, and returns the reply that reports it.
fn Fleet.catch_up(edit self) -> Text {
  marks = @active().filter_map(history => history.watermarks.max())
  if marks.size == @active().size and marks.min() is some(least) { _ = @model.advance(least) }
  "OK {or_none(@model.watermark)}"
}

fn Fleet.producer(edit self, name: Name, gateway: Gateway) -> Text {
  @speaks_for[name] = gateway
  @model.has_producers = true
  at = @find(gateway) else @histories.size
  @histories.grow_to(at + 1, History { gateway, is_active: true, watermarks: [], numbers: [] })
  @histories[at].is_active = true
  _ = @catch_up()
  @histories[at].line()
}

fn Fleet.watermark(edit self, name: Name, time: Int) -> Text {
  if @active().is_empty() { return @model.advance(time) }
  at = @find(@speaks_for.get(name)) else return "ERR no_producer"
  if not @histories[at].is_active { return "ERR no_producer" }
  @histories[at].watermarks.push(time)
  @catch_up()
}

// The time is none if it's too far ahead.
fn Fleet.numbered_reading(edit self, name: Name, time: Int?, number: Int) -> Text {
  at = @find(@speaks_for.get(name)) else return "ERR bad_request"
  if @histories[at].numbers.any(earlier => earlier >= number) { return "DUPLICATE" }
  near = time else return "ERR too_far"
  @histories[at].numbers.push(number)
  @model.reading(near, number)
}

fn Fleet.retire(edit self, gateway: Gateway) -> Text {
  at = @find(gateway) else return "ERR no_producer"
  @histories[at].is_active = false
  @catch_up()
}

fn Fleet.slowest(self) -> Text {
  @active().min_by(h => (h.watermarks.max() else -99, Int(h.gateway)))?.line() else "NONE"
}

fn Fleet.play(edit self, step: Step) {
  (name, line, expected) = match step {
    :producer(name, gateway) => (name, "PRODUCER {gateway.name}", @producer(name, gateway))
    :watermark(name, time) => (name, "WATERMARK {time}", @watermark(name, time))
    :reading(name, time, none) => (name, "READING {time} 100", @model.reading(time, 100))
    :reading(name, time, some(number)) =>
      (name, "READING {time} {number} {number}", @numbered_reading(name, time, number))
    :retire(name, gateway) => (name, "RETIRE {gateway.name}", @retire(gateway))
    :far_watermark(name) => (name, "WATERMARK {year_2100}", Text("ERR too_far"))
    :far_reading(name, number) =>
      (name, "READING {year_2100} 1 {number}", @numbered_reading(name, none, number))
    :checkpoint | :restart => {
      play(edit @model, if step is :restart { :restart } else { :checkpoint })
      @speaks_for.clear()
      return
    }
    :restart_with(given, stop) => {
      play(edit @model, :restart_with(given, stop))
      @speaks_for.clear()
      return
    }
  }

  expect send(name.name, line) == expected
  if expected == "ERR bad_request" { close(name.name) }
}

test "the server agrees with the model, whatever named producers do" (
  first_names: [Gateway?; 2],
  steps: Steps,
  has_checkpoint: Bool,
) {
  with_server(first_flags, () => {
    var fleet = Fleet {}
    opening = Name.all.filter_map(name => Step.producer(name, try first_names[Int(name)]))
    ending: List<Step> = if has_checkpoint { [:checkpoint, :restart] } else { [:restart] }
    for step in opening + steps + ending {
      fleet.play(step)
      expect send("producer", "SLOWEST\nSTATS") == "{fleet.slowest()}\n{fleet.model.stats()}"
    }

    // Each producer was kept, and each window has just the readings that were accepted.
    for gateway in Gateway.all {
      fleet.play(:producer(:ann, gateway))
      fleet.play(:retire(:ann, gateway))
    }

    expect send("producer", "WATERMARK 99") == fleet.model.advance(99)
    for _ in 0..=fleet.model.ready().size { play(edit fleet.model, :next(:bo)) }
  })
}
