// Scripted consumers compete for windows on a simulated network. Some drop out or stall before they
// acknowledge, and each window has to have one owner at every moment, as the consumers see it.
import fake_net
import sim { always }
import system { FakeDisk, FakeEnv, FakeLog, FakeStdout }
import test_peers { Client, PeerEvent, Step, with_peers }
import server/fakes { FakeSignal }
import ../main

const port = 7000
const window_count = 4
const ack_timeout_ms = 2_000

// The simulation resumes tasks a little late, so a window can arrive this long after its deadline
// began to run.
const max_transit_ms = 100

with fake_net
with Fs, Disk, FileInfo, FileControl = FakeDisk.new()
with Log = FakeLog.new(), Stdout, Console = FakeStdout.new(), Signal = FakeSignal { at_ms: 60_000 }

with Env = FakeEnv {
  arguments: [
    "--listen",
    "127.0.0.1:{port}",
    "--size",
    "10ms",
    "--ack-timeout",
    "{ack_timeout_ms}ms",
  ],
  trusts_arguments: true,
}

// What a consumer does after it has held a window for a while. One that stalls misses its deadline.
type Conduct = acknowledge | close | reset | stall
type Plan = List<Conduct> where it.size <= 12

data Holding { consumer: Text, start: Int, conduct: Conduct, until_ms: Int }

shared port Consumers = Crowd { hear, have_one_owner_each, acknowledged }

// The consumers take each window's conduct from `plan`, and acknowledge once that runs out.
type Crowd {
  plan: List<Conduct>,
  holdings: List<Holding> = [],
  now_ms: Int = 0,
  confirmed: List<Int> = [],
}

fn Crowd.have_one_owner_each(self) -> Bool {
  owned = @holdings.filter(holding => holding.until_ms > @now_ms).map(holding => holding.start)
  Set.of(owned).size == owned.size and not @confirmed.any(start => owned.has(start))
}

fn Crowd.acknowledged(self) -> List<Int> { @confirmed }

fn Crowd.hear(edit self, event: PeerEvent, line: Text?) -> List<Step> {
  @now_ms = event.at_ms
  if event.kind is :opened { return [test_peers.send(0, "NEXT\n")] }
  if event.kind is :timer { return @act(event.peer) }
  match (line else return []).words().list() {
    ["WINDOW", word, ..] => {
      start = word.to_int() else panic("a window has a start")
      conduct = @plan.pop() else :acknowledge
      until_ms = event.at_ms + ack_timeout_ms - max_transit_ms
      @holdings.push(Holding { consumer: event.peer, start, conduct, until_ms })
      [Step { after_ms: if conduct is :stall { ack_timeout_ms + 500 } else { 300 }, action: :wake }]
    }
    ["NONE"] => []  // The server is shutting down.
    else => {
      holding = @let_go(event.peer)
      expect line == if holding.conduct is :stall { "ERR not_held" } else { "OK" }
      if line == "OK" { @confirmed.push(holding.start) }
      [test_peers.send(0, "NEXT\n")]
    }
  }
}

fn Crowd.act(edit self, consumer: Str) -> List<Step> {
  holding = @holdings[@holding_of(consumer)]
  hang_up: test_peers.Action = match holding.conduct {
    :acknowledge | :stall => return [test_peers.send(0, "ACK {holding.start}\n")]
    :close => :close
    :reset => :reset
  }

  _ = @let_go(consumer)
  [Step { action: hang_up }, Step { after_ms: 50, action: :dial(port) }]
}

fn Crowd.holding_of(self, consumer: Str) -> Int {
  @holdings.find_where(holding => holding.consumer == consumer) else panic("it holds a window")
}

fn Crowd.let_go(edit self, consumer: Str) -> Holding { @holdings.remove(@holding_of(consumer)) }

fn producer() -> Client {
  var steps: List<Step> = [Step { after_ms: 1_000, action: :dial(port) }]
  for i in 0..window_count {
    steps.push(test_peers.send(100, "READING {i * 10} 1\nWATERMARK {i * 10 + 11}\n"))
  }

  Client { name: "producer", steps }
}

fn consumer(name: Text) -> Client {
  Client { name, steps: [Step { after_ms: 1_000, action: :dial(port) }] }
}

fn play(plan: Plan) {
  sim.set_max_delay(2ms)
  with Consumers = Crowd { plan } {
    outcome = always(
      () => Consumers.have_one_owner_each(),
      () => simulate(
        only: [],
        () => with_peers(
          70s,
          [],
          [producer(), consumer("ann"), consumer("bo"), consumer("cy")],
          (event, received) => {
            if event.peer == "producer" { return [] }
            Consumers.hear(event, test_peers.read_line(edit received)?.utf8_lossy())
          },
          () => main.main(),
        ),
      ),
    )
    expect outcome.result == 0 and outcome.unfinished_steps.is_empty()
    expect Consumers.acknowledged().sorted() == List.filled_by(window_count, i => i * 10)
  }
}

test "each window is acknowledged once, though its first consumers drop out in every way" {
  play([:close, :stall, :reset, :acknowledge, :stall, :reset, :close])
}

test "whatever consumers do, a window has one owner at a time, and is acknowledged once" (
  plan: Plan,
) {
  play(plan)
}
