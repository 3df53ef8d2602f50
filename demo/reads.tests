import sim
import ../test/runs { steered }

// The key of each call that has reached a replica. `Replicas.read.calls` won't do for that, since
// it also lists a canceled task's calls, which go nowhere.
shared port Received = Inbox { add, keys }

type Inbox { entries: List<Text> = [] }

fn Inbox.add(edit self, key: Str) { @entries.push(key) }

fn Inbox.keys(self) -> List<Text> { @entries }

// A host's name says how it behaves.
type ScriptedReplicas {}

ScriptedReplicas is Replicas {
  fn read(self, host: Str, key: Str) -> Replicas.read {
    Received.add(key)
    latency = match host {
      "distant" => 6s
      "stuck" => 4s
      "slow" => 100ms
      "brisk" => 5ms
      else => 2ms
    }

    if tasks.sleep(latency) is :woke and host != "broken" {
      :value("{key} from {host}")
    } else {
      :down
    }
  }
}

with Received = Inbox {}, Replicas = ScriptedReplicas {}

test "a stuck replica is overtaken, and its read is canceled"
    with Hedging = Hedger<Text>(:fixed(10ms), 0.5, 5) {
  sim.set_max_delay(0ms)
  start = Clock.monotonic()
  expect hedged_read(["stuck", "quick"], "k", 1s) == "k from quick"
  expect Clock.monotonic() - start == 12ms
}

test "a failure is replaced at once, and the next backup comes a delay after that"
    with Hedging = Hedger<Text>(:fixed(10ms), 0.75, 5) {
  sim.set_max_delay(0ms)
  start = Clock.monotonic()
  expect hedged_read(["broken", "stuck", "quick"], "k", 1s) == "k from quick"
  expect Clock.monotonic() - start == 14ms
}

test "a read that gets no value says why" with Hedging = Hedger<Text>(:fixed(10ms), 0.5, 5) {
  expect hedged_read(["broken", "broken"], "k", 1s) fails ReadFailed { ending: :failed(:exhausted) }
  expect hedged_read(["stuck", "stuck"], "k", 1s) fails ReadFailed { ending: :timed_out }
  expect tasks.limit_waits(50ms, () => hedged_read(["stuck"], "k", 1s)) fails ReadFailed {
    ending: :failed(:abandoned),
  }
}

test "a read with no replicas or no time sends nothing"
    with Hedging = Hedger<Text>(:fixed(20ms), share: 0, burst: 10) {
  no_replicas = hedged_read([], "k", 1s) catch ReadFailed(e) { "{e}" }
  no_time = hedged_read(["quick"], "k", 0s) catch ReadFailed(e) { "{e}" }
  expect no_replicas == "no value was read: every alternative failed"
  expect no_time == "no value was read: the deadline passed"
  expect figures() == (0, 0, 0) and Replicas.read.calls.is_empty()
}

test "a slow replica has until the read's own timeout"
    with Hedging = Hedger<Text>(:fixed(20s), share: 0.5, burst: 10) {
  sim.set_max_delay(0ms)
  start = Clock.monotonic()
  if each(true, false) {
    expect hedged_read(["distant", "distant"], "k", 30s) == "k from distant"
    expect Clock.monotonic() - start == 6s
  } else {
    expect hedged_read(["distant", "distant"], "k", 5500ms) fails ReadFailed { ending: :timed_out }
    expect Clock.monotonic() - start == 5500ms
  }

  expect figures() == (1, 0, 1)
}

type LaggingReplicas { latency: Duration }

LaggingReplicas is Replicas {
  fn read(self, _host: Str, key: Str) -> Replicas.read {
    if tasks.sleep(@latency) is :woke { :value(key) } else { :down }
  }
}

test "only a reply, its own timeout or its caller ends a read" (
  latency: u32,
  timeout: u32,
  patience: u32,
) with Hedging = Hedger<Text>(:fixed(10ms), share: 0.5, burst: 10) {
  sim.set_max_delay(0ms)
  start = Clock.monotonic()
  result = with Replicas = LaggingReplicas { latency: latency * 1ms } {
    tasks.limit_waits(
      patience * 1ms,
      () => hedged_read(["east", "west", "north"], "k", timeout * 1ms),
    ) catch ReadFailed(e) {
      "{e.ending}"
    }
  }

  // In a tie, either may come first.
  took = Clock.monotonic() - start
  expect took == min(latency, min(timeout, patience)) * 1ms
  expect [
    (latency, "k"),
    (timeout, "the deadline passed"),
    (patience, "the request was abandoned"),
  ].any(((ms, text)) => ms * 1ms == took and text == result)
}

test "tasks that all want a backup at once share one budget" {
  simulate(only: [], () => {
    with Hedging = Hedger<Text>(:fixed(10ms), share: 0.25, burst: 2) {
      values = tasks.map_index(12, n => hedged_read(["slow", "quick"], "{n}", 1m))
      for n, value in values { expect value == "{n} from slow" or value == "{n} from quick" }
      expect Hedging.attempts() == 12 + Hedging.backups()
      expect Hedging.backups() * 4 <= Hedging.attempts()
      expect values.count(value => value.ends_with("quick")) <= Hedging.backups()
    }
  })
}

test "whatever fails, a read gets its own value or none, and the replicas get no extra backups" {
  simulate(() => {
    with Hedging = Hedger<Text>(:fixed(10ms), share: 0.25, burst: 2) {
      values = tasks.map_index(12, n => {
        some(hedged_read(["slow", "quick"], "{n}", 1s)) catch ReadFailed(_) { none }
      })

      for n, value in values {
        if value is some(text) { expect text == "{n} from slow" or text == "{n} from quick" }
      }

      // A call may be lost on its way, but each attempt makes one.
      expect Replicas.read.calls.size == Hedging.attempts()
      expect Replicas.read.calls.count(call => call.args.host == "quick") <= Hedging.backups()
      expect Hedging.backups() * 4 <= Hedging.attempts()
    }
  })
}

test "twelve late requests get only the burst" with Hedging = Hedger<Text>(:fixed(10ms), 0.25, 2) {
  sim.set_max_delay(0ms)
  values = tasks.map_index(12, n => hedged_read(["slow", "quick"], "{n}", 1s))
  expect values.count(value => value.ends_with("quick")) == 2
  expect Replicas.read.calls.size == 14
}

test "reads that are out of time before they start earn no backups"
    with Hedging = Hedger<Text>(:fixed(10ms), share: 0.1, burst: 5) {
  sim.set_max_delay(0ms)
  for _ in 0..9 {
    expect tasks.limit_waits(0s, () => hedged_read(["quick"], "k", 1s)) fails ReadFailed {
      ending: :failed(:abandoned),
    }
  }

  expect hedged_read(["slow", "quick"], "k", 1s) == "k from slow"
  expect Replicas.read.calls.size == 1
}

// The attempts, the backups and the calls that the replicas have received.
fn figures() -> (Int, Int, Int) {
  (Hedging.attempts(), Hedging.backups(), Received.keys().size)
}

test "reads that are canceled just after they start earn nothing unless they're sent"
    with Hedging = Hedger<Text>(:fixed(20ms), share: 0.1, burst: 10) {
  sim.set_max_delay(0ms)
  for _ in 0..90 {
    _ = tasks.race(() => hedged_read(["quick"], "k", 1s) catch ReadFailed(_) { "" }, () => {})
  }

  sent = Received.keys().size
  expect Hedging.attempts() == sent
  expect hedged_read(List.filled(20, "stuck"), "k", 1s) fails ReadFailed { ending: :timed_out }
  expect Hedging.attempts() == Received.keys().size
  expect sent > 0 or figures() == (1, 0, 1)
  expect (Received.keys().size - sent - 1) * 10 <= Received.keys().size
}

// Waits, and then keeps every other task from running for a while.
fn hold_core(after: Duration, time: Duration) {
  _ = tasks.sleep(after)
  sim.block_core(time)
}

test "a backup that falls due while the core is busy is counted only if it's sent"
    with Hedging = Hedger<Text>(:fixed(20ms), share: 0.5, burst: 10) {
  sim.set_max_delay(0ms)
  (value, _) = tasks.all(() => hedged_read(["brisk", "brisk"], "k", 1s), () => hold_core(1ms, 50ms))
  expect value == "k from brisk"
  expect [(1, 0, 1), (2, 1, 2)].has(figures())
}

type Host = quick | brisk | slow | stuck | broken

table Limit | time: Duration {
  expired   | 0s
  tiny      | 2ms
  short     | 10ms
  medium    | 50ms
  long      | 1s
}

// What cancels a read, if it's still going: nothing, a task that ends at once, or one that sleeps.
type Rival = nobody | instant | sleeper(Limit)

// A read of up to three hosts, by a caller who may give up sooner than its timeout. Another task
// takes the core at `busy.0` for `busy.1`.
data Read {
  hosts: (Host?, Host?, Host?),
  timeout: Limit,
  patience: Limit,
  rival: Rival,
  busy: (Limit, Limit)?,
}

fn Read.run(self, key: Str) {
  (a, b, c) = @hosts
  names = [a, b, c].filter_map(host => host.map(it => "{it}"))
  _ = tasks.race(
    () => tasks.limit_waits(
      @patience.time,
      () => hedged_read(names, key, @timeout.time),
    ) catch ReadFailed(_) {
      ""
    },
    () => match @rival {
      :nobody => { _ = tasks.sleep(forever) }
      :instant => {}
      :sleeper(limit) => { _ = tasks.sleep(limit.time) }
    },
  )
}

test "the budget counts just what the replicas receive" (reads: [Read; 8])
    with Hedging = Hedger<Text>(:fixed(10ms), share: 0.4, burst: 2) {
  sim.set_max_delay(0ms)
  simulate(only: [], () => tasks.each_index(reads.size, n => {
    _ = tasks.all(
      () => reads[n].run("{n}"),
      () => if reads[n].busy is some((after, span)) { hold_core(after.time, span.time) },
    )
  }))

  // Each read has its own key, so the rest of the calls are backups.
  received = Received.keys()
  first_attempts = Set.of(received).size
  expect first_attempts == Hedging.attempts() - Hedging.backups()
  expect received.size - first_attempts == Hedging.backups()
}

test "tasks that all read at once give a sick replica one trial for each rest" {
  simulate(only: [], () => {
    sim.set_max_delay(0ms)
    with Hedging = steered(share: 0, delay: :fixed(10ms)) {
      expect hedged_read(["broken", "quick"], "k", 1s) fails ReadFailed { .. }
      for (pause, trials) in [(0s, 0), (1s, 1), (0s, 0), (5s, 1)] {
        _ = tasks.sleep(pause)
        values = tasks.map_index(12, n => {
          some(hedged_read(["broken", "quick"], "{n}", 1s)) catch ReadFailed(_) { none }
        })

        expect values.count(value => value is none) == trials
      }

      expect Replicas.read.calls.count(call => call.args.host == "broken") == 3
    }
  })
}

test "a caller who gives up doesn't make a replica sick, but a read that's overtaken does" {
  simulate(only: [], () => {
    sim.set_max_delay(0ms)
    with Hedging = steered(share: 0.5, delay: :fixed(10ms)) {
      _ = tasks.map([1ms, 10ms, 50ms], patience => {
        expect tasks.limit_waits(patience, () => hedged_read(["slow"], "k", 1s)) fails ReadFailed {
          ending: :failed(:abandoned),
        }
      })

      expect Hedging.sick().is_empty()
      expect hedged_read(["stuck", "quick"], "k", 1s) == "k from quick"
      expect Hedging.sick().map(sick => sick.name) == ["stuck"]
    }
  })
}
