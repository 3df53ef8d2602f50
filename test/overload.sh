#!/bin/sh
# Copies the demo's reads.stet, as a user would, and overloads it on the real clock, whose scheduler
# isn't the tests' simulated one. However the timing falls, its figures have to match what the
# replicas receive.
set -eu
. test/new_program.sh

sed 's|^import hedge|import acme/hedge|' "$package/demo/reads.stet" > src/reads.stet

cat > src/main.stet <<'END'
import acme/hedge { Hedger }
import tasks
import ./reads { Hedging, ReadFailed, Replicas, hedged_read }

const hosts: List<Text> = ["east", "west", "north"]

shared port Received = Inbox { add, counts }

type Inbox { calls: Int = 0, keys: Set<Text> = Set() }

fn Inbox.add(edit self, key: Str) {
  @calls += 1
  _ = @keys.add(key)
}

// Each read has its own key, so the rest of the calls are backups.
fn Inbox.counts(self) -> (Int, Int) { (@calls, @calls - @keys.size) }

type CountingReplicas {}

CountingReplicas is Replicas {
  fn read(self, _host: Str, key: Str) -> Replicas.read {
    Received.add(key)
    if tasks.sleep(up_to(3ms)) is :woke and Random.below(3) > 0 { :value(key) } else { :down }
  }
}

fn up_to(longest: Duration) -> Duration { Random.below(longest.micros()) * 1us }

fn compute(time: Duration) {
  end = Clock.monotonic() + time
  while Clock.monotonic() < end {}
}

fn try_read(key: Str) { _ = hedged_read(hosts, key, up_to(20ms)) catch ReadFailed(_) { "" } }

fn disturbed_read(key: Str) {
  match Random.below(5) {
    0 => { _ = tasks.race(() => try_read(key), () => {}) }
    1 => { _ = tasks.race(() => try_read(key), () => { _ = tasks.sleep(up_to(5ms)) }) }
    2 => tasks.limit_waits(up_to(20us), () => try_read(key))
    3 => tasks.limit_waits(up_to(10ms), () => {
      compute(up_to(200us))
      try_read(key)
    })
    else => {
      _ = tasks.all(() => try_read(key), () => {
        _ = tasks.sleep(up_to(2ms))
        compute(up_to(2ms))
      })
    }
  }
}

fn main() -> u8 {
  with Hedging = Hedger<Text>(:fixed(1ms), share: 0.5, burst: 10), Received = Inbox {}, Replicas = CountingReplicas {} {
    tasks.each_index(20, client => {
      for n in 0..400 { disturbed_read("{client}/{n}") }
    })

    counted = (Hedging.attempts(), Hedging.backups())
    Console.print("attempts and backups: counted {counted}, received {Received.counts()}")
    if counted == Received.counts() and counted.0 > 0 { 0 } else { 1 }
  }
}
END

stet run < /dev/null
