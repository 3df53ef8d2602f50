// Reads from three pretend replicas, first without backups and then with them, and prints how long
// the reads took. Then it takes one replica down, and prints how many reads fail without steering
// and with it. The code that hedges the reads is in reads.stet.

import hedge { Adaptive, Hedger, Share, Steering }
import tasks
import ./reads { Hedging, ReadFailed, Replicas, hedged_read }

const clients = 100
const reads_per_client = 30
const timeout = 2s
const hosts: List<Text> = ["east", "west", "north"]
const delay: hedge.Delay = :adaptive(Adaptive { percentile: 95, max_delay: 50ms })

// Most reads take 5 to 15 ms, but one in forty stalls. A host that's down refuses them all.
type StallingReplicas { down: Text? = none }

StallingReplicas is Replicas {
  fn read(self, host: Str, key: Str) -> Replicas.read {
    if @down is some(down) and host == down { return :down }
    latency = if Random.below(40) == 0 { 200ms } else { 5ms + Random.below(10_000) * 1us }
    if tasks.sleep(latency) is :woke { :value("{key} from {host}") } else { :down }
  }
}

// Has all the clients make their reads at once, and returns what `measure` gives for each. That's
// passed a key, and a turn that goes up by one from each client and each read to the next.
fn run_clients<R: Owned + Copy, E>(measure: fn(Str, Int) -> R fails E) -> List<R> {
  by_client = tasks.map_index(clients, client => {
    List.filled_by(reads_per_client, n => measure("key {client}/{n}", client + n))
  })

  by_client.flat_map(results => results)
}

fn time_read(key: Str) -> Duration {
  start = Clock.monotonic()
  _ = hedged_read(hosts, key, timeout)
  Clock.monotonic() - start
}

fn print_latencies(title: Str, share: Share) {
  with Hedging = Hedger<Text>(delay, share, burst: 20), Replicas = StallingReplicas {} {
    times = run_clients((key, _) => time_read(key)).sorted()
    Console.print(
      "{title}: median {times[times.size / 2].ms()} ms, 99th percentile {times[times.size * 99 / 100].ms()} ms"
    )
    Console.print("  {Hedging.backups()} of {Hedging.attempts()} attempts were backups")
  }
}

// The reads take turns at which replica they prefer.
fn try_read(key: Str, turn: Int) -> Text? {
  replicas = List.filled_by(hosts.size, i => hosts[(turn + i) % hosts.size])
  some(hedged_read(replicas, key, timeout)) catch ReadFailed(_) { none }
}

fn print_failures(title: Str, steering: Steering<Text>?) {
  with Hedging = Hedger<Text>(delay, share: 0.05, burst: 20, steering: steering),
      Replicas = StallingReplicas { down: "east" } {
    values = run_clients(try_read)
    Console.print("{title}: {values.count(value => value is none)} of {values.size} reads failed")
    for sick in Hedging.sick() {
      Console.print(
        "  {sick.name} is sick, and rests for {max(sick.rest_end - Clock.monotonic(), 0s).ms()} ms more"
      )
    }
  }
}

fn host_name(host: Text) -> Text { host }

fn main() {
  print_latencies("No backups", share: 0)
  print_latencies("Up to 10% backups", share: 0.1)
  print_failures("East is down, no steering", none)
  print_failures("East is down, with steering", Steering {
    strike_limit: 5,
    rest: 1s,
    name_of: host_name,
  })
}
