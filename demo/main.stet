// Reads from three pretend replicas, first without backups and then with them, and prints how long
// the reads took. Then it takes one replica down, and prints how many reads fail without steering
// and with it. To hedge calls of your own, copy `hedged_read` and its helpers, and replace
// Replicas.

import hedge { Adaptive, Attempt, Ending, Hedger, Request, Share, Steering, Step }
import queue { Queue }
import tasks

const clients = 100
const reads_per_client = 30
const hosts: List<Text> = ["east", "west", "north"]
const delay: hedge.Delay = :adaptive(Adaptive { percentile: 95, max_delay: 50ms })

// Every task uses the same hedger, and so the same budget. Across cores, make it a `locked port`.
shared port Hedging = Hedger<Text> { open, poll, report, attempts, backups, delay, sick }

port Replicas {
  read(host: Str, key: Str) within 5s -> value(Text) | down
}

data Job { attempt: Attempt, host: Text }
data Reply { attempt: Attempt, value: Text? }
data ReadFailed { ending: Ending }

ReadFailed is Shown {
  fn text(self) -> Text { "no value was read: {@ending}" }
}

// Returns the first value that a replica gives. Each attempt runs in a task of its own.
fn hedged_read(replicas: [Text], key: Str, timeout: Duration) -> Text {
  Queue<Job>.new(replicas.size)
    .with_handle(jobs => Queue<Reply>.new(replicas.size).with_handle(replies => {
      // Only the step that settles a request cancels anything, and it cancels all that's running.
      // So it's enough to cancel the workers when `drive` returns.
      tasks.cancel_when(
        () => drive(
          replicas,
          timeout,
          job => { _ = queue.put(jobs, job) },
          () => queue.pop(replies),
        ),
        () => tasks.workers(
          () => queue.pop(jobs),
          job => { _ = queue.put(replies, run(job, key)) },
        ),
      )
    }))
}

fn run(job: Job, key: Str) -> Reply {
  value = if Replicas.read(job.host, key) is :value(text) { some(text) } else { none }
  Reply { attempt: job.attempt, value }
}

// Does what the hedger says until the request settles.
fn drive(
  replicas: [Text],
  timeout: Duration,
  launch: fn(take Job),
  next_reply: fn() -> tasks.Next<Reply>,
) -> Text {
  var request = Hedging.open(replicas, Clock.monotonic() + timeout)
  var step = poll_or_abandon(edit request)
  loop {
    if step.launch is some(attempt) {
      launch(Job { attempt, host: request.alternatives[attempt.index] })
    }

    wake = match step.next {
      :call_at(time) => time
      :settled(ending) => fail ReadFailed { ending }
      :already_settled => panic("the loop ends when the request settles")
    }

    if tasks.limit_waits(wake - Clock.monotonic(), next_reply) is :ok(reply) {
      outcome: hedge.Outcome = if reply.value is none { :failed } else { :succeeded }
      step = Hedging.report(edit request, reply.attempt, outcome, Clock.monotonic()) catch e {
        panic("{e}")
      }

      if step.next is :settled(:won(_)) and reply.value is some(value) { return value }
    } else {
      step = poll_or_abandon(edit request)
    }
  }
}

// A canceled task can't send anything, and an attempt that isn't sent mustn't earn allowance.
fn poll_or_abandon(edit request: Request<Text>) -> Step {
  if tasks.is_canceled() { return request.abandon() }
  Hedging.poll(edit request, Clock.monotonic()) catch e { panic("{e}") }
}

// Most reads take 5 to 15 ms, but one in forty stalls. A host that's down refuses them all.
type StallingReplicas { down: Text? = none }

StallingReplicas is Replicas {
  fn read(self, host: Str, key: Str) -> Replicas.read {
    if @down is some(down) and host == down { return :down }
    latency = if Random.below(40) == 0 { 200ms } else { 5ms + Random.below(10_000) * 1us }
    if tasks.sleep(latency) is :woke { :value("{key} from {host}") } else { :down }
  }
}

// Returns how long each read took, shortest first.
fn time_reads() -> List<Duration> {
  by_client = tasks.map_index(clients, client => List.filled_by(reads_per_client, n => {
    start = Clock.monotonic()
    _ = hedged_read(hosts, "key {client}/{n}", timeout: 2s)
    Clock.monotonic() - start
  }))

  by_client.flat_map(times => times).sorted()
}

fn compare(title: Str, share: Share) {
  with Hedging = Hedger<Text>(delay, share, burst: 20), Replicas = StallingReplicas {} {
    times = time_reads()
    Console.print(
      "{title}: median {times[times.size / 2].ms()} ms, 99th percentile {times[times.size * 99 / 100].ms()} ms"
    )
    Console.print("  {Hedging.backups()} of {Hedging.attempts()} attempts were backups")
  }
}

// Returns how many reads got no value. They take turns at which replica they prefer.
fn count_failures() -> Int {
  by_client = tasks.map_index(clients, client => List.filled_by(reads_per_client, n => {
    replicas = List.filled_by(hosts.size, i => hosts[(client + n + i) % hosts.size])
    some(hedged_read(replicas, "key {client}/{n}", timeout: 2s)) catch ReadFailed(_) { none }
  }))

  by_client.sum(values => values.count(value => value is none))
}

fn compare_outage(title: Str, steering: Steering<Text>?) {
  with Hedging = Hedger<Text>(delay, share: 0.05, burst: 20, steering: steering),
      Replicas = StallingReplicas { down: "east" } {
    Console.print("{title}: {count_failures()} of {clients * reads_per_client} reads failed")
    for sick in Hedging.sick() {
      Console.print(
        "  {sick.name} is sick, and rests for {max(sick.rest_end - Clock.monotonic(), 0s).ms()} ms more"
      )
    }
  }
}

fn host_name(host: Text) -> Text { host }

fn main() {
  compare("No backups", share: 0)
  compare("Up to 10% backups", share: 0.1)
  compare_outage("East is down, no steering", none)
  compare_outage("East is down, with steering", Steering {
    strike_limit: 5,
    rest: 1s,
    name_of: host_name,
  })
}
