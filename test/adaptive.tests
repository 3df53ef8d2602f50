// How the delay follows latencies, as a user of the package sees it.

import hedge { Adaptive, Hedger, Outcome }
import random
import ./runs { Answer, listed, play, steered }

const start = MonotonicTime.distant_past() + 1h

fn adaptive(options: Adaptive) -> Hedger<Int> {
  Hedger<Int>(:adaptive(options), share: 0.5, burst: 10)
}

// A hedger whose delay is the latest sample.
fn echo() -> Hedger<Int> {
  adaptive(Adaptive { percentile: 50, max_delay: 5s, window: 1 })
}

// Runs a request that has one alternative and a deadline of 1 s.
fn reply_after(edit hedger: Hedger<Int>, latency: Duration, outcome: Outcome = :succeeded) {
  var request = hedger.open([0], start + 1s)
  attempt = hedger.poll(edit request, start).launch else panic("nothing was launched")

  // The duplicate mustn't give a second sample.
  for _ in 0..2 {
    _ = hedger.report(edit request, attempt, outcome, start + latency)
  }
}

// Runs a request whose first attempt would take `first`, and whose backup would take `second`.
// Returns whether an attempt won before the deadline of 1 s.
fn run_hedged(edit hedger: Hedger<Int>, first: Duration, second: Duration) -> Bool {
  var request = hedger.open([0, 1], start + 1s)
  step = hedger.poll(edit request, start)
  var winner = step.launch else panic("nothing was launched"), finish = start + first
  if step.next is :call_at(due)
      and due < finish
      and hedger.poll(edit request, due).launch is some(backup)
      and due + second < finish {
    winner = backup
    finish = due + second
  }

  hedger.report(edit request, winner, :succeeded, finish).next == :settled(:won(winner))
}

test "the delay is the maximum until there are enough samples, and then their percentile" {
  var hedger = adaptive(Adaptive { percentile: 50, max_delay: 80ms, min_samples: 3 })
  for latency in [30ms, 10ms, 20ms] {
    expect hedger.delay() == 80ms
    reply_after(edit hedger, latency)
  }

  var request = hedger.open([0, 1], start + 1s)
  expect hedger.poll(edit request, start).next == :call_at(start + 20ms)
}

test "by default, the twentieth sample ends the warm-up" {
  var hedger = adaptive(Adaptive { percentile: 50, max_delay: 80ms })
  for _ in 0..19 { reply_after(edit hedger, 10ms) }
  expect hedger.delay() == 80ms
  reply_after(edit hedger, 10ms)
  expect hedger.delay() == 10ms
}

test "by default, the last 1,000 samples count" {
  var hedger = adaptive(Adaptive { percentile: 100, max_delay: 80ms })
  reply_after(edit hedger, 50ms)
  for _ in 0..999 { reply_after(edit hedger, 10ms) }
  expect hedger.delay() == 50ms
  reply_after(edit hedger, 10ms)
  expect hedger.delay() == 10ms
}

test "a full window ends the warm-up, even if it's smaller than min_samples" {
  var hedger = adaptive(Adaptive { percentile: 50, max_delay: 80ms, window: 3 })
  for _ in 0..2 { reply_after(edit hedger, 10ms) }
  expect hedger.delay() == 80ms
  reply_after(edit hedger, 10ms)
  expect hedger.delay() == 10ms
}

test "a fixed delay learns nothing" {
  var hedger = Hedger<Int>(:fixed(7ms), share: 0.5, burst: 10)
  for _ in 0..50 { reply_after(edit hedger, 100ms) }
  expect hedger.delay() == 7ms
}

test "a first attempt that loses counts for as long as it ran" {
  var hedger = echo()
  reply_after(edit hedger, 10ms)
  expect run_hedged(edit hedger, first: 500ms, second: 3ms)
  expect hedger.delay() == 13ms
}

test "a first attempt that times out counts up to the deadline" {
  var hedger = echo(), request = hedger.open([0], start + 2s)
  reply_after(edit hedger, 3s)
  expect hedger.delay() == 1s

  _ = hedger.poll(edit request, start)
  _ = hedger.poll(edit request, start + 4s)
  expect hedger.delay() == 2s
}

test "stalled attempts count, even if their own timeouts are reported before the deadline's poll" {
  var hedger = adaptive(Adaptive { percentile: 95, max_delay: 100ms })
  stall = each(1s, 3s)
  for _ in 0..10 {
    for _ in 0..9 { reply_after(edit hedger, 5ms) }
    reply_after(edit hedger, stall, :failed)
  }

  expect hedger.delay() == 100ms
}

test "a request that fails, is abandoned or launches nothing gives no sample" {
  var hedger = echo()
  reply_after(edit hedger, 1ms, :failed)

  var abandoned = hedger.open([0], start + 1s), expired = hedger.open([0], start)
  _ = hedger.poll(edit abandoned, start)
  _ = abandoned.abandon()
  _ = hedger.poll(edit abandoned, start + 1ms)
  _ = hedger.poll(edit expired, start)
  expect hedger.delay() == 5s
}

test "hedging doesn't skew the percentile, which follows latencies up and down" {
  var hedger = adaptive(Adaptive { percentile: 90, max_delay: 1s }), rng = random.new(1)
  for longest in [100, 400, 20] {
    for _ in 0..20_000 {
      _ = run_hedged(edit hedger, rng.below(longest * 1000) * 1us, rng.below(longest * 1000) * 1us)
    }

    // Latencies are uniform, so the true answer is 90% of the longest.
    expect longest * 870us <= hedger.delay() <= longest * 930us
  }
}

test "backups go on rescuing requests when a replica stops answering" {
  var hedger = adaptive(Adaptive { percentile: 95, max_delay: 50ms, window: 20 })
  for n in 0..2000 {
    expect run_hedged(edit hedger, first: if n % 3 == 0 { 1h } else { 5ms }, second: 5ms)
  }

  expect hedger.delay() == 50ms
}

fn slowest(min_delay: Duration) -> Hedger<Text> {
  adaptive = Adaptive { percentile: 100, min_delay, max_delay: 50ms, min_samples: 1 }
  Hedger<Text>(:adaptive(adaptive), share: 0, burst: 10)
}

test "the delay is the percentile, or the minimum if that's longer" {
  (min_delay, after_7, after_40) = each((30ms, 30, 40), (0ms, 7, 40), (50ms, 50, 50))
  var hedger = slowest(min_delay)
  expect hedger.delay() == 50ms

  var first = runs.start(edit hedger, 0, timeout: 1000)
  first.report(edit hedger, 0, :succeeded, 7)
  expect hedger.delay() == after_7 * 1ms

  var second = runs.start(edit hedger, 100, timeout: 1000)
  expect second.told == "launch A, call at {100 + after_7}"
  second.report(edit hedger, 0, :succeeded, 140)
  expect hedger.delay() == after_40 * 1ms
}

test "an attempt that times out earns a strike only if it has run for the minimum" {
  adaptive = Adaptive { percentile: 100, min_delay: 30ms, max_delay: 50ms, min_samples: 1 }
  var hedger = steered(delay: :adaptive(adaptive))
  _ = runs.quick(edit hedger, 0, :succeeded)

  (timeout, sick) = each((29, ""), (30, "A until 1130"))
  var run = runs.start(edit hedger, 100, timeout)
  run.poll(edit hedger, 100 + timeout)
  expect listed(hedger) == sick
}

// East is slower than west, and is down for two minutes. Returns how many of the 6,000 requests
// after that it wins, and the names that are still sick.
fn after_outage(adaptive: Adaptive) -> (Int, List<Text>) {
  var hedger = steered(share: 0.05, strike_limit: 5, delay: :adaptive(adaptive), rest: 10s)
  var wins = 0
  up = Answer { outcome: :succeeded, after: 30ms }
  down = Answer { outcome: :failed, after: 1ms }
  west = Answer { outcome: :succeeded, after: 10ms }
  for n in 0..8400 {
    ending = play(edit hedger, n * 100, if 1200 <= n < 2400 { down } else { up }, west)
    if n >= 2400 and ending == "east won" { wins += 1 }
  }

  (wins, hedger.sick().map(sick => sick.name))
}

test "a slower replica comes back after an outage, if the minimum gives it time" {
  adaptive = Adaptive { percentile: 95, max_delay: 100ms }
  expect after_outage(Adaptive { ..adaptive, min_delay: 30ms }) == (5995, [])
  expect after_outage(adaptive) == (0, ["east"])
}

test "a replica that answers within the minimum wins its trial, whatever came before" (
  stand_in: List<u8>,
  latency: u8,
  spare: u8,
) {
  min_delay = latency * 1ms + spare * 1ms
  adaptive = Adaptive { percentile: 50, min_delay, max_delay: 600ms, window: 3 }
  outage = (stand_in.size + 1) * 1s
  var hedger = steered(share: 0.5, delay: :adaptive(adaptive), rest: outage)
  down = Answer { outcome: :failed, after: 1ms }
  for n, ms in [u8(0)] + stand_in {
    expect play(edit hedger, n * 1000, down, Answer { outcome: :succeeded, after: ms * 1ms })
      == "west won"
  }

  east = Answer { outcome: :succeeded, after: latency * 1ms }
  west = Answer { outcome: :succeeded, after: 0ms }
  expect play(edit hedger, (outage + 1s).ms(), east, west) == "east won"
  expect listed(hedger) == ""
}
