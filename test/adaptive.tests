// How the delay follows latencies, as a user of the package sees it. Times are in milliseconds.

import hedge { Adaptive, Hedger, Outcome }
import random
import ./runs { a, failure, listed, play, quick, start, steered, success }

fn adaptive(options: Adaptive) -> Hedger<Text> {
  Hedger<Text>(:adaptive(options), share: 0.5, burst: 10)
}

// A hedger whose delay is the latest sample.
fn echo() -> Hedger<Text> {
  adaptive(Adaptive { percentile: 50, max_delay: 5s, window: 1 })
}

// Runs a request that has one alternative and a timeout of 1,000.
fn reply_after(edit hedger: Hedger<Text>, latency: Int, outcome: Outcome = :succeeded) {
  var run = start(edit hedger, 0, timeout: 1000, names: ["A"])

  // The duplicate mustn't give a second sample.
  for _ in 0..2 { run.report(edit hedger, a, outcome, latency) }
}

test "the delay is the maximum until there are enough samples, and then their percentile" {
  var hedger = adaptive(Adaptive { percentile: 50, max_delay: 80ms, min_samples: 3 })
  for latency in [30, 10, 20] {
    expect hedger.delay() == 80ms
    reply_after(edit hedger, latency)
  }

  expect start(edit hedger, 0).told == "launch A, call at 20"
}

test "by default, the twentieth sample ends the warm-up" {
  var hedger = adaptive(Adaptive { percentile: 50, max_delay: 80ms })
  for _ in 0..19 { reply_after(edit hedger, 10) }
  expect hedger.delay() == 80ms
  reply_after(edit hedger, 10)
  expect hedger.delay() == 10ms
}

test "by default, the last 1,000 samples count" {
  var hedger = adaptive(Adaptive { percentile: 100, max_delay: 80ms })
  reply_after(edit hedger, 50)
  for _ in 0..999 { reply_after(edit hedger, 10) }
  expect hedger.delay() == 50ms
  reply_after(edit hedger, 10)
  expect hedger.delay() == 10ms
}

test "a full window ends the warm-up, even if it's smaller than min_samples" {
  var hedger = adaptive(Adaptive { percentile: 50, max_delay: 80ms, window: 3 })
  for _ in 0..2 { reply_after(edit hedger, 10) }
  expect hedger.delay() == 80ms
  reply_after(edit hedger, 10)
  expect hedger.delay() == 10ms
}

test "a fixed delay learns nothing" {
  var hedger = Hedger<Text>(:fixed(7ms), share: 0.5, burst: 10)
  for _ in 0..50 { reply_after(edit hedger, 100) }
  expect hedger.delay() == 7ms
}

test "a first attempt that loses counts for as long as it ran" {
  var hedger = echo()
  reply_after(edit hedger, 10)
  expect play(edit hedger, 0, success(500ms), success(3ms)) == "west won"
  expect hedger.delay() == 13ms
}

test "a first attempt that times out counts up to the deadline" {
  var hedger = echo()
  reply_after(edit hedger, 3000)
  expect hedger.delay() == 1s

  var run = start(edit hedger, 0, timeout: 2000)
  run.poll(edit hedger, 4000)
  expect hedger.delay() == 2s
}

test "stalled attempts count, even if their own timeouts are reported before the deadline's poll" {
  var hedger = adaptive(Adaptive { percentile: 95, max_delay: 100ms })
  stall = each(1000, 3000)
  for _ in 0..10 {
    for _ in 0..9 { reply_after(edit hedger, 5) }
    reply_after(edit hedger, stall, :failed)
  }

  expect hedger.delay() == 100ms
}

test "a request that fails, is abandoned or launches nothing gives no sample" {
  var hedger = echo()
  reply_after(edit hedger, 1, :failed)

  var abandoned = start(edit hedger, 0)
  _ = abandoned.request.abandon()
  abandoned.poll(edit hedger, 1)
  _ = start(edit hedger, 0, timeout: 0)
  expect hedger.delay() == 5s
}

test "hedging doesn't skew the percentile, which follows latencies up and down" {
  var hedger = adaptive(Adaptive { percentile: 90, max_delay: 1s }), rng = random.new(1)
  for longest in [100, 400, 20] {
    for _ in 0..20_000 {
      east = success(rng.below(longest * 1000) * 1us)
      _ = play(edit hedger, 0, east, success(rng.below(longest * 1000) * 1us))
    }

    // Latencies are uniform, so the true answer is 90% of the longest.
    expect longest * 870us <= hedger.delay() <= longest * 930us
  }
}

test "backups go on rescuing requests when a replica stops answering" {
  var hedger = adaptive(Adaptive { percentile: 95, max_delay: 50ms, window: 20 })
  for n in 0..2000 {
    (latency, ending) = if n % 3 == 0 { (1h, "west won") } else { (5ms, "east won") }
    expect play(edit hedger, 0, success(latency), success(5ms)) == ending
  }

  expect hedger.delay() == 50ms
}

fn slowest(min_delay: Duration) -> Hedger<Text> {
  adaptive = Adaptive { percentile: 100, min_delay, max_delay: 50ms, min_samples: 1 }
  Hedger<Text>(:adaptive(adaptive), share: 0, burst: 10)
}

test "the delay is the percentile, or the minimum if that's longer" {
  (min_delay, after_7, after_40) = each((30ms, 30, 40), (0ms, 7, 40), (50ms, 50, 50))
  var hedger = slowest(min_delay)
  expect hedger.delay() == 50ms

  var first = start(edit hedger, 0, timeout: 1000)
  first.report(edit hedger, 0, :succeeded, 7)
  expect hedger.delay() == after_7 * 1ms

  var second = start(edit hedger, 100, timeout: 1000)
  expect second.told == "launch A, call at {100 + after_7}"
  second.report(edit hedger, 0, :succeeded, 140)
  expect hedger.delay() == after_40 * 1ms
}

test "an attempt that times out earns a strike only if it has run for the minimum" {
  adaptive = Adaptive { percentile: 100, min_delay: 30ms, max_delay: 50ms, min_samples: 1 }
  var hedger = steered(delay: :adaptive(adaptive))
  _ = quick(edit hedger, 0, :succeeded)

  (timeout, sick) = each((29, ""), (30, "A until 1130"))
  var run = start(edit hedger, 100, timeout)
  run.poll(edit hedger, 100 + timeout)
  expect listed(hedger) == sick
}

// East is slower than west, and is down for two minutes. Returns how many of the 6,000 requests
// after that it wins, and the names that are still sick.
fn after_outage(adaptive: Adaptive) -> (Int, List<Text>) {
  var hedger = steered(share: 0.05, strike_limit: 5, delay: :adaptive(adaptive), rest: 10s)
  var wins = 0
  up = success(30ms)
  down = failure(1ms)
  west = success(10ms)
  for n in 0..8400 {
    ending = play(edit hedger, n * 100, if 1200 <= n < 2400 { down } else { up }, west)
    if n >= 2400 and ending == "east won" { wins += 1 }
  }

  (wins, hedger.sick().map(sick => sick.name))
}

test "a slower replica comes back after an outage, if the minimum gives it time" {
  adaptive = Adaptive { percentile: 95, max_delay: 100ms }
  expect after_outage(Adaptive { ..adaptive, min_delay: 30ms }) == (5995, [])
  expect after_outage(adaptive) == (0, ["east"])
}

test "a replica that answers within the minimum wins its trial, whatever came before" (
  stand_in: List<u8>,
  latency: u8,
  spare: u8,
) {
  min_delay = latency * 1ms + spare * 1ms
  adaptive = Adaptive { percentile: 50, min_delay, max_delay: 600ms, window: 3 }
  outage = (stand_in.size + 1) * 1s
  var hedger = steered(share: 0.5, delay: :adaptive(adaptive), rest: outage)
  down = failure(1ms)
  for n, ms in [u8(0)] + stand_in {
    expect play(edit hedger, n * 1000, down, success(ms * 1ms)) == "west won"
  }

  east = success(latency * 1ms)
  west = success(0ms)
  expect play(edit hedger, (outage + 1s).ms(), east, west) == "east won"
  expect listed(hedger) == ""
}
