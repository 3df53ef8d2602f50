// How the delay follows latencies, as a user of the package sees it. Times are in milliseconds.

import hedge { Adaptive, Hedger, Outcome }
import random
import ./runs { a, b, play, quick, start, start_east_west, steered, success }

fn adaptive(options: Adaptive) -> Hedger<Text> {
  Hedger<Text>(:adaptive(options), share: 0.5, burst: 10)
}

// A hedger whose delay is the latest sample.
fn echo() -> Hedger<Text> {
  adaptive(Adaptive { percentile: 50, max_delay: 5s, window: 1 })
}

// Runs a request that has one alternative and a timeout of 1,000.
fn reply_after(edit hedger: Hedger<Text>, latency: Int, outcome: Outcome = :succeeded) {
  var run = start(edit hedger, 0, timeout: 1000, names: ["A"])

  // The duplicate mustn't give a second sample.
  for _ in 0..2 { run.report(edit hedger, a, outcome, latency) }
}

// How the delay is worked out.

test "the delay is the maximum until there are enough samples, and then their percentile" {
  var hedger = adaptive(Adaptive { percentile: 50, max_delay: 80ms, min_samples: 3 })
  for latency in [30, 10, 20] {
    expect hedger.delay() == 80ms
    reply_after(edit hedger, latency)
  }

  expect start(edit hedger, 0).told == "launch A, call at 20"
}

test "by default, the twentieth sample ends the warm-up" {
  var hedger = adaptive(Adaptive { percentile: 50, max_delay: 80ms })
  for _ in 0..19 { reply_after(edit hedger, 10) }
  expect hedger.delay() == 80ms
  reply_after(edit hedger, 10)
  expect hedger.delay() == 10ms
}

test "by default, the last 1,000 samples count" {
  var hedger = adaptive(Adaptive { percentile: 100, max_delay: 80ms })
  reply_after(edit hedger, 50)
  for _ in 0..999 { reply_after(edit hedger, 10) }
  expect hedger.delay() == 50ms
  reply_after(edit hedger, 10)
  expect hedger.delay() == 10ms
}

test "a full window ends the warm-up, even if it's smaller than min_samples" {
  var hedger = adaptive(Adaptive { percentile: 50, max_delay: 80ms, window: 3 })
  for _ in 0..2 { reply_after(edit hedger, 10) }
  expect hedger.delay() == 80ms
  reply_after(edit hedger, 10)
  expect hedger.delay() == 10ms
}

fn slowest(min_delay: Duration) -> Hedger<Text> {
  adaptive = Adaptive { percentile: 100, min_delay, max_delay: 50ms, min_samples: 1 }
  Hedger<Text>(:adaptive(adaptive), share: 0, burst: 10)
}

test "the delay is the percentile, or the minimum if that's longer" {
  (min_delay, after_7, after_40) = each((30ms, 30, 40), (0ms, 7, 40), (50ms, 50, 50))
  var hedger = slowest(min_delay)
  expect hedger.delay() == 50ms

  var first = start(edit hedger, 0, timeout: 1000)
  first.report(edit hedger, 0, :succeeded, 7)
  expect hedger.delay() == after_7 * 1ms

  var second = start(edit hedger, 100, timeout: 1000)
  expect second.told == "launch A, call at {100 + after_7}"
  second.report(edit hedger, 0, :succeeded, 140)
  expect hedger.delay() == after_40 * 1ms
}

test "by default there's no minimum, so the delay can be exactly zero" {
  options = Adaptive { percentile: 100, max_delay: 50ms, min_samples: 1 }
  var hedger = Hedger<Text>(:adaptive(options), share: 0, burst: 10)
  var run = start_east_west(edit hedger, 0)
  run.report(edit hedger, 0, :succeeded, 0)
  expect hedger.delay() == 0s
  expect start_east_west(edit hedger, 10).told == "launch east, call at 10"
}

test "a change to the delay moves neither the backup nor the strike of an earlier launch" {
  options = Adaptive { percentile: 100, max_delay: 50ms, min_samples: 1 }
  var hedger = steered(share: 0.5, delay: :adaptive(options))
  var first = start_east_west(edit hedger, 0), second = start_east_west(edit hedger, 0)
  var third = start_east_west(edit hedger, 0, timeout: 30)
  first.report(edit hedger, 0, :succeeded, 7)
  expect hedger.delay() == 7ms
  second.poll(edit hedger, 10)
  expect second.told == "call at 50"
  third.poll(edit hedger, 30)
  expect third.told == "cancel east, timed out" and hedger.sick().is_empty()
}

test "a fixed delay learns nothing" {
  var hedger = Hedger<Text>(:fixed(7ms), share: 0.5, burst: 10)
  for _ in 0..50 { reply_after(edit hedger, 100) }
  expect hedger.delay() == 7ms
}

// Which latencies count.

test "a first attempt that loses counts for as long as it ran" {
  var hedger = echo()
  reply_after(edit hedger, 10)
  expect play(edit hedger, 0, success(500ms), success(3ms)) == "west won"
  expect hedger.delay() == 13ms
}

test "a first attempt that times out counts up to the deadline" {
  var hedger = echo()
  reply_after(edit hedger, 3000)
  expect hedger.delay() == 1s

  var run = start(edit hedger, 0, timeout: 2000)
  run.poll(edit hedger, 4000)
  expect hedger.delay() == 2s
}

test "short deadlines pass for quick replies, and lower the delay as far as its minimum" {
  usual = Adaptive { percentile: 95, max_delay: 100ms }
  (options, delay) = each((usual, 1ms), (Adaptive { ..usual, min_delay: 5ms }, 5ms))
  var hedger = Hedger<Text>(:adaptive(options), share: 0, burst: 10)
  for n in 0..20 {
    expect hedger.delay() == 100ms
    var run = start_east_west(edit hedger, n * 10, timeout: 1)
    run.poll(edit hedger, n * 10 + 1)
    expect run.told == "cancel east, timed out"
  }

  expect hedger.delay() == delay
}

test "stalled attempts count, even if their own timeouts are reported before the deadline's poll" {
  var hedger = adaptive(Adaptive { percentile: 95, max_delay: 100ms })
  stall = each(1000, 3000)
  for _ in 0..10 {
    for _ in 0..9 { reply_after(edit hedger, 5) }
    reply_after(edit hedger, stall, :failed)
  }

  expect hedger.delay() == 100ms
}

test "a request that fails, is abandoned or launches nothing gives no sample" {
  var hedger = echo()
  reply_after(edit hedger, 1, :failed)

  var abandoned = start(edit hedger, 0)
  _ = abandoned.request.abandon()
  abandoned.poll(edit hedger, 1)
  _ = start(edit hedger, 0, timeout: 0)
  expect hedger.delay() == 5s
}

test "the attempt that's launched first supplies the latency" {
  var hedger =
    steered(delay: :adaptive(Adaptive { percentile: 100, max_delay: 50ms, min_samples: 1 }))
  _ = quick(edit hedger, 0, :failed)

  var run = start(edit hedger, 10)
  run.report(edit hedger, b, :succeeded, 17)
  expect hedger.delay() == 7ms
}

test "a request gives no latency if its first attempt fails, but does if only position 0 fails" {
  adaptive = Adaptive { percentile: 100, max_delay: 50ms, window: 1 }
  var hedger = steered(share: 0.9, delay: :adaptive(adaptive))
  _ = quick(edit hedger, 0, :failed, ["A"])
  _ = quick(edit hedger, 5, :succeeded, ["B"])

  var run = start(edit hedger, 10, names: ["A", "B"])
  run.poll(edit hedger, 11)
  (loser, winner, delay) = each((b, a, 1ms), (a, b, 7ms))
  run.report(edit hedger, loser, :failed, 12)
  run.report(edit hedger, winner, :succeeded, 17)
  expect hedger.delay() == delay
}

// Over many requests.

test "hedging doesn't skew the percentile, which follows latencies up and down" {
  var hedger = adaptive(Adaptive { percentile: 90, max_delay: 1s }), rng = random.new(1)
  for longest in [100, 400, 20] {
    for _ in 0..20_000 {
      east = success(rng.below(longest * 1000) * 1us)
      _ = play(edit hedger, 0, east, success(rng.below(longest * 1000) * 1us))
    }

    // Latencies are uniform, so the true answer is 90% of the longest.
    expect longest * 870us <= hedger.delay() <= longest * 930us
  }
}

test "backups go on rescuing requests when a replica stops answering" {
  var hedger = adaptive(Adaptive { percentile: 95, max_delay: 50ms, window: 20 })
  for n in 0..2000 {
    (latency, ending) = if n % 3 == 0 { (1h, "west won") } else { (5ms, "east won") }
    expect play(edit hedger, 0, success(latency), success(5ms)) == ending
  }

  expect hedger.delay() == 50ms
}
