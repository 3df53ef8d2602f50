// What reporting an attempt as unsent does, as a user of the package sees it. Times are in
// milliseconds.

import hedge { Adaptive, Hedger, Outcome, Share }
import sim
import tasks
import ./runs { Run, a, at, b, c, listed, quick, start, steered }

fn plain(share: Share = 0.5, burst: u32 = 10) -> Hedger<Text> {
  Hedger<Text>(:fixed(20ms), share, burst)
}

// The attempts, the backups and the allowance.
fn figures(hedger: Hedger<Text>) -> (Int, Int, Int) {
  (hedger.attempts(), hedger.backups(), hedger.allowance())
}

test "an unsent backup pays for its replacement, and isn't canceled" {
  var hedger = plain(), run = start(edit hedger, 0)
  run.poll(edit hedger, 20)
  expect run.told == "launch B, call at 40"
  run.report(edit hedger, b, :unsent, 21)
  expect run.told == "launch C, call at 100" and figures(hedger) == (2, 1, 0)
  run.report(edit hedger, a, :succeeded, 30)
  expect run.told == "cancel C, A won"
}

test "an unsent backup's allowance comes back once, and it can't go on to win" {
  var hedger = plain(), run = start(edit hedger, 0, names: ["A", "B"])
  run.poll(edit hedger, 20)
  for (outcome, ms) in [(Outcome.unsent, 21), (Outcome.unsent, 22), (Outcome.succeeded, 23)] {
    run.report(edit hedger, b, outcome, ms)
    expect run.told == "call at 100" and figures(hedger) == (1, 0, 1)
  }
}

test "another request may use an unsent backup's allowance" {
  var hedger = plain(share: 0.25)
  var runs = List.filled_by(3, _ => start(edit hedger, 0, names: ["A", "B"]))
  runs[0].poll(edit hedger, 20)
  runs[1].poll(edit hedger, 20)
  expect runs[0].told == "launch B, call at 100" and runs[1].told == "call at 40"
  runs[0].report(edit hedger, b, :unsent, 21)
  runs[1].poll(edit hedger, 40)
  expect runs[1].told == "launch B, call at 100" and figures(hedger) == (4, 1, 0)
}

test "an unsent first attempt stays in the figures, and earns no strike" {
  var hedger = steered(share: 0.5)
  expect quick(edit hedger, 0, :unsent).told == "launch B, call at 21"
  expect figures(hedger) == (2, 1, 0) and listed(hedger) == ""

  var strict = steered(share: 0)
  expect quick(edit strict, 0, :unsent).told == "over_budget"
  expect figures(strict) == (1, 0, 0) and listed(strict) == ""
}

test "unsent attempts use up their alternatives" {
  var hedger = plain(), run = quick(edit hedger, 0, :failed)
  expect run.told == "launch B, call at 21"
  run.report(edit hedger, b, :unsent, 2)
  expect run.told == "launch C, call at 100"
  run.report(edit hedger, c, :unsent, 3)
  expect run.told == "exhausted" and figures(hedger) == (1, 0, 1)
}

test "unsent doesn't count once the request has settled" {
  var hedger = plain(), run = start(edit hedger, 0)
  run.poll(edit hedger, 20)
  run.report(edit hedger, a, :succeeded, 25)
  expect run.told == "cancel B, A won"
  run.report(edit hedger, b, :unsent, 26)
  expect run.told == "already settled" and figures(hedger) == (2, 1, 0)
}

test "unsent doesn't count at the deadline" {
  var hedger = plain(), run = start(edit hedger, 0)
  run.poll(edit hedger, 20)
  run.report(edit hedger, b, :unsent, 100)
  expect run.told == "cancel A, timed out" and figures(hedger) == (2, 1, 0)
}

test "an unsent first attempt gives no latency" {
  adaptive = Adaptive { percentile: 100, max_delay: 50ms, min_samples: 1 }
  var hedger = Hedger<Text>(:adaptive(adaptive), share: 0.5, burst: 10)
  var run = quick(edit hedger, 0, :unsent)
  expect run.told == "launch B, call at 51"
  run.report(edit hedger, b, :succeeded, 8)
  expect run.told == "B won" and hedger.delay() == 50ms
}

test "a backup that has failed can't be taken back as unsent" {
  var hedger = steered(share: 0.5), run = start(edit hedger, 0)
  run.poll(edit hedger, 20)
  run.report(edit hedger, b, :failed, 21)
  run.report(edit hedger, b, :unsent, 22)
  expect figures(hedger) == (2, 1, 0) and listed(hedger) == "B until 1021"
}

test "an unsent backup earns no strike at the timeout, unless it's reported too late" {
  (ms, sick) = each((99, "A until 1100"), (100, "A until 1100, B until 1100"))
  var hedger = steered(share: 0.5), run = start(edit hedger, 0, names: ["A", "B"])
  run.poll(edit hedger, 20)
  run.report(edit hedger, b, :unsent, ms)
  run.poll(edit hedger, 100)
  expect listed(hedger) == sick
}

test "an unsent attempt neither adds a strike nor takes one away" {
  var hedger = steered(strike_limit: 2)
  _ = quick(edit hedger, 0, :failed)
  _ = quick(edit hedger, 10, :unsent)
  _ = quick(edit hedger, 20, :failed)
  expect listed(hedger) == "A until 1021"
}

test "an unsent trial keeps the rest that it started, and is a first attempt wherever it stands" {
  var hedger = steered()
  _ = quick(edit hedger, 0, :failed)
  expect quick(edit hedger, 1001, :unsent).told == "over_budget"
  expect listed(hedger) == "A until 2001"

  expect quick(edit hedger, 1010, :unsent).attempts[0].index == b
  expect figures(hedger) == (3, 0, 0)
}

test "backups that are unsent long after their launches don't set off more than the burst" {
  var hedger = plain(burst: 2)
  var runs = List.filled_by(10, _ => {
    var run = start(edit hedger, 0)
    run.poll(edit hedger, 20)
    run
  })

  // The last two would have been saved up, had none of the ten been launched.
  for edit run in runs { run.report(edit hedger, a, :failed, 21) }
  for edit run in runs { run.report(edit hedger, b, :unsent, 22) }
  expect runs.count(run => run.told == "launch C, call at 100") == 2
  expect runs.count(run => run.told == "over_budget") == 8
  expect figures(hedger) == (12, 2, 0)
}

// Opens a request with that many alternatives, and polls it once for each.
fn launch_all(edit hedger: Hedger<Text>, alternatives: Size) -> Run {
  var run = start(edit hedger, 0, names: List.filled(alternatives, "A"))
  for _ in 1..alternatives { run.poll(edit hedger, 0) }
  run
}

test "a refund can fall short once its backup has the burst plus 4,096 later ones" {
  var hedger = Hedger<Text>(:fixed(0ms), share: 0.499999, burst: 10)
  for _ in 0..100 { _ = launch_all(edit hedger, 1) }
  for _ in 0..4103 { _ = launch_all(edit hedger, 2) }
  var run = launch_all(edit hedger, 6)
  for _ in 0..4105 { _ = launch_all(edit hedger, 2) }
  expect hedger.backups() == 8213 and hedger.allowance() == 5

  // The last attempt has 4,105 later backups, and the one before it has 4,106.
  (index, allowance) = each((5, 6), (4, 5))
  run.report(edit hedger, index, :unsent, 0)
  expect hedger.allowance() == allowance
}

shared port Hedging = Hedger<Text> { open, poll, report, attempts, backups, allowance }

// Runs a request whose first attempt stalls, through a queue that drops whatever is for "dropped".
// Returns how many backups were really sent.
fn send_through_queue(names: [Text]) -> Int {
  // A refused request asks again each time that its age doubles, so twelve need this long to be
  // sure of a turn each.
  var request = Hedging.open(names, Clock.monotonic() + 1h), sent = 0
  var step = Hedging.poll(edit request, Clock.monotonic())
  while step.next is :call_at(time) {
    if step.launch is some(attempt) and attempt.index > 0 {
      if names[attempt.index] == "dropped" {
        _ = tasks.sleep(5ms)
        step = Hedging.report(edit request, attempt, :unsent, Clock.monotonic())
        continue
      }

      sent += 1
    }

    _ = tasks.sleep(time - Clock.monotonic())
    step = Hedging.poll(edit request, Clock.monotonic())
  }

  sent
}

test "tasks that share a hedger spend its allowance on just the backups that they send" {
  simulate(only: [], () => {
    sim.set_max_delay(0ms)
    with Hedging = plain(share: 0.25) {
      sent = tasks.map_index(12, n => {
        send_through_queue(["stalled", "dropped", if n % 2 == 0 { "dropped" } else { "sent" }])
      })

      expect sent.sum() == 4
      expect (Hedging.attempts(), Hedging.backups(), Hedging.allowance()) == (16, 4, 0)
    }
  })
}
