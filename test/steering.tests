// How requests are steered around sick alternatives, as a user of the package sees it. Times are in
// milliseconds.

import hedge { Adaptive, Hedger, Outcome, Rest, Steering, StrikeLimit }
import ./runs {
  Reply, Run, a, at, b, c, failure, listed, play, quick, start, start_east_west, steered, success,
}

// What earns a strike.

test "a loser earns a strike only if it has had its whole delay" {
  var hedger = steered(share: 0.5), run = start(edit hedger, 0)
  run.poll(edit hedger, 20)
  (winner, ms, told, sick) = each(
    (b, 25, "cancel A, B won", "A until 1025"),
    (a, 25, "cancel B, A won", ""),
    (a, 39, "cancel B, A won", ""),
    (a, 40, "cancel B, A won", "B until 1040"),
  )

  run.report(edit hedger, winner, :succeeded, ms)
  expect run.told == told and listed(hedger) == sick
}

test "an attempt that times out earns a strike, and its rest starts at the call" {
  var hedger = steered(), run = start(edit hedger, 0)
  ms = each(100, 150)
  if each(none, some(Outcome.succeeded), some(Outcome.failed)) is some(outcome) {
    run.report(edit hedger, a, outcome, ms)
    expect run.told == "timed out"
  } else {
    run.poll(edit hedger, ms)
    expect run.told == "cancel A, timed out"
  }

  expect listed(hedger) == "A until {ms + 1000}"
}

test "an attempt that times out earns a strike only if it has run for the minimum" {
  adaptive = Adaptive { percentile: 100, min_delay: 30ms, max_delay: 50ms, min_samples: 1 }
  var hedger = steered(delay: :adaptive(adaptive))
  _ = quick(edit hedger, 0, :succeeded)

  (timeout, sick) = each((29, ""), (30, "A until 1130"))
  var run = start(edit hedger, 100, timeout)
  run.poll(edit hedger, 100 + timeout)
  expect listed(hedger) == sick
}

test "running time stops at the deadline" {
  var hedger = steered(), run = start(edit hedger, 0, timeout: 10)
  if each(true, false) {
    run.poll(edit hedger, 50)
  } else {
    run.report(edit hedger, a, :failed, 50)
  }

  expect run.request.ending() == :timed_out and listed(hedger) == ""
}

test "abandoning earns no strike, and nor does a report after it" {
  var hedger = steered(), run = start(edit hedger, 0)
  run.poll(edit hedger, 90)
  _ = run.request.abandon()
  expect listed(hedger) == ""
  run.report(edit hedger, a, :failed, each(95, 100))
  expect listed(hedger) == ""
}

test "a repeated report earns no strike, and a win takes one away" {
  var hedger = steered(share: 0.5, strike_limit: 2), run = quick(edit hedger, 0, :failed)
  expect run.told == "launch B, call at 21"
  run.report(edit hedger, a, :failed, 2)
  run.report(edit hedger, b, :succeeded, 3)
  expect listed(hedger) == ""
  expect quick(edit hedger, 10, :succeeded).told == "A won"
  expect quick(edit hedger, 20, :failed).attempts[0].index == a
  expect listed(hedger) == ""
}

test "a refused report earns no strike with either hedger" {
  var hedger = steered(), other = steered(), run = start(edit hedger, 0)
  expect run.report(edit other, a, :failed, 1) fails hedge.WrongHedger { .. }
  expect listed(hedger) == "" and listed(other) == ""
}

test "a result from before a name fell sick or recovered doesn't count" {
  var hedger = steered()
  var first = start(edit hedger, 0, timeout: 5000), second = start(edit hedger, 0, timeout: 5000)
  var third = start(edit hedger, 0, timeout: 5000)
  first.report(edit hedger, a, :failed, 1)
  second.report(edit hedger, a, :succeeded, 2)
  expect second.told == "A won" and listed(hedger) == "A until 1001"
  expect quick(edit hedger, 1001, :succeeded).told == "A won"
  third.report(edit hedger, a, :failed, 1003)
  expect listed(hedger) == ""
}

test "one step's results are taken in launch order" {
  // The first attempt's strike comes before the second's win, and after the first's own win comes
  // the second's strike. The next failure shows whether a strike was left.
  (strike_limit, winner, sick, then_sick) =
    each((1, 1, "A until 1045", "A until 1045"), (2, 1, "", ""), (2, 0, "", "A until 1051"))

  var hedger = steered(share: 0.5, strike_limit: strike_limit)
  var run = start(edit hedger, 0, names: ["A", "A"])
  run.poll(edit hedger, 20)
  run.report(edit hedger, winner, :succeeded, 45)
  expect listed(hedger) == sick
  _ = quick(edit hedger, 50, :failed, ["A"])
  expect listed(hedger) == then_sick
}

// When a name falls sick.

// Starts a request every 10 ms. East answers each 1 ms later, with a win for a "w" and otherwise a
// failure.
fn east_goes(edit hedger: Hedger<Text>, from: Int, results: Str) {
  for n, letter in results.bytes {
    (outcome, ending) = if letter == 'w' {
      (Outcome.succeeded, "east won")
    } else {
      (Outcome.failed, "over_budget")
    }

    expect play(edit hedger, from + n * 10, Reply { outcome, after: 1ms }, success(10ms)) == ending
  }
}

test "a win takes one strike from a well name, and leaves a sick one with none" {
  var hedger = steered(strike_limit: 3)
  east_goes(edit hedger, 0, "ffwf")
  expect listed(hedger) == ""
  east_goes(edit hedger, 40, "f")
  expect listed(hedger) == "east until 1041"

  east_goes(edit hedger, 1041, "w")
  east_goes(edit hedger, 1050, "ff")
  expect listed(hedger) == ""
  east_goes(edit hedger, 1070, "f")
  expect listed(hedger) == "east until 2071"
}

test "wins aren't saved up" {
  var hedger = steered(strike_limit: 2)
  east_goes(edit hedger, 0, "wwwff")
  expect listed(hedger) == "east until 1041"
}

test "time alone takes no strike away" {
  var hedger = steered(strike_limit: 2)
  east_goes(edit hedger, 0, "f")
  expect listed(hedger) == ""
  east_goes(edit hedger, 86_400_000, "f")
  expect listed(hedger) == "east until 86401001"
}

test "one pause in the caller can make a healthy replica sick" {
  var hedger = steered(strike_limit: 2)
  var runs = [50, 50, 1000].map(timeout => start_east_west(edit hedger, 0, timeout))
  for edit run in runs { run.report(edit hedger, 0, :succeeded, 60) }
  expect runs.map(run => run.told) == ["timed out", "timed out", "east won"]
  expect listed(hedger) == "east until 1060"
}

test "a replica that fails and wins by turns is never listed" {
  var hedger = steered(strike_limit: 2)
  for n in 0..200 {
    east_goes(edit hedger, n * 10, if n % 2 == 0 { "f" } else { "w" })
    expect listed(hedger) == ""
  }
}

test "a replica that fails four times in five is steered around" {
  var hedger = steered(share: 0.05, strike_limit: 5, rest: 10s), endings = Map<Text, Int>()
  for n in 0..30_000 {
    east = Reply { outcome: if n % 5 == 4 { :succeeded } else { :failed }, after: 1ms }
    endings.increment(play(edit hedger, n * 100, east, success(10ms)))
  }

  expect endings == Map.of_pairs([("over_budget", 6), ("east won", 1), ("west won", 29_993)])
}

test "a rest starts at the latest time that its request was given" {
  var hedger = steered(), run = start(edit hedger, 0)
  _ = start(edit hedger, 500)
  run.poll(edit hedger, 15)
  run.report(edit hedger, a, :failed, 5)
  expect listed(hedger) == "A until 1015"
}

// Which alternative is launched.

// Has A fail twice, which is enough for a limit of 2, and returns a request that starts at 20.
fn make_a_sick(edit hedger: Hedger<Text>) -> Run {
  for ms in [0, 10] { expect quick(edit hedger, ms, :failed).told == "over_budget" }
  expect listed(hedger) == "A until 1011"
  start(edit hedger, 20)
}

test "a sick name is passed over, at no cost" {
  var hedger = steered(strike_limit: 2)
  run = make_a_sick(edit hedger)
  expect run.told == "launch B, call at 40" and run.attempts[0].index == 1
  expect hedger.attempts() == 3 and hedger.backups() == 0
}

test "a resting name is tried last, as a backup, and its rest is unchanged" {
  var hedger = steered(share: 0.9), first = quick(edit hedger, 0, :failed)
  first.report(edit hedger, b, :succeeded, 2)

  var run = quick(edit hedger, 10, :failed)
  run.report(edit hedger, c, :failed, 12)
  expect run.attempts.map(attempt => attempt.index) == [1, 2, 0]
  expect hedger.attempts() == 5 and hedger.backups() == 3
  expect listed(hedger) == "A until 1001, B until 1011, C until 1012"

  (outcome, told, sick) = each(
    (Outcome.failed, "exhausted", "A until 1001, B until 1011, C until 1012"),
    (Outcome.succeeded, "A won", "B until 1011, C until 1012"),
  )

  run.report(edit hedger, a, outcome, 13)
  expect run.told == told and listed(hedger) == sick
}

test "if all are resting, the earliest in the list is tried, and not the one with least rest left" {
  var hedger = steered()
  for ms, name in ["C", "B", "A"] { _ = quick(edit hedger, ms, :failed, [name]) }
  expect start(edit hedger, 10).told == "launch A, call at 30"
  expect listed(hedger) == "A until 1003, B until 1002, C until 1001"
}

test "a failure's strike counts before its replacement is chosen" {
  var hedger = steered(share: 0.5)
  expect quick(edit hedger, 0, :failed, ["A", "A", "B"]).told == "launch B, call at 21"
}

test "a hedger that doesn't steer lists nothing, and goes on in order" {
  var hedger = Hedger<Text>(:fixed(20ms), share: 0, burst: 10)
  for ms in 0..5 {
    expect quick(edit hedger, ms, :failed).attempts[0].index == a
  }

  expect listed(hedger) == ""
}

// Trials and recovery.

test "one request tries a name whose rest is over, and only its win makes it well" {
  var hedger = steered(strike_limit: 2), run = make_a_sick(edit hedger)
  run.report(edit hedger, b, :succeeded, 25)
  expect start(edit hedger, 1010).told == "launch B, call at 1030"

  var trial = start(edit hedger, 1011)
  expect trial.told == "launch A, call at 1031" and listed(hedger) == "A until 2011"
  expect start(edit hedger, 1012).told == "launch B, call at 1032"

  ending = each("win", "fail", "abandon")
  match ending {
    "win" => trial.report(edit hedger, a, :succeeded, 1015)
    "fail" => trial.report(edit hedger, a, :failed, 1015)
    else => trial.follow(trial.request.abandon())
  }

  expect listed(hedger) == if ending == "win" { "" } else { "A until 2011" }
  expect start(edit hedger, 1016).attempts[0].index == if ending == "win" { a } else { b }
}

test "a backup can be the trial of a name that its request passed over" {
  var hedger = steered(share: 0.5)
  _ = quick(edit hedger, 0, :failed, ["A"])

  var run = start(edit hedger, 990)
  run.poll(edit hedger, 1010)
  expect run.told == "launch A, call at 1030" and listed(hedger) == "A until 2010"
  run.poll(edit hedger, 1090)
  expect run.told == "cancel B, cancel A, timed out"
}

test "a backup that the budget refuses starts no trial" {
  var hedger = steered()
  _ = quick(edit hedger, 0, :failed, ["B"])

  var run = start(edit hedger, 2000)
  run.poll(edit hedger, 2020)
  expect run.told == "call at 2040" and listed(hedger) == "B until 1001"
}

// East is slower than west, and is down for two minutes. Returns how many of the 6,000 requests
// after that it wins, and the names that are still sick.
fn after_outage(adaptive: Adaptive) -> (Int, List<Text>) {
  var hedger = steered(share: 0.05, strike_limit: 5, delay: :adaptive(adaptive), rest: 10s)
  var wins = 0
  up = success(30ms)
  down = failure(1ms)
  west = success(10ms)
  for n in 0..8400 {
    ending = play(edit hedger, n * 100, if 1200 <= n < 2400 { down } else { up }, west)
    if n >= 2400 and ending == "east won" { wins += 1 }
  }

  (wins, hedger.sick().map(sick => sick.name))
}

test "a slower replica comes back after an outage, if the minimum gives it time" {
  adaptive = Adaptive { percentile: 95, max_delay: 100ms }
  expect after_outage(Adaptive { ..adaptive, min_delay: 30ms }) == (5995, [])
  expect after_outage(adaptive) == (0, ["east"])
}

test "a replica that answers within the minimum wins its trial, whatever came before" (
  stand_in: List<u8>,
  latency: u8,
  spare: u8,
) {
  min_delay = latency * 1ms + spare * 1ms
  adaptive = Adaptive { percentile: 50, min_delay, max_delay: 600ms, window: 3 }
  outage = (stand_in.size + 1) * 1s
  var hedger = steered(share: 0.5, delay: :adaptive(adaptive), rest: outage)
  down = failure(1ms)
  for n, ms in [u8(0)] + stand_in {
    expect play(edit hedger, n * 1000, down, success(ms * 1ms)) == "west won"
  }

  east = success(latency * 1ms)
  west = success(0ms)
  expect play(edit hedger, (outage + 1s).ms(), east, west) == "east won"
  expect listed(hedger) == ""
}

// The settings.

unique type Connection { zone: Text }

fn zone_of(connection: Connection) -> Text { connection.zone }

test "alternatives of any type can be named" {
  steering = Steering<Connection> { strike_limit: 1, rest: 1s, name_of: zone_of }
  var hedger = Hedger<Connection>(:fixed(20ms), share: 0, burst: 0, steering: steering)
  var request = hedger.open([Connection { zone: "east" }], at(100))
  _ = hedger.poll(edit request, at(0))
  _ = hedger.poll(edit request, at(100))
  expect hedger.sick() == [hedge.Sick { name: "east", rest_end: at(1100) }]
}

test "a strike limit is at least 1, and a rest is longer than zero" {
  expect StrikeLimit.of(1) is not none and StrikeLimit.of(0) is none
  expect Rest.of(1us) is not none and Rest.of(0s) is none
}
