// A request's life: what's launched and when, how it ends, and what's refused. Times are in
// milliseconds.

import ./test/runs { at, launched, start_east_west, told }

// A hedger that waits 10 ms, and has saved up that many backups. Each new request earns one more.
fn hedger_with(saved: Int, delay: Duration = 10ms, burst: u32 = 100) -> Hedger<Text> {
  var hedger = Hedger<Text>(:fixed(delay), share: 0.5, burst: burst)
  for _ in 0..saved { hedger.earn_a_backup() }
  hedger
}

fn Hedger.earn_a_backup(edit self) { @budget.count_first_attempt() }

test "backups are launched in order, a delay apart, and canceled at the deadline" {
  var hedger = hedger_with(5), request = hedger.open(["A", "B", "C"], at(1000))
  expect told(hedger.poll(edit request, at(0))) == "launch A, call at 10"
  expect told(hedger.poll(edit request, at(10) - 1us)) == "call at 10"
  expect told(hedger.poll(edit request, at(10))) == "launch B, call at 20"
  expect told(hedger.poll(edit request, at(20))) == "launch C, call at 1000"
  expect request.ending() is none
  expect told(hedger.poll(edit request, at(1000))) == "cancel A, cancel B, cancel C, timed out"
  expect told(hedger.poll(edit request, at(2000))) == "already settled"
  expect request.ending() == :timed_out
}

test "a late call launches one backup, and the next waits a whole delay" {
  var hedger = hedger_with(5), request = hedger.open(["A", "B", "C"], at(1000))
  _ = hedger.poll(edit request, at(0))
  expect told(hedger.poll(edit request, at(500))) == "launch B, call at 510"
}

test "a deadline that comes before the delay is the time to call" {
  var hedger = hedger_with(5), request = hedger.open(["A", "B"], at(4))
  expect told(hedger.poll(edit request, at(0))) == "launch A, call at 4"
}

test "a request that's already past its deadline launches nothing, and earns nothing" {
  var hedger = hedger_with(0), request = hedger.open(["A"], at(0))
  expect told(hedger.poll(edit request, at(0))) == "timed out"
  expect hedger.attempts() == 0 and hedger.allowance() == 0
}

test "a request with no alternatives fails" {
  var hedger = hedger_with(0), request = hedger.open([], at(1000))
  expect told(hedger.poll(edit request, at(0))) == "exhausted"
}

test "a request that ends before it launches anything costs and earns nothing" {
  var hedger = hedger_with(0, delay: 20ms, burst: 10)
  var abandoned = hedger.open(["east", "west"], at(1000)), empty = hedger.open([], at(1000))
  expect told(abandoned.abandon()) == "abandoned"
  expect told(hedger.poll(edit abandoned, at(0))) == "already settled"

  // The deadline comes before the lack of alternatives.
  expect told(hedger.poll(edit empty, at(1000))) == "timed out"
  expect hedger.attempts() == 0 and hedger.allowance() == 0
}

test "a refused backup is considered less and less often, and launched once there's allowance" {
  var hedger = hedger_with(0), request = hedger.open(["A", "B", "C"], at(1000))
  _ = hedger.poll(edit request, at(0))
  _ = hedger.poll(edit request, at(10))
  expect told(hedger.poll(edit request, at(20))) == "call at 40"
  expect told(hedger.poll(edit request, at(40))) == "call at 80"

  var other = hedger.open(["A"], at(1000))
  _ = hedger.poll(edit other, at(50))
  expect told(hedger.poll(edit request, at(80))) == "launch C, call at 1000"
  expect hedger.attempts() == 4 and hedger.backups() == 2
}

test "with no delay, backups go at once, and a refusal doesn't make the caller spin" {
  var hedger = hedger_with(0, delay: 0s), request = hedger.open(["A", "B", "C"], at(1000))
  expect told(hedger.poll(edit request, at(0))) == "launch A, call at 0"
  expect told(hedger.poll(edit request, at(0))) == "launch B, call at 0"
  expect told(hedger.poll(edit request, at(0))) == "call at 1"
}

test "a time that goes backward counts as the latest one given" {
  var hedger = hedger_with(0), request = hedger.open(["A", "B", "C"], at(1000))
  _ = hedger.poll(edit request, at(0))
  _ = hedger.poll(edit request, at(10))
  _ = hedger.poll(edit request, at(30))
  expect told(hedger.poll(edit request, at(-5000))) == "call at 60"
}

test "a request needs no deadline, and a huge delay doesn't overflow" {
  never_ends = MonotonicTime.distant_future()
  var hedger = hedger_with(5, delay: Duration.from_ms(Int.max_value()))
  var request = hedger.open(["A", "B"], never_ends)
  expect hedger.poll(edit request, at(0)).next == :call_at(never_ends)
}

test "a request can start at the earliest time that there is" {
  earliest = MonotonicTime.distant_past()
  var hedger = hedger_with(5), request = hedger.open(["A", "B"], earliest + 1s)
  expect hedger.poll(edit request, earliest).next == :call_at(earliest + 10ms)
  expect told(hedger.poll(edit request, earliest + 1s)) == "cancel A, timed out"
}

test "each setting's type takes its whole range, and nothing outside it" {
  expect Share.of(0) is not none and Share.of(-0.000001) is none
  expect Share.of(0.999999) is not none and Share.of(1) is none
  expect Percentile.of(0.001) is not none and Percentile.of(0) is none
  expect Percentile.of(100) is not none and Percentile.of(100.001) is none
  expect Wait.of(0s) is not none and Wait.of(-1us) is none
  expect SampleCount.of(1) is not none and SampleCount.of(0) is none
}

test "a share can be made from millionths" {
  var hedger = Hedger<Text>(:fixed(20ms), Share.units(50_000), burst: 10)
  for _ in 0..18 { _ = start_east_west(edit hedger, 0) }
  expect hedger.allowance() == 0

  var run = start_east_west(edit hedger, 0)
  expect hedger.allowance() == 1
  run.poll(edit hedger, 20)
  expect run.told == "launch west, call at 1000"
  expect hedger.attempts() == 20 and hedger.backups() == 1 and hedger.allowance() == 0
}

unique type Connection { host: Text }

test "alternatives needn't be copyable" {
  var hedger = Hedger<Connection>(:fixed(10ms), share: 0.1, burst: 1)
  var request = hedger.open([Connection { host: "A" }, Connection { host: "B" }], at(1000))
  attempt = launched(hedger.poll(edit request, at(0)))
  expect request.alternatives[attempt.index].host == "A" and attempt.request == request.id()
}

// Polls a new request at 0, 10 and 20 ms, and returns the three attempts.
fn launch_three(
  edit hedger: Hedger<Text>,
  edit request: Request<Text>,
) -> (Attempt, Attempt, Attempt) {
  a = launched(hedger.poll(edit request, at(0)))
  b = launched(hedger.poll(edit request, at(10)))
  (a, b, launched(hedger.poll(edit request, at(20))))
}

test "the first success wins, the rest are canceled, and later replies change nothing" {
  var hedger = hedger_with(5), request = hedger.open(["A", "B", "C"], at(1000))
  (a, b, c) = launch_three(edit hedger, edit request)
  expect told(hedger.report(edit request, b, :succeeded, at(25))) == "cancel A, cancel C, B won"

  late = hedger.report(edit request, each(a, b, c), each(Outcome.all), at(each(21, 25, 2000)))
  expect told(late) == "already settled"
  expect request.ending() == :won(b)
}

test "a success that comes as a backup falls due saves the backup" {
  var hedger = hedger_with(5), request = hedger.open(["A", "B"], at(1000))
  a = launched(hedger.poll(edit request, at(0)))
  expect told(hedger.report(edit request, a, :succeeded, at(10))) == "A won"
  expect hedger.backups() == 0
}

test "an attempt that has failed isn't canceled, and can't win afterward" {
  var hedger = hedger_with(5), request = hedger.open(["A", "B", "C"], at(1000))
  (a, _, c) = launch_three(edit hedger, edit request)
  expect told(hedger.report(edit request, a, :failed, at(21))) == "call at 1000"
  expect told(hedger.report(edit request, a, :succeeded, at(22))) == "call at 1000"
  expect told(hedger.report(edit request, c, :succeeded, at(23))) == "cancel B, C won"
}

test "a failure launches the next alternative at once, but its duplicate doesn't" {
  var hedger = hedger_with(5), request = hedger.open(["A", "B", "C"], at(1000))
  a = launched(hedger.poll(edit request, at(0)))
  expect told(hedger.report(edit request, a, :failed, at(2))) == "launch B, call at 12"
  expect told(hedger.report(edit request, a, :failed, at(3))) == "call at 12"
}

test "a request fails once every alternative has" {
  var hedger = hedger_with(5), request = hedger.open(["A", "B", "C"], at(1000))
  (a, b, c) = launch_three(edit hedger, edit request)
  _ = hedger.report(edit request, c, :failed, at(30))
  _ = hedger.report(edit request, a, :failed, at(31))
  expect told(hedger.report(edit request, b, :failed, at(32))) == "exhausted"
}

test "replacing a failed attempt takes allowance too" {
  var hedger = Hedger<Text>(:fixed(10ms), share: 0.1, burst: 5)
  var request = hedger.open(["A", "B"], at(1000))
  a = launched(hedger.poll(edit request, at(0)))
  expect told(hedger.report(edit request, a, :failed, at(2))) == "over_budget"
}

test "a success wins until just before the deadline" {
  var hedger = hedger_with(5), request = hedger.open(["A"], at(1000))
  a = launched(hedger.poll(edit request, at(0)))
  expect told(hedger.report(edit request, a, :succeeded, at(1000) - 1us)) == "A won"
}

test "a reply at the deadline is too late, and its attempt needs no cancellation" {
  var hedger = hedger_with(5), request = hedger.open(["A", "B", "C"], at(1000))
  (_, b, _) = launch_three(edit hedger, edit request)
  step = hedger.report(edit request, b, each(Outcome.all), at(1000))
  expect told(step) == "cancel A, cancel C, timed out"
}

test "abandoning a request cancels its attempts once" {
  var hedger = hedger_with(5), request = hedger.open(["A", "B", "C"], at(1000))
  (a, _, _) = launch_three(edit hedger, edit request)
  expect told(request.abandon()) == "cancel A, cancel B, cancel C, abandoned"
  expect told(request.abandon()) == "already settled"
  expect told(hedger.report(edit request, a, :succeeded, at(30))) == "already settled"
}

test "the alternatives stay as they were given, however the request ends" {
  var hedger = hedger_with(5), request = hedger.open(["A", "B", "C"], at(1000))
  (a, b, _) = launch_three(edit hedger, edit request)
  _ = hedger.report(edit request, a, :failed, at(21))
  expect request.alternatives == ["A", "B", "C"]

  step = match each("win", "time out", "abandon") {
    "win" => hedger.report(edit request, b, :succeeded, at(25))
    "time out" => hedger.poll(edit request, at(1000))
    else => request.abandon()
  }

  expect step.cancel.last().map(attempt => request.alternatives[attempt.index]) == "C"
  expect request.alternatives == ["A", "B", "C"]
}

test "a reply to one request can't win another" {
  var hedger = hedger_with(5)
  var earlier = hedger.open(["A"], at(1000)), request = hedger.open(["A"], at(1000))
  stray = launched(hedger.poll(edit earlier, at(0)))
  _ = hedger.poll(edit request, at(0))
  expect hedger.report(edit request, stray, :succeeded, at(1)) fails WrongRequest { request: 2, .. }

  expect request.ending() is none
  expect "{WrongRequest { request: 2, attempt: stray }}"
    == "request 2 didn't launch attempt 0 of request 1"
}

test "a reply to another hedger's request is refused, even though their ids are the same" {
  var other_hedger = hedger_with(5), other = other_hedger.open(["A", "B"], at(1000))
  var hedger = hedger_with(5), request = hedger.open(["A", "B"], at(1000))
  stray = launched(other_hedger.poll(edit other, at(0)))
  own = launched(hedger.poll(edit request, at(0)))
  expect request.id() == other.id()
  expect hedger.report(edit request, stray, each(Outcome.all), at(1)) fails WrongRequest { .. }
  expect own != stray
  expect told(hedger.report(edit request, own, :succeeded, at(2))) == "A won"
  expect "{WrongRequest { request: 1, attempt: stray }}"
    == "request 1 didn't launch attempt 0 of another hedger's request 1"
}

test "a request can't get a backup from another hedger's budget" {
  var strict = Hedger<Text>(:fixed(10ms), share: 0, burst: 0), generous = hedger_with(5)
  var request = strict.open(["A", "B"], at(1000))
  a = launched(strict.poll(edit request, at(0)))
  expect generous.report(edit request, a, :failed, at(1)) fails WrongHedger { request: 1 }
  expect generous.poll(edit request, at(10)) fails WrongHedger { request: 1 }
  expect generous.backups() == 0
  expect told(strict.report(edit request, a, :failed, at(1))) == "over_budget"
  expect "{WrongHedger { request: 1 }}" == "request 1 was opened by another hedger"
}

test "hedgers' tags differ, and are drawn from 63 bits" {
  tags = List.filled_by(1000, _ => hedger_with(0).tag)
  expect Set.of(tags).size == 1000 and tags.any(tag => tag >= 1 << 62)
}

test "a late reply to a request that timed out can't win the next one" {
  var hedger = hedger_with(5), earlier = hedger.open(["A"], at(1000))
  stray = launched(hedger.poll(edit earlier, at(0)))
  expect told(hedger.poll(edit earlier, at(1000))) == "cancel A, timed out"

  var request = hedger.open(["A"], at(2000))
  _ = hedger.poll(edit request, at(1000))
  expect hedger.report(edit request, stray, :succeeded, at(1000)) fails WrongRequest { .. }
}

test "an ending can be printed" {
  var hedger = hedger_with(0), request = hedger.open(["A"], at(1000))
  a = launched(hedger.poll(edit request, at(0)))
  expect "{Ending.won(a)}" == "attempt 0 won"
  expect "{Ending.failed(:exhausted)}" == "every alternative failed"
  expect "{Ending.failed(:over_budget)}" == "every attempt failed, and the budget allowed no more"
  expect "{Ending.failed(:abandoned)}" == "the request was abandoned"
  expect "{Ending.timed_out}" == "the deadline passed"
}
