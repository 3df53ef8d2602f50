fn at(elapsed: Duration) -> MonotonicTime { MonotonicTime.distant_past() + 1000h + elapsed }

// A hedger that waits 10 ms, and has saved up that many backups. Each new request earns one more.
fn hedger_with(saved: Int, delay: Duration = 10ms) -> Hedger<Text> {
  var hedger = Hedger<Text>(:fixed(delay), share: 0.5, burst: 100)
  for _ in 0..saved { hedger.earn_a_backup() }
  hedger
}

fn Hedger.earn_a_backup(edit self) { @budget.count_first_attempt() }

// Puts a step into words, such as "launch 1, call at 20ms".
fn told(step: Step) -> Text {
  var parts = List<Text>()
  if step.launch is some(attempt) { parts.push("launch {attempt.index}") }
  for attempt in step.cancel { parts.push("cancel {attempt.index}") }
  parts.push(match step.next {
    :call_at(time) => "call at {time - at(0s)}"
    :settled(:won(attempt)) => "{attempt.index} won"
    :settled(:failed(reason)) => "{reason}"
    :settled(:timed_out) => "timed_out"
    :already_settled => "already settled"
  })

  parts.join(", ")
}

test "backups are launched in order, a delay apart, and canceled at the deadline" {
  var hedger = hedger_with(5), request = hedger.open(["a", "b", "c"], at(1s))
  expect told(hedger.poll(edit request, at(0ms))) == "launch 0, call at 10ms"
  expect told(hedger.poll(edit request, at(9999us))) == "call at 10ms"
  expect told(hedger.poll(edit request, at(10ms))) == "launch 1, call at 20ms"
  expect told(hedger.poll(edit request, at(20ms))) == "launch 2, call at 1s"
  expect request.ending() is none
  expect told(hedger.poll(edit request, at(1s))) == "cancel 0, cancel 1, cancel 2, timed_out"
  expect told(hedger.poll(edit request, at(2s))) == "already settled"
  expect request.ending() == :timed_out
}

test "a late call launches one backup, and the next waits a whole delay" {
  var hedger = hedger_with(5), request = hedger.open(["a", "b", "c"], at(1s))
  _ = hedger.poll(edit request, at(0ms))
  expect told(hedger.poll(edit request, at(500ms))) == "launch 1, call at 510ms"
}

test "a deadline that comes before the delay is the time to call" {
  var hedger = hedger_with(5), request = hedger.open(["a", "b"], at(4ms))
  expect told(hedger.poll(edit request, at(0ms))) == "launch 0, call at 4ms"
}

test "a request that's already past its deadline launches nothing, and earns nothing" {
  var hedger = hedger_with(0), request = hedger.open(["a"], at(0ms))
  expect told(hedger.poll(edit request, at(0ms))) == "timed_out"
  expect hedger.attempts() == 0 and hedger.allowance() == 0
}

test "a request with no alternatives fails" {
  var hedger = hedger_with(0), request = hedger.open([], at(1s))
  expect told(hedger.poll(edit request, at(0ms))) == "exhausted"
}

test "a refused backup is considered less and less often, and launched once there's allowance" {
  var hedger = hedger_with(0), request = hedger.open(["a", "b", "c"], at(1s))
  _ = hedger.poll(edit request, at(0ms))
  _ = hedger.poll(edit request, at(10ms))
  expect told(hedger.poll(edit request, at(20ms))) == "call at 40ms"
  expect told(hedger.poll(edit request, at(40ms))) == "call at 80ms"

  var other = hedger.open(["a"], at(1s))
  _ = hedger.poll(edit other, at(50ms))
  expect told(hedger.poll(edit request, at(80ms))) == "launch 2, call at 1s"
  expect hedger.attempts() == 4 and hedger.backups() == 2
}

test "with no delay, backups go at once, and a refusal doesn't make the caller spin" {
  var hedger = hedger_with(0, delay: 0s), request = hedger.open(["a", "b", "c"], at(1s))
  expect told(hedger.poll(edit request, at(0ms))) == "launch 0, call at 0s"
  expect told(hedger.poll(edit request, at(0ms))) == "launch 1, call at 0s"
  expect told(hedger.poll(edit request, at(0ms))) == "call at 1ms"
}

test "a time that goes backward counts as the latest one given" {
  var hedger = hedger_with(0), request = hedger.open(["a", "b", "c"], at(1s))
  _ = hedger.poll(edit request, at(0ms))
  _ = hedger.poll(edit request, at(10ms))
  _ = hedger.poll(edit request, at(30ms))
  expect told(hedger.poll(edit request, at(-5s))) == "call at 60ms"
}

test "a request needs no deadline, and a huge delay doesn't overflow" {
  never_ends = MonotonicTime.distant_future()
  var hedger = hedger_with(5, delay: Duration.from_ms(Int.max_value()))
  var request = hedger.open(["a", "b"], never_ends)
  expect hedger.poll(edit request, at(0ms)).next == :call_at(never_ends)
}

test "each setting's type takes its whole range, and nothing outside it" {
  expect Share.of(0) is not none and Share.of(-0.000001) is none
  expect Share.of(0.999999) is not none and Share.of(1) is none
  expect Percentile.of(0.001) is not none and Percentile.of(0) is none
  expect Percentile.of(100) is not none and Percentile.of(100.001) is none
  expect Wait.of(0s) is not none and Wait.of(-1us) is none
  expect SampleCount.of(1) is not none and SampleCount.of(0) is none
}

unique type Connection { host: Text }

test "alternatives needn't be copyable" {
  var hedger = Hedger<Connection>(:fixed(10ms), share: 0.1, burst: 1)
  var request = hedger.open([Connection { host: "a" }, Connection { host: "b" }], at(1s))
  attempt = hedger.poll(edit request, at(0ms)).launch else panic("nothing was launched")
  expect request.alternatives[attempt.index].host == "a" and attempt.request == request.id()
}

fn launched(step: Step) -> Attempt { step.launch else panic("nothing was launched") }

// Polls a new request at 0, 10 and 20 ms, and returns the three attempts.
fn launch_three(
  edit hedger: Hedger<Text>,
  edit request: Request<Text>,
) -> (Attempt, Attempt, Attempt) {
  a = launched(hedger.poll(edit request, at(0ms)))
  b = launched(hedger.poll(edit request, at(10ms)))
  (a, b, launched(hedger.poll(edit request, at(20ms))))
}

test "the first success wins, the rest are canceled, and later replies change nothing" {
  var hedger = hedger_with(5), request = hedger.open(["a", "b", "c"], at(1s))
  (a, b, c) = launch_three(edit hedger, edit request)
  expect told(hedger.report(edit request, b, :succeeded, at(25ms))) == "cancel 0, cancel 2, 1 won"

  late = hedger.report(edit request, each(a, b, c), each(Outcome.all), at(each(21ms, 25ms, 2s)))
  expect told(late) == "already settled"
  expect request.ending() == :won(b)
}

test "a success that comes as a backup falls due saves the backup" {
  var hedger = hedger_with(5), request = hedger.open(["a", "b"], at(1s))
  a = launched(hedger.poll(edit request, at(0ms)))
  expect told(hedger.report(edit request, a, :succeeded, at(10ms))) == "0 won"
  expect hedger.backups() == 0
}

test "an attempt that has failed isn't canceled, and can't win afterward" {
  var hedger = hedger_with(5), request = hedger.open(["a", "b", "c"], at(1s))
  (a, _, c) = launch_three(edit hedger, edit request)
  expect told(hedger.report(edit request, a, :failed, at(21ms))) == "call at 1s"
  expect told(hedger.report(edit request, a, :succeeded, at(22ms))) == "call at 1s"
  expect told(hedger.report(edit request, c, :succeeded, at(23ms))) == "cancel 1, 2 won"
}

test "a failure launches the next alternative at once, but its duplicate doesn't" {
  var hedger = hedger_with(5), request = hedger.open(["a", "b", "c"], at(1s))
  a = launched(hedger.poll(edit request, at(0ms)))
  expect told(hedger.report(edit request, a, :failed, at(2ms))) == "launch 1, call at 12ms"
  expect told(hedger.report(edit request, a, :failed, at(3ms))) == "call at 12ms"
}

test "a request fails once every alternative has" {
  var hedger = hedger_with(5), request = hedger.open(["a", "b", "c"], at(1s))
  (a, b, c) = launch_three(edit hedger, edit request)
  _ = hedger.report(edit request, c, :failed, at(30ms))
  _ = hedger.report(edit request, a, :failed, at(31ms))
  expect told(hedger.report(edit request, b, :failed, at(32ms))) == "exhausted"
}

test "replacing a failed attempt takes allowance too" {
  var hedger = Hedger<Text>(:fixed(10ms), share: 0.1, burst: 5)
  var request = hedger.open(["a", "b"], at(1s))
  a = launched(hedger.poll(edit request, at(0ms)))
  expect told(hedger.report(edit request, a, :failed, at(2ms))) == "over_budget"
}

test "a success wins until just before the deadline" {
  var hedger = hedger_with(5), request = hedger.open(["a"], at(1s))
  a = launched(hedger.poll(edit request, at(0ms)))
  expect told(hedger.report(edit request, a, :succeeded, at(1s - 1us))) == "0 won"
}

test "a reply at the deadline is too late, and its attempt needs no cancellation" {
  var hedger = hedger_with(5), request = hedger.open(["a", "b", "c"], at(1s))
  (_, b, _) = launch_three(edit hedger, edit request)
  step = hedger.report(edit request, b, each(Outcome.all), at(1s))
  expect told(step) == "cancel 0, cancel 2, timed_out"
}

test "abandoning a request cancels its attempts once" {
  var hedger = hedger_with(5), request = hedger.open(["a", "b", "c"], at(1s))
  (a, _, _) = launch_three(edit hedger, edit request)
  expect told(request.abandon()) == "cancel 0, cancel 1, cancel 2, abandoned"
  expect told(request.abandon()) == "already settled"
  expect told(hedger.report(edit request, a, :succeeded, at(30ms))) == "already settled"
}

test "the alternatives stay as they were given, however the request ends" {
  var hedger = hedger_with(5), request = hedger.open(["a", "b", "c"], at(1s))
  (a, b, _) = launch_three(edit hedger, edit request)
  _ = hedger.report(edit request, a, :failed, at(21ms))
  expect request.alternatives == ["a", "b", "c"]

  step = match each("win", "time out", "abandon") {
    "win" => hedger.report(edit request, b, :succeeded, at(25ms))
    "time out" => hedger.poll(edit request, at(1s))
    else => request.abandon()
  }

  expect step.cancel.last().map(attempt => request.alternatives[attempt.index]) == "c"
  expect request.alternatives == ["a", "b", "c"]
}

test "a reply to one request can't win another" {
  var hedger = hedger_with(5)
  var earlier = hedger.open(["a"], at(1s)), request = hedger.open(["a"], at(1s))
  stray = launched(hedger.poll(edit earlier, at(0ms)))
  _ = hedger.poll(edit request, at(0ms))
  expect hedger.report(edit request, stray, :succeeded, at(1ms)) fails WrongRequest {
    request: 2,
    ..,
  }

  expect request.ending() is none
  expect "{WrongRequest { request: 2, attempt: stray }}"
    == "request 2 didn't launch attempt 0 of request 1"
}

test "a reply to another hedger's request is refused, even though their ids are the same" {
  var other_hedger = hedger_with(5), other = other_hedger.open(["a", "b"], at(1s))
  var hedger = hedger_with(5), request = hedger.open(["a", "b"], at(1s))
  stray = launched(other_hedger.poll(edit other, at(0ms)))
  own = launched(hedger.poll(edit request, at(0ms)))
  expect request.id() == other.id()
  expect hedger.report(edit request, stray, each(Outcome.all), at(1ms)) fails WrongRequest { .. }
  expect own != stray
  expect told(hedger.report(edit request, own, :succeeded, at(2ms))) == "0 won"
  expect "{WrongRequest { request: 1, attempt: stray }}"
    == "request 1 didn't launch attempt 0 of another hedger's request 1"
}

test "a request can't get a backup from another hedger's budget" {
  var strict = Hedger<Text>(:fixed(10ms), share: 0, burst: 0), generous = hedger_with(5)
  var request = strict.open(["a", "b"], at(1s))
  a = launched(strict.poll(edit request, at(0ms)))
  expect generous.report(edit request, a, :failed, at(1ms)) fails WrongHedger { request: 1 }
  expect generous.poll(edit request, at(10ms)) fails WrongHedger { request: 1 }
  expect generous.backups() == 0
  expect told(strict.report(edit request, a, :failed, at(1ms))) == "over_budget"
  expect "{WrongHedger { request: 1 }}" == "request 1 was opened by another hedger"
}

test "hedgers' tags differ, and are drawn from 63 bits" {
  tags = List.filled_by(1000, _ => hedger_with(0).tag)
  expect Set.of(tags).size == 1000 and tags.any(tag => tag >= 1 << 62)
}

test "a late reply to a request that timed out can't win the next one" {
  var hedger = hedger_with(5), earlier = hedger.open(["a"], at(1s))
  stray = launched(hedger.poll(edit earlier, at(0ms)))
  expect told(hedger.poll(edit earlier, at(1s))) == "cancel 0, timed_out"

  var request = hedger.open(["a"], at(2s))
  _ = hedger.poll(edit request, at(1s))
  expect hedger.report(edit request, stray, :succeeded, at(1s)) fails WrongRequest { .. }
}

test "an ending can be printed" {
  var hedger = hedger_with(0), request = hedger.open(["a"], at(1s))
  a = launched(hedger.poll(edit request, at(0ms)))
  expect "{Ending.won(a)}" == "attempt 0 won"
  expect "{Ending.failed(:exhausted)}" == "every alternative failed"
  expect "{Ending.failed(:over_budget)}" == "every attempt failed, and the budget allowed no more"
  expect "{Ending.failed(:abandoned)}" == "the request was abandoned"
  expect "{Ending.timed_out}" == "the deadline passed"
}
