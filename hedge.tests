fn at(elapsed: Duration) -> MonotonicTime { MonotonicTime.distant_past() + 1000h + elapsed }

// A hedger that waits 10 ms, and has saved up that many backups. Each new request earns one more.
fn hedger_with(saved: Int, delay: Duration = 10ms) -> Hedger<Text> {
  var hedger = Hedger<Text>(delay, share: 0.5, burst: 100)
  for _ in 0..saved { hedger.earn_a_backup() }
  hedger
}

fn Hedger.earn_a_backup(edit self) { @budget.count_first_attempt() }

// Puts a step into words, such as "launch 1, call at 20ms".
fn told(step: Step) -> Text {
  var parts = List<Text>()
  if step.launch is some(attempt) { parts.push("launch {attempt.index}") }
  for attempt in step.cancel { parts.push("cancel {attempt.index}") }
  parts.push(match step.next {
    :call_at(time) => "call at {time - at(0s)}"
    :settled(ending) => "{ending}"
    :already_settled => "already settled"
  })

  parts.join(", ")
}

test "backups are launched in order, a delay apart, and canceled at the deadline" {
  var hedger = hedger_with(5), request = hedger.open(["a", "b", "c"], at(1s))
  expect told(hedger.poll(edit request, at(0ms))) == "launch 0, call at 10ms"
  expect told(hedger.poll(edit request, at(9999us))) == "call at 10ms"
  expect told(hedger.poll(edit request, at(10ms))) == "launch 1, call at 20ms"
  expect told(hedger.poll(edit request, at(20ms))) == "launch 2, call at 1s"
  expect request.ending() is none
  expect told(hedger.poll(edit request, at(1s))) == "cancel 0, cancel 1, cancel 2, timed_out"
  expect told(hedger.poll(edit request, at(2s))) == "already settled"
  expect request.ending() == :timed_out
}

test "a late call launches one backup, and the next waits a whole delay" {
  var hedger = hedger_with(5), request = hedger.open(["a", "b", "c"], at(1s))
  _ = hedger.poll(edit request, at(0ms))
  expect told(hedger.poll(edit request, at(500ms))) == "launch 1, call at 510ms"
}

test "a deadline that comes before the delay is the time to call" {
  var hedger = hedger_with(5), request = hedger.open(["a", "b"], at(4ms))
  expect told(hedger.poll(edit request, at(0ms))) == "launch 0, call at 4ms"
}

test "a request that's already past its deadline launches nothing, and earns nothing" {
  var hedger = hedger_with(0), request = hedger.open(["a"], at(0ms))
  expect told(hedger.poll(edit request, at(0ms))) == "timed_out"
  expect hedger.attempts() == 0 and hedger.allowance() == 0
}

test "a request with no alternatives fails" {
  var hedger = hedger_with(0), request = hedger.open([], at(1s))
  expect told(hedger.poll(edit request, at(0ms))) == "exhausted"
}

test "a refused backup is considered less and less often, and launched once there's allowance" {
  var hedger = hedger_with(0), request = hedger.open(["a", "b", "c"], at(1s))
  _ = hedger.poll(edit request, at(0ms))
  _ = hedger.poll(edit request, at(10ms))
  expect told(hedger.poll(edit request, at(20ms))) == "call at 40ms"
  expect told(hedger.poll(edit request, at(40ms))) == "call at 80ms"

  var other = hedger.open(["a"], at(1s))
  _ = hedger.poll(edit other, at(50ms))
  expect told(hedger.poll(edit request, at(80ms))) == "launch 2, call at 1s"
  expect hedger.attempts() == 4 and hedger.backups() == 2
}

test "with no delay, backups go at once, and a refusal doesn't make the caller spin" {
  var hedger = hedger_with(0, delay: 0s), request = hedger.open(["a", "b", "c"], at(1s))
  expect told(hedger.poll(edit request, at(0ms))) == "launch 0, call at 0s"
  expect told(hedger.poll(edit request, at(0ms))) == "launch 1, call at 0s"
  expect told(hedger.poll(edit request, at(0ms))) == "call at 1ms"
}

test "a time that goes backward counts as the latest one given" {
  var hedger = hedger_with(0), request = hedger.open(["a", "b", "c"], at(1s))
  _ = hedger.poll(edit request, at(0ms))
  _ = hedger.poll(edit request, at(10ms))
  _ = hedger.poll(edit request, at(30ms))
  expect told(hedger.poll(edit request, at(-5s))) == "call at 60ms"
}

test "a request needs no deadline, and a huge delay doesn't overflow" {
  never_ends = MonotonicTime.distant_future()
  var hedger = hedger_with(5, delay: Duration.from_ms(Int.max_value()))
  var request = hedger.open(["a", "b"], never_ends)
  expect hedger.poll(edit request, at(0ms)).next == :call_at(never_ends)
}

unique type Connection { host: Text }

test "alternatives needn't be copyable" {
  var hedger = Hedger<Connection>(10ms, share: 0.1, burst: 1)
  var request = hedger.open([Connection { host: "a" }, Connection { host: "b" }], at(1s))
  attempt = hedger.poll(edit request, at(0ms)).launch else panic("nothing was launched")
  expect request.alternatives[attempt.index].host == "a" and attempt.request == request.id()
}
