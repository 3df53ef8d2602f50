// The laws would also hold if their functions skipped calls, so these check that they make them.

import clock { FakeRandom }
import ../test/runs { at }

// Every run draws the same tag, so one run's attempts can be reported in another.
fn history_of(events: [Event]) -> History {
  var hedger = with Random = FakeRandom.new() { Hedger<Int>(:fixed(10ms), share: 0.75, burst: 5) }
  var others = List<Request<Int>>()
  one_request(edit hedger, edit others, [7, 8, 9], at(1000), events)
}

test "a history has each launch, report, cancellation and ending" {
  polls: List<Event> = [:poll(at(0)), :poll(at(10)), :poll(at(20))]
  [a, b, c] = history_of(polls).launched else panic("three attempts are launched")
  replies: List<Event> = [
    :report(a, :failed, at(21)),
    :report(b, :succeeded, at(22)),
    :report(c, :succeeded, at(23)),
    :abandon,
  ]

  expect history_of(polls + replies)
    == History { launched: [a, b, c], reported: [a, b], canceled: [c], endings: [:won(b)] }
}

test "a history has the unsent attempts, and a refund for each that was a backup" {
  polls: List<Event> = [:poll(at(0)), :poll(at(10)), :poll(at(20))]
  [a, b, c] = history_of(polls).launched else panic("three attempts are launched")
  replies: List<Event> = [
    :report(a, :unsent, at(21)),
    :report(b, :unsent, at(22)),
    :report(b, :unsent, at(23)),
    :report(c, :unsent, at(1000)),
  ]

  history = history_of(polls + replies)
  expect history.unsent == [a, b] and history.refunded == [b]
}

test "a request that nothing answers launches what it can, and ends at its deadline" {
  var hedger = Hedger<Int>(:fixed(each(0s, 10ms)), share: 0.5, burst: 5)
  expect unanswered_request_times_out(edit hedger, [7, 8, 9], at(0), at(3_600_000))
    == (Ending.timed_out, at(3_600_000))
  expect hedger.attempts() == 2
}
