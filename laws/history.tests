// The laws would also hold if their functions skipped calls, so these check that they make them.

import clock { FakeRandom }
import ../test/runs { at }
import ./budget { unsent_backups_are_refunded_once }
import ./requests {
  alternatives_are_tried_once, request_ends_once, running_attempts_are_canceled_once,
}

type Law = tried_once | ends_once | canceled_once | refunded_once

// Every run draws the same tag, so one run's attempts can be reported in another.
fn history_of(law: Law, events: [Event]) -> History {
  var hedger = with Random = FakeRandom.new() { Hedger<Int>(:fixed(10ms), share: 0.75, burst: 5) }
  var others = List<Request<Int>>()
  alternatives = [7, 8, 9]
  end = at(1000)
  match law {
    :tried_once => alternatives_are_tried_once(edit hedger, edit others, alternatives, end, events)
    :ends_once => request_ends_once(edit hedger, edit others, alternatives, end, events)
    :canceled_once =>
      running_attempts_are_canceled_once(edit hedger, edit others, alternatives, end, events)
    :refunded_once =>
      unsent_backups_are_refunded_once(edit hedger, edit others, alternatives, end, events)
  }
}

test "a history has each launch, report, cancellation and ending" {
  law = each(Law.all)
  polls: List<Event> = [:poll(at(0)), :poll(at(10)), :poll(at(20))]
  [a, b, c] = history_of(law, polls).launched else panic("three attempts are launched")
  replies: List<Event> = [
    :report(a, :failed, at(21)),
    :report(b, :succeeded, at(22)),
    :report(c, :succeeded, at(23)),
    :abandon,
  ]

  expect history_of(law, polls + replies)
    == History { launched: [a, b, c], reported: [a, b], canceled: [c], endings: [:won(b)] }
}

test "a history has the unsent attempts, and a refund for each that was a backup" {
  law = each(Law.all)
  polls: List<Event> = [:poll(at(0)), :poll(at(10)), :poll(at(20))]
  [a, b, c] = history_of(law, polls).launched else panic("three attempts are launched")
  replies: List<Event> = [
    :report(a, :unsent, at(21)),
    :report(b, :unsent, at(22)),
    :report(b, :unsent, at(23)),
    :report(c, :unsent, at(1000)),
  ]

  history = history_of(law, polls + replies)
  expect history.unsent == [a, b] and history.refunded == [b]
}
