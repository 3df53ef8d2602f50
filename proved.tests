// The laws would also hold if their functions skipped calls, so these check that they make them.

import clock { FakeRandom }
import ./core/health { Policy }
import ./test/runs { at, launched }

// Every run draws the same tag, so one run's attempts can be reported in another.
fn history_of(events: [Event]) -> History {
  var hedger = with Random = FakeRandom.new() { Hedger<Int>(:fixed(10ms), share: 0.75, burst: 5) }
  var others = List<Request<Int>>()
  one_request(edit hedger, edit others, [7, 8, 9], at(1000), events)
}

test "a history has each launch, report, cancellation and ending" {
  polls: List<Event> = [:poll(at(0)), :poll(at(10)), :poll(at(20))]
  [a, b, c] = history_of(polls).launched else panic("three attempts are launched")
  replies: List<Event> = [
    :report(a, :failed, at(21)),
    :report(b, :succeeded, at(22)),
    :report(c, :succeeded, at(23)),
    :abandon,
  ]

  expect history_of(polls + replies)
    == History { launched: [a, b, c], reported: [a, b], canceled: [c], endings: [:won(b)] }
}

test "a history has the unsent attempts, and a refund for each that was a backup" {
  polls: List<Event> = [:poll(at(0)), :poll(at(10)), :poll(at(20))]
  [a, b, c] = history_of(polls).launched else panic("three attempts are launched")
  replies: List<Event> = [
    :report(a, :unsent, at(21)),
    :report(b, :unsent, at(22)),
    :report(b, :unsent, at(23)),
    :report(c, :unsent, at(1000)),
  ]

  history = history_of(polls + replies)
  expect history.unsent == [a, b] and history.refunded == [b]
}

test "a backup that's dropped at once is replaced, if there's an alternative left" {
  var hedger = Hedger<Int>(:fixed(10ms), share: 0.75, burst: 5)
  var request = hedger.open([6, 7, 8, 9], at(1000))
  _ = hedger.poll(edit request, at(0))
  expect dropped_at_once(edit hedger, edit request, at(10)) == 1
  expect dropped_at_once(edit hedger, edit request, at(20)) == 0
  expect request.race.launched == 4 and hedger.allowance() == 2
}

test "a whole life counts the launches of every request" {
  calls: List<Call> = [
    :open([7, 8, 9], at(1000)),
    :open([7, 8, 9], at(1000)),
    :open([7, 8, 9], at(1000)),
    :abandon(2),
    :poll(0, at(0)),
    :poll(1, at(0)),
    :poll(2, at(0)),
    :poll(1, at(10)),
  ]

  expect whole_life(:fixed(10ms), 0.5, 5, none, calls) == Launches { first_attempts: 2, backups: 1 }
}

test "only the calls that reach a request's own hedger launch anything" {
  var hedger = Hedger<Int>(:fixed(10ms), share: 0.5, burst: 5)
  var stranger = Hedger<Int>(:fixed(10ms), share: 0.9, burst: 5)
  calls: List<(Call, Bool)> = [
    (:open([7, 8, 9], at(1000)), false),
    (:poll(0, at(0)), true),
    (:poll(0, at(0)), false),
    (:poll(0, at(10)), false),
    (:poll(0, at(20)), true),
  ]

  expect mixed_up(edit hedger, edit stranger, calls) == Launches { first_attempts: 1, backups: 1 }
  expect stranger.attempts() == 0
}

test "a request that nothing answers launches what it can, and ends at its deadline" {
  var hedger = Hedger<Int>(:fixed(each(0s, 10ms)), share: 0.5, burst: 5)
  expect unanswered(edit hedger, [7, 8, 9], at(0), at(3_600_000))
    == (Ending.timed_out, at(3_600_000))
  expect hedger.attempts() == 2
}

fn number_name(alternative: Int) -> Text { "{alternative}" }

test "while a name is sick, just its trials ahead of a well one are listed" {
  steering = Steering<Int> { strike_limit: 1, rest: 1s, name_of: number_name }
  var hedger = Hedger<Int>(:fixed(10ms), share: 0, burst: 0, steering: steering)
  var requests = List<Request<Int>>(), calls = List<Call>()
  expect unanswered(edit hedger, [7], at(0), at(1000)).0 == :timed_out
  for which, time in [1999, 2000, 2000, 2999, 3500, 1000, 5000] {
    calls.push(:open(if time == 5000 { [7] } else { [7, 8] }, at(3_600_000)))
    calls.push(:poll(which, at(time)))
  }

  expect while_sick(edit hedger, edit requests, "7", calls) == [at(2000), at(3500)]
  expect hedger.attempts() == 8
}

test "just a name's own counted results are listed, up to the one that makes it sick" {
  var health = Health()
  news: List<News> = [
    :launch("a", at(0)),
    :win("a", 0),
    :strike("a", 0, at(1000)),
    :win("b", 0),
    :win("a", 1),
    :strike("a", 0, at(2000)),
    :strike("a", 0, at(3000)),
  ]

  expect until_sick(edit health, Policy { strike_limit: 2, rest: 1s }, "a", news) == [-1, 1, 1]
  expect health.is_resting("a", at(2000))
}

test "twin requests launch different alternatives at the same time" {
  steering = Steering<Int> { strike_limit: 1, rest: 1s, name_of: number_name }
  var hedger = with Random = FakeRandom.new() { Hedger<Int>(:fixed(10ms), 0, 0, steering) }
  var twin = with Random = FakeRandom.new() { Hedger<Int>(:fixed(10ms), 0, 0, steering) }
  _ = unanswered(edit hedger, [7], at(0), at(1000))
  _ = unanswered(edit twin, [8], at(0), at(1000))

  var request = hedger.open([7, 8], at(3_600_000)), twin_request = twin.open([7, 8], at(3_600_000))
  (step, twin_step) =
    whoever_is_sick(edit hedger, edit request, edit twin, edit twin_request, none, at(1000))
  expect step.launch?.index == 1 and twin_step.launch?.index == 0
  expect step.next == :call_at(at(1010))
}

test "a stretch leaves out its own unsent backups, and counts earlier ones apart" {
  var hedger = Hedger<Int>(:fixed(10ms), share: 0.75, burst: 5)
  var requests: List<Request<Int>> = [hedger.open([6, 7, 8, 9], at(1000))]
  _ = hedger.poll(edit requests[0], at(0))
  b = launched(hedger.poll(edit requests[0], at(10)))
  calls: List<Call> = [:report(0, b, :unsent, at(11)), :report(0, b, :unsent, at(12))]
  expect any_stretch(edit hedger, edit requests, calls)
    == Launches { backups: 1, earlier_unsent: 1 }

  var launches = Launches { backups: 1 }
  launches.count(Step { next: :call_at(at(1000)) }, is_first: false, unsent: b, start: 0)
  expect launches == Launches {}
}
