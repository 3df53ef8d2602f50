// The laws would also hold if their functions skipped calls, so these check that they make them.

import clock { FakeRandom }
import ./core/health { Policy }

fn at(elapsed: Duration) -> MonotonicTime { MonotonicTime.distant_past() + elapsed }

// Every run draws the same tag, so one run's attempts can be reported in another.
fn history_of(events: [Event]) -> History {
  var hedger = with Random = FakeRandom.new() { Hedger<Int>(:fixed(10ms), share: 0.75, burst: 5) }
  var others = List<Request<Int>>()
  one_request(edit hedger, edit others, [7, 8, 9], at(1s), events)
}

test "a history has each launch, report, cancellation and ending" {
  polls: List<Event> = [:poll(at(0ms)), :poll(at(10ms)), :poll(at(20ms))]
  [a, b, c] = history_of(polls).launched else panic("three attempts are launched")
  replies: List<Event> = [
    :report(a, :failed, at(21ms)),
    :report(b, :succeeded, at(22ms)),
    :report(c, :succeeded, at(23ms)),
    :abandon,
  ]

  expect history_of(polls + replies)
    == History { launched: [a, b, c], reported: [a, b], canceled: [c], endings: [:won(b)] }
}

test "a history has the unsent attempts, and a refund for each that was a backup" {
  polls: List<Event> = [:poll(at(0ms)), :poll(at(10ms)), :poll(at(20ms))]
  [a, b, c] = history_of(polls).launched else panic("three attempts are launched")
  replies: List<Event> = [
    :report(a, :unsent, at(21ms)),
    :report(b, :unsent, at(22ms)),
    :report(b, :unsent, at(23ms)),
    :report(c, :unsent, at(1s)),
  ]

  history = history_of(polls + replies)
  expect history.unsent == [a, b] and history.refunded == [b]
}

test "a backup that's dropped at once is replaced, if there's an alternative left" {
  var hedger = Hedger<Int>(:fixed(10ms), share: 0.75, burst: 5)
  var request = hedger.open([6, 7, 8, 9], at(1s))
  _ = hedger.poll(edit request, at(0ms))
  expect dropped_at_once(edit hedger, edit request, at(10ms)) == 1
  expect dropped_at_once(edit hedger, edit request, at(20ms)) == 0
  expect request.race.launched == 4 and hedger.allowance() == 2
}

test "a whole life counts the launches of every request" {
  calls: List<Call> = [
    :open([7, 8, 9], at(1s)),
    :open([7, 8, 9], at(1s)),
    :open([7, 8, 9], at(1s)),
    :abandon(2),
    :poll(0, at(0ms)),
    :poll(1, at(0ms)),
    :poll(2, at(0ms)),
    :poll(1, at(10ms)),
  ]

  expect whole_life(:fixed(10ms), 0.5, 5, none, calls) == Launches { first_attempts: 2, backups: 1 }
}

test "only the calls that reach a request's own hedger launch anything" {
  var hedger = Hedger<Int>(:fixed(10ms), share: 0.5, burst: 5)
  var stranger = Hedger<Int>(:fixed(10ms), share: 0.9, burst: 5)
  calls: List<(Call, Bool)> = [
    (:open([7, 8, 9], at(1s)), false),
    (:poll(0, at(0ms)), true),
    (:poll(0, at(0ms)), false),
    (:poll(0, at(10ms)), false),
    (:poll(0, at(20ms)), true),
  ]

  expect mixed_up(edit hedger, edit stranger, calls) == Launches { first_attempts: 1, backups: 1 }
  expect stranger.attempts() == 0
}

test "a request that nothing answers launches what it can, and ends at its deadline" {
  var hedger = Hedger<Int>(:fixed(each(0s, 10ms)), share: 0.5, burst: 5)
  expect unanswered(edit hedger, [7, 8, 9], at(0s), at(1h)) == (Ending.timed_out, at(1h))
  expect hedger.attempts() == 2
}

fn number_name(alternative: Int) -> Text { "{alternative}" }

test "while a name is sick, just its trials ahead of a well one are listed" {
  steering = Steering<Int> { strike_limit: 1, rest: 1s, name_of: number_name }
  var hedger = Hedger<Int>(:fixed(10ms), share: 0, burst: 0, steering: steering)
  var requests = List<Request<Int>>(), calls = List<Call>()
  expect unanswered(edit hedger, [7], at(0s), at(1s)).0 == :timed_out
  for which, time in [1999ms, 2s, 2s, 2999ms, 3500ms, 1s, 5s] {
    calls.push(:open(if time == 5s { [7] } else { [7, 8] }, at(1h)))
    calls.push(:poll(which, at(time)))
  }

  expect while_sick(edit hedger, edit requests, "7", calls) == [at(2s), at(3500ms)]
  expect hedger.attempts() == 8
}

test "just a name's own counted results are listed, up to the one that makes it sick" {
  var health = Health(Policy { strike_limit: 2, rest: 1s })
  news: List<News> = [
    :launch("a", at(0s)),
    :win("a", 0),
    :strike("a", 0, at(1s)),
    :win("b", 0),
    :win("a", 1),
    :strike("a", 0, at(2s)),
    :strike("a", 0, at(3s)),
  ]

  expect until_sick(edit health, "a", news) == [-1, 1, 1]
  expect health.is_resting("a", at(2s))
}

test "twin requests launch different alternatives at the same time" {
  steering = Steering<Int> { strike_limit: 1, rest: 1s, name_of: number_name }
  var hedger = with Random = FakeRandom.new() { Hedger<Int>(:fixed(10ms), 0, 0, steering) }
  var twin = with Random = FakeRandom.new() { Hedger<Int>(:fixed(10ms), 0, 0, steering) }
  _ = unanswered(edit hedger, [7], at(0s), at(1s))
  _ = unanswered(edit twin, [8], at(0s), at(1s))

  var request = hedger.open([7, 8], at(1h)), twin_request = twin.open([7, 8], at(1h))
  (step, twin_step) =
    whoever_is_sick(edit hedger, edit request, edit twin, edit twin_request, none, at(1s))
  expect step.launch?.index == 1 and twin_step.launch?.index == 0
  expect step.next == :call_at(at(1010ms))
}

test "a stretch leaves out its own unsent backups, and counts earlier ones apart" {
  var hedger = Hedger<Int>(:fixed(10ms), share: 0.75, burst: 5)
  var requests: List<Request<Int>> = [hedger.open([6, 7, 8, 9], at(1s))]
  _ = hedger.poll(edit requests[0], at(0ms))
  b = hedger.poll(edit requests[0], at(10ms)).launch else panic("nothing was launched")
  calls: List<Call> = [:report(0, b, :unsent, at(11ms)), :report(0, b, :unsent, at(12ms))]
  expect any_stretch(edit hedger, edit requests, calls)
    == Launches { backups: 1, earlier_unsent: 1 }

  var launches = Launches { backups: 1 }
  launches.count(Step { next: :call_at(at(1s)) }, is_first: false, unsent: b, start: 0)
  expect launches == Launches {}
}
