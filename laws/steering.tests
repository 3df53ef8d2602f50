// The laws would also hold if their functions skipped calls, so these check that they make them.

import clock { FakeRandom }
import ../test/runs { at }
import ./requests { unanswered_request_times_out }

fn number_name(alternative: Int) -> Text { "{alternative}" }

test "each request that's opened is returned, with the hedger's settings" {
  steering = Steering<Int> { strike_limit: 3, rest: 1s, name_of: number_name }
  calls: List<Call> = [:open([7], at(1000)), :poll(0, at(0)), :open([8], at(1000))]
  requests = requests_keep_the_settings(:fixed(10ms), 0, 0, steering, calls)
  expect requests.map(request => request.race.launched) == [1, 0]
  expect requests[1].race.lineup?.policy == Policy { strike_limit: 3, rest: 1s }
}

test "just a name's own counted results are listed, up to the one that makes it sick" {
  var health = Health()
  news: List<News> = [
    :launch("a", at(0)),
    :win("a", 0),
    :strike("a", 0, at(1000)),
    :win("b", 0),
    :win("a", 1),
    :strike("a", 0, at(2000)),
    :strike("a", 0, at(3000)),
  ]

  expect falls_sick_at_the_limit(edit health, Policy { strike_limit: 2, rest: 1s }, "a", news)
    == [-1, 1, 1]
  expect health.is_resting("a", at(2000))
}

test "while a name is sick, just its trials ahead of a well one are listed" {
  steering = Steering<Int> { strike_limit: 1, rest: 1s, name_of: number_name }
  var hedger = Hedger<Int>(:fixed(10ms), share: 0, burst: 0, steering: steering)
  var requests = List<Request<Int>>(), calls = List<Call>()
  expect unanswered_request_times_out(edit hedger, [7], at(0), at(1000)).0 == :timed_out
  for which, time in [1999, 2000, 2000, 2999, 3500, 1000, 5000] {
    calls.push(:open(if time == 5000 { [7] } else { [7, 8] }, at(3_600_000)))
    calls.push(:poll(which, at(time)))
  }

  expect trials_are_a_rest_apart(edit hedger, edit requests, "7", calls) == [at(2000), at(3500)]
  expect hedger.attempts() == 8
}

test "twin requests launch different alternatives at the same time" {
  steering = Steering<Int> { strike_limit: 1, rest: 1s, name_of: number_name }
  var hedger = with Random = FakeRandom.new() { Hedger<Int>(:fixed(10ms), 0, 0, steering) }
  var twin = with Random = FakeRandom.new() { Hedger<Int>(:fixed(10ms), 0, 0, steering) }
  _ = unanswered_request_times_out(edit hedger, [7], at(0), at(1000))
  _ = unanswered_request_times_out(edit twin, [8], at(0), at(1000))

  var request = hedger.open([7, 8], at(3_600_000)), twin_request = twin.open([7, 8], at(3_600_000))
  (step, twin_step) = sickness_changes_only_the_choice(
    edit hedger,
    edit request,
    edit twin,
    edit twin_request,
    none,
    at(1000),
  )
  expect step.launch?.index == 1 and twin_step.launch?.index == 0
  expect step.next == :call_at(at(1010))
}
