// The laws would also hold if their functions skipped calls, so these check that they make them.

import ../test/runs { at, launched }

test "a whole life counts the launches of every request" {
  calls: List<Call> = [
    :open([7, 8, 9], at(1000)),
    :open([7, 8, 9], at(1000)),
    :open([7, 8, 9], at(1000)),
    :abandon(2),
    :poll(0, at(0)),
    :poll(1, at(0)),
    :poll(2, at(0)),
    :poll(1, at(10)),
  ]

  expect backups_stay_within_share(:fixed(10ms), 0.5, 5, none, calls)
    == Launches { first_attempts: 2, backups: 1 }
}

test "a stretch leaves out its own unsent backups, and counts earlier ones apart" {
  var hedger = Hedger<Int>(:fixed(10ms), share: 0.75, burst: 5)
  var requests: List<Request<Int>> = [hedger.open([6, 7, 8, 9], at(1000))]
  _ = hedger.poll(edit requests[0], at(0))
  b = launched(hedger.poll(edit requests[0], at(10)))
  calls: List<Call> = [:report(0, b, :unsent, at(11)), :report(0, b, :unsent, at(12))]
  expect bursts_stay_within_cap(edit hedger, edit requests, calls)
    == Launches { backups: 1, earlier_unsent: 1 }

  var launches = Launches { backups: 1 }
  launches.count(Step { next: :call_at(at(1000)) }, is_first: false, unsent: b, start: 0)
  expect launches == Launches {}
}

test "only the calls that reach a request's own hedger launch anything" {
  var hedger = Hedger<Int>(:fixed(10ms), share: 0.5, burst: 5)
  var stranger = Hedger<Int>(:fixed(10ms), share: 0.9, burst: 5)
  calls: List<(Call, Bool)> = [
    (:open([7, 8, 9], at(1000)), false),
    (:poll(0, at(0)), true),
    (:poll(0, at(0)), false),
    (:poll(0, at(10)), false),
    (:poll(0, at(20)), true),
  ]

  expect only_own_hedger_pays(edit hedger, edit stranger, calls)
    == Launches { first_attempts: 1, backups: 1 }
  expect stranger.attempts() == 0
}

test "a backup that's dropped at once is replaced, if there's an alternative left" {
  var hedger = Hedger<Int>(:fixed(10ms), share: 0.75, burst: 5)
  var request = hedger.open([6, 7, 8, 9], at(1000))
  _ = hedger.poll(edit request, at(0))
  expect unsent_backup_costs_nothing(edit hedger, edit request, at(10)) == 1
  expect unsent_backup_costs_nothing(edit hedger, edit request, at(20)) == 0
  expect request.race.launched == 4 and hedger.allowance() == 2
}
