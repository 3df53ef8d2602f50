// The laws would also hold if their functions skipped calls, so these check that they make them.

import ../test/runs { at }

test "a request that nothing answers launches what it can, and ends at its deadline" {
  var hedger = Hedger<Int>(:fixed(each(0s, 10ms)), share: 0.5, burst: 5)
  expect unanswered_request_times_out(edit hedger, [7, 8, 9], at(0), at(3_600_000))
    == (Ending.timed_out, at(3_600_000))
  expect hedger.attempts() == 2
}
