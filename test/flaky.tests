// How a replica that fails only some of the time is judged. Times are in milliseconds.

import hedge { Hedger, Outcome }
import ./runs { Reply, listed, play, steered, success }

const west = success(10ms)

// Starts a request every 10 ms. East answers each 1 ms later, with a win for a "w" and otherwise a
// failure.
fn east_goes(edit hedger: Hedger<Text>, from: Int, results: Str) {
  for n, letter in results.bytes {
    (outcome, ending) = if letter == 'w' {
      (Outcome.succeeded, "east won")
    } else {
      (Outcome.failed, "over_budget")
    }

    expect play(edit hedger, from + n * 10, Reply { outcome, after: 1ms }, west) == ending
  }
}

test "a win takes one strike from a well name, and leaves a sick one with none" {
  var hedger = steered(strike_limit: 3)
  east_goes(edit hedger, 0, "ffwf")
  expect listed(hedger) == ""
  east_goes(edit hedger, 40, "f")
  expect listed(hedger) == "east until 1041"

  east_goes(edit hedger, 1041, "w")
  east_goes(edit hedger, 1050, "ff")
  expect listed(hedger) == ""
  east_goes(edit hedger, 1070, "f")
  expect listed(hedger) == "east until 2071"
}

test "wins aren't saved up" {
  var hedger = steered(strike_limit: 2)
  east_goes(edit hedger, 0, "wwwff")
  expect listed(hedger) == "east until 1041"
}

test "a replica that fails and wins by turns is never listed" {
  var hedger = steered(strike_limit: 2)
  for n in 0..200 {
    east_goes(edit hedger, n * 10, if n % 2 == 0 { "f" } else { "w" })
    expect listed(hedger) == ""
  }
}

test "a replica that fails four times in five is steered around" {
  var hedger = steered(share: 0.05, strike_limit: 5, rest: 10s), endings = Map<Text, Int>()
  for n in 0..30_000 {
    east = Reply { outcome: if n % 5 == 4 { :succeeded } else { :failed }, after: 1ms }
    endings.increment(play(edit hedger, n * 100, east, west))
  }

  expect endings == Map.of_pairs([("over_budget", 6), ("east won", 1), ("west won", 29_993)])
}
