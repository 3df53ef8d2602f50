// Laws about any sequence of calls, on any number of requests. They count the launches that the
// caller is told to make, so they don't rely on the hedger's own totals. Users can't import this.

import ./hedge { Attempt, Delay, Hedger, Outcome, Request, Share, Step }

// A Share of 1, in its units.
const whole = 1_000_000

// A Size picks one of the requests.
pub type Call =
  | open(List<Int>, MonotonicTime)
  | poll(Size, MonotonicTime)
  | report(Size, Attempt, Outcome, MonotonicTime)
  | abandon(Size)

pub data Launches { first_attempts: Int = 0, backups: Int = 0 }

// From the day that a hedger is made, backups never exceed the share of all attempts.
pub fn whole_life(delay: Delay, share: Share, burst: u32, calls: [Call]) -> Launches {
  claim result.backups * whole <= share.units * (result.first_attempts + result.backups)

  var hedger = Hedger<Int>(delay, share, burst), requests = List<Request<Int>>()
  any_stretch(edit hedger, edit requests, calls)
}

// Whatever happened before, the backups in a stretch of calls exceed what its first attempts earned
// by less than `burst + 1`. So with no new requests, there are at most `burst`.
pub fn any_stretch(
  edit hedger: Hedger<Int>,
  edit requests: List<Request<Int>>,
  calls: [Call],
) -> Launches {
  spec before = old hedger.budget
  spec earning = before.share.units
  spec cost = whole - earning

  claim result.backups * cost < (before.burst + 1) * cost + result.first_attempts * earning
  claim if result.first_attempts == 0 { result.backups <= before.burst }
  claim result.backups * cost <= before.credit + result.first_attempts * earning

  var launches = Launches {}
  for call in calls {
    invariant launches.backups * cost + hedger.budget.credit
      <= before.credit + launches.first_attempts * earning

    attempt = make_call(edit hedger, edit requests, call)?.launch else continue
    if attempt.index == 0 { launches.first_attempts += 1 } else { launches.backups += 1 }
  }

  launches
}

// No two requests of a hedger ever have the same id, whatever is called between their openings.
pub fn opened_requests(
  delay: Delay,
  share: Share,
  burst: u32,
  calls: [Call],
) -> List<Request<Int>> {
  claim result.size == calls.count(call => call is :open(_, _))
  claim every i in 0..result.size {
    every j in 0..i { result[i].id() != result[j].id() }
  }

  var hedger = Hedger<Int>(delay, share, burst), requests = List<Request<Int>>()
  for done, call in calls {
    invariant requests.size == calls[..done].count(earlier => earlier is :open(_, _))
    invariant hedger.opened == requests.size
    invariant every i in 0..requests.size { requests[i].id() == i + 1 }

    _ = make_call(edit hedger, edit requests, call)
  }

  requests
}

// Returns the call's step, or none if it opened a request, picked no request or was refused.
fn make_call(edit hedger: Hedger<Int>, edit requests: List<Request<Int>>, call: Call) -> Step? {
  match call {
    :open(alternatives, deadline) => {
      requests.push(hedger.open(alternatives, deadline))
      none
    }
    :poll(which, now) => {
      edit request = requests.get(which) else return none
      hedger.poll(edit request, now)
    }
    :report(which, attempt, outcome, now) => {
      edit request = requests.get(which) else return none
      hedger.report(edit request, attempt, outcome, now) catch _ { return none }
    }
    :abandon(which) => {
      edit request = requests.get(which) else return none
      request.abandon()
    }
  }
}
