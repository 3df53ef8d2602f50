// Any call that a user can make, on any of a hedger's requests. Most laws run a list of them.

import ../hedge { Attempt, Hedger, Outcome, Request, Step }

// A Size picks one of the requests.
pub type Call =
  | open(List<Int>, MonotonicTime)
  | poll(Size, MonotonicTime)
  | report(Size, Attempt, Outcome, MonotonicTime)
  | abandon(Size)

// Returns the call's step, or none if it opened a request, picked no request or was refused.
pub fn make_call(edit hedger: Hedger<Int>, edit requests: List<Request<Int>>, call: Call) -> Step? {
  match call {
    :open(alternatives, deadline) => {
      requests.push(hedger.open(alternatives, deadline))
      none
    }
    :poll(which, now) => {
      edit request = requests.get(which) else return none
      hedger.poll(edit request, now) catch _ { return none }
    }
    :report(which, attempt, outcome, now) => {
      edit request = requests.get(which) else return none
      hedger.report(edit request, attempt, outcome, now) catch _ { return none }
    }
    :abandon(which) => {
      edit request = requests.get(which) else return none
      request.abandon()
    }
  }
}
