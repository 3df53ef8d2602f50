// One request's whole life, as its caller sees it. The laws about it each run a list of events.

import ../core/race { Race }
import ../hedge { Attempt, Ending, Hedger, Outcome, Request }
import ./calls { Call, make_call }

// A call on one request, or `other`, which is on any of its hedger's other requests.
pub type Event =
  | poll(MonotonicTime)
  | report(Attempt, Outcome, MonotonicTime)
  | abandon
  | other(Call)

// What a request's caller was told, and the attempts that it reported until the request settled.
// `unsent` has those whose first report said so before the deadline, and `refunded` has each whose
// report gave anything back to the budget.
pub data History {
  launched: List<Attempt> = [],
  reported: List<Attempt> = [],
  unsent: List<Attempt> = [],
  refunded: List<Attempt> = [],
  canceled: List<Attempt> = [],
  endings: List<Ending> = [],
}

// What each of those laws needs to know between events.
pub spec fn History.matches(self, race: Race) -> Bool {
  @endings.size <= 1
    and @endings.first() == race.ending
    and @launched.size == race.launched
    and (every attempt in @launched { race.has_launched(attempt) })
    and (every attempt in @reported { race.has_launched(attempt) })
    and (every attempt in @unsent { @launched.has(attempt) and @reported.has(attempt) })
    and (if @endings.is_empty() { @canceled.is_empty() })
    and every attempt: Attempt {
      (race.running.has(attempt) or @canceled.has(attempt))
        == (@launched.has(attempt) and not @reported.has(attempt))
    }
}

// Makes the event's call, and records what comes of it.
pub fn History.follow(
  edit self,
  edit hedger: Hedger<Int>,
  edit request: Request<Int>,
  edit others: List<Request<Int>>,
  event: Event,
) {
  claim if (old self).matches(old request.race) { @matches(request.race) }

  step = match event {
    :poll(now) => hedger.poll(edit request, now)
    :report(attempt, outcome, now) => {
      is_counted = @endings.is_empty()
        and @launched.has(attempt)
        and not @reported.has(attempt)
        and max(request.race.now, now) < request.race.deadline
      credit = hedger.budget.credit
      refunds = hedger.budget.refunded
      answer = hedger.report(edit request, attempt, outcome, now) catch _ { return }
      if is_counted and outcome == :unsent { @unsent.push(attempt) }
      if hedger.budget.credit > credit or hedger.budget.refunded > refunds {
        @refunded.push(attempt)
      }

      if @endings.is_empty() { @reported.push(attempt) }
      answer
    }
    :abandon => request.abandon()
    :other(call) => {
      _ = make_call(edit hedger, edit others, call)
      return
    }
  }

  if step.launch is some(attempt) { @launched.push(attempt) }
  @canceled.extend(step.cancel)
  if step.next is :settled(ending) { @endings.push(ending) }
}
