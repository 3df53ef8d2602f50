// Laws on a request's life: its id, its launches, its cancellations and its ending.

import ../core/rules
import ../core/sickness
import ../hedge { Attempt, Delay, Ending, Hedger, Outcome, Request, Share, Steering }
import ./calls { Call, make_call }

// No two requests of a hedger ever have the same id, whatever is called between their openings.
pub fn ids_are_never_reused(
  delay: Delay,
  share: Share,
  burst: u32,
  steering: Steering<Int>?,
  calls: [Call],
) -> List<Request<Int>> {
  claim result.size == calls.count(call => call is :open(_, _))
  claim every i in 0..result.size {
    every j in 0..i { result[i].id() != result[j].id() }
  }

  var hedger = Hedger<Int>(delay, share, burst, steering), requests = List<Request<Int>>()
  for call in calls {
    invariant hedger.opened == requests.size
    invariant every i in 0..requests.size { requests[i].id() == i + 1 }

    _ = make_call(edit hedger, edit requests, call)
  }

  requests
}

// A call on one request, or `other`, which is on any of its hedger's other requests.
pub type Event =
  | poll(MonotonicTime)
  | report(Attempt, Outcome, MonotonicTime)
  | abandon
  | other(Call)

// What a request's caller was told, and the attempts that it reported until the request settled.
// `unsent` has those whose first report said so before the deadline, and `refunded` has each whose
// report gave anything back to the budget.
pub data History {
  launched: List<Attempt> = [],
  reported: List<Attempt> = [],
  unsent: List<Attempt> = [],
  refunded: List<Attempt> = [],
  canceled: List<Attempt> = [],
  endings: List<Ending> = [],
}

// A request's whole life, as its caller sees it.
pub fn one_request(
  edit hedger: Hedger<Int>,
  edit others: List<Request<Int>>,
  alternatives: [Int],
  deadline: MonotonicTime,
  events: [Event],
) -> History {
  // The caller never gets two answers, and always gets one if it gives up.
  claim succeeds and result.endings.size <= 1
  claim succeeds and if events.any(event => event is :abandon) { result.endings.size == 1 }

  // No alternative is tried twice, and every attempt has one. Without steering, none is skipped.
  claim succeeds and result.launched.size <= alternatives.size
  claim succeeds and every i in 0..result.launched.size {
    result.launched[i].index < alternatives.size
      and every j in 0..i { result.launched[i].index != result.launched[j].index }
  }

  claim succeeds
    and if (old hedger).steering is none {
      every i in 0..result.launched.size { result.launched[i].index == i }
    }

  // However many are sick, it isn't exhausted until every alternative has been tried and has ended.
  claim succeeds
    and if result.endings.first() is some(:failed(:exhausted)) {
      result.launched.size == alternatives.size and result.canceled.is_empty()
    }

  // No work is left running afterward, and none is canceled early, twice or once it has ended.
  claim succeeds and every attempt: Attempt {
    result.canceled.has(attempt)
      == (result.endings.size == 1
        and result.launched.has(attempt)
        and not result.reported.has(attempt))
  }

  claim succeeds and every i in 0..result.canceled.size {
    every j in 0..i { result.canceled[i] != result.canceled[j] }
  }

  // The winner is one of its own attempts, and the caller is never told to cancel it.
  claim succeeds
    and if result.endings.first() is some(:won(winner)) {
      result.launched.has(winner) and not result.canceled.has(winner)
    }

  // An unsent attempt is never canceled, and never wins.
  claim succeeds and every attempt in result.unsent {
    not result.canceled.has(attempt) and result.endings.first() != some(Ending.won(attempt))
  }

  // Just the unsent backups are refunded, and none of them twice.
  claim succeeds and every attempt: Attempt {
    result.refunded.has(attempt)
      == (result.unsent.has(attempt) and result.launched.first() != attempt)
  }

  claim succeeds and every i in 0..result.refunded.size {
    every j in 0..i { result.refunded[i] != result.refunded[j] }
  }

  var request = hedger.open(copy alternatives, deadline), history = History {}
  for event in events {
    invariant history.endings.size <= 1 and history.endings.first() == request.ending()
    invariant history.launched.size == request.race.launched

    invariant every attempt in history.launched { request.race.has_launched(attempt) }
    invariant every attempt in history.reported { request.race.has_launched(attempt) }

    invariant if (old hedger).steering is none {
      request.race.lineup is none
        and (every i in 0..history.launched.size { history.launched[i].index == i })
        and every index: Size {
          request.race.untried.has(index) == (history.launched.size <= index < alternatives.size)
        }
    }

    invariant if request.ending() is some(:failed(:exhausted)) {
      history.launched.size == alternatives.size and history.canceled.is_empty()
    }

    invariant if history.endings.is_empty() { history.canceled.is_empty() }
    invariant every attempt: Attempt {
      (request.race.running.has(attempt) or history.canceled.has(attempt))
        == (history.launched.has(attempt) and not history.reported.has(attempt))
    }

    invariant every i, attempt in history.launched { rules.is_first(attempt) == (i == 0) }
    invariant every attempt in history.unsent {
      history.launched.has(attempt)
        and history.reported.has(attempt)
        and request.ending() != some(Ending.won(attempt))
    }

    invariant every attempt: Attempt {
      history.refunded.has(attempt) == (history.unsent.has(attempt) and not rules.is_first(attempt))
    }

    invariant every i in 0..history.refunded.size {
      every j in 0..i { history.refunded[i] != history.refunded[j] }
    }

    step = match event {
      :poll(now) => hedger.poll(edit request, now)
      :report(attempt, outcome, now) => {
        is_counted = history.endings.is_empty()
          and history.launched.has(attempt)
          and not history.reported.has(attempt)
          and max(request.race.now, now) < deadline
        credit = hedger.budget.credit
        refunds = hedger.budget.refunded
        answer = hedger.report(edit request, attempt, outcome, now) catch _ { continue }
        if is_counted and outcome == :unsent { history.unsent.push(attempt) }
        if hedger.budget.credit > credit or hedger.budget.refunded > refunds {
          history.refunded.push(attempt)
        }

        if history.endings.is_empty() { history.reported.push(attempt) }
        answer
      }
      :abandon => request.abandon()
      :other(call) => {
        _ = make_call(edit hedger, edit others, call)
        continue
      }
    }

    if step.launch is some(attempt) { history.launched.push(attempt) }
    history.canceled.extend(step.cancel)
    if step.next is :settled(ending) { history.endings.push(ending) }
  }

  history
}

// Runs a request that nothing answers, for a caller that only calls when it's told to. Returns how
// the request ended, and when.
pub fn unanswered_request_times_out(
  edit hedger: Hedger<Int>,
  alternatives: [Int],
  start: MonotonicTime,
  deadline: MonotonicTime,
) -> (Ending, MonotonicTime) {
  require not alternatives.is_empty()

  // The caller never hangs, spins or oversleeps, and the request isn't cut short.
  claim terminates
  claim succeeds and result.0 == :timed_out and result.1 == max(start, deadline)

  var request = hedger.open(copy alternatives, deadline), now = start
  loop {
    invariant request.race.now <= now and start <= now <= max(start, deadline)

    // The proof of termination only just passes if it has to find this for itself.
    invariant request.ending() is none and request.race.deadline == deadline
    decreases ((max(start, deadline) - now).micros(), alternatives.size - request.race.launched)

    spec launched = request.race.launched
    match hedger.poll(edit request, now).next {
      :call_at(time) => {
        // Each pass moves the time on or launches something.
        prove now <= time <= deadline and (time > now or request.race.launched > launched)
        now = time
      }
      :settled(ending) => return (ending, now)
      :already_settled => {}
    }
  }
}

// A reply and the timer can both be waiting when the deadline comes. This gives twin hedgers and
// requests the same two calls, in opposite orders.
pub fn deadline_calls_work_in_either_order(
  edit hedger: Hedger<Int>,
  edit request: Request<Int>,
  edit twin_hedger: Hedger<Int>,
  edit twin_request: Request<Int>,
  attempt: Attempt,
  outcome: Outcome,
  now: MonotonicTime,
) {
  proved require identical(hedger, twin_hedger) and identical(request, twin_request)
  require now >= request.race.deadline
  require request.race.hedger == hedger.tag and request.race.has_launched(attempt)

  // Which is handled first changes neither the result, the budget, what the delay learns nor any
  // name's strikes or rest.
  claim succeeds
  claim request.ending() is not none and request.ending() == twin_request.ending()
  claim identical(hedger.budget, twin_hedger.budget)
  claim rules.samples(hedger.pacer) == rules.samples(twin_hedger.pacer)
  claim every name: Text {
    sickness.standing(hedger.health, name) == sickness.standing(twin_hedger.health, name)
  }

  _ = hedger.report(edit request, attempt, outcome, now)
  _ = hedger.poll(edit request, now)

  _ = twin_hedger.poll(edit twin_request, now)
  _ = twin_hedger.report(edit twin_request, attempt, outcome, now)
}
