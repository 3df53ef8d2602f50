// Laws on a request's life: its id, its launches, its cancellations and its ending.

import ../core/rules
import ../core/sickness
import ../hedge { Attempt, Delay, Ending, Hedger, Outcome, Request, Share, Steering }
import ./calls { Call, make_call }
import ./history { Event, History }

// No two requests of a hedger ever have the same id, whatever is called between their openings.
pub fn ids_are_never_reused(
  delay: Delay,
  share: Share,
  burst: u32,
  steering: Steering<Int>?,
  calls: [Call],
) -> List<Request<Int>> {
  claim result.size == calls.count(call => call is :open(_, _))
  claim every i in 0..result.size {
    every j in 0..i { result[i].id() != result[j].id() }
  }

  var hedger = Hedger<Int>(delay, share, burst, steering), requests = List<Request<Int>>()
  for call in calls {
    invariant hedger.opened == requests.size
    invariant every i in 0..requests.size { requests[i].id() == i + 1 }

    _ = make_call(edit hedger, edit requests, call)
  }

  requests
}

// No alternative is tried twice, and every attempt has one. Without steering, none is skipped.
pub fn alternatives_are_tried_once(
  edit hedger: Hedger<Int>,
  edit others: List<Request<Int>>,
  alternatives: [Int],
  deadline: MonotonicTime,
  events: [Event],
) -> History {
  claim succeeds and result.launched.size <= alternatives.size
  claim succeeds and every i in 0..result.launched.size {
    result.launched[i].index < alternatives.size
      and every j in 0..i { result.launched[i].index != result.launched[j].index }
  }

  claim succeeds
    and if (old hedger).steering is none {
      every i in 0..result.launched.size { result.launched[i].index == i }
    }

  // However many are sick, it isn't exhausted until every alternative has been tried and has ended.
  claim succeeds
    and if result.endings.first() is some(:failed(:exhausted)) {
      result.launched.size == alternatives.size and result.canceled.is_empty()
    }

  var request = hedger.open(copy alternatives, deadline), history = History {}
  for event in events {
    invariant history.matches(request.race)

    invariant if (old hedger).steering is none {
      request.race.lineup is none and every index: Size {
        request.race.untried.has(index) == (history.launched.size <= index < alternatives.size)
      }
    }

    spec next = history.launched.size
    history.follow(edit hedger, edit request, edit others, event)

    // The proof is much slower if it has to find for itself which position comes next.
    prove if (old hedger).steering is none and history.launched.size > next {
      history.launched[next].index == next
    }
  }

  history
}

// The caller never gets two answers, and always gets one if it gives up.
pub fn request_ends_once(
  edit hedger: Hedger<Int>,
  edit others: List<Request<Int>>,
  alternatives: [Int],
  deadline: MonotonicTime,
  events: [Event],
) -> History {
  claim succeeds and result.endings.size <= 1
  claim succeeds and if events.any(event => event is :abandon) { result.endings.size == 1 }

  // The winner is one of its own attempts, which was sent and is never canceled.
  claim succeeds
    and if result.endings.first() is some(:won(winner)) {
      result.launched.has(winner)
        and not result.unsent.has(winner)
        and not result.canceled.has(winner)
    }

  var request = hedger.open(copy alternatives, deadline), history = History {}
  for event in events {
    invariant if request.ending() is some(:won(winner)) {
      history.launched.has(winner)
        and history.reported.has(winner)
        and not history.unsent.has(winner)
    }

    history.follow(edit hedger, edit request, edit others, event)
  }

  history
}

// No work is left running afterward, and none is canceled early, twice or once it has ended.
pub fn running_attempts_are_canceled_once(
  edit hedger: Hedger<Int>,
  edit others: List<Request<Int>>,
  alternatives: [Int],
  deadline: MonotonicTime,
  events: [Event],
) -> History {
  claim succeeds and every attempt: Attempt {
    result.canceled.has(attempt)
      == (result.endings.size == 1
        and result.launched.has(attempt)
        and not result.reported.has(attempt))
  }

  claim succeeds and every i in 0..result.canceled.size {
    every j in 0..i { result.canceled[i] != result.canceled[j] }
  }

  claim succeeds and every attempt in result.unsent { not result.canceled.has(attempt) }

  var request = hedger.open(copy alternatives, deadline), history = History {}
  for event in events {
    invariant history.matches(request.race)

    history.follow(edit hedger, edit request, edit others, event)
  }

  history
}

// Runs a request that nothing answers, for a caller that only calls when it's told to. Returns how
// the request ended, and when.
pub fn unanswered_request_times_out(
  edit hedger: Hedger<Int>,
  alternatives: [Int],
  start: MonotonicTime,
  deadline: MonotonicTime,
) -> (Ending, MonotonicTime) {
  require not alternatives.is_empty()

  // The caller never hangs, spins or oversleeps, and the request isn't cut short.
  claim terminates
  claim succeeds and result.0 == :timed_out and result.1 == max(start, deadline)

  var request = hedger.open(copy alternatives, deadline), now = start
  loop {
    invariant request.race.now <= now and start <= now <= max(start, deadline)

    // The proof of termination only just passes if it has to find this for itself.
    invariant request.ending() is none and request.race.deadline == deadline
    decreases ((max(start, deadline) - now).micros(), alternatives.size - request.race.launched)

    spec launched = request.race.launched
    match hedger.poll(edit request, now).next {
      :call_at(time) => {
        // Each pass moves the time on or launches something.
        prove now <= time <= deadline and (time > now or request.race.launched > launched)
        now = time
      }
      :settled(ending) => return (ending, now)
      :already_settled => {}
    }
  }
}

// A reply and the timer can both be waiting when the deadline comes. This gives twin hedgers and
// requests the same two calls, in opposite orders.
pub fn deadline_calls_work_in_either_order(
  edit hedger: Hedger<Int>,
  edit request: Request<Int>,
  edit twin_hedger: Hedger<Int>,
  edit twin_request: Request<Int>,
  attempt: Attempt,
  outcome: Outcome,
  now: MonotonicTime,
) {
  proved require identical(hedger, twin_hedger) and identical(request, twin_request)
  require now >= request.race.deadline
  require request.race.hedger == hedger.tag and request.race.has_launched(attempt)

  // Which is handled first changes neither the result, the budget, what the delay learns nor any
  // name's strikes or rest.
  claim succeeds
  claim request.ending() is not none and request.ending() == twin_request.ending()
  claim identical(hedger.budget, twin_hedger.budget)
  claim rules.samples(hedger.pacer) == rules.samples(twin_hedger.pacer)
  claim every name: Text {
    sickness.standing(hedger.health, name) == sickness.standing(twin_hedger.health, name)
  }

  _ = hedger.report(edit request, attempt, outcome, now)
  _ = hedger.poll(edit request, now)

  _ = twin_hedger.poll(edit twin_request, now)
  _ = twin_hedger.report(edit twin_request, attempt, outcome, now)
}
