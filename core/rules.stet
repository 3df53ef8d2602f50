// The rules that the hedger's calls claim to keep. Each compares a request before and after one
// call with the step that the call returned. contract.stet puts them together. None of this is
// compiled.

import ./budget { Budget, whole }
import ./delay { Delay, Pacer }
import ./latencies { Percentile, Wait }
import ./race { Attempt, Race, Step }

// An ending is announced by the step that makes it, and after that nothing changes.
pub spec fn settles_once(before: Race, after: Race, step: Step) -> Bool {
  match step.next {
    :call_at(_) => before.ending is none and after.ending is none
    :settled(ending) => before.ending is none and after.ending == ending and step.launch is none
    :already_settled => before.ending is not none
      and identical(after, before)
      and step.launch is none
      and step.cancel.is_empty()
  }
}

// Whether this request launched the attempt.
pub spec fn is_own(race: Race, attempt: Attempt) -> Bool {
  attempt.hedger == race.hedger
    and attempt.request == race.id
    and attempt.index < race.untried.total
    and not race.untried.has(attempt.index)
}

// An attempt wins exactly when it's the `winner`, which was running and has just reported a success
// before the deadline.
pub spec fn first_success_wins(step: Step, winner: Attempt?) -> Bool {
  if winner is some(attempt) {
    step.next == :settled(:won(attempt))
  } else {
    step.next is not :settled(:won(_))
  }
}

// An attempt runs from its launch until it's reported or canceled. Only the step that settles the
// request cancels any, and it cancels all that are left, once each.
pub spec fn cancels_the_rest(before: Race, after: Race, step: Step, reported: Attempt?) -> Bool {
  left = if step.next is :settled(_) { step.cancel } else { after.running }
  (if step.next is :settled(_) { after.running.is_empty() } else { step.cancel.is_empty() })
    and (every attempt: Attempt {
      left.has(attempt)
        == (step.launch == attempt or (before.running.has(attempt) and reported != attempt))
    })
    and every i in 0..left.size {
      every j in 0..i { left[i] != left[j] }
    }
}

// A request waits only while an attempt is running, and never past its deadline. It fails only when
// nothing is running and nothing more can be launched.
pub spec fn ends_in_time(
  before: Race,
  after: Race,
  budget: Budget,
  step: Step,
  now: MonotonicTime,
) -> Bool {
  if before.ending is not none { return true }
  after.now == max(before.now, now)
    and after.deadline == before.deadline
    and (step.next is :settled(:timed_out)) == (after.now >= after.deadline)
    and match step.next {
      // Calling again at once is only asked for after a launch, so the caller never spins.
      :call_at(time) => not after.running.is_empty()
        and after.now <= time <= after.deadline
        and (time > after.now or step.launch is not none)
      :settled(:failed(reason)) => step.cancel.is_empty() and match reason {
        :exhausted => after.launched == after.untried.total
        :over_budget => after.launched < after.untried.total and budget.allowance() == 0
        :abandoned => false
      }
      else => true
    }
}

// A launch uses up one alternative that hasn't been tried, and nothing else uses any up.
pub spec fn launches_untried(before: Race, after: Race, step: Step) -> Bool {
  after.hedger == before.hedger
    and after.id == before.id
    and after.untried.total == before.untried.total
    and if step.launch is some(attempt) {
      attempt.hedger == before.hedger
        and attempt.request == before.id
        and before.untried.has(attempt.index)
        and attempt.index < before.untried.total
        and after.launched == before.launched + 1
        and every index: Size {
          after.untried.has(index) == (index != attempt.index and before.untried.has(index))
        }
    } else {
      after.launched == before.launched and identical(after.untried, before.untried)
    }
}

// The credit that a call has to spend. `refunded` is the backup that it counts as unsent, if any.
spec fn spendable(budget: Budget, refunded: Attempt?) -> Int {
  budget.credit + if refunded is some(attempt) { budget.refund_for(attempt.backup) } else { 0 }
}

// An attempt is due a delay after the last launch, or once one is withdrawn, by failing or being
// unsent. It's launched exactly when it's due and allowed, and until then the caller is told to
// call when it falls due.
pub spec fn launches_when_due(
  before: Race,
  after: Race,
  budget: Budget,
  step: Step,
  delay: Wait,
  withdrawn: Attempt?,
  refunded: Attempt?,
) -> Bool {
  :call_at(time) = step.next else return true
  due = if withdrawn is not none { after.now } else { before.due }
  is_allowed = before.launched == 0 or spendable(budget, refunded) >= whole - budget.share.units
  (step.launch is not none)
      == (before.launched < before.untried.total and due <= after.now and is_allowed)
    and after.due == (if step.launch is none { due } else { after.now + delay })
    and if after.launched < after.untried.total and after.now < after.due {
      time == min(after.due, after.deadline)
    }
}

// A request's age counts from its first launch. With nothing left to launch, it sleeps until its
// deadline. If the budget refused its backup, it sleeps until it's twice as old, and at least 1 ms.
pub spec fn sleeps_by_age(before: Race, after: Race, step: Step) -> Bool {
  is_starting = step.launch is not none and before.launched == 0
  after.started == (if is_starting { after.now } else { before.started })
    and if step.next is :call_at(time) {
      if after.launched == after.untried.total {
        time == after.deadline
      } else if after.due <= after.now {
        sleep = if step.launch is none { max(after.now - after.started, 1ms) } else { 0s }
        time == min(after.now + sleep, after.deadline)
      }
    }
}

// The budget counts exactly what's launched, and refunds only a backup that's unsent. A backup is
// paid for in full, and a first attempt earns its share unless that would take the allowance past
// the burst.
pub spec fn pays_for_launch(
  before: Budget,
  after: Budget,
  step: Step,
  is_starting: Bool,
  refunded: Attempt?,
) -> Bool {
  if step.launch is none and refunded is none { return identical(after, before) }
  credit = spendable(before, refunded)
  cost = whole - before.share.units
  after.share == before.share
    and after.burst == before.burst
    and after.refunded == before.refunded + Int(refunded is not none)
    and before.credit <= credit <= before.credit + cost
    and if step.launch is none {
      after.first_attempts == before.first_attempts
        and after.paid == before.paid
        and after.credit == credit
    } else if is_starting {
      after.first_attempts == before.first_attempts + 1
        and after.paid == before.paid
        and after.credit == min(credit + before.share.units, (before.burst + 1) * cost - 1)
    } else {
      after.first_attempts == before.first_attempts
        and after.paid == before.paid + 1
        and after.credit == credit - cost
        and step.launch?.backup == after.paid
    }
}

// The budget never forgets how high its credit has been. A refund makes it higher at every moment
// since that backup's launch.
pub spec fn remembers_peaks(before: Budget, after: Budget, refunded: Attempt?) -> Bool {
  every paid: Int {
    if paid <= before.paid {
      rise = if refunded is some(attempt) and attempt.backup <= paid {
        before.refund_for(attempt.backup)
      } else {
        0
      }

      after.highest_since(paid) >= before.highest_since(paid) + rise
    }
  }
}

// The Delay that the user chose.
pub spec fn setting(pacer: Pacer) -> Delay {
  match pacer {
    :fixed(wait) => :fixed(wait)
    :adaptive(options, _) => :adaptive(options)
  }
}

// The latencies that count, oldest first.
pub spec fn samples(pacer: Pacer) -> [Wait] {
  if pacer is :adaptive(_, latencies) { latencies.recent.items() } else { [] }
}

// An adaptive delay is the maximum until there are enough samples. Then it's their percentile, or
// the maximum if that's shorter, or the minimum if that's longer.
pub spec fn is_right_delay(chosen: Delay, recent: [Wait], wait: Wait) -> Bool {
  :adaptive(options) = chosen else return chosen == :fixed(wait)
  if recent.size < options.min_samples and recent.size < options.window {
    return wait == options.max_delay
  }

  everything = Percentile(100).units
  needed = options.percentile.units * recent.size
  options.min_delay <= wait <= options.max_delay
    and (wait == options.min_delay or recent.count(sample => sample < wait) * everything < needed)
    and (wait == options.max_delay or recent.count(sample => sample <= wait) * everything >= needed)
}

// The step that settles a request adds one sample, which is how long its first attempt ran, unless
// that attempt failed or was unsent before the deadline, or was never launched. The oldest sample
// makes room in a full window.
pub spec fn samples_first_attempt(
  before: Pacer,
  after: Pacer,
  is_timed: Bool,
  race: Race,
  step: Step,
) -> Bool {
  if before is :adaptive(options, _) and step.next is :settled(_) and is_timed {
    all = samples(before) + [min(race.now, race.deadline) - race.started]
    samples(after) == all[max(0, all.size - options.window)..]
  } else {
    identical(after, before)
  }
}

// The attempts that are running stay in the order of their launches.
pub spec fn keeps_launch_order(before: Race, after: Race, step: Step, reported: Attempt?) -> Bool {
  if step.next is not :call_at(_) { return true }
  left = if reported is some(attempt) and before.running.find(attempt) is some(position) {
    before.running.without(position)
  } else {
    before.running[..]
  }

  after.running == if step.launch is some(attempt) { left + [attempt] } else { left }
}

// A request's first attempt is whichever it launches first, and the rest are its backups.
pub spec fn marks_first(before: Race, step: Step) -> Bool {
  if step.launch is some(attempt) { is_first(attempt) == (before.launched == 0) }
}

pub spec fn is_first(attempt: Attempt) -> Bool { attempt.backup == 0 }

pub spec fn is_first_running(race: Race) -> Bool { race.running.any(attempt => is_first(attempt)) }
