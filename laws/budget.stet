// Laws on the budget. They count the launches that the caller is told to make, so they don't rely
// on the hedger's own totals.

import ../core/race { backup_number }
import ../core/rules
import ../hedge { Attempt, Delay, Hedger, Request, Share, Steering, Step }
import ./calls { Call, make_call }
import ./history { Event, History }

// A Share of 1, in its units.
const whole = 1_000_000

// What a stretch of calls launched. `backups` leaves out those that were then unsent, and
// `earlier_unsent` counts the unsent backups that were launched before the stretch.
pub data Launches { first_attempts: Int = 0, backups: Int = 0, earlier_unsent: Int = 0 }

// Returns whether the call polls a request that has launched nothing. Any other launch is a backup.
fn is_unstarted(requests: [Request<Int>], call: Call) -> Bool {
  call is :poll(which, _) and requests.get(which) is some(request) and request.race.launched == 0
}

// Returns the backup that the call reports as unsent, if it's running and there's still time.
fn unsent_backup(requests: [Request<Int>], call: Call) -> Attempt? {
  :report(which, attempt, :unsent, now) = call else return none
  request = try requests.get(which)
  is_counted =
    request.race.running.has(attempt) and max(request.race.now, now) < request.race.deadline
  if is_counted and backup_number(attempt) > 0 { attempt } else { none }
}

// `start` is how many backups the hedger had launched before the stretch.
fn Launches.count(edit self, step: Step, is_first: Bool, unsent: Attempt?, start: Size) {
  if unsent is some(attempt) {
    if backup_number(attempt) > start { @backups -= 1 } else { @earlier_unsent += 1 }
  }

  if step.launch is none { return }
  if is_first { @first_attempts += 1 } else { @backups += 1 }
}

// Makes the call, and counts what it launches or takes back.
fn Launches.follow(
  edit self,
  edit hedger: Hedger<Int>,
  edit requests: List<Request<Int>>,
  call: Call,
  start: Size,
) {
  is_first = is_unstarted(requests, call)
  unsent = unsent_backup(requests, call)
  step = make_call(edit hedger, edit requests, call) else return
  @count(step, is_first, unsent, start)
}

// Whether a hedger's figures for monitoring have changed by just these launches.
spec fn Launches.explains(self, before: Hedger<Int>, after: Hedger<Int>) -> Bool {
  after.backups() == before.backups() + @backups - @earlier_unsent
    and after.attempts() == before.attempts() + @first_attempts + @backups - @earlier_unsent
}

// From the day that a hedger is made, backups never exceed the share of all attempts.
pub fn backups_stay_within_share(
  delay: Delay,
  share: Share,
  burst: u32,
  steering: Steering<Int>?,
  calls: [Call],
) -> Launches {
  claim result.backups * whole <= share.units * (result.first_attempts + result.backups)

  var hedger = Hedger<Int>(delay, share, burst, steering), requests = List<Request<Int>>()
  bursts_stay_within_cap(edit hedger, edit requests, calls)
}

// Whatever happened before, the backups in a stretch of calls exceed what its first attempts earned
// by less than `burst + 1`. So with no new requests, there are at most `burst`.
pub fn bursts_stay_within_cap(
  edit hedger: Hedger<Int>,
  edit requests: List<Request<Int>>,
  calls: [Call],
) -> Launches {
  spec before = old hedger.budget
  spec earning = before.share.units
  spec cost = whole - earning

  claim result.backups * cost < (before.burst + 1) * cost + result.first_attempts * earning
  claim if result.first_attempts == 0 { result.backups <= before.burst }
  claim (result.backups - result.earlier_unsent) * cost
    <= before.credit + result.first_attempts * earning
  claim if before.paid == 0 {
    result.backups * cost <= before.credit + result.first_attempts * earning
  }

  // The figures for monitoring count just what the caller was told to launch, less unsent backups.
  claim result.explains(old hedger, hedger)

  start = hedger.budget.paid
  var launches = Launches {}
  for call in calls {
    invariant if start == 0 { launches.earlier_unsent == 0 }
    invariant hedger.budget.paid >= start
      and hedger.budget.share == before.share
      and hedger.budget.burst == before.burst
    invariant (launches.backups - launches.earlier_unsent) * cost + hedger.budget.credit
      <= before.credit + launches.first_attempts * earning

    // What the stretch has spent beyond its earnings is a fall from some peak, and none is over the
    // cap.
    invariant launches.backups * cost + hedger.budget.credit
      <= hedger.budget.highest_since(start) + launches.first_attempts * earning

    launches.follow(edit hedger, edit requests, call, start)
  }

  launches
}

// Opens every request with one hedger, but gives each call that's marked true to a stranger.
pub fn only_own_hedger_pays(
  edit hedger: Hedger<Int>,
  edit stranger: Hedger<Int>,
  calls: [(Call, Bool)],
) -> Launches {
  require hedger.tag != stranger.tag

  // No launch gets around the budget of the hedger that opened its request.
  claim result.explains(old hedger, hedger)

  // The stranger doesn't pay for those requests, earn from them or learn from them.
  claim identical(stranger, old stranger)

  start = hedger.budget.paid
  var requests = List<Request<Int>>(), launches = Launches {}
  for (call, is_misdirected) in calls {
    invariant every request in requests { request.race.hedger == hedger.tag }

    if is_misdirected and call is not :open(_, _) {
      launches.follow(edit stranger, edit requests, call, start)
    } else {
      launches.follow(edit hedger, edit requests, call, start)
    }
  }

  launches
}

// Just the unsent backups are refunded, and none of them twice.
pub fn unsent_backups_are_refunded_once(
  edit hedger: Hedger<Int>,
  edit others: List<Request<Int>>,
  alternatives: [Int],
  deadline: MonotonicTime,
  events: [Event],
) -> History {
  claim succeeds and every attempt: Attempt {
    result.refunded.has(attempt)
      == (result.unsent.has(attempt) and result.launched.first() != attempt)
  }

  claim succeeds and every i in 0..result.refunded.size {
    every j in 0..i { result.refunded[i] != result.refunded[j] }
  }

  var request = hedger.open(copy alternatives, deadline), history = History {}
  for event in events {
    invariant history.matches(request.race)
    invariant every i, attempt in history.launched { rules.is_first(attempt) == (i == 0) }
    invariant every attempt: Attempt {
      history.refunded.has(attempt) == (history.unsent.has(attempt) and not rules.is_first(attempt))
    }

    history.follow(edit hedger, edit request, edit others, event)
  }

  history
}

// Polls a request that's under way, and reports any backup that it launches as unsent at once.
// Returns how many backups that leaves, which is 1 if there's a replacement.
pub fn unsent_backup_costs_nothing(
  edit hedger: Hedger<Int>,
  edit request: Request<Int>,
  now: MonotonicTime,
) -> Int {
  require request.race.hedger == hedger.tag and request.race.launched > 0
  spec cost = whole - old hedger.budget.share.units

  // The unsent backup has cost nothing at all.
  claim succeeds and hedger.budget.credit == old hedger.budget.credit - result * cost
  claim succeeds and hedger.backups() == (old hedger).backups() + result

  backup = hedger.poll(edit request, now).launch else return 0
  Int(hedger.report(edit request, backup, :unsent, now).launch is not none)
}
