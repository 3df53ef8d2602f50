// Laws about any sequence of calls, on any number of requests. They count the launches that the
// caller is told to make, so they don't rely on the hedger's own totals. Users can't import this.

import ./core/health { Health, Policy }
import ./core/race { Race, backup_number }
import ./core/rules
import ./core/sickness
import ./hedge { Attempt, Delay, Ending, Hedger, Outcome, Request, Share, Steering, Step }

// A Share of 1, in its units.
const whole = 1_000_000

// A Size picks one of the requests.
pub type Call =
  | open(List<Int>, MonotonicTime)
  | poll(Size, MonotonicTime)
  | report(Size, Attempt, Outcome, MonotonicTime)
  | abandon(Size)

// What a stretch of calls launched. `backups` leaves out those that were then unsent, and
// `earlier_unsent` counts the unsent backups that were launched before the stretch.
pub data Launches { first_attempts: Int = 0, backups: Int = 0, earlier_unsent: Int = 0 }

// From the day that a hedger is made, backups never exceed the share of all attempts.
pub fn whole_life(
  delay: Delay,
  share: Share,
  burst: u32,
  steering: Steering<Int>?,
  calls: [Call],
) -> Launches {
  claim result.backups * whole <= share.units * (result.first_attempts + result.backups)

  var hedger = Hedger<Int>(delay, share, burst, steering), requests = List<Request<Int>>()
  any_stretch(edit hedger, edit requests, calls)
}

// Whatever happened before, the backups in a stretch of calls exceed what its first attempts earned
// by less than `burst + 1`. So with no new requests, there are at most `burst`.
pub fn any_stretch(
  edit hedger: Hedger<Int>,
  edit requests: List<Request<Int>>,
  calls: [Call],
) -> Launches {
  spec before = old hedger.budget
  spec earning = before.share.units
  spec cost = whole - earning

  claim result.backups * cost < (before.burst + 1) * cost + result.first_attempts * earning
  claim if result.first_attempts == 0 { result.backups <= before.burst }
  claim (result.backups - result.earlier_unsent) * cost
    <= before.credit + result.first_attempts * earning
  claim if before.paid == 0 {
    result.backups * cost <= before.credit + result.first_attempts * earning
  }

  // The figures for monitoring count just what the caller was told to launch, less unsent backups.
  claim hedger.backups() == (old hedger).backups() + result.backups - result.earlier_unsent
  claim hedger.attempts()
    == (old hedger).attempts() + result.first_attempts + result.backups - result.earlier_unsent

  start = hedger.budget.paid
  var launches = Launches {}
  for call in calls {
    invariant if start == 0 { launches.earlier_unsent == 0 }
    invariant hedger.budget.paid >= start
      and hedger.budget.share == before.share
      and hedger.budget.burst == before.burst
    invariant hedger.backups()
      == (old hedger).backups() + launches.backups - launches.earlier_unsent
    invariant (launches.backups - launches.earlier_unsent) * cost + hedger.budget.credit
      <= before.credit + launches.first_attempts * earning

    // What the stretch has spent beyond its earnings is a fall from some peak, and none is over the
    // cap.
    invariant launches.backups * cost + hedger.budget.credit
      <= hedger.budget.highest_since(start) + launches.first_attempts * earning

    is_first = is_unstarted(requests, call)
    unsent = unsent_backup(requests, call)
    step = make_call(edit hedger, edit requests, call) else continue
    launches.count(step, is_first, unsent, start)
  }

  launches
}

// Opens every request with one hedger, but gives each call that's marked true to a stranger.
pub fn mixed_up(
  edit hedger: Hedger<Int>,
  edit stranger: Hedger<Int>,
  calls: [(Call, Bool)],
) -> Launches {
  require hedger.tag != stranger.tag

  // No launch gets around the budget of the hedger that opened its request.
  claim hedger.backups() == (old hedger).backups() + result.backups - result.earlier_unsent
  claim hedger.attempts()
    == (old hedger).attempts() + result.first_attempts + result.backups - result.earlier_unsent

  // The stranger doesn't pay for those requests, earn from them or learn from them.
  claim identical(stranger, old stranger)

  start = hedger.budget.paid
  var requests = List<Request<Int>>(), launches = Launches {}
  for (call, is_misdirected) in calls {
    invariant every request in requests { request.race.hedger == hedger.tag }
    invariant hedger.backups()
      == (old hedger).backups() + launches.backups - launches.earlier_unsent

    is_first = is_unstarted(requests, call)
    unsent = unsent_backup(requests, call)
    answer = if is_misdirected and call is not :open(_, _) {
      make_call(edit stranger, edit requests, call)
    } else {
      make_call(edit hedger, edit requests, call)
    }

    if answer is some(step) { launches.count(step, is_first, unsent, start) }
  }

  launches
}

// No two requests of a hedger ever have the same id, whatever is called between their openings.
pub fn opened_requests(
  delay: Delay,
  share: Share,
  burst: u32,
  steering: Steering<Int>?,
  calls: [Call],
) -> List<Request<Int>> {
  claim result.size == calls.count(call => call is :open(_, _))
  claim every i in 0..result.size {
    every j in 0..i { result[i].id() != result[j].id() }
  }

  claim every request in result { follows(request, steering) }

  var hedger = Hedger<Int>(delay, share, burst, steering), requests = List<Request<Int>>()
  for call in calls {
    invariant hedger.opened == requests.size
    invariant every request in requests { follows(request, steering) }
    invariant every i in 0..requests.size { requests[i].id() == i + 1 }

    _ = make_call(edit hedger, edit requests, call)
  }

  requests
}

// A call on one request, or `other`, which is on any of its hedger's other requests.
pub type Event =
  | poll(MonotonicTime)
  | report(Attempt, Outcome, MonotonicTime)
  | abandon
  | other(Call)

// What a request's caller was told, and the attempts that it reported until the request settled.
// `unsent` has those whose first report said so before the deadline, and `refunded` has each whose
// report gave anything back to the budget.
pub data History {
  launched: List<Attempt> = [],
  reported: List<Attempt> = [],
  unsent: List<Attempt> = [],
  refunded: List<Attempt> = [],
  canceled: List<Attempt> = [],
  endings: List<Ending> = [],
}

// A request's whole life, as its caller sees it.
pub fn one_request(
  edit hedger: Hedger<Int>,
  edit others: List<Request<Int>>,
  alternatives: [Int],
  deadline: MonotonicTime,
  events: [Event],
) -> History {
  // The caller never gets two answers, and always gets one if it gives up.
  claim succeeds and result.endings.size <= 1
  claim succeeds and if events.any(event => event is :abandon) { result.endings.size == 1 }

  // No alternative is tried twice, and every attempt has one. Without steering, none is skipped.
  claim succeeds and result.launched.size <= alternatives.size
  claim succeeds and every i in 0..result.launched.size {
    result.launched[i].index < alternatives.size
      and every j in 0..i { result.launched[i].index != result.launched[j].index }
  }

  claim succeeds
    and if (old hedger).steering is none {
      every i in 0..result.launched.size { result.launched[i].index == i }
    }

  // However many are sick, it isn't exhausted until every alternative has been tried and has ended.
  claim succeeds
    and if result.endings.first() is some(:failed(:exhausted)) {
      result.launched.size == alternatives.size and result.canceled.is_empty()
    }

  // No work is left running afterward, and none is canceled early, twice or once it has ended.
  claim succeeds and every attempt: Attempt {
    result.canceled.has(attempt)
      == (result.endings.size == 1
        and result.launched.has(attempt)
        and not result.reported.has(attempt))
  }

  claim succeeds and every i in 0..result.canceled.size {
    every j in 0..i { result.canceled[i] != result.canceled[j] }
  }

  // The winner is one of its own attempts, and the caller is never told to cancel it.
  claim succeeds
    and if result.endings.first() is some(:won(winner)) {
      result.launched.has(winner) and not result.canceled.has(winner)
    }

  // An unsent attempt is never canceled, and never wins.
  claim succeeds and every attempt in result.unsent {
    not result.canceled.has(attempt) and result.endings.first() != some(Ending.won(attempt))
  }

  // Just the unsent backups are refunded, and none of them twice.
  claim succeeds and every attempt: Attempt {
    result.refunded.has(attempt)
      == (result.unsent.has(attempt) and result.launched.first() != attempt)
  }

  claim succeeds and every i in 0..result.refunded.size {
    every j in 0..i { result.refunded[i] != result.refunded[j] }
  }

  var request = hedger.open(copy alternatives, deadline), history = History {}
  for event in events {
    invariant history.endings.size <= 1 and history.endings.first() == request.ending()
    invariant history.launched.size == request.race.launched

    invariant every attempt in history.launched { request.race.has_launched(attempt) }
    invariant every attempt in history.reported { request.race.has_launched(attempt) }

    invariant if (old hedger).steering is none {
      request.race.lineup is none
        and (every i in 0..history.launched.size { history.launched[i].index == i })
        and every index: Size {
          request.race.untried.has(index) == (history.launched.size <= index < alternatives.size)
        }
    }

    invariant if request.ending() is some(:failed(:exhausted)) {
      history.launched.size == alternatives.size and history.canceled.is_empty()
    }

    invariant if history.endings.is_empty() { history.canceled.is_empty() }
    invariant every attempt: Attempt {
      (request.race.running.has(attempt) or history.canceled.has(attempt))
        == (history.launched.has(attempt) and not history.reported.has(attempt))
    }

    invariant every i, attempt in history.launched { rules.is_first(attempt) == (i == 0) }
    invariant every attempt in history.unsent {
      history.launched.has(attempt)
        and history.reported.has(attempt)
        and request.ending() != some(Ending.won(attempt))
    }

    invariant every attempt: Attempt {
      history.refunded.has(attempt) == (history.unsent.has(attempt) and not rules.is_first(attempt))
    }

    invariant every i in 0..history.refunded.size {
      every j in 0..i { history.refunded[i] != history.refunded[j] }
    }

    step = match event {
      :poll(now) => hedger.poll(edit request, now)
      :report(attempt, outcome, now) => {
        is_counted = history.endings.is_empty()
          and history.launched.has(attempt)
          and not history.reported.has(attempt)
          and max(request.race.now, now) < deadline
        credit = hedger.budget.credit
        refunds = hedger.budget.refunded
        answer = hedger.report(edit request, attempt, outcome, now) catch _ { continue }
        if is_counted and outcome == :unsent { history.unsent.push(attempt) }
        if hedger.budget.credit > credit or hedger.budget.refunded > refunds {
          history.refunded.push(attempt)
        }

        if history.endings.is_empty() { history.reported.push(attempt) }
        answer
      }
      :abandon => request.abandon()
      :other(call) => {
        _ = make_call(edit hedger, edit others, call)
        continue
      }
    }

    if step.launch is some(attempt) { history.launched.push(attempt) }
    history.canceled.extend(step.cancel)
    if step.next is :settled(ending) { history.endings.push(ending) }
  }

  history
}

// Polls a request that's under way, and reports any backup that it launches as unsent at once.
// Returns how many backups that leaves, which is 1 if there's a replacement.
pub fn dropped_at_once(
  edit hedger: Hedger<Int>,
  edit request: Request<Int>,
  now: MonotonicTime,
) -> Int {
  require request.race.hedger == hedger.tag and request.race.launched > 0
  spec cost = whole - old hedger.budget.share.units

  // The unsent backup has cost nothing at all.
  claim succeeds and hedger.budget.credit == old hedger.budget.credit - result * cost
  claim succeeds and hedger.backups() == (old hedger).backups() + result

  backup = hedger.poll(edit request, now).launch else return 0
  Int(hedger.report(edit request, backup, :unsent, now).launch is not none)
}

// Runs a request that nothing answers, for a caller that only calls when it's told to. Returns how
// the request ended, and when.
pub fn unanswered(
  edit hedger: Hedger<Int>,
  alternatives: [Int],
  start: MonotonicTime,
  deadline: MonotonicTime,
) -> (Ending, MonotonicTime) {
  require not alternatives.is_empty()

  // The caller never hangs, spins or oversleeps, and the request isn't cut short.
  claim terminates
  claim succeeds and result.0 == :timed_out and result.1 == max(start, deadline)

  var request = hedger.open(copy alternatives, deadline), now = start
  loop {
    invariant request.race.now <= now and start <= now <= max(start, deadline)

    // The proof of termination only just passes if it has to find this for itself.
    invariant request.ending() is none and request.race.deadline == deadline
    decreases ((max(start, deadline) - now).micros(), alternatives.size - request.race.launched)

    spec launched = request.race.launched
    match hedger.poll(edit request, now).next {
      :call_at(time) => {
        // Each pass moves the time on or launches something.
        prove now <= time <= deadline and (time > now or request.race.launched > launched)
        now = time
      }
      :settled(ending) => return (ending, now)
      :already_settled => {}
    }
  }
}

// A reply and the timer can both be waiting when the deadline comes. This gives twin hedgers and
// requests the same two calls, in opposite orders.
pub fn reply_and_timer(
  edit hedger: Hedger<Int>,
  edit request: Request<Int>,
  edit twin_hedger: Hedger<Int>,
  edit twin_request: Request<Int>,
  attempt: Attempt,
  outcome: Outcome,
  now: MonotonicTime,
) {
  proved require identical(hedger, twin_hedger) and identical(request, twin_request)
  require now >= request.race.deadline
  require request.race.hedger == hedger.tag and request.race.has_launched(attempt)

  // Which is handled first changes neither the result, the budget, what the delay learns nor any
  // name's strikes or rest.
  claim succeeds
  claim request.ending() is not none and request.ending() == twin_request.ending()
  claim identical(hedger.budget, twin_hedger.budget)
  claim rules.samples(hedger.pacer) == rules.samples(twin_hedger.pacer)
  claim every name: Text {
    sickness.standing(hedger.health, name) == sickness.standing(twin_hedger.health, name)
  }

  _ = hedger.report(edit request, attempt, outcome, now)
  _ = hedger.poll(edit request, now)

  _ = twin_hedger.poll(edit twin_request, now)
  _ = twin_hedger.report(edit twin_request, attempt, outcome, now)
}

// All that a hedger ever tells its Health. A Size is the era that the attempt was launched in.
pub type News = launch(Text, MonotonicTime) | strike(Text, Size, MonotonicTime) | win(Text, Size)

// Starts with a name that's new or has just recovered, and takes in news of any names until that
// one falls sick. Returns its counted results, as 1 for a strike and -1 for a win.
pub fn until_sick(edit health: Health, policy: Policy, name: Str, news: [News]) -> List<Int> {
  require health.record(name).condition == :well(0)

  // It's sick exactly if its strikes outnumber its wins by the limit in some latest stretch, and no
  // earlier stretch got that far. So neither a few wins nor a good past can hide a bad replica.
  claim (sickness.standing(health, name).rest_end is not none)
    == any from in 0..result.size { result[from..].sum() >= policy.strike_limit }
  claim every to in 0..result.size {
    every from in 0..to { result[from..to].sum() < policy.strike_limit }
  }

  era = health.record(name).era
  var results = List<Int>()
  spec var worst = 0  // Where the stretch that its strikes come from begins.
  for item in news {
    invariant sickness.standing(health, name).era == era
      and sickness.standing(health, name).rest_end is none
    invariant sickness.standing(health, name).strikes < policy.strike_limit
    invariant 0 <= worst <= results.size
      and results[worst..].sum() == sickness.standing(health, name).strikes
    invariant every from in 0..results.size {
      results[from..].sum() <= sickness.standing(health, name).strikes
    }

    invariant every to in 0..results.size {
      every from in 0..to { results[from..to].sum() < policy.strike_limit }
    }

    match item {
      :launch(whose, now) => { _ = health.launch(whose, policy, now) }
      :strike(whose, launched_in, now) => {
        health.strike(whose, policy, launched_in, now)
        if whose == name and launched_in == era { results.push(1) }
      }
      :win(whose, launched_in) => {
        health.win(whose, launched_in)
        if whose == name and launched_in == era { results.push(-1) }
      }
    }

    :well(strikes) = health.record(name).condition else {
      prove worst < results.size and results[worst..].sum() >= policy.strike_limit
      return results
    }

    spec worst = if strikes == 0 { results.size } else { worst }
  }

  results
}

// Makes calls on any requests for as long as a name stays sick. Returns the times at which it was
// launched while its request had a well alternative left untried.
pub fn while_sick(
  edit hedger: Hedger<Int>,
  edit requests: List<Request<Int>>,
  name: Str,
  calls: [Call],
) -> List<MonotonicTime> {
  proved require every request in requests { has_its_policy(hedger, request) }
  spec before = sickness.standing(old hedger.health, name)

  // None is before the end of the rest that it began with, and each is a whole rest after the last.
  claim if before.rest_end is some(rest_end) and (old hedger).steering is some(chosen) {
    every i in 0..result.size {
      result[i] >= if i == 0 { rest_end } else { result[i - 1] + chosen.rest }
    }
  }

  era = hedger.health.record(name).era
  var times = List<MonotonicTime>()
  for call in calls {
    invariant every request in requests { has_its_policy(hedger, request) }
    invariant sickness.standing(hedger.health, name).era == era
    invariant if before.rest_end is some(rest_end) and (old hedger).steering is some(chosen) {
      sickness.standing(hedger.health, name).rest_end is some(latest)
        and latest >= (if times.last() is some(last) { last + chosen.rest } else { rest_end })
        and every i in 0..times.size {
          times[i] >= if i == 0 { rest_end } else { times[i - 1] + chosen.rest }
        }
    }

    step = make_call(edit hedger, edit requests, call)
    if hedger.health.record(name).era != era { return times }
    if call is :poll(which, _) | :report(which, _, _, _)
        and step?.launch is some(attempt)
        and requests.get(which) is some(request)
        and request.race.lineup is some(lineup)
        and lineup.entrants.get(attempt.index) is some(entrant)
        and entrant.name == name
        and has_well_untried(hedger, request.race) {
      times.push(request.race.now)
    }
  }

  times
}

fn has_well_untried(hedger: Hedger<Int>, race: Race) -> Bool {
  lineup = race.lineup else return false
  any index in 0..lineup.entrants.size {
    race.untried.has(index)
      and hedger.health.record(lineup.entrants[index].name).condition is :well(_)
  }
}

// A hedger's own requests are steered as its user chose. `opened_requests` proves that they all
// are.
spec fn has_its_policy(hedger: Hedger<Int>, request: Request<Int>) -> Bool {
  if request.race.hedger == hedger.tag { follows(request, hedger.steering) }
}

spec fn follows(request: Request<Int>, steering: Steering<Int>?) -> Bool {
  chosen = steering else return request.race.lineup is none
  request.race.lineup?.policy == Policy { strike_limit: chosen.strike_limit, rest: chosen.rest }
}

// Gives the same call to twin requests, whose hedgers may differ in any name's health. It's a
// report if there's a reply, and otherwise a poll.
pub fn whoever_is_sick(
  edit hedger: Hedger<Int>,
  edit request: Request<Int>,
  edit twin_hedger: Hedger<Int>,
  edit twin_request: Request<Int>,
  reply: (Attempt, Outcome)?,
  now: MonotonicTime,
) -> (Step, Step) {
  proved require identical(request, twin_request) and identical(hedger.budget, twin_hedger.budget)
  require hedger.delay() == twin_hedger.delay()
  require request.race.hedger == hedger.tag and request.race.hedger == twin_hedger.tag
  require if reply is some((attempt, _)) { request.race.has_launched(attempt) }

  // Sickness never changes whether something is launched, when to call, the ending or the cost.
  claim succeeds and (result.0.launch is none) == (result.1.launch is none)
  claim succeeds and result.0.next == result.1.next
  claim identical(hedger.budget, twin_hedger.budget)

  (attempt, outcome) =
    reply else return (hedger.poll(edit request, now), twin_hedger.poll(edit twin_request, now))

  (
    hedger.report(edit request, attempt, outcome, now),
    twin_hedger.report(edit twin_request, attempt, outcome, now),
  )
}

// Returns whether the call polls a request that has launched nothing. Any other launch is a backup.
fn is_unstarted(requests: [Request<Int>], call: Call) -> Bool {
  call is :poll(which, _) and requests.get(which) is some(request) and request.race.launched == 0
}

// Returns the backup that the call reports as unsent, if it's running and there's still time.
fn unsent_backup(requests: [Request<Int>], call: Call) -> Attempt? {
  :report(which, attempt, :unsent, now) = call else return none
  request = try requests.get(which)
  is_counted =
    request.race.running.has(attempt) and max(request.race.now, now) < request.race.deadline
  if is_counted and backup_number(attempt) > 0 { attempt } else { none }
}

// `start` is how many backups the hedger had launched before the stretch.
fn Launches.count(edit self, step: Step, is_first: Bool, unsent: Attempt?, start: Size) {
  if unsent is some(attempt) {
    if backup_number(attempt) > start { @backups -= 1 } else { @earlier_unsent += 1 }
  }

  if step.launch is none { return }
  if is_first { @first_attempts += 1 } else { @backups += 1 }
}

// Returns the call's step, or none if it opened a request, picked no request or was refused.
fn make_call(edit hedger: Hedger<Int>, edit requests: List<Request<Int>>, call: Call) -> Step? {
  match call {
    :open(alternatives, deadline) => {
      requests.push(hedger.open(alternatives, deadline))
      none
    }
    :poll(which, now) => {
      edit request = requests.get(which) else return none
      hedger.poll(edit request, now) catch _ { return none }
    }
    :report(which, attempt, outcome, now) => {
      edit request = requests.get(which) else return none
      hedger.report(edit request, attempt, outcome, now) catch _ { return none }
    }
    :abandon(which) => {
      edit request = requests.get(which) else return none
      request.abandon()
    }
  }
}
