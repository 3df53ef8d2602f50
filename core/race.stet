// The race between one request's attempts: when each is launched, and how the request ends.
// Alternatives are only positions and names here, so the proofs don't depend on their type.

import ./budget { Budget }
import ./health { Health }
import ./latencies { Wait }
import ./lineup { Lineup }
import ./untried { Untried }

// The shortest wait before a backup that the budget refused is considered again.
const min_recheck = 1ms

// One try at a request. `request` is the request's id, and `index` is the position of the
// alternative that it uses. `hedger` is the random tag of the hedger that opened the request.
pub type Attempt {
  pub readonly hedger: Int,
  pub readonly request: Int,
  pub readonly index: Size,

  // The number that the budget gave it, or 0 for its request's first attempt, wherever that stands
  // in the list.
  internal readonly backup: Size,
}

Attempt is Equal

// These aren't methods, since users would see those.
pub fn backup_number(attempt: Attempt) -> Size { attempt.backup }

fn is_backup(attempt: Attempt) -> Bool { attempt.backup > 0 }

// How an attempt ended.
// - `succeeded`: it got an answer.
// - `failed`: it was sent, and got no answer that will do.
// - `unsent`: it never left the caller's program. That's like a failure for its request, but it
//   earns no strike, and a backup's allowance goes back to the hedger.
//
// An attempt that fails or is unsent before the deadline is withdrawn from its race.
pub type Outcome = succeeded | failed | unsent

// Why a request failed.
// - `exhausted`: every alternative was tried, and failed or was unsent.
// - `over_budget`: every attempt failed or was unsent, and there was no allowance to try the next
//   alternative.
// - `abandoned`: the caller gave up on it.
pub type Reason = exhausted | over_budget | abandoned

pub type Ending = won(Attempt) | failed(Reason) | timed_out

Ending is Shown {
  fn text(self) -> Text {
    match self {
      :won(attempt) => "attempt {attempt.index} won"
      :failed(:exhausted) => "every alternative failed"
      :failed(:over_budget) => "every attempt failed, and the budget allowed no more"
      :failed(:abandoned) => "the request was abandoned"
      :timed_out => "the deadline passed"
    }
  }
}

// What to do once a step's launch and cancellations are carried out.
// - `call_at`: call again at this time, or sooner if an attempt ends.
// - `settled`: the request has just ended. Only one of a request's steps says so.
// - `already_settled`: it had ended before this call, which changed nothing.
pub type Next = call_at(MonotonicTime) | settled(Ending) | already_settled

// What the hedger asks of its caller.
pub data Step { launch: Attempt? = none, cancel: List<Attempt> = [], next: Next }

pub type Race {
  pub readonly hedger: Int,
  pub readonly id: Int,
  pub readonly deadline: MonotonicTime,
  pub readonly lineup: Lineup?,
  pub readonly untried: Untried,
  pub readonly launched: Size = 0,

  // In the order that they were launched.
  pub readonly running: List<Attempt> = [],
  pub readonly ending: Ending? = none,

  // How long the first attempt ran, if it lasted until the request was won or timed out.
  pub readonly first_latency: Wait? = none,

  // The latest time that any call has given.
  pub readonly now: MonotonicTime = MonotonicTime.distant_past(),

  // When the first attempt was launched, and when the next one may be.
  pub readonly started: MonotonicTime = MonotonicTime.distant_past(),
  pub readonly due: MonotonicTime = MonotonicTime.distant_past(),
}
  claim @launched + @untried.count() == @untried.total
  claim if @launched == 0 {
    every index: Size { @untried.has(index) == (index < @untried.total) }
  }
  claim every attempt in @running {
    attempt.hedger == @hedger
      and attempt.request == @id
      and attempt.index < @untried.total
      and not @untried.has(attempt.index)
  }
  claim every i in 0..@running.size {
    every j in 0..i { @running[j].index != @running[i].index }
  }
  claim if @lineup is some(lineup) {
    lineup.entrants.size == @untried.total
      and every attempt in @running { lineup.entrants[attempt.index].launch is not none }
  }
  claim if @ending is not none { @running.is_empty() } else { @first_latency is none }
  claim if @launched == 0 { @due <= @now } else { @started <= @now and @started < @deadline }

pub fn Race.new(
  hedger: Int,
  id: Int,
  alternatives: Size,
  take lineup: Lineup?,
  deadline: MonotonicTime,
) -> Race {
  proved require if lineup is some(given) { given.entrants.size == alternatives }

  Race { hedger, id, deadline, lineup, untried: Untried(alternatives) }
}

// Brings the race up to `now`. If it launches an attempt, the next one is due `delay` later.
pub fn Race.poll(
  edit self,
  edit budget: Budget,
  edit health: Health,
  delay: Wait,
  now: MonotonicTime,
) -> Step {
  if @ending is not none { return Step { next: :already_settled } }
  @now = max(@now, now)
  if @now >= @deadline { return @finish(edit health, winner: none) }

  launch = @launch_if_due(edit budget, edit health, delay)
  if @running.is_empty() {
    return @settle(:failed(if @launched == @untried.total { :exhausted } else { :over_budget }))
  }

  Step { launch, next: :call_at(@wake_time(has_just_launched: launch is not none)) }
}

// Takes in how an attempt ended, and then brings the race up to `now`. Only the first report of an
// attempt counts.
pub fn Race.report(
  edit self,
  edit budget: Budget,
  edit health: Health,
  delay: Wait,
  attempt: Attempt,
  outcome: Outcome,
  now: MonotonicTime,
) -> Step {
  if @running.find(attempt) is some(position) {
    @now = max(@now, now)

    // An attempt that lasts until the deadline has timed out, whatever it then reports. So it's
    // judged with the others that are running, though it needs no cancellation.
    is_late = @now >= @deadline
    if is_late or outcome == :succeeded {
      var step = @finish(edit health, winner: if is_late { none } else { some(attempt) })
      step.cancel.remove(position)
      return step
    }

    @running.remove(position)
    if outcome == :unsent {
      if is_backup(attempt) { budget.refund(attempt.backup) }
    } else if @lineup is some(lineup) {
      lineup.strike(edit health, attempt, @now)
    }

    // There's no reason to wait out the delay for an attempt that won't answer.
    @due = @now
  }

  @poll(edit budget, edit health, delay, now)
}

pub fn Race.abandon(edit self) -> Step {
  if @ending is not none { return Step { next: :already_settled } }
  @settle(:failed(:abandoned))
}

pub fn Race.has_launched(self, attempt: Attempt) -> Bool {
  attempt.hedger == @hedger
    and attempt.request == @id
    and attempt.index < @untried.total
    and not @untried.has(attempt.index)
}

// Settles the race as won, or else as timed out. That judges the attempts that are running, and
// times the first if it's among them.
//
// If a backup won or the deadline came, the true latency is longer, but this still ranks the
// attempt among the slow ones, unless its deadline was shorter than the delay. Timing only the
// winners would leave those out, and drag the percentile down until healthy requests were hedged. A
// quick failure would do the same.
inline fn Race.finish(edit self, edit health: Health, winner: Attempt?) -> Step {
  if @lineup is some(lineup) { lineup.judge(edit health, @running, winner, @deadline, @now) }
  step = @settle(if winner is some(attempt) { :won(attempt) } else { :timed_out })
  if not step.cancel.all(is_backup) { @first_latency = min(@now, @deadline) - @started }
  step
}

fn Race.launch_if_due(
  edit self,
  edit budget: Budget,
  edit health: Health,
  delay: Wait,
) -> Attempt? {
  proved require @ending is none and @now < @deadline

  if @launched == @untried.total or @now < @due { return none }
  if @launched > 0 and not budget.try_backup() { return none }

  index = @untried.choose(position => @lineup?.is_resting(health, position, @now) else false)
  if @launched == 0 {
    budget.count_first_attempt()
    @started = @now
  }

  if edit @lineup is some(lineup) { lineup.launch(edit health, index, delay, @now) }

  backup = if @launched == 0 { 0 } else { budget.paid }
  attempt = Attempt { hedger: @hedger, request: @id, index, backup }
  @untried.remove(index)
  @launched += 1
  @running.push(attempt)
  @due = @now + delay
  attempt
}

fn Race.wake_time(self, has_just_launched: Bool) -> MonotonicTime {
  if @launched == @untried.total { return @deadline }
  if has_just_launched or @now < @due { return min(@due, @deadline) }

  // The budget refused a backup. Allowance comes from other requests, so there's no telling when.
  // Waiting until the request is twice as old keeps wakeups few when everything is running late.
  min(@now + max(@now - @started, min_recheck), @deadline)
}

fn Race.settle(edit self, ending: Ending) -> Step {
  @ending = ending
  Step { cancel: replace(edit @running, []), next: :settled(ending) }
}
