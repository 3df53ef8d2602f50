// Decides when to launch backup attempts for late replies, accepts one winner, cancels the rest and
// keeps the backups within a chosen share of all attempts.
//
// It reads no clock and sends nothing. Each call takes the time, and returns a Step that says what
// to launch, what to cancel and when to call again. An attempt that's canceled may still have taken
// effect, so only hedge requests that are safe to repeat.

pub module

import ./core/budget { Budget }
import ./core/delay as delays { Pacer }
import ./core/latencies
import ./core/race { Race }

pub type Share = budget.Share
pub type Wait = latencies.Wait
pub type Percentile = latencies.Percentile
pub type SampleCount = latencies.SampleCount
pub type Adaptive = delays.Adaptive
pub type Delay = delays.Delay
pub type Attempt = race.Attempt
pub type Outcome = race.Outcome
pub type Reason = race.Reason
pub type Ending = race.Ending
pub type Next = race.Next
pub type Step = race.Step

// Holds the budget and the latencies that its requests share. T is the type of an alternative, such
// as an address. It's unique because a copy would spend the same allowance again.
pub unique type Hedger<T: Owned> { budget: Budget, pacer: Pacer, opened: Int = 0 }

// One request and its attempts. It's unique because a copy could settle a second time.
pub unique type Request<T: Owned> { pub readonly alternatives: List<T>, race: Race }

// An attempt was reported to a request that didn't launch it.
pub data WrongRequest { request: Int, attempt: Attempt }

WrongRequest is Shown {
  fn text(self) -> Text {
    "request {@request} didn't launch attempt {@attempt.index} of request {@attempt.request}"
  }
}

// Backups will be at most `share` of all the attempts launched, and the allowance that's saved up
// will pay for at most `burst` of them.
pub fn Hedger.new(delay: Delay, share: Share, burst: u32) -> Hedger<T> {
  Hedger { budget: Budget(share, burst), pacer: Pacer(delay) }
}

// Makes a request that tries the alternatives in order. Its first `poll` launches the first one.
pub fn Hedger.open(edit self, take alternatives: List<T>, deadline: MonotonicTime) -> Request<T> {
  @opened += 1
  Request { race: Race(@opened, alternatives.size, deadline), alternatives }
}

// Tells a request the time. Call it once the request is open, and then whenever a step says to.
// Extra calls do no harm.
pub fn Hedger.poll(edit self, edit request: Request<T>, now: MonotonicTime) -> Step {
  step = request.race.poll(edit @budget, @delay(), now)
  @learn(request.race, step)
  step
}

// Tells a request how one of its attempts ended, and the time. A reply that's late or repeated may
// be reported too, and counts only as a `poll`. Use an attempt's answer only if the step says that
// the request has just settled with that attempt as its winner.
pub fn Hedger.report(
  edit self,
  edit request: Request<T>,
  attempt: Attempt,
  outcome: Outcome,
  now: MonotonicTime,
) -> Step fails WrongRequest {
  if not request.race.has_launched(attempt) { fail WrongRequest { request: request.id(), attempt } }
  step = request.race.report(edit @budget, @delay(), attempt, outcome, now)
  @learn(request.race, step)
  step
}

// A request gives at most one sample, in the step that settles it.
fn Hedger.learn(edit self, race: Race, step: Step) {
  if step.next is :settled(_) and race.first_latency() is some(latency) { @pacer.record(latency) }
}

// Gives up on a request whose answer is no longer wanted. The step cancels its running attempts.
pub fn Request.abandon(edit self) -> Step { @race.abandon() }

// Returns how long an attempt that's launched now will have before a backup is due.
pub fn Hedger.delay(self) -> Wait { @pacer.delay() }

// Returns how many attempts have been launched, including backups.
pub fn Hedger.attempts(self) -> Int { @budget.first_attempts + @budget.backups }

// Returns how many backups have been launched.
pub fn Hedger.backups(self) -> Int { @budget.backups }

// Returns how many backups the budget could pay for right now.
pub fn Hedger.allowance(self) -> Int { @budget.allowance() }

// Returns the number in this request's attempts, which no other request of its hedger has.
pub fn Request.id(self) -> Int { @race.id }

// Returns how the request ended, or none if it hasn't yet.
pub fn Request.ending(self) -> Ending? { @race.ending }
