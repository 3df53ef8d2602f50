// Decides when to launch backup attempts for late replies, accepts one winner, cancels the rest and
// keeps the backups within a chosen share of all attempts.
//
// It reads no clock and sends nothing. Each call takes the time, and returns a Step that says what
// to launch, what to cancel and when to call again. An attempt that's canceled may still have taken
// effect, so only hedge requests that are safe to repeat.

pub module

// A hedger is often shared, where a panic would end the whole program.
must only panic explicitly

import clock
import ./core/budget { Budget }
import ./core/contract { Call, Report, State }
import ./core/delay as delays { Pacer }
import ./core/health { Health, Policy }
import ./core/latencies
import ./core/lineup { Entrant, Lineup }
import ./core/race { Race }
import ./core/rules
import ./core/sickness

pub type Share = budget.Share
pub type Wait = latencies.Wait
pub type Percentile = latencies.Percentile
pub type SampleCount = latencies.SampleCount
pub type Adaptive = delays.Adaptive
pub type Delay = delays.Delay
pub type Attempt = race.Attempt
pub type Outcome = race.Outcome
pub type Reason = race.Reason
pub type Ending = race.Ending
pub type Next = race.Next
pub type Step = race.Step
pub type StrikeLimit = health.StrikeLimit
pub type Rest = health.Rest
pub type Sick = health.Sick

// Settings for steering requests around alternatives that keep failing or stalling. A name is sick
// once its strikes outnumber its wins by `strike_limit` in any stretch of its results, and is
// passed over for `rest` before each trial. Alternatives that `name_of` gives equal names share one
// record.
pub data Steering<T: Owned> { strike_limit: StrikeLimit, rest: Rest, name_of: fn(T) -> Text }

// Holds the budget, the latencies and the names' health, which its requests share. T is the type of
// an alternative, such as an address. It's unique because a copy would spend the same allowance
// again.
pub unique type Hedger<T: Owned> {
  // Tells its requests and attempts from another hedger's, which have the same ids.
  internal readonly tag: Int,
  internal readonly budget: Budget,
  internal readonly pacer: Pacer,
  internal readonly health: Health,
  internal readonly steering: Steering<T>?,
  internal readonly opened: Int = 0,
}
  // The count gives each request its id, so going back would use one again.
  claim every method except [open] { @opened == old @opened }
  claim every method { @tag == old @tag }

  // Only the calls that launch attempts touch the budget, so nothing can refill or replace it.
  claim every method except [poll, report] { identical(@budget, old @budget) }

  // Nor does anything else touch a name's record, and the steering stays as the user chose it.
  claim every method except [poll, report] { identical(@health, old @health) }
  claim every method { identical(@steering, old @steering) }

  // It keeps the delay that the user chose, and as many samples as they asked for.
  claim every method { rules.setting(@pacer) == rules.setting(old @pacer) }
  claim if @pacer is :adaptive(options, samples) { samples.window == options.window }

// One request and its attempts. It's unique because a copy could settle a second time.
pub unique type Request<T: Owned> {
  pub readonly alternatives: List<T>,
  internal readonly race: Race,
}
  // Between calls, a request that's under way always has an attempt running.
  claim if @race.ending is none and @race.launched > 0 { not @race.running.is_empty() }

  // It can't be started over, which would settle it twice or try its alternatives again.
  claim every method {
    if (old @race).ending is not none { identical(@race, old @race) }
  }
  claim every method { @race.launched == (old @race).launched }
  claim every method {
    identical(@race.untried, (old @race).untried) and identical(@race.lineup, (old @race).lineup)
  }

  // An attempt's index always finds the alternative that the user put there.
  claim @race.untried.total == @alternatives.size
  claim every method { identical(@alternatives, old @alternatives) }

// A request was given to a hedger that didn't open it.
pub data WrongHedger { request: Int }

WrongHedger is Shown {
  fn text(self) -> Text { "request {@request} was opened by another hedger" }
}

// An attempt was reported to a request that didn't launch it.
pub data WrongRequest { request: Int, attempt: Attempt }

WrongRequest is Shown {
  fn text(self) -> Text {
    whose = if @attempt.request == @request { "another hedger's request" } else { "request" }
    "request {@request} didn't launch attempt {@attempt.index} of {whose} {@attempt.request}"
  }
}

// Backups will be at most `share` of all the attempts launched, and the allowance that's saved up
// will pay for at most `burst` of them. Without `steering`, alternatives are always tried in order.
pub fn Hedger.new(
  delay: Delay,
  share: Share,
  burst: u32,
  take steering: Steering<T>? = none,
) -> Hedger<T> uses Random.bytes {
  claim result.budget.share == share and result.budget.burst == burst and result.budget.credit == 0
  claim result.attempts() == 0 and result.backups() == 0 and result.budget.paid == 0
  claim rules.setting(result.pacer) == delay and rules.samples(result.pacer).is_empty()
  claim result.health.records.is_empty() and identical(result.steering, old steering)

  // The tag is random because nothing else tells apart two hedgers with the same settings.
  Hedger {
    tag: clock.random_id(Int.max_value()),
    budget: Budget(share, burst),
    pacer: Pacer(delay),
    health: Health(),
    steering,
  }
}

// Makes a request that tries the alternatives in order, passing over any that are resting. Its
// first `poll` launches one.
pub fn Hedger.open(edit self, take alternatives: List<T>, deadline: MonotonicTime) -> Request<T> {
  claim result.id() == @opened and @opened == old @opened + 1
  claim result.race.id == @opened and result.race.hedger == @tag
  claim result.race.launched == 0 and result.ending() is none
  claim every index: Size {
    result.race.untried.has(index) == (index < (old alternatives).size)
  }

  claim result.race.untried.total == (old alternatives).size and result.race.deadline == deadline
  claim identical(result.alternatives, old alternatives)
  claim result.race.now == MonotonicTime.distant_past()
  claim identical(@budget, old @budget) and identical(@pacer, old @pacer)
  claim if @steering is some(steering) {
    result.race.lineup is some(lineup)
      and lineup.policy == Policy { strike_limit: steering.strike_limit, rest: steering.rest }
      and every index, entrant in lineup.entrants {
        entrant.name == steering.name_of(result.alternatives[index])
      }
  } else {
    result.race.lineup is none
  }

  lineup = @steering.map(steering => Lineup {
    policy: Policy { strike_limit: steering.strike_limit, rest: steering.rest },
    entrants: alternatives.map(alternative => Entrant { name: steering.name_of(alternative) }),
  })

  @opened += 1
  Request { race: Race(@tag, @opened, alternatives.size, lineup, deadline), alternatives }
}

// Tells a request the time. Call it once the request is open, and then whenever a step says to.
// Extra calls do no harm.
// allow(repeated-copy): the demo calls this from a shared method, which copies no request.
pub fn Hedger.poll(edit self, edit request: Request<T>, now: MonotonicTime) -> Step
    fails WrongHedger {
  spec call = Call { before: (old self).state(old request), now, report: none }

  claim fails == (old request.race.hedger != @tag)
  claim if fails {
    identical(self, old self) and identical(request, old request)
  }

  claim if succeeds { call.ends_rightly(@state(request), result) }
  claim if succeeds { call.launches_rightly(@state(request), result) }
  claim if succeeds { call.learns_rightly(@state(request), result) }
  claim if succeeds { call.steers_rightly(@state(request), result) }
  claim identical(request.alternatives, old request.alternatives)

  @check_owns(request)
  step = request.race.poll(edit @budget, edit @health, @delay(), now)
  @learn(request.race, step)
  step
}

// Tells a request how one of its attempts ended, and the time. A reply that's late or repeated may
// be reported too, and counts only as a `poll`. Use an attempt's answer only if the step says that
// the request has just settled with that attempt as its winner.
// allow(repeated-copy): the demo calls this from a shared method, which copies no request.
pub fn Hedger.report(
  edit self,
  edit request: Request<T>,
  attempt: Attempt,
  outcome: Outcome,
  now: MonotonicTime,
) -> Step fails WrongHedger | WrongRequest {
  spec call = Call {
    before: (old self).state(old request),
    now,
    report: Report { attempt, outcome },
  }

  claim fails == (old request.race.hedger != @tag or not rules.is_own(old request.race, attempt))
  claim (fails WrongHedger) == (old request.race.hedger != @tag)
  claim if fails {
    identical(self, old self) and identical(request, old request)
  }

  claim if succeeds { call.ends_rightly(@state(request), result) }
  claim if succeeds { call.launches_rightly(@state(request), result) }
  claim if succeeds { call.learns_rightly(@state(request), result) }
  claim if succeeds { call.steers_rightly(@state(request), result) }
  claim identical(request.alternatives, old request.alternatives)

  @check_owns(request)
  if not request.race.has_launched(attempt) { fail WrongRequest { request: request.id(), attempt } }
  step = request.race.report(edit @budget, edit @health, @delay(), attempt, outcome, now)
  @learn(request.race, step)
  step
}

spec fn Hedger.state(self, request: Request<T>) -> State {
  State { race: request.race, budget: @budget, pacer: @pacer, delay: @delay(), health: @health }
}

// Another hedger's request would get around its own budget, and spend this one.
fn Hedger.check_owns(self, request: Request<T>) fails WrongHedger {
  if request.race.hedger != @tag { fail WrongHedger { request: request.id() } }
}

// A request gives at most one sample, in the step that settles it.
fn Hedger.learn(edit self, race: Race, step: Step) {
  if step.next is :settled(_) and race.first_latency is some(latency) { @pacer.record(latency) }
}

// Gives up on a request whose answer is no longer wanted. The step cancels its running attempts.
pub fn Request.abandon(edit self) -> Step {
  claim rules.settles_once(old @race, @race, result)
  claim rules.cancels_the_rest(old @race, @race, result, reported: none)
  claim rules.launches_untried(old @race, @race, result) and result.launch is none
  claim result.next is :settled(:failed(:abandoned)) | :already_settled

  @race.abandon()
}

// Returns how long an attempt that's launched now will have before a backup is due.
pub fn Hedger.delay(self) -> Wait {
  claim rules.is_right_delay(rules.setting(@pacer), rules.samples(@pacer), result)

  // However quick or slow the replies have been, it stays within what the user allowed.
  claim if rules.setting(@pacer) is :adaptive(options) {
    options.min_delay <= result <= options.max_delay
  }

  @pacer.delay()
}

// Returns how many attempts have been launched, including backups, apart from the unsent backups.
pub fn Hedger.attempts(self) -> Int { @budget.first_attempts + @budget.backups() }

// Returns how many backups have been launched, apart from those that were unsent.
pub fn Hedger.backups(self) -> Int { @budget.backups() }

// Returns how many backups the budget could pay for right now.
pub fn Hedger.allowance(self) -> Int { @budget.allowance() }

// Returns the names that are sick, sorted, each with the end of its latest rest.
pub fn Hedger.sick(self) -> List<Sick> {
  claim sickness.lists_the_sick(@health, result)

  @health.sick()
}

// Returns the number in this request's attempts, which no other request of its hedger has.
pub fn Request.id(self) -> Int { @race.id }

// Returns how the request ended, or none if it hasn't yet.
pub fn Request.ending(self) -> Ending? { @race.ending }
