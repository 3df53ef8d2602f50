// Compares the hedger with a slow model, over many requests that overlap. The model keeps whole
// histories where the hedger keeps totals, counts time in milliseconds, and calls none of its code.

import hedge {
  Adaptive, Attempt, Delay, Ending, Hedger, Outcome, Percentile, Request, Share, Steering, Step,
}
import random
import ./runs { at, told_next }

const window = 5
const min_samples = 2

// A request has up to six alternatives, which the model's words give by position.
const positions: List<Text> = ["0", "1", "2", "3", "4", "5"]

// With no percentile, the delay is fixed. With one, `delay` is the maximum.
data Settings {
  share_percent: Int,
  burst: u32,
  delay: Int,
  percentile: Int?,
  min_delay: Int = 0,
  sickness: Sickness?,
}

data Sickness { limit: Int, rest: Int }

type Status = running | failed | unsent | succeeded | too_late | canceled

// `logged` is how long the model's log was at the launch, and `place` is where it is in the
// history.
data Launch {
  index: Int,
  time: Int,
  delay: Int,
  logged: Int,
  place: Int,
  status: Status = :running,
}

data ModelRequest {
  alternatives: List<Int>,
  deadline: Int,
  launches: List<Launch> = [],
  has_failure_since_launch: Bool = false,
  is_settled: Bool = false,
  now: Int = 0,
}

type Kind = first | backup | unsent_backup

// What has happened to a name. A trial and falling sick have their times.
type Happening = struck | won | fell_sick(Int) | tried(Int) | recovered

data Model {
  settings: Settings,
  history: List<Kind> = [],
  samples: List<Int> = [],
  log: List<(Text, Happening)> = [],
}

// A Step, with positions for its attempts and words for the rest.
data ModelStep { launch: Int? = none, cancel: List<Int> = [], next: Text }

// The history as it would be if the unsent backups had never been launched.
fn Model.counted(self) -> List<Kind> { @history.filter(kind => kind != :unsent_backup) }

// Whether one more backup keeps the whole history within the share, and leaves no recent stretch of
// it more than a burst ahead of what it earned.
fn Model.allows_backup(self) -> Bool {
  history = @counted() + [Kind.backup]
  for from in 0..history.size {
    stretch = history[from..]
    excess = 100 * stretch.count(kind => kind == :backup) - @settings.share_percent * stretch.size
    if from == 0 and excess > 0 { return false }
    if excess >= (Int(@settings.burst) + 1) * (100 - @settings.share_percent) { return false }
  }

  true
}

fn Model.allowance(self) -> Int {
  var spending = copy self
  while spending.allows_backup() { spending.history.push(:backup) }
  spending.history.size - @history.size
}

fn Model.delay(self) -> Int {
  percentile = @settings.percentile else return @settings.delay
  last = @samples.last_items(window)
  if last.size < min_samples { return @settings.delay }
  for ms in 0..@settings.delay {
    if 100 * last.count(sample => sample <= ms) >= percentile * last.size {
      return max(ms, @settings.min_delay)
    }
  }

  @settings.delay
}

// Different alternatives can have one name.
fn name_of(alternative: Int) -> Text { "host {alternative % 4}" }

fn Model.happenings(self, name: Str, from: Int = 0) -> List<Happening> {
  @log[from..].filter(entry => entry.0 == name).map(entry => entry.1)
}

// Returns when the name's rest ends, or none if it's well.
fn Model.rest_end(self, name: Str) -> Int? {
  sickness = try @settings.sickness
  match try @happenings(name).last() {
    :fell_sick(time) | :tried(time) => time + sickness.rest
    else => none
  }
}

fn Model.count_result(edit self, request: ModelRequest, launch: Launch, has_won: Bool) {
  sickness = @settings.sickness else return
  name = name_of(request.alternatives[launch.index])
  if @happenings(name, from: launch.logged).any(it => it is :fell_sick(_) | :recovered) { return }

  is_sick = @rest_end(name) is not none
  if has_won {
    @log.push((name, if is_sick { Happening.recovered } else { Happening.won }))
  } else if not is_sick {
    @log.push((name, Happening.struck))
    if has_bad_stretch(@happenings(name), sickness.limit) {
      @log.push((name, Happening.fell_sick(request.now)))
    }
  }
}

// Whether, in some latest stretch since a name was last sick, its strikes outnumber its wins by the
// limit.
fn has_bad_stretch(happenings: [Happening], limit: Int) -> Bool {
  since = happenings.find_last_where(it => it == :recovered) else 0
  any from in since..happenings.size {
    happenings[from..].count(it => it == :struck) - happenings[from..].count(it => it == :won)
      >= limit
  }
}

// Returns the position to launch, and logs it if it's a trial.
fn Model.choose(edit self, request: ModelRequest) -> Int {
  untried = List
    .filled_by(request.alternatives.size, index => Int(index))
    .filter(index => request.launches.all(launch => launch.index != index))
  for index in untried {
    name = name_of(request.alternatives[index])
    rest_end = @rest_end(name) else return index
    if request.now >= rest_end {
      @log.push((name, Happening.tried(request.now)))
      return index
    }
  }

  untried[0]
}

fn Model.sick(self) -> List<(Text, MonotonicTime)> {
  [0, 1, 2, 3].filter_map(n => @rest_end(name_of(n)).map(time => (name_of(n), at(time))))
}

fn ModelRequest.settle(edit self, ending: Str) -> ModelStep {
  var cancel = List<Int>()
  for edit launch in @launches {
    if launch.status == :running {
      launch.status = :canceled
      cancel.push(launch.index)
    }
  }

  @is_settled = true
  ModelStep { cancel, next: ending }
}

fn Model.finish(edit self, edit request: ModelRequest, ending: Str) -> ModelStep {
  if request.launches.first() is some(first) and first.status is not :failed | :unsent {
    @samples.push(min(request.now, request.deadline) - first.time)
  }

  for launch in request.launches {
    is_stalled = launch.status is :running | :too_late
      and min(request.now, request.deadline) - launch.time >= launch.delay
    if is_stalled or launch.status == :succeeded {
      @count_result(request, launch, has_won: launch.status == :succeeded)
    }
  }

  request.settle(ending)
}

// `reply` is an attempt's place in the order of launches, and how it ended.
fn Model.call(
  edit self,
  edit request: ModelRequest,
  time: Int,
  reply: (Int, Status)?,
) -> ModelStep {
  if request.is_settled { return ModelStep { next: "already settled" } }
  request.now = max(request.now, time)
  if reply is some((index, status)) and request.launches[index].status == :running {
    request.launches[index].status = if request.now < request.deadline { status } else { :too_late }
    if status is :failed | :unsent { request.has_failure_since_launch = true }
    if request.launches[index].status == :failed {
      @count_result(request, request.launches[index], has_won: false)
    }

    if request.launches[index].status == :unsent and index > 0 {
      @history[request.launches[index].place] = :unsent_backup
    }
  }

  if request.now >= request.deadline { return @finish(edit request, "timed out") }
  if request.launches.find_where(launch => launch.status == :succeeded) is some(winner) {
    return @finish(edit request, "{request.launches[winner].index} won")
  }

  count = request.launches.size
  due = request.launches.last().map(last => last.time + last.delay) else 0
  is_wanted =
    count < request.alternatives.size and (request.has_failure_since_launch or request.now >= due)
  if is_wanted and (count == 0 or @allows_backup()) {
    place = @history.size
    @history.push(if count == 0 { :first } else { :backup })
    index = @choose(request)
    request.launches.push(Launch {
      index,
      time: request.now,
      delay: @delay(),
      logged: @log.size,
      place,
    })

    request.has_failure_since_launch = false
    wake = if count + 1 < request.alternatives.size {
      request.now + @delay()
    } else {
      request.deadline
    }

    return ModelStep { launch: index, next: "call at {min(wake, request.deadline)}" }
  }

  if request.launches.all(launch => launch.status is :failed | :unsent) {
    return @finish(edit request, if is_wanted { "over_budget" } else { "exhausted" })
  }

  wake = if is_wanted {
    request.now + max(request.now - request.launches[0].time, 1)
  } else if count < request.alternatives.size {
    due
  } else {
    request.deadline
  }

  ModelStep { next: "call at {min(wake, request.deadline)}" }
}

fn model_step(step: Step) -> ModelStep {
  ModelStep {
    launch: step.launch.map(attempt => Int(attempt.index)),
    cancel: step.cancel.map(attempt => Int(attempt.index)),
    next: told_next(step.next, positions),
  }
}

fn hedger_for(settings: Settings) -> Hedger<Int> {
  wait = settings.delay * 1ms
  delay: Delay = if settings.percentile is some(percent) {
    :adaptive(Adaptive {
      percentile: Percentile(percent),
      max_delay: wait,
      window,
      min_samples,
      min_delay: settings.min_delay * 1ms,
    })
  } else {
    :fixed(wait)
  }

  steering = settings.sickness.map(it => Steering<Int> {
    strike_limit: it.limit,
    rest: it.rest * 1ms,
    name_of,
  })

  Hedger<Int>(delay, Share.units(settings.share_percent * 10_000), settings.burst, steering)
}

type Pair {
  request: Request<Int>,
  model: ModelRequest,
  attempts: List<Attempt> = [],
  ending: Ending? = none,
}

// Makes random calls on both, mostly about the newest requests, and returns the steps and the
// model.
fn compare(seed: u32, is_steered: Bool, has_unsent: Bool) -> (List<ModelStep>, Model) {
  var rng = random.new(seed)
  var settings = Settings {
    share_percent: max(rng.below(100), rng.below(100)),
    burst: u32(rng.below(4)),
    delay: rng.below(8),
    percentile: if rng.below(2) == 0 { none } else { 1 + rng.below(100) },
    sickness: if is_steered {
      Sickness { limit: 1 + rng.below(3), rest: 1 + rng.below(40) }
    } else {
      none
    },
  }

  if rng.below(2) == 0 { settings.min_delay = rng.below(settings.delay + 1) }

  var hedger = hedger_for(settings), model = Model { settings }
  var pairs = List<Pair>(), steps = List<ModelStep>(), clock = 10
  for _ in 0..300 {
    clock += rng.below(3)
    if pairs.is_empty() or rng.below(6) == 0 {
      alternatives = List.filled_by(rng.below(7), _ => Int(rng.below(8)))
      deadline = clock + rng.below(50)
      request = hedger.open(alternatives, at(deadline))
      expect pairs.all(earlier => earlier.request.id() != request.id())
      pairs.push(Pair { request, model: ModelRequest { alternatives, deadline } })
    }

    edit pair = pairs[pairs.size - 1 - rng.below(min(pairs.size, 4))]
    time = clock - rng.below(4)  // Callers' readings of the clock can arrive out of order.
    action = rng.below(30)
    (step, expected) = if action == 0 {
      (
        pair.request.abandon(),
        if pair.model.is_settled {
          ModelStep { next: "already settled" }
        } else {
          pair.model.settle("abandoned")
        },
      )
    } else if action < (if has_unsent { 22 } else { 12 }) and not pair.attempts.is_empty() {
      // The newest attempt is the likeliest to be a backup that's still running.
      index = if action >= 15 { pair.attempts.size - 1 } else { rng.below(pair.attempts.size) }
      (outcome, status) = match action {
        0..5 => (Outcome.succeeded, Status.succeeded)
        5..12 => (Outcome.failed, Status.failed)
        else => (Outcome.unsent, Status.unsent)
      }

      (
        hedger.report(edit pair.request, pair.attempts[index], outcome, at(time)),
        model.call(edit pair.model, time, (index, status)),
      )
    } else {
      (hedger.poll(edit pair.request, at(time)), model.call(edit pair.model, time, none))
    }

    if step.next is :settled(ending) { pair.ending = ending }
    expect model_step(step) == expected
    expect pair.request.alternatives == pair.model.alternatives
    expect pair.request.ending() == pair.ending
    expect hedger.delay() == model.delay() * 1ms
    expect hedger.allowance() == model.allowance()
    expect hedger.attempts() == model.counted().size
    expect hedger.backups() == model.history.count(kind => kind == :backup)
    expect hedger.sick().map(sick => (sick.name, sick.rest_end)) == model.sick()
    if step.launch is some(attempt) { pair.attempts.push(attempt) }
    steps.push(expected)
  }

  (steps, model)
}

test "the hedger agrees with the model" (seed: u32) {
  _ = compare(seed, is_steered: false, has_unsent: false)
}

test "a hedger that steers agrees with the model" (seed: u32) {
  _ = compare(seed, is_steered: true, has_unsent: false)
}

test "a hedger agrees with the model when attempts are unsent" (seed: u32, is_steered: Bool) {
  _ = compare(seed, is_steered, has_unsent: true)
}

test "the random calls reach every ending, and cancel several attempts at once" {
  is_steered = each(false, true)
  has_unsent = each(false, true)
  var steps = List<ModelStep>()
  for seed in 0..20 { steps.append(compare(u32(seed), is_steered, has_unsent).0) }
  for ending in ["0 won", "2 won", "exhausted", "over_budget", "abandoned", "timed out"] {
    expect steps.any(step => step.next == ending)
  }

  expect steps.any(step => step.cancel.size >= 3)
  expect steps.any(step => not step.cancel.is_sorted()) == is_steered
}

test "the random calls make names sick, try them and cure them" {
  happenings = [0, 1, 2, 3, 4].flat_map(
    seed => compare(u32(seed), is_steered: true, has_unsent: false).1.log.map(entry => entry.1)
  )
  expect happenings.count(it => it is :fell_sick(_)) >= 10
  expect happenings.count(it => it is :tried(_)) >= 10
  expect happenings.count(it => it == :recovered) >= 10
}

test "the random calls leave many backups unsent" {
  models = List.filled_by(20, seed => compare(u32(seed), is_steered: false, has_unsent: true).1)
  expect models.sum(model => model.history.count(kind => kind == :unsent_backup)) >= 50
}
