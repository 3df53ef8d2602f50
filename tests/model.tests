// Compares the hedger with a slow model, over many requests that overlap. The model keeps whole
// histories where the hedger keeps totals, counts time in milliseconds, and calls none of its code.

import hedge { Adaptive, Attempt, Delay, Ending, Hedger, Percentile, Request, Share, Step }
import random

const window = 5
const min_samples = 2

// With no percentile, the delay is fixed.
data Settings { share_percent: Int, burst: u32, delay: Int, percentile: Int? }

type Status = running | failed | succeeded | too_late | canceled
data Launch { time: Int, delay: Int, status: Status = :running }

data ModelRequest {
  alternatives: Int,
  deadline: Int,
  launches: List<Launch> = [],
  has_failure_since_launch: Bool = false,
  is_settled: Bool = false,
  now: Int = 0,
}

type Kind = first | backup
data Model { settings: Settings, history: List<Kind> = [], samples: List<Int> = [] }

// A Step, with positions for its attempts and words for the rest.
data Answer { launch: Int? = none, cancel: List<Int> = [], next: Text }

// Whether one more backup keeps the whole history within the share, and leaves no recent stretch of
// it more than a burst ahead of what it earned.
fn Model.allows_backup(self) -> Bool {
  history = @history + [Kind.backup]
  for from in 0..history.size {
    stretch = history[from..]
    excess = 100 * stretch.count(kind => kind == :backup) - @settings.share_percent * stretch.size
    if from == 0 and excess > 0 { return false }
    if excess >= (Int(@settings.burst) + 1) * (100 - @settings.share_percent) { return false }
  }

  true
}

fn Model.allowance(self) -> Int {
  var spending = copy self
  while spending.allows_backup() { spending.history.push(:backup) }
  spending.history.size - @history.size
}

fn Model.delay(self) -> Int {
  percentile = @settings.percentile else return @settings.delay
  last = @samples.last_items(window)
  if last.size < min_samples { return @settings.delay }
  for ms in 0..@settings.delay {
    if 100 * last.count(sample => sample <= ms) >= percentile * last.size { return ms }
  }

  @settings.delay
}

fn ModelRequest.settle(edit self, ending: Str) -> Answer {
  var cancel = List<Int>()
  for index in 0..@launches.size {
    if @launches[index].status == :running {
      @launches[index].status = :canceled
      cancel.push(index)
    }
  }

  @is_settled = true
  Answer { cancel, next: ending }
}

fn Model.finish(edit self, edit request: ModelRequest, ending: Str) -> Answer {
  if request.launches.first() is some(first) and first.status != :failed {
    @samples.push(min(request.now, request.deadline) - first.time)
  }

  request.settle(ending)
}

// `reply` is an attempt's position, and how it ended.
fn Model.call(edit self, edit request: ModelRequest, time: Int, reply: (Int, Status)?) -> Answer {
  if request.is_settled { return Answer { next: "already settled" } }
  request.now = max(request.now, time)
  if reply is some((index, status)) and request.launches[index].status == :running {
    request.launches[index].status = if request.now < request.deadline { status } else { :too_late }
    if status == :failed { request.has_failure_since_launch = true }
  }

  if request.now >= request.deadline { return @finish(edit request, "timed out") }
  if request.launches.find_where(launch => launch.status == :succeeded) is some(winner) {
    return @finish(edit request, "{winner} won")
  }

  count = request.launches.size
  due = request.launches.last().map(last => last.time + last.delay) else 0
  is_wanted =
    count < request.alternatives and (request.has_failure_since_launch or request.now >= due)
  if is_wanted and (count == 0 or @allows_backup()) {
    @history.push(if count == 0 { :first } else { :backup })
    request.launches.push(Launch { time: request.now, delay: @delay() })
    request.has_failure_since_launch = false
    wake = if count + 1 < request.alternatives { request.now + @delay() } else { request.deadline }
    return Answer { launch: count, next: "call at {min(wake, request.deadline)}" }
  }

  if request.launches.all(launch => launch.status == :failed) {
    return @finish(edit request, if is_wanted { "over_budget" } else { "exhausted" })
  }

  wake = if is_wanted {
    request.now + max(request.now - request.launches[0].time, 1)
  } else if count < request.alternatives {
    due
  } else {
    request.deadline
  }

  Answer { next: "call at {min(wake, request.deadline)}" }
}

fn at(ms: Int) -> MonotonicTime { MonotonicTime.distant_past() + ms * 1ms }

fn answer_of(step: Step) -> Answer {
  Answer {
    launch: step.launch.map(attempt => Int(attempt.index)),
    cancel: step.cancel.map(attempt => Int(attempt.index)),
    next: match step.next {
      :call_at(time) => "call at {(time - at(0)).ms()}"
      :settled(:won(attempt)) => "{attempt.index} won"
      :settled(:failed(reason)) => "{reason}"
      :settled(:timed_out) => "timed out"
      :already_settled => "already settled"
    },
  }
}

fn hedger_for(settings: Settings) -> Hedger<Int> {
  wait = settings.delay * 1ms
  delay: Delay = if settings.percentile is some(percent) {
    :adaptive(Adaptive { percentile: Percentile(percent), max_delay: wait, window, min_samples })
  } else {
    :fixed(wait)
  }

  Hedger<Int>(delay, Share.units(settings.share_percent * 10_000), settings.burst)
}

type Pair {
  request: Request<Int>,
  model: ModelRequest,
  attempts: List<Attempt> = [],
  ending: Ending? = none,
}

// Makes random calls on both, mostly about the newest requests, and returns the answers.
fn compare(seed: u32) -> List<Answer> {
  var rng = random.new(seed)
  settings = Settings {
    share_percent: max(rng.below(100), rng.below(100)),
    burst: u32(rng.below(4)),
    delay: rng.below(8),
    percentile: if rng.below(2) == 0 { none } else { 1 + rng.below(100) },
  }

  var hedger = hedger_for(settings), model = Model { settings }
  var pairs = List<Pair>(), answers = List<Answer>(), clock = 10
  for _ in 0..300 {
    clock += rng.below(3)
    if pairs.is_empty() or rng.below(6) == 0 {
      alternatives = rng.below(7)
      deadline = clock + rng.below(50)
      request = hedger.open(List.filled_by(alternatives, index => index), at(deadline))
      expect pairs.all(earlier => earlier.request.id() != request.id())
      pairs.push(Pair { request, model: ModelRequest { alternatives, deadline } })
    }

    edit pair = pairs[pairs.size - 1 - rng.below(min(pairs.size, 4))]
    time = clock - rng.below(4)  // Callers' readings of the clock can arrive out of order.
    action = rng.below(30)
    (step, expected) = if action == 0 {
      (
        pair.request.abandon(),
        if pair.model.is_settled {
          Answer { next: "already settled" }
        } else {
          pair.model.settle("abandoned")
        },
      )
    } else if action < 12 and not pair.attempts.is_empty() {
      index = rng.below(pair.attempts.size)
      is_success = action < 5
      (
        hedger.report(
          edit pair.request,
          pair.attempts[index],
          if is_success { :succeeded } else { :failed },
          at(time),
        ),
        model.call(
          edit pair.model,
          time,
          (index, if is_success { Status.succeeded } else { Status.failed }),
        ),
      )
    } else {
      (hedger.poll(edit pair.request, at(time)), model.call(edit pair.model, time, none))
    }

    if step.next is :settled(ending) { pair.ending = ending }
    expect answer_of(step) == expected
    expect pair.request.alternatives == List.filled_by(pair.model.alternatives, index => index)
    expect pair.request.ending() == pair.ending
    expect hedger.delay() == model.delay() * 1ms
    expect hedger.allowance() == model.allowance()
    expect hedger.attempts() == model.history.size
    expect hedger.backups() == model.history.count(kind => kind == :backup)
    if step.launch is some(attempt) { pair.attempts.push(attempt) }
    answers.push(expected)
  }

  answers
}

test "the hedger agrees with the model" (seed: u32) { _ = compare(seed) }

test "the random calls reach every ending, and cancel several attempts at once" {
  var answers = List<Answer>()
  for seed in 0..20 { answers.append(compare(u32(seed))) }
  for ending in ["0 won", "2 won", "exhausted", "over_budget", "abandoned", "timed out"] {
    expect answers.any(answer => answer.next == ending)
  }

  expect answers.any(answer => answer.cancel.size >= 3)
}
