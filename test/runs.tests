// Helpers that play requests as a user would, and put their steps into words. Times are in
// milliseconds.

import hedge {
  Attempt, Delay, Hedger, Next, Outcome, Request, Rest, Share, Steering, Step, StrikeLimit,
}

// Time 0 is well after the earliest time that there is, so that a test can go back before it.
pub fn at(ms: Int) -> MonotonicTime { MonotonicTime.distant_past() + 1h + ms * 1ms }

// This keeps any fraction, so a time that's a microsecond off doesn't match.
fn in_ms(time: MonotonicTime) -> F64 { F64((time - at(0)).micros()) / 1000.0 }

// Puts a step into words, such as "launch B, call at 20". `names` has one for each position.
pub fn told(step: Step, names: [Text] = ["A", "B", "C"]) -> Text {
  var parts = List<Text>()
  if step.launch is some(attempt) { parts.push("launch {names[attempt.index]}") }
  for attempt in step.cancel { parts.push("cancel {names[attempt.index]}") }
  parts.push(told_next(step.next, names))
  parts.join(", ")
}

pub fn told_next(next: Next, names: [Text]) -> Text {
  match next {
    :call_at(time) => "call at {in_ms(time)}"
    :settled(:won(attempt)) => "{names[attempt.index]} won"
    :settled(:failed(reason)) => "{reason}"
    :settled(:timed_out) => "timed out"
    :already_settled => "already settled"
  }
}

pub fn launched(step: Step) -> Attempt { step.launch else panic("nothing was launched") }

fn own_name(name: Text) -> Text { name }

pub fn steered(
  share: Share = 0,
  strike_limit: StrikeLimit = 1,
  delay: Delay = :fixed(20ms),
  rest: Rest = 1s,
) -> Hedger<Text> {
  Hedger<Text>(delay, share, burst: 10, steering: Steering {
    strike_limit,
    rest,
    name_of: own_name,
  })
}

// A request, the attempts that it has launched, and its latest step in words.
pub data Run { request: Request<Text>, attempts: List<Attempt> = [], told: Text = "" }

pub fn Run.follow(edit self, step: Step) {
  if step.launch is some(attempt) { @attempts.push(attempt) }
  @told = told(step, @request.alternatives)
}

pub fn start(
  edit hedger: Hedger<Text>,
  ms: Int,
  timeout: Int = 100,
  names: [Text] = ["A", "B", "C"],
) -> Run {
  var run = Run { request: hedger.open(names, at(ms + timeout)) }
  run.poll(edit hedger, ms)
  run
}

pub fn start_east_west(edit hedger: Hedger<Text>, ms: Int, timeout: Int = 1000) -> Run {
  start(edit hedger, ms, timeout, ["east", "west"])
}

pub fn Run.poll(edit self, edit hedger: Hedger<Text>, ms: Int) {
  @follow(hedger.poll(edit @request, at(ms)))
}

// Reports the attempt at that position in the request's list.
pub fn Run.report(edit self, edit hedger: Hedger<Text>, index: Int, outcome: Outcome, ms: Int) {
  attempt = @attempts.first_where(it => it.index == index) else panic("that wasn't launched")
  @follow(hedger.report(edit @request, attempt, outcome, at(ms)))
}

// Starts a request, and reports its first attempt 1 ms later.
pub fn quick(
  edit hedger: Hedger<Text>,
  ms: Int,
  outcome: Outcome,
  names: [Text] = ["A", "B", "C"],
) -> Run {
  var run = start(edit hedger, ms, names: names)
  run.report(edit hedger, run.attempts[0].index, outcome, ms + 1)
  run
}

// How a replica replies, and how long it takes to.
pub data Reply { outcome: Outcome, after: Duration }

pub fn success(after: Duration) -> Reply { Reply { outcome: :succeeded, after } }

pub fn failure(after: Duration) -> Reply { Reply { outcome: :failed, after } }

// Plays a request for east and west, with a timeout of 1,000, and returns its ending in words. A
// reply that's due with the timer is reported first.
pub fn play(edit hedger: Hedger<Text>, ms: Int, east: Reply, west: Reply) -> Text {
  var request = hedger.open(["east", "west"], at(ms + 1000))
  var now = at(ms), replies = List<(MonotonicTime, Attempt, Outcome)>()
  var step = hedger.poll(edit request, now)
  while step.next is :call_at(wake) {
    if step.launch is some(attempt) {
      reply = if attempt.index == 0 { east } else { west }
      replies.push((now + reply.after, attempt, reply.outcome))
    }

    if replies.find_min_by(reply => reply.0) is some(next) and replies[next].0 <= wake {
      (time, attempt, outcome) = replies.remove(next)
      now = time
      step = hedger.report(edit request, attempt, outcome, now)
    } else {
      now = wake
      step = hedger.poll(edit request, now)
    }
  }

  told_next(step.next, request.alternatives)
}

pub fn listed(hedger: Hedger<Text>) -> Text {
  hedger.sick().map(sick => "{sick.name} until {in_ms(sick.rest_end)}").join(", ")
}

pub const a = 0
pub const b = 1
pub const c = 2
