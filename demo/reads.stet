// Hedged reads on the real clock, by tasks that share one hedger. To hedge calls of your own, copy
// this file and replace Replicas. main.stet shows how to provide the two public ports.

import hedge { Attempt, Ending, Hedger, Request, Step, WrongHedger, WrongRequest }
import tasks { Notify }

// Every task uses the same hedger, and so the same budget. Across cores, make it a `locked port`.
pub shared port Hedging = Hedger<Text> { open, poll, report, attempts, backups, delay, sick }

// A call has no time limit of its own, so only its read's timeout or its caller ends a stall.
pub port Replicas {
  read(host: Str, key: Str) within forever -> value(Text) | down
}

pub data ReadFailed { ending: Ending }

ReadFailed is Shown {
  fn text(self) -> Text { "no value was read: {@ending}" }
}

// Returns the first value that a replica gives.
//
// The hedger counts an attempt as soon as it says to launch it, and a first attempt earns allowance
// even if it's then reported as unsent. So the task that's told to launch an attempt sends it, with
// no wait in between. If it were handed to another task, a cancel or a win could get there first.
pub fn hedged_read(replicas: [Text], key: Str, timeout: Duration) -> Text {
  request = Hedging.open(replicas, Clock.monotonic() + timeout)
  alarm_set = Notify.new()
  with Reading = Progress { request, alarm_set } {
    // A full pool would have no task left to notice the deadline.
    tasks.workers(
      max_tasks: tasks.unlimited,
      () => wait_for_alarm(alarm_set),
      _ => take_turn(replicas, key),
    )

    Reading.finish()
  }
}

// Gives one task a turn each time that the hedger has asked to be called.
fn wait_for_alarm(alarm_set: Notify) -> tasks.Next<()> {
  while tasks.may_wait() {
    time_left = Reading.alarm() - Clock.monotonic()
    if time_left <= 0s {
      Reading.clear_alarm()
      return :ok(())
    }

    _ = alarm_set.wait(time_left)
  }

  :done
}

// Polls the request, and sends what that launches, and then its replacement if it fails. A canceled
// task can't send anything, and its failure isn't the replica's, so it tells the hedger nothing.
fn take_turn(replicas: [Text], key: Str) {
  if tasks.is_canceled() { return }
  var step = Reading.poll() catch e { panic("{e}") }
  while step.launch is some(attempt) {
    reply = Replicas.read(replicas[attempt.index], key)
    if tasks.is_canceled() { return }
    value = if reply is :value(text) { some(text) } else { none }
    step = Reading.report(attempt, value) catch e { panic("{e}") }
  }

  // Only the step that settles a request cancels anything, and it cancels all that's running.
  if step.next is :settled(_) { tasks.cancel_siblings() }
}

// What one read's tasks share. `alarm_time` is when to poll next.
shared port Reading = Progress { alarm, clear_alarm, poll, report, finish }

type Progress {
  request: Request<Text>,
  alarm_set: Notify,
  alarm_time: MonotonicTime = MonotonicTime.distant_past(),
  value: Text? = none,
}

fn Progress.alarm(self) -> MonotonicTime { @alarm_time }

fn Progress.clear_alarm(edit self) { @alarm_time = MonotonicTime.distant_future() }

fn Progress.poll(edit self) -> Step fails WrongHedger {
  step = Hedging.poll(edit @request, Clock.monotonic())
  @set_alarm(step)
  step
}

fn Progress.report(edit self, attempt: Attempt, take value: Text?) -> Step
    fails WrongHedger | WrongRequest {
  outcome: hedge.Outcome = if value is none { :failed } else { :succeeded }
  step = Hedging.report(edit @request, attempt, outcome, Clock.monotonic())
  if step.next is :settled(:won(_)) { @value = value }
  @set_alarm(step)
  step
}

fn Progress.set_alarm(edit self, step: Step) {
  if step.next is :call_at(time) {
    @alarm_time = time
    @alarm_set.wake_all()
  }
}

// Returns the winner's value. If the request hasn't settled, its caller has given up.
fn Progress.finish(edit self) -> Text fails ReadFailed {
  _ = @request.abandon()
  ending = @request.ending() else panic("an abandoned request has ended")
  @value else fail ReadFailed { ending }
}
