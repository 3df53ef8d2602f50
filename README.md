# hedge
When a reply is running late, a second attempt elsewhere often finishes first. This Stet package decides when to launch those backups, accepts one winner, cancels the rest and keeps the backups within a share of your traffic. It can also steer requests around alternatives that keep failing.

It reads no clock and sends nothing. You give it your alternatives, of any type, the time and each attempt's outcome. It says what to launch, what to cancel and when to call again.

**Only hedge requests that are safe to repeat.** An attempt that's canceled may still have taken effect.

## Using it
Add the package with `stet add DIR acme/hedge`, where DIR is this folder. Below its entry in your package.stet, add the line `may use Random.bytes`. Each hedger draws one random number when it's made, to tell its requests and attempts from another hedger's.

```stet
import acme/hedge { Hedger, Request, Step }

// A real program would send, cancel and set a timer here.
fn carry_out(request: Request<Text>, step: Step, now: MonotonicTime) {
  if step.launch is some(attempt) { Console.print("ask {request.alternatives[attempt.index]}") }
  for attempt in step.cancel { Console.print("cancel {request.alternatives[attempt.index]}") }
  match step.next {
    :call_at(time) => Console.print("call again in {time - now}")
    :settled(ending) => Console.print("{ending}")
    :already_settled => {}
  }
}

fn main() {
  // Keep one hedger for all the requests to a service. A share this high lets the very first
  // request have a backup. In production, 0.05 is more usual.
  var hedger = Hedger<Text>(:fixed(20ms), share: 0.5, burst: 10)

  start = Clock.monotonic()
  var request = hedger.open(["east", "west"], deadline: start + 1s)
  var step = hedger.poll(edit request, start)
  carry_out(request, step, start)  // ask east, call again in 20ms

  step = hedger.poll(edit request, start + 20ms)
  carry_out(request, step, start + 20ms)  // ask west, call again in 980ms

  backup = step.launch else return
  step = hedger.report(edit request, backup, :succeeded, start + 25ms)
  carry_out(request, step, start + 25ms)  // cancel east, attempt 1 won
}
```

For real calls, start from [demo/main.stet](demo/main.stet), where 100 tasks share a hedger and read from replicas that sometimes stall. Build it with `stet build demo/main.stet -o tmp/demo`, and run `tmp/demo`. Making about 4% of the attempts backups cuts its 99th percentile from 200 ms to about 30. Then it takes a replica down, and steering cuts the failed reads from about 29% to 1%.

| Call | What it does |
|-|-|
| `Hedger<T>(delay, share, burst)` | Makes a hedger for alternatives of type T. To steer around sick ones, pass `steering` too. |
| `hedger.open(alternatives, deadline)` | Makes a request, which you own. For no deadline, pass `MonotonicTime.distant_future()`. |
| `hedger.poll(edit request, now)` | Returns a step. Call it to start the request, and then when a step says to. It fails with `WrongHedger` if another hedger opened the request. |
| `hedger.report(edit request, attempt, outcome, now)` | Takes `:succeeded`, `:failed` or `:unsent`, and returns a step. It fails with `WrongHedger` as `poll` does, and with `WrongRequest` if the attempt is another request's, whichever hedger opened that. |
| `request.abandon()` | Gives up, and returns a step that cancels what's running. |
| `request.id()`, `request.ending()` | The id is also each attempt's `request`, for routing replies. |
| `hedger.attempts()`, `backups()`, `allowance()`, `delay()` | Return figures for monitoring. |
| `hedger.sick()` | Lists the sick names in the order of their bytes, each as `Sick { name, rest_end }`. |

A request ends as `:won(attempt)`, `:timed_out`, or `:failed` with the reason `:exhausted`, `:over_budget` or `:abandoned`. Ids are per hedger, so keep a separate table of requests for each. If you replace a hedger, keep the old one until its requests have settled, or abandon them.

### The outcomes
| Outcome | Report it when | What it does |
|-|-|-|
| `:succeeded` | You have an answer that no other alternative would improve on, even "not found". | The attempt wins, and the rest are canceled. |
| `:failed` | The attempt was sent, or may have been, and gave no such answer. | Its alternative is used up, and the next is due at once. The request may end as `:exhausted` or `:over_budget`. |
| `:unsent` | The attempt never left your program, as when your own send queue drops it. | For its request it's like a failure, but it changes no name's strikes or rest, and a backup is refunded. |

An outcome counts only as an attempt's first report, before the deadline, on a request that hasn't settled. So an attempt that's been canceled can't be taken back as unsent.

- **An unsent backup** stops counting as a backup or an attempt, so `backups()` and `attempts()` both go down by one. Its allowance goes back to the hedger before the same call decides on a replacement, and any request may use it.
- **The refund** leaves the budget as if that backup had never been launched. That's a whole backup's allowance, unless the budget would have filled up meanwhile: what `burst` would have cut off doesn't come back. To keep memory bounded, a backup with more than `burst` + 4,096 later ones may get back less.
- **An unsent first attempt** is still its request's first. It stays in the figures and keeps what it earned, and its replacement is a backup, which takes allowance. It gives no latency.

A refund takes time in proportion to the later backups that the budget hasn't yet earned back. Refunding a whole burst of 10,000, oldest first, took 40 ms, and one of 100,000 took 4 s.

### The budget
Every attempt after a request's first is a backup, **even one that replaces a failure**, until it's reported as unsent. `share` is from 0 to just under 1, and counts backups among all attempts: at 0.1, nine first attempts earn one backup. The budget starts empty and saves up at most `burst` backups. If nothing is running and there's no allowance for the next alternative, the request fails at once as `:over_budget`.

### The delay
`:fixed(20ms)` always waits that long. `:adaptive(Adaptive { percentile: 95, max_delay: 100ms })` waits for that percentile of the last 1,000 latencies (`window`). It never waits longer than `max_delay`, which it also uses until it has 20 latencies (`min_samples`) or a full window.

A latency is how long a request's first attempt ran, until it won, lost or timed out. Timing only the winners would hide the slow attempts, and drag the delay down. Abandoned requests and first attempts that fail or are unsent before the deadline aren't counted. So end stalled requests by their deadline, and not by a shorter timeout of your own. Give requests whose deadlines are shorter than a usual reply their own hedger, or their timeouts pass for quick replies.

Recording a latency takes time in proportion to the window. A whole request cost about 0.2 µs with the default window, and about 20 µs with one of 100,000. A report takes time in proportion to its request's running attempts.

### Steering around sick alternatives
Without `steering`, alternatives are tried strictly in order, and one that's down goes on costing backups. With it, the hedger notices, goes elsewhere and comes back by itself.

```stet
import acme/hedge { Hedger, Steering }

data Replica { host: Text, port: u16 }

fn name_of(replica: Replica) -> Text { "{replica.host}:{replica.port}" }

fn main() {
  // In production, a limit such as 5 keeps a healthy replica from resting after one slow reply.
  steering = Steering { strike_limit: 1, rest: 10s, name_of }
  var hedger = Hedger<Replica>(:fixed(20ms), share: 0.05, burst: 10, steering: steering)
  replicas = [Replica { host: "east", port: 80 }, Replica { host: "west", port: 80 }]

  start = Clock.monotonic()
  for now in [start, start + 1s, start + 10s] {
    var request = hedger.open(replicas, deadline: now + 1s)
    attempt = hedger.poll(edit request, now).launch else return
    host = request.alternatives[attempt.index].host
    Console.print("ask {host}")  // east, then west, then east again

    // East is down at the start, and has come back by its trial.
    _ = hedger.report(edit request, attempt, if now == start { :failed } else { :succeeded }, now)
    for sick in hedger.sick() { Console.print("{sick.name} rests for {sick.rest_end - now}") }
  }
}
```

`strike_limit` is at least 1, and `rest` is longer than zero. `name_of` is a named function, which `open` calls once for each alternative, so a panic in it is a panic in `open`. Equal names share one record across the hedger's requests.

- **Strikes.** An attempt earns its name a strike if it reports failure before the deadline. It also earns one if it's still running when another attempt wins or the request times out, and has run for at least the delay that was read at its launch. Running time stops at the deadline, and an attempt that reports at or after it counts as still running then. A win clears its name's strikes. Nothing else counts, and one step's results are taken in launch order.
- **Sickness.** At the limit a name is sick, and rests from the time of that call. More strikes change nothing, and only a win makes it well. An attempt counts neither way if its name has fallen sick or recovered since its launch, though it can still win its request.
- **Choosing.** Each launch takes the earliest untried alternative that isn't resting. If they all are, it takes the earliest of them, and that rest is unchanged. An attempt's `index` is still its position in your list, so it needn't be 0 for the first.
- **Trials.** Launching a sick name whose rest is over is a trial. It starts a new rest at once, so other requests keep away. That rest stands even if the trial is unsent.
- **Budget and delay.** Passing over an alternative costs nothing. Whichever attempt is launched first earns allowance and supplies the latency, and every later one is a backup.

A trial is a real request, which can still fail as `:over_budget` if there's no allowance to replace it. A name only gets a trial when a launch reaches it, so one that's late in every list can stay listed long after its rest's end. A stall earns no strike if you abandon its request, or if its deadline is shorter than the delay.

The hedger keeps one record for each name that has ever had a strike, so name the replica and not the request. A launch takes time in proportion to the resting alternatives that it passes over, and a report to those that its request has passed over and not yet tried. Launching all of a request's 10,000 alternatives took 1.4 s when every one was resting.

## What's proved
- A request settles at most once, and after that no call changes it, launches anything or cancels anything.
- An attempt wins exactly when it's still running and you report its success before the deadline.
- No two requests of a hedger have the same id, and each attempt carries its request's. A request refuses an attempt that has a different id or a different hedger's tag. A hedger refuses a request that has a different hedger's tag, so each launch is charged to the hedger that opened its request. A refusal changes nothing, and an attempt that's reported to its own request and hedger is never refused.
- The step that settles a request cancels each attempt that's still running, once. Nothing else is ever canceled, so the winner never is.
- A poll or a report at or after the deadline ends an open request as timed out, and you're never told to call later than that. Unless you abandon it, a request fails only when nothing is running and nothing more can be launched, and it never waits with nothing running. It's exhausted only once every alternative has been launched and has ended. If it has alternatives, nothing answers and you call just when you're told to, it times out at its deadline after a finite number of calls.
- No call changes a request's alternatives. Each is launched at most once, and without steering they're launched in order. While a request goes on, a backup is launched exactly when there's allowance and either the delay has passed since the last launch or an attempt has failed or been unsent since. That delay is what `delay()` returned at the launch. If the budget refuses it, you're told to call again when the request is twice as old, at least 1 ms later and no later than the deadline.
- Over any calls on any requests, backups never exceed the share of attempts launched, leaving the unsent backups out of both. Those that a stretch of calls launches, less any that are unsent by its end, exceed what that stretch earned by less than `burst + 1`, and with no first attempts there are at most `burst`. `attempts()` and `backups()` count exactly what you were told to launch, less the unsent backups.
- A backup is refunded at most once, and exactly when it counts as unsent. A refund is never more than the backup cost, and is all of it if the report comes straight after the poll that launched it. An attempt that counts as unsent never wins, is never canceled and never earns a strike.
- The budget keeps at most 2 × (`burst` + 4,096) pairs of numbers to work out refunds.
- A fixed delay is always the one that you chose. An adaptive one is `max_delay` until it has enough samples, and then their exact nearest-rank percentile, or `max_delay` if that's shorter.
- The step that settles a request adds its first attempt's latency to the window, unless that attempt failed or was unsent before the deadline, or was never launched, or the request was abandoned. No other call adds a sample, and only the oldest is ever dropped.
- If a reply and the timer are both waiting at the deadline, the order that you handle them in changes neither the ending, the budget, the latencies nor any name's strikes or rest.
- Every name starts well with no strikes. Each call changes each name's strikes, sickness and rest exactly as the rules under Steering say, and each launch takes the alternative that they say. `sick()` lists just the sick names, sorted, each with its rest's end.
- Over any calls on any requests, while a name stays sick, its launches ahead of an untried well alternative are at least a whole rest apart, and none comes before the end of its current rest.
- Whichever names are sick, a call on a given request, with the same budget and delay, gives the same ending or time to call, launches something or nothing alike, and costs the same.
- No index or arithmetic in the package can panic, apart from counts that would take 2^56 calls to overflow.

The rules for one call are in hedge.stet, core/rules.stet and core/sickness.stet, and those for any sequence of calls are in proved.stet.

### Where the proofs stop
- They're about what you're told to do. Launching, canceling and calling on time are up to you.
- The time is the latest one that you've given for that request. Rests are started and judged by those times, so give all of a hedger's requests the same clock.
- The percentile is exact for the samples, which needn't match your service's true latencies (see The delay).
- They're checked for alternatives of type Int, and the code that decides sees only positions and names. They don't cover a panic in your `name_of`.

## What's only tested
- That two hedgers have different tags. A tag is 63 random bits, so two match about once in 9 × 10^18.
- That a later refund is just what the budget would have had without that backup. It's compared with a replay that leaves the backup out.
- The defaults of `window` and `min_samples`, the figure that `allowance()` returns, and the words that endings and failures print.
- That your code can't copy a hedger or a request, edit a request's alternatives or forge an attempt. The compiler refuses those, and test/user.sh checks that it still does.
- That a name has one record however many requests use it, and none until its first strike.
- The examples above, and the demo, whose tests have several tasks share a hedger, and compare its counts with what the replicas receive.

The whole hedger is also compared with a slow model over random calls, with steering and without, and with unsent attempts. A setting that's out of range is refused by its type, when your program is built or else at run time.
