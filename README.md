# hedge
When a reply is running late, a second attempt elsewhere often finishes first. This Stet package decides when to launch those backups, accepts one winner, cancels the rest and keeps the backups within a share of your traffic. It can also steer requests around alternatives that keep failing.

It reads no clock and sends nothing. You give it your alternatives, of any type, the time and each attempt's outcome. It says what to launch, what to cancel and when to call again.

**Only hedge requests that are safe to repeat.** An attempt that's canceled may still have taken effect.

## Using it
Add the package with `stet add DIR acme/hedge`, where DIR is this folder. Below its entry in your package.stet, add the line `may use Random.bytes`. Each hedger draws one random number when it's made, to tell its requests and attempts from another hedger's.

```stet
import acme/hedge { Hedger, Request, Step }

// A real program would send, cancel and set a timer here.
fn carry_out(request: Request<Text>, step: Step, now: MonotonicTime) {
  if step.launch is some(attempt) { Console.print("ask {request.alternatives[attempt.index]}") }
  for attempt in step.cancel { Console.print("cancel {request.alternatives[attempt.index]}") }
  match step.next {
    :call_at(time) => Console.print("call again in {time - now}")
    :settled(ending) => Console.print("{ending}")
    :already_settled => {}
  }
}

fn main() {
  // Keep one hedger for all the requests to a service. A share this high lets the very first
  // request have a backup. In production, 0.05 is more usual.
  var hedger = Hedger<Text>(:fixed(20ms), share: 0.5, burst: 10)

  start = Clock.monotonic()
  var request = hedger.open(["east", "west"], deadline: start + 1s)
  var step = hedger.poll(edit request, start)
  carry_out(request, step, start)  // ask east, call again in 20ms

  step = hedger.poll(edit request, start + 20ms)
  carry_out(request, step, start + 20ms)  // ask west, call again in 980ms

  backup = step.launch else return
  step = hedger.report(edit request, backup, :succeeded, start + 25ms)
  carry_out(request, step, start + 25ms)  // cancel east, attempt 1 won
}
```

For real calls, copy [demo/reads.stet](demo/reads.stet). In the demo, 100 tasks share a hedger and read from replicas that sometimes stall. Build it with `stet build demo/main.stet -o tmp/demo`, and run `tmp/demo`. Making about 4% of the attempts backups cuts its 99th percentile from 200 ms to about 30. Then it takes a replica down, and steering cuts the failed reads from about 29% to under 1%.

**Send each attempt as soon as you're told to launch it, with no wait in between,** as the demo does. It's already counted, and a first attempt earns allowance even if you never send it. If you hand it to another task, a read that's canceled meanwhile pays for backups without having sent anything.

| Call | What it does |
|-|-|
| `Hedger<T>(delay, share, burst)` | Makes a hedger for alternatives of type T. To steer around sick ones, pass `steering` too. |
| `hedger.open(alternatives, deadline)` | Makes a request, which you own. For no deadline, pass `MonotonicTime.distant_future()`. |
| `hedger.poll(edit request, now)` | Returns a step. Call it to start the request, and then when a step says to. It fails with `WrongHedger` if another hedger opened the request. |
| `hedger.report(edit request, attempt, outcome, now)` | Takes `:succeeded`, `:failed` or `:unsent`, and returns a step. It fails with `WrongHedger` as `poll` does, and with `WrongRequest` if the attempt is another request's, whichever hedger opened that. |
| `request.abandon()` | Gives up, and returns a step that cancels what's running. |
| `request.id()`, `request.ending()` | The id is also each attempt's `request`, for routing replies. |
| `hedger.attempts()`, `backups()`, `allowance()`, `delay()` | Return figures for monitoring. |
| `hedger.sick()` | Lists the sick names in the order of their bytes, each as `Sick { name, rest_end }`. |

A request ends as `:won(attempt)`, `:timed_out`, or `:failed` with the reason `:exhausted`, `:over_budget` or `:abandoned`. Ids are per hedger, so keep a separate table of requests for each. If you replace a hedger, keep the old one until its requests have settled, or abandon them.

### The outcomes
| Outcome | Report it when | What it does |
|-|-|-|
| `:succeeded` | You have an answer that no other alternative would improve on, even "not found". | The attempt wins, and the rest are canceled. |
| `:failed` | The attempt was sent, or may have been, and gave no such answer. | Its alternative is used up, and the next is due at once. The request may end as `:exhausted` or `:over_budget`. |
| `:unsent` | The attempt never left your program, as when your own send queue drops it. | For its request it's like a failure, but it changes no name's strikes or rest, and a backup is refunded. |

An outcome counts only as an attempt's first report, before the deadline, on a request that hasn't settled. So an attempt that's been canceled can't be taken back as unsent.

- **An unsent backup** stops counting as a backup or an attempt, so `backups()` and `attempts()` both go down by one. Its allowance goes back to the hedger before the same call decides on a replacement, and any request may use it.
- **The refund** leaves the budget as if that backup had never been launched. That's a whole backup's allowance, unless the budget would have filled up meanwhile: what `burst` would have cut off doesn't come back. To keep memory bounded, the refund is sure to be exact only for the latest `burst` + 4,096 backups launched, counting any that were unsent. So a backup with that many later ones, or more, may get back less, and never more.
- **An unsent first attempt** is still its request's first. It stays in the figures and keeps what it earned, and its replacement is a backup, which takes allowance. It gives no latency.

A refund takes time in proportion to the later backups that the budget hasn't yet earned back. Refunding a whole burst of 10,000, oldest first, took 40 ms, and one of 100,000 took 4 s.

### The budget
Every attempt after a request's first is a backup, **even one that replaces a failure**, until it's reported as unsent. `share` is from 0 to just under 1, and counts backups among all attempts: at 0.1, nine first attempts earn one backup. The budget starts empty and saves up at most `burst` backups. If nothing is running and there's no allowance for the next alternative, the request fails at once as `:over_budget`.

### The delay
`:fixed(20ms)` always waits that long. `:adaptive(Adaptive { percentile: 95, max_delay: 100ms })` waits for that percentile of the last 1,000 latencies (`window`). It never waits longer than `max_delay`, which it also uses until it has 20 latencies (`min_samples`) or a full window. It never waits less than `min_delay`, which is zero unless you give one, and may be anything up to `max_delay`. Backups, strikes and `delay()` all use that one delay. If you steer, see below for how to choose the minimum.

A latency is how long a request's first attempt ran, until it won, lost or timed out. Timing only the winners would hide the slow attempts, and drag the delay down. Abandoned requests and first attempts that fail or are unsent before the deadline aren't counted. So end stalled requests by their deadline, and not by a shorter timeout of your own. Give requests whose deadlines are shorter than a usual reply their own hedger, or their timeouts pass for quick replies.

Recording a latency takes time in proportion to the window. A whole request cost about 0.2 µs with the default window, and about 20 µs with one of 100,000. A report takes time in proportion to its request's running attempts.

### Steering around sick alternatives
Without `steering`, alternatives are tried strictly in order, and one that's down goes on costing backups. With it, the hedger notices, goes elsewhere and comes back once that alternative wins a trial.

```stet
import acme/hedge { Hedger, Steering }

data Replica { host: Text, port: u16 }

fn name_of(replica: Replica) -> Text { "{replica.host}:{replica.port}" }

fn main() {
  // In production, a limit such as 5 keeps a healthy replica from resting after one slow reply.
  steering = Steering { strike_limit: 1, rest: 10s, name_of }
  var hedger = Hedger<Replica>(:fixed(20ms), share: 0.05, burst: 10, steering: steering)
  replicas = [Replica { host: "east", port: 80 }, Replica { host: "west", port: 80 }]

  start = Clock.monotonic()
  for now in [start, start + 1s, start + 10s] {
    var request = hedger.open(replicas, deadline: now + 1s)
    attempt = hedger.poll(edit request, now).launch else return
    host = request.alternatives[attempt.index].host
    Console.print("ask {host}")  // east, then west, then east again

    // East is down at the start, and has come back by its trial.
    _ = hedger.report(edit request, attempt, if now == start { :failed } else { :succeeded }, now)
    for sick in hedger.sick() { Console.print("{sick.name} rests for {sick.rest_end - now}") }
  }
}
```

`strike_limit` is at least 1, and `rest` is longer than zero. `name_of` is a named function, which `open` calls once for each alternative, so a panic in it is a panic in `open`. Equal names share one record across the hedger's requests.

- **Strikes.** An attempt earns its name a strike if it reports failure before the deadline. It also earns one if it's still running when another attempt wins or the request times out, and has run for at least the delay that was read at its launch. Running time stops at the deadline, and an attempt that reports at or after it counts as still running then. A win takes one strike from a well name, down to zero, so wins aren't saved up. Nothing else counts, and one step's results are taken in launch order.
- **Sickness.** At the limit a name is sick, and rests from the time of that call. More strikes change nothing, and only a win makes it well, with no strikes. An attempt counts neither way if its name has fallen sick or recovered since its launch, though it can still win its request.
- **Choosing.** Each launch takes the earliest untried alternative that isn't resting. If they all are, it takes the earliest of them, and that rest is unchanged. An attempt's `index` is still its position in your list, so it needn't be 0 for the first.
- **Trials.** Launching a sick name whose rest is over is a trial. It starts a new rest at once, so other requests keep away. That rest stands even if the trial is unsent.
- **Budget and delay.** Passing over an alternative costs nothing. Whichever attempt is launched first earns allowance and supplies the latency, and every later one is a backup.

A name falls sick once its strikes outnumber its wins by the limit, in any stretch of its results since it was last sick. So **a replica that wins at least as often as it's struck may stay well,** even if it fails every other request.

**A replica that's slower than the delay plus its stand-in's reply loses its trials,** whenever there's allowance for the backup, and so it stays sick. An adaptive delay makes that likely, since it falls to the stand-in's latency during the outage. So set `min_delay` to the time that your slowest replica may take when it's healthy, such as its own 95th percentile, or use a fixed delay that's at least that long. If east takes 30 ms and west 10, then `Adaptive { percentile: 95, min_delay: 30ms, max_delay: 100ms }` lets east come back. The price is that no stall gets a backup sooner than the minimum.

A trial is a real request, which can still fail as `:over_budget` if there's no allowance to replace it. A name only gets a trial when a launch reaches it, so one that's late in every list can stay listed long after its rest's end. A stall earns no strike if you abandon its request, or if its deadline is shorter than the delay.

The hedger keeps one record for each name that has ever had a strike, so name the replica and not the request. A launch takes time in proportion to the resting alternatives that it passes over, and a report to those that its request has passed over and not yet tried. Launching all of a request's 10,000 alternatives took 1.4 s when every one was resting.

## What's proved
**How a request ends**
- A request settles at most once. After that, no call changes it, launches anything or cancels anything.
- An attempt wins exactly when it's still running and you report its success before the deadline.
- The step that settles a request cancels each attempt that's still running, once. Nothing else is ever canceled, so the winner never is.
- A poll or a report at or after the deadline ends an open request as timed out. You're never told to call later than the deadline, or to wait with nothing running.
- Unless you abandon it, a request fails only when nothing is running and nothing more can be launched. It's exhausted only once every alternative has been launched and has ended.
- A request that has alternatives and gets no answer times out at its deadline, if you call just when you're told to. It can't keep you calling forever.
- If a reply and your timer are both waiting at the deadline, you can handle them in either order. The ending, the budget, the latencies, the strikes and the rests come out the same.

**What's launched, and when**
- No call changes a request's alternatives. Each is launched at most once, and without steering they're launched in order.
- The next backup is due once the delay has passed since the last launch, or as soon as an attempt fails or is unsent. That delay is what `delay()` returned at the launch.
- While a request goes on, a call launches a backup exactly when one is due, an alternative is left and there's allowance.
- If there's no allowance, you're told to call again when the request is twice as old. That wait is at least 1 ms, but stops at the deadline.

**The budget**
- Across all requests, backups never exceed your share of the attempts launched. Here and in the next two rules, an unsent backup counts as neither a backup nor an attempt, but an unsent first attempt still counts.
- In any period, there are at most `burst` backups plus what the period's first attempts earn, rounded up.
- `attempts()` and `backups()` count exactly what you were told to launch.

**Unsent attempts**
- An attempt that counts as unsent never wins, is never canceled and never earns a strike.
- Allowance comes back only for a backup that counts as unsent. It comes back at most once, and is never more than the backup cost.
- All of it comes back if a poll launches the backup, and your very next call to the hedger reports it as unsent before the deadline. After other calls, some or none may come back, and the amount is only tested.
- The memory that's kept for refunds has a limit that depends on `burst`, and not on the number of requests.

**The delay**
- A fixed delay is always the one that you chose. An adaptive one is `max_delay` until it has enough latencies. Then it's their exact percentile (by nearest rank), or `max_delay` if that's shorter, or `min_delay` if that's longer. It's never below your minimum or above your maximum.
- A request adds its first attempt's latency to the window when it settles. It adds none if you abandoned it, if it launched nothing, or if that attempt failed or was unsent before the deadline. Nothing else adds a latency, and only the oldest is ever dropped.

**Steering**
- Every name starts well, with no strikes. Strikes, sickness, rests and the choice of alternative follow the rules under Steering exactly.
- A well name falls sick exactly when, in some stretch of its counted results since it was last sick, its strikes outnumber its wins by your limit.
- While a name stays sick, it's launched ahead of an untried well alternative only once its rest is over. Those launches are at least a whole rest apart, however many requests are under way.
- Sickness affects only which alternative a call launches. It doesn't affect whether the call launches one, what that costs, when you're told to call again or whether and how the call ends the request.
- `sick()` lists just the sick names, sorted, each with its rest's end.

**Mix-ups and panics**
- No two requests of a hedger have the same id, and each attempt carries its request's id.
- A request refuses another request's attempt, and a hedger refuses another hedger's request. So each launch is charged to the hedger that opened its request.
- A refusal changes nothing, and an attempt that's reported to its own request and hedger is never refused.
- No index or arithmetic in the package can panic, apart from counts that would take 2^56 calls to overflow.

The rules for one call are in hedge.stet, core/rules.stet and core/sickness.stet, and those for any sequence of calls are in proved.stet.

### Where the proofs stop
- They're about what you're told to do. Launching, canceling and calling on time are up to you.
- The time is the latest one that you've given for that request. Rests are started and judged by those times, so give all of a hedger's requests the same clock.
- They assume that two hedgers have different tags. A tag is the random number that a hedger draws when it's made. It has 63 bits, so two match about once in 9 × 10^18.
- The percentile is exact for the latencies in the window, which needn't match your service's true latencies (see The delay).
- They're checked for alternatives of type Int, and the code that decides sees only positions and names. They don't cover a panic in your `name_of`.

## What's only tested
- That two hedgers draw different tags.
- That a refund after other calls leaves the budget as if the backup had never been launched. It's compared with a replay that leaves the backup out.
- That a sick replica that answers within `min_delay` wins its trial.
- The defaults of `window`, `min_samples` and `min_delay`, the figure that `allowance()` returns, and the words that endings and failures print.
- That your code can't copy a hedger or a request, edit a request's alternatives or forge an attempt. The compiler refuses those, and test/user.sh checks that it still does.
- That a name has one record however many requests use it, and none until its first strike.
- The examples above, and the demo, whose tests have several tasks share a hedger, and compare its counts with what the replicas receive while reads are canceled and the core is kept busy. test/overload.sh does that on the real clock. A call that's lost or canceled on its way to a replica still counts as sent.

The whole hedger is also compared with a slow model over random calls, with steering and without, and with unsent attempts. A setting that's out of range is refused by its type: when your program is built, or else by a panic where you make the value.
