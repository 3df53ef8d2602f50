# hedge
When a reply is running late, a second attempt elsewhere often finishes first. This Stet package decides when to launch those backups, accepts one winner, cancels the rest and keeps the backups within a share of your traffic. It can also steer requests around alternatives that keep failing.

It reads no clock and sends nothing. You give it your alternatives, of any type, the time and each attempt's outcome. It says what to launch, what to cancel and when to call again.

**Only hedge requests that are safe to repeat.** An attempt that's canceled may still have taken effect.

## Hedging a request
Add the package with `stet add DIR acme/hedge`, where DIR is this folder. Below its entry in your package.stet, add the line `may use Random.bytes`, since each hedger draws a random tag to tell its requests from another's. Then this program runs as shown.

```stet
import acme/hedge { Hedger, Request, Step }

// A real program would send, cancel and set a timer here.
fn carry_out(request: Request<Text>, step: Step, now: MonotonicTime) {
  if step.launch is some(attempt) { Console.print("ask {request.alternatives[attempt.index]}") }
  for attempt in step.cancel { Console.print("cancel {request.alternatives[attempt.index]}") }
  match step.next {
    :call_at(time) => Console.print("call again in {time - now}")
    :settled(ending) => Console.print("{ending}")
    :already_settled => {}
  }
}

fn main() {
  // Keep one hedger for all the requests to a service. A share this high lets the very first
  // request have a backup. In production, 0.05 is more usual.
  var hedger = Hedger<Text>(:fixed(20ms), share: 0.5, burst: 10)

  start = Clock.monotonic()
  var request = hedger.open(["east", "west"], deadline: start + 1s)
  var step = hedger.poll(edit request, start)
  carry_out(request, step, start)  // ask east, call again in 20ms

  step = hedger.poll(edit request, start + 20ms)
  carry_out(request, step, start + 20ms)  // ask west, call again in 980ms

  backup = step.launch else return
  step = hedger.report(edit request, backup, :succeeded, start + 25ms)
  carry_out(request, step, start + 25ms)  // cancel east, attempt 1 won
}
```

For real calls, copy [demo/reads.stet](demo/reads.stet), and change its import to `acme/hedge`. To see it work, run `stet build demo/main.stet -o tmp/demo` and then `tmp/demo`. Roughly 3% to 4% of its attempts are backups, and they cut its 99th percentile from 200 ms to about 30. When it takes a replica down, steering cuts the failed reads from about 29% to under 1%.

### The calls
1. **Open** the request with its alternatives, best first. For no deadline, pass `MonotonicTime.distant_future()`.
2. **Poll** it to start it, and again whenever a step says to. Give all of a hedger's requests the same clock.
3. **Send** each attempt as soon as you're told to launch it. It's already counted, so if you hand it to a task that's canceled first, it can pay for backups without having been sent.
4. **Report** each attempt's outcome, and carry out that step too.

| Report | When |
|-|-|
| `:succeeded` | You have an answer that no other alternative would improve on, even "not found". |
| `:failed` | The attempt was sent, or may have been, and gave no such answer. |
| `:unsent` | The attempt never left your program, as when your own send queue drops it. |

A request ends as `:won(attempt)`, `:timed_out` or `:failed(reason)`, which `request.ending()` returns. The reason is `:exhausted` if no alternative is left, `:over_budget` if the budget can't pay for the next, or `:abandoned` if you gave up by calling `request.abandon()`.

An attempt's `index` is its position in your list, and its `request` is its request's `id()`. Ids are per hedger, so route replies by a separate table for each. If you replace a hedger, keep the old one until its requests have settled, or abandon them. An `Attempt` has a field that you can't read, so **a pattern for one needs `..`,** as in `Attempt { index, .. }`.

For monitoring, a hedger has `attempts()`, `backups()`, `allowance()`, `delay()` and `sick()`.

### The budget
Every attempt after a request's first is a backup, **even one that replaces a failure.** `share` is from 0 to just under 1, and counts backups among all attempts, so at 0.1, nine first attempts earn one backup. The budget starts empty, and saves up allowance for at most `burst` backups. A share is a decimal, and can't be made from an F64 or from text, except through JSON. **To make one from a setting, use `Share.units`,** which takes millionths: `Share.units(50_000)` is 0.05.

An unsent backup stops counting as a backup or an attempt, and the budget is left as if it had never been launched. So it may get nothing back if the budget has refilled meanwhile. One with thousands of later backups can also fall short (see NOTES.md). An unsent first attempt still counts, and keeps what it earned.

### The delay
`:fixed(20ms)` always waits that long. `:adaptive(Adaptive { percentile: 95, max_delay: 100ms })` waits for that percentile of the last 1,000 latencies (`window`), kept between `min_delay`, which is zero by default, and `max_delay`. It uses `max_delay` until it has 20 latencies (`min_samples`) or a full window.

A latency is how long a request's first attempt ran until it won, lost or timed out. There's none if you abandon the request, or if that attempt fails or is unsent before the deadline. So end stalled requests by their deadline, and not by a shorter timeout of your own. Give requests whose deadlines are shorter than a usual reply their own hedger, or their timeouts pass for quick replies.

## Steering around sick alternatives
Without `steering`, alternatives are tried strictly in order, and one that's down goes on costing backups. With it, the hedger goes elsewhere, and comes back once that alternative wins a trial.

```stet
import acme/hedge { Hedger, Steering }

data Replica { host: Text, port: u16 }

fn name_of(replica: Replica) -> Text { "{replica.host}:{replica.port}" }

fn main() {
  // In production, a limit such as 5 keeps a healthy replica from resting after one slow reply.
  steering = Steering { strike_limit: 1, rest: 10s, name_of }
  var hedger = Hedger<Replica>(:fixed(20ms), share: 0.05, burst: 10, steering: steering)
  replicas = [Replica { host: "east", port: 80 }, Replica { host: "west", port: 80 }]

  start = Clock.monotonic()
  for now in [start, start + 1s, start + 10s] {
    var request = hedger.open(replicas, deadline: now + 1s)
    attempt = hedger.poll(edit request, now).launch else return
    host = request.alternatives[attempt.index].host
    Console.print("ask {host}")  // east, then west, then east again

    // East is down at the start, and has come back by its trial.
    _ = hedger.report(edit request, attempt, if now == start { :failed } else { :succeeded }, now)
    for sick in hedger.sick() { Console.print("{sick.name} rests for {sick.rest_end - now}") }
  }
}
```

Equal names share one record, which the hedger keeps from its first strike on. So name the replica, and not the request. There are four rules:
- **Strikes.** An attempt earns its name a strike if it fails before the deadline. It also earns one if it has run for its whole delay when another attempt wins or the deadline comes. A win takes one strike away, down to zero.
- **Sickness.** At `strike_limit` strikes, a name is sick and rests for `rest`. Only a win makes it well, with no strikes. An attempt counts neither way if its name has fallen sick or recovered since its launch.
- **Choosing.** Each launch takes the earliest untried alternative that isn't resting, or the earliest of them if all are.
- **Trials.** Launching a sick name whose rest is over is a trial. It starts a new rest at once, so other requests keep away.

They have some effects that you may not expect:
- **One pause in the caller can make a healthy replica sick,** since all the requests that time out meanwhile can earn it strikes. The wins of attempts that were already under way don't make it well.
- A replica that wins at least as often as it's struck may stay well, even if it fails every other request.
- A replica that's slower than the delay plus its stand-in's reply loses its trials whenever there's allowance for the backup. An adaptive delay makes that likely, since it falls to the stand-in's latency during the outage. So set `min_delay`, or a fixed delay, to the time that your slowest replica may take when it's healthy.
- A trial is a real request, which can fail. A name only gets one when a launch reaches it, so one that's late in every list can stay sick long after its rest.

## What's proved
- **Endings.** A request settles at most once, and no later call changes it, launches anything or cancels anything. An attempt wins exactly when it's still running and you report its success before the deadline. Unless you abandon it, a request fails only when nothing is running and nothing more can be launched.
- **Cancellations.** The step that settles a request cancels each attempt that's still running, once. Nothing else is ever canceled.
- **Deadlines.** You're never told to call later than the deadline, or to wait with nothing running. A poll or a report at or after the deadline times an open request out. If you call when you're told to, a request whose attempts get no answer ends just at its deadline. If a reply and your timer are both waiting then, you can handle them in either order.
- **Launches.** Your alternatives never change, and each is launched at most once. A backup is due a delay after the last launch, or as soon as an attempt fails or is unsent. While a request goes on, a call launches one exactly when it's due, an alternative is left and there's allowance.
- **The budget.** Backups never exceed your share of the attempts. In any period, there are at most `burst` backups plus what the period's first attempts earn, rounded up. `attempts()` and `backups()` count exactly what you were told to launch. All of these leave out unsent backups.
- **Refunds.** Only an unsent backup is refunded, at most once, and never by more than it cost. The refund is whole if a poll launches the backup, and your very next call reports it as unsent before the deadline. The memory that's kept for refunds has a limit that depends only on `burst`.
- **The delay.** The delay and the latencies are just as described above, and the percentile is exact, by nearest rank.
- **Steering.** The four rules hold exactly. While a name stays sick, its launches ahead of an untried well alternative are at least a rest apart. Sickness changes only which alternative a call launches, and never whether it launches one or what that costs. `sick()` lists just the sick names, sorted, each with its rest's end.
- **Mix-ups.** No two requests of a hedger have the same id. A call fails just when you give a hedger another's request (`WrongHedger`), or a request another's attempt (`WrongRequest`), and then it changes nothing.
- **Panics.** No index or arithmetic in the package can panic, apart from counts that would take 2^56 calls to overflow.

The proofs are about what you're told to do, so launching, canceling and calling on time are up to you. They assume that two hedgers' tags differ, and a tag has 63 bits. They're checked for alternatives of type Int, and the code that decides sees only positions and names. They don't cover a panic in your `name_of`.

The claims on one call are in hedge.stet and core/contract.stet, and the laws on any sequence of calls are in laws/.

## What's only tested
The whole hedger is compared with a slow model over random calls. These things are tested, and not proved:
- A refund after other calls leaves the same budget as a replay without that backup.
- A sick replica that answers within `min_delay` wins its trial.
- Two hedgers draw different tags, and a name has no record until its first strike.
- The defaults, the figure that `allowance()` returns and the words that endings and failures print are as intended.
- Your code can't copy a hedger or a request, edit a request's alternatives, forge an attempt or use a setting that's out of range.
- The examples above print what they say. The demo's counts match what its replicas receive, even while reads are canceled and the core is kept busy.

## Fine points
[NOTES.md](NOTES.md) has the rules for ties, late calls and other corners. These costs are rough, and can differ by two or three times between machines.

| This work | Takes time in proportion to | For example |
|-|-|-|
| Recording a latency | The window | A whole request took 0.2 µs with the default window, and 15 µs with one of 100,000. |
| A refund | The later backups that the budget hasn't earned back | Refunding a burst of 10,000, oldest first, took 60 ms. One of 100,000 took 5 to 9 s. |
| A launch | The resting alternatives that it passes over | Launching all 10,000 of a request's alternatives took 0.5 s when every one was resting. |

A report takes time in proportion to its request's running attempts, and to the alternatives that it has passed over.
