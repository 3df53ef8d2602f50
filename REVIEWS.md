# Reviews

## 2027-01-06, at 973eabf
One very small bug was found. No try broke a rule under "Rules that must always hold" in NOTES.md.

### What was tried
All of it ran from a separate program that imports the package, apart from the demo.
- A separate model, which refunds a backup by replaying history without it, agreed with every step and figure of 2.4 million random calls, including 126,000 refunds. They had overlapping requests, shares from 0 to 0.999999, bursts from 0 to 2^32 - 1, both kinds of delay, steering, repeated names, ties, times that go back, and late or repeated reports.
- The distant past and future as times and deadlines, the longest delay and rest, the largest window, alternatives that can't be copied, and another hedger's request and attempt.
- Four cores sharing a hedger through a `locked port`. Its figures matched what they sent, and the share held.
- Two million requests in a row with small and huge bursts, 10,000 resting alternatives, and the demo. Times grew as README.md says, and the demo's figures matched it.
- Small programs built against the package from before `:unsent`, and against today's.

### Bugs
1. **A refund falls short one backup sooner than README.md says.** It costs at most one backup's allowance, and takes thousands of backups to reach.
   - Input: a fixed delay of 0, share 0.499999 and burst 10, with every call at the same time and distant deadlines. Open 100 requests with one alternative, then 4,103 with two, one with six, and 4,105 with two. As each is opened, poll it once for each alternative. That makes 8,213 backups, and `allowance()` is 5. Report the attempt with index 4 of the request with six as `:unsent`.
   - Right answer: `allowance()` is 6, as it would be had that backup never been launched. It has exactly `burst` + 4,096 later backups, and README.md allows a short refund only with "more than" that.
   - What happened: `allowance()` stayed at 5. Reporting index 5 instead gives 6. The limit as NOTES.md words it does hold.

### For the owner to decide
Each of these was seen. All but the last two are already named in README.md or NOTES.md.
- **An unsent backup can get nothing back, and its request then fails.** With a delay of 20 ms, share 0.5 and burst 1, a request launches A at 0 and B at 20, and A fails. A second request starts at 20, and launches its backup at 40. B is unsent at 41, and the first request ends `:over_budget` with C untried. A whole refund would let a burst exceed the cap.
- **A very old backup can lose a whole backup's allowance,** as in the bug above. This is the open question in NOTES.md.
- **An unsent trial uses up its rest's trial.** With a rest of 10 s, a trial that's dropped at 10 s keeps requests off that replica until 20 s, though it was never asked.
- **Unsent first attempts earn real backups.** At a share of 0.1 and burst 10, 90 unsent first attempts let the next request send 10 backups. The replicas get 11 attempts, 10 of them backups. The ticket asks for this.
- **Refunding a large burst oldest first is slow,** and that's the order in which a queue would drop it. It took 90 ms for 10,000 backups and 10 s for 100,000, against 23 ms for 100,000 newest first.
- **Short deadlines lower the delay and hide stalls.** Twenty timeouts at 1 ms took an adaptive delay from 100 ms to 1 ms. While the delay was longer than the deadline, 20 stalls in a row earned no strike.
- **Adding `:unsent` can stop an older program from building.** The pattern `Attempt { hedger, request, index }` now needs `..`, because of a field that users can't read. The ticket says that programs that never report it "behave as before".
- **A share is awkward to read from a setting.** `Share.read(text)` and `Share.from_float` don't compile, and `Share.of` takes neither a float nor the caller's own Decimal. `Share.units(millionths)` and decoding from JSON work, but README.md mentions neither.

## 2027-01-06, at aef9f29
One bug was found, in the demo code that users are told to copy. None was found in the hedger itself.

### What was tried
This review looked where the one above didn't, from programs and tests that aren't committed.
- The demo's `hedged_read` on the real clock, with its counts compared with what the replicas received. It had callers who were canceled or ran out of time at several points, a busy core, replicas that were slow or panicked, no replicas, no timeout, a delay of 0, and 20,000 reads at once.
- Steering and an adaptive delay together, through an outage and a simulated day after it. Also a flaky replica, a pause in the caller, a million sick names, and names that are empty or hold NUL or accents.
- More ways to forge an attempt, copy a request or change its alternatives: JSON, `Frozen`, `take` and `..`. The compiler refused them all.
- A user's `stet release`, and two hedgers in a user's generated and simulated tests. Those passed. A JavaScript library that imports the package builds, but wasn't run.

### Bugs
1. **In the demo, a read that's canceled just after it starts earns allowance without being sent.** So under overload the replicas can get far more than the chosen share of backups. It's the harm that 23a8104 describes, and still happens if the cancel comes a moment later.
   - Input: in demo/main.tests, with `Hedger<Text>(:fixed(20ms), share: 0.1, burst: 10)`, call `tasks.race(() => hedged_read(["quick"], "k", 1s) catch ReadFailed(_) { "" }, () => {})` 90 times. Then call `hedged_read(List.filled(20, "stuck"), "k", 1s)`.
   - Right answer: the replicas get one call, and no backup. The demo says that "an attempt that isn't sent mustn't earn allowance", and has a test that "the budget counts just what the replicas receive". The ticket does let a first attempt that's reported as `:unsent` keep what it earned, but the demo reports none.
   - What happened: after the 90 reads the replicas had received nothing, and `attempts()` was 90. In the end they received 11 calls, of which 10 were backups.
   - Plain overload does it too, in a built program. 100 tasks each had a limit of 10 ms, and computed for 1 ms before reading. The replicas received 9 calls, `attempts()` was 100 and `allowance()` was 10. After one stalled read of 20 replicas, 10 of the 20 calls received were backups.

### For the owner to decide
Each of these was seen. The first three follow from the rules under Steering, but README.md doesn't warn of them.
- **A replica that has recovered can stay sick for good.** East answers in 30 ms and west in 10 ms. The delay is adaptive at the 95th percentile, with share 0.05, a strike limit of 5 and a rest of 10 s. At ten requests a second, east wins them all until it's down for two minutes, and the delay falls to west's 10 ms. Once it's back at 30 ms, it loses every trial to the backup: 8,640 in a day, with `sick()` still listing it. No request failed, but an owner who put east first for its price pays west. README.md says that the hedger "comes back by itself".
- **One pause in the caller can make a healthy replica sick.** With a strike limit of 5, 105 requests ask east, and all its successes are reported at 60 ms. The first five had deadlines of 50 ms, so east falls sick. The other 100 win, but don't count, and it rests for the whole 10 s.
- **A replica that fails four times in five may never be steered around.** Each win clears its strikes, so with every fifth attempt succeeding, a limit of 5 is never reached. At share 0.05, 22,422 of 30,000 requests ended `:over_budget`, with a healthy replica next in the list.
- **The demo gives up on an attempt after 5 s, whatever `timeout` is.** With replicas that take 6 s and a timeout of 30 s, the read ended at 10 s as "every alternative failed". README.md tells users not to end stalls by a shorter timeout of their own.
- **On a busy core, the demo can pay for a backup that it never sends.** A reply was due at 5 ms, and another task held the core from 1 to 51 ms. One call was sent, but `attempts()` was 2 and `backups()` was 1.
