# Reviews

## 2027-01-06, at 973eabf
One very small bug was found. No try broke a rule under "Rules that must always hold" in NOTES.md.

### What was tried
All of it ran from a separate program that imports the package, apart from the demo.
- A separate model, which refunds a backup by replaying history without it, agreed with every step and figure of 2.4 million random calls, including 126,000 refunds. They had overlapping requests, shares from 0 to 0.999999, bursts from 0 to 2^32 - 1, both kinds of delay, steering, repeated names, ties, times that go back, and late or repeated reports.
- The distant past and future as times and deadlines, the longest delay and rest, the largest window, alternatives that can't be copied, and another hedger's request and attempt.
- Four cores sharing a hedger through a `locked port`. Its figures matched what they sent, and the share held.
- Two million requests in a row with small and huge bursts, 10,000 resting alternatives, and the demo. Times grew as README.md says, and the demo's figures matched it.
- Small programs built against the package from before `:unsent`, and against today's.

### Bugs
1. **A refund falls short one backup sooner than README.md says.** It costs at most one backup's allowance, and takes thousands of backups to reach.
   - Input: a fixed delay of 0, share 0.499999 and burst 10, with every call at the same time and distant deadlines. Open 100 requests with one alternative, then 4,103 with two, one with six, and 4,105 with two. As each is opened, poll it once for each alternative. That makes 8,213 backups, and `allowance()` is 5. Report the attempt with index 4 of the request with six as `:unsent`.
   - Right answer: `allowance()` is 6, as it would be had that backup never been launched. It has exactly `burst` + 4,096 later backups, and README.md allows a short refund only with "more than" that.
   - What happened: `allowance()` stayed at 5. Reporting index 5 instead gives 6. The limit as NOTES.md words it does hold.

### For the owner to decide
Each of these was seen. All but the last two are already named in README.md or NOTES.md.
- **An unsent backup can get nothing back, and its request then fails.** With a delay of 20 ms, share 0.5 and burst 1, a request launches A at 0 and B at 20, and A fails. A second request starts at 20, and launches its backup at 40. B is unsent at 41, and the first request ends `:over_budget` with C untried. A whole refund would let a burst exceed the cap.
- **A very old backup can lose a whole backup's allowance,** as in the bug above. This is the open question in NOTES.md.
- **An unsent trial uses up its rest's trial.** With a rest of 10 s, a trial that's dropped at 10 s keeps requests off that replica until 20 s, though it was never asked.
- **Unsent first attempts earn real backups.** At a share of 0.1 and burst 10, 90 unsent first attempts let the next request send 10 backups. The replicas get 11 attempts, 10 of them backups. The ticket asks for this.
- **Refunding a large burst oldest first is slow,** and that's the order in which a queue would drop it. It took 90 ms for 10,000 backups and 10 s for 100,000, against 23 ms for 100,000 newest first.
- **Short deadlines lower the delay and hide stalls.** Twenty timeouts at 1 ms took an adaptive delay from 100 ms to 1 ms. While the delay was longer than the deadline, 20 stalls in a row earned no strike.
- **Adding `:unsent` can stop an older program from building.** The pattern `Attempt { hedger, request, index }` now needs `..`, because of a field that users can't read. The ticket says that programs that never report it "behave as before".
- **A share is awkward to read from a setting.** `Share.read(text)` and `Share.from_float` don't compile, and `Share.of` takes neither a float nor the caller's own Decimal. `Share.units(millionths)` and decoding from JSON work, but README.md mentions neither.
