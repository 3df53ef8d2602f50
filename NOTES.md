# Notes

## Open questions
- **Is an attempt that replaces a failed one a backup?** We say yes: every attempt after a request's first is paid for from the budget, so an outage can't multiply the traffic. The price is that a request can fail with alternatives untried, and its ending then says `over_budget`.
- **Does a success win if it's reported at or after the deadline, before the hedger has been told that the time is up?** We say no. The request ended at its deadline, so the result doesn't depend on whether the timer or the reply was handled first.
- **Should a hedger refuse a request that another one opened?** We say yes, since it would get around its own budget. The price is that `poll` can fail, and that a hedger that replaces another can't finish its requests. The other way is to charge whichever hedger is called.
- **What latency does an attempt have if a short deadline cuts it off?** We count it for as long as it ran, so it passes for a quick one. If every reply takes 50 ms and three requests in five have a 1 ms deadline, the median delay is 1 ms, and healthy requests use up the backups. The other way is to leave out timeouts that are shorter than the current delay, or to estimate the percentile as a survival curve does.
- **Should a slow first attempt count if it's abandoned, or fails before the deadline?** We say no, since a quick failure would drag the delay down and `abandon` takes no time or hedger. But then a stall is forgotten if the caller's own timeout ends it: with one attempt in ten stalling and the rest taking 5 ms, the 95th percentile is 5 ms. The other way is to count one that has outlasted its delay.
- **May the package use a random number?** We say yes, once for each hedger. Without one, two hedgers with the same settings can't tell their requests and attempts apart. The price is that a program has to grant `may use Random.bytes`. The other way is for each caller to pass a name, which fails silently if two pass the same one.

## Rules that must always hold
1. My request settles once, and nothing that's reported afterward changes the result or launches anything.
2. The first success that I report before the deadline is the only winner.
3. When my request settles, each attempt that's still running is canceled exactly once, and no other attempt ever is.
4. A request that nothing answers still ends: in failure once nothing is running and nothing more can be launched, or else at its deadline. I'm never told to sleep past that.
5. Across all my requests, at every moment, backups are at most my chosen share of the attempts launched.
6. However long things have been quiet, a burst of backups is no larger than my cap plus what new requests earn meanwhile, rounded up.
7. My alternatives are tried in order, each at most once, and a backup isn't launched before its delay is up unless an attempt has failed. They stay as I gave them, even after the request settles.
8. A reply to one request never wins, fails or changes another, even if they have different hedgers.
9. Only the hedger that opened my request pays for its backups, earns allowance from it or learns its latency.

## Other rules
- A call launches at most one attempt, and the delay runs from the last launch. So a late call doesn't set off several backups at once.
- A backup that the budget refused stays due, and any later call may launch it. The hedger asks to be called when the request is twice as old, and at least 1 ms later.
- A time that's earlier than one already given for the same request counts as that later time.
- A request that's past its deadline at its first call launches nothing and earns no allowance. Otherwise, one with no alternatives ends as `exhausted`.
- A failure makes the next backup due at once, even if other attempts are still running.
- Only an attempt's first report counts, so one that has failed can't go on to win.
- An attempt that reports at or after the deadline has ended, so it isn't canceled. Whatever it reports, it counts as having timed out.
- An adaptive delay is read when an attempt is launched. A later change to it doesn't move a backup that's already scheduled.
