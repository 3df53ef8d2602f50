# Notes

## Open questions
None.

## Rules that must always hold
1. My request settles once, and nothing that's reported afterward changes the result or launches anything. Its only winner is the first success that I report before the deadline. One at or after the deadline never wins, even if the hedger hasn't yet been told that the time is up.
2. When my request settles, each attempt that's still running is canceled exactly once, and no other attempt ever is.
3. A request that nothing answers still ends: in failure once nothing is running and nothing more can be launched, or else at its deadline. I'm never told to sleep past that.
4. Each launch takes the earliest of my untried alternatives that isn't resting, or the earliest of them if all are. Each is tried at most once, and my list never changes. A backup isn't launched before its delay is up, unless an attempt has failed or was unsent.
5. Across all my requests, at every moment, backups are at most my chosen share of the attempts launched. Every attempt after a request's first is a backup, wherever it stands in my list, and even if it replaces a failure.
6. However long things have been quiet, a burst of backups is no larger than my cap plus what new requests earn meanwhile, rounded up.
7. An attempt that counts as unsent never wins, is never canceled and never earns a strike. If it's a backup, it stops being a backup or an attempt in rules 5 and 6, and its allowance comes back at most once. No other allowance ever comes back.
8. An adaptive delay is never below my minimum or above my maximum.
9. A well name falls sick as soon as, in any stretch of its counted results since it was last sick, its strikes outnumber its wins by my limit.
10. While a name stays sick, it's launched ahead of an untried well one at most once per rest, however many requests are under way.
11. Sickness changes only which alternative is launched, never whether or when. Even if all are sick my request is tried, and it's exhausted only when every alternative has failed or was unsent.
12. Requests affect each other only through the budget, the delay and the record of each name in the hedger that opened them. Any other hedger refuses my request, and a reply to one request never wins, fails or changes another.
13. Memory may grow with the number of names, but not with the number of requests served.
14. The demo's figures count just the calls that its replicas receive, whenever a read is canceled or kept waiting.

## Other rules
### Calls
- A call launches at most one attempt, so a late call doesn't set off several backups at once.
- A time that's earlier than one already given for the same request counts as that later time.
- A request whose first call is at or after its deadline times out, launches nothing and earns no allowance. Otherwise, one with no alternatives ends as `exhausted`.
- Only an attempt's first report counts, so one that has failed can't go on to win. One that's been canceled can't be taken back as unsent.
- An attempt that reports at or after the deadline has ended, so it isn't canceled. Whatever it reports, it counts as having run until the deadline and timed out.
- An adaptive delay is read when an attempt is launched. A later change moves neither that attempt's backup nor its strike.
- `min_delay` is at most `max_delay`, `strike_limit` is at least 1, and `rest` is longer than zero. A setting that's out of range is refused when the program is built, or else by a panic where it's made.

### The budget
- A backup that the budget refused stays due, and any later call may launch it. The hedger asks to be called when the request is twice as old, and at least 1 ms later.
- A refund comes before the same call decides on a replacement, and any request may use it.
- A refund is exact for the latest `burst` + 4,096 backups launched, counting any that were unsent. An older one may get back less, and never more, since rule 13 forbids remembering them all. The owner has accepted this.

### Steering
- A step's results are taken in launch order. So if a request has one name twice, the first attempt's strike can make it sick before the second's win is looked at, and that win then doesn't count.
- A failure's strike is counted before the same call chooses its replacement.
- A name that falls sick rests from that call's time as its request counts time, even if that's past the deadline.
- A rest is over at exactly its end, by the time of the request that's choosing.
- A trial's new rest stands even if the trial is unsent. Neither a strike nor a launch during a rest moves it.
- Names are compared and sorted byte by byte, and are read once, when the request is opened.

### The demo
- Only a read's own timeout, its caller or another attempt's win ends a stalled attempt.
- A call that's lost or canceled on its way to a replica still counts as sent.
