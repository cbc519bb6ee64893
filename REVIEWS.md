# Reviews

## 2027-01-06, at 4478dbf (after pauses were added)
**No bug found.**

### What I tried
- README.md's three examples, from a new project that added the package, and the demo.
- 560,000 random calls against a model of my own, written in Python. Every list, count, next deadline
  and current attempt agreed. The runs mixed limits, pauses and invalidation with ties, a clock that
  jumps both ways, stale and unknown numbers, and the extremes of time, priority, limit and pause.
  Each ran with optional, tuple and odd text keys, and with waiters, results and failures that may be
  `none`. The model follows NOTES.md on question 1 below.
- Sixteen workloads, each at 10,000 and at a million. They included pauses that begin in reverse order,
  end together or are invalidated, a queue whose work all fails, a million invalidated attempts for one
  key, and `step` on a record's field. None took over 2 s. The ticket's case 7 took 0.4 s, and held
  4,640 bytes at both sizes.
- The demo's proxy on the real clock, with up to 20,000 clients, purges, failing pages among good ones,
  an origin that hangs, and a patience that's zero, negative or huge. Nobody got another's page, and the
  origin never had more fetches than the work limit.

### For the owner to decide
I saw each of these. None is counted as a bug, since each is documented or could fairly be wanted.

1. **Should invalidation defeat a pause?** This is the open question in NOTES.md. With a pause of 10,
   request a at 0, invalidate it at 1, and fail its work at 5. The waiter gets "down", but a request at
   6 starts work, where the ticket read to the letter gives "down". In the ticket's own storm with a
   pause of 1 s, work starts 10 times. Invalidating every 100 ms makes that 100, and every 10 ms, 1,000.
2. **Should the demo have a work limit that nobody gave it?** Its pool of workers is sized by the
   process's limits, and neither README.md nor NOTES.md says so. With 1,024 file descriptors, I sent
   1,000 clients for a page each, with 3 s of patience, to an origin that takes 2 s. Only 512 fetches
   ran at once, and 488 clients timed out, with no limits and with `Limits(work: 1000, queue: 0)` alike.
   Nobody was told of overload. The cap saves descriptors, but people who copy the demo won't expect it.
3. **Should a pause be counted from the latest time that was reported?** It's counted from its own
   call's time, as the ticket says. With a pause of 10, a failure that's wrongly dated 1,000 answers
   later requests at 7, 500 and 1,009. One that's dated 1,010, after a `tick` at 1,030, gives no rest.
   Callers who read the clock at each call meet neither.
4. **Should another coordinator's attempt still be accepted?** That was settled before pauses, but the
   only way to change a pause or a limit is to make a new coordinator, whose numbers start again at 0.
   Start a on the old one and b on the new one, and report a's completion to the new one. b's waiter
   gets a's page with no warning. If a failed, b is now paused with a's failure too.

### What README.md calls proved
I read each sentence against its claims and their helpers, and found none that says more than they do.
I reworded that section to be plainer, and added one gap: nothing proves that a wait with no deadline
ever ends.
