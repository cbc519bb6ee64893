# Reviews
Nothing below is still open. The release bug and the demo's two problems with its work limit are fixed,
and README.md warns of work that hangs or waits for another key. The owner settled the rest as built.

## 2027-01-06, at 7b9e7fd (a second look, at what the review below left out)
**One bug found.**

### Bug: a program that uses the package can't be released
**Input.** Run `stet new app tool`, empty its src/ and test/, and add the package as README.md says.
Put README.md's first example in src/main.stet, or just this, and run `stet release`.

```stet
import local/singleflight { Coordinator }

fn main() {
  var loads = Coordinator<Text, Text, Text, Text>.new()
  (_, actions) = loads.request("a", "ann", none, Clock.monotonic())
  Console.print("{actions.start.size}")
}
```

**The right answer** is a release in out/. SPEC.md asks for "a package that other programs import",
and `stet release` is how those ship. Stet's guide says that `stet build` "isn't for shipping".

**What it did.** It exited with 1 and "FAILED: 10 errors. Nothing was built." The errors are `unproved`,
at lines 109, 210, 234, 235, 251, 255, 280, 282, 287 and 293 of the package's roster.stet. The first is:

    deps/local.singleflight/roster.stet:109:42: error: unproved: This value may not satisfy its
    `where` clause, and `must only panic explicitly` covers it. This is in package
    `local/singleflight`. Its author needs to fix it.

- I found no way around it for the user. It's the same with other types, with `--no-tests`, with
  `--lib js`, after `stet prove deps`, and with `must only panic explicitly` or a claim in their own file.
- Nothing shows it earlier. With README.md's example, the user's `stet check`, `stet build` and
  `stet prove --thorough` pass. So does `stet release` in this project, of the package or of the demo.
- The program above releases against f9659c8, and not against the next commit, 26dd4c8. I used today's
  toolchain for both, and didn't work out whether it shares the blame.

### What else I tried
- One run of 90,000 random calls, with Ints, records, byte lists, trees, Decimals and Frozen texts as
  keys. Each went through the methods, through `step`, and through `step` while copies of the state were
  changed, both natively and as JavaScript. All 42 runs gave the same answers.
- 40 million requests for new text keys, with limits, a pause and failures. Memory stayed at 75 KB.
- Five million waiters, keys of 8 KB, keys that differ only in their high bits, crowds that swell and
  shrink, quiet calls after a burst, and `step` in a reducer, a list and a shared value. None had a slow
  path. A waiter took up to 321 bytes at a million, but 495 at 1.1 million.
- The demo on the real clock, with more fetches than workers. None that was abandoned while it waited
  for a worker reached the origin.

### For the owner to decide
I saw each of these. None is counted as a bug, since each follows from a documented rule.

1. **Should the demo's work limit count fetches that are still stopping?** With `Limits(work: 2)`, I sent
   1,000 clients for a page each, 1 ms apart with 1 s of patience, to an origin that takes 2 s. It had 3
   fetches at once if it stopped them promptly, and 54 if each took 50 ms to stop.
2. **Should work that hangs be given up?** With a work limit of 1, ask for a and b once a second with 2 s
   of patience, and never complete a. Its waiters overlap, so in an hour it was never abandoned or tried
   again, b never started, and 7,196 requests timed out. A pause doesn't help, since nothing fails.
3. **Should the queue limit be optional?** I sent 100 new keys a second for a minute, with 1 s of patience,
   to 10 places whose work takes 200 ms. With no queue limit, or one of 100, all 6,000 started, 80 were
   served, and none after the first 5 s. With one of 20, 3,020 were served. README.md warns of this.
4. **Should README.md warn against work that waits for another key?** With a work limit of 1 and no
   deadlines, start a model, and have it request its texture. The texture stays queued behind the model,
   even at priority 9, so neither ends. Urgent work can also starve a waiter: one of priority 0 was still
   queued after a million later requests of priority 1 had started.

## 2027-01-06, at 4478dbf (after pauses were added)
**No bug found.**

### What I tried
- README.md's three examples, from a new project that added the package, and the demo.
- 560,000 random calls against a model of my own, written in Python. Every list, count, next deadline
  and current attempt agreed. The runs mixed limits, pauses and invalidation with ties, a clock that
  jumps both ways, stale and unknown numbers, and the extremes of time, priority, limit and pause.
  Each ran with optional, tuple and odd text keys, and with waiters, results and failures that may be
  `none`. The model follows NOTES.md on question 1 below.
- Sixteen workloads, each at 10,000 and at a million. They included pauses that begin in reverse order,
  end together or are invalidated, a queue whose work all fails, a million invalidated attempts for one
  key, and `step` on a record's field. None took over 2 s. The ticket's case 7 took 0.4 s, and held
  4,640 bytes at both sizes.
- The demo's proxy on the real clock, with up to 20,000 clients, purges, failing pages among good ones,
  an origin that hangs, and a patience that's zero, negative or huge. Nobody got another's page, and the
  origin never had more fetches than the work limit.

### For the owner to decide
I saw each of these. None is counted as a bug, since each is documented or could fairly be wanted.

1. **Should invalidation defeat a pause?** This is the open question in NOTES.md. With a pause of 10,
   request a at 0, invalidate it at 1, and fail its work at 5. The waiter gets "down", but a request at
   6 starts work, where the ticket read to the letter gives "down". In the ticket's own storm with a
   pause of 1 s, work starts 10 times. Invalidating every 100 ms makes that 100, and every 10 ms, 1,000.
2. **Should the demo have a work limit that nobody gave it?** Its pool of workers is sized by the
   process's limits, and neither README.md nor NOTES.md says so. With 1,024 file descriptors, I sent
   1,000 clients for a page each, with 3 s of patience, to an origin that takes 2 s. Only 512 fetches
   ran at once, and 488 clients timed out, with no limits and with `Limits(work: 1000, queue: 0)` alike.
   Nobody was told of overload. The cap saves descriptors, but people who copy the demo won't expect it.
3. **Should a pause be counted from the latest time that was reported?** It's counted from its own
   call's time, as the ticket says. With a pause of 10, a failure that's wrongly dated 1,000 answers
   later requests at 7, 500 and 1,009. One that's dated 1,010, after a `tick` at 1,030, gives no rest.
   Callers who read the clock at each call meet neither.
4. **Should another coordinator's attempt still be accepted?** That was settled before pauses, but the
   only way to change a pause or a limit is to make a new coordinator, whose numbers start again at 0.
   Start a on the old one and b on the new one, and report a's completion to the new one. b's waiter
   gets a's page with no warning. If a failed, b is now paused with a's failure too.

### What README.md calls proved
I read each sentence against its claims and their helpers, and found none that says more than they do.
I reworded that section to be plainer, and added one gap: nothing proves that a wait with no deadline
ever ends.
