# singleflight
When many callers want the same thing at once, this package has the work done once and shares the
answer. Each caller has its own deadline, can cancel without harming the others, and gets exactly one
outcome. Use it to stop a cache stampede in a proxy, or to load a game's texture only once.

A `Coordinator` runs nothing and reads no clock. You tell it what happened and when, and it returns
the work to abandon, the work to start and the outcomes to deliver.

## Using it
Add it to your project with `stet add PATH/TO/singleflight local/singleflight`.

```stet
import local/singleflight { Actions, Coordinator }

// The types are the key, the waiter, the work's result and its failure.
type Loads = Coordinator<Text, Text, List<u8>, Text>

// Every call returns actions, and any of them may hold timeouts, so send them all through here.
fn carry_out(actions: Actions<Text, Text, List<u8>, Text>) {
  for work in actions.abandon { Console.print("stop loading {work.key}") }
  for work in actions.start { Console.print("load {work.key}") }
  for delivery in actions.deliver {
    Console.print(match delivery.outcome {
      :ok(pixels) => "{delivery.waiter} gets {pixels.value.size} bytes"
      :failed(reason) => "{delivery.waiter} fails: {reason.value}"
      :timed_out => "{delivery.waiter} times out"
      :canceled => "{delivery.waiter} is canceled"
      :overloaded => "{delivery.waiter} is refused"
    })
  }
}

fn main() {
  var loads = Loads.new()
  now = Clock.monotonic()

  (_, first) = loads.request("grass.png", "hill", deadline: now + 1s, now: now)
  carry_out(first)  // load grass.png
  (_, second) = loads.request("grass.png", "field", deadline: none, now: now)
  carry_out(second)  // Nothing, since it's being loaded already.

  carry_out(loads.tick(now + 1s))  // hill times out
  attempt = first.start[0].attempt
  carry_out(loads.complete(attempt, :ok([0, 255, 0]), now + 2s))  // field gets 3 bytes
}
```

| Call | What it does |
|-|-|
| `request(key, waiter, deadline, now)` | Joins the key's work, or starts it. Returns a `Ticket` as well as the actions. The deadline may be `none`. |
| `complete(attempt, :ok(result), now)` | Gives the result to the attempt's waiters. For a failure, pass `:failed(failure)`. |
| `cancel(ticket, now)` | Ends one wait, unless it has ended already. |
| `invalidate(key, now)` | Makes later requests start afresh. Those already waiting stay with their work. |
| `tick(now)` | Only reports the time. Call it at `next_deadline()`, or once a frame. |
| `step(event, now)` | Does any of those five, and returns the next state with the actions and any ticket. The others change the state in place. |
| `current_attempt(key)` | Returns the key's attempt that's under way and hasn't been invalidated, as of the last report. A later request joins it only if one of its waiters still has time by then. If you keep a cache, ask before you call `complete`, and store only that attempt's result. |
| `is_waiting(ticket)`, `waiter_count()`, `work_count()` | Say what's outstanding. |

- **Order.** Each report first times out the waiters whose deadlines are at or before its `now`. So a
  late timer changes nobody's outcome, and a deadline wins a tie. Other events count in the order of
  your calls. Those timeouts are listed first, by deadline and then by arrival. The event's own
  outcomes follow: a result's waiters by arrival, a cancellation, or the timeout of a request that
  came too late. Abandoned work is listed in the order that it lost its last waiter. Carry out
  `abandon` before `start`, since one call may do both for one key. A `complete` lists its own work
  as abandoned if all of its waiters are out of time by then.
- **Report every ending.** Complete work that panics or is stopped, as `:failed`. Otherwise new
  requests keep joining it for as long as anyone is still waiting. Cancel a waiter that's stopped, too.
  The demo does both with a `cleanup`.
- **Identity.** Each request has a new `Ticket`, and each piece of work a new `Attempt`. They're
  plain numbers, as in `Int(attempt)` and `Attempt(7)`, so use them only with the coordinator that
  issued them.
- **Your types.** A waiter can be a value that you own, such as a connection, and is handed back with
  its outcome. Its type can't be `must finish`. A result or a failure is shared in a `Frozen`, and is
  never copied. So it can't have a `cleanup`: to share such a value, keep it yourself and pass its id.
- **Cost.** Deadlines are kept in a sorted map, and memory follows the most waiters that were ever
  outstanding at once. A waiter costs about 0.2 µs in all with a thousand outstanding, and 1 to 2 µs
  and up to 350 bytes with a million.

demo/proxy.stet is a caching proxy to start from, whose clients and fetches are real tasks.
demo/main.stet runs it: `stet build demo/main.stet -o tmp/demo && tmp/demo`.

## What's proved
These hold for any events at any times. The claims on one call are in step.stet, and those on whole
histories are in proved.stet.
- Each request is either still waiting or has had exactly one outcome, which went to its own waiter.
- A wait ends at the first call that reaches its deadline, completes its work or cancels it, and gets
  the outcome that goes with that.
- A call's outcomes, and the work that it abandons, are listed in the order that's given above.
- A request that has time left joins its key's current work if anyone still wants that, and otherwise
  starts new work. Nothing else starts work, and no attempt is started twice. A key that isn't
  invalidated never has two attempts under way at once.
- Work is abandoned, once, in the call where its last waiter times out or cancels, and at no other time.
- After an invalidation, requests for that key only join newer work. Earlier waiters keep theirs.
- Work that has ended never comes back, and completing it does no more than a `tick`.
- After any report, `current_attempt` is the work that a request at that same time would join.
- `next_deadline` is the earliest time at which somebody would time out. A `tick` at that time answers
  somebody, and leaves only later deadlines.
- `waiter_count` is the number of requests that are waiting, and `work_count` is the number of attempts
  that are under way, including invalidated ones.
- Every report ends, and none panics unless a counter runs out. That's checked at run time, and takes
  2^63 requests, or 2^48 deadlines outstanding at once. Running out of memory isn't covered.

Where the proofs stop:
- They're checked for particular types: Text as all four, or Int for `work_count`. `step`'s claims are
  checked for both.
- They end at the actions that a call returns. Carrying those out, reporting the time and passing
  only this coordinator's tickets and attempts are up to you.
- They rely on the claims of Stet's own maps, sets and lists.

## What's only tested
- Other types, such as waiters that can't be copied or that have a cleanup.
- That the claims say what the spec means. tests/model.tests compares every call with a slow model of it.
- The demo's own code. Its tests check when clients are woken and fetches are stopped, and what's cached
  and purged. With several clients at once and under simulated faults, each gets one reply, and nobody
  gets a page that was purged before they asked. If a client or a fetch is stopped, the other clients
  are still answered, and nothing is left over. Wakes grow no faster than clients. Its panics, for a
  missing reply and for abandoned work that it doesn't know of, are checked at run time.
- That memory follows the most waiters at once, however crowds come and go, by tests/memory.tests.
- A million waiters, by test/crowd.stet. It checks the counts and prints the times above, but sets no
  limit on time or memory.
