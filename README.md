# singleflight
When many callers want the same thing at once, this package has the work done once and shares the
answer. Each caller has its own deadline, can cancel without harming the others, and gets exactly one
outcome. Use it to stop a cache stampede in a proxy, or to load a game's texture only once. It can also
limit the work that's under way, queue the rest by priority, and pause a key after its work fails.

A `Coordinator` runs nothing and reads no clock. You tell it what happened and when, and it returns
the work to abandon, the work to start and the outcomes to deliver. A *key* names the thing that's
wanted, a *waiter* is your own value for a caller who wants it, and an *attempt* is one piece of work
for a key.

## Getting started
In an empty folder, make a program and add the package to it. Replace `PATH/TO/singleflight` with the
folder that holds this file.

```sh
stet new . tool empty
stet add PATH/TO/singleflight local/singleflight
```

Put this in src/main.stet, in place of what's there. The later examples are whole programs too, and
run in the same way.

```stet
import local/singleflight { Actions, Coordinator }

// The types are the key, the waiter, the work's result and its failure.
type Loads = Coordinator<Text, Text, List<u8>, Text>

// Every call returns actions, and any of them may hold timeouts, so send them all through here.
fn carry_out(actions: Actions<Text, Text, List<u8>, Text>) {
  for work in actions.abandon { Console.print("stop loading {work.key}") }
  for work in actions.start { Console.print("load {work.key}") }
  for delivery in actions.deliver {
    Console.print(match delivery.outcome {
      :ok(pixels) => "{delivery.waiter} gets {pixels.value.size} bytes"
      :failed(reason) => "{delivery.waiter} fails: {reason.value}"
      :timed_out => "{delivery.waiter} times out"
      :canceled => "{delivery.waiter} is canceled"
      :overloaded => "{delivery.waiter} is refused"
    })
  }
}

fn main() {
  var loads = Loads.new()
  now = Clock.monotonic()

  // The hill asks first, which starts the work. The field joins it, so nothing more starts.
  (_, first) = loads.request("grass.png", "hill", deadline: now + 1s, now: now)
  carry_out(first)
  (_, second) = loads.request("grass.png", "field", deadline: none, now: now)
  carry_out(second)

  // The hill runs out of time, but the work goes on for the field.
  carry_out(loads.tick(now + 1s))
  attempt = first.start[0].attempt
  carry_out(loads.complete(attempt, :ok([0, 255, 0]), now + 2s))
}
```

Then run `stet run`, which prints:

```text
load grass.png
hill times out
field gets 3 bytes
```

To ship your program, run `stet release`. The first release proves some of the package's claims for
your types, which takes up to a minute or so.

## The calls
| Call | What it does |
|-|-|
| `Coordinator.new(limits, pause)` | Makes a coordinator. You can leave out either argument, or both. |
| `request(key, waiter, deadline, now, priority)` | Joins the key's work, or starts or queues it, unless the key is paused. Returns a `Ticket` as well as the actions. The deadline may be `none`, and the priority is 0 if you leave it out. |
| `complete(attempt, :ok(result), now)` | Gives the result to the attempt's waiters. For a failure, pass `:failed(failure)`. |
| `cancel(ticket, now)` | Ends one wait, unless it has ended already. |
| `invalidate(key, now)` | Makes later requests start afresh, even if the key was paused. Those already waiting stay with their work. Queued work isn't affected. |
| `tick(now)` | Only reports the time. Call it at `next_deadline()`, or once a frame. |
| `step(event, now)` | Does any of the five calls just above, and returns the next state with the actions and any ticket. The others change the state in place. To give a priority, use the event `:request_with_priority`. |
| `current_attempt(key)` | Returns the key's attempt that's under way and hasn't been invalidated, as of the last report. A later request joins it only if one of its waiters still has time by then. If you keep a cache, ask before you call `complete`, and store only that attempt's result. |
| `is_waiting(ticket)`, `waiter_count()`, `work_count()`, `queued_count()` | Say what's outstanding. Queued waiters count as waiting, but `work_count` is only the work that's under way. |

## What you have to do
- **Carry out the actions of every call,** since any of them may hold timeouts. Carry out `abandon`
  before `start`, since one call may do both for one key.
- **Report every ending.** Complete work that panics or is stopped, as `:failed`. Otherwise new
  requests keep joining it for as long as anyone is still waiting. Cancel a waiter that's stopped, too.
  The demo does both with a `cleanup`.
- **Time out the work yourself.** Waiters' deadlines don't bound it. Work that hangs is never abandoned
  while new waiters keep joining it, and with a work limit it keeps its place, so queued work may never
  start. Give it a time limit of its own. When that's up, stop it, and report it with
  `complete(attempt, :failed("too slow"), now)`. Its waiters get that failure, its place is freed, and
  a result that comes later is ignored.
- **Use tickets and attempts only with the coordinator that issued them.** Each request has a new
  `Ticket`, and each piece of work a new `Attempt`. They're plain numbers, as in `Int(attempt)` and
  `Attempt(7)`, so another coordinator doesn't refuse them. It acts on whatever has that number there.

## The demo
demo/proxy.stet is a caching proxy to start from, whose clients and fetches are real tasks. It takes
both of the limits below, and counts a fetch against the work limit until it has really ended. To see
a few clients go through it, run `stet run demo/main.stet` in this package's folder.

## Limits and priorities
Without limits, requests for 5,000 keys start 5,000 pieces of work. With a work limit, the rest are
queued, and any call may list some of them in `start`.

```stet
import local/singleflight { Actions, Coordinator, Limits }

// The types are the key, the waiter, the work's result and its failure.
type Loads = Coordinator<Text, Text, List<u8>, Text>

// Every call returns actions, and any of them may hold timeouts, so send them all through here.
fn carry_out(actions: Actions<Text, Text, List<u8>, Text>) {
  for work in actions.abandon { Console.print("stop loading {work.key}") }
  for work in actions.start { Console.print("load {work.key}") }
  for delivery in actions.deliver {
    Console.print(match delivery.outcome {
      :ok(pixels) => "{delivery.waiter} gets {pixels.value.size} bytes"
      :failed(reason) => "{delivery.waiter} fails: {reason.value}"
      :timed_out => "{delivery.waiter} times out"
      :canceled => "{delivery.waiter} is canceled"
      :overloaded => "{delivery.waiter} is refused"
    })
  }
}

fn main() {
  var loads = Loads.new(Limits(work: 1, queue: 2))
  now = Clock.monotonic()

  // The grass takes the only place, the next two are queued, and the sand finds no room.
  (_, first) = loads.request("grass.png", "hill", none, now)
  carry_out(first)
  carry_out(loads.request("snow.png", "prefetch", none, now).1)
  carry_out(loads.request("face.png", "hero", none, now, priority: 5).1)
  carry_out(loads.request("sand.png", "beach", none, now, priority: 9).1)

  // This frees the place, and the more urgent of the queued two starts.
  attempt = first.start[0].attempt
  carry_out(loads.complete(attempt, :ok([0, 255, 0]), now))
}
```

It prints:

```text
load grass.png
beach is refused
load face.png
hill gets 3 bytes
```

This is how limits work:
- **Limits.** The work limit is 1 or more, and the queue limit is 0 or more, or left out. `Limits` fails
  with a `LimitError` for other values. Both count pieces of work, and not waiters.
- **Places.** Work holds a place from its start until it completes or is abandoned, even if it's
  invalidated. Each call times out who is due, handles its event, and only then fills free places.
- **Priority.** It's any Int. Queued work has the highest priority among those still waiting for it.
  The highest starts first, and a tie goes to the work that was queued first. Priority never stops
  work that's under way or reorders outcomes.
- **While queued.** Later requests for the key join the work, even after an invalidation, since it has
  read nothing yet. Deadlines and cancellation apply as usual. If its last waiter leaves, it's dropped,
  and is listed as neither started nor abandoned. A completion for it is ignored.
- **Overload.** A request that needs new work gets `:overloaded` in the same call if, after that call's
  timeouts, the work under way and queued totals both limits added together. Whatever its priority, it
  pushes nobody out. A request that can join work is never refused.

Take care over these when you use them:
- **Choose a work limit that your process can afford,** in open files, connections and memory. Nothing
  else holds work back, here or in demo/proxy.stet. Without one, every fetch begins at once.
- **Set a queue limit.** Under steady overload, a long queue starts work just before its waiters time
  out, so the work is abandoned and nobody is served. Keep the queue short enough to get through well
  within your deadlines.
- **Don't let work wait for another key of the same coordinator.** It keeps its place while it waits.
  With a work limit of 1, if a model's work requests its texture, the texture stays queued behind the
  model at any priority, and without deadlines neither ends. The same happens with any limit, once
  models hold every place. Use a separate coordinator for the textures, or complete the model's work
  before you request them.
- **Abandoned work may take a while to stop,** but its place is free at once. If the limit has to cover
  that time too, hold back what's in `start` until the old work has ended, as demo/proxy.stet does.
- **A late timer delays starts.** A place that a timeout frees stays empty until a call reports the
  time. Work that starts later may then miss its own waiters' deadlines, so `tick` at `next_deadline()`.

## Pausing after a failure
Merging doesn't protect an origin that fails quickly, since the next request after each failure starts
the work again. With a pause, the key rests for a moment, and its requests get that same failure.

```stet
import local/singleflight { Actions, Coordinator, Pause }

// The types are the key, the waiter, the work's result and its failure.
type Loads = Coordinator<Text, Text, List<u8>, Text>

// Every call returns actions, and any of them may hold timeouts, so send them all through here.
fn carry_out(actions: Actions<Text, Text, List<u8>, Text>) {
  for work in actions.abandon { Console.print("stop loading {work.key}") }
  for work in actions.start { Console.print("load {work.key}") }
  for delivery in actions.deliver {
    Console.print(match delivery.outcome {
      :ok(pixels) => "{delivery.waiter} gets {pixels.value.size} bytes"
      :failed(reason) => "{delivery.waiter} fails: {reason.value}"
      :timed_out => "{delivery.waiter} times out"
      :canceled => "{delivery.waiter} is canceled"
      :overloaded => "{delivery.waiter} is refused"
    })
  }
}

fn main() {
  var loads = Loads.new(pause: Pause(10s))  // Or with limits: Loads.new(Limits(work: 2), Pause(10s))
  now = Clock.monotonic()

  (_, first) = loads.request("grass.png", "hill", none, now)
  carry_out(first)
  carry_out(loads.complete(first.start[0].attempt, :failed("down"), now + 5s))

  // The field asks during the pause, and the park asks once it's over.
  carry_out(loads.request("grass.png", "field", none, now + 14s).1)
  carry_out(loads.request("grass.png", "park", none, now + 15s).1)
}
```

It prints:

```text
load grass.png
hill fails: down
field fails: down
load grass.png
```

- **Length.** It's above zero, and `Pause` fails with a `PauseError` for other values. It's counted from
  the time of the call that reports the failure. The pause is over at the first call whose time
  reaches its end, and stays over even if a later call gives an earlier time.
- **What pauses a key.** Any failure that reaches a waiter, unless its work was invalidated. So if an
  answer such as "not found" shouldn't be repeated, report it as a result.
- **While paused.** A request gets a ticket and the failure in its own call, so be ready for `deliver`
  to hold it. It makes no work at any priority, is never overloaded, and doesn't lengthen the pause.
  One that's already out of time still times out.
- **Invalidating a key ends its pause,** since later requests never get an answer from before an
  invalidation. Use that to try again at once. A key that's invalidated often gets little rest.
- **No timer is needed.** A pause holds no place, and the counts and `next_deadline` ignore it. The
  first call at or after its end frees it, whichever key that call is about.

## Fine points
### Which event comes first
- Each call first times out the waiters whose deadlines are at or before its `now`. So a late timer
  never lets a result beat a deadline, and a deadline wins a tie.
- Other events count in the order of your calls.
- If all of an attempt's waiters are out of time when you complete it, that call lists the work as
  abandoned.
- Completing work that has already ended, or is still queued, does no more than a `tick`.

### The order of actions
- `deliver` begins with the timeouts that were due, by deadline and then by arrival.
- The event's own outcomes follow. For a completion, they go to its waiters in order of arrival.
- Any other event has at most one outcome. It's a cancellation, or the answer to a request that came
  too late, was refused or found its key paused.
- `abandon` lists work in the order that it lost its last waiter.

### Your types
A waiter can be a value that you own, such as a connection, and is handed back with its outcome. Its
type can't be `must finish`. A result or a failure is shared in a `Frozen`, and is never copied. So it
can't have a `cleanup`. To share such a value, keep it yourself and pass its id.

### Cost
Deadlines are kept in a sorted map, and memory follows the most waiters that were ever outstanding at
once, and the most paused keys. A waiter costs about 0.2 µs in all with a thousand outstanding, and 1
to 2 µs and up to 360 bytes with a million. Queued with mixed priorities, each of a million costs 2 to
3 µs.

## What's proved
These hold for any limits, any pause, and any events at any times. A call here is `request`, `complete`,
`cancel`, `invalidate`, `tick` or `step`. The claims on one call are in step.stet and singleflight.stet,
and those on whole histories are in proved.stet.

Waiters:
- Each request is either still waiting or has had exactly one outcome, which went to its own waiter.
  That includes those that are queued, refused or answered from a pause.
- A wait ends at the first call that reaches its deadline, completes its started work or cancels it, and
  gets the matching outcome. If that call has reached its deadline, the outcome is a timeout.
- A call's outcomes, and the work that it abandons, are listed as "The order of actions" says above.

Work:
- A request that has time left, and whose key isn't paused, joins its key's current or queued work if
  anyone still wants that. Otherwise it makes new work, or is overloaded if both limits have been reached.
- Nothing else makes work. A key that's never invalidated never has two pieces of work at once.
- Started work is abandoned, once, in the call where its last waiter times out or cancels, and at no
  other time. No other work is abandoned.
- Work that has ended never comes back. Completing it, or queued work, does no more than a `tick`.
- After a key is invalidated, work that had already started gets no new waiters, and its failure can't
  pause the key. Earlier waiters keep their work.

Limits:
- `Limits` accepts just the values above. After any call, neither limit is exceeded, and no place is
  free while work is queued. Without limits, new work starts at once.
- Queued work starts in order of priority, and a tie goes to the work that was queued first.
- Work that starts has a waiter with time left, and becomes its key's current attempt. No attempt is
  started twice, or goes back to the queue.

Pauses:
- `Pause` accepts just the lengths above zero. Without a pause, no key is ever paused.
- With one, a key is paused when its work's failure reaches a waiter, unless that work was invalidated.
  Nothing else begins a pause.
- A request for a paused key gets one outcome in its own call: a timeout if it's out of time, and
  otherwise that key's failure. It makes no work, and no work starts for a paused key.
- A pause is over at the first call whose time reaches its end, or that invalidates its key. Nothing
  else shortens or lengthens it, and a later call with an earlier time doesn't bring it back.

What you can ask:
- After any call, a request at that same time, with time left, would join `current_attempt`. If there's
  none, it would join no work that's under way.
- `next_deadline` is the earliest time at which somebody would time out. A `tick` at that time answers
  somebody, and leaves only later deadlines.
- `waiter_count` is the number of requests that are waiting, `work_count` is the number of attempts
  that are under way, including invalidated ones, and `queued_count` is the number that are queued.

No call loops forever, and none panics unless a counter runs out. That's checked at run time, and takes
2^63 requests, or 2^48 deadlines, queued waiters or paused keys at once. Running out of memory isn't covered.

Where the proofs stop:
- They're checked for a few particular types, with Text or Int as the key, and not for every type.
- They end at the actions that a call returns. Carrying those out, giving the right time and passing
  only this coordinator's tickets and attempts are up to you.
- They don't say that every wait ends. One with no deadline can last forever, if you never complete
  its work or more urgent work keeps it queued.
- They rely on the claims of Stet's own maps, sets and lists.

## What's only tested
To check everything, run `stet prove --thorough` and then `stet test --thorough --scripts` in this
package's folder. The tests are beside the code and in tests/, and the scripts are in test/.

The package:
- The claims say what the spec means. tests/model.tests compares every call with a slow model of it.
- The calls work with other types, such as waiters and failures that can't be copied, and waiters that
  have a cleanup.
- A program that uses the package can be released. Scripts add it to new projects, and release a
  program that makes every call. They also release each example above, and check what it prints.
- Memory follows the most waiters and paused keys at once, however crowds come and go, queued or not,
  and even if failed keys are never asked for again. tests/memory.tests checks that.
- It copes with a million waiters, a million queued keys and a million failed keys. test/crowd.stet
  checks the counts, the order of starts and that memory stays level as keys fail in turn. It prints
  the times that "Cost" gives, but sets no limit on them.

None of the demo's own code is proved. Its tests check these promises:
- Each client gets one reply, even with several clients at once and under simulated faults.
- A page is served from the cache until it's purged. Nobody gets a page that was purged before they
  asked, even under those faults.
- A client is woken as soon as it has a reply or is out of time, and a fetch is stopped as soon as its
  last client leaves. Wakes grow no faster than clients.
- If a client or a fetch is stopped, the other clients are still answered, and nothing is left over.
- The origin never has more fetches than the work limit, and none waits while it has fewer. Queued
  pages are fetched in turn, and a refused client is told at once.
- Nothing else holds a fetch back. test/open_files.sh runs 1,000 at once in a process that may have
  1,024 open files.

The demo also checks two things at run time. It panics if a reply is missing, or if work that it doesn't
know of is abandoned.
