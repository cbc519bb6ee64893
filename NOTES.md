# Notes

## Open questions about the spec
None.

## Rules that must always hold
1. Every request gets exactly one outcome. Unless it's refused or answered from a pause, that's
   whichever came first of its work's result or failure, its own deadline and its own cancellation.
2. Requests for a key share the work that's under way or queued for it, so the work is done once.
3. Work starts at most once, and only while somebody wants it. When its last waiter leaves, and never
   before, it's abandoned, or just dropped if it was queued. One impatient caller doesn't harm another.
4. After a key is invalidated, no new request gets an answer from work that had already started, and
   those who were already waiting stay with it. Queued work keeps its turn, and can still be joined.
5. A repeated completion, or one from work that's abandoned or hasn't started, changes nothing, even
   if newer work has the same key.
6. Each call times out who is due, handles its event, and only then fills free places.
7. After any call, neither limit is exceeded, and no place is free while work is queued. Work holds its
   place until it completes or is abandoned, even if it's invalidated.
8. Queued work has the highest priority among those still waiting for it. The highest starts first,
   and a tie goes to the work that was queued first. Priority never stops work under way, reorders
   outcomes or pushes anybody out.
9. A request is refused only if it has time left, its key isn't paused, it has no work to join, and it
   finds that the work under way and queued totals both limits added together, after the call's timeouts.
10. With a pause, a failure that reaches a waiter pauses its own key, unless the work was invalidated.
    The pause is counted from that call's time, and is over for good at the first call that reaches its
    end or invalidates its key. Nothing else begins a pause, or lengthens one.
11. A request that has time left for a paused key gets that failure in the same call, listed after the
    timeouts, and causes no work.
12. Memory follows the most waiters and paused keys at once, even if a failed key is never asked for again.
13. A program that uses the package as README.md shows can be released, whichever calls it makes.
14. The demo's origin never has more fetches at once than the work limit, counting abandoned ones until
    they've ended, and no wanted fetch waits while it has fewer.

## Other rules
- Waiter values are never compared, so one waiter that asks twice gets two outcomes.
- Each call is judged by the time that it's given. One that's earlier than the last is accepted, and
  undoes nothing. So after `tick` at 10, a request at 4 with a deadline of 5 still has time, and
  a failure at 4 with a pause of 3 pauses its key until a later call gives 7 or more.
- A request whose deadline has already been reached gets a ticket, but neither starts, queues nor joins
  any work.
- Work gets its attempt's number when it's first asked for. So with a queue, the numbers of the work
  that starts can have gaps, and be out of order.
- In the demo, a fetch that panics fails its clients with `:no_answer`, and a client that's stopped
  counts as having canceled.
- In the demo, fetches that wait for an abandoned one to end begin in the order that their work was
  started. One whose clients have all left by then never reaches the origin, and a deadline wins a tie.
- Such a fetch counts as started work while it waits. So it counts toward refusing others (rule 9), where
  the abandoned one doesn't, and after a purge it isn't joined or cached (rule 4).
