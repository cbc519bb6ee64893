# Notes

## Open questions about the spec
None.

## Rules that must always hold
1. Every waiter gets exactly one outcome, even if it's queued, refused or answered from a pause.
   Nobody is answered twice, and nobody is forgotten.
2. A waiter that isn't refused or answered from a pause gets whichever came first of its work's
   result or failure, its own deadline and its own cancellation.
3. Requests for a key share the work that's under way or queued for it, so the work is done once.
4. Work is abandoned when its last waiter leaves, and never before. One impatient caller doesn't
   harm another. Only started work is abandoned, and queued work is just dropped.
5. After a key is invalidated, no new request gets an answer from work that had already started, and
   those who were already waiting stay with it. Queued work keeps its turn, and can still be joined.
6. A repeated completion, or one from work that's abandoned or hasn't started, changes nothing, even
   if newer work has the same key.
7. Work under way never exceeds the work limit, nor queued work the queue limit. Work holds its place
   until it completes or is abandoned, even if it's invalidated.
8. Each call times out who is due, handles its event, and only then fills free places. After any
   call, no place is free while work is queued.
9. Work starts at most once, and only while somebody wants it.
10. Queued work has the highest priority among those still waiting for it. The highest starts first,
    and a tie goes to the work that was queued first. Priority never stops work under way, reorders
    outcomes or pushes anybody out.
11. A request is refused only if it has time left, its key isn't paused, it has no work to join, and it
    finds that the work under way and queued totals both limits added together, after the call's timeouts.
12. With a pause, a failure that reaches a waiter pauses its key, counted from the time of that call,
    unless the work was invalidated (rule 5). Nothing else begins a pause, or lengthens one.
13. A request that has time left for a paused key gets that failure in the same call, listed after the
    timeouts, and causes no work.
14. A pause affects only its own key, and never lasts longer than the length that was given. It's over
    at the first call whose time reaches its end, or that invalidates its key, and it stays over.
15. Memory follows the most waiters and paused keys at once, even if a failed key is never asked for again.
16. A program that uses the package as README.md shows can be released, whichever calls it makes.
17. The demo's origin never has more fetches at once than the work limit, counting abandoned ones until
    they've ended, and no wanted fetch waits while it has fewer.

## Other rules
- `step` is the call that returns the next state. The named methods make the same changes in place.
- Each request is a waiter of its own, with its own ticket and its own outcome, even if one waiter
  asks twice. The user's waiter values are never compared.
- A completion that's ignored still reports the time. So it delivers the timeouts that are due, fills
  the places that those free, and ends the pauses that are over.
- A completion at or after the deadline of its last waiter lists its own work as abandoned.
- Each call is judged by the time that it's given. One that's earlier than the last is accepted, and
  undoes nothing. So after `tick` at 10, a request at 4 with a deadline of 5 still has time, and
  a failure at 4 with a pause of 3 pauses its key until a later call gives 7 or more.
- Another coordinator's ticket or attempt isn't refused. It acts on whatever has that number here.
- A request whose deadline has already been reached gets a ticket, and times out in the same call,
  listed after the timeouts that were already due. It neither starts, queues nor joins any work.
- Work gets its attempt's number when it's first asked for. So with a queue, the numbers of the work
  that starts can have gaps, and be out of order.
- In the demo, a fetch that panics fails its clients with `:no_answer`, and a client that's stopped
  counts as having canceled.
- In the demo, fetches that wait for an abandoned one to end begin in the order that their work was
  started. One whose clients have all left by then never reaches the origin, and a deadline wins a tie.
- Such a fetch counts as started work while it waits. So it counts toward refusing others (rule 11), where
  the abandoned one doesn't, and after a purge it isn't joined or cached (rule 5).
