# Notes

## Open questions about the spec
- **What does "each call returns the next state" ask for?** `step` does just that. The named
  methods make the same changes in place, since a coordinator that's a field of something else
  would otherwise be copied on every call.
- **What if one waiter asks twice?** Each request counts as a waiter of its own, with its own ticket
  and its own outcome. The user's waiter values are never compared.
- **Does a repeated completion change nothing at all?** Like every call it reports the time, so it
  delivers the timeouts that are due by then. It does nothing else. The alternative is that only
  `tick` times anyone out, and then a late timer would change outcomes.
- **Should work that has finished be listed as abandoned?** If a completion is reported at or after
  the deadline of its last waiter, that call lists the work as abandoned, since the deadline came
  first. So a user who has already dropped the work's handle is told to stop it. The alternative is
  to leave it out of that list.
- **What if time goes backward?** Each call is judged by the time that it's given. One that's earlier
  than the last is accepted, and undoes nothing. So after `tick` at 10, a request at 4 with a deadline
  of 5 starts work. The alternative is to use the latest time that has been reported.
- **Should another coordinator's ticket or attempt be refused?** They're plain numbers from 0, so one
  that's passed to the wrong coordinator cancels or completes whatever has that number there. The
  alternative is for the user to give each coordinator an id, which they would carry.

## Rules that must always hold
1. Every waiter gets exactly one outcome. Nobody is answered twice, and nobody is forgotten.
2. A waiter's outcome is whichever came first of its work's result or failure, its own deadline and
   its own cancellation.
3. Requests for a key share the work that's under way for it, so the work is done once.
4. Work is abandoned when its last waiter leaves, and never before. One impatient caller doesn't
   harm another.
5. After a key is invalidated, no new request gets an answer from the earlier work, and those who
   were already waiting stay with it.
6. A repeated completion, or one from abandoned work, changes nothing, even if newer work has the
   same key.

## Other rules
- A request whose deadline has already been reached gets a ticket, and times out in the same call.
  It neither starts nor joins any work.
- In the demo, a fetch that panics fails its clients with `:no_answer`, and a client that's stopped
  counts as having canceled.
