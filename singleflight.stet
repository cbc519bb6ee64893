// Merges concurrent requests for the same key into one piece of work, and gives each waiter exactly
// one outcome.
//
// A Coordinator runs nothing itself. You tell it what happened, and it returns the Actions that you
// should carry out.

pub module

import ./roster { Roster }

pub type Ticket = roster.Ticket
pub type Attempt = roster.Attempt
pub type Work<K: Owned> = roster.Work<K>

// How a piece of work ended.
pub type Completion<R: Owned, F: Owned> = ok(R) | failed(F)

// How a wait ended. A result or a failure is shared by its waiters, and isn't copied for each.
pub type Outcome<R: Owned, F: Owned> = ok(Frozen<R>) | failed(Frozen<F>) | canceled

pub data Delivery<W: Owned, R: Owned, F: Owned> {
  ticket: Ticket,
  waiter: W,
  outcome: Outcome<R, F>,
}

// What you should do after a call. Each item is only ever returned once.
pub data Actions<K: Owned, W: Owned, R: Owned, F: Owned> {
  start: List<Work<K>> = [],
  abandon: List<Work<K>> = [],
  deliver: List<Delivery<W, R, F>> = [],
}

// K is a key, W a waiter, R the work's result and F its failure.
pub type Coordinator<K: Key + Copy + Owned, W: Owned, R: Owned, F: Owned> { roster: Roster<K, W> }

pub fn Coordinator.new() -> Coordinator<K, W, R, F> { Coordinator { roster: Roster.new() } }

// Adds a waiter to the key's work, which is started if need be.
pub fn Coordinator.request(edit self, key: K, take waiter: W) -> (Ticket, Actions<K, W, R, F>) {
  var actions = Actions<K, W, R, F> {}
  (ticket, new_work) = @roster.join(key, waiter)
  if new_work is some(work) { actions.start.push(work) }
  (ticket, actions)
}

// Gives the result or the failure to all who are waiting for this attempt. An attempt that has
// already ended is ignored.
pub fn Coordinator.complete(
  edit self,
  attempt: Attempt,
  take completion: Completion<R, F>,
) -> Actions<K, W, R, F> {
  var actions = Actions<K, W, R, F> {}
  outcome = shared_outcome(completion)
  for ticket in @roster.tickets_of(attempt) {
    (waiter, _) = @roster.leave(ticket)
    actions.deliver.push(Delivery { ticket, waiter, outcome })
  }

  actions
}

// Ends one wait with `:canceled`. A ticket that already has its outcome is ignored.
pub fn Coordinator.cancel(edit self, ticket: Ticket) -> Actions<K, W, R, F> {
  var actions = Actions<K, W, R, F> {}
  if @roster.is_waiting(ticket) { @give_up(ticket, :canceled, edit actions) }
  actions
}

// Makes the next request for this key start afresh. Those who are already waiting stay with their
// work, and get its result.
pub fn Coordinator.invalidate(edit self, key: K) { @roster.invalidate(key) }

// Returns the attempt that a request for this key would join. If you keep a cache, ask this before
// you call `complete`, and only store the result of the current attempt. Any other may be stale.
pub fn Coordinator.current_attempt(self, key: K) -> Attempt? { @roster.current_attempt(key) }

pub fn Coordinator.is_waiting(self, ticket: Ticket) -> Bool { @roster.is_waiting(ticket) }

// The number of requests that have no outcome yet.
pub fn Coordinator.waiter_count(self) -> Size { @roster.waiter_count() }

// The number of attempts that are under way.
pub fn Coordinator.work_count(self) -> Size { @roster.work_count() }

// Ends a wait before its work has finished, and abandons the work if nobody else wants it.
fn Coordinator.give_up(
  edit self,
  ticket: Ticket,
  take outcome: Outcome<R, F>,
  edit actions: Actions<K, W, R, F>,
) {
  (waiter, unwanted) = @roster.leave(ticket)
  actions.deliver.push(Delivery { ticket, waiter, outcome })
  if unwanted is some(work) { actions.abandon.push(work) }
}

fn shared_outcome<R: Owned, F: Owned>(take completion: Completion<R, F>) -> Outcome<R, F> {
  match take completion {
    :ok(value) => :ok(Frozen.of(value))
    :failed(failure) => :failed(Frozen.of(failure))
  }
}
