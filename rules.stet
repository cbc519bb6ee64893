// The definitions that singleflight.stet's claims are written in. None of this is compiled.

part of singleflight

pub type Wait<W: Owned> = roster.Wait<W>

pub spec fn Coordinator.wait_of(self, ticket: Ticket) -> Wait<W>? { @roster.wait_of(ticket) }

// Returns an attempt's key, or none if it isn't under way.
pub spec fn Coordinator.key_of(self, attempt: Attempt) -> K? { @roster.key_of(attempt) }

pub spec fn Coordinator.has_issued(self, ticket: Ticket) -> Bool { ticket < @roster.next_ticket }

pub spec fn Coordinator.has_started(self, attempt: Attempt) -> Bool {
  attempt < @roster.next_attempt
}

pub spec fn Coordinator.is_running(self, attempt: Attempt) -> Bool { @key_of(attempt) is not none }

// Whether an attempt has a waiter who still has time.
pub spec fn Coordinator.is_wanted(self, attempt: Attempt, now: MonotonicTime) -> Bool {
  any ticket: Ticket {
    @wait_of(ticket)?.attempt == attempt and not @is_overdue(ticket, now)
  }
}

// The work that a request at this time should join.
pub spec fn Coordinator.joinable(self, key: K, now: MonotonicTime) -> Attempt? {
  if @current_attempt(key) is some(attempt) and @is_wanted(attempt, now) { attempt } else { none }
}

// Returns the key of a request that still has time, and none for any other event.
spec fn timely_request<K: Copy + Owned, W: Owned, R: Owned, F: Owned>(
  event: Event<K, W, R, F>,
  now: MonotonicTime,
) -> K? {
  if event is :request(key, _, deadline) and not has_passed(deadline, now) { key } else { none }
}

pub spec fn one_if(condition: Bool) -> Int {
  if condition { 1 } else { 0 }
}

pub spec fn outcome_count<W: Owned, R: Owned, F: Owned>(
  deliveries: [Delivery<W, R, F>],
  ticket: Ticket,
) -> Int {
  deliveries.count(delivery => delivery.ticket == ticket)
}

pub spec fn attempt_count<K: Owned>(works: [Work<K>], attempt: Attempt) -> Int {
  works.count(work => work.attempt == attempt)
}

spec fn has_passed(deadline: MonotonicTime?, now: MonotonicTime) -> Bool {
  deadline is some(time) and time <= now
}

spec fn ends<K: Owned, W: Owned, R: Owned, F: Owned>(
  ticket: Ticket,
  wait: Wait<W>,
  event: Event<K, W, R, F>,
  now: MonotonicTime,
) -> Bool {
  has_passed(wait.deadline, now)
    or (event is :complete(attempt, _) and attempt == wait.attempt)
    or (event is :cancel(canceled) and canceled == ticket)
}

spec fn passes_on<R: Owned, F: Owned>(
  outcome: Outcome<R, F>,
  completion: Completion<R, F>,
) -> Bool {
  match completion {
    :ok(value) => outcome is :ok(given) and identical(given.value, value)
    :failed(failure) => outcome is :failed(given) and identical(given.value, failure)
  }
}

// The outcome for a wait that this event ends. The deadline comes first.
spec fn is_right_outcome<K: Owned, W: Owned, R: Owned, F: Owned>(
  outcome: Outcome<R, F>,
  wait: Wait<W>,
  event: Event<K, W, R, F>,
  now: MonotonicTime,
) -> Bool {
  if has_passed(wait.deadline, now) { return outcome is :timed_out }
  match event {
    :complete(_, completion) => passes_on(outcome, completion)
    :cancel(_) => outcome is :canceled
    :request(_, _, _) | :request_with_priority(_, _, _, _) | :invalidate(_) | :tick => false
  }
}

pub spec fn Coordinator.is_overdue(self, ticket: Ticket, now: MonotonicTime) -> Bool {
  @roster.wait_of(ticket) is some(wait) and has_passed(wait.deadline, now)
}

// Whether one ticket's outcome belongs ahead of another's. Waiters who were overdue come first, by
// deadline and then by arrival, and the rest follow by arrival.
spec fn Coordinator.is_ahead(self, first: Ticket, second: Ticket, now: MonotonicTime) -> Bool {
  if not @is_overdue(second, now) { return @is_overdue(first, now) or first < second }
  @wait_of(first)?.deadline is some(early)
    and @wait_of(second)?.deadline is some(late)
    and (early, first) < (late, second)
}

spec fn Coordinator.is_in_order(self, deliveries: [Delivery<W, R, F>], now: MonotonicTime) -> Bool {
  every j in 0..deliveries.size {
    every i in 0..j { @is_ahead(deliveries[i].ticket, deliveries[j].ticket, now) }
  }
}

// Whether all of an attempt's waiters belong ahead of this ticket.
spec fn Coordinator.are_all_ahead(
  self,
  attempt: Attempt,
  ticket: Ticket,
  now: MonotonicTime,
) -> Bool {
  every other: Ticket {
    if @wait_of(other)?.attempt == attempt { @is_ahead(other, ticket, now) }
  }
}

// Abandoned work is listed in the order that it lost its last waiter.
spec fn Coordinator.abandons_in_order(self, abandon: [Work<K>], now: MonotonicTime) -> Bool {
  every j in 0..abandon.size {
    every i in 0..j {
      any last: Ticket {
        @wait_of(last)?.attempt == abandon[j].attempt
          and @are_all_ahead(abandon[i].attempt, last, now)
      }
    }
  }
}

// Nobody has joined, and each waiter who left has one delivery, which is addressed to them.
spec fn only_departures<K: Key + Copy + Owned, W: Owned, R: Owned, F: Owned>(
  before: Roster<K, W>,
  after: Roster<K, W>,
  actions: Actions<K, W, R, F>,
) -> Bool {
  after.has_only_shrunk_since(before)
    and actions.start.is_empty()
    and (every ticket: Ticket {
      outcome_count(actions.deliver, ticket)
        == one_if(before.is_waiting(ticket) and not after.is_waiting(ticket))
    })
    and every delivery in actions.deliver {
      before.wait_of(delivery.ticket) is some(wait) and identical(delivery.waiter, wait.waiter)
    }
}

spec fn abandons_what_ended<K: Key + Copy + Owned, W: Owned>(
  before: Roster<K, W>,
  after: Roster<K, W>,
  abandon: [Work<K>],
) -> Bool {
  (every work in abandon { before.key_of(work.attempt) == work.key }) and every attempt: Attempt {
    attempt_count(abandon, attempt)
      == one_if(before.key_of(attempt) is not none and after.key_of(attempt) is none)
  }
}

// The overdue waiters have timed out, any work that this left unwanted is abandoned, and that's
// all.
spec fn only_time_passed<K: Key + Copy + Owned, W: Owned, R: Owned, F: Owned>(
  before: Coordinator<K, W, R, F>,
  after: Coordinator<K, W, R, F>,
  actions: Actions<K, W, R, F>,
  now: MonotonicTime,
) -> Bool {
  only_departures(before.roster, after.roster, actions)
    and abandons_what_ended(before.roster, after.roster, actions.abandon)
    and (every delivery in actions.deliver { delivery.outcome is :timed_out })
    and before.is_in_order(actions.deliver, now)
    and before.abandons_in_order(actions.abandon, now)
    and every ticket: Ticket {
      after.is_waiting(ticket) == (before.is_waiting(ticket) and not before.is_overdue(ticket, now))
    }
}
