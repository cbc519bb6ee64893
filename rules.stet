// The definitions that the claims in singleflight.stet, step.stet and proved.stet are written in.
// None of this is compiled. Don't merge one with the code that it checks, however alike they look,
// since one slip would then change both.

part of singleflight

// ---- Counting ----

pub spec fn one_if(condition: Bool) -> Int {
  if condition { 1 } else { 0 }
}

pub spec fn outcome_count<W: Owned, R: Owned, F: Owned>(
  deliveries: [Delivery<W, R, F>],
  ticket: Ticket,
) -> Int {
  deliveries.count(delivery => delivery.ticket == ticket)
}

pub spec fn attempt_count<K: Owned>(works: [Work<K>], attempt: Attempt) -> Int {
  works.count(work => work.attempt == attempt)
}

// ---- Waits and their deadlines ----

pub type Wait<W: Owned> = roster.Wait<W>

pub spec fn Coordinator.wait_of(self, ticket: Ticket) -> Wait<W>? { @roster.wait_of(ticket) }

pub spec fn Coordinator.has_issued(self, ticket: Ticket) -> Bool { ticket < @roster.next_ticket }

spec fn has_passed(deadline: MonotonicTime?, now: MonotonicTime) -> Bool {
  deadline is some(time) and time <= now
}

pub spec fn Coordinator.is_overdue(self, ticket: Ticket, now: MonotonicTime) -> Bool {
  @roster.wait_of(ticket) is some(wait) and has_passed(wait.deadline, now)
}

spec fn Coordinator.has_overdue(self, now: MonotonicTime) -> Bool {
  any ticket: Ticket { @is_overdue(ticket, now) }
}

// ---- The state of work ----

// Returns an attempt's key, or none if it's neither under way nor queued.
pub spec fn Coordinator.key_of(self, attempt: Attempt) -> K? { @roster.key_of(attempt) }

// Attempts are numbered in the order that they're first asked for.
pub spec fn Coordinator.has_created(self, attempt: Attempt) -> Bool {
  attempt < @roster.next_attempt
}

pub spec fn Coordinator.is_queued(self, attempt: Attempt) -> Bool { @roster.is_queued(attempt) }

pub spec fn Coordinator.is_running(self, attempt: Attempt) -> Bool { @roster.is_running(attempt) }

// This is false of all work that has started, and of queued work that was dropped.
pub spec fn Coordinator.is_yet_to_start(self, attempt: Attempt) -> Bool {
  @is_queued(attempt) or not @has_created(attempt)
}

// Whether an attempt has a waiter who still has time.
pub spec fn Coordinator.is_wanted(self, attempt: Attempt, now: MonotonicTime) -> Bool {
  any ticket: Ticket {
    @wait_of(ticket)?.attempt == attempt and not @is_overdue(ticket, now)
  }
}

// The key's work that's queued, or is under way and hasn't been invalidated.
pub spec fn Coordinator.open_work(self, key: K) -> Attempt? { @roster.open_work(key) }

// The key's open work, unless that has ended by a later state.
spec fn Coordinator.open_work_left_in(self, later: Coordinator<K, W, R, F>, key: K) -> Attempt? {
  if @open_work(key) is some(attempt) and later.key_of(attempt) is not none {
    attempt
  } else {
    none
  }
}

// The work that a request at this time should join.
pub spec fn Coordinator.joinable(self, key: K, now: MonotonicTime) -> Attempt? {
  if @open_work(key) is some(attempt) and @is_wanted(attempt, now) { attempt } else { none }
}

// ---- Requests ----

pub spec data Request<K: Owned, W: Owned> {
  key: K,
  waiter: W,
  deadline: MonotonicTime?,
  priority: Int,
}

// Returns either kind of request, and none for any other event.
pub spec fn request_in<K: Owned, W: Owned, R: Owned, F: Owned>(
  event: Event<K, W, R, F>,
) -> Request<K, W>? {
  match event {
    :request(key, waiter, deadline) => Request { key, waiter, deadline, priority: 0 }
    :request_with_priority(key, waiter, deadline, priority) => Request {
      key,
      waiter,
      deadline,
      priority,
    }
    :complete(_, _) | :cancel(_) | :invalidate(_) | :tick => none
  }
}

// Returns the key of a request that still has time, and none for any other event.
spec fn timely_request<K: Copy + Owned, W: Owned, R: Owned, F: Owned>(
  event: Event<K, W, R, F>,
  now: MonotonicTime,
) -> K? {
  request = try request_in(event)
  if has_passed(request.deadline, now) { none } else { request.key }
}

// A request that has time left joins its key's open work if that's still wanted, and otherwise
// waits for new work. It's refused only if it needs new work and both limits have been reached.
// If its key is paused, it doesn't wait at all.
spec fn is_placed_rightly<K: Key + Copy + Owned, W: Owned, R: Owned, F: Owned>(
  before: Coordinator<K, W, R, F>,
  after: Coordinator<K, W, R, F>,
  request: Request<K, W>,
  ticket: Ticket,
  now: MonotonicTime,
) -> Bool {
  joinable = before.joinable(request.key, now)
  wait = after.wait_of(ticket)
    else return has_passed(request.deadline, now)
      or before.pause_at(request.key, now) is not none
      or (joinable is none and after.is_at_both_limits())

  not has_passed(request.deadline, now)
    and before.pause_at(request.key, now) is none
    and identical(wait.waiter, request.waiter)
    and wait.deadline == request.deadline
    and wait.priority == request.priority
    and after.open_work(request.key) == wait.attempt
    and after.key_of(wait.attempt) == request.key
    and if joinable is some(attempt) {
      wait.attempt == attempt
    } else {
      not before.has_created(wait.attempt)
    }
}

// A request takes the next ticket, and the next attempt too if it waits for new work.
spec fn takes_next_numbers<K: Key + Copy + Owned, W: Owned, R: Owned, F: Owned>(
  before: Coordinator<K, W, R, F>,
  after: Coordinator<K, W, R, F>,
  key: K,
  ticket: Ticket,
  now: MonotonicTime,
) -> Bool {
  ticket == before.roster.next_ticket
    and Int(after.roster.next_ticket) == Int(ticket) + 1
    and Int(after.roster.next_attempt)
      == Int(before.roster.next_attempt)
        + one_if(after.is_waiting(ticket) and before.joinable(key, now) is none)
}

// Each ticket that was waiting or has just been issued either gets exactly one outcome, or is still
// waiting. No other does either.
spec fn accounts_for_tickets<K: Key + Copy + Owned, W: Owned, R: Owned, F: Owned>(
  before: Coordinator<K, W, R, F>,
  after: Coordinator<K, W, R, F>,
  deliveries: [Delivery<W, R, F>],
  issued: Ticket,
) -> Bool {
  every ticket: Ticket {
    outcome_count(deliveries, ticket) + one_if(after.is_waiting(ticket))
      == one_if(before.is_waiting(ticket) or ticket == issued)
  }
}

// The outcome for a request that doesn't wait. Its deadline comes first, and then its key's pause.
spec fn Coordinator.is_right_at_once(
  self,
  outcome: Outcome<R, F>,
  key: K,
  deadline: MonotonicTime?,
  now: MonotonicTime,
) -> Bool {
  if has_passed(deadline, now) { return outcome is :timed_out }
  paused = @pause_at(key, now) else return outcome is :overloaded
  outcome is :failed(given) and identical(given.value, paused.failure.value)
}

// Whether a request for this key would find work to join, and no free place to fill.
spec fn Coordinator.is_only_joining(self, key: K, now: MonotonicTime) -> Bool {
  @open_work(key) is not none and @keeps_limits() and not @has_overdue(now)
}

// ---- How waits end ----

// Whether this call ends a wait. It does if it reaches the deadline, completes the wait's started
// work or cancels its ticket.
spec fn Coordinator.ends(
  self,
  ticket: Ticket,
  wait: Wait<W>,
  event: Event<K, W, R, F>,
  now: MonotonicTime,
) -> Bool {
  has_passed(wait.deadline, now)
    or (event is :complete(attempt, _) and attempt == wait.attempt and @is_running(attempt))
    or (event is :cancel(canceled) and canceled == ticket)
}

// The outcome for a wait that this event ends. The deadline comes first.
spec fn is_right_outcome<K: Owned, W: Owned, R: Owned, F: Owned>(
  outcome: Outcome<R, F>,
  wait: Wait<W>,
  event: Event<K, W, R, F>,
  now: MonotonicTime,
) -> Bool {
  if has_passed(wait.deadline, now) { return outcome is :timed_out }
  match event {
    :complete(_, completion) => passes_on(outcome, completion)
    :cancel(_) => outcome is :canceled
    :request(_, _, _) | :request_with_priority(_, _, _, _) | :invalidate(_) | :tick => false
  }
}

// The outcome holds the very result or failure that the work ended with.
spec fn passes_on<R: Owned, F: Owned>(
  outcome: Outcome<R, F>,
  completion: Completion<R, F>,
) -> Bool {
  match completion {
    :ok(value) => outcome is :ok(given) and identical(given.value, value)
    :failed(failure) => outcome is :failed(given) and identical(given.value, failure)
  }
}

// A completion leaves just the waits that have time left, and that weren't for the started work
// that it ends.
spec fn ends_completed_waits<K: Key + Copy + Owned, W: Owned, R: Owned, F: Owned>(
  before: Coordinator<K, W, R, F>,
  after: Coordinator<K, W, R, F>,
  attempt: Attempt,
  now: MonotonicTime,
) -> Bool {
  every ticket: Ticket {
    after.is_waiting(ticket)
      == (before.wait_of(ticket) is some(wait)
        and not (wait.attempt == attempt and before.is_running(attempt))
        and not has_passed(wait.deadline, now))
  }
}

// The waits that were overdue have ended, and the rest are as they were.
spec fn keeps_timely_waits<K: Key + Copy + Owned, W: Owned, R: Owned, F: Owned>(
  before: Coordinator<K, W, R, F>,
  after: Coordinator<K, W, R, F>,
  now: MonotonicTime,
) -> Bool {
  every ticket: Ticket {
    if before.is_waiting(ticket) {
      identical(
        after.wait_of(ticket),
        if before.is_overdue(ticket, now) { none } else { before.wait_of(ticket) },
      )
    }
  }
}

// Nobody has joined, and each waiter who left has one delivery, which is addressed to them.
spec fn only_departures<K: Key + Copy + Owned, W: Owned, R: Owned, F: Owned>(
  before: Roster<K, W>,
  after: Roster<K, W>,
  actions: Actions<K, W, R, F>,
) -> Bool {
  after.has_only_shrunk_since(before)
    and (every ticket: Ticket {
      outcome_count(actions.deliver, ticket)
        == one_if(before.is_waiting(ticket) and not after.is_waiting(ticket))
    })
    and every delivery in actions.deliver {
      before.wait_of(delivery.ticket) is some(wait) and identical(delivery.waiter, wait.waiter)
    }
}

// The overdue waiters have timed out, any work that this left unwanted is abandoned or dropped, and
// the pauses that were due have ended. That's all, apart from what may have started.
spec fn only_time_passed<K: Key + Copy + Owned, W: Owned, R: Owned, F: Owned>(
  before: Coordinator<K, W, R, F>,
  after: Coordinator<K, W, R, F>,
  actions: Actions<K, W, R, F>,
  now: MonotonicTime,
) -> Bool {
  only_departures(before.roster, after.roster, actions)
    and only_pauses_ran_out(before.pauses, after.pauses, now)
    and abandons_what_ended(before.roster, after.roster, actions.abandon)
    and (every work in actions.abandon { not before.is_wanted(work.attempt, now) })
    and (every delivery in actions.deliver { delivery.outcome is :timed_out })
    and before.is_in_order(actions.deliver, now)
    and before.abandons_in_order(actions.abandon, now)
    and every ticket: Ticket {
      after.is_waiting(ticket) == (before.is_waiting(ticket) and not before.is_overdue(ticket, now))
    }
}

// ---- The order of outcomes ----

// Whether one ticket's outcome belongs ahead of another's. Waiters who were overdue come first, by
// deadline and then by arrival, and the rest follow by arrival.
spec fn Coordinator.is_ahead(self, first: Ticket, second: Ticket, now: MonotonicTime) -> Bool {
  if not @is_overdue(second, now) { return @is_overdue(first, now) or first < second }
  @wait_of(first)?.deadline is some(early)
    and @wait_of(second)?.deadline is some(late)
    and (early, first) < (late, second)
}

// Each outcome belongs ahead of all those that are listed after it.
spec fn Coordinator.is_in_order(self, deliveries: [Delivery<W, R, F>], now: MonotonicTime) -> Bool {
  every j in 0..deliveries.size {
    every i in 0..j { @is_ahead(deliveries[i].ticket, deliveries[j].ticket, now) }
  }
}

// Whether all of an attempt's waiters belong ahead of this ticket.
spec fn Coordinator.are_all_ahead(
  self,
  attempt: Attempt,
  ticket: Ticket,
  now: MonotonicTime,
) -> Bool {
  every other: Ticket {
    if @wait_of(other)?.attempt == attempt { @is_ahead(other, ticket, now) }
  }
}

// ---- Abandoning work ----

// Earlier work is as it was if it has a waiter with time left, and is otherwise gone.
spec fn keeps_wanted_work<K: Key + Copy + Owned, W: Owned, R: Owned, F: Owned>(
  before: Coordinator<K, W, R, F>,
  after: Coordinator<K, W, R, F>,
  now: MonotonicTime,
) -> Bool {
  every attempt: Attempt {
    if before.has_created(attempt) {
      after.key_of(attempt)
        == if before.is_wanted(attempt, now) { before.key_of(attempt) } else { none }
    }
  }
}

// The list has just the work that was under way and is now gone, once each and with its own key.
// Work that completes is gone too, so this isn't said of `complete`.
spec fn abandons_what_ended<K: Key + Copy + Owned, W: Owned>(
  before: Roster<K, W>,
  after: Roster<K, W>,
  abandon: [Work<K>],
) -> Bool {
  (every work in abandon { before.key_of(work.attempt) == work.key }) and every attempt: Attempt {
    attempt_count(abandon, attempt)
      == one_if(before.is_running(attempt) and after.key_of(attempt) is none)
  }
}

// The list has just the work that's under way and has no waiter with time left, once each and with
// its own key.
spec fn Coordinator.abandons_unwanted(self, abandon: [Work<K>], now: MonotonicTime) -> Bool {
  (every work in abandon {
    @key_of(work.attempt) == work.key and not @is_wanted(work.attempt, now)
  })
    and every attempt: Attempt {
      attempt_count(abandon, attempt)
        == one_if(@is_running(attempt) and not @is_wanted(attempt, now))
    }
}

// Abandoned work is listed in the order that it lost its last waiter.
spec fn Coordinator.abandons_in_order(self, abandon: [Work<K>], now: MonotonicTime) -> Bool {
  every j in 0..abandon.size {
    every i in 0..j {
      any last: Ticket {
        @wait_of(last)?.attempt == abandon[j].attempt
          and @are_all_ahead(abandon[i].attempt, last, now)
      }
    }
  }
}

// Whether each of an attempt's waiters is either overdue or the one that cancels.
spec fn Coordinator.are_all_leaving(
  self,
  attempt: Attempt,
  canceled: Ticket,
  now: MonotonicTime,
) -> Bool {
  every ticket: Ticket {
    if @wait_of(ticket)?.attempt == attempt { ticket == canceled or @is_overdue(ticket, now) }
  }
}

// ---- Limits, and starting work ----

pub spec fn Coordinator.given_limits(self) -> Limits? { @limits }

// Neither limit is exceeded, and no place is free while work is queued.
pub spec fn Coordinator.keeps_limits(self) -> Bool {
  limits = @limits else return @queued_count() == 0
  @work_count() <= limits.work
    and (@queued_count() == 0 or @work_count() == limits.work)
    and if limits.queue is some(room) { @queued_count() <= room }
}

spec fn Coordinator.is_at_both_limits(self) -> Bool {
  @limits is some(limits) and @work_count() == limits.work and limits.queue == @queued_count()
}

// The starts are just the work that's newly under way, each as its key's current attempt. They're
// listed most urgent first, outrank all that's still queued, and leave no place free for that.
spec fn fills_places<K: Key + Copy + Owned, W: Owned, R: Owned, F: Owned>(
  before: Coordinator<K, W, R, F>,
  after: Coordinator<K, W, R, F>,
  start: [Work<K>],
) -> Bool {
  after.limits == before.limits
    and after.keeps_limits()
    and (every attempt: Attempt {
      if after.is_queued(attempt) { before.is_yet_to_start(attempt) }
    })
    and (every attempt: Attempt {
      attempt_count(start, attempt)
        == one_if(after.is_running(attempt) and not before.is_running(attempt))
    })
    and (every work in start {
      before.is_yet_to_start(work.attempt)
        and after.is_running(work.attempt)
        and after.open_work(work.key) == work.attempt
        and any ticket: Ticket { after.wait_of(ticket)?.attempt == work.attempt }
    })
    and starts_in_order(after.roster, start)
}

// Each start outranks those that are listed after it, and all the work that's still queued.
spec fn starts_in_order<K: Key + Copy + Owned, W: Owned>(
  after: Roster<K, W>,
  start: [Work<K>],
) -> Bool {
  opaque
  (every j in 0..start.size {
    every i in 0..j { after.outranks(start[i].attempt, start[j].attempt) }
  })
    and every work in start {
      every other: Attempt {
        if after.is_queued(other) { after.outranks(work.attempt, other) }
      }
    }
}

// If this ticket waits for new work, that work is the only start. Otherwise nothing starts.
spec fn starts_only_new_work<K: Key + Copy + Owned, W: Owned, R: Owned, F: Owned>(
  before: Coordinator<K, W, R, F>,
  after: Coordinator<K, W, R, F>,
  key: K,
  ticket: Ticket,
  start: [Work<K>],
  now: MonotonicTime,
) -> Bool {
  if after.is_waiting(ticket) and before.joinable(key, now) is none {
    start.size == 1 and start[0].key == key and after.wait_of(ticket)?.attempt == start[0].attempt
  } else {
    start.is_empty()
  }
}

// ---- Pauses ----

pub type Paused<F: Owned> = pauses.Paused<F>

pub spec fn Coordinator.pause_length(self) -> Duration? { @pauses.length }

// The key's pause, as of the last report.
pub spec fn Coordinator.pause_of(self, key: K) -> Paused<F>? { @pauses.of(key) }

// The pause that a request at this time would find.
pub spec fn Coordinator.pause_at(self, key: K, now: MonotonicTime) -> Paused<F>? {
  @pauses.left_at(key, now)
}

// Whether this attempt's failure would pause this key. It has to be the key's current attempt, and
// to reach a waiter.
spec fn Coordinator.would_pause(self, key: K, attempt: Attempt, now: MonotonicTime) -> Bool {
  @pause_length() is not none and @joinable(key, now) == attempt and @is_running(attempt)
}

// A completion pauses the key whose current work has failed for somebody. Other pauses just run
// out.
spec fn completion_pauses_rightly<K: Key + Copy + Owned, W: Owned, R: Owned, F: Owned>(
  before: Coordinator<K, W, R, F>,
  after: Coordinator<K, W, R, F>,
  attempt: Attempt,
  completion: Completion<R, F>,
  now: MonotonicTime,
) -> Bool {
  after.pause_length() == before.pause_length() and every key: K {
    if completion is :failed(failure) and before.would_pause(key, attempt, now) {
      after.pause_of(key) is some(paused)
        and identical(paused.failure.value, failure)
        and paused.attempt == attempt
        and paused.since == now
    } else {
      identical(after.pause_of(key), before.pause_at(key, now))
    }
  }
}

// An invalidation ends its own key's pause. Other pauses just run out.
spec fn invalidation_ends_pause<K: Key + Copy + Owned, F: Owned>(
  before: Pauses<K, F>,
  after: Pauses<K, F>,
  key: K,
  now: MonotonicTime,
) -> Bool {
  after.length == before.length and every other: K {
    identical(after.of(other), if other == key { none } else { before.left_at(other, now) })
  }
}

// The pauses that were due have ended, and the rest are as they were.
spec fn only_pauses_ran_out<K: Key + Copy + Owned, F: Owned>(
  before: Pauses<K, F>,
  after: Pauses<K, F>,
  now: MonotonicTime,
) -> Bool {
  after.length == before.length
    and every key: K { identical(after.of(key), before.left_at(key, now)) }
}
