// The coordinator as one function from a state and an event to the next state. Every change goes
// through a method that it calls, so its claims state the rules for the whole package.

part of singleflight

// One case for each of the methods that report something. A request has two, since a case can't
// leave out a value as a call can, and programs from before priorities write `request` with three.
// It means the same as `request_with_priority` with a priority of 0.
pub type Event<K: Owned, W: Owned, R: Owned, F: Owned> =
  | request(K, W, MonotonicTime?)
  | request_with_priority(K, W, MonotonicTime?, Int)
  | complete(Attempt, Completion<R, F>)
  | cancel(Ticket)
  | invalidate(K)
  | tick

// Only a request has a ticket.
pub data Step<K: Key + Copy + Owned, W: Owned, R: Owned, F: Owned> {
  next: Coordinator<K, W, R, F>,
  actions: Actions<K, W, R, F>,
  ticket: Ticket?,
}

// Reports an event and returns the next state, which suits a reducer or a replay. If you use the
// earlier state again, this has to copy it.
pub fn Coordinator.step(
  take self,
  take event: Event<K, W, R, F>,
  now: MonotonicTime,
) -> Step<K, W, R, F> {
  spec before = old self
  spec reported = old event
  spec actions_taken = result.actions
  spec after = result.next
  spec new_wait = if result.ticket is some(ticket) { after.wait_of(ticket) } else { none }

  claim terminates

  // Only a counter can run out: at 2^63 requests, or at 2^48 deadlines, queued waiters or paused
  // keys at once.
  claim never panics except [roster.numbers_ran_out, sorted.SortedMap.count_one_more]

  // Each request gets a ticket that's new.
  claim (result.ticket is not none) == (request_in(reported) is not none)
  claim if result.ticket is some(ticket) { not before.has_issued(ticket) }
  claim every ticket: Ticket {
    after.has_issued(ticket) == (before.has_issued(ticket) or result.ticket == ticket)
  }

  // A ticket that's owed an outcome either gets exactly one, or is still waiting. No other does
  // either.
  claim every ticket: Ticket {
    outcome_count(actions_taken.deliver, ticket) + one_if(after.is_waiting(ticket))
      == one_if(before.is_waiting(ticket) or result.ticket == ticket)
  }

  // A wait ends at its deadline, its work's completion or its cancellation. Until then it's
  // untouched, and so stays with its work.
  claim every ticket: Ticket {
    if before.wait_of(ticket) is some(wait) {
      identical(
        after.wait_of(ticket),
        if before.ends(ticket, wait, reported, now) { none } else { some(wait) },
      )
    }
  }

  claim every delivery in actions_taken.deliver {
    if before.wait_of(delivery.ticket) is some(wait) {
      identical(delivery.waiter, wait.waiter)
        and is_right_outcome(delivery.outcome, wait, reported, now)
    } else {
      request_in(reported) is some(request)
        and identical(delivery.waiter, request.waiter)
        and before.is_right_at_once(delivery.outcome, request.key, request.deadline, now)
    }
  }

  // Timeouts that were due are listed first, earliest first, and then the event's own outcomes.
  claim before.is_in_order(actions_taken.deliver, now)
  claim before.abandons_in_order(actions_taken.abandon, now)

  // A request joins work, makes new work, is refused, is answered from a pause or is out of time
  // already.
  claim if request_in(reported) is some(request) and result.ticket is some(ticket) {
    is_placed_rightly(before, after, request, ticket, now)
  }

  claim if request_in(reported) is some(request) and before.is_only_joining(request.key, now) {
    actions_taken.start.is_empty()
  }

  // Nothing else creates work.
  claim every attempt: Attempt {
    after.has_created(attempt) == (before.has_created(attempt) or new_wait?.attempt == attempt)
  }

  // The limits are kept, and the most urgent work starts in the places that are free.
  claim fills_places(before, after, actions_taken.start)

  // So whoever waits for the work that starts still has time.
  claim every ticket: Ticket { not after.is_overdue(ticket, now) }

  // Without limits, a request starts its new work at once unless its key is paused, and no other
  // event starts any.
  claim if before.given_limits() is none {
    if timely_request(reported, now) is some(key)
        and before.joinable(key, now) is none
        and before.pause_at(key, now) is none {
      actions_taken.start.size == 1
        and actions_taken.start[0].key == key
        and after.current_attempt(key) == actions_taken.start[0].attempt
        and not before.has_created(actions_taken.start[0].attempt)
    } else {
      actions_taken.start.is_empty()
    }
  }

  // Work stays open to requests until it ends, or its key is invalidated after it has started.
  claim every key: K {
    if request_in(reported)?.key == key and new_wait is some(wait) {
      after.open_work(key) == wait.attempt
    } else if reported is :invalidate(invalidated)
        and invalidated == key
        and before.current_attempt(key) is not none {
      after.open_work(key) is none
    } else {
      after.open_work(key) == before.open_work_left_in(after, key)
    }
  }

  // Started work that ends is abandoned, once, unless it has completed for somebody.
  claim every work in actions_taken.abandon { before.key_of(work.attempt) == work.key }
  claim every attempt: Attempt {
    attempt_count(actions_taken.abandon, attempt) == one_if(
      before.is_running(attempt)
        and not after.is_running(attempt)
        and not (reported is :complete(completed, _)
          and completed == attempt
          and before.is_wanted(attempt, now))
    )
  }

  // Nobody loses their work to someone else's impatience.
  claim every work in actions_taken.abandon {
    every ticket: Ticket {
      if before.wait_of(ticket)?.attempt == work.attempt {
        before.is_overdue(ticket, now) or (reported is :cancel(canceled) and canceled == ticket)
      }
    }
  }

  // Work that has ended never comes back.
  claim every attempt: Attempt {
    if before.has_created(attempt) and after.key_of(attempt) is not none {
      after.key_of(attempt) == before.key_of(attempt)
    }
  }

  claim if reported is :complete(attempt, _) {
    before.is_queued(attempt) or after.key_of(attempt) is none
  }

  // Only a failure begins a pause, and only the time or an invalidation ends one.
  claim match reported {
    :complete(attempt, completion) =>
      completion_pauses_rightly(before, after, attempt, completion, now)
    :invalidate(key) => invalidation_ends_pause(before.pauses, after.pauses, key, now)
    else => only_pauses_ran_out(before.pauses, after.pauses, now)
  }

  // No work starts for a key that's paused.
  claim every work in actions_taken.start { after.pause_of(work.key) is none }

  var next = take self
  actions = match take event {
    :request(key, waiter, deadline) => {
      (ticket, requested) = next.request(key, waiter, deadline, now)
      return Step { next, actions: requested, ticket }
    }
    :request_with_priority(key, waiter, deadline, priority) => {
      (ticket, requested) = next.request(key, waiter, deadline, now, priority)
      return Step { next, actions: requested, ticket }
    }
    :complete(attempt, completion) => next.complete(attempt, completion, now)
    :cancel(ticket) => next.cancel(ticket, now)
    :invalidate(key) => next.invalidate(key, now)
    :tick => next.tick(now)
  }

  Step { next, actions, ticket: none }
}
