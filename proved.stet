// Laws about several calls. This file is only here for its proofs, and users can't import it.

// This covers the whole package. In a module that users import, it would stop their releases, which
// would have to prove the roster's guards and can't.
must only panic explicitly

import ./singleflight {
  Attempt, Coordinator, Delivery, Event, Limits, Pause, Ticket, Work, attempt_count, one_if,
  outcome_count, request_in,
}

pub type Flights = Coordinator<Text, Text, Text, Text>
pub type Report = Event<Text, Text, Text, Text>

// All that a coordinator has told its user since it was made, and the state that it's left in.
pub data History {
  flights: Flights,
  tickets: List<Ticket> = [],
  started: List<Work<Text>> = [],
  abandoned: List<Work<Text>> = [],
  delivered: List<Delivery<Text, Text, Text>> = [],
}

// No ticket is issued twice. Each is either still waiting or has had exactly one outcome, and no
// other has had any.
pub spec fn History.accounts_for_waiters(self) -> Bool {
  every ticket: Ticket {
    @tickets.count_of(ticket) <= one_if(@flights.has_issued(ticket))
      and outcome_count(@delivered, ticket) + one_if(@flights.is_waiting(ticket))
        == @tickets.count_of(ticket)
  }
}

// No attempt is started or abandoned twice, and only one that was started is abandoned. One that's
// under way was started, and never abandoned.
pub spec fn History.accounts_for_work(self) -> Bool {
  every attempt: Attempt {
    attempt_count(@started, attempt) <= one_if(not @flights.is_yet_to_start(attempt))
      and attempt_count(@abandoned, attempt) + one_if(@flights.is_running(attempt))
        <= attempt_count(@started, attempt)
  }
}

pub fn replay(limits: Limits?, pause: Pause?, reports: [(Report, MonotonicTime)]) -> History {
  claim result.accounts_for_waiters() and result.accounts_for_work()
  claim result.tickets.size == reports.count(report => request_in(report.0) is not none)
  claim result.flights.given_limits() == limits and result.flights.keeps_limits()

  var history = History { flights: Flights.new(limits, pause) }
  for done, (event, now) in reports {
    // Each step keeps both accounts straight.
    invariant history.accounts_for_waiters()
    invariant history.accounts_for_work()
    invariant history.tickets.size
      == reports[..done].count(report => request_in(report.0) is not none)
    invariant history.flights.given_limits() == limits and history.flights.keeps_limits()

    step = history.flights.step(event, now)
    history.flights = step.next
    if step.ticket is some(ticket) { history.tickets.push(ticket) }
    history.started.extend(step.actions.start)
    history.abandoned.extend(step.actions.abandon)
    history.delivered.extend(step.actions.deliver)
  }

  history
}

// Unless a key is invalidated, it never has two pieces of work at once, under way or queued.
pub fn replay_without_invalidating(
  limits: Limits?,
  pause: Pause?,
  key: Text,
  reports: [(Report, MonotonicTime)],
) -> Flights {
  require reports.all(report => report.0 != :invalidate(key))
  claim every first: Attempt {
    every second: Attempt {
      if result.key_of(first) == key and result.key_of(second) == key { first == second }
    }
  }

  var flights = Flights.new(limits, pause)
  for (event, now) in reports {
    // The key's only work is its open work.
    invariant every attempt: Attempt {
      if flights.key_of(attempt) == key { flights.open_work(key) == attempt }
    }

    flights = flights.step(event, now).next
  }

  flights
}

// Whether every request for this key since `earlier` is waiting for work that hadn't started by
// then.
pub spec fn waits_for_newer_work(flights: Flights, key: Text, earlier: Flights) -> Bool {
  every ticket: Ticket {
    if flights.wait_of(ticket) is some(wait) and flights.key_of(wait.attempt) == key {
      earlier.has_issued(ticket) or earlier.is_yet_to_start(wait.attempt)
    }
  }
}

// Once a key is invalidated, its requests only join work that starts after that, whatever happens.
// And only the failure of such work can pause it.
pub fn invalidate_then_replay(
  flights: Flights,
  key: Text,
  now: MonotonicTime,
  reports: [(Report, MonotonicTime)],
) -> Flights {
  claim if result.open_work(key) is some(attempt) { flights.is_yet_to_start(attempt) }
  claim if result.pause_of(key) is some(paused) { flights.is_yet_to_start(paused.attempt) }
  claim waits_for_newer_work(result, key, flights)

  var later = flights.step(:invalidate(key), now).next
  for (event, time) in reports {
    // Only work that is new can become open.
    invariant if later.open_work(key) is some(attempt) { flights.is_yet_to_start(attempt) }
    invariant if later.pause_of(key) is some(paused) { flights.is_yet_to_start(paused.attempt) }
    invariant every attempt: Attempt {
      if flights.has_created(attempt) { later.has_created(attempt) }
    }

    invariant waits_for_newer_work(later, key, flights)

    later = later.step(event, time).next
  }

  later
}

// Work that has completed, or been abandoned or dropped, is never under way or queued again.
pub fn replay_from(flights: Flights, reports: [(Report, MonotonicTime)]) -> Flights {
  claim every attempt: Attempt {
    if flights.has_created(attempt) and flights.key_of(attempt) is none {
      result.key_of(attempt) is none
    }
  }

  var later = flights
  for (event, now) in reports {
    invariant every attempt: Attempt {
      if flights.has_created(attempt) and flights.key_of(attempt) is none {
        later.has_created(attempt) and later.key_of(attempt) is none
      }
    }

    later = later.step(event, now).next
  }

  later
}

// After any report, a request at that same time joins the key's current attempt, and starts
// nothing. If there's none, it joins no work that's under way, and starts its own unless there are
// limits or the key is paused.
pub fn request_joins_current(
  flights: Flights,
  event: Report,
  key: Text,
  waiter: Text,
  now: MonotonicTime,
) -> ProofOnly<Bool> {
  claim result

  later = flights.step(event, now).next

  // The report timed out everyone who was due, so the current attempt's waiters all have time.
  prove every ticket: Ticket { not later.is_overdue(ticket, now) }
  asked = later.step(:request(key, waiter, none), now)
  proof_only(
    if later.current_attempt(key) is some(attempt) {
      asked.actions.start.is_empty()
        and asked.ticket is some(ticket)
        and asked.next.wait_of(ticket)?.attempt == attempt
    } else {
      asked.ticket is some(ticket)
        and not (asked.next.wait_of(ticket) is some(wait) and later.is_running(wait.attempt))
        and (flights.given_limits() is not none
          or later.pause_of(key) is not none
          or asked.actions.start.size == 1)
    }
  )
}

// A request for a paused key has one outcome by the end of its own call, and leaves its key no
// work.
pub fn request_while_paused(
  flights: Flights,
  key: Text,
  waiter: Text,
  deadline: MonotonicTime?,
  priority: Int,
  now: MonotonicTime,
) -> ProofOnly<Bool> {
  claim if flights.pause_at(key, now) is not none { result }

  asked = flights.step(:request_with_priority(key, waiter, deadline, priority), now)
  proof_only(
    asked.ticket is some(ticket)
      and outcome_count(asked.actions.deliver, ticket) == 1
      and not asked.next.is_waiting(ticket)
      and asked.next.open_work(key) is none
      and (every work in asked.actions.start { work.key != key })
      and every attempt: Attempt {
        asked.next.has_created(attempt) == flights.has_created(attempt)
      }
  )
}

// Once any call's time is a pause's length after a failure, that failure never pauses the key
// again, whatever times the later calls give.
pub fn outlast_pause(
  flights: Flights,
  key: Text,
  event: Report,
  now: MonotonicTime,
  reports: [(Report, MonotonicTime)],
) -> Flights {
  spec outlasted = if flights.pause_of(key) is some(paused)
      and flights.pause_length() is some(length)
      and now - paused.since >= length {
    some(paused.attempt)
  } else {
    none
  }

  claim if outlasted is some(attempt) { result.pause_of(key)?.attempt != attempt }

  var later = flights.step(event, now).next
  for (next_event, time) in reports {
    // Only work that's under way can begin a pause, and this work has ended for good.
    invariant if outlasted is some(attempt) {
      later.has_created(attempt)
        and later.key_of(attempt) is none
        and later.pause_of(key)?.attempt != attempt
    }

    later = later.step(next_event, time).next
  }

  later
}

// A user who ticks at `next_deadline` never wakes for nothing, or for the same time twice.
pub fn tick_when_due(flights: Flights) -> Bool {
  claim result

  due = flights.next_deadline() else return true
  step = flights.step(:tick, due)
  not step.actions.deliver.is_empty()
    and not (step.next.next_deadline() is some(next) and next <= due)
}
