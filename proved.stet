// Laws about several calls. This file is only here for its proofs, and users can't import it.
import ./singleflight {
  Attempt, Coordinator, Delivery, Event, Ticket, Work, attempt_count, one_if, outcome_count,
}

pub type Flights = Coordinator<Text, Text, Text, Text>
pub type Report = Event<Text, Text, Text, Text>

// All that a coordinator has told its user since it was made, and the state that it's left in.
pub data History {
  flights: Flights,
  tickets: List<Ticket> = [],
  started: List<Work<Text>> = [],
  abandoned: List<Work<Text>> = [],
  delivered: List<Delivery<Text, Text, Text>> = [],
}

// No ticket is issued twice. Each is either still waiting or has had exactly one outcome, and no
// other has had any.
pub spec fn History.accounts_for_waiters(self) -> Bool {
  every ticket: Ticket {
    @tickets.count_of(ticket) <= one_if(@flights.has_issued(ticket))
      and outcome_count(@delivered, ticket) + one_if(@flights.is_waiting(ticket))
        == @tickets.count_of(ticket)
  }
}

// No attempt is started or abandoned twice. One that's under way was started, and never abandoned.
pub spec fn History.accounts_for_work(self) -> Bool {
  every attempt: Attempt {
    attempt_count(@started, attempt) <= one_if(@flights.has_started(attempt))
      and attempt_count(@abandoned, attempt) + one_if(@flights.is_running(attempt))
        <= attempt_count(@started, attempt)
  }
}

pub fn replay(reports: [(Report, MonotonicTime)]) -> History {
  claim result.accounts_for_waiters() and result.accounts_for_work()
  claim result.tickets.size == reports.count(report => report.0 is :request(_, _, _))

  var history = History { flights: Flights.new() }
  for done, (event, now) in reports {
    // Each step keeps both accounts straight.
    invariant history.accounts_for_waiters()
    invariant history.accounts_for_work()
    invariant history.tickets.size == reports[..done].count(report => report.0 is :request(_, _, _))

    step = history.flights.step(event, now)
    history.flights = step.next
    if step.ticket is some(ticket) { history.tickets.push(ticket) }
    history.started.extend(step.actions.start)
    history.abandoned.extend(step.actions.abandon)
    history.delivered.extend(step.actions.deliver)
  }

  history
}

// Unless a key is invalidated, its work is never under way twice at once.
pub fn replay_without_invalidating(key: Text, reports: [(Report, MonotonicTime)]) -> Flights {
  require reports.all(report => report.0 != :invalidate(key))
  claim every first: Attempt {
    every second: Attempt {
      if result.key_of(first) == key and result.key_of(second) == key { first == second }
    }
  }

  var flights = Flights.new()
  for (event, now) in reports {
    // The key's only work is its current work.
    invariant every attempt: Attempt {
      if flights.key_of(attempt) == key { flights.current_attempt(key) == attempt }
    }

    flights = flights.step(event, now).next
  }

  flights
}

// Whether every request for this key since `earlier` is waiting for work that began since then too.
pub spec fn waits_for_newer_work(flights: Flights, key: Text, earlier: Flights) -> Bool {
  every ticket: Ticket {
    if flights.wait_of(ticket) is some(wait) and flights.key_of(wait.attempt) == key {
      earlier.has_issued(ticket) or not earlier.has_started(wait.attempt)
    }
  }
}

// Once a key is invalidated, the work that its requests join is newer than that, whatever happens.
pub fn invalidate_then_replay(
  flights: Flights,
  key: Text,
  now: MonotonicTime,
  reports: [(Report, MonotonicTime)],
) -> Flights {
  claim if result.current_attempt(key) is some(attempt) { not flights.has_started(attempt) }
  claim waits_for_newer_work(result, key, flights)

  var later = flights.step(:invalidate(key), now).next
  for (event, time) in reports {
    // Only work that has just been started can become current.
    invariant if later.current_attempt(key) is some(attempt) { not flights.has_started(attempt) }
    invariant every attempt: Attempt {
      if flights.has_started(attempt) { later.has_started(attempt) }
    }

    invariant waits_for_newer_work(later, key, flights)

    later = later.step(event, time).next
  }

  later
}

// Work that has completed or been abandoned is never under way again.
pub fn replay_from(flights: Flights, reports: [(Report, MonotonicTime)]) -> Flights {
  claim every attempt: Attempt {
    if flights.has_started(attempt) and not flights.is_running(attempt) {
      not result.is_running(attempt)
    }
  }

  var later = flights
  for (event, now) in reports {
    invariant every attempt: Attempt {
      if flights.has_started(attempt) and not flights.is_running(attempt) {
        later.has_started(attempt) and not later.is_running(attempt)
      }
    }

    later = later.step(event, now).next
  }

  later
}

// After any report, a request at that same time joins the key's current attempt, and starts work
// only if there's none.
pub fn request_joins_current(
  flights: Flights,
  event: Report,
  key: Text,
  waiter: Text,
  now: MonotonicTime,
) -> ProofOnly<Bool> {
  claim result

  later = flights.step(event, now).next

  // The report timed out everyone who was due, so the current attempt's waiters all have time.
  prove every ticket: Ticket { not later.is_overdue(ticket, now) }
  asked = later.step(:request(key, waiter, none), now)
  proof_only(
    if later.current_attempt(key) is some(attempt) {
      asked.actions.start.is_empty()
        and asked.ticket is some(ticket)
        and asked.next.wait_of(ticket)?.attempt == attempt
    } else {
      asked.actions.start.size == 1
    }
  )
}

// A user who ticks at `next_deadline` never wakes for nothing, or for the same time twice.
pub fn tick_when_due(flights: Flights) -> Bool {
  claim result

  due = flights.next_deadline() else return true
  step = flights.step(:tick, due)
  not step.actions.deliver.is_empty()
    and not (step.next.next_deadline() is some(next) and next <= due)
}
