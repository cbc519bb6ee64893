// Keeps track of who is waiting for which work, and until when. singleflight.stet decides when a
// wait ends, and how.

import sorted { SortedMap }

// Identifies one request. A coordinator numbers them from 0 as they arrive.
pub type Ticket = distinct Int

// Identifies one piece of work. A coordinator never uses a number twice, which is how it tells a
// late completion from one of newer work for the same key.
pub type Attempt = distinct Int

pub data Work<K: Owned> { attempt: Attempt, key: K }

pub data Wait<W: Owned> { waiter: W, attempt: Attempt, deadline: MonotonicTime? }

// Work that's under way, and the requests that are waiting for it.
type Flight<K: Owned> { key: K, tickets: Set<Ticket> }

pub type Roster<K: Key + Copy + Owned, W: Owned> {
  waits: Map<Ticket, Wait<W>>,
  flights: Map<Attempt, Flight<K>>,
  // The work that a new request for each key would join. Invalidated work isn't here.
  current: Map<K, Attempt>,
  // The waits that have deadlines, earliest first. Those that tie are in order of arrival.
  timers: SortedMap<(MonotonicTime, Ticket), ()>,
  next_ticket: Ticket,
  next_attempt: Attempt,
}

pub fn Roster.new() -> Roster<K, W> {
  Roster {
    waits: Map(),
    flights: Map(),
    current: Map(),
    timers: SortedMap.new(),
    next_ticket: Ticket(0),
    next_attempt: Attempt(0),
  }
}

pub fn Roster.waiter_count(self) -> Size { @waits.size }

pub fn Roster.work_count(self) -> Size { @flights.size }

pub fn Roster.is_waiting(self, ticket: Ticket) -> Bool { @waits.has(ticket) }

pub fn Roster.current_attempt(self, key: K) -> Attempt? { @current.get(key) }

// Returns the requests that are waiting for an attempt, in the order that they arrived.
pub fn Roster.tickets_of(self, attempt: Attempt) -> List<Ticket> {
  flight = @flights.get(attempt) else return []
  flight.tickets.keys().sorted()
}

// Returns the earliest deadline, and whose it is.
pub fn Roster.first_timer(self) -> (MonotonicTime, Ticket)? { @timers.first()?.key }

pub fn Roster.issue_ticket(edit self) -> Ticket {
  ticket = @next_ticket
  @next_ticket = Ticket(Int(ticket) + 1)
  ticket
}

// Adds a waiter to the key's current work. If there was none, it returns the new work too.
pub fn Roster.join(
  edit self,
  key: K,
  take waiter: W,
  deadline: MonotonicTime?,
) -> (Ticket, Work<K>?) {
  ticket = @issue_ticket()
  joined = @current.get(key)
  attempt = joined else @next_attempt
  if joined is none {
    @next_attempt = Attempt(Int(attempt) + 1)
    @current[key] = attempt
    @flights[attempt] = Flight { key, tickets: Set() }
  }

  @flights[attempt].tickets.add(ticket)
  @waits[ticket] = Wait { waiter, attempt, deadline }
  if deadline is some(time) { _ = @timers.put((time, ticket), ()) }
  (ticket, if joined is none { Work { attempt, key } } else { none })
}

// Removes a waiter and returns it. If it was the last, its work is removed and returned too.
pub fn Roster.leave(edit self, ticket: Ticket) -> (W, Work<K>?) {
  Wait { waiter, attempt, deadline } =
    @waits.swap_remove(ticket) else panic("only a waiter can leave")
  if deadline is some(time) { _ = @timers.remove((time, ticket)) }
  edit tickets = @flights[attempt].tickets
  tickets.swap_remove(ticket)
  if not tickets.is_empty() { return (waiter, none) }

  flight = @flights.swap_remove(attempt) else panic("a waiter's work is under way")

  // If this work was invalidated, its key may have newer work by now.
  if @current.get(flight.key) == attempt { @current.swap_remove(flight.key) }
  (waiter, Work { attempt, key: flight.key })
}

// Closes the key's current work to new requests.
pub fn Roster.invalidate(edit self, key: K) { @current.swap_remove(key) }
