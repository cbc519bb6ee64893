// Keeps track of who is waiting for which work, until when, and which work is next in the queue.
// singleflight.stet decides when work starts, and when and how a wait ends.

import sorted { SortedMap }

// Identifies one request. A coordinator numbers them from 0 as they arrive.
pub type Ticket = distinct Int

// Identifies one piece of work. A coordinator never uses a number twice, which is how it tells a
// late completion from one of newer work for the same key.
pub type Attempt = distinct Int

pub data Work<K: Owned> { attempt: Attempt, key: K }

pub data Wait<W: Owned> { waiter: W, attempt: Attempt, deadline: MonotonicTime?, priority: Int }

// Work that's under way or queued, and the requests that are waiting for it.
type Flight<K: Owned> {
  key: K,
  tickets: Set<Ticket>,
  is_queued: Bool,
  // The most tickets that a leaving waiter has found, since the set last gave back its spare room.
  peak: Size = 0,
}

// A waiter's position in the queue: by highest priority, and then by the work that was queued
// first.
type Turn = (Int, Attempt, Ticket)

// Subtracting from -1 reverses the order of every Int, where negating the lowest would overflow.
fn turn(priority: Int, attempt: Attempt, ticket: Ticket) -> Turn {
  (-1 - priority, attempt, ticket)
}

pub type Roster<K: Key + Copy + Owned, W: Owned> {
  waits: Map<Ticket, Wait<W>>,
  flights: Map<Attempt, Flight<K>>,
  // Each key's work that's open to new requests. Invalidated work isn't here.
  open: Map<K, Attempt>,
  // The waits that have deadlines, earliest first. Those that tie are in order of arrival.
  timers: SortedMap<(MonotonicTime, Ticket), ()>,
  // Each waiter of queued work, most urgent first. So the first one's work is the next to start,
  // and a piece of work falls back by itself when an urgent waiter leaves.
  queue: SortedMap<Turn, ()>,
  pub readonly queued_count: Size,
  pub readonly next_ticket: Ticket,
  pub readonly next_attempt: Attempt,
}
  // The numbers that come next aren't in use.
  claim every ticket, _ in @waits { ticket < @next_ticket }
  claim every attempt, _ in @flights { attempt < @next_attempt }
  // Each waiter's work is here, and all work that's here has a waiter.
  claim every ticket, wait in @waits {
    @flights.get(wait.attempt) is some(flight) and flight.tickets.has(ticket)
  }
  claim every _, flight in @flights { not flight.tickets.is_empty() }
  claim every attempt, flight in @flights {
    every ticket in flight.tickets { @waits.get(ticket) is some(wait) and wait.attempt == attempt }
  }
  // A key's open work is here, and is for that key.
  claim every key, attempt in @open { @flights.get(attempt) is some(flight) and flight.key == key }
  // The timers are exactly the waiters' deadlines.
  claim @timers.is_valid()
  claim every ticket, wait in @waits {
    if wait.deadline is some(time) { @timers.has((time, ticket)) }
  }
  claim every timer in @timers.entries() {
    @waits.get(timer.key.1) is some(wait) and wait.deadline == timer.key.0
  }
  // Queued work is counted, and is always open to requests.
  claim @queued_count == @flights.values().count(flight => flight.is_queued)
  claim every attempt, flight in @flights {
    if flight.is_queued { @open.get(flight.key) == attempt }
  }
  // The queue is exactly the waiters of queued work.
  claim @queue.is_valid()
  claim every ticket, wait in @waits {
    if @flights.get(wait.attempt) is some(flight) and flight.is_queued {
      @queue.has(turn(wait.priority, wait.attempt, ticket))
    }
  }
  claim every entry in @queue.entries() {
    @waits.get(entry.key.2) is some(wait)
      and entry.key == turn(wait.priority, wait.attempt, entry.key.2)
      and @flights.get(wait.attempt) is some(flight)
      and flight.is_queued
  }

pub fn Roster.new() -> Roster<K, W> {
  claim every ticket: Ticket { result.wait_of(ticket) is none }
  claim every attempt: Attempt { result.key_of(attempt) is none }
  claim result.next_ticket == Ticket(0) and result.next_attempt == Attempt(0)
  claim result.work_count() == 0 and result.queued_count == 0

  Roster {
    waits: Map(),
    flights: Map(),
    open: Map(),
    timers: SortedMap.new(),
    queue: SortedMap.new(),
    queued_count: 0,
    next_ticket: Ticket(0),
    next_attempt: Attempt(0),
  }
}

pub fn Roster.waiter_count(self) -> Size { @waits.size }

pub fn Roster.work_count(self) -> Size { @flights.size - @queued_count }

pub fn Roster.is_waiting(self, ticket: Ticket) -> Bool {
  claim result == (@wait_of(ticket) is not none)

  @waits.has(ticket)
}

pub fn Roster.is_queued(self, attempt: Attempt) -> Bool { @flights.get(attempt)?.is_queued == true }

// Returns the work that a request for this key would join, which may be queued.
pub fn Roster.open_work(self, key: K) -> Attempt? { @open.get(key) }

// Returns an attempt's key, unless the attempt has ended or been invalidated.
pub fn Roster.open_key(self, attempt: Attempt) -> K? {
  flight = try @flights.get(attempt)
  if @open.get(flight.key) == attempt { flight.key } else { none }
}

// Returns the requests that are waiting for an attempt, in the order that they arrived.
pub fn Roster.tickets_of(self, attempt: Attempt) -> List<Ticket> {
  claim every ticket: Ticket { result.has(ticket) == (@wait_of(ticket)?.attempt == attempt) }
  claim every j in 0..result.size {
    every i in 0..j { result[i] < result[j] }
  }

  flight = @flights.get(attempt) else return []
  flight.tickets.keys().sorted()
}

// Returns the earliest deadline, and whose it is. A tie goes to the request that arrived first.
pub fn Roster.first_timer(self) -> (MonotonicTime, Ticket)? {
  claim if result is some((time, ticket)) {
    @wait_of(ticket) is some(wait) and wait.deadline == time
  }

  claim every ticket: Ticket {
    if @wait_of(ticket) is some(wait) and wait.deadline is some(time) {
      result is some(first) and first <= (time, ticket)
    }
  }

  @timers.first()?.key
}

pub fn Roster.issue_ticket(edit self) -> Ticket {
  ticket = @next_ticket
  @next_ticket = Ticket(successor(Int(ticket)))
  ticket
}

// Adds a waiter to the key's open work. If there was none, the new work is queued, unless it may
// start, and then it's returned too.
pub fn Roster.join(
  edit self,
  key: K,
  take waiter: W,
  deadline: MonotonicTime?,
  priority: Int,
  may_start: Bool,
) -> (Ticket, Work<K>?) {
  spec joins = (old self).open_work(key) else old @next_attempt
  spec is_new = (old self).open_work(key) is none

  claim result.0 == old @next_ticket and Int(@next_ticket) == Int(old @next_ticket) + 1
  claim result.1 == if is_new and may_start { some(Work { attempt: joins, key }) } else { none }
  claim Int(@next_attempt) == Int(old @next_attempt) + if is_new { 1 } else { 0 }
  claim identical(
    @wait_of(result.0),
    some(Wait { waiter: old waiter, attempt: joins, deadline, priority }),
  )
  claim every other: Ticket {
    other == result.0 or identical(@wait_of(other), (old self).wait_of(other))
  }

  claim every other: Attempt {
    @key_of(other) == if other == joins { some(key) } else { (old self).key_of(other) }
  }

  claim every other: K {
    @open_work(other) == if other == key { some(joins) } else { (old self).open_work(other) }
  }

  claim every other: Attempt {
    @is_queued(other)
      == if is_new and other == joins { not may_start } else { (old self).is_queued(other) }
  }

  claim @work_count() == (old self).work_count() + if is_new and may_start { 1 } else { 0 }
  claim @queued_count == old @queued_count + if is_new and not may_start { 1 } else { 0 }

  ticket = @issue_ticket()
  joined = @open.get(key)
  attempt = joined else @next_attempt
  if joined is none {
    @next_attempt = Attempt(successor(Int(attempt)))
    @open[key] = attempt
    @flights[attempt] = Flight { key, tickets: Set(), is_queued: not may_start }
    if not may_start { @queued_count += 1 }
  }

  edit flight = @flights[attempt]
  flight.tickets.add(ticket)
  if flight.is_queued { _ = @queue.put(turn(priority, attempt, ticket), ()) }
  @waits[ticket] = Wait { waiter, attempt, deadline, priority }
  if deadline is some(time) { _ = @timers.put((time, ticket), ()) }
  (ticket, if joined is none and may_start { Work { attempt, key } } else { none })
}

// Starts the work that's first in the queue, and returns it.
pub fn Roster.start_next(edit self) -> Work<K> {
  proved require @queued_count > 0
  claim (old self).is_queued(result.attempt) and @key_of(result.attempt) == result.key
  claim @open_work(result.key) == result.attempt
  claim every other: Attempt {
    @is_queued(other) == (other != result.attempt and (old self).is_queued(other))
  }

  claim every other: Attempt {
    if @is_queued(other) { @outranks(result.attempt, other) }
  }

  claim @has_same_waits_as(old self)
  claim @queued_count == old @queued_count - 1 and @work_count() == (old self).work_count() + 1

  (_, attempt, _) = @queue.first()?.key else never
  edit flight = @flights[attempt]
  for ticket in flight.tickets {
    invariant @queue.is_valid()
    invariant every entry in @queue.entries() {
      @waits.get(entry.key.2) is some(wait)
        and entry.key == turn(wait.priority, wait.attempt, entry.key.2)
        and (old self).is_queued(wait.attempt)
        and (wait.attempt != attempt or _rest.has(entry.key.2))
    }

    invariant every other, wait in @waits {
      if wait.attempt != attempt and (old self).is_queued(wait.attempt) {
        @queue.has(turn(wait.priority, wait.attempt, other))
      }
    }

    _ = @queue.remove(turn(@waits[ticket].priority, attempt, ticket))
  }

  flight.is_queued = false
  @queued_count -= 1
  Work { attempt, key: flight.key }
}

// Removes a waiter and returns it. If it was the last, its work is removed, and is returned too if
// it had started.
pub fn Roster.leave(edit self, ticket: Ticket) -> (W, Work<K>?) {
  proved require @is_waiting(ticket)
  claim (old self).wait_of(ticket) is some(wait) and identical(result.0, wait.waiter)
  claim every other: Ticket {
    @is_waiting(other) == (other != ticket and (old self).is_waiting(other))
  }

  claim @has_only_shrunk_since(old self) and @has_started_nothing_since(old self)
  claim if result.1 is some(work) {
    (old self).key_of(work.attempt) == work.key
      and (old self).wait_of(ticket)?.attempt == work.attempt
  }

  claim every other: Attempt {
    (result.1?.attempt == other) == ((old self).is_running(other) and @key_of(other) is none)
  }

  claim @waiter_count() == (old self).waiter_count() - 1

  Wait { waiter, attempt, deadline, priority } = @waits.swap_remove(ticket) else never
  if deadline is some(time) { _ = @timers.remove((time, ticket)) }
  edit joined = @flights[attempt]
  joined.remove(ticket)
  if joined.is_queued { _ = @queue.remove(turn(priority, attempt, ticket)) }
  if not joined.tickets.is_empty() { return (waiter, none) }

  flight = @flights.swap_remove(attempt) else never

  // If this work was invalidated, its key may have newer work by now.
  if @open.get(flight.key) == attempt { @open.swap_remove(flight.key) }
  if not flight.is_queued { return (waiter, Work { attempt, key: flight.key }) }

  @queued_count -= 1
  (waiter, none)
}

// A set keeps its room, so one patient waiter could hold the memory of a whole crowd that has left.
// Shrinking only once three quarters have gone keeps the average cost of a removal constant.
fn Flight.remove(edit self, ticket: Ticket) {
  @peak = max(@peak, @tickets.size)
  @tickets.swap_remove(ticket)
  if @tickets.size < @peak / 4 {
    @tickets.shrink_to_fit()
    @peak = @tickets.size
  }
}

// Closes the key's work to new requests, if it has started. Queued work has read nothing stale.
pub fn Roster.invalidate(edit self, key: K) {
  spec was_open = (old self).open_work(key)
  spec was_queued = was_open is some(attempt) and (old self).is_queued(attempt)

  claim @open_work(key) == if was_queued { was_open } else { none }
  claim every other: K {
    other == key or @open_work(other) == (old self).open_work(other)
  }

  if @open.get(key) is some(attempt) and not @is_queued(attempt) { @open.swap_remove(key) }
}

// Starting over would revive old tickets and attempts. At a billion a second, this lasts 292 years.
fn successor(number: Int) -> Int {
  claim before numbers_ran_out() { number == Int.max_value() }

  number.checked_add(1) else numbers_ran_out()
}

fn numbers_ran_out() -> never { panic("2^63 requests were made") }

// The claims are written in terms of these definitions, which are never compiled.

pub spec fn Roster.wait_of(self, ticket: Ticket) -> Wait<W>? { @waits.get(ticket) }

// Returns an attempt's key, or none if it's neither under way nor queued.
pub spec fn Roster.key_of(self, attempt: Attempt) -> K? { @flights.get(attempt)?.key }

pub spec fn Roster.is_running(self, attempt: Attempt) -> Bool {
  @key_of(attempt) is not none and not @is_queued(attempt)
}

// Whether one piece of work should start before another. It has a waiter with a higher priority
// than all of the other's, or with as high a priority if it was asked for first.
pub spec fn Roster.outranks(self, first: Attempt, second: Attempt) -> Bool {
  outranks_among(@waits, first, second)
}

// This is only given the waits, so that a proof sees that starting work changes nobody's rank.
spec fn outranks_among<W: Owned>(
  waits: Map<Ticket, Wait<W>>,
  first: Attempt,
  second: Attempt,
) -> Bool {
  opaque
  any urgent: Ticket {
    waits.get(urgent) is some(best) and best.attempt == first and every other: Ticket {
      if waits.get(other) is some(wait) and wait.attempt == second {
        best.priority > wait.priority or (best.priority == wait.priority and first < second)
      }
    }
  }
}

pub spec fn Roster.tickets(self) -> [Ticket] { @waits.keys() }

pub spec fn Roster.attempts(self, is_queued: Bool) -> [Attempt] {
  @flights.keys().filter(attempt => @is_queued(attempt) == is_queued)
}

// Waiters and work may have gone, but what remains is as it was, and nothing has been added.
pub spec fn Roster.has_only_shrunk_since(self, before: Roster<K, W>) -> Bool {
  @next_ticket == before.next_ticket
    and @next_attempt == before.next_attempt
    and (every ticket: Ticket {
      @wait_of(ticket) is none or identical(@wait_of(ticket), before.wait_of(ticket))
    })
    and (every attempt: Attempt {
      @key_of(attempt) is none or @key_of(attempt) == before.key_of(attempt)
    })
    and every key: K {
      @open_work(key)
        == if before.open_work(key) is some(attempt) and @key_of(attempt) is not none {
          some(attempt)
        } else {
          none
        }
    }
}

// The work that remains is queued or under way as it was.
pub spec fn Roster.has_started_nothing_since(self, before: Roster<K, W>) -> Bool {
  @work_count() <= before.work_count()
    and @queued_count <= before.queued_count
    and every attempt: Attempt {
      @is_queued(attempt) == (before.is_queued(attempt) and @key_of(attempt) is not none)
    }
}

// Work may have started, but nothing else has changed.
pub spec fn Roster.has_same_waits_as(self, before: Roster<K, W>) -> Bool {
  @next_ticket == before.next_ticket
    and @next_attempt == before.next_attempt
    and identical(@waits, before.waits)
    and identical(@open, before.open)
    and every attempt: Attempt { @key_of(attempt) == before.key_of(attempt) }
}

// Work is under way or queued exactly when somebody is waiting for it.
pub proof fn work_is_wanted<K: Key + Copy + Owned, W: Owned>(
  roster: Roster<K, W>,
  attempt: Attempt,
) {
  claim (roster.key_of(attempt) is not none)
    == any ticket: Ticket { roster.wait_of(ticket)?.attempt == attempt }
}
