// Merges concurrent requests for the same key into one piece of work, and gives each waiter exactly
// one outcome.
//
// A Coordinator runs nothing itself. You tell it what happened, and it returns the Actions that you
// should carry out.
//
// Each call that reports an event is also given the time, and begins by timing out the waiters
// whose deadlines have been reached, and ending the pauses that are over. So a late timer never
// lets a result beat a deadline, and a deadline wins a tie with any other event. Otherwise events
// count in the order that they're reported. A call ends by starting queued work in the places that
// are free.

pub module

part rules, step

import ./pauses { Pauses }
import ./roster { Roster }

pub type Ticket = roster.Ticket
pub type Attempt = roster.Attempt
pub type Work<K: Owned> = roster.Work<K>

// How a piece of work ended.
pub type Completion<R: Owned, F: Owned> = ok(R) | failed(F)

// How a wait ended. A result or a failure is shared by its waiters, and isn't copied for each.
// A request is overloaded if it needed new work, and the queue limit left no room for that.
pub type Outcome<R: Owned, F: Owned> =
  | ok(Frozen<R>)
  | failed(Frozen<F>)
  | timed_out
  | canceled
  | overloaded

pub data Delivery<W: Owned, R: Owned, F: Owned> {
  ticket: Ticket,
  waiter: W,
  outcome: Outcome<R, F>,
}

// What you should do after a call. Each item is only ever returned once. Abandon before you start,
// since one call may abandon a key's work and start that key again.
pub data Actions<K: Owned, W: Owned, R: Owned, F: Owned> {
  abandon: List<Work<K>> = [],
  start: List<Work<K>> = [],
  deliver: List<Delivery<W, R, F>> = [],
}

// The most pieces of work that may be under way at once, and that may be queued. Neither counts
// waiters. With no queue limit, no request is refused.
pub type Limits { pub readonly work: Int, pub readonly queue: Int? }
  where work >= 1 and not (queue is some(room) and room < 0)

pub type LimitError = work_below_one | queue_below_zero

LimitError is Shown {
  fn text(self) -> Text {
    match self {
      :work_below_one => "the work limit must be 1 or more"
      :queue_below_zero => "the queue limit must be 0 or more"
    }
  }
}

pub fn Limits.new(work: Int, queue: Int? = none) -> Limits fails LimitError {
  claim fails == (work < 1 or (queue is some(room) and room < 0))
  claim if succeeds { result.work == work and result.queue == queue }

  if work < 1 { fail :work_below_one }
  if queue is some(room) and room < 0 { fail :queue_below_zero }
  Limits { work, queue }
}

// How long a key rests after its work fails. Meanwhile, its requests get that same failure.
pub type Pause { pub readonly length: Duration } where length > 0s

pub type PauseError = not_above_zero

PauseError is Shown {
  fn text(self) -> Text { "the pause must be longer than zero" }
}

pub fn Pause.new(length: Duration) -> Pause fails PauseError {
  claim fails == (length <= 0s)
  claim if succeeds { result.length == length }

  if length <= 0s { fail :not_above_zero }
  Pause { length }
}

// K is a key, W a waiter, R the work's result and F its failure.
pub type Coordinator<K: Key + Copy + Owned, W: Owned, R: Owned, F: Owned> {
  roster: Roster<K, W>,
  limits: Limits?,
  pauses: Pauses<K, F>,
}
  // This holds even before a call has filled its places, when the queue may be over its own limit.
  claim if @limits is some(limits) {
    @roster.work_count() <= limits.work
      and if limits.queue is some(room) {
        @roster.work_count() + @roster.queued_count <= limits.work + room
      }
  } else {
    @roster.queued_count == 0
  }
  // A paused key has no work to join, and the work that paused it has ended.
  claim every key: K {
    if @pauses.of(key) is some(paused) {
      @roster.open_work(key) is none
        and paused.attempt < @roster.next_attempt
        and @roster.key_of(paused.attempt) is none
    }
  }

// Without limits, all work starts as soon as it's asked for. Without a pause, a key's work may
// start again as soon as it has failed.
pub fn Coordinator.new(limits: Limits? = none, pause: Pause? = none) -> Coordinator<K, W, R, F> {
  claim result.pause_length() == pause?.length
  claim every key: K { result.pause_of(key) is none }

  Coordinator { roster: Roster.new(), limits, pauses: Pauses.new(pause?.length) }
}

// ---- Reporting what happened ----
//
// The claims of `step`, in step.stet, state the rules for every call. Each method here claims its
// own share of them, in terms that rules.stet defines. A claim that's marked as a hint adds no
// rule, and may look redundant, but without the hints `step`'s proof is slow or isn't found.
// `request`'s claims on open work and on deliveries stay written out for a like reason: as spec
// functions, the first slowed users' releases, and the second wasn't proved.

// Adds a waiter to the key's work, which is started or queued if need be. With no deadline, it
// waits as long as the work takes. If its deadline has been reached already, it times out and adds
// no work. Otherwise, if its key is paused, it gets that failure at once and adds none either. The
// priority only matters while the work is queued, where the highest starts first.
pub fn Coordinator.request(
  edit self,
  key: K,
  take waiter: W,
  deadline: MonotonicTime?,
  now: MonotonicTime,
  priority: Int = 0,
) -> (Ticket, Actions<K, W, R, F>) {
  spec before = old self
  spec request = Request { key, waiter: old waiter, deadline, priority }
  spec issued = result.0
  spec actions_taken = result.1

  // The request joins work, makes new work or is answered at once.
  claim is_placed_rightly(before, self, request, issued, now)

  // If it waits, its work is the key's open work. Any other open work stays open until it ends.
  claim every other: K {
    @open_work(other)
      == if other == key and @is_waiting(issued) {
        @wait_of(issued)?.attempt
      } else {
        before.open_work_left_in(self, other)
      }
  }

  // Each ticket gets its one outcome or is still waiting, and only deadlines end earlier waits.
  claim accounts_for_tickets(before, self, actions_taken.deliver, issued)
  claim every delivery in actions_taken.deliver {
    if before.wait_of(delivery.ticket) is some(wait) {
      identical(delivery.waiter, wait.waiter)
        and has_passed(wait.deadline, now)
        and delivery.outcome is :timed_out
    } else {
      identical(delivery.waiter, old waiter)
        and before.is_right_at_once(delivery.outcome, key, deadline, now)
    }
  }

  // Earlier work goes on if anyone still wants it, and is otherwise abandoned or dropped.
  claim keeps_wanted_work(before, self, now)
  claim abandons_what_ended(old @roster, @roster, actions_taken.abandon)
  claim every work in actions_taken.abandon { not before.is_wanted(work.attempt, now) }

  // Free places are filled, but joining starts nothing. Pauses only run out.
  claim fills_places(before, self, actions_taken.start)
  claim if before.is_only_joining(key, now) { actions_taken.start.is_empty() }
  claim only_pauses_ran_out(old @pauses, @pauses, now)

  // These are hints for `step`'s proof.
  claim takes_next_numbers(before, self, key, issued, now)
  claim keeps_timely_waits(before, self, now)
  claim if before.given_limits() is none {
    starts_only_new_work(before, self, key, issued, actions_taken.start, now)
  }

  var actions = @time_out(now)
  prove every other: K { @open_work(other) == before.joinable(other, now) }
  if @immediate_outcome(key, deadline, now) is some(outcome) {
    ticket = @roster.issue_ticket()
    actions.deliver.push(Delivery { ticket, waiter, outcome })
    actions.start = @fill_places()
    return (ticket, actions)
  }

  // New work only skips the queue if there's nothing in it to compete with.
  may_start = @roster.queued_count == 0 and @has_free_place()
  (ticket, started) = @roster.join(key, waiter, deadline, priority, may_start)
  actions.start = if started is some(work) { [work] } else { @fill_places() }
  (ticket, actions)
}

// Gives the result or the failure to all who are waiting for this attempt. An attempt that has
// already ended, or hasn't started, is ignored. With a pause, a failure that reaches a waiter
// pauses its key, unless the attempt was invalidated.
pub fn Coordinator.complete(
  edit self,
  attempt: Attempt,
  take completion: Completion<R, F>,
  now: MonotonicTime,
) -> Actions<K, W, R, F> {
  spec before = old self

  // The waits that end are the overdue ones, which time out, and those for this work, which get its
  // result or failure.
  claim only_departures(old @roster, @roster, result)
  claim ends_completed_waits(before, self, attempt, now)
  claim before.is_in_order(result.deliver, now)
  claim every delivery in result.deliver {
    if before.is_overdue(delivery.ticket, now) {
      delivery.outcome is :timed_out
    } else {
      passes_on(delivery.outcome, old completion)
    }
  }

  // This work is over, unless it's queued. Other work goes on if anyone still wants it.
  claim before.is_queued(attempt) or @key_of(attempt) is none
  claim every other: Attempt {
    other == attempt or (@key_of(other) is not none) == before.is_wanted(other, now)
  }

  // Work is abandoned if all of its waiters are out of time, even if it's this work.
  claim before.abandons_unwanted(result.abandon, now)
  claim before.abandons_in_order(result.abandon, now)

  // Free places are filled, and a failure may pause its key.
  claim fills_places(before, self, result.start)
  claim completion_pauses_rightly(before, self, attempt, old completion, now)

  // A repeated completion, or one from work that's abandoned or queued, does no more than a tick.
  claim if not before.is_running(attempt) { only_time_passed(before, self, result, now) }

  // This is a hint for `step`'s proof.
  claim result.start.size <= before.queued_count()

  if @roster.is_queued(attempt) { return @tick(now) }

  var actions = @time_out(now)
  spec on_time = @roster
  spec pauses_left = @pauses
  spec timeouts = actions
  outcome = shared_outcome(completion)
  key_to_pause = @key_to_pause(attempt, outcome)
  tickets = @roster.tickets_of(attempt)
  prove if tickets.size > 0 {
    @wait_of(tickets[0])?.attempt == attempt and before.is_running(attempt)
  }

  for done, ticket in tickets {
    invariant only_departures(old @roster, @roster, actions)
    invariant @roster.has_only_shrunk_since(on_time)
    invariant @roster.has_started_nothing_since(old @roster)
    invariant identical(@pauses, pauses_left)
    invariant actions.abandon == timeouts.abandon
    invariant every other: Ticket {
      @is_waiting(other) == (on_time.is_waiting(other) and not tickets[..done].has(other))
    }

    invariant every other: Attempt {
      other == attempt or @roster.key_of(other) == on_time.key_of(other)
    }

    invariant every delivery in actions.deliver {
      if on_time.is_waiting(delivery.ticket) {
        identical(delivery.outcome, outcome)
      } else {
        delivery.outcome is :timed_out
      }
    }

    invariant before.is_in_order(actions.deliver, now)
    invariant every delivery in actions.deliver {
      before.is_overdue(delivery.ticket, now) or (done > 0 and delivery.ticket <= tickets[done - 1])
    }

    (waiter, _) = @roster.leave(ticket)
    actions.deliver.push(Delivery { ticket, waiter, outcome })
  }

  prove @key_of(attempt) is none by { roster.work_is_wanted(@roster, attempt) }
  prove every ticket: Ticket {
    @is_waiting(ticket)
      == (on_time.is_waiting(ticket) and on_time.wait_of(ticket)?.attempt != attempt)
  }

  if key_to_pause is some(key) and outcome is :failed(failure) {
    @pauses.begin(key, pauses.Paused { failure, attempt, since: now })
  }

  actions.start = @fill_places()
  actions
}

// Ends one wait with `:canceled`. A ticket that already has its outcome is ignored.
pub fn Coordinator.cancel(edit self, ticket: Ticket, now: MonotonicTime) -> Actions<K, W, R, F> {
  spec before = old self

  // The waits that end are the overdue ones, which time out, and this one.
  claim only_departures(old @roster, @roster, result)
  claim before.is_in_order(result.deliver, now)
  claim every other: Ticket {
    @is_waiting(other)
      == (other != ticket and before.is_waiting(other) and not before.is_overdue(other, now))
  }

  claim every delivery in result.deliver {
    if before.is_overdue(delivery.ticket, now) {
      delivery.outcome is :timed_out
    } else {
      delivery.outcome is :canceled
    }
  }

  // Work is abandoned only if all of its waiters are leaving.
  claim abandons_what_ended(old @roster, @roster, result.abandon)
  claim every work in result.abandon { before.are_all_leaving(work.attempt, ticket, now) }
  claim before.abandons_in_order(result.abandon, now)

  // Free places are filled, and pauses only run out.
  claim fills_places(before, self, result.start)
  claim only_pauses_ran_out(old @pauses, @pauses, now)

  // This is a hint for `step`'s proof.
  claim result.start.size <= before.queued_count()

  var actions = @time_out(now)
  if @roster.is_waiting(ticket) {
    // All that's listed so far came of deadlines, and this waiter still had time.
    prove every delivery in actions.deliver { before.is_overdue(delivery.ticket, now) }
    prove every work in actions.abandon { before.are_all_ahead(work.attempt, ticket, now) }

    @give_up(ticket, :canceled, edit actions)
  }

  // The cancellation is accounted for here, and filling places changes no wait.
  prove only_departures(old @roster, @roster, actions)
  prove abandons_what_ended(old @roster, @roster, actions.abandon)
  prove every work in actions.abandon { @key_of(work.attempt) is none }
  prove every work in actions.abandon { before.are_all_leaving(work.attempt, ticket, now) }
  prove @roster.has_started_nothing_since(old @roster)
  prove before.is_in_order(actions.deliver, now)
  prove before.abandons_in_order(actions.abandon, now)

  actions.start = @fill_places()
  actions
}

// Makes the next request for this key start afresh, even if the key was paused. Those who are
// already waiting stay with their work, and get its result. Work that's still queued isn't
// affected.
pub fn Coordinator.invalidate(edit self, key: K, now: MonotonicTime) -> Actions<K, W, R, F> {
  spec before = old self

  // The key's pause ends, and its work is closed to requests if it has started.
  claim invalidation_ends_pause(old @pauses, @pauses, key, now)
  claim every other: K {
    @open_work(other)
      == if other == key and before.current_attempt(key) is not none {
        none
      } else {
        before.open_work_left_in(self, other)
      }
  }

  // As in any call, timeouts may end work, and free places are filled.
  claim abandons_what_ended(old @roster, @roster, result.abandon)
  claim fills_places(before, self, result.start)

  // This is a hint for `step`'s proof.
  claim result.start.size <= before.queued_count()

  var actions = @time_out(now)
  prove every other: K { @open_work(other) == before.open_work_left_in(self, other) }
  @roster.invalidate(key)
  @pauses.end(key)
  prove @roster.has_started_nothing_since(old @roster)
  actions.start = @fill_places()
  actions
}

// Reports the time, and nothing else. The waiters whose deadlines have been reached time out,
// earliest first, and queued work starts in any places that this frees.
pub fn Coordinator.tick(edit self, now: MonotonicTime) -> Actions<K, W, R, F> {
  claim terminates
  claim only_time_passed(old self, self, result, now)
  claim fills_places(old self, self, result.start)

  // Work goes on just if anyone still wants it.
  claim every attempt: Attempt {
    (@key_of(attempt) is not none) == (old self).is_wanted(attempt, now)
  }

  // This is a hint for `step`'s proof.
  claim result.start.size <= (old self).queued_count()

  var actions = @time_out(now)
  actions.start = @fill_places()
  actions
}

// ---- Asking what's outstanding ----

// Says when to call `tick`, if nothing else happens first. Any call may change it.
pub fn Coordinator.next_deadline(self) -> MonotonicTime? {
  claim never panics
  claim every now: MonotonicTime {
    has_passed(result, now) == any ticket: Ticket { @is_overdue(ticket, now) }
  }

  @roster.first_timer()?.0
}

// Returns the key's attempt that's under way and hasn't been invalidated, as of the last report. A
// later request joins it only if one of its waiters still has time by then.
//
// If you keep a cache, ask this before you call `complete`, and only store the result of the
// current attempt. Any other may be stale.
pub fn Coordinator.current_attempt(self, key: K) -> Attempt? {
  claim if result is some(attempt) {
    @key_of(attempt) == key and any ticket: Ticket { @wait_of(ticket)?.attempt == attempt }
  }

  claim result
    == if @open_work(key) is some(attempt) and @is_running(attempt) { some(attempt) } else { none }

  attempt = try @roster.open_work(key)
  if @roster.is_queued(attempt) { none } else { attempt }
}

pub fn Coordinator.is_waiting(self, ticket: Ticket) -> Bool { @roster.is_waiting(ticket) }

// The number of requests that have no outcome yet.
pub fn Coordinator.waiter_count(self) -> Size {
  spec tickets = @roster.tickets()

  // It's the size of a list that has each waiting ticket once, and no other.
  claim result == tickets.size
    and every ticket: Ticket { tickets.count_of(ticket) == one_if(@is_waiting(ticket)) }

  @roster.waiter_count()
}

// The number of attempts that are under way.
pub fn Coordinator.work_count(self) -> Size {
  spec attempts = @roster.attempts(is_queued: false)

  // It's the size of a list that has each running attempt once, and no other.
  claim result == attempts.size
    and every attempt: Attempt { attempts.count_of(attempt) == one_if(@is_running(attempt)) }

  @roster.work_count()
}

// The number of pieces of work that are waiting for a place.
pub fn Coordinator.queued_count(self) -> Size {
  spec attempts = @roster.attempts(is_queued: true)

  // It's the size of a list that has each queued attempt once, and no other.
  claim result == attempts.size
    and every attempt: Attempt { attempts.count_of(attempt) == one_if(@is_queued(attempt)) }

  @roster.queued_count
}

// ---- Private helpers ----

// Every report begins with this.
fn Coordinator.time_out(edit self, now: MonotonicTime) -> Actions<K, W, R, F> {
  claim terminates
  claim only_time_passed(old self, self, result, now)
  claim @roster.has_started_nothing_since(old @roster)
  claim if not (old self).has_overdue(now) { identical(@roster, old @roster) }
  claim every attempt: Attempt {
    (@key_of(attempt) is not none) == (old self).is_wanted(attempt, now)
  } by {
    roster.work_is_wanted(@roster, attempt)
  }

  var actions = Actions<K, W, R, F> {}
  while @roster.first_timer() is some((deadline, ticket)) and deadline <= now {
    decreases @waiter_count()
    invariant only_departures(old @roster, @roster, actions)
    invariant @roster.has_started_nothing_since(old @roster)
    invariant if not (old self).has_overdue(now) { identical(@roster, old @roster) }
    invariant every work in actions.abandon { not (old self).is_wanted(work.attempt, now) }
    invariant abandons_what_ended(old @roster, @roster, actions.abandon)
    invariant every delivery in actions.deliver { delivery.outcome is :timed_out }
    invariant every other: Ticket {
      if (old self).is_waiting(other) and not (old self).is_overdue(other, now) {
        @is_waiting(other)
      }
    }

    invariant (old self).is_in_order(actions.deliver, now)
    invariant (old self).abandons_in_order(actions.abandon, now)
    invariant every gone: Ticket {
      every other: Ticket {
        if (old self).is_waiting(gone) and not @is_waiting(gone) and @is_waiting(other) {
          (old self).is_ahead(gone, other, now)
        }
      }
    }

    // The first timer's waiter is ahead of all the others who remain.
    prove every other: Ticket {
      if other != ticket and @is_waiting(other) { (old self).is_ahead(ticket, other, now) }
    }

    // And it's behind all the waiters of the work that has been abandoned so far.
    prove every work in actions.abandon { (old self).are_all_ahead(work.attempt, ticket, now) }

    @give_up(ticket, :timed_out, edit actions)
  }

  @pauses.end_due(now)
  actions
}

// Ends a wait before its work has finished. If nobody else wants the work, it's abandoned, or just
// dropped if it hadn't started.
fn Coordinator.give_up(
  edit self,
  ticket: Ticket,
  take outcome: Outcome<R, F>,
  edit actions: Actions<K, W, R, F>,
) {
  proved require @is_waiting(ticket)

  (waiter, unwanted) = @roster.leave(ticket)
  actions.deliver.push(Delivery { ticket, waiter, outcome })
  if unwanted is some(work) { actions.abandon.push(work) }
}

// Every report ends with this, so that its own event has a say in what starts.
fn Coordinator.fill_places(edit self) -> List<Work<K>> {
  claim @roster.has_same_waits_as(old @roster)
  claim fills_places(old self, self, result)
  claim @work_count() == (old self).work_count() + result.size
  claim @queued_count() == (old self).queued_count() - result.size

  var started = List<Work<K>>()
  while @roster.queued_count > 0 and @has_free_place() {
    decreases @roster.queued_count
    invariant @roster.has_same_waits_as(old @roster)
    invariant @roster.work_count() == (old @roster).work_count() + started.size
    invariant @roster.queued_count == (old @roster).queued_count - started.size
    invariant if @limits is some(limits) { @roster.work_count() <= limits.work }
    invariant every attempt: Attempt {
      attempt_count(started, attempt) + one_if(@roster.is_queued(attempt))
        == one_if((old self).is_queued(attempt))
    }

    invariant every work in started {
      (old self).is_queued(work.attempt)
        and not @roster.is_queued(work.attempt)
        and @roster.open_work(work.key) == work.attempt
    }

    invariant starts_in_order(@roster, started)

    work = @roster.start_next()

    // It was still queued when each of the others started.
    prove every earlier in started { @roster.outranks(earlier.attempt, work.attempt) }

    started.push(work)
  }

  prove every work in started {
    any ticket: Ticket { @wait_of(ticket)?.attempt == work.attempt }
  } by {
    roster.work_is_wanted(@roster, work.attempt)
  }

  started
}

fn Coordinator.has_free_place(self) -> Bool {
  limits = @limits else return true
  @roster.work_count() < limits.work
}

// Returns the outcome for a request that mustn't wait at all.
fn Coordinator.immediate_outcome(
  self,
  key: K,
  deadline: MonotonicTime?,
  now: MonotonicTime,
) -> Outcome<R, F>? {
  if deadline is some(time) and time <= now { return :timed_out }
  if @pauses.failure_of(key) is some(failure) { return :failed(failure) }
  if @is_full() and @roster.open_work(key) is none { :overloaded } else { none }
}

// Places that this call's timeouts have freed aren't filled yet, so they count as room too.
fn Coordinator.is_full(self) -> Bool {
  limits = @limits else return false
  queue_limit = limits.queue else return false

  // The sum of the limits could overflow.
  @roster.work_count() + @roster.queued_count - limits.work >= queue_limit
}

// Invalidated work pauses nothing, since later requests mustn't get its answer. Nor does work that
// has ended, which includes any whose last waiter has just timed out.
fn Coordinator.key_to_pause(self, attempt: Attempt, outcome: Outcome<R, F>) -> K? {
  if @pauses.length is none or outcome is not :failed(_) { return none }
  @roster.open_key(attempt)
}

fn shared_outcome<R: Owned, F: Owned>(take completion: Completion<R, F>) -> Outcome<R, F> {
  match take completion {
    :ok(value) => :ok(Frozen.of(value))
    :failed(failure) => :failed(Frozen.of(failure))
  }
}
