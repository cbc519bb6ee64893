// A caching proxy whose clients are tasks. However many of them miss the cache at once, the origin
// server is asked once. With limits, only so many pages are fetched at a time, and a client that
// finds no room in the queue gets `:overloaded`.
import singleflight { Actions, Attempt, Completion, Coordinator, Limits, Outcome, Ticket, Work }
import sorted { SortedMap }
import tasks { Notify }

pub port Origin {
  fetch(path: Str) within 30s -> page(Text) | down
}

pub type FetchError = down | no_answer
pub type Reply = Outcome<Text, FetchError>

// Runs `clients`, which may call `get` and `purge` from any number of tasks.
pub fn serve<T: Owned>(clients: fn() -> T) -> T {
  // Only the work limit may hold a fetch back. By default, a pool has a limit of its own.
  tasks.cancel_when(
    clients,
    () => tasks.workers(
      max_tasks: tasks.unlimited,
      next_fetch,
      job => fetch(job.work, job.abandoned),
    ),
  )
}

pub fn get(path: Str, patience: Duration) -> Reply {
  wake = Notify.new()
  ticket = match Proxy.look_up(path, wake, Clock.monotonic() + patience) {
    :hit(page) => return :ok(page)
    :miss(ticket) => ticket
  }

  waiting = Waiting { ticket }

  // Each client keeps its own timer, so no task has to watch `next_deadline`. When it runs out,
  // `collect` reports the time, which starts queued work in any place that the client has freed.
  _ = wake.wait_until(patience, () => Proxy.has_reply(ticket))
  reply = Proxy.collect(ticket)
  waiting.cancel_cleanup()
  reply
}

pub fn purge(path: Str) { Proxy.purge(path) }

// A panic or a limit can stop a task at any wait, and the coordinator still has to hear of it.
// Otherwise work would go on for nobody, or new clients would keep joining a fetch that's dead.
unique type Waiting { ticket: Ticket } cleanup Proxy.forget(ticket)
unique type Fetching { work: Work<Text> } cleanup Proxy.complete(work, :failed(:no_answer))

// This is woken when work starts, and when a fetch ends and so makes room.
const may_fetch = Notify.new()

fn next_fetch() -> tasks.Next<Job> { may_fetch.wait_for_item(() => Proxy.take_work()) }

fn fetch(work: Work<Text>, abandoned: Notify) {
  fetching = Fetching { work }
  answer = tasks.cancel_when(
    () => Origin.fetch(work.key),
    () => {
      _ = abandoned.wait_until(test: () => not Proxy.is_wanted(work.attempt))
    },
  )

  // There's no need to check for abandoned work here, since the coordinator ignores it.
  Proxy.complete(work, match answer {
    :page(text) => :ok(text)
    :down => :failed(:down)
    :timed_out | :canceled | :malformed | :cut_short(_) => :failed(:no_answer)
  })

  fetching.cancel_cleanup()
}

pub shared port Proxy = State {
  look_up,
  has_reply,
  collect,
  forget,
  purge,
  take_work,
  is_wanted,
  complete,
}

pub type Lookup = hit(Frozen<Text>) | miss(Ticket)

// Each fetch has its own Notify, so that abandoning one doesn't wake all the others.
pub data Job { work: Work<Text>, abandoned: Notify }

// A waiter is the Notify that wakes its client.
pub type State {
  flights: Coordinator<Text, Notify, Text, FetchError>,
  work_limit: Int?,
  cache: Map<Text, Frozen<Text>> = Map(),
  // The fetches that the origin has. Abandoned work gives up its place in `flights` at once, but
  // its fetch may take a while to stop, and stays here until it has.
  fetching: Set<Attempt> = Set(),
  // Started work that's waiting for room in `fetching`. No request here has a priority, so attempts
  // start in the order of their numbers.
  ready: SortedMap<Attempt, Job> = SortedMap.new(),
  wanted: Map<Attempt, Notify> = Map(),
  replies: Map<Ticket, Reply> = Map(),
}

pub fn State.new(limits: Limits? = none) -> State {
  State { flights: Coordinator.new(limits), work_limit: limits?.work }
}

fn State.carry_out(edit self, take actions: Actions<Text, Notify, Text, FetchError>) {
  for work in actions.abandon {
    abandoned = @wanted.swap_remove(work.attempt) else panic("only started work is abandoned")
    abandoned.wake_all()
    _ = @ready.remove(work.attempt)
  }

  for work in actions.start {
    abandoned = Notify.new()
    @wanted[work.attempt] = abandoned
    _ = @ready.put(work.attempt, Job { work, abandoned })
    may_fetch.wake_all()
  }

  for delivery in actions.deliver {
    @replies[delivery.ticket] = delivery.outcome
    delivery.waiter.wake_all()
  }
}

fn State.look_up(edit self, path: Str, wake: Notify, deadline: MonotonicTime) -> Lookup {
  if @cache.get(path) is some(page) { return :hit(page) }
  (ticket, actions) = @flights.request(path, wake, deadline, Clock.monotonic())
  @carry_out(actions)
  :miss(ticket)
}

fn State.has_reply(self, ticket: Ticket) -> Bool { @replies.has(ticket) }

// Canceling does no harm if the outcome is already in, and otherwise it brings one.
fn State.collect(edit self, ticket: Ticket) -> Reply {
  @carry_out(@flights.cancel(ticket, Clock.monotonic()))
  @replies.swap_remove(ticket) else panic("every waiter gets an outcome")
}

// Unlike `collect`, this is safe to repeat, as a cleanup has to be.
fn State.forget(edit self, ticket: Ticket) {
  @carry_out(@flights.cancel(ticket, Clock.monotonic()))
  @replies.swap_remove(ticket)
}

fn State.purge(edit self, path: Str) {
  @cache.swap_remove(path)
  @carry_out(@flights.invalidate(path, Clock.monotonic()))
}

fn State.take_work(edit self) -> Job? {
  if @work_limit is some(limit) and @fetching.size >= limit { return none }

  // A client may be out of time and not have woken yet, and nothing should be fetched for it.
  @carry_out(@flights.tick(Clock.monotonic()))
  next = try @ready.pop_first()
  @fetching.add(next.key)
  next.value
}

fn State.is_wanted(self, attempt: Attempt) -> Bool { @wanted.has(attempt) }

fn State.complete(edit self, work: Work<Text>, take completion: Completion<Text, FetchError>) {
  // A page that was purged while it was being fetched may be stale, so it isn't cached.
  if completion is :ok(page) and @flights.current_attempt(work.key) == work.attempt {
    @cache[work.key] = Frozen.of(page)
  }

  // If its last waiter has just run out of time, this call lists the work as abandoned.
  @carry_out(@flights.complete(work.attempt, completion, Clock.monotonic()))
  @wanted.swap_remove(work.attempt)
  @fetching.swap_remove(work.attempt)
  may_fetch.wake_all()
}
