// A caching proxy whose clients are tasks. However many of them miss the cache at once, the origin
// server is asked once. With limits, only so many pages are fetched at a time, and a client that
// finds no room in the queue gets `:overloaded`.
import singleflight { Actions, Attempt, Completion, Coordinator, Limits, Outcome, Ticket, Work }
import sorted { SortedMap }
import tasks { Notify }

pub port Origin {
  fetch(path: Str) within 30s -> page(Text) | down
}

pub type FetchError = down | no_answer
pub type Reply = Outcome<Text, FetchError>

// Runs `clients`, which may call `get` and `purge` from any number of tasks.
pub fn serve<T: Owned>(clients: fn() -> T) -> T {
  // Only the work limit may hold a fetch back. By default, a pool has a limit of its own.
  tasks.cancel_when(
    clients,
    () => tasks.workers(max_tasks: tasks.unlimited, next_job, job => run(job)),
  )
}

pub fn get(path: Str, patience: Duration) -> Reply {
  wake = Notify.new()
  ticket = match Proxy.look_up(path, wake, Clock.monotonic() + patience) {
    :hit(page) => return :ok(page)
    :miss(ticket) => ticket
  }

  on_stop = LeaveOnStop { ticket }

  // Each client keeps its own timer, so no task has to watch `next_deadline`. When it runs out,
  // `leave` reports the time, which starts queued work in any place that the client has freed.
  _ = wake.wait_until(patience, () => Proxy.has_reply(ticket))
  reply = Proxy.leave(ticket) else panic("every waiter gets an outcome")
  on_stop.cancel_cleanup()
  reply
}

pub fn purge(path: Str) { Proxy.purge(path) }

// A panic or a limit can stop a task at any wait, and the coordinator still has to hear of it.
// Otherwise work would go on for nobody, or new clients would keep joining a fetch that's dead.
unique type LeaveOnStop { ticket: Ticket } cleanup Proxy.leave(ticket)
unique type FailOnStop { work: Work<Text> } cleanup Proxy.complete(work, :failed(:no_answer))

// This is woken when work starts, and when a fetch ends and so makes room.
const may_fetch = Notify.new()

fn next_job() -> tasks.Next<Job> { may_fetch.wait_for_item(() => Proxy.take_job()) }

// Asks the origin for a page, and stops early if the work is abandoned.
fn run(job: Job) {
  work = job.work
  on_stop = FailOnStop { work }
  answer = tasks.cancel_when(
    () => Origin.fetch(work.key),
    () => {
      _ = job.wake.wait_until(test: () => Proxy.is_abandoned(work.attempt))
    },
  )

  // There's no need to check for abandoned work here, since the coordinator ignores it.
  Proxy.complete(work, match answer {
    :page(text) => :ok(text)
    :down => :failed(:down)
    :timed_out | :canceled | :malformed | :cut_short(_) => :failed(:no_answer)
  })

  on_stop.cancel_cleanup()
}

pub shared port Proxy = State { look_up, has_reply, leave, purge, take_job, is_abandoned, complete }

pub type Lookup = hit(Frozen<Text>) | miss(Ticket)

// What a worker needs for one fetch.
pub data Job { work: Work<Text>, wake: Notify }

// Each fetch has its own Notify, so that abandoning one doesn't wake all the others.
type Fetch { wake: Notify, is_abandoned: Bool = false }

// Work that `flights` starts is first in `ready`, and then in `at_origin`, and never in both.
pub type State {
  // A waiter is the Notify that wakes its client.
  flights: Coordinator<Text, Notify, Text, FetchError>,
  work_limit: Int?,
  cache: Map<Text, Frozen<Text>> = Map(),
  // The paths that are waiting for room at the origin. No request here has a priority, so attempts
  // start in the order of their numbers.
  ready: SortedMap<Attempt, Text> = SortedMap.new(),
  // The fetches that count against the work limit. Abandoned work gives up its place in `flights`
  // at once, but its fetch may take a while to stop, and stays here until it has.
  at_origin: Map<Attempt, Fetch> = Map(),
  // The outcomes that their clients haven't taken yet.
  replies: Map<Ticket, Reply> = Map(),
}

pub fn State.new(limits: Limits? = none) -> State {
  State { flights: Coordinator.new(limits), work_limit: limits?.work }
}

fn State.look_up(edit self, path: Str, wake: Notify, deadline: MonotonicTime) -> Lookup {
  if @cache.get(path) is some(page) { return :hit(page) }
  (ticket, actions) = @flights.request(path, wake, deadline, Clock.monotonic())
  @carry_out(actions)
  :miss(ticket)
}

fn State.has_reply(self, ticket: Ticket) -> Bool { @replies.has(ticket) }

// Ends a client's wait, and returns its reply. Canceling does no harm if the outcome is already in,
// and otherwise it brings one. A cleanup may repeat this call, which then returns none.
fn State.leave(edit self, ticket: Ticket) -> Reply? {
  @carry_out(@flights.cancel(ticket, Clock.monotonic()))
  @replies.swap_remove(ticket)
}

fn State.purge(edit self, path: Str) {
  @cache.swap_remove(path)
  @carry_out(@flights.invalidate(path, Clock.monotonic()))
}

// Moves the oldest work in `ready` to `at_origin`, if there's room.
fn State.take_job(edit self) -> Job? {
  if @work_limit is some(limit) and @at_origin.size >= limit { return none }

  // A client may be out of time and not have woken yet, and nothing should be fetched for it.
  @carry_out(@flights.tick(Clock.monotonic()))
  next = try @ready.pop_first()
  wake = Notify.new()
  @at_origin[next.key] = Fetch { wake }
  Job { work: Work { attempt: next.key, key: next.value }, wake }
}

fn State.is_abandoned(self, attempt: Attempt) -> Bool {
  @at_origin.get(attempt)?.is_abandoned == true
}

fn State.complete(edit self, work: Work<Text>, take completion: Completion<Text, FetchError>) {
  // A page that was purged while it was being fetched may be stale, so it isn't cached.
  if completion is :ok(page) and @flights.current_attempt(work.key) == work.attempt {
    @cache[work.key] = Frozen.of(page)
  }

  // If its last waiter has just run out of time, this call lists the work as abandoned, so the
  // fetch is only removed afterward.
  @carry_out(@flights.complete(work.attempt, completion, Clock.monotonic()))
  @at_origin.swap_remove(work.attempt)

  // If this fetch was abandoned, the work that took its place is already in `ready`. No start will
  // announce that work again, and it has only now got room.
  may_fetch.wake_all()
}

fn State.carry_out(edit self, take actions: Actions<Text, Notify, Text, FetchError>) {
  for work in actions.abandon { @abandon(work.attempt) }
  for work in actions.start {
    _ = @ready.put(work.attempt, work.key)
    may_fetch.wake_all()
  }

  for delivery in actions.deliver {
    @replies[delivery.ticket] = delivery.outcome
    delivery.waiter.wake_all()
  }
}

// Drops work that hasn't reached the origin, or else tells its fetch to stop.
fn State.abandon(edit self, attempt: Attempt) {
  if @ready.remove(attempt) is not none { return }
  edit fetch = @at_origin.get(attempt) else panic("only started work is abandoned")
  fetch.is_abandoned = true
  fetch.wake.wake_all()
}
