// Compares the package with a slow model that's written from SPEC.md and NOTES.md. The model keeps
// every request and attempt for good, in plain lists, and searches them for each answer.
import random
import singleflight {
  Actions, Attempt, Coordinator, Delivery, Event, Limits, Outcome, Pause, Ticket, Work,
}

// With only three keys, requests often meet.
type Page = home | news | shop

type Request {
  attempt: Int? = none,
  deadline: MonotonicTime?,
  waiter: Int,
  priority: Int,
  is_answered: Bool = false,
}

type Job {
  page: Page,
  has_started: Bool = false,
  is_invalidated: Bool = false,
  // Its failure and the end of its pause, until a call reaches that time.
  pause: (Text, MonotonicTime)? = none,
}

// A ticket is a position in requests, and an attempt is one in jobs.
type Model {
  work_limit: Int?,
  queue_limit: Int? = none,
  pause: Duration? = none,
  requests: List<Request> = [],
  jobs: List<Job> = [],
}

type Report = Event<Page, Int, Int, Text>
type Todo = Actions<Page, Int, Int, Text>

fn Model.waiting(self) -> List<Int> {
  List.filled_by(@requests.size, n => n).filter(n => not @requests[n].is_answered)
}

fn Model.wanted(self) -> List<Int> {
  List
    .filled_by(@jobs.size, n => n)
    .filter(job => @requests.any(each => each.attempt == job and not each.is_answered))
}

fn Model.running(self) -> List<Int> { @wanted().filter(job => @jobs[job].has_started) }

fn Model.queued(self) -> List<Int> { @wanted().filter(job => not @jobs[job].has_started) }

fn Model.open_job(self, page: Page) -> Int? {
  @wanted().first_where(job => @jobs[job].page == page and not @jobs[job].is_invalidated)
}

// No new request gets an answer from invalidated work, whether it failed before that or after.
fn Model.paused_with(self, page: Page) -> Text? {
  @jobs
    .filter(job => job.page == page and not job.is_invalidated)
    .filter_map(job => job.pause?.0)
    .first()
}

fn Model.answer(edit self, ticket: Int, outcome: Outcome<Int, Text>, edit todo: Todo) {
  @requests[ticket].is_answered = true
  todo.deliver.push(Delivery { ticket: Ticket(ticket), waiter: @requests[ticket].waiter, outcome })
}

fn Model.walk_away(edit self, ticket: Int, outcome: Outcome<Int, Text>, edit todo: Todo) {
  @answer(ticket, outcome, edit todo)
  if @requests[ticket].attempt is some(job) and @jobs[job].has_started and not @wanted().has(job) {
    todo.abandon.push(Work { attempt: Attempt(job), key: @jobs[job].page })
  }
}

// Returns each deadline that's still to be met, with its ticket, earliest first.
fn Model.deadlines(self) -> List<(MonotonicTime, Int)> {
  @waiting().filter_map(ticket => @requests[ticket].deadline.map(time => (time, ticket))).sorted()
}

fn Model.time_out(edit self, now: MonotonicTime, edit todo: Todo) {
  for (deadline, ticket) in @deadlines() {
    if deadline <= now { @walk_away(ticket, :timed_out, edit todo) }
  }
}

fn Model.priority_of(self, job: Int) -> Int? {
  @requests
    .filter(each => each.attempt == job and not each.is_answered)
    .map(each => each.priority)
    .max()
}

fn Model.most_urgent(self) -> Int? {
  highest = try @queued().filter_map(job => @priority_of(job)).max()
  @queued().first_where(job => @priority_of(job) == highest)
}

fn Model.fill(edit self, edit todo: Todo) {
  while @running().size != @work_limit and @most_urgent() is some(job) {
    @jobs[job].has_started = true
    todo.start.push(Work { attempt: Attempt(job), key: @jobs[job].page })
  }
}

fn Model.is_full(self) -> Bool {
  @work_limit is some(work) and @queue_limit is some(queue) and @wanted().size >= work + queue
}

fn Model.ask(edit self, page: Page, request: Request, now: MonotonicTime, edit todo: Todo) {
  ticket = @requests.size
  @requests.push(request)
  if request.deadline is some(time) and time <= now {
    @answer(ticket, :timed_out, edit todo)
  } else if @paused_with(page) is some(reason) {
    @answer(ticket, :failed(Frozen.of(reason)), edit todo)
  } else if @open_job(page) is some(job) {
    @requests[ticket].attempt = job
  } else if @is_full() {
    @answer(ticket, :overloaded, edit todo)
  } else {
    @requests[ticket].attempt = @jobs.size
    @jobs.push(Job { page })
  }
}

fn Model.report(edit self, event: Report, now: MonotonicTime) -> Todo {
  var todo = Todo {}
  @time_out(now, edit todo)
  for edit job in @jobs {
    if job.pause is some((_, end)) and end <= now { job.pause = none }
  }

  match event {
    :request(page, waiter, deadline) =>
      @ask(page, Request { deadline, waiter, priority: 0 }, now, edit todo)
    :request_with_priority(page, waiter, deadline, priority) =>
      @ask(page, Request { deadline, waiter, priority }, now, edit todo)
    :complete(attempt, completion) => if @running().has(Int(attempt)) {
      outcome: Outcome<Int, Text> = match completion {
        :ok(value) => :ok(Frozen.of(value))
        :failed(reason) => :failed(Frozen.of(reason))
      }

      for ticket in @waiting() {
        if @requests[ticket].attempt == Int(attempt) { @answer(ticket, outcome, edit todo) }
      }

      if completion is :failed(reason) and @pause is some(length) {
        @jobs[Int(attempt)].pause = (reason, now + length)
      }
    }
    :cancel(ticket) => if @waiting().has(Int(ticket)) {
      @walk_away(Int(ticket), :canceled, edit todo)
    }
    :invalidate(page) => for edit job in @jobs {
      if job.page == page and job.has_started { job.is_invalidated = true }
    }
    :tick => {}
  }

  @fill(edit todo)
  todo
}

// A Recent counts back from the first ticket or attempt that hasn't been issued yet, so it may name
// one that's unknown, live or over. The clock can stand still, or even go back.
type Recent = Int where 0 <= it <= 6
type Seconds = Int where -1 <= it <= 8
type Gap = Int where -1 <= it <= 2

type Move =
  | ask(Page, Seconds?)
  | urge(Page, Seconds?, Int)
  | finish(Recent)
  | break_down(Recent)
  | leave(Recent)
  | purge(Page)
  | idle

fn Model.event_for(self, move: Move, serial: Int, now: MonotonicTime) -> Report {
  match move {
    :ask(page, patience) => :request(page, serial, patience.map(seconds => now + seconds * 1s))
    :urge(page, patience, priority) =>
      :request_with_priority(page, serial, patience.map(seconds => now + seconds * 1s), priority)
    :finish(back) => :complete(Attempt(@jobs.size - back), :ok(serial))
    :break_down(back) => :complete(Attempt(@jobs.size - back), :failed("failure {serial}"))
    :leave(back) => :cancel(Ticket(@requests.size - back))
    :purge(page) => :invalidate(page)
    :idle => :tick
  }
}

fn expect_agreement(take empty: Model, moves: [(Gap, Move)]) {
  var model = take empty
  limits = model.work_limit.map(work => Limits(work, model.queue_limit))
  var flights =
    Coordinator<Page, Int, Int, Text>.new(limits, model.pause.map(length => Pause(length)))
  var now = MonotonicTime.distant_past() + 1h
  for serial, (gap, move) in moves {
    now += gap * 1s
    event = model.event_for(move, serial, now)
    step = flights.step(event, now)
    expect step.ticket
      == if move is :ask(_, _) | :urge(_, _, _) { Ticket(model.requests.size) } else { none }
    expect step.actions == model.report(event, now)

    flights = step.next
    expect flights.waiter_count() == model.waiting().size
    expect flights.work_count() == model.running().size
    expect flights.queued_count() == model.queued().size
    expect flights.next_deadline() == model.deadlines().first()?.0
    for page in Page.all {
      current = model.running().first_where(job => model.open_job(page) == job)
      expect flights.current_attempt(page) == current.map(job => Attempt(job))
    }

    for ticket, request in model.requests {
      expect flights.is_waiting(Ticket(ticket)) == not request.is_answered
    }
  }
}

test "it agrees with the model" (moves: List<(Gap, Move)>) {
  expect_agreement(Model { work_limit: none }, moves)
}

type WorkLimit = Int where 1 <= it <= 3
type QueueLimit = Int where 0 <= it <= 2

test "it agrees with the model under limits" (
  work_limit: WorkLimit,
  queue_limit: QueueLimit?,
  moves: List<(Gap, Move)>,
) {
  expect_agreement(Model { work_limit, queue_limit }, moves)
}

type PauseSeconds = Int where 1 <= it <= 6

test "it agrees with the model with a pause" (
  seconds: PauseSeconds,
  limits: (WorkLimit, QueueLimit?)?,
  moves: List<(Gap, Move)>,
) {
  expect_agreement(
    Model { work_limit: limits?.0, queue_limit: limits?.1, pause: seconds * 1s },
    moves,
  )
}

type MoveKind = finish | break_down | purge | leave | idle | ask_patiently | urge | ask

// What a long run's moves are drawn from.
data Mix {
  // Each kind of move, with its share of them.
  shares: List<(MoveKind, Size)>,
  // A completion counts back by less than this.
  attempts_back: Int,
  priorities: List<Int>,
  gaps: List<Gap>,
}

fn Mix.draw(self, count: Size, seed: u64) -> List<(Gap, Move)> {
  var rng = random.new(seed)
  kinds = @shares.flat_map(((kind, share)) => List.filled(share, kind))
  List<(Gap, Move)>.filled_by(count, _ => {
    page = Page.all[rng.below(3)]
    move: Move = match kinds[rng.below(kinds.size)] {
      :finish => :finish(rng.below(@attempts_back))
      :break_down => :break_down(rng.below(@attempts_back))
      :purge => :purge(page)
      :leave => :leave(rng.below(7))
      :idle => :idle
      :ask_patiently => :ask(page, none)
      :urge => :urge(page, rng.below(9), @priorities[rng.below(@priorities.size)])
      :ask => :ask(page, rng.below(9))
    }

    (@gaps[rng.below(@gaps.size)], move)
  })
}

// Several keys are often paused at once here, while the clock wanders both ways.
test "it agrees with the model over long runs of failures" {
  mix = Mix {
    shares: [
      (:finish, 1),
      (:break_down, 7),
      (:purge, 2),
      (:leave, 1),
      (:idle, 1),
      (:ask_patiently, 3),
      (:urge, 5),
    ],
    attempts_back: 4,
    priorities: [0, 1, 2],
    gaps: [-1, 0, 1, 2],
  }

  moves = mix.draw(300, seed: u64(each(0..10)))
  limits: (Int?, Int?) = each((none, none), (1, none), (1, 0), (2, 1))
  expect_agreement(
    Model { work_limit: limits.0, queue_limit: limits.1, pause: each(1s, 6s) },
    moves,
  )
}

// Generated lists are short, and seldom gather a crowd on one piece of work.
test "it agrees with the model over long, crowded runs" {
  mix = Mix {
    shares: [
      (:finish, 1),
      (:break_down, 1),
      (:purge, 1),
      (:leave, 4),
      (:ask_patiently, 2),
      (:urge, 6),
      (:ask, 5),
    ],
    attempts_back: 7,
    priorities: [-1, 0, 1, 2],
    gaps: [1, 0, 0, 0],
  }

  moves = mix.draw(400, seed: u64(each(0..10)))
  limits: (Int?, Int?) = each((none, none), (1, none), (2, none), (1, 0), (1, 2), (2, 1))
  expect_agreement(Model { work_limit: limits.0, queue_limit: limits.1 }, moves)
}
