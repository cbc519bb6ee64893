import runtime
import sim
import ./origins { EchoOrigin, Editions, NewsOrigin, Newsroom, Span, Traffic, TrafficLog }

with Traffic = TrafficLog { made: Clock.monotonic() }, Newsroom = Editions {}
with Origin = EchoOrigin {}, Proxy = State.new()

// This origin takes a while to stop a fetch.
const lagging = EchoOrigin { stops_in: 50ms }

fn served(page: Text) -> Reply { :ok(Frozen.of(page)) }

fn failed(error: FetchError) -> Reply { :failed(Frozen.of(error)) }

// Times are in ms. A client may purge its page just before it asks, and may have its task canceled
// when its patience runs out, in place of giving a deadline.
data Client { path: Text, asks_at: Int, patience: Int, purges: Bool, cancels: Bool }

fn Client.new(
  path: Text,
  asks_at: Int,
  patience: Int,
  purges: Bool = false,
  cancels: Bool = false,
) -> Client {
  Client { path, asks_at, patience, purges, cancels }
}

fn Client.visit(self) -> Reply {
  _ = tasks.sleep(@asks_at * 1ms)
  if @purges { purge(@path) }
  if not @cancels { return get(@path, @patience * 1ms) }
  tasks.cancel_when(() => get(@path, forever), () => { _ = tasks.sleep(@patience * 1ms) })
}

// Runs the proxy for these clients. Returns their replies, and when they came.
fn timed_replies(clients: [Client]) -> List<(Reply, Int)> {
  sim.set_max_delay(0ms)
  serve(() => tasks.map(clients, client => (client.visit(), Traffic.now())))
}

// The fetches that the origin has seen, and when each began.
fn fetch_starts() -> List<Text> { Traffic.spans.map(span => "{span.path} at {span.began}") }

// Call this once every client has left.
fn expect_nothing_left_over() {
  expect Proxy.flights.waiter_count() == 0 and Proxy.flights.work_count() == 0
  expect Proxy.flights.queued_count() == 0
  expect Proxy.replies.is_empty() and Proxy.ready.is_empty()
  expect Proxy.at_origin.all((_, fetch) => fetch.is_abandoned)

  // A fetch that the last client has just abandoned needs a moment to end.
  _ = tasks.sleep(1ms)
  expect Proxy.at_origin.is_empty()
}

// No limits, a queue that's never full, and one that soon is.
fn each_limits() -> Limits? { each(none, Limits(work: 1), Limits(work: 1, queue: 0)) }

// ---- Sharing a fetch, and leaving it ----

test "a stampede makes one fetch, which outlasts the clients that give up" {
  replies =
    timed_replies(List.filled_by(200, n => Client("/a", 0, if n % 2 == 0 { 10 } else { 5000 })))
  expect Origin.fetch.calls.size == 1
  for n, reply in replies {
    expect reply == if n % 2 == 0 { (:timed_out, 10) } else { (served("/a"), 1000) }
  }
}

test "a client has its reply as soon as the origin answers, or at its own deadline" {
  expect timed_replies([Client("/a", 0, 300), Client("/a", 0, 5000), Client("/a", 0, 3_600_000)])
    == [(:timed_out, 300), (served("/a"), 1000), (served("/a"), 1000)]
}

test "a fetch is stopped as soon as its last client leaves, and no other fetch is" {
  replies = timed_replies([
    Client("/a", 0, 100),
    Client("/a", 0, 300, cancels: each(true, false)),
    // This client keeps the proxy going, since its end would stop every fetch.
    Client("/b", 0, 5000),
  ])

  expect Traffic.spans.sorted_by(span => span.path[..])
    == [Span { path: "/a", began: 0, ended: 300 }, Span { path: "/b", began: 0, ended: 1000 }]
  expect replies[2] == (served("/b"), 1000)
}

test "a client whose task is canceled stops waiting" {
  reply = serve(() => tasks.cancel_when(() => get("/a", 5s), () => { _ = tasks.sleep(10ms) }))
  expect reply == :canceled and Proxy.flights.work_count() == 0
}

test "a client with no patience costs no fetch, but is served from the cache"
    with Origin = lagging {
  expect timed_replies([Client("/a", 0, 0), Client("/a", 10, 5000), Client("/a", 2000, 0)])
    == [(:timed_out, 0), (served("/a"), 1010), (served("/a"), 2000)]
  expect Traffic.spans == [Span { path: "/a", began: 10, ended: 1010 }]
}

// ---- The cache, and purging it ----

test "a page is served from the cache until it's purged, and other pages stay there" {
  serve(() => {
    for path in ["/a", "/b"] { expect get(path, 5s) == served(path) }
    Origin.fetch.answer_next(:page("new"))
    expect get("/a", 5s) == served("/a")
    purge("/a")
    expect get("/b", 5s) == served("/b")
    expect get("/a", 5s) == served("new")
    expect get("/a", 5s) == served("new")
  })
}

test "neither a failure nor a page that was purged on its way is cached" {
  serve(() => {
    Origin.fetch.answer_next(:down)
    expect get("/a", 5s) == failed(:down)
    _ = tasks.all(
      () => get("/a", 5s),
      () => {
        _ = tasks.sleep(10ms)
        purge("/a")
      },
    )

    expect Proxy.cache.is_empty()
    expect get("/a", 5s) == served("/a") and Proxy.cache.has("/a")
  })
}

fn revise_news() {
  Newsroom.publish()
  purge("/news")
}

test "a purged fetch isn't cached, even if it ends while a newer one is under way"
    with Origin = NewsOrigin {} {
  (before, after, later) = serve(
    () => tasks.all(
      () => get("/news", 5s),
      () => {
        _ = tasks.sleep(500ms)
        revise_news()
        get("/news", 5s)
      },
      // By now the first fetch has ended, and the second hasn't.
      () => {
        _ = tasks.sleep(1200ms)
        get("/news", 5s)
      },
    )
  )

  expect before == served("0")
  expect after == served("1") and later == after
  expect Origin.fetch.calls.size == 2
}

test "whatever fails, nobody gets a page that was purged before they asked"
    with Origin = NewsOrigin {}, Proxy = State.new(each_limits()) {
  simulate(() => serve(() => tasks.each_index(4, _ => {
    for _ in 0..2 {
      _ = tasks.sleep(Sim.below(4) * 400ms)
      if Sim.below(3) == 0 { revise_news() }
      edition = Newsroom.edition()
      if get("/news", Sim.below(4) * 600ms) is :ok(page) {
        expect page.value.to_int() is some(given) and given >= edition
      }
    }
  })))
}

// ---- Failures, and tasks that are stopped ----

test "an origin that doesn't answer fails its clients, and is asked again by the next" {
  serve(() => {
    Origin.fetch.answer_next(each(:timed_out, :malformed))
    expect get("/a", 1m) == failed(:no_answer)
    expect get("/a", 1m) == served("/a")
  })
}

test "whatever fails, each client gets one reply about its own page, and nothing is left over"
    with Proxy = State.new(each_limits()) {
  simulate(() => serve(() => tasks.each_index(6, _ => {
    path = sim.one_of(["/a", "/b"])
    _ = tasks.sleep(Sim.below(4) * 500ms)
    if Sim.below(3) == 0 { purge(path) }
    reply = get(path, Sim.below(4) * 500ms)
    if reply is :ok(page) { expect page.value == path }
  })))

  expect_nothing_left_over()
}

test "a fetch that panics fails its clients, and the next client asks again"
    with Origin = EchoOrigin { panics_on: :turns([true]), panics_after: 500ms } {
  sim.allow_panics(1)

  // Each client comes before the last one's patience has run out.
  expect timed_replies(List.filled_by(3, n => Client("/a", n * 50_000, 60_000)))
    == [(failed(:no_answer), 500), (served("/a"), 51_000), (served("/a"), 100_000)]
}

// A client that's stopped after a while, as a server's request is by a panic or a limit.
fn get_until_stopped(path: Str, lifetime: Duration) {
  _ = tasks.isolated(
    () => tasks.all(
      () => get(path, forever),
      () => if tasks.sleep(lifetime) is :woke { panic("the client has a bug") },
    )
  ) catch tasks.StopReport(_) {}
}

test "a client that's stopped gives up its fetch, and leaves no reply behind" {
  sim.allow_panics(1)
  serve(() => {
    get_until_stopped("/a", 10ms)
    _ = tasks.sleep(5s)
    expect Proxy.replies.is_empty()

    // Left alone, the fetch would have taken a second.
    expect Traffic.spans is [Span { path: "/a", ended: some(ended), .. }] and ended < 1000
  })
}

type QuarterSeconds = Int where 0 <= it <= 5

// With a lifetime, a visitor is stopped once that's over.
data Visitor { is_for_news: Bool, delay: QuarterSeconds, lifetime: QuarterSeconds? }

test "whichever tasks are stopped, the other clients are answered, and nothing is left over" (
  visitors: [Visitor; 5],
  panics: [Bool; 5],
) {
  sim.set_max_delay(0ms)
  sim.allow_panics(10)
  with Origin = EchoOrigin { panics_on: :turns(panics), panics_after: 500ms } {
    serve(() => {
      _ = tasks.map(visitors, visitor => {
        path = if visitor.is_for_news { "/news" } else { "/shop" }
        _ = tasks.sleep(visitor.delay * 250ms)
        if visitor.lifetime is some(life) { return get_until_stopped(path, life * 250ms) }

        // No fetch takes over a second, so nobody has reason to wait for longer.
        reply = get(path, 1100ms)
        expect reply == served(path) or (panics.has(true) and reply == failed(:no_answer))
      })

      expect_nothing_left_over()
    })
  }
}

// ---- The work limit and the queue ----

test "a cold cache fetches a few pages at a time, and tells the overflow at once"
    with Proxy = State.new(Limits(work: 2, queue: 3)) {
  replies = timed_replies(List.filled_by(50, n => Client("/{n}", 0, 60_000)))
  served_at = replies.filter(reply => reply.0 is :ok(_)).map(reply => reply.1)
  expect served_at.sorted() == [1000, 1000, 2000, 2000, 3000]
  expect replies.count(reply => reply == (:overloaded, 0)) == 45
  expect Origin.fetch.calls.size == 5
}

test "a client that gives up passes its place on, and one that gives up in the queue costs no fetch"
    with Proxy = State.new(Limits(work: 1)) {
  expect timed_replies([Client("/a", 0, 300), Client("/b", 10, 100), Client("/c", 20, 5000)])
    == [(:timed_out, 300), (:timed_out, 110), (served("/c"), 1300)]
  expect fetch_starts() == ["/a at 0", "/c at 300"] and Traffic.now() == 1300
}

test "a fetch that panics makes room at once"
    with Origin = EchoOrigin { panics_on: :page("/a") }, Proxy = State.new(Limits(work: 1)) {
  sim.allow_panics(1)
  expect timed_replies([Client("/a", 0, 5000), Client("/b", 10, 5000)])
    == [(failed(:no_answer), 100), (served("/b"), 1100)]
  expect Traffic.spans
    == [Span { path: "/a", began: 0, ended: 100 }, Span { path: "/b", began: 100, ended: 1100 }]
}

test "nothing is fetched for a client who is out of time, but hasn't woken yet" {
  _ = Proxy.look_up("/a", Notify.new(), Clock.monotonic() + 100ms)
  _ = tasks.sleep(100ms)
  expect Proxy.take_job() is none
}

// ---- Waiting for an abandoned fetch to end ----

test "an abandoned fetch counts against the work limit until it has ended"
    with Origin = lagging, Proxy = State.new(Limits(work: 1)) {
  expect timed_replies([Client("/a", 0, 100), Client("/b", 10, 5000)])
    == [(:timed_out, 100), (served("/b"), 1150)]
  expect Traffic.spans
    == [Span { path: "/a", began: 0, ended: 150 }, Span { path: "/b", began: 150, ended: 1150 }]
}

// This does without `serve`. In a test, its pool looks for a job again when a worker ends, and so
// hides a missing wake that would leave /b waiting on the real clock.
test "the end of an abandoned fetch wakes whoever waits for a job"
    with Proxy = State.new(Limits(work: 1)) {
  sim.set_max_delay(0ms)
  _ = Proxy.look_up("/a", Notify.new(), Clock.monotonic() + 100ms)
  first = Proxy.take_job() else panic("there's room for one")
  _ = tasks.sleep(100ms)
  _ = Proxy.look_up("/b", Notify.new(), Clock.monotonic() + 5s)
  (next, _) = tasks.all(
    () => next_job(),
    () => {
      _ = tasks.sleep(50ms)
      Proxy.complete(first.work, :failed(:no_answer))
    },
  )

  expect next is :ok(job) and job.work.key == "/b" and Traffic.now() == 150
}

test "a fetch never reaches the origin if its clients have left by the time that there's room"
    with Origin = lagging, Proxy = State.new(Limits(work: 1)) {
  // With the longer patience, the client's deadline ties with the end of the first fetch.
  patience = each(110, 140)
  expect timed_replies([Client("/a", 0, 100), Client("/b", 10, patience), Client("/c", 20, 5000)])
    == [(:timed_out, 100), (:timed_out, 10 + patience), (served("/c"), 1150)]
  expect Traffic.spans
    == [Span { path: "/a", began: 0, ended: 150 }, Span { path: "/c", began: 150, ended: 1150 }]
}

test "fetches that wait for room begin in the order that their work was started"
    with Origin = lagging, Proxy = State.new(Limits(work: 3)) {
  _ = timed_replies([
    Client("/a", 0, 100),
    Client("/b", 10, 100),
    Client("/c", 20, 100),
    Client("/y", 30, 5000),
    Client("/z", 40, 5000),
    Client("/x", 50, 5000),
  ])

  expect fetch_starts()
    == ["/a at 0", "/b at 10", "/c at 20", "/y at 150", "/z at 160", "/x at 170"]
}

test "a fetch that's still stopping gets nobody refused"
    with Origin = lagging, Proxy = State.new(Limits(work: 1, queue: 0)) {
  expect timed_replies([Client("/a", 0, 100), Client("/b", 110, 5000), Client("/c", 120, 5000)])
    == [(:timed_out, 100), (served("/b"), 1150), (:overloaded, 120)]
}

test "a fetch that's purged while it waits for room is neither joined nor cached"
    with Origin = lagging, Proxy = State.new(Limits(work: 1)) {
  replies = timed_replies([
    Client("/a", 0, 100),
    Client("/b", 10, 5000),
    Client("/b", 120, 5000, purges: true),
    Client("/b", 1200, 5000),
  ])

  expect replies
    == [(:timed_out, 100), (served("/b"), 1150), (served("/b"), 2150), (served("/b"), 2150)]
  expect fetch_starts() == ["/a at 0", "/b at 150", "/b at 1150"]
}

test "the work limit holds while a thousand clients time out in turn"
    with Origin = EchoOrigin { takes: 2s, stops_in: each(0ms, 50ms) },
      Proxy = State.new(Limits(work: 2)) {
  replies = timed_replies(List.filled_by(1000, n => Client("/{n}", n, 1000)))
  expect Traffic.most_open == 2
  for n, reply in replies { expect reply == (:timed_out, n + 1000) }
}

// Everything in the next test happens on a beat, so that events often tie.
const beat = 50

type Beats = Int where 0 <= it <= 5
type PageNumber = Int where 0 <= it <= 5
type WorkLimit = Int where 1 <= it <= 3
type QueueLimit = Int where 0 <= it <= 5

// A shopper comes a beat or more after the one before, and waits for a beat or more.
data Shopper { page: PageNumber, gap: Beats, patience: Beats, cancels: Bool, purges: Bool }

data Stay { path: Text, came: Int, left: Int }

fn shop(shopper: Shopper, came: Int) -> Stay {
  path = "/{shopper.page}"
  patience = (2 * shopper.patience + 1) * beat
  reply = Client(path, came, patience, purges: shopper.purges, cancels: shopper.cancels).visit()
  left = Traffic.now()
  match reply {
    :ok(page) => expect page.value == path and left <= came + patience
    :failed(_) => expect path == "/0" and left <= came + patience
    :timed_out | :canceled => expect left == came + patience
    :overloaded => expect left == came
  }

  Stay { path, came, left }
}

fn Span.covers(self, time: Int) -> Bool { @ended is some(ended) and @began <= time < ended }

test "the origin has no more fetches than the work limit, and none waits while it has fewer" (
  shoppers: [Shopper; 8],
  work: WorkLimit,
  queue: QueueLimit?,
  takes: Beats,
  stops_in: Beats,
) {
  sim.set_max_delay(0ms)
  sim.allow_panics(shoppers.size)
  origin = EchoOrigin {
    takes: (3 * takes + 1) * beat * 1ms,
    stops_in: 3 * stops_in * beat * 1ms,
    panics_on: :page("/0"),
  }

  stays = with Origin = origin, Proxy = State.new(Limits(work, queue)) {
    serve(() => tasks.map_index(shoppers.size, n => {
      shop(shoppers[n], came: shoppers[..n].sum(earlier => (earlier.gap + 1) * beat))
    }))
  }

  spans = Traffic.spans
  expect Traffic.most_open <= work and Traffic.open == 0

  // While a client waits, the origin is either fetching its page or full.
  for stay in stays {
    for time in stay.came..stay.left by beat {
      open = spans.filter(span => span.covers(time))
      expect open.size == work or open.any(span => span.path == stay.path)
    }
  }

  // A fetch only begins for a client who is there.
  for span in spans {
    expect stays.any(stay => stay.path == span.path and stay.came <= span.began <= stay.left)
  }

  // Work starts in the order that it's asked for, which is plain to see if a page has one client.
  lone = stays.map(stay => stay.path).filter(path => stays.count(stay => stay.path == path) == 1)
  fetched = spans.map(span => span.path)
  expect fetched.filter(path => lone.has(path)) == lone.filter(path => fetched.has(path))
}

test "whatever fails, the origin has no more fetches than the work limit, and no room is lost"
    with Origin = EchoOrigin { stops_in: 500ms }, Proxy = State.new(Limits(work: 2)) {
  simulate(() => serve(() => tasks.each_index(6, n => {
    _ = tasks.sleep(Sim.below(4) * 250ms)
    _ = get("/{n % 4}", Sim.below(4) * 500ms)
  })))

  expect Traffic.most_open <= 2

  // These only have time if they're fetched together.
  replies = serve(() => tasks.map(["/x", "/y"], path => get(path, 1500ms)))
  expect replies == [served("/x"), served("/y")]
}

// ---- The cost of wakes ----

test "a fetch isn't woken when other fetches are abandoned" {
  _ = timed_replies(List.filled_by(100, n => Client("/{n}", 0, n + 1)))

  // Each one looks when it begins, and again when it's abandoned.
  expect Proxy.is_abandoned.calls.size <= 200
}

type Departure = is_answered | times_out | is_canceled

data Habits { clients_per_page: Int where 1 <= it <= 5, departures: [Departure; 3], purges: Bool }

fn waits_so_far() -> Int { runtime.read(:turns) else panic("the runtime counts waits") }

// Returns how many times any task waited, while this many clients came and went.
fn waits_for(clients: Int, habits: Habits) -> Int {
  before = waits_so_far()
  _ = timed_replies(List.filled_by(clients, n => {
    departure = habits.departures[n % 3]
    Client(
      "/{clients}/{n / habits.clients_per_page}",
      asks_at: n,
      patience: if departure is :is_answered { 5000 } else { 500 },
      purges: habits.purges,
      cancels: departure is :is_canceled,
    )
  }))

  waits_so_far() - before
}

test "however clients share pages and leave, wakes grow no faster than clients" (habits: Habits) {
  expect waits_for(240, habits) <= 4 * waits_for(60, habits)
}
