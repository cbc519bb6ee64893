import sim

// Answers with the path, after a second.
type EchoOrigin {}

EchoOrigin is Origin {
  fn fetch(self, path: Str) -> Origin.fetch {
    if tasks.sleep(1s) is :woke { :page(path) } else { :canceled }
  }
}

with Origin = EchoOrigin {}, Proxy = State.new()

test "a stampede makes one fetch, which outlasts the clients that give up" {
  replies = serve(() => tasks.map_index(200, n => get("/a", if n % 2 == 0 { 10ms } else { 5s })))
  expect Origin.fetch.calls.size == 1
  for n, reply in replies {
    expect reply == if n % 2 == 0 { :timed_out } else { :ok(Frozen.of("/a")) }
  }
}

test "a client whose task is canceled stops waiting" {
  reply = serve(() => tasks.cancel_when(() => get("/a", 5s), () => { _ = tasks.sleep(10ms) }))
  expect reply == :canceled and Proxy.flights.work_count() == 0
}

test "neither a failure nor a page that was purged on its way is cached" {
  serve(() => {
    Origin.fetch.answer_next(:down)
    expect get("/a", 5s) == :failed(Frozen.of(:down))
    _ = tasks.all(
      () => get("/a", 5s),
      () => {
        _ = tasks.sleep(10ms)
        purge("/a")
      },
    )

    expect Proxy.cache.is_empty()
    expect get("/a", 5s) == :ok(Frozen.of("/a")) and Proxy.cache.has("/a")
  })
}

test "whatever fails, each client gets one reply about its own page, and nothing is left over" {
  simulate(() => serve(() => tasks.each_index(6, _ => {
    path = sim.one_of(["/a", "/b"])
    _ = tasks.sleep(Sim.below(4) * 500ms)
    if Sim.below(3) == 0 { purge(path) }
    reply = get(path, Sim.below(4) * 500ms)
    if reply is :ok(page) { expect page.value == path }
  })))

  expect Proxy.flights.waiter_count() == 0 and Proxy.flights.work_count() == 0
  expect Proxy.replies.is_empty() and Proxy.wanted.is_empty()
}
