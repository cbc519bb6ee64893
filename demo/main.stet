// Sends a few clients through the proxy in proxy.stet, to an origin server that takes 300 ms a
// page.
import singleflight { Limits }
import tasks
import ./proxy { Origin, Proxy }

type SlowOrigin { opened: MonotonicTime }

SlowOrigin is Origin {
  fn fetch(self, path: Str) -> Origin.fetch {
    edition = if Clock.monotonic() - @opened < 150ms { "early" } else { "late" }
    Console.print("origin: fetching {path}")
    if tasks.sleep(300ms) is :woke { return :page("{path}, {edition} edition") }
    Console.print("origin: nobody wants {path} now")
    :canceled
  }
}

fn visit(name: Str, path: Str, delay: Duration, patience: Duration) {
  _ = tasks.sleep(delay)
  Console.print(match proxy.get(path, patience) {
    :ok(page) => "{name} gets {page.value}"
    :failed(reason) => "{name} gets an error: {reason.value}"
    :timed_out => "{name} times out"
    :canceled => "{name} is canceled"
    :overloaded => "{name} is told that the proxy is overloaded"
  })
}

fn main() {
  limits = Limits(work: 2, queue: 1)
  with Origin = SlowOrigin { opened: Clock.monotonic() }, Proxy = proxy.State.new(limits) {
    _ = proxy.serve(
      () => tasks.all(
        // Ann starts a fetch and gives up, but Bo has joined it, so it goes on.
        () => visit("Ann", "/news", delay: 0ms, patience: 100ms),
        () => visit("Bo", "/news", delay: 50ms, patience: 1s),
        // Cy asks after a purge, and so gets a fetch of her own, which Di then finds in the cache.
        () => {
          _ = tasks.sleep(200ms)
          Console.print("/news is purged")
          proxy.purge("/news")
          visit("Cy", "/news", delay: 0ms, patience: 1s)
          visit("Di", "/news", delay: 50ms, patience: 1s)

          // Ed is alone, so his fetch is abandoned when he gives up.
          visit("Ed", "/shop", delay: 0ms, patience: 100ms)
        },
        // Later, Flo and Gus take both places. Hal is queued behind them, and Ida finds no room.
        () => visit("Flo", "/arts", delay: 1000ms, patience: 1s),
        () => visit("Gus", "/jobs", delay: 1050ms, patience: 1s),
        () => visit("Hal", "/maps", delay: 1100ms, patience: 1s),
        () => visit("Ida", "/tips", delay: 1150ms, patience: 1s),
      )
    )
  }
}
