// Sends a crowd through the demo's proxy on the real clock, for a page each. open_files.sh runs it.
import singleflight { Limits }
import tasks
import /demo/proxy { Origin, Proxy }

const clients = 1000

// Takes 2 s over a page, and opens no file.
type SlowOrigin {}

SlowOrigin is Origin {
  fn fetch(self, path: Str) -> Origin.fetch {
    if tasks.sleep(2s) is :woke { :page(path) } else { :canceled }
  }
}

// With 3 s of patience, a client times out if its fetch waits for another to end.
fn rush(title: Str, limits: Limits?) {
  replies = with Origin = SlowOrigin {}, Proxy = proxy.State.new(limits) {
    proxy.serve(() => tasks.map_index(clients, n => proxy.get("/{n}", 3s)))
  }

  served = replies.count(reply => reply is :ok(_))
  refused = replies.count(reply => reply is :overloaded)
  late = replies.count(reply => reply is :timed_out)
  Console.print("{title}: {served} served, {refused} refused, {late} timed out")
}

fn main() {
  rush("no limits", none)
  rush("1000 places", Limits(work: 1000, queue: 0))
  rush("600 places", Limits(work: 600, queue: 0))
}
