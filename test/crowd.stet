// Times a million waiters, arranged in the ways that would show a slow path, and checks the counts.
import singleflight { Actions, Attempt, Coordinator, Ticket }

const crowd = 1_000_000

type Flights = Coordinator<Int, Int, List<u8>, Text>

data Totals { started: Int = 0, abandoned: Int = 0, delivered: Int = 0 }

fn Totals.add(edit self, actions: Actions<Int, Int, List<u8>, Text>) {
  @started += actions.start.size
  @abandoned += actions.abandon.size
  @delivered += actions.deliver.size
}

fn at(micros: Int) -> MonotonicTime { MonotonicTime.distant_past() + micros * 1us }

// Visits each number below crowd once, in no useful order.
fn scattered(n: Int) -> Int { n * 618_041 % crowd }

fn gather(key_count: Int, edit totals: Totals) -> Flights {
  var flights = Flights.new()
  for n in 0..crowd {
    totals.add(flights.request(n % key_count, n, at(1 + scattered(n)), at(0)).1)
  }

  flights
}

fn measure(title: Str, started: Int, abandoned: Int, run: fn(edit Totals)) {
  var totals = Totals {}
  began = Clock.monotonic()
  run(edit totals)
  elapsed = Clock.monotonic() - began
  if totals != Totals { started, abandoned, delivered: crowd } { panic("{title}: got {totals}") }
  Console.print("{title}: {elapsed.micros() * 1000 / crowd} ns a waiter")
}

fn main() {
  measure("one key, and a result of 1 MB", started: 1, abandoned: 0, (edit totals) => {
    var flights = gather(1, edit totals)
    totals.add(flights.complete(Attempt(0), :ok(List.filled(1 << 20, u8(0))), at(0)))
  })

  measure("one key, and all cancel", started: 1, abandoned: 1, (edit totals) => {
    var flights = gather(1, edit totals)
    for n in 0..crowd { totals.add(flights.cancel(Ticket(n), at(0))) }
  })

  measure("a key each, and all time out", started: crowd, abandoned: crowd, (edit totals) => {
    var flights = gather(crowd, edit totals)
    totals.add(flights.tick(at(crowd)))
  })

  measure("1,000 at a time, through step", started: crowd, abandoned: 0, (edit totals) => {
    var flights = Flights.new()
    for n in 0..crowd + 1000 {
      if n < crowd {
        asked = flights.step(:request(n, n, at(n + 5000)), at(n))
        totals.add(asked.actions)
        flights = asked.next
      }

      if n >= 1000 {
        answered = flights.step(:complete(Attempt(n - 1000), :ok([])), at(n))
        totals.add(answered.actions)
        flights = answered.next
      }
    }
  })
}
