// Times a million waiters, arranged in the ways that would show a slow path, and checks the counts.
import singleflight { Actions, Attempt, Coordinator, Limits, Pause, Ticket, Work }
import tasks
import ./helpers/common { at, fail_once, memory_counted, memory_used }

const crowd = 1_000_000

type Flights = Coordinator<Int, Int, List<u8>, Text>

data Totals { started: Int = 0, abandoned: Int = 0, delivered: Int = 0 }

fn Totals.add(edit self, actions: Actions<Int, Int, List<u8>, Text>) {
  @started += actions.start.size
  @abandoned += actions.abandon.size
  @delivered += actions.deliver.size
}

fn Totals.add_all(edit self, calls: [Actions<Int, Int, List<u8>, Text>]) {
  for actions in calls { @add(actions) }
}

// Visits each number below crowd once, in no useful order.
fn scattered(n: Int) -> Int { n * 618_041 % crowd }

fn gather(key_count: Int, edit totals: Totals) -> Flights {
  var flights = Flights.new()
  for n in 0..crowd {
    totals.add(flights.request(n % key_count, n, at(1 + scattered(n)), at(0)).1)
  }

  flights
}

// All of the crowd waits for key 0 with mixed priorities, behind one waiter whose work has the
// place.
fn gather_in_queue(edit totals: Totals) -> Flights {
  var flights = Flights.new(Limits(work: 1))
  totals.add(flights.request(1, 0, none, at(0)).1)
  for n in 1..crowd {
    totals.add(flights.request(0, n, at(1 + scattered(n)), at(0), priority: -scattered(n)).1)
  }

  flights
}

// Asks for a key each, and completes the oldest start until none is left. Each result is its key.
fn work_through_queue(edit totals: Totals, priority_of: fn(Int) -> Int) -> List<Int> {
  var flights = Flights.new(Limits(work: 100)), started = List<Work<Int>>()
  for key in 0..crowd {
    (_, actions) = flights.request(key, key, none, at(0), priority_of(key))
    totals.add(actions)
    started.extend(actions.start)
  }

  var done = 0
  while started.get(done) is some(work) {
    if started.size - done > 100 or flights.work_count() > 100 { panic("too much is under way") }
    actions = flights.complete(work.attempt, :ok(copy u32(work.key).be_bytes()[..]), at(0))
    for delivery in actions.deliver {
      if not (delivery.outcome is :ok(key) and key.value.be32(0) == u32(delivery.waiter)) {
        panic("waiter {delivery.waiter} didn't get its own key's result")
      }
    }

    totals.add(actions)
    started.extend(actions.start)
    done += 1
  }

  if flights.work_count() + flights.queued_count() + flights.waiter_count() != 0 {
    panic("something is left over")
  }

  started.map(work => work.key)
}

// Each key fails and is never asked for again, so only the passing time can free its pause.
fn fail_keys_in_turn() -> Totals {
  var flights = Flights.new(pause: Pause(10s)), totals = Totals {}, early = 0
  for n in 1..=crowd {
    totals.add_all(fail_once(edit flights, n, "down", at(n)))
    if n == 1000 { early = memory_used() }
    if n > 1000 and n % 1000 == 0 and memory_used() > early + early / 10 {
      panic("memory grew from {early} to {memory_used()} bytes by time {n}")
    }
  }

  totals
}

fn measure<E>(title: Str, started: Int, abandoned: Int, run: fn(edit Totals) fails E) {
  var totals = Totals {}
  began = Clock.monotonic()
  run(edit totals)
  elapsed = Clock.monotonic() - began
  if totals != Totals { started, abandoned, delivered: crowd } { panic("{title}: got {totals}") }
  Console.print("{title}: {elapsed.micros() * 1000 / crowd} ns a waiter")
}

fn main() {
  measure("one key, and a result of 1 MB", started: 1, abandoned: 0, (edit totals) => {
    var flights = gather(1, edit totals)
    totals.add(flights.complete(Attempt(0), :ok(List.filled(1 << 20, u8(0))), at(0)))
  })

  measure("one key, and all cancel", started: 1, abandoned: 1, (edit totals) => {
    var flights = gather(1, edit totals)
    for n in 0..crowd { totals.add(flights.cancel(Ticket(n), at(0))) }
  })

  measure("a key each, and all time out", started: crowd, abandoned: crowd, (edit totals) => {
    var flights = gather(crowd, edit totals)
    totals.add(flights.tick(at(crowd)))
  })

  measure("a key each, queued", started: crowd, abandoned: 0, (edit totals) => {
    keys = work_through_queue(edit totals, _ => 0)
    if keys != List.filled_by(crowd, key => key) { panic("keys didn't start in the order asked") }
  })

  measure("a key each, queued by priority", started: crowd, abandoned: 0, (edit totals) => {
    keys = work_through_queue(edit totals, key => -scattered(key))
    if not keys[100..].map(scattered).is_sorted() { panic("keys didn't start by priority") }
  })

  measure("one queued key, which starts", started: 2, abandoned: 0, (edit totals) => {
    var flights = gather_in_queue(edit totals)
    for n in 0..2 { totals.add(flights.complete(Attempt(n), :ok([]), at(0))) }
  })

  measure(
    "one queued key, and the most urgent leave first",
    started: 1,
    abandoned: 0,
    (edit totals) => {
      var flights = gather_in_queue(edit totals)
      for n in 1..=crowd { totals.add(flights.tick(at(n))) }
      totals.add(flights.complete(Attempt(0), :ok([]), at(crowd)))
    },
  )

  measure(
    "a key each, which fails, ten paused at once",
    started: crowd,
    abandoned: 0,
    (edit totals) => { totals = tasks.isolated(memory_counted, fail_keys_in_turn) },
  )

  measure("a key each, all paused at once", started: crowd, abandoned: 0, (edit totals) => {
    var flights = Flights.new(pause: Pause(crowd * 1s))
    for n in 0..crowd - 1 {
      totals.add_all(fail_once(edit flights, n, "down", at(scattered(n))))
    }

    // This request ends every pause, and so starts work.
    totals.add_all(fail_once(edit flights, 0, "down", at(2 * crowd)))
  })

  measure("one paused key", started: 1, abandoned: 0, (edit totals) => {
    var flights = Flights.new(pause: Pause(crowd * 1s))
    totals.add_all(fail_once(edit flights, 0, "down", at(0)))
    for n in 1..crowd { totals.add(flights.request(0, n, none, at(n)).1) }
  })

  measure("1,000 at a time, through step", started: crowd, abandoned: 0, (edit totals) => {
    var flights = Flights.new()
    for n in 0..crowd + 1000 {
      if n < crowd {
        asked = flights.step(:request(n, n, at(n + 5000)), at(n))
        totals.add(asked.actions)
        flights = asked.next
      }

      if n >= 1000 {
        answered = flights.step(:complete(Attempt(n - 1000), :ok([])), at(n))
        totals.add(answered.actions)
        flights = answered.next
      }
    }
  })
}
