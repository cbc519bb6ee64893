// Checks that a coordinator's memory follows the most waiters and paused keys that it has had at
// once, and not how many have come and gone.
import singleflight { Coordinator, Limits, Pause }
import tasks
import /test/helpers/common { at, fail_once, memory_counted, memory_used }

type Flights = Coordinator<Int, Int, Int, Text>

// README.md gives 360 bytes for a waiter, but a table that has just doubled is half empty.
const bytes_per_waiter = 700
const bytes_per_paused_key = 500
const bytes_when_idle = 16_000

test "slow work doesn't hold memory for the crowd that gave up on it" {
  tasks.isolated(memory_counted, () => {
    var flights = Flights.new()
    for key in 0..100 {
      _ = flights.request(key, 0, none, at(key))
      for waiter in 1..=500 { _ = flights.request(key, waiter, at(key + 1), at(key)) }
      _ = flights.tick(at(key + 1))
    }

    expect memory_used() <= bytes_when_idle + 600 * bytes_per_waiter
    expect flights.waiter_count() == 100
  })
}

// A crowd asks for one key, and then leaves it, apart from a few who stay for good.
data Wave {
  crowd: Int where 1 <= it <= 300,
  stayers: Int where 0 <= it <= 2,
  exit: Exit,
  is_new_key: Bool,
  invalidates: Bool,
}

// A completion answers the stayers too.
type Exit = time_out | cancel | complete

// Returns the most waiters that were outstanding during the wave.
fn pass_through(edit flights: Flights, wave: Wave, round: Int) -> Int {
  key = if wave.is_new_key { round } else { 0 }
  now = at(round)
  for waiter in 0..wave.stayers { _ = flights.request(key, waiter, at(1_000_000), now) }
  tickets = List.filled_by(wave.crowd, waiter => flights.request(key, waiter, now + 1s, now).0)
  attempt = flights.current_attempt(key) else panic("the crowd is waiting")
  most = flights.waiter_count()
  if wave.invalidates { _ = flights.invalidate(key, now) }
  match wave.exit {
    :time_out => _ = flights.tick(now + 1s)
    :cancel => for ticket in tickets { _ = flights.cancel(ticket, now) }
    :complete => _ = flights.complete(attempt, :ok(0), now)
  }

  most
}

test "however crowds come and go, memory follows the most waiters at once" (
  first: Wave,
  second: Wave,
) {
  tasks.isolated(memory_counted, () => {
    var flights = Flights.new(), most = 0
    for round in 0..100 {
      most =
        max(most, pass_through(edit flights, if round % 2 == 0 { first } else { second }, round))
      expect memory_used() <= bytes_when_idle + most * bytes_per_waiter
    }
  })
}

// A crowd of mixed priorities joins the queue, on one key or a key each, and then leaves it.
data Rush { crowd: Int where 1 <= it <= 200, shares_key: Bool, has_stayer: Bool, exit: Exit }

test "however crowds pass through the queue, memory follows the most waiters at once" (rush: Rush) {
  tasks.isolated(memory_counted, () => {
    var flights = Flights.new(Limits(work: 1)), most = 0
    var running = flights.request(-1, 0, none, at(0)).1.start[0].attempt
    for round in 0..100 {
      now = at(round)
      first_key = round * rush.crowd

      // The last work to start has to hold the place through the next round.
      deadline = if rush.exit is :complete { none } else { some(now + 1s) }

      // Its priority is so low that its work stays queued once the crowd has given up.
      if rush.has_stayer { _ = flights.request(first_key, 0, none, now, priority: -1) }
      tickets = List.filled_by(rush.crowd, n => {
        key = first_key + if rush.shares_key { 0 } else { n }
        flights.request(key, n, deadline, now, priority: first_key + n * 7 % rush.crowd).0
      })

      most = max(most, flights.waiter_count())
      match rush.exit {
        :time_out => _ = flights.tick(now + 1s)
        :cancel => for ticket in tickets { _ = flights.cancel(ticket, now) }
        :complete => while flights.queued_count() > 0 {
          running = flights.complete(running, :ok(0), now).start[0].attempt
        }
      }

      expect memory_used() <= bytes_when_idle + most * bytes_per_waiter
    }
  })
}

// Keys that are never asked for again fail in every round, and are invalidated or just left.
data Outage {
  keys: Int where 1 <= it <= 100,
  pause_rounds: Int where 1 <= it <= 3,
  invalidates: Bool,
}

test "however keys fail, memory follows the most that are paused at once" (outage: Outage) {
  tasks.isolated(memory_counted, () => {
    // A pause that would outlast the test shows whether invalidating frees all of it.
    length = if outage.invalidates { 1h } else { outage.pause_rounds * 1s }
    most = if outage.invalidates { outage.keys } else { outage.pause_rounds * outage.keys }
    var flights = Flights.new(pause: Pause(length))
    for round in 0..100 {
      keys = List.filled_by(outage.keys, n => round * outage.keys + n)
      for key in keys { _ = fail_once(edit flights, key, "down", at(round)) }
      expect memory_used() <= bytes_when_idle + most * bytes_per_paused_key
      if outage.invalidates {
        for key in keys { _ = flights.invalidate(key, at(round)) }
      }
    }
  })
}

test "a large failure is kept once for all of a pause's requests, and freed when the pause ends" {
  tasks.isolated(memory_counted, () => {
    size = 1 << 20
    var flights = Flights.new(pause: Pause(10s))
    _ = fail_once(edit flights, 0, "x".repeat(size), at(0))
    answers = List.filled_by(10, waiter => flights.request(0, waiter, none, at(9)).1)
    expect size <= memory_used() < 2 * size
    _ = take answers
    _ = flights.tick(at(10))
    expect memory_used() <= bytes_when_idle
    expect flights.waiter_count() == 0
  })
}
