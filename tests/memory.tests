// Checks that a coordinator's memory follows the most waiters that it has had at once, and not how
// many have come and gone.
import runtime
import singleflight { Coordinator }
import tasks

type Flights = Coordinator<Int, Int, Int, Text>

// README.md gives 350 bytes for a waiter, but a table that has just doubled is half empty.
const bytes_per_waiter = 700
const bytes_when_idle = 16_000

// Only a task that has a limit counts its memory. No test comes near this one.
const limits = tasks.Limits { memory: 1 << 30 }

fn memory_used() -> Int {
  limits.memory - (runtime.read(:memory_left) else panic("this task has a limit"))
}

fn at(seconds: Int) -> MonotonicTime { MonotonicTime.distant_past() + seconds * 1s }

test "slow work doesn't hold memory for the crowd that gave up on it" {
  tasks.isolated(limits, () => {
    var flights = Flights.new()
    for key in 0..100 {
      _ = flights.request(key, 0, none, at(key))
      for waiter in 1..=500 { _ = flights.request(key, waiter, at(key + 1), at(key)) }
      _ = flights.tick(at(key + 1))
    }

    expect memory_used() <= bytes_when_idle + 600 * bytes_per_waiter
    expect flights.waiter_count() == 100
  })
}
