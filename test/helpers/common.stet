// What the tests share with crowd.stet. That's a program, so this can't be a .tests file.
import runtime
import singleflight { Actions, Coordinator }
import tasks

pub fn at(seconds: Int) -> MonotonicTime { MonotonicTime.distant_past() + seconds * 1s }

// Asks for a key and fails its work, which has to start at once. Returns both calls' actions.
pub fn fail_once<R: Owned>(
  edit flights: Coordinator<Int, Int, R, Text>,
  key: Int,
  failure: Text,
  now: MonotonicTime,
) -> [Actions<Int, Int, R, Text>; 2] {
  (_, asked) = flights.request(key, key, none, now)
  failed = flights.complete(asked.start[0].attempt, :failed(failure), now)
  [asked, failed]
}

// Only a task that has a memory limit counts its memory. No test comes near this one.
pub const memory_counted = tasks.Limits { memory: 1 << 30 }

// Call this inside `tasks.isolated(memory_counted, …)`.
pub fn memory_used() -> Int {
  memory_counted.memory - (runtime.read(:memory_left) else panic("this task has a limit"))
}
