// Keeps track of which keys are paused, since when, and with which failure. singleflight.stet
// decides which failures begin a pause.

import sorted { SortedMap }
import ./roster { Attempt }

// The failure that a key is paused with, the work that it came from, and when it was reported.
pub data Paused<F: Owned> { failure: Frozen<F>, attempt: Attempt, since: MonotonicTime }

pub type Pauses<K: Key + Copy + Owned, F: Owned> {
  // With no length, no key is ever paused.
  pub readonly length: Duration?,
  paused: Map<K, Paused<F>>,
  // The paused keys, earliest first, which is the order that their pauses end in. The times that
  // are reported can go backward, so it needn't be the order that they were added in.
  timers: SortedMap<(MonotonicTime, Attempt), K>,
}

pub fn Pauses.new(length: Duration?) -> Pauses<K, F> {
  Pauses { length, paused: Map(), timers: SortedMap.new() }
}

// Returns the failure that answers this key's requests, if it's paused.
pub fn Pauses.failure_of(self, key: K) -> Frozen<F>? { @paused.get(key)?.failure }

pub fn Pauses.begin(edit self, key: K, take paused: Paused<F>) {
  _ = @timers.put((paused.since, paused.attempt), key)
  @paused[key] = paused
}

// Ends the key's pause, if it has one.
pub fn Pauses.end(edit self, key: K) {
  paused = @paused.swap_remove(key) else return
  _ = @timers.remove((paused.since, paused.attempt))
}

// Ends the pauses that have lasted their length, whether or not anyone asks for their keys again.
pub fn Pauses.end_due(edit self, now: MonotonicTime) {
  length = @length else return

  // A difference of times is exact, where `since + length` could be clamped and end a pause early.
  while @timers.first() is some(timer) and now - timer.key.0 >= length { @end(timer.value) }
}
