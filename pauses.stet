// Keeps track of which keys are paused, since when, and with which failure. singleflight.stet
// decides which failures begin a pause.

import sorted { SortedMap }
import ./roster { Attempt }

// The failure that a key is paused with, the work that it came from, and when it was reported.
pub data Paused<F: Owned> { failure: Frozen<F>, attempt: Attempt, since: MonotonicTime }

pub type Pauses<K: Key + Copy + Owned, F: Owned> {
  // With no length, no key is ever paused.
  pub readonly length: Duration?,
  paused: Map<K, Paused<F>>,
  // The paused keys, earliest first, which is the order that their pauses end in. The times that
  // are reported can go backward, so it needn't be the order that they were added in.
  timers: SortedMap<(MonotonicTime, Attempt), K>,
}
  claim @length is not none or @paused.is_empty()
  // The timers are exactly the pauses, so a pause that's over leaves nothing behind.
  claim @timers.is_valid()
  claim every key, paused in @paused { @timers.get((paused.since, paused.attempt)) == key }
  claim every timer in @timers.entries() {
    @paused.get(timer.value) is some(paused) and timer.key == (paused.since, paused.attempt)
  }

pub fn Pauses.new(length: Duration?) -> Pauses<K, F> {
  claim result.length == length
  claim every key: K { result.of(key) is none }

  Pauses { length, paused: Map(), timers: SortedMap.new() }
}

// Returns the failure that answers this key's requests, if it's paused.
pub fn Pauses.failure_of(self, key: K) -> Frozen<F>? { @paused.get(key)?.failure }

pub fn Pauses.begin(edit self, key: K, take paused: Paused<F>) {
  proved require @length is not none and @of(key) is none
  proved require every other: K { @of(other)?.attempt != paused.attempt }
  claim every other: K {
    identical(@of(other), if other == key { some(old paused) } else { (old self).of(other) })
  }

  _ = @timers.put((paused.since, paused.attempt), key)
  @paused[key] = paused
}

// Ends the key's pause, if it has one.
pub fn Pauses.end(edit self, key: K) {
  claim every other: K {
    identical(@of(other), if other == key { none } else { (old self).of(other) })
  }

  paused = @paused.swap_remove(key) else return
  _ = @timers.remove((paused.since, paused.attempt))
}

// Ends the pauses that have lasted their length, whether or not anyone asks for their keys again.
pub fn Pauses.end_due(edit self, now: MonotonicTime) {
  claim every key: K { identical(@of(key), (old self).left_at(key, now)) }

  length = @length else return

  // A difference of times is exact, where `since + length` could be clamped and end a pause early.
  while @timers.first() is some(timer) and now - timer.key.0 >= length {
    decreases @paused.size
    invariant every key: K {
      identical(@of(key), (old self).of(key))
        or (@of(key) is none and (old self).left_at(key, now) is none)
    }

    @end(timer.value)
  }
}

// The claims are written in terms of these definitions, which are never compiled.

pub spec fn Pauses.of(self, key: K) -> Paused<F>? { @paused.get(key) }

// The key's pause, unless this time has reached its end.
pub spec fn Pauses.left_at(self, key: K, now: MonotonicTime) -> Paused<F>? {
  paused = try @of(key)
  if @length is some(length) and now - paused.since < length { paused } else { none }
}
