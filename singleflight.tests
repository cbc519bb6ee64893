import ./test/helpers/common { at }

type Flights = Coordinator<Text, Text, Int, Text>

// Puts a call's actions into words, so that a test can check all of them at once.
fn described(actions: Actions<Text, Text, Int, Text>) -> List<Text> {
  actions.abandon.map(work => "abandon {work.key} #{Int(work.attempt)}")
    + actions.start.map(work => "start {work.key} #{Int(work.attempt)}")
    + actions.deliver.map(delivery => match delivery.outcome {
      :ok(value) => "{delivery.waiter} gets {value.value}"
      :failed(failure) => "{delivery.waiter} fails: {failure.value}"
      :timed_out => "{delivery.waiter} times out"
      :canceled => "{delivery.waiter} is canceled"
      :overloaded => "{delivery.waiter} is refused"
    })
}

// Makes a request, and describes its actions. A test only calls `request` itself if it needs the
// ticket, the actions as they are, or other types.
fn ask(
  edit flights: Flights,
  key: Text,
  waiter: Text,
  deadline: MonotonicTime? = none,
  now: MonotonicTime = at(0),
  priority: Int = 0,
) -> List<Text> {
  described(flights.request(key, waiter, deadline, now, priority).1)
}

// The work that's under way, the work that's queued, and the waiters.
fn counts(flights: Flights) -> (Int, Int, Int) {
  (flights.work_count(), flights.queued_count(), flights.waiter_count())
}

// Completes the first attempt, and then each that starts. Returns all that this leads to.
fn run_to_the_end(edit flights: Flights) -> List<Text> {
  var story = List<Text>(), next = some(Attempt(0))
  while next is some(attempt) {
    actions = flights.complete(attempt, :ok(7), at(0))
    story += described(actions)
    next = actions.start.first()?.attempt
  }

  story
}

// With a pause of 10, work for "a" starts at 0, and fails with "down" at 5.
fn after_failure(limits: Limits? = none) -> Flights {
  var flights = Flights.new(limits, Pause(10s))
  expect ask(edit flights, "a", "ann") == ["start a #0"]
  expect described(flights.complete(Attempt(0), :failed("down"), at(5))) == ["ann fails: down"]
  flights
}

fn error_text<T: Owned, E: Shown>(make: fn() -> T fails E) -> Text? {
  _ = make() catch error { return "{error}" }
  none
}

unique type Connection { port_number: Int }

port Sockets {
  close(number: Int)
}

unique type Socket { number: Int } cleanup Sockets.close(number)

type FakeSockets { closed: List<Int> = [] }

FakeSockets is Sockets {
  fn close(edit self, number: Int) { @closed.push(number) }
}

// ---- Sharing work ----

test "requests for one key share its work, and other keys get their own" {
  var flights = Flights.new()
  expect ask(edit flights, "a", "ann") == ["start a #0"]
  expect ask(edit flights, "b", "bo") == ["start b #1"]
  expect ask(edit flights, "a", "cy") == []
  expect flights.waiter_count() == 3 and flights.work_count() == 2
  expect described(flights.complete(Attempt(0), :ok(7), at(0))) == ["ann gets 7", "cy gets 7"]
  expect described(flights.complete(Attempt(1), :ok(8), at(0))) == ["bo gets 8"]
  expect flights.waiter_count() == 0 and flights.work_count() == 0
}

test "a failure reaches every waiter, and the next request tries again" {
  var flights = Flights.new()
  _ = ask(edit flights, "a", "ann")
  _ = ask(edit flights, "a", "bo")
  expect described(flights.complete(Attempt(0), :failed("down"), at(0)))
    == ["ann fails: down", "bo fails: down"]

  expect ask(edit flights, "a", "cy") == ["start a #1"]
}

test "a waiter that asks twice gets an outcome for each ticket" {
  var flights = Flights.new()
  (first, _) = flights.request("a", "ann", none, at(0))
  (second, _) = flights.request("a", "ann", none, at(0))
  expect first != second
  expect flights.complete(Attempt(0), :ok(7), at(0)).deliver.map(each => each.ticket)
    == [first, second]
}

test "those who stay get the result, in the order that they asked" {
  var flights = Flights.new()
  (ann, _) = flights.request("a", "ann", none, at(0))
  for name in ["bo", "cy", "di"] { _ = ask(edit flights, "a", name) }
  _ = flights.cancel(ann, at(0))
  expect described(flights.complete(Attempt(0), :ok(7), at(0)))
    == ["bo gets 7", "cy gets 7", "di gets 7"]
}

// ---- Canceling, and abandoning work ----

test "work is abandoned only when its last waiter leaves, even if another one started it" {
  var flights = Flights.new()
  (ann, _) = flights.request("a", "ann", none, at(0))
  (bo, _) = flights.request("a", "bo", none, at(0))
  expect described(flights.cancel(ann, at(0))) == ["ann is canceled"]
  expect flights.is_waiting(bo) and not flights.is_waiting(ann)
  expect described(flights.cancel(bo, at(0))) == ["abandon a #0", "bo is canceled"]
}

test "a late cancellation doesn't touch the same waiter's next request" {
  var flights = Flights.new()
  (first, _) = flights.request("a", "ann", none, at(0))
  _ = flights.complete(Attempt(0), :ok(7), at(0))
  (second, _) = flights.request("a", "ann", none, at(0))
  expect described(flights.cancel(first, at(0))) == []
  expect described(flights.cancel(second, at(0))) == ["abandon a #1", "ann is canceled"]
  expect described(flights.cancel(second, at(0))) == []
}

// ---- Deadlines ----

test "each waiter times out at its own deadline, and the last one takes the work with it" {
  var flights = Flights.new()
  _ = ask(edit flights, "a", "ann", deadline: at(9))
  _ = ask(edit flights, "a", "bo", deadline: at(5), now: at(1))
  expect flights.next_deadline() == at(5)
  expect described(flights.tick(at(5) - 1us)) == []
  expect described(flights.tick(at(5))) == ["bo times out"]
  expect flights.next_deadline() == at(9)
  expect described(flights.tick(at(9))) == ["abandon a #0", "ann times out"]
  expect flights.next_deadline() is none
}

test "a deadline beats a result or a cancellation that ties with it or is later, with no tick" {
  var flights = Flights.new()
  (ann, _) = flights.request("a", "ann", at(5), at(0))
  _ = ask(edit flights, "a", "bo", deadline: at(9))
  now = at(each(5, 6))
  if each(true, false) {
    expect described(flights.complete(Attempt(0), :ok(7), now)) == ["ann times out", "bo gets 7"]
  } else {
    expect described(flights.cancel(ann, now)) == ["ann times out"]
  }
}

test "a result that comes too late for its last waiter is dropped, and its work is abandoned" {
  var flights = Flights.new()
  _ = ask(edit flights, "a", "ann", deadline: at(5))
  expect described(flights.complete(Attempt(0), :ok(7), at(each(5, 6))))
    == ["abandon a #0", "ann times out"]
}

test "a waiter that has its outcome leaves no deadline behind" {
  var flights = Flights.new()
  (ann, _) = flights.request("a", "ann", at(5), at(0))
  _ = ask(edit flights, "a", "bo", deadline: at(6))
  _ = flights.cancel(ann, at(1))
  _ = flights.complete(Attempt(0), :ok(7), at(2))
  expect flights.next_deadline() is none
  expect described(flights.tick(at(9))) == []
}

test "a request that's already out of time starts nothing, and harms nobody" {
  var flights = Flights.new()
  deadline = at(each(2, 3))
  expect ask(edit flights, "a", "ann", deadline, now: at(3)) == ["ann times out"]
  expect ask(edit flights, "a", "bo", now: at(3)) == ["start a #0"]
  expect ask(edit flights, "a", "cy", deadline, now: at(3)) == ["cy times out"]
  expect flights.waiter_count() == 1
}

test "a request doesn't revive work whose last waiter is out of time" {
  var flights = Flights.new()
  _ = ask(edit flights, "a", "ann", deadline: at(5))
  expect ask(edit flights, "a", "bo", now: at(5)) == ["abandon a #0", "start a #1", "ann times out"]
}

test "work is current until a call reports that its last waiter is out of time" {
  var flights = Flights.new()
  _ = ask(edit flights, "a", "ann", deadline: at(5))
  expect flights.current_attempt("a") == Attempt(0)
  if each(true, false) {
    _ = flights.tick(at(6))
    expect flights.current_attempt("a") is none
  }

  expect ask(edit flights, "a", "bo", now: at(6)).filter(line => line.starts_with("start"))
    == ["start a #1"]
  expect flights.current_attempt("a") == Attempt(1)
}

// ---- The order of a call's actions ----

test "timeouts come in order of deadline, and then of arrival" {
  var flights = Flights.new()
  _ = ask(edit flights, "a", "ann", deadline: at(7))
  _ = ask(edit flights, "b", "bo", deadline: at(5))
  _ = ask(edit flights, "a", "cy", deadline: at(5))
  _ = ask(edit flights, "a", "di")
  expect described(flights.tick(MonotonicTime.distant_future()))
    == ["abandon b #1", "bo times out", "cy times out", "ann times out"]
}

test "a request that's already out of time is listed after the timeouts that were due before it came" {
  var flights = Flights.new()
  _ = ask(edit flights, "a", "ann", deadline: at(5))
  expect ask(edit flights, "b", "bo", deadline: at(each(2, 5, 6)), now: at(6))
    == ["abandon a #0", "ann times out", "bo times out"]
}

test "a cancellation is listed after the call's timeouts, and so is the work that it abandons" {
  var flights = Flights.new()
  _ = ask(edit flights, "a", "ann", deadline: at(7))
  _ = ask(edit flights, "b", "bo", deadline: at(5))
  (cy, _) = flights.request("c", "cy", none, at(0))
  expect described(flights.cancel(cy, at(8))) == [
    "abandon b #1", "abandon a #0", "abandon c #2", "bo times out", "ann times out",
    "cy is canceled",
  ]
}

// ---- Completions that are ignored ----

test "a repeated completion doesn't answer for newer work with the same key" {
  var flights = Flights.new()
  _ = ask(edit flights, "a", "ann")
  _ = flights.complete(Attempt(0), :ok(7), at(0))
  _ = ask(edit flights, "a", "bo")
  expect described(flights.complete(Attempt(0), :ok(7), at(0))) == []
  expect described(flights.complete(Attempt(1), :ok(8), at(0))) == ["bo gets 8"]
}

test "abandoned work doesn't answer for newer work with the same key" {
  var flights = Flights.new()
  (ann, _) = flights.request("a", "ann", none, at(0))
  _ = flights.cancel(ann, at(0))
  expect ask(edit flights, "a", "bo") == ["start a #1"]
  expect described(flights.complete(Attempt(0), :failed("aborted"), at(0))) == []
  expect ask(edit flights, "a", "cy") == []
  expect described(flights.complete(Attempt(1), :ok(8), at(0))) == ["bo gets 8", "cy gets 8"]
}

test "a completion for queued work is ignored, even if that call starts it" {
  var flights = Flights.new(Limits(work: 1))
  _ = ask(edit flights, "a", "ann", deadline: at(10))
  _ = ask(edit flights, "b", "bo")
  expect described(flights.complete(Attempt(1), :ok(7), at(0))) == []
  expect described(flights.complete(Attempt(1), :ok(7), at(10)))
    == ["abandon a #0", "start b #1", "ann times out"]

  expect described(flights.complete(Attempt(1), :ok(8), at(10))) == ["bo gets 8"]
}

// ---- Invalidation ----

test "after an invalidation, new requests start afresh and earlier ones keep their work" {
  var flights = Flights.new()
  _ = ask(edit flights, "a", "ann")
  expect flights.current_attempt("a") == Attempt(0)
  expect described(flights.invalidate("a", at(0))) == []
  expect flights.current_attempt("a") is none
  expect ask(edit flights, "a", "bo") == ["start a #1"]
  expect described(flights.complete(Attempt(1), :ok(8), at(0))) == ["bo gets 8"]
  expect described(flights.complete(Attempt(0), :ok(7), at(0))) == ["ann gets 7"]
}

test "newer work stays open to requests when invalidated work ends" {
  var flights = Flights.new()
  (ann, _) = flights.request("a", "ann", none, at(0))
  expect described(flights.invalidate("a", at(0))) == []
  _ = ask(edit flights, "a", "bo")
  if each(true, false) {
    expect described(flights.complete(Attempt(0), :ok(7), at(0))) == ["ann gets 7"]
  } else {
    expect described(flights.cancel(ann, at(0))) == ["abandon a #0", "ann is canceled"]
  }

  expect ask(edit flights, "a", "cy") == []
  expect described(flights.complete(Attempt(1), :ok(8), at(0))) == ["bo gets 8", "cy gets 8"]
}

test "invalidating an idle key affects neither other keys nor its own later work" {
  var flights = Flights.new()
  _ = ask(edit flights, "a", "ann")
  expect described(flights.invalidate("b", at(0))) == []
  expect ask(edit flights, "a", "bo") == []
  expect ask(edit flights, "b", "cy") == ["start b #1"]
  expect ask(edit flights, "b", "di") == []
}

test "invalidated work holds its place, and queued work isn't invalidated" {
  var flights = Flights.new(Limits(work: 1))
  expect ask(edit flights, "a", "ann") == ["start a #0"]
  for waiter in ["bo", "cy"] {
    expect described(flights.invalidate("a", at(0))) == []
    expect ask(edit flights, "a", waiter) == [] and flights.queued_count() == 1
  }

  expect described(flights.complete(Attempt(0), :ok(7), at(0))) == ["start a #1", "ann gets 7"]
  expect flights.current_attempt("a") == Attempt(1)
  expect described(flights.complete(Attempt(1), :ok(8), at(0))) == ["bo gets 8", "cy gets 8"]
}

// ---- Limits and pauses that are rejected ----

test "a work limit below 1, or a queue limit below 0, is rejected" {
  expect Limits(work: 1, queue: each(-1, Int.min_value())) fails :queue_below_zero
  expect Limits(work: each(0, -1, Int.min_value())) fails :work_below_one
}

test "a pause that isn't above zero is rejected" {
  expect Pause(each(0s, -1s, -1us)) fails :not_above_zero
  expect Pause(1us).length == 1us
}

test "an error says which limit or length was wrong" {
  expect error_text(() => Limits(work: 0, queue: each(none, -1)))
    == "the work limit must be 1 or more"
  expect error_text(() => Limits(work: 1, queue: -1)) == "the queue limit must be 0 or more"
  expect error_text(() => Pause(0s)) == "the pause must be longer than zero"
}

// ---- The work limit and the queue ----

test "work beyond the limit is queued, and starts in the call that frees a place" {
  var flights = Flights.new(Limits(work: 2))
  expect ask(edit flights, "a", "ann") == ["start a #0"]
  expect ask(edit flights, "b", "bo") == ["start b #1"]
  for (key, waiter) in [("c", "cy"), ("d", "di"), ("c", "ed")] {
    expect ask(edit flights, key, waiter) == []
  }

  expect counts(flights) == (2, 2, 5) and flights.current_attempt("c") is none
  expect described(flights.complete(Attempt(1), :ok(7), at(0))) == ["start c #2", "bo gets 7"]
  expect described(flights.complete(Attempt(1), :ok(7), at(0))) == []
  expect described(flights.complete(Attempt(2), :failed("down"), at(0)))
    == ["start d #3", "cy fails: down", "ed fails: down"]
}

test "queued work keeps its turn when its first waiter leaves" {
  var flights = Flights.new(Limits(work: 1))
  _ = ask(edit flights, "a", "ann")
  (bo, _) = flights.request("b", "bo", none, at(0))
  _ = ask(edit flights, "c", "cy")
  _ = ask(edit flights, "b", "di")
  expect described(flights.cancel(bo, at(0))) == ["bo is canceled"]
  expect described(flights.complete(Attempt(0), :ok(7), at(0))) == ["start b #1", "ann gets 7"]
}

test "queued work whose last waiter times out is dropped, and loses its turn" {
  var flights = Flights.new(Limits(work: 1))
  _ = ask(edit flights, "a", "ann")
  _ = ask(edit flights, "b", "bo", deadline: at(5))
  _ = ask(edit flights, "c", "cy")
  expect flights.next_deadline() == at(5)
  expect ask(edit flights, "b", "di", now: at(5)) == ["bo times out"]
  expect described(flights.complete(Attempt(0), :ok(7), at(5))) == ["start c #2", "ann gets 7"]
}

test "work that hangs keeps its place for as long as its waiters overlap" {
  var flights = Flights.new(Limits(work: 1))
  _ = ask(edit flights, "a", "ann", deadline: at(2))
  for second in 1..3600 {
    for key in ["a", "b"] {
      (_, actions) = flights.request(key, "bo", at(second + 2), at(second))
      expect actions.abandon.is_empty() and actions.start.is_empty()
    }
  }
}

test "reporting hung work as failed frees its place, and its real result then changes nothing" {
  var flights = Flights.new(Limits(work: 1))
  expect ask(edit flights, "a", "ann") == ["start a #0"]
  expect ask(edit flights, "b", "bo") == []
  expect described(flights.complete(Attempt(0), :failed("too slow"), at(5)))
    == ["start b #1", "ann fails: too slow"]

  expect described(flights.complete(Attempt(0), :ok(7), at(6))) == []
  expect flights.waiter_count() == 1 and flights.work_count() == 1
  expect flights.current_attempt("a") is none and flights.current_attempt("b") == Attempt(1)
}

test "work that waits for another key keeps its place, however urgent that key is" {
  var flights = Flights.new(Limits(work: 1))
  expect ask(edit flights, "model", "scene") == ["start model #0"]
  expect ask(edit flights, "texture", "model", priority: 9) == []
  expect described(flights.tick(at(3600))) == []
  expect flights.work_count() == 1 and flights.queued_count() == 1
}

// ---- Filling places at the end of a call ----

test "a call handles its event before it fills the place that a timeout freed" {
  var flights = Flights.new(Limits(work: 1))
  _ = ask(edit flights, "a", "ann", deadline: at(10))
  (bo, _) = flights.request("b", "bo", none, at(0))
  if each(true, false) {
    expect described(flights.cancel(bo, at(10)))
      == ["abandon a #0", "ann times out", "bo is canceled"]
  } else {
    expect described(flights.invalidate("b", at(10)))
      == ["abandon a #0", "start b #1", "ann times out"]

    expect flights.current_attempt("b") == Attempt(1)
  }
}

test "places are filled only after all of a call's timeouts, and by priority" {
  var flights = Flights.new(Limits(work: 2))
  _ = ask(edit flights, "a", "ann", deadline: at(10))
  _ = ask(edit flights, "b", "bo", deadline: at(11))
  _ = ask(edit flights, "c", "cy", deadline: at(12))
  _ = ask(edit flights, "d", "di")
  _ = ask(edit flights, "e", "ed", priority: 1)
  _ = ask(edit flights, "f", "flo")
  expect described(flights.tick(at(15))) == [
    "abandon a #0", "abandon b #1", "start e #4", "start d #3", "ann times out", "bo times out",
    "cy times out",
  ]

  expect described(flights.complete(Attempt(0), :ok(7), at(16))) == []
  expect counts(flights) == (2, 1, 3) and flights.current_attempt("f") is none
}

test "a request competes with the queue for the place that its own call frees" {
  var flights = Flights.new(Limits(work: 1))
  _ = ask(edit flights, "a", "ann", deadline: at(10))
  _ = ask(edit flights, "b", "bo")
  (priority, started) = each((0, "start b #1"), (1, "start c #2"))
  expect ask(edit flights, "c", "cy", now: at(10), priority: priority)
    == ["abandon a #0", started, "ann times out"]
}

test "a request that's already out of time still fills the place that a timeout freed" {
  var flights = Flights.new(Limits(work: 1))
  _ = ask(edit flights, "a", "ann", deadline: at(10))
  _ = ask(edit flights, "b", "bo")
  expect ask(edit flights, "c", "cy", deadline: at(10), now: at(10))
    == ["abandon a #0", "start b #1", "ann times out", "cy times out"]
}

test "a request for a paused key still fills the place that a timeout freed" {
  var flights = after_failure(Limits(work: 1))
  _ = ask(edit flights, "b", "bo", deadline: at(8), now: at(6))
  _ = ask(edit flights, "c", "cy", now: at(6))
  expect ask(edit flights, "a", "di", now: at(8))
    == ["abandon b #1", "start c #2", "bo times out", "di fails: down"]
}

// ---- Priority ----

test "queued work has the highest priority of those who still wait for it" {
  var flights = Flights.new(Limits(work: 1))
  _ = ask(edit flights, "a", "ann")
  _ = ask(edit flights, "b", "bo")
  _ = ask(edit flights, "c", "cy", priority: 5)
  _ = ask(edit flights, "d", "di", priority: 5)
  (urgent, _) = flights.request("b", "ed", none, at(0), priority: 9)
  if each(true, false) {
    expect run_to_the_end(edit flights) == [
      "start b #1", "ann gets 7", "start c #2", "bo gets 7", "ed gets 7", "start d #3", "cy gets 7",
      "di gets 7",
    ]
  } else {
    expect described(flights.cancel(urgent, at(0))) == ["ed is canceled"]
    expect run_to_the_end(edit flights) == [
      "start c #2", "ann gets 7", "start d #3", "cy gets 7", "start b #1", "di gets 7", "bo gets 7",
    ]
  }
}

test "queued work loses a waiter's priority in the call where that waiter times out" {
  var flights = Flights.new(Limits(work: 1))
  _ = ask(edit flights, "a", "ann")
  _ = ask(edit flights, "b", "bo")
  _ = ask(edit flights, "c", "cy", priority: 5)
  _ = ask(edit flights, "b", "di", deadline: at(5), priority: 9)
  if each(true, false) {
    expect described(flights.complete(Attempt(0), :ok(7), at(4))) == ["start b #1", "ann gets 7"]
  } else {
    expect described(flights.complete(Attempt(0), :ok(7), at(5)))
      == ["start c #2", "di times out", "ann gets 7"]
  }
}

test "any whole number is a priority, and a request that gives none has 0" {
  var flights = Flights.new(Limits(work: 1))
  _ = ask(edit flights, "a", "ann")
  _ = ask(edit flights, "lowest", "bo", priority: Int.min_value())
  _ = ask(edit flights, "low", "cy", priority: -1)
  flights = flights.step(:request("plain", "di", none), at(0)).next
  flights = flights.step(:request_with_priority("high", "ed", none, 1), at(0)).next
  _ = ask(edit flights, "highest", "flo", priority: Int.max_value())

  // `ask` always passes a priority.
  _ = flights.request("default", "gus", none, at(0))
  expect run_to_the_end(edit flights).filter(line => line.starts_with("start")) == [
    "start highest #5", "start high #4", "start plain #3", "start default #6", "start low #2",
    "start lowest #1",
  ]
}

// ---- Overload ----

test "a full queue refuses new work at any priority, until a timeout makes room" {
  var flights = Flights.new(Limits(work: 1, queue: 1))
  _ = ask(edit flights, "a", "ann", deadline: at(10))
  _ = ask(edit flights, "b", "bo")
  (refused, actions) = flights.request("c", "cy", none, at(5), priority: 9)
  expect described(actions) == ["cy is refused"] and actions.deliver[0].ticket == refused
  expect described(flights.cancel(refused, at(5))) == []
  expect ask(edit flights, "b", "di", now: at(5)) == []
  expect ask(edit flights, "d", "ed", deadline: at(5), now: at(5)) == ["ed times out"]
  expect ask(edit flights, "c", "flo", now: at(10), priority: 9)
    == ["abandon a #0", "start c #2", "ann times out"]

  expect counts(flights) == (1, 1, 3) and flights.current_attempt("b") is none
}

test "with a queue limit of 0, a request starts work, joins it or is refused" {
  var flights = Flights.new(Limits(work: 1, queue: 0))
  expect ask(edit flights, "a", "ann", deadline: at(10)) == ["start a #0"]
  expect ask(edit flights, "b", "bo") == ["bo is refused"]
  expect ask(edit flights, "a", "cy", deadline: at(5)) == []
  expect ask(edit flights, "b", "di", now: at(5)) == ["cy times out", "di is refused"]

  // Invalidated work can't be joined, and still holds its place.
  _ = flights.invalidate("a", at(5))
  expect ask(edit flights, "a", "ed", now: at(5)) == ["ed is refused"]
}

test "limits whose sum is too large for an Int refuse nobody" {
  var flights = Flights.new(Limits(work: each(1, Int.max_value()), queue: Int.max_value()))
  for key in ["a", "b", "c"] { _ = ask(edit flights, key, "ann") }
  expect flights.waiter_count() == 3
}

// ---- What pauses a key ----

test "without a pause, work starts again at the time that it failed" {
  var flights = Flights.new()
  _ = ask(edit flights, "a", "ann")
  _ = flights.complete(Attempt(0), :failed("down"), at(5))
  expect ask(edit flights, "a", "bo", now: at(5)) == ["start a #1"]
}

test "a pause leaves other keys alone, and a success pauses nothing" {
  var flights = after_failure()
  expect ask(edit flights, "b", "bo", now: at(6)) == ["start b #1"]
  expect described(flights.complete(Attempt(1), :ok(7), at(7))) == ["bo gets 7"]
  expect ask(edit flights, "b", "cy", now: at(8)) == ["start b #2"]
  expect ask(edit flights, "a", "di", now: at(8)) == ["di fails: down"]
}

test "a failure that reaches no waiter pauses nothing" {
  var flights = Flights.new(pause: Pause(10s))
  _ = ask(edit flights, "a", "ann", deadline: at(5))
  expect described(flights.complete(Attempt(0), :failed("down"), at(5)))
    == ["abandon a #0", "ann times out"]

  expect ask(edit flights, "a", "bo", now: at(6)) == ["start a #1"]
}

test "a repeated failure doesn't change a pause, and newer work's failure begins its own" {
  var flights = after_failure()
  expect described(flights.complete(Attempt(0), :failed("late"), at(12))) == []
  expect ask(edit flights, "a", "bo", now: at(14)) == ["bo fails: down"]
  expect ask(edit flights, "a", "cy", now: at(15)) == ["start a #1"]
  expect described(flights.complete(Attempt(1), :failed("busy"), at(16))) == ["cy fails: busy"]
  expect ask(edit flights, "a", "di", now: at(25)) == ["di fails: busy"]
  expect ask(edit flights, "a", "ed", now: at(26)) == ["start a #2"]
}

test "invalidated work's failure only reaches those who were already waiting" {
  var flights = Flights.new(pause: Pause(10s))
  _ = ask(edit flights, "a", "ann")
  _ = flights.invalidate("a", at(0))
  has_newer_work = each(true, false)
  if has_newer_work { _ = ask(edit flights, "a", "bo") }
  expect described(flights.complete(Attempt(0), :failed("down"), at(5))) == ["ann fails: down"]
  expect ask(edit flights, "a", "cy", now: at(6))
    == if has_newer_work { [] } else { ["start a #1"] }
}

test "however invalidated work ends, it leaves newer work's pause alone" {
  var flights = Flights.new(pause: Pause(10s))
  _ = ask(edit flights, "a", "ann")
  _ = flights.invalidate("a", at(0))
  _ = ask(edit flights, "a", "bo")
  expect described(flights.complete(Attempt(1), :failed("busy"), at(5))) == ["bo fails: busy"]
  _ = flights.complete(Attempt(0), each(:ok(7), :failed("stale")), at(8))
  expect ask(edit flights, "a", "cy", now: at(14)) == ["cy fails: busy"]
  expect ask(edit flights, "a", "di", now: at(15)) == ["start a #2"]
}

// ---- While a key is paused ----

test "a paused key's requests get its failure at once, and don't lengthen the pause" {
  var flights = Flights.new(pause: Pause(10s))
  for waiter in ["ann", "bo"] { _ = ask(edit flights, "a", waiter) }
  expect described(flights.complete(Attempt(0), :failed("down"), at(5)))
    == ["ann fails: down", "bo fails: down"]

  for seconds in [5, 6, 14] {
    (ticket, actions) = flights.request("a", "cy", none, at(seconds))
    expect described(actions) == ["cy fails: down"] and actions.deliver[0].ticket == ticket
    expect described(flights.cancel(ticket, at(seconds))) == []
  }

  expect ask(edit flights, "a", "di", now: at(15)) == ["start a #1"]
}

test "a pause holds no place, and comes after a deadline but before overload" {
  var flights = after_failure(Limits(work: 1, queue: 0))
  expect ask(edit flights, "b", "bo", deadline: at(8), now: at(6)) == ["start b #1"]
  expect ask(edit flights, "a", "cy", now: at(7), priority: 9) == ["cy fails: down"]
  expect ask(edit flights, "c", "di", now: at(7)) == ["di is refused"]
  expect ask(edit flights, "a", "ed", now: at(8))
    == ["abandon b #1", "bo times out", "ed fails: down"]
  expect ask(edit flights, "a", "flo", deadline: at(9), now: at(9)) == ["flo times out"]
}

// ---- When a pause ends ----

test "a pause isn't counted or waited for, and stays over if the time goes backward" {
  var flights = after_failure()
  expect counts(flights) == (0, 0, 0) and flights.next_deadline() is none
  expect described(flights.tick(at(15))) == []
  expect ask(edit flights, "a", "bo", now: at(12)) == ["start a #1"]
}

test "a repeated failure still reports the time, and so ends a pause that's over" {
  var flights = after_failure()
  expect described(flights.complete(Attempt(0), :failed("down"), at(15))) == []
  expect ask(edit flights, "a", "bo", now: at(12)) == ["start a #1"]
}

test "a pause that would end after the last possible time isn't cut short" {
  last = MonotonicTime.distant_future()
  var flights = Flights.new(pause: Pause(10s))
  _ = ask(edit flights, "a", "ann")
  _ = flights.complete(Attempt(0), :failed("down"), last - each(0s, 9s))
  expect ask(edit flights, "a", "bo", now: last) == ["bo fails: down"]
}

test "invalidating a key ends its pause, which leaves nothing to cut the next one short" {
  var flights = after_failure()
  expect described(flights.invalidate("b", at(6))) == []
  expect ask(edit flights, "a", "bo", now: at(6)) == ["bo fails: down"]
  expect described(flights.invalidate("a", at(6))) == []
  expect ask(edit flights, "a", "cy", now: at(6)) == ["start a #1"]
  _ = flights.complete(Attempt(1), :failed("busy"), at(7))
  expect ask(edit flights, "a", "di", now: at(16)) == ["di fails: busy"]
}

test "once invalidating has ended its pause, a key needs room like any other" {
  var flights = after_failure(Limits(work: 1, queue: 0))
  expect ask(edit flights, "b", "bo", now: at(6)) == ["start b #1"]
  expect ask(edit flights, "a", "cy", now: at(6)) == ["cy fails: down"]
  expect described(flights.invalidate("a", at(7))) == []
  expect ask(edit flights, "a", "di", now: at(7)) == ["di is refused"]
  expect described(flights.complete(Attempt(1), :ok(7), at(8))) == ["bo gets 7"]
  expect ask(edit flights, "a", "ed", now: at(8)) == ["start a #2"]
}

// ---- Times that go backward ----

test "a time that goes backward undoes nothing, and times nobody out" {
  var flights = Flights.new()
  _ = ask(edit flights, "a", "ann", deadline: at(5))
  _ = ask(edit flights, "a", "bo", deadline: at(9))
  expect described(flights.tick(at(6))) == ["ann times out"]
  expect described(flights.complete(Attempt(0), :ok(7), at(4))) == ["bo gets 7"]
}

test "a request is judged by its own time, even if that's earlier than the last" {
  var flights = Flights.new()
  _ = flights.tick(at(10))
  expect ask(edit flights, "a", "ann", deadline: at(5), now: at(4)) == ["start a #0"]
  expect flights.next_deadline() == at(5)
  expect described(flights.tick(at(5))) == ["abandon a #0", "ann times out"]
}

test "each pause is counted from its own call's time, even if that's earlier than the last" {
  var flights = after_failure()
  _ = ask(edit flights, "b", "bo", now: at(14))
  _ = flights.complete(Attempt(1), :failed("busy"), at(2))
  expect ask(edit flights, "b", "cy", now: at(11)) == ["cy fails: busy"]
  expect ask(edit flights, "b", "di", now: at(12)) == ["start b #2"]
  expect ask(edit flights, "a", "ed", now: at(12)) == ["ed fails: down"]
}

// ---- Step ----

test "step returns the next state, and leaves the earlier one usable" {
  asked = Flights.new().step(:request("a", "ann", at(5)), at(0))
  expect described(asked.actions) == ["start a #0"] and asked.ticket == Ticket(0)

  answered = asked.next.step(:complete(Attempt(0), :ok(7)), at(1))
  expect described(answered.actions) == ["ann gets 7"] and answered.ticket is none
  expect answered.next.waiter_count() == 0
  expect described(asked.next.step(:tick, at(5)).actions) == ["abandon a #0", "ann times out"]
}

test "step pauses a key in the next state, and not in the earlier one" {
  asked = Flights.new(pause: Pause(10s)).step(:request("a", "ann", none), at(0)).next
  failed = asked.step(:complete(Attempt(0), :failed("down")), at(5)).next
  expect described(failed.step(:request("a", "bo", none), at(15)).actions) == ["start a #1"]
  expect described(failed.step(:request("a", "bo", none), at(14)).actions) == ["bo fails: down"]
  expect described(asked.step(:request("a", "bo", none), at(14)).actions) == []
}

// ---- Types that can't be copied ----

test "waiters and results needn't be copyable" {
  var flights = Coordinator<Int, Connection, Connection, Text>.new()
  _ = flights.request(1, Connection { port_number: 80 }, none, at(0))
  actions = flights.complete(Attempt(0), :ok(Connection { port_number: 443 }), at(0))
  expect actions.deliver.map(each => each.waiter.port_number) == [80]
}

test "a waiter with a cleanup is handed back open, however its wait ends"
    with Sockets = FakeSockets {} {
  var flights = Coordinator<Int, Socket, Int, Text>.new()
  (canceled, _) = flights.request(1, Socket { number: 1 }, none, at(0))
  _ = flights.request(1, Socket { number: 2 }, at(5), at(0))
  _ = flights.request(1, Socket { number: 3 }, none, at(0))
  endings = [
    flights.cancel(canceled, at(0)),
    flights.tick(at(5)),
    flights.complete(Attempt(0), :ok(7), at(5)),
    flights.request(1, Socket { number: 4 }, at(5), at(5)).1,
  ]

  expect Sockets.closed == []
  _ = take endings
  expect Sockets.closed == [1, 2, 3, 4]
}

test "a failure needn't be copyable to be kept for a pause" {
  var flights = Coordinator<Int, Int, Int, Connection>.new(pause: Pause(10s))
  _ = flights.request(1, 0, none, at(0))
  _ = flights.complete(Attempt(0), :failed(Connection { port_number: 80 }), at(0))
  (_, actions) = flights.request(1, 0, none, at(0))
  expect actions.deliver[0].outcome is :failed(failure) and failure.port_number == 80
}
