type Flights = Coordinator<Text, Text, Int, Text>

// Puts a call's actions into words, so that a test can check all of them at once.
fn described(actions: Actions<Text, Text, Int, Text>) -> List<Text> {
  actions.abandon.map(work => "abandon {work.key} #{Int(work.attempt)}")
    + actions.start.map(work => "start {work.key} #{Int(work.attempt)}")
    + actions.deliver.map(delivery => match delivery.outcome {
      :ok(value) => "{delivery.waiter} gets {value.value}"
      :failed(failure) => "{delivery.waiter} fails: {failure.value}"
      :canceled => "{delivery.waiter} is canceled"
    })
}

test "requests for one key share its work, and other keys get their own" {
  var flights = Flights.new()
  expect described(flights.request("a", "ann").1) == ["start a #0"]
  expect described(flights.request("b", "bo").1) == ["start b #1"]
  expect described(flights.request("a", "cy").1) == []
  expect flights.waiter_count() == 3 and flights.work_count() == 2
  expect described(flights.complete(Attempt(0), :ok(7))) == ["ann gets 7", "cy gets 7"]
  expect described(flights.complete(Attempt(1), :ok(8))) == ["bo gets 8"]
  expect flights.waiter_count() == 0 and flights.work_count() == 0
}

test "a failure reaches every waiter, and the next request tries again" {
  var flights = Flights.new()
  _ = flights.request("a", "ann")
  _ = flights.request("a", "bo")
  expect described(flights.complete(Attempt(0), :failed("down")))
    == ["ann fails: down", "bo fails: down"]

  expect described(flights.request("a", "cy").1) == ["start a #1"]
}

test "a repeated completion doesn't answer for newer work with the same key" {
  var flights = Flights.new()
  _ = flights.request("a", "ann")
  _ = flights.complete(Attempt(0), :ok(7))
  _ = flights.request("a", "bo")
  expect described(flights.complete(Attempt(0), :ok(7))) == []
  expect described(flights.complete(Attempt(1), :ok(8))) == ["bo gets 8"]
}

test "a waiter that asks twice gets an outcome for each ticket" {
  var flights = Flights.new()
  (first, _) = flights.request("a", "ann")
  (second, _) = flights.request("a", "ann")
  expect first != second
  expect flights.complete(Attempt(0), :ok(7)).deliver.map(each => each.ticket) == [first, second]
}

test "work is abandoned only when its last waiter leaves, even if another one started it" {
  var flights = Flights.new()
  (ann, _) = flights.request("a", "ann")
  (bo, _) = flights.request("a", "bo")
  expect described(flights.cancel(ann)) == ["ann is canceled"]
  expect flights.is_waiting(bo) and not flights.is_waiting(ann)
  expect described(flights.cancel(bo)) == ["abandon a #0", "bo is canceled"]
}

test "those who stay get the result, in the order that they asked" {
  var flights = Flights.new()
  (ann, _) = flights.request("a", "ann")
  for name in ["bo", "cy", "di"] { _ = flights.request("a", name) }
  _ = flights.cancel(ann)
  expect described(flights.complete(Attempt(0), :ok(7))) == ["bo gets 7", "cy gets 7", "di gets 7"]
}

test "a late cancellation doesn't touch the same waiter's next request" {
  var flights = Flights.new()
  (first, _) = flights.request("a", "ann")
  _ = flights.complete(Attempt(0), :ok(7))
  (second, _) = flights.request("a", "ann")
  expect described(flights.cancel(first)) == []
  expect described(flights.cancel(second)) == ["abandon a #1", "ann is canceled"]
  expect described(flights.cancel(second)) == []
}

test "abandoned work doesn't answer for newer work with the same key" {
  var flights = Flights.new()
  (ann, _) = flights.request("a", "ann")
  _ = flights.cancel(ann)
  expect described(flights.request("a", "bo").1) == ["start a #1"]
  expect described(flights.complete(Attempt(0), :failed("aborted"))) == []
  expect described(flights.request("a", "cy").1) == []
  expect described(flights.complete(Attempt(1), :ok(8))) == ["bo gets 8", "cy gets 8"]
}

test "after an invalidation, new requests start afresh and earlier ones keep their work" {
  var flights = Flights.new()
  _ = flights.request("a", "ann")
  expect flights.current_attempt("a") == Attempt(0)
  flights.invalidate("a")
  expect flights.current_attempt("a") is none
  expect described(flights.request("a", "bo").1) == ["start a #1"]
  expect described(flights.complete(Attempt(1), :ok(8))) == ["bo gets 8"]
  expect described(flights.complete(Attempt(0), :ok(7))) == ["ann gets 7"]
}

test "newer work stays open to requests when invalidated work ends" {
  var flights = Flights.new()
  (ann, _) = flights.request("a", "ann")
  flights.invalidate("a")
  _ = flights.request("a", "bo")
  if each(true, false) {
    expect described(flights.complete(Attempt(0), :ok(7))) == ["ann gets 7"]
  } else {
    expect described(flights.cancel(ann)) == ["abandon a #0", "ann is canceled"]
  }

  expect described(flights.request("a", "cy").1) == []
  expect described(flights.complete(Attempt(1), :ok(8))) == ["bo gets 8", "cy gets 8"]
}

test "invalidating an idle key affects neither other keys nor its own later work" {
  var flights = Flights.new()
  _ = flights.request("a", "ann")
  flights.invalidate("b")
  expect described(flights.request("a", "bo").1) == []
  expect described(flights.request("b", "cy").1) == ["start b #1"]
  expect described(flights.request("b", "di").1) == []
}

unique type Connection { port_number: Int }

test "waiters and results needn't be copyable" {
  var flights = Coordinator<Int, Connection, Connection, Text>.new()
  _ = flights.request(1, Connection { port_number: 80 })
  actions = flights.complete(Attempt(0), :ok(Connection { port_number: 443 }))
  expect actions.deliver.map(each => each.waiter.port_number) == [80]
}
