#!/bin/sh
# Checks that a user can release a program that makes every call, with both limits and a pause.
set -eu
. test/helpers/user_project.sh

cat > "$scratch/every_call.stet" <<'STET'
import local/singleflight { Actions, Coordinator, Limits, Pause }

fn carry_out(actions: Actions<Int, Int, Int, Text>) {
  for work in actions.abandon { Console.print("abandon {work.key}") }
  for work in actions.start { Console.print("start {work.key}") }
  for delivery in actions.deliver {
    Console.print(match delivery.outcome {
      :ok(number) => "{delivery.waiter} gets {number.value}"
      :failed(reason) => "{delivery.waiter} fails: {reason.value}"
      :timed_out => "{delivery.waiter} times out"
      :canceled => "{delivery.waiter} is canceled"
      :overloaded => "{delivery.waiter} is refused"
    })
  }
}

fn main() {
  var flights = Coordinator<Int, Int, Int, Text>.new(Limits(work: 1, queue: 1), Pause(10s))
  now = Clock.monotonic()

  carry_out(flights.request(100, 1, none, now).1)
  (ticket, queued) = flights.request(200, 2, none, now, priority: 5)
  carry_out(queued)
  carry_out(flights.request(200, 3, now + 1s, now).1)
  carry_out(flights.request(300, 4, none, now).1)
  Console.print("{flights.waiter_count()} waiting")
  Console.print("{flights.work_count()} under way, {flights.queued_count()} queued")

  attempt = flights.current_attempt(100) else panic("100 is under way")
  carry_out(flights.complete(attempt, :failed("down"), now))
  carry_out(flights.request(100, 5, none, now).1)
  carry_out(flights.cancel(ticket, now))
  Console.print("2 is waiting: {flights.is_waiting(ticket)}")

  due = flights.next_deadline() else panic("3 has a deadline")
  carry_out(flights.tick(due))
  carry_out(flights.invalidate(100, due))
  carry_out(flights.step(:request(100, 6, none), due).actions)
}
STET

# A release only looks at the calls that a program makes, so a new one has to be added above.
for call in $(sed -n 's/^pub fn Coordinator\.\([a-z0-9_]*\).*/\1/p' ./*.stet); do
  grep -qF ".$call(" "$scratch/every_call.stet" || { echo "nothing calls $call"; exit 1; }
done

release_and_expect "start 100" "4 is refused" "3 waiting" "1 under way, 1 queued" "start 200" \
  "1 fails: down" "5 fails: down" "2 is canceled" "2 is waiting: false" "abandon 200" \
  "3 times out" "start 100" < "$scratch/every_call.stet"
