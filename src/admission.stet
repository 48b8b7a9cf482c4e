// Limits each customer's connections. One may be kept for good, so without this a single customer
// could take them all.
import tasks
import server/slots
import ./refusal { Violation }
import ./sign_in { Customer }

const max_connections = 32

// On a busy broker, a connection that the customer has closed keeps its place until its next turn
// to run. So a new one gives the others some turns before it's refused. There's room for one to
// wait for each place, since the customer may have closed them all at once.
const turns_to_wait = 20
const max_waiting = max_connections

const held = slots.Limit { name: "customer connections", max_per_key: max_connections }

const held_or_waiting = slots.Limit {
  name: "customer connections, held or waiting",
  max_per_key: max_connections + max_waiting,
}

// Runs `serve` in one of the customer's places, or fails if they have none free.
pub fn admit<E>(customer: Customer, serve: fn() fails E) {
  was_served = slots.try_run(held_or_waiting, customer.name, () => wait_and_serve(customer, serve))
  if was_served is not some(true) { fail Violation.too_many_connections }
}

// Returns false if no place came free in time.
fn wait_and_serve<E>(customer: Customer, serve: fn() fails E) -> Bool {
  for _ in 0..turns_to_wait {
    if slots.try_run(held, customer.name, serve) is not none { return true }
    if tasks.sleep(1ms) is not :woke { break }
  }

  false
}
