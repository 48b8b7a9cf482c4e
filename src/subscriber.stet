// Serves a customer's connection. It reads their inbox at its own pace, so a slow customer holds up
// nobody, and hears only what's safely on disk.
import server/listener
import server/store
import ./refusal { Refusal, Violation }
import ./sign_in { Customer }
import ./state { database }
import ./words

const max_line_size = 256
const batch_size = 100

pub fn serve(edit connection: listener.Connection, customer: Customer) {
  connection.send("OK customer {customer.name}\n")
  var last_sent = read_subscription(edit connection, customer)
  loop {
    send_backlog(edit connection, customer, edit last_sent)

    news = database.watch(state => state.inboxes.count(customer.name) > last_sent)
    connection.mark_idle()
    line = connection.read_line_or(max_line_size, news.key, () => news.is_due()) else continue
    if words.split(line) is not ["PING"] { fail Violation.bad_command }
    connection.send("OK\n")
  }
}

// Returns the number of the last notice that the customer already has.
fn read_subscription(edit connection: listener.Connection, customer: Customer) -> Size {
  loop {
    connection.mark_idle()
    line = connection.read_line(max_line_size)
    ["SUBSCRIBE", number] = words.split(line) else fail Violation.bad_command
    after = words.number(number)
    latest = database.state().inboxes.count(customer.name)
    if after <= latest {
      connection.send("OK latest {latest}\n")
      return after
    }

    connection.send("{Refusal.latest_notice_is(latest).reply()}\n")
  }
}

fn send_backlog(edit connection: listener.Connection, customer: Customer, edit last_sent: Size) {
  loop {
    entries = store.read_state(
      database.state(),
      state => state.inboxes.read(customer.name, last_sent, batch_size),
    )
    if entries.is_empty() { return }

    var lines = ""
    for entry in entries {
      last_sent += 1
      lines.add("NOTICE {last_sent} {entry.status.name} {entry.part}\n")
    }

    connection.send(lines)
  }
}
