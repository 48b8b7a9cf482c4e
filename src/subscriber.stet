// Serves a customer's connection. It reads their inbox at its own pace, so a slow customer holds up
// nobody, and hears only what's safely on disk.
import server/listener
import server/store
import ./feed
import ./inboxes { Inboxes }
import ./orders { Orders }
import ./refusal { Violation }
import ./sign_in { Customer }
import ./state { database, State }
import ./words

const max_line_size = 256

pub fn serve(edit connection: listener.Connection, customer: Customer) {
  // Apart from two fixed replies, it sends only what feed.stet has returned for this customer.
  claim before listener.Connection.send(_, bytes) {
    bytes == "OK customer {customer.name}\n"
      or bytes == "OK\n"
      or (any feed.answer_subscription(_, name, _) returned answer {
        name == customer.name and bytes == answer.line
      })
      or (any feed.next_lines(_, name, _) returned lines {
        name == customer.name and bytes == lines.join("")
      })
  }

  // It has no other way to write. A read may send what `send` has held back.
  claim never uses Net.write except [
    listener.Connection.send,
    listener.Connection.read_line,
    listener.Connection.read_line_or,
  ]

  // Nor can anyone else's data decide what it sends or refuses, since it reads none.
  claim before Inboxes.count(_, name) { name == customer.name }
  claim before Inboxes.read(_, name, _, _) { name == customer.name }
  claim never uses State.progress_of
  claim never uses State.open_sheets
  claim never uses Orders.shortages

  connection.send("OK customer {customer.name}\n")
  var last_sent = read_subscription(edit connection, customer)
  loop {
    send_backlog(edit connection, customer, edit last_sent)

    news = database.watch(state => feed.has_news(state.inboxes, customer.name, last_sent))
    connection.mark_idle()
    line = connection.read_line_or(max_line_size, news.key, () => news.is_due()) else continue
    if words.split(line) is not ["PING"] { fail Violation.bad_command }
    connection.send("OK\n")
  }
}

// Returns the number of the last notice that the customer already has.
fn read_subscription(edit connection: listener.Connection, customer: Customer) -> Size {
  loop {
    connection.mark_idle()
    line = connection.read_line(max_line_size)
    ["SUBSCRIBE", number] = words.split(line) else fail Violation.bad_command
    after = words.number(number)
    answer = feed.answer_subscription(database.state().inboxes, customer.name, after)
    connection.send(answer.line)
    if answer.is_accepted { return after }
  }
}

fn send_backlog(edit connection: listener.Connection, customer: Customer, edit last_sent: Size) {
  loop {
    lines = store.read_state(
      database.state(),
      state => feed.next_lines(state.inboxes, customer.name, last_sent),
    )
    if lines.is_empty() { return }

    last_sent += lines.size
    connection.send(lines.join(""))
  }
}
