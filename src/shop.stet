// Serves the shop's connection. A request gets `OK` only once its change is on disk.
import cores
import server/listener
import server/rules
import server/store
import ./drawing { Drawing }
import ./laser { Report }
import ./layout { Layout }
import ./refusal { Refusal, SheetFault, Violation }
import ./sign_in
import ./state { database }
import ./terms { Item, Name, Quantity }
import ./words

const max_line_size = 1 << 20  // A contour is one line.

pub fn serve(edit connection: listener.Connection, _signed_in: sign_in.Shop) {
  connection.send("OK shop\n")
  loop {
    connection.mark_idle()
    line = connection.read_line(max_line_size)
    reply = respond(edit connection, words.split(line)) catch Refusal(reason) { reason.reply() }
    connection.send("{reply}\n")
  }
}

// A line with two faults is refused for the one that's parsed first. So the order here is part of
// the protocol: an order's items and a report's steps come first, and the rest goes from left to
// right.
fn respond(edit connection: listener.Connection, line: [Str]) -> Text {
  match line {
    ["ORDER", customer, order, ..] => {
      quantities = words.quantities(line[3..])
      place_order(words.name(customer), words.name(order), quantities)
    }
    ["REDUCE", customer, order, part, quantity] =>
      reduce((words.name(customer), words.name(order), words.name(part)), words.quantity(quantity))
    ["SHEET", sheet] => publish(words.name(sheet), read_drawing(edit connection))
    [verb, sheet, number, ..] if verb is "REACHED" | "SKIP" | "RESTART" | "CLOSE" => {
      report = words.report(verb, line[3..])
      record(words.name(sheet), words.number(number), report)
    }
    ["WITHDRAW", sheet] => withdraw(words.name(sheet))
    ["STATUS", sheet] => summarize(words.name(sheet))
    ["SHEETS"] => list_open_sheets()
    ["SHORTAGES"] => list_shortages()
    else => fail Violation.bad_command
  }
}

fn place_order(customer: Name, order: Name, quantities: Map<Name, Quantity>) -> Text {
  database.change(rules.no_caller(), (state, _) => state.place_order(customer, order, quantities))
  "OK"
}

fn reduce(item: Item, quantity: Quantity) -> Text {
  database.change(rules.no_caller(), (state, _) => state.reduce(item, quantity))
  "OK"
}

fn read_drawing(edit connection: listener.Connection) -> Drawing {
  var drawing = Drawing()
  loop {
    bytes = connection.read_line(max_line_size)
    line = words.split(bytes)
    if line is ["END"] { return drawing }
    drawing.add_line(line)
  }
}

fn publish(sheet: Name, drawing: Drawing) -> Text {
  plan: Frozen<Layout> = lay_out(drawing) catch SheetFault(fault) {
    // Unlike a read, a change also sees a sheet that's still on its way to the disk.
    database.change(rules.no_caller(), (state, _) => state.refuse_sheet(sheet, fault))
  }

  database.change(rules.no_caller(), (state, _) => state.publish(sheet, plan))
  "OK steps {plan.step_count} parts {plan.parts.size}"
}

// A large sheet takes a while, and the other connections shouldn't wait for it.
fn lay_out(drawing: Drawing) -> Frozen<Layout> {
  cores.compute(() => Frozen.of(layout.of(drawing))) else fail listener.EndReason.aborted
}

fn record(sheet: Name, number: Size, report: Report) -> Text {
  database.change(rules.no_caller(), (state, _) => state.record(sheet, number, report))
  "OK"
}

fn withdraw(sheet: Name) -> Text {
  database.change(rules.no_caller(), (state, _) => state.withdraw(sheet))
  "OK"
}

fn summarize(sheet: Name) -> Text {
  current = store.read_state(database.state(), state => state.progress_of(sheet))
  "OK {current.summary()}"
}

fn list_open_sheets() -> Text {
  sheets = store.read_state(database.state(), state => state.open_sheets())
  var reply = "OK open {sheets.size}"
  for sheet in take sheets { reply.add("\nOPEN {sheet.name} {sheet.summary}") }

  reply
}

fn list_shortages() -> Text {
  shortages = store.read_state(database.state(), state => state.orders.shortages())
  var reply = "OK short {shortages.size}"
  for shortage in take shortages {
    (customer, order, part) = shortage.item
    reply.add("\nSHORT {customer} {order} {part} {shortage.count}")
  }

  reply
}
