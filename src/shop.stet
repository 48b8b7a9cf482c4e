// Serves the shop's connection. A request gets `OK` only once its change is on disk.
import cores
import server/listener
import server/rules
import ./drawing { Drawing }
import ./layout
import ./refusal { Refusal, Violation }
import ./sign_in
import ./state { database }
import ./terms { Name }
import ./words

const max_line_size = 1 << 20  // A contour is one line.

pub fn serve(edit connection: listener.Connection, _signed_in: sign_in.Shop) {
  connection.send("OK shop\n")
  loop {
    connection.mark_idle()
    line = connection.read_line(max_line_size)
    reply = respond(edit connection, words.split(line)) catch Refusal(reason) { reason.reply() }
    connection.send("{reply}\n")
  }
}

fn respond(edit connection: listener.Connection, line: [Str]) -> Text {
  match line {
    ["SHEET", sheet] => publish(words.name(sheet), read_drawing(edit connection))
    else => fail Violation.bad_command
  }
}

fn read_drawing(edit connection: listener.Connection) -> Drawing {
  var drawing = Drawing()
  loop {
    bytes = connection.read_line(max_line_size)
    line = words.split(bytes)
    if line is ["END"] { return drawing }
    drawing.add_line(line)
  }
}

fn publish(sheet: Name, drawing: Drawing) -> Text {
  // A large sheet takes a while, and the other connections shouldn't wait for it.
  plan = cores.compute(() => layout.of(drawing)) else fail listener.EndReason.aborted
  database.change(rules.no_caller(), (state, _) => state.publish(sheet, plan))
  "OK steps {plan.step_count} parts {plan.parts.size}"
}
