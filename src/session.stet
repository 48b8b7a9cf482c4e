// The start and the end of every connection.
import error
import net
import server/listener
import ./refusal { Violation }
import ./shop

pub const options: listener.Options = listener.Options {
  read_timeout: 1m,
  request_read_timeout: 5m,  // A whole sheet is one request.
  shutdown_timeout: 4s,
  files_per_connection: 0,
}

pub fn handle_connection(edit connection: listener.Connection) {
  shop.serve(edit connection) catch e {
    match e {
      listener.EndReason(reason) => fail reason
      Violation(violation) => connection.send("{violation.reply}\n")
      error.Error(failure) => {
        Log.line("can't serve a request: {failure}")
        connection.send("ERR down\n")
      }
    }
  }
}

pub fn send_goodbye(socket: net.Conn, reason: listener.EndReason) {
  match reason {
    :full => _ = Net.write(socket, "ERR down\n")
    :too_long => _ = Net.write(socket, "{Violation.too_large.reply}\n")
    :draining | :idle | :stopped(_) | :closed | :aborted => {}
  }
}
