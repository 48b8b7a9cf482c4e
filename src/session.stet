// The start and the end of every connection.
import error
import net
import server/listener
import server/slots
import ./refusal { FaultyCorrection, Violation }
import ./shop
import ./sign_in
import ./subscriber

pub const options: listener.Options = listener.Options {
  idle_timeout: 10s,  // This applies only until the client has signed in.
  read_timeout: 1m,
  request_read_timeout: 5m,  // A whole sheet is one request.
  shutdown_timeout: 4s,
  files_per_connection: 0,
  memory_per_connection: 64 << 10,  // for a batch of notices
}

// A customer may keep a connection for good, so without this one of them could take them all.
const customer_share = slots.Limit { name: "customer connections", max_per_key: 32 }

pub fn handle_connection(edit connection: listener.Connection, tokens: sign_in.Tokens) {
  serve(edit connection, tokens) catch e {
    match e {
      listener.EndReason(reason) => fail reason
      Violation(violation) => connection.send("{violation.reply}\n")
      FaultyCorrection(correction) => connection.send("{correction.fault.reply()}\n")
      error.Error(failure) => {
        Log.line("can't serve a request: {failure}")
        connection.send("ERR down\n")
      }
    }
  }
}

fn serve(edit connection: listener.Connection, tokens: sign_in.Tokens) {
  caller = sign_in.read_hello(edit connection, tokens)
  connection.idle_timeout = forever  // A laser may stand still all night.
  match caller {
    :shop(signed_in) => shop.serve(edit connection, signed_in)
    :customer(customer) => slots.try_run(
      customer_share,
      customer.name,
      () => subscriber.serve(edit connection, customer),
    ) else fail Violation.too_many_connections
  }
}

pub fn send_goodbye(socket: net.Conn, reason: listener.EndReason) {
  match reason {
    :full => _ = Net.write(socket, "ERR down\n")
    :too_long => _ = Net.write(socket, "{Violation.too_large.reply}\n")
    :draining | :idle | :stopped(_) | :closed | :aborted => {}
  }
}
