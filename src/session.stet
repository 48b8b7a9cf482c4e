// The start and the end of every connection.
import error
import net
import server/listener
import ./admission
import ./refusal { down_reply, FaultyCorrection, Violation }
import ./shop
import ./sign_in
import ./subscriber

pub const options: listener.Options = listener.Options {
  idle_timeout: 10s,  // This applies only until the client has signed in.
  read_timeout: 1m,
  request_read_timeout: 5m,  // A whole sheet is one request.
  shutdown_timeout: 4s,
  queues_new_callers: false,  // or a sign-in would wait behind a customer's long replays
  files_per_connection: 0,
  memory_per_connection: 64 << 10,  // for a batch of notices
}

// Serves the connection, and sends the error that ends it.
pub fn handle_connection(edit connection: listener.Connection, tokens: sign_in.Tokens) {
  sign_in_and_serve(edit connection, tokens) catch e {
    match e {
      listener.EndReason(reason) => fail reason
      Violation(violation) => connection.send("{violation.reply}\n")
      FaultyCorrection(correction) => connection.send("{correction.reply()}\n")
      error.Error(failure) => {
        Log.line("can't serve a request: {failure}")
        connection.send("{down_reply}\n")
      }
    }
  }
}

fn sign_in_and_serve(edit connection: listener.Connection, tokens: sign_in.Tokens) {
  caller = sign_in.read_hello(edit connection, tokens)
  connection.idle_timeout = forever  // A laser may stand still all night.

  // So from here on, a client can only be `:idle` partway through a request.
  {
    match caller {
      :shop(signed_in) => shop.serve(edit connection, signed_in)
      :customer(customer) =>
        admission.admit(customer, () => subscriber.serve(edit connection, customer))
    }
  } catch listener.EndReason(:idle) {
    fail Violation.too_slow
  }
}

// The listener calls this for the connections that it ends itself.
pub fn send_goodbye(socket: net.Conn, reason: listener.EndReason) {
  match reason {
    :full => _ = Net.write(socket, "{down_reply}\n")
    :too_long => _ = Net.write(socket, "{Violation.too_large.reply}\n")
    :draining | :idle | :stopped(_) | :closed | :aborted => {}
  }
}
