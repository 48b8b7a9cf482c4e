// The start and the end of every connection.
import error
import net
import tasks
import server/listener
import server/slots
import ./refusal { FaultyCorrection, Violation }
import ./shop
import ./sign_in
import ./subscriber

pub const options: listener.Options = listener.Options {
  idle_timeout: 10s,  // This applies only until the client has signed in.
  read_timeout: 1m,
  request_read_timeout: 5m,  // A whole sheet is one request.
  shutdown_timeout: 4s,
  queues_new_callers: false,  // or a sign-in would wait behind a customer's long replays
  files_per_connection: 0,
  memory_per_connection: 64 << 10,  // for a batch of notices
}

// A customer may keep a connection for good, so without this one of them could take them all.
const customer_share = slots.Limit { name: "customer connections", max_per_key: 32 }

// On a busy broker, a connection that the customer has closed keeps its place until its next turn
// to run. So a new one gives the others some turns before it's refused, if few enough are waiting.
const turns_to_wait = 20
const waiting_share = slots.Limit { name: "customer connections, held or waiting", max_per_key: 64 }

pub fn handle_connection(edit connection: listener.Connection, tokens: sign_in.Tokens) {
  serve(edit connection, tokens) catch e {
    match e {
      listener.EndReason(reason) => fail reason
      Violation(violation) => connection.send("{violation.reply}\n")
      FaultyCorrection(correction) => connection.send("{correction.reply()}\n")
      error.Error(failure) => {
        Log.line("can't serve a request: {failure}")
        connection.send("ERR down\n")
      }
    }
  }
}

fn serve(edit connection: listener.Connection, tokens: sign_in.Tokens) {
  caller = sign_in.read_hello(edit connection, tokens)
  connection.idle_timeout = forever  // A laser may stand still all night.

  // So from here on, a client can only be `:idle` partway through a request.
  serve_caller(edit connection, caller) catch listener.EndReason(:idle) { fail Violation.too_slow }
}

fn serve_caller(edit connection: listener.Connection, caller: sign_in.Caller) {
  match caller {
    :shop(signed_in) => shop.serve(edit connection, signed_in)
    :customer(customer) => slots.try_run(
      waiting_share,
      customer.name,
      () => serve_customer(edit connection, customer),
    ) else fail Violation.too_many_connections
  }
}

fn serve_customer(edit connection: listener.Connection, customer: sign_in.Customer) {
  for _ in 0..turns_to_wait {
    served = slots.try_run(
      customer_share,
      customer.name,
      () => subscriber.serve(edit connection, customer),
    )
    if served is not none { return }
    if tasks.sleep(1ms) is not :woke { break }
  }

  fail Violation.too_many_connections
}

pub fn send_goodbye(socket: net.Conn, reason: listener.EndReason) {
  match reason {
    :full => _ = Net.write(socket, "ERR down\n")
    :too_long => _ = Net.write(socket, "{Violation.too_large.reply}\n")
    :draining | :idle | :stopped(_) | :closed | :aborted => {}
  }
}
