// broker --listen HOST:PORT [--data DIR]
//
// Turns a laser cutter's position in its program into progress notices for each customer whose
// parts share the sheet. README.md describes the protocol.
import cli
import net
import system
import tasks
import server/listener
import server/saved_state
import server/saved_state_disk
import ./orders { Orders }
import ./privacy
import ./session
import ./shop
import ./sign_in
import ./state { database, State }

// Only the shop can change an order or a sheet, or ask about either.
claim never uses State.place_order except [shop.serve]
claim never uses State.reduce except [shop.serve]
claim never uses State.publish except [shop.serve]
claim never uses State.record except [shop.serve]
claim never uses State.withdraw except [shop.serve]
claim never uses State.progress_of except [shop.serve]
claim never uses State.open_sheets except [shop.serve]
claim never uses Orders.shortages except [shop.serve]

data Options is cli.Cli {
  listen: net.Address,  // where the shop and its customers connect
  data: cli.File?,      // the folder for orders, sheets and notices (data by default)
}

fn run_listener(address: net.Address, tokens: sign_in.Tokens) {
  has_listened = listener.serve(
    address.host,
    address.port,
    session.options,
    port => Console.line("listening on {address.line_with_port(port)}"),
    connection => session.handle_connection(edit connection, tokens),
    session.send_goodbye,
  )
  if not has_listened { tasks.quit(1) }
}

fn main() {
  system.private_file_modes()  // so that this machine's other users can't read what it saves
  options = cli.read<Options>("broker")
  tokens = sign_in.read_tokens()
  folder: Path = options.data?.path() else "data"
  with saved_state.Store = saved_state_disk.open_in(database, folder) {
    database.upkeep().run(() => run_listener(options.listen, tokens))
  }
}
