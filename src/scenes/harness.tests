// What the scenes in this folder share. A scene runs the real main on a simulated network, disk and
// clock.
import server/scenarios { close, kill, power_loss, Reply, start, write_bytes }
import ../main
import ../samples { published, row_of, upload }

// ## Starting the broker

pub fn token_of(user: Str) -> Text { "the-test-token-of-{user}" }

// The setting that gives just these customers their tokens.
pub fn tokens_for(customers: [Str]) -> Text {
  "CUSTOMER_TOKENS={customers.map(name => "{name}:{token_of(name)}").join(",")}"
}

pub fn with_settings(shop: Str, customers: Str, scenario: fn()) {
  scenarios.run(main.main, settings: ["--listen", "127.0.0.1:8090", shop, customers], scenario)
}

pub fn with_broker(scenario: fn()) {
  with_settings("SHOP_TOKEN={token_of("shop")}", tokens_for(["ann", "bob", "cat", "cy"]), scenario)
}

// Starts the broker, with the shop connected and the sample published as sheet s.
pub fn with_sheet(scenario: fn()) {
  with_broker(() => {
    connect("shop")
    expect send("shop", upload("s")) == published
    scenario()
  })
}

// Starts the broker, with the shop connected and these orders placed.
pub fn with_orders(orders: [Str], scenario: fn()) {
  with_broker(() => {
    connect("shop")
    for order in orders { expect send("shop", "ORDER {order}") == "OK" }
    scenario()
  })
}

// Starts the broker with Ann's order po-7 of these items, and three of her lids finished. A fourth
// is waiting on sheet m. She's subscribed, and has had her three notices.
pub fn with_three_lids(items: Str, scenario: fn()) {
  with_orders(["ann po-7 {items}"], () => {
    sheet = row_of("m", List.filled(4, "ann lid po-7"[..]))
    expect send("shop", "{sheet}\nREACHED m 1 7") == "OK steps 8 parts 4\nOK"
    expect subscribe("ann", after: 3) == "OK latest 3"
    scenario()
  })
}

// Starts the broker again on the same data, and signs the shop in. Each of `settings` changes a
// variable from then on. If the broker is running, it's shut down first.
pub fn restart(settings: [Text] = []) {
  start(settings)
  connect("shop")
}

pub fn restart_after_kill() {
  kill()
  restart()
}

pub fn restart_after_power_loss() {
  power_loss()
  restart()
}

// ## Talking to it

// Sends lines on the named connection, which stays open, and returns the lines that come back.
pub fn send(connection: Str, lines: Str) -> Text {
  write_bytes(connection, "{lines}\n", 10s).bytes().utf8_lossy().trim_end()
}

pub fn receive(connection: Str) -> Text {
  write_bytes(connection, "", 1s).bytes().utf8_lossy().trim_end()
}

// Opens the named connection afresh, and signs in as the user whose name it begins with.
pub fn connect(connection: Str) {
  (user, _) = connection.cut('-')
  _ = write_bytes(connection, "", 1ms)  // Only a connection that has been used can be closed.
  close(connection)
  expect send(connection, "HELLO {token_of(user)}").starts_with("OK ")
}

pub fn subscribe(connection: Str, after: Int = 0) -> Text {
  connect(connection)
  send(connection, "SUBSCRIBE {after}")
}

// ## What it should answer

// The broker sent just this error, and then closed the connection.
pub fn expect_last_reply(reply: Reply, error: Str) {
  expect reply.bytes().utf8_lossy() == "{error}\n"
  expect reply.is_closed()
}

// Sends lines that are to lose their connection with this error, and then signs in again.
pub fn expect_cut_off(lines: Str, error: Str, on: Str = "shop") {
  expect_last_reply(write_bytes(on, "{lines}\n", 10s), error)
  connect(on)
}

// The customer is sent just these notices, each without its first word.
pub fn expect_notices(connection: Str, notices: [Str]) {
  expect receive(connection) == notices.map(notice => "NOTICE {notice}").join("\n")
}

// The request gets OK, and Ann and Bob hear just these notices.
pub fn expect_ok(line: Str, ann: [Str] = [], bob: [Str] = []) {
  expect send("shop", line) == "OK"
  expect_notices("ann", ann)
  expect_notices("bob", bob)
}

// The shop is sent just these shortages, each without its first word.
pub fn expect_shortages(shortages: [Str]) {
  lines = shortages.map(shortage => "\nSHORT {shortage}").join("")
  expect send("shop", "SHORTAGES") == "OK short {shortages.size}{lines}"
}

// The shop is sent just these open sheets, each without its first word.
pub fn expect_open(sheets: [Str]) {
  lines = sheets.map(sheet => "\nOPEN {sheet}").join("")
  expect send("shop", "SHEETS") == "OK open {sheets.size}{lines}"
}
