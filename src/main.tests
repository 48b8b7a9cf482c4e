// These tests run the real main on a simulated network, disk and clock.
import server/scenarios { close, power_loss, start, write_bytes }

with scenarios

fn with_broker(scenario: fn()) {
  scenarios.run(main, settings: ["--listen", "127.0.0.1:8090"], scenario)
}

// Sends lines on the named connection, which stays open, and returns the lines that come back.
fn send(connection: Str, lines: Str) -> Text {
  write_bytes(connection, "{lines}\n", 10s).bytes().utf8_lossy().trim_end()
}

const triangle = "SHEET t\nCONTOUR 1 0,0 9,0 0,9\nEND"

test "a published sheet survives a power failure" {
  with_broker(() => {
    expect send("shop", triangle) == "OK steps 1"
    power_loss()
    start([])
    expect send("later", triangle) == "ERR sheet-exists"
  })
}

test "a sheet that's cut off before END isn't published" {
  with_broker(() => {
    expect send("shop", triangle.trim_suffix("\nEND")) == ""
    close("shop")
    expect send("shop", triangle) == "OK steps 1"
  })
}

test "a bad line closes the connection, and the lines after it aren't run" {
  with_broker(() => {
    reply = write_bytes("shop", "SHEET a/b\n{triangle}\n", 1s)
    expect reply.bytes() == "ERR bad-name\n"
    expect reply.is_closed()
    expect send("later", triangle) == "OK steps 1"
  })
}
