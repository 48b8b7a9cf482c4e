// What a subscriber is sent, whether she's listening, away or behind.
import server/scenarios { power_loss, start, wait, write_bytes }
import ../samples { published, upload }
import ./harness { connect, receive, send, subscribe, with_broker, with_sheet }

with scenarios

test "each customer hears of their own parts as it happens, and of nobody else's" {
  with_sheet(() => {
    for name in ["ann", "bob", "bob-office", "cy"] { expect subscribe(name) == "OK latest 0" }

    expect send("shop", "REACHED s 1 3") == "OK"
    for name in ["bob", "bob-office"] { expect receive(name) == "NOTICE 1 finished washer" }
    expect receive("ann") == ""

    expect send("shop", "SKIP s 2 3 3") == "OK"
    expect receive("ann") == "NOTICE 1 delayed frame"
    expect send("shop", "REACHED s 3 7") == "OK"
    expect receive("ann") == "NOTICE 2 spoiled frame\nNOTICE 3 finished tag"

    expect send("shop", "RESTART s 4 1\nREACHED s 5 7\nCLOSE s 6") == "OK\nOK\nOK"
    for name in ["ann", "bob", "cy"] { expect send(name, "PING") == "OK" }
  })
}

test "a subscriber may listen for a long time without a word" {
  with_sheet(() => {
    expect subscribe("ann") == "OK latest 0"
    for index, part in ["frame", "tag"] {
      wait(10m, jumps: 10)
      expect send("shop", "REACHED s {index + 1} {index + 6}") == "OK"
      expect receive("ann") == "NOTICE {index + 1} finished {part}"
    }
  })
}

test "a customer who was away catches up, across sheets and a power failure" {
  with_sheet(() => {
    expect send("shop", upload("again")) == published
    expect send("shop", "CLOSE s 1\nREACHED again 1 3") == "OK\nOK"
    power_loss()
    start([])

    expect subscribe("bob") == "OK latest 2\nNOTICE 1 spoiled washer\nNOTICE 2 finished washer"
    expect subscribe("bob", after: 3) == "ERR latest-notice-is 2"
    expect send("bob", "SUBSCRIBE 1") == "OK latest 2\nNOTICE 2 finished washer"
  })
}

test "a subscriber who stops reading is dropped, and carries on where she left off" {
  with_broker(() => {
    var sheet = "", notices = List<Text>()
    for step in 1..=1000 {  // That's ten batches, and more than a connection can hold.
      (x, part) = (3 * step, step.zero_pad(64))
      sheet.add("CONTOUR {step} {x},0 {x + 2},0 {x},2\nPART {step} ann {part}\n")
      notices.push("NOTICE {step} finished {part}")
    }

    connect("shop")
    expect subscribe("ann") == "OK latest 0"
    expect send("shop", "SHEET s\n{sheet}END\nREACHED s 1 1001") == "OK steps 1000 parts 1000\nOK"
    wait(70s, jumps: 10)

    unread = write_bytes("ann", "", 1s)
    expect unread.is_closed()
    count = unread.bytes().count(byte => byte == '\n')
    expect count < 1000 and notices.join("\n").bytes.starts_with(unread.bytes())
    expect subscribe("ann", after: count) == "OK latest 1000\n{notices[count..].join("\n")}"
  })
}
