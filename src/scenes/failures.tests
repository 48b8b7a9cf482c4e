// Clients that act at once, and a disk, a network or a process that fails.
import tasks
import server/scenarios { power_loss, set_disk_fault, start, write_bytes }
import ../samples { published, row_of, upload }
import ./harness {
  connect, expect_cut_off, expect_notices, expect_shortages, receive, restart,
  restart_after_power_loss, send, subscribe, with_broker, with_orders, with_sheet, with_three_lids,
}

with scenarios

// All that Ann is sent once her order of two lids is complete.
const two_lids = """
  OK latest 3
  NOTICE 1 finished lid po-7 1 of 2
  NOTICE 2 finished lid po-7 2 of 2
  NOTICE 3 complete po-7
  """

// ## Races

test "when two of the shop's connections send the same thing at once, it counts once" {
  with_broker(() => {
    shops = ["shop-1", "shop-2"]
    for name in shops { connect(name) }

    simulate(only: [], () => {
      expect tasks.map(shops, name => send(name, upload("s"))).sorted()
        == ["ERR sheet-exists", published]
      expect tasks.map(shops, name => send(name, "REACHED s 1 7")).sorted()
        == ["ERR next-report-is 2", "OK"]
    })

    expect subscribe("bob") == "OK latest 1\nNOTICE 1 finished washer"
  })
}

test "a customer who subscribes while two lasers report gets each notice once" {
  with_sheet(() => {
    for name in ["shop-2", "bob"] { connect(name) }
    expect send("shop-2", upload("t").replace("washer", "shim")) == published

    (_, _, reply) = simulate(
      only: [],
      () => tasks.all(
        () => send("shop", "REACHED s 1 7"),
        () => send("shop-2", "REACHED t 1 7"),
        () => send("bob", "SUBSCRIBE 0"),
      ),
    )

    heard = "{reply}\n{receive("bob")}".trim_end().lines()[1..].join(", ")
    expect heard is "NOTICE 1 finished washer, NOTICE 2 finished shim"
      | "NOTICE 1 finished shim, NOTICE 2 finished washer"
  })
}

test "when two lasers finish an item's last copy at once, the order is complete once" {
  with_orders(["ann po-7 lid 2"], () => {
    shops = ["shop-1", "shop-2"]
    for name in shops {
      connect(name)
      expect send(name, row_of(name, ["ann lid po-7", "ann lid po-7"])) == "OK steps 4 parts 2"
    }

    expect send("shop", "REACHED shop-1 1 3\nREACHED shop-2 1 1") == "OK\nOK"
    replies = simulate(only: [], () => tasks.map(shops, name => send(name, "REACHED {name} 2 5")))
    expect replies == ["OK", "OK"]
    expect subscribe("ann") == two_lids
  })
}

test "when two reductions race with an item's last copy, each is heard once, and so is complete" {
  with_three_lids("lid 9", () => {
    requests = [
      ("shop-1", "REDUCE ann po-7 lid 4"),
      ("shop-2", "REDUCE ann po-7 lid 4"),
      ("shop-3", "REACHED m 2 9"),
    ]
    for (name, _) in requests { connect(name) }
    replies = simulate(only: [], () => tasks.map(requests, ((name, line)) => send(name, line)))
    expect replies == ["OK", "OK", "OK"]

    heard = receive("ann").lines()
    expect heard[2..] == ["NOTICE 6 complete po-7"]
    race = heard[..2].join(", ")
    expect race is "NOTICE 4 reduced lid po-7 3 of 4, NOTICE 5 finished lid po-7 4 of 4"
      | "NOTICE 4 finished lid po-7 4 of 9, NOTICE 5 reduced lid po-7 4 of 4"
  })
}

test "when a reduction to the count races with one more copy, the count never goes down" {
  with_three_lids("lid 9", () => {
    requests = [("shop-1", "REDUCE ann po-7 lid 3"), ("shop-2", "REACHED m 2 9")]
    for (name, _) in requests { connect(name) }
    replies = simulate(only: [], () => tasks.map(requests, ((name, line)) => send(name, line)))
    if replies == ["OK", "OK"] {
      expect_notices("ann", ["4 reduced lid po-7 3 of 3", "5 complete po-7"])
    } else {
      expect replies == ["ERR finished-is 4", "OK"]
      expect_notices("ann", ["4 finished lid po-7 4 of 9"])
    }
  })
}

// ## A slow or full disk

test "nobody hears of a report that couldn't be saved" {
  with_sheet(() => {
    expect subscribe("bob") == "OK latest 0"
    set_disk_fault(:full)
    expect send("shop", "REACHED s 1 3") == "ERR down"
    expect send("bob", "PING") == "OK"

    set_disk_fault(:ok)
    connect("shop")
    expect send("shop", "REACHED s 1 3") == "OK"
    expect receive("bob") == "NOTICE 1 finished washer"
  })
}

// The shop takes the refusal of a repeat to mean that the first one was saved.
test "a repeat isn't refused until the first one is on disk" {
  with_sheet(() => {
    (request, refusal) = each(
      (upload("t"), "ERR sheet-exists"),
      ("REACHED s 1 3", "ERR next-report-is 2"),
      ("CLOSE s 1", "ERR sheet-closed"),
      ("WITHDRAW s", "ERR sheet-closed"),
      ("ORDER ann po-7 lid 1", "ERR order-exists"),
    )
    connect("shop-2")
    set_disk_fault(:slow(2s))
    expect write_bytes("shop", "{request}\n", 200ms).bytes() == ""
    expect send("shop-2", request) == refusal

    power_loss()
    set_disk_fault(:ok)
    restart()
    expect send("shop", request) == refusal
  })
}

// The second changes nothing, but its reply tells the shop what the quantity is.
test "a second reduction isn't answered until the first one is on disk" {
  with_orders(["ann po-7 lid 9"], () => {
    (quantity, reply) = each((4, "OK"), (5, "ERR quantity-is 4"))
    connect("shop-2")
    set_disk_fault(:slow(2s))
    expect write_bytes("shop", "REDUCE ann po-7 lid 4\n", 200ms).bytes() == ""
    expect send("shop-2", "REDUCE ann po-7 lid {quantity}") == reply

    power_loss()
    set_disk_fault(:ok)
    start([])
    expect subscribe("ann") == "OK latest 1\nNOTICE 1 reduced lid po-7 0 of 4"
  })
}

test "a faulty correction closes the connection even while the first sheet is being saved" {
  with_broker(() => {
    for name in ["shop", "shop-2"] { connect(name) }
    set_disk_fault(:slow(2s))
    expect write_bytes("shop-2", "{upload("s")}\n", 200ms).bytes() == ""
    expect_cut_off("SHEET s\nEND\nREACHED s 1 7", "ERR empty-sheet")
  })
}

test "a faulty sheet gets its usual error while the disk is full" {
  with_sheet(() => {
    set_disk_fault(:full)
    expect send("shop", "REACHED s 1 3") == "ERR down"
    connect("shop")
    expect send("shop", "SHEET new\nEND") == "ERR empty-sheet"
    expect_cut_off("SHEET s\nEND", "ERR empty-sheet")
  })
}

// ## Any failure

test "whatever fails, what was confirmed or heard is kept, and a retry counts nothing twice" {
  with_sheet(() => {
    expect subscribe("bob") == "OK latest 0"
    (reply, heard) = simulate(() => (send("shop", "REACHED s 1 7"), receive("bob")))

    connect("shop")
    retry = send("shop", "REACHED s 1 7")
    was_announced = reply == "OK" or heard.contains("NOTICE")
    expect retry == "ERR next-report-is 2" or (retry == "OK" and not was_announced)

    power_loss()
    start([])
    expect subscribe("bob") == "OK latest 1\nNOTICE 1 finished washer"
    expect subscribe("ann") == "OK latest 2\nNOTICE 1 finished frame\nNOTICE 2 finished tag"
  })
}

test "whatever fails, a shop that sends it all again has each copy counted once" {
  with_broker(() => {
    sheet = row_of("m", List.filled(2, "ann lid po-7"[..]))
    first_half = "ORDER ann po-7 lid 2\n{sheet}\nREACHED m 1 3"
    connect("shop")
    _ = simulate(() => send("shop", first_half))
    connect("shop")
    _ = send("shop", first_half)
    expect_shortages([])

    _ = simulate(() => send("shop", "REACHED m 2 5"))
    connect("shop")
    _ = send("shop", "{first_half}\nREACHED m 2 5")
    expect send("shop", "RESTART m 3 1\nREACHED m 4 5\nCLOSE m 5") == "OK\nOK\nOK"

    restart_after_power_loss()
    expect_shortages([])
    expect subscribe("ann") == two_lids
  })
}

test "whatever fails, a reduction that got OK is kept, and is heard once however often it's sent" {
  with_three_lids("lid 9", () => {
    (shops, request) = (["shop-1", "shop-2"], "REDUCE ann po-7 lid 3")
    for name in shops { connect(name) }
    replies = simulate(() => tasks.map(shops, name => send(name, request)))

    power_loss()
    start([])
    notices = "OK latest 5\nNOTICE 4 reduced lid po-7 3 of 3\nNOTICE 5 complete po-7"
    if replies.has("OK") { expect subscribe("ann", after: 3) == notices }

    connect("shop")
    expect send("shop", "{request}\nREDUCE ann po-7 lid 4") == "OK\nERR quantity-is 3"
    expect subscribe("ann", after: 3) == notices
  })
}

test "whatever fails, of two rival requests only the one that's kept is called saved" {
  with_sheet(() => {
    (first, second, repeat, differs) = each(
      (upload("t"), upload("t").replace("washer", "shim"), "ERR sheet-exists", "ERR sheet-differs"),
      ("REACHED s 1 3", "SKIP s 1 1 2", "ERR next-report-is 2", "ERR report-differs"),
      ("ORDER ann po-7 lid 1", "ORDER ann po-7 pin 1", "ERR order-exists", "ERR order-differs"),
    )
    requests = [("shop-1", first), ("shop-2", first), ("shop-3", second)]
    for (name, _) in requests { connect(name) }
    replies = simulate(() => tasks.map(requests, ((name, lines)) => (lines, send(name, lines))))

    power_loss()
    start([])
    for (lines, reply) in replies {
      if reply.starts_with("OK") or reply == repeat {
        connect("shop")
        expect send("shop", lines) == repeat
        expect_cut_off(if lines == first { second } else { first }, differs)
      }
    }
  })
}

test "whatever fails, of a withdrawal and a report that race, at most one is ever accepted" {
  with_orders(["ann po-7 lid 2"], () => {
    expect send("shop", row_of("m", List.filled(2, "ann lid po-7"[..]))) == "OK steps 4 parts 2"
    requests = [("shop-1", "WITHDRAW m"), ("shop-2", "REACHED m 1 5")]
    for (name, _) in requests { connect(name) }
    replies = simulate(() => tasks.map(requests, ((name, line)) => send(name, line)))

    restart_after_power_loss()
    retries = send("shop", "WITHDRAW m\nREACHED m 1 5")
    if retries == "ERR sheet-started\nERR next-report-is 2" {
      expect replies[0] != "OK" and replies[1] != "ERR sheet-closed"
      expect subscribe("ann") == two_lids
      expect_shortages([])
    } else {
      was_withdrawn = replies[0] == "OK" or replies[1] == "ERR sheet-closed"
      expect retries == "ERR sheet-closed\nERR sheet-closed"
        or (retries == "OK\nERR sheet-closed" and not was_withdrawn)
      expect replies[0] != "ERR sheet-started" and replies[1] != "OK"
      expect subscribe("ann") == "OK latest 0"
      expect_shortages(["ann po-7 lid 2"])
    }
  })
}
