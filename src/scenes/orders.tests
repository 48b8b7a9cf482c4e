// Placing an order, counting its copies and lowering its quantities.
import server/scenarios
import ../samples { row_of }
import ./harness {
  connect, expect_cut_off, expect_notices, expect_shortages, restart_after_power_loss, send,
  subscribe, with_broker, with_orders, with_three_lids,
}

with scenarios

// ## Orders

test "an order's name is used for good, and only the same items are a repeat" {
  with_broker(() => {
    connect("shop")
    expect send("shop", "ORDER ann po-7 lid 1 bracket 3") == "OK"
    restart_after_power_loss()
    for items in ["lid 1", "lid 1 bracket 3 pin 1", "lid 3 bracket 1", "lid 1 Bracket 3"] {
      expect_cut_off("ORDER ann po-7 {items}\nORDER ann behind lid 1", "ERR order-differs")
    }

    expect send("shop", "ORDER ann po-7 bracket 3 lid 1") == "ERR order-exists"
    for names in ["bob po-7", "an po-7", "ann po-", "ann po-70", "ann behind"] {
      expect send("shop", "ORDER {names} lid 2") == "OK"
    }

    expect subscribe("ann") == "OK latest 0"
  })
}

test "a malformed order closes the connection, and doesn't use its name" {
  with_broker(() => {
    connect("shop")
    for line in ["ORDER", "ORDER ann", "ORDER ann po-8", "ORDER ann po-8 lid 1 pin"] {
      expect_cut_off(line, "ERR bad-command")
    }

    for line in ["ORDER a/b po-8 lid 1", "ORDER ann a/b lid 1"] {
      expect_cut_off(line, "ERR bad-name")
    }

    expect_cut_off("ORDER ann po-8 lid 1 pin 0", "ERR bad-number")
    expect send("shop", "ORDER ann po-8 lid 2") == "OK"
  })
}

test "a copy has to be of an item that its own customer ordered" {
  with_orders(["ann po-7 lid 1", "bob po-8 pin 1"], () => {
    for label in ["bob lid po-7", "ann pin po-7", "ann pin po-8", "ann lid po-8"] {
      expect send("shop", row_of("m", ["ann lid po-7", label, label])) == "ERR not-ordered 4"
    }

    ownerless = row_of("m", ["ann pin po-7", "ann tag"]).replace("PART 4 ann tag\n", "")
    expect send("shop", ownerless) == "ERR no-owner 4"
    expect send("shop", row_of("m", ["ann lid po-7", "ann lid po-7"])) == "OK steps 4 parts 2"
  })
}

test "in a repeat, each part has the same order or none" {
  with_orders(["ann po-7 lid 1", "ann po-8 lid 1"], () => {
    expect send("shop", row_of("m", ["ann lid po-7"])) == "OK steps 2 parts 1"
    expect send("shop", row_of("m", ["ann lid po-7"])) == "ERR sheet-exists"
    expect_cut_off(row_of("m", ["ann lid po-8"]), "ERR sheet-differs")
    expect_cut_off(row_of("m", ["ann lid"]), "ERR sheet-differs")
    expect_cut_off("{row_of("m", ["ann lid po-9"])}\nCLOSE m 1", "ERR not-ordered 2")

    expect send("shop", "CLOSE m 1") == "OK"
    expect send("shop", row_of("m", ["ann lid po-9"])) == "ERR not-ordered 2"
    expect send("shop", row_of("m", ["ann lid po-7"])) == "ERR sheet-closed"
  })
}

test "within a report, copies count in the order of their outlines until the item is full" {
  with_orders(["ann po-7 lid 2"], () => {
    expect subscribe("ann") == "OK latest 0"
    lids = List.filled(5, "ann lid po-7"[..])
    expect send("shop", row_of("m", lids + ["ann lid"])) == "OK steps 12 parts 6"
    expect send("shop", "SKIP m 1 1 1\nREACHED m 2 13") == "OK\nOK"
    expect_notices("ann", [
      "1 delayed lid po-7 0 of 2",
      "2 spoiled lid po-7 0 of 2",
      "3 finished lid po-7 1 of 2",
      "4 finished lid po-7 2 of 2",
      "5 complete po-7",
      "6 finished lid",
    ])
    expect send("shop", "STATUS m")
      == "OK step 13 next-report 3 waiting 0 delayed 0 finished 5 spoiled 1"
  })
}

test "an order is complete when its own items are full, whatever others' names begin with" {
  with_orders(["ann po lid 1 pin 1", "ann po-7 lid 1", "anne po lid 1", "ann p lid 1"], () => {
    expect subscribe("ann") == "OK latest 0"
    labels = ["ann lid po", "ann lid po", "ann lid p", "ann pin po"]
    expect send("shop", "{row_of("m", labels)}\nREACHED m 1 9") == "OK steps 8 parts 4\nOK"
    expect_notices("ann", [
      "1 finished lid po 1 of 1",
      "2 finished lid p 1 of 1",
      "3 complete p",
      "4 finished pin po 1 of 1",
      "5 complete po",
    ])
  })
}

test "shortages are in byte order, by customer, then order, then part" {
  orders = ["ann.x a a 1", "ann po-7 b 2 B 3 a9 4 a10 5 _ 6 a 7", "ann po z 8", "Bob z z 1000000"]
  with_orders(orders, () => {
    expect_shortages([
      "Bob z z 1000000",
      "ann po z 8",
      "ann po-7 B 3",
      "ann po-7 _ 6",
      "ann po-7 a 7",
      "ann po-7 a10 5",
      "ann po-7 a9 4",
      "ann po-7 b 2",
      "ann.x a a 1",
    ])
    expect_cut_off("SHORTAGES ann", "ERR bad-command")
  })
}

test "extra copies cover for spoiled ones, and a refused sheet covers for none" {
  with_orders(["ann po-7 lid 2"], () => {
    lids = List.filled(3, "ann lid po-7"[..])
    expect send("shop", row_of("m", lids + ["ann pin po-7"])) == "ERR not-ordered 8"
    expect_shortages(["ann po-7 lid 2"])

    expect send("shop", "{row_of("m", lids)}\n{row_of("m", lids)}")
      == "OK steps 6 parts 3\nERR sheet-exists"
    expect send("shop", "SKIP m 1 1 1\nREACHED m 2 3") == "OK\nOK"
    expect_shortages([])
    expect send("shop", "SKIP m 3 3 3\nREACHED m 4 5") == "OK\nOK"
    expect_shortages(["ann po-7 lid 1"])
    expect send("shop", "CLOSE m 5") == "OK"
    expect_shortages(["ann po-7 lid 2"])
  })
}

// ## Reductions

test "a reduction to the count fills the item, and completes the order" {
  with_three_lids("lid 9", () => {
    expect send("shop", "REDUCE ann po-7 lid 2\nREDUCE ann po-7 lid 3") == "ERR finished-is 3\nOK"
    expect_notices("ann", ["4 reduced lid po-7 3 of 3", "5 complete po-7"])
    expect_shortages([])
    expect send("shop", "STATUS m")
      == "OK step 7 next-report 2 waiting 1 delayed 0 finished 3 spoiled 0"

    // The fourth lid is a spare, so it adds nothing to the count.
    expect send("shop", "REACHED m 2 9\nREDUCE ann po-7 lid 1") == "OK\nERR finished-is 3"
    expect send("shop", "REDUCE ann po-7 lid 3\nREDUCE ann po-7 lid 4") == "OK\nERR quantity-is 3"
    expect_notices("ann", [])
    expect subscribe("ann").lines()[..2] == ["OK latest 5", "NOTICE 1 finished lid po-7 1 of 9"]
  })
}

test "a mistyped reduction is refused, and the right one can follow it" {
  with_orders(["ann po a 300"], () => {
    sheet = row_of("m", List.filled(12, "ann a po"[..]))
    expect send("shop", "{sheet}\nREACHED m 1 25") == "OK steps 24 parts 12\nOK"
    expect subscribe("ann", after: 12) == "OK latest 12"

    expect send("shop", "REDUCE ann po a 3") == "ERR finished-is 12"
    expect_notices("ann", [])
    expect_shortages(["ann po a 288"])
    expect send("shop", "REDUCE ann po a 30") == "OK"
    expect_notices("ann", ["13 reduced a po 12 of 30"])
  })
}

test "an order isn't complete while a reduction leaves another item unfilled" {
  with_three_lids("lid 9 pin 2", () => {
    expect send("shop", "REDUCE ann po-7 lid 3\nREDUCE ann po-7 pin 1\nCLOSE m 2") == "OK\nOK\nOK"
    expect_notices("ann", ["4 reduced lid po-7 3 of 3", "5 reduced pin po-7 0 of 1"])
    expect_shortages(["ann po-7 pin 1"])
    expect send("shop", "{row_of("n", ["ann pin po-7"])}\nREACHED n 1 3")
      == "OK steps 2 parts 1\nOK"
    expect_notices("ann", ["6 finished pin po-7 1 of 1", "7 complete po-7"])
  })
}

test "after a reduction, an order is a repeat only as it was placed, and undoes nothing" {
  with_orders(["ann po-7 lid 9 pin 2"], () => {
    expect send("shop", "REDUCE ann po-7 lid 5\nREDUCE ann po-7 lid 4") == "OK\nOK"
    expect send("shop", "ORDER ann po-7 pin 2 lid 9") == "ERR order-exists"
    for lids in [5, 4] {
      expect_cut_off("ORDER ann po-7 lid {lids} pin 2", "ERR order-differs")
    }

    expect send("shop", "REDUCE ann po-7 lid 5") == "ERR quantity-is 4"
    expect_shortages(["ann po-7 lid 4", "ann po-7 pin 2"])
  })
}

test "a malformed reduction closes the connection, whether or not there's such an item" {
  with_orders(["ann po-7 lid 1000000"], () => {
    for words in ["", "ann po-7 lid", "ann po-7 lid 1 pin 1"] {
      expect_cut_off("REDUCE {words}", "ERR bad-command")
    }

    for item in ["a/b po-7 lid", "ann a/b lid", "ann po-7 a/b"] {
      expect_cut_off("REDUCE {item} 1", "ERR bad-name")
    }

    for words in ["lid 0", "lid -1", "lid x", "lid 1000001", "pin 0"] {
      expect_cut_off("REDUCE ann po-7 {words}\nREDUCE ann po-7 lid 1", "ERR bad-number")
    }

    expect send("shop", "REDUCE ann po-7 lid 1000000") == "OK"
    expect subscribe("ann") == "OK latest 0"
  })
}
