// The tickets' cases, which tell one story on one broker. Each chapter is a ticket's, and goes on
// from what the earlier ones left. So add a new ticket's cases at the end.
import server/scenarios { write_bytes }
import ../samples { row_of, sheet_of, square }
import ./harness {
  connect, expect_cut_off, expect_last_reply, expect_notices, expect_ok, expect_open,
  expect_shortages, restart, restart_after_kill, send, subscribe, token_of, tokens_for, with_broker,
}

with scenarios

test "every ticket's cases hold, one after another on one broker" {
  with_broker(() => {
    send_repeats_and_corrections()
    cut_both_orders()
    reduce_two_more_orders()
    mend_mistakes()
    try_the_odd_cases()
  })
}

// These parts of the story also stand alone, on a new broker.

test "a corrected sheet isn't taken for a repeat, and the report behind it isn't run" {
  with_broker(() => correct_a_sheet())
}

test "in a repeat, a hole may move within its part but not to another" {
  with_broker(() => move_a_hole())
}

test "a different report isn't taken for a repeat, and the report behind it isn't run" {
  with_broker(() => contradict_reports())
}

test "two customers' orders with the same names are cut over several sheets" {
  with_broker(() => cut_both_orders())
}

test "a reduced item has its new quantity in later notices and in the shortages" {
  with_broker(() => {
    cut_both_orders()
    reduce_two_more_orders()
  })
}

// ## 1. Repeats, and what only looks like one

// This leaves sheets a and h open with no reports, r closed, and Cat with 2 notices.
fn send_repeats_and_corrections() {
  correct_a_sheet()
  move_a_hole()
  contradict_reports()
}

fn correct_a_sheet() {
  connect("shop")
  squares = [square(0, 0, 10), square(20, 0, 10)]
  original = sheet_of("a", squares, ["1 ann plate", "2 bob shim"])
  expect send("shop", original) == "OK steps 2 parts 2"
  expect send("shop", original) == "ERR sheet-exists"
  moved = sheet_of("a", [square(100, 0, 10), square(120, 0, 10)], ["2 bob shim", "1 ann plate"])
  expect send("shop", moved) == "ERR sheet-exists"

  swapped = sheet_of("a", squares.reversed(), ["1 bob shim", "2 ann plate"])
  expect_cut_off("{swapped}\nREACHED a 1 2", "ERR sheet-differs")
  expect send("shop", "STATUS a")
    == "OK step 1 next-report 1 waiting 2 delayed 0 finished 0 spoiled 0"
  for name in ["ann", "bob", "cat"] { expect subscribe(name) == "OK latest 0" }

  expect_cut_off(original.replace("plate", "Plate"), "ERR sheet-differs")
  expect_cut_off(sheet_of("a", squares, ["1 ann plate"]), "ERR no-owner 2")
}

fn sheet_with_hole_at(x: Int, y: Int) -> Text {
  contours = [square(x, y, 2), square(0, 0, 10), square(20, 0, 10)]
  sheet_of("h", contours, ["2 ann left", "3 bob right"])
}

fn move_a_hole() {
  connect("shop")
  expect send("shop", sheet_with_hole_at(4, 4)) == "OK steps 3 parts 2"
  expect send("shop", sheet_with_hole_at(3, 3)) == "ERR sheet-exists"
  expect_cut_off(sheet_with_hole_at(24, 4), "ERR sheet-differs")
}

fn contradict_reports() {
  connect("shop")
  ring = sheet_of("r", [square(4, 4, 2), square(0, 0, 10)], ["2 cat ring"])
  expect send("shop", ring) == "OK steps 2 parts 1"
  expect send("shop", "REACHED r 1 1") == "OK"
  expect send("shop", "REACHED r 1 1") == "ERR next-report-is 2"
  expect_cut_off("SKIP r 1 1 1\nREACHED r 2 3", "ERR report-differs")
  expect subscribe("cat") == "OK latest 0"

  expect send("shop", "SKIP r 2 1 1\nRESTART r 3 1\nREACHED r 4 3") == "OK\nOK\nOK"
  restart_after_kill()
  for line in ["REACHED r 1 1", "SKIP r 2 1 1", "REACHED r 9 3"] {
    expect send("shop", line) == "ERR next-report-is 5"
  }

  for line in ["SKIP r 2 1 2", "REACHED r 3 1", "REACHED r 4 99", "CLOSE r 4"] {
    expect_cut_off(line, "ERR report-differs")
  }

  expect subscribe("cat") == "OK latest 2\nNOTICE 1 delayed ring\nNOTICE 2 finished ring"

  expect send("shop", "CLOSE r 5") == "OK"
  expect send("shop", "CLOSE r 5\nSKIP r 1 1 1\n{ring}\nSTATUS r").lines()
    == List.filled(4, "ERR sheet-closed")
}

// ## 2. Two orders, from being placed to being complete

// This leaves sheet m4 open with no reports, Ann with 8 notices and Bob with 5.
fn cut_both_orders() {
  connect("shop")
  for name in ["ann", "bob"] { expect subscribe(name) == "OK latest 0" }

  place_both_orders()
  cut_the_first_sheet()
  complete_anns_order()
  complete_bobs_order()
  send_faulty_corrections()
  for name in ["ann", "bob"] { expect_notices(name, []) }
}

const anns_notices: List<Str> = [
  "1 finished bracket po-7 1 of 3",
  "2 delayed bracket po-7 1 of 3",
  "3 spoiled bracket po-7 1 of 3",
  "4 finished bracket",
  "5 finished bracket po-7 2 of 3",
  "6 finished bracket po-7 3 of 3",
  "7 finished lid po-7 1 of 1",
  "8 complete po-7",
]

fn place_both_orders() {
  expect send("shop", "ORDER bob po-7 bracket 2\nORDER ann po-7 lid 1 bracket 3") == "OK\nOK"
  expect send("shop", "ORDER ann po-7 bracket 3 lid 1") == "ERR order-exists"
  expect_cut_off("ORDER ann po-7 bracket 4 lid 1", "ERR order-differs")
  expect_cut_off("ORDER ann po-8 lid 0", "ERR bad-number")
  expect_cut_off("ORDER ann po-8 lid 1 lid 2", "ERR duplicate-part")
  expect_cut_off("ORDER ann po-8 lid", "ERR bad-command")
  expect_shortages(["ann po-7 bracket 3", "ann po-7 lid 1", "bob po-7 bracket 2"])
  connect("ann-office")
  expect send("ann-office", "SHORTAGES") == "ERR bad-command"
}

fn cut_the_first_sheet() {
  (anns, bobs) = ("ann bracket po-7"[..], "bob bracket po-7"[..])
  expect send("shop", row_of("m1", [anns, "anne bracket po-7", "bob lid po-7"]))
    == "ERR not-ordered 4"
  sheet = row_of("m1", [anns, bobs, anns, "ann bracket"])
  expect send("shop", sheet) == "OK steps 8 parts 4"
  expect send("shop", sheet) == "ERR sheet-exists"
  expect_cut_off(row_of("m1", [anns, bobs, anns, anns]), "ERR sheet-differs")
  expect_shortages(["ann po-7 bracket 1", "ann po-7 lid 1", "bob po-7 bracket 1"])

  expect_ok("REACHED m1 1 5", ann: anns_notices[..1], bob: ["1 finished bracket po-7 1 of 2"])
  expect_ok("SKIP m1 2 5 5", ann: anns_notices[1..2])
  expect_shortages(["ann po-7 bracket 1", "ann po-7 lid 1", "bob po-7 bracket 1"])
  expect_ok("REACHED m1 3 9", ann: anns_notices[2..4])
  for line in ["RESTART m1 4 1", "REACHED m1 5 9", "CLOSE m1 6"] { expect_ok(line) }
  expect_shortages(["ann po-7 bracket 2", "ann po-7 lid 1", "bob po-7 bracket 1"])
}

fn complete_anns_order() {
  labels = List.filled(3, "ann bracket po-7"[..]) + ["ann lid po-7", "bob bracket po-7"]
  expect send("shop", row_of("m2", labels)) == "OK steps 10 parts 5"
  expect_shortages([])
  expect_ok("REACHED m2 1 3", ann: anns_notices[4..5])

  restart_after_kill()
  expect subscribe("ann", after: 5) == "OK latest 5"
  expect subscribe("bob", after: 1) == "OK latest 1"
  expect send("shop", "REACHED m2 1 3") == "ERR next-report-is 2"
  expect_ok("REACHED m2 2 9", ann: anns_notices[5..])
  expect send("shop", "STATUS m2")
    == "OK step 9 next-report 3 waiting 1 delayed 0 finished 4 spoiled 0"

  expect_ok("CLOSE m2 3", bob: ["2 spoiled bracket po-7 1 of 2"])
  expect_shortages(["bob po-7 bracket 1"])
  expect send("shop", "ORDER ann po-7 lid 1 bracket 3") == "ERR order-exists"
  expect subscribe("ann") == "OK latest 8\nNOTICE {anns_notices.join("\nNOTICE ")}"
}

fn complete_bobs_order() {
  labels = ["bob bracket po-7"[..], "bob tag", "bob bracket po-7", "ann lid po-7"]
  expect send("shop", row_of("m3", labels)) == "OK steps 8 parts 4"
  expect_ok("REACHED m3 1 5", bob: [
    "3 finished bracket po-7 2 of 2",
    "4 complete po-7",
    "5 finished tag",
  ])
  expect_ok("RESTART m3 2 5")
  expect send("shop", "STATUS m3")
    == "OK step 5 next-report 3 waiting 0 delayed 2 finished 2 spoiled 0"
  expect_ok("CLOSE m3 3")
  expect_shortages([])
}

fn send_faulty_corrections() {
  sheet = row_of("m4", ["ann plate", "bob shim"])
  expect send("shop", sheet) == "OK steps 4 parts 2"
  expect_cut_off("{sheet.replace("PART 4 bob shim\n", "")}\nREACHED m4 1 3", "ERR no-owner 4")
  expect_cut_off(row_of("m4", ["ann plate", "bob shim po-7"]), "ERR not-ordered 4")
  expect send("shop", row_of("m1", ["ann plate", "bob shim po-7"])) == "ERR not-ordered 4"
  expect send("shop", "STATUS m4")
    == "OK step 1 next-report 1 waiting 2 delayed 0 finished 0 spoiled 0"
}

// ## 3. Two more orders, which are reduced as they're cut

// This leaves sheet n1 cut but open, Ann with 12 notices and Bob with 8. Two of Ann's lids are
// short, and two of Bob's brackets.
fn reduce_two_more_orders() {
  reduce_before_publishing()
  reduce_while_cutting()
  reduce_and_then_spoil()
}

const anns_later_notices: List<Str> = [
  "9 reduced bracket po-9 0 of 4",
  "10 finished bracket po-9 1 of 4",
  "11 reduced bracket po-9 1 of 2",
  "12 finished bracket po-9 2 of 2",
]

fn reduce_before_publishing() {
  expect send("shop", "ORDER ann po-9 bracket 5 lid 2\nORDER bob po-9 bracket 5") == "OK\nOK"
  expect_ok("REDUCE ann po-9 bracket 4", ann: anns_later_notices[..1])
  shortages = ["ann po-9 bracket 4"[..], "ann po-9 lid 2", "bob po-9 bracket 5"]
  expect_shortages(shortages)

  expect_ok("REDUCE ann po-9 bracket 4")
  expect send("shop", "REDUCE ann po-9 bracket 5") == "ERR quantity-is 4"
  expect send("shop", "REDUCE ann po-9 hinge 1") == "ERR no-such-item"
  expect send("shop", "REDUCE cat po-9 bracket 1") == "ERR no-such-item"
  expect_cut_off("REDUCE ann po-9 hinge 1000001", "ERR bad-number")
  expect_cut_off("REDUCE ann po-9 bracket", "ERR bad-command")
  connect("ann-office")
  expect send("ann-office", "REDUCE ann po-9 bracket 3") == "ERR bad-command"
  expect_shortages(shortages)
}

fn reduce_while_cutting() {
  labels = List.filled(3, "ann bracket po-9"[..]) + ["bob bracket po-9"]
  expect send("shop", row_of("n1", labels)) == "OK steps 8 parts 4"
  expect_ok("REACHED n1 1 3", ann: anns_later_notices[1..2])
  expect_ok("REDUCE ann po-9 bracket 2", ann: anns_later_notices[2..3])
  expect_shortages(["ann po-9 lid 2", "bob po-9 bracket 4"])
  expect send("shop", "STATUS n1")
    == "OK step 3 next-report 2 waiting 3 delayed 0 finished 1 spoiled 0"

  restart_after_kill()
  expect subscribe("ann", after: 11) == "OK latest 11"
  expect subscribe("bob", after: 5) == "OK latest 5"
  expect send("shop", "REDUCE ann po-9 bracket 3") == "ERR quantity-is 2"
  expect_ok("REACHED n1 2 9", ann: anns_later_notices[3..], bob: ["6 finished bracket po-9 1 of 5"])
  expect send("shop", "STATUS n1")
    == "OK step 9 next-report 3 waiting 0 delayed 0 finished 4 spoiled 0"
  expect subscribe("ann", after: 8) == "OK latest 12\nNOTICE {anns_later_notices.join("\nNOTICE ")}"
}

fn reduce_and_then_spoil() {
  expect_ok("REDUCE bob po-9 bracket 3", bob: ["7 reduced bracket po-9 1 of 3"])
  expect send("shop", row_of("n2", ["bob bracket po-9"])) == "OK steps 2 parts 1"
  expect_shortages(["ann po-9 lid 2", "bob po-9 bracket 1"])
  expect_ok("CLOSE n2 1", bob: ["8 spoiled bracket po-9 1 of 3"])
  expect_shortages(["ann po-9 lid 2", "bob po-9 bracket 2"])
}

// ## 4. Mistakes, and the sheets that the earlier chapters left open

// This leaves sheets h, n1 and p open, Ann with 14 notices, Bob with 8 and Cat with 6. Cat's pins
// are full, and what's short is as it was.
fn mend_mistakes() {
  expect_leftover_sheets()
  send_malformed_requests()
  withdraw_a_mistaken_sheet()
  withdraw_leftover_sheets()
  find_a_skipped_copy()
  reduce_to_the_count()
}

const untouched = "step 1 next-report 1 waiting 2 delayed 0 finished 0 spoiled 0"
const open_n1 = "n1 step 9 next-report 3 waiting 0 delayed 0 finished 4 spoiled 0"
const left_short: List<Str> = ["ann po-9 lid 2", "bob po-9 bracket 2"]

fn expect_leftover_sheets() {
  expect_open(["a {untouched}", "h {untouched}", "m4 {untouched}", open_n1])
}

fn send_malformed_requests() {
  for line in ["SHEETS a", "WITHDRAW", "WITHDRAW a 1"] { expect_cut_off(line, "ERR bad-command") }
  expect_cut_off("WITHDRAW a/b", "ERR bad-name")
  for line in ["SHEETS", "WITHDRAW a"] {
    connect("ann-office")
    expect_cut_off(line, "ERR bad-command", on: "ann-office")
  }
}

fn withdraw_a_mistaken_sheet() {
  sheet = row_of("w", ["ann lid po-9", "ann lid po-9", "bob anns-tag"])
  expect send("shop", sheet) == "OK steps 6 parts 3"
  expect_shortages(["bob po-9 bracket 2"])
  expect send("shop", "REACHED w 1 99") == "ERR no-such-step"
  expect_ok("WITHDRAW w")

  restart_after_kill()
  expect subscribe("ann", after: 12) == "OK latest 12"
  expect subscribe("bob", after: 8) == "OK latest 8"
  expect_shortages(left_short)
  expect send("shop", "WITHDRAW w\nREACHED w 1 3\nCLOSE w 1\nSTATUS w\n{sheet}").lines()
    == List.filled(5, "ERR sheet-closed")
  expect_leftover_sheets()
}

fn withdraw_leftover_sheets() {
  expect send("shop", "WITHDRAW zz") == "ERR no-such-sheet"
  expect send("shop", "WITHDRAW r") == "ERR sheet-closed"
  expect send("shop", "WITHDRAW n1") == "ERR sheet-started"
  expect_ok("REACHED h 1 1")
  expect send("shop", "WITHDRAW h") == "ERR sheet-started"
  for line in ["WITHDRAW a", "WITHDRAW m4"] { expect_ok(line) }
}

fn find_a_skipped_copy() {
  expect send("shop", row_of("W2", ["ann lid po-9"])) == "OK steps 2 parts 1"
  expect_ok("SKIP W2 1 1 2", ann: ["13 delayed lid po-9 0 of 2"])
  expect_shortages(["ann po-9 lid 1", "bob po-9 bracket 2"])
  open_h = "h step 1 next-report 2 waiting 2 delayed 0 finished 0 spoiled 0"
  expect_open(["W2 step 3 next-report 2 waiting 0 delayed 1 finished 0 spoiled 0", open_h, open_n1])
  expect_ok("CLOSE W2 2", ann: ["14 spoiled lid po-9 0 of 2"])
  expect_open([open_h, open_n1])
}

fn reduce_to_the_count() {
  expect subscribe("cat", after: 2) == "OK latest 2"
  expect_ok("ORDER cat po-3 pin 300")
  expect send("shop", row_of("p", List.filled(3, "cat pin po-3"[..]))) == "OK steps 6 parts 3"
  expect_ok("REACHED p 1 5")
  expect_notices("cat", ["3 finished pin po-3 1 of 300", "4 finished pin po-3 2 of 300"])
  expect send("shop", "REDUCE cat po-3 pin 1") == "ERR finished-is 2"
  expect_ok("REDUCE cat po-3 pin 2")
  expect_notices("cat", ["5 reduced pin po-3 2 of 2", "6 complete po-3"])

  for line in ["REACHED p 2 7", "REDUCE cat po-3 pin 2"] { expect_ok(line) }
  expect send("shop", "REDUCE cat po-3 pin 1") == "ERR finished-is 2"
  expect send("shop", "REDUCE cat po-3 pin 3") == "ERR quantity-is 2"
  expect_notices("cat", [])
  expect_shortages(left_short)
}

// ## 5. Odd lines, odd copies and changes of tokens

fn try_the_odd_cases() {
  send_lines_with_two_faults()
  send_odd_lines()
  withdraw_a_sheet_with_a_spare()
  spoil_a_copy_in_a_window()
  make_a_delayed_copy_a_spare()
  change_the_tokens()
}

const only_anns_lids: List<Str> = ["ann po-9 lid 2"]
const lids_and_a_bracket: List<Str> = ["ann po-9 lid 2", "bob po-9 bracket 1"]

fn send_lines_with_two_faults() {
  expect_cut_off("REACHED a/b 1 x", "ERR bad-number")
  expect_cut_off("ORDER a/b po-4 lid 0", "ERR bad-number")
  expect_cut_off("REACHED a/b x 1", "ERR bad-name")
  expect_cut_off("REDUCE a/b po-4 lid 0", "ERR bad-name")
  expect_cut_off("ORDER cat po-4 lid 1 lid 0", "ERR duplicate-part")
  expect_cut_off("SHEET x\nCONTOUR 2 0,0", "ERR too-few-points")
}

fn send_odd_lines() {
  expect send("shop", " STATUS\th \r")
    == "OK step 1 next-report 2 waiting 2 delayed 0 finished 0 spoiled 0"
  expect send("shop", "REACHED h 01 001") == "ERR next-report-is 2"
  for line in ["", "status h", "PING", "HELLO {token_of("shop")}"] {
    expect_cut_off(line, "ERR bad-command")
  }

  connect("bob-office")
  expect_cut_off("PING", "ERR bad-command", on: "bob-office")
  expect send("bob-office", "SUBSCRIBE 8") == "OK latest 8"
  expect_cut_off("SUBSCRIBE 8", "ERR bad-command", on: "bob-office")
}

fn withdraw_a_sheet_with_a_spare() {
  bracket = "bob bracket po-9"[..]
  expect send("shop", row_of("q1", [bracket, bracket, "cat pin po-3"])) == "OK steps 6 parts 3"
  expect send("shop", row_of("q2", [bracket])) == "OK steps 2 parts 1"
  expect_ok("REACHED q2 1 3", bob: ["9 finished bracket po-9 2 of 3"])
  expect_shortages(only_anns_lids)
  expect_ok("WITHDRAW q1")
  expect_shortages(lids_and_a_bracket)
  expect_notices("cat", [])
}

fn spoil_a_copy_in_a_window() {
  contours = [square(45, 45, 10), square(30, 30, 40), square(20, 20, 60), square(0, 0, 100)]
  sheet = sheet_of("t", contours, ["2 bob bracket po-9", "4 cat frame"])
  expect send("shop", sheet) == "OK steps 4 parts 2"
  expect_ok("SKIP t 1 1 2", bob: ["10 delayed bracket po-9 2 of 3"])
  expect_shortages(only_anns_lids)
  expect_ok("REACHED t 2 4", bob: ["11 spoiled bracket po-9 2 of 3"])
  expect_shortages(lids_and_a_bracket)
  expect_notices("cat", [])

  expect_ok("RESTART t 3 1")
  expect_notices("cat", ["7 delayed frame"])
  expect_ok("REACHED t 4 5")
  expect_notices("cat", ["8 finished frame"])
  expect send("shop", "STATUS t")
    == "OK step 5 next-report 5 waiting 0 delayed 0 finished 1 spoiled 1"
}

fn make_a_delayed_copy_a_spare() {
  expect send("shop", row_of("u", ["bob bracket po-9"])) == "OK steps 2 parts 1"
  expect_ok("SKIP u 1 1 1", bob: ["12 delayed bracket po-9 2 of 3"])
  expect_ok("REDUCE bob po-9 bracket 2", bob: [
    "13 reduced bracket po-9 2 of 2",
    "14 complete po-9",
  ])
  expect_ok("CLOSE u 2")
  expect_shortages(only_anns_lids)
}

fn change_the_tokens() {
  expect_ok("ORDER dan po-1 tab 1")
  expect send("shop", row_of("v", ["dan tab po-1"])) == "OK steps 2 parts 1"
  expect_ok("REACHED v 1 3")
  expect_notices("cat", [])

  restart([tokens_for(["ann", "bob", "dan"])])
  expect_last_reply(write_bytes("cat-office", "HELLO {token_of("cat")}\n", 1s), "ERR bad-token")
  expect send("dan", "HELLO {token_of("dan")}") == "OK customer dan"
  expect send("dan", "SUBSCRIBE 0")
    == "OK latest 2\nNOTICE 1 finished tab po-1 1 of 1\nNOTICE 2 complete po-1"

  restart([tokens_for(["ann", "bob", "cat", "dan"])])
  expect subscribe("cat", after: 7) == "OK latest 8\nNOTICE 8 finished frame"
}
