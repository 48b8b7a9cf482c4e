#!/usr/bin/env python3
"""Tries the built broker on the largest orders and reductions, and on 20,000 complete ones."""
from broker import (
    MAX_ITEMS, MAX_STEPS, Client, Label, ask_all, long_name, offcut_sheet, one_copy_of_each,
    order_line, relative_time, run_and_kill, triangles,
)

# The checks run in turn on the same data, so later ones count on what earlier ones left.
MAX_QUANTITY = 1_000_000
CUSTOMER = long_name(0)
PARTS = [long_name(i) for i in range(MAX_ITEMS)]

FILLED_ORDERS = [long_name(i) for i in range(MAX_STEPS // MAX_ITEMS)]
NOTICES_OF_FILLED_ORDERS = MAX_STEPS + len(FILLED_ORDERS)  # for each copy, and each `complete`

REDUCED_ORDER = long_name(99)
DONE = 15  # of each of its items

COMPLETE_ORDERS = [f"po-{number}" for number in range(1, 20_001)]
TIMED_PINS = 300  # Each timing finishes this many of Cy's pins, one to a report.
PINS_SHORT_AFTER_BOTH_TIMINGS = MAX_QUANTITY - 2 * TIMED_PINS


def largest_orders():
    """Twenty orders of the most items, with the longest names, are filled by one report."""
    shop, orders = Client("shop"), FILLED_ORDERS
    for order in orders:
        shop.ask(order_line(CUSTOMER, order, PARTS, 1), "OK")
    shop.ask(order_line(CUSTOMER, orders[0], PARTS[::-1], 1), "ERR order-exists")
    Client("shop").ask(order_line(CUSTOMER, "over", PARTS + ["lid"], 1), "ERR too-large")

    labels = one_copy_of_each(CUSTOMER, orders, PARTS)
    shop.ask("SHORTAGES", f"OK short {MAX_STEPS}")
    for label in labels:
        shop.expect(f"SHORT {CUSTOMER} {label.order} {label.part} 1")

    shop.publish("items", triangles(MAX_STEPS), labels)
    shop.ask("SHORTAGES", "OK short 0")
    shop.ask(f"REACHED items 1 {MAX_STEPS + 1}", "OK")
    latest = NOTICES_OF_FILLED_ORDERS
    client = Client(CUSTOMER)
    client.ask(f"SUBSCRIBE {latest - 2}", f"OK latest {latest}")
    client.expect(f"NOTICE {latest - 1} finished {PARTS[-1]} {orders[-1]} 1 of 1")
    client.expect(f"NOTICE {latest} complete {orders[-1]}")


def largest_reductions():
    """Each item of the largest order is reduced to its count, with its copies' sheet open."""
    shop, order = Client("shop"), REDUCED_ORDER
    placing = order_line(CUSTOMER, order, PARTS, MAX_QUANTITY)
    shop.ask(placing, "OK")
    labels = [Label(i + 1, CUSTOMER, PARTS[i % MAX_ITEMS], order) for i in range(MAX_STEPS)]
    shop.publish("reduced", triangles(MAX_STEPS), labels)
    shop.ask(f"REACHED reduced 1 {DONE * MAX_ITEMS + 1}", "OK")

    latest = NOTICES_OF_FILLED_ORDERS + DONE * MAX_ITEMS
    client = Client(CUSTOMER)
    client.ask(f"SUBSCRIBE {latest}", f"OK latest {latest}")
    for number, part in enumerate(PARTS, latest + 1):
        shop.ask(f"REDUCE {CUSTOMER} {order} {part} {DONE - 1}", f"ERR finished-is {DONE}")
        shop.ask(f"REDUCE {CUSTOMER} {order} {part} {DONE}", "OK")
        client.expect(f"NOTICE {number} reduced {part} {order} {DONE} of {DONE}")
    client.expect(f"NOTICE {latest + MAX_ITEMS + 1} complete {order}")
    shop.ask(placing, "ERR order-exists")
    shop.ask("SHORTAGES", "OK short 0")


def time_reports_and_shortages(shop, sheet, pins_short):
    """Each is timed against a request that no order affects."""
    numbers = range(1, TIMED_PINS + 1)
    shop.publish(sheet, triangles(TIMED_PINS), [Label(n, "cy", "pin", "open") for n in numbers])
    reports = [(f"REACHED {sheet} {n} {n + 1}", "OK") for n in numbers]
    idle_reports = [(f"REACHED idle-{sheet} {n} 1", "OK") for n in numbers]
    shortages = [("SHORTAGES", "OK short 1", f"SHORT cy open pin {pins_short}") for _ in numbers]
    statuses = [("STATUS no-sheet", "ERR no-such-sheet") for _ in numbers]
    return relative_time(shop, reports, idle_reports), relative_time(shop, shortages, statuses)


def many_complete_orders():
    """Their sheet is left open."""
    shop = Client("shop")
    shop.ask(order_line("cy", "open", ["pin"], MAX_QUANTITY), "OK")
    for name in ["idle-early", "idle-late"]:
        shop.ask(offcut_sheet(name), "OK steps 1 parts 1")
    early = time_reports_and_shortages(shop, "early", MAX_QUANTITY - TIMED_PINS)

    ask_all([order_line("cy", order, ["lid"], 1) for order in COMPLETE_ORDERS], "OK")
    lids = one_copy_of_each("cy", COMPLETE_ORDERS, ["lid"])
    shop.publish("lids", triangles(len(lids)), lids)
    shop.ask(f"REACHED lids 1 {len(lids) + 1}", "OK")
    latest = TIMED_PINS + len(lids) + len(COMPLETE_ORDERS)
    Client("cy").ask(f"SUBSCRIBE {latest}", f"OK latest {latest}")

    late = time_reports_and_shortages(shop, "late", PINS_SHORT_AFTER_BOTH_TIMINGS)
    print(f"a report and SHORTAGES take {early} at first, and {late} after 20,000 orders")
    assert all(after < 2 * before for before, after in zip(early, late))


def orders_after_a_kill():
    shop = Client("shop")
    middle_order = COMPLETE_ORDERS[len(COMPLETE_ORDERS) // 2]
    shop.ask(order_line("cy", middle_order, ["lid"], 1), "ERR order-exists")
    shop.ask(f"REDUCE {CUSTOMER} {REDUCED_ORDER} {PARTS[-1]} {DONE + 1}", f"ERR quantity-is {DONE}")
    shop.ask("SHORTAGES", "OK short 1", f"SHORT cy open pin {PINS_SHORT_AFTER_BOTH_TIMINGS}")


run_and_kill([largest_orders, largest_reductions, many_complete_orders])
run_and_kill([orders_after_a_kill])
