#!/usr/bin/env python3
"""Tries the built broker on the largest orders and reductions, and on 20,000 complete ones."""
import statistics
import time

from broker import (
    MAX_ITEMS, MAX_STEPS, Client, Label, ask_all, long_name, offcut_sheet, one_copy_of_each,
    order_line, run_and_kill, triangles,
)


def largest_orders():
    """Twenty orders of the most items, with the longest names, are filled by one report."""
    shop, customer = Client("shop"), long_name(0)
    orders, parts = [[long_name(i) for i in range(n)] for n in (MAX_STEPS // MAX_ITEMS, MAX_ITEMS)]
    for order in orders:
        shop.ask(order_line(customer, order, parts, 1), "OK")
    shop.ask(order_line(customer, orders[0], parts[::-1], 1), "ERR order-exists")
    Client("shop").ask(order_line(customer, "over", parts + ["lid"], 1), "ERR too-large")

    labels = one_copy_of_each(customer, orders, parts)
    shop.ask("SHORTAGES", f"OK short {MAX_STEPS}")
    for label in labels:
        shop.expect(f"SHORT {customer} {label.order} {label.part} 1")

    shop.publish("items", triangles(MAX_STEPS), labels)
    shop.ask("SHORTAGES", "OK short 0")
    shop.ask(f"REACHED items 1 {MAX_STEPS + 1}", "OK")
    latest = MAX_STEPS + len(orders)
    client = Client(customer)
    client.ask(f"SUBSCRIBE {latest - 2}", f"OK latest {latest}")
    client.expect(f"NOTICE {latest - 1} finished {parts[-1]} {orders[-1]} 1 of 1")
    client.expect(f"NOTICE {latest} complete {orders[-1]}")


def largest_reductions():
    """Each item of the largest order is reduced to its count, with its copies' sheet open."""
    shop, customer, order = Client("shop"), long_name(0), long_name(99)
    parts = [long_name(i) for i in range(MAX_ITEMS)]
    placing = order_line(customer, order, parts, 1_000_000)
    shop.ask(placing, "OK")
    labels = [Label(i + 1, customer, parts[i % MAX_ITEMS], order) for i in range(MAX_STEPS)]
    shop.publish("reduced", triangles(MAX_STEPS), labels)
    shop.ask(f"REACHED reduced 1 {15 * MAX_ITEMS + 1}", "OK")

    latest = MAX_STEPS + MAX_STEPS // MAX_ITEMS + 15 * MAX_ITEMS  # with those of largest_orders
    client = Client(customer)
    client.ask(f"SUBSCRIBE {latest}", f"OK latest {latest}")
    for number, part in enumerate(parts, latest + 1):
        shop.ask(f"REDUCE {customer} {order} {part} 14", "ERR finished-is 15")
        shop.ask(f"REDUCE {customer} {order} {part} 15", "OK")
        client.expect(f"NOTICE {number} reduced {part} {order} 15 of 15")
    client.expect(f"NOTICE {latest + MAX_ITEMS + 1} complete {order}")
    shop.ask(placing, "ERR order-exists")
    shop.ask("SHORTAGES", "OK short 0")


def many_complete_orders():
    """Their sheet is left open. Each request is timed against one that no order affects,
    so that a busy machine slows both alike."""
    shop = Client("shop")

    def time_of(request, *replies):
        began = time.monotonic()
        shop.ask(request, replies[0])
        for reply in replies[1:]:
            shop.expect(reply)
        return time.monotonic() - began

    def relative_times(name, short):
        labels = [Label(step, "cy", "pin", "open") for step in range(1, 301)]
        shop.publish(name, triangles(300), labels)
        times = [
            (
                time_of(f"REACHED {name} {n} {n + 1}", "OK"),
                time_of(f"REACHED idle-{name} {n} 1", "OK"),
                time_of("SHORTAGES", "OK short 1", f"SHORT cy open pin {short}"),
                time_of("STATUS no-sheet", "ERR no-such-sheet"),
            )
            for n in range(1, 301)
        ]
        report, idle_report, shortages, status = map(statistics.median, zip(*times))
        return report / idle_report, shortages / status

    shop.ask("ORDER cy open pin 1000000", "OK")
    for name in ["idle-early", "idle-late"]:
        shop.ask(offcut_sheet(name), "OK steps 1 parts 1")
    early = relative_times("early", 999_700)

    orders = [f"po-{number}" for number in range(1, 20_001)]
    ask_all([order_line("cy", order, ["lid"], 1) for order in orders], "OK")
    shop.publish("lids", triangles(len(orders)), one_copy_of_each("cy", orders, ["lid"]))
    shop.ask("REACHED lids 1 20001", "OK")
    Client("cy").ask("SUBSCRIBE 40300", "OK latest 40300")

    late = relative_times("late", 999_400)
    print(f"a report and SHORTAGES take {early} at first, and {late} after 20,000 orders")
    assert all(after < 2 * before for before, after in zip(early, late))


def orders_after_a_kill():
    shop = Client("shop")
    shop.ask("ORDER cy po-10000 lid 1", "ERR order-exists")
    shop.ask(f"REDUCE {long_name(0)} {long_name(99)} {long_name(999)} 16", "ERR quantity-is 15")
    shop.ask("SHORTAGES", "OK short 1")
    shop.expect("SHORT cy open pin 999400")


run_and_kill([largest_orders, largest_reductions, many_complete_orders])
run_and_kill([orders_after_a_kill])
