#!/usr/bin/env python3
"""Tries the built broker on the largest withdrawal, and on 20,000 open and then closed sheets."""
from broker import (
    MAX_ITEMS, MAX_STEPS, Client, ask_all, long_name, offcut_sheet, one_copy_of_each, order_line,
    relative_time, run_and_kill, triangles,
)

NAMES = [long_name(number) for number in range(20_000)]
UNTOUCHED = "step 1 next-report 1 waiting 1 delayed 0 finished 0 spoiled 0"


def largest_withdrawal():
    """Each of the most parts is a copy of a different item, with the longest names."""
    shop, customer = Client("shop"), long_name(0)
    orders, parts = NAMES[: MAX_STEPS // MAX_ITEMS], NAMES[:MAX_ITEMS]
    for order in orders:
        shop.ask(order_line(customer, order, parts, 1), "OK")

    shop.publish("items", triangles(MAX_STEPS), one_copy_of_each(customer, orders, parts))
    shop.ask("SHORTAGES", "OK short 0")
    shop.ask("WITHDRAW items", "OK")
    shop.ask("SHORTAGES", f"OK short {MAX_STEPS}")
    Client(customer).ask("SUBSCRIBE 0", "OK latest 0")


def relative_time_of_list(shop):
    """It's timed against a request for the one sheet that's open."""
    listing = ("SHEETS", "OK open 1", f"OPEN kept {UNTOUCHED}")
    status = ("STATUS kept", f"OK {UNTOUCHED}")
    return relative_time(shop, [listing] * 500, [status] * 500)


def many_sheets():
    shop = Client("shop")
    shop.ask(offcut_sheet("kept"), "OK steps 1 parts 1")
    early = relative_time_of_list(shop)

    ask_all([offcut_sheet(name) for name in reversed(NAMES)], "OK steps 1 parts 1")
    shop.ask("SHEETS", f"OK open {len(NAMES) + 1}")
    for name in NAMES + ["kept"]:
        shop.expect(f"OPEN {name} {UNTOUCHED}")

    ask_all([f"WITHDRAW {name}" for name in NAMES[::2]], "OK")
    ask_all([f"CLOSE {name} 1" for name in NAMES[1::2]], "OK")
    late = relative_time_of_list(shop)
    print(f"SHEETS takes {early:.2f} at first, and {late:.2f} after 20,000 closed sheets")
    assert late < 2 * early


def withdrawal_after_a_kill():
    """What largest_withdrawal did is kept."""
    shop = Client("shop")
    shop.ask("WITHDRAW items", "ERR sheet-closed")
    shop.ask("SHORTAGES", f"OK short {MAX_STEPS}")


run_and_kill([largest_withdrawal, many_sheets])
run_and_kill([withdrawal_after_a_kill])
