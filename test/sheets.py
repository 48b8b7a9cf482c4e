#!/usr/bin/env python3
"""Tries the built broker on the largest withdrawal, and on 20,000 open and then closed sheets."""
import statistics
import time

from broker import MAX_STEPS, Client, long_name, run_and_kill, sheet, triangles

MAX_ITEMS = 1_000
NAMES = [long_name(number) for number in range(20_000)]
UNTOUCHED = "step 1 next-report 1 waiting 1 delayed 0 finished 0 spoiled 0"


def small_sheet(name):
    return sheet(name, triangles(1), [(1, "shop", "offcut")])


def largest_withdrawal():
    """Each of the most parts is a copy of a different item, with the longest names."""
    shop, customer = Client("shop"), long_name(0)
    orders, parts = NAMES[: MAX_STEPS // MAX_ITEMS], NAMES[:MAX_ITEMS]
    for order in orders:
        shop.ask(f"ORDER {customer} {order} " + " ".join(f"{part} 1" for part in parts), "OK")

    copies = [f"{part} {order}" for order in orders for part in parts]
    labels = [(step, customer, copy) for step, copy in enumerate(copies, 1)]
    shop.ask(sheet("items", triangles(MAX_STEPS), labels), f"OK steps {MAX_STEPS} parts {MAX_STEPS}")
    shop.ask("SHORTAGES", "OK short 0")
    shop.ask("WITHDRAW items", "OK")
    shop.ask("SHORTAGES", f"OK short {MAX_STEPS}")
    Client(customer).ask("SUBSCRIBE 0", "OK latest 0")


def ask_all(requests, expected):
    clerks = [Client("shop") for _ in range(100)]  # so that many requests share a wait for the disk
    for first in range(0, len(requests), len(clerks)):
        for clerk, request in zip(clerks, requests[first:]):
            clerk.socket.sendall(f"{request}\n".encode())
        for clerk in clerks:
            clerk.expect(expected)


def relative_time_of_list(shop):
    """It's timed against a request for one sheet, so that a busy machine slows both alike."""
    list_times, status_times = [], []
    for _ in range(500):
        began = time.monotonic()
        shop.ask("SHEETS", "OK open 1")
        shop.expect(f"OPEN kept {UNTOUCHED}")
        listed = time.monotonic()
        shop.ask("STATUS kept", f"OK {UNTOUCHED}")
        list_times.append(listed - began)
        status_times.append(time.monotonic() - listed)
    return statistics.median(list_times) / statistics.median(status_times)


def many_sheets():
    shop = Client("shop")
    shop.ask(small_sheet("kept"), "OK steps 1 parts 1")
    early = relative_time_of_list(shop)

    ask_all([small_sheet(name) for name in reversed(NAMES)], "OK steps 1 parts 1")
    shop.ask("SHEETS", f"OK open {len(NAMES) + 1}")
    for name in NAMES + ["kept"]:
        shop.expect(f"OPEN {name} {UNTOUCHED}")

    ask_all([f"WITHDRAW {name}" for name in NAMES[::2]], "OK")
    ask_all([f"CLOSE {name} 1" for name in NAMES[1::2]], "OK")
    late = relative_time_of_list(shop)
    print(f"SHEETS takes {early:.2f} at first, and {late:.2f} after 20,000 closed sheets")
    assert late < 2 * early


def withdrawal_after_a_kill():
    shop = Client("shop")
    shop.ask("WITHDRAW items", "ERR sheet-closed")
    shop.ask("SHORTAGES", f"OK short {MAX_STEPS}")


run_and_kill([largest_withdrawal, many_sheets])
run_and_kill([withdrawal_after_a_kill])
