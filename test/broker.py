"""Starts the built broker and talks to it, for the scripts beside this file. Each of those runs in
an empty folder, with PROGRAM and PORT set."""
import os
import resource
import socket
import statistics
import subprocess
import time
from collections import namedtuple

PORT = int(os.environ["PORT"])
MAX_STEPS = 20_000
MAX_ITEMS = 1_000
MAX_FILES = 512  # for the broker, so that it has few enough connections for a test to use them up
CROWD = [f"customer-{i}" for i in range(200)]

# A PART line. With an order, the part is a copy of that item.
Label = namedtuple("Label", "step owner part order", defaults=[None])


def token_of(user):
    return f"the-test-token-of-{user}"


def start_broker():
    customers = ",".join(f"{name}:{token_of(name)}" for name in ["ann", "bob", "cy", long_name(0)] + CROWD)
    broker = subprocess.Popen(
        [os.environ["PROGRAM"], "--listen", f"127.0.0.1:{PORT}"],
        env={**os.environ, "SHOP_TOKEN": token_of("shop"), "CUSTOMER_TOKENS": customers},
        stdout=subprocess.PIPE,
        preexec_fn=lambda: resource.setrlimit(resource.RLIMIT_NOFILE, (MAX_FILES, MAX_FILES)),
    )
    assert broker.stdout.readline().startswith(b"listening on")
    return broker


class Client:
    def __init__(self, user):
        self.socket = socket.create_connection(("127.0.0.1", PORT), timeout=50)
        self.lines = self.socket.makefile()
        self.ask(f"HELLO {token_of(user)}", "OK shop" if user == "shop" else f"OK customer {user}")

    def expect(self, expected):
        line = self.lines.readline().rstrip("\n")
        assert line == expected, f"expected {expected!r}, but got {line!r}"

    def send(self, request):
        self.socket.sendall(f"{request}\n".encode())

    def ask(self, request, *expected):
        self.send(request)
        for line in expected:
            self.expect(line)

    def publish(self, name, contours, labels):
        self.ask(sheet(name, contours, labels), f"OK steps {len(contours)} parts {len(labels)}")


def relative_time(client, exchanges, yardsticks):
    """Returns how many times as long the median exchange takes as the median yardstick. Each is a
    request and the lines of its reply. They take turns, so that a busy machine slows both alike."""
    def time_of(exchange):
        began = time.monotonic()
        client.ask(*exchange)
        return time.monotonic() - began

    times = [(time_of(first), time_of(second)) for first, second in zip(exchanges, yardsticks)]
    measured, yardstick = map(statistics.median, zip(*times))
    return measured / yardstick


def ask_all(requests, expected):
    """Shares them among many of the shop's connections, so that they share waits for the disk."""
    clerks = [Client("shop") for _ in range(100)]
    for first in range(0, len(requests), len(clerks)):
        batch = list(zip(clerks, requests[first:]))
        for clerk, request in batch:
            clerk.send(request)
        for clerk, _ in batch:
            clerk.expect(expected)


def order_line(customer, order, parts, quantity):
    return f"ORDER {customer} {order} " + " ".join(f"{part} {quantity}" for part in parts)


def sheet(name, contours, labels):
    lines = [f"SHEET {name}"]
    for step, points in enumerate(contours, 1):
        lines.append(f"CONTOUR {step} " + " ".join(f"{x},{y}" for x, y in points))
    for step, owner, part, order in labels:
        lines.append(f"PART {step} {owner} {part}" + (f" {order}" if order else ""))
    return "\n".join(lines + ["END"])


def offcut_sheet(name):
    """The smallest sheet. Its one part is the shop's own, so no customer hears of it."""
    return sheet(name, triangles(1), [Label(1, "shop", "offcut")])


def triangles(count):
    return [[(3 * i, 0), (3 * i + 2, 0), (3 * i, 2)] for i in range(count)]


def long_name(number):
    return f"{number:064}"


def one_copy_of_each(customer, orders, parts):
    items = [(order, part) for order in orders for part in parts]
    return [Label(step, customer, part, order) for step, (order, part) in enumerate(items, 1)]


def run_and_kill(checks):
    broker = start_broker()
    try:
        for check in checks:
            began = time.monotonic()
            check()
            print(f"{check.__name__}: {time.monotonic() - began:.2f} s")
    finally:
        broker.kill()
        broker.wait()
