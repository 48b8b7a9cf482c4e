#!/usr/bin/env python3
"""Tries the built broker on 200 subscribers, and on a customer who leaks connections."""
import socket

from broker import CROWD, MAX_FILES, PORT, Client, Label, run_and_kill, token_of, triangles

CUT_THE_SHEET = f"REACHED crowd 1 {len(CROWD) + 1}"


def many_subscribers():
    shop, clients = Client("shop"), [Client(name) for name in CROWD]
    for client in clients:
        client.ask("SUBSCRIBE 0", "OK latest 0")

    labels = [Label(step, name, f"for-{name}") for step, name in enumerate(CROWD, 1)]
    shop.publish("crowd", triangles(len(CROWD)), labels)
    shop.ask(CUT_THE_SHEET, "OK")
    for name, client in zip(CROWD, clients):
        client.expect(f"NOTICE 1 finished for-{name}")
        client.ask("PING", "OK")


def report_after_a_kill():
    Client("shop").ask(CUT_THE_SHEET, "ERR next-report-is 2")


def leaked_connections():
    """Ann's program signs in over and over, and never closes a connection. Others still get in, and
    find what many_subscribers left."""
    leaked = []
    for _ in range(MAX_FILES):
        connection = socket.create_connection(("127.0.0.1", PORT), timeout=50)
        connection.sendall(f"HELLO {token_of('ann')}\n".encode())
        if not connection.recv(100).startswith(b"OK"):
            break
        leaked.append(connection)

    counts = f"waiting 0 delayed 0 finished {len(CROWD)} spoiled 0"
    Client("shop").ask("STATUS crowd", f"OK step {len(CROWD) + 1} next-report 2 {counts}")
    Client(CROWD[0]).ask("SUBSCRIBE 1", "OK latest 1")


run_and_kill([many_subscribers])
run_and_kill([report_after_a_kill, leaked_connections])
