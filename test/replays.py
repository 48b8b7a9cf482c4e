#!/usr/bin/env python3
"""Has one customer keep the built broker busy on 30 connections, while others sign in."""
import socket
import time
from concurrent.futures import ThreadPoolExecutor

from broker import PORT, Client, Label, run_and_kill, token_of, triangles

SHEETS, PARTS = 15, 9_000
LATEST = SHEETS * PARTS
ANNS_CONNECTIONS = 30
INBOX = f"OK latest {LATEST}\n".encode() + b"".join(
    f"NOTICE {i + 1} finished part-{i % PARTS + 1}\n".encode() for i in range(LATEST)
)


def fill_anns_inbox():
    shop = Client("shop")
    labels = [Label(step, "ann", f"part-{step}") for step in range(1, PARTS + 1)]
    for number in range(SHEETS):
        shop.publish(f"s{number}", triangles(PARTS), labels)
        shop.ask(f"REACHED s{number} 1 {PARTS + 1}", "OK")


def ask(connection, request, expected, patience=50):
    """Returns whether all of the reply came in time. What did come has to be right."""
    connection.sendall(request.encode())
    deadline, size = time.monotonic() + patience, 0
    while size < len(expected) and time.monotonic() < deadline:
        piece = connection.recv(1 << 20)
        assert piece and expected.startswith(piece, size), f"after {size} bytes: {piece[:40]}"
        size += len(piece)
    return size == len(expected)


def time_sign_in(user):
    began = time.monotonic()
    Client(user)
    return time.monotonic() - began


def expect_prompt_sign_ins(visit, seconds):
    """Each of Ann's clients signs in, makes its visit, closes and begins again."""
    end = time.monotonic() + seconds

    def keep_visiting():
        while time.monotonic() < end:
            with socket.create_connection(("127.0.0.1", PORT), timeout=50) as connection:
                assert ask(connection, f"HELLO {token_of('ann')}\n", b"OK customer ann\n")
                visit(connection)

    with ThreadPoolExecutor(100) as pool:
        visitors = [pool.submit(keep_visiting) for _ in range(ANNS_CONNECTIONS)]
        sign_ins = []
        while time.monotonic() < end:
            sign_ins += [pool.submit(time_sign_in, user) for user in ["shop", "bob"]]
            time.sleep(0.5)

    longest = max(sign_in.result() for sign_in in sign_ins)
    assert longest < 2, f"a sign-in took {longest:.1f} s during {visit.__name__}"
    for visitor in visitors:
        visitor.result()


def replay(connection):
    assert ask(connection, "SUBSCRIBE 0\n", INBOX)


def give_up(connection):
    ask(connection, "SUBSCRIBE 0\n", INBOX, patience=2)


def hang_up(connection):
    connection.sendall(b"SUBSCRIBE 0\n")


def stop_reading(connection):
    connection.sendall(b"SUBSCRIBE 0\n")
    time.sleep(1)


def flood(connection, request, reply):
    end = time.monotonic() + 3
    while time.monotonic() < end:
        assert ask(connection, request * 5_000, reply.encode() * 5_000)


def flood_with_pings(connection):
    assert ask(connection, f"SUBSCRIBE {LATEST}\n", f"OK latest {LATEST}\n".encode())
    flood(connection, "PING\n", "OK\n")


def flood_with_refusals(connection):
    flood(connection, f"SUBSCRIBE {LATEST + 1}\n", f"ERR latest-notice-is {LATEST}\n")


def repeated_replays():
    for visit in [replay, give_up]:
        expect_prompt_sign_ins(visit, seconds=5)


def other_ways_to_keep_it_busy():
    for visit in [flood_with_refusals, flood_with_pings, hang_up, stop_reading]:
        expect_prompt_sign_ins(visit, seconds=2)


run_and_kill([fill_anns_inbox, other_ways_to_keep_it_busy, repeated_replays])
