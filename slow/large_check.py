#!/usr/bin/env python3
"""Checks that others are served while a show of 3 GiB is read back, twice.

Run it in an empty folder, with the program's path in PROGRAM and a free port in PORT.
"""
import os
import sys
import time
from concurrent.futures import ThreadPoolExecutor

sys.path.insert(0, os.path.join(os.path.dirname(os.path.abspath(__file__)), "..", "test"))
from client import Client, largest_piece, piece, server, spoil

PIECES = 48


def large(encoder, number):
    return largest_piece("news", number, [] if number else [0], filling=encoder.encode())


with server():
    producer, live = Client("PRODUCER", "pat"), Client("ENCODER", "c")
    assert producer.ask(f"OPEN news {PIECES} a b") == "OK"
    assert producer.ask("OPEN live 1000000 c d") == "OK"
    for name in "ab":
        encoder = Client("ENCODER", name)
        assert all(encoder.upload(large(name, n)) == "OK" for n in range(PIECES))
    spoil(large("a", PIECES - 1))

    with ThreadPoolExecutor() as pool:
        closed, replied_at = pool.submit(producer.ask, "CLOSE news"), [time.monotonic()]
        while not closed.done():
            assert live.upload(piece("live", len(replied_at), [b"x"], [])) == "OK"
            replied_at.append(time.monotonic())
        assert closed.result() == "OK"

    assert producer.listing("SPLICES news") == [f"0-{PIECES - 1} b"]
    total = replied_at[-1] - replied_at[0]
    longest = max(later - earlier for earlier, later in zip(replied_at, replied_at[1:]))
    print(f"CLOSE took {total:.2f} s, and the longest upload {longest:.2f} s")
    assert longest < total / 10
