#!/usr/bin/env python3
"""Checks that others are served while an encoder that signs in is asked about large broken shows.

Run it in an empty folder, with the program's path in PROGRAM and a free port in PORT.
"""
import os
import sys
import time
from concurrent.futures import ThreadPoolExecutor

sys.path.insert(0, os.path.join(os.path.dirname(os.path.abspath(__file__)), "..", "test"))
from client import Client, piece, server

SHOWS = [f"show-{n:02}" for n in range(30)]
FRAMES = 5_000_000


def sign_in():
    encoder = Client("ENCODER", "a")
    return [encoder.notice() for _ in SHOWS]


with server():
    # Each show lacks frame 0, and all of its other frames are fresh points.
    producer, encoder = Client("PRODUCER", "pat"), Client("ENCODER", "a")
    unnamed = piece("", 1, [b""] * (FRAMES - 1), range(1, FRAMES))
    for show in SHOWS:
        assert producer.ask(f"OPEN {show} {FRAMES} a b") == "OK"
        assert encoder.upload(show.encode() + unnamed) == "OK"
        assert producer.ask(f"CLOSE {show}") == "OK"
    assert len([encoder.notice() for _ in SHOWS]) == len(SHOWS)

    with ThreadPoolExecutor() as pool:
        asks, replied_at = pool.submit(sign_in), [time.monotonic()]
        while not asks.done():
            assert producer.ask(f"STATUS {SHOWS[0]}") == "OK repairing"
            replied_at.append(time.monotonic())
        assert asks.result() == [f"NEED {show} 0-0" for show in SHOWS]

    total = replied_at[-1] - replied_at[0]
    longest = max(later - earlier for earlier, later in zip(replied_at, replied_at[1:]))
    print(f"the asks took {total:.2f} s, and the longest STATUS {longest:.2f} s")
    assert longest < total / 3
