#!/usr/bin/env python3
"""Fills feeds to their quota of pieces, with the most breaks, and times cutting and salvaging.

Run it in an empty folder, with the program's path in PROGRAM and a free port in PORT. The argument
is the number of feeds, from 2 (the default) to 16.
"""
import os
import sys

sys.path.insert(0, os.path.join(os.path.dirname(os.path.abspath(__file__)), "..", "test"))
from client import ENCODERS, Client, ask_together, framed, piece, server, timed

FEEDS = ENCODERS[: int(sys.argv[1]) if sys.argv[1:] else 2]
STEP = 10 * len(FEEDS) + 1  # The feeds take turns at the frames, and all lose the last of each step.
FRAMES = 10_000 * STEP
KEPT = [n for n in range(FRAMES) if n % STEP < STEP - 1]
BREAKS = [f"{n}-{n}" for n in range(STEP - 1, FRAMES, STEP)]


def upload(client, number):
    return client.upload(piece("news", number, [str(number).encode()], [number]))


with server():
    assert Client("PRODUCER", "pat").ask(f"OPEN news {FRAMES} {' '.join(FEEDS)}") == "OK"
    for i, feed in enumerate(FEEDS):
        assert set(ask_together("ENCODER", feed, KEPT[i :: len(FEEDS)], upload)) == {"OK"}

    producer = Client("PRODUCER", "pat")
    assert producer.ask("CLOSE news") == "OK"
    assert timed("CUT", lambda: producer.ask(f"CUT news {' '.join(BREAKS[:200])}")) == "OK"
    assert timed("UNCUT", lambda: producer.ask(f"UNCUT news {BREAKS[199]}")) == "OK"
    assert timed("SALVAGE", lambda: producer.listing("SALVAGE news 10000")) == BREAKS[199:]
    assert producer.listing("CUTS news") == BREAKS

    frames = framed(str(number).encode() for number in KEPT)
    timed("PLAY", lambda: producer.expect_playback("news", len(KEPT), [frames]))
