#!/usr/bin/env python3
"""Fills feeds to their quota of pieces, with a switch or a break at each, and times the commands.

Run it in an empty folder, with the program's path in PROGRAM and a free port in PORT. The argument
is the number of feeds, from 2 (the default) to 16.
"""
import os
import sys
import time

sys.path.insert(0, os.path.join(os.path.dirname(os.path.abspath(__file__)), "..", "test"))
from client import ENCODERS, Client, ask_together, framed, piece, server, timed

PIECES = 100_000
FEEDS = ENCODERS[: int(sys.argv[1]) if sys.argv[1:] else 2]
FRAMES = PIECES * len(FEEDS)


def one_frame(number):
    return piece("news", number, [str(number).encode()], [number])


def upload(client, number):
    return client.upload(one_frame(number))


with server():
    # The feeds take turns at the frames, and the first feed has lost frame 0.
    assert Client("PRODUCER", "pat").ask(f"OPEN news {FRAMES} {' '.join(FEEDS)}") == "OK"
    for i, feed in enumerate(FEEDS):
        numbers = range(i or len(FEEDS), FRAMES, len(FEEDS))
        replies = timed(f"uploading {feed}", lambda: ask_together("ENCODER", feed, numbers, upload))
        assert set(replies) == {"OK"}

    producer = Client("PRODUCER", "pat")
    assert Client("ENCODER", "b").upload(one_frame(0)) == "ERR full"
    assert timed("CLOSE", lambda: producer.ask("CLOSE news")) == "OK"
    assert timed("BREAKS", lambda: producer.listing("BREAKS news")) == ["0-0"]

restarted = time.monotonic()
with server():
    print(f"restarting: {time.monotonic() - restarted:.2f} s")
    producer, encoder = Client("PRODUCER", "pat"), Client("ENCODER", "a")
    assert timed("NEED", encoder.notice) == "NEED news 0-0"
    assert len(timed("HOLES", lambda: encoder.listing("HOLES news"))) == PIECES

    # Feed b has room for the frame now that it's a repair, and runs on from it into frame 1.
    assert timed("repairing", lambda: Client("ENCODER", "b").upload(one_frame(0))) == "OK"
    assert len(timed("SPLICES", lambda: producer.listing("SPLICES news"))) == FRAMES - 1

    frames = framed(str(number).encode() for number in range(FRAMES))
    timed("PLAY", lambda: producer.expect_playback("news", FRAMES, [frames]))
    assert timed("DELETE", lambda: producer.ask("DELETE news")) == "OK"
    assert os.listdir("data/media") == []
