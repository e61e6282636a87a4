#!/usr/bin/env python3
"""Checks the asks of a feed that dropped out of the longest show, with a break after each piece."""
import time

from client import Client, ask_together, news_piece, server

FRAMES = 10_000_000
PERIOD = 320  # Feed a has lost the last of each 320 frames, so 19 are too far from a break.
FIRSTS = range(0, FRAMES, PERIOD)


def upload_main(client, first):
    return client.upload(news_piece(first, first + PERIOD - 2, [first]))


with server():
    producer = Client("PRODUCER", "pat")
    assert producer.ask(f"OPEN news {FRAMES} a b") == "OK"
    assert set(ask_together("ENCODER", "a", FIRSTS, upload_main)) == {"OK"}
    assert producer.ask("CLOSE news") == "OK"

    began, backup = time.monotonic(), Client("ENCODER", "b")
    asks = [f"NEED news {first + 19}-{first + PERIOD - 1}" for first in FIRSTS]
    assert [backup.notice() for _ in asks] == asks

    # The last lead-in has no fresh point. The 300 frames before it are 19 that were withheld, and
    # the end of the ask before.
    last = FIRSTS[-1]
    assert backup.upload(news_piece(last + 19, FRAMES - 1, [])) == "OK"
    assert backup.notice() == f"NEED news {last}-{last + 18}"
    print(f"the asks and a follow-up took {time.monotonic() - began:.2f} s")

    # An encoder may send more than it's asked for.
    assert backup.upload(news_piece(0, last + 18, [0])) == "OK"
    assert backup.notice() == "ENOUGH news"
    assert producer.listing("SPLICES news") == [f"0-{FRAMES - 1} b"]
