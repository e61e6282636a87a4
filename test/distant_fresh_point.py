#!/usr/bin/env python3
"""Repairs one lost second of a day's show from a feed whose only fresh point is its first frame."""
import time

from client import Client, ask_together, needed_span, news_piece, server

FRAMES, LOST = 2_592_000, 2_591_700


def upload_second(client, first):
    return client.upload(news_piece(first, first + 29, [first]))


with server():
    assert Client("PRODUCER", "pat").ask(f"OPEN news {FRAMES} a b") == "OK"
    firsts = [first for first in range(0, FRAMES, 30) if first != LOST]
    assert set(ask_together("ENCODER", "a", firsts, upload_second)) == {"OK"}
    producer, backup = Client("PRODUCER", "pat"), Client("ENCODER", "b")
    assert backup.upload(news_piece(0, 99, [0])) == "OK"
    assert producer.ask("CLOSE news") == "OK"

    began = time.monotonic()
    for _ in range(15):
        first, last = needed_span(backup.notice())
        assert backup.upload(news_piece(first, last, [])) == "OK"
    assert backup.notice() == "ENOUGH news"
    print(f"the repair took {time.monotonic() - began:.2f} s")
    assert producer.listing("SPLICES news") == [f"0-{LOST + 29} b", f"{LOST + 30}-{FRAMES - 1} a"]
