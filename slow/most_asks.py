#!/usr/bin/env python3
"""Has a full feed answer 110,200 asks and follow-ups, after another has repaired most of them.

Run it in an empty folder, with the program's path in PROGRAM and a free port in PORT. It takes
several minutes.
"""
import collections
import os
import sys

sys.path.insert(0, os.path.join(os.path.dirname(os.path.abspath(__file__)), "..", "test"))
from client import Client, ask_together, needed_span, news_piece, server

FRAMES, TAIL = 3_600_000, 3_400_000


def from_b(first, last):
    fresh = [n for n in range(first, last + 1) if n % (1000 if n < TAIL else 2) == 0]
    return news_piece(first, last, fresh)


with server():
    assert Client("PRODUCER", "pat").ask(f"OPEN news {FRAMES} a b") == "OK"
    pieces = {
        "a": [news_piece(n, n + 989, [n]) for n in range(0, TAIL, 1000)],
        "b": [from_b(n, n) for n in range(TAIL, FRAMES, 2)],
    }
    for encoder in "ab":
        assert set(ask_together("ENCODER", encoder, pieces[encoder], Client.upload)) == {"OK"}
    assert Client("PRODUCER", "pat").ask("CLOSE news") == "OK"

    b = Client("ENCODER", "b")
    heard = [needed_span(b.notice()) for _ in range(103_400)]
    assert Client("ENCODER", "a").upload(news_piece(TAIL, FRAMES - 1, [TAIL])) == "OK"

    # One piece stands for all the odd frames, since it counts the same.
    asks = collections.deque([span for span in heard if span[0] < TAIL] + [(TAIL, FRAMES - 1)])
    while asks or (notice := b.notice()) != "ENOUGH news":
        span = asks.popleft() if asks else needed_span(notice)
        assert b.upload(from_b(*span)) == "OK", span

    assert Client("PRODUCER", "pat").ask("STATUS news") == "OK published"
