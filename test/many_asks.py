#!/usr/bin/env python3
"""Checks that an encoder can go on recording while it's asked about many broken shows."""
import time

from client import Client, ask_together, largest_piece, piece, server

BROKEN = [f"{n:064}" for n in range(99_000)]
ASKS = [f"NEED {name} 0-0" for name in BROKEN]


def break_shows():
    def open_and_close(client, name):
        return client.ask(f"OPEN {name} 1 a b"), client.ask(f"CLOSE {name}")

    assert set(ask_together("PRODUCER", "pat", BROKEN, open_and_close)) == {("OK", "OK")}


def upload_before_reading():
    """Neither the asks nor the piece fit in the sockets, so the server has to read as it sends."""
    encoder = Client("ENCODER", "a", is_remote=True)
    assert encoder.upload(largest_piece("live", 0, [0])) == "OK"
    assert [encoder.notice() for _ in ASKS] == ASKS


def mean_time(request, encoder, numbers):
    began = time.monotonic()
    for n in numbers:
        request(encoder, n)
    return (time.monotonic() - began) / len(numbers)


def ask_at_usual_speed():
    """Encoder a has all the broken shows, and c has none."""
    asked, other = Client("ENCODER", "a"), Client("ENCODER", "c")
    assert Client("PRODUCER", "pat").ask("OPEN film 100 a b c") == "OK"
    requests = {
        "PIECE": lambda encoder, n: encoder.upload(piece("film", n, [b"x"], [n])),
        "HOLES": lambda encoder, _: encoder.listing("HOLES film"),
        "BREAKS": lambda encoder, _: encoder.listing("BREAKS film"),
        "DONE": lambda encoder, _: encoder.ask("DONE film"),
    }

    # They take turns at batches, and only the best of each counts, since the machine may be busy.
    batches = [range(first, first + 10) for first in range(0, 100, 10)]
    for name, request in requests.items():
        times = [[mean_time(request, who, batch) for who in (asked, other)] for batch in batches]
        with_asks, without = map(min, zip(*times))
        assert with_asks < 2 * without + 0.002, (name, with_asks, without)


with server():
    assert Client("PRODUCER", "pat").ask("OPEN live 1 a c") == "OK"
    break_shows()
    upload_before_reading()
    ask_at_usual_speed()
