#!/usr/bin/env python3
"""Checks that an encoder can go on recording while it's asked about many broken shows."""
import statistics
import time

from client import Client, ask_together, piece, server

BROKEN = [f"{n:064}" for n in range(10_000)]
ASKS = [f"NEED {name} 0-0" for name in BROKEN]


def break_shows():
    def open_and_close(client, name):
        return client.ask(f"OPEN {name} 1 a b"), client.ask(f"CLOSE {name}")

    assert set(ask_together("PRODUCER", "pat", BROKEN, open_and_close)) == {("OK", "OK")}


def upload_before_reading():
    """Neither the asks nor the piece fit in the sockets, so the server has to read as it sends."""
    encoder = Client("ENCODER", "a", is_remote=True)
    largest = piece("live", 0, [b"x" * ((64 << 20) - len(piece("live", 0, [b""], [0])))], [0])
    assert encoder.upload(largest) == "OK"
    assert [encoder.notice() for _ in ASKS] == ASKS


def usual_time(encoder, request):
    times = []
    for _ in range(101):
        began = time.monotonic()
        request(encoder)
        times.append(time.monotonic() - began)
    return statistics.median(times)


def ask_at_usual_speed():
    """Encoder a has all the broken shows, and c has none."""
    asked, other = Client("ENCODER", "a"), Client("ENCODER", "c")
    request = lambda client: client.listing("HOLES live")
    assert usual_time(asked, request) < 5 * usual_time(other, request) + 0.002


with server():
    assert Client("PRODUCER", "pat").ask("OPEN live 1 a c") == "OK"
    break_shows()
    upload_before_reading()
    ask_at_usual_speed()
