#!/usr/bin/env python3
"""Takes the built server up to its real quotas, of shows and of a feed's pieces."""
from client import CONNECTIONS, Client, ask_together, framed, piece, server

SHOWS = 100_000
PIECES = 100_000


def frames(first, count):
    return piece("news", first, [b"x"] * count, [0] if first == 0 else [])


def fill_a_feed():
    """A piece counts once for each hole that it fills, so half the quota and one piece go over."""
    producer, encoder = Client("PRODUCER", "pat"), Client("ENCODER", "a")
    length = PIECES + 1
    assert producer.ask(f"OPEN news {length} a b") == "OK"
    odd = range(1, length, 2)
    replies = ask_together("ENCODER", "a", odd, lambda client, n: client.upload(frames(n, 1)))
    assert set(replies) == {"OK"}

    assert encoder.upload(frames(0, length)) == "ERR full"
    assert encoder.listing("HOLES news") == [f"{n}-{n}" for n in range(0, length, 2)]

    assert encoder.upload(frames(0, 3)) == "OK"
    assert Client("ENCODER", "b").upload(frames(0, length)) == "OK"
    assert producer.ask("CLOSE news") == "OK"
    producer.expect_playback("news", length, [framed([b"x"] * length)])


def fill_the_server():
    """The producers race for the last places, of which "news" has taken one."""
    requests = [f"OPEN show-{n} 1 a b" for n in range(SHOWS + CONNECTIONS)]
    replies = ask_together("PRODUCER", "pat", requests, Client.ask)
    assert (replies.count("OK"), replies.count("ERR full")) == (SHOWS - 1, CONNECTIONS + 1)


def make_room():
    producer = Client("PRODUCER", "pat")
    assert producer.ask("OPEN film 1 a b") == "ERR full"
    assert producer.ask("OPEN news 1 a b") == "ERR exists"
    assert producer.ask("DELETE show-0") == "OK"
    assert producer.ask("OPEN film 1 a b") == "OK"
    assert producer.ask("OPEN show-0 1 a b") == "ERR full"
    assert len(producer.listing("SHOWS")) == SHOWS


with server():
    fill_a_feed()
    fill_the_server()

with server():
    make_room()
