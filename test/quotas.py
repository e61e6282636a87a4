#!/usr/bin/env python3
"""Takes the built server up to its real quotas, of shows and of a feed's pieces."""
from client import CONNECTIONS, Client, ask_together, frames_in, news_piece, server

SHOWS = 100_000
PIECES = 100_000


def fill_a_feed():
    """A piece counts once for each hole that it fills, so half the quota and one piece go over."""
    producer, encoder = Client("PRODUCER", "pat"), Client("ENCODER", "a")
    length = PIECES + 1
    assert producer.ask(f"OPEN news {length} a b") == "OK"
    odd = [news_piece(n, n, [], b"x") for n in range(1, length, 2)]
    assert set(ask_together("ENCODER", "a", odd, Client.upload)) == {"OK"}

    whole = news_piece(0, length - 1, [0], b"x")
    assert encoder.upload(whole) == "ERR full"
    assert encoder.listing("HOLES news") == [f"{n}-{n}" for n in range(0, length, 2)]

    assert encoder.upload(news_piece(0, 2, [0], b"x")) == "OK"
    assert Client("ENCODER", "b").upload(whole) == "OK"
    assert producer.ask("CLOSE news") == "OK"
    producer.expect_playback("news", length, [frames_in(whole)])


def fill_the_server():
    """The producers race for the last places, of which "news" has taken one."""
    requests = [f"OPEN show-{n} 1 a b" for n in range(SHOWS + CONNECTIONS)]
    replies = ask_together("PRODUCER", "pat", requests, Client.ask)
    assert (replies.count("OK"), replies.count("ERR full")) == (SHOWS - 1, CONNECTIONS + 1)


def make_room():
    producer = Client("PRODUCER", "pat")
    assert producer.ask("OPEN film 1 a b") == "ERR full"
    assert producer.ask("OPEN news 1 a b") == "ERR exists"
    assert producer.ask("DELETE show-0") == "OK"
    assert producer.ask("OPEN film 1 a b") == "OK"
    assert producer.ask("OPEN show-0 1 a b") == "ERR full"
    assert len(producer.listing("SHOWS")) == SHOWS


with server():
    fill_a_feed()
    fill_the_server()

with server():
    make_room()
