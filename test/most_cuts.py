#!/usr/bin/env python3
"""Makes the most cuts: in the largest pieces, which mustn't be read for each splice, and by SALVAGE."""
from client import Client, ask_together, framed, piece, server, timed

SECONDS = 60  # No request may take this long.
CUTS = 10_000
STEP = 500  # The last frame of each 500 is cut.
FRAMES = (CUTS + 1) * STEP
FIRSTS = range(0, FRAMES, STEP)
KEPT = [(first, first + STEP - 2) for first in FIRSTS[:-1]] + [(FIRSTS[-1], FRAMES - 1)]
CUT = [f"{first - 1}-{first - 1}" for first in FIRSTS[1:]]


def whole_feed(show, encoder, stretches):
    """Returns a piece of nearly 64 MiB, in which all the frames of some stretches are fresh."""
    fresh = [n for first, last in stretches for n in range(first, last + 1)]
    return piece(show, 0, [encoder.encode() * 5] * FRAMES, fresh)


def expect_show(producer, show, feeds):
    """Each kept stretch is from the next of these feeds in turn."""
    splices = [(first, last, feeds[n % len(feeds)]) for n, (first, last) in enumerate(KEPT)]
    assert producer.listing(f"SPLICES {show}") == [f"{a}-{b} {feed}" for a, b, feed in splices]
    chunks = [framed([feed.encode() * 5]) * (last - first + 1) for first, last, feed in splices]
    timed(f"PLAY {show}", lambda: producer.expect_playback(show, FRAMES - CUTS, chunks), SECONDS)


def switch_at_each_cut(producer):
    assert producer.ask(f"OPEN news {FRAMES} a b") == "OK"
    for n, encoder in enumerate("ab"):
        assert Client("ENCODER", encoder).upload(whole_feed("news", encoder, KEPT[n::2])) == "OK"

    for at in range(0, CUTS, 200):
        assert producer.ask(f"CUT news {' '.join(CUT[at : at + 200])}") == "OK"
    assert producer.ask("CUT news 5-5") == "ERR full"
    assert producer.listing("CUTS news") == CUT
    assert timed("CLOSE news", lambda: producer.ask("CLOSE news"), SECONDS) == "OK"
    expect_show(producer, "news", "ab")


def salvage_each_break(producer):
    def upload(client, stretch):
        first, last = stretch
        return client.upload(piece("film", first, [b"ccccc"] * (last - first + 1), [first]))

    assert producer.ask(f"OPEN film {FRAMES} c d") == "OK"
    assert set(ask_together("ENCODER", "c", KEPT, upload)) == {"OK"}
    assert producer.ask("CLOSE film") == "OK"
    assert producer.ask(f"SALVAGE film {CUTS - 1}") == "ERR broken"
    assert timed("SALVAGE film", lambda: producer.listing(f"SALVAGE film {CUTS}"), SECONDS) == CUT
    expect_show(producer, "film", "c")


with server():
    switch_at_each_cut(Client("PRODUCER", "pat"))
    salvage_each_break(Client("PRODUCER", "pat"))
