#!/usr/bin/env python3
"""Records a broken show from two encoders at once, kills the server, and then repairs the show."""
from concurrent.futures import ThreadPoolExecutor

from client import Client, framed, piece, server

# Ten minutes at 30 frames a second. Each encoder has its own size of segment, begins each segment
# with a fresh point, and loses the segments that have these frames. Both lose frame 9000.
FRAMES = 18_000
SEGMENT = {"a": 60, "b": 75}
LOST = {"a": [1_000, 9_000, 15_000], "b": [5_000, 9_000, 12_000]}


def frame(encoder, number):
    return f"{encoder}{number:07}".encode() * 128


def segment(encoder, first):
    numbers = range(first, first + SEGMENT[encoder])
    return piece("news", first, [frame(encoder, number) for number in numbers], [first])


def record(encoder):
    client, size = Client("ENCODER", encoder), SEGMENT[encoder]
    for first in range(0, FRAMES, size):
        if all(lost // size != first // size for lost in LOST[encoder]):
            assert client.upload(segment(encoder, first)) == "OK"
    assert client.ask("DONE news") == "OK"
    return client.notice()


def record_broken_show():
    assert Client("PRODUCER", "pat").ask(f"OPEN news {FRAMES} a b") == "OK"
    with ThreadPoolExecutor() as pool:
        assert list(pool.map(record, "ab")) == ["NEED news 9000-9059"] * 2


def repair_and_play():
    encoder, producer = Client("ENCODER", "b"), Client("PRODUCER", "pat")

    # Feed a can be entered at 9060, so b is asked for less than the whole segment that it sends.
    assert encoder.notice() == "NEED news 9000-9059"
    assert encoder.upload(segment("b", 9_000)) == "OK"
    assert encoder.notice() == "ENOUGH news"

    splices = [(0, 1019, "b"), (1020, 5024, "a"), (5025, 9059, "b"), (9060, 12074, "a")]
    splices.append((12075, 17999, "b"))
    assert producer.listing("SPLICES news") == [f"{a}-{b} {feed}" for a, b, feed in splices]
    frames = [frame(feed, n) for first, last, feed in splices for n in range(first, last + 1)]
    producer.expect_playback("news", FRAMES, [framed(frames)])


with server():
    record_broken_show()

with server() as process:
    repair_and_play()
    process.terminate()
    assert process.wait(timeout=20) == 0
