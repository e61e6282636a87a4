#!/usr/bin/env python3
"""Plays shows of several shapes to crowds that don't fit in memory. Each player gets all or nothing.

The players close their sending sides, so the server refuses them at once instead of waiting.
"""
import socket
import time
from concurrent.futures import ThreadPoolExecutor

from client import Client, framed, piece, server

# Each show is one piece, whose memory goes mostly on its bytes, its frames or its fresh points.
SHOWS = {
    "bytes": ([b"x" * (1 << 20)] * 63, [0]),
    "frames": ([b"x"] * 8_000_000, [0]),
    "points": ([b""] * 4_000_000, range(4_000_000)),
}


def ask_to_play(player, show):
    """The reply to an earlier request has to come first."""
    player.socket.sendall(f"STATUS {show}\nPLAY {show}\n".encode())
    player.socket.shutdown(socket.SHUT_WR)
    assert player.line() == "OK published"
    return player.line()


def play_to_crowd(show, count):
    frames, _ = SHOWS[show]
    body = framed(frames)

    def play(player):
        reply = ask_to_play(player, show)
        if reply == "ERR busy":
            return False

        assert reply == f"OK {len(frames)}"
        for at in range(0, len(body), 4 << 20):
            chunk = body[at : at + (4 << 20)]
            assert player.input.read(len(chunk)) == chunk, "it was cut off"
            time.sleep(0.1)
        return True

    with ThreadPoolExecutor(count) as pool:
        return sum(pool.map(play, [Client("PRODUCER", "pat") for _ in range(count)]))


with server():
    producer = Client("PRODUCER", "pat")
    for show, (frames, fresh) in SHOWS.items():
        assert producer.ask(f"OPEN {show} {len(frames)} a b") == "OK"
        assert Client("ENCODER", "a").upload(piece(show, 0, frames, fresh)) == "OK"
        assert producer.ask(f"CLOSE {show}") == "OK"

for megabytes in [128, 256, 512]:
    for show in SHOWS:
        with server(memory=f"{megabytes}M"):
            served = play_to_crowd(show, 8)
            print(f"{megabytes} MB, {show}: {served} of 8", flush=True)
            assert served > 0 or megabytes < 512
