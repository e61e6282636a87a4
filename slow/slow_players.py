#!/usr/bin/env python3
"""Plays a large piece to more slow players than the server has the memory for. It takes two minutes.

Run it in an empty folder, with the program's path in PROGRAM and a free port in PORT.
"""
import os
import sys
import time
from concurrent.futures import ThreadPoolExecutor

sys.path.insert(0, os.path.join(os.path.dirname(os.path.abspath(__file__)), "..", "test"))
from client import Client, framed, piece, server

FRAMES = [bytes([n]) * (1 << 20) for n in range(63)]


def play(player):
    reply = player.ask("PLAY news")
    if reply != "ERR busy":
        assert reply == "OK 63"
        for frame in FRAMES:
            assert player.input.read(4 + len(frame)) == framed([frame]), "it was cut off"
            time.sleep(1)
    return reply


with server(memory="512M"):
    producer = Client("PRODUCER", "pat")
    assert producer.ask("OPEN news 63 a b") == "OK"
    assert Client("ENCODER", "a").upload(piece("news", 0, FRAMES, [0])) == "OK"
    assert producer.ask("CLOSE news") == "OK"

    with ThreadPoolExecutor(8) as pool:
        replies = list(pool.map(play, [Client("PRODUCER", "pat") for _ in range(8)]))
    print(sorted(replies))
    assert "OK 63" in replies
