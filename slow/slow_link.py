#!/usr/bin/env python3
"""Takes over a minute to upload a piece, while a long list of asks waits to be read.

Run it in an empty folder, with the program's path in PROGRAM and a free port in PORT.
"""
import hashlib
import os
import sys
import time

sys.path.insert(0, os.path.join(os.path.dirname(os.path.abspath(__file__)), "..", "test"))
from client import Client, ask_together, piece, server

SECONDS = 90
BYTES_PER_SECOND = 125_000

with server():
    names = [f"{n:064}" for n in range(10_000)]
    ask_together("PRODUCER", "pat", [f"OPEN {name} 1 a b" for name in names], Client.ask)
    ask_together("PRODUCER", "pat", [f"CLOSE {name}" for name in names], Client.ask)
    assert Client("PRODUCER", "pat").ask("OPEN live 1 a b") == "OK"

    encoder = Client("ENCODER", "a", is_remote=True)
    data = piece("live", 0, [b"x" * (SECONDS * BYTES_PER_SECOND)], [0])
    encoder.socket.sendall(f"PIECE {len(data)} {hashlib.sha256(data).hexdigest()}\n".encode())
    for at in range(0, len(data), BYTES_PER_SECOND):
        encoder.socket.sendall(data[at : at + BYTES_PER_SECOND])
        time.sleep(1)

    assert [encoder.line() for _ in names] == [f"NEED {name} 0-0" for name in names]
    assert encoder.line() == "OK"
