#!/usr/bin/env python3
"""Uploads, plays and deletes the longest show, as one piece of the largest size, and shuts down."""
from client import Client, frames_in, largest_piece, server

FRAMES = 10_000_000

with server() as process:
    encoder, producer = Client("ENCODER", "a"), Client("PRODUCER", "pat")
    assert producer.ask(f"OPEN long {FRAMES} a b") == "OK"

    whole = largest_piece("long", 0, [0], count=FRAMES)
    assert encoder.upload(whole) == "OK"
    assert encoder.upload(whole) == "OK"
    assert producer.ask("CLOSE long") == "OK"
    producer.expect_playback("long", FRAMES, [frames_in(whole)])
    assert producer.ask("DELETE long") == "OK"

    process.terminate()
    assert process.wait(timeout=20) == 0
