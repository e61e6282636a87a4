#!/usr/bin/env python3
"""Loses real files, of the largest size, makes some that can't be read, and takes media/ away."""
import os

from client import Client, file_of, frames_in, largest_piece, piece, server, spoil


def lose_and_restore(producer, a, b):
    from_a, from_b = (largest_piece("news", 0, [0], filling=filling) for filling in (b"a", b"b"))
    assert producer.ask("OPEN news 1 a b") == "OK"
    assert (a.upload(from_a), b.upload(from_b)) == ("OK", "OK")

    spoil(from_a)
    assert a.upload(from_a) == "OK"
    spoil(from_a)
    assert producer.ask("CLOSE news") == "OK"
    assert producer.listing("SPLICES news") == ["0-0 b"]

    os.remove(file_of(from_b))
    player = Client("PRODUCER", "pat")
    assert player.ask("PLAY news") == "OK 1"
    assert b.notice() == "NEED news 0-0"
    assert a.upload(from_a) == "ERR published"
    assert [b.upload(from_b), b.upload(from_b)] == ["OK", "ERR published"]
    assert (a.notices, b.notices) == ([], ["ENOUGH news"])
    producer.expect_playback("news", 1, [frames_in(from_b)])


def cannot_read(producer, a, b):
    from_a, from_b = piece("film", 0, [b"a"], [0]), piece("film", 0, [b"b"], [0])
    assert producer.ask("OPEN film 1 a b") == "OK"
    assert (a.upload(from_a), b.upload(from_b)) == ("OK", "OK")

    file = file_of(from_a)
    os.rename(file, "aside")
    os.mkdir(file)
    assert (producer.ask("CLOSE film"), a.upload(from_a)) == ("ERR down", "ERR down")
    assert producer.ask("SPLICES film") == "ERR pending"
    assert a.listing("HOLES film") == []

    os.rmdir(file)
    os.rename("aside", file)
    assert producer.ask("CLOSE film") == "OK"
    assert producer.listing("SPLICES film") == ["0-0 a"]


def link_leads_nowhere(producer, a, b):
    from_a, from_b = piece("talk", 0, [b"a"] * 8, [0]), piece("talk", 0, [b"b"] * 8, [0])
    assert producer.ask("OPEN talk 8 a b") == "OK"
    assert (a.upload(from_a), b.upload(from_b)) == ("OK", "OK")

    file = file_of(from_a)
    os.remove(file)
    os.symlink("nowhere", file)
    assert producer.ask("CLOSE talk") == "ERR down"
    assert a.listing("HOLES talk") == []

    os.remove(file)
    assert producer.ask("CLOSE talk") == "OK"
    assert producer.listing("SPLICES talk") == ["0-7 b"]


def disk_is_away(producer, a, b):
    from_a, from_b = piece("quiz", 0, [b"a"], [0]), piece("quiz", 0, [b"b"], [0])
    assert producer.ask("OPEN quiz 1 a b") == "OK"
    assert a.upload(from_a) == "OK"

    os.rename("data/media", "aside")
    assert [producer.ask("CLOSE quiz"), a.upload(from_a), b.upload(from_b)] == ["ERR down"] * 3
    assert not os.path.exists("data/media")

    os.rename("aside", "data/media")
    assert producer.ask("CLOSE quiz") == "OK"
    assert producer.listing("SPLICES quiz") == ["0-0 a"]


with server():
    clients = Client("PRODUCER", "pat"), Client("ENCODER", "a"), Client("ENCODER", "b")
    lose_and_restore(*clients)
    cannot_read(*clients)
    link_leads_nowhere(*clients)
    disk_is_away(*clients)
