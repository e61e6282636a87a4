"""Starts the built server and speaks its protocol, for the scripts in test/ and slow/.

A script runs in an empty folder, with the program's path in PROGRAM and a free port in PORT.
"""
import contextlib
import glob
import hashlib
import os
import socket
import struct
import subprocess
import time
from concurrent.futures import ThreadPoolExecutor

PORT = int(os.environ["PORT"])
ENCODERS = "abcdefghijklmnop"
CONNECTIONS = 32
MAX_PIECE_SIZE = 64 << 20


def token(name):
    return f"the-secret-token-of-{name}"


@contextlib.contextmanager
def server(memory=None):
    """Runs the server on ./data, and kills it at the end if it's still running."""
    env = dict(
        os.environ,
        PRODUCER_TOKENS=f"pat:{token('pat')}",
        ENCODER_TOKENS=",".join(f"{name}:{token(name)}" for name in ENCODERS),
    )
    if memory:
        env["STET_MEMORY"] = memory
    command = [os.environ["PROGRAM"], "--listen", f"127.0.0.1:{PORT}", "--data", "data"]
    process = subprocess.Popen(command, env=env, stdout=subprocess.PIPE)
    try:
        assert process.stdout.readline().startswith(b"listening on")
        yield process
    finally:
        process.kill()
        process.wait()


def framed(frames):
    return b"".join(struct.pack(">I", len(frame)) + frame for frame in frames)


def piece(show, first, frames, fresh):
    label = " ".join([show, f"{first}-{first + len(frames) - 1}", *map(str, fresh)])
    return label.encode() + b"\n" + framed(frames)


def news_piece(first, last, fresh, frame=b""):
    """Returns a piece of the show "news", whose frames are all alike."""
    return piece("news", first, [frame] * (last - first + 1), fresh)


def largest_piece(show, first, fresh, count=1, filling=b"x"):
    """Returns a piece of exactly the largest size. All of its frames but the last are empty."""
    frames = [b""] * count
    frames[-1] = filling * (MAX_PIECE_SIZE - len(piece(show, first, frames, fresh)))
    return piece(show, first, frames, fresh)


def frames_in(data):
    """Returns a piece without its label, which is what PLAY sends of it."""
    return data.partition(b"\n")[2]


def needed_span(notice):
    """Returns the first and last frames that a NEED line about "news" asks for."""
    return tuple(map(int, notice.removeprefix("NEED news ").split("-")))


def file_of(data):
    [file] = glob.glob(f"data/media/*/{hashlib.sha256(data).hexdigest()}")
    return file


def spoil(data):
    """Changes the last byte of a piece's file."""
    with open(file_of(data), "r+b") as file:
        file.seek(-1, os.SEEK_END)
        file.write(bytes([data[-1] ^ 1]))


class Client:
    def __init__(self, role, name, is_remote=False):
        """A remote client has a network's small packets and buffers, and not loopback's."""
        self.socket = socket.socket()
        if is_remote:
            self.socket.setsockopt(socket.IPPROTO_TCP, socket.TCP_MAXSEG, 1_400)
            self.socket.setsockopt(socket.SOL_SOCKET, socket.SO_RCVBUF, 64 << 10)
        self.socket.settimeout(600)
        self.socket.connect(("127.0.0.1", PORT))
        self.input = self.socket.makefile("rb")
        self.notices = []
        assert self.ask(f"{role} {token(name)}") == "OK"

    def line(self):
        line = self.input.readline()
        assert line.endswith(b"\n"), "the server closed the connection"
        return line[:-1].decode()

    def ask(self, request, body=b""):
        """Returns the reply, and keeps any notices that come before it."""
        self.socket.sendall(request.encode() + b"\n" + body)
        while (line := self.line()).startswith(("NEED ", "ENOUGH ")):
            self.notices.append(line)
        return line

    def notice(self):
        return self.notices.pop(0) if self.notices else self.line()

    def listing(self, request):
        status, count = self.ask(request).split()
        assert status == "OK", count
        return [self.line() for _ in range(int(count))]

    def upload(self, data):
        return self.ask(f"PIECE {len(data)} {hashlib.sha256(data).hexdigest()}", data)

    def expect_playback(self, show, frame_count, chunks):
        assert self.ask(f"PLAY {show}") == f"OK {frame_count}"
        for chunk in chunks:
            assert self.input.read(len(chunk)) == chunk
        assert self.ask(f"STATUS {show}") == "OK published", "something followed the last frame"


def ask_together(role, name, items, request):
    """Makes a request for each item, on many connections at once, and returns all the replies."""

    def ask_share(share):
        client = Client(role, name)
        return [request(client, item) for item in items[share::CONNECTIONS]]

    with ThreadPoolExecutor(CONNECTIONS) as pool:
        return [reply for replies in pool.map(ask_share, range(CONNECTIONS)) for reply in replies]


def timed(name, work, limit=None):
    """Prints how long the work took, which has to be under any limit, and returns its result."""
    began = time.monotonic()
    result = work()
    seconds = time.monotonic() - began
    print(f"{name}: {seconds:.2f} s", flush=True)
    assert limit is None or seconds < limit, name
    return result
