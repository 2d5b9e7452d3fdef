#!/usr/bin/env python3
"""Kills a player's link to the built server, whose path is in PROGRAM.

Only real sockets can show this, since it's the system that notices a dead link.
"""
import contextlib
import ctypes
import os
import socket
import struct
import subprocess
import sys
import time
from concurrent.futures import ThreadPoolExecutor

SO_ATTACH_FILTER = 26
NOTICE = "Lion's selector has stepped away.\n"


class Client:
    def __init__(self, port):
        self.socket = socket.create_connection(("127.0.0.1", port))
        self.unread = ""

    def send(self, text):
        self.socket.sendall(text.encode())

    def read_until(self, words, within=10):
        """Returns what comes before `words`, which have to arrive within that many seconds."""
        deadline = time.monotonic() + within
        while words not in self.unread:
            self.socket.settimeout(max(deadline - time.monotonic(), 0.001))
            try:
                more = self.socket.recv(65536)
            except TimeoutError:
                raise AssertionError(f"no {words!r} within {within:.0f}s") from None
            assert more, f"the connection closed before {words!r}"
            self.unread += more.decode()
        before, _, self.unread = self.unread.partition(words)
        return before

    def lose_link(self):
        """Has this one socket ignore every packet, so that it acknowledges nothing."""
        drop_all = ctypes.create_string_buffer(struct.pack("HBBI", 6, 0, 0, 0))  # BPF's `ret #0`
        program = struct.pack("HP", 1, ctypes.addressof(drop_all))
        self.socket.setsockopt(socket.SOL_SOCKET, SO_ATTACH_FILTER, program)


@contextlib.contextmanager
def after_round_1():
    """Starts a server, and gives Lion and Tiger once they've played its first round."""
    options = "--listen 127.0.0.1:0 --seed 7 --residents 0 --round 10m".split()
    command = [os.environ["PROGRAM"], *options]
    with subprocess.Popen(command, stdout=subprocess.PIPE, stderr=subprocess.DEVNULL) as server:
        try:
            port = int(server.stdout.readline().split(b":")[-1])
            lion, tiger = Client(port), Client(port)
            lion.send("join Lion\nqueue 1 2 7 8\n")
            lion.read_until("Queue: 1 2 7 8.")
            tiger.send("join Tiger\nready\n")
            tiger.read_until("Waiting for Lion.")
            lion.send("ready\n")
            for player in lion, tiger:
                player.read_until("Next: round 2")
                player.read_until("Queue: ")
            yield lion, tiger
        finally:
            server.kill()


def run_side_by_side(cases):
    """Each case is a function and its arguments. Exits with 1 if any of them fails."""
    with ThreadPoolExecutor(len(cases)) as pool:
        runs = [pool.submit(*case) for case in cases]
    failures = [(case, run.exception()) for case, run in zip(cases, runs) if run.exception()]
    for (function, *arguments), why in failures:
        print(f"{function.__name__}{arguments}: {why!r}")
    print(f"{len(failures)} of {len(cases)} cases failed")
    sys.exit(1 if failures else 0)


def dead_link_is_noticed(tiger_types):
    with after_round_1() as (lion, tiger):
        lion.lose_link()
        tiger.send(tiger_types)
        tiger.read_until(NOTICE, within=90)


if __name__ == "__main__":
    if sys.platform == "linux":
        run_side_by_side([(dead_link_is_noticed, "ready\n"), (dead_link_is_noticed, "")])
    else:
        with open(os.environ["SKIP_FILE"], "w") as reason:
            reason.write("socket filters need Linux")
