#!/usr/bin/env python3
"""Breaks a player's link at many moments, for good or for 15 seconds. It takes seven minutes:

    stet build && PROGRAM=tmp/main slow/links.py

The system times a quiet link and a busy one differently, so the cases vary how long the link was
quiet before it broke, and when it's first sent something afterwards.
"""
import pathlib
import socket
import sys
import time

sys.path.append(str(pathlib.Path(__file__).resolve().parent.parent / "test"))
from dead_link import NOTICE, after_round_1, run_side_by_side

SO_DETACH_FILTER = 27

# What Lion sends last. It reads nothing more, so the replies to `dancers` fill its buffer.
LAST_INPUTS = {
    "nothing": "",
    "part of a line": "queue 1",
    "part of a long say": "say " + "x" * 300,
    "more than it reads": "dancers\n" * 50,
    "far more than it reads": "dancers\n" * 3000,
}


def dead_link_holds_nobody_up(last_input, quiet_for, first_sent_at):
    with after_round_1() as (lion, tiger):
        tiger.send("ready\n")
        lion.read_until("Waiting for Lion.")
        lion.send(LAST_INPUTS[last_input])
        time.sleep(quiet_for)
        lion.lose_link()
        died = time.monotonic()
        try:
            tiger.read_until(NOTICE, within=first_sent_at)
        except AssertionError:
            tiger.send("say Hello?\n")
            tiger.read_until(NOTICE, within=died + 90 - time.monotonic())

        noticed = time.monotonic()
        tiger.read_until("round 2 of 16", within=died + 210 - noticed)
        waited = time.monotonic() - noticed
        assert 119 < waited < 121, f"the street waited {waited:.0f}s"
        tiger.send("ready\n")
        tiger.read_until("round 3 of 16")


def short_outage_ends_nothing(quiet_for, first_sent_at):
    with after_round_1() as (lion, tiger):
        time.sleep(quiet_for)
        lion.lose_link()
        for second in range(60):
            if second == first_sent_at:
                tiger.send("say Hello?\n")
            if second == 15:
                lion.socket.setsockopt(socket.SOL_SOCKET, SO_DETACH_FILTER, 0)
            time.sleep(1)

        lion.read_until("Tiger on the mike: Hello?\n")
        time.sleep(300)  # Nor does typing nothing.
        tiger.send("ready\n")
        assert NOTICE not in tiger.read_until("Waiting for Lion."), "Lion was taken for lost"
        lion.send("ready\n")
        lion.read_until("round 2 of 16")


run_side_by_side(
    [(dead_link_holds_nobody_up, "nothing", 0, at) for at in range(0, 90, 2)]
    + [
        (dead_link_holds_nobody_up, last_input, quiet_for, at)
        for last_input in LAST_INPUTS
        for quiet_for in (1, 9, 25)
        for at in (0, 30, 89)
    ]
    + [
        (short_outage_ends_nothing, quiet_for, at)
        for quiet_for in (0, 4, 9, 14, 19, 29)
        for at in (0, 1, 7, 14, 59)
    ]
)
