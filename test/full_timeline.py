#!/usr/bin/env python3
"""Runs the built server with a full timeline and many consoles, kills it, and starts it again."""
import os

from harness import IDLE_CUTOFF, MAX_REPORTS, MAX_STEPS, WATCHERS
from harness import Console, clock, restarted_server, running_server, timed


def fill_timeline():
    """Adds turns that use just what the sun gives, so each prediction depends on all before it."""
    ann, ivy = Console("ann"), Console("ivy")
    first_step = IDLE_CUTOFF + 100
    ivy.command(f"SKIP {clock(IDLE_CUTOFF + 20)}")
    for minute in range(IDLE_CUTOFF):
        ivy.command(f"REPORT {clock(minute)} idle 500 2000")
    ann.read_until(lambda: len(ann.rows) == IDLE_CUTOFF)
    for minute in range(first_step, first_step + MAX_STEPS):
        ann.command(f"ADD {clock(minute)} turn 6")
    ann.command("ADD 9999:59 sample", "ERR full")
    ivy.command(f"REPORT {clock(IDLE_CUTOFF)} idle 1 1", "ERR full")


with running_server() as server:
    with timed("filling the timeline"):
        fill_timeline()
    with timed(f"signing in {WATCHERS} consoles"):
        watchers = [Console("ann") for _ in range(WATCHERS)]

    ann, ivy = Console("ann"), Console("ivy")
    with timed("an edit that changes every prediction"):
        ann.command("MOVE 1 9999:59")
    with timed("showing it on every console"):
        for watcher in watchers:
            watcher.read_until(lambda: "9999:59" in watcher.rows)
    with timed("twenty small edits"):
        for minute in range(20):
            ann.command(f"MOVE 1 9999:{minute:02}")

    ivy.command(f"SKIP {clock(IDLE_CUTOFF + 90)}")
    with timed("two delays that are refused, and one that sends steps"):
        ivy.command("DELAY 0:01", "ERR sent")
        ivy.command("DELAY 9999:59", "ERR confirmed")
        ivy.command("DELAY 0:40")
    ann.command("DROP 31", "ERR too-late")

    ivy.command("SPEED 3600")
    ivy.read_until(lambda: " sent " in ivy.rows[clock(IDLE_CUTOFF + 150)])
    ivy.command("SPEED 0")
    latest = Console("ann")
    assert len(latest.rows) == MAX_REPORTS
    for watcher in watchers:
        watcher.read_until(lambda: watcher.summary == latest.summary)
        assert watcher.rows == latest.rows
    os.system(f"grep VmHWM /proc/{server.pid}/status")

with restarted_server(latest) as (server, restored):
    server.terminate()
    assert restored.read() == "BYE the server is stopping\n"
    assert server.wait(10) == 0
