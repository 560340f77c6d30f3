#!/usr/bin/env python3
"""Runs the built server with a full timeline and many consoles, kills it, and starts it again."""
import os
import resource
import socket
import subprocess

from harness import COMMAND, IDLE_CUTOFF, MAX_REPORTS, MAX_STEPS, PORT, TOKENS, WATCHERS
from harness import Console, clock, environment, restarted_server, running_server, timed


def check_bad_settings():
    for tokens in [{"ann": TOKENS["ann"]}, {**TOKENS, "a b": "ab-0123456789abcdef"}]:
        result = subprocess.run(COMMAND, env=environment(tokens), capture_output=True, timeout=20)
        assert result.returncode == 2, result


def check_full_server():
    """With few files to spare, a newcomer is turned away and those who are in can go on."""
    with running_server(preexec_fn=lambda: resource.setrlimit(resource.RLIMIT_NOFILE, (64, 64))):
        ann, others = Console("ann"), []
        while True:
            others.append(socket.create_connection(("127.0.0.1", PORT), timeout=60))
            others[-1].sendall(f"LOGIN {TOKENS['ann']}\n".encode())
            if (reply := others[-1].makefile().readline()) != "OK ann planner\n":
                break
        assert reply == "BYE the server is full\n", reply
        ann.command("DROP 1", "ERR missing")


def fill_timeline():
    """Adds turns that use just what the sun gives, so each prediction depends on all before it."""
    ann, ivy = Console("ann"), Console("ivy")
    first_step = IDLE_CUTOFF + 100
    ivy.command(f"SKIP {clock(IDLE_CUTOFF + 20)}")
    for minute in range(IDLE_CUTOFF):
        ivy.command(f"REPORT {clock(minute)} idle 500 2000")
    ann.read_until(lambda: len(ann.rows) == IDLE_CUTOFF)
    for minute in range(first_step, first_step + MAX_STEPS):
        ann.command(f"ADD {clock(minute)} turn 6")
    ann.command("ADD 9999:59 sample", "ERR full")
    ivy.command(f"REPORT {clock(IDLE_CUTOFF)} idle 1 1", "ERR full")


check_bad_settings()
check_full_server()
with running_server() as server:
    with timed("filling the timeline"):
        fill_timeline()
    with timed(f"signing in {WATCHERS} consoles"):
        watchers = [Console("ann") for _ in range(WATCHERS)]

    ann, ivy = Console("ann"), Console("ivy")
    with timed("an edit that changes every prediction"):
        ann.command("MOVE 1 9999:59")
    with timed("showing it on every console"):
        for watcher in watchers:
            watcher.read_until(lambda: "9999:59" in watcher.rows)
    with timed("twenty small edits"):
        for minute in range(20):
            ann.command(f"MOVE 1 9999:{minute:02}")

    ivy.command(f"SKIP {clock(IDLE_CUTOFF + 90)}")
    with timed("two delays that are refused, and one that sends steps"):
        ivy.command("DELAY 0:01", "ERR sent")
        ivy.command("DELAY 9999:59", "ERR confirmed")
        ivy.command("DELAY 0:40")
    ann.command("DROP 31", "ERR too-late")

    ivy.command("SPEED 3600")
    ivy.read_until(lambda: " sent " in ivy.rows[clock(IDLE_CUTOFF + 150)])
    ivy.command("SPEED 0")
    latest = Console("ann")
    assert len(latest.rows) == MAX_REPORTS
    for watcher in watchers:
        watcher.read_until(lambda: watcher.summary == latest.summary)
        assert watcher.rows == latest.rows
    os.system(f"grep VmHWM /proc/{server.pid}/status")

with restarted_server(latest) as (server, restored):
    server.terminate()
    assert restored.read() == "BYE the server is stopping\n"
    assert server.wait(10) == 0
