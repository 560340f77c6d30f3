#!/usr/bin/env python3
"""Fills the built server with the longest sequences, and edits and sends them before many consoles."""
from harness import MAX_STEPS, WATCHERS, Console, clock, restarted_server, running_server, timed

ITEMS = " , wait 60 , ".join(["turn -180"] * 20)
LENGTH = 19 * 61 + 1  # in minutes
FIRST, LAST_MINUTE = 100, 9999 * 60 + 59

with running_server():
    ann, ivy = Console("ann"), Console("ivy")
    with timed("filling the timeline"):
        for index in range(MAX_STEPS // 20):
            first = clock(FIRST + index * LENGTH)
            ann.command(f"SEQUENCE {first} {ITEMS}", f"OK {index * 20 + 1}\n")
    ann.command("SEQUENCE 9000:00 turn 3, turn 3", "ERR full")
    ann.command(f"ADD {clock(FIRST + 100 * LENGTH - 2)} turn 3", "ERR taken sequence 1981 ")
    watchers = [Console("ann") for _ in range(WATCHERS)]

    with timed("moving a sequence"):
        ann.command("MOVE 2000 9999:59")
    with timed("dropping one"):
        ann.command("DROP 1970")
    with timed("adding one"):
        ann.command(f"SEQUENCE 9000:00 {ITEMS}", "OK 2001\n")
    with timed("sending half of them, and showing it on every console"):
        ivy.command(f"SKIP {clock(FIRST + 50 * LENGTH - 20)}")
        sent_through = f" sent-through={clock(FIRST + 51 * LENGTH - 1)} "
        for watcher in watchers:
            watcher.read_until(lambda: sent_through in watcher.summary)

    ann.command("DROP 1020", "ERR too-late")
    latest = Console("ann")
    assert len(latest.rows) == MAX_STEPS
    assert sum(" sent " in row for row in latest.rows.values()) == 51 * 20
    assert " step=1981 sequence=1981 " in latest.rows[clock(LAST_MINUTE - LENGTH + 1)]
    assert all(watcher.rows == latest.rows for watcher in watchers)

with restarted_server(latest):
    ivy, watchers = Console("ivy"), [Console("ann") for _ in range(WATCHERS)]
    with timed("sending the rest by the longest delay, and showing it on every console"):
        ivy.command("DELAY 9999:59")
        for watcher in watchers:
            watcher.read_until(lambda: " delay=9999:59 " in watcher.summary)
    for watcher in watchers:
        assert sum(" sent " in row for row in watcher.rows.values()) == MAX_STEPS
    ivy.command("DELAY 0:20", f"ERR sent the step at {clock(LAST_MINUTE - LENGTH + 1)} ")
