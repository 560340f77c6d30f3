#!/usr/bin/env python3
"""Reports steps to the built server once it holds 4,000 idle reports, in a new and an old rehearsal.

full-of-reports.journal.xz is data/state.0 from the last build that kept no room for a step's report.
It had been through `fill_with_idle_reports`, SPEED 1 and a restart.
"""
import lzma
import shutil
from pathlib import Path

from harness import IDLE_CUTOFF, MAX_REPORTS, MAX_STEPS
from harness import Console, check_restart, clock, restore_old_rehearsal, running_server, timed


def fill_with_idle_reports():
    for at in ["70:00", "71:00"]:
        Console("ann").command(f"ADD {at} sample")
    ivy = Console("ivy")
    ivy.command("SKIP 70:00")
    for minute in range(IDLE_CUTOFF):
        ivy.command(f"REPORT {clock(minute)} idle 1000 2000")


def check_that_a_failure_is_reported():
    with running_server():
        ivy = Console("ivy")
        assert ivy.summary.startswith("70:00 speed=0 ")
        ivy.command("REPORT 66:40 idle 1000 2000", "ERR full")
        ivy.command("REPORT 70:00 failed 320 1900", "OK\n")
        ivy.command("REPORT 66:40 idle 1000 2000", "ERR full")
        ivy.command("SKIP 70:20")
        latest = Console("ann")
        assert len(latest.rows) == IDLE_CUTOFF + 2
        assert latest.rows["70:00"].startswith("70:00 confirmed step=1 ")
        assert latest.rows["71:00"].endswith(" battery=190 free=1600 trouble=battery")

    check_restart(latest)


def check_that_every_step_is_reported():
    """Fills the plan too, and reports on all of it. The claims can't see the store's own limits."""
    first, turns = 100 * 60, MAX_STEPS - 2
    with running_server():
        ann = Console("ann")
        for index in range(0, turns, 20):
            items = ["turn 3"] * min(20, turns - index)
            ann.command(f"SEQUENCE {clock(first + index)} {', '.join(items)}")
        ann.command("ADD 9999:59 turn 3", "ERR full")

    with running_server(), timed("reporting on every step"):
        ivy = Console("ivy")
        ivy.command("SKIP 200:00")
        for minute in [71 * 60, *range(first, first + turns)]:
            ivy.command(f"REPORT {clock(minute)} {['done', 'failed'][minute % 2]} 900 2000", "OK\n")

    with running_server():
        rows = Console("ann").rows.values()
        assert sum(" confirmed " in row for row in rows) == MAX_REPORTS


with running_server():
    fill_with_idle_reports()
check_that_a_failure_is_reported()

shutil.rmtree("data")
journal = Path(__file__).with_name("full-of-reports.journal.xz").read_bytes()
restore_old_rehearsal(lzma.decompress(journal), "state.0")
check_that_a_failure_is_reported()
check_that_every_step_is_reported()
