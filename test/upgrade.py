#!/usr/bin/env python3
"""Opens a rehearsal that was saved before there were sequences, and carries on with it.

The last build without them wrote before-sequences.journal, as data/state.1, and was then killed.
The zeros that padded it have been cut off. It had dropped step 4, and a report was on its way.
"""
from pathlib import Path

from harness import Console, check_restart, restore_old_rehearsal, running_server

PADDED_SIZE = 69632  # in bytes, before the zeros were cut off

journal = Path(__file__).with_name("before-sequences.journal").read_bytes()
restore_old_rehearsal(journal.ljust(PADDED_SIZE, b"\0"), "state.1")

with running_server():
    ann, ivy = Console("ann"), Console("ivy")
    assert list(ann.rows.values()) == [
        "0:30 confirmed step=1 by=ann action=sample outcome=failed reported battery=320 free=1900",
        "1:00 sent step=2 by=ann action=photo:5 predicted battery=370 free=1900",
        "1:30 editable step=3 by=ann action=sample predicted battery=180 free=1600 trouble=battery",
    ]
    assert ann.summary == (
        "0:50 speed=0 delay=0:20 sent-through=1:10 predicted battery=360 free=2000"
        " trouble-sent=0 trouble-editable=1"
    )

    ivy.command("DELAY 0:09", "ERR sent")
    ivy.command("DELAY 0:21", "ERR confirmed")
    ann.command("MOVE 3 3:00")
    ann.command("SEQUENCE 5:00 turn 3, wait 1, turn 3", "OK 5\n")
    ivy.command("SKIP 1:05")
    ivy.read_until(lambda: "0:45" in ivy.rows)
    ivy.command("DELAY 0:10")
    latest = Console("ann")
    assert latest.rows["0:45"] == "0:45 confirmed outcome=idle reported battery=900 free=2000"
    assert latest.rows["5:02"].startswith("5:02 editable step=6 sequence=5 ")

check_restart(latest)
