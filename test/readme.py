#!/usr/bin/env python3
"""Plays README.md's examples on the built server, and expects exactly the lines that it shows."""
import re
import socket
from pathlib import Path

from harness import PORT, running_server

# A line that someone types, and the lines below it up to the next such line.
EXCHANGE = re.compile(r"^    (ann|ivy)> (.*\n)((?:    [A-Z].*\n)*)", re.MULTILINE)

exchanges = EXCHANGE.findall((Path(__file__).parent.parent / "README.md").read_text())
assert exchanges, "README.md has no examples"

with running_server():
    consoles = {}
    for name, typed, shown in exchanges:
        is_signing_in = name not in consoles
        if is_signing_in:
            consoles[name] = socket.create_connection(("127.0.0.1", PORT), timeout=60).makefile("rw")
        consoles[name].write(typed)
        consoles[name].flush()

        reply, *update = [line.lstrip() for line in shown.splitlines(keepends=True)]
        assert (line := consoles[name].readline()) == reply, (typed, line)
        for watcher in [name] if is_signing_in else consoles:
            for expected in update:
                assert (line := consoles[watcher].readline()) == expected, (typed, watcher, line)
