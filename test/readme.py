#!/usr/bin/env python3
"""Plays README.md's examples on the built server, and expects exactly the lines that it shows."""
import re
import socket
from pathlib import Path

from harness import PORT, running_server

# A line that someone types, and the lines below it up to the next such line.
EXCHANGE = re.compile(r"^    (ann|ivy)> (.*\n)((?:    [A-Z].*\n)*)", re.MULTILINE)

exchanges = EXCHANGE.findall((Path(__file__).parent.parent / "README.md").read_text())
assert exchanges, "README.md has no examples"

with running_server() as server:
    sockets, screens = {}, {}
    for name, typed, shown in exchanges:
        is_signing_in = name not in sockets
        if is_signing_in:
            sockets[name] = socket.create_connection(("127.0.0.1", PORT), timeout=60)
            screens[name] = sockets[name].makefile()
        sockets[name].sendall(typed.encode())

        reply, *update = [line.lstrip() for line in shown.splitlines(keepends=True)]
        assert (line := screens[name].readline()) == reply, (typed, line)
        for watcher in [name] if is_signing_in else screens:
            for expected in update:
                assert (line := screens[watcher].readline()) == expected, (typed, watcher, line)

    # Nothing more was sent after the last example.
    server.terminate()
    for screen in screens.values():
        assert (line := screen.readline()) == "BYE the server is stopping\n", line
