"""Starts the built server and talks to it, for the scripts beside this file.

The test runner sets PROGRAM and PORT.
"""
import contextlib
import os
import socket
import subprocess
import time
from pathlib import Path

MAX_STEPS = 2000
IDLE_CUTOFF = 4000  # Once there are this many reports, only a step's can be added.
MAX_REPORTS = IDLE_CUTOFF + MAX_STEPS
WATCHERS = 100

PORT = int(os.environ["PORT"])
TOKENS = {"ann": "ann-0123456789abcdef", "ivy": "ivy-0123456789abcdef"}
COMMAND = [os.environ["PROGRAM"], "--listen", f"127.0.0.1:{PORT}", "--instructor", "ivy"]


def environment(tokens):
    return dict(os.environ, TOKENS=",".join(f"{name}:{token}" for name, token in tokens.items()))


@contextlib.contextmanager
def running_server(tokens=TOKENS, **options):
    server = subprocess.Popen(COMMAND, env=environment(tokens), stdout=subprocess.PIPE, **options)
    try:
        assert server.stdout.readline().startswith(b"listening")
        yield server
    finally:
        server.kill()
        server.wait()


@contextlib.contextmanager
def restarted_server(witness):
    """Starts a killed server again, and checks that it shows what `witness` was last shown."""
    with running_server() as server:
        restored = Console("ann")
        assert (restored.rows, restored.summary) == (witness.rows, witness.summary)
        yield server, restored


def check_restart(witness):
    """The same, for a script that has nothing more to do with the server."""
    with restarted_server(witness):
        pass


def restore_old_rehearsal(journal, file_name):
    """Lays out a data folder around a journal that an earlier build wrote as `file_name`.

    The store has two files, and keeps its journal in one at a time. It leaves the other with just a
    blank 64-byte header, which is a line of dashes between two newlines.
    """
    blank_header = b"\n" + b"-" * 62 + b"\n"
    Path("data").mkdir(mode=0o700)
    for name in ["state.0", "state.1"]:
        Path("data", name).write_bytes(journal if name == file_name else blank_header)


@contextlib.contextmanager
def timed(what):
    start = time.monotonic()
    yield
    print(f"{what}: {time.monotonic() - start:.3f} s", flush=True)


def clock(minute):
    return f"{minute // 60}:{minute % 60:02}"


class Console:
    def __init__(self, name, token=None):
        self.socket = socket.create_connection(("127.0.0.1", PORT), timeout=60)
        self.lines = self.socket.makefile()
        self.rows, self.summary = {}, ""
        self.command(f"LOGIN {token or TOKENS[name]}", f"OK {name} ")
        self.read_until(lambda: self.summary)

    def read(self):
        line = self.lines.readline()
        assert line, "the server closed the connection"
        kind, _, rest = line.strip().partition(" ")
        if kind == "AT":
            self.rows[rest.split()[0]] = rest
        elif kind == "GONE":
            del self.rows[rest]
        elif kind == "NOW":
            self.summary = rest
        else:
            return line

    def read_until(self, is_done):
        while not is_done():
            assert self.read() is None

    def command(self, line, expected="OK"):
        self.socket.sendall(f"{line}\n".encode())
        while (reply := self.read()) is None:
            pass
        assert reply.startswith(expected), (line, reply)
