"""Starts the built server and talks to it, for the scripts beside this file.

The test runner sets PROGRAM and PORT.
"""
import contextlib
import os
import socket
import subprocess
import time

MAX_STEPS, MAX_REPORTS, WATCHERS = 2000, 4000, 100
PORT = int(os.environ["PORT"])
TOKENS = {"ann": "ann-0123456789abcdef", "ivy": "ivy-0123456789abcdef"}
COMMAND = [os.environ["PROGRAM"], "--listen", f"127.0.0.1:{PORT}", "--instructor", "ivy"]


def environment(tokens):
    return dict(os.environ, TOKENS=",".join(f"{name}:{token}" for name, token in tokens.items()))


@contextlib.contextmanager
def running_server(**options):
    server = subprocess.Popen(COMMAND, env=environment(TOKENS), stdout=subprocess.PIPE, **options)
    try:
        assert server.stdout.readline().startswith(b"listening")
        yield server
    finally:
        server.kill()
        server.wait()


@contextlib.contextmanager
def timed(what):
    start = time.monotonic()
    yield
    print(f"{what}: {time.monotonic() - start:.3f} s", flush=True)


def clock(minute):
    return f"{minute // 60}:{minute % 60:02}"


class Console:
    def __init__(self, name):
        self.socket = socket.create_connection(("127.0.0.1", PORT), timeout=60)
        self.lines = self.socket.makefile()
        self.rows, self.summary = {}, ""
        self.command(f"LOGIN {TOKENS[name]}")
        self.read_until(lambda: self.summary)

    def read(self):
        line = self.lines.readline()
        assert line, "the server closed the connection"
        kind, _, rest = line.strip().partition(" ")
        if kind == "AT":
            self.rows[rest.split()[0]] = rest
        elif kind == "GONE":
            del self.rows[rest]
        elif kind == "NOW":
            self.summary = rest
        else:
            return line

    def read_until(self, is_done):
        while not is_done():
            assert self.read() is None

    def command(self, line, expected="OK"):
        self.socket.sendall(f"{line}\n".encode())
        while (reply := self.read()) is None:
            pass
        assert reply.startswith(expected), (line, reply)
