#!/usr/bin/env python3
"""Checks which teams the built server starts with, and whom it turns away when it's full."""
import resource
import socket
import subprocess

from harness import COMMAND, PORT, TOKENS, Console, environment, running_server

LONGEST_NAME = "A-b_9A-b_9A-b_9A-b_9A-b_9A-b_9A-"  # 32 characters
OTHER_TOKEN = "ab-0123456789abcdef"


def check_bad_settings():
    without_instructor = {"ann": TOKENS["ann"]}
    with_bad_names = [{**TOKENS, name: OTHER_TOKEN} for name in ["a b", LONGEST_NAME + "b"]]
    for tokens in [without_instructor, *with_bad_names]:
        result = subprocess.run(COMMAND, env=environment(tokens), capture_output=True, timeout=20)
        assert result.returncode == 2, result


def check_longest_name():
    with running_server({**TOKENS, LONGEST_NAME: OTHER_TOKEN}):
        planner = Console(LONGEST_NAME, OTHER_TOKEN)
        planner.command("ADD 1:00 sample", "OK 1\n")
        planner.read_until(lambda: planner.rows)
        assert f" by={LONGEST_NAME} " in planner.rows["1:00"]


def check_full_server():
    """With few files to spare, a newcomer is turned away and those who are in can go on."""
    with running_server(preexec_fn=lambda: resource.setrlimit(resource.RLIMIT_NOFILE, (64, 64))):
        ann, others = Console("ann"), []
        while True:
            others.append(socket.create_connection(("127.0.0.1", PORT), timeout=60))
            others[-1].sendall(f"LOGIN {TOKENS['ann']}\n".encode())
            if (reply := others[-1].makefile().readline()) != "OK ann planner\n":
                break
        assert reply == "BYE the server is full\n", reply
        ann.command("DROP 1", "ERR missing")


check_bad_settings()
check_full_server()
check_longest_name()
