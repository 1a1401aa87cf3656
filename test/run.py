#!/usr/bin/env python3
"""Tries the built server, for what a simulation can't show: real sockets, files, speed and memory.

It runs in an empty folder, with the program's path in PROGRAM and a free port in PORT.
"""
import contextlib
import os
import socket
import subprocess

PORT = int(os.environ["PORT"])
COMMAND = [os.environ["PROGRAM"], "--listen", f"127.0.0.1:{PORT}"]
TOKEN = os.urandom(16).hex()


@contextlib.contextmanager
def server():
    env = {**os.environ, "OWNER_TOKENS": f"luigi:{TOKEN}"}
    process = subprocess.Popen(COMMAND, env=env, stdout=subprocess.PIPE)
    try:
        assert process.stdout.readline().startswith(b"listening on")
        yield process
        process.terminate()
        assert process.wait(10) == 0
    finally:
        process.kill()


class Client:
    def __init__(self):
        self.stream = socket.create_connection(("127.0.0.1", PORT), timeout=60).makefile("rw")

    def send(self, request):
        self.stream.write(request + "\n")
        self.stream.flush()
        return self.stream.readline().rstrip("\n")


def owner():
    client = Client()
    assert client.send(f"LOGIN {TOKEN}") == "OK luigi"
    return client


def check_bad_setting():
    env = {**os.environ, "OWNER_TOKENS": f"Luigi's:{TOKEN}"}
    assert subprocess.run(COMMAND, env=env, capture_output=True, timeout=10).returncode == 2


def check_restart():
    with server():
        assert owner().send('PUT ingredient basil "basic"') == "OK 1"
    with server():
        assert owner().send("GET ingredient basil") == 'OK "basic"'


check_bad_setting()
check_restart()
