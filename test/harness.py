"""Starts the built server for a script, and talks to it.

A script runs in an empty folder, with the program's path in PROGRAM and a free port in PORT.
"""
import contextlib
import json
import os
import select
import socket
import subprocess
import time

PORT = int(os.environ["PORT"])
COMMAND = [os.environ["PROGRAM"], "--listen", f"127.0.0.1:{PORT}"]
CHAIN = [f"branch-{n}" for n in range(24)]
TOKENS = {restaurant: os.urandom(16).hex() for restaurant in ["luigi", "mei", *CHAIN]}


@contextlib.contextmanager
def server(data="data", killed=False, **settings):
    tokens = ",".join(f"{restaurant}:{token}" for restaurant, token in TOKENS.items())
    env = {**os.environ, "OWNER_TOKENS": tokens, **settings}
    process = subprocess.Popen(COMMAND + ["--data", data], env=env, stdout=subprocess.PIPE)
    try:
        assert process.stdout.readline().startswith(b"listening on")
        yield process
        if killed:
            process.kill()
            process.wait(10)
        else:
            process.terminate()
            assert process.wait(10) == 0
    finally:
        process.kill()


def search_request(*exclude, restaurant="luigi", **others):
    wishes = {"exclude": exclude, "budget": 10**9, "mealtime": "lunch", **others}
    return f"SEARCH {restaurant} {json.dumps(wishes)}"


class Client:
    def __init__(self):
        self.socket = socket.create_connection(("127.0.0.1", PORT), timeout=60)
        self.replies = self.socket.makefile()

    def close(self):
        self.replies.close()
        self.socket.close()

    def write(self, request):
        self.socket.sendall(f"{request}\n".encode())

    def has_reply(self, after=0):
        """Whether a reply has begun to arrive, after this many short ones that are unread."""
        if not select.select([self.socket], [], [], 0)[0]:
            return False
        return len(self.socket.recv(100, socket.MSG_PEEK).splitlines()) > after

    def read(self):
        return self.replies.readline().rstrip("\n")

    def read_last(self, count):
        """Reads this many replies, which all have to be OK, and returns the last one's value."""
        for _ in range(count):
            status, _, body = self.read().partition(" ")
            assert status == "OK", body
        return body

    def send(self, request):
        self.write(request)
        return self.read()

    def ask(self, request):
        self.write(request)
        return json.loads(self.read_last(1))

    def put(self, kind, name, entry):
        return self.ask(f"PUT {kind} {name} {json.dumps(entry)}")

    def correct(self, name, ingredient):
        return self.ask(f"CORRECT {name} {json.dumps(ingredient)}")

    def search(self, *exclude, restaurant="luigi"):
        return self.ask(search_request(*exclude, restaurant=restaurant))

    def all_orders(self):
        page = self.ask("NEXT 100")
        return page["orders"] + (self.all_orders() if page["more"] else [])


@contextlib.contextmanager
def timed(label):
    start = time.monotonic()
    yield
    print(f"{label}: {time.monotonic() - start:.3f} s")


def owner(restaurant="luigi"):
    client = Client()
    assert client.send(f"LOGIN {TOKENS[restaurant]}") == f"OK {restaurant}"
    return client


def searcher(restaurant="luigi"):
    client = Client()
    client.search(restaurant=restaurant)
    return client


def put_all(entries, restaurant="luigi"):
    client = owner(restaurant)
    for entry in entries:
        client.put(*entry)
