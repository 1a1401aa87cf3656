"""Starts the built server for a script, and talks to it.

The scripts try what a simulation can't show: real sockets, files, speed and memory. Each runs in an
empty folder, with the program's path in PROGRAM and a free port in PORT. Each check starts its own
server, so it can run alone.
"""
import concurrent.futures
import contextlib
import json
import os
import select
import socket
import subprocess
import tempfile
import time

PORT = int(os.environ["PORT"])
COMMAND = [os.environ["PROGRAM"], "--listen", f"127.0.0.1:{PORT}"]
CHAIN = [f"branch-{n}" for n in range(24)]
TOKENS = {restaurant: os.urandom(16).hex() for restaurant in ["luigi", "mei", *CHAIN]}

# An entry to put when any change will do.
SALT = ("ingredient", "salt", "basic")


def new_folder():
    return tempfile.mkdtemp(dir=".")


@contextlib.contextmanager
def server(data=None, killed=False, **settings):
    """Runs the server on this data folder, or else on an empty one, and yields the folder."""
    data = data or new_folder()
    tokens = ",".join(f"{restaurant}:{token}" for restaurant, token in TOKENS.items())
    env = {**os.environ, "OWNER_TOKENS": tokens, **settings}
    process = subprocess.Popen(COMMAND + ["--data", data], env=env, stdout=subprocess.PIPE)
    try:
        assert process.stdout.readline().startswith(b"listening on")
        yield data
        if killed:
            process.kill()
            process.wait(10)
        else:
            process.terminate()
            assert process.wait(10) == 0
    finally:
        process.kill()


def search_request(*exclude, restaurant="luigi", **others):
    wishes = {"exclude": exclude, "budget": 10**9, "mealtime": "lunch", **others}
    return f"SEARCH {restaurant} {json.dumps(wishes)}"


class Client:
    def __init__(self):
        self.socket = socket.create_connection(("127.0.0.1", PORT), timeout=60)
        self.replies = self.socket.makefile()

    def close(self):
        self.replies.close()
        self.socket.close()

    def __enter__(self):
        return self

    def __exit__(self, *_):
        self.close()

    def write(self, request):
        self.socket.sendall(f"{request}\n".encode())

    def has_reply(self, after=0):
        """Whether a reply has begun to arrive, after this many short ones that are unread."""
        if not select.select([self.socket], [], [], 0)[0]:
            return False
        return len(self.socket.recv(100, socket.MSG_PEEK).splitlines()) > after

    def read(self):
        return self.replies.readline().rstrip("\n")

    def read_last(self, count):
        """Reads this many replies, which all have to be OK, and returns the last one's value."""
        for _ in range(count):
            status, _, body = self.read().partition(" ")
            assert status == "OK", body
        return body

    def send(self, request):
        self.write(request)
        return self.read()

    def ask(self, request):
        """Returns the value of the reply, which has to be OK."""
        reply = self.send(request)
        assert reply.startswith("OK "), f"{request[:100]} got {reply or 'no reply'}"
        return json.loads(reply.removeprefix("OK "))

    def put(self, kind, name, entry):
        return self.ask(f"PUT {kind} {name} {json.dumps(entry)}")

    def put_and_publish(self, kind, name, entry):
        return self.ask(f"PUBLISH {self.put(kind, name, entry)}")

    def correct(self, name, ingredient):
        return self.ask(f"CORRECT {name} {json.dumps(ingredient)}")

    def search(self, *exclude, restaurant="luigi"):
        return self.ask(search_request(*exclude, restaurant=restaurant))

    def all_orders(self):
        page = self.ask("NEXT 100")
        return page["orders"] + (self.all_orders() if page["more"] else [])


def priced_options(quote):
    return [option for group in quote["groups"] for option in group["options"]]


@contextlib.contextmanager
def timed(label):
    start = time.monotonic()
    yield
    print(f"{label}: {time.monotonic() - start:.3f} s")


def owner(restaurant="luigi"):
    client = Client()
    assert client.send(f"LOGIN {TOKENS[restaurant]}") == f"OK {restaurant}"
    return client


def searcher(restaurant="luigi"):
    client = Client()
    client.search(restaurant=restaurant)
    return client


def fill_draft(entries, restaurant="luigi", connections=16):
    """Puts the entries over several connections at once, and returns the draft's revision."""

    def put_all(share):
        with owner(restaurant) as chef:
            return [chef.put(*entry) for entry in share]

    entries = list(entries)
    with concurrent.futures.ThreadPoolExecutor(connections) as pool:
        shares = pool.map(put_all, [entries[n::connections] for n in range(connections)])
        return max(revision for share in shares for revision in share)


def fill_and_publish(entries, restaurant="luigi"):
    """Returns the menu's revision."""
    revision = fill_draft(entries, restaurant)
    with owner(restaurant) as chef:
        return chef.ask(f"PUBLISH {revision}")["revision"]
