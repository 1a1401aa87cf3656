#!/usr/bin/env python3
"""Plays the example in README.md, whose replies have to be just as they're shown."""
import pathlib
import re

from harness import Client, server

readme = (pathlib.Path(__file__).parent.parent / "README.md").read_text()
exchanges = re.findall(r"^    > (.*)\n    (.*)$", readme, re.MULTILINE)
assert exchanges

with server(OWNER_TOKENS=re.search(r"OWNER_TOKENS=(\S+)", readme)[1]), Client() as client:
    for request, shown in exchanges:
        reply = client.send(request)
        assert reply == shown, f"{request} got {reply}"
