#!/usr/bin/env python3
"""Checks that clients who have just connected don't wait behind another restaurant's new crowd."""
import json
import time

from harness import TOKENS, Client, fill_and_publish, search_request, server, timed
from menus import largest_draft, publish_small_menu

LOGIN = f"LOGIN {TOKENS['luigi']}"


def overtake_new_crowd(size, *lines, newcomer="NEXT"):
    """A crowd connects and sends these lines. A new diner and a new owner at mei's come just after,
    but beat most of them. Returns the crowd's last replies."""
    crowd = [Client() for _ in range(size)]
    for client in crowd:
        client.write("\n".join(lines))
    time.sleep(0.02)
    verb = lines[-1].split()[0]
    with timed(f"two newcomers behind {size} {verb}"):
        diner, editor = Client(), Client()
        diner.write(f"{search_request(restaurant='mei')}\n{newcomer}")
        editor.write(f'LOGIN {TOKENS["mei"]}\nPUT ingredient oil "basic"')
        assert '"dish":"rice"' in diner.read_last(2) and editor.read_last(2)
    served = sum(client.has_reply(after=len(lines) - 1) for client in crowd)
    assert served < size / 2, f"they waited for {served} of {size} {verb}"
    return [client.read_last(len(lines)) for client in crowd]


def check_crowds_on_largest_menu():
    """Tries each request whose work grows with the menu."""
    with server():
        publish_small_menu()

        # A listener is slowest to admit newcomers once a connection that did much work has closed,
        # as the one that publishes here does.
        revision = fill_and_publish(largest_draft())
        pages = overtake_new_crowd(200, search_request(), "NEXT")
        assert all(json.loads(page)["orders"] for page in pages)
        overtake_new_crowd(300, LOGIN, f"PUBLISH {revision}")

        for prefer in ["cheapest", "usual"]:
            lines = [search_request(prefer=prefer), 'CHOOSE d1 {"g1":[]}']
            with Client() as diner:
                alone = [diner.ask(line) for line in lines][-1]
            with timed("200 CHOOSE"):
                quotes = overtake_new_crowd(200, *lines, newcomer="CHOOSE rice {}")
            assert all(json.loads(quote) == alone for quote in quotes)

        replies = overtake_new_crowd(20, LOGIN, 'CORRECT i0 "basic"')
        assert len({json.loads(reply)["revision"] for reply in replies}) == 20


def check_crowds_on_long_names():
    """Tries each request whose reply lists every name."""
    with server():
        publish_small_menu()

        # A menu keeps each recipe after its parts, so this chain leaves the names far from sorted.
        names = [f"{n * 7_919 % 10_001:064}" for n in range(10_001)]
        entries = [("ingredient", name, {"recipe": [part]}) for name, part in zip(names, names[1:])]
        assert fill_and_publish(entries) == 10_000
        overtake_new_crowd(300, "INGREDIENTS luigi")
        overtake_new_crowd(300, LOGIN, "DRAFT")


check_crowds_on_largest_menu()
check_crowds_on_long_names()
