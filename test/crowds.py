#!/usr/bin/env python3
"""Tries crowds that are already connected, and are busy, slow to read or idle."""
import json
import select
import socket
import time

from harness import SALT, Client, fill_and_publish, fill_draft, owner, priced_options, searcher
from harness import server
from menus import largest_draft, publish_small_menu


def overtake_crowd(crowd, request, overtake):
    """The whole crowd sends a slow request. `overtake` comes later, but beats most of them."""
    for client in crowd:
        client.write(request)
    select.select([client.socket for client in crowd], [], [], 60)
    overtake()
    served = sum(client.has_reply() for client in crowd)
    assert served < len(crowd) / 2, f"it waited for {served} of {len(crowd)} {request}"
    return [client.read() for client in crowd]


def check_busy_crowds():
    """The largest menu's pages and publications are slow."""
    with server():
        fill_and_publish(largest_draft())
        publish_small_menu()
        chef, mei = owner(), owner("mei")
        diner = searcher("mei")
        pages = overtake_crowd([searcher() for _ in range(200)], "NEXT 1", diner.all_orders)
        assert all(page.startswith("OK ") for page in pages)

        # A draft that's refused is checked again at each PUBLISH.
        dish = {"price": 1, "mealtimes": [], "contains": [], "groups": ["missing"]}
        request = f"PUBLISH {chef.put('dish', 'd999', dish)}"
        editors = [owner() for _ in range(30)]
        refusals = overtake_crowd(editors, request, lambda: mei.put_and_publish(*SALT))
        assert all(refusal.startswith("ERR invalid ") for refusal in refusals)


def check_slow_readers():
    """Every order has 512 options with long names, and the diners all ask before any reads."""
    options = [{"name": f"{k:064}", "contains": []} for k in range(32)]
    groups = [f"{n:064}" for n in range(16)]
    dish = {"price": 1, "mealtimes": ["lunch"], "contains": ["salt"], "groups": groups}
    with server(STET_MEMORY="256M"):
        fill_draft(("group", name, {"min": 32, "max": 32, "options": options}) for name in groups)
        fill_draft(("dish", f"d{n}", dish) for n in range(100))
        chef = owner()
        chef.put_and_publish(*SALT)
        crowd = [searcher() for _ in range(100)]
        for diner in crowd:
            diner.socket.setsockopt(socket.SOL_SOCKET, socket.SO_RCVBUF, 1 << 16)
            diner.write("NEXT 100")
        assert len(searcher().all_orders()) == 100
        chef.put_and_publish(*SALT)
        assert all(json.loads(diner.read().removeprefix("OK "))["orders"] for diner in crowd)

        # Each diner then has their search remember as much as it can.
        choices = json.dumps({name: [option["name"] for option in options] for name in groups})
        for n in range(10):
            for diner in crowd:
                diner.write(f"CHOOSE d{n} {choices}")
            for diner in crowd:
                assert len(priced_options(json.loads(diner.read_last(1)))) == 512
        chef.put_and_publish(*SALT)
        assert all(diner.ask("NEXT 100")["orders"] for diner in crowd)


def check_idle_crowd():
    """Diners take every connection that fits, and then walk away."""
    with server(STET_MEMORY="128M"):
        owner().put_and_publish(*SALT)
        crowd = [Client()]
        while (reply := crowd[-1].send("INGREDIENTS luigi")).startswith("OK "):
            assert len(crowd) <= 128
            crowd.append(Client())
        assert reply == 'ERR try_later "the server is full"'
        time.sleep(6)
        owner().put_and_publish(*SALT)
        assert searcher().all_orders() == []


check_busy_crowds()
check_slow_readers()
check_idle_crowd()
