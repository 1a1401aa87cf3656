#!/usr/bin/env python3
"""Tries the built server, for what a simulation can't show: real sockets, files, speed and memory."""
import concurrent.futures
import json
import os
import select
import socket
import subprocess
import time
import zipfile

from harness import COMMAND, SALT, TOKENS, Client, fill_and_publish, fill_draft
from harness import new_folder, owner, search_request, searcher, server, timed

LOGIN = f"LOGIN {TOKENS['luigi']}"


def check_bad_setting():
    env = {**os.environ, "OWNER_TOKENS": "Luigi's:" + TOKENS["luigi"]}
    assert subprocess.run(COMMAND, env=env, capture_output=True, timeout=10).returncode == 2


def check_restart():
    with server() as data:
        assert owner().send('PUT ingredient basil "basic"') == "OK 1"
    with server(data):
        assert owner().send("GET ingredient basil") == 'OK "basic"'


def check_older_data():
    """Opens data saved by commit b70764a, which offered its blank dishes, tart and sundae."""
    fixture = os.path.join(os.path.dirname(__file__), "fixtures", "blank-dishes.zip")
    data = new_folder()
    zipfile.ZipFile(fixture).extractall(data)
    with server(data):
        diner = Client()
        assert diner.ask('SEARCH luigi {"exclude":[],"budget":1000,"mealtime":"dinner"}') == 12
        assert [order["dish"] for order in diner.all_orders()] == ["fries", "plate"]

        reply = owner().correct("potato", "unknown")
        assert reply == {"revision": 13, "unknown": ["potato"], "blank": ["sundae", "tart"]}
        assert diner.send("NEXT").startswith("ERR restart ")


def largest_draft():
    """Fills every quota. The recipes nest 10,000 deep, and every option is a discount, so that
    each order is as large as it can be and its swaps can be shared out in the most ways."""
    yield "ingredient", "i0", "basic"
    yield "ingredient", "spare", "basic"
    for n in range(1, 9_999):
        yield "ingredient", f"i{n}", {"recipe": [f"i{part}" for part in range(max(n - 24, 0), n)]}
    for n in range(1_000):
        options = [
            {"name": f"o{k}", "contains": ["i9998"], "price": -1 - (n * k) % 97, "swap": k >= 16}
            for k in range(32)
        ]
        yield "group", f"g{n}", {"min": 0, "max": 32, "options": options}
    for n in range(1_000):
        groups = [f"g{(n + k) % 1_000}" for k in range(16)]
        dish = {"price": 100_000, "mealtimes": ["lunch"], "contains": ["i9998"], "groups": groups}
        yield "dish", f"d{n}", dish


def first_dish(_):
    diner = Client()
    diner.search("spare")
    return diner.ask("NEXT 1")["orders"][0]["dish"]


def check_largest_menu():
    with server() as data, concurrent.futures.ThreadPoolExecutor(50) as pool:
        chef = owner()
        with timed("12,000 edits by 50 connections"):
            fill_draft(largest_draft(), connections=50)
        assert chef.send('PUT ingredient extra "basic"').startswith("ERR quota ")
        assert chef.ask("DRAFT")["revision"] == 12_000
        with timed("PUBLISH"):
            assert chef.ask("PUBLISH 12000")["unknown"] == []
        with timed("DISCARD"):
            chef.ask("DISCARD 12000")
        with timed("50 diners at once"):
            assert list(pool.map(first_dish, range(50))) == ["d0"] * 50

    with server(data):
        chef, diner, allergic = owner(), Client(), Client()
        assert len(diner.ask("INGREDIENTS luigi")["ingredients"]) == 10_000
        allergic.search("i0")
        assert allergic.all_orders() == []
        diner.search("spare")
        with timed("all 1,000 orders"):
            orders = diner.all_orders()
        assert len(orders) == 1_000
        for order in orders:
            picks = [pick for choice in order["choices"] for pick in choice["picks"]]
            assert order["price"] == order["base_price"] + sum(pick["price"] for pick in picks)
            assert sum(pick["swap"] for pick in picks) == 16

        chef.put_and_publish("ingredient", "spare", "unknown")
        with timed("NEXT after a correction that changes nothing"):
            assert diner.all_orders() == []
        chef.put_and_publish("ingredient", "i0", {"recipe": ["spare"]})
        assert diner.send("NEXT").startswith("ERR restart ")


def overtake_crowd(crowd, request, overtake):
    """The whole crowd sends a slow request. `overtake` comes later, but beats most of them."""
    for client in crowd:
        client.write(request)
    select.select([client.socket for client in crowd], [], [], 60)
    overtake()
    served = sum(client.has_reply() for client in crowd)
    assert served < len(crowd) / 2, f"it waited for {served} of {len(crowd)} {request}"
    return [client.read() for client in crowd]


def overtake_new_crowd(size, *lines, newcomer="NEXT"):
    """A crowd connects and sends these lines. A new diner and a new owner at mei's come just after,
    but beat most of them. Returns the crowd's last replies."""
    crowd = [Client() for _ in range(size)]
    for client in crowd:
        client.write("\n".join(lines))
    time.sleep(0.02)
    verb = lines[-1].split()[0]
    with timed(f"two newcomers behind {size} {verb}"):
        diner, editor = Client(), Client()
        diner.write(f"{search_request(restaurant='mei')}\n{newcomer}")
        editor.write(f'LOGIN {TOKENS["mei"]}\nPUT ingredient oil "basic"')
        assert '"dish":"rice"' in diner.read_last(2) and editor.read_last(2)
    served = sum(client.has_reply(after=len(lines) - 1) for client in crowd)
    assert served < size / 2, f"they waited for {served} of {size} {verb}"
    return [client.read_last(len(lines)) for client in crowd]


def publish_small_menu():
    mei = owner("mei")
    mei.put("dish", "rice", {"price": 1, "mealtimes": ["lunch"], "contains": ["salt"]})
    mei.put_and_publish(*SALT)


def check_crowds_on_largest_menu():
    """Tries each request whose work grows with the menu."""
    with server():
        publish_small_menu()

        # A listener is slowest to admit newcomers once a connection that did much work has closed,
        # as the one that publishes here does.
        revision = fill_and_publish(largest_draft())
        pages = overtake_new_crowd(200, search_request(), "NEXT")
        assert all(json.loads(page)["orders"] for page in pages)
        overtake_new_crowd(300, LOGIN, f"PUBLISH {revision}")

        for prefer in ["cheapest", "usual"]:
            lines = [search_request(prefer=prefer), 'CHOOSE d1 {"g1":[]}']
            with Client() as diner:
                alone = [diner.ask(line) for line in lines][-1]
            with timed("200 CHOOSE"):
                quotes = overtake_new_crowd(200, *lines, newcomer="CHOOSE rice {}")
            assert all(json.loads(quote) == alone for quote in quotes)

        replies = overtake_new_crowd(20, LOGIN, 'CORRECT i0 "basic"')
        assert len({json.loads(reply)["revision"] for reply in replies}) == 20


def check_crowds_on_long_names():
    """Tries each request whose reply lists every name."""
    with server():
        publish_small_menu()

        # A menu keeps each recipe after its parts, so this chain leaves the names far from sorted.
        names = [f"{n * 7_919 % 10_001:064}" for n in range(10_001)]
        entries = [("ingredient", name, {"recipe": [part]}) for name, part in zip(names, names[1:])]
        assert fill_and_publish(entries) == 10_000
        overtake_new_crowd(300, "INGREDIENTS luigi")
        overtake_new_crowd(300, LOGIN, "DRAFT")


def priced_options(quote):
    return [option for group in quote["groups"] for option in group["options"]]


def check_largest_choice():
    """Each of the largest menu's dishes has 512 options."""
    with server():
        fill_and_publish(largest_draft())
        for prefer in ["cheapest", "usual"]:
            diner = Client()
            diner.ask(search_request(prefer=prefer))
            start = time.monotonic()
            with timed(f"CHOOSE, preferring the {prefer}"):
                quote = diner.ask('CHOOSE d1 {"g1":[]}')
            assert time.monotonic() - start < 1
            assert sum("total" in option for option in priced_options(quote)) == 512


def check_largest_correction():
    with server():
        fill_and_publish(largest_draft())
        chef, diner = owner(), searcher()
        assert chef.correct("spare", "unknown")["unknown"] == ["spare"]
        with timed("CORRECT"):
            assert chef.correct("i0", "unknown")["unknown"] == ["i0", "spare"]
        assert diner.send("NEXT").startswith("ERR restart ")
        assert chef.send('CORRECT i0 {"recipe":["i9998"]}').startswith("ERR invalid ")


def check_correcting_at_quota():
    """The menu has just its quota of ingredients. The server is killed after the first CORRECT."""
    with server(killed=True) as data:
        entries = [("ingredient", f"i{n}", "basic") for n in range(10_000)]
        assert fill_and_publish(entries, "mei") == 10_000
        mei = owner("mei")
        start = time.monotonic()
        reply = mei.correct("i0", "unknown")
        assert reply == {"revision": 10_001, "unknown": ["i0"], "unused": True}
        assert time.monotonic() - start < 1

    with server(data):
        mei = owner("mei")
        assert mei.search(restaurant="mei") == 10_001
        assert mei.ask("GET ingredient i0") == "unknown"
        assert mei.send('CORRECT extra "basic"').startswith("ERR quota ")
        mei.ask("DELETE ingredient i1")
        assert mei.send('CORRECT extra "basic"').startswith("ERR quota ")
        assert mei.correct("i1", "basic") == {"revision": 10_002, "unknown": ["i0"], "unused": True}


def check_connected_crowds():
    """The largest menu's pages and publications are slow."""
    with server():
        fill_and_publish(largest_draft())
        publish_small_menu()
        chef, mei = owner(), owner("mei")
        diner = searcher("mei")
        pages = overtake_crowd([searcher() for _ in range(200)], "NEXT 1", diner.all_orders)
        assert all(page.startswith("OK ") for page in pages)

        # A draft that's refused is checked again at each PUBLISH.
        dish = {"price": 1, "mealtimes": [], "contains": [], "groups": ["missing"]}
        request = f"PUBLISH {chef.put('dish', 'd999', dish)}"
        editors = [owner() for _ in range(30)]
        refusals = overtake_crowd(editors, request, lambda: mei.put_and_publish(*SALT))
        assert all(refusal.startswith("ERR invalid ") for refusal in refusals)


def check_slow_readers():
    """Every order has 512 options with long names, and the diners all ask before any reads."""
    options = [{"name": f"{k:064}", "contains": []} for k in range(32)]
    groups = [f"{n:064}" for n in range(16)]
    dish = {"price": 1, "mealtimes": ["lunch"], "contains": ["salt"], "groups": groups}
    with server(STET_MEMORY="256M"):
        fill_draft(("group", name, {"min": 32, "max": 32, "options": options}) for name in groups)
        fill_draft(("dish", f"d{n}", dish) for n in range(100))
        chef = owner()
        chef.put_and_publish(*SALT)
        crowd = [searcher() for _ in range(100)]
        for diner in crowd:
            diner.socket.setsockopt(socket.SOL_SOCKET, socket.SO_RCVBUF, 1 << 16)
            diner.write("NEXT 100")
        assert len(searcher().all_orders()) == 100
        chef.put_and_publish(*SALT)
        assert all(json.loads(diner.read().removeprefix("OK "))["orders"] for diner in crowd)

        # Each diner then has their search remember as much as it can.
        choices = json.dumps({name: [option["name"] for option in options] for name in groups})
        for n in range(10):
            for diner in crowd:
                diner.write(f"CHOOSE d{n} {choices}")
            for diner in crowd:
                assert len(priced_options(json.loads(diner.read_last(1)))) == 512
        chef.put_and_publish(*SALT)
        assert all(diner.ask("NEXT 100")["orders"] for diner in crowd)


def check_old_menus():
    """After each publication of a menu that takes about 8 MB of memory, connections are left at
    every stage of using it. All those menus together wouldn't fit."""
    stages = [[], ["INGREDIENTS luigi"], ["NEXT 1"], ["NEXT 1", "NEXT 1"]]
    dish = {"price": 1, "mealtimes": ["lunch"], "contains": ["i0"]}
    with server(STET_MEMORY="256M"):
        fill_draft(("ingredient", f"i{n}", {"recipe": ["salt"] * 8_000}) for n in range(24))
        fill_draft(("dish", name, dish) for name in ["one", "two"])
        clients = []
        for _ in range(24):
            clients.append(owner())
            clients[-1].put_and_publish(*SALT)
            for requests in stages:
                clients.append(searcher())
                for request in requests:
                    clients[-1].ask(request)
        owner("mei").put_and_publish(*SALT)


def check_idle_crowd():
    """Diners take every connection that fits, and then walk away."""
    with server(STET_MEMORY="128M"):
        owner().put_and_publish(*SALT)
        crowd = [Client()]
        while (reply := crowd[-1].send("INGREDIENTS luigi")).startswith("OK "):
            assert len(crowd) <= 128
            crowd.append(Client())
        assert reply == 'ERR try_later "the server is full"'
        time.sleep(6)
        owner().put_and_publish(*SALT)
        assert searcher().all_orders() == []


check_bad_setting()
check_restart()
check_older_data()
check_largest_menu()
check_largest_choice()
check_largest_correction()
check_correcting_at_quota()
check_crowds_on_largest_menu()
check_crowds_on_long_names()
check_connected_crowds()
check_slow_readers()
check_old_menus()
check_idle_crowd()
