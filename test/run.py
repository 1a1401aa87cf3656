#!/usr/bin/env python3
"""Tries starting the built server, its data folder, and the largest menus."""
import concurrent.futures
import os
import subprocess
import time
import zipfile

from harness import COMMAND, TOKENS, Client, fill_and_publish, fill_draft, new_folder, owner
from harness import priced_options, search_request, searcher, server, timed
from menus import largest_draft


def check_bad_setting():
    env = {**os.environ, "OWNER_TOKENS": "Luigi's:" + TOKENS["luigi"]}
    assert subprocess.run(COMMAND, env=env, capture_output=True, timeout=10).returncode == 2


def check_restart():
    with server() as data:
        assert owner().send('PUT ingredient basil "basic"') == "OK 1"
    with server(data):
        assert owner().send("GET ingredient basil") == 'OK "basic"'


def check_older_data():
    """Opens data saved by commit b70764a, which offered its blank dishes, tart and sundae."""
    fixture = os.path.join(os.path.dirname(__file__), "fixtures", "blank-dishes.zip")
    data = new_folder()
    zipfile.ZipFile(fixture).extractall(data)
    with server(data):
        diner = Client()
        assert diner.ask('SEARCH luigi {"exclude":[],"budget":1000,"mealtime":"dinner"}') == 12
        assert [order["dish"] for order in diner.all_orders()] == ["fries", "plate"]

        reply = owner().correct("potato", "unknown")
        assert reply == {"revision": 13, "unknown": ["potato"], "blank": ["sundae", "tart"]}
        assert diner.send("NEXT").startswith("ERR restart ")


def first_dish(_):
    diner = Client()
    diner.search("spare")
    return diner.ask("NEXT 1")["orders"][0]["dish"]


def check_largest_menu():
    with server() as data, concurrent.futures.ThreadPoolExecutor(50) as pool:
        chef = owner()
        with timed("12,000 edits by 50 connections"):
            fill_draft(largest_draft(), connections=50)
        assert chef.send('PUT ingredient extra "basic"').startswith("ERR quota ")
        assert chef.ask("DRAFT")["revision"] == 12_000
        with timed("PUBLISH"):
            assert chef.ask("PUBLISH 12000")["unknown"] == []
        with timed("DISCARD"):
            chef.ask("DISCARD 12000")
        with timed("50 diners at once"):
            assert list(pool.map(first_dish, range(50))) == ["d0"] * 50

    with server(data):
        chef, diner, allergic = owner(), Client(), Client()
        assert len(diner.ask("INGREDIENTS luigi")["ingredients"]) == 10_000
        allergic.search("i0")
        assert allergic.all_orders() == []
        diner.search("spare")
        with timed("all 1,000 orders"):
            orders = diner.all_orders()
        assert len(orders) == 1_000
        for order in orders:
            picks = [pick for choice in order["choices"] for pick in choice["picks"]]
            assert order["price"] == order["base_price"] + sum(pick["price"] for pick in picks)
            assert sum(pick["swap"] for pick in picks) == 16

        chef.put_and_publish("ingredient", "spare", "unknown")
        with timed("NEXT after a correction that changes nothing"):
            assert diner.all_orders() == []
        chef.put_and_publish("ingredient", "i0", {"recipe": ["spare"]})
        assert diner.send("NEXT").startswith("ERR restart ")


def check_largest_choice():
    """Each of the largest menu's dishes has 512 options."""
    with server():
        fill_and_publish(largest_draft())
        for prefer in ["cheapest", "usual"]:
            diner = Client()
            diner.ask(search_request(prefer=prefer))
            start = time.monotonic()
            with timed(f"CHOOSE, preferring the {prefer}"):
                quote = diner.ask('CHOOSE d1 {"g1":[]}')
            assert time.monotonic() - start < 1
            assert sum("total" in option for option in priced_options(quote)) == 512


def check_largest_correction():
    with server():
        fill_and_publish(largest_draft())
        chef, diner = owner(), searcher()
        assert chef.correct("spare", "unknown")["unknown"] == ["spare"]
        with timed("CORRECT"):
            assert chef.correct("i0", "unknown")["unknown"] == ["i0", "spare"]
        assert diner.send("NEXT").startswith("ERR restart ")
        assert chef.send('CORRECT i0 {"recipe":["i9998"]}').startswith("ERR invalid ")


def check_correcting_at_quota():
    """The menu has just its quota of ingredients. The server is killed after the first CORRECT."""
    with server(killed=True) as data:
        entries = [("ingredient", f"i{n}", "basic") for n in range(10_000)]
        assert fill_and_publish(entries, "mei") == 10_000
        mei = owner("mei")
        start = time.monotonic()
        reply = mei.correct("i0", "unknown")
        assert reply == {"revision": 10_001, "unknown": ["i0"], "unused": True}
        assert time.monotonic() - start < 1

    with server(data):
        mei = owner("mei")
        assert mei.search(restaurant="mei") == 10_001
        assert mei.ask("GET ingredient i0") == "unknown"
        assert mei.send('CORRECT extra "basic"').startswith("ERR quota ")
        mei.ask("DELETE ingredient i1")
        assert mei.send('CORRECT extra "basic"').startswith("ERR quota ")
        assert mei.correct("i1", "basic") == {"revision": 10_002, "unknown": ["i0"], "unused": True}


check_bad_setting()
check_restart()
check_older_data()
check_largest_menu()
check_largest_choice()
check_largest_correction()
check_correcting_at_quota()
