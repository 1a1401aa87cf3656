#!/usr/bin/env python3
"""Tries the built server with little memory, and with idle diners who keep old menus in it."""
import concurrent.futures
import contextlib
import json

from harness import CHAIN, Client, owner, put_all, search_request, server

BURGER = [
    ("ingredient", "bun", "basic"),
    ("ingredient", "sesame", "basic"),
    ("dish", "burger", {"price": 1000, "mealtimes": ["dinner"], "contains": ["bun"]}),
]
BASICS = [f"b{n}" for n in range(10)]


def many_recipes(count):
    basics = [("ingredient", name, "basic") for name in BASICS]
    return basics + [("ingredient", f"i{n}", {"recipe": BASICS}) for n in range(count)]


def publish(restaurant, entries):
    """Publishes these entries and the burger, and returns the revision."""
    entries = BURGER + entries
    with concurrent.futures.ThreadPoolExecutor(16) as pool:
        list(pool.map(put_all, [entries[n::16] for n in range(16)], [restaurant] * 16))
    return ask_as_owner(restaurant, f"PUBLISH {len(entries)}")["revision"]


def ask_as_owner(restaurant, request):
    with contextlib.closing(owner(restaurant)) as chef:
        try:
            reply = chef.send(request)
        except ConnectionResetError:
            reply = ""
    assert reply.startswith("OK "), f"{restaurant}'s {request} got {reply or 'no reply'}"
    return json.loads(reply.removeprefix("OK "))


def correct(restaurant, name="salt", ingredient="basic"):
    return ask_as_owner(restaurant, f"CORRECT {name} {json.dumps(ingredient)}")["revision"]


def new_diner(restaurant, *exclude):
    """Returns a diner who has had their first page, and its dishes."""
    diner = Client()
    diner.ask(search_request(*exclude, restaurant=restaurant, budget=5000, mealtime="dinner"))
    return diner, [order["dish"] for order in diner.ask("NEXT")["orders"]]


def goes_on(diner, revision):
    """Whether the diner gets a page of this revision. The only other answer may be a restart."""
    reply = diner.send("NEXT")
    if reply.startswith("ERR restart "):
        return False
    page = json.loads(reply.removeprefix("OK "))
    assert page == {"revision": revision, "orders": [], "more": False}
    return True


def check_many_restaurants():
    """The 24 menus fit in the memory, but not with four old ones each."""
    with server("many-restaurants", STET_MEMORY="256M"):
        revisions = {restaurant: publish(restaurant, many_recipes(5_000)) for restaurant in CHAIN}
        idle = []
        for name in BASICS[:4]:
            for restaurant in CHAIN:
                idle.append((restaurant, new_diner(restaurant)[0]))
                revisions[restaurant] = correct(restaurant, name)

        first = CHAIN[0]
        revisions[first] = correct(first, "bun", {"recipe": ["sesame"]})
        assert new_diner(first, "sesame")[1] == []
        for restaurant, diner in idle:
            goes_on(diner, revisions[restaurant])


check_many_restaurants()
