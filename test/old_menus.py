#!/usr/bin/env python3
"""Tries the built server with little memory, and with idle diners who keep old menus in it."""
import concurrent.futures
import json
import random
import shutil

from harness import CHAIN, SALT, Client, fill_and_publish, fill_draft, new_folder, owner
from harness import search_request, searcher, server

BURGER = [
    ("ingredient", "bun", "basic"),
    ("ingredient", "sesame", "basic"),
    ("dish", "burger", {"price": 1000, "mealtimes": ["dinner"], "contains": ["bun"]}),
]
BASICS = [f"b{n}" for n in range(10)]


def many_recipes(count):
    basics = [("ingredient", name, "basic") for name in BASICS]
    return basics + [("ingredient", f"i{n}", {"recipe": BASICS}) for n in range(count)]


def long_recipes(count):
    """One-letter names take the most memory for their JSON."""
    return [("ingredient", f"i{n}", {"recipe": ["a"] * 12_000}) for n in range(count)]


def full_groups(count):
    options = [{"name": f"o{k}", "contains": BASICS} for k in range(32)]
    return [("group", f"g{n}", {"min": 0, "max": 1, "options": options}) for n in range(count)]


def new_diner(restaurant, *exclude):
    """Returns a diner who has had their first page, and its dishes."""
    diner = Client()
    diner.ask(search_request(*exclude, restaurant=restaurant, budget=5000, mealtime="dinner"))
    return diner, [order["dish"] for order in diner.ask("NEXT")["orders"]]


def goes_on(diner, revision):
    """Whether the diner gets a page of this revision. The only other answer may be a restart."""
    reply = diner.send("NEXT")
    if reply.startswith("ERR restart "):
        return False
    page = json.loads(reply.removeprefix("OK "))
    assert page == {"revision": revision, "orders": [], "more": False}
    return True


def check_idle_connections():
    """After each publication of a menu that takes about 8 MB of memory, connections are left at
    every stage of using it. All those menus together wouldn't fit."""
    stages = [[], ["INGREDIENTS luigi"], ["NEXT 1"], ["NEXT 1", "NEXT 1"]]
    dish = {"price": 1, "mealtimes": ["lunch"], "contains": ["i0"]}
    with server(STET_MEMORY="256M"):
        fill_draft(("ingredient", f"i{n}", {"recipe": ["salt"] * 8_000}) for n in range(24))
        fill_draft(("dish", name, dish) for name in ["one", "two"])
        clients = []
        for _ in range(24):
            clients.append(owner())
            clients[-1].put_and_publish(*SALT)
            for requests in stages:
                clients.append(searcher())
                for request in requests:
                    clients[-1].ask(request)
        owner("mei").put_and_publish(*SALT)


def check_many_restaurants():
    """The 24 menus fit in the memory, but not with four old ones each."""
    with server(STET_MEMORY="256M"):
        revisions = {name: fill_and_publish(BURGER + many_recipes(5_000), name) for name in CHAIN}
        assert fill_and_publish(BURGER, "luigi") == fill_and_publish(BURGER, "mei") == 3
        on_current, on_small, idle = new_diner("luigi")[0], new_diner("mei")[0], []
        owner("mei").correct("salt", "basic")
        for name in BASICS[:4]:
            for restaurant in CHAIN:
                idle.append((restaurant, new_diner(restaurant)[0]))
                revisions[restaurant] = owner(restaurant).correct(name, "basic")["revision"]

        first = CHAIN[0]
        revisions[first] = owner(first).correct("bun", {"recipe": ["sesame"]})["revision"]
        assert new_diner(first, "sesame")[1] == []
        carried_on = sum(goes_on(diner, revisions[restaurant]) for restaurant, diner in idle)
        assert 10 <= carried_on <= 20, f"{carried_on} old menus of over 2 MB were kept in 32 MB"

        # Neither a search on a current menu nor one on a small old menu has had to give way.
        assert goes_on(on_current, 3) and goes_on(on_small, 4)


def change_menu(restaurant, verb):
    with owner(restaurant) as chef:
        if verb == "CORRECT":
            return chef.correct("salt", "basic")
        return chef.ask(f"{verb} {chef.put(*SALT)}")


def play(data, memory, rounds, with_diners):
    """Returns the owners' replies. The changes of one round are sent at once."""
    replies, idle = [], []
    with server(data, STET_MEMORY=memory), concurrent.futures.ThreadPoolExecutor(24) as pool:
        for changes in rounds:
            if with_diners:
                idle += [new_diner(restaurant) for restaurant in changes]
            replies += pool.map(change_menu, changes.keys(), changes.values())
    return replies


def check_diners_make_no_difference(seed, memory, menus):
    """These menus leave less than an eighth of the memory to spare when the largest is changed.
    Drawn changes have to get the same replies, whether or not a diner waits on each old menu."""
    rng, restaurants = random.Random(seed), CHAIN[: len(menus)]
    with server() as data:
        for restaurant, entries in zip(restaurants, menus):
            fill_and_publish(BURGER + entries, restaurant)
    twin = shutil.copytree(data, new_folder(), dirs_exist_ok=True)

    verbs = ["CORRECT", "CORRECT", "PUBLISH", "PUBLISH", "DISCARD"]
    rounds = [
        {name: rng.choice(verbs) for name in rng.sample(restaurants, rng.choice([1, 4]))}
        for _ in range(20)
    ]
    alone = play(data, memory, rounds, with_diners=False)
    assert play(twin, memory, rounds, with_diners=True) == alone


check_idle_connections()
check_many_restaurants()
check_diners_make_no_difference(1, "208M", [long_recipes(40)] + [long_recipes(5)] * 5)
check_diners_make_no_difference(
    2, "160M", [full_groups(400), many_recipes(4_000), long_recipes(8)] * 3
)
