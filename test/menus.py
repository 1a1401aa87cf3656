"""The menus that several scripts use."""
from harness import SALT, fill_and_publish


def largest_draft():
    """Fills every quota. The recipes nest 10,000 deep, and every option is a discount, so that
    each order is as large as it can be and its swaps can be shared out in the most ways."""
    yield "ingredient", "i0", "basic"
    yield "ingredient", "spare", "basic"
    for n in range(1, 9_999):
        yield "ingredient", f"i{n}", {"recipe": [f"i{part}" for part in range(max(n - 24, 0), n)]}
    for n in range(1_000):
        options = [
            {"name": f"o{k}", "contains": ["i9998"], "price": -1 - (n * k) % 97, "swap": k >= 16}
            for k in range(32)
        ]
        yield "group", f"g{n}", {"min": 0, "max": 32, "options": options}
    for n in range(1_000):
        groups = [f"g{(n + k) % 1_000}" for k in range(16)]
        dish = {"price": 100_000, "mealtimes": ["lunch"], "contains": ["i9998"], "groups": groups}
        yield "dish", f"d{n}", dish


def publish_small_menu():
    """Gives mei one dish, which is rice."""
    rice = {"price": 1, "mealtimes": ["lunch"], "contains": ["salt"]}
    fill_and_publish([SALT, ("dish", "rice", rice)], "mei")
