#!/usr/bin/env python3
"""Runs the built program on huge orders and queues whose best plan is known, as the shelves have just enough for it."""
import json
import os
import random
import re
import subprocess
import sys
from concurrent.futures import ThreadPoolExecutor

sys.dont_write_bytecode = True
import running_time  # For its limit on each run's time.

MOST = 65535


def product(sku, size, stock, **rest):
    return running_time.product(sku, "all", stock) | dict(size=size, price=size) | rest


def lone(products, lines, **rest):
    return dict(products=products, orders=[dict(id="home", lines=lines) | rest])


def rolls():
    """The white rolls' best substitute is all needed for the other line."""
    return lone([product("white", 1, 0), product("soft", 1, MOST), product("seeded", 1, MOST, variety="seeded")],
                [dict(sku="white", quantity=MOST, tie="lunch"),
                 dict(sku="soft", quantity=MOST, tie="lunch", substitutes=False)])


def long_list():
    """One tied set has a line for each of 1,000 products. Each line has packs of its size or a little more."""
    rng = random.Random(1)
    products = [product(f"p{n}", 100 + n, 0, brand=rng.choice("ab"), variety=rng.choice("xy")) for n in range(1000)]
    lines = [dict(sku=f"p{n}", quantity=rng.randint(1, 100), tie="all", substitutes=rng.random() < 0.7)
             for n in range(1000)]
    for n, line in enumerate(lines):
        products[rng.randint(n, min(n + 100, 999)) if line["substitutes"] else n]["stock"] += line["quantity"]
    return lone(products, lines)


def with_one_gone(wave):
    """The basket can't be completed."""
    wave["products"].append(product("gone", 1, 0))
    wave["orders"][0]["lines"].append(dict(sku="gone"))
    return wave


def kilos(count):
    """Each kilo needs a large and a small pack."""
    return [product("kilo", 1000, 0), product("large", 750, count), product("small", 250, count)]


def queue(products, skus):
    return dict(products=products, orders=[dict(id=f"o{n}", lines=[dict(sku=sku)]) for n, sku in enumerate(skus)])


def bags_and_kilos(count):
    """The bags' best substitute is all needed for the kilos."""
    return [product("kilo", 1000, 0), product("bag", 250, 0), product("half", 500, 2 * count),
            product("own", 250, count, brand="own")]


def singles_and_a_set(kinds, singles, tied):
    """Each product has enough for its tied line, but an untied one comes first."""
    products = [product(f"p{n}", 1, tied, category=f"c{n}") for n in range(kinds)]
    lines = [dict(sku=each["sku"], quantity=singles) for each in products]
    return lone(products, lines + [line | dict(quantity=tied, tie="all") for line in lines], priority=True)


def missing_items(wave):
    report = subprocess.run([os.environ["PROGRAM"], "-"], input=json.dumps(wave), text=True,
                            stdout=subprocess.PIPE, check=True).stdout
    return int(re.search(r"^Missing items +\d+ +(\d+)$", report, re.MULTILINE)[1])


# Each wave, with the fewest items that can be missing from it.
cases = {
    "the longest tied lines": (rolls(), 0),
    "a tied set of 1,000 lines": (long_list(), 0),
    "the same, in an incomplete basket": (with_one_gone(long_list()), 1),
    "the longest line of kilos": (lone(kilos(MOST), [dict(sku="kilo", quantity=MOST)]), 0),
    "the longest tied line of kilos": (lone(kilos(MOST), [dict(sku="kilo", quantity=MOST, tie="all")]), 0),
    "a queue for kilos": (queue(kilos(5000), ["kilo"] * 5001), 1),
    "the longest lines of bags and kilos": (
        lone(bags_and_kilos(MOST), [dict(sku="bag", quantity=MOST), dict(sku="kilo", quantity=MOST)]), 0),
    "a queue for bags and kilos": (queue(bags_and_kilos(2500), ["bag", "kilo"] * 2500), 0),
    "the longest tied line, after single items": (singles_and_a_set(1, 20000, MOST), 20000),
    "a tied set of 5,000 lines, after single items": (singles_and_a_set(5000, 3, 12), 15000),
}

with ThreadPoolExecutor(os.cpu_count()) as pool:
    found = dict(zip(cases, pool.map(missing_items, [wave for wave, _ in cases.values()])))

assert found == {name: fewest for name, (_, fewest) in cases.items()}, found
