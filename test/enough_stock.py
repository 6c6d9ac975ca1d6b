#!/usr/bin/env python3
"""Runs the built program on huge orders and queues whose best plan is known, as the shelves have just enough for it."""
import random

from program import limit_time, new_totals, run_all
from waves import product

MOST = 65535


def lone(products, lines, **rest):
    return dict(products=products, orders=[dict(id="home", lines=lines) | rest])


def tied_lunch():
    """The white rolls' best substitute is all needed for the other line."""
    return lone([product("white", "rolls", 1, 0), product("soft", "rolls", 1, MOST),
                 product("seeded", "rolls", 1, MOST, variety="seeded")],
                [dict(sku="white", quantity=MOST, tie="lunch"),
                 dict(sku="soft", quantity=MOST, tie="lunch", substitutes=False)])


def long_list():
    """One tied set has a line for each of 1,000 products. Each line has packs of its size or a little more."""
    rng = random.Random(1)
    products = [product(f"p{n}", "all", 100 + n, 0, brand=rng.choice("ab"), variety=rng.choice("xy"))
                for n in range(1000)]
    lines = [dict(sku=f"p{n}", quantity=rng.randint(1, 100), tie="all", substitutes=rng.random() < 0.7)
             for n in range(1000)]
    for n, line in enumerate(lines):
        products[rng.randint(n, min(n + 100, 999)) if line["substitutes"] else n]["stock"] += line["quantity"]
    return lone(products, lines)


def with_one_gone(wave):
    """The basket can't be completed."""
    wave["products"].append(product("gone", "all", 1, 0))
    wave["orders"][0]["lines"].append(dict(sku="gone"))
    return wave


def kilos(count):
    """Each kilo needs a large and a small pack."""
    return [product("kilo", "rice", 1000, 0), product("large", "rice", 750, count),
            product("small", "rice", 250, count)]


def queue(products, skus):
    return dict(products=products, orders=[dict(id=f"o{n}", lines=[dict(sku=sku)]) for n, sku in enumerate(skus)])


def bags_and_kilos(count):
    """The bags' best substitute is all needed for the kilos."""
    return [product("kilo", "rice", 1000, 0), product("bag", "rice", 250, 0), product("half", "rice", 500, 2 * count),
            product("own", "rice", 250, count, brand="own")]


def singles_and_a_set(kinds, singles, tied):
    """Each product has enough for its tied line, but an untied one comes first."""
    products = [product(f"p{n}", f"c{n}", 1, tied) for n in range(kinds)]
    lines = [dict(sku=each["sku"], quantity=singles) for each in products]
    return lone(products, lines + [line | dict(quantity=tied, tie="all") for line in lines], priority=True)


# Each wave, with the fewest items that can be missing from it.
cases = {
    "the longest tied lines": (tied_lunch(), 0),
    "a tied set of 1,000 lines": (long_list(), 0),
    "the same, in an incomplete basket": (with_one_gone(long_list()), 1),
    "the longest line of kilos": (lone(kilos(MOST), [dict(sku="kilo", quantity=MOST)]), 0),
    "the longest tied line of kilos": (lone(kilos(MOST), [dict(sku="kilo", quantity=MOST, tie="all")]), 0),
    "a queue for kilos": (queue(kilos(5000), ["kilo"] * 5001), 1),
    "the longest lines of bags and kilos": (
        lone(bags_and_kilos(MOST), [dict(sku="bag", quantity=MOST), dict(sku="kilo", quantity=MOST)]), 0),
    "a queue for bags and kilos": (queue(bags_and_kilos(2500), ["bag", "kilo"] * 2500), 0),
    "the longest tied line, after single items": (singles_and_a_set(1, 20000, MOST), 20000),
    "a tied set of 5,000 lines, after single items": (singles_and_a_set(5000, 3, 12), 15000),
}

limit_time()
reports = run_all({name: wave for name, (wave, _) in cases.items()})
found = {name: new_totals(report)[1] for name, report in reports.items()}
assert found == {name: fewest for name, (_, fewest) in cases.items()}, found
