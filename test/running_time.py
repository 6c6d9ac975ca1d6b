#!/usr/bin/env python3
"""Runs the built program on waves of awkward shapes, each of which has to take seconds and not minutes."""
import itertools
import json
import os
import resource
import subprocess
from concurrent.futures import ThreadPoolExecutor

# Each run inherits this limit. It counts processor time, so a busy machine doesn't matter.
MAX_SECONDS = 40
resource.setrlimit(resource.RLIMIT_CPU, (MAX_SECONDS, MAX_SECONDS))


def product(sku, category, stock):
    return dict(sku=sku, category=category, size=1, unit="each", price=1, stock=stock, contains=[])


def rolls(kinds, stock):
    """Any of these can stand in for any other."""
    return [product(f"roll{n}", "rolls", stock // kinds) for n in range(kinds)]


def one_line(kinds, **line):
    return dict(products=rolls(kinds, 10 * kinds), orders=[dict(id="caterer", lines=[dict(sku="roll0") | line])])


def rolls_and_milk(kinds, quantity, tied, stock):
    """Orders for 60,000 rolls in all. Each also wants milk, which 1,000 shoppers are waiting for."""
    tie = dict(tie="all") if tied else {}
    milk, gone = dict(sku="milk"), dict(sku="gone")
    baskets = [[milk]] * 10 + [[milk, gone]] * 1000
    baskets += [[dict(sku="roll0", quantity=quantity) | tie, milk]] * (60000 // quantity)
    return dict(products=rolls(kinds, stock) + [product("milk", "milk", 10), product("gone", "gone", 0)],
                orders=[dict(id=f"o{n}", lines=lines) for n, lines in enumerate(baskets)])


def many_exclusions():
    """50,000 exclusions and 100,000 entries, which all have one word in common."""
    def additives(first, count):
        return [f"additive {n}" for n in range(first, first + count)]

    return dict(
        products=[product(f"p{n}", f"c{n // 10}", n % 3) | dict(contains=additives(20 * n, 20)) for n in range(5000)],
        orders=[dict(id=f"o{n}", exclude=additives(10 * n, 10), lines=[dict(sku=f"p{n}")]) for n in range(5000)])


def sugar(kinds, stock, bag_size, shoppers, quantity):
    """The bags and half bags run out. The best-rated substitutes are sachets, which can't make up the rest."""
    def pack(sku, size, stock):
        return product(sku, "sugar", stock) | dict(size=size, price=size)

    return dict(
        products=[pack("bag", bag_size, 100), pack("half", bag_size // 2, 3000) | dict(variety="brown")]
        + [pack(f"sachet{n}", 2 + n % 2, stock) for n in range(kinds)],
        orders=[dict(id=f"o{n}", lines=[dict(sku="bag", quantity=quantity)]) for n in range(shoppers)])


def set_of_substitutes(kinds):
    """A tied set that's supplied, but only just, so that most moves to upgrade it leave it out."""
    products = [product(f"roll{n}", "rolls", 6 * (n % 2)) | dict(brand="abc"[n % 3]) for n in range(kinds)]
    lines = [dict(sku=f"roll{n}", quantity=3, tie="all", substitutes=n % 10 != 1) for n in range(kinds)]
    return dict(products=products, orders=[dict(id="caterer", lines=lines)])


def partly_picked(wave, packs, share):
    """Puts these packs in the tote for a share of each line's rolls."""
    for order in wave["orders"]:
        for line in order["lines"]:
            if line["sku"] == "roll0":
                line["picked"] = [packs] * round(line["quantity"] * share)
    return wave


def finishes(wave):
    run = subprocess.run([os.environ["PROGRAM"], "-"], input=json.dumps(wave), text=True, stdout=subprocess.PIPE)
    return run.returncode == 0 and "Complete baskets" in run.stdout


def check_times(waves):
    with ThreadPoolExecutor(os.cpu_count()) as pool:
        failed = [name for name, finished in zip(waves, pool.map(finishes, waves.values())) if not finished]

    assert not failed, f"these failed, or took over {MAX_SECONDS} s: {failed}"


waves = {
    "the longest line, with 2,000 kinds": one_line(2000, quantity=65535),
    "a tied line that can't be supplied": one_line(300, quantity=4000, tie="all"),
    "a tied set of 3,000 kinds": set_of_substitutes(3000),
    "every shopper has exclusions of their own": many_exclusions(),
    "a queue for sugar, with plenty of sachets": sugar(28, stock=10**6, bag_size=1000, shoppers=5000, quantity=1),
    "the longest line, with 5,000 lone sachets": sugar(5000, stock=1, bag_size=12000, shoppers=1, quantity=65535),
}

# Few or many substitutes, small or huge orders, with or without ties and a shortage.
for shape in itertools.product([1, 1000], [3, 60000], [False, True], [10000, 60000]):
    waves["kinds {}, quantity {}, tied {}, stock {}".format(*shape)] = rolls_and_milk(*shape)

# The same shapes with two thirds picked. The shelves have enough for only half of the rest.
for kinds, quantity, tied in itertools.product([1, 1000], [3, 60000], [False, True]):
    waves[f"partly picked: kinds {kinds}, quantity {quantity}, tied {tied}"] = partly_picked(
        rolls_and_milk(kinds, quantity, tied, 10000), [f"roll{kinds - 1}"], 2 / 3)

waves["the longest line, all picked wrongly"] = partly_picked(one_line(2000, quantity=65535), ["roll1"] * 7, 1)
waves["one item of a million packs"] = partly_picked(one_line(2000, quantity=1), ["roll1", "roll2"] * 500000, 1)

if __name__ == "__main__":
    check_times(waves)
