#!/usr/bin/env python3
"""Runs the built program on waves of awkward shapes, each of which has to take seconds and not minutes."""
import itertools

from program import limit_time, run_all
from waves import product, rolls, rolls_and_milk, sugar


def one_line(kinds, **line):
    return dict(products=rolls(kinds, 10 * kinds), orders=[dict(id="caterer", lines=[dict(sku="roll0") | line])])


def many_exclusions():
    """50,000 exclusions and 100,000 entries, which all have one word in common."""
    def additives(first, count):
        return [f"additive {n}" for n in range(first, first + count)]

    return dict(
        products=[product(f"p{n}", f"c{n // 10}", 1, n % 3, contains=additives(20 * n, 20)) for n in range(5000)],
        orders=[dict(id=f"o{n}", exclude=additives(10 * n, 10), lines=[dict(sku=f"p{n}")]) for n in range(5000)])


def set_of_substitutes(kinds):
    """A tied set that's supplied, but only just, so that most moves to upgrade it leave it out."""
    products = [product(f"roll{n}", "rolls", 1, 6 * (n % 2), brand="abc"[n % 3]) for n in range(kinds)]
    lines = [dict(sku=f"roll{n}", quantity=3, tie="all", substitutes=n % 10 != 1) for n in range(kinds)]
    return dict(products=products, orders=[dict(id="caterer", lines=lines)])


def partly_picked(wave, packs, share):
    """Puts these packs in the tote for a share of each line's rolls."""
    for order in wave["orders"]:
        for line in order["lines"]:
            if line["sku"] == "roll0":
                line["picked"] = [packs] * round(line["quantity"] * share)
    return wave


waves = {
    "the longest line, with 2,000 kinds": one_line(2000, quantity=65535),
    "a tied line that can't be supplied": one_line(300, quantity=4000, tie="all"),
    "a tied set of 3,000 kinds": set_of_substitutes(3000),
    "every shopper has exclusions of their own": many_exclusions(),
    "a queue for sugar, with plenty of sachets": sugar(28, stock=10**6, bag_size=1000, shoppers=5000, quantity=1),
    "the longest line, with 5,000 lone sachets": sugar(5000, stock=1, bag_size=12000, shoppers=1, quantity=65535),
}

# Few or many substitutes, small or huge orders, with or without ties and a shortage.
for shape in itertools.product([1, 1000], [3, 60000], [False, True], [10000, 60000]):
    waves["kinds {}, quantity {}, tied {}, stock {}".format(*shape)] = rolls_and_milk(*shape)

# The same shapes with two thirds picked. The shelves have enough for only half of the rest.
for kinds, quantity, tied in itertools.product([1, 1000], [3, 60000], [False, True]):
    waves[f"partly picked: kinds {kinds}, quantity {quantity}, tied {tied}"] = partly_picked(
        rolls_and_milk(kinds, quantity, tied, 10000), [f"roll{kinds - 1}"], 2 / 3)

waves["the longest line, all picked wrongly"] = partly_picked(one_line(2000, quantity=65535), ["roll1"] * 7, 1)
waves["one item of a million packs"] = partly_picked(one_line(2000, quantity=1), ["roll1", "roll2"] * 500000, 1)

limit_time()
run_all(waves)
