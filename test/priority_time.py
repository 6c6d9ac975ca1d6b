#!/usr/bin/env python3
"""Like running_time.py, for awkward waves that have priority orders."""
import itertools

from program import limit_time, run_all
from waves import rolls, rolls_and_milk, sugar, with_priority


def queue_for_rolls(shoppers, quantity):
    """There are rolls of 1,000 kinds, and enough for half of the shoppers."""
    return dict(products=rolls(1000, shoppers * quantity // 2),
                orders=[dict(id=f"o{n}", lines=[dict(sku="roll0", quantity=quantity)]) for n in range(shoppers)])


def sachets_in_one_basket():
    """A complete basket has 2,000 lone sachets, which are no use to the order that waits for them."""
    wave = sugar(2000, stock=1, bag_size=12000, shoppers=1, quantity=20000)
    wave["orders"].insert(0, dict(id="collector", lines=[dict(sku=f"sachet{n}") for n in range(2000)]))
    return wave


waves = {
    "half of a huge queue": with_priority(queue_for_rolls(60000, 1), lambda at: at >= 30000),
    "the later of two huge orders": with_priority(queue_for_rolls(2, 60000), lambda at: at >= 1),
    "an order that sachets can't help": with_priority(sachets_in_one_basket(), lambda at: at >= 1),
}

# Every order has priority, or the later half of those who want rolls.
for kinds, tied, first in itertools.product([1, 1000], [False, True], [0, 11010]):
    waves[f"kinds {kinds}, tied {tied}, from {first}"] = with_priority(
        rolls_and_milk(kinds, 3, tied, 10000), lambda at: at >= first)

limit_time()
run_all(waves)
