#!/usr/bin/env python3
"""Runs the built program on large waves, and checks the rules on the report that it prints."""
import copy
import random
import re
import unittest

from picker import check_first_run, check_second_run, priority_missing, read_table
from program import new_totals, run_all
from waves import product, with_priority

ALLERGENS = ["nuts", "soy", "milk", "egg"]


def busy_day(short_products=480, sizes=(125, 250, 500, 500, 750, 1000)):
    """1,000 orders of about 25 lines, from 2,400 products. By default, a fifth of the categories run short."""
    rng = random.Random(1)
    products = [
        product(f"p{n}", f"c{n // 12}", rng.choice(sizes), 0,
                brand=rng.choice("abc"), variety=rng.choice("xyz"),
                contains=rng.sample(ALLERGENS, rng.choice([0, 0, 1, 2])))
        for n in range(2400)
    ]
    orders = []
    for n in range(1000):
        lines = []
        for wanted in rng.sample(products, rng.randint(1, 50)):
            line = dict(sku=wanted["sku"], quantity=rng.choice([1, 1, 1, 2, 3]), substitutes=rng.random() < 0.95)
            if rng.random() < 0.15:
                line["tie"] = rng.choice("ab")
            wanted["stock"] += line["quantity"]
            lines.append(line)
        orders.append(dict(id=f"o{n}", exclude=rng.sample(ALLERGENS, rng.choice([0, 0, 1, 2])), lines=lines))
    for each in products[:short_products]:
        each["stock"] = round(each["stock"] * rng.uniform(0.2, 1.6))
    return dict(products=products, orders=orders)


def largest_quantities():
    """There's enough for the small orders and one of the huge ones, but only with the small tubs."""
    lines = [dict(quantity=65535, tie="all"), dict(quantity=65535)] + [dict(quantity=1)] * 100
    return dict(
        products=[product("big", "yogurt", 500, 40000), product("small", "yogurt", 250, 60001)],
        orders=[dict(id=f"o{n}", lines=[dict(sku="big") | line]) for n, line in enumerate(lines)],
    )


def long_queue():
    """500 shoppers are too late for a tub. Two halves and a swap of creams gain two baskets at nobody's cost."""
    return dict(
        products=[product("big", "yogurt", 500, 5000), product("small", "yogurt", 250, 2),
                  product("cream", "cream", 500, 0), product("plain", "cream", 500, 1),
                  product("nutty", "cream", 500, 1, contains=["nuts"])],
        orders=[dict(id=f"o{n}", lines=[dict(sku="big", quantity=1)]) for n in range(5500)]
        + [dict(id="first", lines=[dict(sku="cream", quantity=1)]),
           dict(id="careful", exclude=["nuts"], lines=[dict(sku="cream", quantity=1)])],
    )


def queue_for_salsa():
    """There's salsa for half of 5,000 shoppers, and it's the later half whose shells are picked."""
    return dict(
        products=[product("shells", "shells", 1, 2500), product("salsa", "dip", 1, 2500)],
        orders=[dict(id=f"o{n}", lines=[dict(sku="shells", tie="tacos", picked=[["shells"]] * (n >= 2500)),
                                        dict(sku="salsa", tie="tacos")]) for n in range(5000)],
    )


def smallest_first(wave):
    """The old allocation then completes so many baskets that few can be spared for later orders."""
    return wave | dict(orders=sorted(wave["orders"], key=lambda order: len(order["lines"])))


def half_picked(wave, report):
    """Every other aisle is picked as the report says, with a few slips. Then 20 shelves turn out to be empty."""
    wave, rng = copy.deepcopy(wave), random.Random(2)
    products = {each["sku"]: each for each in wave["products"]}
    cells = {(order, ordered): pick for order, ordered, pick, _ in read_table(report.split("\n\n")[0])}
    waiting = [each for each in wave["products"] if int(each["category"][1:]) % 2]
    aisles_left = {each["category"] for each in waiting}
    for order in wave["orders"]:
        for line in order["lines"]:
            if products[line["sku"]]["category"] in aisles_left:
                continue
            ordered = f"{line['quantity']} x {line['sku']}"
            line["picked"], item = [], []
            for count, sku in re.findall(r"(\d+) x (\w+)", cells.get((order["id"], ordered), ordered)):
                for _ in range(int(count)):
                    products[sku]["stock"] -= 1
                    item.append(sku)
                    if sum(products[each]["size"] for each in item) >= products[line["sku"]]["size"]:
                        slip = [f"p{int(line['sku'][1:]) ^ 1}"] * rng.choice([1, 2])
                        line["picked"].append(slip if rng.random() < 0.01 else item)
                        item = []
            del line["picked"][line["quantity"]:]
    for each in rng.sample(waiting, 20):
        each["stock"] = 0
    return wave


# Each wave is run once, and the tests share its report.
waves, reports = {}, {}


def setUpModule():
    busy, storm, queue = busy_day(), busy_day(short_products=2400), long_queue()
    waves.update({
        "busy": busy,
        "busy again": busy,
        "storm": storm,
        "sachets": busy_day(sizes=(4, 30, 100, 150, 500, 1000)),
        "largest": largest_quantities(),
        "queue": queue,
        "salsa": queue_for_salsa(),
        "busy, a tenth with priority": with_priority(busy, lambda at: at % 10 == 0),
        "storm, all with priority": with_priority(storm, lambda at: True),
        "storm, the largest with priority": with_priority(smallest_first(storm), lambda at: at >= 500),
        "queue, latecomers with priority": with_priority(queue, lambda at: at >= 3000),
    })
    reports.update(run_all(waves))
    waves["under way"] = half_picked(busy, reports["busy"])
    reports.update(run_all({"under way": waves["under way"]}))


def checked_baskets(name):
    """Checks the rules on a wave's report, and returns its old and new counts of complete baskets."""
    return check_first_run(waves[name], reports[name])


class LargeWaves(unittest.TestCase):
    def assert_gains_a_fifth(self, name):
        before, after = checked_baskets(name)
        self.assertGreaterEqual(after, before * 1.2, name)

    def assert_fares_as_well(self, name, baskets, missing):
        """Allows 1% fewer baskets and 2% more missing items, as a change to the search alters its random choices."""
        new_baskets, new_missing = new_totals(reports[name])
        self.assertGreaterEqual(new_baskets, 0.99 * baskets, name)
        self.assertLessEqual(new_missing, 1.02 * missing, name)

    # First runs.

    def test_the_same_wave_gets_the_same_report(self):
        self.assertTrue(reports["busy"] == reports["busy again"])

    def test_short_days_keep_the_rules_and_gain_a_fifth_more_baskets(self):
        for name in ["busy", "storm", "sachets"]:
            self.assert_gains_a_fifth(name)

    def test_short_days_fare_as_well_as_they_used_to(self):
        self.assert_fares_as_well("busy", baskets=867, missing=1586)
        self.assert_fares_as_well("storm", baskets=745, missing=6092)
        self.assert_fares_as_well("sachets", baskets=828, missing=1849)

    def test_small_tubs_complete_one_of_the_largest_orders(self):
        self.assertEqual(checked_baskets("largest"), (0, 101))
        self.assertEqual(new_totals(reports["largest"]), (101, 61170))

    def test_a_long_queue_gains_baskets_at_no_shoppers_cost(self):
        self.assertEqual(checked_baskets("queue"), (5001, 5003))
        self.assertEqual(new_totals(reports["queue"]), (5003, 499))
        self.assertFalse("No longer complete" in reports["queue"])

    # Second runs.

    def test_a_second_run_keeps_the_rules_and_puts_back_for_every_reason(self):
        reasons = check_second_run(waves["under way"], reports["under way"])
        self.assertEqual(reasons, {"excluded", "not accepted", "too little", "too many packs", "tie"})

    def test_a_second_run_fares_as_well_as_it_used_to(self):
        self.assert_fares_as_well("under way", baskets=771, missing=1989)

    def test_a_queue_for_the_rest_of_a_set_puts_nothing_back(self):
        self.assertFalse("Put back" in reports["salsa"])

    # Priority.

    def test_a_few_priority_orders_get_everything_and_baskets_are_still_gained(self):
        name = "busy, a tenth with priority"
        self.assert_gains_a_fifth(name)
        self.assertEqual(priority_missing(waves[name], reports[name]), 0)
        self.assertGreater(priority_missing(waves[name], reports["busy"]), 0)

    def test_fewer_items_are_missing_when_every_order_has_priority(self):
        name = "storm, all with priority"
        self.assert_gains_a_fifth(name)
        without_priority = priority_missing(waves[name], reports["storm"])
        self.assertLess(priority_missing(waves[name], reports[name]), 0.92 * without_priority)

    def test_large_priority_orders_take_only_the_baskets_that_rule_4_allows(self):
        name = "storm, the largest with priority"
        before, after = checked_baskets(name)
        self.assertEqual(after, before)

        # The old allocation leaves them about 6,000 items short.
        self.assertLess(priority_missing(waves[name], reports[name]), 1600)

    def test_latecomers_with_priority_are_all_served_in_a_long_queue(self):
        name = "queue, latecomers with priority"
        self.assertEqual(checked_baskets(name), (5001, 5003))
        self.assertEqual(priority_missing(waves[name], reports[name]), 0)


unittest.main()
