#!/usr/bin/env python3
"""Runs the built program on large waves, and checks the rules on the report that it prints."""
import json
import os
import random
import re
import subprocess
from collections import Counter

ALLERGENS = ["nuts", "soy", "milk", "egg"]


def product(sku, category, size, stock, **rest):
    return dict(sku=sku, category=category, size=size, unit="g", price=size, stock=stock, contains=[]) | rest


def busy_day():
    """1,000 orders of about 25 lines, from 2,400 products. A fifth of the categories run short."""
    rng = random.Random(1)
    products = [
        product(f"p{n}", f"c{n // 12}", rng.choice([125, 250, 500, 500, 750, 1000]), 0,
                brand=rng.choice("abc"), variety=rng.choice("xyz"),
                contains=rng.sample(ALLERGENS, rng.choice([0, 0, 1, 2])))
        for n in range(2400)
    ]
    orders = []
    for n in range(1000):
        lines = []
        for wanted in rng.sample(products, rng.randint(1, 50)):
            line = dict(sku=wanted["sku"], quantity=rng.choice([1, 1, 1, 2, 3]), substitutes=rng.random() < 0.95)
            if rng.random() < 0.15:
                line["tie"] = rng.choice("ab")
            wanted["stock"] += line["quantity"]
            lines.append(line)
        orders.append(dict(id=f"o{n}", exclude=rng.sample(ALLERGENS, rng.choice([0, 0, 1, 2])), lines=lines))
    for each in products[:480]:
        each["stock"] = round(each["stock"] * rng.uniform(0.2, 1.6))
    return dict(products=products, orders=orders)


def largest_quantities():
    """There's enough for the small orders and one of the huge ones, but only with the small tubs."""
    lines = [dict(quantity=65535, tie="all"), dict(quantity=65535)] + [dict(quantity=1)] * 100
    return dict(
        products=[product("big", "yogurt", 500, 40000), product("small", "yogurt", 250, 60001)],
        orders=[dict(id=f"o{n}", lines=[dict(sku="big") | line]) for n, line in enumerate(lines)],
    )


def check(wave):
    """Picks the wave as the report says. Returns the old and new counts of complete baskets."""
    report = subprocess.run([os.environ["PROGRAM"], "-"], input=json.dumps(wave), text=True,
                            stdout=subprocess.PIPE, check=True).stdout
    changes, totals = report.split("\n\n")[:2]
    rows = [re.split("  +", row) for row in changes.splitlines()[2:]]
    picks = {(order, ordered): pick for order, ordered, pick, _ in rows}
    products = {each["sku"]: each for each in wave["products"]}

    promised, missing, incomplete = Counter(), 0, set()
    for order in wave["orders"]:
        ties = {}
        for line in order["lines"]:
            ordered = f"{line['quantity']} x {line['sku']}"
            pick = picks.pop((order["id"], ordered), ordered)
            gaps = sum(map(int, re.findall(r"(\d+) missing", pick)))
            amount = 0
            for count, sku in re.findall(r"(\d+) x (\w+)", pick):
                promised[sku] += int(count)
                amount += int(count) * products[sku]["size"]
                if sku != line["sku"]:
                    assert line.get("substitutes", True), (order["id"], pick)
                    assert products[sku]["category"] == products[line["sku"]]["category"]
                    assert not set(products[sku]["contains"]) & set(order.get("exclude", []))
            assert amount >= (line["quantity"] - gaps) * products[line["sku"]]["size"]
            if "tie" in line:
                assert gaps in (0, line["quantity"]), (order["id"], pick)
                assert ties.setdefault(line["tie"], gaps == 0) == (gaps == 0), (order["id"], pick)
            missing += gaps
            if gaps:
                incomplete.add(order["id"])

    assert not picks, picks
    assert all(count <= products[sku]["stock"] for sku, count in promised.items())
    old_complete, new_complete, _, new_missing = map(int, re.findall(r"\d+", totals))
    assert (new_complete, new_missing) == (len(wave["orders"]) - len(incomplete), missing)
    return old_complete, new_complete


before, after = check(busy_day())
print(f"a busy day: {before} complete baskets became {after}")
assert after >= before * 1.2
assert check(largest_quantities()) == (0, 101)
