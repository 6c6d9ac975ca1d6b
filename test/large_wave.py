#!/usr/bin/env python3
"""Runs the built program on large waves, and checks the rules on the report that it prints."""
import copy
import random
import re
from collections import Counter, defaultdict

from program import new_totals, run_all
from waves import product, with_priority

ALLERGENS = ["nuts", "soy", "milk", "egg"]


def busy_day(short_products=480, sizes=(125, 250, 500, 500, 750, 1000)):
    """1,000 orders of about 25 lines, from 2,400 products. By default, a fifth of the categories run short."""
    rng = random.Random(1)
    products = [
        product(f"p{n}", f"c{n // 12}", rng.choice(sizes), 0,
                brand=rng.choice("abc"), variety=rng.choice("xyz"),
                contains=rng.sample(ALLERGENS, rng.choice([0, 0, 1, 2])))
        for n in range(2400)
    ]
    orders = []
    for n in range(1000):
        lines = []
        for wanted in rng.sample(products, rng.randint(1, 50)):
            line = dict(sku=wanted["sku"], quantity=rng.choice([1, 1, 1, 2, 3]), substitutes=rng.random() < 0.95)
            if rng.random() < 0.15:
                line["tie"] = rng.choice("ab")
            wanted["stock"] += line["quantity"]
            lines.append(line)
        orders.append(dict(id=f"o{n}", exclude=rng.sample(ALLERGENS, rng.choice([0, 0, 1, 2])), lines=lines))
    for each in products[:short_products]:
        each["stock"] = round(each["stock"] * rng.uniform(0.2, 1.6))
    return dict(products=products, orders=orders)


def largest_quantities():
    """There's enough for the small orders and one of the huge ones, but only with the small tubs."""
    lines = [dict(quantity=65535, tie="all"), dict(quantity=65535)] + [dict(quantity=1)] * 100
    return dict(
        products=[product("big", "yogurt", 500, 40000), product("small", "yogurt", 250, 60001)],
        orders=[dict(id=f"o{n}", lines=[dict(sku="big") | line]) for n, line in enumerate(lines)],
    )


def long_queue():
    """500 shoppers are too late for a tub. Two halves and a swap of creams gain two baskets at nobody's cost."""
    return dict(
        products=[product("big", "yogurt", 500, 5000), product("small", "yogurt", 250, 2),
                  product("cream", "cream", 500, 0), product("plain", "cream", 500, 1),
                  product("nutty", "cream", 500, 1, contains=["nuts"])],
        orders=[dict(id=f"o{n}", lines=[dict(sku="big", quantity=1)]) for n in range(5500)]
        + [dict(id="first", lines=[dict(sku="cream", quantity=1)]),
           dict(id="careful", exclude=["nuts"], lines=[dict(sku="cream", quantity=1)])],
    )


def smallest_first(wave):
    """The old allocation then completes so many baskets that few can be spared for later orders."""
    return wave | dict(orders=sorted(wave["orders"], key=lambda order: len(order["lines"])))


class Picker:
    """Takes packs from the shelves, a line at a time, as one column of the report says."""

    def __init__(self, wave):
        self.products = {each["sku"]: each for each in wave["products"]}
        self.left = {each["sku"]: each["stock"] for each in wave["products"]}
        self.categories = defaultdict(list)
        for each in wave["products"]:
            self.categories[each["category"]].append(each)
        self.missing, self.incomplete = 0, set()

    def acceptable(self, order, line):
        """Every price here is in proportion to the size, so no rating falls below 60 by price."""
        wanted = self.products[line["sku"]]
        return {wanted["sku"]} | {
            each["sku"] for each in self.categories[wanted["category"]]
            if line.get("substitutes", True) and each["size"] <= 2 * wanted["size"]
            and not set(each["contains"]) & set(order.get("exclude", []))
        }

    def pick(self, order, line, cell):
        """Returns the packs that were taken, and how many of the line's items are missing."""
        packs = Counter({sku: int(count) for count, sku in re.findall(r"(\d+) x (\w+)", cell)})
        gaps = sum(map(int, re.findall(r"(\d+) missing", cell)))
        assert packs.keys() <= self.acceptable(order, line), (order["id"], cell)
        amount = sum(count * self.products[sku]["size"] for sku, count in packs.items())
        assert amount >= (line["quantity"] - gaps) * self.products[line["sku"]]["size"], (order["id"], cell)
        assert sum(packs.values()) <= 6 * (line["quantity"] - gaps), (order["id"], cell)
        for sku, count in packs.items():
            self.left[sku] -= count
            assert self.left[sku] >= 0, (order["id"], cell)
        self.missing += gaps
        if gaps:
            self.incomplete.add(order["id"])
        return packs, gaps

    def sizes_left(self, order, line):
        """Lists the size and number of each acceptable kind of pack that's still on the shelves."""
        return [(self.products[sku]["size"], self.left[sku]) for sku in self.acceptable(order, line) if self.left[sku]]

    def most_left(self, order, line):
        """Adds up the six largest acceptable packs that are still on the shelves."""
        return sum(sorted(size for size, count in self.sizes_left(order, line) for _ in range(min(count, 6)))[-6:])

    def size_of(self, line):
        return self.products[line["sku"]]["size"]


def pick_in_arrival_order(picker, order, line, cell):
    """The old module gives what was ordered while it lasts, and then any one pack that's enough."""
    as_ordered = min(line["quantity"], picker.left[line["sku"]])
    packs, gaps = picker.pick(order, line, cell)
    assert packs[line["sku"]] == as_ordered, (order["id"], cell)
    assert sum(packs.values()) + gaps == line["quantity"], (order["id"], cell)
    if gaps:
        assert all(size < picker.size_of(line) for size, _ in picker.sizes_left(order, line)), (order["id"], cell)


def check(wave, report):
    """Picks the wave both ways, as the report says. Returns the old and new counts of complete baskets."""
    changes, totals, *endings = report.removesuffix("\n").split("\n\n")
    rows = read_table(changes)
    cells = {(order, ordered): (pick, old_pick) for order, ordered, pick, old_pick in rows}
    assert len(cells) == len(rows)

    old, new, picked = Picker(wave), Picker(wave), []
    for order in wave["orders"]:
        ties = {}
        for line in order["lines"]:
            ordered = f"{line['quantity']} x {line['sku']}"
            pick, old_pick = cells.pop((order["id"], ordered), (ordered, ordered))
            pick_in_arrival_order(old, order, line, old_pick)
            packs, gaps = new.pick(order, line, pick)
            picked.append((order, line, packs, gaps))
            if "tie" in line:
                assert gaps in (0, line["quantity"]), (order["id"], pick)
                assert ties.setdefault(line["tie"], gaps == 0) == (gaps == 0), (order["id"], pick)
    assert not cells, cells

    # Nothing is left on the shelves that a shopper is waiting for.
    for order, line, packs, gaps in picked:
        if packs.keys() - {line["sku"]}:
            assert new.left[line["sku"]] == 0, (order["id"], line)
        if gaps and "tie" not in line:
            assert new.most_left(order, line) < new.size_of(line), (order["id"], line)

    # No basket is incomplete for want of packs that no complete or priority basket uses.
    spare, own, wanted = Counter(new.left), defaultdict(Counter), defaultdict(Counter)
    for order, line, packs, gaps in picked:
        if order["id"] in new.incomplete:
            if not order.get("priority"):
                spare.update(packs)
                own[order["id"]].update(packs)
            wanted[order["id"]][line["sku"]] += gaps
    for each in new.incomplete:
        assert any(spare[sku] - own[each][sku] < gaps for sku, gaps in wanted[each].items()), each

    # No two shoppers each have the other's product as a substitute.
    given = {(line["sku"], sku) for _, line, packs, _ in picked for sku in packs if sku != line["sku"]}
    crossed = [(ordered, sku) for ordered, sku in given if ordered < sku and (sku, ordered) in given]
    assert not crossed, crossed

    ids = [order["id"] for order in wave["orders"]]
    complete = len(ids) - len(old.incomplete), len(ids) - len(new.incomplete)
    assert tuple(map(int, re.findall(r"\d+", totals))) == (*complete, old.missing, new.missing)
    losers = [each for each in ids if each in new.incomplete and each not in old.incomplete]
    to_ring = [order["id"] for order in wave["orders"] if order.get("priority") and order["id"] in new.incomplete]
    named = [("No longer complete", losers), ("Priority orders not complete", to_ring)]
    assert report.endswith("\n") and endings == [f"{heading}: {', '.join(names)}" for heading, names in named if names]
    return complete


def priority_missing(wave, report):
    ids = {order["id"] for order in wave["orders"] if order.get("priority")}
    picks = [pick for order, _, pick, _ in read_table(report.split("\n\n")[0]) if order in ids]
    return sum(int(count) for pick in picks for count in re.findall(r"(\d+) missing", pick))


def fares_as_well(report, baskets, missing):
    """Allows 1% fewer baskets and 2% more missing items, since any change alters the search's random choices."""
    new_baskets, new_missing = new_totals(report)
    return new_baskets >= 0.99 * baskets and new_missing <= 1.02 * missing


def read_table(section):
    return [re.split("  +", row) for row in section.splitlines()[2:]]


def half_picked(wave, report):
    """Every other aisle is picked as the report says, with a few slips. Then 20 shelves turn out to be empty."""
    wave, rng = copy.deepcopy(wave), random.Random(2)
    products = {each["sku"]: each for each in wave["products"]}
    cells = {(order, ordered): pick for order, ordered, pick, _ in read_table(report.split("\n\n")[0])}
    waiting = [each for each in wave["products"] if int(each["category"][1:]) % 2]
    aisles_left = {each["category"] for each in waiting}
    for order in wave["orders"]:
        for line in order["lines"]:
            if products[line["sku"]]["category"] in aisles_left:
                continue
            ordered = f"{line['quantity']} x {line['sku']}"
            line["picked"], item = [], []
            for count, sku in re.findall(r"(\d+) x (\w+)", cells.get((order["id"], ordered), ordered)):
                for _ in range(int(count)):
                    products[sku]["stock"] -= 1
                    item.append(sku)
                    if sum(products[each]["size"] for each in item) >= products[line["sku"]]["size"]:
                        slip = [f"p{int(line['sku'][1:]) ^ 1}"] * rng.choice([1, 2])
                        line["picked"].append(slip if rng.random() < 0.01 else item)
                        item = []
            del line["picked"][line["quantity"]:]
    for each in rng.sample(waiting, 20):
        each["stock"] = 0
    return wave


def find_fault(picker, order, line, packs):
    sizes = sorted(picker.products[sku]["size"] for sku in packs)
    if any(set(picker.products[sku]["contains"]) & set(order["exclude"]) for sku in set(packs) - {line["sku"]}):
        return "excluded"
    if set(packs) - picker.acceptable(order, line):
        return "not accepted"
    if sum(sizes) < picker.size_of(line):
        return "too little"
    if len(sizes) > 6 or sum(sizes[1:]) >= picker.size_of(line):
        return "too many packs"


def check_second_run(wave, report):
    """Puts back and picks as the report says. Returns the reasons that it gives for putting things back."""
    put_back, changes, totals, *_ = report.split("\n\n")
    cells = {(order, due.split()[-1]): (due, pick, old_pick) for order, due, pick, old_pick in read_table(changes)}
    left_out = {(order, tie) for (order, _), row in cells.items() for tie in re.findall(r"tie: (\w+)", row[1])}

    old, new, expected, lacking, emptied = Picker(wave), Picker(wave), [], defaultdict(Counter), set()
    for order in wave["orders"]:
        for line in order["lines"]:
            tied_set, sound, is_put_back = (order["id"], line.get("tie")), 0, False
            for packs in line.get("picked", []):
                fault = find_fault(new, order, line, packs)
                sound += not fault
                if fault or tied_set in left_out:
                    is_put_back = True
                    counts = Counter(sorted(packs, key=lambda sku: int(sku[1:])))
                    listed = ", ".join(f"{count} x {sku}" for sku, count in counts.items())
                    expected.append([order["id"], line["sku"], listed, fault or f"tie: {line['tie']}"])

            unpicked = line["quantity"] - sound
            due = line["quantity"] if tied_set in left_out else unpicked
            as_ordered = f"{due} x {line['sku']}"
            assert (order["id"], line["sku"]) in cells or not is_put_back, (order["id"], line)
            heading, pick, old_pick = cells.pop((order["id"], line["sku"]), (as_ordered,) * 3)
            assert heading == as_ordered, (order["id"], line)
            _, gaps = new.pick(order, line | dict(quantity=due), pick)
            if "tie" in line:
                assert gaps == (due if tied_set in left_out else 0), (order["id"], pick)
            if tied_set in left_out and sound:
                # The old allocation keeps these items, so they don't come from its shelves.
                emptied.add(tied_set)
                for packs in line["picked"]:
                    for sku in packs:
                        old.left[sku] += not find_fault(new, order, line, packs)
            old.pick(order, line | dict(quantity=due), old_pick)
            lacking[tied_set][line["sku"]] += unpicked

    assert not cells, cells
    assert read_table(put_back) == expected
    for tied_set in emptied:
        assert any(count > new.left[sku] for sku, count in lacking[tied_set].items()), tied_set
    complete = [len(wave["orders"]) - len(picker.incomplete) for picker in (old, new)]
    assert list(map(int, re.findall(r"\d+", totals))) == [*complete, old.missing, new.missing]
    assert complete[1] > complete[0]
    return {row[-1].split(":")[0] for row in expected}


def queue_for_salsa():
    """There's salsa for half of 5,000 shoppers, and it's the later half whose shells are picked."""
    return dict(
        products=[product("shells", "shells", 1, 2500), product("salsa", "dip", 1, 2500)],
        orders=[dict(id=f"o{n}", lines=[dict(sku="shells", tie="tacos", picked=[["shells"]] * (n >= 2500)),
                                        dict(sku="salsa", tie="tacos")]) for n in range(5000)],
    )


busy, storm, largest, queue = busy_day(), busy_day(short_products=2400), largest_quantities(), long_queue()
sachets = busy_day(sizes=(4, 30, 100, 150, 500, 1000))
busy_report, repeated, storm_report, sachets_report, largest_report, queue_report = run_all(
    dict(busy=busy, repeated=busy, storm=storm, sachets=sachets, largest=largest, queue=queue)).values()

assert busy_report == repeated
before, after = check(busy, busy_report)
print(f"a busy day: {before} complete baskets became {after}")
assert after >= before * 1.2
before, after = check(storm, storm_report)
assert after >= before * 1.2
before, after = check(sachets, sachets_report)
assert after >= before * 1.2
assert check(largest, largest_report) == (0, 101)
assert check(queue, queue_report) == (5001, 5003)
assert "No longer complete" not in queue_report

# A change may move items about, but not make these waves worse by more than chance does.
assert fares_as_well(busy_report, baskets=867, missing=1586)
assert fares_as_well(storm_report, baskets=745, missing=6092)
assert fares_as_well(sachets_report, baskets=828, missing=1849)
assert new_totals(largest_report) == (101, 61170) and new_totals(queue_report) == (5003, 499)

under_way = half_picked(busy, busy_report)
some, everyone = with_priority(busy, lambda at: at % 10 == 0), with_priority(storm, lambda at: True)
largest_half = with_priority(smallest_first(storm), lambda at: at >= 500)
latecomers = with_priority(queue, lambda at: at >= 3000)
second_report, salsa_report, some_report, everyone_report, largest_half_report, latecomers_report = run_all(
    dict(under_way=under_way, salsa=queue_for_salsa(), some=some, everyone=everyone, largest_half=largest_half,
         latecomers=latecomers)).values()

assert check_second_run(under_way, second_report) == {"excluded", "not accepted", "too little", "too many packs", "tie"}
assert "Put back" not in salsa_report
assert fares_as_well(second_report, baskets=771, missing=1989)

# A few priority orders get everything, and nearly as many baskets are complete as without them.
before, after = check(some, some_report)
assert priority_missing(some, some_report) == 0 < priority_missing(some, busy_report)
assert after >= before * 1.2
before, after = check(everyone, everyone_report)
assert priority_missing(everyone, everyone_report) < 0.92 * priority_missing(everyone, storm_report)
assert after >= before * 1.2

# Rule 4 holds these back. The old allocation leaves them about 6,000 items short.
before, after = check(largest_half, largest_half_report)
assert priority_missing(largest_half, largest_half_report) < 1600
assert after == before
assert check(latecomers, latecomers_report) == (5001, 5003)
assert priority_missing(latecomers, latecomers_report) == 0
