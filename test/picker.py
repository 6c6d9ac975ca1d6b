"""Follows a report as the pickers would, and checks the rules of NOTES.md without any of the program's code."""
import re
from collections import Counter, defaultdict


def read_table(section):
    return [re.split("  +", row) for row in section.splitlines()[2:]]


class Picker:
    """Takes packs from the shelves, a line at a time, as one column of the report says."""

    def __init__(self, wave):
        self.products = {each["sku"]: each for each in wave["products"]}
        self.left = {each["sku"]: each["stock"] for each in wave["products"]}
        self.categories = defaultdict(list)
        for each in wave["products"]:
            self.categories[each["category"]].append(each)
        self.missing, self.incomplete = 0, set()

    def acceptable(self, order, line):
        """Every price here is in proportion to the size, so no rating falls below 60 by price."""
        wanted = self.products[line["sku"]]
        return {wanted["sku"]} | {
            each["sku"] for each in self.categories[wanted["category"]]
            if line.get("substitutes", True) and each["size"] <= 2 * wanted["size"]
            and not set(each["contains"]) & set(order.get("exclude", []))
        }

    def pick(self, order, line, cell):
        """Returns the packs that were taken, and how many of the line's items are missing."""
        packs = Counter({sku: int(count) for count, sku in re.findall(r"(\d+) x (\w+)", cell)})
        gaps = sum(map(int, re.findall(r"(\d+) missing", cell)))
        assert packs.keys() <= self.acceptable(order, line), ("rules 2 and 5: an unacceptable pack", order["id"], cell)
        amount = sum(count * self.products[sku]["size"] for sku, count in packs.items())
        assert amount >= (line["quantity"] - gaps) * self.products[line["sku"]]["size"], (
            "rule 5: less than was ordered", order["id"], cell)
        assert sum(packs.values()) <= 6 * (line["quantity"] - gaps), ("rule 6: too many packs", order["id"], cell)
        for sku, count in packs.items():
            self.left[sku] -= count
            assert self.left[sku] >= 0, ("rule 1: beyond the stock", order["id"], cell)
        self.missing += gaps
        if gaps:
            self.incomplete.add(order["id"])
        return packs, gaps

    def sizes_left(self, order, line):
        """Lists the size and number of each acceptable kind of pack that's still on the shelves."""
        return [(self.products[sku]["size"], self.left[sku]) for sku in self.acceptable(order, line) if self.left[sku]]

    def most_left(self, order, line):
        """Adds up the six largest acceptable packs that are still on the shelves."""
        return sum(sorted(size for size, count in self.sizes_left(order, line) for _ in range(min(count, 6)))[-6:])

    def size_of(self, line):
        return self.products[line["sku"]]["size"]


def pick_in_arrival_order(picker, order, line, cell):
    """The old module gives what was ordered while it lasts, and then any one pack that's enough."""
    as_ordered = min(line["quantity"], picker.left[line["sku"]])
    packs, gaps = picker.pick(order, line, cell)
    assert packs[line["sku"]] == as_ordered, ("old allocation: not as ordered while it lasts", order["id"], cell)
    assert sum(packs.values()) + gaps == line["quantity"], ("old allocation: not one pack an item", order["id"], cell)
    if gaps:
        assert all(size < picker.size_of(line) for size, _ in picker.sizes_left(order, line)), (
            "old allocation: a pack that's enough was left", order["id"], cell)


def check_shelves(picker, picked):
    for order, line, packs, gaps in picked:
        if packs.keys() - {line["sku"]}:
            assert picker.left[line["sku"]] == 0, ("leftovers: a substitute for what's on the shelf", order["id"], line)
        if gaps and "tie" not in line:
            assert picker.most_left(order, line) < picker.size_of(line), (
                "leftovers: the shelves could supply a missing item", order["id"], line)


def check_spare_packs(picker, picked):
    spare, own, wanted = Counter(picker.left), defaultdict(Counter), defaultdict(Counter)
    for order, line, packs, gaps in picked:
        if order["id"] in picker.incomplete:
            if not order.get("priority"):
                spare.update(packs)
                own[order["id"]].update(packs)
            wanted[order["id"]][line["sku"]] += gaps
    for each in picker.incomplete:
        assert any(spare[sku] - own[each][sku] < gaps for sku, gaps in wanted[each].items()), (
            "leftovers: spare packs could complete a basket", each)


def check_rings(picked):
    given = {(line["sku"], sku) for _, line, packs, _ in picked for sku in packs if sku != line["sku"]}
    crossed = [(ordered, sku) for ordered, sku in given if ordered < sku and (sku, ordered) in given]
    assert not crossed, ("leftovers: two shoppers each have the other's product", crossed)


def check_first_run(wave, report):
    """Picks the wave both ways, as the report says. Returns the old and new counts of complete baskets."""
    changes, totals, *endings = report.removesuffix("\n").split("\n\n")
    rows = read_table(changes)
    cells = {(order, ordered): (pick, old_pick) for order, ordered, pick, old_pick in rows}
    assert len(cells) == len(rows), "report: a row is repeated"

    old, new, picked = Picker(wave), Picker(wave), []
    for order in wave["orders"]:
        ties = {}
        for line in order["lines"]:
            ordered = f"{line['quantity']} x {line['sku']}"
            pick, old_pick = cells.pop((order["id"], ordered), (ordered, ordered))
            pick_in_arrival_order(old, order, line, old_pick)
            packs, gaps = new.pick(order, line, pick)
            picked.append((order, line, packs, gaps))
            if "tie" in line:
                assert gaps in (0, line["quantity"]), ("rule 3: part of a tied line", order["id"], pick)
                assert ties.setdefault(line["tie"], gaps == 0) == (gaps == 0), (
                    "rule 3: part of a tied set", order["id"], pick)
    assert not cells, ("report: rows for nothing that was ordered", cells)

    check_shelves(new, picked)
    check_spare_packs(new, picked)
    check_rings(picked)

    ids = [order["id"] for order in wave["orders"]]
    complete = len(ids) - len(old.incomplete), len(ids) - len(new.incomplete)
    assert tuple(map(int, re.findall(r"\d+", totals))) == (*complete, old.missing, new.missing), "report: wrong totals"
    losers = [each for each in ids if each in new.incomplete and each not in old.incomplete]
    to_ring = [order["id"] for order in wave["orders"] if order.get("priority") and order["id"] in new.incomplete]
    named = [("No longer complete", losers), ("Priority orders not complete", to_ring)]
    assert report.endswith("\n"), "report: its last line isn't ended"
    assert endings == [f"{heading}: {', '.join(names)}" for heading, names in named if names], (
        "rule 11, or the list of those who lost out: the wrong orders are named")
    return complete


def priority_missing(wave, report):
    ids = {order["id"] for order in wave["orders"] if order.get("priority")}
    picks = [pick for order, _, pick, _ in read_table(report.split("\n\n")[0]) if order in ids]
    return sum(int(count) for pick in picks for count in re.findall(r"(\d+) missing", pick))


def find_fault(picker, order, line, packs):
    sizes = sorted(picker.products[sku]["size"] for sku in packs)
    if any(set(picker.products[sku]["contains"]) & set(order["exclude"]) for sku in set(packs) - {line["sku"]}):
        return "excluded"
    if set(packs) - picker.acceptable(order, line):
        return "not accepted"
    if sum(sizes) < picker.size_of(line):
        return "too little"
    if len(sizes) > 6 or sum(sizes[1:]) >= picker.size_of(line):
        return "too many packs"


def check_second_run(wave, report):
    """Puts back and picks as the report says. Returns the reasons that it gives for putting things back."""
    put_back, changes, totals, *_ = report.split("\n\n")
    cells = {(order, due.split()[-1]): (due, pick, old_pick) for order, due, pick, old_pick in read_table(changes)}
    left_out = {(order, tie) for (order, _), row in cells.items() for tie in re.findall(r"tie: (\w+)", row[1])}

    old, new, expected, lacking, emptied = Picker(wave), Picker(wave), [], defaultdict(Counter), set()
    for order in wave["orders"]:
        for line in order["lines"]:
            tied_set, sound, is_put_back = (order["id"], line.get("tie")), 0, False
            for packs in line.get("picked", []):
                fault = find_fault(new, order, line, packs)
                sound += not fault
                if fault or tied_set in left_out:
                    is_put_back = True
                    counts = Counter(sorted(packs, key=lambda sku: int(sku[1:])))
                    listed = ", ".join(f"{count} x {sku}" for sku, count in counts.items())
                    expected.append([order["id"], line["sku"], listed, fault or f"tie: {line['tie']}"])

            unpicked = line["quantity"] - sound
            due = line["quantity"] if tied_set in left_out else unpicked
            as_ordered = f"{due} x {line['sku']}"
            assert (order["id"], line["sku"]) in cells or not is_put_back, (
                "report: no row for what's put back", order["id"], line)
            heading, pick, old_pick = cells.pop((order["id"], line["sku"]), (as_ordered,) * 3)
            assert heading == as_ordered, ("report: wrong count of items still due", order["id"], line)
            _, gaps = new.pick(order, line | dict(quantity=due), pick)
            if "tie" in line:
                assert gaps == (due if tied_set in left_out else 0), ("rule 3: part of a tied set", order["id"], pick)
            if tied_set in left_out and sound:
                # The old allocation keeps these items, so they don't come from its shelves.
                emptied.add(tied_set)
                for packs in line["picked"]:
                    for sku in packs:
                        old.left[sku] += not find_fault(new, order, line, packs)
            old.pick(order, line | dict(quantity=due), old_pick)
            lacking[tied_set][line["sku"]] += unpicked

    assert not cells, ("report: rows for nothing that was ordered", cells)
    assert read_table(put_back) == expected, "rules 7 and 8: not the right list to put back"
    for tied_set in emptied:
        assert any(count > new.left[sku] for sku, count in lacking[tied_set].items()), (
            "rule 7: the shelves could finish a set that's put back", tied_set)
    complete = [len(wave["orders"]) - len(picker.incomplete) for picker in (old, new)]
    assert list(map(int, re.findall(r"\d+", totals))) == [*complete, old.missing, new.missing], "report: wrong totals"
    assert complete[1] > complete[0], "the second run gains no basket"
    return {row[-1].split(":")[0] for row in expected}
