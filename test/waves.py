"""Builds the parts of waves that several scripts in this folder use."""


def product(sku, category, size, stock, **rest):
    """The price is in proportion to the size, so it lowers no rating."""
    return dict(sku=sku, category=category, size=size, unit="g", price=size, stock=stock, contains=[]) | rest


def with_priority(wave, has_priority):
    """Gives priority to the orders whose positions pass the test."""
    return wave | dict(orders=[order | dict(priority=has_priority(at)) for at, order in enumerate(wave["orders"])])


def rolls(kinds, stock):
    """Any of these can stand in for any other."""
    return [product(f"roll{n}", "rolls", 1, stock // kinds) for n in range(kinds)]


def rolls_and_milk(kinds, quantity, tied, stock):
    """Orders for 60,000 rolls in all. Each also wants milk, which 1,000 shoppers are waiting for."""
    tie = dict(tie="all") if tied else {}
    milk, gone = dict(sku="milk"), dict(sku="gone")
    baskets = [[milk]] * 10 + [[milk, gone]] * 1000
    baskets += [[dict(sku="roll0", quantity=quantity) | tie, milk]] * (60000 // quantity)
    return dict(products=rolls(kinds, stock) + [product("milk", "milk", 1, 10), product("gone", "gone", 1, 0)],
                orders=[dict(id=f"o{n}", lines=lines) for n, lines in enumerate(baskets)])


def sugar(kinds, stock, bag_size, shoppers, quantity):
    """The bags and half bags run out. The best-rated substitutes are sachets, which can't make up the rest."""
    return dict(
        products=[product("bag", "sugar", bag_size, 100),
                  product("half", "sugar", bag_size // 2, 3000, variety="brown")]
        + [product(f"sachet{n}", "sugar", 2 + n % 2, stock) for n in range(kinds)],
        orders=[dict(id=f"o{n}", lines=[dict(sku="bag", quantity=quantity)]) for n in range(shoppers)])
