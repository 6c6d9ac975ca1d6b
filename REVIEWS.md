# Reviews

## 2027-01-09, at 8609f13

### What I tried
- 6,000 random waves with ties, picked items and priority, each report read back by a checker of my
  own. None panicked, overdrew the stock, split a tied set or broke a promise about spare packs. The
  3,000 smallest were also solved exhaustively, and the program matched the first three aims on all.
- Waves built from a known answer, and queues for one product with mixed quantities. These found the
  bugs below.
- Repeated and null fields, the largest numbers, free products, odd names, exclusions in several
  scripts, a file cut short, a link, a full disk, and the report piped back in.
- Waves of up to 5,000 orders and 20,000 products, with and without priority.

### Bugs, worst first
README.md warns that the search isn't always best. But 1 and 2 have a single shopper and all that's
needed on the shelves, and 3 goes against what it says of queues. Each run exits with 0 and no warning.

**1. Two items that each need a large and a small pack aren't both supplied.**

```json
{"products": [
  {"sku": "kilo", "category": "rice", "size": 1000, "unit": "g", "price": 1000, "stock": 0, "contains": []},
  {"sku": "large", "category": "rice", "size": 750, "unit": "g", "price": 750, "stock": 2, "contains": []},
  {"sku": "small", "category": "rice", "size": 250, "unit": "g", "price": 250, "stock": 2, "contains": []}],
 "orders": [{"id": "ann", "lines": [{"sku": "kilo", "quantity": 2}]}]}
```

- Right: `2 x large, 2 x small`, and a complete basket. Each pair is exactly 1,000 g, all the packs
  have the same rating, and the program accepts those pairs as sound if they're given as `picked`.
  Combining smaller packs is the job that SPEC.md sets.
- The program: `2 x large, 1 missing`, and no complete basket. One item gets 1,500 g, and both small
  packs stay on the shelf.
- It's the same with two shoppers for one each. With 100 shoppers and 100 of each pack, 25 get nothing.
- If ann has priority, and her rice is tied to a sauce that's already picked, she gets nothing at
  all. The sauce is put back, and all four packs stay on the shelves.

**2. A large tied set is left out, though the shelves have all of it and nobody else wants any.**

```json
{"products": [
  {"sku": "white", "category": "rolls", "size": 1, "unit": "each", "price": 30, "stock": 0, "contains": []},
  {"sku": "soft", "category": "rolls", "size": 1, "unit": "each", "price": 30, "stock": 24, "contains": []},
  {"sku": "seeded", "category": "rolls", "variety": "seeded", "size": 1, "unit": "each", "price": 30, "stock": 24, "contains": []}],
 "orders": [{"id": "home", "priority": true, "lines": [
  {"sku": "white", "quantity": 24, "tie": "lunch"},
  {"sku": "soft", "quantity": 24, "tie": "lunch", "substitutes": false}]}]}
```

- Right: 24 seeded for the white, 24 soft as ordered, and nothing missing. That's what the program
  does with 16 in place of each 24.
- The program: all 48 items are missing, twice as many as in the old allocation, and all 48 rolls stay
  on the shelves. It fails for every quantity that I tried from 17 to 31, and needs no priority.

**3. In a queue for one product, a priority order goes short for shoppers who have no priority.**

```python
import json
quantities = [1, 2, 3, 4, 5, 6] * 160 + [1] * 96 + [24] * 20
print(json.dumps({
    "products": [dict(sku="milk", category="milk", size=1, unit="l", price=1, stock=3360, contains=[])],
    "orders": [dict(id=f"o{n}", priority=q == 24, lines=[dict(sku="milk", quantity=q)])
               for n, q in enumerate(quantities)]}))
```

- Right: no priority item missing, and 980 complete baskets against the old 960. Leaving out 96 of
  the orders for six serves everyone else. README.md says that in queues of up to 5,500 for one
  product, no priority shopper goes without for one who has no priority.
- The program: a priority order is 10 short, and 960 baskets are complete. So it's worse by both of
  the first two aims, and the rule that baskets never fall isn't what holds it back. With twice the
  shoppers and stock, four priority orders are 63 short in all.

### For the owner to decide
README.md or NOTES.md names or implies each of these gaps. I tried them, and each could hurt someone.
- **An allergen can get through with no warning.** A shopper who excludes "egg" is given a substitute
  that contains "eggs". One who excludes "nuts" is given one that contains "peanuts", even if its
  variety is "mixed nuts". The warning only comes when the exclusion matches nothing in the whole
  store, so one other product that lists "egg" or "nuts" silences it.
- **So can one that's spelled the same to the eye.** "peanuts" doesn't rule out "peanuts" with a soft
  hyphen in it, as text copied from a web page may have. Nor does "nuts" rule out full-width "ｎｕｔｓ",
  Turkish "ceviz" its capitals "CEVİZ", or "卵" (egg) "卵を含む" (contains egg). And the single
  exclusion "milk, nuts" doesn't rule out "nuts".
- **A priority order gets nothing** if serving it would cost two earlier shoppers their baskets, and
  none is gained elsewhere. This is the open question in NOTES.md.
- **A priority order's tied set can be missed when just the right two baskets have to give way.** It
  wanted four products. Two early shoppers had two of them each, 200 others had one each, and one
  basket was gained elsewhere. It got none of the four, though with 80 others it got them all.
- **A pack that's put back goes to nobody**, even a priority shopper who ordered that very product
  and is reported as missing it. Only another run gives it out.
- **A large category costs more than README.md says if there are also many orders.** For a category
  of 5,000, it says 25 s and 2.6 GB. Here that took 34 s and 2.4 GB with 1,000 orders, but 94 s and
  5.5 GB with 5,000, of which 30% had exclusions.

## 2027-01-09, second review, at 3bc7a62
The code is the same as in the review above, so its bugs and gaps still stand.

### What I tried
- Small waves with their orders or quantities multiplied by 4 to 1,000, compared with the small
  wave's answer multiplied. Also lone orders built from a known answer, and short queues for one
  product. These found the bugs below.
- 1,200 waves without priority, against a build from before the ticket, at 16fa694. Every report was
  the same. Giving one of the orders priority never left it more short, or changed what the old
  allocation missed.
- Up to 1,250 unrelated small waves joined into one. None did worse by the first four aims than alone.
- Waves of up to 1,000 orders with packs of one size, built so that every basket could be complete.
  Every basket was.
- A second run after picking as the first one said, and categories of up to 10,000 products.
- Running through a link, without main.foreign, or with input or output closed. A byte-order mark,
  the same wave twice in one file, an empty wave, and control characters in a warning. All were fine.

### Bugs, worst first
README.md warns that the search isn't always best. But these waves are tiny, and anyone can see the
better answer. Each run exits with 0 and no warning.

**1. A lone order for three items is left short, though the shelves can supply all three.**

```json
{"products": [
  {"sku": "kilo", "category": "rice", "size": 1000, "unit": "g", "price": 1000, "stock": 0, "contains": []},
  {"sku": "quarter", "category": "rice", "size": 250, "unit": "g", "price": 250, "stock": 0, "contains": []},
  {"sku": "half", "category": "rice", "size": 500, "unit": "g", "price": 500, "stock": 2, "contains": []},
  {"sku": "own", "category": "rice", "brand": "own", "size": 250, "unit": "g", "price": 250, "stock": 2, "contains": []}],
 "orders": [{"id": "ann", "lines": [{"sku": "quarter", "quantity": 2}, {"sku": "kilo"}]}]}
```

- Right: `2 x own` for the quarters, `2 x half` for the kilo, and a complete basket. That's what the
  program does if ann has priority, which she shouldn't need. Complete baskets come before ratings.
- The program: a 500 g pack for each 250 g item, the kilo missing, and no complete basket. Both 250 g
  packs stay on the shelf.
- It failed for 53 of the 56 orders of 2 to 8 quarters and 1 to 8 kilos, with just enough stock.
  Unlike bug 1 above, no item needs a mix of sizes.

**2. A priority order misses 48 items where it could miss 12, with no other shopper in the wave.**

```json
{"products": [
  {"sku": "white", "category": "rolls", "size": 1, "unit": "each", "price": 30, "stock": 48, "contains": []}],
 "orders": [{"id": "home", "priority": true, "lines": [
  {"sku": "white", "quantity": 12},
  {"sku": "white", "quantity": 48, "tie": "lunch"}]}]}
```

- Right: the 48 tied rolls, and 12 missing. The ticket's first aim is the fewest items missing from
  priority orders, and no basket is at stake. With 6 and 24, the program does supply the tied set.
- The program: 12 rolls and 48 missing, four times as many as in the old allocation. 36 rolls stay on
  the shelf.
- It's the same if the 12 are another priority order's. Unlike bug 2 above, it needs no substitutes.

**3. Eight shoppers want one product, and the plan completes three baskets where four would fit.**

```json
{"products": [
  {"sku": "milk", "category": "milk", "size": 1, "unit": "l", "price": 100, "stock": 16, "contains": []}],
 "orders": [
  {"id": "a", "lines": [{"sku": "milk", "quantity": 6}]}, {"id": "b", "lines": [{"sku": "milk", "quantity": 6}]},
  {"id": "c", "lines": [{"sku": "milk", "quantity": 6}]}, {"id": "d", "lines": [{"sku": "milk", "quantity": 6}]},
  {"id": "e", "lines": [{"sku": "milk", "quantity": 4}]}, {"id": "f", "lines": [{"sku": "milk", "quantity": 4}]},
  {"id": "g", "lines": [{"sku": "milk", "quantity": 4}]}, {"id": "h", "lines": [{"sku": "milk", "quantity": 4}]}]}
```

- Right: e, f, g and h are served, for 4 complete baskets and 24 missing items. With no priority
  order, complete baskets are the first aim, and NOTES.md lets one shopper lose out for others.
- The program: a, b and e are served, for 3 complete baskets and the same 24 missing items.
- It's the usual result in a long queue. With random quantities of 1 to 6, and stock for a third of
  them, 19 of 20 queues of 300 or 1,000 shoppers had 1 to 10 baskets fewer than serving the smallest
  orders first would give.

### For the owner to decide
- **A second run can undo good picking when nothing has changed.** It isn't told the first plan, and
  may find a worse one. I ran `busy_day(2400)` from test/large_wave.py, picked half of the lines that
  the plan supplied as ordered, and ran it again. It put back 51 sound items, for 3 fewer complete
  baskets and 3 more missing items than carrying on would have given.
- **No aim counts how much is given away.** For a 1,000 g item, it picks two 990 g packs though two
  500 g packs with the same rating are on the shelf. That's nearly twice the goods that were ordered.
- **A comma in an order's id makes the list to ring ambiguous.** The one order "Smith, Jo" gives
  `Priority orders not complete: Smith, Jo`, just as the two orders "Smith" and "Jo" would.
