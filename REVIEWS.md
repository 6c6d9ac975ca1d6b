# Reviews

## 2027-01-09, at 8609f13

### What I tried
- 6,000 random waves with ties, picked items and priority, each report read back by a checker of my
  own. None panicked, overdrew the stock, split a tied set or broke a promise about spare packs. The
  3,000 smallest were also solved exhaustively, and the program matched the first three aims on all.
- Waves built from a known answer, and queues for one product with mixed quantities. These found the
  bugs below.
- Repeated and null fields, the largest numbers, free products, odd names, exclusions in several
  scripts, a file cut short, a link, a full disk, and the report piped back in.
- Waves of up to 5,000 orders and 20,000 products, with and without priority.

### Bugs, worst first
README.md warns that the search isn't always best. But 1 and 2 have a single shopper and all that's
needed on the shelves, and 3 goes against what it says of queues. Each run exits with 0 and no warning.

**1. Two items that each need a large and a small pack aren't both supplied.**

```json
{"products": [
  {"sku": "kilo", "category": "rice", "size": 1000, "unit": "g", "price": 1000, "stock": 0, "contains": []},
  {"sku": "large", "category": "rice", "size": 750, "unit": "g", "price": 750, "stock": 2, "contains": []},
  {"sku": "small", "category": "rice", "size": 250, "unit": "g", "price": 250, "stock": 2, "contains": []}],
 "orders": [{"id": "ann", "lines": [{"sku": "kilo", "quantity": 2}]}]}
```

- Right: `2 x large, 2 x small`, and a complete basket. Each pair is exactly 1,000 g, all the packs
  have the same rating, and the program accepts those pairs as sound if they're given as `picked`.
  Combining smaller packs is the job that SPEC.md sets.
- The program: `2 x large, 1 missing`, and no complete basket. One item gets 1,500 g, and both small
  packs stay on the shelf.
- It's the same with two shoppers for one each. With 100 shoppers and 100 of each pack, 25 get nothing.
- If ann has priority, and her rice is tied to a sauce that's already picked, she gets nothing at
  all. The sauce is put back, and all four packs stay on the shelves.

**2. A large tied set is left out, though the shelves have all of it and nobody else wants any.**

```json
{"products": [
  {"sku": "white", "category": "rolls", "size": 1, "unit": "each", "price": 30, "stock": 0, "contains": []},
  {"sku": "soft", "category": "rolls", "size": 1, "unit": "each", "price": 30, "stock": 24, "contains": []},
  {"sku": "seeded", "category": "rolls", "variety": "seeded", "size": 1, "unit": "each", "price": 30, "stock": 24, "contains": []}],
 "orders": [{"id": "home", "priority": true, "lines": [
  {"sku": "white", "quantity": 24, "tie": "lunch"},
  {"sku": "soft", "quantity": 24, "tie": "lunch", "substitutes": false}]}]}
```

- Right: 24 seeded for the white, 24 soft as ordered, and nothing missing. That's what the program
  does with 16 in place of each 24.
- The program: all 48 items are missing, twice as many as in the old allocation, and all 48 rolls stay
  on the shelves. It fails for every quantity that I tried from 17 to 31, and needs no priority.

**3. In a queue for one product, a priority order goes short for shoppers who have no priority.**

```python
import json
quantities = [1, 2, 3, 4, 5, 6] * 160 + [1] * 96 + [24] * 20
print(json.dumps({
    "products": [dict(sku="milk", category="milk", size=1, unit="l", price=1, stock=3360, contains=[])],
    "orders": [dict(id=f"o{n}", priority=q == 24, lines=[dict(sku="milk", quantity=q)])
               for n, q in enumerate(quantities)]}))
```

- Right: no priority item missing, and 980 complete baskets against the old 960. Leaving out 96 of
  the orders for six serves everyone else. README.md says that in queues of up to 5,500 for one
  product, no priority shopper goes without for one who has no priority.
- The program: a priority order is 10 short, and 960 baskets are complete. So it's worse by both of
  the first two aims, and the rule that baskets never fall isn't what holds it back. With twice the
  shoppers and stock, four priority orders are 63 short in all.

### For the owner to decide
README.md or NOTES.md names or implies each of these gaps. I tried them, and each could hurt someone.
- **An allergen can get through with no warning.** A shopper who excludes "egg" is given a substitute
  that contains "eggs". One who excludes "nuts" is given one that contains "peanuts", even if its
  variety is "mixed nuts". The warning only comes when the exclusion matches nothing in the whole
  store, so one other product that lists "egg" or "nuts" silences it.
- **So can one that's spelled the same to the eye.** "peanuts" doesn't rule out "peanuts" with a soft
  hyphen in it, as text copied from a web page may have. Nor does "nuts" rule out full-width "ｎｕｔｓ",
  Turkish "ceviz" its capitals "CEVİZ", or "卵" (egg) "卵を含む" (contains egg). And the single
  exclusion "milk, nuts" doesn't rule out "nuts".
- **A priority order gets nothing** if serving it would cost two earlier shoppers their baskets, and
  none is gained elsewhere. This is the open question in NOTES.md.
- **A priority order's tied set can be missed when just the right two baskets have to give way.** It
  wanted four products. Two early shoppers had two of them each, 200 others had one each, and one
  basket was gained elsewhere. It got none of the four, though with 80 others it got them all.
- **A pack that's put back goes to nobody**, even a priority shopper who ordered that very product
  and is reported as missing it. Only another run gives it out.
- **A large category costs more than README.md says if there are also many orders.** For a category
  of 5,000, it says 25 s and 2.6 GB. Here that took 34 s and 2.4 GB with 1,000 orders, but 94 s and
  5.5 GB with 5,000, of which 30% had exclusions.
