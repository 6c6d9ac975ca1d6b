# Sharing out the substitutes

Allocates replacement groceries across a whole wave of orders. The old Go module in legacy/ rates
possible substitutes and serves orders in arrival order, so the first shopper can get the last tub
that a later one could accept. This command keeps those ratings and reallocates across the wave,
combining smaller packs and respecting items that are wanted only together.

Building needs Go 1.23 or later and a C compiler. The program needs the folder main.foreign beside it.

    stet build
    tmp/main examples/yogurt.json

```text
Picking changes (pick everything else as ordered)
Order  Ordered          Pick                          Old allocation
ann    1 x greek-500    1 x hazelnut-500              1 x plain-500
bo     2 x greek-500    1 x plain-500, 2 x greek-250  2 missing
cy     1 x taco-shells  1 missing (tie: tacos)        1 x taco-shells
cy     1 x salsa        1 missing (tie: tacos)        1 missing
di     1 x taco-shells  1 x taco-shells               1 missing

                  Old  New
Complete baskets    1    3
Missing items       4    2
```

It looks for the most complete baskets, then the fewest missing items, then the best-rated
substitutes, and then the fewest changes from the old allocation. The same wave always gets the same
answer. A wave of 1,000 orders takes 3 to 5 seconds, and one of 5,000 about 12.

It exits with 1 for an invalid wave, 2 for a wrong argument or an unreadable file, 3 if output was
lost, and 4 if the old module's own allocation overdraws the stock or doesn't suit a shopper.

## The wave
A JSON file, or `-` for standard input, with `products` and `orders`. Unknown fields are refused.

| A product's | |
|-|-|
| `sku` | Its unique name |
| `category`, `unit` | A substitute has to match both |
| `size`, `price`, `stock` | Whole numbers below 2³²: units in a pack, cents for a pack, and packs in the store |
| `contains` | Words such as allergens. Required, even if it's `[]` |
| `brand`, `variety` | Optional. A difference lowers a substitute's rating |

| An order's | |
|-|-|
| `id` | Its unique name. List the orders as they arrived |
| `exclude` | Optional words. No substitute has one in `contains`, or as its sku, category, brand or variety |
| `lines` | Each has a `sku`, and may have a `quantity` (1 to 65,535), `"substitutes": false` and a `tie` |

Each pack ordered is one item. An order's items with the same `tie` are wanted only together.

## What's proved, checked and tested
**Checked on every run.** The search isn't proved, so its answer is checked before it's printed, and
the program panics if it breaks one of these rules:
1. No product is promised beyond its stock.
2. Nobody gets a substitute that they excluded, or for a line that allows none.
3. Items tied together are all supplied or all left out.
4. There are at least as many complete baskets as in the old allocation.
5. A supplied item is at least the amount ordered, made of the ordered product or of substitutes
   in the same unit that the old module accepts.

**Proved.** That check accepts exactly the allocations that keep those rules, and a report is only
printed for one that passed, for the wave that was read. Leaving out partly supplied tied sets never
loses a complete basket, so rules 3 and 4 can't conflict.

**Only tested.** Reading the JSON, including how exclusions are matched whatever their case; the Go
module; the report's text; and that the search passes the check and finds good answers. It isn't
always the best answer, though it has the best possible totals on 300 small waves that are also
solved exhaustively.
