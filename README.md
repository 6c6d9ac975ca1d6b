# Sharing out the substitutes

This command tells a grocery store's pickers what to give each shopper when products run short. It
plans a whole *wave* at once, which is a batch of orders that are picked from the same shelves.

The store's old Go module, in legacy/, rates possible substitutes and serves orders as they arrived.
Its answer is called the *old allocation*. There, the first shopper can get the last tub of yogurt
that a later one could accept. This command keeps the module's ratings, but shares the stock out
across the wave. It combines smaller packs, and respects things that are wanted only together.

Each pack that a shopper orders is an *item*, so a line for two tubs is two items. An item is either
supplied, as ordered or with substitutes, or else it's missing. A shopper's *basket* is complete if
none of their items is missing.

## Planning a wave
Building needs Stet, Go 1.23 or later and a C compiler. The program needs the folder main.foreign,
which is built with it, to stay beside it.

    stet build
    tmp/main examples/yogurt.json

```text
Picking changes (pick everything else as ordered)
Order  Ordered          Pick                          Old allocation
ann    1 x greek-500    1 x hazelnut-500              1 x plain-500
bo     2 x greek-500    1 x plain-500, 2 x greek-250  2 missing
cy     1 x taco-shells  1 missing (tie: tacos)        1 x taco-shells
cy     1 x salsa        1 missing (tie: tacos)        1 missing
di     1 x taco-shells  1 x taco-shells               1 missing

                  Old  New
Complete baskets    1    3
Missing items       4    2
```

Each row is one product in one order. "Pick" says what to put in that shopper's *tote*, the crate
for their order, and "Old allocation" says what the old module would have given, for comparison. A
product has no row if both supply it as ordered. The totals at the end compare the two over the
whole wave.

Here the large Greek yogurt has run out, and bo excludes nuts. So ann gets the hazelnut tub, which
leaves the plain one for bo, and two small tubs make up bo's second item. Then cy wants taco shells
only together with salsa, which has run out too, so the last shells go to di.

If a shopper loses a basket that the old allocation would have completed, the report names them
below the totals, after `No longer complete:`.

The plan has six aims, and each one matters more than all those after it:
- the fewest items missing from orders that have priority
- the most complete baskets
- the fewest missing items
- the fewest picked items put back, when it's run again during picking
- the best-rated substitutes
- the fewest changes from the old allocation

The search doesn't always find the best plan, but the same wave always gets the same answer.

The command exits with 1 for an invalid wave, 2 for a wrong argument or an unreadable file, 3 if
output was lost, and 4 if the old allocation itself overdraws the stock or doesn't suit a shopper.

## The wave
Give the command a JSON file, or `-` for standard input. The file has a list of `products` and a
list of `orders`, as examples/yogurt.json shows. Unknown fields are refused.

| A product's | |
|-|-|
| `sku` | Its unique name |
| `category`, `unit` | A substitute has to match both. Units aren't converted |
| `size`, `price`, `stock` | Whole numbers below 2³²: units in a pack, cents for a pack, and packs still on the shelves |
| `contains` | Entries such as allergens. Required, even if it's `[]` |
| `brand`, `variety` | Optional. A difference lowers a substitute's rating |

| An order's | |
|-|-|
| `id` | Its unique name. List the orders as they arrived |
| `priority` | `true` or `false`, which is the default |
| `exclude` | Optional exclusions, which no substitute may match |
| `lines` | Each has a `sku`, and may have a `quantity` (1 to 65,535), `"substitutes": false`, a `tie` and `picked` |

An order's items with the same `tie` are a *tied set*, and are all supplied or all left out.

An item is made up of six packs at most, of any mix of products, so a line for two may get twelve.
If the best-rated substitutes would take more, others are used. An item that can't be made up within
six is missing.

### Exclusions
An exclusion rules out a substitute, in both allocations, if either of these holds, ignoring case:
- All its words are in one entry of `contains`, in any order. So "nuts" rules out "tree nuts" and
  "milk, nuts", and "tree nuts" rules out "tree-nuts". A word is a run of letters, with their accents,
  and digits. Part of a word doesn't match, so "egg" doesn't rule out "eggplant".
- It's the whole of an entry, or of the sku, category, brand or variety. An exclusion with no word
  in it, such as "*", only matches in this way.

It also rules out whatever it would if the characters that don't show were taken out of both it and
the product's text. Those are the ones that Unicode calls default ignorable, such as a soft hyphen or
a zero-width space. An exclusion with nothing else in it, but for spaces, only matches as it's typed.

**This goes by spelling, and can't know what a word means.** "gluten" rules out "gluten free".
"nuts" doesn't rule out "peanuts" or "almonds", and "tree nuts" doesn't rule out plain "nuts".
Accents count, so "sesame" doesn't rule out "sésame".

An exclusion that matches no product at all gets a warning on standard error, and the run goes on.

### Priority
Give an order `"priority": true` if its shopper can't pop out for what's missing. The plan then aims
first for the fewest items missing from all such orders together, even those that can't be
completed, and other shoppers may lose their complete baskets for that. Priority is only about
what's missing, so its shopper may get a substitute like anyone else. The old allocation ignores it.

**There are never fewer complete baskets than in the old allocation, even for a priority order.** If
two shoppers have the last yogurt and the last milk, a later priority order for both goes without,
unless the plan gains a basket elsewhere.

If any priority order has an item missing, the report ends by naming them in the wave's order, so
that the store can ring them:

    Priority orders not complete: cy, ann

## A second run
To plan again during picking, give each line's `picked`, and count only the shelves in `stock`.
`picked` lists the items in the tote, each as the skus of its packs, so
`[["plain-500"], ["greek-250", "greek-250"]]` is two items. More items than the line's quantity, an
item with no packs or an unknown sku makes the wave invalid.

Here di's taco shells are picked, and so are two tubs for bo, but one of those has nuts in it.

    tmp/main examples/yogurt-under-way.json

```text
Put back
Order  Picked for  Packs             Why
bo     greek-500   1 x hazelnut-500  excluded

Picking changes (pick everything else still due as ordered)
Order  Still due        Pick                    Old allocation
ann    1 x greek-500    2 x greek-250           1 missing
bo     1 x greek-500    1 missing               1 missing
cy     1 x taco-shells  1 missing (tie: tacos)  1 missing
cy     1 x salsa        1 missing (tie: tacos)  1 missing

                  Old  New
Complete baskets    1    2
Missing items       4    3
```

"Put back" lists what has to leave a tote, and "Still due" counts the items that don't stay in one.
A product that has an item put back always gets a row.

A picked item is *wrong*, and is put back whole, for the first of these reasons that applies:

| Why | |
|-|-|
| `excluded` | It has a substitute that its shopper excludes |
| `not accepted` | It has a substitute that the old module doesn't accept, or the line allows none |
| `too little` | It's less than the amount ordered |
| `too many packs` | It has more than six, or one to spare |

Both allocations treat a wrong item as not yet picked. Any other is *sound*, and stays as picked,
even if the ordered product has turned up. The one exception is a tied set that's left out, whose
sound items are put back and count as missing. The old allocation knows nothing of ties, so it keeps
them.

Packs that are put back aren't on the shelves yet, so nobody gets them in this run. The picking
changes leave out what stays in the totes, but the totals cover whole orders.

## How long it takes
These times were measured on one machine, and varied by about a quarter between runs. The waves are
like `busy_day` in test/large_wave.py, with 2,400 products in categories of 12. In a category that
runs short, each product has between 20% and 160% of what's ordered in stock.

| Orders | Lines in an order | A fifth of the categories run short | All of them do |
|-|-|-|-|
| 1,000 | 1 to 10 | 2 seconds | 5 seconds |
| 1,000 | 1 to 50 | 5 seconds | 11 seconds |
| 5,000 | 1 to 10 | 6 seconds | 13 seconds |
| 5,000 | 1 to 50 | 13 seconds | 20 seconds |

With up to 50 lines, giving half of the orders priority changed these times by 3 seconds at most. A
very large category takes longer, as the last of the limits says.

## Limits
- **Plurals and look-alike letters are different spellings.** "egg" doesn't rule out "eggs", and
  "nuts" doesn't rule out full-width "ｎｕｔｓ". There's no warning if the exclusion matches some other
  product.
- In a queue with mixed quantities, the plan may complete a few baskets fewer than it could, or leave
  a priority order short.
- The search may miss a way to supply everything if that takes just the right mixes of smaller packs,
  or just the right choice of what to leave out for a tied set.
- A second run isn't told the first plan, so it may find a slightly worse one and put back sound
  items.
- Each ordered product is rated against its whole category. A category of 5,000 products takes about
  25 seconds and 2.6 GB with 1,000 orders. With 5,000 orders it can take over a minute and twice the
  memory, if many of them have exclusions.

## What's proved, and what's only tested
### Checked on every run
The search isn't proved. So its answer is checked before it's printed, and the program stops with no
report if it breaks one of these rules. They're the first seven in NOTES.md.
1. No product is promised beyond its stock. Sound items take nothing from it, and what's put back
   adds nothing.
2. Nobody gets a substitute that they excluded, or for a line that allows none.
3. Items tied together are all supplied or all left out.
4. There are at least as many complete baskets as in the old allocation.
5. A supplied item is at least the amount ordered, made of the ordered product or of substitutes
   in the same unit that the old module accepts.
6. No item is made up of more than six packs.
7. A sound item stays as picked, unless its whole tied set is left out, and no such set is left out
   while the leftover stock has, as ordered, all that it lacks.

The check doesn't ask whether a better plan was possible. So the aims, including priority, are
neither checked nor proved.

### Proved
- The check accepts exactly the allocations that keep those seven rules.
- Apart from `--help`, the only thing on standard output is one report. It's made from an allocation
  that passed the check, for the wave that was read.
- Nothing in the file is lost or changed: no product, order, priority, item, picked pack, tie or
  exclusion.
- An exclusion rules out just the products that "Exclusions" above says. So no substitute in a plan
  has an entry in `contains` with all the words of one of its shopper's exclusions, and none would
  be ruled out if the characters that don't show were taken out.
- If a file's fields are all well formed, it's invalid exactly when it has a repeated sku or id, an
  unknown sku, more picked than ordered, or a picked item with no packs.
- A picked item is wrong exactly when one of the four reasons applies, and the first of them is the
  one that's found. One pack of what was ordered is never wrong.
- The old module is asked to rate every ordered product, and to serve all that's still due from the
  real stock. Its answers are used unchanged, and the sound items are added to its allocation.
- Leaving out partly supplied tied sets never loses a complete basket, so rules 3 and 4 can't
  conflict.
- These are worked out exactly for the report:
  - the items to put back, which include every wrong one
  - the products that need a row, and the packs in each row
  - the totals of complete baskets and missing items
  - the baskets that are no longer complete, and the priority orders that have an item missing
  - the exclusions that match no product, for the warnings

The proofs start after the JSON's fields are read, and stop before the report is put together. So
the rules are checked for the plan, but it's only tested that the printed rows and names match that
plan. The proofs don't cover the Go code, splitting text into words, ignoring its case, or taking
out the characters that don't show.

### Only tested
- **The search's promises.** The tests try generated waves, and expect each plan to pass the check,
  to give no pack that an item could spare, and to keep the promises under "Leftovers" in NOTES.md.
  One of those is that an order that's alone in its wave is completed whenever the shelves can
  supply all that's still due at one pack an item, however large it is. A large wave is run twice,
  to see that it gets the same answer.
- **How good the plans are.** On small waves, the tests compare the plan with the best of every
  possible allocation, by all six aims. Larger waves are built so that the right answer is known.
  Where the shelves have just enough, everything has to be supplied. In a long queue of shoppers who
  all want the same, nobody may lose a basket to a later shopper for no gain, and no priority
  shopper may go without for one who has no priority. The search passes these tests, but it can miss
  the best plan for other waves, as "Limits" says.
- **Reading the file.** Examples test the fields' names, defaults and ranges. Generated spellings
  test that words match whatever their case and whatever separates them, and that just the
  characters that don't show are taken out.
- **The old module.** Its allocation is compared with a plain model on generated waves, and is the
  same whichever orders have priority. Its ratings are tested by examples, so it's only tested that
  a substitute is in the same category.
- **The report.** The tests read its text back and compare it with the plan, including each row's
  missing items, its ties and its reason for putting an item back. They also try each exit code.
- **Speed.** Waves with huge orders, huge tied sets or a thousand substitutes for an item each have
  to finish within 40 seconds of processor time, even if they're partly picked or have priority.

To run the proofs and the tests, use `stet prove` and `stet test --scripts`.
