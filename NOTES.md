# Notes

## Rules that always hold
1. No product is promised beyond its stock: the pickers are never sent for more than is on the
   shelves. Packs that are put back aren't on the shelves yet.
2. Nobody gets a substitute that breaks their stated exclusions. So no substitute has an entry in
   `contains` with all the words of one of its shopper's exclusions, and none is given that would
   be ruled out if the characters that don't show were taken out.
3. Items tied together are all supplied or all left out.
4. The number of complete baskets never falls below the old allocation's, even for the sake of
   a priority order.
5. Nobody is short-changed: a supplied item is at least the amount ordered, and every substitute
   in it is one that the old module rates as acceptable.
6. No item is made up of more than six packs, counting all of its products together.
7. A sound item stays in its tote exactly as picked, unless its whole tied set is left out. That
   never happens while the leftover stock has, as ordered, all that the set lacks.
8. A wrong item never stays in its tote, and every pack that has to leave a tote is listed.
9. An order that's alone in its wave is completed whenever the shelves can supply all that's still
   due at one pack an item, however large its lines or tied sets.
10. The old allocation is the same whichever orders have priority.
11. The report's line `Priority orders not complete` names every priority order that has an item
    missing, and no other order.

## Other rules
- **Leftovers.** These promises hold in a wave of any size. They cover the items that are still due,
  which include wrong items and what a tied set lacks. Unless one says otherwise, it holds for every
  way to make up an item within six packs.
  - *Shelves:* No untied item is missing while the leftover stock could supply it, and nobody has a
    substitute while the product that they ordered is left over.
  - *Spare packs:* A pack is spare if it's left over, or in an incomplete basket without priority.
    No untied item of a priority order is missing while spare packs could supply it. No basket is
    incomplete while the products that it's missing are spare, apart from its own packs. If it's
    missing just one item, that goes for its substitutes too.
  - *One pack an item:* As in rule 9, no basket is incomplete while its own packs and the leftover
    stock could supply all that's still due at one pack an item. Nor is a tied set left out while
    the leftover stock could supply it in that way.
  - *Rings:* No shoppers could all get what they ordered by passing their substitutes around.
- **Who gives way.** One shopper may lose out for others, and one priority order for another. Any
  item that's still due may move, even one that's in stock as ordered. A whole tied set may be left
  out to complete one other basket, even if part of it is picked. Where the aims are met equally
  well, there's no promise about who gives way to a priority order.
- **Replacements.** Each item is replaced by itself, so one large pack never stands for two items,
  and a line for three can be partly supplied unless it has a tie. A replacement is one pack that's
  large enough, or several smaller ones with none to spare.
- **Ratings.** The old module accepts a substitute that it rates 60 or more, and none over twice the
  size. Ratings are compared by their sum: a replaced item costs 101 less the rating of its worst
  pack, and one that's supplied as ordered costs nothing.
- **Counting.** A change is an item whose packs differ from the old allocation's. Sound items count
  towards ratings and changes like any other. An order with no lines counts as a complete basket.
- **Names.** Categories, brands, varieties, units and ties match as whole names, ignoring case and
  spaces at either end, but not characters that don't show. A line's sku and an order's id have to
  match exactly.
- **Words.** In an exclusion or an entry, letters and digits may be of any script, and an accent
  counts however it's typed. A mark that isn't on a letter separates words. So does one that's
  invisible, when the text is matched as typed.
- **Ordering what's excluded.** A shopper who orders a product that they exclude gets it, with no
  warning. They chose it.
- **The report.** An order's rows go by the first of each product's items that doesn't stay in its
  tote. A wrong item in a tied set that's left out is listed with its own reason, and not its tie.
