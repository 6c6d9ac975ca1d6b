# Notes

## Open questions
None.

## Rules that always hold
1. No product is promised beyond its stock: the pickers are never sent for more than is on the
   shelves. Packs that are put back aren't on the shelves yet.
2. Nobody gets a substitute that breaks their stated exclusions. So no substitute has an entry in
   `contains` with all the words of one of its shopper's exclusions, and none is given that would
   be ruled out if the characters that don't show were taken out.
3. Items tied together are all supplied or all left out.
4. The number of complete baskets never falls below the old allocation's, even for the sake of
   a priority order.
5. Nobody is short-changed: a supplied item is at least the amount ordered, and every substitute
   in it is one that the old module rates as acceptable.
6. No item is made up of more than six packs, counting all of its products together.
7. A sound item stays in its tote exactly as picked, unless its whole tied set is left out. That
   never happens while the leftover stock has, as ordered, all that the set lacks.
8. A wrong item never stays in its tote, and every pack that has to leave a tote is listed.
9. An order that's alone in its wave is completed whenever the shelves can supply all that's still
   due at one pack an item, however large its lines or tied sets.
10. The old allocation is the same whichever orders have priority.
11. The report's line `Priority orders not complete` names every priority order that has an item
    missing, and no other order.

## Other rules
- The module in legacy/ stands as the old module. There's no other to supply.
- The first aim is the fewest items missing from priority orders, counted over all of them together,
  even those that can't be completed. So one priority order may lose out for another. The sound
  items of a tied set that's left out count as missing here too.
- Priority is only about what's missing. It gives no claim to a better substitute.
- Where the aims are met equally well, there's no promise about who gives way to a priority order.
- Complete baskets come next, so one shopper may lose out for others, and missing items may rise.
  Any item that's still due may move, even one that's in stock as ordered, and a whole tied set may
  be left out to complete one other basket, even if part of it is picked. The report names the
  baskets that are no longer complete.
- The fewest items put back is an aim after the fewest missing items, and before ratings.
- An item is one pack ordered, and is replaced by itself: one large pack never stands for two items.
  A line for three can be partly supplied, unless it has a tie.
- A replacement is one pack that's large enough, or several smaller ones with none to spare. These
  may be different products, and the worst of them sets the rating.
- Ratings are compared by their sum: a replaced item costs 101 less its rating, and one that's
  supplied as ordered costs nothing. A change is an item whose packs differ from the old allocation's.
  Sound items count in both, like any other.
- The old module accepts a substitute that it rates 60 or more, and none over twice the size.
- A shopper who orders a product that they exclude gets it, with no warning. They chose it.
- Categories, brands, varieties, units and ties match as whole names, ignoring case and spaces at
  either end. A line's sku and an order's id have to match exactly.
- In an exclusion or an entry, letters and digits may be of any script, and an accent counts however
  it's typed: "sésame" isn't "sesame". A mark that isn't on a letter separates words. So does
  one that's invisible, when the text is matched as typed.
- Characters that don't show are only taken out for exclusions. They still count when categories,
  brands, varieties, units and ties are compared with each other.
- No untied item is missing while the leftover stock could supply it, and nobody has a substitute
  while the product that they ordered is left over.
- No basket is incomplete while the products that it's missing are on the shelves or in other
  incomplete baskets without priority. If it's missing just one item, that goes for its substitutes
  too.
- No untied item of a priority order is missing while the shelves and the incomplete baskets without
  priority could supply it.
- Those three rules hold for every way to make up an item within six packs, whatever its mix of sizes.
- In a wave of any size, no basket is incomplete while its own packs and the leftover stock could
  supply all that's still due at one pack an item. Nor is a tied set left out while the leftover
  stock could supply it in that way.
- No shoppers could all get what they ordered by passing their substitutes around.
- Those promises about leftovers, incomplete baskets and passing substitutes around cover only the
  items that are still due. A wrong item is still due, and so is what a tied set lacks.
- An order with no lines counts as a complete basket.
- The report has one row for each product of an order that either allocation doesn't supply as
  ordered, or that had an item put back. Items that stay in their totes are left out, so an order's
  rows go by the first of each product's other items.
- A wrong item in a tied set that's left out is listed with its own reason, and not with its tie.
- Units aren't converted, and no price is charged or changed.
