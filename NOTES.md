# Notes

## Open questions
None.

## Rules that always hold
1. No product is promised beyond its stock.
2. Nobody gets a substitute that breaks their stated exclusions. So no substitute has an entry in
   `contains` with all the words of one of its shopper's exclusions.
3. Items tied together are all supplied or all left out.
4. The number of complete baskets never falls below the old allocation's.
5. Nobody is short-changed: a supplied item is at least the amount ordered, and every substitute
   in it is one that the old module rates as acceptable.
6. No item is made up of more than six packs, counting all of its products together.

## Other rules
- The module in legacy/ stands as the old module. There's no other to supply.
- Complete baskets come first, so one shopper may lose out for others, and missing items may rise.
  Any item may move, even one that's in stock as ordered, and a whole tied set may be left out to
  complete one other basket. The report names the baskets that are no longer complete.
- An item is one pack ordered, and is replaced by itself: one large pack never stands for two items.
  A line for three can be partly supplied, unless it has a tie.
- A replacement is one pack that's large enough, or several smaller ones with none to spare. These
  may be different products, and the worst of them sets the rating.
- Ratings are compared by their sum: a replaced item costs 101 less its rating, and one that's
  supplied as ordered costs nothing. A change is an item whose packs differ from the old allocation's.
- The old module accepts a substitute that it rates 60 or more, and none over twice the size.
- A shopper who orders a product that they exclude gets it, with no warning. They chose it.
- Categories, brands, varieties, units and ties match as whole names, ignoring case and spaces at
  either end. A line's sku and an order's id have to match exactly.
- In an exclusion or an entry, letters and digits may be of any script, and an accent counts however
  it's typed: "sésame" isn't "sesame". A mark that's invisible, or isn't on a letter, separates words.
- No untied item is missing while the leftover stock could supply it, and nobody has a substitute
  while the product that they ordered is left over.
- No basket is incomplete while the products that it's missing are on the shelves or in other
  incomplete baskets. If it's missing just one item, that goes for its substitutes too.
- Those two rules hold for every way to make up an item within six packs, whatever its mix of sizes.
- No shoppers could all get what they ordered by passing their substitutes around.
- An order with no lines counts as a complete basket.
- The report has one row for each product of an order that either allocation doesn't supply as
  ordered. Units aren't converted, and no price is charged or changed.
