# Notes

## Open questions
- **The old Go module wasn't supplied.** legacy/ is written from SPEC.md's description of it, so its
  rating formula is made up. Can the real one be put in its place? Only src/legacy.go calls it.
- **May one shopper lose out so that others gain?** SPEC.md protects only the number of complete
  baskets. So any item may move, even one that's in stock as ordered, and a basket that was
  complete may not stay so. The report names those baskets.
- **May missing items rise?** They may: complete baskets come first, and the old allocation counts
  half of a tied set as supplied.

## Rules that always hold
1. No product is promised beyond its stock.
2. Nobody gets a substitute that breaks their stated exclusions.
3. Items tied together are all supplied or all left out.
4. The number of complete baskets never falls below the old allocation's.
5. Nobody is short-changed: a supplied item is at least the amount ordered, and every substitute
   in it is one that the old module rates as acceptable.

## Other rules
