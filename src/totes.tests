import ./allocation { one_pack }
import ./samples { order, yogurt }
import ./wave { Product, ProductId }

// The first is the one that's ordered. Its shopper excludes nuts, and chose it anyway.
const tub = 0
const half = 1
const tiny = 2
const large = 3
const nutty = 4
const unrated = 5

fn fault_in(packs: [ProductId], allows_substitutes: Bool) -> Fault? {
  products: List<Product> = [
    yogurt(500, 0, contains: ["nuts"]),
    yogurt(250, 0),
    yogurt(75, 0),
    yogurt(600, 0),
    yogurt(250, 0, contains: ["nuts"]),
    yogurt(250, 0),
  ]

  ratings: Ratings = Map.of_pairs([(tub, Map.of([half, tiny, large, nutty], id => (id, 90)))])
  item = Item { product: tub, allows_substitutes, picked: packs.flat_map(id => one_pack(id)) }
  find_fault(Wave { products, orders: [] }, ratings, order([], excludes: ["soy", "nuts"]), item)
}

test fault_in {
  [], true                                         => none
  [tub], false                                     => none
  [large], true                                    => none
  [half, half], true                               => none
  [tiny, half, tiny, tiny, tiny], true             => none
  [half, nutty], true                              => :excluded
  [unrated, nutty], true                           => :excluded
  [nutty], false                                   => :excluded
  [half, unrated], true                            => :not_accepted
  [unrated], true                                  => :not_accepted
  [tub, half], false                               => :not_accepted
  [half], true                                     => :too_little
  [tiny, tiny, tiny, tiny, tiny, tiny], true       => :too_little
  [tiny, tiny, tiny, tiny, tiny, tiny, tiny], true => :too_many_packs
  [tub, tub], false                                => :too_many_packs
  [half, tiny, half], true                         => :too_many_packs
  [half, tiny, tiny, tiny, tiny, tiny], true       => :too_many_packs
}
