import ./allocation { Basket, Bundle, one_pack }
import ./samples { order, order_of, picked, tied, yogurt }

const tub: Bundle = one_pack(0)
const other: Bundle = one_pack(1)

// Says whether the first shopper may have this basket, when the second takes one of the tubs.
fn accepts(items: [Item], stock: Size, basket: Basket) -> Bool {
  wave = Wave {
    products: [yogurt(500, stock), yogurt(500, 9)],
    orders: [order_of(items), order([0])],
  }

  ratings: Ratings = Map.of_pairs([(0, Map.of_pairs([(1, 95)]))])
  check_sound_items(wave, ratings, [basket, [tub]])
}

test "a sound item can't be swapped, even for what was ordered" {
  item = picked(each(Item { product: 0 }, tied(0)), [1])
  expect accepts([item], 2, [other])
  expect not accepts([item], 2, [tub])
}

test "a sound item can't be put back if it has no tie, or its set lacks nothing" {
  item = picked(each(Item { product: 0 }, tied(0)), [0])
  expect not accepts([item, tied(0, "another set")], 1, [[], []])
}

test "a set can only be put back if the leftovers don't have all that it lacks" {
  items = [picked(tied(0), [0]), tied(0), picked(tied(0), [0, 0]), tied(1)]
  expect accepts(items, 2, [[], [], [], []])
  expect not accepts(items, 3, [[], [], [], []])
}
