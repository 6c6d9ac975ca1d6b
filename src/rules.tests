import ./allocation { Pick, one_pack }
import ./samples { order, order_of, picked, yogurt }

const wanted = 0
const small = 1
const nutty = 2
const unrated = 3
const drink = 4

fn shop(orders: [Order]) -> Wave {
  products: List<Product> = [
    yogurt(500, 1, contains: ["nuts"]),
    yogurt(200, 5),
    yogurt(500, 1, contains: ["nuts"]),
    yogurt(500, 1),
    Product { ..yogurt(500, 1), unit: "ml" },
  ]

  Wave { products, orders: copy orders }
}

fn scores() -> Ratings {
  Map.of_pairs([(wanted, Map.of_pairs([(small, 90), (nutty, 95), (drink, 95)]))])
}

fn accepts(shopper: Order, bundle: Bundle) -> Bool {
  check_items(shop([shopper]), scores(), [[bundle]])
}

fn packs(count: Int, product: ProductId) -> Bundle { [Pick { product, count: u32(count) }] }

test "stock is counted across items and orders" {
  wave = shop([order([wanted, wanted]), order([wanted])])
  expect check_stock(wave, scores(), [[packs(3, small), one_pack(wanted)], [packs(2, small)]])
  expect not check_stock(wave, scores(), [[packs(3, small), []], [packs(3, small)]])
  expect not check_stock(wave, scores(), [[one_pack(wanted), one_pack(wanted)], [[]]])
}

test "a sound item takes nothing from the shelves, and a wrong one gives nothing back" {
  item = Item { product: wanted }
  wave = shop([order_of([picked(item, [wanted]), picked(item, [wanted, wanted]), item])])
  tub = one_pack(wanted)
  expect check_stock(wave, scores(), [[tub, tub, []]])
  expect not check_stock(wave, scores(), [[tub, tub, tub]])
  expect not check_stock(wave, scores(), [[[], tub, tub]])
}

test "exclusions apply to substitutes, and not to what was ordered" {
  careful = order([wanted], excludes: ["soy", "nuts"])
  expect accepts(order([wanted]), one_pack(nutty))
  expect not accepts(careful, one_pack(nutty))
  expect not accepts(careful, packs(3, small) + one_pack(nutty))
  expect accepts(careful, one_pack(wanted))
}

test "a shopper can refuse all substitutes for an item" {
  strict = order_of([Item { product: wanted, allows_substitutes: false }])
  expect accepts(strict, one_pack(wanted)) and accepts(strict, [])
  expect not accepts(strict, one_pack(nutty))
}

test "a substitute has to be a rated product in the same unit" {
  expect not accepts(order([wanted]), one_pack(each(unrated, drink, 99)))
}

test "small packs have to add up to the amount ordered" {
  expect accepts(order([wanted]), packs(3, small))
  expect not accepts(order([wanted]), packs(2, small))
}

test "an item may be six packs and no more, counting all of its products" {
  expect accepts(order([wanted]), packs(6, small))
  expect accepts(order([wanted]), packs(5, small) + one_pack(nutty))
  expect not accepts(order([wanted]), packs(7, small))
  expect not accepts(order([wanted]), packs(6, small) + one_pack(nutty))
}

test "an allocation has to account for every item" {
  expect not check_items(shop([order([wanted])]), scores(), [])
  expect not check_items(shop([order([wanted])]), scores(), [[]])
}
