// These tests call the real Go module.
import ./samples { order, order_of, tied, yogurt }
import ./wave { Item, Product }

fn score(other: Product, wanted: Product = yogurt(500, 0)) -> Int? {
  try old_ratings(Wave { products: [wanted, other], orders: [order([0])] })[0].get(1)
}

test "each difference lowers a substitute's score" {
  same = yogurt(500, 1)
  expect score(same) == 95
  expect score(yogurt(each(250, 1000), 1)) == 90
  expect score(Product { ..same, brand: "moor" }) == 85
  expect score(Product { ..same, variety: "lemon" }) == 75
  expect score(Product { ..same, price: 750 }) == 85
  expect score(Product { ..same, price: 100 }) == 95
}

test "a product that's too different isn't acceptable" {
  same = yogurt(500, 1)
  expect score(Product { ..same, category: "cream" }) is none
  expect score(Product { ..same, unit: "ml" }) is none
  expect score(yogurt(1001, 1)) is none
  expect score(Product { ..yogurt(250, 1), brand: "moor", variety: "lemon" }) == 60
  expect score(Product { ..yogurt(250, 1), brand: "moor", variety: "lemon", price: 263 }) is none
}

test "prices and sizes can be at the ends of their ranges" {
  largest = yogurt(u32.max_value(), 1)
  expect score(largest, wanted: largest) == 95
  expect score(largest, wanted: Product { ..largest, price: 0 }) is none
}

test "only what was ordered is rated, and not against itself" {
  wave = Wave { products: [yogurt(500, 0), yogurt(500, 1)], orders: [order([1])] }
  expect old_ratings(wave) == Map.of_pairs([(1, Map.of_pairs([(0, 95)]))])
}

test "orders are served in turn: what was ordered, then the best substitute, then nothing" {
  products: List<Product> = [yogurt(500, 1), yogurt(600, 1), yogurt(500, 1), yogurt(250, 9)]
  wave = Wave { products, orders: [order([0, 0]), order([]), order([0]), order([0])] }
  expect old_allocation(wave) == [[one_pack(0), one_pack(2)], [], [one_pack(1)], [[]]]
}

test "the old allocation keeps to exclusions, but not to ties" {
  wave = Wave {
    products: [yogurt(500, 0), yogurt(500, 1, contains: ["nuts"])],
    orders: [
      order([0], excludes: ["nuts"]),
      order_of([Item { product: 0, allows_substitutes: false }]),
      order_of([tied(0), tied(0)]),
    ],
  }

  expect old_allocation(wave) == [[[]], [[]], [one_pack(1), []]]
}
