// These tests call the real Go module.
import ./samples { busy_wave, order, order_of, partly_picked, tied, with_priorities, yogurt }
import ./totes { may_stay, still_due, with_sound_items }
import ./wave { Item }

fn score(other: Product, wanted: Product = yogurt(500, 0)) -> Int? {
  try old_ratings(Wave { products: [wanted, other], orders: [order([0])] })[0].get(1)
}

test "each difference lowers a substitute's score" {
  same = yogurt(500, 1)
  expect score(same) == 95
  expect score(yogurt(each(250, 1000), 1)) == 90
  expect score(Product { ..same, brand: "moor" }) == 85
  expect score(Product { ..same, variety: "lemon" }) == 75
  expect score(Product { ..same, price: 750 }) == 85
  expect score(Product { ..same, price: 100 }) == 95
}

test "a product that's too different isn't acceptable" {
  same = yogurt(500, 1)
  expect score(Product { ..same, category: "cream" }) is none
  expect score(Product { ..same, unit: "ml" }) is none
  expect score(yogurt(1001, 1)) is none
  expect score(Product { ..yogurt(250, 1), brand: "moor", variety: "lemon" }) == 60
  expect score(Product { ..yogurt(250, 1), brand: "moor", variety: "lemon", price: 263 }) is none
}

test "prices and sizes can be at the ends of their ranges" {
  largest = yogurt(u32.max_value(), 1)
  expect score(largest, wanted: largest) == 95
  expect score(largest, wanted: Product { ..largest, price: 0 }) is none
}

test "only what was ordered is rated, and not against itself" {
  wave = Wave { products: [yogurt(500, 0), yogurt(500, 1)], orders: [order([1])] }
  expect old_ratings(wave) == Map.of_pairs([(1, Map.of_pairs([(0, 95)]))])
}

test "orders are served in turn: what was ordered, then the best substitute, then nothing" {
  products: List<Product> = [yogurt(500, 1), yogurt(600, 1), yogurt(500, 1), yogurt(250, 9)]
  wave = Wave { products, orders: [order([0, 0]), order([]), order([0]), order([0])] }
  expect old_allocation(wave) == [[one_pack(0), one_pack(2)], [], [one_pack(1)], [[]]]
}

test "the old allocation keeps to exclusions, but not to ties" {
  wave = Wave {
    products: [yogurt(500, 0), yogurt(500, 1, contains: ["nuts"])],
    orders: [
      order([0], excludes: ["nuts"]),
      order_of([Item { product: 0, allows_substitutes: false }]),
      order_of([tied(0), tied(0)]),
    ],
  }

  expect old_allocation(wave) == [[[]], [[]], [one_pack(1), []]]
}

test "a large stock is handed out to its last pack" {
  stock = each(21, 300, 70_000)
  wave = Wave {
    products: [yogurt(500, stock), yogurt(500, stock)],
    orders: [order(List.filled(2 * stock + 1, 0))],
  }

  supplied = List.filled(stock, one_pack(0)) + List.filled(stock, one_pack(1))
  expect old_allocation(wave) == [supplied + [[]]]
}

test "the largest stock doesn't wrap around" {
  wave = Wave {
    products: [yogurt(500, each(1 << 16, 1 << 31, (1 << 32) - 1))],
    orders: [order([0])],
  }

  expect old_allocation(wave) == [[one_pack(0)]]
}

// What the old module should give one item. Of equal substitutes, it takes the first listed.
fn first_choice(wave: Wave, ratings: Ratings, order: Order, item: Item, left: [Int]) -> ProductId? {
  if left[item.product] > 0 { return item.product }
  if not item.allows_substitutes { return none }

  scores = ratings[item.product]
  usable = scores.keys().filter(id => {
    left[id] > 0
      and wave.products[id].size >= wave.products[item.product].size
      and not order.exclusions.any(word => wave.products[id].labels.has(word))
  })

  try usable.min_by(id => (-scores[id], id))
}

test "the old allocation is the same as serving each item that's due in turn" (seed: Int) {
  wave = each(busy_wave(seed), partly_picked(busy_wave(seed), seed))
  ratings = old_ratings(wave)
  var left = wave.products.map(product => Int(product.stock))
  expected = wave.orders.map(order => order.items.map(item => {
    if may_stay(wave, ratings, order, item) { return item.picked }
    id = first_choice(wave, ratings, order, item, left) else return Bundle()
    left[id] -= 1
    one_pack(id)
  }))

  expect with_sound_items(wave, ratings, old_allocation(still_due(wave, ratings))) == expected
}

test "the old allocation is the same whichever orders have priority" (seed: Int) {
  wave = each(busy_wave(seed), partly_picked(busy_wave(seed), seed))
  ranked = with_priorities(wave, seed)
  ratings = old_ratings(wave)
  expect old_ratings(ranked) == ratings
  expect with_sound_items(ranked, ratings, old_allocation(still_due(ranked, ratings)))
    == with_sound_items(wave, ratings, old_allocation(still_due(wave, ratings)))
}

test "a product is rated in a large catalog as it is by itself" (seed: Int) {
  products = busy_wave(seed).products
  ratings = old_ratings(Wave { products, orders: [order(List.filled_by(products.size, id => id))] })
  wanted = products.size - 1
  for id, other in products[..wanted] {
    expect ratings[wanted].get(id) == score(other, wanted: products[wanted])
  }
}
