import ../allocation { Basket, Bundle, Pick, complete_baskets, is_complete, one_pack }
import ../legacy { old_ratings }
import ../plan { plan_wave }
import ../samples { order, order_of, picked, tied, with_priority, yogurt }
import ../wave { Item, Order, Product }

fn allocate(products: [Product], orders: [Order]) -> Allocation {
  plan_wave(Wave { products: copy products, orders: copy orders }).after
}

// Shares out a shelf of tubs. Two more shoppers gain by a swap of creams, so that the search can't
// just fall back on the old allocation.
fn allocate_beside_a_gain(tubs: [Product], orders: [Order]) -> Allocation {
  creams = [yogurt(500, 0), yogurt(500, 1), yogurt(600, 1, contains: ["nuts"])].map(
    product => Product { ..product, category: "cream" }
  )
  cream = tubs.size
  all = allocate(tubs + creams, orders + [order([cream]), order([cream], excludes: ["nuts"])])
  expect all[orders.size..] == [[one_pack(cream + 2)], [one_pack(cream + 1)]]
  copy all[..orders.size]
}

// Complete baskets.

test "the last tub that a careful shopper can have isn't given to the first comer" {
  products = [yogurt(500, 0), yogurt(500, 1), yogurt(600, 1, contains: ["nuts"])]
  expect allocate(products, [order([0]), order([0], excludes: ["nuts"])])
    == [[one_pack(2)], [one_pack(1)]]
}

test "the first comer takes two small tubs, which a later shopper can't have" {
  products = [yogurt(500, 0), yogurt(500, 1), yogurt(250, 2, contains: ["nuts"])]
  expect allocate(products, [order([0]), order([0], excludes: ["nuts"])])
    == [[[Pick { product: 2, count: 2 }]], [one_pack(1)]]
}

test "one complete basket gives way to two" {
  expect allocate([yogurt(500, 2)], [order([0, 0]), order([0]), order([0])])
    == [[[], []], [one_pack(0)], [one_pack(0)]]
}

test "tubs that can complete a basket don't go to baskets that are incomplete anyway" {
  // The first eight also want something that nothing can replace.
  orders =
    List.filled(8, order([0, 1])) + List.filled(2000, order([0])) + [order(List.filled(8, 0))]
  after = allocate([yogurt(500, 2008), yogurt(9, 0)], orders)
  expect after[..8].all(basket => basket == [[], []])
  expect complete_baskets(after) == 2001
}

test "a long chain of shoppers each moves along by one" {
  // Shopper n ordered product n, and can only have n + 1 in its place. The last wants product 0.
  length = 12
  products = List.filled_by(length + 1, n => yogurt(500, 1, contains: ["{n}"]))
  var orders = List.filled_by(length, n => {
    order(
      [n],
      excludes: List
        .filled_by(length + 1, other => other)
        .filter(other => other != n + 1)
        .map(other => "{other}"),
    )
  })

  orders.push(order_of([Item { product: 0, allows_substitutes: false }]))
  expect allocate(products, orders).map(basket => basket[0])
    == List.filled_by(length + 1, n => one_pack((n + 1) % (length + 1)))
}

test "leftovers are used until nobody can gain from them" {
  // Each of the first two holds a substitute. The second's own product is free, and it holds the
  // first's, who holds the last one's.
  last = order_of([Item { product: 2, allows_substitutes: false }])
  wave = Wave { products: List.filled(3, yogurt(500, 1)), orders: [order([0]), order([1]), last] }
  start: Allocation = [[one_pack(2)], [one_pack(0)], [[]]]
  needs = Needs.of(wave, old_ratings(wave), start)
  var mover = Mover.new(Board.new(wave, needs.all, start))
  run_passes(needs, edit mover, steps: 0, repacks: false)
  expect mover.board.allocation(wave, needs.all) == [[one_pack(0)], [one_pack(1)], [one_pack(2)]]
}

// Mixes of packs.

test "smaller packs of different sizes make up an item" {
  expect allocate([yogurt(500, 0), yogurt(300, 1), yogurt(100, 5)], [order([0])])
    == [[[Pick { product: 1, count: 1 }, Pick { product: 2, count: 2 }]]]
}

test "the best-rated large tubs are shared out, where the small ones alone would be too many" {
  shoppers = each(2, 200)
  small = Product { ..yogurt(100, 5 * shoppers), variety: "lemon" }
  products = [yogurt(1000, 0), yogurt(500, shoppers), small]
  mix: Bundle = [Pick { product: 1, count: 1 }, Pick { product: 2, count: 5 }]
  expect allocate(products, List.filled(shoppers, order([0]))).all(basket => basket == [mix])
}

test "each shopper gets a large and a small pack, where two large ones would leave others out" {
  shoppers = each(2, 100)
  products = [yogurt(1000, 0), yogurt(750, shoppers), yogurt(250, shoppers)]
  mix: Basket = [one_pack(1) + one_pack(2)]
  expect allocate(products, List.filled(shoppers, order([0]))) == List.filled(shoppers, mix)
}

test "small bags and kilos are all supplied, from just enough stock" {
  bags = each(2..9)
  kilos = each(1..9)
  own = Product { ..yogurt(250, bags), brand: "own" }
  products = [yogurt(1000, 0), yogurt(250, 0), yogurt(500, 2 * kilos), own]
  halves: Bundle = [Pick { product: 2, count: 2 }]
  expect allocate(products, [order(List.filled(bags, 1) + List.filled(kilos, 0))])
    == [List.filled(bags, one_pack(3)) + List.filled(kilos, halves)]
}

// Tied sets.

test "what a partial set gives up goes to another shopper" {
  expect allocate([yogurt(500, 1)], [order_of([tied(0), tied(0)]), order([0])])
    == [[[], []], [one_pack(0)]]
}

test "a tied set of any size leaves the soft rolls to the line that allows no substitute" {
  count = each(16, 17, 32, 100)
  products = [yogurt(1, 0), yogurt(1, count), Product { ..yogurt(1, count), variety: "seeded" }]
  soft = Item { ..tied(1), allows_substitutes: false }
  home = order_of(List.filled(count, tied(0)) + List.filled(count, soft))
  expect allocate(products, [each(home, with_priority(home))])
    == [List.filled(count, one_pack(2)) + List.filled(count, one_pack(1))]
}

test "a tied set gives way to a larger one" {
  products = [yogurt(500, 3), yogurt(9, 0)]
  orders = [
    order_of([tied(0), tied(0), tied(1, "other")]),
    order_of([tied(0), tied(0), tied(0), tied(1, "other")]),
  ]
  expect allocate(products, orders) == [[[], [], []], [one_pack(0), one_pack(0), one_pack(0), []]]
}

test "a picked item isn't put back while a mix of packs would finish its set" {
  sauce = Product { ..yogurt(300, 0), category: "sauce" }
  shopper = with_priority(order_of([picked(tied(3), [3]), tied(0), tied(0)]))
  mix = one_pack(1) + one_pack(2)
  expect allocate([yogurt(1000, 0), yogurt(750, 2), yogurt(250, 2), sauce], [shopper])
    == [[one_pack(3), mix, mix]]
}

test "in a queue for the rest of a set, those with the most in their totes are served" {
  // Half of the shoppers can be served. The later ones have more of their three boxes picked.
  quarter = each(1, 50)
  box = tied(0)
  orders = List.filled_by(4 * quarter, at => {
    order_of(
      List.filled_by(3, n => if n < at / quarter { picked(box, [0]) } else { box }) + [tied(1)]
    )
  })

  after = allocate(
    [Product { ..yogurt(500, 9999), category: "shells" }, yogurt(500, 2 * quarter)],
    orders,
  )
  expect after.map(basket => is_complete(basket))
    == List.filled_by(4 * quarter, at => at >= 2 * quarter)
}

// Priority orders.

test "a priority order doesn't take the number of complete baskets below the old one" {
  tub = one_pack(0)
  expect allocate([yogurt(500, 2)], [order([0]), order([0]), with_priority(order([0, 0]))])
    == [[tub], [tub], [[], []]]
}

test "in a queue, priority shoppers take the places of the last who were served" {
  third = each(1, 100)
  tub = one_pack(0)
  orders = List.filled(2 * third, order([0])) + List.filled(third, with_priority(order([0])))
  after = allocate([yogurt(500, 2 * third)], orders)
  expect after[2 * third..].all(basket => basket == [tub])
  expect after[..third].all(basket => basket == [tub])
}

test "a priority order's tied set takes all of one basket, where no basket can be spared" {
  orders = List.filled(200, order(List.filled(10, 0)))
    + [with_priority(order_of(List.filled(10, tied(0))))]
  after = allocate([yogurt(500, 2000)], orders)
  expect after.map(basket => is_complete(basket)) == List.filled_by(201, at => at != 199)
}

test "a priority order's tied set empties as few baskets as it can, where few can be spared" {
  // The small tubs gain nine baskets, and the set is a tenth.
  strict = Item { product: 0, allows_substitutes: false }
  home = with_priority(order_of(List.filled(40, Item { ..strict, tie: "set" })))
  orders = List.filled(300, order_of(List.filled(4, strict))) + [home] + List.filled(9, order([0]))
  after = allocate([yogurt(500, 1200), yogurt(250, 18)], orders)
  expect is_complete(after[300]) and complete_baskets(after) == 300
}

test "a priority order that can't be completed takes no basket that the wave hasn't gained" {
  // The last shopper can be served with small tubs, so one basket can go. The second has most.
  tub = one_pack(0)
  strict = Item { product: 0, allows_substitutes: false }
  home = with_priority(order_of(List.filled(9, strict)))
  orders =
    List.filled_by(3, at => order_of(List.filled([1, 3, 2][at], strict))) + [home, order([0])]
  after = allocate([yogurt(500, 6), yogurt(250, 2)], orders)
  expect after.map(basket => basket.count(bundle => bundle == tub)) == [1, 0, 2, 3, 0]
  expect complete_baskets(after) == 3
}

test "a basket that's gained is spent on the shopper who has most for a priority order" {
  // The creams gain one basket, which only random moves find. One shopper in the middle has five
  // tubs, and the rest have one or two.
  shoppers = each(5, 100)
  orders = List.filled_by(
    shoppers,
    at => order(List.filled(if at == shoppers / 2 { 5 } else { 1 + at % 2 }, 0)),
  )
  stock = orders.sum(shopper => shopper.items.size)
  home = with_priority(order(List.filled(stock, 0) + [1]))
  after = allocate_beside_a_gain([yogurt(500, stock), yogurt(9, 0)], orders + [home])
  expect after[shoppers].count(bundle => not bundle.is_empty()) == 5
}

// Ratings, and changes that aren't needed.

test "shoppers get the better-rated substitutes where the totals allow" {
  lemon = Product { ..yogurt(500, 1), variety: "lemon" }
  products = [Product { ..yogurt(500, 0), variety: "mango" }, yogurt(500, 1), lemon]
  expect allocate(products, [order([0]), order([1])]) == [[one_pack(2)], [one_pack(1)]]
}

test "where nothing can be gained, the earlier shoppers keep what they had" {
  tub = one_pack(0)
  expect allocate([yogurt(500, 3)], List.filled(6, order([0])))
    == [[tub], [tub], [tub], [[]], [[]], [[]]]
}

test "a gain elsewhere doesn't move tubs from earlier shoppers to later ones" {
  served = each(20, 200)
  late = served / 10
  wanted: List<Item> =
    each([Item { product: 0 }], List.filled(2, Item { product: 0 }), [tied(0), tied(0)])
  orders = List.filled(served + late, order_of(wanted))
  expect allocate_beside_a_gain([yogurt(500, served * wanted.size)], orders)
    == List.filled(served, wanted.map(_ => one_pack(0)))
      + List.filled(late, wanted.map(_ => Bundle()))
}

test "the small tubs go to those who had nothing, and not to those who were served" {
  tubs = [yogurt(500, 100), yogurt(250, 20)]
  after = allocate_beside_a_gain(tubs, List.filled(120, order([0])))
  expect after[..100].all(basket => basket == [one_pack(0)])
  expect after[100..].count(basket => basket == [[Pick { product: 1, count: 2 }]]) == 10
}

test "a shopper who hands a tub back takes the small tubs that only some can have" {
  tubs = [yogurt(500, 100), yogurt(250, 20, contains: ["soy"])]
  orders = List.filled(110, order([0])) + List.filled(10, order([0], excludes: ["soy"]))
  after = allocate_beside_a_gain(tubs, orders)
  expect after[..100].all(basket => basket == [one_pack(0)])
  expect after[100..110].all(basket => basket == [[Pick { product: 1, count: 2 }]])
}

test "a needless change is taken back from a basket that also has a useful one" {
  // The old module gives everyone lemon skyr, though two small plain ones are rated higher.
  skyrs = [yogurt(500, 0), Product { ..yogurt(500, 220), variety: "lemon" }, yogurt(250, 440)].map(
    product => Product { ..product, category: "skyr" }
  )
  after = allocate_beside_a_gain([yogurt(500, 200)] + skyrs, List.filled(220, order([0, 1])))
  halves: Bundle = [Pick { product: 3, count: 2 }]
  expect after[..200].all(basket => basket == [one_pack(0), halves])
  expect after[200..].all(basket => basket == [[], halves])
}
