// Builds waves backwards: each line is given packs first, and the shelves then get just those. So
// the answer is known, however large the wave is, with no model to solve it.
import random { Rng }
import ./allocation { Bundle, is_complete, missing_items, one_pack }
import ./legacy { old_ratings }
import ./plan { plan_wave }
import ./rules { may_pick }
import ./samples { order, order_of, picked, tied, yogurt }
import ./search/haste { search_in_haste }
import ./wave { Item, Order, Product, ProductId, Ratings, Wave }

// The shelves are empty so far.
type Store { products: List<Product>, ratings: Ratings }

fn draw_store(edit rng: Rng, count: Int, sizes: [u32]) -> Store {
  products = List.filled_by(count, _ => Product {
    ..yogurt(sizes[rng.below(sizes.size)], 0, contains: ["tag{rng.below(6)}"]),
    variety: "variety{rng.below(2)}",
    brand: "brand{rng.below(2)}",
  })

  everything = order(List.filled_by(count, id => id))
  Store { ratings: old_ratings(Wave { products, orders: [everything] }), products }
}

fn Store.usable(self, shopper: Order, item: Item) -> List<Int> {
  wave = Wave { products: @products, orders: [] }
  List.filled_by(@products.size, id => id).filter(id => may_pick(wave, @ratings, shopper, item, id))
}

fn Store.draw_pack(self, edit rng: Rng, shopper: Order, item: Item) -> ProductId {
  enough = @usable(shopper, item).filter(id => @products[id].size >= @products[item.product].size)
  enough[rng.below(enough.size)]
}

// Draws up to six packs that make up the item, with none to spare.
fn Store.draw_bundle(self, edit rng: Rng, item: Item) -> Bundle {
  usable = @usable(order([]), item)
  wanted = @products[item.product].size
  loop {
    packs = List.filled_by(1 + rng.below(6), _ => usable[rng.below(usable.size)])
    surplus = packs.sum(id => Int(@products[id].size)) - wanted
    if surplus >= 0 and packs.all(id => @products[id].size > surplus) {
      return packs.flat_map(id => one_pack(id))
    }
  }
}

fn Store.shelve(edit self, bundle: Bundle, times: Int) {
  for pick in bundle { @products[pick.product].stock += times * pick.count }
}

test "a lone order is completed if the shelves have one pack for each item that's due" (seed: Int) {
  var rng = random.new(seed)
  var store = draw_store(edit rng, 2 + rng.below(12), [250, 250, 400, 500, 500, 900])
  var shopper = Order { ..order([], excludes: ["tag0"]), has_priority: rng.chance(0.3) }
  tied_share = each(0.0, 0.5, 1.0)
  for _ in 0..1 + rng.below(12) {
    item = Item {
      product: rng.below(store.products.size),
      allows_substitutes: rng.chance(0.7),
      tie: if rng.chance(tied_share) { "set{rng.below(2)}" } else { none },
    }

    // A sound item needs nothing more, and a wrong one is still due.
    if rng.chance(0.2) { shopper.items.push(picked(item, [item.product])) }
    due = if rng.chance(0.2) { picked(item, [item.product, item.product]) } else { item }
    quantity = 1 + rng.below(100)
    shopper.items.grow_by(quantity, due)
    store.shelve(one_pack(store.draw_pack(edit rng, shopper, item)), quantity)
  }

  (_, given) = search_in_haste(Wave { products: store.products, orders: [shopper] }, store.ratings)
  expect is_complete(given[0])
}

test "a tied set with one pack for each item is supplied, in a basket that can't be completed" (
  seed: Int,
) {
  var rng = random.new(seed)
  var store = draw_store(edit rng, 2 + rng.below(12), [250, 250, 400, 500, 500, 900])
  var items = List<Item>()
  for _ in 0..1 + rng.below(12) {
    item = Item { ..tied(rng.below(store.products.size)), allows_substitutes: rng.chance(0.7) }
    quantity = 1 + rng.below(100)
    items.grow_by(quantity, item)
    store.shelve(one_pack(store.draw_pack(edit rng, order([]), item)), quantity)
  }

  gone = Item { product: store.products.size }
  wave = Wave { products: store.products + [yogurt(9, 0)], orders: [order_of(items + [gone])] }
  (_, given) = search_in_haste(wave, old_ratings(wave))
  expect missing_items(given) == 1
}

// Sharing out mixes of packs is NP-hard, so the search doesn't promise this, and the seeds are
// fixed.
test "every item is supplied in 600 waves that have just enough packs of mixed sizes" {
  var rng = random.new(each(0..200))
  var store = draw_store(edit rng, 3 + rng.below(4), [150, 250, 300, 400, 500, 750, 900, 1000])
  var items = List<Item>()
  for _ in 0..1 + rng.below(3) {
    item = Item { product: rng.below(store.products.size) }
    quantity = 2 + rng.below(60)
    items.grow_by(quantity, item)
    store.shelve(store.draw_bundle(edit rng, item), quantity)
  }

  orders: List<Order> = each(
    [order_of(items)],
    [order_of(items.map(item => Item { ..item, tie: "set" }))],
    items.map(item => order_of([item])),
  )

  expect missing_items(plan_wave(Wave { products: store.products, orders }).after) == 0
}

// Choosing among tied sets is NP-hard too.
test "single items keep no tied set out in 400 waves that have just enough for the sets" {
  var rng = random.new(each(0..100))
  var store = draw_store(edit rng, 1 + rng.below(3), [500])
  var sets = List<Item>()
  for set in 0..1 + rng.below(3) {
    item = Item {
      product: rng.below(store.products.size),
      allows_substitutes: rng.chance(0.5),
      tie: "set{set}",
    }

    quantity = 2 + rng.below(60)
    sets.grow_by(quantity, item)
    store.shelve(one_pack(store.draw_pack(edit rng, order([]), item)), quantity)
  }

  // The shelves have all of the sets and no more, so the best plan is short by just this many.
  singles = List.filled(1 + rng.below(20), Item { product: rng.below(store.products.size) })
  var orders: List<Order> = each([order_of(singles + sets)], [order_of(singles), order_of(sets)])
  has_priority = each(false, true)
  for edit shopper in orders { shopper.has_priority = has_priority }
  expect missing_items(plan_wave(Wave { products: store.products, orders }).after) == singles.size
}
